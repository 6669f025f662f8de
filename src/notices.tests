import ./samples { date, manchester, oslo }

fn upcoming_on(day: Str) -> Text? { upcoming(timetable.build(manchester()), date(day)) }

test "a notice is up from the committee's number of days before, until its own day" {
  year = timetable.build(manchester())
  expect file(year).contains("\nFrom Sunday 28 March 2027 (post on Sunday 21 March 2027)\n")
  for today in date("2027-03-19").through(date("2027-03-30")) {
    text = upcoming(year, today) else panic("it's in the year")
    expect text.contains("clocks go forward") == (21 <= today.day <= 28)
  }
}

test "a notice says what changes, and what it was" {
  expect upcoming_on("2027-02-01") == """
    Northgate Central Mosque
    Changes from Monday 1 February 2027 to Monday 8 February 2027

    From Thursday 4 February 2027
      Asr gathers at 15:45 (it was at 15:15).

    From Monday 8 February 2027
      This is Ramadan's first fast. Suhoor ends at 05:37.
      Fajr gathers 15 minutes after it begins, which is at 05:58 on this day (it was at 06:45).
      Maghrib gathers 10 minutes after it begins, which is at 17:19 on this day (it was 5 minutes after it begins).

    """
}

test "notices don't vouch for days outside the year" {
  expect upcoming_on(each("2026-12-24", "2028-01-01", "0000-01-01", "9999-12-31")) is none
  expect upcoming_on("2026-12-25") is some(text) and text.contains("The timetable for 2027 starts.")
  expect upcoming_on("2027-12-24") is some(text) and text.ends_with("There are none.\n")
  expect upcoming_on("2027-12-25") is some(text) and text.ends_with("the timetable for 2028.\n")
}

test "the fallback's start and end are announced, and each mark is explained" {
  year = timetable.build(oslo())
  text = file(year)
  expect text.count("Fajr begins by the fallback rule, at 01:37* on this day.") == 1
  expect text.count("Fajr begins by its angle again") == 1
  for notice in all(year) {
    expect notice.body().contains("*") == notice.lines.any(line => line.starts_with("* Fajr by"))
    expect notice.body().contains("+1") == notice.lines.any(line => line.starts_with("+1 is"))
  }
}

test "someone who reads only the notices is never wrong, and is told nothing twice" {
  year = timetable.build(each(manchester(), oslo()))
  posted = file(year).split_text("\n\n").list()
  for prayer in Prayer.all {
    var remembered = ""
    for day in year.days {
      notice = posted.first_where(each => each.starts_with("From {wording.long_date(day.date)} "))
      if notice is some(text) and text.cut_text("{prayer.title} gathers ").1 is some(rest) {
        // Such as "at 05:00", or "15 minutes".
        told = rest.words().list()[..2].join(" ").trim_chars(ascii_set(".*"))
        expect told != remembered
        remembered = "{told}"
      }

      entry = day.entry(prayer)
      wait = entry.gathering.clock.minutes - entry.begins.clock.minutes
      expect remembered == "at {entry.gathering.clock}" or remembered == "{wait} minutes"
    }
  }
}
