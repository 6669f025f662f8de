import ./committees { Committee, southern, southern_years }
import ./periods { NoTime }
import ./samples { bare_oslo, date, manchester, manchester_file, oslo, oslo_file }

fn upcoming_on(day: Str) -> Text? { upcoming(timetable.build(manchester()), date(day)) }

test "a notice is up from the committee's number of days before, until its own day" {
  year = timetable.build(manchester())
  expect file(year).contains("\nFrom Sunday 28 March 2027 (post on Sunday 21 March 2027)\n")
  for today in date("2027-03-19").through(date("2027-03-30")) {
    text = upcoming(year, today) else panic("it's in the year")
    expect text.contains("clocks go forward") == (21 <= today.day <= 28)
  }
}

test "a notice says what changes, and what it was" {
  expect upcoming_on("2027-02-01") == """
    Northgate Central Mosque
    Changes from Monday 1 February 2027 to Monday 8 February 2027

    From Thursday 4 February 2027
      Asr gathers at 15:45 (it was at 15:15).

    From Monday 8 February 2027
      This is Ramadan's first fast. Suhoor ends at 05:37.
      Fajr gathers 15 minutes after it begins, which is at 05:58 on this day (it was at 06:45).
      Maghrib gathers 10 minutes after it begins, which is at 17:19 on this day (it was 5 minutes after it begins).

    """
}

test "notices don't vouch for days outside the year" {
  expect upcoming_on(each("2026-12-24", "2028-01-01", "0000-01-01", "9999-12-31")) is none
  expect upcoming_on("2026-12-25") is some(text) and text.contains("The timetable for 2027 starts.")
  expect upcoming_on("2027-12-24") is some(text) and text.ends_with("There are none.\n")
  expect upcoming_on("2027-12-25") is some(text) and text.ends_with("the timetable for 2028.\n")
}

test "the fallback's start and end are announced, and each mark is explained" {
  year = timetable.build(oslo())
  text = file(year)
  expect text.count("Fajr begins by the fallback rule, at 01:37* on this day.") == 1
  expect text.count("Fajr begins by its angle again") == 1
  for notice in all(year) {
    expect notice.body().contains("*") == notice.lines.any(line => line.starts_with("* Fajr by"))
    expect notice.body().contains("+1") == notice.lines.any(line => line.starts_with("+1 is"))
  }
}

test "Ramadan's interval from sunset to Isha is announced, and so is its end" {
  fixed = oslo_file.replace(
    `"steady", "min_wait": 5, "max_wait": 60, "round_to": 15`,
    `"fixed_wait", "wait": 10`,
  )
  text = file(timetable.build(conventions.parse(fixed)))
  expect text.contains("""
    From Thursday 27 January 2028 (post on Monday 17 January 2028)
      Isha begins at 17:57 on this day, as nightfall moves from 80 to 100 minutes after sunset.

    """)
  expect text.contains("""
    From Friday 25 February 2028 (post on Tuesday 15 February 2028)
      Isha begins at 18:53 on this day, as nightfall moves from 100 to 80 minutes after sunset.

    """)
}

fn minutes_in_utc(shown: Time) -> Int { shown.clock.minutes - shown.clock.offset.minutes }

fn maghrib_to_isha(day: Day) -> Int {
  minutes_in_utc(day.entry(:isha).begins) - minutes_in_utc(day.entry(:maghrib).begins)
}

// Someone who reads only the notices is never wrong, and is told nothing twice.
fn check_gatherings(year: Timetable) {
  posted = file(year).split_text("\n\n").list()
  for prayer in Prayer.all {
    var remembered = ""
    for day in year.days {
      notice = posted.first_where(each => each.starts_with("From {wording.long_date(day.date)} "))
      if notice is some(text) and text.cut_text("{prayer.title} gathers ").1 is some(rest) {
        // Such as "at 05:00", or "15 minutes".
        told = rest.words().list()[..2].join(" ").trim_chars(ascii_set(".*"))
        expect told != remembered
        remembered = "{told}"
      }

      entry = day.entry(prayer)
      wait = minutes_in_utc(entry.gathering) - minutes_in_utc(entry.begins)
      expect remembered == match entry.rule {
        :steady(_) => "at {entry.gathering}".replace("*", "")
        :fixed_wait(_) => wait.with_noun("minute", "minutes")
      }
    }
  }
}

// A clock change, a first fast, a new interval to nightfall, and a fallback's start or end are each
// announced on just their day.
fn check_other_news(year: Timetable) {
  chosen = year.conventions
  posted = file(year).split_text("\n\n").list()
  for index, day in year.days {
    heading = "From {wording.long_date(day.date)} "
    notice = posted.first_where(each => each.starts_with(heading)) else ""
    expect notice.count("the clocks go")
      == chosen.clock_changes.count(each => each.date == day.date)
    expect notice.count("first fast")
      == chosen.ramadan.dates.count(each => each.first_fast == day.date)
    expect notice.contains("as nightfall moves")
      == (chosen.nightfall is :after_sunset(_)
        and year.days.get(index - 1) is some(yesterday)
        and maghrib_to_isha(yesterday) != maghrib_to_isha(day))
    for prayer in Prayer.all {
      was_marked = index > 0 and year.days[index - 1].entry(prayer).begins.is_fallback
      is_marked = day.entry(prayer).begins.is_fallback
      expect notice.contains("{prayer.title} begins by the fallback")
        == (is_marked and not was_marked)
      expect notice.contains("{prayer.title} begins by its angle") == (was_marked and not is_marked)
    }
  }
}

// No beginning jumps without a notice. Only the sun itself, at a twilight's angle, may move one by
// more than a few minutes in a day.
fn check_jumps(year: Timetable) {
  posted = file(year).split_text("\n\n").list()
  for index, day in year.days {
    yesterday = year.days.get(index - 1) else continue
    for prayer in Prayer.all {
      (was, now) = (yesterday.entry(prayer).begins, day.entry(prayer).begins)
      has_angle = prayer == :fajr or (prayer == :isha and year.conventions.nightfall is :angle(_))
      if has_angle and not was.is_fallback and not now.is_fallback { continue }
      if (minutes_in_utc(now) - minutes_in_utc(was)).abs() <= 10 { continue }

      heading = "From {wording.long_date(day.date)} "
      notice = posted.first_where(each => each.starts_with(heading)) else ""
      expect notice.contains("{prayer.title} begins ")
    }
  }
}

// `upcoming` has just the notices that the file says should be up, word for word.
fn check_upcoming(year: Timetable, today: time.Date) {
  posted = file(year).trim().split_text("\n\n").list()
  var expected = List<Text>()
  for day in year.days {
    post_on = day.date.plus_days(-year.conventions.notice_days) else panic("not a date")
    if not (post_on <= today <= day.date) { continue }

    heading = "From {wording.long_date(day.date)} "
    notice = posted.first_where(each => each.starts_with(heading)) else continue
    expected.push(notice.replace(" (post on {wording.long_date(post_on)})", ""))
  }

  text = upcoming(year, today) else panic("it's in the year")
  paragraphs = text.trim().split_text("\n\n").map(each => "{each}")
  expect paragraphs.filter(each => each.starts_with("From ")) == expected
}

test "someone who reads only the notices is never wrong, and is told nothing twice" {
  year = timetable.build(each(southern_years() + [manchester(), oslo(), bare_oslo()]))
  check_gatherings(year)
  check_other_news(year)
  check_jumps(year)
  for index in [0, 80, 90, 350, 364] { check_upcoming(year, year.days[index].date) }
}

type DayOfYear = Int where 0 <= it < 365

test "any committee's notices have all of its news" (committee: Committee, today: DayOfYear) {
  // timetable.tests checks that each refusal is called for.
  year = timetable.build(committee.conventions()) catch NoTime(_) { return }
  check_gatherings(year)
  check_other_news(year)
  check_jumps(year)
  check_upcoming(year, year.days[today].date)
}

test "southern clocks go back first, and then forward" {
  text = file(timetable.build(southern().conventions()))
  expect text.contains("18 March 2030)\n  At 00:00 the clocks go back 60 minutes.\n")
  expect text.contains("4 October 2030)\n  At 00:00 the clocks go forward 60 minutes.\n")
}

test "a fixed wait is no news when the clocks change during it" {
  late_change = manchester_file.replace(`"at": "01:00"`, `"at": "18:41"`)
  year = timetable.build(conventions.parse(late_change.replace(`"wait": 15`, `"wait": 1`)))
  maghrib = year.days[date("2027-03-28").day_of_year() - 1].entry(:maghrib)
  expect maghrib.gathering.clock.minutes - maghrib.begins.clock.minutes == 65
  check_gatherings(year)
}
