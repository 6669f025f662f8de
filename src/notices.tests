import ./clocks { Time }
import ./committees { Committee, FridayChoice, southern, southern_fridays, southern_years }
import ./conventions { PrayerRules, Weekday }
import ./noticeboard { notice_on }
import ./periods { NoTime }
import ./samples {
  bare_oslo, date, friday_lahore, friday_manchester, lahore, manchester, manchester_file,
  manchester_file_with, midnight_fridays, oslo, oslo_file, unmoved_fridays,
}
import ./sun
import ./twilight { Twilight }

fn upcoming_on(day: Str) -> Text? { upcoming(timetable.build(manchester()), date(day)) }

test "a notice is up from the committee's number of days before, until its own day" {
  year = timetable.build(manchester())
  expect file(year).contains("\nFrom Sunday 28 March 2027 (post on Sunday 21 March 2027)\n")
  for today in date("2027-03-19").through(date("2027-03-30")) {
    text = upcoming(year, today) else panic("it's in the year")
    expect text.contains("clocks go forward") == (21 <= today.day <= 28)
  }
}

test "a notice says what changes, and what it was" {
  expect upcoming_on("2027-02-01") == """
    Northgate Central Mosque
    Changes from Monday 1 February 2027 to Monday 8 February 2027

    From Thursday 4 February 2027
      Asr gathers at 15:45 (it was at 15:15).

    From Monday 8 February 2027
      This is Ramadan's first fast. Suhoor ends at 05:37.
      Fajr gathers 15 minutes after it begins, which is at 05:58 on this day (it was at 06:45).
      Maghrib gathers 10 minutes after it begins, which is at 17:19 on this day (it was 5 minutes after it begins).

    """
}

test "notices don't vouch for days outside the year" {
  expect upcoming_on(each("2026-12-24", "2028-01-01", "0000-01-01", "9999-12-31")) is none
  expect upcoming_on("2026-12-25") is some(text) and text.contains("The timetable for 2027 starts.")
  expect upcoming_on("2027-12-24") is some(text) and text.ends_with("There are none.\n")
  expect upcoming_on("2027-12-25") is some(text) and text.ends_with("the timetable for 2028.\n")
}

test "a notice period that runs past the year's end points to the next timetable" {
  expect upcoming_on("2027-12-25") == """
    Northgate Central Mosque
    Changes from Saturday 25 December 2027 to Friday 31 December 2027

    There are none.

    For later changes, see the timetable for 2028.

    """
}

test "a notice explains a gathering that's after midnight" {
  expect upcoming(timetable.build(oslo()), date("2028-05-20")) == """
    Fjord Street Mosque
    Changes from Saturday 20 May 2028 to Tuesday 30 May 2028

    From Tuesday 23 May 2028
      Isha gathers at 00:15+1 (it was at 23:30).
      +1 is after midnight, on the next date.

    """
}

test "the fallback's start and end are announced, and each mark is explained" {
  year = timetable.build(oslo())
  text = file(year)
  expect text.count("Fajr begins by the fallback rule, at 01:37* on this day.") == 1
  expect text.count("Fajr begins by its angle again") == 1
  for notice in all(year) {
    expect notice.body().contains("*") == notice.lines.any(line => line.starts_with("* Fajr by"))
    expect notice.body().contains("+1") == notice.lines.any(line => line.starts_with("+1 is"))
  }
}

test "Ramadan's interval from sunset to Isha is announced, and so is its end" {
  fixed = oslo_file.replace(
    `"steady", "min_wait": 5, "max_wait": 60, "round_to": 15`,
    `"fixed_wait", "wait": 10`,
  )
  text = file(timetable.build(conventions.parse(fixed)))
  expect text.contains("""
    From Thursday 27 January 2028 (post on Monday 17 January 2028)
      Isha begins at 17:57 on this day, as nightfall moves from 80 to 100 minutes after sunset.
      Isha gathers 10 minutes after it begins, which is at 18:07 on this day.

    """)
  expect text.contains("""
    From Friday 25 February 2028 (post on Tuesday 15 February 2028)
      Isha begins at 18:53 on this day, as nightfall moves from 100 to 80 minutes after sunset.
      Isha gathers 10 minutes after it begins, which is at 19:03 on this day.

    """)
}

test "a fixed wait's gathering is given when Ramadan's interval makes it jump" {
  var chosen = oslo()
  chosen.isha.gathering = :fixed_wait(conventions.FixedWait { wait: 10 })
  expect upcoming(timetable.build(chosen), date("2028-01-20")) == """
    Fjord Street Mosque
    Changes from Thursday 20 January 2028 to Sunday 30 January 2028

    From Tuesday 25 January 2028
      Asr gathers at 14:30 (it was at 13:55).

    From Wednesday 26 January 2028
      Fajr gathers at 06:30 (it was at 07:00).

    From Thursday 27 January 2028
      Isha begins at 17:57 on this day, as nightfall moves from 80 to 100 minutes after sunset.
      Isha gathers 10 minutes after it begins, which is at 18:07 on this day.

    From Friday 28 January 2028
      This is Ramadan's first fast. Suhoor ends at 06:11.

    """
}

test "a fixed wait's gathering is given when a fallback's end makes it jump" {
  seventh = manchester_file.replace(
    `"as_a_limit", "use": { "rule": "angle_fraction" }`,
    `"when_twilight_never_ends", "use": { "rule": "night_fraction", "parts": 7 }`,
  )
  var chosen = conventions.parse(seventh)
  chosen.fajr.gathering = :fixed_wait(conventions.FixedWait { wait: 15 })
  expect upcoming(timetable.build(chosen), date("2027-07-27")) == """
    Northgate Central Mosque
    Changes from Tuesday 27 July 2027 to Tuesday 3 August 2027

    From Saturday 31 July 2027
      Fajr begins by its angle again, at 01:38 on this day.
      Fajr gathers 15 minutes after it begins, which is at 01:53 on this day.

    """
}

fn minutes_in_utc(shown: Time) -> Int { shown.clock.minutes - shown.clock.offset.minutes }

fn maghrib_to_isha(day: Day) -> Int {
  minutes_in_utc(day.entry(:isha).begins) - minutes_in_utc(day.entry(:maghrib).begins)
}

fn has_jumuah(year: Timetable, day: Day) -> Bool {
  year.conventions.friday is not none and wording.weekday(day.date) == "Friday"
}

// Someone who reads only the notices is never wrong. They're told nothing twice, except that a
// fixed wait's gathering comes with any news of its prayer's beginning.
fn check_gatherings(year: Timetable) {
  posted = file(year).split_text("\n\n").list()
  for prayer in Prayer.all {
    var remembered = ""
    for day in year.days {
      notice = notice_on(posted, day.date)
      if prayer == :dhuhr and has_jumuah(year, day) {
        expect not notice.contains("Dhuhr")
        continue
      }

      entry = day.entry(prayer)
      moves_with_beginning =
        entry.rule is :fixed_wait(_) and notice.contains("{prayer.title} begins ")
      if moves_with_beginning {
        given = notice.lines().filter(line => line.contains("{prayer.title} gathers "))
        expect given.size == 1
        expect given[0].contains(", which is at {entry.gathering} on this day")
      }

      if notice.cut_text("{prayer.title} gathers ").1 is some(rest) {
        // Such as "at 05:00", or "15 minutes".
        told = rest.words().list()[..2].join(" ").trim_chars(ascii_set(".*"))
        expect told != remembered or moves_with_beginning
        expect rest.lines()[0].contains("(it was ") == (remembered != "" and told != remembered)
        remembered = "{told}"
      }

      wait = minutes_in_utc(entry.gathering) - minutes_in_utc(entry.begins)
      expect remembered == match entry.rule {
        :steady(_) => "at {entry.gathering}".replace("*", "")
        :fixed_wait(_) => wait.with_noun("minute", "minutes")
      }
    }
  }
}

// A clock change, a first fast, a new interval to nightfall, and a fallback's start or end are each
// announced on just their day.
fn check_other_news(year: Timetable) {
  chosen = year.conventions
  posted = file(year).split_text("\n\n").list()
  for index, day in year.days {
    notice = notice_on(posted, day.date)
    expect notice.count("the clocks go")
      == chosen.clock_changes.count(each => each.date == day.date)
    expect notice.count("first fast")
      == chosen.ramadan.dates.count(each => each.first_fast == day.date)
    expect notice.contains("as nightfall moves")
      == (chosen.nightfall is :after_sunset(_)
        and year.days.get(index - 1) is some(yesterday)
        and maghrib_to_isha(yesterday) != maghrib_to_isha(day))
    for prayer in Prayer.all {
      was_marked = index > 0 and year.days[index - 1].entry(prayer).begins.is_fallback
      is_marked = day.entry(prayer).begins.is_fallback
      expect notice.contains("{prayer.title} begins by the fallback")
        == (is_marked and not was_marked)
      expect notice.contains("{prayer.title} begins by its angle") == (was_marked and not is_marked)
    }
  }
}

// No beginning jumps without a notice. Only the sun itself, at a twilight's angle, may move one by
// more than a few minutes in a day.
fn check_jumps(year: Timetable) {
  posted = file(year).split_text("\n\n").list()
  for index, day in year.days {
    yesterday = year.days.get(index - 1) else continue
    for prayer in Prayer.all {
      (was, now) = (yesterday.entry(prayer).begins, day.entry(prayer).begins)
      has_angle = prayer == :fajr or (prayer == :isha and year.conventions.nightfall is :angle(_))
      if has_angle and not was.is_fallback and not now.is_fallback { continue }
      if (minutes_in_utc(now) - minutes_in_utc(was)).abs() <= 10 { continue }

      notice = notice_on(posted, day.date)
      expect notice.contains("{prayer.title} begins ")
    }
  }
}

// `upcoming` has just the notices that the file says should be up, word for word.
fn check_upcoming(year: Timetable, today: time.Date) {
  posted = file(year).trim().split_text("\n\n").list()
  var expected = List<Text>()
  for day in year.days {
    post_on = day.date.plus_days(-year.conventions.notice_days) else panic("not a date")
    if not (post_on <= today <= day.date) { continue }

    notice = notice_on(posted, day.date)
    if notice.is_empty() { continue }

    expected.push(notice.replace(" (post on {wording.long_date(post_on)})", ""))
  }

  text = upcoming(year, today) else panic("it's in the year")
  paragraphs = text.trim().split_text("\n\n").map(each => "{each}")
  expect paragraphs.filter(each => each.starts_with("From ")) == expected
}

test "someone who reads only the notices is never wrong, and is told nothing twice" {
  examples = [manchester(), oslo(), bare_oslo(), friday_manchester()]
  year = timetable.build(each(southern_years() + southern_fridays() + examples))
  check_gatherings(year)
  check_other_news(year)
  check_jumps(year)
  for index in [0, 80, 90, 350, 364] { check_upcoming(year, year.days[index].date) }
}

type DayOfYear = Int where 0 <= it < 365

test "any committee's notices have all of its news" (committee: Committee, today: DayOfYear) {
  // timetable.tests checks that each refusal is called for.
  year = timetable.build(committee.conventions()) catch NoTime(_) { return }
  check_gatherings(year)
  check_other_news(year)
  check_jumps(year)
  check_upcoming(year, year.days[today].date)
}

test "any committee's notices have all of its news when it holds Jumu'ah" (
  committee: Committee,
  friday: FridayChoice,
  today: DayOfYear,
) {
  // jumuah.tests checks that each refusal is called for.
  year = timetable.build(committee.with_friday(friday)) catch NoTime(_) { return }
  check_gatherings(year)
  check_other_news(year)
  check_upcoming(year, year.days[today].date)
}

test "southern clocks go back first, and then forward" {
  text = file(timetable.build(southern().conventions()))
  expect text.contains("18 March 2030)\n  At 00:00 the clocks go back 60 minutes.\n")
  expect text.contains("4 October 2030)\n  At 00:00 the clocks go forward 60 minutes.\n")
}

test "a fixed wait is no news when the clocks change during it" {
  late_change = manchester_file.replace(`"at": "01:00"`, `"at": "18:41"`)
  year = timetable.build(conventions.parse(late_change.replace(`"wait": 15`, `"wait": 1`)))
  maghrib = year.days[date("2027-03-28").day_of_year() - 1].entry(:maghrib)
  expect maghrib.gathering.clock.minutes - maghrib.begins.clock.minutes == 65
  check_gatherings(year)
}

test "a year that starts on a Friday has Dhuhr's first line on 2 January" {
  expect upcoming(timetable.build(friday_manchester()), date("2026-12-28")) == """
    Northgate Central Mosque
    Changes from Friday 1 January 2027 to Monday 4 January 2027

    From Friday 1 January 2027
      The timetable for 2027 starts.
      Fajr gathers at 06:45.
      Jumu'ah: sermon 12:30, prayer 12:45; sermon 13:15, prayer 13:30.
      Asr gathers at 14:45.
      Maghrib gathers 5 minutes after it begins, which is at 16:09 on this day.
      Isha gathers at 18:30.

    From Saturday 2 January 2027
      Dhuhr gathers at 12:45.

    """
}

test "a change of sittings gives the last Friday's sermons" {
  expect upcoming(timetable.build(friday_manchester()), date("2027-03-26")) == """
    Northgate Central Mosque
    Changes from Friday 26 March 2027 to Friday 2 April 2027

    From Sunday 28 March 2027
      At 01:00 the clocks go forward 60 minutes.
      Fajr gathers at 05:15 (it was at 05:00).
      Dhuhr gathers at 13:45 (it was at 12:45).
      Asr gathers at 18:15 (it was at 16:45).
      Isha gathers at 22:15 (it was at 20:30).

    From Friday 2 April 2027
      Jumu'ah: sermon 13:30, prayer 13:45; sermon 14:15, prayer 14:30 (it was at 12:30, 13:15).

    """
}

test "if the clocks change on a Friday, Saturday's Dhuhr is compared with Thursday's" {
  setting = `{ "sittings": 1, "ramadan_sittings": 1, "earliest": "12:00", "latest": "13:30", `
    + `"max_wait": 60, "round_to": 15, "spacing": 45, "sermon": 25 }`
  egyptian_clocks = manchester_file_with(setting)
    .replace("+00:00", "+02:00")
    .replace("+01:00", "+03:00")
    .replace(`03-28", "at": "01:00"`, `04-30", "at": "00:00"`)
    .replace(`10-31", "at": "02:00"`, `10-29", "at": "00:00"`)
  cairo = Conventions {
    ..conventions.parse(egyptian_clocks),
    mosque: "Nile Street Mosque",
    place: sun.Place { latitude: 30.0444, longitude: 31.2357 },
    dawn: Twilight { angle: 19.5, fallback: none },
    shadow_ratio: 1.0,
    nightfall: :angle(Twilight { angle: 17.5, fallback: none }),
  }

  expect upcoming(timetable.build(cairo), date("2027-04-24")) == """
    Nile Street Mosque
    Changes from Saturday 24 April 2027 to Saturday 1 May 2027

    From Friday 30 April 2027
      At 00:00 the clocks go forward 60 minutes.
      Fajr gathers at 05:15 (it was at 04:45).
      Jumu'ah: sermon 13:15, prayer 13:40 (it was at 12:30).
      Asr gathers at 17:00 (it was at 15:45).
      Isha gathers at 21:45 (it was at 20:15).

    From Saturday 1 May 2027
      Dhuhr gathers at 13:30 (it was at 12:30).

    """
}

test "if Ramadan starts on a Friday, Dhuhr's fixed wait is announced on the Saturday" {
  var chosen = friday_manchester()
  chosen.ramadan.dates = [
    conventions.Fast { first_fast: date("2027-02-05"), last_fast: date("2027-03-05") },
  ]
  chosen.dhuhr.ramadan_gathering = :fixed_wait(conventions.FixedWait { wait: 10 })
  notice =
    all(timetable.build(chosen)).first_where(each => each.body().contains("Dhuhr gathers 10"))
  expect notice?.date == date("2027-02-06")
}

test "a year's notices have each change of time or of number, even for one last Friday" {
  setting = `{ "sittings": 2, "ramadan_sittings": 3, "earliest": "12:00", "latest": "14:00", `
    + `"max_wait": 60, "round_to": 5, "spacing": 35, "sermon": 20 }`
  usual = conventions.parse(manchester_file_with(setting))
  gathering: conventions.Gathering = :fixed_wait(conventions.FixedWait { wait: 10 })
  chosen = Conventions {
    ..usual,
    shadow_ratio: 1.0,
    fajr: PrayerRules { ..usual.fajr, gathering, ramadan_gathering: none },
    dhuhr: PrayerRules { ..usual.dhuhr, gathering, margin: 22 },
    asr: PrayerRules { ..usual.asr, gathering },
    maghrib: PrayerRules { ..usual.maghrib, gathering, ramadan_gathering: none },
    isha: PrayerRules { ..usual.isha, gathering, ramadan_gathering: none },
    notice_days: 364,
  }

  expect upcoming(timetable.build(chosen), date("2027-01-01")) == """
    Northgate Central Mosque
    Changes from Friday 1 January 2027 to Friday 31 December 2027

    From Friday 1 January 2027
      The timetable for 2027 starts.
      Fajr gathers 10 minutes after it begins, which is at 06:25 on this day.
      Jumu'ah: sermon 12:25, prayer 12:45; sermon 13:00, prayer 13:20.
      Asr gathers 10 minutes after it begins, which is at 13:55 on this day.
      Maghrib gathers 10 minutes after it begins, which is at 16:14 on this day.
      Isha gathers 10 minutes after it begins, which is at 18:00 on this day.

    From Saturday 2 January 2027
      Dhuhr gathers 10 minutes after it begins, which is at 12:28 on this day.

    From Friday 22 January 2027
      Jumu'ah: sermon 12:30, prayer 12:50; sermon 13:05, prayer 13:25 (it was at 12:25, 13:00).

    From Monday 8 February 2027
      This is Ramadan's first fast. Suhoor ends at 05:37.

    From Friday 12 February 2027
      Jumu'ah: sermon 12:30, prayer 12:50; sermon 13:05, prayer 13:25; sermon 13:40, prayer 14:00 (it was at 12:30, 13:05).

    From Friday 12 March 2027
      Jumu'ah: sermon 12:30, prayer 12:50; sermon 13:05, prayer 13:25 (it was at 12:30, 13:05, 13:40).

    From Sunday 28 March 2027
      At 01:00 the clocks go forward 60 minutes.

    From Friday 2 April 2027
      Jumu'ah: sermon 13:25, prayer 13:45; sermon 14:00, prayer 14:20 (it was at 12:30, 13:05).

    From Thursday 8 April 2027
      Isha begins by the fallback rule, at 21:42* on this day.
      Isha gathers 10 minutes after it begins, which is at 21:52* on this day.
      * Isha by the committee's fallback rule: 1/6 of the night after sunset.

    From Saturday 1 May 2027
      Fajr begins by the fallback rule, at 02:54* on this day.
      Fajr gathers 10 minutes after it begins, which is at 03:04* on this day.
      * Fajr by the committee's fallback rule: 1/60 of the night before sunrise for each degree of its angle.

    From Saturday 14 August 2027
      Fajr begins by its angle again, at 03:05 on this day.
      Fajr gathers 10 minutes after it begins, which is at 03:15 on this day.

    From Saturday 4 September 2027
      Isha begins by its angle again, at 21:37 on this day.
      Isha gathers 10 minutes after it begins, which is at 21:47 on this day.

    From Sunday 31 October 2027
      At 02:00 the clocks go back 60 minutes.

    From Friday 5 November 2027
      Jumu'ah: sermon 12:15, prayer 12:35; sermon 12:50, prayer 13:10 (it was at 13:25, 14:00).

    From Friday 31 December 2027
      Jumu'ah: sermon 12:20, prayer 12:40; sermon 12:55, prayer 13:15 (it was at 12:15, 12:50).

    """
}

test "sittings that keep their times across a clock change are no news" {
  expect file(timetable.build(unmoved_fridays())).count("Jumu'ah") == 1
}

test "a sitting after midnight is explained, even if it's only the last Friday's" {
  var chosen = midnight_fridays()
  chosen.friday = chosen.friday.map(rules => conventions.Friday { ..rules, sittings: 1 })
  notices = all(timetable.build(chosen))
  news = "Jumu'ah: sermon 23:15, prayer 23:30 (it was at 23:15, 00:00+1, 00:45+1)."
  expect notices.any(notice => notice.lines.has(news))
  for notice in notices {
    expect notice.body().contains("+1") == notice.lines.any(line => line.starts_with("+1 is"))
  }
}

test "if Friday is the day for changes and has Jumu'ah, Dhuhr's are announced on the Saturday" {
  expect upcoming(timetable.build(friday_lahore(:friday)), date("2027-03-20")) == """
    Canal Road Mosque
    Changes from Saturday 20 March 2027 to Saturday 27 March 2027

    From Friday 26 March 2027
      Fajr gathers at 05:00 (it was at 05:30).
      Asr gathers at 17:00 (it was at 16:45).

    From Saturday 27 March 2027
      Dhuhr gathers at 12:30 (it was at 12:45).

    """
}

test "a fixed wait starts on its own date, and not on the day for changes" {
  expect upcoming(timetable.build(lahore(:saturday)), date("2027-02-02")) == """
    Canal Road Mosque
    Changes from Tuesday 2 February 2027 to Tuesday 9 February 2027

    From Saturday 6 February 2027
      Asr gathers at 16:30 (it was at 16:15).
      Isha gathers at 19:45 (it was at 19:15).

    From Monday 8 February 2027
      This is Ramadan's first fast. Suhoor ends at 05:23.
      Fajr gathers 15 minutes after it begins, which is at 05:44 on this day (it was at 06:00).
      Maghrib gathers 10 minutes after it begins, which is at 17:57 on this day (it was 5 minutes after it begins).

    """
}

test "the day for changes may pass with none" {
  expect upcoming(timetable.build(lahore(:friday)), date("2027-10-28")) == """
    Canal Road Mosque
    Changes from Thursday 28 October 2027 to Thursday 4 November 2027

    There are none.

    """
}

test "the week's changes share one notice" {
  expect upcoming(timetable.build(lahore(:tuesday)), date("2027-10-14")) == """
    Canal Road Mosque
    Changes from Thursday 14 October 2027 to Thursday 21 October 2027

    From Tuesday 19 October 2027
      Asr gathers at 16:00 (it was at 16:30).
      Isha gathers at 19:00 (it was at 19:15).

    """
}

test "a steady time's change is announced for the committee's day, or the Saturday after Jumu'ah" {
  change_day = each(Weekday.all)
  year = timetable.build(each(lahore(change_day), friday_lahore(change_day)))
  check_gatherings(year)
  check_other_news(year)
  for prayer in [Prayer.fajr, :dhuhr, :asr, :isha] {
    changes = all(year).filter(notice => notice.lines.any(line => {
      line.starts_with("{prayer.title} gathers at ") and line.contains("(it was at ")
    }))

    is_put_off = prayer == :dhuhr and change_day == :friday and year.conventions.friday is not none
    expect Set.of(changes.map(notice => wording.weekday(notice.date).lower_ascii())).keys()
      == [if is_put_off { "saturday" } else { change_day.name }]
  }
}
