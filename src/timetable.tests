import ./committees {
  Committee, FridayChoice, TwilightChoice, southern, southern_years, with_longer_waits, with_waits,
}
import ./conventions { Steady, Weekday }
import ./periods { NoTime }
import ./report
import ./samples {
  bare_oslo, date, edited, friday_lahore, lahore, manchester, manchester_file, oslo,
  sunday_manchester,
}
import ./sky { check_against_the_sky }
import ./sun
import ./twilight
import ./wording

fn refusal_of(chosen: Conventions) -> Text {
  ("built {build(chosen).days.size} days") catch e { "{e}" }
}

// The lengths of the runs of a steady time, counted afresh.
fn run_lengths(timetable: Timetable, prayer: Prayer) -> List<Int> {
  var lengths = List<Int>(), current: Int? = none
  for day in timetable.days {
    entry = day.entry(prayer)
    kept = if entry.rule is :steady(_) { some(entry.gathering.clock.minutes) } else { none }
    if kept is not none {
      if kept == current { lengths[lengths.size - 1] += 1 } else { lengths.push(1) }
    }

    current = kept
  }

  lengths
}

test "Manchester's year keeps every rule" {
  timetable = build(manchester())
  expect timetable.days.size == 365
  check_against_the_sky(timetable)
  for prayer in Prayer.all {
    expect run_lengths(timetable, prayer).all(length => length >= 7)
  }
}

test "Oslo's year keeps every rule, with short runs for Fajr alone" {
  timetable = build(each(oslo(), bare_oslo()))
  check_against_the_sky(timetable)
  for prayer in Prayer.all {
    expect run_lengths(timetable, prayer).any(length => length < 7) == (prayer == :fajr)
  }
}

type Latitude = Int where -58 <= it <= 58
type Longitude = Int where -180 <= it <= 180
type ZoneError = Int where -120 <= it <= 120

test "a year anywhere keeps every rule" (
  latitude: Latitude,
  longitude: Longitude,
  zone_error: ZoneError,
  rounding: conventions.Rounding,
  applies: twilight.Applies,
) {
  offset = longitude * 4 + zone_error
  usual = manchester()
  loose = conventions.PrayerRules {
    delay: 0,
    margin: 10,
    gathering: :steady(Steady { min_wait: 1, max_wait: 40, round_to: 10 }),
    ramadan_gathering: none,
  }

  fallback = twilight.Fallback { applies, use: :angle_fraction }
  timetable = build(Conventions {
    ..usual,
    place: sun.Place { latitude: F64(latitude), longitude: F64(longitude) },
    utc_offset: clocks.Offset { minutes: offset },
    clock_changes: [],
    dawn: twilight.Twilight { angle: 18.0, fallback },
    nightfall: :angle(twilight.Twilight { angle: 12.0, fallback }),
    isha_ends: :dawn,
    rounding,
    fajr: loose,
    dhuhr: loose,
    asr: loose,
    maghrib: loose,
    isha: loose,
    allow_short_runs: copy Prayer.all[..],
  })

  check_against_the_sky(timetable)

  for prayer in Prayer.all {
    expect run_lengths(timetable, prayer).count(length => length < 7)
      == timetable.short_runs.count(((whose, _)) => whose == prayer)
    for day in timetable.days {
      entry = day.entry(prayer)
      expect 1 <= entry.gathering.clock.minutes - entry.begins.clock.minutes <= 40
      expect entry.gathering.clock.minutes % 10 == 0
    }
  }
}

// The rule in force, read straight from the committee's dates.
fn rule_on(chosen: Conventions, prayer: Prayer, today: time.Date) -> Gathering {
  is_eve = prayer == :isha and chosen.ramadan.isha_nights == :before_each_fast
  fast_day = today.plus_days(if is_eve { 1 } else { 0 }) else panic("not a date")
  rules = chosen.rules(prayer)
  is_ramadan = chosen.ramadan.dates.any(fast => fast.first_fast <= fast_day <= fast.last_fast)
  if is_ramadan { rules.ramadan_gathering else rules.gathering } else { rules.gathering }
}

fn permitted_instants(
  chosen: Conventions,
  prayer: Prayer,
  today: time.Date,
  period: Period,
) -> List<Minute> {
  (min_wait, max_wait, step) = match rule_on(chosen, prayer, today) {
    :steady(rule) => (rule.min_wait, rule.max_wait, rule.round_to)
    :fixed_wait(rule) => (rule.wait, rule.wait, 1)
  }

  wall = chosen.clocks()
  var instants = List<Minute>()
  for instant in period.begins + min_wait..=period.begins + max_wait {
    if instant + chosen.rules(prayer).margin > period.ends { break }
    if wall.reading(instant) % step == 0 and not wall.is_ambiguous(instant) {
      instants.push(instant)
    }
  }

  instants
}

// A year has to keep every rule, unless some gathering has no room, and then it's refused for that.
fn check_year(chosen: Conventions) {
  dates = chosen.first_day().through(chosen.last_day())
  year = dates.map(today => periods.on_date(chosen, today))
  permitted = Prayer.all.map(prayer => {
    List.filled_by(
      dates.size,
      n => permitted_instants(chosen, prayer, dates[n], year[n].of(prayer)),
    )
  })

  for prayer in Prayer.all {
    n = permitted[Int(prayer)].find_where(instants => instants.is_empty()) else continue
    expect refusal_of(chosen).starts_with("{prayer.title} on {dates[n]}: its period")
    return
  }

  timetable = build(chosen)
  check_against_the_sky(timetable)
  for prayer in Prayer.all {
    expect run_lengths(timetable, prayer).filter(length => length < 7)
      == timetable.short_runs
        .filter(((whose, _)) => whose == prayer)
        .map(((_, run)) => time.days_between(run.first, run.last) + 1)
    for n, day in timetable.days {
      entry = day.entry(prayer)
      shown = entry.gathering.clock
      expect entry.rule == rule_on(chosen, prayer, day.date)
      expect permitted[Int(prayer)][n].has(
        clocks.midnight(day.date) + shown.minutes - shown.offset.minutes
      )
    }
  }
}

test "any committee's year keeps every rule" (committee: Committee) {
  check_year(committee.conventions())
}

test "a southern year keeps every rule, wherever its Ramadans fall" {
  chosen = each(southern_years())
  expect build(chosen).days.size == 365
  check_year(chosen)
}

test "each fallback rule keeps every rule, at either end of the night" {
  rule = each(committees.RuleChoice.seventh, :by_angle, :minutes(90), :last_night, :latitude_45)
  tried = TwilightChoice { angle: 16, applies: each(twilight.Applies.all), rule }
  other = TwilightChoice { angle: 18, applies: :as_a_limit, rule: :seventh }
  (prayer, dawn, dusk) = each((Prayer.fajr, tried, other), (Prayer.isha, other, tried))
  timetable = build(Committee { ..southern(), dawn, nightfall: :angle(dusk) }.conventions())
  expect timetable.days.any(day => day.entry(prayer).begins.is_fallback)
  check_against_the_sky(timetable)
}

test "Isha's margin holds when it's as long as the shortest night permits" {
  usual = Conventions { ..manchester(), isha_ends: each(conventions.IshaEnd.all) }
  lengths = usual.first_day().through(usual.last_day()).map(today => {
    period = periods.on_date(usual, today).of(:isha)
    period.ends - period.begins
  })

  gathering: Gathering = :fixed_wait(conventions.FixedWait { wait: 1 })
  margin = (lengths.min() else panic("a year has days")) - 1
  isha = conventions.PrayerRules { delay: 0, margin, gathering, ramadan_gathering: none }
  check_against_the_sky(build(Conventions { ..usual, isha }))

  too_long = conventions.PrayerRules { ..isha, margin: margin + 1 }
  expect build(Conventions { ..usual, isha: too_long }) fails NoTime { event: "Isha", .. }
}

test "Isha may gather after a brief darkness, if a limit puts dawn off" {
  dawn = TwilightChoice { angle: 12, applies: :as_a_limit, rule: :third }
  dusk = TwilightChoice { angle: 12, applies: :when_twilight_never_ends, rule: :latitude_45 }
  var committee = Committee {
    ..southern(),
    year: 1900,
    latitude: 55,
    longitude: 0,
    dawn,
    nightfall: :angle(dusk),
  }

  committee.prayers[4] = committees.PrayerChoice {
    delay: 6,
    margin: 1,
    usual: :steady(14, 0, :ten),
    in_ramadan: none,
  }

  committee.zone_error = 0
  committee.rounding = :nearest
  check_against_the_sky(build(committee.conventions()))
}

test "suhoor ends at a dawn that's only seconds after the sun's lowest" {
  committee = Committee {
    ..southern(),
    year: 2131,
    latitude: -61,
    longitude: 5,
    zone_error: 0,
    dawn: TwilightChoice { angle: 20, applies: :when_twilight_never_ends, rule: :third },
    nightfall: :after_sunset(60, 60),
    ramadan_ends: 289,
    prayers: [committees.PrayerChoice {
      delay: 0,
      margin: 1,
      usual: :fixed(1),
      in_ramadan: none,
    }; 5],
  }

  check_against_the_sky(build(committee.conventions()))
}

test "fasts are numbered from each Ramadan's first, even if that was last year" {
  numbers = southern_years().map(chosen => build(chosen).days.filter_map(day => day.fast?.number))
  month = List.filled_by(29, n => n + 1)
  expect numbers == [month + month[..6], month[6..] + month[..17], month]
}

test "Ramadan has its own gatherings, and a time for suhoor" {
  for day in build(manchester()).days {
    is_fast = date("2027-02-08") <= day.date <= date("2027-03-09")
    maghrib = day.entry(:maghrib)
    expect maghrib.gathering.clock.minutes - maghrib.begins.clock.minutes
      == if is_fast { 10 } else { 5 }
    expect (day.fast is not none) == is_fast
  }
}

test "suhoor's end is marked when dawn is a fallback" {
  summer = edited(
    manchester_file,
    `"2027-02-08", "last_fast": "2027-03-09"`,
    `"2027-06-01", "last_fast": "2027-06-30"`,
  )
  fasts =
    build(Conventions { ..summer, allow_short_runs: [:isha] }).days.filter_map(day => day.fast)
  expect fasts.size == 30 and fasts.all(fast => fast.suhoor_ends.is_fallback)
}

test "a run of under a week is refused, unless it's allowed for that prayer" {
  // These waits permit one quarter hour each day, so a clock change cuts a run wherever it falls.
  narrow = edited(manchester_file, `"max_wait": 50`, `"max_wait": 24`)
  expect build(narrow) fails Unsteady { prayer: :asr, .. }
  expect build(Conventions { ..narrow, allow_short_runs: [:fajr] }) fails Unsteady {
    prayer: :asr,
    ..,
  }

  allowed = build(Conventions { ..narrow, allow_short_runs: [:asr] })
  expect allowed.short_runs.size > 0
  expect allowed.short_runs.size == run_lengths(allowed, :asr).count(length => length < 7)
}

test "wider waits aren't advised for five days between the year's start and a fixed wait" {
  dates: List<conventions.Fast> = [
    conventions.Fast { first_fast: date("2030-01-06"), last_fast: date("2030-02-03") },
    conventions.Fast { first_fast: date("2030-12-26"), last_fast: date("2031-01-23") },
  ]
  usual = manchester()
  ramadan = conventions.Ramadan { ..usual.ramadan, dates }
  expect refusal_of(Conventions { ..usual, year: 2030, clock_changes: [], ramadan })
    == "Fajr can't keep every time for a week. At best it has 06:45 from 2030-01-01 to 2030-01-05. "
      + `Wider waits wouldn't prevent that. To accept it, add "fajr" to allow_short_runs`
}

// Whether the year is accepted once the prayer's steady rules have these waits.
fn builds_with(chosen: Conventions, prayer: Prayer, waits: fn(Steady) -> (Int, Int)) -> Bool {
  refusal_of(with_waits(chosen, prayer, waits)).starts_with("built")
}

// Refuses short runs for one prayer, and tries out the advice that the refusal gives.
fn check_advice(usual: Conventions, prayer: Prayer, change_day: Weekday?) {
  lenient = Conventions { ..usual, change_day, allow_short_runs: copy Prayer.all[..] }
  year = build(lenient) catch NoTime(_) { return }  // check_year checks that these are called for.

  chosen = Conventions { ..lenient, allow_short_runs: Prayer.all.filter(each => each != prayer) }
  refusal = refusal_of(chosen)
  has_short_runs = year.short_runs.any(((whose, _)) => whose == prayer)
  expect refusal.starts_with("built") == not has_short_runs
  if not has_short_runs { return }

  if refusal.contains("wouldn't") {
    for extra in [5, 10, 20, 40, 80] {
      expect not builds_with(chosen, prayer, rule => (rule.min_wait, rule.max_wait + extra))
    }
  }

  advice = if builds_with(chosen, prayer, _ => (1, 1440)) {
    "Widen its waits, or"
  } else if builds_with(Conventions { ..chosen, change_day: none }, prayer, _ => (1, 1440)) {
    "Try other waits, with or without change_day, or"
  } else {
    "Wider waits wouldn't prevent that. To accept it,"
  }

  expect refusal.ends_with(". {advice} add \"{prayer.name}\" to allow_short_runs")
}

test "the advice on waits is true, and goes by the widest" (
  committee: Committee,
  prayer: Prayer,
  change_day: Weekday,
) {
  check_advice(committee.conventions(), prayer, none)
  check_advice(committee.conventions(), prayer, change_day)
}

test "so it is in a southern year, whose Ramadan may leave a few days at either end" {
  committee = Committee { ..southern(), ramadan_ends: each(22, 33, 39) }
  check_advice(committee.conventions(), each(Prayer.all), each(none, :friday))
}

test "so it is in Manchester, whose clocks change, whichever day is chosen" {
  usual = samples.manchester_in(each(2026, 2027, 2058), asr_max_wait: each(25, 35))
  check_advice(usual, :asr, each(Weekday.all))
}

test "a day with no room for its gathering refuses the whole year" {
  expect build(edited(manchester_file, `"margin": 45`, `"margin": 100`)) fails NoTime {
    event: "Asr",
    ..,
  }
}

test "Ramadan's own steady waits start and end on another day, if they share no time with the usual" {
  // Ramadan's nights start on a Sunday and end on a Monday.
  var chosen = lahore(:friday)
  chosen.isha.ramadan_gathering = :steady(Steady { min_wait: 60, max_wait: 90, round_to: 15 })
  expect report.lines(build(chosen), :nothing)
    == ["Not on Friday: Isha changes on 2027-02-07", "Not on Friday: Isha changes on 2027-03-09"]
  chosen.change_day = :sunday
  expect report.lines(build(chosen), :nothing) == ["Not on Sunday: Isha changes on 2027-03-09"]
}

test "allowing short runs allows no more changes on another day" {
  chosen = Conventions { ..manchester(), change_day: :friday }
  expect build(Conventions { ..chosen, allow_short_runs: copy Prayer.all[..] }).days
    == build(chosen).days
}

test "a time that starts after a fixed wait, and can't outlast the next day for changes, is short" {
  var chosen = lahore(:tuesday)
  chosen.fajr.gathering = :steady(Steady { min_wait: 20, max_wait: 45, round_to: 15 })
  expect build(Conventions { ..chosen, change_day: none }) succeeds
  expect refusal_of(chosen).starts_with(
    "Fajr can't keep every time for a week. At best it has 05:30 from 2027-03-10 to 2027-03-15. Widen"
  )
  expect build(Conventions { ..chosen, allow_short_runs: [:fajr] }).short_runs.size == 1
}

// The rest is a slow model of `change_day`, written from the rules in README.md.

// How many runs are under a week, how many there are, and the total of the times.
type Score = (Int, Int, Int)

// A steady time, and how many days it has lasted, up to a week. It's none during a fixed wait.
type Held = (Int, Int)?

fn ended(held: Held, score: Score) -> Score {
  (score.0 + Int(held is some((_, age)) and age < 7), score.1, score.2)
}

fn keep_best(edit best: Map<Held, Score>, held: Held, score: Score) {
  if best.get(held) is some(rival) and rival <= score { return }
  best[held] = score
}

// Each day's permitted times on the clocks, or none if it has a fixed wait.
fn steady_options(
  chosen: Conventions,
  prayer: Prayer,
  dates: [time.Date],
  year: [Periods],
) -> List<List<Int>?> {
  wall = chosen.clocks()
  List.filled_by(dates.size, n => {
    if rule_on(chosen, prayer, dates[n]) is :fixed_wait(_) { return none }
    instants = permitted_instants(chosen, prayer, dates[n], year[n].of(prayer))
    some(instants.map(instant => wall.reading(instant) - clocks.midnight(dates[n])))
  })
}

fn days_into_week(chosen: Conventions, today: time.Date) -> Int {
  change_day = chosen.change_day else panic("the committee has chosen a day")
  (today.weekday() - change_day.number).floor_mod(7)
}

// Whether one time suits all the steady days in a week, which may be partly outside the year.
fn has_common_time(options: [List<Int>?], week_start: Int) -> Bool {
  days = options[max(week_start, 0)..min(week_start + 7, options.size)].filter_map(times => times)
  days.any(times => times.any(shown => days.all(other => other.has(shown))))
}

// The best score of any plan that keeps to the committee's day, in each week that one time suits.
fn best_score(chosen: Conventions, prayer: Prayer, dates: [time.Date], year: [Periods]) -> Score {
  options = steady_options(chosen, prayer, dates, year)
  var best = Map<Held, Score>()
  best[none] = (0, 0, 0)
  for n, today in dates {
    var next = Map<Held, Score>()
    times = options[n] else {
      for held, score in best { keep_best(edit next, none, ended(held, score)) }
      best = next
      continue
    }

    week_start = n - days_into_week(chosen, today)
    may_change = n == week_start or not has_common_time(options, week_start)
    for held, score in best {
      for shown in times {
        if held is some((was, age)) and was == shown {
          keep_best(edit next, (shown, min(age + 1, 7)), (score.0, score.1, score.2 + shown))
        } else if held is none or may_change {
          keep_best(edit next, (shown, 1), (ended(held, score).0, score.1 + 1, score.2 + shown))
        }
      }
    }

    best = next
  }

  best.map((held, score) => ended(held, score)).min() else panic("some plan got this far")
}

// A row, with each steady gathering blanked out by its prayer's beginning.
fn apart_from_steady_times(day: Day) -> Day {
  entries = day.entries.map(entry => {
    if entry.rule is :steady(_) { Entry { ..entry, gathering: entry.begins } } else { entry }
  })

  Day { ..day, entries }
}

// A time changes on another day only in a week that no one time suits, and each such is listed.
fn check_other_days(timetable: Timetable, dates: [time.Date], year: [Periods]) {
  chosen = timetable.conventions
  options = Prayer.all.map(prayer => steady_options(chosen, prayer, dates, year))
  var expected = List<Text>()
  for n in 1..dates.size {
    days_in = days_into_week(chosen, dates[n])
    for prayer in Prayer.all {
      (was, now) = (timetable.days[n - 1].entry(prayer), timetable.days[n].entry(prayer))
      if was.rule is :fixed_wait(_) or now.rule is :fixed_wait(_) { continue }
      if was.gathering.clock.minutes == now.gathering.clock.minutes or days_in == 0 { continue }

      expect not has_common_time(options[Int(prayer)], week_start: n - days_in)
      start = dates[n].plus_days(-days_in) else panic("not a date")
      expected.push("Not on {wording.weekday(start)}: {prayer.title} changes on {dates[n]}")
    }
  }

  lines = report.lines(timetable, :unreadable)
  expect lines[timetable.short_runs.size..].first_items(expected.size + 1)
    == expected + ["Couldn't compare with the earlier edition."]
}

fn check_change_day(chosen: Conventions) {
  without = build(Conventions { ..chosen, change_day: none }) catch _ {
    expect not refusal_of(chosen).starts_with("built")
    return
  }

  dates = without.days.map(day => day.date)
  year = dates.map(today => periods.on_date(chosen, today))
  var scores = List<Score>()
  for prayer in Prayer.all {
    score = best_score(chosen, prayer, dates, year)
    if score.0 > 0 and not chosen.allow_short_runs.has(prayer) {
      expect refusal_of(chosen).starts_with("{prayer.title} can't keep every time for a week")
      return
    }

    scores.push(score)
  }

  check_year(chosen)
  timetable = build(chosen)
  days = timetable.days
  expect days.map(day => apart_from_steady_times(day))
    == without.days.map(day => apart_from_steady_times(day))
  check_other_days(timetable, dates, year)
  for prayer in Prayer.all {
    total = days
      .map(day => day.entry(prayer))
      .filter(entry => entry.rule is :steady(_))
      .sum(entry => entry.gathering.clock.minutes)
    lengths = run_lengths(timetable, prayer)
    expect (lengths.count(length => length < 7), lengths.size, total) == scores[Int(prayer)]
  }
}

// Its times can be kept from a Friday across Sunday's clock change.
fn loose_manchester() -> Conventions {
  var chosen =
    with_longer_waits(Conventions { ..manchester(), change_day: :friday }, extra_wait: 60)
  chosen.asr.margin = 15
  chosen
}

test "times change on the committee's day, as steadily as they can, and no other time moves" {
  chosen =
    each(Weekday.all.map(day => friday_lahore(day)) + [sunday_manchester(), loose_manchester()])
  expect build(chosen) succeeds
  check_change_day(chosen)
}

test "so do any committee's, except in a week that no one time suits" (
  committee: Committee,
  friday: FridayChoice,
  change_day: Weekday,
) {
  chosen = Conventions { ..committee.with_friday(friday), change_day }
  check_change_day(with_longer_waits(chosen, extra_wait: each(0, 90)))
}

test "so do the examples', whichever day is chosen" {
  usual = each(manchester(), oslo(), southern().conventions())
  check_change_day(Conventions { ..usual, change_day: each(Weekday.all) })
}
