// Whole years with a `change_day`: a few by hand, and then any against a slow model.
import time
import ./clocks
import ./committees { Committee, FridayChoice, southern, with_longer_waits }
import ./conventions { Conventions, Prayer, Steady, Weekday }
import ./periods { Periods }
import ./report
import ./samples { friday_lahore, lahore, manchester, oslo, sunday_manchester }
import ./timetable { Day, Entry, Timetable, build }
import ./wording
import ./year_model { check_year, permitted_instants, refusal_of, rule_on, run_lengths }

test "Ramadan's own steady waits start and end on another day, if they share no time with the usual" {
  // Ramadan's nights start on a Sunday and end on a Monday.
  var chosen = lahore(:friday)
  chosen.isha.ramadan_gathering = :steady(Steady { min_wait: 60, max_wait: 90, round_to: 15 })
  expect report.lines(build(chosen), :nothing)
    == ["Not on Friday: Isha changes on 2027-02-07", "Not on Friday: Isha changes on 2027-03-09"]
  chosen.change_day = :sunday
  expect report.lines(build(chosen), :nothing) == ["Not on Sunday: Isha changes on 2027-03-09"]
}

test "allowing short runs allows no more changes on another day" {
  chosen = Conventions { ..manchester(), change_day: :friday }
  expect build(Conventions { ..chosen, allow_short_runs: copy Prayer.all[..] }).days
    == build(chosen).days
}

test "a time that starts after a fixed wait, and can't outlast the next day for changes, is short" {
  var chosen = lahore(:tuesday)
  chosen.fajr.gathering = :steady(Steady { min_wait: 20, max_wait: 45, round_to: 15 })
  expect build(Conventions { ..chosen, change_day: none }) succeeds
  expect refusal_of(chosen).starts_with(
    "Fajr can't keep every time for a week. At best it has 05:30 from 2027-03-10 to 2027-03-15. Widen"
  )
  expect build(Conventions { ..chosen, allow_short_runs: [:fajr] }).short_runs.size == 1
}

// The rest is a slow model of `change_day`, written from the rules in README.md.

// How many runs are under a week, how many there are, and the total of the times.
type Score = (Int, Int, Int)

// A steady time, and how many days it has lasted, up to a week. It's none during a fixed wait.
type Held = (Int, Int)?

fn ended(held: Held, score: Score) -> Score {
  (score.0 + Int(held is some((_, age)) and age < 7), score.1, score.2)
}

fn keep_best(edit best: Map<Held, Score>, held: Held, score: Score) {
  if best.get(held) is some(rival) and rival <= score { return }
  best[held] = score
}

// Each day's permitted times on the clocks, or none if it has a fixed wait.
fn steady_options(
  chosen: Conventions,
  prayer: Prayer,
  dates: [time.Date],
  year: [Periods],
) -> List<List<Int>?> {
  wall = chosen.clocks()
  List.filled_by(dates.size, n => {
    if rule_on(chosen, prayer, dates[n]) is :fixed_wait(_) { return none }
    instants = permitted_instants(chosen, prayer, dates[n], year[n].of(prayer))
    some(instants.map(instant => wall.reading(instant) - clocks.midnight(dates[n])))
  })
}

fn days_into_week(chosen: Conventions, today: time.Date) -> Int {
  change_day = chosen.change_day else panic("the committee has chosen a day")
  (today.weekday() - change_day.number).floor_mod(7)
}

// Whether one time suits all the steady days in a week, which may be partly outside the year.
fn has_common_time(options: [List<Int>?], week_start: Int) -> Bool {
  days = options[max(week_start, 0)..min(week_start + 7, options.size)].filter_map(times => times)
  days.any(times => times.any(shown => days.all(other => other.has(shown))))
}

// The best score of any plan that keeps to the committee's day, in each week that one time suits.
fn best_score(chosen: Conventions, prayer: Prayer, dates: [time.Date], year: [Periods]) -> Score {
  options = steady_options(chosen, prayer, dates, year)
  var best = Map<Held, Score>()
  best[none] = (0, 0, 0)
  for n, today in dates {
    var next = Map<Held, Score>()
    times = options[n] else {
      for held, score in best { keep_best(edit next, none, ended(held, score)) }
      best = next
      continue
    }

    week_start = n - days_into_week(chosen, today)
    may_change = n == week_start or not has_common_time(options, week_start)
    for held, score in best {
      for shown in times {
        if held is some((was, age)) and was == shown {
          keep_best(edit next, (shown, min(age + 1, 7)), (score.0, score.1, score.2 + shown))
        } else if held is none or may_change {
          keep_best(edit next, (shown, 1), (ended(held, score).0, score.1 + 1, score.2 + shown))
        }
      }
    }

    best = next
  }

  best.map((held, score) => ended(held, score)).min() else panic("some plan got this far")
}

// A row, with each steady gathering blanked out by its prayer's beginning.
fn apart_from_steady_times(day: Day) -> Day {
  entries = day.entries.map(entry => {
    if entry.rule is :steady(_) { Entry { ..entry, gathering: entry.begins } } else { entry }
  })

  Day { ..day, entries }
}

// A time changes on another day only in a week that no one time suits, and each such is listed.
fn check_other_days(built: Timetable, dates: [time.Date], year: [Periods]) {
  chosen = built.conventions
  options = Prayer.all.map(prayer => steady_options(chosen, prayer, dates, year))
  var expected = List<Text>()
  for n in 1..dates.size {
    days_in = days_into_week(chosen, dates[n])
    for prayer in Prayer.all {
      (was, now) = (built.days[n - 1].entry(prayer), built.days[n].entry(prayer))
      if was.rule is :fixed_wait(_) or now.rule is :fixed_wait(_) { continue }
      if was.gathering.clock.minutes == now.gathering.clock.minutes or days_in == 0 { continue }

      expect not has_common_time(options[Int(prayer)], week_start: n - days_in)
      start = dates[n].plus_days(-days_in) else panic("not a date")
      expected.push("Not on {wording.weekday(start)}: {prayer.title} changes on {dates[n]}")
    }
  }

  lines = report.lines(built, :unreadable)
  expect lines[built.short_runs.size..].first_items(expected.size + 1)
    == expected + ["Couldn't compare with the earlier edition."]
}

fn check_change_day(chosen: Conventions) {
  without = build(Conventions { ..chosen, change_day: none }) catch _ {
    expect not refusal_of(chosen).starts_with("built")
    return
  }

  dates = without.days.map(day => day.date)
  year = dates.map(today => periods.on_date(chosen, today))
  var scores = List<Score>()
  for prayer in Prayer.all {
    score = best_score(chosen, prayer, dates, year)
    if score.0 > 0 and not chosen.allow_short_runs.has(prayer) {
      expect refusal_of(chosen).starts_with("{prayer.title} can't keep every time for a week")
      return
    }

    scores.push(score)
  }

  check_year(chosen)
  built = build(chosen)
  days = built.days
  expect days.map(day => apart_from_steady_times(day))
    == without.days.map(day => apart_from_steady_times(day))
  check_other_days(built, dates, year)
  for prayer in Prayer.all {
    total = days
      .map(day => day.entry(prayer))
      .filter(entry => entry.rule is :steady(_))
      .sum(entry => entry.gathering.clock.minutes)
    lengths = run_lengths(built, prayer)
    expect (lengths.count(length => length < 7), lengths.size, total) == scores[Int(prayer)]
  }
}

// Its times can be kept from a Friday across Sunday's clock change.
fn loose_manchester() -> Conventions {
  var chosen =
    with_longer_waits(Conventions { ..manchester(), change_day: :friday }, extra_wait: 60)
  chosen.asr.margin = 15
  chosen
}

test "times change on the committee's day, as steadily as they can, and no other time moves" {
  chosen =
    each(Weekday.all.map(day => friday_lahore(day)) + [sunday_manchester(), loose_manchester()])
  expect build(chosen) succeeds
  check_change_day(chosen)
}

test "any committee's times change on its day, except in a week that no one time suits" (
  committee: Committee,
  friday: FridayChoice,
  change_day: Weekday,
) {
  chosen = Conventions { ..committee.with_friday(friday), change_day }
  check_change_day(with_longer_waits(chosen, extra_wait: each(0, 90)))
}

test "the examples' times change as the slow model says, whichever day is chosen" {
  usual = each(manchester(), oslo(), southern().conventions())
  check_change_day(Conventions { ..usual, change_day: each(Weekday.all) })
}
