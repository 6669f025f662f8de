// Tries out the advice that a refusal for short runs gives.
import ./committees { Committee, southern, with_waits }
import ./conventions { Conventions, Steady, Weekday }
import ./samples { date, manchester }
import ./timetable { build }
import ./year_model { refusal_of }

test "wider waits aren't advised for five days between the year's start and a fixed wait" {
  dates: List<conventions.Fast> = [
    conventions.Fast { first_fast: date("2030-01-06"), last_fast: date("2030-02-03") },
    conventions.Fast { first_fast: date("2030-12-26"), last_fast: date("2031-01-23") },
  ]
  usual = manchester()
  ramadan = conventions.Ramadan { ..usual.ramadan, dates }
  expect refusal_of(Conventions { ..usual, year: 2030, clock_changes: [], ramadan })
    == "Fajr can't keep every time for a week. At best it has 06:45 from 2030-01-01 to 2030-01-05. "
      + `Wider waits wouldn't prevent that. To accept it, add "fajr" to allow_short_runs`
}

// Whether the year is accepted once the prayer's steady rules have these waits.
fn builds_with(chosen: Conventions, prayer: Prayer, waits: fn(Steady) -> (Int, Int)) -> Bool {
  refusal_of(with_waits(chosen, prayer, waits)).starts_with("built")
}

// Refuses short runs for one prayer, and tries out the advice that the refusal gives.
fn check_advice(usual: Conventions, prayer: Prayer, change_day: Weekday?) {
  lenient = Conventions { ..usual, change_day, allow_short_runs: copy Prayer.all[..] }
  year = build(lenient) catch NoTime(_) { return }  // check_year checks that these are called for.

  chosen = Conventions { ..lenient, allow_short_runs: Prayer.all.filter(each => each != prayer) }
  refusal = refusal_of(chosen)
  has_short_runs = year.short_runs.any(((whose, _)) => whose == prayer)
  expect refusal.starts_with("built") == not has_short_runs
  if not has_short_runs { return }

  if refusal.contains("wouldn't") {
    for extra in [5, 10, 20, 40, 80] {
      expect not builds_with(chosen, prayer, rule => (rule.min_wait, rule.max_wait + extra))
    }
  }

  advice = if builds_with(chosen, prayer, _ => (1, 1440)) {
    "Widen its waits, or"
  } else if builds_with(Conventions { ..chosen, change_day: none }, prayer, _ => (1, 1440)) {
    "Try other waits, with or without change_day, or"
  } else {
    "Wider waits wouldn't prevent that. To accept it,"
  }

  expect refusal.ends_with(". {advice} add \"{prayer.name}\" to allow_short_runs")
}

test "the advice on waits is true, and goes by the widest" (
  committee: Committee,
  prayer: Prayer,
  change_day: Weekday,
) {
  check_advice(committee.conventions(), prayer, none)
  check_advice(committee.conventions(), prayer, change_day)
}

test "the advice is true in a southern year, whose Ramadan may leave a few days at either end" {
  committee = Committee { ..southern(), ramadan_ends: each(22, 33, 39) }
  check_advice(committee.conventions(), each(Prayer.all), each(none, :friday))
}

test "the advice is true in Manchester, whose clocks change, whichever day is chosen" {
  usual = samples.manchester_in(each(2026, 2027, 2058), asr_max_wait: each(25, 35))
  check_advice(usual, :asr, each(Weekday.all))
}
