// A slow model of which gatherings a year permits, and of how long its times last.
import time
import ./clocks { Minute }
import ./conventions { Conventions, Gathering, Prayer }
import ./periods { Period }
import ./sky { check_against_the_sky }
import ./timetable { Timetable, build }

pub fn refusal_of(chosen: Conventions) -> Text {
  ("built {build(chosen).days.size} days") catch e { "{e}" }
}

// The lengths of the runs of a steady time, counted afresh.
pub fn run_lengths(built: Timetable, prayer: Prayer) -> List<Int> {
  var lengths = List<Int>(), current: Int? = none
  for day in built.days {
    entry = day.entry(prayer)
    kept = if entry.rule is :steady(_) { some(entry.gathering.clock.minutes) } else { none }
    if kept is not none {
      if kept == current { lengths[lengths.size - 1] += 1 } else { lengths.push(1) }
    }

    current = kept
  }

  lengths
}

// The rule in force, read straight from the committee's dates.
pub fn rule_on(chosen: Conventions, prayer: Prayer, today: time.Date) -> Gathering {
  is_eve = prayer == :isha and chosen.ramadan.isha_nights == :before_each_fast
  fast_day = today.plus_days(if is_eve { 1 } else { 0 }) else panic("not a date")
  rules = chosen.rules(prayer)
  is_ramadan = chosen.ramadan.dates.any(fast => fast.first_fast <= fast_day <= fast.last_fast)
  if is_ramadan { rules.ramadan_gathering else rules.gathering } else { rules.gathering }
}

pub fn permitted_instants(
  chosen: Conventions,
  prayer: Prayer,
  today: time.Date,
  period: Period,
) -> List<Minute> {
  (min_wait, max_wait, step) = match rule_on(chosen, prayer, today) {
    :steady(rule) => (rule.min_wait, rule.max_wait, rule.round_to)
    :fixed_wait(rule) => (rule.wait, rule.wait, 1)
  }

  wall = chosen.clocks()
  var instants = List<Minute>()
  for instant in period.begins + min_wait..=period.begins + max_wait {
    if instant + chosen.rules(prayer).margin > period.ends { break }
    if wall.reading(instant) % step == 0 and not wall.is_ambiguous(instant) {
      instants.push(instant)
    }
  }

  instants
}

// A year has to keep every rule, unless some gathering has no room, and then it's refused for that.
pub fn check_year(chosen: Conventions) {
  dates = chosen.first_day().through(chosen.last_day())
  year = dates.map(today => periods.on_date(chosen, today))
  permitted = Prayer.all.map(prayer => {
    List.filled_by(
      dates.size,
      n => permitted_instants(chosen, prayer, dates[n], year[n].of(prayer)),
    )
  })

  for prayer in Prayer.all {
    n = permitted[Int(prayer)].find_where(instants => instants.is_empty()) else continue
    expect refusal_of(chosen).starts_with("{prayer.title} on {dates[n]}: its period")
    return
  }

  built = build(chosen)
  check_against_the_sky(built)
  for prayer in Prayer.all {
    expect run_lengths(built, prayer).filter(length => length < 7)
      == built.short_runs
        .filter(((whose, _)) => whose == prayer)
        .map(((_, run)) => time.days_between(run.first, run.last) + 1)
    for n, day in built.days {
      entry = day.entry(prayer)
      shown = entry.gathering.clock
      expect entry.rule == rule_on(chosen, prayer, day.date)
      expect permitted[Int(prayer)][n].has(
        clocks.midnight(day.date) + shown.minutes - shown.offset.minutes
      )
    }
  }
}
