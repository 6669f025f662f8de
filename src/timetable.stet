// A year of times. Every output is written from this one value, and works out no time of its own.
part proofs/timetable

import time
import ./clocks { Clocks, Minute, Time, meant_by }
import ./conventions { Conventions, Gathering, Prayer }
import ./gatherings { Schedule, ShortRun, Slot }
import ./jumuah { Sitting }
import ./meetings { Meeting }
import ./periods { Period, Periods }
import ./refusals { Unsteady }
import ./steady { unsteadiness }

pub data Entry { begins: Time, gathering: Time, rule: Gathering }
pub data Fast { number: Int, suhoor_ends: Time }

pub data Day {
  date: time.Date,
  fast: Fast?,
  sunrise: Time,
  entries: List<Entry>,
  sittings: List<Sitting>,  // Jumu'ah's, if it's held on this day.
}

pub fn Day.entry(self, prayer: Prayer) -> read Entry { @entries[Int(prayer)] }

// Dhuhr's entry has a planned gathering even when Jumu'ah takes its place, so outputs go by this.
pub fn Day.meeting(self, prayer: Prayer) -> Meeting {
  claim match result {
    :gathering(shown) => not is_jumuah(self, prayer) and shown == @entries[Int(prayer)].gathering
    :jumuah(sittings) => is_jumuah(self, prayer) and sittings == @sittings
  }

  if prayer == :dhuhr and not @sittings.is_empty() { return :jumuah(@sittings) }
  :gathering(@entry(prayer).gathering)
}

pub spec fn is_jumuah(day: Day, prayer: Prayer) -> Bool {
  prayer == :dhuhr and day.sittings.size > 0
}

pub type Timetable {
  pub readonly conventions: Conventions,
  pub readonly days: List<Day>,
  pub readonly short_runs: List<(Prayer, ShortRun)>,  // Those that the committee allows.
}

// Whether the time is what the mosque's clocks show at that instant.
pub spec fn shows(day: Day, shown: Time, instant: Minute, clocks: Clocks) -> Bool {
  meant_by(day.date, shown) == instant and shown.clock.offset == clocks.offset_at(instant)
}

// Whether the row has the day's sunrise, and on just the days of Ramadan, the fast's number and the
// end of suhoor, which is marked if dawn is.
pub spec fn is_right_for_fasting(
  day: Day,
  found: Periods,
  chosen: Conventions,
  clocks: Clocks,
) -> Bool {
  shows(day, day.sunrise, found.sunrise, clocks)
    and not day.sunrise.is_fallback
    and day.fast?.number == chosen.ramadan.fast_on(day.date)
    and if day.fast is some(fast) {
      shows(day, fast.suhoor_ends, found.suhoor_ends, clocks)
        and fast.suhoor_ends.is_fallback == found.of(:fajr).is_fallback
    }
}

// Whether the row gives this period's beginning and mark, and a gathering that the committee's
// rule for that prayer and date permits.
pub spec fn is_right(
  day: Day,
  prayer: Prayer,
  period: Period,
  chosen: Conventions,
  clocks: Clocks,
) -> Bool {
  entry = day.entries.get(Int(prayer)) else return false
  gathering = meant_by(day.date, entry.gathering)
  shows(day, entry.begins, period.begins, clocks)
    and entry.rule == chosen.gathering_on(prayer, day.date)
    and gatherings.is_safe(period, chosen.rules(prayer).margin, gathering)
    and gatherings.keeps_rule(entry.rule, period, clocks, gathering)
    and entry.gathering.clock.offset == clocks.offset_at(gathering)
    and clocks.shows_once(gathering)
    and entry.begins.is_fallback == period.is_fallback
    and entry.gathering.is_fallback == period.is_fallback
}

// Whether the row has just the sittings that the committee asks for, in order, at times that it
// permits, and within Dhuhr's period and margin.
pub spec fn has_right_sittings(
  day: Day,
  dhuhr: Period,
  chosen: Conventions,
  clocks: Clocks,
) -> Bool {
  jumuah.is_safe(day.sittings, day.date, dhuhr, chosen.dhuhr.margin)
    and jumuah.keeps_rules(day.sittings, day.date, dhuhr, chosen, clocks)
}

// The prayer's period and rules on each of these days. A day that has no periods is left out.
pub spec fn slots_on(days: [Day], prayer: Prayer, chosen: Conventions) -> [Slot] {
  days.filter_map(day => {
    if periods.on_date(chosen, day.date) returns found {
      some(slot(chosen, prayer, day.date, found))
    } else {
      none
    }
  })
}

// Whether one steady time gives way to another only on the committee's weekday, if it has one, or
// in a week that no one time suits.
pub spec fn changes_only_when_allowed(
  days: [Day],
  prayer: Prayer,
  chosen: Conventions,
  clocks: Clocks,
) -> Bool {
  change_day = chosen.change_day else return true
  column = steady_column(days, prayer)
  every n in 1..days.size {
    if column[n - 1] is some(was) and column[n] is some(now) and was != now {
      days[n].date.weekday() == change_day.number
        or gatherings.week_forces_change(slots_on(days, prayer, chosen), clocks, n)
    }
  }
}

// Whether the rows are a plan that the prayer could have, however short its runs are.
pub spec fn keeps_gathering_rules(
  days: [Day],
  prayer: Prayer,
  chosen: Conventions,
  clocks: Clocks,
) -> Bool {
  changes_only_when_allowed(days, prayer, chosen, clocks) and every day in days {
    periods.on_date(chosen, day.date) returns found
      and is_right(day, prayer, found.of(prayer), chosen, clocks)
  }
}

// The gathering's time as it's printed, or none if it has a fixed wait.
pub spec fn steady_time(entry: Entry?) -> Int? {
  if entry is some(each) and each.rule is :steady(_) { each.gathering.clock.minutes } else { none }
}

pub spec fn steady_column(days: [Day], prayer: Prayer) -> [Int?] {
  days.map(day => steady_time(day.entries.get(Int(prayer))))
}

pub spec fn has_whole_weeks(days: [Day], prayer: Prayer) -> Bool {
  every n in 0..days.size {
    not steady.is_short_lived(steady_column(days, prayer), n, week: 7)
  }
}

// Whether the prayer has fewer short runs than in `other`, or as few and no more changes.
pub spec fn is_as_steady(days: [Day], other: [Day], prayer: Prayer) -> Bool {
  unsteadiness(steady_column(days, prayer), week: 7)
    <= unsteadiness(steady_column(other, prayer), week: 7)
}

pub fn build(chosen: Conventions) -> Timetable {
  claim if succeeds { identical(result.conventions, chosen) }
  claim if succeeds {
    result.days.map(day => day.date) == chosen.first_day().through(chosen.last_day())
  }

  claim if succeeds {
    clocks = chosen.clocks()
    every day in result.days {
      if periods.on_date(chosen, day.date) returns found {
        is_right_for_fasting(day, found, chosen, clocks)
          and every prayer: Prayer { is_right(day, prayer, found.of(prayer), chosen, clocks) }
      }
    }
  }

  claim if succeeds {
    every prayer: Prayer {
      chosen.allow_short_runs.has(prayer) or has_whole_weeks(result.days, prayer)
    }
  }

  claim if succeeds {
    clocks = chosen.clocks()
    every prayer: Prayer { keeps_gathering_rules(result.days, prayer, chosen, clocks) }
  }

  // Of all the timetables that keep a prayer's rules, this is one of the steadiest.
  claim if succeeds {
    clocks = chosen.clocks()
    every prayer: Prayer {
      every other: [Day] {
        if other.map(day => day.date) == result.days.map(day => day.date)
            and keeps_gathering_rules(other, prayer, chosen, clocks) {
          is_as_steady(result.days, other, prayer)
        }
      }
    }
  }

  claim if succeeds {
    clocks = chosen.clocks()
    every day in result.days {
      periods.on_date(chosen, day.date) returns found
        and has_right_sittings(day, found.of(:dhuhr), chosen, clocks)
    }
  }

  dates = chosen.first_day().through(chosen.last_day())
  year = dates.map(date => periods.on_date(chosen, date))
  clocks = chosen.clocks()
  prove every prayer: Prayer { slots_match_rules(prayer, chosen, clocks, dates, year) } by {
    slots_have_the_rules(prayer, chosen, clocks, dates, year)
  }

  arrange(chosen, clocks, dates, year)
}

// `year` has the periods of each date.
fn arrange(chosen: Conventions, clocks: Clocks, dates: [time.Date], year: [Periods]) -> Timetable {
  require dates.size == year.size
  claim if succeeds {
    result.days.size == dates.size and every n, day in result.days {
      day.date == dates[n]
        and is_right_for_fasting(day, year[n], chosen, clocks)
        and every prayer: Prayer { is_right(day, prayer, year[n].of(prayer), chosen, clocks) }
    }
  }

  claim if succeeds { identical(result.conventions, chosen) }
  claim if succeeds {
    every prayer: Prayer {
      are_steadiest(result.days, prayer, slots_of(chosen, prayer, dates, year), clocks)
        and rows_suit(result.days, prayer, slots_of(chosen, prayer, dates, year), clocks)
        and (chosen.allow_short_runs.has(prayer) or has_whole_weeks(result.days, prayer))
    }
  }

  claim if succeeds {
    every n, day in result.days { has_right_sittings(day, year[n].of(:dhuhr), chosen, clocks) }
  }

  var schedules = List<Schedule>(), short_runs = List<(Prayer, ShortRun)>()
  for index, prayer in Prayer.all {
    invariant schedules.size == index
    invariant every done: Prayer {
      own = slots_of(chosen, done, dates, year)
      if Int(done) < index {
        is_acceptable(schedules[Int(done)], own, clocks, chosen.allow_short_runs.has(done))
      }
    }

    slots = List.filled_by(dates.size, n => slot(chosen, prayer, dates[n], year[n]))
    prove slots == slots_of(chosen, prayer, dates, year)
    schedule = steady_schedule(chosen, prayer, slots, clocks)
    for run in schedule.short_runs { short_runs.push((prayer, run)) }
    schedules.push(schedule)
  }

  // This comes last, so that any other refusal comes before Jumu'ah's.
  sittings = jumuah.schedule(chosen, clocks, dates, year) catch jumuah.NoRoom(e) {
    fail refusals.no_sittings(e.slot, clocks)
  }

  days = List.filled_by(dates.size, n => {
    instants = schedules.map(schedule => schedule.instants[n])
    day(chosen, clocks, dates[n], year[n], instants, sittings[n])
  })

  prove every prayer: Prayer {
    are_steadiest(days, prayer, slots_of(chosen, prayer, dates, year), clocks)
      and rows_suit(days, prayer, slots_of(chosen, prayer, dates, year), clocks)
      and (chosen.allow_short_runs.has(prayer) or has_whole_weeks(days, prayer))
  } by {
    own = slots_of(chosen, prayer, dates, year)
    may_be_short = chosen.allow_short_runs.has(prayer)
    prove every n, row in days {
      row_suits(row, prayer, own[n], clocks)
        and gathering_in(row, prayer) == schedules[Int(prayer)].instants[n]
    }

    rows_of_schedule_suit(days, prayer, own, clocks, schedules[Int(prayer)].instants)
    rows_are_steady(days, prayer, own, clocks, schedules[Int(prayer)], may_be_short)
  }

  Timetable { conventions: chosen, days, short_runs }
}

fn slot(chosen: Conventions, prayer: Prayer, date: time.Date, found: Periods) -> Slot {
  Slot {
    date,
    period: found.of(prayer),
    rule: chosen.gathering_on(prayer, date),
    margin: chosen.rules(prayer).margin,
    change_day: chosen.change_day,
  }
}

fn steady_schedule(chosen: Conventions, prayer: Prayer, slots: [Slot], clocks: Clocks) -> Schedule {
  claim if succeeds {
    is_acceptable(result, slots, clocks, chosen.allow_short_runs.has(prayer))
  }

  // A prayer is refused only if there's no way to meet its rules.
  claim every instants: [Minute] {
    if gatherings.all_suit(slots, clocks, instants)
        and (chosen.allow_short_runs.has(prayer)
          or unsteadiness(gatherings.steady_times(slots, clocks, instants), week: 7).0 == 0) {
      succeeds
    }
  }

  // Wider waits are ruled out only if none would help, and advised only if some would.
  claim if fails Unsteady(e) {
    if e.advice == :accept { gatherings.no_waits_would_help(slots, clocks) }
  }

  claim if fails Unsteady(e) {
    if e.advice == :widen { not gatherings.no_waits_would_help(slots, clocks) }
  }

  schedule = gatherings.schedule(slots, clocks) catch gatherings.NoRoom(e) {
    fail refusals.no_gathering(prayer, e.slot, clocks)
  }

  if not schedule.short_runs.is_empty() and not chosen.allow_short_runs.has(prayer) {
    advice = gatherings.advice(slots, clocks)
    fail Unsteady { prayer, short_runs: schedule.short_runs, advice }
  }

  schedule
}

// `instants` has the gathering of each prayer.
fn day(
  chosen: Conventions,
  clocks: Clocks,
  date: time.Date,
  found: Periods,
  instants: [Minute],
  sittings: [Sitting],
) -> Day {
  require instants.size == Prayer.all.size
  claim result.date == date and is_right_for_fasting(result, found, chosen, clocks)
  claim result.sittings == sittings
  claim every prayer: Prayer {
    own = slot(chosen, prayer, date, found)
    if gatherings.suits(own, clocks, instants[Int(prayer)]) {
      gathering_in(result, prayer) == instants[Int(prayer)]
        and row_suits(result, prayer, own, clocks)
        and is_right(result, prayer, found.of(prayer), chosen, clocks)
    }
  }

  // A gathering is worked out from its prayer's beginning, so it shares that time's mark.
  entries = Prayer.all.map(prayer => {
    is_fallback = found.of(prayer).is_fallback
    Entry {
      begins: clocks.time_on(date, found.of(prayer).begins, is_fallback),
      gathering: clocks.time_on(date, instants[Int(prayer)], is_fallback),
      rule: chosen.gathering_on(prayer, date),
    }
  })

  suhoor_ends = clocks.time_on(date, found.suhoor_ends, found.of(:fajr).is_fallback)

  Day {
    date,
    fast: chosen.ramadan.fast_on(date).map(number => Fast { number, suhoor_ends }),
    sunrise: clocks.time_on(date, found.sunrise, is_fallback: false),
    entries,
    sittings,
  }
}
