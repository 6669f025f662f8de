// A year of times. Every output is written from this one value, and works out no time of its own.
import time
import ./clocks { ClockTime, Clocks, Minute }
import ./conventions { Conventions, Gathering, Prayer }
import ./gatherings { NoRoom, Schedule, ShortRun, Slot }
import ./periods { NoTime, Period, Periods }

// The mark is part of the time's text, so that an output can't leave it off.
pub data Time { clock: ClockTime, is_fallback: Bool = false }

pub Time is Shown {
  fn text(self) -> Text {
    if @is_fallback { "{@clock}*" } else { "{@clock}" }
  }
}

pub data Entry { begins: Time, gathering: Time, rule: Gathering }
pub data Fast { number: Int, suhoor_ends: Time }
pub data Day { date: time.Date, fast: Fast?, sunrise: Time, entries: List<Entry> }

pub fn Day.entry(self, prayer: Prayer) -> read Entry { @entries[Int(prayer)] }

pub type Timetable {
  pub readonly conventions: Conventions,
  pub readonly days: List<Day>,
  pub readonly short_runs: List<(Prayer, ShortRun)>,  // Those that the committee allows.
}

// The waits can't keep every time for a week, and the committee hasn't allowed less.
pub data Unsteady { prayer: Prayer, short_runs: List<ShortRun> }

pub Unsteady is Shown {
  fn text(self) -> Text {
    runs = @short_runs.map(run => "{run}").join(", ")
    "{@prayer.title} can't keep every time for a week. At best it has {runs}. "
      + "Widen its waits, or add \"{@prayer.name}\" to allow_short_runs"
  }
}

// The instant that a time in this day's row stands for.
pub spec fn meant_by(day: Day, shown: Time) -> Minute {
  day.date.day_number() * 1440 + shown.clock.minutes - shown.clock.offset.minutes
}

// Whether the time is what the mosque's clocks show at that instant.
pub spec fn shows(day: Day, shown: Time, instant: Minute, clocks: Clocks) -> Bool {
  meant_by(day, shown) == instant and shown.clock.offset == clocks.offset_at(instant)
}

// Whether the row has the day's sunrise, and on just the days of Ramadan, the fast's number and the
// end of suhoor, which is marked if dawn is.
pub spec fn is_right_for_fasting(
  day: Day,
  found: Periods,
  chosen: Conventions,
  clocks: Clocks,
) -> Bool {
  shows(day, day.sunrise, found.sunrise, clocks)
    and not day.sunrise.is_fallback
    and day.fast?.number == chosen.ramadan.fast_on(day.date)
    and if day.fast is some(fast) {
      shows(day, fast.suhoor_ends, found.suhoor_ends, clocks)
        and fast.suhoor_ends.is_fallback == found.of(:fajr).is_fallback
    }
}

// Whether the row gives this period's beginning and mark, and a gathering that the committee's
// rule for that prayer and date permits.
pub spec fn is_right(
  day: Day,
  prayer: Prayer,
  period: Period,
  chosen: Conventions,
  clocks: Clocks,
) -> Bool {
  entry = day.entries.get(Int(prayer)) else return false
  gathering = meant_by(day, entry.gathering)
  shows(day, entry.begins, period.begins, clocks)
    and entry.rule == chosen.gathering_on(prayer, day.date)
    and gatherings.is_safe(period, chosen.rules(prayer).margin, gathering)
    and gatherings.keeps_rule(entry.rule, period, clocks, gathering)
    and entry.gathering.clock.offset == clocks.offset_at(gathering)
    and entry.begins.is_fallback == period.is_fallback
    and entry.gathering.is_fallback == period.is_fallback
}

pub fn build(chosen: Conventions) -> Timetable {
  claim if succeeds { identical(result.conventions, chosen) }
  claim if succeeds {
    result.days.map(day => day.date) == chosen.first_day().through(chosen.last_day())
  }

  claim if succeeds {
    clocks = chosen.clocks()
    every day in result.days {
      if periods.on_date(chosen, day.date) returns found {
        is_right_for_fasting(day, found, chosen, clocks)
          and every prayer: Prayer { is_right(day, prayer, found.of(prayer), chosen, clocks) }
      }
    }
  }

  dates = chosen.first_day().through(chosen.last_day())
  arrange(chosen, chosen.clocks(), dates, dates.map(date => periods.on_date(chosen, date)))
}

// `year` has the periods of each date.
fn arrange(chosen: Conventions, clocks: Clocks, dates: [time.Date], year: [Periods]) -> Timetable {
  require dates.size == year.size
  claim if succeeds {
    result.days.size == dates.size and every n, day in result.days {
      day.date == dates[n]
        and is_right_for_fasting(day, year[n], chosen, clocks)
        and every prayer: Prayer { is_right(day, prayer, year[n].of(prayer), chosen, clocks) }
    }
  }

  var schedules = List<Schedule>(), short_runs = List<(Prayer, ShortRun)>()
  for prayer in Prayer.all {
    slots = List.filled_by(dates.size, n => slot(chosen, prayer, dates[n], year[n]))
    schedule = steady_schedule(chosen, prayer, slots, clocks)
    for run in schedule.short_runs { short_runs.push((prayer, run)) }
    schedules.push(schedule)
  }

  days = List.filled_by(dates.size, n => {
    day(chosen, clocks, dates[n], year[n], schedules.map(schedule => schedule.instants[n]))
  })

  Timetable { conventions: chosen, days, short_runs }
}

fn slot(chosen: Conventions, prayer: Prayer, date: time.Date, found: Periods) -> Slot {
  Slot {
    date,
    period: found.of(prayer),
    rule: chosen.gathering_on(prayer, date),
    margin: chosen.rules(prayer).margin,
  }
}

fn steady_schedule(chosen: Conventions, prayer: Prayer, slots: [Slot], clocks: Clocks) -> Schedule {
  schedule = gatherings.schedule(slots, clocks) catch NoRoom(e) {
    fail NoTime { date: e.slot.date, event: prayer.title, reason: e.reason(clocks) }
  }

  if not schedule.short_runs.is_empty() and not chosen.allow_short_runs.has(prayer) {
    fail Unsteady { prayer, short_runs: schedule.short_runs }
  }

  schedule
}

// `instants` has the gathering of each prayer.
fn day(
  chosen: Conventions,
  clocks: Clocks,
  date: time.Date,
  found: Periods,
  instants: [Minute],
) -> Day {
  // A gathering is worked out from its prayer's beginning, so it shares that time's mark.
  entries = Prayer.all.map(prayer => {
    is_fallback = found.of(prayer).is_fallback
    Entry {
      begins: Time { clock: clocks.time_on(date, found.of(prayer).begins), is_fallback },
      gathering: Time { clock: clocks.time_on(date, instants[Int(prayer)]), is_fallback },
      rule: chosen.gathering_on(prayer, date),
    }
  })

  suhoor_ends = Time {
    clock: clocks.time_on(date, found.suhoor_ends),
    is_fallback: found.of(:fajr).is_fallback,
  }

  Day {
    date,
    fast: chosen.ramadan.fast_on(date).map(number => Fast { number, suhoor_ends }),
    sunrise: Time { clock: clocks.time_on(date, found.sunrise) },
    entries,
  }
}
