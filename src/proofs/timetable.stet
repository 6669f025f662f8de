part of timetable

// `year` has the periods of each date.
spec fn slots_of(
  chosen: Conventions,
  prayer: Prayer,
  dates: [time.Date],
  year: [Periods],
) -> [Slot] {
  require dates.size == year.size

  range_list(0, dates.size).map(n => slot(chosen, prayer, dates[n], year[n]))
}

spec fn is_acceptable(
  schedule: Schedule,
  slots: [Slot],
  clocks: Clocks,
  may_be_short: Bool,
) -> Bool {
  gatherings.is_best(slots, clocks, schedule.instants, schedule.short_runs.size)
    and (may_be_short or schedule.short_runs.is_empty())
}

// The instant of the row's gathering, or 0 for a row that makes no sense.
spec fn gathering_in(day: Day, prayer: Prayer) -> Minute {
  entry = day.entries.get(Int(prayer)) else return 0
  instant = meant_by(day.date, entry.gathering)
  if Int.min_value() <= instant <= Int.max_value() { instant } else { 0 }
}

spec fn gatherings_in(days: [Day], prayer: Prayer) -> [Minute] {
  claim every instant in result { Int.min_value() <= instant <= Int.max_value() }

  days.map(day => gathering_in(day, prayer))
}

// The part of `is_right` that's about the gathering.
spec fn row_suits(day: Day, prayer: Prayer, own: Slot, clocks: Clocks) -> Bool {
  entry = day.entries.get(Int(prayer)) else return false
  day.date == own.date
    and entry.rule == own.rule
    and shows(day, entry.gathering, gathering_in(day, prayer), clocks)
    and gatherings.suits(own, clocks, gathering_in(day, prayer))
}

spec fn rows_suit(days: [Day], prayer: Prayer, slots: [Slot], clocks: Clocks) -> Bool {
  days.size == slots.size
    and (every n, day in days { row_suits(day, prayer, slots[n], clocks) })
    and gatherings.keeps_change_day(slots, clocks, steady_column(days, prayer))
}

spec fn are_steadiest(days: [Day], prayer: Prayer, slots: [Slot], clocks: Clocks) -> Bool {
  every other: [Day] {
    if rows_suit(other, prayer, slots, clocks) { is_as_steady(days, other, prayer) }
  }
}

// If a schedule suits, so do the rows that show its gatherings, since they change when it does.
proof fn rows_of_schedule_suit(
  days: [Day],
  prayer: Prayer,
  slots: [Slot],
  clocks: Clocks,
  instants: [Minute],
) {
  require days.size == slots.size, every n, day in days { row_suits(day, prayer, slots[n], clocks) }
  require instants == gatherings_in(days, prayer), gatherings.all_suit(slots, clocks, instants)
  claim rows_suit(days, prayer, slots, clocks)

  prove gatherings.steady_times(slots, clocks, instants) == steady_column(days, prayer)
}

// Any rows that suit stand for a schedule that suits, so the best schedule gives the best rows.
proof fn rows_are_steady(
  days: [Day],
  prayer: Prayer,
  slots: [Slot],
  clocks: Clocks,
  schedule: Schedule,
  may_be_short: Bool,
) {
  require rows_suit(days, prayer, slots, clocks),
    is_acceptable(schedule, slots, clocks, may_be_short)
  require gatherings_in(days, prayer) == schedule.instants
  claim are_steadiest(days, prayer, slots, clocks)
  claim may_be_short or has_whole_weeks(days, prayer)

  rows_are_a_schedule(days, prayer, slots, clocks, schedule.instants)
  prove every other: [Day] {
    if rows_suit(other, prayer, slots, clocks) { is_as_steady(days, other, prayer) }
  } by {
    rows_are_a_schedule(other, prayer, slots, clocks, gatherings_in(other, prayer))
  }
}

proof fn rows_are_a_schedule(
  days: [Day],
  prayer: Prayer,
  slots: [Slot],
  clocks: Clocks,
  instants: [Minute],
) {
  require rows_suit(days, prayer, slots, clocks), instants == gatherings_in(days, prayer)
  claim gatherings.all_suit(slots, clocks, instants)
  claim gatherings.steady_times(slots, clocks, instants) == steady_column(days, prayer)
}

spec fn slots_match_rules(
  prayer: Prayer,
  chosen: Conventions,
  clocks: Clocks,
  dates: [time.Date],
  year: [Periods],
) -> Bool {
  dates.size == year.size and every days: [Day] {
    suit = rows_suit(days, prayer, slots_of(chosen, prayer, dates, year), clocks)
    if days.map(day => day.date) == dates {
      (if keeps_gathering_rules(days, prayer, chosen, clocks) { suit })
        and if suit { changes_only_when_allowed(days, prayer, chosen, clocks) }
    }
  }
}

proof fn slots_have_the_rules(
  prayer: Prayer,
  chosen: Conventions,
  clocks: Clocks,
  dates: [time.Date],
  year: [Periods],
) {
  require dates.size == year.size
  require every n, date in dates {
    periods.on_date(chosen, date) returns found and found == year[n]
  }

  claim slots_match_rules(prayer, chosen, clocks, dates, year)

  prove every days: [Day] {
    if days.map(day => day.date) == dates {
      slots_on(days, prayer, chosen) == slots_of(chosen, prayer, dates, year)
    }
  }
}
