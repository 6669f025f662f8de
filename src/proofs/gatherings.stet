part of gatherings

proof fn fixed_waits_are_best(slots: [Slot], clocks: Clocks, instants: [Minute]) {
  require all_suit(slots, clocks, instants), every slot in slots { slot.rule is :fixed_wait(_) }
  claim is_best(slots, clocks, instants, 0)
}

spec fn starts_stretch(slots: [Slot], at: Int) -> Bool {
  0 < at < slots.size and (slots[at - 1].rule is :steady(_)) != (slots[at].rule is :steady(_))
}

// Any schedule's unsteadiness is the sum of its parts', so the best parts make the best whole.
proof fn best_parts_join(slots: [Slot], clocks: Clocks, at: Int, first: Schedule, rest: Schedule) {
  require starts_stretch(slots, at)
  require is_best(slots[..at], clocks, first.instants, first.short_runs.size)
  require is_best(slots[at..], clocks, rest.instants, rest.short_runs.size)

  spec joined = first.instants + rest.instants
  claim is_best(slots, clocks, joined, first.short_runs.size + rest.short_runs.size)

  spec times = steady_times(slots, clocks, joined)
  prove times[..at] == steady_times(slots[..at], clocks, first.instants)
  prove times[at..] == steady_times(slots[at..], clocks, rest.instants)
  parts_keep_change_day(slots, clocks, at, times)
  parts_add_up(slots, clocks, at, joined)
  prove every other: [Minute] {
    if all_suit(slots, clocks, other) {
      unsteadiness(steady_times(slots, clocks, joined), week: 7)
        <= unsteadiness(steady_times(slots, clocks, other), week: 7)
    }
  } by {
    parts_add_up(slots, clocks, at, other)
  }
}

proof fn parts_add_up(slots: [Slot], clocks: Clocks, at: Int, instants: [Minute]) {
  require starts_stretch(slots, at), all_suit(slots, clocks, instants)

  spec whole = steady_times(slots, clocks, instants)
  spec first = steady_times(slots[..at], clocks, instants[..at])
  spec rest = steady_times(slots[at..], clocks, instants[at..])
  claim all_suit(slots[..at], clocks, instants[..at])
    and all_suit(slots[at..], clocks, instants[at..])
  claim unsteadiness(whole, week: 7).0
    == unsteadiness(first, week: 7).0 + unsteadiness(rest, week: 7).0
  claim unsteadiness(whole, week: 7).1
    == unsteadiness(first, week: 7).1 + unsteadiness(rest, week: 7).1

  prove whole[..at] == first and whole[at..] == rest
  parts_keep_change_day(slots, clocks, at, whole)
  steady.unsteadiness_of_parts(whole, at, week: 7)
}

proof fn parts_keep_change_day(slots: [Slot], clocks: Clocks, at: Int, times: [Int?]) {
  require starts_stretch(slots, at), times.size == slots.size
  require times[at - 1] is none or times[at] is none
  claim keeps_change_day(slots, clocks, times)
    == (keeps_change_day(slots[..at], clocks, times[..at])
      and keeps_change_day(slots[at..], clocks, times[at..]))

  // The days that force a change are all steady, so they're on one side of a stretch's start.
  prove every day in at..slots.size {
    week_forces_change(slots, clocks, day) == week_forces_change(slots[at..], clocks, day - at)
  }
}

// Whether the days from `first` until `end` are in one week, and the slots have no more of it.
spec fn is_whole_week(slots: [Slot], first: Int, end: Int) -> Bool {
  0 <= first < end <= slots.size
    and (first == 0 or slots[first].is_change_day())
    and (end == slots.size or slots[end].is_change_day())
    and every day in first + 1..end { not slots[day].is_change_day() }
}

spec fn are_steady_options(options: [Map<Int, Minute>], slots: [Slot], clocks: Clocks) -> Bool {
  options.size == slots.size and every day, slot in slots {
    slot.rule is :steady(_) and are_options(options[day], slot, clocks)
  }
}

spec fn have_common_time(days: [Map<Int, Minute>]) -> Bool {
  any shown: Int {
    every day in days { day.has(shown) }
  }
}

proof fn options_decide(week: [Slot], clocks: Clocks, options: [Map<Int, Minute>]) {
  require are_steady_options(options, week, clocks)
  require every day in 1..week.size { not week[day].is_change_day() }
  claim forces_change(week, clocks) == not have_common_time(options)
}

spec fn offers_all(times: Set<Int>, slot: Slot, clocks: Clocks) -> Bool {
  every instant: Minute {
    if suits(slot, clocks, instant) { times.has(clocks.clock_time(slot.date, instant)) }
  }
}

spec fn are_choices(choices: [Choice], slots: [Slot], clocks: Clocks) -> Bool {
  choices.size == slots.size and every day, slot in slots {
    slot.rule is :steady(_)
      and choices[day].may_change
        == (slot.is_change_day() or week_forces_change(slots, clocks, day))
      and offers_all(choices[day].times, slot, clocks)
  }
}

// Days that no one time suits would force a change, so the last of them would permit one.
proof fn is_never_stuck(slots: [Slot], clocks: Clocks, choices: [Choice], stuck: NoPlan) {
  require are_choices(choices, slots, clocks), every slot in slots { not has_no_room(slot, clocks) }
  claim not stuck.is_true_of(choices)

  if stuck.is_true_of(choices) {
    prove forces_change(slots[stuck.first..stuck.last + 1], clocks)
    prove week_forces_change(slots, clocks, stuck.last)
  }
}

proof fn every_schedule_is_offered(slots: [Slot], clocks: Clocks, choices: [Choice]) {
  require are_choices(choices, slots, clocks)
  claim every instants: [Minute] {
    if all_suit(slots, clocks, instants) {
      steady.is_chosen_from(steady_times(slots, clocks, instants), choices)
    }
  }
}
