part of gatherings

proof fn fixed_waits_are_best(slots: [Slot], clocks: Clocks, instants: [Minute]) {
  require all_suit(slots, clocks, instants), every slot in slots { slot.rule is :fixed_wait(_) }
  claim is_best(slots, clocks, instants, 0)
}

spec fn starts_stretch(slots: [Slot], at: Int) -> Bool {
  0 < at < slots.size and (slots[at - 1].rule is :steady(_)) != (slots[at].rule is :steady(_))
}

// Any schedule's unsteadiness is the sum of its parts', so the best parts make the best whole.
proof fn best_parts_join(slots: [Slot], clocks: Clocks, at: Int, first: Schedule, rest: Schedule) {
  require starts_stretch(slots, at)
  require is_best(slots[..at], clocks, first.instants, first.short_runs.size)
  require is_best(slots[at..], clocks, rest.instants, rest.short_runs.size)

  spec joined = first.instants + rest.instants
  claim is_best(slots, clocks, joined, first.short_runs.size + rest.short_runs.size)

  parts_add_up(slots, clocks, at, joined)
  prove every other: [Minute] {
    if all_suit(slots, clocks, other) {
      unsteadiness(steady_times(slots, clocks, joined), week: 7)
        <= unsteadiness(steady_times(slots, clocks, other), week: 7)
    }
  } by {
    parts_add_up(slots, clocks, at, other)
  }
}

proof fn parts_add_up(slots: [Slot], clocks: Clocks, at: Int, instants: [Minute]) {
  require starts_stretch(slots, at), all_suit(slots, clocks, instants)

  spec whole = steady_times(slots, clocks, instants)
  spec first = steady_times(slots[..at], clocks, instants[..at])
  spec rest = steady_times(slots[at..], clocks, instants[at..])
  claim all_suit(slots[..at], clocks, instants[..at])
    and all_suit(slots[at..], clocks, instants[at..])
  claim unsteadiness(whole, week: 7).0
    == unsteadiness(first, week: 7).0 + unsteadiness(rest, week: 7).0
  claim unsteadiness(whole, week: 7).1
    == unsteadiness(first, week: 7).1 + unsteadiness(rest, week: 7).1

  prove whole[..at] == first and whole[at..] == rest
  steady.unsteadiness_of_parts(whole, at, week: 7)
}

spec fn offers_all(times: Set<Int>, slot: Slot, clocks: Clocks) -> Bool {
  every instant: Minute {
    if suits(slot, clocks, instant) { times.has(clock_time(slot, clocks, instant)) }
  }
}

proof fn every_schedule_is_offered(slots: [Slot], clocks: Clocks, choices: [Choice]) {
  require choices.size == slots.size
  require every day, slot in slots {
    slot.rule is :steady(_)
      and choices[day].may_change == slot.may_change()
      and offers_all(choices[day].times, slot, clocks)
  }

  claim every instants: [Minute] {
    if all_suit(slots, clocks, instants) {
      steady.is_chosen_from(steady_times(slots, clocks, instants), choices)
    }
  }
}
