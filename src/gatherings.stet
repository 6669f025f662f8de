// When the congregation gathers for one prayer, on each of a sequence of days.
part proofs/gatherings

import time
import ./clocks { Clocks, Minute, Time, minutes_per_day }
import ./conventions { Gathering, Steady, Weekday }
import ./periods { Period }
import ./steady { Choice, NoPlan, unsteadiness }
import ./twilight { Minutes }
import ./wording

// One prayer on one day, with the rules that are in force for it.
pub data Slot {
  date: time.Date,
  period: Period,
  rule: Gathering,
  margin: Minutes,
  change_day: Weekday?,
}

// The time is marked if it is on any of these days.
pub data ShortRun { first: time.Date, last: time.Date, time: Time }

pub data Schedule { instants: List<Minute>, short_runs: List<ShortRun> }

// What a committee can do about a prayer's short runs.
pub type Advice =
  | widen       // The widest waits would prevent them all.
  | try_others  // They would without a day for changes. With it, some other waits may or may not.
  | accept      // No waits would, as when a fixed wait starts a few days into the year.

// No time on this day meets the committee's rule.
pub data NoRoom { slot: Slot }

// What must never fail, whatever the rule is.
pub spec fn is_safe(period: Period, margin: Int, instant: Minute) -> Bool {
  period.begins < instant and instant + margin <= period.ends
}

// Whether the wait is one that the rule permits, and a steady time is round on the clocks.
pub spec fn keeps_rule(rule: Gathering, period: Period, clocks: Clocks, instant: Minute) -> Bool {
  wait = instant - period.begins
  reading = instant + clocks.offset_at(instant).minutes
  match rule {
    :steady(each) =>
      each.min_wait <= wait <= each.max_wait and reading.floor_mod(each.round_to) == 0
    :fixed_wait(fixed) => wait == fixed.wait
  }
}

// Whether the congregation may gather then. A reading that comes twice is left out, since people
// wouldn't know which was meant.
pub spec fn suits(slot: Slot, clocks: Clocks, instant: Minute) -> Bool {
  is_safe(slot.period, slot.margin, instant)
    and keeps_rule(slot.rule, slot.period, clocks, instant)
    and clocks.shows_once(instant)
}

pub spec fn has_no_room(slot: Slot, clocks: Clocks) -> Bool {
  every instant: Minute { not suits(slot, clocks, instant) }
}

// Whether the congregation may gather when the clocks show this time.
pub spec fn suits_time(slot: Slot, clocks: Clocks, shown: Int) -> Bool {
  any instant: Minute {
    suits(slot, clocks, instant) and clocks.clock_time(slot.date, instant) == shown
  }
}

// Whether these are steady days in one week, and no one time suits them all.
pub spec fn forces_change(days: [Slot], clocks: Clocks) -> Bool {
  (every n, slot in days {
    slot.rule is :steady(_) and (n == 0 or not slot.is_change_day())
  })
    and every shown: Int {
      any slot in days { not suits_time(slot, clocks, shown) }
    }
}

pub spec fn week_forces_change(slots: [Slot], clocks: Clocks, day: Int) -> Bool {
  any first in 0..=day {
    any end in day + 1..=slots.size { forces_change(slots[first..end], clocks) }
  }
}

// `times` has none for a day with a fixed wait.
pub spec fn keeps_change_day(slots: [Slot], clocks: Clocks, times: [Int?]) -> Bool {
  times.size == slots.size and every day in 1..slots.size {
    if times[day - 1] is some(was) and times[day] is some(now) and was != now {
      slots[day].is_change_day() or week_forces_change(slots, clocks, day)
    }
  }
}

pub spec fn all_suit(slots: [Slot], clocks: Clocks, instants: [Minute]) -> Bool {
  instants.size == slots.size
    and (every day, slot in slots { suits(slot, clocks, instants[day]) })
    and keeps_change_day(slots, clocks, steady_times(slots, clocks, instants))
}

// Each day's time on the clocks, or none for a day that has a fixed wait.
pub spec fn steady_times(slots: [Slot], clocks: Clocks, instants: [Minute]) -> [Int?] {
  range_list(0, slots.size).map(day => {
    if slots.get(day) is some(slot)
        and slot.rule is :steady(_)
        and instants.get(day) is some(instant) {
      some(clocks.clock_time(slot.date, instant))
    } else {
      none
    }
  })
}

// Whether no schedule that suits has fewer times that last under a week, or as few and fewer
// changes.
pub spec fn is_steadiest(slots: [Slot], clocks: Clocks, instants: [Minute]) -> Bool {
  every other: [Minute] {
    if all_suit(slots, clocks, other) {
      unsteadiness(steady_times(slots, clocks, instants), week: 7)
        <= unsteadiness(steady_times(slots, clocks, other), week: 7)
    }
  }
}

// Whether the schedule suits, none that suits is steadier, and it has this many short runs.
pub spec fn is_best(slots: [Slot], clocks: Clocks, instants: [Minute], short_runs: Int) -> Bool {
  all_suit(slots, clocks, instants)
    and is_steadiest(slots, clocks, instants)
    and short_runs == unsteadiness(steady_times(slots, clocks, instants), week: 7).0
}

// Whether these are the same days under the same rules, except perhaps for the steady waits.
pub spec fn differ_only_in_waits(slots: [Slot], others: [Slot]) -> Bool {
  others.size == slots.size and every day, slot in slots {
    other = others[day]
    other == Slot { ..slot, rule: other.rule } and match slot.rule {
      :steady(rule) => other.rule is :steady(changed) and changed.round_to == rule.round_to
      :fixed_wait(_) => other.rule == slot.rule
    }
  }
}

// Whether every schedule that suits has a time that lasts under a week.
pub spec fn forces_short_run(slots: [Slot], clocks: Clocks) -> Bool {
  every instants: [Minute] {
    if all_suit(slots, clocks, instants) {
      unsteadiness(steady_times(slots, clocks, instants), week: 7).0 > 0
    }
  }
}

pub spec fn no_waits_would_help(slots: [Slot], clocks: Clocks) -> Bool {
  every others: [Slot] {
    if differ_only_in_waits(slots, others) { forces_short_run(others, clocks) }
  }
}

fn Slot.permits(self, clocks: Clocks, instant: Minute) -> Bool {
  claim result == suits(self, clocks, instant)

  wait = instant - @period.begins
  fits_rule = match @rule {
    :steady(rule) =>
      rule.min_wait <= wait <= rule.max_wait and clocks.reading(instant) % rule.round_to == 0
    :fixed_wait(fixed) => wait == fixed.wait
  }

  fits_rule and instant + @margin <= @period.ends and not clocks.is_ambiguous(instant)
}

// Every day is, unless the committee has chosen one.
fn Slot.is_change_day(self) -> Bool {
  chosen = @change_day else return true
  @date.weekday() == chosen.number
}

// Whether these all suit, and no time that suits is left out.
spec fn are_options(options: Map<Int, Minute>, slot: Slot, clocks: Clocks) -> Bool {
  (every shown, instant in options {
    suits(slot, clocks, instant) and shown == clocks.clock_time(slot.date, instant)
  })
    and every instant: Minute {
      if suits(slot, clocks, instant) { options.has(clocks.clock_time(slot.date, instant)) }
    }
}

// The permitted instants, by the time that the clocks show for each.
fn Slot.options(self, clocks: Clocks) -> Map<Int, Minute> {
  claim fails == has_no_room(self, clocks)
  claim if succeeds { are_options(result, self, clocks) }

  var options = Map<Int, Minute>()
  for instant in @period.begins..@period.ends {
    if @permits(clocks, instant) { options[clocks.clock_on(@date, instant).minutes] = instant }
  }

  if options.is_empty() { fail NoRoom { slot: self } }
  options
}

// The slots are for consecutive days.
pub fn schedule(slots: [Slot], clocks: Clocks) -> Schedule {
  claim if succeeds {
    is_best(slots, clocks, result.instants, result.short_runs.size)
  }

  claim if fails {
    any slot in slots { has_no_room(slot, clocks) }
  }

  claim every instants: [Minute] {
    if all_suit(slots, clocks, instants) { succeeds }
  }

  // No run crosses days that have a fixed wait, so each stretch is planned alone.
  end = slots.find_where(slot => (slot.rule is :steady(_)) != (slots[0].rule is :steady(_)))
    else return schedule_stretch(slots, clocks)

  // If the whole has a schedule, so has each part.
  prove every instants: [Minute] {
    if all_suit(slots, clocks, instants) {
      all_suit(slots[..end], clocks, instants[..end])
        and all_suit(slots[end..], clocks, instants[end..])
    }
  } by {
    parts_add_up(slots, clocks, end, instants)
  }

  first = schedule_stretch(slots[..end], clocks)
  rest = schedule(slots[end..], clocks)
  proof best_parts_join(slots, clocks, end, first, rest)
  Schedule {
    instants: first.instants + rest.instants,
    short_runs: first.short_runs + rest.short_runs,
  }
}

// Either all of these days are steady, or none is.
fn schedule_stretch(slots: [Slot], clocks: Clocks) -> Schedule {
  proved require every slot in slots { (slot.rule is :steady(_)) == (slots[0].rule is :steady(_)) }
  claim if succeeds {
    is_best(slots, clocks, result.instants, result.short_runs.size)
  }

  claim if fails {
    any slot in slots { has_no_room(slot, clocks) }
  }

  claim every instants: [Minute] {
    if all_suit(slots, clocks, instants) { succeeds }
  }

  var options = List<Map<Int, Minute>>()
  for slot in slots { options.push(slot.options(clocks)) }

  // A day with a fixed wait has just one option, so there's nothing to plan.
  if slots.all(slot => slot.rule is :fixed_wait(_)) {
    fixed = options.map(each => each.values()[0])
    proof fixed_waits_are_best(slots, clocks, fixed)
    return Schedule { instants: fixed, short_runs: [] }
  }

  choices = List.filled_by(slots.size, day => Choice {
    times: Set.of(options[day].keys()),
    may_change: may_change(slots, options, day),
  })

  prove every day, slot in slots { offers_all(choices[day].times, slot, clocks) }
  proof every_schedule_is_offered(slots, clocks, choices)
  planned = steady.steadiest(choices, week: 7) catch NoPlan(e) {
    proof is_never_stuck(slots, clocks, choices, e)

    // The claims would hold without this step, but a panic could then stand in for a refusal.
    prove false
    panic("each week either has one time that suits it, or may change on any day")
  }

  instants = List.filled_by(slots.size, day => options[day][planned.times[day]])
  prove every day, slot in slots {
    clocks.clock_time(slot.date, instants[day]) == planned.times[day]
  }

  prove steady_times(slots, clocks, instants) == planned.times.map(each => some(each))
  short_runs = planned.short_runs.map(run => {
    (first, last) = (slots[run.start].date, slots[run.end - 1].date)
    is_fallback = slots[run.start..run.end].any(slot => slot.period.is_fallback)
    ShortRun { first, last, time: clocks.time_on(first, instants[run.start], is_fallback) }
  })

  Schedule { instants, short_runs }
}

// Where the week that has this day starts and ends, as far as the slots go.
fn week_of(slots: [Slot], day: Size) -> (Size, Size) {
  require day < slots.size
  claim result.0 <= day < result.1 and is_whole_week(slots, result.0, result.1)

  first = slots[..day + 1].find_last_where(slot => slot.is_change_day()) else 0
  later = slots[day + 1..]
  (first, day + 1 + (later.find_where(slot => slot.is_change_day()) else later.size))
}

fn share_a_time(days: [Map<Int, Minute>]) -> Bool {
  require days.size > 0
  claim result == have_common_time(days)

  days[0].keys().any(shown => days.all(day => day.has(shown)))
}

// `options` has each slot's.
fn may_change(slots: [Slot], options: [Map<Int, Minute>], day: Size) -> Bool {
  require day < slots.size, options.size == slots.size
  claim every clocks: Clocks {
    if are_steady_options(options, slots, clocks) {
      result == (slots[day].is_change_day() or week_forces_change(slots, clocks, day))
    }
  }

  (first, end) = week_of(slots, day)

  // A time that suits the whole week suits any part of it.
  prove every clocks: Clocks {
    if are_steady_options(options, slots, clocks) {
      week_forces_change(slots, clocks, day) == not have_common_time(options[first..end])
    }
  } by {
    options_decide(slots[first..end], clocks, options[first..end])
  }

  slots[day].is_change_day() or not share_a_time(options[first..end])
}

// What to tell a committee whose schedule for these slots has short runs.
pub fn advice(slots: [Slot], clocks: Clocks) -> Advice {
  claim if result == :accept { no_waits_would_help(slots, clocks) }
  claim if result == :widen { not no_waits_would_help(slots, clocks) }

  widest = slots.map(slot => slot.with_widest_waits())
  if could_last_a_week(widest, clocks) { return :widen }

  // With a day for changes, the widest waits needn't be the best. They may let one time suit a week
  // that narrower ones would leave free to change on any day.
  loosest = widest.map(slot => Slot { ..slot, change_day: none })
  if loosest != widest and could_last_a_week(loosest, clocks) { :try_others } else { :accept }
}

fn Slot.with_widest_waits(self) -> Slot {
  :steady(rule) = @rule else return self
  Slot { ..self, rule: :steady(Steady { ..rule, min_wait: 1, max_wait: minutes_per_day }) }
}

// Every day has room for a gathering, since it had before its waits were widened.
fn could_last_a_week(widened: [Slot], clocks: Clocks) -> Bool {
  claim result == not forces_short_run(widened, clocks)

  found = schedule(widened, clocks) catch _ { panic("wider waits rule out no time") }
  found.short_runs.is_empty()
}

pub ShortRun is Shown {
  fn text(self) -> Text { "{@time} {wording.span(@first, @last)}" }
}
