// When each sitting of Friday prayer is held.
import time
import ./clocks { Clocks, Minute, Time, meant_by }
import ./conventions { Conventions, Friday, SittingCount }
import ./periods { Period, Periods }
import ./steady { Choice, NoPlan, unsteadiness }
import ./twilight { Minutes }

pub const title = "Jumu'ah"

pub data Sitting { sermon: Time, prayer: Time }

// Such as "sermon 12:30, prayer 12:45; sermon 13:15, prayer 13:30".
pub fn describe(sittings: [Sitting]) -> Text {
  sittings.map(each => "sermon {each.sermon}, prayer {each.prayer}").join("; ")
}

// What people go by. Two Fridays have the same sittings if these are equal, even if the clocks have
// changed between them.
pub fn clock_times(sittings: [Sitting]) -> List<(Int, Int)> {
  sittings.map(each => (each.sermon.clock.minutes, each.prayer.clock.minutes))
}

// One Friday, with the rules that are in force for it.
pub data Slot {
  date: time.Date,
  dhuhr: Period,
  margin: Minutes,
  count: SittingCount,
  rules: Friday,
}

// No time for the first sermon leaves room for all of this Friday's sittings.
pub data NoRoom { slot: Slot }

pub fn is_friday(date: time.Date) -> Bool { date.weekday() == 5 }

// What must never fail, whatever the rules are.
pub spec fn is_safe(sittings: [Sitting], date: time.Date, dhuhr: Period, margin: Int) -> Bool {
  every n, each in sittings {
    dhuhr.begins < meant_by(date, each.sermon) < meant_by(date, each.prayer) <= dhuhr.ends - margin
      and (n == 0 or meant_by(date, sittings[n - 1].prayer) < meant_by(date, each.sermon))
  }
}

// Whether a sermon may start then. As for any gathering, a reading that comes twice is left out.
spec fn has_room(slot: Slot, clocks: Clocks, sermon: Minute) -> Bool {
  slot.dhuhr.begins < sermon
    and sermon + slot.rules.sermon + slot.margin <= slot.dhuhr.ends
    and clocks.shows_once(sermon)
    and clocks.shows_once(sermon + slot.rules.sermon)
}

// Whether the first sermon may start then.
spec fn suits(slot: Slot, clocks: Clocks, first: Minute) -> Bool {
  Friday { earliest, latest, max_wait, round_to, spacing, .. } = slot.rules
  shown = clocks.clock_time(slot.date, first)
  earliest.hour * 60 + earliest.minute <= shown <= latest.hour * 60 + latest.minute
    and shown.floor_mod(round_to) == 0
    and slot.dhuhr.begins < first <= slot.dhuhr.begins + max_wait
    and every n in 0..slot.count { has_room(slot, clocks, first + n * spacing) }
}

// Whether the instant is in Dhuhr's period, and the time is what the clocks show then, with no
// mark.
spec fn shows(slot: Slot, clocks: Clocks, shown: Time, instant: Minute) -> Bool {
  slot.dhuhr.begins <= instant <= slot.dhuhr.ends
    and meant_by(slot.date, shown) == instant
    and shown.clock.offset == clocks.offset_at(instant)
    and not shown.is_fallback
}

// Whether these are all of the slot's sittings, when the first sermon is at `first`.
spec fn start_at(sittings: [Sitting], slot: Slot, clocks: Clocks, first: Minute) -> Bool {
  sittings.size == slot.count and every n, each in sittings {
    sermon = first + n * slot.rules.spacing
    shows(slot, clocks, each.sermon, sermon)
      and shows(slot, clocks, each.prayer, sermon + slot.rules.sermon)
  }
}

// Whether the date has just the sittings that the committee asks for, at times that it permits.
pub spec fn keeps_rules(
  sittings: [Sitting],
  date: time.Date,
  dhuhr: Period,
  chosen: Conventions,
  clocks: Clocks,
) -> Bool {
  rules = chosen.friday else return sittings.size == 0
  if date.weekday() != 5 { return sittings.size == 0 }

  is_fast = any fast in chosen.ramadan.dates { fast.includes(date.day_number()) }
  count = if is_fast { rules.ramadan_sittings } else { rules.sittings }
  slot = Slot { date, dhuhr, margin: chosen.dhuhr.margin, count, rules }
  any first in dhuhr.begins..dhuhr.ends {
    suits(slot, clocks, first) and start_at(sittings, slot, clocks, first)
  }
}

// The sittings on each date, in order. `year` has the periods of each date.
pub fn schedule(
  chosen: Conventions,
  clocks: Clocks,
  dates: [time.Date],
  year: [Periods],
) -> List<List<Sitting>> {
  require dates.size == year.size
  claim if succeeds {
    result.size == dates.size and every n, sittings in result {
      keeps_rules(sittings, dates[n], year[n].of(:dhuhr), chosen, clocks)
        and is_safe(sittings, dates[n], year[n].of(:dhuhr), chosen.dhuhr.margin)
    }
  }

  rules = chosen.friday else return List.filled(dates.size, List<Sitting>())
  fridays = List.filled_by(dates.size, n => n).filter(n => is_friday(dates[n]))
  slots = fridays.map(n => slot_on(chosen, rules, dates[n], year[n].of(:dhuhr)))
  starts = first_sermons(slots, clocks)
  List.filled_by(dates.size, n => {
    if fridays.find(n) is some(week) { slots[week].sittings(clocks, starts[week]) } else { [] }
  })
}

fn slot_on(chosen: Conventions, rules: Friday, date: time.Date, dhuhr: Period) -> Slot {
  count = if chosen.ramadan.fast_on(date) is none { rules.sittings } else { rules.ramadan_sittings }
  Slot { date, dhuhr, margin: chosen.dhuhr.margin, count, rules }
}

spec fn has_no_room(slot: Slot, clocks: Clocks) -> Bool {
  every first: Minute { not suits(slot, clocks, first) }
}

spec fn all_suit(slots: [Slot], clocks: Clocks, starts: [Minute]) -> Bool {
  starts.size == slots.size and every week, slot in slots { suits(slot, clocks, starts[week]) }
}

// Each Friday's first sermon, on the clocks.
spec fn column(slots: [Slot], clocks: Clocks, starts: [Minute]) -> [Int?] {
  require starts.size == slots.size

  range_list(0, slots.size).map(week => some(clocks.clock_time(slots[week].date, starts[week])))
}

spec fn offers_all(times: Set<Int>, slot: Slot, clocks: Clocks) -> Bool {
  every first: Minute {
    if suits(slot, clocks, first) { times.has(clocks.clock_time(slot.date, first)) }
  }
}

// The slots are for consecutive Fridays.
fn first_sermons(slots: [Slot], clocks: Clocks) -> List<Minute> {
  claim if succeeds {
    all_suit(slots, clocks, result)
  } else {
    any slot in slots { has_no_room(slot, clocks) }
  }

  // No other plan changes the time less often.
  claim if succeeds {
    every other: [Minute] {
      if all_suit(slots, clocks, other) {
        unsteadiness(column(slots, clocks, result), week: 1).1
          <= unsteadiness(column(slots, clocks, other), week: 1).1
      }
    }
  }

  var options = List<Map<Int, Minute>>()
  for slot in slots { options.push(slot.options(clocks)) }

  choices = options.map(each => Choice { times: Set.of(each.keys()), may_change: true })
  prove every week, slot in slots { offers_all(choices[week].times, slot, clocks) }
  planned = steady.steadiest(choices, week: 1) catch NoPlan(_) {
    panic("every Friday permits some time, and may change to it")
  }

  starts = List.filled_by(slots.size, week => options[week][planned.times[week]])
  prove column(slots, clocks, starts) == planned.times.map(each => some(each))
  prove every other: [Minute] {
    if all_suit(slots, clocks, other) {
      steady.is_chosen_from(column(slots, clocks, other), choices)
        and unsteadiness(column(slots, clocks, other), week: 1).0 == 0
    }
  }

  starts
}

// Whether these all suit, and no time that suits is left out.
spec fn are_options(options: Map<Int, Minute>, slot: Slot, clocks: Clocks) -> Bool {
  (every shown, first in options {
    suits(slot, clocks, first) and shown == clocks.clock_time(slot.date, first)
  })
    and every first: Minute {
      if suits(slot, clocks, first) { options.has(clocks.clock_time(slot.date, first)) }
    }
}

// The instants that are permitted for the first sermon, by the time that the clocks show for each.
fn Slot.options(self, clocks: Clocks) -> Map<Int, Minute> {
  claim if succeeds { are_options(result, self, clocks) } else { has_no_room(self, clocks) }

  var options = Map<Int, Minute>()
  for first in @dhuhr.begins..@dhuhr.ends {
    if @permits(clocks, first) { options[clocks.clock_on(@date, first).minutes] = first }
  }

  if options.is_empty() { fail NoRoom { slot: self } }
  options
}

fn Slot.permits(self, clocks: Clocks, first: Minute) -> Bool {
  claim result == suits(self, clocks, first)

  shown = clocks.clock_on(@date, first).minutes
  minute_of_day(@rules.earliest) <= shown <= minute_of_day(@rules.latest)
    and shown % @rules.round_to == 0
    and 1 <= first - @dhuhr.begins <= @rules.max_wait
    and @sermons(first).all(sermon => {
      prayer = sermon + @rules.sermon
      prayer + @margin <= @dhuhr.ends
        and not clocks.is_ambiguous(sermon)
        and not clocks.is_ambiguous(prayer)
    })
}

fn minute_of_day(at: time.TimeOfDay) -> Int { at.hour * 60 + at.minute }

fn Slot.sermons(self, first: Minute) -> List<Minute> {
  List.filled_by(@count, n => first + n * @rules.spacing)
}

// Dhuhr never begins by a fallback rule, so none of these times is marked.
fn Slot.sittings(self, clocks: Clocks, first: Minute) -> List<Sitting> {
  claim if suits(self, clocks, first) {
    start_at(result, self, clocks, first) and is_safe(result, @date, @dhuhr, @margin)
  }

  @sermons(first).map(sermon => Sitting {
    sermon: clocks.time_on(@date, sermon, is_fallback: false),
    prayer: clocks.time_on(@date, sermon + @rules.sermon, is_fallback: false),
  })
}
