// When each sitting of Friday prayer is held.
import time
import ./clocks { Clocks, Minute, Time }
import ./conventions { Conventions, Friday, SittingCount }
import ./gatherings
import ./periods { NoTime, Period, Periods }
import ./steady
import ./twilight { Minutes }
import ./wording

pub const title = "Jumu'ah"

pub data Sitting { sermon: Time, prayer: Time }

// Such as "sermon 12:30, prayer 12:45; sermon 13:15, prayer 13:30".
pub fn describe(sittings: [Sitting]) -> Text {
  sittings.map(each => "sermon {each.sermon}, prayer {each.prayer}").join("; ")
}

// What people go by. Two Fridays have the same sittings if these are equal, even if the clocks have
// changed between them.
pub fn clock_times(sittings: [Sitting]) -> List<(Int, Int)> {
  sittings.map(each => (each.sermon.clock.minutes, each.prayer.clock.minutes))
}

// One Friday, with the rules that are in force for it.
data Slot { date: time.Date, dhuhr: Period, margin: Minutes, count: SittingCount, rules: Friday }

pub fn is_friday(date: time.Date) -> Bool { date.weekday() == 5 }

// The sittings on each date, in order. `year` has the periods of each date.
pub fn schedule(
  chosen: Conventions,
  clocks: Clocks,
  dates: [time.Date],
  year: [Periods],
) -> List<List<Sitting>> {
  require dates.size == year.size

  rules = chosen.friday else return List.filled(dates.size, List<Sitting>())
  fridays = List.filled_by(dates.size, n => n).filter(n => is_friday(dates[n]))
  slots = fridays.map(n => slot_on(chosen, rules, dates[n], year[n].of(:dhuhr)))
  starts = first_sermons(slots, clocks)
  List.filled_by(dates.size, n => {
    if fridays.find(n) is some(week) { slots[week].sittings(clocks, starts[week]) } else { [] }
  })
}

fn slot_on(chosen: Conventions, rules: Friday, date: time.Date, dhuhr: Period) -> Slot {
  count = if chosen.ramadan.fast_on(date) is none { rules.sittings } else { rules.ramadan_sittings }
  Slot { date, dhuhr, margin: chosen.dhuhr.margin, count, rules }
}

// The slots are for consecutive Fridays.
fn first_sermons(slots: [Slot], clocks: Clocks) -> List<Minute> {
  var options = List<Map<Int, Minute>>()
  for slot in slots { options.push(slot.options(clocks)) }

  planned = steady.steadiest(options.map(each => Set.of(each.keys())), week: 1)
  List.filled_by(slots.size, week => options[week][planned.times[week]])
}

// The instants that are permitted for the first sermon, by the time that the clocks show for each.
fn Slot.options(self, clocks: Clocks) -> Map<Int, Minute> {
  var options = Map<Int, Minute>()
  for first in @dhuhr.begins..@dhuhr.ends {
    if @permits(clocks, first) { options[clocks.time_on(@date, first).minutes] = first }
  }

  if options.is_empty() {
    fail NoTime { date: @date, event: title, reason: @no_room(clocks) }
  }

  options
}

fn Slot.permits(self, clocks: Clocks, first: Minute) -> Bool {
  shown = clocks.time_on(@date, first).minutes
  minute_of_day(@rules.earliest) <= shown <= minute_of_day(@rules.latest)
    and shown % @rules.round_to == 0
    and 1 <= first - @dhuhr.begins <= @rules.max_wait
    and @sermons(first).all(sermon => {
      prayer = sermon + @rules.sermon
      prayer + @margin <= @dhuhr.ends
        and not clocks.is_ambiguous(sermon)
        and not clocks.is_ambiguous(prayer)
    })
}

fn minute_of_day(at: time.TimeOfDay) -> Int { at.hour * 60 + at.minute }

fn Slot.sermons(self, first: Minute) -> List<Minute> {
  List.filled_by(@count, n => first + n * @rules.spacing)
}

// Dhuhr never begins by a fallback rule, so none of these times is marked.
fn Slot.sittings(self, clocks: Clocks, first: Minute) -> List<Sitting> {
  @sermons(first).map(sermon => Sitting {
    sermon: Time { clock: clocks.time_on(@date, sermon), is_fallback: false },
    prayer: Time { clock: clocks.time_on(@date, sermon + @rules.sermon), is_fallback: false },
  })
}

fn Slot.no_room(self, clocks: Clocks) -> Text {
  begins = Time { clock: clocks.time_on(@date, @dhuhr.begins), is_fallback: @dhuhr.is_fallback }
  ends = Time { clock: clocks.time_on(@date, @dhuhr.ends), is_fallback: @dhuhr.is_end_fallback }
  "Dhuhr's period, from {begins} to {ends}, has no room for {@count.with_noun("sitting", "sittings")}, "
    + "starting on a multiple of {@rules.round_to} minutes "
    + "from {wording.time_of_day(@rules.earliest)} to {wording.time_of_day(@rules.latest)}, "
    + "after a wait of 1 to {@rules.max_wait}, with a margin of {@margin}"
    + gatherings.repeat_caveat(@dhuhr, clocks)
}
