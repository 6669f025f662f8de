// When the congregation gathers for one prayer, on each of a sequence of days.
import time
import ./clocks { ClockTime, Clocks, Minute }
import ./conventions { Gathering }
import ./periods { Period }
import ./steady
import ./twilight { Minutes }

// One prayer on one day, with the rule that's in force for it.
pub data Slot { date: time.Date, period: Period, rule: Gathering, margin: Minutes }

pub data ShortRun { first: time.Date, last: time.Date, time: ClockTime }
pub data Schedule { instants: List<Minute>, short_runs: List<ShortRun> }

// No time on this day meets the committee's rule.
pub data NoRoom { slot: Slot }

// What must never fail, whatever the rule is.
pub spec fn is_safe(period: Period, margin: Int, instant: Minute) -> Bool {
  period.begins < instant and instant + margin <= period.ends
}

// Whether the wait is one that the rule permits, and a steady time is round on the clocks.
pub spec fn keeps_rule(rule: Gathering, period: Period, clocks: Clocks, instant: Minute) -> Bool {
  wait = instant - period.begins
  reading = instant + clocks.offset_at(instant).minutes
  match rule {
    :steady(each) =>
      each.min_wait <= wait <= each.max_wait and reading.floor_mod(each.round_to) == 0
    :fixed_wait(fixed) => wait == fixed.wait
  }
}

pub spec fn suits(slot: Slot, clocks: Clocks, instant: Minute) -> Bool {
  is_safe(slot.period, slot.margin, instant) and keeps_rule(slot.rule, slot.period, clocks, instant)
}

// Whether the congregation may gather then. A reading that comes twice is left out, since people
// wouldn't know which was meant.
fn Slot.permits(self, clocks: Clocks, instant: Minute) -> Bool {
  claim result == (suits(self, clocks, instant) and not clocks.is_ambiguous(instant))

  wait = instant - @period.begins
  fits_rule = match @rule {
    :steady(rule) =>
      rule.min_wait <= wait <= rule.max_wait and clocks.reading(instant) % rule.round_to == 0
    :fixed_wait(fixed) => wait == fixed.wait
  }

  fits_rule and instant + @margin <= @period.ends and not clocks.is_ambiguous(instant)
}

// The permitted instants, by the time that the clocks show for each.
fn Slot.options(self, clocks: Clocks) -> Map<Int, Minute> {
  claim if succeeds {
    every _, instant in result { suits(self, clocks, instant) }
  }

  var options = Map<Int, Minute>()
  for instant in @period.begins..@period.ends {
    if @permits(clocks, instant) { options[clocks.time_on(@date, instant).minutes] = instant }
  }

  if options.is_empty() { fail NoRoom { slot: self } }
  options
}

// The slots are for consecutive days.
pub fn schedule(slots: [Slot], clocks: Clocks) -> Schedule {
  claim if succeeds {
    result.instants.size == slots.size
      and every day, slot in slots { suits(slot, clocks, result.instants[day]) }
  }

  options = slots.map(slot => slot.options(clocks))
  var times = List<Int>(), short_runs = List<ShortRun>()
  for stretch in slots.chunks_by(slot => slot.rule is :steady(_)) {
    // A day with a fixed wait has just one option, so its plan is a formality.
    own_options = options[times.size..times.size + stretch.size]
    for run in steady.plan(own_options.map(each => Set.of(each.keys()))) {
      times.grow_by(run.end - run.start, run.time)

      first = stretch[run.start]
      if run.is_short() and first.rule is :steady(_) {
        time = clocks.time_on(first.date, own_options[run.start][run.time])
        short_runs.push(ShortRun { first: first.date, last: stretch[run.end - 1].date, time })
      }
    }
  }

  Schedule { instants: List.filled_by(slots.size, day => options[day][times[day]]), short_runs }
}

pub fn NoRoom.reason(self, clocks: Clocks) -> Text {
  Slot { date, period, rule, margin } = @slot
  wanted = match rule {
    :steady(each) => "a gathering on a multiple of {each.round_to} minutes, after a wait of {each.min_wait} to {each.max_wait},"
    :fixed_wait(fixed) => "a gathering after a wait of {fixed.wait.with_noun("minute", "minutes")},"
  }

  span = "from {clocks.time_on(date, period.begins)} to {clocks.time_on(date, period.ends)}"
  repeats = clocks.is_ambiguous(period.begins)
    or clocks.offset_at(period.begins).minutes > clocks.offset_at(period.ends).minutes
  caveat = if repeats { ", outside the times that the clocks repeat" } else { "" }
  "its period, {span}, has no room for {wanted} with a margin of {margin}{caveat}"
}

pub ShortRun is Shown {
  fn text(self) -> Text {
    if @first == @last { "{@time} on {@first}" } else { "{@time} from {@first} to {@last}" }
  }
}
