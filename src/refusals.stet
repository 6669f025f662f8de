// What the committee is told when a planner can't meet its rules.
import time
import ./clocks { Clocks }
import ./conventions { Prayer }
import ./gatherings { Advice, ShortRun }
import ./jumuah
import ./periods { NoTime, Period }
import ./wording

// The rules can't keep every time for a week, and the committee hasn't allowed less.
pub data Unsteady { prayer: Prayer, short_runs: List<ShortRun>, advice: Advice }

pub Unsteady is Shown {
  fn text(self) -> Text {
    runs = @short_runs.map(run => "{run}").join(", ")
    advice = match @advice {
      :widen => "Widen its waits, or"
      :try_others => "Try other waits, with or without change_day, or"
      :accept => "Wider waits wouldn't prevent that. To accept it,"
    }

    "{@prayer.title} can't keep every time for a week. At best it has {runs}. "
      + "{advice} add \"{@prayer.name}\" to allow_short_runs"
  }
}

pub fn no_gathering(prayer: Prayer, slot: gatherings.Slot, clocks: Clocks) -> NoTime {
  wanted = match slot.rule {
    :steady(rule) => "a gathering on a multiple of {rule.round_to} minutes, "
      + "after a wait of {rule.min_wait} to {rule.max_wait}"
    :fixed_wait(fixed) => "a gathering after a wait of {wording.minutes(fixed.wait)}"
  }

  reason = no_room("its", slot.date, slot.period, wanted, slot.margin, clocks)
  NoTime { date: slot.date, event: prayer.title, reason }
}

pub fn no_sittings(slot: jumuah.Slot, clocks: Clocks) -> NoTime {
  rules = slot.rules
  wanted = "{slot.count.with_noun("sitting", "sittings")}, "
    + "starting on a multiple of {rules.round_to} minutes "
    + "from {wording.time_of_day(rules.earliest)} to {wording.time_of_day(rules.latest)}, "
    + "after a wait of 1 to {rules.max_wait}"
  reason = no_room("Dhuhr's", slot.date, slot.dhuhr, wanted, slot.margin, clocks)
  NoTime { date: slot.date, event: jumuah.title, reason }
}

fn no_room(
  whose: Str,
  date: time.Date,
  period: Period,
  wanted: Str,
  margin: Int,
  clocks: Clocks,
) -> Text {
  begins = clocks.time_on(date, period.begins, period.is_fallback)
  ends = clocks.time_on(date, period.ends, period.is_end_fallback)
  repeats = clocks.is_ambiguous(period.begins)
    or clocks.offset_at(period.begins).minutes > clocks.offset_at(period.ends).minutes
  caveat = if repeats { ", outside the times that the clocks repeat" } else { "" }
  "{whose} period, from {begins} to {ends}, has no room for {wanted}, "
    + "with a margin of {margin}{caveat}"
}
