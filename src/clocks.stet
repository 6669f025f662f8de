// The mosque's clocks. Waits and margins are measured between instants, so that they stay true on
// the night of a clock change. Readings are what people see, and what has to be round and steady.
import time

// An instant, in minutes since 1970 began in UTC.
pub type Minute = Int

// What a wall clock and a calendar show, in minutes since they showed the start of 1970.
pub type Reading = Int

pub const minutes_per_day = 1440

// How far the clocks are ahead of UTC.
pub data Offset { minutes: time.Offset }

pub Offset is Shown, FromText {
  misfit = "must be an offset from UTC, such as +01:00 or -03:30"

  fn text(self) -> Text {
    size = @minutes.abs()
    "{if @minutes < 0 { "-" } else { "+" }}{(size / 60).zero_pad(2)}:{(size % 60).zero_pad(2)}"
  }

  fn read(text: Str) -> Offset? {
    if text.size != "+00:00".size { return none }
    digits = try (text.strip_prefix("+") else text.strip_prefix("-"))
    size = (try time.TimeOfDay.parse(digits)).ms_since_midnight() / 60_000
    Offset { minutes: if text.starts_with("-") { -size } else { size } }
  }
}

pub data Change { at: Minute, offset: Offset }

// The changes are in the order that they happen.
pub data Clocks { first_offset: Offset, changes: List<Change> }

pub fn Clocks.offset_at(self, instant: Minute) -> Offset {
  claim if every change in @changes { instant < change.at } { result == @first_offset }
  claim every n, change in @changes {
    if change.at <= instant
        and every later in n + 1..@changes.size { instant < @changes[later].at } {
      result == change.offset
    }
  }

  if @changes.last_where(change => change.at <= instant) is some(latest) {
    latest.offset
  } else {
    @first_offset
  }
}

pub fn Clocks.reading(self, instant: Minute) -> Reading { instant + @offset_at(instant).minutes }

pub fn Clocks.date_at(self, moment: Moment) -> time.Date {
  time.date(Moment.from_seconds(@reading(moment.seconds().floor_div(60)) * 60))
}

// Whether the clocks show this instant's reading at no other.
pub spec fn Clocks.shows_once(self, instant: Minute) -> Bool {
  every other: Minute {
    if other + @offset_at(other).minutes == instant + @offset_at(instant).minutes {
      other == instant
    }
  }
}

// Whether the clocks show this reading twice, as they do for an hour when they go back.
pub fn Clocks.is_ambiguous(self, instant: Minute) -> Bool {
  claim result == not @shows_once(instant)

  @repeats_under(@first_offset, instant)
    or @changes.any(change => @repeats_under(change.offset, instant))
}

fn Clocks.repeats_under(self, offset: Offset, instant: Minute) -> Bool {
  other = @reading(instant) - offset.minutes
  other != instant and @offset_at(other) == offset
}

pub fn midnight(date: time.Date) -> Reading { date.day_number() * minutes_per_day }

// What the clocks show at `instant`, counted from the midnight that starts `date`.
pub spec fn Clocks.clock_time(self, date: time.Date, instant: Minute) -> Int {
  instant + @offset_at(instant).minutes - date.day_number() * 1440
}

// A time as a timetable gives it in the row for some date. It's the only form in which times reach
// the outputs, so they can't round it differently.
pub type ClockTime {
  // Counted from the midnight that starts the row's date. A late Isha can be past the next one.
  pub readonly minutes: Int,
  pub readonly offset: Offset,
}

pub fn Clocks.clock_on(self, date: time.Date, instant: Minute) -> ClockTime {
  claim midnight(date) + result.minutes - result.offset.minutes == instant
  claim result.offset == @offset_at(instant)

  ClockTime { minutes: @reading(instant) - midnight(date), offset: @offset_at(instant) }
}

// A ClockTime can't be printed by itself, so whatever shows one has to say whether it's marked.
pub data Time { clock: ClockTime, is_fallback: Bool }

pub fn Clocks.time_on(self, date: time.Date, instant: Minute, is_fallback: Bool) -> Time {
  Time { clock: @clock_on(date, instant), is_fallback }
}

// The instant that a time in this date's row stands for.
pub spec fn meant_by(date: time.Date, shown: Time) -> Minute {
  date.day_number() * 1440 + shown.clock.minutes - shown.clock.offset.minutes
}

// Such as "05:42", "02:35*" for a fallback, or "00:15+1" on the day after its row's date.
pub Time is Shown {
  fn text(self) -> Text {
    days = @clock.days_later()
    other_day = if days == 0 { "" } else if days > 0 { "+{days}" } else { "{days}" }
    "{@clock.face()}{other_day}{if @is_fallback { "*" } else { "" }}"
  }
}

fn ClockTime.days_later(self) -> Int { @minutes.floor_div(minutes_per_day) }

fn ClockTime.face(self) -> Text {
  minutes = @minutes.floor_mod(minutes_per_day)
  "{(minutes / 60).zero_pad(2)}:{(minutes % 60).zero_pad(2)}"
}

// The same time in RFC 3339's form, for a machine. `date` is that of its row.
pub fn ClockTime.timestamp(self, date: time.Date) -> Text {
  day = date.plus_days(@days_later())
    else panic("a timetable's year is far from the calendar's end")
  "{day}T{@face()}:00{@offset}"
}
