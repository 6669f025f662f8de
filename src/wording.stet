// Phrases that more than one output uses.
import time
import ./conventions { Conventions, Weekday }

const weekdays: [Str; 7] = [
  "Monday", "Tuesday", "Wednesday", "Thursday", "Friday", "Saturday", "Sunday",
]

pub fn weekday(date: time.Date) -> Str { weekdays[date.weekday() - 1] }
pub fn weekday_name(day: Weekday) -> Str { weekdays[day.number - 1] }
pub fn month_name(month: time.Month) -> Str { time.month_names[month - 1] }

// Such as "Sunday 28 March 2027".
pub fn long_date(date: time.Date) -> Text {
  "{weekday(date)} {date.day} {month_name(date.month)} {date.year}"
}

// Such as "on 2027-03-28", or "from 2027-03-28 to 2027-04-01".
pub fn span(first: time.Date, last: time.Date) -> Text {
  if first == last { "on {first}" } else { "from {first} to {last}" }
}

pub fn time_of_day(at: time.TimeOfDay) -> Text { "{at.hour.zero_pad(2)}:{at.minute.zero_pad(2)}" }
pub fn minutes(count: Int) -> Text { count.with_noun("minute", "minutes") }

// The clock changes on this date, such as "At 01:00 the clocks go forward 60 minutes."
pub fn clock_changes(chosen: Conventions, date: time.Date) -> List<Text> {
  var sentences = List<Text>(), before = chosen.utc_offset
  for change in chosen.clock_changes {
    shift = change.utc_offset.minutes - before.minutes
    before = change.utc_offset
    if change.date != date or shift == 0 { continue }

    direction = if shift > 0 { "forward" } else { "back" }
    sentences.push("At {time_of_day(change.at)} the clocks go {direction} {minutes(shift.abs())}.")
  }

  sentences
}
