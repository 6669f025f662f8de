// The file that a display board reads. The next `publish` reads it too, to see what it changes.
import json { Json }
import time
import ./clocks
import ./conventions { Prayer }
import ./editions { Edition, Row }
import ./jumuah
import ./marks
import ./meetings { Meeting }
import ./timetable { Timetable }

data Board { mosque: Text, year: Int, fallback_notes: Map<Text, Text>, days: List<Day> }

data Day {
  date: time.Date,
  ramadan_day: Int?,
  suhoor_ends: Time?,
  sunrise: Time,
  prayers: Map<Text, Entry>,
  jumuah: List<Sitting>?,
}

data Entry { begins: Time, gathering: Time? }
data Sitting { sermon: Time, prayer: Time }

// A board shows `text`, which is just what the sheet has, and counts down to `at`.
data Time { text: Text, at: Text, is_fallback: Bool }

Board is Json { is_saved = true }

pub const file_name = "board.json"

pub fn file(year: Timetable) -> Text {
  chosen = year.conventions
  fallback_notes = Map.of_pairs(marks.legend(chosen).map((prayer, note) => ("{prayer.name}", note)))
  days = year.days.map(day => board_day(day))
  json.encode(Board { mosque: chosen.mosque, year: chosen.year, fallback_notes, days }) + "\n"
}

fn board_day(day: timetable.Day) -> Day {
  var prayers = Map<Text, Entry>(), sittings: List<Sitting>? = none
  for prayer in Prayer.all {
    var entry = Entry { begins: board_time(day.date, day.entry(prayer).begins), gathering: none }
    match day.meeting(prayer) {
      :gathering(shown) => entry.gathering = board_time(day.date, shown)
      :jumuah(held) => sittings = held.map(each => board_sitting(day.date, each))
    }

    prayers[prayer.name] = entry
  }

  Day {
    date: day.date,
    ramadan_day: day.fast?.number,
    suhoor_ends: day.fast.map(fast => board_time(day.date, fast.suhoor_ends)),
    sunrise: board_time(day.date, day.sunrise),
    prayers,
    jumuah: sittings,
  }
}

fn board_sitting(date: time.Date, held: jumuah.Sitting) -> Sitting {
  Sitting { sermon: board_time(date, held.sermon), prayer: board_time(date, held.prayer) }
}

fn board_time(date: time.Date, shown: clocks.Time) -> Time {
  Time { text: "{shown}", at: shown.clock.timestamp(date), is_fallback: shown.is_fallback }
}

// It's none unless the text is a board that gives every gathering of this year.
pub fn read_edition(text: Str, year: conventions.Year) -> Edition? {
  saved = json.decode<Board>(text) catch _ { return none }
  dates = time.Date { year, month: 1, day: 1 }.through(time.Date { year, month: 12, day: 31 })
  if saved.days.map(day => day.date) != dates { return none }

  var edition = Edition { rows: [], legend: Map() }
  for name, note in saved.fallback_notes { edition.legend[try Prayer.from_name(name)] = note }

  for day in saved.days {
    var meetings = List<Meeting>()
    for prayer in Prayer.all {
      meetings.push(try read_meeting(day, prayer, edition.legend.has(prayer)))
    }

    edition.rows.push(Row { date: day.date, meetings })
  }

  edition
}

fn read_meeting(day: Day, prayer: Prayer, has_fallback: Bool) -> Meeting? {
  if (try day.prayers.get(prayer.name)).gathering is some(given) {
    return :gathering(try read_time(day.date, given, has_fallback))
  }

  var sittings = List<jumuah.Sitting>()
  for each in try day.jumuah {
    sittings.push(jumuah.Sitting {
      sermon: try read_time(day.date, each.sermon, has_fallback),
      prayer: try read_time(day.date, each.prayer, has_fallback),
    })
  }

  if prayer != :dhuhr or sittings.is_empty() { return none }
  :jumuah(sittings)
}

// It's none if its parts disagree, or it has a mark that the board doesn't explain.
fn read_time(date: time.Date, given: Time, has_fallback: Bool) -> clocks.Time? {
  offset = try clocks.Offset.read(given.at.last_bytes("+00:00".size))
  instant = (try time.parse(given.at)).seconds().floor_div(60)
  fixed_clocks = clocks.Clocks { first_offset: offset, changes: [] }
  shown = fixed_clocks.time_on(date, instant, given.is_fallback)
  if "{shown}" != given.text or (shown.is_fallback and not has_fallback) { return none }
  shown
}
