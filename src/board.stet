// The file that a display board reads.
import json { Json }
import time
import ./clocks
import ./conventions { Prayer }
import ./timetable { Timetable }
import ./wording

data Board { mosque: Text, year: Int, fallback_notes: Map<Text, Text>, days: List<Day> }

data Day {
  date: time.Date,
  ramadan_day: Int?,
  suhoor_ends: Time?,
  sunrise: Time,
  prayers: Map<Text, Entry>,
  jumuah: List<Sitting>?,
}

data Entry { begins: Time, gathering: Time? }
data Sitting { sermon: Time, prayer: Time }

// A board shows `text`, which is just what the sheet has, and counts down to `at`.
data Time { text: Text, at: Text, is_fallback: Bool }

Board is Json

pub fn file(year: Timetable) -> Text {
  chosen = year.conventions
  var fallback_notes = Map<Text, Text>()
  for prayer in Prayer.all {
    if wording.fallback_note(chosen, prayer) is some(note) { fallback_notes[prayer.name] = note }
  }

  days = year.days.map(day => board_day(day))
  json.encode(Board { mosque: chosen.mosque, year: chosen.year, fallback_notes, days }) + "\n"
}

fn board_day(day: timetable.Day) -> Day {
  var prayers = Map<Text, Entry>()
  for prayer in Prayer.all {
    entry = day.entry(prayer)
    prayers[prayer.name] = Entry {
      begins: board_time(day.date, entry.begins),
      gathering: if day.gathers_for(prayer) { board_time(day.date, entry.gathering) } else { none },
    }
  }

  sittings = day.sittings.map(each => {
    Sitting { sermon: board_time(day.date, each.sermon), prayer: board_time(day.date, each.prayer) }
  })

  Day {
    date: day.date,
    ramadan_day: day.fast?.number,
    suhoor_ends: day.fast.map(fast => board_time(day.date, fast.suhoor_ends)),
    sunrise: board_time(day.date, day.sunrise),
    prayers,
    jumuah: if sittings.is_empty() { none } else { sittings },
  }
}

fn board_time(date: time.Date, shown: clocks.Time) -> Time {
  Time { text: "{shown}", at: shown.clock.timestamp(date), is_fallback: shown.is_fallback }
}
