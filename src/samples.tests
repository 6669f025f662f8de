// Conventions that several modules' tests start from.
import json
import time
import ./clocks
import ./conventions { Conventions, Steady, Weekday }
import ./sun
import ./twilight { Twilight }

pub const manchester_file: Str = embed "../examples/manchester.json"
pub const oslo_file: Str = embed "../examples/oslo.json"

pub fn manchester() -> Conventions { conventions.parse(manchester_file) }
pub fn oslo() -> Conventions { conventions.parse(oslo_file) }

pub fn edited(file: Str, before: Str, after: Str) -> Conventions {
  conventions.parse(file.replace(before, after))
}

// They're an hour ahead of UTC from 28 March to 31 October 2027, and change at 01:00 UTC.
pub fn british() -> clocks.Clocks { manchester().clocks() }

// Oslo with no suhoor margin and no delay for Maghrib.
pub fn bare_oslo() -> Conventions {
  var chosen = oslo()
  chosen.ramadan.suhoor_margin = 0
  chosen.maghrib.delay = 0
  conventions.parse(json.encode(chosen))
}

pub const friday_setting = `{ "sittings": 2, "ramadan_sittings": 3, "earliest": "12:30", `
  + `"latest": "13:30", "max_wait": 60, "round_to": 15, "spacing": 45, "sermon": 15 }`

pub fn manchester_file_with(friday: Str) -> Text {
  manchester_file.replace(`"notice_days"`, "\"friday\": {friday}, \"notice_days\"")
}

// `value` is JSON.
pub fn with_change_day(file: Str, value: Str) -> Text {
  file.replace(`"notice_days"`, "\"change_day\": {value}, \"notice_days\"")
}

pub fn friday_manchester() -> Conventions {
  conventions.parse(manchester_file_with(friday_setting))
}

// One sitting that's at 13:30 all year, though the clocks go forward in the middle of March.
pub fn unmoved_fridays() -> Conventions {
  setting = `{ "sittings": 1, "ramadan_sittings": 1, "earliest": "13:30", "latest": "13:30", `
    + `"max_wait": 120, "round_to": 15, "spacing": 45, "sermon": 15 }`
  var chosen = conventions.parse(manchester_file_with(setting).replace("03-28", "03-14"))
  chosen.dhuhr.margin = 10
  chosen.allow_short_runs = copy conventions.Prayer.all[..]
  chosen
}

// These clocks put noon at about 23:00, so the second sitting is after midnight.
pub fn midnight_fridays() -> Conventions {
  setting = friday_setting.replace("12:30", "23:15").replace("13:30", "23:30")
  Conventions {
    ..conventions.parse(manchester_file_with(setting)),
    utc_offset: clocks.Offset { minutes: 10 * 60 + 45 },
    clock_changes: [],
    allow_short_runs: copy conventions.Prayer.all[..],
  }
}

// A mosque in Lahore, with no clock change and no fallback, and narrower waits than Manchester's.
pub fn lahore(change_day: Weekday) -> Conventions {
  by_angle = Twilight { angle: 18.0, fallback: none }
  var chosen = Conventions {
    ..manchester(),
    mosque: "Canal Road Mosque",
    place: sun.Place { latitude: 31.5204, longitude: 74.3587 },
    utc_offset: clocks.Offset { minutes: 5 * 60 },
    clock_changes: [],
    dawn: by_angle,
    nightfall: :angle(by_angle),
    change_day,
  }

  chosen.fajr.gathering = :steady(Steady { min_wait: 20, max_wait: 55, round_to: 15 })
  chosen.dhuhr.gathering = :steady(Steady { min_wait: 15, max_wait: 45, round_to: 15 })
  chosen.asr.gathering = :steady(Steady { min_wait: 10, max_wait: 40, round_to: 15 })
  chosen.isha.gathering = :steady(Steady { min_wait: 10, max_wait: 45, round_to: 15 })
  chosen.isha.ramadan_gathering = none
  chosen
}

pub fn friday_lahore(change_day: Weekday) -> Conventions {
  friday = conventions.parse(manchester_file_with(friday_setting.replace("12:30", "12:00"))).friday
  Conventions { ..lahore(change_day), friday }
}

pub fn sunday_manchester() -> Conventions {
  conventions.parse(with_change_day(manchester_file, `"sunday"`))
}

// Manchester with Friday for its changes. Asr has a fixed wait in Ramadan.
pub fn manchester_in(year: Int, asr_max_wait: Int) -> Conventions {
  (forward, back, first_fast, last_fast) = match year {
    2026 => ("03-29", "10-25", "02-19", "03-20")
    2027 => ("03-28", "10-31", "02-08", "03-09")
    2058 => ("03-31", "10-27", "02-25", "03-26")
    else => panic("no dates are known for that year")
  }

  var chosen = Conventions { ..manchester(), year, change_day: :friday }
  chosen.clock_changes[0].date = date("{year}-{forward}")
  chosen.clock_changes[1].date = date("{year}-{back}")
  chosen.ramadan.dates = [fasts("{year}-{first_fast}", "{year}-{last_fast}")]
  chosen.asr.gathering = :steady(Steady { min_wait: 10, max_wait: asr_max_wait, round_to: 15 })
  chosen.asr.ramadan_gathering = :fixed_wait(conventions.FixedWait { wait: 10 })
  chosen
}

pub fn fasts(first: Str, last: Str) -> conventions.Fast {
  conventions.Fast { first_fast: date(first), last_fast: date(last) }
}

pub fn date(text: Str) -> time.Date { time.Date.parse(text) else panic("not a date") }
