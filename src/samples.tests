// Conventions that several modules' tests start from.
import json
import time
import ./conventions { Conventions }

pub const manchester_file: Str = embed "../examples/manchester.json"
pub const oslo_file: Str = embed "../examples/oslo.json"

pub fn manchester() -> Conventions { conventions.parse(manchester_file) }
pub fn oslo() -> Conventions { conventions.parse(oslo_file) }

// Oslo with no suhoor margin and no delay for Maghrib.
pub fn bare_oslo() -> Conventions {
  var chosen = oslo()
  chosen.ramadan.suhoor_margin = 0
  chosen.maghrib.delay = 0
  conventions.parse(json.encode(chosen))
}

pub const friday_setting = `{ "sittings": 2, "ramadan_sittings": 3, "earliest": "12:30", `
  + `"latest": "13:30", "max_wait": 60, "round_to": 15, "spacing": 45, "sermon": 15 }`

pub fn manchester_file_with(friday: Str) -> Text {
  manchester_file.replace(`"notice_days"`, "\"friday\": {friday}, \"notice_days\"")
}

pub fn friday_manchester() -> Conventions {
  conventions.parse(manchester_file_with(friday_setting))
}

pub fn date(text: Str) -> time.Date { time.Date.parse(text) else panic("not a date") }
