// Conventions that several modules' tests start from.
import time
import ./conventions { Conventions }

pub const manchester_file: Str = embed "../examples/manchester.json"
pub const oslo_file: Str = embed "../examples/oslo.json"

pub fn manchester() -> Conventions { conventions.parse(manchester_file) }
pub fn oslo() -> Conventions { conventions.parse(oslo_file) }

pub fn date(text: Str) -> time.Date { time.Date.parse(text) else panic("not a date") }
