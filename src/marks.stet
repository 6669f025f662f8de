// The footnotes that explain a `*`, a `+1` or a `-1` on a time.
import ./clocks { Time }
import ./conventions { Conventions, Prayer }
import ./sun { Side }
import ./twilight { Rule }
import ./wording

// A time that an output shows, and the prayer whose fallback rule would explain its `*`.
pub data Quote { prayer: Prayer, time: Time }

// The footnote for a `*`, for each prayer that has a fallback rule.
pub type Legend = Map<Prayer, Text>

pub fn legend(chosen: Conventions) -> Legend {
  Map.of_pairs(Prayer.all.filter_map(prayer => (prayer, try legend_entry(chosen, prayer))))
}

fn legend_entry(chosen: Conventions, prayer: Prayer) -> Text? {
  rule = match prayer {
    :fajr => description((try chosen.dawn.fallback).use, :morning)
    :isha if chosen.nightfall is :angle(dusk) => description((try dusk.fallback).use, :evening)
    :dhuhr | :asr | :maghrib | :isha => return none
  }

  "* {prayer.title} by the committee's fallback rule: {rule}."
}

fn description(rule: Rule, side: Side) -> Text {
  from_horizon = if side == :morning { "before sunrise" } else { "after sunset" }
  match rule {
    :night_fraction(fraction) => "1/{fraction.parts} of the night {from_horizon}"
    :angle_fraction => "1/60 of the night {from_horizon} for each degree of its angle"
    :fixed_minutes(fixed) => "{wording.minutes(fixed.minutes)} {from_horizon}"
    :last_true_night => "its time on the last night when twilight ended"
    :reference_latitude(reference) =>
      "the same share of the night {from_horizon} as at latitude {reference.latitude}"
  }
}

pub fn has_fallback(quotes: [Quote], prayer: Prayer) -> Bool {
  quotes.any(quote => quote.prayer == prayer and quote.time.is_fallback)
}

// Explains just the marks that these times have, once each.
pub fn footnotes(legend: Legend, quotes: [Quote]) -> List<Text> {
  var notes = List<Text>()
  for prayer in Prayer.all {
    if has_fallback(quotes, prayer) {
      notes.push(legend.get(prayer) else panic("a marked time has a rule"))
    }
  }

  if quotes.any(quote => quote.time.clock.minutes >= clocks.minutes_per_day) {
    notes.push("+1 is after midnight, on the next date.")
  }

  if quotes.any(quote => quote.time.clock.minutes < 0) {
    notes.push("-1 is before midnight, on the date before.")
  }

  notes
}
