// When each prayer's period begins and ends on one day. This is the only place that rounds seconds
// to minutes.
import time
import ./clocks { Minute }
import ./conventions { Conventions, MinutesOrZero, Prayer, Rounding }
import ./sun { Second, Side, seconds_per_day }
import ./twilight { Event, Sky, Twilight }

pub data Period {
  begins: Minute,
  ends: Minute,
  is_fallback: Bool,      // Whether `begins` comes from the fallback rule.
  is_end_fallback: Bool,  // The same for `ends`.
}

pub data Periods {
  by_prayer: [Period; 5],
  sunrise: Minute,
  suhoor_ends: Minute,  // It comes from the fallback rule whenever Fajr's beginning does.
}

// The committee's conventions give no answer on this date.
pub data NoTime { date: time.Date, event: Text, reason: Text }

pub NoTime is Shown {
  fn text(self) -> Text { "{@event} on {@date}: {@reason}" }
}

// Whether `minute` is how the committee would give a beginning that's at `exact`.
spec fn is_rounded_start(minute: Int, exact: Int, rounding: Rounding) -> Bool {
  late_by = minute * 60 - exact
  if rounding == :cautious { 0 <= late_by < 60 } else { -30 < late_by <= 30 }
}

// The same, for sunrise and the end of suhoor.
spec fn is_rounded_end(minute: Int, exact: Int, rounding: Rounding) -> Bool {
  late_by = minute * 60 - exact
  if rounding == :cautious { -60 < late_by <= 0 } else { -30 < late_by <= 30 }
}

// Whether the prayer begins its own delay after `event`, and has that event's mark.
spec fn begins_with(
  found: Periods,
  chosen: Conventions,
  prayer: Prayer,
  event: Int,
  is_fallback: Bool,
) -> Bool {
  is_rounded_start(found.of(prayer).begins - chosen.rules(prayer).delay, event, chosen.rounding)
    and found.of(prayer).is_fallback == is_fallback
}

// Whether the prayer's period ends with the last whole minute before `event`, and has its mark.
spec fn ends_with(found: Periods, prayer: Prayer, event: Int, is_fallback: Bool) -> Bool {
  0 <= event - found.of(prayer).ends * 60 < 60 and found.of(prayer).is_end_fallback == is_fallback
}

pub fn on_date(chosen: Conventions, date: time.Date) -> Periods {
  // Fajr runs from dawn to sunrise, and suhoor ends its margin before dawn, whatever Fajr's delay.
  claim if succeeds {
    dawn = twilight_time(chosen, chosen.dawn, date, :morning)
    sunrise = horizon_time(chosen, date, :morning)
    begins_with(result, chosen, :fajr, dawn.at, dawn.is_fallback)
      and ends_with(result, :fajr, sunrise, is_fallback: false)
      and is_rounded_end(result.sunrise, sunrise, chosen.rounding)
      and is_rounded_end(
        result.suhoor_ends + chosen.ramadan.suhoor_margin,
        dawn.at,
        chosen.rounding,
      )
  }

  // Dhuhr runs from noon to Asr's shadow, and Asr from there to sunset, when Maghrib begins.
  claim if succeeds {
    noon = noon_on(chosen, date)
    sunset = horizon_time(chosen, date, :evening)
    chosen.place.shadow_time(noon, chosen.shadow_ratio) is some(shadow)
      and begins_with(result, chosen, :dhuhr, noon, is_fallback: false)
      and ends_with(result, :dhuhr, shadow, is_fallback: false)
      and begins_with(result, chosen, :asr, shadow, is_fallback: false)
      and ends_with(result, :asr, sunset, is_fallback: false)
      and begins_with(result, chosen, :maghrib, sunset, is_fallback: false)
  }

  // Nightfall ends Maghrib and begins Isha.
  claim if succeeds {
    match chosen.nightfall {
      :angle(dusk) => {
        nightfall = twilight_time(chosen, dusk, date, :evening)
        ends_with(result, :maghrib, nightfall.at, nightfall.is_fallback)
          and begins_with(result, chosen, :isha, nightfall.at, nightfall.is_fallback)
      }
      :after_sunset(fixed) => {
        is_ramadan = chosen.ramadan.covers(:isha, date)
        nightfall = horizon_time(chosen, date, :evening)
          + 60 * if is_ramadan { fixed.ramadan_minutes } else { fixed.minutes }
        ends_with(result, :maghrib, nightfall, is_fallback: false)
          and begins_with(result, chosen, :isha, nightfall, is_fallback: false)
      }
    }
  }

  claim if succeeds {
    end = end_of_isha(chosen, date, horizon_time(chosen, date, :evening))
    ends_with(result, :isha, end.at, end.is_fallback)
  }

  // Whatever the rules are, Isha never runs into the next Fajr.
  claim if succeeds and date.plus_days(1) is some(tomorrow) {
    result.of(:isha).ends * 60 <= twilight_time(chosen, chosen.dawn, tomorrow, :morning).at
  }

  // With cautious rounding, nobody who goes by the timetable eats after dawn or before sunset.
  claim if succeeds and chosen.rounding == :cautious {
    result.suhoor_ends * 60 <= twilight_time(chosen, chosen.dawn, date, :morning).at
      and result.of(:maghrib).begins * 60 >= horizon_time(chosen, date, :evening)
  }

  noon = noon_on(chosen, date)
  sunrise = horizon_time(chosen, date, :morning)
  sunset = horizon_time(chosen, date, :evening)
  dawn = twilight_time(chosen, chosen.dawn, date, :morning)
  asr = chosen.place.shadow_time(noon, chosen.shadow_ratio)
    else fail NoTime { date, event: "Asr", reason: "the sun is too low to cast its shadow" }
  nightfall = match chosen.nightfall {
    :angle(dusk) => twilight_time(chosen, dusk, date, :evening)
    :after_sunset(fixed) => Event { at: sunset + fixed.minutes_on(date, chosen.ramadan) * 60 }
  }

  // A delay holds back a prayer's beginning, and doesn't lengthen the period before it.
  rounding = chosen.rounding
  Periods {
    by_prayer: [
      period(dawn, Event { at: sunrise }, chosen.fajr.delay, rounding),
      period(Event { at: noon }, Event { at: asr }, chosen.dhuhr.delay, rounding),
      period(Event { at: asr }, Event { at: sunset }, chosen.asr.delay, rounding),
      period(Event { at: sunset }, nightfall, chosen.maghrib.delay, rounding),
      period(nightfall, end_of_isha(chosen, date, sunset), chosen.isha.delay, rounding),
    ],
    sunrise: round_end(sunrise, rounding),
    suhoor_ends: round_end(dawn.at, rounding) - chosen.ramadan.suhoor_margin,
  }
}

pub fn Periods.of(self, prayer: Prayer) -> Period { @by_prayer[Int(prayer)] }

fn period(start: Event, end: Event, delay: MinutesOrZero, rounding: Rounding) -> Period {
  // However the committee rounds, the next minute is after the exact beginning, and a margin
  // that's measured back from `ends` is there in full.
  claim (result.begins + 1) * 60 > start.at + delay * 60
  claim result.ends * 60 <= end.at
  claim result.is_fallback == start.is_fallback and result.is_end_fallback == end.is_fallback

  begins = match rounding {
    :nearest => nearest_minute(start.at)
    :cautious => start.at.ceil_div(60)
  }

  Period {
    begins: begins + delay,
    ends: end.at.floor_div(60),
    is_fallback: start.is_fallback,
    is_end_fallback: end.is_fallback,
  }
}

fn round_end(end: Second, rounding: Rounding) -> Minute {
  match rounding {
    :nearest => nearest_minute(end)
    :cautious => end.floor_div(60)
  }
}

fn nearest_minute(instant: Second) -> Minute { (instant + 30).floor_div(60) }

fn end_of_isha(chosen: Conventions, date: time.Date, sunset: Second) -> Event {
  claim if succeeds and date.plus_days(1) is some(next) {
    dawn = twilight_time(chosen, chosen.dawn, next, :morning).at
    result.at == min(dawn, match chosen.isha_ends {
      :dawn => dawn
      :half_way_to_dawn => sunset + (dawn - sunset).floor_div(2)
      :half_way_to_sunrise => sunset + (horizon_time(chosen, next, :morning) - sunset).floor_div(2)
    })
  }

  tomorrow = date.plus_days(1) else panic("a timetable's year is far from the calendar's end")
  dawn = twilight_time(chosen, chosen.dawn, tomorrow, :morning)
  chosen_end = match chosen.isha_ends {
    :dawn => dawn
    :half_way_to_dawn => Event { ..dawn, at: (sunset + dawn.at).floor_div(2) }
    :half_way_to_sunrise => Event {
      at: (sunset + horizon_time(chosen, tomorrow, :morning)).floor_div(2),
    }
  }

  // A fallback can put dawn anywhere in the night, or before it, and Isha never runs into Fajr.
  if chosen_end.at <= dawn.at { chosen_end } else { dawn }
}

// Going by the clocks, and not by the longitude, gives the right date beside the date line.
fn noon_on(chosen: Conventions, date: time.Date) -> Second {
  chosen.place.noon((clocks.midnight(date) - chosen.utc_offset.minutes) * 60 + seconds_per_day / 2)
}

fn sky(chosen: Conventions) -> Sky {
  Sky { place: chosen.place, horizon_angle: chosen.horizon_angle }
}

fn horizon_time(chosen: Conventions, date: time.Date, side: Side) -> Second {
  claim if succeeds {
    chosen.place.crossing(noon_on(chosen, date), side, -chosen.horizon_angle) == result
  }

  sky(chosen).horizon_time(noon_on(chosen, date), side) catch problem {
    fail NoTime {
      date,
      event: if side == :morning { "sunrise" } else { "sunset" },
      reason: problem.message,
    }
  }
}

fn twilight_time(chosen: Conventions, end: Twilight, date: time.Date, side: Side) -> Event {
  claim if succeeds {
    here = Sky { place: chosen.place, horizon_angle: chosen.horizon_angle }
    result == end.event(here, noon_on(chosen, date), side)
  }

  end.event(sky(chosen), noon_on(chosen, date), side) catch problem {
    fail NoTime {
      date,
      event: if side == :morning { "dawn" } else { "nightfall" },
      reason: problem.message,
    }
  }
}
