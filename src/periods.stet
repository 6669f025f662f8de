// When each prayer's period begins and ends on one day. This is the only place that rounds seconds
// to minutes.
import time
import ./clocks { Minute }
import ./conventions { Conventions, MinutesOrZero, Prayer, Rounding }
import ./sun { Second, Side, seconds_per_day }
import ./twilight { Event, Sky, Twilight }

pub data Period {
  begins: Minute,
  ends: Minute,
  is_fallback: Bool,  // Whether `begins` comes from the fallback rule.
}

pub data Periods {
  by_prayer: [Period; 5],
  sunrise: Minute,
  suhoor_ends: Minute,  // It comes from the fallback rule whenever Fajr's beginning does.
}

// The committee's conventions give no answer on this date.
pub data NoTime { date: time.Date, event: Text, reason: Text }

pub NoTime is Shown {
  fn text(self) -> Text { "{@event} on {@date}: {@reason}" }
}

pub fn on_date(chosen: Conventions, date: time.Date) -> Periods {
  noon = noon_on(chosen, date)
  sunrise = horizon_time(chosen, date, :morning)
  sunset = horizon_time(chosen, date, :evening)
  dawn = twilight_time(chosen, chosen.dawn, date, :morning)
  asr = chosen.place.shadow_time(noon, chosen.shadow_ratio)
    else fail NoTime { date, event: "Asr", reason: "the sun is too low to cast its shadow" }
  nightfall = match chosen.nightfall {
    :angle(dusk) => twilight_time(chosen, dusk, date, :evening)
    :after_sunset(fixed) => {
      minutes = if chosen.ramadan.covers(:isha, date) {
        fixed.ramadan_minutes
      } else {
        fixed.minutes
      }

      Event { at: sunset + minutes * 60 }
    }
  }

  // A delay holds back a prayer's beginning, and doesn't lengthen the period before it.
  rounding = chosen.rounding
  Periods {
    by_prayer: [
      period(dawn, sunrise, chosen.fajr.delay, rounding),
      period(Event { at: noon }, asr, chosen.dhuhr.delay, rounding),
      period(Event { at: asr }, sunset, chosen.asr.delay, rounding),
      period(Event { at: sunset }, nightfall.at, chosen.maghrib.delay, rounding),
      period(nightfall, end_of_isha(chosen, date, sunset), chosen.isha.delay, rounding),
    ],
    sunrise: round_end(sunrise, rounding),
    suhoor_ends: round_end(dawn.at, rounding) - chosen.ramadan.suhoor_margin,
  }
}

pub fn Periods.of(self, prayer: Prayer) -> Period { @by_prayer[Int(prayer)] }

fn period(start: Event, end: Second, delay: MinutesOrZero, rounding: Rounding) -> Period {
  // However the committee rounds, the next minute is after the exact beginning, and a margin
  // that's measured back from `ends` is there in full.
  claim (result.begins + 1) * 60 > start.at + delay * 60
  claim result.ends * 60 <= end
  claim result.is_fallback == start.is_fallback

  begins = match rounding {
    :nearest => nearest_minute(start.at)
    :cautious => start.at.ceil_div(60)
  }

  Period { begins: begins + delay, ends: end.floor_div(60), is_fallback: start.is_fallback }
}

fn round_end(end: Second, rounding: Rounding) -> Minute {
  match rounding {
    :nearest => nearest_minute(end)
    :cautious => end.floor_div(60)
  }
}

fn nearest_minute(instant: Second) -> Minute { (instant + 30).floor_div(60) }

fn end_of_isha(chosen: Conventions, date: time.Date, sunset: Second) -> Second {
  tomorrow = date.plus_days(1) else panic("a timetable's year is far from the calendar's end")
  dawn = twilight_time(chosen, chosen.dawn, tomorrow, :morning).at
  match chosen.isha_ends {
    :dawn => dawn
    :half_way_to_dawn => (sunset + dawn).floor_div(2)
    // A fallback can put dawn before the middle of the night, and Isha never runs into Fajr.
    :half_way_to_sunrise =>
      min((sunset + horizon_time(chosen, tomorrow, :morning)).floor_div(2), dawn)
  }
}

// Going by the clocks, and not by the longitude, gives the right date beside the date line.
fn noon_on(chosen: Conventions, date: time.Date) -> Second {
  chosen.place.noon((clocks.midnight(date) - chosen.utc_offset.minutes) * 60 + seconds_per_day / 2)
}

fn sky(chosen: Conventions) -> Sky {
  Sky { place: chosen.place, horizon_angle: chosen.horizon_angle }
}

fn horizon_time(chosen: Conventions, date: time.Date, side: Side) -> Second {
  sky(chosen).horizon_time(noon_on(chosen, date), side) catch problem {
    fail NoTime {
      date,
      event: if side == :morning { "sunrise" } else { "sunset" },
      reason: problem.message,
    }
  }
}

fn twilight_time(chosen: Conventions, end: Twilight, date: time.Date, side: Side) -> Event {
  end.event(sky(chosen), noon_on(chosen, date), side) catch problem {
    fail NoTime {
      date,
      event: if side == :morning { "dawn" } else { "nightfall" },
      reason: problem.message,
    }
  }
}
