// Judges a timetable by where the sun really is, and not by the program's periods.
import ./almanac { almanac_altitude, almanac_crossing }
import ./clocks { Time }
import ./conventions { Conventions, Prayer }
import ./sun { Place, Second, Side }
import ./timetable { Day, Timetable }
import ./twilight { Twilight }

const slack = 0.02  // The almanac's formulas are this many degrees out.

pub fn check_against_the_sky(year: Timetable) {
  chosen = year.conventions
  for index, day in year.days {
    check_gatherings(chosen, day)
    check_sunrise_and_suhoor(chosen, day)

    yesterday = year.days.get(index - 1)
    check_twilight(chosen, yesterday, day, :fajr, chosen.dawn)
    if chosen.nightfall is :angle(dusk) { check_twilight(chosen, yesterday, day, :isha, dusk) }
    if year.days.get(index + 1) is some(tomorrow) { check_isha_margin(chosen, day, tomorrow) }
  }
}

fn second_of(day: Day, shown: Time) -> Second {
  (day.date.day_number() * 1440 + shown.clock.minutes - shown.clock.offset.minutes) * 60
}

// The published beginning, without its delay.
fn event_of(chosen: Conventions, day: Day, prayer: Prayer) -> Second {
  second_of(day, day.entry(prayer).begins) - chosen.rules(prayer).delay * 60
}

fn passes(chosen: Conventions, day: Day, side: Side, altitude: F64) -> Second {
  almanac_crossing(chosen.place, event_of(chosen, day, :dhuhr), side, altitude)
}

fn check_gatherings(chosen: Conventions, day: Day) {
  horizon = -chosen.horizon_angle
  at = Prayer.all.map(prayer => second_of(day, day.entry(prayer).gathering))
  until = Prayer.all.map(prayer => at[Int(prayer)] + chosen.rules(prayer).margin * 60)
  starts = at.map(second => almanac_altitude(chosen.place, second))
  ends = until.map(second => almanac_altitude(chosen.place, second))

  noon = event_of(chosen, day, :dhuhr)
  noon_shadow = (90.0 - almanac_altitude(chosen.place, noon)).to_radians().tan()
  asr = (1.0 / (noon_shadow + chosen.shadow_ratio)).atan().to_degrees()

  expect starts[0] > -chosen.dawn.angle - slack and ends[0] < horizon + slack
  expect almanac_altitude(chosen.place, at[1] + 60) < starts[1] and ends[1] > asr - 2.0 * slack
  expect starts[2] < asr + 2.0 * slack and ends[2] > horizon - slack
  expect starts[3] < horizon + slack
  expect at.is_sorted()
  expect day.entries.all(entry => entry.gathering.is_fallback == entry.begins.is_fallback)

  match chosen.nightfall {
    :angle(dusk) => {
      expect ends[3] > -dusk.angle - slack

      // If a limit has put dawn off, the sun may be back above this angle by the gathering.
      nightfall = passes(chosen, day, :evening, -dusk.angle + slack)
      expect day.entry(:isha).gathering.is_fallback or at[4] >= nightfall
    }
    :after_sunset(fixed) => {
      is_ramadan = chosen.ramadan.covers(:isha, day.date)
      interval = 60 * if is_ramadan { fixed.ramadan_minutes } else { fixed.minutes }
      expect until[3] <= passes(chosen, day, :evening, horizon - slack) + interval
      expect at[4] >= passes(chosen, day, :evening, horizon + slack) + interval
    }
  }
}

fn check_isha_margin(chosen: Conventions, day: Day, tomorrow: Day) {
  // Each of these is the latest that the event could be.
  sunset = passes(chosen, day, :evening, -chosen.horizon_angle - slack)
  sunrise = passes(chosen, tomorrow, :morning, -chosen.horizon_angle + slack)
  dawn = if tomorrow.entry(:fajr).begins.is_fallback {
    event_of(chosen, tomorrow, :fajr) + rounding_allowance(chosen)
  } else {
    passes(chosen, tomorrow, :morning, -chosen.dawn.angle + slack)
  }

  until = second_of(day, day.entry(:isha).gathering) + chosen.isha.margin * 60
  expect until <= dawn
  match chosen.isha_ends {
    :dawn => {}
    :half_way_to_dawn => expect until - sunset <= dawn - until
    :half_way_to_sunrise => expect until - sunset <= sunrise - until
  }
}

// How many seconds rounding may make a beginning early, or an end late.
fn rounding_allowance(chosen: Conventions) -> Int {
  if chosen.rounding == :nearest { 30 } else { 0 }
}

// Whether `shown` is when the morning sun passes this depression, rounded as an end is.
fn is_morning_end(chosen: Conventions, day: Day, shown: Second, angle: F64) -> Bool {
  // If the sun only just reaches the angle, this is midnight. That's counted back from the earliest
  // that noon can be, since the published one is rounded.
  noon = event_of(chosen, day, :dhuhr) - 60
  earliest = almanac_crossing(chosen.place, noon, :morning, -angle - slack)
  latest = passes(chosen, day, :morning, -angle + slack)
  earliest - 60 < shown - rounding_allowance(chosen) <= latest
}

fn check_sunrise_and_suhoor(chosen: Conventions, day: Day) {
  expect is_morning_end(chosen, day, second_of(day, day.sunrise), chosen.horizon_angle)
  expect not day.sunrise.is_fallback

  fast = day.fast else return
  dawn = second_of(day, fast.suhoor_ends) + chosen.ramadan.suhoor_margin * 60
  expect 0 <= event_of(chosen, day, :fajr) - dawn <= 60
  expect fast.suhoor_ends.is_fallback == day.entry(:fajr).begins.is_fallback
  expect fast.suhoor_ends.is_fallback or is_morning_end(chosen, day, dawn, chosen.dawn.angle)
}

// A beginning is at the committee's angle, give or take a minute, or else it's marked and is what
// the committee's fallback rule gives.
fn check_twilight(chosen: Conventions, yesterday: Day?, day: Day, prayer: Prayer, end: Twilight) {
  event = event_of(chosen, day, prayer)
  if not day.entry(prayer).begins.is_fallback {
    expect almanac_altitude(chosen.place, event).is_near(-end.angle, 0.25 + slack)
    return
  }

  side: Side = if prayer == :fajr { :morning } else { :evening }
  noon = event_of(chosen, day, :dhuhr)
  fallback = end.fallback else panic("a marked time has a rule")
  at_midnight = almanac_altitude(chosen.place, noon + side.direction * 43_200)
  expect fallback.applies == :as_a_limit or at_midnight > -end.angle - slack

  (edge, night) = night_beside(chosen, chosen.place, noon, side)
  length = match fallback.use {
    :night_fraction(fraction) => night / F64(fraction.parts)
    :angle_fraction => night * end.angle / 60.0
    :fixed_minutes(fixed) => F64(fixed.minutes * 60)
    :reference_latitude(reference) => {
      there = Place { ..chosen.place, latitude: reference.latitude }
      (edge_there, night_there) = night_beside(chosen, there, noon, side)
      night * F64((almanac_crossing(there, noon, side, -end.angle) - edge_there).abs())
        / night_there
    }
    :last_true_night => {
      if yesterday is some(before) { expect event - event_of(chosen, before, prayer) == 86_400 }
      return
    }
  }

  // A minute is for rounding, and the rest for the almanac.
  expect F64((event - edge) * side.direction).is_near(length, 90.0)
}

// The sunrise or sunset on one side of a noon, and the length of that night in seconds.
fn night_beside(chosen: Conventions, place: Place, noon: Second, side: Side) -> (Second, F64) {
  far_side: Side = if side == :morning { :evening } else { :morning }
  near = almanac_crossing(place, noon, side, -chosen.horizon_angle)
  far = almanac_crossing(place, noon + side.direction * 86_400, far_side, -chosen.horizon_angle)
  (near, F64((far - near).abs()))
}
