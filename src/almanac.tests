// A second opinion on where the sun is, which shares no code with the program's.
import ./sun { Place, Second, Side }

// The sun's altitude by the Astronomical Almanac's short formulas, which go by sidereal time.
pub fn almanac_altitude(place: Place, instant: Second) -> F64 {
  days = F64(instant) / 86_400.0 - 10_957.5
  anomaly = (357.529 + 0.98560028 * days).to_radians()
  longitude = (
    280.459 + 0.98564736 * days + 1.915 * anomaly.sin() + 0.020 * (2.0 * anomaly).sin()
  ).to_radians()
  tilt = (23.439 - 0.00000036 * days).to_radians()
  right_ascension = (tilt.cos() * longitude.sin()).atan2(longitude.cos())
  declination = (tilt.sin() * longitude.sin()).asin()
  sidereal_hours = (18.697374558 + 24.06570982441908 * days).floor_mod(24.0)
  hour_angle = (15.0 * sidereal_hours + place.longitude).to_radians() - right_ascension
  latitude = place.latitude.to_radians()
  (
    latitude.sin() * declination.sin() + latitude.cos() * declination.cos() * hour_angle.cos()
  ).asin().to_degrees()
}

// When the sun passes `altitude` on one side of `noon`, or midnight if it never sinks that far.
pub fn almanac_crossing(place: Place, noon: Second, side: Side, altitude: F64) -> Second {
  var above = noon, below = noon + side.direction * 43_200
  while (above - below).abs() > 1 {
    middle = (above + below) / 2
    if almanac_altitude(place, middle) > altitude { above = middle } else { below = middle }
  }

  below
}
