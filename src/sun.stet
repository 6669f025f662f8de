// Where the sun is, and when it passes a given height. The formulas are those of Meeus,
// Astronomical Algorithms, chapters 25 and 28, which are good to about a hundredth of a degree.
// Angles are in degrees, unless a name or a comment says otherwise.

// An instant, in seconds since 1970 began in UTC.
pub type Second = Int

pub const seconds_per_day = 86_400

pub type Latitude = F64 where -90.0 <= it <= 90.0, "must be from -90 (south) to 90 (north)"
pub type Longitude = F64 where -180.0 <= it <= 180.0, "must be from -180 (west) to 180 (east)"
pub data Place { latitude: Latitude, longitude: Longitude }

// Which half of a solar day: the twelve hours before its noon, or the twelve after.
pub table Side | direction: Int {
  morning      | -1
  evening      | 1
}

// The point on the earth that has the sun straight overhead.
data Overhead { latitude: F64, longitude: F64 }

fn sine(degrees: F64) -> F64 { degrees.floor_mod(360.0).to_radians().sin() }
fn cosine(degrees: F64) -> F64 { degrees.floor_mod(360.0).to_radians().cos() }

fn overhead_at(instant: Second) -> Overhead {
  j2000 = 946_728_000
  centuries = F64(instant - j2000) / F64(seconds_per_day * 36_525)
  mean_longitude = 280.46646 + centuries * (36_000.76983 + centuries * 0.0003032)
  anomaly = 357.52911 + centuries * (35_999.05029 - centuries * 0.0001537)
  center = (1.914602 - centuries * (0.004817 + centuries * 0.000014)) * sine(anomaly)
    + (0.019993 - centuries * 0.000101) * sine(2.0 * anomaly)
    + 0.000289 * sine(3.0 * anomaly)
  lunar_node = 125.04 - 1934.136 * centuries
  nutation = -0.00478 * sine(lunar_node)
  longitude = mean_longitude + center - 0.00569 + nutation
  tilt = 23.4392911 - 0.0130042 * centuries + 0.00256 * cosine(lunar_node)

  right_ascension = (cosine(tilt) * sine(longitude)).atan2(cosine(longitude)).to_degrees()
  equation_of_time = mean_longitude - 0.0057183 - right_ascension + nutation * cosine(tilt)
  mean_sun = 180.0 - 360.0 * F64(instant.floor_mod(seconds_per_day)) / F64(seconds_per_day)
  Overhead {
    latitude: (sine(tilt) * sine(longitude)).asin().to_degrees(),
    longitude: mean_sun - equation_of_time,
  }
}

// The sine of the height of the sun's center above the horizon, with no refraction.
fn Place.sine_of_altitude(self, instant: Second) -> F64 {
  sun = overhead_at(instant)
  sine(@latitude) * sine(sun.latitude)
    + cosine(@latitude) * cosine(sun.latitude) * cosine(@longitude - sun.longitude)
}

// When the sun crosses the meridian, on the pass that's nearest to `near`.
pub fn Place.noon(self, near: Second) -> Second {
  var noon = near
  for _ in 0..3 {
    degrees_to_go = (overhead_at(noon).longitude - @longitude + 180.0).floor_mod(360.0) - 180.0
    seconds_to_go = degrees_to_go / 360.0 * F64(seconds_per_day)
    noon += seconds_to_go.round().to_int() else panic("noon is within half a day")
  }

  noon
}

// When the sun passes `altitude` on one side of `noon`, or none if it stays above or below it.
//
// This searches, because the usual closed formula holds the sun's declination still, and is many
// minutes out on the nights when twilight only just ends.
pub fn Place.crossing(self, noon: Second, side: Side, altitude: F64) -> Second? {
  level = sine(altitude)
  var above = noon, below = @midnight(noon, side)
  if @sine_of_altitude(above) <= level or @sine_of_altitude(below) > level { return none }

  while (above - below).abs() > 1 {
    middle = (above + below).floor_div(2)
    if @sine_of_altitude(middle) > level { above = middle } else { below = middle }
  }

  below
}

// Half way to the neighboring noon, so that an evening and the next morning meet at one instant.
fn Place.midnight(self, noon: Second, side: Side) -> Second {
  (noon + @noon(noon + side.direction * seconds_per_day)).floor_div(2)
}

// When an upright stick's shadow has grown from its length at noon by `ratio` times the stick's
// height. It's none if the sun is too low at noon to cast a shadow, or never sinks far enough.
pub fn Place.shadow_time(self, noon: Second, ratio: F64) -> Second? {
  from_zenith = (@latitude - overhead_at(noon).latitude).abs()
  if from_zenith >= 90.0 { return none }

  shadow = ratio + from_zenith.to_radians().tan()
  @crossing(noon, :evening, (1.0 / shadow).atan().to_degrees())
}
