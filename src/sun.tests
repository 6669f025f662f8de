import time
import ./almanac { almanac_altitude }

fn at(timestamp: Str) -> Second {
  (time.parse(timestamp) else panic("not a timestamp")).seconds()
}

fn is_near(found: Second?, timestamp: Str, seconds: Int) -> Bool {
  found is some(instant) and (instant - at(timestamp)).abs() <= seconds
}

test "the sun is where Meeus's worked examples put it" {
  // The examples are for midnight in dynamical time, which was 59 seconds ahead of UTC.
  expect overhead_at(at("1992-10-12T23:59:01Z")).latitude.is_near(-7.78507, 0.001)

  // The sun is 13 minutes and 42.6 seconds ahead of the mean sun.
  longitude = overhead_at(at("1992-10-13T00:00:00Z")).longitude
  expect longitude.floor_mod(360.0).is_near(180.0 - 3.4275, 0.005)
}

test "noon and sunrise match the example in NREL's solar position report" {
  golden = Place { latitude: 39.742476, longitude: -105.1786 }
  noon = golden.noon(at("2003-10-17T12:00:00-07:00"))
  expect is_near(noon, "2003-10-17T11:46:04-07:00", 3)
  expect is_near(golden.crossing(noon, :morning, -0.8333), "2003-10-17T06:12:43-07:00", 3)
}

test "a summer day in Raleigh is right to the minute" {
  raleigh = Place { latitude: 35.775, longitude: -78.6336 }
  noon = raleigh.noon(at("2015-07-12T12:00:00-04:00"))
  expect is_near(raleigh.crossing(noon, :morning, -15.0), "2015-07-12T04:42:00-04:00", 30)
  expect is_near(raleigh.crossing(noon, :morning, -0.833), "2015-07-12T06:08:00-04:00", 30)
  expect is_near(raleigh.shadow_time(noon, 2.0), "2015-07-12T18:22:00-04:00", 60)
  expect is_near(raleigh.crossing(noon, :evening, -0.833), "2015-07-12T20:32:00-04:00", 30)
  expect is_near(raleigh.crossing(noon, :evening, -15.0), "2015-07-12T21:57:00-04:00", 30)
}

test "there's no crossing where the sun stays above or below" {
  london = Place { latitude: 51.5, longitude: -0.12 }
  midsummer = london.noon(at("2027-06-21T12:00:00Z"))
  expect london.crossing(midsummer, each(Side.all), -18.0) is none
  expect london.crossing(midsummer, each(Side.all), -15.0) is not none

  tromso = Place { latitude: 69.65, longitude: 18.96 }
  midwinter = tromso.noon(at("2027-12-21T12:00:00Z"))
  expect tromso.crossing(midwinter, :morning, -0.833) is none
  expect tromso.shadow_time(midwinter, 1.0) is none
}

type WholeLatitude = Int where -90 <= it <= 90
type WholeLongitude = Int where -180 <= it <= 180
type DayFrom1900To2200 = Int where -25_567 <= it <= 84_370
type WholeDepression = Int where 0 <= it <= 30

test "the almanac agrees with every crossing, and with every lack of one" (
  latitude: WholeLatitude,
  longitude: WholeLongitude,
  day: DayFrom1900To2200,
  side: Side,
  depression: WholeDepression,
) {
  place = Place { latitude: F64(latitude), longitude: F64(longitude) }
  noon = place.noon(day * 86_400)
  altitude = -F64(depression)
  if place.crossing(noon, side, altitude) is some(instant) {
    expect almanac_altitude(place, instant).is_near(altitude, 0.02)
    expect 0 < (instant - noon) * side.direction <= 43_220
  } else {
    expect almanac_altitude(place, noon) < altitude + 0.02
      or almanac_altitude(place, noon + side.direction * 43_200) > altitude - 0.02
  }
}

test "the almanac agrees with the shadow's length" (day: DayFrom1900To2200) {
  place = Place { latitude: each(-35.0, 3.0, 21.4, 53.5), longitude: 40.0 }
  ratio = each(1.0, 2.0)
  noon = place.noon(day * 86_400)
  instant = place.shadow_time(noon, ratio) else panic("the sun is up")
  noon_shadow = (90.0 - almanac_altitude(place, noon)).to_radians().tan()
  expected = (1.0 / (noon_shadow + ratio)).atan().to_degrees()
  expect almanac_altitude(place, instant).is_near(expected, 0.02)
}
