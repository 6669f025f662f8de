import time

fn sky_at(latitude: sun.Latitude) -> Sky {
  Sky { place: sun.Place { latitude, longitude: 0.0 }, horizon_angle: 0.833 }
}

fn noon_on(date: Str) -> Second {
  sky_at(0.0).place.noon((time.parse("{date}T12:00:00Z") else panic("not a date")).seconds())
}

fn at_18_degrees(use: Rule, applies: Applies = :when_twilight_never_ends) -> Twilight {
  Twilight { angle: 18.0, fallback: Fallback { applies, use } }
}

const seventh: Rule = :night_fraction(NightFraction { parts: 7 })

// The minutes between the event and sunrise or sunset, in London at midsummer.
fn midsummer_minutes(rule: Rule, side: Side) -> Int {
  sky = sky_at(51.5)
  noon = noon_on("2027-06-21")
  event = at_18_degrees(rule).event(sky, noon, side)
  expect event.is_fallback
  (event.at - sky.horizon_time(noon, side)) * side.direction / 60
}

// That night lasts 7 hours and 21 minutes. At latitude 45 it lasts 503 minutes, and twilight 153.
test "each rule gives twilight the length that it says" {
  side = each(Side.all)
  expect midsummer_minutes(seventh, side) == 441 / 7
  expect midsummer_minutes(:night_fraction(NightFraction { parts: 2 }), side) == 441 / 2
  expect midsummer_minutes(:angle_fraction, side) == 441 * 18 / 60
  expect midsummer_minutes(:fixed_minutes(FixedMinutes { minutes: 75 }), side) == 75
  expect midsummer_minutes(:reference_latitude(ReferenceLatitude { latitude: 45.0 }), side)
    == 441 * 153 / 503
}

// Twilight last ends when the declination passes 20.5 degrees north, or 17.2 south.
test "the last true night's time holds all summer, even from the year before" {
  (latitude, last_night, later, days) =
    each((51.5, "2027-05-23", "2027-07-01", 39), (-54.8, "2026-11-10", "2027-01-10", 61))
  sky = sky_at(latitude)
  twilight = at_18_degrees(:last_true_night, each(Applies.all))
  last = twilight.event(sky, noon_on(last_night), :morning)
  expect not last.is_fallback
  expect twilight.event(sky, noon_on(later), :morning)
    == Event { at: last.at + days * 86_400, is_fallback: true }
}

test "a long twilight that does end is cut short only if the committee says so" {
  sky = sky_at(51.5)
  noon = noon_on("2027-05-10")
  side = each(Side.all)
  true_time = sky.place.crossing(noon, side, -18.0) else panic("twilight ends in early May")
  expect at_18_degrees(seventh).event(sky, noon, side) == Event { at: true_time }

  limited = at_18_degrees(seventh, :as_a_limit).event(sky, noon, side)
  expect limited.is_fallback and (limited.at - noon).abs() < (true_time - noon).abs()
}

test "a limit leaves a short twilight alone" {
  twilight = at_18_degrees(seventh, :as_a_limit)
  expect not twilight.event(sky_at(51.5), noon_on("2027-12-21"), each(Side.all)).is_fallback
}

test "no rule is made up when the committee's is missing or has no answer" {
  noon = noon_on("2027-06-21")
  side = each(Side.all)
  expect Twilight { angle: 18.0, fallback: none }.event(sky_at(51.5), noon, side) fails :no_fallback
  expect at_18_degrees(seventh).event(sky_at(70.0), noon, side) fails :no_horizon_crossing

  too_far_north = at_18_degrees(:reference_latitude(ReferenceLatitude { latitude: 50.0 }))
  expect too_far_north.event(sky_at(55.0), noon, side) fails :no_reference_night

  too_deep = Twilight { ..at_18_degrees(:last_true_night), angle: 70.0 }
  expect too_deep.event(sky_at(55.0), noon, side) fails :no_true_night
}
