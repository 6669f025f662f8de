import ./samples { bare_oslo, date, manchester, oslo }

// Each prayer's beginning and end, with a * for a fallback.
fn described(chosen: Conventions, day: Str) -> Text {
  on_date(chosen, date(day)).by_prayer
    .map(each => {
      mark = if each.is_fallback { "*" } else { "" }
      "{shown(chosen, day, each.begins)}{mark} to {shown(chosen, day, each.ends)}"
    })
    .join(", ")
}

fn shown(chosen: Conventions, day: Str, instant: Minute) -> Text {
  "{chosen.clocks().time_on(date(day), instant, is_fallback: false)}"
}

// The expected times in this file come from a separate calculation, by the almanac's formulas.
test "a winter's day and a summer's day in Manchester" {
  expect described(manchester(), "2027-01-15")
    == "06:11 to 08:17, 12:24 to 14:31, 14:32 to 16:19, 16:23 to 18:05, 18:06 to 00:18+1"
  expect described(manchester(), "2027-06-21")
    == "02:35* to 04:39, 13:16 to 18:53, 18:54 to 21:41, 21:45 to 22:51, 22:52* to 01:10+1"
}

test "the committee chooses how to round" {
  (rounding, day, expected) = each(
    (Rounding.cautious, "2027-02-10", "05:34 05:40 07:38 07:38"),
    (Rounding.nearest, "2027-02-10", "05:35 05:40 07:38 07:38"),
    (Rounding.cautious, "2027-06-21", "02:29 02:35 04:39 04:39"),
    (Rounding.nearest, "2027-06-21", "02:29 02:34 04:40 04:39"),
  )
  chosen = Conventions { ..manchester(), rounding }
  found = on_date(chosen, date(day))
  times = [found.suhoor_ends, found.of(:fajr).begins, found.sunrise, found.of(:fajr).ends]
  expect times.map(instant => shown(chosen, day, instant)).join(" ") == expected
}

test "the committee chooses when Isha ends" {
  (isha_ends, expected) =
    each((conventions.IshaEnd.dawn, "06:09+1"), (conventions.IshaEnd.half_way_to_dawn, "23:14"))
  expect described(Conventions { ..manchester(), isha_ends }, "2027-01-15").ends_with(expected)
}

test "Isha's end is marked if it's worked out from a fallback's dawn" {
  (isha_ends, minutes, is_marked) = each(
    (conventions.IshaEnd.dawn, 90, true),
    (conventions.IshaEnd.half_way_to_dawn, 90, true),
    (conventions.IshaEnd.half_way_to_sunrise, 90, false),
    (conventions.IshaEnd.half_way_to_sunrise, 240, true),
  )
  use: twilight.Rule = :fixed_minutes(twilight.FixedMinutes { minutes })
  fallback = twilight.Fallback { applies: :when_twilight_never_ends, use }
  chosen = Conventions { ..manchester(), dawn: Twilight { angle: 18.0, fallback }, isha_ends }
  expect on_date(chosen, date("2027-06-21")).of(:isha).is_end_fallback == is_marked
  expect not on_date(chosen, date("2027-01-15")).of(:isha).is_end_fallback
}

test "Isha ends by dawn, even if a fallback puts that before the middle of the night" {
  use: twilight.Rule = :fixed_minutes(twilight.FixedMinutes { minutes: 240 })
  fallback = twilight.Fallback { applies: :when_twilight_never_ends, use }
  chosen = Conventions { ..manchester(), dawn: Twilight { angle: 18.0, fallback } }
  expect on_date(chosen, date("2027-06-21")).of(:isha).ends
    == on_date(chosen, date("2027-06-22")).of(:fajr).begins - 1
}

test "Isha ends by dawn, even if a fallback puts that before sunset" {
  use: twilight.Rule = :fixed_minutes(twilight.FixedMinutes { minutes: 480 })
  fallback = twilight.Fallback { applies: :when_twilight_never_ends, use }
  isha_ends = each(conventions.IshaEnd.all)
  chosen = Conventions { ..manchester(), dawn: Twilight { angle: 18.0, fallback }, isha_ends }
  expect on_date(chosen, date("2027-06-21")).of(:isha).ends
    == on_date(chosen, date("2027-06-22")).of(:fajr).begins - 1
}

test "an Isha that follows sunset is no fallback, and has its own interval in Ramadan" {
  fixed = conventions.AfterSunset { minutes: 90, ramadan_minutes: 120 }
  chosen = Conventions { ..manchester(), nightfall: :after_sunset(fixed) }
  (day, minutes) = each(("2027-02-06", 90), ("2027-02-07", 120), ("2027-06-21", 90))
  found = on_date(chosen, date(day))
  expect found.of(:isha).begins - found.of(:maghrib).begins == minutes - chosen.maghrib.delay
  expect not found.of(:isha).is_fallback
}

test "clocks that are a day ahead of the longitude still get their own date's noon" {
  kiritimati = Conventions {
    ..manchester(),
    place: sun.Place { latitude: 1.87, longitude: -157.4 },
    utc_offset: clocks.Offset { minutes: 14 * 60 },
    clock_changes: [],
  }

  expect described(kiritimati, "2027-01-15").contains(", 12:44 to ")
}

fn refusal(latitude: sun.Latitude, day: Str) -> Text {
  chosen = Conventions {
    ..manchester(),
    place: sun.Place { latitude, longitude: 0.0 },
    dawn: Twilight { angle: 18.0, fallback: none },
  }

  _ = on_date(chosen, date(day)) catch e { return "{e}" }
  "accepted"
}

test "a day with no answer is refused, by its date" {
  expect refusal(53.5, "2027-06-21")
    == "dawn on 2027-06-21: twilight never ends, and the file gives no fallback for it"
  expect refusal(70.0, "2027-12-21")
    == "sunrise on 2027-12-21: the sun doesn't both rise and set, and no rule covers such days"
  expect refusal(67.0, "2027-12-21") == "Asr on 2027-12-21: the sun is too low to cast its shadow"
}

test "each prayer's delay moves its own beginning, and nothing else" {
  usual = manchester()
  delayed = Conventions {
    ..usual,
    fajr: conventions.PrayerRules { ..usual.fajr, delay: 1 },
    asr: conventions.PrayerRules { ..usual.asr, delay: 2 },
    isha: conventions.PrayerRules { ..usual.isha, delay: 4 },
  }

  expect described(delayed, "2027-01-15")
    == "06:12 to 08:17, 12:24 to 14:31, 14:34 to 16:19, 16:23 to 18:05, 18:10 to 00:18+1"

  day = date("2027-02-10")
  expect on_date(delayed, day).suhoor_ends == on_date(usual, day).suhoor_ends
}

// How many of the fasts end suhoor after dawn, and how many begin Maghrib before sunset.
fn fasts_cut_short(chosen: Conventions) -> (Int, Int) {
  fasts = chosen.ramadan.dates.flat_map(fast => fast.first_fast.through(fast.last_fast))
  late = fasts.count(day => {
    on_date(chosen, day).suhoor_ends * 60 > twilight_time(chosen, chosen.dawn, day, :morning).at
  })

  early = fasts.count(day => {
    on_date(chosen, day).of(:maghrib).begins * 60 < horizon_time(chosen, day, :evening)
  })

  (late, early)
}

test "Oslo's minute at each end of a fast keeps nearest rounding from cutting it short" {
  expect fasts_cut_short(oslo()) == (0, 0)
  expect fasts_cut_short(bare_oslo()) == (15, 15)
}
