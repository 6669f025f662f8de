import ./committees { Committee, TwilightChoice, southern, southern_years }
import ./conventions { Steady }
import ./periods { NoTime }
import ./samples { bare_oslo, date, edited, manchester, manchester_file, oslo }
import ./sky { check_against_the_sky }
import ./sun
import ./twilight
import ./year_model { check_year, run_lengths }

test "Manchester's year keeps every rule" {
  timetable = build(manchester())
  expect timetable.days.size == 365
  check_against_the_sky(timetable)
  for prayer in Prayer.all {
    expect run_lengths(timetable, prayer).all(length => length >= 7)
  }
}

test "Oslo's year keeps every rule, with short runs for Fajr alone" {
  timetable = build(each(oslo(), bare_oslo()))
  check_against_the_sky(timetable)
  for prayer in Prayer.all {
    expect run_lengths(timetable, prayer).any(length => length < 7) == (prayer == :fajr)
  }
}

type Latitude = Int where -58 <= it <= 58
type Longitude = Int where -180 <= it <= 180
type ZoneError = Int where -120 <= it <= 120

test "a year anywhere keeps every rule" (
  latitude: Latitude,
  longitude: Longitude,
  zone_error: ZoneError,
  rounding: conventions.Rounding,
  applies: twilight.Applies,
) {
  offset = longitude * 4 + zone_error
  usual = manchester()
  loose = conventions.PrayerRules {
    delay: 0,
    margin: 10,
    gathering: :steady(Steady { min_wait: 1, max_wait: 40, round_to: 10 }),
    ramadan_gathering: none,
  }

  fallback = twilight.Fallback { applies, use: :angle_fraction }
  timetable = build(Conventions {
    ..usual,
    place: sun.Place { latitude: F64(latitude), longitude: F64(longitude) },
    utc_offset: clocks.Offset { minutes: offset },
    clock_changes: [],
    dawn: twilight.Twilight { angle: 18.0, fallback },
    nightfall: :angle(twilight.Twilight { angle: 12.0, fallback }),
    isha_ends: :dawn,
    rounding,
    fajr: loose,
    dhuhr: loose,
    asr: loose,
    maghrib: loose,
    isha: loose,
    allow_short_runs: copy Prayer.all[..],
  })

  check_against_the_sky(timetable)

  for prayer in Prayer.all {
    expect run_lengths(timetable, prayer).count(length => length < 7)
      == timetable.short_runs.count(((whose, _)) => whose == prayer)
    for day in timetable.days {
      entry = day.entry(prayer)
      expect 1 <= entry.gathering.clock.minutes - entry.begins.clock.minutes <= 40
      expect entry.gathering.clock.minutes % 10 == 0
    }
  }
}

test "any committee's year keeps every rule" (committee: Committee) {
  check_year(committee.conventions())
}

test "a southern year keeps every rule, wherever its Ramadans fall" {
  chosen = each(southern_years())
  expect build(chosen).days.size == 365
  check_year(chosen)
}

test "each fallback rule keeps every rule, at either end of the night" {
  rule = each(committees.RuleChoice.seventh, :by_angle, :minutes(90), :last_night, :latitude_45)
  tried = TwilightChoice { angle: 16, applies: each(twilight.Applies.all), rule }
  other = TwilightChoice { angle: 18, applies: :as_a_limit, rule: :seventh }
  (prayer, dawn, dusk) = each((Prayer.fajr, tried, other), (Prayer.isha, other, tried))
  timetable = build(Committee { ..southern(), dawn, nightfall: :angle(dusk) }.conventions())
  expect timetable.days.any(day => day.entry(prayer).begins.is_fallback)
  check_against_the_sky(timetable)
}

test "Isha's margin holds when it's as long as the shortest night permits" {
  usual = Conventions { ..manchester(), isha_ends: each(conventions.IshaEnd.all) }
  lengths = usual.first_day().through(usual.last_day()).map(today => {
    period = periods.on_date(usual, today).of(:isha)
    period.ends - period.begins
  })

  gathering: Gathering = :fixed_wait(conventions.FixedWait { wait: 1 })
  margin = (lengths.min() else panic("a year has days")) - 1
  isha = conventions.PrayerRules { delay: 0, margin, gathering, ramadan_gathering: none }
  check_against_the_sky(build(Conventions { ..usual, isha }))

  too_long = conventions.PrayerRules { ..isha, margin: margin + 1 }
  expect build(Conventions { ..usual, isha: too_long }) fails NoTime { event: "Isha", .. }
}

test "Isha may gather after a brief darkness, if a limit puts dawn off" {
  dawn = TwilightChoice { angle: 12, applies: :as_a_limit, rule: :third }
  dusk = TwilightChoice { angle: 12, applies: :when_twilight_never_ends, rule: :latitude_45 }
  var committee = Committee {
    ..southern(),
    year: 1900,
    latitude: 55,
    longitude: 0,
    dawn,
    nightfall: :angle(dusk),
  }

  committee.prayers[4] = committees.PrayerChoice {
    delay: 6,
    margin: 1,
    usual: :steady(14, 0, :ten),
    in_ramadan: none,
  }

  committee.zone_error = 0
  committee.rounding = :nearest
  check_against_the_sky(build(committee.conventions()))
}

test "suhoor ends at a dawn that's only seconds after the sun's lowest" {
  committee = Committee {
    ..southern(),
    year: 2131,
    latitude: -61,
    longitude: 5,
    zone_error: 0,
    dawn: TwilightChoice { angle: 20, applies: :when_twilight_never_ends, rule: :third },
    nightfall: :after_sunset(60, 60),
    ramadan_ends: 289,
    prayers: [committees.PrayerChoice {
      delay: 0,
      margin: 1,
      usual: :fixed(1),
      in_ramadan: none,
    }; 5],
  }

  check_against_the_sky(build(committee.conventions()))
}

test "fasts are numbered from each Ramadan's first, even if that was last year" {
  numbers = southern_years().map(chosen => build(chosen).days.filter_map(day => day.fast?.number))
  month = List.filled_by(29, n => n + 1)
  expect numbers == [month + month[..6], month[6..] + month[..17], month]
}

test "Ramadan has its own gatherings, and a time for suhoor" {
  for day in build(manchester()).days {
    is_fast = date("2027-02-08") <= day.date <= date("2027-03-09")
    maghrib = day.entry(:maghrib)
    expect maghrib.gathering.clock.minutes - maghrib.begins.clock.minutes
      == if is_fast { 10 } else { 5 }
    expect (day.fast is not none) == is_fast
  }
}

test "suhoor's end is marked when dawn is a fallback" {
  summer = edited(
    manchester_file,
    `"2027-02-08", "last_fast": "2027-03-09"`,
    `"2027-06-01", "last_fast": "2027-06-30"`,
  )
  fasts =
    build(Conventions { ..summer, allow_short_runs: [:isha] }).days.filter_map(day => day.fast)
  expect fasts.size == 30 and fasts.all(fast => fast.suhoor_ends.is_fallback)
}

test "a run of under a week is refused, unless it's allowed for that prayer" {
  // These waits permit one quarter hour each day, so a clock change cuts a run wherever it falls.
  narrow = edited(manchester_file, `"max_wait": 50`, `"max_wait": 24`)
  expect build(narrow) fails Unsteady { prayer: :asr, .. }
  expect build(Conventions { ..narrow, allow_short_runs: [:fajr] }) fails Unsteady {
    prayer: :asr,
    ..,
  }

  allowed = build(Conventions { ..narrow, allow_short_runs: [:asr] })
  expect allowed.short_runs.size > 0
  expect allowed.short_runs.size == run_lengths(allowed, :asr).count(length => length < 7)
}

test "a day with no room for its gathering refuses the whole year" {
  expect build(edited(manchester_file, `"margin": 45`, `"margin": 100`)) fails NoTime {
    event: "Asr",
    ..,
  }
}
