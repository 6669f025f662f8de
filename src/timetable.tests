import ./almanac { almanac_altitude }
import ./conventions { Steady }
import ./samples { date, manchester, manchester_file }
import ./sun
import ./twilight

fn edited(before: Str, after: Str) -> Conventions {
  conventions.parse(manchester_file.replace(before, after))
}

fn instant_of(day: Day, shown: Time) -> Minute {
  day.date.day_number() * 1440 + shown.clock.minutes - shown.clock.offset.minutes
}

// Judges the gatherings by where the sun really is, and not by the program's periods.
fn check_against_the_sky(timetable: Timetable) {
  chosen = timetable.conventions
  slack = 0.02  // The almanac's formulas are this many degrees out.
  horizon = -chosen.horizon_angle
  :angle(dusk) = chosen.nightfall else panic("these tests give Isha an angle")
  for day in timetable.days {
    at = Prayer.all.map(prayer => instant_of(day, day.entry(prayer).gathering) * 60)
    until = Prayer.all.map(prayer => at[Int(prayer)] + chosen.rules(prayer).margin * 60)
    starts = at.map(second => almanac_altitude(chosen.place, second))
    ends = until.map(second => almanac_altitude(chosen.place, second))

    noon = (instant_of(day, day.entry(:dhuhr).begins) - chosen.dhuhr.delay) * 60
    noon_shadow = (90.0 - almanac_altitude(chosen.place, noon)).to_radians().tan()
    asr = (1.0 / (noon_shadow + chosen.shadow_ratio)).atan().to_degrees()

    expect starts[0] > -chosen.dawn.angle - slack and ends[0] < horizon + slack
    expect almanac_altitude(chosen.place, at[1] + 60) < starts[1] and ends[1] > asr - 2.0 * slack
    expect starts[2] < asr + 2.0 * slack and ends[2] > horizon - slack
    expect starts[3] < horizon + slack and ends[3] > -dusk.angle - slack
    expect day.entry(:isha).gathering.is_fallback or starts[4] < -dusk.angle + slack
    expect at.is_sorted()

    // A beginning is marked unless the sun is at the committee's angle, give or take a minute.
    for (prayer, angle) in [(Prayer.fajr, chosen.dawn.angle), (Prayer.isha, dusk.angle)] {
      entry = day.entry(prayer)
      altitude = almanac_altitude(chosen.place, instant_of(day, entry.begins) * 60)
      expect entry.begins.is_fallback or altitude.is_near(-angle, 0.25 + slack)
      expect entry.gathering.is_fallback == entry.begins.is_fallback
    }
  }
}

// The lengths of the runs of a steady time, counted afresh.
fn run_lengths(timetable: Timetable, prayer: Prayer) -> List<Int> {
  var lengths = List<Int>(), current: Int? = none
  for day in timetable.days {
    entry = day.entry(prayer)
    kept = if entry.rule is :steady(_) { some(entry.gathering.clock.minutes) } else { none }
    if kept is not none {
      if kept == current { lengths[lengths.size - 1] += 1 } else { lengths.push(1) }
    }

    current = kept
  }

  lengths
}

test "Manchester's year keeps every rule" {
  timetable = build(manchester())
  expect timetable.days.size == 365
  check_against_the_sky(timetable)
  for prayer in Prayer.all {
    expect run_lengths(timetable, prayer).all(length => length >= 7)
  }
}

type Latitude = Int where -58 <= it <= 58
type Longitude = Int where -180 <= it <= 180
type ZoneError = Int where -120 <= it <= 120

test "a year anywhere keeps every rule" (
  latitude: Latitude,
  longitude: Longitude,
  zone_error: ZoneError,
  rounding: conventions.Rounding,
  applies: twilight.Applies,
) {
  offset = longitude * 4 + zone_error
  usual = manchester()
  loose = conventions.PrayerRules {
    delay: 0,
    margin: 10,
    gathering: :steady(Steady { min_wait: 1, max_wait: 40, round_to: 10 }),
    ramadan_gathering: none,
  }

  fallback = twilight.Fallback { applies, use: :angle_fraction }
  timetable = build(Conventions {
    ..usual,
    place: sun.Place { latitude: F64(latitude), longitude: F64(longitude) },
    utc_offset: clocks.Offset { minutes: offset },
    clock_changes: [],
    dawn: twilight.Twilight { angle: 18.0, fallback },
    nightfall: :angle(twilight.Twilight { angle: 12.0, fallback }),
    isha_ends: :dawn,
    rounding,
    fajr: loose,
    dhuhr: loose,
    asr: loose,
    maghrib: loose,
    isha: loose,
    allow_short_runs: copy Prayer.all[..],
  })

  check_against_the_sky(timetable)

  for prayer in Prayer.all {
    expect run_lengths(timetable, prayer).count(length => length < 7)
      == timetable.short_runs.count(((whose, _)) => whose == prayer)
    for day in timetable.days {
      entry = day.entry(prayer)
      expect 1 <= entry.gathering.clock.minutes - entry.begins.clock.minutes <= 40
      expect entry.gathering.clock.minutes % 10 == 0
    }
  }
}

test "Ramadan has its own gatherings, and a time for suhoor" {
  for day in build(manchester()).days {
    is_fast = date("2027-02-08") <= day.date <= date("2027-03-09")
    maghrib = day.entry(:maghrib)
    expect maghrib.gathering.clock.minutes - maghrib.begins.clock.minutes
      == if is_fast { 10 } else { 5 }
    expect (day.fast is not none) == is_fast
  }
}

test "suhoor's end is marked when dawn is a fallback" {
  summer =
    edited(`"2027-02-08", "last_fast": "2027-03-09"`, `"2027-06-01", "last_fast": "2027-06-30"`)
  fasts =
    build(Conventions { ..summer, allow_short_runs: [:isha] }).days.filter_map(day => day.fast)
  expect fasts.size == 30 and fasts.all(fast => fast.suhoor_ends.is_fallback)
}

test "a run of under a week is refused, unless it's allowed for that prayer" {
  // These waits permit one quarter hour each day, so a clock change cuts a run wherever it falls.
  narrow = edited(`"max_wait": 50`, `"max_wait": 24`)
  expect build(narrow) fails Unsteady { prayer: :asr, .. }
  expect build(Conventions { ..narrow, allow_short_runs: [:fajr] }) fails Unsteady {
    prayer: :asr,
    ..,
  }

  allowed = build(Conventions { ..narrow, allow_short_runs: [:asr] })
  expect allowed.short_runs.size > 0
  expect allowed.short_runs.size == run_lengths(allowed, :asr).count(length => length < 7)
}

test "a day with no room for its gathering refuses the whole year" {
  expect build(edited(`"margin": 45`, `"margin": 100`)) fails NoTime { event: "Asr", .. }
}
