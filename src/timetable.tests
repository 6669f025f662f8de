import ./conventions { Steady }
import ./samples { date, manchester, manchester_file, oslo }
import ./sky { check_against_the_sky }
import ./sun
import ./twilight

fn edited(before: Str, after: Str) -> Conventions {
  conventions.parse(manchester_file.replace(before, after))
}

// The lengths of the runs of a steady time, counted afresh.
fn run_lengths(timetable: Timetable, prayer: Prayer) -> List<Int> {
  var lengths = List<Int>(), current: Int? = none
  for day in timetable.days {
    entry = day.entry(prayer)
    kept = if entry.rule is :steady(_) { some(entry.gathering.clock.minutes) } else { none }
    if kept is not none {
      if kept == current { lengths[lengths.size - 1] += 1 } else { lengths.push(1) }
    }

    current = kept
  }

  lengths
}

test "Manchester's year keeps every rule" {
  timetable = build(manchester())
  expect timetable.days.size == 365
  check_against_the_sky(timetable)
  for prayer in Prayer.all {
    expect run_lengths(timetable, prayer).all(length => length >= 7)
  }
}

test "Oslo's year keeps every rule, with short runs for Fajr alone" {
  timetable = build(oslo())
  check_against_the_sky(timetable)
  for prayer in Prayer.all {
    expect run_lengths(timetable, prayer).any(length => length < 7) == (prayer == :fajr)
  }
}

type Latitude = Int where -58 <= it <= 58
type Longitude = Int where -180 <= it <= 180
type ZoneError = Int where -120 <= it <= 120

test "a year anywhere keeps every rule" (
  latitude: Latitude,
  longitude: Longitude,
  zone_error: ZoneError,
  rounding: conventions.Rounding,
  applies: twilight.Applies,
) {
  offset = longitude * 4 + zone_error
  usual = manchester()
  loose = conventions.PrayerRules {
    delay: 0,
    margin: 10,
    gathering: :steady(Steady { min_wait: 1, max_wait: 40, round_to: 10 }),
    ramadan_gathering: none,
  }

  fallback = twilight.Fallback { applies, use: :angle_fraction }
  timetable = build(Conventions {
    ..usual,
    place: sun.Place { latitude: F64(latitude), longitude: F64(longitude) },
    utc_offset: clocks.Offset { minutes: offset },
    clock_changes: [],
    dawn: twilight.Twilight { angle: 18.0, fallback },
    nightfall: :angle(twilight.Twilight { angle: 12.0, fallback }),
    isha_ends: :dawn,
    rounding,
    fajr: loose,
    dhuhr: loose,
    asr: loose,
    maghrib: loose,
    isha: loose,
    allow_short_runs: copy Prayer.all[..],
  })

  check_against_the_sky(timetable)

  for prayer in Prayer.all {
    expect run_lengths(timetable, prayer).count(length => length < 7)
      == timetable.short_runs.count(((whose, _)) => whose == prayer)
    for day in timetable.days {
      entry = day.entry(prayer)
      expect 1 <= entry.gathering.clock.minutes - entry.begins.clock.minutes <= 40
      expect entry.gathering.clock.minutes % 10 == 0
    }
  }
}

test "Ramadan has its own gatherings, and a time for suhoor" {
  for day in build(manchester()).days {
    is_fast = date("2027-02-08") <= day.date <= date("2027-03-09")
    maghrib = day.entry(:maghrib)
    expect maghrib.gathering.clock.minutes - maghrib.begins.clock.minutes
      == if is_fast { 10 } else { 5 }
    expect (day.fast is not none) == is_fast
  }
}

test "suhoor's end is marked when dawn is a fallback" {
  summer =
    edited(`"2027-02-08", "last_fast": "2027-03-09"`, `"2027-06-01", "last_fast": "2027-06-30"`)
  fasts =
    build(Conventions { ..summer, allow_short_runs: [:isha] }).days.filter_map(day => day.fast)
  expect fasts.size == 30 and fasts.all(fast => fast.suhoor_ends.is_fallback)
}

test "a run of under a week is refused, unless it's allowed for that prayer" {
  // These waits permit one quarter hour each day, so a clock change cuts a run wherever it falls.
  narrow = edited(`"max_wait": 50`, `"max_wait": 24`)
  expect build(narrow) fails Unsteady { prayer: :asr, .. }
  expect build(Conventions { ..narrow, allow_short_runs: [:fajr] }) fails Unsteady {
    prayer: :asr,
    ..,
  }

  allowed = build(Conventions { ..narrow, allow_short_runs: [:asr] })
  expect allowed.short_runs.size > 0
  expect allowed.short_runs.size == run_lengths(allowed, :asr).count(length => length < 7)
}

test "a day with no room for its gathering refuses the whole year" {
  expect build(edited(`"margin": 45`, `"margin": 100`)) fails NoTime { event: "Asr", .. }
}
