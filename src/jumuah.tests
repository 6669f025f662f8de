import ./committees { Committee, FridayChoice, southern_fridays }
import ./periods { NoTime }
import ./refusals { Unsteady }
import ./samples {
  date, edited, friday_lahore, friday_manchester, friday_setting, manchester_file_with,
}
import ./timetable { Day }
import ./wording

// Each sermon and its prayer on that date, or else why the year is refused.
fn described(chosen: Conventions, today: Str) -> Text {
  year = timetable.build(chosen) catch e { return "{e}" }
  sittings = year.days[date(today).day_of_year() - 1].sittings
  sittings.map(each => "{each.sermon}-{each.prayer}").join(" ")
}

test "a Friday has Ramadan's sittings if it's a fast, and not if it's the eve or the day after" {
  (first, last, today, count) = each(
    ("2027-02-05", "2027-03-05", "2027-02-05", 3),
    ("2027-02-05", "2027-03-05", "2027-03-05", 3),
    ("2027-02-06", "2027-03-06", "2027-02-05", 2),
    ("2027-02-04", "2027-03-04", "2027-03-05", 2),
  )
  var chosen = friday_manchester()
  chosen.ramadan.dates = [conventions.Fast { first_fast: date(first), last_fast: date(last) }]
  expect described(chosen, today)
    == ["12:30-12:45", "13:15-13:30", "14:00-14:15"][..count].join(" ")
}

test "the first Friday with no room is named" {
  expect described(
    edited(manchester_file_with(friday_setting), `"sermon": 15`, `"sermon": 22`),
    "2027-01-01",
  )
    == "Jumu'ah on 2027-12-03: Dhuhr's period, from 12:04 to 14:04, has no room for 2 sittings, "
      + "starting on a multiple of 15 minutes from 12:30 to 13:30, after a wait of 1 to 60, "
      + "with a margin of 30"
}

test "other refusals come before Jumu'ah's, even for a later prayer or date" {
  var chosen = edited(manchester_file_with(friday_setting), `"sittings": 2`, `"sittings": 6`)
  expect described(chosen, "2027-01-01").starts_with("Jumu'ah on 2027-01-01: ")
  chosen.isha.gathering = :steady(conventions.Steady { min_wait: 1, max_wait: 5, round_to: 5 })
  expect timetable.build(chosen) fails Unsteady { prayer: :isha, .. }
  chosen.isha.margin = 150
  expect timetable.build(chosen) fails NoTime { event: "Isha", .. }
}

test "sittings are real minutes apart when the clocks go forward between them" {
  chosen = edited(
    manchester_file_with(friday_setting),
    `"2027-03-28", "at": "01:00"`,
    `"2027-03-26", "at": "12:40"`,
  )
  lenient = Conventions { ..chosen, allow_short_runs: copy conventions.Prayer.all[..] }
  expect described(lenient, "2027-03-26") == "12:30-13:45 14:15-14:30"
}

// The times permitted for the first of two sittings, in minutes after noon, as are Dhuhr's
// beginning and end. The clocks start on UTC, and may go back a quarter of an hour.
fn offered(begins: Int, ends: Int, clocks_go_back: Int? = none) -> List<Int> {
  today = date("2027-01-01")
  noon = clocks.midnight(today) + 720
  var wall = Clocks { first_offset: clocks.Offset { minutes: 0 }, changes: [] }
  if clocks_go_back is some(at) {
    wall.changes.push(clocks.Change { at: noon + at, offset: clocks.Offset { minutes: -15 } })
  }

  dhuhr = Period {
    begins: noon + begins,
    ends: noon + ends,
    is_fallback: false,
    is_end_fallback: false,
  }

  chosen = friday_manchester()
  slot = slot_on(chosen, chosen.friday else panic("it has the setting"), today, dhuhr)
  options = slot.options(wall) catch NoRoom(e) { fail refusals.no_sittings(e.slot, wall) }
  options.keys().map(shown => shown - 720)
}

test "the first sermon may be at either end of its waits, and of its times" {
  expect offered(10, 300) == [30, 45, 60]
  expect offered(29, 300) == [30, 45, 60, 75]
  expect offered(30, 300) == [45, 60, 75, 90]
  expect offered(89, 300) == [90]
  expect offered(90, 300) fails NoTime { event: "Jumu'ah", .. }
}

test "the last prayer may meet Dhuhr's margin exactly, but not miss it by a minute" {
  expect offered(10, 120) == [30]
  expect offered(10, 119) fails NoTime { event: "Jumu'ah", .. }
}

test "no sermon or prayer is at a time that happens twice" {
  // 12:45 comes twice, and that makes the wait for 13:15 a minute too long.
  expect offered(29, 300, clocks_go_back: 60) == [60]

  // 14:00 comes twice.
  expect offered(29, 300, clocks_go_back: 135) == [30, 45]

  reason = ("{offered(29, 300, clocks_go_back: 90)}") catch NoTime(e) { e.reason }
  expect reason.ends_with("outside the times that the clocks repeat")
}

// The rest is a slow model, written from the rules in README.md.

// The instants of each sermon and prayer in turn, by each permitted time of the first sermon.
fn permitted(chosen: Conventions, rules: Friday, today: time.Date) -> Map<Int, List<Minute>> {
  wall = chosen.clocks()
  dhuhr = periods.on_date(chosen, today).of(:dhuhr)
  is_fast = chosen.ramadan.dates.any(fast => fast.first_fast <= today <= fast.last_fast)
  count = if is_fast { rules.ramadan_sittings } else { rules.sittings }
  var found = Map<Int, List<Minute>>()
  for wait in 1..=rules.max_wait {
    var instants = List<Minute>(), sermon = dhuhr.begins + wait
    shown = wall.reading(sermon) - clocks.midnight(today)
    for _ in 0..count {
      instants.append([sermon, sermon + rules.sermon])
      sermon += rules.spacing
    }

    if shown % rules.round_to == 0
        and rules.earliest.ms_since_midnight() <= shown * 60_000 <= rules.latest.ms_since_midnight()
        and instants.all(
          at => dhuhr.ends - at >= chosen.dhuhr.margin and not wall.is_ambiguous(at)
        ) {
      found[shown] = instants
    }
  }

  found
}

// The fewest changes that any plan has, and then the least total of its times.
fn best_score(weeks: [List<Int>]) -> (Int, Int)? {
  var by_last_time = Map.of(weeks[0], shown => (shown, (0, shown)))
  for times in weeks[1..] {
    by_last_time = Map.of(times, shown => {
      scores = by_last_time.map((was, score) => (score.0 + Int(was != shown), score.1 + shown))
      (shown, scores.min() else panic("every Friday permits some time"))
    })
  }

  by_last_time.values().min()
}

fn check_year(chosen: Conventions) {
  rules = chosen.friday else panic("it has the setting")
  without = timetable.build(Conventions { ..chosen, friday: none }) catch e {
    expect described(chosen, "{chosen.first_day()}") == "{e}"
    return
  }

  fridays = without.days.map(day => day.date).filter(day => wording.weekday(day) == "Friday")
  weeks = fridays.map(today => permitted(chosen, rules, today))
  if weeks.find_where(times => times.is_empty()) is some(week) {
    expect described(chosen, "{fridays[week]}").starts_with("Jumu'ah on {fridays[week]}: ")
    return
  }

  year = timetable.build(chosen)
  expect year.days.map(day => Day { ..day, sittings: [] }) == without.days
  expect year.short_runs == without.short_runs

  held = year.days.filter(day => not day.sittings.is_empty())
  expect held.map(day => day.date) == fridays
  firsts = held.map(day => day.sittings[0].sermon.clock.minutes)
  for week, day in held {
    times = day.sittings.flat_map(each => [each.sermon.clock, each.prayer.clock])
    expect weeks[week].get(firsts[week])
      == times.map(shown => clocks.midnight(day.date) + shown.minutes - shown.offset.minutes)
  }

  changes = firsts.chunks_by(shown => shown).size - 1
  expect best_score(weeks.map(times => times.keys())) == (changes, firsts.sum())
}

test "every Friday keeps the rules, as steadily as it can, and moves no other time" {
  chosen = each(southern_fridays() + [friday_manchester()])
  expect timetable.build(chosen) succeeds
  check_year(chosen)
}

test "any committee's Fridays keep the rules as steadily as they can, unless one has no room" (
  committee: Committee,
  friday: FridayChoice,
) {
  check_year(committee.with_friday(friday))
}

test "Fridays keep the rules as steadily as they can, whatever the day for changes is" {
  check_year(friday_lahore(each(conventions.Weekday.all)))
}
