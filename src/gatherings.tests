import ./conventions { FixedWait, Steady }
import ./refusals
import ./samples { british, date }

const quarter_hours: Gathering = :steady(Steady { min_wait: 10, max_wait: 40, round_to: 15 })
const after_five: Gathering = :fixed_wait(FixedWait { wait: 5 })

// A slot with a margin of 20 minutes. `begins` is in minutes from midnight in UTC.
fn slot_on(day: time.Date, begins: Int, length: Int, rule: Gathering) -> Slot {
  start = clocks.midnight(day) + begins
  period = Period {
    begins: start,
    ends: start + length,
    is_fallback: false,
    is_end_fallback: false,
  }

  Slot { date: day, period, rule, margin: 20, change_day: none }
}

fn slots_from(first: Str, count: Int, begins: fn(Int) -> Int, rule: Gathering) -> List<Slot> {
  List.filled_by(count, n => {
    slot_on(date(first).plus_days(n) else panic("not a date"), begins(n), 120, rule)
  })
}

// The times that a schedule takes in turn, and then its short runs, or else why there isn't one.
fn described(slots: [Slot]) -> Text {
  wall = british()
  found = schedule(slots, wall) catch NoRoom(e) {
    return refusals.no_gathering(:fajr, e.slot, wall).reason
  }

  var times = List<Text>()
  for index, slot in slots {
    times.push("{wall.time_on(slot.date, found.instants[index], is_fallback: false)}")
  }

  times.dedup()
  times.join(" ") + found.short_runs.map(run => "; {run}").join("")
}

test "a gathering follows a drifting prayer in round steps" {
  expect described(slots_from("2027-01-01", 40, n => 6 * 60 + n, quarter_hours)) == "06:30 07:00"
}

test "a time stays the same on the clocks when they change, if the waits allow" {
  wide: Gathering = :steady(Steady { min_wait: 10, max_wait: 100, round_to: 30 })
  expect described(slots_from("2027-03-21", 14, _ => 12 * 60 + 15, wide)) == "13:30"
  expect described(slots_from("2027-03-21", 14, _ => 12 * 60 + 15, quarter_hours)) == "12:30 13:30"
}

test "a fixed wait moves every day, and only the steady days around it can be short" {
  slots = slots_from("2027-01-01", 3, _ => 360, quarter_hours)
    + slots_from("2027-01-04", 3, n => 360 + n, after_five)
    + slots_from("2027-01-07", 7, _ => 360, quarter_hours)
  expect described(slots) == "06:15 06:05 06:06 06:07 06:15; 06:15 from 2027-01-01 to 2027-01-03"
}

fn slots_changing_on(change_day: Weekday, slots: [Slot]) -> List<Slot> {
  slots.map(slot => Slot { ..slot, change_day })
}

test "a time changes on the committee's day, even if that takes an extra change" {
  // 06:30 suits until Thursday 21 January, and 07:00 from that day.
  slots = slots_from("2027-01-01", 40, n => 6 * 60 + n, quarter_hours)
  expect described(slots_changing_on(:thursday, slots)) == "06:30 07:00"
  expect described(slots_changing_on(:friday, slots)) == "06:30 07:00"
  expect described(slots_changing_on(:monday, slots)) == "06:30 06:45 07:00"
}

test "a time that can't wait for the committee's day changes when it must" {
  slots = slots_from("2027-03-21", 14, _ => 12 * 60 + 15, quarter_hours)
  expect described(slots_changing_on(each(Weekday.all), slots)) == "12:30 13:30"
}

test "in a week that no one time suits, the time may change on any day, and more than once" {
  slots = slots_from("2027-01-01", 16, n => 360 + 60 * (Int(n >= 8) + Int(n >= 9)), quarter_hours)
  expect described(slots_changing_on(:friday, slots)) == "06:15 07:15 08:15; 07:15 on 2027-01-09"
}

test "days with a fixed wait don't free the rest of their week" {
  // 06:15 could last until Thursday the 7th, but 06:30 suits all of that week's steady days.
  begins = [345, 345, 345, 360, 360, 360, 360, 375]
  slots = slots_from("2027-01-01", 8, n => begins[n], quarter_hours)
    + slots_from("2027-01-09", 2, _ => 600, after_five)
  expect described(slots) == "06:15 06:30 10:05; 06:30 on 2027-01-08"
  expect described(slots_changing_on(:monday, slots))
    .ends_with("06:30 from 2027-01-04 to 2027-01-08")
}

test "a fixed wait starts and stops on its own dates, whatever the day for changes" {
  slots = slots_from("2027-01-01", 7, _ => 360, quarter_hours)
    + slots_from("2027-01-08", 3, n => 360 + n, after_five)
    + slots_from("2027-01-11", 7, _ => 420, quarter_hours)
  expect described(slots_changing_on(each(Weekday.all), slots)) == "06:15 06:05 06:06 06:07 07:15"
}

test "the widest waits can't save a short run that the day for changes causes" {
  // Whatever the waits, the time has to change on a day from Monday the 4th to Friday the 8th.
  var slots = slots_from("2027-01-01", 14, n => if n < 7 { 360 } else { 480 }, quarter_hours)
  for edit slot in slots[3..7] {
    slot.period.ends += 120
    slot.rule = :steady(Steady { min_wait: 10, max_wait: 160, round_to: 15 })
  }

  expect advice(slots, british()) == :widen
  expect described(slots_changing_on(:monday, slots))
    == "06:15 08:15; 06:15 from 2027-01-01 to 2027-01-03"
  expect advice(slots_changing_on(:monday, slots), british()) == :try_others
}

test "a short run is marked if any of its days is" {
  var slots = slots_from("2027-01-01", 3, _ => 360, quarter_hours)
  slots[each(0..3)].period.is_fallback = true
  expect described(slots) == "06:15; 06:15* from 2027-01-01 to 2027-01-03"
}

test "each end of a period with no room has its own mark" {
  var slot = slot_on(date("2027-01-01"), 360, 24, after_five)
  (is_fallback, span) = each((true, "06:00* to 06:24,"), (false, "06:00 to 06:24*,"))
  slot.period.is_fallback = is_fallback
  slot.period.is_end_fallback = not is_fallback
  expect described([slot]).contains(span)
}

test "the margin may be met exactly, but not missed by a minute" {
  day = date("2027-01-01")
  expect described([slot_on(day, 360, 25, after_five)]) == "06:05"
  expect described([slot_on(day, 360, 24, after_five)])
    == "its period, from 06:00 to 06:24, has no room for a gathering after a wait of 5 minutes, with a margin of 20"
  expect described([slot_on(day, 360, 35, quarter_hours)]) == "06:15; 06:15 on 2027-01-01"
  expect described([slot_on(day, 360, 34, quarter_hours)]).contains("on a multiple of 15 minutes")
}

test "a wait across a clock change is in real minutes" {
  expect described([slot_on(date("2027-03-28"), 58, 120, after_five)]) == "02:03"
}

test "nobody is called for a time that happens twice" {
  wide: Gathering = :steady(Steady { min_wait: 10, max_wait: 180, round_to: 15 })
  day = date("2027-10-31")
  expect described([slot_on(day, 0, 200, wide)]).starts_with("02:00;")
  expect described([slot_on(day, 0, 200, after_five)]).ends_with("that the clocks repeat")
}

type Wait = Int where 1 <= it <= 90
type MinuteOfHour = Int where 0 <= it <= 59

test "the planner is offered every time that the rule permits" (
  begins: MinuteOfHour,
  length: Wait,
  one_wait: Wait,
  other_wait: Wait,
) {
  rule = Steady {
    min_wait: min(one_wait, other_wait),
    max_wait: max(one_wait, other_wait),
    round_to: each(1, 5, 15),
  }

  slot = slot_on(date(each("1950-01-01", "2027-01-01")), begins, length + 20, :steady(rule))
  var expected = List<Int>()
  for wait in rule.min_wait..=rule.max_wait {
    if wait <= length and (begins + wait) % rule.round_to == 0 { expected.push(begins + wait) }
  }

  offered = slot.options(british()).keys() catch NoRoom(_) { List<Int>() }
  expect offered == expected
}
