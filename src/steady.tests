// Days that permit the same times, as a count of days and those times.
fn days(stretches: [(Int, List<Int>)]) -> List<Choice> {
  stretches.flat_map(((count, times)) => List.filled(count, Choice {
    times: Set.of(times),
    may_change: true,
  }))
}

// The same days, when the time may change on just those with these numbers.
fn free_only_on(numbers: [Int], choices: [Choice]) -> List<Choice> {
  List.filled_by(choices.size, day => Choice { ..choices[day], may_change: numbers.has(day) })
}

fn described(choices: [Choice], week: Week = 7) -> Text {
  plan(choices, week).map(run => "{run.time} for {run.end - run.start}").join(", ")
}

test "a time that suits every day never changes, and is the earliest such" {
  expect described(days([(10, [10, 20, 30]), (10, [30, 20, 40])])) == "20 for 20"
}

test "a change comes early if that saves a short run" {
  expect described(days([(5, [10]), (9, [10, 20]), (2, [20])])) == "10 for 9, 20 for 7"
}

test "whole weeks are worth an extra change" {
  // Three runs would do, as 10, 30 and 50, but 30 lasts just two days.
  choices =
    days([(7, [10]), (6, [10, 20]), (1, [20, 30]), (1, [30, 40]), (6, [40, 50]), (14, [50])])
  expect described(choices) == "10 for 7, 20 for 7, 40 for 7, 50 for 14"
}

test "if each day is a week, no run is worth an extra change" {
  choices =
    days([(7, [10]), (6, [10, 20]), (1, [20, 30]), (1, [30, 40]), (6, [40, 50]), (14, [50])])
  expect described(choices, week: 1) == "10 for 13, 30 for 2, 50 for 20"
}

test "a short run is kept when there's no other way" {
  expect described(days([(7, [10]), (6, [20]), (7, [30])])) == "10 for 7, 20 for 6, 30 for 7"
  expect described([]) == ""
}

test "a change waits for a day that permits one, or comes early for it" {
  choices = days([(8, [10]), (6, [10, 20]), (10, [20])])
  expect described(choices) == "10 for 14, 20 for 10"
  expect described(free_only_on([2, 9, 16], choices)) == "10 for 9, 20 for 15"
}

test "changing only on certain days can cost an extra change, or a short run" {
  choices = days([(7, [10]), (3, [10, 20]), (1, [10, 20, 30]), (3, [20, 30]), (7, [30])])
  expect described(choices) == "10 for 11, 30 for 10"
  expect described(free_only_on([7, 14], choices)) == "10 for 7, 20 for 7, 30 for 7"
  expect described(free_only_on([3, 10], days([(9, [10, 20]), (9, [20])]))) == "20 for 18"
  expect described(free_only_on([3, 10], days([(3, [10]), (6, [10, 20]), (9, [20])])))
    == "10 for 3, 20 for 15"
}

test "there's no plan if no time lasts until it may change" {
  choices = days([(9, [10]), (9, [20]), (9, [30])])
  expect plan(free_only_on([7, 14], choices), 7) fails NoPlan { first: 7, last: 9 }
  expect plan(free_only_on([14], choices), 7) fails NoPlan { first: 0, last: 9 }
  expect plan(free_only_on([9, 16], choices), 7) fails NoPlan { first: 16, last: 18 }
}

// Every way to give each day one of its times, with no change on a day that permits none.
fn every_schedule(choices: [Choice]) -> List<List<Int>> {
  var schedules: List<List<Int>> = [[]]
  for choice in choices {
    schedules = schedules.flat_map(schedule => {
      choice.times.keys()
        .filter(time => choice.may_change or schedule.is_empty() or schedule.last() == time)
        .map(time => schedule + [time])
    })
  }

  schedules
}

// The runs of under a week, the changes, and the total of the times.
fn score(schedule: [Int], week: Week) -> (Int, Int, Int) {
  var short_runs = 0, changes = 0, length = 0
  for day, time in schedule {
    length += 1
    is_last_day = day + 1 == schedule.size
    if is_last_day or schedule[day + 1] != time {
      if length < week { short_runs += 1 }
      if not is_last_day { changes += 1 }
      length = 0
    }
  }

  (short_runs, changes, schedule.sum())
}

// Some days with one time, and then a few that permit another too.
data Stretch { time: SmallTime, alone: Days, other_time: SmallTime, together: Overlap }
type SmallTime = Int where 0 <= it <= 3
type Days = Int where 0 <= it <= 8
type Overlap = Int where 0 <= it <= 3
type Stretches = List<Stretch> where it.size <= 4

test "no schedule beats the plan" (stretches: Stretches, shift: Days) {
  var choices = List<Choice>()
  for each in stretches {
    choices.append(days([(each.alone, [each.time]), (each.together, [each.time, each.other_time])]))
  }

  week: Week = each(7, 1)
  days_apart = each(1, 2, 7)
  for day, edit choice in choices { choice.may_change = (day + shift) % days_apart == 0 }

  schedules = every_schedule(choices)
  if schedules.is_empty() {
    expect plan(choices, week) fails NoPlan { .. }
    return
  }

  planned = plan(choices, week).flat_map(run => List.filled(run.end - run.start, run.time))
  expect schedules.has(planned)
  expect schedules.map(schedule => score(schedule, week)).min() == score(planned, week)
}
