part of steady

// In each of these, best[n] is a plan for the first n days.

spec fn recorded_score(plan: Plan) -> (Int, Int) { (plan.cost.short_runs, plan.cost.runs) }

// The score of the plan for the days before `last`, with `last` added.
spec fn score_with(best: [Plan], last: Run, week: Week) -> (Int, Int) {
  before = best.get(last.start) else return (0, 0)
  (before.cost.short_runs + if last.end - last.start < week { 1 } else { 0 }, before.cost.runs + 1)
}

spec fn is_as_good(best: [Plan], chosen: Run?, other: Run, week: Week) -> Bool {
  chosen is some(run) and score_with(best, run, week) <= score_with(best, other, week)
}

spec fn no_run_improves(best: [Plan], choices: [Choice], week: Week) -> Bool {
  every run: Run {
    if fits(run, choices) and run.end < best.size {
      recorded_score(best[run.end]) <= score_with(best, run, week)
    }
  }
}

// If no single run improves on any of the plans, then no list of runs does.
proof fn no_plan_improves(best: [Plan], choices: [Choice], other: [Run], days: Int, week: Week) {
  require 0 <= days < best.size, recorded_score(best[0]) == (0, 0)
  require no_run_improves(best, choices, week), covers(other, choices, days)
  claim recorded_score(best[days]) <= score(other, week)

  if other.last() is some(last) {
    no_plan_improves(best, choices, other[..other.size - 1], last.start, week)
  }
}

// Nor does any choice of a time for each day, since that falls into runs.
proof fn no_times_improve(best: [Plan], choices: [Choice], times: [Int?], week: Week) {
  require times.size < best.size <= 1 << 48, recorded_score(best[0]) == (0, 0)
  require no_run_improves(best, choices, week), is_chosen_from(times, choices)
  claim recorded_score(best[times.size]) <= unsteadiness(times, week)

  if times.size > 0 and times[times.size - 1] is some(time) {
    start = start_of_run(times, times.size - 1)
    no_times_improve(best, choices, times[..start], week)
    unsteadiness_of_parts(times, start, week)
    unsteadiness_of_one_run(times[start..], time, week)
    prove fits(Run { start, end: times.size, time }, choices)
  }
}

spec fn start_of_run(times: [Int?], day: Int) -> Int {
  require 0 <= day < times.size
  claim 0 <= result <= day and (result == 0 or times[result - 1] != times[result])
  claim every other in result..=day { times[other] == times[day] }

  if day > 0 and times[day - 1] == times[day] { start_of_run(times, day - 1) } else { day }
}

// What the first `days` days add to the unsteadiness, in a form that suits induction.
spec fn counted(times: [Int?], days: Int, week: Week) -> (Int, Int) {
  claim result.0 == range_list(0, days).count(day => is_short_lived(times, day, week))
  claim result.1 == range_list(0, days).count(day => is_new(times, day))

  if days <= 0 { return (0, 0) }
  before = counted(times, days - 1, week)
  (before.0 + Int(is_short_lived(times, days - 1, week)), before.1 + Int(is_new(times, days - 1)))
}

proof fn unsteadiness_of_one_run(times: [Int?], time: Int, week: Week) {
  require times.size > 0, every each in times { each == time }
  claim unsteadiness(times, week) == (if times.size < week { 1 } else { 0 }, 1)

  one_run_counted(times, time, times.size, week)
}

proof fn one_run_counted(times: [Int?], time: Int, days: Int, week: Week) {
  require 0 < days <= times.size, every each in times { each == time }
  claim counted(times, days, week) == (if times.size < week { 1 } else { 0 }, 1)

  if days > 1 { one_run_counted(times, time, days - 1, week) }
}

spec fn is_between_runs(times: [Int?], at: Int) -> Bool {
  not (0 < at < times.size) or times[at] is none or times[at - 1] != times[at]
}

// Cutting a column in two can only make it look worse, and only if that cuts a run.
pub proof fn unsteadiness_of_parts(times: [Int?], at: Int, week: Week) {
  require 0 <= at <= times.size

  spec first = unsteadiness(times[..at], week)
  spec second = unsteadiness(times[at..], week)
  claim unsteadiness(times, week).0 <= first.0 + second.0
    and unsteadiness(times, week).1 <= first.1 + second.1
  claim if is_between_runs(times, at) {
    unsteadiness(times, week) == (first.0 + second.0, first.1 + second.1)
  }

  part_counted(times, 0, at, at, week)
  part_counted(times, at, times.size, times.size - at, week)
}

proof fn part_counted(times: [Int?], start: Int, end: Int, days: Int, week: Week) {
  require 0 <= start <= start + days <= end <= times.size

  spec whole = counted(times, start + days, week)
  spec before = counted(times, start, week)
  spec own = counted(times[start..end], days, week)
  claim whole.0 <= before.0 + own.0 and whole.1 <= before.1 + own.1
  claim if is_between_runs(times, start) and is_between_runs(times, end) {
    whole == (before.0 + own.0, before.1 + own.1)
  }

  if days > 0 { part_counted(times, start, end, days - 1, week) }
}

// Each day's time under a plan.
spec fn column(runs: [Run]) -> [Int?] {
  last = runs.last() else return []
  column(runs[..runs.size - 1]) + range_list(last.start, last.end).map(_ => some(last.time))
}

proof fn column_of_plan(runs: [Run], choices: [Choice], days: Int, week: Week) {
  require covers(runs, choices, days)
  claim column(runs).size == days and is_chosen_from(column(runs), choices)
  claim every run in runs { fits(run, choices) }
  claim unsteadiness(column(runs), week).0 <= score(runs, week).0
    and unsteadiness(column(runs), week).1 <= score(runs, week).1

  if runs.last() is some(last) {
    column_of_plan(runs[..runs.size - 1], choices, last.start, week)
    unsteadiness_of_parts(column(runs), last.start, week)
    unsteadiness_of_one_run(column(runs)[last.start..], last.time, week)
  }
}
