part of steady

// In each of these, best[n] is a plan for the first n days.

spec fn recorded_score(plan: Plan) -> (Int, Int) { (plan.cost.short_runs, plan.cost.runs) }

// The score of the plan for the days before `last`, with `last` added.
spec fn score_with(best: [Plan], last: Run) -> (Int, Int) {
  before = best.get(last.start) else return (0, 0)
  (before.cost.short_runs + if last.end - last.start < 7 { 1 } else { 0 }, before.cost.runs + 1)
}

spec fn is_as_good(best: [Plan], chosen: Run?, other: Run) -> Bool {
  chosen is some(run) and score_with(best, run) <= score_with(best, other)
}

spec fn no_run_improves(best: [Plan], choices: [Set<Int>]) -> Bool {
  every run: Run {
    if fits(run, choices) and run.end < best.size {
      recorded_score(best[run.end]) <= score_with(best, run)
    }
  }
}

// If no single run improves on any of the plans, then no list of runs does.
proof fn no_plan_improves(best: [Plan], choices: [Set<Int>], other: [Run], days: Int) {
  require 0 <= days < best.size, recorded_score(best[0]) == (0, 0)
  require no_run_improves(best, choices), covers(other, choices, days)
  claim recorded_score(best[days]) <= score(other)

  if other.last() is some(last) {
    no_plan_improves(best, choices, other[..other.size - 1], last.start)
  }
}
