// Picks one time for each of a stretch of days, so that it changes as seldom as it can.

pub const week = 7

// One time, kept from the day numbered `start` until the day before `end`.
pub data Run { start: Size, end: Size, time: Int }

pub fn Run.is_short(self) -> Bool { @end - @start < week }

// What a plan is judged by. Each field only settles a tie in those before it.
data Cost { short_runs: Int = 0, runs: Int = 0, total_of_times: Int = 0 }

fn Cost.is_less(self, other: Cost) -> Bool {
  (@short_runs, @runs, @total_of_times) < (other.short_runs, other.runs, other.total_of_times)
}

fn Cost.plus(self, run: Run) -> Cost {
  Cost {
    short_runs: @short_runs + if run.is_short() { 1 } else { 0 },
    runs: @runs + 1,
    total_of_times: @total_of_times + run.time * (run.end - run.start),
  }
}

data Plan { runs: List<Run>, cost: Cost }

// `choices` has the times that each day permits. The runs cover the days in order, and as few of
// them as possible are under a week. Of such plans, this has the fewest runs, and then the earliest
// times.
pub fn plan(choices: [Set<Int>]) -> List<Run> {
  require choices.all(times => not times.is_empty())

  // best[n] is the best plan for the first n days.
  var best: List<Plan> = [Plan { runs: [], cost: Cost {} }]
  for _ in choices {
    last = best_last_run(choices, best)
    before = best[last.start]
    best.push(Plan { runs: before.runs + [last], cost: before.cost.plus(last) })
  }

  best[choices.size].runs
}

// How best to end a plan that's one day longer than any in `best`. Holding each time for as long as
// it lasts wouldn't do, since that can leave a short run which an earlier change avoids.
fn best_last_run(choices: [Set<Int>], best: [Plan]) -> Run {
  end = best.size
  var chosen: Run? = none
  for time in choices[end - 1] {
    for start in reverse 0..end {
      if not choices[start].has(time) { break }

      run = Run { start, end, time }
      if chosen is some(rival) and not cost_with(best, run).is_less(cost_with(best, rival)) {
        continue
      }

      chosen = run
    }
  }

  chosen else panic("every day permits some time")
}

fn cost_with(best: [Plan], last: Run) -> Cost { best[last.start].cost.plus(last) }
