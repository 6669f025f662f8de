// Picks one time for each of a stretch of days, so that it changes as seldom as it can.
part proofs/steady

// How many of the days make a week. It's 7 for a daily prayer, and 1 if they're all Fridays.
pub type Week = Int where 1 <= it <= 7

// The times that one day permits, and whether its time may differ from the day before's.
pub data Choice { times: Set<Int>, may_change: Bool }

// The time can't change after the day numbered `first` until after `last`, and no time suits all of
// those days.
pub data NoPlan { first: Size, last: Size }

// One time, kept from the day numbered `start` until the day before `end`.
pub data Run { start: Size, end: Size, time: Int }

pub fn Run.is_short(self, week: Week) -> Bool { @end - @start < week }

// What a plan is judged by. Each field only settles a tie in those before it.
data Cost { short_runs: Int = 0, runs: Int = 0, total_of_times: Int = 0 }

fn Cost.is_less(self, other: Cost) -> Bool {
  (@short_runs, @runs, @total_of_times) < (other.short_runs, other.runs, other.total_of_times)
}

fn Cost.plus(self, run: Run, week: Week) -> Cost {
  Cost {
    short_runs: @short_runs + if run.is_short(week) { 1 } else { 0 },
    runs: @runs + 1,
    total_of_times: @total_of_times + run.time * (run.end - run.start),
  }
}

data Plan { runs: List<Run>, cost: Cost }

// Whether the run has at least one day, may start when it does, and each of its days permits its
// time.
pub spec fn fits(run: Run, choices: [Choice]) -> Bool {
  run.start < run.end <= choices.size
    and (run.start == 0 or choices[run.start].may_change)
    and every day in run.start..run.end { choices[day].times.has(run.time) }
}

// Whether the runs fit, and follow each other with no gap over the first `days` days.
pub spec fn covers(runs: [Run], choices: [Choice], days: Int) -> Bool {
  last = runs.last() else return days == 0
  last.end == days and fits(last, choices) and covers(runs[..runs.size - 1], choices, last.start)
}

// How many of the runs are under a week, and how many there are.
pub spec fn score(runs: [Run], week: Week) -> (Int, Int) {
  (runs.count(run => run.end - run.start < week), runs.size)
}

// The next few judge a column of a timetable as its reader would, and know nothing of plans.
// `times` has each day's steady time, or none for a day that doesn't have one.

pub spec fn is_new(times: [Int?], day: Int) -> Bool {
  0 <= day < times.size and times[day] is not none and (day == 0 or times[day - 1] != times[day])
}

// Whether a time comes in on this day, and doesn't last a week.
pub spec fn is_short_lived(times: [Int?], day: Int, week: Week) -> Bool {
  is_new(times, day)
    and not (day + week <= times.size
      and every later in day..day + week { times[later] == times[day] })
}

// How many times don't last a week, and how many there are in all.
pub spec fn unsteadiness(times: [Int?], week: Week) -> (Int, Int) {
  days = range_list(0, times.size)
  (days.count(day => is_short_lived(times, day, week)), days.count(day => is_new(times, day)))
}

// Whether each of these days has one of its choices, and the time changes only where it may.
pub spec fn is_chosen_from(times: [Int?], choices: [Choice]) -> Bool {
  times.size <= choices.size
    and (every day, each in times { each is some(time) and choices[day].times.has(time) })
    and every day in 1..times.size { choices[day].may_change or times[day - 1] == times[day] }
}

pub spec fn NoPlan.is_true_of(self, choices: [Choice]) -> Bool {
  @first <= @last < choices.size
    and (every day in @first + 1..=@last { not choices[day].may_change })
    and every time: Int {
      any day in @first..=@last { not choices[day].times.has(time) }
    }
}

// `choices` has what each day permits. The runs cover the days in order, and as few of them as
// possible are under a week. Of such plans, this has the fewest runs, and then the earliest times.
pub fn plan(choices: [Choice], week: Week) -> List<Run> {
  claim if succeeds { covers(result, choices, choices.size) }
  claim if fails NoPlan(e) { e.is_true_of(choices) }
  claim every other: [Run] {
    if succeeds and covers(other, choices, choices.size) {
      score(result, week) <= score(other, week)
    }
  }

  claim every times: [Int?] {
    if times.size == choices.size and is_chosen_from(times, choices) {
      succeeds and score(result, week) <= unsteadiness(times, week)
    }
  }

  // best[n] is the best plan for the first n days.
  var best: List<Plan> = [Plan { runs: [], cost: Cost {} }]
  for day in 0..choices.size {
    // The plan for no days costs nothing, and each turn adds the plan for one more.
    invariant best.size == day + 1, best[0].cost == Cost {}
    invariant every days, each in best {
      covers(each.runs, choices, days) and recorded_score(each) == score(each.runs, week)
    }

    // This is why the plans are best: any other ends in some run, after a plan that's no better.
    invariant no_run_improves(best, choices, week)

    last = best_last_run(choices, best, week) else {
      first = choices[..day + 1].find_last_where(choice => choice.may_change) else 0
      prove every time: Int { not fits(Run { start: first, end: day + 1, time }, choices) }
      fail NoPlan { first, last: day }
    }

    before = best[last.start]
    best.push(Plan { runs: before.runs + [last], cost: before.cost.plus(last, week) })
  }

  prove every other: [Run] {
    if covers(other, choices, choices.size) {
      recorded_score(best[choices.size]) <= score(other, week)
    }
  } by {
    no_plan_improves(best, choices, other, choices.size, week)
  }

  prove every times: [Int?] {
    if times.size == choices.size and is_chosen_from(times, choices) {
      recorded_score(best[choices.size]) <= unsteadiness(times, week)
    }
  } by {
    no_times_improve(best, choices, times, week)
  }

  best[choices.size].runs
}

pub data Steadiest { times: List<Int>, short_runs: List<Run> }

// The plan, as a time for each day.
pub fn steadiest(choices: [Choice], week: Week) -> Steadiest {
  claim if succeeds {
    chosen = result.times.map(time => some(time))
    result.times.size == choices.size
      and is_chosen_from(chosen, choices)
      and result.short_runs.size == unsteadiness(chosen, week).0
      and every run in result.short_runs { fits(run, choices) and run.end - run.start < week }
  }

  claim every other: [Int?] {
    if other.size == choices.size and is_chosen_from(other, choices) {
      succeeds
        and unsteadiness(result.times.map(time => some(time)), week) <= unsteadiness(other, week)
    }
  }

  claim if fails NoPlan(e) { e.is_true_of(choices) }

  runs = plan(choices, week)
  var times = List<Int>()
  for index, run in runs {
    invariant times.map(time => some(time)) == column(runs[..index])

    times.grow_by(run.end - run.start, run.time)
  }

  proof column_of_plan(runs, choices, choices.size, week)
  prove times.map(time => some(time)) == column(runs)
  prove unsteadiness(column(runs), week) == score(runs, week)
  Steadiest { times, short_runs: runs.filter(run => run.is_short(week)) }
}

// How best to end a plan that's one day longer than any in `best`. Holding each time for as long as
// it lasts wouldn't do, since that can leave a short run which an earlier change avoids.
fn best_last_run(choices: [Choice], best: [Plan], week: Week) -> Run? {
  require 0 < best.size <= choices.size
  claim if result is some(run) { run.end == best.size and fits(run, choices) }
  claim every run: Run {
    if run.end == best.size and fits(run, choices) { is_as_good(best, result, run, week) }
  }

  end = best.size
  var chosen: Run? = none
  times = choices[end - 1].times.keys()
  for index, time in times {
    for start in reverse 0..end {
      invariant every day in start..end { choices[day].times.has(time) }
      invariant if chosen is some(run) { run.end == end and fits(run, choices) }
      invariant every run: Run {
        if run.end == end
            and fits(run, choices)
            and (times[..index].has(run.time) or (run.time == time and run.start >= start)) {
          is_as_good(best, chosen, run, week)
        }
      }

      if not choices[start].times.has(time) { break }
      if start > 0 and not choices[start].may_change { continue }

      run = Run { start, end, time }
      if chosen is some(rival)
          and not cost_with(best, run, week).is_less(cost_with(best, rival, week)) {
        continue
      }

      chosen = run
    }
  }

  chosen
}

fn cost_with(best: [Plan], last: Run, week: Week) -> Cost { best[last.start].cost.plus(last, week) }
