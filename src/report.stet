// What `publish` tells the committee about the year that it has written.
import time
import ./conventions { Prayer, Weekday }
import ./editions { Change, Earlier }
import ./marks { Quote }
import ./timetable { Day, Timetable }
import ./wording

pub fn lines(year: Timetable, earlier: Earlier) -> List<Text> {
  changes: List<Change> = match earlier {
    :nothing | :unreadable => []
    :edition(replaced) => editions.changes(replaced.rows, editions.rows(year))
  }

  short_run_lines(year)
    + off_day_lines(year)
    + change_lines(earlier, changes)
    + footnotes(year, earlier, changes)
}

fn short_run_lines(year: Timetable) -> List<Text> {
  year.short_runs.map(((prayer, run)) => "Under a week: {prayer.title} at {run}")
}

fn off_day_lines(year: Timetable) -> List<Text> {
  change_day = year.conventions.change_day else return []
  off_day_changes(year.days, change_day).map(((date, prayer)) => {
    "Not on {wording.weekday_name(change_day)}: {prayer.title} changes on {date}"
  })
}

fn change_lines(earlier: Earlier, changes: [Change]) -> List<Text> {
  if earlier is :unreadable { return ["Couldn't compare with the earlier edition."] }
  changes.map(change => "Changed: {change}")
}

// Explains the marks on the short runs and the changes.
fn footnotes(year: Timetable, earlier: Earlier, changes: [Change]) -> List<Text> {
  new_times = year.short_runs.map(((prayer, run)) => Quote { prayer, time: run.time })
    + changes.flat_map(change => change.now.quotes(change.prayer))
  old_times = changes.flat_map(change => change.was.quotes(change.prayer))

  // A mark that's only on old times is from the old rule, which may since have been dropped.
  var legend = marks.legend(year.conventions)
  if earlier is :edition(replaced) {
    for prayer, note in replaced.legend {
      if not marks.has_fallback(new_times, prayer) { legend[prayer] = note }
    }
  }

  marks.footnotes(legend, new_times + old_times)
}

// Whether one steady time gives way to another on the day numbered `n`, and that's another weekday.
// Dhuhr counts as it's planned, even on a day with Jumu'ah.
spec fn changes_off_day(days: [Day], n: Int, prayer: Prayer, change_day: Weekday) -> Bool {
  column = timetable.steady_column(days, prayer)
  0 < n < days.size
    and days[n].date.weekday() != change_day.number
    and column[n - 1] is some(was)
    and column[n] is some(now)
    and was != now
}

fn off_day_changes(days: [Day], change_day: Weekday) -> List<(time.Date, Prayer)> {
  claim every n, day in days {
    every prayer: Prayer {
      if changes_off_day(days, n, prayer, change_day) { result.has((day.date, prayer)) }
    }
  }

  var found = List<(time.Date, Prayer)>()
  for n in 1..days.size {
    if days[n].date.weekday() == change_day.number { continue }

    for prayer in Prayer.all {
      (was, now) = (days[n - 1].entry(prayer), days[n].entry(prayer))
      if was.rule is :steady(_)
          and now.rule is :steady(_)
          and was.gathering.clock.minutes != now.gathering.clock.minutes {
        found.push((days[n].date, prayer))
      }
    }
  }

  found
}
