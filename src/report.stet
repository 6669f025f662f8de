// What `publish` tells the committee about the year that it has written.
import ./clocks { Time }
import ./conventions { Prayer }
import ./editions { Earlier, Meeting }
import ./timetable { Timetable }
import ./wording

pub fn lines(year: Timetable, earlier: Earlier) -> List<Text> {
  var listed = year.short_runs.map(((prayer, run)) => "Under a week: {prayer.title} at {run}")
  var quoted = year.short_runs.map(((prayer, run)) => (prayer, run.time))
  var fallback_notes = wording.fallback_notes(year.conventions)
  match earlier {
    :nothing => {}
    :unreadable => listed.push("Couldn't compare with the earlier edition.")
    :edition(replaced) => {
      changes = editions.changes(replaced.rows, editions.rows(year))
      listed += changes.map(change => "Changed: {change}")
      quoted += changes.flat_map(change => quotes(change.prayer, change.now))

      // A mark that's only on old times is from the old rule, which may since have been dropped.
      for prayer, note in replaced.fallback_notes {
        if not wording.has_mark(quoted, prayer) { fallback_notes[prayer] = note }
      }

      quoted += changes.flat_map(change => quotes(change.prayer, change.was))
    }
  }

  listed + wording.explain_marks(fallback_notes, quoted)
}

fn quotes(prayer: Prayer, meeting: Meeting) -> List<(Prayer, Time)> {
  match meeting {
    :gathering(shown) => [(prayer, shown)]
    :jumuah(sittings) => sittings.flat_map(each => [(prayer, each.sermon), (prayer, each.prayer)])
  }
}
