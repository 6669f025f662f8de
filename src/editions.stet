// What differs between two editions of a year's timetable.
import time
import ./conventions { Prayer }
import ./jumuah
import ./marks { Legend }
import ./meetings { Meeting }
import ./timetable { Timetable }
import ./wording

pub data Row { date: time.Date, meetings: List<Meeting> } where meetings.size == Prayer.all.size

pub data Edition {
  rows: List<Row>,  // One for each day of the year.
  legend: Legend,   // It has each prayer that has a marked time.
}

// What a year's folder held before it was replaced.
pub type Earlier = nothing | unreadable | edition(Edition)

pub fn rows(year: Timetable) -> List<Row> {
  year.days.map(day => Row { date: day.date, meetings: Prayer.all.map(each => day.meeting(each)) })
}

// The dates are consecutive.
pub data Change { prayer: Prayer, dates: List<time.Date>, was: Meeting, now: Meeting }

fn Change.is_between(self, was: Meeting, now: Meeting) -> Bool {
  @was.text() == was.text() and @now.text() == now.text()
}

// Whether the prayer's times are the same in both rows, or else a change gives both for that date.
spec fn tells_of(changes: [Change], prayer: Prayer, before: Row, after: Row) -> Bool {
  (was, now) = (before.meetings[Int(prayer)], after.meetings[Int(prayer)])
  was.text() == now.text() or any change in changes {
    change.prayer == prayer and change.dates.has(after.date) and change.is_between(was, now)
  }
}

// They're in order of first date, and then of prayer.
pub fn changes(before: [Row], after: [Row]) -> List<Change> {
  require before.size == after.size
  claim every prayer: Prayer {
    every n, row in after { tells_of(result, prayer, before[n], row) }
  }

  Prayer.all.flat_map(prayer => changes_to(prayer, before, after)).sorted_by(each => each.dates[0])
}

fn changes_to(prayer: Prayer, before: [Row], after: [Row]) -> List<Change> {
  require before.size == after.size
  claim every n, row in after { tells_of(result, prayer, before[n], row) }

  var found = List<Change>()
  for n, row in after {
    invariant every change in found { change.prayer == prayer }
    invariant every done in 0..n { tells_of(found, prayer, before[done], after[done]) }

    (was, now) = (before[n].meetings[Int(prayer)], row.meetings[Int(prayer)])
    if was.text() == now.text() { continue }

    if found.last() is some(latest)
        and latest.dates.last() == after[n - 1].date
        and latest.is_between(was, now) {
      found[found.size - 1].dates.push(row.date)
    } else {
      found.push(Change { prayer, dates: [row.date], was, now })
    }
  }

  found
}

// Such as "Isha from 2028-01-27 to 2028-02-01: 18:15 (it was 18:45)".
pub Change is Shown {
  fn text(self) -> Text {
    title = if @now is :jumuah(_) { jumuah.title } else { @prayer.title }
    dates = wording.span(@dates[0], @dates[@dates.size - 1])
    "{title} {dates}: {@now.text()} (it was {@was.text()})"
  }
}
