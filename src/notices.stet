// Notices of what's about to change.
import time
import ./clocks { Time }
import ./conventions { Conventions, Prayer }
import ./timetable { Day, Entry, Timetable }
import ./wording

// What's new on one date.
data Notice { date: time.Date, lines: List<Text> }

// Whether someone who keeps to yesterday's arrangement would be wrong today. A fixed wait moves
// with the sun every day, and that's no news.
fn is_change(before: Entry, now: Entry) -> Bool {
  match (before.rule, now.rule) {
    (:steady(_), :steady(_)) => before.gathering.clock.minutes != now.gathering.clock.minutes
    (:fixed_wait(was), :fixed_wait(fixed)) => was.wait != fixed.wait
    else => true
  }
}

fn arrangement(entry: Entry) -> Text {
  match entry.rule {
    :steady(_) => "at {entry.gathering}"
    :fixed_wait(fixed) => "{wording.minutes(fixed.wait)} after it begins"
  }
}

fn gathering_line(prayer: Prayer, before: Entry?, now: Entry) -> Text {
  var line = "{prayer.title} gathers {arrangement(now)}"
  if now.rule is :fixed_wait(_) { line += ", which is at {now.gathering} on this day" }
  if before is some(was) { line += " (it was {arrangement(was)})" }
  "{line}."
}

// If Isha follows sunset, Ramadan's interval makes it jump, and a fixed wait's gathering with it.
fn nightfall_line(chosen: Conventions, yesterday: Day, day: Day) -> Text? {
  :after_sunset(fixed) = chosen.nightfall else return none
  was = fixed.minutes_on(yesterday.date, chosen.ramadan)
  now = fixed.minutes_on(day.date, chosen.ramadan)
  if was == now { return none }

  "Isha begins at {day.entry(:isha).begins} on this day, "
    + "as nightfall moves from {was} to {wording.minutes(now)} after sunset."
}

// Whether the lines give the prayer's gathering, if a steady time starts, moves or stops that day.
spec fn tells_of_change(lines: [Text], prayer: Prayer, yesterday: Day?, day: Day) -> Bool {
  now = day.entries.get(Int(prayer)) else return false
  before = if yesterday is some(row) { row.entries.get(Int(prayer)) } else { none }
  timetable.steady_time(before) == timetable.steady_time(now)
    or lines.has(gathering_line(prayer, before, now))
}

// The first day has no day before it, so its notice gives every gathering.
fn notice_for(chosen: Conventions, yesterday: Day?, day: Day) -> Notice {
  claim result.date == day.date
  claim every prayer: Prayer { tells_of_change(result.lines, prayer, yesterday, day) }

  var lines = wording.clock_changes(chosen, day.date), quoted = List<(Prayer, Time)>()
  if yesterday is none { lines.push("The timetable for {chosen.year} starts.") }
  if day.fast is some(fast) and fast.number == 1 {
    lines.push("This is Ramadan's first fast. Suhoor ends at {fast.suhoor_ends}.")
    quoted.push((:fajr, fast.suhoor_ends))
  }

  if yesterday is some(row) and nightfall_line(chosen, row, day) is some(line) {
    lines.push(line)
    quoted.push((:isha, day.entry(:isha).begins))
  }

  for index, prayer in Prayer.all {
    invariant every done: Prayer {
      if Int(done) < index { tells_of_change(lines, done, yesterday, day) }
    }

    now = day.entry(prayer)
    before = yesterday?.entries[Int(prayer)]
    if now.begins.is_fallback != (before?.begins.is_fallback else false) {
      source = if now.begins.is_fallback { "by the fallback rule" } else { "by its angle again" }
      lines.push("{prayer.title} begins {source}, at {now.begins} on this day.")
      quoted.push((prayer, now.begins))
    }

    if before is some(was) and not is_change(was, now) { continue }
    lines.push(gathering_line(prayer, before, now))
    quoted.push((prayer, now.gathering))
    if before is some(was) and was.rule is :steady(_) { quoted.push((prayer, was.gathering)) }
  }

  Notice { date: day.date, lines: lines + wording.mark_notes(chosen, quoted) }
}

fn all(year: Timetable) -> List<Notice> {
  // No steady time changes without a notice for that date.
  claim every n, day in year.days {
    every prayer: Prayer {
      tells_of_change([], prayer, year.days.get(n - 1), day) or any notice in result {
        notice.date == day.date and tells_of_change(notice.lines, prayer, year.days.get(n - 1), day)
      }
    }
  }

  var notices = List<Notice>()
  for index, day in year.days {
    notice = notice_for(year.conventions, year.days.get(index - 1), day)
    if not notice.lines.is_empty() { notices.push(notice) }
  }

  notices
}

fn Notice.body(self) -> Text { @lines.map(line => "  {line}\n").join("") }

// The whole year's notices, each with the date to put it up.
pub fn file(year: Timetable) -> Text {
  chosen = year.conventions
  var text = "{chosen.mosque}\nNotices of changes in {chosen.year}\n"
  for notice in all(year) {
    post_on = notice.date.plus_days(-chosen.notice_days)
      else panic("a timetable's year is far from the calendar's start")
    text += "\nFrom {wording.long_date(notice.date)} (post on {wording.long_date(post_on)})\n"
    text += notice.body()
  }

  text
}

// The notices that should be up on `today`. It's none if the timetable has none of those days,
// since it can't then say that nothing will change.
pub fn upcoming(year: Timetable, today: time.Date) -> Text? {
  chosen = year.conventions
  days = year.days.filter(day => 0 <= time.days_between(today, day.date) <= chosen.notice_days)
  first = (try days.first()).date
  last = (try days.last()).date
  due = all(year).filter(notice => first <= notice.date <= last)

  var text =
    "{chosen.mosque}\nChanges from {wording.long_date(first)} to {wording.long_date(last)}\n"
  for notice in due {
    text += "\nFrom {wording.long_date(notice.date)}\n{notice.body()}"
  }

  if due.is_empty() { text += "\nThere are none.\n" }
  if time.days_between(today, last) < chosen.notice_days {
    text += "\nFor later changes, see the timetable for {chosen.year + 1}.\n"
  }

  text
}
