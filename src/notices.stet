// Notices of what's about to change.
import time
import ./clocks { Time }
import ./conventions { Conventions, Prayer }
import ./jumuah
import ./marks { Quote }
import ./timetable { Day, Entry, Timetable }
import ./wording

// What's new on one date.
data Notice { date: time.Date, lines: List<Text> }

// Whether someone who keeps to yesterday's arrangement would be wrong today. A fixed wait moves
// with the sun every day, and that's no news.
fn is_change(before: Entry, now: Entry) -> Bool {
  match (before.rule, now.rule) {
    (:steady(_), :steady(_)) => before.gathering.clock.minutes != now.gathering.clock.minutes
    (:fixed_wait(was), :fixed_wait(fixed)) => was.wait != fixed.wait
    else => true
  }
}

fn arrangement(entry: Entry) -> Text {
  match entry.rule {
    :steady(_) => "at {entry.gathering}"
    :fixed_wait(fixed) => "{wording.minutes(fixed.wait)} after it begins"
  }
}

fn gathering_line(prayer: Prayer, before: Entry?, now: Entry) -> Text {
  var line = "{prayer.title} gathers {arrangement(now)}"
  if now.rule is :fixed_wait(_) { line += ", which is at {now.gathering} on this day" }
  if before is some(was) { line += " (it was {arrangement(was)})" }
  "{line}."
}

// If Isha follows sunset, Ramadan's interval makes it jump, and a fixed wait's gathering with it.
fn nightfall_line(chosen: Conventions, yesterday: Day, day: Day) -> Text? {
  :after_sunset(fixed) = chosen.nightfall else return none
  was = fixed.minutes_on(yesterday.date, chosen.ramadan)
  now = fixed.minutes_on(day.date, chosen.ramadan)
  if was == now { return none }

  "Isha begins at {day.entry(:isha).begins} on this day, "
    + "as nightfall moves from {was} to {wording.minutes(now)} after sunset."
}

fn jumuah_line(before: Day?, now: Day) -> Text {
  var line = "{jumuah.title}: {jumuah.describe(now.sittings)}"
  if before is some(was) {
    line += " (it was at {was.sittings.map(each => "{each.sermon}").join(", ")})"
  }

  "{line}."
}

// The times that `jumuah_line` gives.
fn jumuah_quotes(before: Day?, now: Day) -> List<Time> {
  var times = now.sittings.flat_map(each => [each.sermon, each.prayer])
  if before is some(was) { times += was.sittings.map(each => each.sermon) }
  times
}

// In the next few, `earlier` has the year's days before `day`.

// Whether the lines give the prayer's gathering, if it's held that day and a steady time has
// started, moved or stopped since it was last held.
spec fn tells_of_change(lines: [Text], prayer: Prayer, earlier: [Day], day: Day) -> Bool {
  now = day.entries.get(Int(prayer)) else return false
  last_held = earlier.last_where(row => not timetable.is_jumuah(row, prayer))
  before = if last_held is some(row) { row.entries.get(Int(prayer)) } else { none }
  timetable.is_jumuah(day, prayer)
    or timetable.steady_time(before) == timetable.steady_time(now)
    or lines.has(gathering_line(prayer, before, now))
}

// Whether the two days have as many sittings, at the same times on the clocks.
spec fn sit_alike(one: Day, other: Day) -> Bool {
  one.sittings.size == other.sittings.size and every n, each in one.sittings {
    each.sermon.clock.minutes == other.sittings[n].sermon.clock.minutes
      and each.prayer.clock.minutes == other.sittings[n].prayer.clock.minutes
  }
}

// Whether the lines give the day's sittings, unless it has none or they're the last Friday's.
spec fn tells_of_sittings(lines: [Text], earlier: [Day], day: Day) -> Bool {
  before = earlier.last_where(row => not row.sittings.is_empty())
  day.sittings.is_empty()
    or (before is some(was) and sit_alike(was, day))
    or lines.has(jumuah_line(before, day))
}

// A gathering is always announced on the first day of the year that it's held.
fn notice_for(chosen: Conventions, earlier: [Day], day: Day) -> Notice {
  claim result.date == day.date
  claim every prayer: Prayer { tells_of_change(result.lines, prayer, earlier, day) }
  claim tells_of_sittings(result.lines, earlier, day)

  yesterday = earlier.last()
  var lines = wording.clock_changes(chosen, day.date), quoted = List<Quote>()
  if yesterday is none { lines.push("The timetable for {chosen.year} starts.") }
  if day.fast is some(fast) and fast.number == 1 {
    lines.push("This is Ramadan's first fast. Suhoor ends at {fast.suhoor_ends}.")
    quoted.push(Quote { prayer: :fajr, time: fast.suhoor_ends })
  }

  nightfall = if yesterday is some(row) { nightfall_line(chosen, row, day) } else { none }
  if nightfall is some(line) {
    lines.push(line)
    quoted.push(Quote { prayer: :isha, time: day.entry(:isha).begins })
  }

  for index, prayer in Prayer.all {
    invariant every done: Prayer {
      if Int(done) < index { tells_of_change(lines, done, earlier, day) }
    }

    invariant if Int(Prayer.dhuhr) < index { tells_of_sittings(lines, earlier, day) }

    now = day.entry(prayer)
    has_new_source =
      now.begins.is_fallback != (yesterday?.entries[Int(prayer)].begins.is_fallback else false)
    if has_new_source {
      source = if now.begins.is_fallback { "by the fallback rule" } else { "by its angle again" }
      lines.push("{prayer.title} begins {source}, at {now.begins} on this day.")
      quoted.push(Quote { prayer, time: now.begins })
    }

    if day.meeting(prayer) is :jumuah(_) {
      last_friday = earlier.last_where(row => not row.sittings.is_empty())
      if last_friday is some(was)
          and jumuah.clock_times(was.sittings) == jumuah.clock_times(day.sittings) {
        continue
      }

      lines.push(jumuah_line(last_friday, day))
      for shown in jumuah_quotes(last_friday, day) { quoted.push(Quote { prayer, time: shown }) }
      continue
    }

    before = earlier.last_where(row => row.meeting(prayer) is :gathering(_))?.entries[Int(prayer)]
    if before is some(was) and not is_change(was, now) {
      // A fixed wait's gathering jumps when its prayer's beginning does.
      gives_beginning = has_new_source or (prayer == :isha and nightfall is not none)
      if gives_beginning and now.rule is :fixed_wait(_) {
        lines.push(gathering_line(prayer, none, now))
        quoted.push(Quote { prayer, time: now.gathering })
      }

      continue
    }

    lines.push(gathering_line(prayer, before, now))
    quoted.push(Quote { prayer, time: now.gathering })
    if before is some(was) and was.rule is :steady(_) {
      quoted.push(Quote { prayer, time: was.gathering })
    }
  }

  Notice { date: day.date, lines: lines + marks.footnotes(marks.legend(chosen), quoted) }
}

fn all(year: Timetable) -> List<Notice> {
  // No steady time changes without a notice for that date.
  claim every n, day in year.days {
    every prayer: Prayer {
      tells_of_change([], prayer, year.days[..n], day) or any notice in result {
        notice.date == day.date and tells_of_change(notice.lines, prayer, year.days[..n], day)
      }
    }
  }

  // Nor does a sitting.
  claim every n, day in year.days {
    tells_of_sittings([], year.days[..n], day) or any notice in result {
      notice.date == day.date and tells_of_sittings(notice.lines, year.days[..n], day)
    }
  }

  var notices = List<Notice>()
  for index, day in year.days {
    notice = notice_for(year.conventions, year.days[..index], day)
    if not notice.lines.is_empty() { notices.push(notice) }
  }

  notices
}

fn Notice.body(self) -> Text { @lines.map(line => "  {line}\n").join("") }

// The whole year's notices, each with the date to put it up.
pub fn file(year: Timetable) -> Text {
  chosen = year.conventions
  var text = "{chosen.mosque}\nNotices of changes in {chosen.year}\n"
  for notice in all(year) {
    post_on = notice.date.plus_days(-chosen.notice_days)
      else panic("a timetable's year is far from the calendar's start")
    text += "\nFrom {wording.long_date(notice.date)} (post on {wording.long_date(post_on)})\n"
    text += notice.body()
  }

  text
}

// The notices that should be up on `today`. It's none if the timetable has none of those days,
// since it can't then say that nothing will change.
pub fn upcoming(year: Timetable, today: time.Date) -> Text? {
  chosen = year.conventions
  days = year.days.filter(day => 0 <= time.days_between(today, day.date) <= chosen.notice_days)
  first = (try days.first()).date
  last = (try days.last()).date
  due = all(year).filter(notice => first <= notice.date <= last)

  var text =
    "{chosen.mosque}\nChanges from {wording.long_date(first)} to {wording.long_date(last)}\n"
  for notice in due {
    text += "\nFrom {wording.long_date(notice.date)}\n{notice.body()}"
  }

  if due.is_empty() { text += "\nThere are none.\n" }
  if time.days_between(today, last) < chosen.notice_days {
    text += "\nFor later changes, see the timetable for {chosen.year + 1}.\n"
  }

  text
}
