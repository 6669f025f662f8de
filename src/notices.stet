// Notices of what's about to change.
import time
import ./conventions { Conventions, Prayer }
import ./jumuah
import ./marks
import ./sentences { Sentence }
import ./timetable { Day, Entry, Timetable }
import ./wording

// What's new on one date.
data Notice { date: time.Date, lines: List<Text> }

// Throughout this file, `earlier` has the year's days before `day`.

// Whether the lines give the prayer's gathering, if it's held that day and a steady time has
// started, moved or stopped since it was last held.
spec fn tells_of_change(lines: [Text], prayer: Prayer, earlier: [Day], day: Day) -> Bool {
  now = day.entries.get(Int(prayer)) else return false
  last_held = earlier.last_where(row => not timetable.is_jumuah(row, prayer))
  before = if last_held is some(row) { row.entries.get(Int(prayer)) } else { none }
  timetable.is_jumuah(day, prayer)
    or timetable.steady_time(before) == timetable.steady_time(now)
    or lines.has(gathering_sentence(prayer, before, now).text)
}

// Whether the two days have as many sittings, at the same times on the clocks.
spec fn sit_alike(one: Day, other: Day) -> Bool {
  one.sittings.size == other.sittings.size and every n, each in one.sittings {
    each.sermon.clock.minutes == other.sittings[n].sermon.clock.minutes
      and each.prayer.clock.minutes == other.sittings[n].prayer.clock.minutes
  }
}

// Whether the lines give the day's sittings, unless it has none or they're the last Friday's.
spec fn tells_of_sittings(lines: [Text], earlier: [Day], day: Day) -> Bool {
  before = earlier.last_where(row => not row.sittings.is_empty())
  day.sittings.is_empty()
    or (before is some(was) and sit_alike(was, day))
    or lines.has(jumuah_sentence(before, day).text)
}

spec fn texts(news: [Sentence]) -> [Text] { news.map(each => each.text) }

fn notice_for(chosen: Conventions, earlier: [Day], day: Day) -> Notice {
  claim result.date == day.date
  claim every prayer: Prayer { tells_of_change(result.lines, prayer, earlier, day) }
  claim tells_of_sittings(result.lines, earlier, day)

  var news = calendar_news(chosen, earlier, day)
  for index, prayer in Prayer.all {
    invariant every done: Prayer {
      if Int(done) < index { tells_of_change(texts(news), done, earlier, day) }
    }

    invariant if Int(Prayer.dhuhr) < index { tells_of_sittings(texts(news), earlier, day) }

    news += prayer_news(chosen, prayer, earlier, day)
  }

  footnotes = marks.footnotes(marks.legend(chosen), news.flat_map(each => each.quotes))
  Notice { date: day.date, lines: news.map(each => each.text) + footnotes }
}

// Clock changes, the year's start, and Ramadan's first fast and its interval to Isha.
fn calendar_news(chosen: Conventions, earlier: [Day], day: Day) -> List<Sentence> {
  var news = wording.clock_changes(chosen, day.date).map(words => Sentence(words))
  if earlier.is_empty() {
    news.push(Sentence("The timetable for {chosen.year} starts."))
  }

  if day.fast is some(fast) and fast.number == 1 { news.push(first_fast_sentence(fast)) }
  if interval_change(chosen, earlier, day) is some((was, now)) {
    news.push(interval_sentence(day.entry(:isha), was, now))
  }

  news
}

fn prayer_news(chosen: Conventions, prayer: Prayer, earlier: [Day], day: Day) -> List<Sentence> {
  claim tells_of_change(texts(result), prayer, earlier, day)
  claim if prayer == :dhuhr { tells_of_sittings(texts(result), earlier, day) }

  var news = List<Sentence>()
  if has_new_source(prayer, earlier, day) { news.push(source_sentence(prayer, day.entry(prayer))) }

  meeting_news = match day.meeting(prayer) {
    :gathering(_) => gathering_news(chosen, prayer, earlier, day)
    :jumuah(_) => jumuah_news(earlier, day)
  }

  if meeting_news is some(sentence) { news.push(sentence) }
  news
}

// A gathering is always announced on the first day of the year that it's held.
fn gathering_news(chosen: Conventions, prayer: Prayer, earlier: [Day], day: Day) -> Sentence? {
  now = day.entry(prayer)
  last_held = earlier.last_where(row => row.meeting(prayer) is :gathering(_))
    else return gathering_sentence(prayer, none, now)
  was = last_held.entry(prayer)
  if is_change(was, now) { return gathering_sentence(prayer, was, now) }
  if fixed_wait_jumps(chosen, prayer, earlier, day) { return gathering_sentence(prayer, none, now) }
  none
}

fn jumuah_news(earlier: [Day], day: Day) -> Sentence? {
  last_friday = earlier.last_where(row => not row.sittings.is_empty())
  if last_friday is some(was)
      and jumuah.clock_times(was.sittings) == jumuah.clock_times(day.sittings) {
    return none
  }

  jumuah_sentence(last_friday, day)
}

// Whether someone who keeps to yesterday's arrangement would be wrong today. A fixed wait moves
// with the sun every day, and that's no news.
fn is_change(before: Entry, now: Entry) -> Bool {
  match (before.rule, now.rule) {
    (:steady(_), :steady(_)) => before.gathering.clock.minutes != now.gathering.clock.minutes
    (:fixed_wait(was), :fixed_wait(fixed)) => was.wait != fixed.wait
    else => true
  }
}

// A fixed wait's gathering jumps when its prayer's beginning does.
fn fixed_wait_jumps(chosen: Conventions, prayer: Prayer, earlier: [Day], day: Day) -> Bool {
  if day.entry(prayer).rule is not :fixed_wait(_) { return false }
  has_new_source(prayer, earlier, day)
    or (prayer == :isha and interval_change(chosen, earlier, day) is not none)
}

// Whether the fallback rule starts or stops giving the prayer's beginning.
fn has_new_source(prayer: Prayer, earlier: [Day], day: Day) -> Bool {
  was_fallback = earlier.last() is some(yesterday) and yesterday.entry(prayer).begins.is_fallback
  day.entry(prayer).begins.is_fallback != was_fallback
}

// Yesterday's and today's minutes from sunset to Isha, if Ramadan makes them differ.
fn interval_change(chosen: Conventions, earlier: [Day], day: Day) -> (Int, Int)? {
  :after_sunset(fixed) = chosen.nightfall else return none
  was = fixed.minutes_on((try earlier.last()).date, chosen.ramadan)
  now = fixed.minutes_on(day.date, chosen.ramadan)
  if was == now { none } else { (was, now) }
}

fn first_fast_sentence(fast: timetable.Fast) -> Sentence {
  Sentence("This is Ramadan's first fast. Suhoor ends at ").time(:fajr, fast.suhoor_ends).words(".")
}

fn interval_sentence(isha: Entry, was: Int, now: Int) -> Sentence {
  Sentence("Isha begins at ")
    .time(:isha, isha.begins)
    .words(" on this day, as nightfall moves from {was} to {wording.minutes(now)} after sunset.")
}

fn source_sentence(prayer: Prayer, now: Entry) -> Sentence {
  source = if now.begins.is_fallback { "by the fallback rule" } else { "by its angle again" }
  Sentence("{prayer.title} begins {source}, at ").time(prayer, now.begins).words(" on this day.")
}

fn gathering_sentence(prayer: Prayer, before: Entry?, now: Entry) -> Sentence {
  var sentence = with_arrangement(Sentence("{prayer.title} gathers "), prayer, now)
  if now.rule is :fixed_wait(_) {
    sentence = sentence.words(", which is at ").time(prayer, now.gathering).words(" on this day")
  }

  was = before else return sentence.words(".")
  with_arrangement(sentence.words(" (it was "), prayer, was).words(").")
}

fn with_arrangement(take start: Sentence, prayer: Prayer, entry: Entry) -> Sentence {
  match entry.rule {
    :steady(_) => start.words("at ").time(prayer, entry.gathering)
    :fixed_wait(fixed) => start.words("{wording.minutes(fixed.wait)} after it begins")
  }
}

fn jumuah_sentence(before: Day?, now: Day) -> Sentence {
  var sentence = Sentence("{jumuah.title}: ").meeting(:dhuhr, :jumuah(now.sittings))
  was = before else return sentence.words(".")
  for n, each in was.sittings {
    sentence = sentence.words(if n == 0 { " (it was at " } else { ", " }).time(:dhuhr, each.sermon)
  }

  sentence.words(").")
}

fn all(year: Timetable) -> List<Notice> {
  // No steady time changes without a notice for that date.
  claim every n, day in year.days {
    every prayer: Prayer {
      tells_of_change([], prayer, year.days[..n], day) or any notice in result {
        notice.date == day.date and tells_of_change(notice.lines, prayer, year.days[..n], day)
      }
    }
  }

  // Nor does a sitting.
  claim every n, day in year.days {
    tells_of_sittings([], year.days[..n], day) or any notice in result {
      notice.date == day.date and tells_of_sittings(notice.lines, year.days[..n], day)
    }
  }

  var notices = List<Notice>()
  for index, day in year.days {
    notice = notice_for(year.conventions, year.days[..index], day)
    if not notice.lines.is_empty() { notices.push(notice) }
  }

  notices
}

fn Notice.body(self) -> Text { @lines.map(line => "  {line}\n").join("") }

// The whole year's notices, each with the date to put it up.
pub fn file(year: Timetable) -> Text {
  chosen = year.conventions
  var text = "{chosen.mosque}\nNotices of changes in {chosen.year}\n"
  for notice in all(year) {
    post_on = notice.date.plus_days(-chosen.notice_days)
      else panic("a timetable's year is far from the calendar's start")
    text += "\nFrom {wording.long_date(notice.date)} (post on {wording.long_date(post_on)})\n"
    text += notice.body()
  }

  text
}

// The notices that should be up on `today`. It's none if the timetable has none of those days,
// since it can't then say that nothing will change.
pub fn upcoming(year: Timetable, today: time.Date) -> Text? {
  chosen = year.conventions
  days = year.days.filter(day => 0 <= time.days_between(today, day.date) <= chosen.notice_days)
  first = (try days.first()).date
  last = (try days.last()).date
  due = all(year).filter(notice => first <= notice.date <= last)

  var text =
    "{chosen.mosque}\nChanges from {wording.long_date(first)} to {wording.long_date(last)}\n"
  for notice in due {
    text += "\nFrom {wording.long_date(notice.date)}\n{notice.body()}"
  }

  if due.is_empty() { text += "\nThere are none.\n" }
  if time.days_between(today, last) < chosen.notice_days {
    text += "\nFor later changes, see the timetable for {chosen.year + 1}.\n"
  }

  text
}
