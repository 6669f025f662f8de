// A month's sheet: its cells and footnotes, and their layout as plain text.
import time
import unicode
import ./conventions { Conventions, Prayer }
import ./jumuah
import ./marks { Quote }
import ./timetable { Day, Timetable }
import ./wording

pub const gathering_column = "Gathers"

// Neighboring columns under one heading.
pub data Group { title: Text, columns: List<Text> }
pub data Row { date: time.Date, cells: List<Text> }

pub data Sheet {
  mosque: Text,
  title: Text,
  groups: List<Group>,
  rows: List<Row>,
  footnotes: List<Text>,
  has_jumuah: Bool,
}

pub fn of_month(year: Timetable, month: time.Month) -> Sheet {
  chosen = year.conventions
  days = year.days.filter(day => day.date.month == month)
  has_ramadan = days.any(day => day.fast is not none)
  Sheet {
    mosque: chosen.mosque,
    title: "Prayer times for {wording.month_name(month)} {chosen.year}",
    groups: groups(has_ramadan),
    rows: days.map(day => row(day, has_ramadan)),
    footnotes: footnotes(chosen, days),
    has_jumuah: chosen.friday is not none,
  }
}

fn groups(has_ramadan: Bool) -> List<Group> {
  var all = List<Group>()
  all.push(Group { title: "", columns: ["Date"] })
  if has_ramadan {
    all.push(Group { title: "Ramadan", columns: ["Day", "Suhoor"] })
  }

  for prayer in Prayer.all {
    all.push(Group { title: prayer.title, columns: ["Begins", gathering_column] })
    if prayer == :fajr { all.push(Group { title: "", columns: ["Sunrise"] }) }
  }

  all
}

fn row(day: Day, has_ramadan: Bool) -> Row {
  var cells: List<Text> = ["{wording.weekday(day.date).first_bytes(3)} {day.date.day.zero_pad(2)}"]
  if day.fast is some(fast) {
    cells.append(["{fast.number}", "{fast.suhoor_ends}"])
  } else if has_ramadan {
    cells.append(["-", "-"])
  }

  for prayer in Prayer.all {
    cells.push("{day.entry(prayer).begins}")
    cells.push(match day.meeting(prayer) {
      :gathering(shown) => "{shown}"
      :jumuah(_) => jumuah.title
    })

    if prayer == :fajr { cells.push("{day.sunrise}") }
  }

  Row { date: day.date, cells }
}

fn footnotes(chosen: Conventions, days: [Day]) -> List<Text> {
  quotes = days.flat_map(day => quotes_in(day))
  var notes = jumuah_notes(days) + marks.footnotes(marks.legend(chosen), quotes)
  if days.any(day => day.fast is not none) {
    notes.push("Suhoor ends at the time shown. Iftar is when Maghrib begins.")
  }

  for day in days {
    for change in wording.clock_changes(chosen, day.date) {
      notes.push("{wording.long_date(day.date)}: {change} The times allow for it.")
    }
  }

  notes + [method(chosen)]
}

// A line for each run of Fridays that have the same sittings.
fn jumuah_notes(days: [Day]) -> List<Text> {
  fridays = days.filter(day => not day.sittings.is_empty())
  fridays.chunks_by(day => jumuah.clock_times(day.sittings)).map(run => {
    dates = run.map(day => "{day.date.day}").join(", ")
    month = wording.month_name(run[0].date.month)
    "{jumuah.title} on {dates} {month}: {jumuah.describe(run[0].sittings)}."
  })
}

// Sunrise and suhoor are counted with Fajr, and Jumu'ah with Dhuhr.
fn quotes_in(day: Day) -> List<Quote> {
  var quotes: List<Quote> = [Quote { prayer: :fajr, time: day.sunrise }]
  if day.fast is some(fast) { quotes.push(Quote { prayer: :fajr, time: fast.suhoor_ends }) }
  for prayer in Prayer.all {
    quotes.push(Quote { prayer, time: day.entry(prayer).begins })
    quotes += day.meeting(prayer).quotes(prayer)
  }

  quotes
}

fn method(chosen: Conventions) -> Text {
  isha = match chosen.nightfall {
    :angle(dusk) => "at {dusk.angle}°"
    :after_sunset(fixed) =>
      "{wording.minutes(fixed.minutes)} after sunset ({fixed.ramadan_minutes} in Ramadan)"
  }

  "Dawn is at {chosen.dawn.angle}°, Asr at a shadow ratio of {chosen.shadow_ratio}, and nightfall {isha}."
}

pub fn Sheet.plain_text(self) -> Text {
  titles = @groups.flat_map(group => [group.title] + List.filled(group.columns.size - 1, Text()))
  columns = @groups.flat_map(group => group.columns)
  grid = [titles, columns] + @rows.map(each => each.cells)
  table = unicode.format_table(grid, List.filled(columns.size, unicode.Align.left))
  "{@mosque}\n{@title}\n\n{table}\n{@footnotes.join("\n")}\n"
}
