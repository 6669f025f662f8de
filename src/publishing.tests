import json
import time
import server/scenarios { check_all_or_nothing, check_concurrent, run_command }
import ./clocks { Offset }
import ./committees { Committee, FridayChoice, southern_fridays, southern_years }
import ./conventions { Conventions, Prayer }
import ./noticeboard { notice_on }
import ./periods { NoTime }
import ./samples {
  bare_oslo, date, friday_lahore, friday_manchester, manchester, midnight_fridays, oslo,
  sunday_manchester, unmoved_fridays,
}
import ./wording

// A real year has too many file operations to try a fault or a pause at each, so this command
// publishes two small files. It takes their contents, and then the folder.
fn publish_edition() -> u8 {
  [edition, parent] = Env.args() else return 2
  files: Map<Text, Text> = Map.of_pairs([("board.json", "{edition}"), ("notices.txt", "{edition}")])
  source = Source { path: "mosque.json", name: "mosque.json" }
  earlier = replace_folder("{parent}", 2027, files, source) catch _ { return 3 }
  if earlier is :nothing { Console.print("This is the first edition.") }
  0
}

test "whatever fails, a folder is all old or all new" with scenarios {
  scenarios.run(publish_edition, autostart: false, () => {
    if each(true, false) { expect run_command("old out").exit_code == 0 }
    check_all_or_nothing("new out")
  })
}

test "two people who publish at once don't mix their files, and only one is first" with scenarios {
  scenarios.run(publish_edition, autostart: false, () => {
    if each(true, false) { expect run_command("old out").exit_code == 0 }
    check_concurrent("first out", "second out")
  })
}

fn unescaped(html: Str) -> Text { html.replace("&#39;", "'") }

// The words of an HTML row's cells.
fn cells_of(row: Str) -> List<Text> {
  row.split('<').list().flat_map(piece => (piece.cut('>').1 else "").words().map(word => "{word}"))
}

// The board's times for a day, in the order of a sheet's columns.
fn board_times(day: json.Node) -> List<json.Node> {
  var times = List<json.Node>()
  if day.at("ramadan_day").opt_int() is not none { times.push(day.at("suhoor_ends")) }
  for prayer in ["fajr", "dhuhr", "asr", "maghrib", "isha"] {
    times.push(day.at("prayers").at(prayer).at("begins"))
    times.push(day.at("prayers").at(prayer).at("gathering"))
    if prayer == "fajr" { times.push(day.at("sunrise")) }
  }

  times
}

// What a sheet should show for one of the board's times, going by its timestamp and its flag.
fn from_timestamp(time_node: json.Node, row_date: time.Date) -> Text {
  at = time_node.at("at").text()
  suffix = match time.days_between(row_date, date(at[..10])) {
    0 => ""
    1 => "+1"
    -1 => "-1"
    else => panic("a time is within a day of its row")
  }

  "{at[11..16]}{suffix}{if time_node.at("is_fallback").bool() { "*" } else { "" }}"
}

fn is_given(time_node: json.Node) -> Bool { time_node.as_object() is not none }
fn has_jumuah(day: json.Node) -> Bool { day.at("jumuah").as_list() is not none }

// This reads the outputs back as text, and never looks at the timetable that they came from.
fn check_agreement(files: Map<Text, Text>) {
  posted = files["notices.txt"].split_text("\n\n").list()
  board_file = json.parse(files["board.json"])
  days = board_file.at("days").items().list()
  var quoted_count = 0
  for index, day in days {
    today = date(day.at("date").text())
    month = today.year_month()
    check_rows(day, files["{month}.txt"], unescaped(files["{month}.html"]))

    notice = notice_on(posted, today)
    if notice.is_empty() { continue }

    quoted_count += check_quotes(notice, days[..index], day)
  }

  check_jumuah_footnotes(files, days)
  quoted_count += check_jumuah_notices(posted, days)

  expect days.size >= 365
  expect quoted_count == posted.sum(notice => {
    notice.count(" gathers ")
      + notice.count(" begins by ")
      + notice.count(" begins at ")
      + notice.count("(it was at ")
      + notice.count("Suhoor")
  })
}

// Checks a day's row in both of its month's sheets against the board.
fn check_rows(day: json.Node, text: Str, html: Str) {
  today = date(day.at("date").text())
  var expected = List<Text>()
  for node in board_times(day) {
    if is_given(node) { expect node.at("text").text() == from_timestamp(node, today) }
    expected.push(if is_given(node) { from_timestamp(node, today) } else { "Jumu'ah" })
  }

  expect expected.count(cell => cell == "Jumu'ah") == Int(has_jumuah(day))

  label = "{wording.weekday(today)[..3]} {today.day.zero_pad(2)}"
  text_row =
    text.lines().first_where(line => line.starts_with(label)) else panic("every day has a row")
  html_row =
    html.lines().first_where(line => line.contains(">{label}<")) else panic("every day has a row")
  words = text_row.words().map(word => "{word}")
  expect cells_of(html_row) == words

  fast: List<Text> = if day.at("ramadan_day").opt_int() is some(number) {
    expect text.contains("Suhoor  ")
    ["{number}"]
  } else if text.contains("Suhoor  ") {
    ["-", "-"]
  } else {
    []
  }

  expect words[2..] == fast + expected
  for prayer in Prayer.all {
    if day.at("prayers").at(prayer.name).at("begins").at("is_fallback").bool() {
      expect text.contains(mark_note(prayer)) and html.contains("<p>* {prayer.title} by the")
    }
  }
}

// The board's sermons or its prayers on a Friday, going by their timestamps.
fn board_sittings(friday: json.Node, field: Str) -> List<Text> {
  friday.at("jumuah").items().list().map(sitting => {
    shown = from_timestamp(sitting.at(field), date(friday.at("date").text()))
    expect sitting.at(field).at("text").text() == shown
    shown
  })
}

fn sittings_phrase(friday: json.Node) -> Text {
  (sermons, prayers) = (board_sittings(friday, "sermon"), board_sittings(friday, "prayer"))
  List.filled_by(sermons.size, n => "sermon {sermons[n]}, prayer {prayers[n]}").join("; ")
}

// Both of a month's sheets list each of its Fridays once, in order, with the board's sittings.
fn check_jumuah_footnotes(files: Map<Text, Text>, days: [json.Node]) {
  for month in days.chunks_by(day => date(day.at("date").text()).month) {
    first = date(month[0].at("date").text())
    html = unescaped(files["{first.year_month()}.html"])
    var listed = List<(Text, Text)>()
    for line in files["{first.year_month()}.txt"].lines() {
      rest = line.strip_prefix("Jumu'ah on ") else continue
      (numbers, some(phrase)) = rest.cut_text(" {wording.month_name(first.month)}: ")
        else panic("a footnote names its month")
      expect html.contains("<p>{line}</p>") and listed.last()?.1 != phrase
      for number in numbers.split_text(", ") { listed.push((number, phrase)) }
    }

    expect listed == month.filter(day => has_jumuah(day)).map(friday => {
      ("{date(friday.at("date").text()).day}", "{sittings_phrase(friday)}.")
    })
  }
}

// Just the Fridays whose sittings are new on the board have a line, which has the board's times.
// Returns how many of the lines quote the Friday before.
fn check_jumuah_notices(posted: [Str], days: [json.Node]) -> Int {
  fridays = days.filter(day => has_jumuah(day))
  var count = 0, quoted_count = 0
  for week, friday in fridays {
    var line = "Jumu'ah: {sittings_phrase(friday)}"
    if fridays.get(week - 1) is some(last) {
      if sittings_phrase(last) == sittings_phrase(friday) { continue }
      line += " (it was at {board_sittings(last, "sermon").join(", ")})"
      quoted_count += 1
    }

    expect notice_on(posted, date(friday.at("date").text())).lines().has("  {line}.")
    count += 1
  }

  expect posted.sum(notice => notice.count("Jumu'ah")) == count
  quoted_count
}

fn mark_note(prayer: Prayer) -> Text { "* {prayer.title} by the committee's fallback rule: " }

// Checks each time in a day's notice against the board, and returns how many there were.
fn check_quotes(notice: Str, days_before: [json.Node], day: json.Node) -> Int {
  var count = 0
  if notice.cut_text("Suhoor ends at ").1 is some(rest) {
    check_quote(notice, rest, :fajr, day, day.at("suhoor_ends"))
    count += 1
  }

  for line in notice.lines()[1..] {
    (subject, some(rest)) = line.trim().cut(' ') else continue
    prayer = Prayer.from_name(subject.lower_ascii()) else continue
    field = if rest.starts_with("gathers") { "gathering" } else { "begins" }
    check_quote(notice, rest, prayer, day, day.at("prayers").at(prayer.name).at(field))
    count += 1

    earlier = rest.cut_text("(it was at ").1 else continue
    is_after_jumuah = prayer == :dhuhr and has_jumuah(days_before[days_before.size - 1])
    before = days_before[days_before.size - if is_after_jumuah { 2 } else { 1 }]
    check_quote(notice, earlier, prayer, before, before.at("prayers").at(prayer.name).at(field))
    count += 1
  }

  count
}

// The first time in `phrase` has to be the board's, and the notice has to explain its mark.
fn check_quote(notice: Str, phrase: Str, prayer: Prayer, day: json.Node, on_board: json.Node) {
  quoted = phrase.words().first_where(word => word.has(':')) else panic("a change has its time")
  expect quoted.trim_chars(ascii_set(").")) == from_timestamp(on_board, date(day.at("date").text()))
  expect not quoted.has('*') or notice.contains(mark_note(prayer))
}

test "every output agrees to the minute, with the same marks" {
  behind = Conventions { ..oslo(), utc_offset: Offset { minutes: 0 }, clock_changes: [] }
  chosen = each(southern_years() + [manchester(), oslo(), bare_oslo(), behind])
  check_agreement(outputs(timetable.build(chosen)))
}

test "any committee's outputs agree to the minute, with the same marks" (committee: Committee) {
  // timetable.tests checks that each refusal is called for.
  year = timetable.build(committee.conventions()) catch NoTime(_) { return }
  check_agreement(outputs(year))
}

test "every output agrees on every sitting" {
  chosen = each(southern_fridays() + [friday_manchester(), unmoved_fridays(), midnight_fridays()])
  check_agreement(outputs(timetable.build(chosen)))
}

test "any committee's outputs agree on every sitting" (committee: Committee, friday: FridayChoice) {
  // jumuah.tests checks that each refusal is called for.
  year = timetable.build(committee.with_friday(friday)) catch NoTime(_) { return }
  check_agreement(outputs(year))
}

test "the outputs agree when times change on one weekday" {
  chosen = each(sunday_manchester(), friday_lahore(:friday), friday_lahore(:saturday))
  check_agreement(outputs(timetable.build(chosen)))
}

test "the outputs agree when some times can't wait for the day for changes" {
  chosen = Conventions { ..each(friday_manchester(), oslo()), change_day: :friday }
  check_agreement(outputs(timetable.build(chosen)))
}
