import json
import time
import server/scenarios { check_all_or_nothing, check_concurrent, run_command }
import ./clocks { Offset }
import ./conventions { Conventions, Prayer }
import ./samples { date, manchester, oslo }
import ./wording

// A real year has too many file operations to try a fault or a pause at each, so this command
// publishes two small files. It takes their contents, and then the folder.
fn publish_edition() -> u8 {
  [edition, parent] = Env.args() else return 2
  files: Map<Text, Text> = Map.of_pairs([("board.json", "{edition}"), ("notices.txt", "{edition}")])
  replace_folder("{parent}", 2027, files) catch _ { return 3 }
  0
}

test "whatever fails, a folder is all old or all new" with scenarios {
  scenarios.run(publish_edition, autostart: false, () => {
    if each(true, false) { expect run_command("old out").exit_code == 0 }
    check_all_or_nothing("new out")
  })
}

test "two people who publish at once don't mix their files" with scenarios {
  scenarios.run(publish_edition, autostart: false, () => {
    if each(true, false) { expect run_command("old out").exit_code == 0 }
    check_concurrent("first out", "second out")
  })
}

// The words of an HTML row's cells.
fn cells_of(row: Str) -> List<Text> {
  row.split('<').list().flat_map(piece => (piece.cut('>').1 else "").words().map(word => "{word}"))
}

// The board's times for a day, in the order of a sheet's columns.
fn board_times(day: json.Node) -> List<json.Node> {
  var times = List<json.Node>()
  if day.at("ramadan_day").opt_int() is not none { times.push(day.at("suhoor_ends")) }
  for prayer in ["fajr", "dhuhr", "asr", "maghrib", "isha"] {
    times.push(day.at("prayers").at(prayer).at("begins"))
    times.push(day.at("prayers").at(prayer).at("gathering"))
    if prayer == "fajr" { times.push(day.at("sunrise")) }
  }

  times
}

// What a sheet should show for one of the board's times, going by its timestamp and its flag.
fn from_timestamp(time_node: json.Node, row_date: time.Date) -> Text {
  at = time_node.at("at").text()
  suffix = match time.days_between(row_date, date(at[..10])) {
    0 => ""
    1 => "+1"
    -1 => "-1"
    else => panic("a time is within a day of its row")
  }

  "{at[11..16]}{suffix}{if time_node.at("is_fallback").bool() { "*" } else { "" }}"
}

// This reads the outputs back as text, and never looks at the timetable that they came from.
test "every output agrees to the minute, with the same marks" {
  behind = Conventions { ..oslo(), utc_offset: Offset { minutes: 0 }, clock_changes: [] }
  files = outputs(timetable.build(each(manchester(), oslo(), behind)))
  posted = files["notices.txt"].split_text("\n\n").list()
  board_file = json.parse(files["board.json"])
  var day_count = 0, quoted_count = 0
  for day in board_file.at("days").items() {
    day_count += 1
    today = date(day.at("date").text())
    expected = board_times(day).map(node => from_timestamp(node, today))
    expect board_times(day).map(node => "{node.at("text").text()}") == expected

    label = "{wording.weekday(today)[..3]} {today.day.zero_pad(2)}"
    text_row = files["{today.year_month()}.txt"].lines()
        .first_where(line => line.starts_with(label))
      else panic("every day has a row")
    html_row = files["{today.year_month()}.html"].lines()
        .first_where(line => line.contains(">{label}<"))
      else panic("every day has a row")
    words = text_row.words().map(word => "{word}")
    expect words.filter(word => word.has(':')) == expected
    expect cells_of(html_row) == words

    notice =
      posted.first_where(each => each.starts_with("From {wording.long_date(today)} ")) else continue
    for line in notice.lines()[1..] {
      (subject, some(rest)) = line.trim().cut(' ') else continue
      prayer = Prayer.from_name(subject.lower_ascii()) else continue
      field = if rest.starts_with("gathers") { "gathering" } else { "begins" }
      quoted = rest.words().first_where(word => word.has(':')) else panic("a change has its time")
      expect quoted.trim_suffix(".")
        == from_timestamp(day.at("prayers").at(prayer.name).at(field), today)
      quoted_count += 1
    }
  }

  expect day_count >= 365
  expect quoted_count
    == posted.sum(notice => notice.count(" gathers ") + notice.count(" begins by "))
}
