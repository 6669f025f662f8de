// What `publish` lists when it replaces an edition: a few cases by hand, and then any revision
// against a slow model. These run the real main on a simulated machine.
import file_details
import json
import server/scenarios { CommandResult, read_file, run_command, write_file }
import ./committees { Committee, FridayChoice, southern }
import ./conventions { Conventions, Prayer }
import ./main { with_tool }
import ./samples { friday_setting, manchester, manchester_file, manchester_file_with, oslo_file }
import ./timetable

test "publishing again lists the gatherings that a corrected Ramadan moves" with scenarios {
  with_tool(() => {
    write_file("oslo.json", oslo_file)
    write_file("sighted.json", oslo_file.replace("01-28", "01-27").replace("02-25", "02-24"))
    usual = """
      Published Fjord Street Mosque's timetable in out/2028
      Under a week: Fajr at 03:15 from 2028-04-13 to 2028-04-18
      Under a week: Fajr at 03:15 from 2028-08-24 to 2028-08-29

      """
    expect run_command("publish oslo.json out") == CommandResult { stdout: usual }

    changes = """
      Changed: Isha from 2028-01-01 to 2028-01-15: 17:30 (it was 17:15)
      Changed: Isha from 2028-01-16 to 2028-01-22: 17:30 (it was 17:45)
      Changed: Isha from 2028-01-23 to 2028-01-26: 18:15 (it was 17:45)
      Changed: Isha from 2028-01-27 to 2028-02-01: 18:15 (it was 18:45)
      Changed: Isha from 2028-02-02 to 2028-02-12: 19:00 (it was 18:45)
      Changed: Isha from 2028-02-13 to 2028-02-18: 19:00 (it was 19:30)

      """
    expect run_command("publish sighted.json out") == CommandResult { stdout: usual + changes }
    expect run_command("publish sighted.json out") == CommandResult { stdout: usual }
  })
}

test "a folder whose board is damaged or gone is replaced, and publish says so" with scenarios {
  (name, contents) =
    each(("board.json", "[]"), ("board.json", "\{\n"), ("board.json", ""), ("notices.txt", "None."))
  with_tool(() => {
    write_file("out/2027/{name}", contents)
    expect run_command("publish mosque.json out") == CommandResult {
      stdout: "Published Northgate Central Mosque's timetable in out/2027\n"
        + "Couldn't compare with the earlier edition.\n",
    }

    expect read_file("out/2027/2027-12.txt") == run_command("month mosque.json 12").stdout
  })
}

test "a folder whose board we aren't allowed to read is replaced, and publish says so"
    with scenarios {
  with_tool(() => {
    first = run_command("publish mosque.json out").stdout
    file_details.chmod("out/2027/board.json", 0)
    expect run_command("publish mosque.json out")
      == CommandResult { stdout: first + "Couldn't compare with the earlier edition.\n" }
  })
}

test "a Friday's change is named for what the new edition holds" with scenarios {
  with_tool(() => {
    sittings = "sermon 12:30, prayer 12:45; sermon 13:15, prayer 13:30"
    write_file("friday.json", manchester_file_with(friday_setting))
    expect run_command("publish mosque.json out").exit_code == 0
    added = run_command("publish friday.json out").stdout
    expect added.lines()[1] == "Changed: Jumu'ah on 2027-01-01: {sittings} (it was 12:45)"
    expect added.count("Changed: ") == 53
    expect run_command("publish mosque.json out").stdout.lines()[1]
      == "Changed: Dhuhr on 2027-01-01: 12:45 (it was {sittings})"
  })
}

test "a mark is explained by the new rule, unless only old times have it" with scenarios {
  with_tool(() => {
    note = "\n* Isha by the committee's fallback rule: 1/7 of the night after sunset.\n"
    expect run_command("publish mosque.json out").exit_code == 0
    write_file("x", manchester_file.replace(`"parts": 6`, `"parts": 7`))
    expect run_command("publish x out").stdout.ends_with(")" + note)

    interval = conventions.AfterSunset { minutes: 80, ramadan_minutes: 80 }
    write_file("x", json.encode(Conventions { ..manchester(), nightfall: :after_sunset(interval) }))
    expect run_command("publish x out").stdout.ends_with(")" + note)
  })
}

const two_sittings = friday_setting.replace(`"ramadan_sittings": 3`, `"ramadan_sittings": 2`)

test "publishing again with fewer sittings in Ramadan lists each of its Fridays" with scenarios {
  with_tool(() => {
    write_file("x", manchester_file_with(friday_setting))
    expect run_command("publish x out").exit_code == 0

    write_file("x", manchester_file_with(two_sittings))
    stdout = """
      Published Northgate Central Mosque's timetable in out/2027
      Changed: Jumu'ah on 2027-02-12: sermon 12:30, prayer 12:45; sermon 13:15, prayer 13:30 (it was sermon 12:30, prayer 12:45; sermon 13:15, prayer 13:30; sermon 14:00, prayer 14:15)
      Changed: Jumu'ah on 2027-02-19: sermon 12:30, prayer 12:45; sermon 13:15, prayer 13:30 (it was sermon 12:30, prayer 12:45; sermon 13:15, prayer 13:30; sermon 14:00, prayer 14:15)
      Changed: Jumu'ah on 2027-02-26: sermon 12:30, prayer 12:45; sermon 13:15, prayer 13:30 (it was sermon 12:30, prayer 12:45; sermon 13:15, prayer 13:30; sermon 14:00, prayer 14:15)
      Changed: Jumu'ah on 2027-03-05: sermon 12:30, prayer 12:45; sermon 13:15, prayer 13:30 (it was sermon 12:30, prayer 12:45; sermon 13:15, prayer 13:30; sermon 14:00, prayer 14:15)

      """
    expect run_command("publish x out") == CommandResult { stdout }
  })
}

test "a fallback rule that has been dropped still explains the old times' marks" with scenarios {
  with_tool(() => {
    usual = conventions.parse(manchester_file_with(two_sittings))
    write_file("x", json.encode(usual))
    expect run_command("publish x out").exit_code == 0

    interval = conventions.AfterSunset { minutes: 90, ramadan_minutes: 90 }
    write_file("x", json.encode(Conventions { ..usual, nightfall: :after_sunset(interval) }))
    stdout = """
      Published Northgate Central Mosque's timetable in out/2027
      Changed: Isha from 2027-01-01 to 2027-01-23: 18:15 (it was 18:30)
      Changed: Isha on 2027-01-24: 18:45 (it was 18:30)
      Changed: Isha from 2027-01-25 to 2027-02-06: 18:45 (it was 19:15)
      Changed: Isha from 2027-02-07 to 2027-02-14: 19:30 (it was 19:15)
      Changed: Isha from 2027-02-15 to 2027-02-25: 19:30 (it was 20:00)
      Changed: Isha from 2027-02-26 to 2027-03-15: 20:15 (it was 20:00)
      Changed: Isha from 2027-03-16 to 2027-03-27: 20:15 (it was 20:30)
      Changed: Isha from 2027-03-28 to 2027-04-07: 22:00 (it was 22:15)
      Changed: Isha from 2027-04-08 to 2027-04-20: 22:00 (it was 22:15*)
      Changed: Isha from 2027-04-21 to 2027-04-28: 22:45 (it was 22:15*)
      Changed: Isha from 2027-04-29 to 2027-05-16: 22:45 (it was 22:45*)
      Changed: Isha from 2027-05-17 to 2027-05-26: 23:30 (it was 22:45*)
      Changed: Isha from 2027-05-27 to 2027-07-23: 23:30 (it was 23:15*)
      Changed: Isha from 2027-07-24 to 2027-08-07: 23:00 (it was 23:15*)
      Changed: Isha from 2027-08-08 to 2027-08-16: 23:00 (it was 22:30*)
      Changed: Isha from 2027-08-17 to 2027-09-03: 22:15 (it was 22:30*)
      Changed: Isha on 2027-09-04: 22:15 (it was 22:30)
      Changed: Isha from 2027-09-05 to 2027-09-20: 21:30 (it was 21:45)
      Changed: Isha from 2027-09-21 to 2027-09-23: 21:30 (it was 21:00)
      Changed: Isha from 2027-09-24 to 2027-10-08: 20:45 (it was 21:00)
      Changed: Isha from 2027-10-09 to 2027-10-12: 20:45 (it was 20:15)
      Changed: Isha from 2027-10-13 to 2027-10-30: 20:00 (it was 20:15)
      Changed: Isha from 2027-11-21 to 2027-12-31: 17:45 (it was 18:30)
      * Isha by the committee's fallback rule: 1/6 of the night after sunset.

      """
    expect run_command("publish x out") == CommandResult { stdout }
  })
}

// The rest is a slow model, which works out what `publish` should list from the sheets alone.

// A gathering on a sheet. For Jumu'ah, `shown` has the sittings in its footnote.
data Cell { date: Text, title: Text, shown: Text }

fn sittings_on(day: Int, lines: [Str]) -> Text {
  for line in lines {
    (dates, some(sittings)) = (line.strip_prefix("Jumu'ah on ") else continue).cut_text(": ")
      else panic("a footnote has its sittings")
    if dates.replace(",", "").words().has("{day}") { return sittings.trim_suffix(".") }
  }

  panic("each Jumu'ah has a footnote")
}

// Each day's five gatherings.
fn cells_on_sheets(year: Int) -> List<List<Cell>> {
  var days = List<List<Cell>>()
  for number in 1..=12 {
    month = "{year}-{number.zero_pad(2)}"
    text = read_file("out/{year}/{month}.txt") else panic("each month has a sheet")
    [_, table, footnotes] = text.split_text("\n\n").list() else panic("a sheet has three parts")
    for n, row in table.lines()[2..] {
      words = row.words().list()
      date = "{month}-{(n + 1).zero_pad(2)}"
      days.push(Prayer.all.map(prayer => {
        shown = words[words.size - [10, 7, 5, 3, 1][Int(prayer)]]
        if shown != "Jumu'ah" { return Cell { date, title: prayer.title, shown } }
        Cell { date, title: shown, shown: sittings_on(n + 1, footnotes.lines()) }
      }))
    }
  }

  days
}

fn differences(before: [List<Cell>], after: [List<Cell>]) -> List<Text> {
  var lines = List<Text>()
  for first, cells in after {
    for column, now in cells {
      was = before[first][column]
      pair = (was.shown, now.shown)
      if was.shown == now.shown or pair_on(before, after, first - 1, column) == pair { continue }

      var last = first
      while pair_on(before, after, last + 1, column) == pair { last += 1 }
      dates = if last == first {
        "on {now.date}"
      } else {
        "from {now.date} to {after[last][0].date}"
      }

      lines.push("Changed: {now.title} {dates}: {now.shown} (it was {was.shown})")
    }
  }

  lines
}

fn pair_on(before: [List<Cell>], after: [List<Cell>], day: Int, column: Int) -> (Text, Text)? {
  ((try before.get(day))[column].shown, after[day][column].shown)
}

// The report has just the sheets' differences, and ends by explaining just the marks that it has.
fn check_publishing_again(first: Conventions, second: Conventions) {
  var editions = List<List<List<Cell>>>(), printed = ""
  for chosen in [first, second] {
    write_file("x", json.encode(chosen))
    outcome = run_command("publish x out")
    if outcome.exit_code == 1 { return }  // Other modules' tests check that it's called for.

    expect outcome.exit_code == 0
    editions.push(cells_on_sheets(chosen.year))
    printed = outcome.stdout
  }

  lines = printed.lines()[1..]
  listed = lines.filter(line => line.starts_with("Under a week: ")).map(line => "{line}")
    + differences(editions[0], editions[1])
  expect lines.first_items(listed.size).join("\n") == listed.join("\n")

  var notes = List<Text>()
  for title in ["Fajr", "Isha"] {
    if listed.any(line => line.contains(title) and line.has('*')) { notes.push("* {title}") }
  }

  for mark in ["+1", "-1"] {
    words = listed.flat_map(line => line.words().list())
    if words.any(word => word.get(2) == ':' and word.contains(mark)) { notes.push("{mark} is") }
  }

  expect lines[listed.size..].map(line => line.words().list()[..2].join(" ")) == notes
}

type Revision =
  | ramadan(committees.DayOfLunarYear)
  | dawn(committees.TwilightChoice)
  | nightfall(committees.NightfallChoice)
  | summer_time(committees.SummerTime)
  | prayer(Prayer, committees.PrayerChoice)

fn revised(take committee: Committee, revision: Revision) -> Committee {
  match revision {
    :ramadan(last) => committee.ramadan_ends = last
    :dawn(choice) => committee.dawn = choice
    :nightfall(choice) => committee.nightfall = choice
    :summer_time(choice) => committee.summer_time = choice
    :prayer(prayer, choice) => committee.prayers[Int(prayer)] = choice
  }

  committee
}

fn conventions_of(committee: Committee, friday: FridayChoice?) -> Conventions {
  if friday is some(choice) { committee.with_friday(choice) } else { committee.conventions() }
}

test "whatever is revised, publishing again lists just what differs on the sheets" (
  committee: Committee,
  revision: Revision,
  old_friday: FridayChoice?,
  new_friday: FridayChoice?,
) with scenarios {
  first = conventions_of(committee, old_friday)
  second = conventions_of(revised(committee, revision), new_friday)
  with_tool(() => check_publishing_again(first, second))
}

test "publishing again lists a southern year's differences, with marks that come and go"
    with scenarios {
  revision = each(Revision.ramadan(32), :nightfall(:after_sunset(90, 120)), :summer_time(:not_kept))
  (usual, other) = (southern().conventions(), revised(southern(), revision).conventions())
  expect timetable.build(other) succeeds
  with_tool(() => {
    check_publishing_again(usual, other)
    check_publishing_again(other, usual)
  })
}
