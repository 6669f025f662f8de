import ./samples { manchester, oslo }

fn lines_of(chosen: Conventions, month: time.Month) -> List<Text> {
  of_month(timetable.build(chosen), month).plain_text().lines().map(line => "{line}")
}

test "a month with Ramadan has its columns, and says when the clocks change" {
  lines = lines_of(manchester(), 3)
  expect lines[..5].join("\n") == """
    Northgate Central Mosque
    Prayer times for March 2027

            Ramadan          Fajr                      Dhuhr            Asr              Maghrib           Isha
    Date    Day      Suhoor  Begins  Gathers  Sunrise  Begins  Gathers  Begins  Gathers  Begins   Gathers  Begins  Gathers
    """
  expect lines[13].starts_with("Tue 09  30       04:37   04:43   04:58    06:38    12:25   12:45")
  expect lines[14].starts_with("Wed 10  -        -       04:40   05:00    06:36    12:25   12:45")
  expect lines[37..].join("\n") == """
    Suhoor ends at the time shown. Iftar is when Maghrib begins.
    Sunday 28 March 2027: At 01:00 the clocks go forward 60 minutes. The times allow for it.
    Dawn is at 18°, Asr at a shadow ratio of 2, and nightfall at 15°.
    """
}

test "a sheet explains just the marks that it has" {
  notes = lines_of(manchester(), 6).filter(line => line.starts_with("*"))
  expect notes.size == 2
  expect notes[1] == "* Isha by the committee's fallback rule: 1/6 of the night after sunset."
  expect not lines_of(manchester(), 1).any(line => line.contains("*") or line.contains("Ramadan"))
}

test "a time past midnight stays in its own day's row" {
  lines = lines_of(oslo(), 6)
  expect lines.any(line => line.starts_with("Wed 21") and line.contains(" 00:04+1 "))
  expect lines.has("+1 is after midnight, on the next date.")
  expect not lines_of(oslo(), 3).any(line => line.contains("+1"))
}

test "so does a dawn before midnight" {
  behind = Conventions { ..oslo(), utc_offset: clocks.Offset { minutes: 0 }, clock_changes: [] }
  lines = lines_of(behind, 6)
  expect lines[5].contains("-1* ")
  expect lines.has("-1 is before midnight, on the date before.")
}

test "a leap day has a row" { expect of_month(timetable.build(oslo()), 2).rows.size == 29 }
