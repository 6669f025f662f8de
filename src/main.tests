// These tests run the real main on a simulated machine.
import json
import server/scenarios {
  CommandResult, check_all_or_nothing, read_file, run_command, start_command, write_file,
}
import ./conventions { Conventions }
import ./samples {
  fasts, friday_setting, manchester, manchester_file, manchester_file_with, manchester_in,
  oslo_file, with_change_day,
}

pub fn with_tool(scene: fn()) {
  scenarios.run(main, autostart: false, files: [("mosque.json", manchester_file.bytes)], scene)
}

test "month prints a sheet" with scenarios {
  with_tool(() => {
    printed = run_command("month mosque.json 2")
    expect printed.exit_code == 0 and printed.stderr == ""
    expect printed.stdout.starts_with("Northgate Central Mosque\nPrayer times for February 2027\n")
    expect run_command("month mosque.json 13").exit_code == 2
    expect run_command("--help").stdout.contains("usage")
  })
}

test "upcoming goes by today's date, or by the one that it's given" with scenarios {
  with_tool(() => {
    // A simulated machine starts on 1 March 2027.
    expect run_command("upcoming mosque.json")
      == run_command("upcoming mosque.json --on 2027-03-01")
    expect run_command("upcoming mosque.json --on 2027-03-21").stdout.contains("clocks go forward")
    expect run_command("upcoming mosque.json --on 2028-01-01") == CommandResult {
      exit_code: 2,
      stderr: "timetable: this timetable is for 2027, so it has no notices for 2028-01-01\n",
    }
  })
}

test "a file that's missing or wrong exits with 2" with scenarios {
  with_tool(() => {
    expect run_command("month x 1")
      == CommandResult { exit_code: 2, stderr: "timetable: \"x\": no such file or folder\n" }

    write_file("x", manchester_file.replace(`"shadow_ratio": 2`, `"shadow_ratio": 0`))
    expect run_command("month x 1") == CommandResult {
      exit_code: 2,
      stderr: "timetable: x: line 16: \"shadow_ratio\": must be more than 0\n",
    }
  })
}

test "Toronto exits with 2 if its longitude has lost its minus sign" with scenarios {
  var toronto = Conventions { ..manchester(), clock_changes: [] }
  toronto.place.latitude = 43.65
  toronto.place.longitude = -79.38
  toronto.utc_offset.minutes = -5 * 60
  with_tool(() => {
    write_file("x", json.encode(toronto))
    expect run_command("month x 1").exit_code == 0

    write_file("x", json.encode(toronto).replace("-79.38", "79.38"))
    for command in ["month x 1", "upcoming x", "publish x out"] {
      refused = run_command(command)
      expect refused.exit_code == 2 and refused.stdout == ""
      expect refused.stderr.contains("longitude") and refused.stderr.contains("utc_offset")
    }

    expect read_file("out/2027/board.json") is none
  })
}

test "conventions that can't be met in June exit with 1, even for January's sheet" with scenarios {
  with_tool(() => {
    write_file("x", manchester_file.replace(`"margin": 25`, `"margin": 100`))
    refused = run_command("month x 1")
    expect refused.exit_code == 1 and refused.stdout == ""
    expect refused.stderr.starts_with("timetable: Fajr on 2027-")
  })
}

test "a summer with no dawn and no fallback exits with 1, and names its date" with scenarios {
  var chosen = manchester()
  chosen.dawn.fallback = none
  check_refused(
    chosen,
    "dawn on 2027-05-14: twilight never ends, and the file gives no fallback for it",
  )
}

test "a Friday with no room exits with 1, and a mistake in its setting with 2" with scenarios {
  (before, after, exit_code, named) = each(
    (`"sermon": 15`, `"sermon": 22`, 1, "Jumu'ah on 2027-12-03"),
    (`"spacing": 45`, `"spacing": 40`, 2, "spacing"),
    (`"notice_days": 7`, `"notice_days": 6`, 2, "notice_days"),
  )
  with_tool(() => {
    write_file("x", manchester_file_with(friday_setting).replace(before, after))
    for command in ["publish x out", "month x 1"] {
      refused = run_command(command)
      expect refused.exit_code == exit_code and refused.stdout == ""
      expect refused.stderr.contains(named)
    }

    expect read_file("out/2027/board.json") is none
  })
}

test "a change_day that's no weekday exits with 2" with scenarios {
  value = each(`"fri"`, "5")
  with_tool(() => {
    write_file("x", with_change_day(manchester_file, value))
    for command in ["publish x out", "month x 1"] {
      refused = run_command(command)
      expect refused.exit_code == 2 and refused.stdout == ""
      expect refused.stderr.contains("change_day")
    }

    expect read_file("out/2027/board.json") is none
  })
}

test "Manchester publishes with Friday for its changes, and lists the others" with scenarios {
  with_tool(() => {
    write_file("x", with_change_day(manchester_file, `"friday"`))
    stdout = """
      Published Northgate Central Mosque's timetable in out/2027
      Not on Friday: Fajr changes on 2027-03-28
      Not on Friday: Dhuhr changes on 2027-03-28
      Not on Friday: Asr changes on 2027-03-28
      Not on Friday: Isha changes on 2027-03-28
      Not on Friday: Fajr changes on 2027-10-31
      Not on Friday: Dhuhr changes on 2027-10-31
      Not on Friday: Asr changes on 2027-10-31
      Not on Friday: Isha changes on 2027-10-31

      """
    expect run_command("publish x out") == CommandResult { stdout }
  })
}

test "Oslo publishes whichever day it chooses" with scenarios {
  change_day = each(conventions.Weekday.all)
  with_tool(() => {
    write_file("x", with_change_day(oslo_file, "\"{change_day.name}\""))
    outcome = run_command("publish x out")
    expect outcome.stderr == "" and outcome.exit_code == 0
  })
}

fn check_refused(chosen: Conventions, message: Str) {
  with_tool(() => {
    write_file("x", json.encode(chosen))
    for command in ["publish x out", "month x 1", "upcoming x --on {chosen.year}-06-01"] {
      expect run_command(command)
        == CommandResult { exit_code: 1, stderr: "timetable: {message}\n" }
    }

    expect read_file("out/{chosen.year}/board.json") is none
  })
}

test "other waits are advised if the widest would work only without change_day" with scenarios {
  mondays = Conventions {
    ..manchester_in(2058, asr_max_wait: 35),
    change_day: :monday,
    allow_short_runs: [:fajr, :dhuhr, :maghrib, :isha],
  }

  (chosen, run) = each(
    (manchester_in(2026, asr_max_wait: 35), "15:15 from 2026-10-25 to 2026-10-29"),
    (mondays, "17:00 from 2058-03-27 to 2058-03-30"),
  )
  check_refused(
    chosen,
    "Asr can't keep every time for a week. At best it has {run}. "
      + `Try other waits, with or without change_day, or add "asr" to allow_short_runs`,
  )
}

test "slightly wider waits can publish a year that the widest can't" with scenarios {
  var widest = manchester_in(2026, asr_max_wait: 1440)
  if edit widest.asr.gathering is :steady(rule) { rule.min_wait = 1 }
  with_tool(() => {
    write_file("x", json.encode(widest))
    expect run_command("publish x out").exit_code == 1

    var stdout = "Published Northgate Central Mosque's timetable in out/2026\n"
    for date in ["2026-03-29", "2026-10-25"] {
      for title in ["Fajr", "Dhuhr", "Asr", "Isha"] {
        stdout += "Not on Friday: {title} changes on {date}\n"
      }
    }

    write_file("x", json.encode(manchester_in(2026, asr_max_wait: 45)))
    expect run_command("publish x out") == CommandResult { stdout }
  })
}

test "wider waits are advised if the widest would work with change_day" with scenarios {
  check_refused(
    manchester_in(2027, asr_max_wait: 25),
    "Asr can't keep every time for a week. At best it has 15:30 from 2027-02-04 to 2027-02-07, "
      + `17:45 from 2027-03-28 to 2027-03-29. Widen its waits, or add "asr" to allow_short_runs`,
  )
}

test "no waits are advised for a year's first five days, with or without change_day"
    with scenarios {
  var chosen = Conventions { ..manchester(), year: 2030, change_day: each(none, :friday) }
  chosen.clock_changes[0].date = samples.date("2030-03-31")
  chosen.clock_changes[1].date = samples.date("2030-10-27")
  chosen.ramadan.dates = [fasts("2030-01-06", "2030-02-04"), fasts("2030-12-26", "2031-01-24")]
  check_refused(
    chosen,
    "Fajr can't keep every time for a week. At best it has 06:45 from 2030-01-01 to 2030-01-05. "
      + `Wider waits wouldn't prevent that. To accept it, add "fajr" to allow_short_runs`,
  )
}

test "a reader that goes away ends the tool with 141" with scenarios {
  with_tool(() => {
    process = start_command("month mosque.json 1")
    process.close_output()
    expect process.wait_for_exit(1m) == 141
  })
}

test "publish writes a year's folder, and leaves other years alone" with scenarios {
  with_tool(() => {
    expect run_command("publish mosque.json site/times") == CommandResult {
      stdout: "Published Northgate Central Mosque's timetable in site/times/2027\n",
    }

    write_file("oslo.json", oslo_file)
    expect run_command("publish oslo.json site/times").stdout.contains("\nUnder a week: Fajr at ")
    expect read_file("site/times/2027/2027-12.txt") == run_command("month mosque.json 12").stdout
    expect read_file("site/times/2028/board.json") is not none
  })
}

test "conventions that can't be met leave what's published as it was" with scenarios {
  with_tool(() => {
    expect run_command("publish mosque.json out").exit_code == 0
    before = read_file("out/2027/board.json")
    write_file("x", manchester_file.replace(`"max_wait": 50`, `"max_wait": 24`))
    refused = run_command("publish x out")
    expect refused.exit_code == 1
      and refused.stderr.contains("Asr can't keep every time for a week")
    expect read_file("out/2027/board.json") == before
  })
}

test "messages mark a time that comes from the fallback rule, as the sheets do" with scenarios {
  with_tool(() => {
    narrow = manchester_file.replace(
      `"min_wait": 20, "max_wait": 75, "round_to": 15 },`,
      `"min_wait": 20, "max_wait": 24, "round_to": 5 },`,
    )
    write_file("x", narrow)
    expect run_command("month x 5").stderr.contains(" 03:10* from 2027-05-06 to 2027-05-11")

    write_file("x", narrow.replace(`"allow_short_runs": []`, `"allow_short_runs": ["fajr"]`))
    expect run_command("month x 5").stdout.contains("\nThu 06  02:50*  03:10* ")
    report = run_command("publish x out").stdout
    expect report.contains("\nUnder a week: Fajr at 03:10* from 2027-05-06 to 2027-05-11\n")
    expect report.contains("\n* Fajr by the committee's fallback rule: ")

    write_file("x", manchester_file.replace("3,\n    \"margin\": 30", "3, \"margin\": 70"))
    expect run_command("month x 5").stderr.contains("its period, from 21:13 to 22:27*, has no room")
  })
}

test "publish never removes someone else's file" with scenarios {
  with_tool(() => {
    expect run_command("publish mosque.json out").exit_code == 0
    write_file("out/2027/minutes.txt", "agreed")
    refused = run_command("publish mosque.json out")
    expect refused.exit_code == 3 and refused.stderr.contains("minutes.txt")
    expect read_file("out/2027/minutes.txt") == "agreed"
  })
}

test "publish adds nothing to a folder that has only someone else's file" with scenarios {
  with_tool(() => {
    write_file("out/2027/rota.txt", "Cleaning rota\n")
    expect run_command("publish mosque.json out") == CommandResult {
      exit_code: 3,
      stderr: "timetable: couldn't publish 2027: its folder would be replaced, "
        + "and rota.txt there isn't part of a timetable. Move that first\n",
    }

    expect io.list_names("out/2027") == ["rota.txt"]
    expect read_file("out/2027/rota.txt") == "Cleaning rota\n"
  })
}

test "publish doesn't overwrite conventions that are saved as its board" with scenarios {
  with_tool(() => {
    write_file("out/2027/board.json", manchester_file)
    expect run_command("publish out/2027/board.json out") == CommandResult {
      exit_code: 3,
      stderr: "timetable: couldn't publish 2027: its folder would be replaced, "
        + "and it holds the conventions, out/2027/board.json. Move them first\n",
    }

    expect read_file("out/2027/board.json") == manchester_file
  })
}

test "whatever fails, the outputs are all old or all new" with scenarios {
  set_time_limit(120s)
  with_tool(() => {
    write_file("revised.json", manchester_file.replace(`"shadow_ratio": 2`, `"shadow_ratio": 1`))
    expect run_command("publish mosque.json out").exit_code == 0
    check_all_or_nothing("publish revised.json out")
  })
}
