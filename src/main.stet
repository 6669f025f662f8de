import cli
import io
import system
import time
import ./conventions
import ./notices
import ./publishing
import ./report
import ./sheet
import ./timetable { Timetable }

// Makes a mosque's prayer timetable for a year, from its committee's conventions.
data Options { command: Command }

type Command =
  // write the sheets, the board file and the notices
  | publish(conventions: cli.File, folder: cli.File)
  | month(conventions: cli.File, month: time.Month)  // print the sheet for a month, from 1 to 12
  | upcoming(conventions: cli.File, Upcoming)        // print the notices that should be up today

data Upcoming {
  on: time.Date?,  // go by this date, such as 2027-03-21, in place of today
}

Upcoming is cli.Cli { on as "--on DATE" }
Options is cli.Cli { command as "COMMAND" }

table ExitCode | number: u8 {
  unworkable   | 1
  bad_input    | 2
  not_written  | 3
}

data Failure { code: ExitCode, message: Text }

fn load(file: cli.File) -> Timetable {
  text = io.read_text(file.path()) catch e { fail Failure { code: :bad_input, message: "{e}" } }
  chosen = conventions.parse(text) catch e {
    fail Failure { code: :bad_input, message: "{file.text()}: {e.message}" }
  }

  timetable.build(chosen) catch e { fail Failure { code: :unworkable, message: "{e}" } }
}

fn print(text: Str) {
  io.with_stdout(add => add(text)) catch e {
    fail Failure { code: :not_written, message: "the output is incomplete: {e}" }
  }
}

fn run(command: Command) {
  match command {
    :publish(file, folder) => publish(load(file), file, folder)
    :month(file, month) => print(sheet.of_month(load(file), month).plain_text())
    :upcoming(file, options) => upcoming(load(file), options.on)
  }
}

fn publish(year: Timetable, file: cli.File, folder: cli.File) {
  number = year.conventions.year
  source = publishing.Source { path: file.path(), name: "{file.text()}" }
  earlier = publishing.publish(year, source, folder.path()) catch e {
    fail Failure { code: :not_written, message: "couldn't publish {number}: {e}" }
  }

  var text = "Published {year.conventions.mosque}'s timetable in {folder.text()}/{number}\n"
  for line in report.lines(year, earlier) { text += "{line}\n" }
  print(text) catch e {
    // The earlier edition is gone, so publishing again wouldn't list its changes.
    io.print_error(text.trim_end())
    fail e
  }
}

fn upcoming(year: Timetable, on: time.Date?) {
  today = on else year.conventions.clocks().date_at(Clock.now())
  text = notices.upcoming(year, today) else fail Failure {
    code: :bad_input,
    message: "this timetable is for {year.conventions.year}, so it has no notices for {today}",
  }

  print(text)
}

fn main() -> u8 {
  options = cli.read<Options>("timetable") catch e { return cli.report(e) }
  run(options.command) catch e {
    return io.report(e.code.number, "timetable: {system.unquoted_line(e.message)}")
  }

  0
}
