// Saves a year's outputs together, so that a new board never sits beside old sheets.
import file_trees
import io
import system
import ./board
import ./conventions { Year }
import ./editions { Earlier }
import ./notices
import ./page
import ./sheet
import ./timetable { Timetable }

// The year's folder holds a file that this program didn't write, which replacing it would remove.
pub data ForeignFile { name: Text }

pub ForeignFile is Shown {
  fn text(self) -> Text {
    "its folder would be replaced, and {@name} there isn't part of a timetable. Move that first"
  }
}

// The year's folder holds the conventions, which replacing it would remove.
pub data HoldsConventions { name: Text }

pub HoldsConventions is Shown {
  fn text(self) -> Text {
    "its folder would be replaced, and it holds the conventions, {@name}. Move them first"
  }
}

// The file that has the conventions, and what a message calls it.
pub data Source { path: Path, name: Text }

// Each file's name and contents.
fn outputs(year: Timetable) -> Map<Text, Text> {
  var files = Map<Text, Text>()
  for month in 1..=12 {
    name = "{year.conventions.year}-{month.zero_pad(2)}"
    month_sheet = sheet.of_month(year, month)
    files["{name}.html"] = page.html(month_sheet)
    files["{name}.txt"] = month_sheet.plain_text()
  }

  files[board.file_name] = board.file(year)
  files["notices.txt"] = notices.file(year)
  files
}

// Writes a folder that's named for the year inside `parent`, so that next year's timetable can be
// published while this year's is still in use.
pub fn publish(year: Timetable, source: Source, parent: Path) -> Earlier {
  replace_folder(parent, year.conventions.year, outputs(year), source)
}

fn replace_folder(parent: Path, year: Year, files: Map<Text, Text>, source: Source) -> Earlier {
  folder: Path = "{parent}/{year}"
  io.make_folders(parent)
  _lock = io.lock("{parent}/")

  present = io.list(folder) catch io.Error { reason: :missing, .. } { [] }
  if not present.is_empty() and holds(folder, source.path) {
    fail HoldsConventions { name: source.name }
  }

  for entry in present {
    if not files.has(entry.name) or entry.stat.kind != :file {
      fail ForeignFile { name: entry.name }
    }
  }

  // This is read under the lock, so that it's the very edition that's replaced.
  earlier: Earlier = if present.is_empty() { :nothing } else { read_earlier(folder, year) }
  options = system.TreeOptions {
    max_total_bytes: files.values().sum(contents => contents.size),
    mode: 0o666,
    replace_target: true,
  }

  file_trees.save_tree_with(folder, options, tree => {
    for name, contents in files { tree.add_file(name, fill: add => add(contents)) }
  })

  earlier
}

// This compares the files themselves, so no name or link can hide one.
fn holds(folder: Path, file: Path) -> Bool {
  io.list(folder).any(entry => {
    path: Path = "{folder}/{entry.name}"
    if entry.stat.kind == :folder { return holds(path, file) }
    entry.stat.kind == :file and io.is_same_file(file, path)
  })
}

fn read_earlier(folder: Path, year: Year) -> Earlier {
  text = io.read_text("{folder}/{board.file_name}") catch _ { return :unreadable }
  :edition(board.read_edition(text, year) else return :unreadable)
}
