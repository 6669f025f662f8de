// A real year has too many file operations to try a fault or a pause at each, so these tests
// publish two small files.
import server/scenarios { check_all_or_nothing, check_concurrent, run_command }

// Takes the contents of the files, and then the folder.
fn publish_edition() -> u8 {
  [edition, parent] = Env.args() else return 2
  files: Map<Text, Text> = Map.of_pairs([("board.json", "{edition}"), ("notices.txt", "{edition}")])
  replace_folder("{parent}", 2027, files) catch _ { return 3 }
  0
}

test "whatever fails, a folder is all old or all new" with scenarios {
  scenarios.run(publish_edition, autostart: false, () => {
    if each(true, false) { expect run_command("old out").exit_code == 0 }
    check_all_or_nothing("new out")
  })
}

test "two people who publish at once don't mix their files" with scenarios {
  scenarios.run(publish_edition, autostart: false, () => {
    if each(true, false) { expect run_command("old out").exit_code == 0 }
    check_concurrent("first out", "second out")
  })
}
