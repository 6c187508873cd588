// The command tries its outputs before the search, which hides the save's own trial from its tests.
// These save without that, as if the disk had changed during the search.
import server/scenarios { CommandResult, main_host, run_command, write_file }

fn save_to(paths: [Path]) -> u8 {
  outputs = List.filled_by(paths.size, at => {
    Output { part: Part.all[at], path: paths[at], contents: "new" }
  })

  save_all(outputs) catch e {
    return if e is SameFile(_) { 2 } else { 3 }
  }

  0
}

test "a new file that turns out to be named twice is refused before anything is replaced or sent"
    with scenarios {
  paths = each<List<Path>>(
    ["new", "./new"],
    ["new", "./new", "old"],
    ["new", "./new", "/dev/stdout"],
    ["old", "new", "./new"],
  )
  scenarios.run(() => save_to(paths), autostart: false, () => {
    write_file("old", "old")
    files = main_host().edit_disk(disk => disk.files)
    old = io.stat("old")
    expect run_command("") == CommandResult { exit_code: 2 }
    expect main_host().edit_disk(disk => disk.files) == files and io.stat("old") == old
  })
}
