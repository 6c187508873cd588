// The command saves every output or none, whatever goes wrong with the disk.
import file_details
import server/scenarios { check_all_or_nothing, main_host, read_file, run_command, write_file }
import ../main { small_plain, with_tool }
import ./disk { Run, save_all_or_none, small_save, with_each_failing }

test "it saves each picture that's named, and prints neither" with scenarios {
  [puzzle, answer, _] = small_plain
  with_tool(() => {
    expect run_command("--width 5 --seed 3 --puzzle p --answer a").stdout == ""
    expect run_command("--width 5 --seed 3 --puzzle p2").stdout == ""
    expect run_command("--width 5 --seed 3 --answer a2").stdout == ""
    expect read_file("p") == puzzle and read_file("p2") == read_file("p")
    expect read_file("a") == answer and read_file("a2") == read_file("a")
  })
}

test "the longest and the tallest towns are saved" with scenarios {
  (arguments, report) = each(
    ("--width 100 --height 3 --grade easy --seed 1", "100 by 3 easy"),
    ("--width 3 --height 100 --grade hard --seed 2", "3 by 100 hard"),
  )
  with_tool(() => {
    result = run_command("{arguments} --puzzle p.svg --answer a.svg")
    expect result.exit_code == 0 and result.stdout == "" and result.stderr.contains(report)
    expect read_file("p.svg") is not none and read_file("a.svg") is not none
  })
}

test "a file that can be written but not read is replaced" with scenarios {
  with_tool(() => {
    write_file("p", "old puzzle")
    file_details.chmod("p", 0o200)
    expect save_all_or_none("p", "a").exit_code == 0
  })
}

// Tries each output in an old file, in a new one and left out.
fn each_small_save() -> Run {
  for name in ["old_p", "old_a", "old_s"] { write_file(name, name) }
  small_save(
    each<Str?>("old_p", "p", none),
    each<Str?>("old_a", "a", none),
    each<Str?>("old_s", "s", none),
  )
}

test "whichever write, sync or rename fails, it saves every output or none" with scenarios {
  set_time_limit(120s)
  with_tool(() => {
    save = each_small_save()
    with_each_failing(:change, () => { expect save.finish().exit_code is 0 | 3 })
  })
}

// If the library can't look at the hidden draft that it has just made, it doesn't remove it.
test "whichever call to the disk fails, even a read, it saves every output or none" with scenarios {
  set_time_limit(120s)
  with_tool(() => {
    save = each_small_save()
    with_each_failing(:call, () => { expect save.finish(may_leave_draft: true).exit_code is 0 | 3 })
  })
}

test "if the disk hasn't room for both pictures, it saves neither" with scenarios {
  [puzzle, answer, _] = small_plain
  with_tool(() => {
    write_file("old_p", "")
    write_file("old_a", "")
    room = each(0, puzzle.size, answer.size, puzzle.size + answer.size - 1)
    main_host().edit_disk(disk => { disk.free_bytes = room })
    result = save_all_or_none(each("p", "old_p"), each("a", "old_a"))
    expect result.exit_code == 3 and result.stderr.contains("the disk is full")
  })
}

test "a picture is saved whole or not at all" with scenarios {
  with_tool(() => check_all_or_nothing("--width 5 --seed 3 --puzzle p"))
}
