// The outputs that the command refuses, in what words and how soon.
import file_details
import server/scenarios { CommandResult, main_host, read_file, run_command, write_file }
import ../main { with_tool }
import ./disk { run_without_change, save_all_or_none }

test "if either file is read-only, it saves neither" with scenarios {
  with_tool(() => {
    write_file("p", "old puzzle")
    write_file("a", "old answer")
    read_only = each("p", "a")
    file_details.chmod("./{read_only}", 0o444)
    result = save_all_or_none("p", "a")
    expect result.exit_code == 3 and result.stderr.contains("\"{read_only}\": access is denied")
  })
}

test "if any of the three can't be written, it says which, and nothing is saved or sent"
    with scenarios {
  with_tool(() => {
    write_file("a.svg", "old answer\n")
    (result, noun) = if each(false, true) {
      (save_all_or_none("/dev/stdout", "a.svg", "missing/s.txt"), "steps")
    } else {
      (save_all_or_none("missing/s.txt", "a.svg", "/dev/stdout"), "picture")
    }

    expect result == CommandResult {
      exit_code: 3,
      stderr: "light-every-street: couldn't write the {noun}: \"missing/s.txt\": no such file or folder\n",
    }
  })
}

test "if the answer can't be written, the old puzzle stays" with scenarios {
  (answer, reason) = each(("missing/a.svg", "no such file or folder"), ("old", "it's a folder"))
  with_tool(() => {
    write_file("p.svg", "old puzzle\n")
    write_file("old/a.svg", "old answer\n")
    expect run_command("--seed 2 --puzzle p.svg --answer {answer}") == CommandResult {
      exit_code: 3,
      stderr: "light-every-street: couldn't write the picture: \"{answer}\": {reason}\n",
    }

    expect read_file("p.svg") == "old puzzle\n" and read_file("old/a.svg") == "old answer\n"
  })
}

test "if the answer can't be written, the puzzle isn't printed" with scenarios {
  with_tool(() => {
    result = run_command("--seed 2 --width 4 --puzzle /dev/stdout --answer missing/a.svg")
    expect result.exit_code == 3 and result.stderr.contains("couldn't write")
    expect result.stdout == ""
  })
}

test "one file for both pictures is refused, and nothing is saved" with scenarios {
  with_tool(() => {
    main_host().edit_disk(disk => { disk.ignores_case = true })
    if each(false, true) { write_file("p.svg", "old puzzle\n") }
    expect save_all_or_none("p.svg", each("p.svg", "./p.svg", "P.SVG")) == CommandResult {
      exit_code: 2,
      stderr: "light-every-street: --puzzle and --answer are one file, so nothing was saved\n",
    }
  })
}

test "any two outputs in one file are named, and nothing is saved or sent" with scenarios {
  with_tool(() => {
    main_host().edit_disk(disk => { disk.ignores_case = true })
    write_file("old", "old")
    if each(false, true) { write_file("p.svg", "old puzzle\n") }
    same = each("./p.svg", "P.SVG")
    other = each("old", "new", "/dev/stdout")
    (result, options) = match each(0..5) {
      0 => (save_all_or_none("p.svg", same, other), "--puzzle and --answer")
      1 => (save_all_or_none("p.svg", other, same), "--puzzle and --steps")
      2 => (save_all_or_none(other, "p.svg", same), "--answer and --steps")
      3 => (save_all_or_none(none, "p.svg", same), "--answer and --steps")
      else => (save_all_or_none("p.svg", same, same), "--puzzle and --answer")
    }

    expect result == CommandResult {
      exit_code: 2,
      stderr: "light-every-street: {options} are one file, so nothing was saved\n",
    }
  })
}

test "if all three outputs are one file, it names the two pictures, whatever the options' order"
    with scenarios {
  with_tool(() => {
    expect run_without_change("--width 5 --seed 3 --steps new --answer ./new --puzzle new")
      == CommandResult {
        exit_code: 2,
        stderr: "light-every-street: --puzzle and --answer are one file, so nothing was saved\n",
      }
  })
}

// A search for this town would outlast the test's time limit.
test "an output that can't be saved is refused before the search" with scenarios {
  (outputs, exit_code, problem) = each(
    (
      "--puzzle missing/p.svg",
      3,
      "couldn't write the picture: \"missing/p.svg\": no such file or folder",
    ),
    (
      "--puzzle /dev/stdout --answer a.svg --steps old",
      3,
      "couldn't write the steps: \"old\": it's a folder",
    ),
    (
      "--puzzle p.svg --answer ./p.svg",
      2,
      "--puzzle and --answer are one file, so nothing was saved",
    ),
    (
      "--answer new.svg --steps ./new.svg",
      2,
      "--answer and --steps are one file, so nothing was saved",
    ),
  )
  with_tool(() => {
    for name in ["p.svg", "a.svg", "old/s.txt"] { write_file(name, name) }
    expect run_without_change("--width 100 --grade expert --seed 1 {outputs}")
      == CommandResult { exit_code, stderr: "light-every-street: {problem}\n" }
  })
}

test "a wrong option is reported first, then an output, and last that there's no puzzle"
    with scenarios {
  (options, exit_code, problem) = each(
    ("--puzzle missing/p.svg --height 2", 2, "--height must be 3 to 100"),
    ("--puzzle missing/p.svg --height 5 --symmetry quarter-turn", 2, "needs a square town"),
    ("--puzzle missing/p.svg", 3, "missing/p.svg"),
    ("--puzzle p.svg --answer a.svg", 1, "found no 3 by 3 hard puzzle"),
  )
  with_tool(() => {
    write_file("p.svg", "old puzzle\n")
    result = run_without_change("--width 3 --grade hard --seed 1 {options}")
    expect result.exit_code == exit_code and result.stdout == "" and result.stderr.contains(problem)
  })
}

table Destination | path: Str {
  old_file        | "old"
  old_file_again  | "./old"
  new_file        | "new"
  new_file_again  | "NEW"
  other_new_file  | "folder/new"
  link_to_new     | "link"
  stream          | "/dev/stdout"
  missing_folder  | "missing/new"
  folder          | "folder"
  below_a_file    | "old/new"
  read_only_file  | "read_only"
  in_locked       | "locked/new"
  old_in_locked   | "locked/old"
}

// There's no 3 by 3 hard puzzle, so any other refusal of one came before the search.
test "whatever outputs a save refuses are refused in the same words if there's no puzzle" (
  puzzle: Destination?,
  answer: Destination?,
  steps: Destination?,
) with scenarios {
  var outputs = ""
  for (option, destination) in [("puzzle", puzzle), ("answer", answer), ("steps", steps)] {
    if destination is some(named) { outputs.add(" --{option} {named.path}") }
  }

  with_tool(() => {
    main_host().edit_disk(disk => { disk.ignores_case = true })
    for name in ["old", "folder/old", "read_only", "locked/old"] { write_file(name, name) }
    file_details.make_symlink("new", "link")
    file_details.chmod("read_only", 0o444)
    file_details.chmod("locked", 0o555)

    without_puzzle = run_without_change("--width 3 --grade hard --seed 1{outputs}")
    with_puzzle = run_command("--width 3 --grade easy --seed 1{outputs}")
    if with_puzzle.exit_code == 0 {
      expect without_puzzle.exit_code == 1 and without_puzzle.stdout == ""
    } else {
      expect without_puzzle == with_puzzle
    }
  })
}
