// The options that the command accepts and refuses, and its help.
import server/scenarios { CommandResult, read_file, run_command }
import ../main { with_tool }
import ./disk { run_without_change }

test "wrong options are refused" with scenarios {
  arguments = each(
    "--width 2",
    "--height 0",
    "--width 16777217",
    "--seed -1",
    "--grade brutal",
    "--height 2",
    "--symmetry none",
    "--height 7 --symmetry quarter-turn",
  )
  with_tool(() => {
    result = run_command(arguments)
    expect result.exit_code == 2 and result.stdout == ""
  })
}

fn side_refusal(option: Str) -> CommandResult {
  CommandResult {
    exit_code: 2,
    stderr: "light-every-street: {option} must be 3 to 100 (see --help)\n",
  }
}

test "a huge town is refused" with scenarios {
  (arguments, option) = each(
    ("--width 3 --height 101", "--height"),
    ("--width 1000", "--width"),
    ("--width 100000000000000000000", "--width"),
    ("--height 100000000000000000000", "--height"),
  )
  with_tool(() => {
    expect run_command("{arguments} --seed 1") == side_refusal(option)
  })
}

test "a side is accepted just if it's 3 to 100" with scenarios {
  set_time_limit(120s)
  side = each(-1..=110)
  (option, width, height) = each(("--width", side, 3), ("--height", 3, side))
  with_tool(() => {
    result = run_command("--width {width} --height {height} --grade easy --seed 1")
    if 3 <= side <= 100 {
      expect result.exit_code == 0 and result.stderr.contains("made one {width} by {height} easy")
    } else {
      expect result == side_refusal(option)
    }
  })
}

test "any other count of extra numbers is refused, and nothing is saved" with scenarios {
  (count, problem) = each(
    ("-1", "must be 0 to 10000"),
    ("10001", "must be 0 to 10000"),
    ("100000000000000000000", "must be 0 to 10000"),
    ("1.5", "has to be an integer"),
    ("all", "has to be an integer"),
    ("", "needs a value after it: N"),
  )
  with_tool(() => {
    expect run_without_change("--width 6 --seed 1 --puzzle p --extra-numbers {count}")
      == CommandResult {
        exit_code: 2,
        stderr: "light-every-street: --extra-numbers {problem} (see --help)\n",
      }
  })
}

test "the help gives each side's range" with scenarios {
  with_tool(() => { expect run_command("--help").stdout.count("(3 to 100)") == 2 })
}

test "the help describes the extra numbers" with scenarios {
  with_tool(() => {
    help = run_command("--help").stdout
    expect help.contains("--extra-numbers N") and help.contains("(0 to 10000) (0 by default)")
  })
}

test "the help's example of the steps is a real one" with scenarios {
  with_tool(() => {
    help = run_command("--help").stdout
    command = "--width 5 --grade hard --seed 1 --steps steps.txt"
    expect help.contains(command) and run_command(command).exit_code == 0
    steps = read_file("steps.txt") else panic("the steps were saved")
    expect help.contains(steps)
  })
}
