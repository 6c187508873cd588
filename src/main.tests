// These tests run the real main on a simulated machine.
import server/scenarios { CommandResult, read_file, run_command, write_file }
import ./board { boards_in }
import ./command/disk { run_without_change }
import ./drawing { Drawing }
import ./maker { made }
import ./model { Model }

pub fn with_tool(scene: fn()) { scenarios.run(main, autostart: false, scene) }

fn pages_of(shown: Puzzle, seed: u64, has_labels: Bool = false) -> [picture.Page; 2] {
  [
    picture.puzzle_page(shown.town, shown.grade, seed, has_labels),
    picture.answer_page(shown, seed, has_labels),
  ]
}

// Returns the puzzle's picture, the answer's and the steps for `--width 5 --seed 3`.
fn small_outputs(has_labels: Bool) -> [Text; 3] {
  small = made(5, 5, :medium, 3)
  [puzzle_page, answer_page] = pages_of(small, 3, has_labels)
  [
    picture.document([puzzle_page]),
    picture.document([answer_page]),
    wording.worked_solution(small, 3),
  ]
}

// Thousands of runs compare with these, so they're worked out just once.
pub const small_plain = small_outputs(has_labels: false)
pub const small_labeled = small_outputs(has_labels: true)

test "it prints the requested puzzle beside its answer" with scenarios {
  with_tool(() => {
    expect run_command("--width 6 --height 5 --symmetry mirror --grade hard --seed 9")
      == CommandResult {
        stdout: picture.document(pages_of(made(6, 5, :hard, 9, :mirror), 9)),
        stderr: "light-every-street: made one 6 by 5 hard puzzle (blocking) from seed 9\n",
      }
  })
}

test "each symmetry's name gives that symmetry" with scenarios {
  (name, symmetry) = each(
    ("half-turn", Symmetry.half_turn),
    ("quarter-turn", Symmetry.quarter_turn),
    ("mirror", Symmetry.mirror),
  )
  with_tool(() => {
    expect run_command("--width 5 --seed 3 --symmetry {name}").stdout
      == picture.document(pages_of(made(5, 5, :medium, 3, symmetry), 3))
  })
}

test "a reader who solves the printed puzzle gets the printed answer" with scenarios {
  grade = each(Grade.all)
  with_tool(() => {
    printed = Drawing(run_command("--width 6 --height 4 --grade {grade.name} --seed 2").stdout)
    [puzzle, answer] = boards_in(printed) else panic("there are two boards")
    expect puzzle.frame.right < answer.frame.left
    expect printed.shapes.all(shape => printed.bounds.encloses(shape.bounds))
    expect puzzle.sketch() == answer.sketch().replace("*", ".")

    model = Model(puzzle.sketch())
    expect model.answers() == [Model(answer.sketch()).lamps()]
    expect model.kinds_needed() == Int(grade) + 1
  })
}

test "without a seed, each run makes another puzzle" with scenarios {
  with_tool(() => {
    expect run_command("--width 6").stdout != run_command("--width 6").stdout
  })
}

test "the seed that it reports makes the same puzzle again" with scenarios {
  with_tool(() => {
    first = run_command("")
    expect first.stderr.contains("made one 10 by 10 medium puzzle")
    seed = first.stderr.words().last() else panic("there's a report")
    expect run_command("--seed {seed}") == first
  })
}

test "with the steps alone, it prints no picture, and reports as it does without them"
    with scenarios {
  with_tool(() => {
    report = run_command("--width 5 --seed 3").stderr
    steps = small_labeled[2]
    expect run_command("--width 5 --seed 3 --steps s") == CommandResult { stderr: report }
    expect read_file("s") == steps
    expect run_command("--width 5 --seed 3 --steps /dev/stdout")
      == CommandResult { stdout: steps, stderr: report }
  })
}

pub fn board_in(file: Str) -> Text {
  [board] = boards_in(Drawing(read_file(file) else "")) else panic("a page has one board")
  board.sketch()
}

test "the steps solve the pictures' puzzle, which is the same as without them" with scenarios {
  grade = each(Grade.all)
  command = "--width 6 --height 4 --grade {grade.name} --seed 2"
  with_tool(() => {
    expect run_command("{command} --puzzle p --answer a")
      == run_command("{command} --puzzle p2 --answer a2 --steps s")
    expect board_in("p2") == board_in("p") and board_in("a2") == board_in("a")

    steps = read_file("s") else panic("the steps were saved")
    expect steps.starts_with("Light Every Street no. 2: 6 by 4, {grade.name}\n")
    Model(board_in("a2")).check_solution(steps, Int(grade) + 1)
  })
}

test "the steps' heading gives the longest seed in full" with scenarios {
  options = "--width 6 --symmetry quarter-turn --grade hard --seed 18446744073709551615"
  with_tool(() => {
    result = run_command("{options} --steps /dev/stdout")
    expect result.exit_code == 0 and result.stdout == """
      Light Every Street no. 18446744073709551615: 6 by 6, hard
      1. Counting: the 0 at C2 rules out C1, B2, D2, C3.
      2. Counting: the 0 at D5 rules out D4, C5, E5, D6.
      3. Counting: the 0 at A6 rules out A5, B6.
      4. Last light: B5 needs a lamp at B5.
      5. Counting: the 1 at B4 rules out B3, A4, C4.
      6. Blocking: a lamp at F4 would leave the 3 at E3 short.
      7. Blocking: a lamp at E6 would leave C4 dark.
      8. Counting: the 1 at F6 needs a lamp at F5.
      9. Counting: the 3 at E3 needs lamps at E2, D3, E4.
      10. Last light: B1 needs a lamp at B1.
      11. Last light: A2 needs a lamp at A2.
      12. Last light: C6 needs a lamp at C6.
      Solved.

      """
  })
}

test "a what-if's lines are indented among the numbered steps" with scenarios {
  with_tool(() => {
    result = run_command("--width 5 --grade expert --seed 251 --steps /dev/stdout")
    expect result.exit_code == 0 and result.stdout == """
      Light Every Street no. 251: 5 by 5, expert
      1. Counting: the 0 at B5 rules out B4, A5.
      2. Blocking: a lamp at E2 would leave the 1 at D1 short.
      3. Blocking: a lamp at D4 would leave the 1 at C5 short.
      4. What if a lamp stood at A1?
          Counting: the 1 at A2 rules out B2, A3.
          Last light: B3 needs a lamp at B3.
          Last light: A5 needs a lamp at A4.
          Counting: the 1 at C5 needs a lamp at D5.
          Counting: the 1 at C3 rules out C2.
          That would leave C2 dark.
      5. Last light: A1 needs a lamp at B1.
      6. Counting: the 1 at A2 needs a lamp at A3.
      7. Last light: C4 needs a lamp at C4.
      8. Counting: the 1 at C3 rules out C2, D3.
      9. Counting: the 1 at C5 rules out D5.
      10. Last light: C2 needs a lamp at D2.
      11. Counting: the 1 at D1 rules out E1.
      12. Last light: E1 needs a lamp at E3.
      13. Last light: E5 needs a lamp at E5.
      Solved.

      """
  })
}

test "any other count of extra numbers is refused, and nothing is saved" with scenarios {
  (count, problem) = each(
    ("-1", "must be 0 to 10000"),
    ("10001", "must be 0 to 10000"),
    ("100000000000000000000", "must be 0 to 10000"),
    ("1.5", "has to be an integer"),
    ("all", "has to be an integer"),
    ("", "needs a value after it: N"),
  )
  with_tool(() => {
    expect run_without_change("--width 6 --seed 1 --puzzle p --extra-numbers {count}")
      == CommandResult {
        exit_code: 2,
        stderr: "light-every-street: --extra-numbers {problem} (see --help)\n",
      }
  })
}

test "the help describes the extra numbers" with scenarios {
  with_tool(() => {
    help = run_command("--help").stdout
    expect help.contains("--extra-numbers N") and help.contains("(0 to 10000) (0 by default)")
  })
}

test "wrong options are refused" with scenarios {
  arguments = each(
    "--width 2",
    "--height 0",
    "--width 16777217",
    "--seed -1",
    "--grade brutal",
    "--height 2",
    "--symmetry none",
    "--height 7 --symmetry quarter-turn",
  )
  with_tool(() => {
    result = run_command(arguments)
    expect result.exit_code == 2 and result.stdout == ""
  })
}

fn side_refusal(option: Str) -> CommandResult {
  CommandResult {
    exit_code: 2,
    stderr: "light-every-street: {option} must be 3 to 100 (see --help)\n",
  }
}

test "a huge town is refused" with scenarios {
  (arguments, option) = each(
    ("--width 3 --height 101", "--height"),
    ("--width 1000", "--width"),
    ("--width 100000000000000000000", "--width"),
    ("--height 100000000000000000000", "--height"),
  )
  with_tool(() => {
    expect run_command("{arguments} --seed 1") == side_refusal(option)
  })
}

test "a side is accepted just if it's 3 to 100" with scenarios {
  set_time_limit(120s)
  side = each(-1..=110)
  (option, width, height) = each(("--width", side, 3), ("--height", 3, side))
  with_tool(() => {
    result = run_command("--width {width} --height {height} --grade easy --seed 1")
    if 3 <= side <= 100 {
      expect result.exit_code == 0 and result.stderr.contains("made one {width} by {height} easy")
    } else {
      expect result == side_refusal(option)
    }
  })
}

test "the help gives each side's range" with scenarios {
  with_tool(() => { expect run_command("--help").stdout.count("(3 to 100)") == 2 })
}

test "the help's example of the steps is a real one" with scenarios {
  with_tool(() => {
    help = run_command("--help").stdout
    command = "--width 5 --grade hard --seed 1 --steps steps.txt"
    expect help.contains(command) and run_command(command).exit_code == 0
    steps = read_file("steps.txt") else panic("the steps were saved")
    expect help.contains(steps)
  })
}

test "it says when it finds no puzzle, or can't save one" with scenarios {
  with_tool(() => {
    expect run_command("--width 3 --grade expert") == CommandResult {
      exit_code: 1,
      stderr: "light-every-street: found no 3 by 3 expert puzzle in 1000 towns, so try a larger size\n",
    }

    expect run_command("--width 4 --symmetry mirror --grade expert --seed 1 --steps /dev/stdout")
      == CommandResult {
        exit_code: 1,
        stderr: "light-every-street: found no 4 by 4 expert puzzle in 1000 towns, so try a larger size\n",
      }

    expect run_command("--width 5 --puzzle missing/p").exit_code == 3
  })
}

// README.md gives this example.
test "two seeds can give one small puzzle" with scenarios {
  command = "--width 6 --symmetry mirror --grade hard"
  with_tool(() => {
    write_file("p.svg", "old puzzle\n")
    expect run_command("{command} --seed 15 --puzzle other.svg").exit_code == 0
    result = run_command("{command} --seed 16 --puzzle p.svg --answer a.svg --steps /dev/stdout")
    expect board_in("p.svg") == board_in("other.svg")
    expect result.exit_code == 0 and result.stdout == """
      Light Every Street no. 16: 6 by 6, hard
      1. Blocking: a lamp at B1 would leave the 2 at A2 short.
      2. Counting: the 1 at C1 needs a lamp at C2.
      3. Counting: the 2 at A2 needs lamps at A1, A3.
      4. Counting: the 2 at A5 needs lamps at B5, A6.
      5. Counting: the 1 at D6 needs a lamp at E6.
      6. Counting: the 1 at F5 needs a lamp at F4.
      7. Last light: F1 needs a lamp at F1.
      Solved.

      """
  })
}
