// These tests run the real main on a simulated machine, and check which puzzle it makes. Those in
// command/ do the same for its other jobs, with the helpers here.
import server/scenarios { CommandResult, read_file, run_command, write_file }
import ./board { boards_in }
import ./drawing { Drawing }
import ./maker { made }
import ./model { Model }

pub fn with_tool(scene: fn()) { scenarios.run(main, autostart: false, scene) }

fn pages_of(shown: Puzzle, seed: u64, has_labels: Bool = false) -> [picture.Page; 2] {
  [
    picture.puzzle_page(shown.town, shown.grade, seed, has_labels),
    picture.answer_page(shown, seed, has_labels),
  ]
}

// Returns the puzzle's picture, the answer's and the steps for `--width 5 --seed 3`.
fn small_outputs(has_labels: Bool) -> [Text; 3] {
  small = made(5, 5, :medium, 3)
  [puzzle_page, answer_page] = pages_of(small, 3, has_labels)
  [
    picture.document([puzzle_page]),
    picture.document([answer_page]),
    wording.worked_solution(small, 3),
  ]
}

// Thousands of runs compare with these, so they're worked out just once.
pub const small_plain = small_outputs(has_labels: false)
pub const small_labeled = small_outputs(has_labels: true)

pub fn board_in(file: Str) -> Text {
  [board] = boards_in(Drawing(read_file(file) else "")) else panic("a page has one board")
  board.sketch()
}

test "it prints the requested puzzle beside its answer" with scenarios {
  with_tool(() => {
    expect run_command("--width 6 --height 5 --symmetry mirror --grade hard --seed 9")
      == CommandResult {
        stdout: picture.document(pages_of(made(6, 5, :hard, 9, :mirror), 9)),
        stderr: "light-every-street: made one 6 by 5 hard puzzle (blocking) from seed 9\n",
      }
  })
}

test "each symmetry's name gives that symmetry" with scenarios {
  (name, symmetry) = each(
    ("half-turn", Symmetry.half_turn),
    ("quarter-turn", Symmetry.quarter_turn),
    ("mirror", Symmetry.mirror),
  )
  with_tool(() => {
    expect run_command("--width 5 --seed 3 --symmetry {name}").stdout
      == picture.document(pages_of(made(5, 5, :medium, 3, symmetry), 3))
  })
}

test "a reader who solves the printed puzzle gets the printed answer" with scenarios {
  grade = each(Grade.all)
  with_tool(() => {
    printed = Drawing(run_command("--width 6 --height 4 --grade {grade.name} --seed 2").stdout)
    [puzzle, answer] = boards_in(printed) else panic("there are two boards")
    expect puzzle.frame.right < answer.frame.left
    expect printed.shapes.all(shape => printed.bounds.encloses(shape.bounds))
    expect puzzle.sketch() == answer.sketch().replace("*", ".")

    model = Model(puzzle.sketch())
    expect model.answers() == [Model(answer.sketch()).lamps()]
    expect model.kinds_needed() == Int(grade) + 1
  })
}

test "without a seed, each run makes another puzzle" with scenarios {
  with_tool(() => {
    expect run_command("--width 6").stdout != run_command("--width 6").stdout
  })
}

test "the seed that it reports makes the same puzzle again" with scenarios {
  with_tool(() => {
    first = run_command("")
    expect first.stderr.contains("made one 10 by 10 medium puzzle")
    seed = first.stderr.words().last() else panic("there's a report")
    expect run_command("--seed {seed}") == first
  })
}

test "it says when it finds no puzzle, or can't save one" with scenarios {
  with_tool(() => {
    expect run_command("--width 3 --grade expert") == CommandResult {
      exit_code: 1,
      stderr: "light-every-street: found no 3 by 3 expert puzzle in 1000 towns, so try a larger size\n",
    }

    expect run_command("--width 4 --symmetry mirror --grade expert --seed 1 --steps /dev/stdout")
      == CommandResult {
        exit_code: 1,
        stderr: "light-every-street: found no 4 by 4 expert puzzle in 1000 towns, so try a larger size\n",
      }

    expect run_command("--width 5 --puzzle missing/p").exit_code == 3
  })
}

// README.md gives the next two examples.
test "one run saves a page's puzzle, answer and steps, and reports them" with scenarios {
  shown = made(5, 5, :expert, 6)
  [puzzle_page, answer_page] = pages_of(shown, 6, has_labels: true)
  outputs = "--puzzle puzzle.svg --answer answer.svg --steps steps.txt"
  with_tool(() => {
    expect run_command("--width 5 --grade expert --seed 6 {outputs}") == CommandResult {
      stderr: "light-every-street: made one 5 by 5 expert puzzle (what if) from seed 6\n",
    }

    expect read_file("puzzle.svg") == picture.document([puzzle_page])
    expect read_file("answer.svg") == picture.document([answer_page])
    expect read_file("steps.txt") == wording.worked_solution(shown, 6)
  })
}

test "two seeds can give one small puzzle" with scenarios {
  command = "--width 6 --symmetry mirror --grade hard"
  with_tool(() => {
    write_file("p.svg", "old puzzle\n")
    expect run_command("{command} --seed 15 --puzzle other.svg").exit_code == 0
    result = run_command("{command} --seed 16 --puzzle p.svg --answer a.svg --steps /dev/stdout")
    expect board_in("p.svg") == board_in("other.svg")
    expect result.exit_code == 0 and result.stdout == """
      Light Every Street no. 16: 6 by 6, hard
      1. Blocking: a lamp at B1 would leave the 2 at A2 short.
      2. Counting: the 1 at C1 needs a lamp at C2.
      3. Counting: the 2 at A2 needs lamps at A1, A3.
      4. Counting: the 2 at A5 needs lamps at B5, A6.
      5. Counting: the 1 at D6 needs a lamp at E6.
      6. Counting: the 1 at F5 needs a lamp at F4.
      7. Last light: F1 needs a lamp at F1.
      Solved.

      """
  })
}
