// These tests run the real main on a simulated machine.
import server/scenarios { CommandResult, check_all_or_nothing, read_file, run_command, write_file }
import ./board { boards_in }
import ./drawing { Drawing }
import ./model { Model }

fn with_tool(scene: fn()) { scenarios.run(main, autostart: false, scene) }

fn pages_for(request: Request) -> [Page; 2] {
  made = maker.make(request) else panic("there are such puzzles")
  [
    picture.puzzle_page(made.town, made.grade, request.seed),
    picture.answer_page(made, request.seed),
  ]
}

const small = Request { width: 5, height: 5, symmetry: :half_turn, grade: :medium, seed: 3 }

test "it prints the requested puzzle beside its answer" with scenarios {
  request = Request { width: 6, height: 5, symmetry: :mirror, grade: :hard, seed: 9 }
  with_tool(() => {
    expect run_command("--width 6 --height 5 --symmetry mirror --grade hard --seed 9")
      == CommandResult {
        stdout: picture.document(pages_for(request)),
        stderr: "light-every-street: made one 6 by 5 hard puzzle (blocking) from seed 9\n",
      }
  })
}

test "each symmetry's name gives that symmetry" with scenarios {
  (name, symmetry) = each(
    ("half-turn", Symmetry.half_turn),
    ("quarter-turn", Symmetry.quarter_turn),
    ("mirror", Symmetry.mirror),
  )
  with_tool(() => {
    expect run_command("--width 5 --seed 3 --symmetry {name}").stdout
      == picture.document(pages_for(Request { ..small, symmetry }))
  })
}

test "a reader who solves the printed puzzle gets the printed answer" with scenarios {
  grade = each(Grade.all)
  with_tool(() => {
    printed = Drawing(run_command("--width 6 --height 4 --grade {grade.name} --seed 2").stdout)
    [puzzle, answer] = boards_in(printed) else panic("there are two boards")
    expect puzzle.frame.right < answer.frame.left
    expect printed.shapes.all(shape => printed.bounds.encloses(shape.bounds))
    expect puzzle.sketch() == answer.sketch().replace("*", ".")

    model = Model(puzzle.sketch())
    expect model.answers() == [Model(answer.sketch()).lamps()]
    kinds_needed = [1, 2, 3, 4].first_where(kinds => model.undecided(kinds).is_empty())
    expect kinds_needed == Int(grade) + 1
  })
}

test "without a seed, each run makes another puzzle" with scenarios {
  with_tool(() => {
    expect run_command("--width 6").stdout != run_command("--width 6").stdout
  })
}

test "the seed that it reports makes the same puzzle again" with scenarios {
  with_tool(() => {
    first = run_command("")
    expect first.stderr.contains("made one 10 by 10 medium puzzle")
    seed = first.stderr.words().last() else panic("there's a report")
    expect run_command("--seed {seed}") == first
  })
}

test "it saves each picture that's named, and prints neither" with scenarios {
  [puzzle_page, answer_page] = pages_for(small)
  with_tool(() => {
    expect run_command("--width 5 --seed 3 --puzzle p --answer a").stdout == ""
    expect run_command("--width 5 --seed 3 --puzzle p2").stdout == ""
    expect run_command("--width 5 --seed 3 --answer a2").stdout == ""
    expect read_file("p") == picture.document([puzzle_page]) and read_file("p2") == read_file("p")
    expect read_file("a") == picture.document([answer_page]) and read_file("a2") == read_file("a")
  })
}

test "the answer never replaces the puzzle" with scenarios {
  with_tool(() => {
    expect run_command("--width 5 --seed 3 --puzzle p --answer ./p").exit_code == 2
    expect read_file("p") == picture.document([pages_for(small)[0]])
  })
}

test "if the answer can't be written, the old puzzle stays" with scenarios {
  (answer, reason) = each(("missing/a.svg", "no such file or folder"), ("old", "it's a folder"))
  with_tool(() => {
    write_file("p.svg", "old puzzle\n")
    write_file("old/a.svg", "old answer\n")
    expect run_command("--seed 2 --puzzle p.svg --answer {answer}") == CommandResult {
      exit_code: 3,
      stderr: "light-every-street: couldn't write the picture: \"{answer}\": {reason}\n",
    }

    expect read_file("p.svg") == "old puzzle\n" and read_file("old/a.svg") == "old answer\n"
  })
}

test "if the answer can't be written, the puzzle isn't printed" with scenarios {
  with_tool(() => {
    result = run_command("--seed 2 --width 4 --puzzle /dev/stdout --answer missing/a.svg")
    expect result.exit_code == 3 and result.stderr.contains("couldn't write")
    expect result.stdout == ""
  })
}

test "a picture is saved whole or not at all" with scenarios {
  with_tool(() => check_all_or_nothing("--width 5 --seed 3 --puzzle p"))
}

test "wrong options are refused" with scenarios {
  arguments = each(
    "--width 2",
    "--height 0",
    "--width 16777217",
    "--seed -1",
    "--grade brutal",
    "--height 2",
    "--symmetry none",
    "--height 7 --symmetry quarter-turn",
  )
  with_tool(() => {
    result = run_command(arguments)
    expect result.exit_code == 2 and result.stdout == ""
  })
}

test "it says when it finds no puzzle, or can't save one" with scenarios {
  with_tool(() => {
    expect run_command("--width 3 --grade expert") == CommandResult {
      exit_code: 1,
      stderr: "light-every-street: found no 3 by 3 expert puzzle in 1000 towns, so try a larger size\n",
    }

    expect run_command("--width 5 --puzzle missing/p").exit_code == 3
  })
}
