// What --extra-numbers does to the pictures, the steps and the report.
import server/scenarios { read_file, run_command }
import ../main { board_in, with_tool }
import ../model { Model }
import ../picture
import ../sketch { puzzle_of }
import ../solver { Grade }

// Returns the steps of a 6 by 5 puzzle, and checks how the run's report ends.
fn steps_for(options: Str, report_end: Str) -> Text {
  result = run_command("--width 6 --height 5 {options} --steps /dev/stdout")
  expect result.exit_code == 0 and result.stderr.ends_with(" {report_end}\n")
  result.stdout
}

test "an easy puzzle's steps use its extra numbers" with scenarios {
  options = "--grade easy --seed 45 --extra-numbers 2"
  with_tool(() => {
    expect steps_for(options, "from seed 45, with 2 extra numbers") == """
      Light Every Street no. 45: 6 by 5, easy
      1. Counting: the 2 at A1 needs lamps at B1, A2.
      2. Counting: the 1 at C2 needs a lamp at D2.
      3. Counting: the 2 at A3 needs a lamp at A4.
      4. Counting: the 2 at D3 needs a lamp at E3.
      5. Counting: the 2 at F3 needs a lamp at F4.
      6. Counting: the 1 at D4 needs a lamp at D5.
      Solved.

      """
  })
}

test "a medium puzzle's steps are worked out afresh" with scenarios {
  options = "--grade medium --seed 14 --extra-numbers 2"
  with_tool(() => {
    expect steps_for(options, "from seed 14, with 2 extra numbers") == """
      Light Every Street no. 14: 6 by 5, medium
      1. Counting: the 2 at C3 needs lamps at C2, B3.
      2. Counting: the 1 at D2 rules out D1.
      3. Counting: the 0 at D3 rules out E3, D4.
      4. Counting: the 2 at E2 needs lamps at E1, F2.
      5. Counting: the 1 at C4 needs a lamp at C5.
      6. Counting: the 2 at B4 needs a lamp at A4.
      7. Last light: E3 needs a lamp at E4.
      Solved.

      """
  })
}

test "a hard puzzle with extra numbers still needs blocking" with scenarios {
  options = "--grade hard --seed 15 --extra-numbers 2"
  with_tool(() => {
    expect steps_for(options, "from seed 15, with 2 extra numbers") == """
      Light Every Street no. 15: 6 by 5, hard
      1. Blocking: a lamp at F2 would leave the 2 at E1 short.
      2. Last light: F1 needs a lamp at F1.
      3. Blocking: a lamp at E4 would leave the 1 at F3 short.
      4. Counting: the 1 at E5 needs a lamp at F5.
      5. Counting: the 1 at F3 needs a lamp at E3.
      6. Counting: the 2 at E1 needs a lamp at D1.
      7. Counting: the 1 at C1 rules out C2.
      8. Counting: the 2 at A3 needs lamps at A2, A4.
      9. Counting: the 1 at B5 needs a lamp at C5.
      Solved.

      """
  })
}

test "an extra number that would lower the grade is passed over" with scenarios {
  options = "--grade hard --seed 14 --extra-numbers 2"
  with_tool(() => {
    expect steps_for(options, "from seed 14, with 1 extra number") == """
      Light Every Street no. 14: 6 by 5, hard
      1. Counting: the 0 at B1 rules out A1, C1, B2.
      2. Counting: the 2 at C3 needs lamps at C2, B3.
      3. Counting: the 1 at D2 rules out D1.
      4. Counting: the 0 at D3 rules out E3, D4.
      5. Counting: the 2 at E2 needs lamps at E1, F2.
      6. Last light: E3 needs a lamp at E4.
      7. Counting: the 1 at E5 rules out D5.
      8. Blocking: a lamp at A5 would leave the 2 at B4 short.
      9. Last light: A1 needs a lamp at A4.
      10. Counting: the 2 at B4 rules out B5.
      11. Last light: B5 needs a lamp at C5.
      Solved.

      """
  })
}

test "an expert puzzle with an extra number still needs a what-if" with scenarios {
  options = "--grade expert --seed 133 --extra-numbers 1"
  with_tool(() => {
    expect steps_for(options, "from seed 133, with 1 extra number") == """
      Light Every Street no. 133: 6 by 5, expert
      1. What if a lamp stood at D1?
          Counting: the 2 at C2 needs lamps at B2, C3.
          That would leave the 1 at B3 with too many.
      2. Counting: the 2 at E1 needs lamps at F1, E2.
      3. Counting: the 3 at E3 needs lamps at D3, E4.
      4. Counting: the 2 at C2 needs lamps at C1, B2.
      5. Counting: the 1 at B3 rules out A3, B4.
      6. Counting: the 2 at D4 rules out C4, D5.
      7. Last light: B4 needs a lamp at A4.
      8. Counting: the 1 at B5 needs a lamp at C5.
      Solved.

      """
  })
}

test "it's no failure if every extra number would lower the grade" with scenarios {
  options = "--grade expert --seed 10 --extra-numbers 2"
  with_tool(() => {
    expect steps_for(options, "from seed 10, with 0 extra numbers") == """
      Light Every Street no. 10: 6 by 5, expert
      1. Counting: the 0 at E1 rules out D1, F1.
      2. Counting: the 0 at C2 rules out C1, B2, C3.
      3. Counting: the 0 at D2 rules out D3.
      4. Counting: the 0 at E2 rules out F2, E3.
      5. Counting: the 0 at B4 rules out B3, A4.
      6. Blocking: a lamp at A1 would leave B2 dark.
      7. Last light: B1 needs a lamp at B1.
      8. Blocking: a lamp at E5 would leave the 1 at D4 short.
      9. What if a lamp stood at A3?
          Counting: the 1 at B5 needs a lamp at C5.
          Counting: the 1 at D4 needs a lamp at E4.
          That would leave F1 dark.
      10. Last light: C3 needs a lamp at F3.
      11. Last light: E4 needs a lamp at E4.
      12. Counting: the 1 at D4 rules out D5.
      13. Last light: C5 needs a lamp at C5.
      14. Counting: the 1 at B5 rules out A5.
      15. Last light: A2 needs a lamp at A2.
      Solved.

      """
  })
}

test "it's no failure if the blank buildings run out" with scenarios {
  options = "--grade easy --seed 30 --extra-numbers 10000"
  with_tool(() => {
    expect steps_for(options, "from seed 30, with 3 extra numbers") == """
      Light Every Street no. 30: 6 by 5, easy
      1. Counting: the 0 at D1 rules out E1, D2.
      2. Counting: the 0 at C3 rules out C2, C4.
      3. Counting: the 1 at C1 needs a lamp at B1.
      4. Counting: the 1 at D3 needs a lamp at D4.
      5. Counting: the 1 at B3 needs a lamp at A3.
      6. Counting: the 2 at E3 needs lamps at E2, F3.
      7. Counting: the 1 at C5 needs a lamp at B5.
      8. Counting: the 2 at D5 needs a lamp at E5.
      Solved.

      """
  })
}

test "with 0 extra numbers, the steps use none and the report doesn't mention them" with scenarios {
  options = "--grade medium --seed 14 --extra-numbers 0"
  with_tool(() => {
    expect steps_for(options, "from seed 14") == """
      Light Every Street no. 14: 6 by 5, medium
      1. Counting: the 0 at D3 rules out E3, D4.
      2. Counting: the 2 at E2 needs lamps at E1, F2.
      3. Counting: the 1 at C4 needs a lamp at C5.
      4. Counting: the 2 at B4 needs lamps at B3, A4.
      5. Last light: C2 needs a lamp at C2.
      6. Last light: E3 needs a lamp at E4.
      Solved.

      """
  })
}

test "0 extra numbers is the same as no such option" with scenarios {
  command = "--width 6 --grade {each(Grade.all).name} --seed 1"
  with_tool(() => {
    expect run_command("{command} --extra-numbers 0") == run_command(command)
  })
}

test "both pictures show the extra numbers, drawn like any other" with scenarios {
  sketch = ".#..*. ..*12* .*20.. *21.*. ..*.#."
  expected = puzzle_of(sketch)
  pages = [picture.puzzle_page(expected.town, :medium, 14), picture.answer_page(expected, 14)]
  command = "--width 6 --height 5 --seed 14 --extra-numbers 2"
  with_tool(() => {
    expect run_command(command).stdout == picture.document(pages)
    expect run_command("{command} --puzzle p --answer a").exit_code == 0
    expect board_in("a") == sketch and board_in("p") == sketch.replace("*", ".")
  })
}

test "a reader needs the requested steps, however many extra numbers are asked for" with scenarios {
  grade = each(Grade.all)
  command =
    "--width 6 --height 5 --grade {grade.name} --seed 14 --extra-numbers {each(1, 2, 10000)}"
  with_tool(() => {
    expect run_command("{command} --puzzle p --answer a --steps s").exit_code == 0
    expect Model(board_in("p")).kinds_needed() == Int(grade) + 1
    Model(board_in("a")).check_solution(read_file("s") else "", Int(grade) + 1)
  })
}

test "the report counts only the numbers that were put back" with scenarios {
  (options, report) = each(
    ("--grade hard --seed 14", "hard puzzle (blocking) from seed 14, with 1 extra number"),
    ("--grade expert --seed 10", "expert puzzle (what if) from seed 10, with 0 extra numbers"),
  )
  with_tool(() => {
    expect run_command("--width 6 --height 5 {options} --extra-numbers 2").stderr
      == "light-every-street: made one 6 by 5 {report}\n"
  })
}
