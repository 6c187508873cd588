// What --steps saves. wording.tests checks the steps themselves.
import server/scenarios { CommandResult, read_file, run_command }
import ../main { board_in, small_labeled, with_tool }
import ../model { Model }
import ../solver { Grade }

test "with the steps alone, it prints no picture, and reports as it does without them"
    with scenarios {
  with_tool(() => {
    report = run_command("--width 5 --seed 3").stderr
    steps = small_labeled[2]
    expect run_command("--width 5 --seed 3 --steps s") == CommandResult { stderr: report }
    expect read_file("s") == steps
    expect run_command("--width 5 --seed 3 --steps /dev/stdout")
      == CommandResult { stdout: steps, stderr: report }
  })
}

test "the steps solve the pictures' puzzle, which is the same as without them" with scenarios {
  grade = each(Grade.all)
  command = "--width 6 --height 4 --grade {grade.name} --seed 2"
  with_tool(() => {
    expect run_command("{command} --puzzle p --answer a")
      == run_command("{command} --puzzle p2 --answer a2 --steps s")
    expect board_in("p2") == board_in("p") and board_in("a2") == board_in("a")

    steps = read_file("s") else panic("the steps were saved")
    expect steps.starts_with("Light Every Street no. 2: 6 by 4, {grade.name}\n")
    Model(board_in("a2")).check_solution(steps, Int(grade) + 1)
  })
}

test "the steps' heading gives the longest seed in full" with scenarios {
  options = "--width 6 --symmetry quarter-turn --grade hard --seed 18446744073709551615"
  with_tool(() => {
    result = run_command("{options} --steps /dev/stdout")
    expect result.exit_code == 0 and result.stdout == """
      Light Every Street no. 18446744073709551615: 6 by 6, hard
      1. Counting: the 0 at C2 rules out C1, B2, D2, C3.
      2. Counting: the 0 at D5 rules out D4, C5, E5, D6.
      3. Counting: the 0 at A6 rules out A5, B6.
      4. Last light: B5 needs a lamp at B5.
      5. Counting: the 1 at B4 rules out B3, A4, C4.
      6. Blocking: a lamp at F4 would leave the 3 at E3 short.
      7. Blocking: a lamp at E6 would leave C4 dark.
      8. Counting: the 1 at F6 needs a lamp at F5.
      9. Counting: the 3 at E3 needs lamps at E2, D3, E4.
      10. Last light: B1 needs a lamp at B1.
      11. Last light: A2 needs a lamp at A2.
      12. Last light: C6 needs a lamp at C6.
      Solved.

      """
  })
}

test "a what-if's lines are indented among the numbered steps" with scenarios {
  with_tool(() => {
    result = run_command("--width 5 --grade expert --seed 251 --steps /dev/stdout")
    expect result.exit_code == 0 and result.stdout == """
      Light Every Street no. 251: 5 by 5, expert
      1. Counting: the 0 at B5 rules out B4, A5.
      2. Blocking: a lamp at E2 would leave the 1 at D1 short.
      3. Blocking: a lamp at D4 would leave the 1 at C5 short.
      4. What if a lamp stood at A1?
          Counting: the 1 at A2 rules out B2, A3.
          Last light: B3 needs a lamp at B3.
          Last light: A5 needs a lamp at A4.
          Counting: the 1 at C5 needs a lamp at D5.
          Counting: the 1 at C3 rules out C2.
          That would leave C2 dark.
      5. Last light: A1 needs a lamp at B1.
      6. Counting: the 1 at A2 needs a lamp at A3.
      7. Last light: C4 needs a lamp at C4.
      8. Counting: the 1 at C3 rules out C2, D3.
      9. Counting: the 1 at C5 rules out D5.
      10. Last light: C2 needs a lamp at D2.
      11. Counting: the 1 at D1 rules out E1.
      12. Last light: E1 needs a lamp at E3.
      13. Last light: E5 needs a lamp at E5.
      Solved.

      """
  })
}
