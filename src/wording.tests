import ./maker { made }
import ./model { Model }
import ./sketch { sketch_of }
import ./solver { Grade }

test column_name {
  0   => "A"
  25  => "Z"
  26  => "AA"
  27  => "AB"
  51  => "AZ"
  52  => "BA"
  99  => "CV"
  702 => "AAA"
}

test "counting steps come in reading order, and list their squares in it" {
  expect worked_solution(made(5, 5, :easy, 1), 1) == """
    Light Every Street no. 1: 5 by 5, easy
    1. Counting: the 0 at C4 rules out C3, B4, D4, C5.
    2. Counting: the 2 at A5 needs lamps at A4, B5.
    3. Counting: the 2 at C2 needs lamps at C1, D2.
    4. Counting: the 1 at E4 needs a lamp at E3.
    Solved.

    """
}

test "a last light waits until there's no counting to do" {
  expect worked_solution(made(28, 3, :medium, 1), 1) == """
    Light Every Street no. 1: 28 by 3, medium
    1. Counting: the 0 at A1 rules out A2.
    2. Counting: the 3 at L1 needs lamps at K1, M1, L2.
    3. Counting: the 0 at V3 rules out V2, U3, W3.
    4. Counting: the 0 at AB3 rules out AB2.
    5. Last light: AB1 needs a lamp at AB1.
    6. Counting: the 1 at AA1 rules out Z1, AA2.
    7. Counting: the 1 at AA3 needs a lamp at Z3.
    8. Counting: the 2 at X2 needs lamps at W2, Y2.
    9. Last light: A3 needs a lamp at A3.
    10. Counting: the 1 at B3 rules out B2, C3.
    11. Counting: the 1 at B1 needs a lamp at C1.
    12. Counting: the 2 at G1 needs lamps at H1, G2.
    13. Last light: B2 needs a lamp at D2.
    14. Counting: the 1 at E3 needs a lamp at F3.
    15. Counting: the 1 at O2 needs a lamp at P2.
    16. Last light: R3 needs a lamp at R3.
    17. Last light: T3 needs a lamp at T3.
    Solved.

    """
}

test "blocking names the rule that the lamp would break" {
  expect worked_solution(made(5, 5, :hard, 1), 1) == """
    Light Every Street no. 1: 5 by 5, hard
    1. Blocking: a lamp at B4 would leave the 1 at A5 short.
    2. Counting: the 3 at C4 needs lamps at C3, D4, C5.
    3. Counting: the 3 at C2 needs lamps at C1, B2.
    4. Counting: the 1 at A5 needs a lamp at A4.
    5. Last light: E2 needs a lamp at E2.
    Solved.

    """
}

test "blocking steps that only lead somewhere together are both kept" {
  expect worked_solution(made(5, 5, :hard, 8), 8) == """
    Light Every Street no. 8: 5 by 5, hard
    1. Counting: the 0 at D2 rules out D1, C2, D3.
    2. Counting: the 3 at D4 needs lamps at C4, E4, D5.
    3. Blocking: a lamp at A1 would leave the 2 at B2 short.
    4. Blocking: a lamp at A3 would leave the 2 at B2 short.
    5. Last light: A2 needs a lamp at A2.
    6. Last light: B3 needs a lamp at B3.
    7. Counting: the 2 at B2 rules out B1.
    8. Last light: B1 needs a lamp at E1.
    Solved.

    """
}

test "a what-if shows its whole argument" {
  expect worked_solution(made(5, 5, :expert, 6), 6) == """
    Light Every Street no. 6: 5 by 5, expert
    1. Blocking: a lamp at C2 would leave the 3 at D3 short.
    2. What if a lamp stood at B1?
        Counting: the 1 at C1 rules out D1.
        Last light: E1 needs a lamp at E1.
        Counting: the 1 at E2 rules out D2, E3.
        That would leave the 3 at D3 short.
    3. Counting: the 1 at C1 needs a lamp at D1.
    4. Counting: the 1 at E2 needs a lamp at E3.
    5. Counting: the 3 at D3 needs lamps at C3, D4.
    6. Blocking: a lamp at A2 would leave B1 dark.
    7. Last light: B2 needs a lamp at B2.
    8. Counting: the 2 at B3 rules out A3.
    9. Counting: the 1 at A4 needs a lamp at A5.
    10. Last light: A1 needs a lamp at A1.
    Solved.

    """
}

test "a what-if's marks are forgotten afterwards" {
  expect worked_solution(made(5, 5, :expert, 133), 133) == """
    Light Every Street no. 133: 5 by 5, expert
    1. Counting: the 0 at B1 rules out A1, C1, B2.
    2. What if a lamp stood at D1?
        Counting: the 1 at E2 needs a lamp at E3.
        Counting: the 2 at D5 needs lamps at D4, C5.
        That would leave the 1 at B4 short.
    3. Last light: D1 needs a lamp at E1.
    4. Counting: the 1 at E2 rules out E3.
    5. What if a lamp stood at A2?
        Counting: the 1 at D2 needs a lamp at D3.
        Counting: the 2 at D5 needs lamps at C5, E5.
        That would leave the 1 at B4 short.
    6. Last light: A1 needs a lamp at A3.
    7. Counting: the 1 at D2 needs a lamp at C2.
    8. Counting: the 1 at B4 needs a lamp at B5.
    9. Counting: the 2 at D5 needs lamps at D4, E5.
    Solved.

    """
}

// With C3's step before C5's, a reader could skip the lamp at A4, and finish a round later.
test "a step that's there to save a round comes where it's needed" {
  expect checked_solution(made(5, 5, :expert, 251)).contains("""
    4. What if a lamp stood at A1?
        Counting: the 1 at A2 rules out B2, A3.
        Last light: B3 needs a lamp at B3.
        Last light: A5 needs a lamp at A4.
        Counting: the 1 at C5 needs a lamp at D5.
        Counting: the 1 at C3 rules out C2.
        That would leave C2 dark.
    """)
}

// Has the model check a puzzle's solution, and returns it.
fn checked_solution(puzzle: Puzzle) -> Text {
  text = worked_solution(puzzle, 1)
  Model(sketch_of(puzzle.town, puzzle.lamps)).check_solution(text, Int(puzzle.grade) + 1)
  text
}

test "any seed's solution is the model's" (seed: u64, grade: Grade) {
  _ = checked_solution(made(7, 6, grade, seed))
}

test "the model accepts what-ifs that end in each kind of broken rule" {
  set_time_limit(120s)
  var endings = Set<Text>()
  for seed in 0..40 {
    for line in checked_solution(made(6, 6, :expert, u64(seed))).lines() {
      if line.starts_with("    That would leave") { endings.add(line.cut_last(' ').1 else "") }
    }
  }

  expect endings.keys().sorted() == ["dark.", "many.", "short."]
}
