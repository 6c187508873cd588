import ./sketch { lamps_of, town_of }

test "a puzzle has the answer and the grade that the solver found" {
  sketch = "..*2* *.... 3*... *2.*#"
  puzzle = Puzzle.of(town_of(sketch)) else panic("this town has one answer")
  expect puzzle.lamps == lamps_of(sketch) and puzzle.grade == :medium
}

test "a town with several answers is no puzzle" { expect Puzzle.of(town_of("..")) is none }

test "a town with a square that nothing may light is no puzzle, though counting decides it" {
  expect solver.is_solvable(town_of("0."), :easy)
  expect Puzzle.of(town_of("0.")) is none
}
