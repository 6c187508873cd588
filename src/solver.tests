import ./model { Model }
import ./sketch { lamps_of, random_sketch, town_of }

// Returns true if the steps of this grade find exactly the sketch's lamps, and decide every square.
fn solves(sketch: Str, grade: Grade) -> Bool {
  solve(town_of(sketch), grade) == Progress { lamps: lamps_of(sketch), undecided: [] }
}

test "counting fills the sides of a number that needs them all" {
  expect solves(".*. *4* .*.", :easy)
}

test "counting crosses out the sides of a number that has its lamps" {
  expect solve(town_of("1.1.. ####."), :easy).undecided
    == [Spot { x: 4, y: 0 }, Spot { x: 4, y: 1 }]
}

test "a dark square's last light is found from medium on" {
  expect not solves("0.*", :easy)
  expect solves("0.*", :medium)
}

test "blocking is used from hard on" {
  sketch = "*200 #*.. *... .1*1 .0.#"
  expect solves(sketch, :hard)
  expect grade_of(town_of(sketch)) == :hard
}

test "a what-if is used only at expert" {
  sketch = "1*. .2* *.1 .*."
  expect solves(sketch, :expert)
  expect grade_of(town_of(sketch)) == :expert
}

// Hardly any random town tells these depths apart, so the ones in the next two tests were searched
// for. The model confirms how many rounds each one needs.
fn rounds_needed(sketch: Str) -> Int? {
  [0, 1, 2, 3, 4].first_where(rounds => Model(sketch).undecided(4, rounds).is_empty())
}

test "a what-if looks as far as three rounds ahead" {
  (rounds, sketch) = each(
    (1, "*.1 1.* .*."),
    (2, ".*. .2* *.1 .*."),
    (3, ".#*.. ..2*1 *.... #*2.* ..*1."),
    (3, "#...* *.2*. 1.*.1 .*2.* *...#"),
  )
  expect rounds_needed(sketch) == rounds
  expect solves(sketch, :expert) and grade_of(town_of(sketch)) == :expert
}

test "a town that needs a fourth round has no grade, though it has just one answer" {
  sketch = "*...# .1*1. ....* .#.0. 1*..."
  expect rounds_needed(sketch) == 4 and Model(sketch).answers().size == 1
  expect grade_of(town_of(sketch)) is none
}

test "a town with no answer or with several has no grade" {
  expect grade_of(town_of(each("2.", ".1.", "..", "... .#. ..."))) is none
}

test "a town with two answers is left undecided" {
  expect solve(town_of(".."), each(Grade.all)).undecided.size == 2
}

test "a town with no answer is a contradiction" {
  expect solve(town_of(each("2.", ".1.", "1.0", "1..1", "0.")), :medium) fails Contradiction {}
}

test "each grade decides the same squares as the model, and agrees with every answer" {
  var grades_seen = Set<Grade?>()
  for seed in 0..400 {
    sketch = random_sketch(seed)
    town = town_of(sketch)
    model = Model(sketch)
    answers = model.answers()
    spots = town.squares.spots()
    for grade in Grade.all {
      progress = solve(town, grade)
      undecided = model.undecided(Int(grade) + 1)
      expect progress.undecided == undecided.map(square => spots[square])
      for answer in answers {
        decided = answer.filter(square => not undecided.has(square))
        expect progress.lamps == Set.of(decided.map(square => spots[square]))
      }
    }

    grades_seen.add(grade_of(town))
  }

  expect grades_seen.size == Grade.all.size + 1
}
