import ./sketch { lamps_of, town_of }

// Returns true if the steps of this grade find exactly the sketch's lamps, and decide every square.
fn solves(sketch: Str, grade: Grade) -> Bool {
  solve(town_of(sketch), grade) == Progress { lamps: lamps_of(sketch), undecided: [] }
}

test "counting fills the sides of a number that needs them all" {
  expect solves(".*. *4* .*.", :easy)
}

test "counting crosses out the sides of a number that has its lamps" {
  expect solve(town_of("1.1.. ####."), :easy).undecided
    == [Spot { x: 4, y: 0 }, Spot { x: 4, y: 1 }]
}

test "a dark square's last light is found from medium on" {
  expect not solves("0.*", :easy)
  expect solves("0.*", :medium)
}

test "a town with two answers is left undecided" {
  expect solve(town_of(".."), each(Grade.all)).undecided.size == 2
}

test "a town with no answer is a contradiction" {
  expect solve(town_of(each("2.", ".1.", "1.0", "1..1", "0.")), :medium) fails Contradiction {}
}
