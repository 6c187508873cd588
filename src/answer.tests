import ./sketch { lamps_of, town_of }

fn is_accepted(sketch: Str) -> Bool { check_answer(town_of(sketch), lamps_of(sketch)) }

test "a right answer is accepted" {
  expect is_accepted(each(".*. *4* .*.", "*.. .0. ..*", "*#*", "*1.# ..*.", "0"))
}

test "a dark square is refused" { expect not is_accepted(each("*#.", "*. ..", ".")) }

test "lamps that light each other are refused" { expect not is_accepted(each("*.*", "* *")) }

test "a number that's too low or too high is refused" {
  expect not is_accepted(each("*1*", "*3*", "*0", "*.. .2. ..*"))
}

test "a lamp on a building or outside the town is refused" {
  expect not check_answer(town_of(".#"), lamps_of(each("**", "*.*", "*. *.")))
}
