import ./maker { made }
import ./model { Model }
import ./sketch { puzzle_of, sketch_of }
import ./solver { Grade }
import ./symmetry { Symmetry }
import ./wording

fn filled_sketch(sketch: Str, limit: Size) -> Text {
  filled = put_back(puzzle_of(sketch), limit).puzzle
  sketch_of(filled.town, filled.lamps)
}

test "the largest numbers come first, then reading order, until the blank buildings run out" {
  (limit, expected) = each(
    (0, ".*1#.. ....*. *1##2* ...*.. .*12*."),
    (1, ".*1#.. ....*. *1#12* ...*.. .*12*."),
    (2, ".*10.. ....*. *1#12* ...*.. .*12*."),
    (3, ".*10.. ....*. *1012* ...*.. .*12*."),
    (4, ".*10.. ....*. *1012* ...*.. .*12*."),
  )
  expect filled_sketch(".*1#.. ....*. *1##2* ...*.. .*12*.", limit) == expected
}

// With the 1 at E5 too, counting would find the lamp at E4, which is this puzzle's only last light.
test "a number that would lower the grade is passed over, and doesn't count" {
  medium = ".#..*. ..*#2* .*#0.. *21.*. ..*.#."
  expect filled_sketch(medium, 2) == ".#..*. ..*12* .*20.. *21.*. ..*.#."
  expect filled_sketch(medium, each(3, 4)) == ".0..*. ..*12* .*20.. *21.*. ..*.#."
}

test "if every number would lower the grade, none is put back" {
  expert = ".*..0. *.000. .....* .0#1*. .1*..."
  expect filled_sketch(expert, 1) == expert
}

type Limit = Int where 0 <= it <= 8

test "any seed gets the model's numbers, and the model's steps for them" (
  seed: u64,
  grade: Grade,
  symmetry: Symmetry,
  limit: Limit,
) {
  set_time_limit(120s)
  plain = made(6, 6, grade, seed, symmetry)
  before = sketch_of(plain.town, plain.lamps)
  model = Model(before).with_extra_numbers(limit)
  filled = put_back(plain, limit)
  expect sketch_of(filled.puzzle.town, filled.puzzle.lamps) == model.sketch()
  expect filled.buildings.size == before.count("#") - model.sketch().count("#")
  model.check_solution(wording.worked_solution(filled.puzzle, seed), Int(grade) + 1)
}

test "no building stays blank unless its number would make the puzzle easier" {
  grade = each(Grade.all)
  filled = put_back(made(6, 6, grade, u64(each(0..10))), 10_000).puzzle
  sketch = sketch_of(filled.town, filled.lamps)
  expect Model(sketch).kinds_needed() == Int(grade) + 1
  for building in blanks_by_number(filled) {
    var fuller = copy filled.town
    fuller.squares.set(building, :numbered(answer.count_beside(filled.lamps, building)))
    expect Model(sketch_of(fuller, Set())).kinds_needed() is some(kinds) and kinds <= Int(grade)
  }
}
