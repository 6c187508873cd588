import ./model { Model }
import ./sketch { sketch_of }

// Makes a puzzle for any module's tests.
pub fn made(
  width: Side,
  height: Side,
  grade: Grade,
  seed: u64,
  symmetry: Symmetry = :half_turn,
) -> Puzzle {
  make(Request { width, height, symmetry, grade, seed }) else panic("there are such puzzles")
}

test "by the model, a puzzle has just its one answer, and needs just the requested steps" {
  grade = each(Grade.all)
  puzzle = made(5, 5, grade, u64(each(0..4)), each(Symmetry.all))
  model = Model(sketch_of(puzzle.town, Set()))
  spots = puzzle.town.squares.spots()
  answers = model.answers().map(lamps => Set.of(lamps.map(lamp => spots[lamp])))
  expect answers == [puzzle.lamps]

  kinds = Int(grade) + 1
  expect model.undecided(kinds).is_empty()
  expect kinds == 1 or not model.undecided(kinds - 1).is_empty()
}

test "any seed gives a puzzle of the requested kind" (seed: u64, grade: Grade, symmetry: Symmetry) {
  height = if symmetry is :quarter_turn { 7 } else { 5 }
  puzzle = made(7, height, grade, seed, symmetry)
  expect puzzle.grade == grade and symmetry.check(puzzle.town)
  expect puzzle.town.squares.width == 7 and puzzle.town.squares.height == height
  expect layout.are_streets_connected(puzzle.town) and not layout.has_solid_block(puzzle.town)
}

// A puzzle has no number to spare, so it takes longer chains of steps than a random town does.
test "by the model, any seed's puzzle needs just the requested steps" (seed: u64, grade: Grade) {
  puzzle = made(7, 6, grade, seed)
  model = Model(sketch_of(puzzle.town, Set()))
  spots = puzzle.town.squares.spots()
  for tried in Grade.all {
    undecided = model.undecided(Int(tried) + 1).map(square => spots[square])
    expect solver.solve(puzzle.town, tried).undecided == undecided
    expect undecided.is_empty() == (Int(tried) >= Int(grade))
  }
}

// With even sides, every building has as many matches as every other, so a move keeps their count.
test "22% of a finished town's squares are buildings" {
  expect made(10, 10, each(Grade.all), 1).town.buildings().size == 22
  expect made(20, 20, :easy, 1, each(Symmetry.all)).town.buildings().size == 88
}

test "no number can be spared" {
  puzzle = made(8, 8, each(Grade.all), 1)
  for building in puzzle.town.buildings() {
    if puzzle.town.number_at(building) is none { continue }
    var sparser = copy puzzle.town
    sparser.squares.set(building, :building)
    expect not solver.is_solvable(sparser, puzzle.grade)
  }
}

test "a seed repeats its puzzle, and another seed gives another" {
  sketches = [u64(1), 1, 2].map(seed => sketch_of(made(7, 7, :hard, seed).town, Set()))
  expect sketches[0] == sketches[1] and sketches[0] != sketches[2]
}

fn sketch_made(width: Side, height: Side, symmetry: Symmetry, grade: Grade, seed: u64) -> Text {
  puzzle = made(width, height, grade, seed, symmetry)
  sketch_of(puzzle.town, puzzle.lamps)
}

// These are what the first version made. A page that's in print can only get its answer from its
// seed, so if one of them differs, mend the search and leave the table alone.
test sketch_made {
  7, 6, :half_turn, :easy, 7                      => "*1.*3*. ..*4*.. .#.*#.. ..#..#. ..*#.*. .*2.*3*"
  6, 6, :quarter_turn, :easy, 7                   => ".*3*.. *3*.#* ....*3 #....* *2..1. .*.#*."
  5, 7, :mirror, :easy, 7                         => ".*... *2.#* ##.#2 ....* ##.## *3*2* .*..."
  7, 6, :half_turn, :medium, 7                    => "*1.*3*. ..*4*.. .0.*#.. ..1..#. ..*#.*. .*#.*3*"
  6, 6, :quarter_turn, :medium, 7                 => ".*3*.. ..*2.* *1..*# 2..*2. *.0..* .*.1*."
  5, 7, :mirror, :medium, 7                       => ".*... *3*#. .###. ....* .010. .2*#. .*..."
  7, 6, :half_turn, :hard, 7                      => "......* 2*2*2*. *..1..0 #.*#*.. *.2*3.0 ....*.."
  6, 6, :quarter_turn, :hard, 7                   => ".*3*.. ..*2.* *1..*# #..*2. *.0..* .*.#*."
  5, 7, :mirror, :hard, 7                         => "....* *.2*. 1.*.# 1*..# #...0 *.0.. ....*"
  7, 6, :half_turn, :expert, 7                    => "......* 2*2*2*. *..#..0 #.*#*.. *.#*3.# ....*.."
  6, 6, :quarter_turn, :expert, 7                 => "*11.*. ..*..0 .*...1 0....* 1..*.. *..#0."
  5, 7, :mirror, :expert, 7                       => ".*... *2#1. ..1*. ....* .*1.. .2##. .*..."
  5, 5, :half_turn, :medium, 0                    => "*...0 .1*.1 ....* #..0. 1*..."
  5, 5, :half_turn, :medium, 4294967303           => "1#..* *...1 .*... #..*. ..*2#"
  5, 5, :half_turn, :medium, 18446744073709551615 => "...*2 1*.#* ..*.. *#.*1 2*..."
}

test "it gives up on a town that's too small for the grade" {
  expect make(Request { width: 3, height: 3, symmetry: :half_turn, grade: :expert, seed: 1 })
    is none
}

test "the smallest towns give a puzzle of every grade, apart from those that README.md lists" {
  request = Request {
    width: each(3..6),
    height: each(3..6),
    symmetry: each(Symmetry.all),
    grade: each(Grade.all),
    seed: 1,
  }

  if not request.symmetry.fits(request.width, request.height) { return }

  is_listed = match (request.width, request.height) {
    (3, 3) => request.grade is :hard | :expert
    (4, 4) => request.grade is :expert and request.symmetry is :mirror
    else => false
  }

  expect (make(request) is none) == is_listed
}
