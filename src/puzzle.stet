// A town that's fit to print, with its answer and its grade.
import ./answer
import ./grid { Spot }
import ./solver { Grade }
import ./town { Town }

pub type Puzzle {
  pub readonly town: Town,
  pub readonly lamps: Set<Spot>,
  pub readonly grade: Grade,
}
  claim answer.is_answer(@town, @lamps)

  // A reader who keeps the rules can't end up with an answer other than the printed one.
  claim every other: Set<Spot> {
    if answer.is_answer(@town, other) { other == @lamps }
  }

  claim solver.has_grade(@town, @grade)

// Returns none unless the solver finds all of the town's lamps, and they pass the answer's check.
pub fn Puzzle.of(town: Town) -> Puzzle? {
  claim if result is some(puzzle) { identical(puzzle.town, town) }
  claim if answer.has_answer(town) and any grade: Grade { solver.is_solvable(town, grade) } {
    result is not none
  }

  grade = try solver.grade_of(town)
  progress = solver.solve(town, grade) catch solver.Contradiction(_) { return none }
  if not answer.check_answer(town, progress.lamps) { return none }

  Puzzle { town, lamps: progress.lamps, grade }
}

// Gives a building its number, unless that would change the puzzle's grade. Returns true if it did.
pub fn Puzzle.add_number(edit self, building: Spot) -> Bool {
  require @town.squares.contains(building), not @town.is_street(building)

  var town = copy @town
  town.squares.set(building, :numbered(answer.count_beside(@lamps, building)))
  if solver.grade_of(town) != @grade { return false }

  @town = town
  true
}
