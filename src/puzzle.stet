// A town that's fit to print, with its answer and its grade.
import ./answer
import ./grid { Spot }
import ./solver { Grade }
import ./town { Town }

pub type Puzzle {
  pub readonly town: Town,
  pub readonly lamps: Set<Spot>,
  pub readonly grade: Grade,
}
  claim answer.is_answer(@town, @lamps)

  // A reader who keeps the rules can't end up with an answer other than the printed one.
  claim every other: Set<Spot> {
    if answer.is_answer(@town, other) { other == @lamps }
  }

  claim solver.has_grade(@town, @grade)

// Returns none unless the solver finds all of the town's lamps, and they pass the answer's check.
pub fn Puzzle.of(town: Town) -> Puzzle? {
  claim if result is some(puzzle) { identical(puzzle.town, town) }
  claim if answer.has_answer(town) and any grade: Grade { solver.is_solvable(town, grade) } {
    result is not none
  }

  grade = try solver.grade_of(town)
  progress = solver.solve(town, grade) catch solver.Contradiction(_) { return none }
  if not answer.check_answer(town, progress.lamps) { return none }

  Puzzle { town, lamps: progress.lamps, grade }
}

// The two have the same buildings, lamps and grade.
pub spec fn Puzzle.is_renumbering_of(self, other: Puzzle) -> Bool {
  @town.has_streets_of(other.town) and @lamps == other.lamps and @grade == other.grade
}

// Gives a building its number, unless that would change the puzzle's grade. Returns true if it did.
pub fn Puzzle.add_number(edit self, building: Spot) -> Bool {
  proved require @town.squares.contains(building), not @town.is_street(building)
  claim never panics
  claim @is_renumbering_of(old self)
  claim every spot: Spot {
    if result and spot == building {
      @town.number_at(spot) is not none
    } else {
      @town.number_at(spot) == (old @town).number_at(spot)
    }
  }

  var town = copy @town
  town.squares.set(building, :numbered(answer.count_beside(@lamps, building)))
  if solver.grade_of(town) != @grade { return false }

  // One more number can't allow another answer.
  prove every other: Set<Spot> {
    if answer.is_answer(town, other) { answer.is_answer(@town, other) }
  }

  @town = town
  true
}
