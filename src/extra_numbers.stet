// Gives some of a finished puzzle's blank buildings their numbers.
import ./answer
import ./grid { Spot }
import ./puzzle { Puzzle }

// A puzzle, and the buildings whose numbers were put back in it.
pub data Filled { puzzle: Puzzle, buildings: List<Spot> }

// Puts back up to `limit` numbers, the largest first. It passes over any that would let easier
// steps solve the puzzle.
pub fn put_back(puzzle: Puzzle, limit: Size) -> Filled {
  claim result.puzzle.is_renumbering_of(puzzle)
  claim result.buildings.size <= limit

  // The listed buildings were blank, and now have exact numbers. No other number has changed.
  claim every spot: Spot {
    if result.buildings.has(spot) {
      puzzle.town.number_at(spot) is none
        and result.puzzle.town.number_at(spot) is some(number)
        and number == answer.lamps_beside(puzzle.lamps, spot)
    } else {
      result.puzzle.town.number_at(spot) == puzzle.town.number_at(spot)
    }
  }

  // A limit of 0 leaves the puzzle just as it was.
  claim if limit == 0 { identical(result.puzzle, puzzle) }

  claim terminates
  claim never panics

  var filled = Filled { puzzle, buildings: [] }
  for building in blanks_by_number(puzzle) {
    if filled.buildings.size == limit { break }
    if filled.puzzle.add_number(building) { filled.buildings.push(building) }
  }

  filled
}

// Lists the blank buildings, by their numbers from the largest down, and then in reading order.
fn blanks_by_number(puzzle: Puzzle) -> List<Spot> {
  blanks = puzzle.town.buildings().filter(building => puzzle.town.number_at(building) is none)
  blanks.sorted_by(blank => (-answer.count_beside(puzzle.lamps, blank), blank.y, blank.x))
}
