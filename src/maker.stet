// Searches for a puzzle of the requested kind.
import random { Rng }
import ./answer
import ./grid { Side, Spot }
import ./layout
import ./puzzle { Puzzle }
import ./solver { Grade }
import ./symmetry { Symmetry }
import ./town { Town }

pub data Request { width: Side, height: Side, symmetry: Symmetry, grade: Grade, seed: u64 }

// A very small town may have no puzzle of some grade, so the search has to end somewhere.
pub const max_towns = 1000

// Returns none if none of the towns that it tried gave such a puzzle.
pub fn make(request: Request) -> Puzzle? {
  require request.symmetry.fits(request.width, request.height)
  claim if result is some(made) {
    made.grade == request.grade
      and made.town.squares.width == request.width
      and made.town.squares.height == request.height
      and request.symmetry.holds(made.town)
  }

  claim if result is some(made) { layout.is_well_laid(made.town) }

  claim terminates

  var rng = random.new(request.seed)
  for _ in 0..max_towns {
    town = solvable_town(request, edit rng) else continue
    puzzle = Puzzle.of(without_spare_numbers(town, request.grade, edit rng))
      else panic("the solver finishes this town, and it has an answer")
    if is_as_requested(puzzle, request) { return puzzle }
  }

  none
}

fn is_as_requested(puzzle: Puzzle, request: Request) -> Bool {
  puzzle.grade == request.grade
    and puzzle.town.squares.width == request.width
    and puzzle.town.squares.height == request.height
    and request.symmetry.check(puzzle.town)
}

// A town with a number on every building, the lamps that those count, and the squares that the
// solver can't decide from them.
type Draft { town: Town, lamps: List<Spot>, undecided: List<Spot> }
  claim layout.is_well_laid(@town)

// Scatters a town, and then moves buildings and lamps to where the solver is stuck, until it isn't.
fn solvable_town(request: Request, edit rng: Rng) -> Town? {
  claim if result is some(town) { layout.is_well_laid(town) }

  scattered = layout.scatter(request.width, request.height, request.symmetry, edit rng)
  var draft = Draft(scattered, [], request.grade, edit rng), idle_changes = 0

  // The town is abandoned after this many changes in a row that decide no more of its squares. A
  // large town gets longer, since it has more awkward corners and costs more to start again.
  patience = 50 + request.width * request.height
  while rng.choice(draft.undecided) is some(stuck) {
    decreases (draft.undecided.size, patience - idle_changes)

    if idle_changes == patience { return none }
    idle_changes += 1

    changed = draft.changed_at(stuck, request, edit rng) else continue
    if changed.undecided.size < draft.undecided.size { idle_changes = 0 }
    if changed.undecided.size <= draft.undecided.size { draft = changed }
  }

  draft.town
}

fn Draft.changed_at(self, stuck: Spot, request: Request, edit rng: Rng) -> Draft? {
  if rng.chance(0.5) {
    return Draft(@town, [stuck] + @lamps, request.grade, edit rng)
  }

  site = try rng.choice([stuck] + @town.streets_beside(stuck))
  moved = try layout.move_building(@town, request.symmetry, site, edit rng)
  Draft(moved, @lamps, request.grade, edit rng)
}

fn Draft.new(take town: Town, preferred_lamps: [Spot], grade: Grade, edit rng: Rng) -> Draft {
  proved require layout.is_well_laid(town)

  var streets = town.streets()
  rng.shuffle(edit streets)
  lamps = place_lamps(town, preferred_lamps + streets)
  for building in town.buildings() {
    invariant town.has_streets_of(old town)

    town.squares.set(building, :numbered(answer.count_beside(lamps, building)))
  }

  progress = solver.solve(town, grade) catch solver.Contradiction(_) {
    panic("the lamps that were just placed answer this town")
  }

  Draft { town, lamps: lamps.keys(), undecided: progress.undecided }
}

// Puts a lamp on each of the sites in turn, if it's a street that's still dark.
fn place_lamps(town: Town, sites: [Spot]) -> Set<Spot> {
  var lamps = Set<Spot>(), is_lit = grid.filled(town.squares.width, town.squares.height, false)
  for site in sites {
    if not town.is_street(site) or is_lit.at(site) { continue }
    lamps.add(site)
    for spot in town.lit_by(site) { is_lit.set(spot, true) }
  }

  lamps
}

// Removes each number that the grade's steps can do without, in a random order.
fn without_spare_numbers(take town: Town, grade: Grade, edit rng: Rng) -> Town {
  claim result.has_streets_of(old town)

  var buildings = town.buildings()
  rng.shuffle(edit buildings)
  for building in buildings {
    invariant town.has_streets_of(old town)

    var sparser = copy town
    sparser.squares.set(building, :building)
    if solver.is_solvable(sparser, grade) { town = sparser }
  }

  town
}
