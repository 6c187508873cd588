// Searches for a puzzle of the requested kind.
import random { Rng }
import ./answer
import ./grid { Side, Spot }
import ./layout
import ./puzzle { Puzzle }
import ./solver { Grade }
import ./symmetry { Symmetry }
import ./town { Town }

pub data Request { width: Side, height: Side, symmetry: Symmetry, grade: Grade, seed: u64 }

// A very small town may have no puzzle of some grade, so the search has to end somewhere.
pub const max_towns = 1000

// Returns none if none of the towns that it tried gave such a puzzle. It uses no port, so the
// request alone decides the result.
pub fn make(request: Request) -> Puzzle? uses nothing {
  require request.symmetry.fits(request.width, request.height)
  claim if result is some(made) {
    made.grade == request.grade
      and made.town.squares.width == request.width
      and made.town.squares.height == request.height
      and request.symmetry.holds(made.town)
  }

  claim if result is some(made) { layout.is_well_laid(made.town) }

  claim terminates
  claim never panics

  var rng = random.new(request.seed)
  for _ in 0..max_towns {
    town = solvable_town(request, edit rng) else continue
    puzzle = Puzzle.of(without_spare_numbers(town, request.grade, edit rng))
      else panic("the solver finishes this town, and it has an answer")
    if is_as_requested(puzzle, request) { return puzzle }
  }

  none
}

fn is_as_requested(puzzle: Puzzle, request: Request) -> Bool {
  puzzle.grade == request.grade
    and puzzle.town.squares.width == request.width
    and puzzle.town.squares.height == request.height
    and request.symmetry.check(puzzle.town)
}

// A town with a number on every building, the lamps that those count, and the squares that the
// solver can't decide from them.
type Draft { town: Town, lamps: List<Spot>, undecided: List<Spot> }
  claim layout.is_well_laid(@town) and answer.has_answer(@town)
  claim every spot in @undecided { @town.squares.contains(spot) }

spec fn Draft.is_for(self, request: Request) -> Bool {
  @town.squares.width == request.width
    and @town.squares.height == request.height
    and if @undecided.is_empty() { solver.is_solvable(@town, request.grade) }
}

// Scatters a town, and then moves buildings and lamps to where the solver is stuck, until it isn't.
fn solvable_town(request: Request, edit rng: Rng) -> Town? {
  proved require request.symmetry.fits(request.width, request.height)
  claim never panics
  claim if result is some(town) {
    layout.is_well_laid(town)
      and answer.has_answer(town)
      and solver.is_solvable(town, request.grade)
  }

  scattered = layout.scatter(request.width, request.height, request.symmetry, edit rng)
  var draft = Draft(scattered, [], request.grade, edit rng), idle_changes = 0

  // The town is abandoned after this many changes in a row that decide no more of its squares. A
  // large town gets longer, since it has more awkward corners and costs more to start again.
  patience = 50 + request.width * request.height
  while rng.choice(draft.undecided) is some(stuck) {
    decreases (draft.undecided.size, patience - idle_changes)

    if idle_changes == patience { return none }
    idle_changes += 1

    changed = draft.changed_at(stuck, request, edit rng) else continue
    if changed.undecided.size < draft.undecided.size { idle_changes = 0 }
    if changed.undecided.size <= draft.undecided.size { draft = changed }
  }

  draft.town
}

fn Draft.changed_at(self, stuck: Spot, request: Request, edit rng: Rng) -> Draft? {
  proved require @is_for(request), @undecided.has(stuck)
  proved require request.symmetry.fits(request.width, request.height)
  claim never panics
  claim if result is some(changed) { changed.is_for(request) }

  if rng.chance(0.5) {
    return Draft(@town, [stuck] + @lamps, request.grade, edit rng)
  }

  site = try rng.choice([stuck] + @town.streets_beside(stuck))
  moved = try layout.move_building(@town, request.symmetry, site, edit rng)
  Draft(moved, @lamps, request.grade, edit rng)
}

fn Draft.new(take town: Town, preferred_lamps: [Spot], grade: Grade, edit rng: Rng) -> Draft {
  proved require layout.is_well_laid(town)
  claim never panics
  claim result.town.has_size_of(old town)
  claim if result.undecided.is_empty() { solver.is_solvable(result.town, grade) }

  var streets = town.streets()
  rng.shuffle(edit streets)
  lamps = place_lamps(town, preferred_lamps + streets)
  buildings = town.buildings()
  for at, building in buildings {
    invariant town.has_streets_of(old town)
    invariant every done in buildings[..at] {
      town.number_at(done) == answer.lamps_beside(lamps, done)
    }

    town.squares.set(building, :numbered(answer.count_beside(lamps, building)))
  }

  prove answer.is_answer(town, lamps)
  progress = solver.solve(town, grade) catch solver.Contradiction(_) {
    panic("the lamps that were just placed answer this town")
  }

  Draft { town, lamps: lamps.keys(), undecided: progress.undecided }
}

// Puts a lamp on each of the sites in turn, if it's a street that's still dark.
fn place_lamps(town: Town, sites: [Spot]) -> Set<Spot> {
  claim never panics
  claim every lamp in result { town.is_street(lamp) }
  claim every a in result {
    every b in result { a == b or not town.sees(a, b) }
  }

  claim every site in sites {
    if town.is_street(site) { answer.is_lit(town, result, site) }
  }

  var lamps = Set<Spot>(), is_lit = grid.filled(town.squares.width, town.squares.height, false)
  for at, site in sites {
    invariant is_lit.width == town.squares.width and is_lit.height == town.squares.height
    invariant every lamp in lamps { town.is_street(lamp) }
    invariant every a in lamps {
      every b in lamps { a == b or not town.sees(a, b) }
    }

    invariant every spot: Spot {
      if town.is_street(spot) { is_lit.at(spot) == answer.is_lit(town, lamps, spot) }
    }

    invariant every done in sites[..at] {
      if town.is_street(done) { is_lit.at(done) }
    }

    if not town.is_street(site) or is_lit.at(site) { continue }
    lamps.add(site)
    spec before = is_lit
    lit = town.lit_by(site)
    for done, spot in lit {
      invariant every other: Spot {
        if before.contains(other) {
          is_lit.at(other) == (before.at(other) or lit[..done].has(other))
        }
      }

      is_lit.set(spot, true)
    }
  }

  lamps
}

// Removes each number that the grade's steps can do without, in a random order.
fn without_spare_numbers(take town: Town, grade: Grade, edit rng: Rng) -> Town {
  proved require answer.has_answer(town), solver.is_solvable(town, grade)
  claim never panics
  claim result.has_streets_of(old town)
  claim answer.has_answer(result) and solver.is_solvable(result, grade)

  var buildings = town.buildings()
  rng.shuffle(edit buildings)
  for building in buildings {
    invariant town.has_streets_of(old town) and solver.is_solvable(town, grade)

    var sparser = copy town
    sparser.squares.set(building, :building)
    if solver.is_solvable(sparser, grade) { town = sparser }
  }

  town
}
