// Chooses where the buildings stand.
import random { Rng }
import ./grid { Side, Spot }
import ./symmetry { Symmetry }
import ./town { Square, Town }

// With fewer buildings, there are seldom enough numbers to settle the lamps.
const building_percent = 22

pub fn scatter(width: Side, height: Side, symmetry: Symmetry, edit rng: Rng) -> Town {
  var town = Town(width, height)
  var sites = town.streets()
  rng.shuffle(edit sites)
  for site in sites {
    if town.buildings().size * 100 >= sites.size * building_percent { break }
    if with_building(town, symmetry, site) is some(built) { town = built }
  }

  town
}

// Moves a random building to a street square, along with those that match it. Returns none if that
// would spoil the town.
pub fn move_building(town: Town, symmetry: Symmetry, site: Spot, edit rng: Rng) -> Town? {
  building = try rng.choice(town.buildings())
  with_building(with_matching(town, symmetry, building, :street), symmetry, site)
}

fn with_building(town: Town, symmetry: Symmetry, site: Spot) -> Town? {
  built = with_matching(town, symmetry, site, :building)
  if has_solid_block(built) or not are_streets_connected(built) { none } else { built }
}

fn with_matching(take town: Town, symmetry: Symmetry, spot: Spot, square: Square) -> Town {
  for matching in symmetry.matching(town, spot) { town.squares.set(matching, square) }
  town
}

// Four buildings in a square look heavy, and their numbers have few sides to speak of.
pub fn has_solid_block(town: Town) -> Bool {
  town.buildings().any(corner => {
    [(1, 0), (0, 1), (1, 1)].all(((right, down)) => {
      spot = Spot { x: corner.x + right, y: corner.y + down }
      town.squares.contains(spot) and not town.is_street(spot)
    })
  })
}

// Returns true if there are streets, and one can walk from each to all the others.
pub fn are_streets_connected(town: Town) -> Bool {
  start = town.streets().first() else return false
  var unvisited = copy town, frontier: List<Spot> = [start]
  while frontier.pop() is some(spot) {
    if not unvisited.is_street(spot) { continue }
    unvisited.squares.set(spot, :building)
    frontier.extend(spot.neighbors())
  }

  unvisited.streets().is_empty()
}
