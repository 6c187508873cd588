// Chooses where the buildings stand.
import random { Rng }
import ./grid { Side, Spot }
import ./symmetry { Symmetry }
import ./town { Square, Town }

// With fewer buildings, there are seldom enough numbers to settle the lamps.
const building_percent = 22

// No four buildings form a solid square, and one can walk from each street to all the others.
pub spec fn is_well_laid(town: Town) -> Bool {
  (every corner: Spot { not is_solid_block(town, corner) }) and is_connected(town)
}

pub spec fn is_solid_block(town: Town, corner: Spot) -> Bool {
  is_building(town, corner)
    and is_building(town, Spot { x: corner.x + 1, y: corner.y })
    and is_building(town, Spot { x: corner.x, y: corner.y + 1 })
    and is_building(town, Spot { x: corner.x + 1, y: corner.y + 1 })
}

pub spec fn is_building(town: Town, spot: Spot) -> Bool {
  town.squares.contains(spot) and not town.is_street(spot)
}

// A district that no step leads into or out of has all of the streets, or none of them.
pub spec fn is_connected(town: Town) -> Bool {
  every district: Set<Spot> {
    if is_cut_off(town, district) {
      every a: Spot {
        every b: Spot {
          if town.is_street(a) and town.is_street(b) { district.has(a) == district.has(b) }
        }
      }
    }
  }
}

pub spec fn is_cut_off(town: Town, district: Set<Spot>) -> Bool {
  every a: Spot {
    every b: Spot {
      if town.is_street(a) and town.is_street(b) and (a.x - b.x).abs() + (a.y - b.y).abs() == 1 {
        district.has(a) == district.has(b)
      }
    }
  }
}

// Walks from a square of a town with no buildings to its top left corner.
proof fn walk_to_corner(town: Town, district: Set<Spot>, from: Spot) {
  require every spot: Spot { town.is_street(spot) == town.squares.contains(spot) }
  require is_cut_off(town, district), town.is_street(from)
  claim district.has(from) == district.has(Spot { x: 0, y: 0 })
  decreases from.x + from.y

  if from.x > 0 {
    walk_to_corner(town, district, Spot { ..from, x: from.x - 1 })
  } else if from.y > 0 {
    walk_to_corner(town, district, Spot { ..from, y: from.y - 1 })
  }
}

pub fn scatter(width: Side, height: Side, symmetry: Symmetry, edit rng: Rng) -> Town {
  proved require symmetry.fits(width, height)
  claim never panics
  claim is_well_laid(result)
  claim result.squares.width == width and result.squares.height == height

  var town = Town(width, height)
  prove every district: Set<Spot> {
    every spot: Spot {
      if is_cut_off(town, district) and town.is_street(spot) {
        district.has(spot) == district.has(Spot { x: 0, y: 0 })
      }
    }
  } by {
    walk_to_corner(town, district, spot)
  }

  var sites = town.streets()
  rng.shuffle(edit sites)
  for site in sites {
    invariant is_well_laid(town) and town.squares.width == width and town.squares.height == height

    if town.buildings().size * 100 >= sites.size * building_percent { break }
    if with_building(town, symmetry, site) is some(built) { town = built }
  }

  town
}

// Moves a random building to a street square, along with those that match it. Returns none if that
// would spoil the town.
pub fn move_building(town: Town, symmetry: Symmetry, site: Spot, edit rng: Rng) -> Town? {
  proved require town.squares.contains(site), symmetry.fits(town.squares.width, town.squares.height)
  claim never panics
  claim if result is some(moved) { is_well_laid(moved) and moved.has_size_of(town) }

  building = try rng.choice(town.buildings())
  with_building(with_matching(town, symmetry, building, :street), symmetry, site)
}

fn with_building(town: Town, symmetry: Symmetry, site: Spot) -> Town? {
  proved require town.squares.contains(site), symmetry.fits(town.squares.width, town.squares.height)
  claim never panics
  claim if result is some(built) { is_well_laid(built) and built.has_size_of(town) }

  built = with_matching(town, symmetry, site, :building)
  if has_solid_block(built) or not are_streets_connected(built) { none } else { built }
}

fn with_matching(take town: Town, symmetry: Symmetry, spot: Spot, square: Square) -> Town {
  proved require town.squares.contains(spot), symmetry.fits(town.squares.width, town.squares.height)
  claim never panics
  claim result.has_size_of(old town)

  for matching in symmetry.matching(town, spot) { town.squares.set(matching, square) }
  town
}

// Four buildings in a square look heavy, and their numbers have few sides to speak of.
pub fn has_solid_block(town: Town) -> Bool {
  claim never panics
  claim if not result {
    every corner: Spot { not is_solid_block(town, corner) }
  }

  town.buildings().any(corner => {
    right = Spot { ..corner, x: corner.x + 1 }
    below = Spot { ..corner, y: corner.y + 1 }
    [right, below, Spot { x: right.x, y: below.y }].all(
      spot => town.squares.contains(spot) and not town.is_street(spot)
    )
  })
}

// Returns true if there are streets, and one can walk from each to all the others.
pub fn are_streets_connected(town: Town) -> Bool {
  claim never panics
  claim if result { is_connected(town) }

  start = town.streets().first() else return false
  var unvisited = copy town, frontier: List<Spot> = [start]
  while frontier.pop() is some(spot) {
    invariant every other: Spot {
      if unvisited.is_street(other) { town.is_street(other) }
    }

    invariant every district: Set<Spot> {
      if is_cut_off(town, district) {
        every other: Spot {
          if town.is_street(other) and (frontier.has(other) or not unvisited.is_street(other)) {
            district.has(other) == district.has(start)
          }
        }
      }
    }

    decreases (unvisited.squares.count(square => square is :street), frontier.size)

    if not unvisited.is_street(spot) { continue }
    unvisited.squares.set(spot, :building)
    frontier.extend(spot.neighbors())
  }

  unvisited.streets().is_empty()
}
