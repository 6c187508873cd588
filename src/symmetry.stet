// The ways in which a town's buildings can match each other.
import ./grid { Side, Spot }
import ./town { Town }

pub type Symmetry =
  | half_turn     // the same when it's upside down
  | quarter_turn  // the same from all four sides, for a square town
  | mirror        // the same left to right, and top to bottom

pub fn Symmetry.fits(self, width: Side, height: Side) -> Bool {
  self is not :quarter_turn or width == height
}

// Lists the squares that have to match this one, itself among them.
pub fn Symmetry.matching(self, town: Town, spot: Spot) -> List<Spot> {
  require town.squares.contains(spot), @fits(town.squares.width, town.squares.height)

  far = Spot { x: town.squares.width - 1 - spot.x, y: town.squares.height - 1 - spot.y }
  match self {
    :half_turn => [spot, far]
    :quarter_turn => [spot, Spot { x: far.y, y: spot.x }, far, Spot { x: spot.y, y: far.x }]
    :mirror => [spot, Spot { x: far.x, y: spot.y }, far, Spot { x: spot.x, y: far.y }]
  }
}

// Turning or flipping the town puts each street on a street.
pub spec fn Symmetry.holds(self, town: Town) -> Bool {
  last_x = town.squares.width - 1
  last_y = town.squares.height - 1
  every spot: Spot {
    if town.is_street(spot) {
      match self {
        :half_turn => town.is_street(Spot { x: last_x - spot.x, y: last_y - spot.y })
        :quarter_turn => last_x == last_y and town.is_street(Spot { x: last_y - spot.y, y: spot.x })
        :mirror => town.is_street(Spot { ..spot, x: last_x - spot.x })
          and town.is_street(Spot { ..spot, y: last_y - spot.y })
      }
    }
  }
}

pub fn Symmetry.check(self, town: Town) -> Bool {
  claim if result { @holds(town) }

  @fits(town.squares.width, town.squares.height)
    and town.streets().all(street => @matching(town, street).all(spot => town.is_street(spot)))
}
