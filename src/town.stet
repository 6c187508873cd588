// A town's streets and buildings, and how far light travels in it.
import ./grid { Grid, Side, Spot }

pub type Number = Int where 0 <= it <= 4
pub type Square = street | building | numbered(Number)

pub data Town { squares: Grid<Square> }

// Returns a town that has no buildings yet.
pub fn Town.new(width: Side, height: Side) -> Town {
  Town { squares: grid.filled(width, height, Square.street) }
}

pub fn Town.is_street(self, spot: Spot) -> Bool {
  @squares.contains(spot) and @squares.at(spot) is :street
}

pub fn Town.number_at(self, spot: Spot) -> Number? {
  if @squares.contains(spot) and @squares.at(spot) is :numbered(number) { number } else { none }
}

pub spec fn Town.has_size_of(self, other: Town) -> Bool {
  @squares.width == other.squares.width and @squares.height == other.squares.height
}

// The two towns differ in their numbers at most.
pub spec fn Town.has_streets_of(self, other: Town) -> Bool {
  @has_size_of(other) and every spot: Spot { @is_street(spot) == other.is_street(spot) }
}

pub fn Town.streets(self) -> List<Spot> {
  claim every spot: Spot { result.has(spot) == @is_street(spot) }

  @squares.spots().filter(spot => @is_street(spot))
}

pub fn Town.buildings(self) -> List<Spot> {
  claim every spot: Spot {
    result.has(spot) == (@squares.contains(spot) and not @is_street(spot))
  }

  @squares.spots().filter(spot => not @is_street(spot))
}

pub fn Town.streets_beside(self, spot: Spot) -> List<Spot> {
  spot.neighbors().filter(neighbor => @is_street(neighbor))
}

// Two squares see each other if they share a row or a column, with only street from one to the
// other.
pub spec fn Town.sees(self, a: Spot, b: Spot) -> Bool {
  (a.y == b.y and @is_row_clear(a.y, min(a.x, b.x), max(a.x, b.x)))
    or (a.x == b.x and @is_column_clear(a.x, min(a.y, b.y), max(a.y, b.y)))
}

pub spec fn Town.is_row_clear(self, y: Int, left: Int, right: Int) -> Bool {
  every spot: Spot {
    if spot.y == y and left <= spot.x <= right { @is_street(spot) }
  }
}

pub spec fn Town.is_column_clear(self, x: Int, top: Int, bottom: Int) -> Bool {
  every spot: Spot {
    if spot.x == x and top <= spot.y <= bottom { @is_street(spot) }
  }
}

// The last column or row that a lamp's light reaches in each direction.
pub data Reach { left: Int, right: Int, top: Int, bottom: Int }

pub fn Town.reach(self, lamp: Spot) -> Reach {
  require @is_street(lamp)
  claim result.left <= lamp.x <= result.right and result.top <= lamp.y <= result.bottom
  claim every spot: Spot {
    @sees(lamp, spot)
      == ((spot.y == lamp.y and result.left <= spot.x <= result.right)
        or (spot.x == lamp.x and result.top <= spot.y <= result.bottom))
  }

  var left = lamp.x, right = lamp.x, top = lamp.y, bottom = lamp.y
  while @is_street(Spot { x: left - 1, y: lamp.y }) {
    invariant left <= lamp.x and @is_row_clear(lamp.y, left, lamp.x)

    left -= 1
  }

  while @is_street(Spot { x: right + 1, y: lamp.y }) {
    invariant lamp.x <= right and @is_row_clear(lamp.y, lamp.x, right)

    right += 1
  }

  while @is_street(Spot { x: lamp.x, y: top - 1 }) {
    invariant top <= lamp.y and @is_column_clear(lamp.x, top, lamp.y)

    top -= 1
  }

  while @is_street(Spot { x: lamp.x, y: bottom + 1 }) {
    invariant lamp.y <= bottom and @is_column_clear(lamp.x, lamp.y, bottom)

    bottom += 1
  }

  Reach { left, right, top, bottom }
}

// Lists the squares that a lamp would light, its own among them. They are also the squares from
// which this one can be lit.
pub fn Town.lit_by(self, lamp: Spot) -> List<Spot> {
  require @is_street(lamp)
  claim every spot: Spot { result.has(spot) == @sees(lamp, spot) }

  reach = @reach(lamp)
  var lit = List<Spot>()
  for x in reach.left..reach.right + 1 {
    invariant every spot: Spot {
      lit.has(spot) == (spot.y == lamp.y and reach.left <= spot.x < x)
    }

    lit.push(Spot { x, y: lamp.y })
  }

  for y in reach.top..reach.bottom + 1 {
    invariant every spot: Spot {
      lit.has(spot)
        == ((spot.y == lamp.y and reach.left <= spot.x <= reach.right)
          or (spot.x == lamp.x and reach.top <= spot.y < y))
    }

    if y != lamp.y { lit.push(Spot { x: lamp.x, y }) }
  }

  lit
}
