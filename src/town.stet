// A town's streets and buildings, and how far light travels in it.
import ./grid { Grid, Side, Spot }

pub type Number = Int where 0 <= it <= 4
pub type Square = street | building | numbered(Number)

pub data Town { squares: Grid<Square> }

// Returns a town that has no buildings yet.
pub fn Town.new(width: Side, height: Side) -> Town {
  Town { squares: grid.filled(width, height, Square.street) }
}

pub fn Town.is_street(self, spot: Spot) -> Bool {
  @squares.contains(spot) and @squares.at(spot) is :street
}

pub fn Town.number_at(self, spot: Spot) -> Number? {
  if @squares.contains(spot) and @squares.at(spot) is :numbered(number) { number } else { none }
}

pub fn Town.streets(self) -> List<Spot> { @squares.spots().filter(spot => @is_street(spot)) }

pub fn Town.buildings(self) -> List<Spot> { @squares.spots().filter(spot => not @is_street(spot)) }

pub fn Town.streets_beside(self, spot: Spot) -> List<Spot> {
  spot.neighbors().filter(neighbor => @is_street(neighbor))
}

// The last column or row that a lamp's light reaches in each direction.
pub data Reach { left: Int, right: Int, top: Int, bottom: Int }

pub fn Town.reach(self, lamp: Spot) -> Reach {
  require @is_street(lamp)

  var left = lamp.x, right = lamp.x, top = lamp.y, bottom = lamp.y
  while @is_street(Spot { x: left - 1, y: lamp.y }) { left -= 1 }
  while @is_street(Spot { x: right + 1, y: lamp.y }) { right += 1 }
  while @is_street(Spot { x: lamp.x, y: top - 1 }) { top -= 1 }
  while @is_street(Spot { x: lamp.x, y: bottom + 1 }) { bottom += 1 }
  Reach { left, right, top, bottom }
}

// Lists the squares that a lamp would light, its own among them. They are also the squares from
// which this one can be lit.
pub fn Town.lit_by(self, lamp: Spot) -> List<Spot> {
  require @is_street(lamp)

  reach = @reach(lamp)
  var lit = List<Spot>()
  for x in reach.left..reach.right + 1 { lit.push(Spot { x, y: lamp.y }) }
  for y in reach.top..reach.bottom + 1 {
    if y != lamp.y { lit.push(Spot { x: lamp.x, y }) }
  }

  lit
}
