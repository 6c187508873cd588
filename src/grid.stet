// A rectangle that holds a value for each square.

// This limit only keeps a grid's area within what a List can hold.
pub const max_side = 16_777_216

pub type Side = Int where 1 <= it <= max_side

// A square's column and row, counted from 0 at the top left. It may be outside a grid.
pub data Spot { x: Int, y: Int }

pub fn Spot.neighbors(self) -> [Spot; 4] {
  [
    Spot { x: @x - 1, y: @y },
    Spot { x: @x + 1, y: @y },
    Spot { x: @x, y: @y - 1 },
    Spot { x: @x, y: @y + 1 },
  ]
}

pub type Grid<T> { pub readonly width: Side, pub readonly height: Side, cells: List<T> }
  where cells.size == width * height

pub fn filled<T: Copy>(width: Side, height: Side, value: T) -> Grid<T> {
  claim result.width == width and result.height == height
  claim every spot: Spot {
    if result.contains(spot) { identical(result.at(spot), value) }
  }

  Grid { width, height, cells: List.filled(width * height, value) }
}

pub fn Grid.contains(self, spot: Spot) -> Bool { 0 <= spot.x < @width and 0 <= spot.y < @height }

pub fn Grid.at(self, spot: Spot) -> read T {
  require @contains(spot)

  @cells[spot.y * @width + spot.x]
}

pub spec fn Grid.count(self, test: fn(T) -> Bool) -> Int { @cells.count(test) }

pub fn Grid.set(edit self, spot: Spot, take value: T) {
  require @contains(spot)
  claim @width == old @width and @height == old @height
  claim identical(@at(spot), old value)
  claim every other: Spot {
    if @contains(other) and other != spot { identical(@at(other), (old self).at(other)) }
  }

  @cells[spot.y * @width + spot.x] = value
}

// Lists every square, in reading order.
pub fn Grid.spots(self) -> List<Spot> {
  claim every spot: Spot { result.has(spot) == @contains(spot) }

  var spots = List<Spot>()
  for y in 0..@height {
    for x in 0..@width { spots.push(Spot { x, y }) }
  }

  spots
}

test "setting a square changes that square alone" {
  var grid = filled(3, 2, false)
  chosen = Spot { x: each(0..3), y: each(0..2) }
  grid.set(chosen, true)
  expect grid.spots().size == 6
  expect grid.spots().filter(spot => grid.at(spot)) == [chosen]
}
