// Towns for tests, drawn as text. Rows are separated by spaces. A square is `.` for a street, `*`
// for a street with a lamp, `#` for a building, or a digit for a numbered building.
import random
import ./grid { Spot }
import ./puzzle { Puzzle }
import ./town { Town }

pub fn town_of(sketch: Str) -> Town {
  rows = sketch.words().list()
  var result = Town(rows[0].size, rows.size)
  for y, row in rows {
    for x, symbol in row.bytes {
      if symbol == '#' { result.squares.set(Spot { x, y }, :building) }
      if symbol.is_digit() {
        result.squares.set(Spot { x, y }, :numbered(Int(symbol - '0')))
      }
    }
  }

  result
}

pub fn puzzle_of(sketch: Str) -> Puzzle {
  Puzzle.of(town_of(sketch)) else panic("this town has one answer")
}

pub fn lamps_of(sketch: Str) -> Set<Spot> {
  var lamps = Set<Spot>()
  for y, row in sketch.words().list() {
    for x, symbol in row.bytes {
      if symbol == '*' { lamps.add(Spot { x, y }) }
    }
  }

  lamps
}

pub fn sketch_of(town: Town, lamps: Set<Spot>) -> Text {
  var sketch = ""
  for spot in town.squares.spots() {
    if spot.x == 0 and spot.y > 0 { sketch.add(" ") }
    match town.squares.at(spot) {
      :street => sketch.add(if lamps.has(spot) { "*" } else { "." })
      :building => sketch.add("#")
      :numbered(number) => sketch.add("{number}")
    }
  }

  sketch
}

// Returns a town of up to 5 by 5, with lamps that answer it. It may have other answers too.
pub fn random_sketch(seed: Int) -> Text {
  var rng = random.new(seed)
  var result = Town(rng.between(1, 5), rng.between(3, 5)), lamps = Set<Spot>()
  var spots = result.squares.spots()
  for spot in spots {
    if rng.chance(0.25) { result.squares.set(spot, :building) }
  }

  rng.shuffle(edit spots)
  for spot in spots {
    if result.is_street(spot) and not result.lit_by(spot).any(other => lamps.has(other)) {
      lamps.add(spot)
    }
  }

  for spot in result.buildings() {
    number = spot.neighbors().count(side => lamps.has(side))
    if rng.chance(0.7) { result.squares.set(spot, :numbered(number)) }
  }

  sketch_of(result, lamps)
}
