// Towns for tests, drawn as text. Rows are separated by spaces. A square is `.` for a street, `*`
// for a street with a lamp, `#` for a building, or a digit for a numbered building.
import ./grid { Spot }
import ./town { Town }

pub fn town_of(sketch: Str) -> Town {
  rows = sketch.words().list()
  var result = Town(rows[0].size, rows.size)
  for y, row in rows {
    for x, symbol in row.bytes {
      if symbol == '#' { result.squares.set(Spot { x, y }, :building) }
      if symbol.is_digit() {
        result.squares.set(Spot { x, y }, :numbered(Int(symbol - '0')))
      }
    }
  }

  result
}

pub fn lamps_of(sketch: Str) -> Set<Spot> {
  var lamps = Set<Spot>()
  for y, row in sketch.words().list() {
    for x, symbol in row.bytes {
      if symbol == '*' { lamps.add(Spot { x, y }) }
    }
  }

  lamps
}
