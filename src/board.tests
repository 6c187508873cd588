// Reads a town back from its picture, going by the frame that's drawn around it.
import ./drawing { Bounds, Drawing, Shape }
import ./grid { Spot }

const side = 48  // of a square, in pixels

pub data Board { frame: Bounds, shapes: List<Shape> }

// Lists the picture's boards, each with the shapes that are wholly or partly inside its frame.
pub fn boards_in(drawing: Drawing) -> List<Board> {
  frames = drawing.shapes.filter(shape => shape.kind is :rect and not shape.is_filled)
  frames.map(frame => Board {
    frame: frame.bounds,
    shapes: drawing.shapes.filter(shape => shape.bounds.overlaps(frame.bounds)),
  })
}

pub fn Board.square(self, spot: Spot) -> Bounds {
  left = @frame.left + spot.x * side
  top = @frame.top + spot.y * side
  Bounds { left, top, right: left + side, bottom: top + side }
}

// Returns what the board shows, as in sketch.tests, with `?` for a square that makes no sense.
pub fn Board.sketch(self) -> Text {
  rows = List.filled_by(@frame.height() / side, y => {
    List.filled_by(@frame.width() / side, x => @symbol(@square(Spot { x, y }))).join("")
  })

  rows.join(" ")
}

fn Board.symbol(self, square: Bounds) -> Text {
  inside = @shapes.filter(shape => shape.part != "beam" and square.encloses(shape.bounds))
  var names = inside.map(shape => name_of(shape))
  names.dedup()
  is_built_on = inside.any(shape => shape.bounds == square)
  match names[..] {
    [] => "."
    ["lamp"] => "*"
    ["house", "windows"] if is_built_on => "#"
    ["house", number] if is_built_on and number.size == 1 => number
    else => "?"
  }
}

// Houses and windows come in several styles, whose ids end in a digit.
fn name_of(shape: Shape) -> Text {
  if shape.kind is :text { shape.text } else { shape.part.trim_chars(digits) }
}

const digits = ascii_set("0123456789")
