import ./board { Board, boards_in }
import ./drawing { Bounds, Drawing, Ink, Shape }
import ./maker { made }
import ./sketch { puzzle_of, sketch_of, town_of }

const example = "..*2* *.... 3*... *2.*#"

fn board_of(drawing: Drawing) -> Board {
  [board] = boards_in(drawing) else panic("a page has one board")
  board
}

fn has_line(page: Drawing, line: Str) -> Bool { page.shapes.any(shape => shape.text == line) }

test "the pages show a known puzzle, with one line for its grade and seed, and one for its lamps" {
  puzzle = Drawing(document([puzzle_page(town_of(example), :medium, 7)]))
  answer = Drawing(document([answer_page(puzzle_of(example), 7)]))
  expect board_of(puzzle).sketch() == example.replace("*", ".")
  expect board_of(answer).sketch() == example
  expect has_line(puzzle, "medium: last light · no. 7")
  expect has_line(answer, "The answer has 6 lamps.")
}

// A reader could open the file as text, and find what a viewer doesn't show.
test "the puzzle's file doesn't refer to a lamp or a beam, even out of sight" {
  svg = document([puzzle_page(town_of(example), :medium, 7)])
  expect not svg.contains("#lamp") and not svg.contains("#beam")
}

test "a lamp's beams end at the nearest building or edge" {
  drawn = beams(town_of("..... ..#.. #.... ..... ..... ....."), Spot { x: 2, y: 2 })
  expect drawn.text().lines().map(line => copy line.cut_text("translate").1 else "") == [
    `(120 120) rotate(0) scale(120 1)"/>`,
    `(120 120) rotate(90) scale(168 1)"/>`,
    `(120 120) rotate(180) scale(72 1)"/>`,
    `(120 120) rotate(270) scale(24 1)"/>`,
  ]
}

test "two pages stand side by side" {
  page = answer_page(puzzle_of(example), 7)
  both = Drawing(document([page, page]))
  expect both.bounds.width() == 2 * page.width and both.bounds.height() == page.height

  [left, right] = boards_in(both) else panic("there are two boards")
  expect right.frame.left == left.frame.left + page.width and right.frame.top == left.frame.top
  expect left.frame == board_of(Drawing(document([page]))).frame
}

// Tries towns that are tiny, wide, tall and square, and narrower and wider than the title.
fn each_puzzle() -> Puzzle {
  (width, height, grade) =
    each((3, 3, Grade.easy), (14, 4, Grade.medium), (5, 12, Grade.hard), (9, 9, Grade.expert))
  made(width, height, grade, u64(each(0..2)))
}

const longest_seed = u64.max_value()

fn puzzle_drawing(puzzle: Puzzle, has_labels: Bool = false) -> Drawing {
  Drawing(document([puzzle_page(puzzle.town, puzzle.grade, longest_seed, has_labels)]))
}

fn answer_drawing(puzzle: Puzzle, has_labels: Bool = false) -> Drawing {
  Drawing(document([answer_page(puzzle, longest_seed, has_labels)]))
}

fn each_drawing(puzzle: Puzzle) -> Drawing {
  has_labels = each(false, true)
  if each(false, true) {
    answer_drawing(puzzle, has_labels)
  } else {
    puzzle_drawing(puzzle, has_labels)
  }
}

test "a viewer sees the town on both pages, and its lamps on the answer's alone" {
  puzzle = each_puzzle()
  has_labels = each(false, true)
  expect board_of(puzzle_drawing(puzzle, has_labels)).sketch() == sketch_of(puzzle.town, Set())
  expect board_of(answer_drawing(puzzle, has_labels)).sketch()
    == sketch_of(puzzle.town, puzzle.lamps)
}

test "the frame fits the town exactly, and lines divide it into squares" {
  puzzle = each_puzzle()
  board = board_of(each_drawing(puzzle))
  frame = board.frame
  expect frame.width() == 48 * puzzle.town.squares.width
  expect frame.height() == 48 * puzzle.town.squares.height

  var expected = Set<Bounds>()
  for x in frame.left + 48..frame.right by 48 {
    expected.add(Bounds { ..frame, left: x, right: x })
  }

  for y in frame.top + 48..frame.bottom by 48 {
    expected.add(Bounds { ..frame, top: y, bottom: y })
  }

  expect Set.of(board.shapes.filter(shape => shape.kind is :line).map(line => line.bounds))
    == expected
}

test "nothing is drawn off the page, and no caption runs into the board or another caption" {
  page = each_drawing(each_puzzle())
  frame = board_of(page).frame
  expect page.shapes.all(shape => page.bounds.encloses(shape.bounds))
  expect frame.left == page.bounds.right - frame.right

  captions = page.shapes.filter(shape => shape.kind is :text and shape.text.size > 1)
  for caption in captions {
    expect not caption.bounds.overlaps(frame)
    expect captions.count(other => other.bounds.overlaps(caption.bounds)) == 1
  }
}

test "on the answer's page, beams cover every street and touch no building" {
  puzzle = each_puzzle()
  board = board_of(answer_drawing(puzzle))
  light = board.shapes.filter(shape => shape.part == "beam").map(shape => shape.bounds)
  expect light.all(beam => board.frame.encloses(beam))
  for spot in puzzle.town.squares.spots() {
    square = board.square(spot)
    if puzzle.town.is_street(spot) {
      // A lamp's beams start at the middle of its square, so there it takes two of them.
      middle = square.left + 24
      halves = [Bounds { ..square, right: middle }, Bounds { ..square, left: middle }]
      expect halves.all(half => light.any(beam => beam.encloses(half)))
    } else {
      expect not light.any(beam => beam.overlaps(square))
    }
  }
}

test "on the puzzle's page, every street is blank" {
  puzzle = each_puzzle()
  board = board_of(puzzle_drawing(puzzle, each(false, true)))
  marks = board.shapes.filter(shape => not shape.bounds.encloses(board.frame))
  for street in puzzle.town.streets() {
    expect not marks.any(mark => mark.bounds.overlaps(board.square(street)))
  }
}

fn is_solid(shape: Shape) -> Bool {
  shape.kind is :rect
    and shape.is_filled
    and not shape.inks.is_empty()
    and shape.inks.all(ink => ink.opacity == 1.0)
}

// From 0 for black to 1 for white.
fn lightness(ink: Ink) -> F64 { ink.color.to_oklab().0 }

// Returns how much lighter each of a shape's inks makes the shape that's behind it.
fn contrasts(shape: Shape, behind: Shape) -> List<F64> {
  if shape.inks.is_empty() { panic("a pattern has no contrast") }
  shape.inks.map(ink => (lightness(ink) - lightness(behind.inks[0])) * ink.opacity)
}

fn Drawing.contrasts(self, at: Int) -> List<F64> {
  shape = @shapes[at]
  behind = @shapes[..at].last_where(
    other => is_solid(other) and other.bounds.encloses(shape.bounds)
  ) else panic("the page has a background")
  contrasts(shape, behind)
}

test "nothing is painted over, and every text and line stands out from its background" {
  page = each_drawing(each_puzzle())
  for at, shape in page.shapes {
    expect not page.shapes[at + 1..].any(
      later => is_solid(later) and later.bounds.encloses(shape.bounds)
    )
    if shape.kind is :text {
      expect page.contrasts(at).all(contrast => contrast.abs() > 0.5) and shape.bounds.height() >= 9
    }

    if shape.kind is :line {
      expect page.contrasts(at).all(contrast => contrast.abs() > 0.02)
    }

    // The frame is on the board's edge, so it's seen against the page.
    if shape.kind is :rect and not shape.is_filled {
      expect contrasts(shape, page.shapes[0]).all(contrast => contrast.abs() > 0.1)
    }
  }
}

test "a number is large, and stands out from the house that it's on" {
  board = board_of(each_drawing(each_puzzle()))
  for at, number in board.shapes {
    if number.kind is not :text { continue }
    house = board.shapes[at - 1]
    expect house.part.starts_with("house") and number.bounds.height() >= 15
    expect contrasts(number, house).all(contrast => contrast.abs() > 0.5)
  }
}

test "the answer glows: each lamp has a bright halo, and its beams lighten the street to their ends" {
  puzzle = each_puzzle()
  page = answer_drawing(puzzle)
  for at, shape in page.shapes {
    if shape.part == "beam" {
      expect page.contrasts(at)[0] > 0.1 and page.contrasts(at).all(contrast => contrast > 0.04)
    }
  }

  board = board_of(page)
  halos = board.shapes.filter(shape => shape.part == "lamp" and shape.kind is :circle)
  expect halos.all(halo => lightness(halo.inks[0]) * halo.inks[0].opacity > 0.9)
  for lamp in puzzle.lamps {
    expect halos.count(halo => halo.bounds.encloses(board.square(lamp))) == 1
  }
}

// Returns the page's words, apart from the numbers on its buildings, from the top down.
fn captions_of(page: Drawing) -> Text {
  frame = board_of(page).frame
  captions = page.shapes.filter(shape => shape.kind is :text and not frame.encloses(shape.bounds))
  captions.sorted_by(caption => caption.bounds.top).map(caption => copy caption.text).join(" ")
}

// The name of each grade's step, and what the answer's page says of it, as in README.md's table.
table step_of(grade: Grade) -> (Str, Str) {
  :easy   => ("counting", "a number needs all of its free sides, or already has all of its lamps.")
  :medium => ("last light", "a dark square has just one place left from which it can be lit.")
  :hard   => ("blocking", "a lamp can't stand where it would at once leave a number wrong, or a square with no way to be lit.")
  :expert => ("what if", "a lamp can't stand where, a few steps later, it would lead to a broken rule.")
}

test "each page names its own grade and seed, and gives the rules or explains its hardest step" {
  puzzle = each_puzzle()
  (step, reasoning) = step_of(puzzle.grade)
  heading = "Light Every Street {puzzle.grade.name}: {step} · no. 18446744073709551615"
  expect captions_of(puzzle_drawing(puzzle))
    == [
      heading,
      "Draw lamps in the streets until every street square is lit.",
      "A lamp shines along its row and column until a building stops it.",
      "No lamp may shine on another.",
      "A number counts the lamps directly beside it, not diagonally.",
    ].join(" ")
  expect captions_of(answer_drawing(puzzle))
    == "{heading} The answer has {puzzle.lamps.size} lamps. The hardest step is “{step}”: {reasoning}"
}

// Allows for wide letters and for a tail, which a drawing's own estimate doesn't.
fn room_for(label: Shape) -> Bounds {
  spare = label.bounds.width() / 4
  Bounds {
    ..label.bounds,
    left: label.bounds.left - spare,
    right: label.bounds.right + spare,
    bottom: label.bounds.bottom + 4,
  }
}

test "each column and row has its label, which is large and touches nothing else" {
  (width, height) = each((3, 3), (7, 4), (8, 4), (100, 3), (3, 100))
  puzzle = made(width, height, :easy, 1)
  page = if each(false, true) { answer_drawing(puzzle, true) } else { puzzle_drawing(puzzle, true) }
  frame = board_of(page).frame
  labels = page.shapes.filter(
    shape => shape.kind is :text and shape.text.size <= 3 and not frame.overlaps(shape.bounds)
  )
  expect labels.size == width + height

  for x, label in labels[..width] {
    expect label.text == wording.column_name(x) and label.bounds.bottom < frame.top
    expect (label.bounds.left + label.bounds.right) / 2 == frame.left + 48 * x + 24
  }

  for y, label in labels[width..] {
    expect label.text == "{y + 1}" and label.bounds.right < frame.left
    expect (label.bounds.top + label.bounds.bottom) / 2 == frame.top + 48 * y + 24
  }

  for label in labels {
    room = room_for(label)
    expect label.bounds.height() >= 12 and page.bounds.encloses(room)
    expect page.shapes.filter(shape => shape.bounds.overlaps(room)) == [page.shapes[0], label]
  }
}
