// Draws a puzzle's pages in SVG. The shapes that they share are in art.svg.
import markup
import ./grid { Spot }
import ./puzzle { Puzzle }
import ./solver { Grade }
import ./town { Town }
import ./wording

const art: Html = embed "art.svg"

// Lengths are in pixels. The shapes in art.svg are drawn for this square and this banner.
const square_size = 48
const banner_height = 132
const margin = 32
const label_margin = 68  // Labels stand beyond the glow of a lamp that's on the board's edge.
const footer_height = 104
const min_page_width = 480  // The title and the footer need this much.

const instructions: List<Text> = [
  "Draw lamps in the streets until every street square is lit.",
  "A lamp shines along its row and column until a building stops it.",
  "No lamp may shine on another.",
  "A number counts the lamps directly beside it, not diagonally.",
]

pub type Page { width: Int, height: Int, content: Html }

// This is given no lamps, so it can't give one away.
pub fn puzzle_page(town: Town, grade: Grade, seed: u64, has_labels: Bool = false) -> Page {
  frame = Frame(town, has_labels)
  frame.page("""
    <rect width="{frame.width}" height="{frame.height}" fill="#fff"/>
    {frame.banner(grade, seed)}
    <g transform="translate({frame.board_left} {frame.board_top})">
    <g stroke="#9aa0bf">{street_lines(frame)}</g>
    {buildings(town)}
    <rect width="{frame.board_width}" height="{frame.board_height}" fill="none" stroke="#171c40" stroke-width="4"/>
    </g>
    <g fill="#2b3060">{frame.labels()}{frame.footer(instructions)}</g>
    """)
}

pub fn answer_page(puzzle: Puzzle, seed: u64, has_labels: Bool = false) -> Page {
  frame = Frame(puzzle.town, has_labels)
  lamps = puzzle.lamps.keys()
  summary = "The answer has {lamps.size.with_noun("lamp", "lamps")}."
  frame.page("""
    <rect width="{frame.width}" height="{frame.height}" fill="#10142e"/>
    {frame.banner(puzzle.grade, seed)}
    <g transform="translate({frame.board_left} {frame.board_top})">
    <rect width="{frame.board_width}" height="{frame.board_height}" fill="#5e3f3c"/>
    {lamps.map(lamp => beams(puzzle.town, lamp))}
    <g stroke="#3a2430" stroke-opacity=".3">{street_lines(frame)}</g>
    {buildings(puzzle.town)}
    <rect width="{frame.board_width}" height="{frame.board_height}" fill="none" stroke="#39427f" stroke-width="4"/>
    {lamps.map(lantern)}
    </g>
    <g fill="#dfe2ff">{frame.labels()}{frame.footer([summary] + hardest_step(puzzle.grade))}</g>
    """)
}

fn hardest_step(grade: Grade) -> List<Text> {
  (first_line, second_line) = match grade {
    :easy => ("a number needs all of its free sides,", "or already has all of its lamps.")
    :medium => ("a dark square has just one place left", "from which it can be lit.")
    :hard => (
      "a lamp can't stand where it would at once leave",
      "a number wrong, or a square with no way to be lit.",
    )
    :expert => ("a lamp can't stand where, a few steps later,", "it would lead to a broken rule.")
  }

  ["The hardest step is “{grade.step}”:", first_line, second_line]
}

// Returns an SVG file that has the pages side by side.
pub fn document(pages: [Page]) -> Text {
  var placed = List<Html>(), width = 0, height = 0
  for page in pages {
    placed.push("<g transform=\"translate({width} 0)\">\n{page.content}\n</g>\n")
    width += page.width
    height = max(height, page.height)
  }

  svg: Html = """
    <svg xmlns="http://www.w3.org/2000/svg" width="{width}" height="{height}" viewBox="0 0 {width} {height}" font-family="Georgia, 'DejaVu Serif', serif" text-anchor="middle">
    <title>Light Every Street</title>
    {art}{placed}</svg>

    """
  svg.xml()
}

// The size of a page, and where its board goes.
type Frame {
  width: Int,
  height: Int,
  board_left: Int,
  board_top: Int,
  board_width: Int,
  board_height: Int,
  has_labels: Bool,
}

fn Frame.new(town: Town, has_labels: Bool) -> Frame {
  // The board has a square for each of the town's, and is centered between the banner and the
  // footer.
  claim result.board_width == town.squares.width * square_size
  claim result.board_height == town.squares.height * square_size
  claim result.board_left > 0 and 2 * result.board_left + result.board_width == result.width
  claim banner_height < result.board_top
  claim result.board_top + result.board_height + footer_height <= result.height

  board_width = town.squares.width * square_size
  board_height = town.squares.height * square_size
  board_margin = if has_labels { label_margin } else { margin }
  board_top = banner_height + board_margin
  width = max(board_width + 2 * board_margin, min_page_width)
  height = board_top + board_height + footer_height + margin
  Frame {
    width,
    height,
    board_left: (width - board_width) / 2,
    board_top,
    board_width,
    board_height,
    has_labels,
  }
}

fn Frame.page(self, take content: Html) -> Page { Page { width: @width, height: @height, content } }

fn Frame.banner(self, grade: Grade, seed: u64) -> Html {
  """
    <rect width="{@width}" height="{banner_height}" fill="url(#sky)"/>
    <rect width="{@width}" height="{banner_height}" fill="url(#stars)"/>
    <use href="#moon" x="{@width - 46}" y="38"/>
    <rect width="{@width}" height="{banner_height}" fill="url(#skyline)"/>
    <text x="{@width / 2}" y="50" font-size="30" fill="#ffe39a">Light Every Street</text>
    <text x="{@width / 2}" y="75" font-size="14" fill="#dfe2ff">{grade.name}: {grade.step} · no. {seed}</text>
    """
}

// Each column's letters go above the board, and each row's number to its left.
fn Frame.labels(self) -> List<Html> {
  var labels = List<Html>()
  if not @has_labels { return labels }

  for column in 0..@board_width / square_size {
    x = @board_left + column * square_size + square_size / 2
    labels.push(label(x, @board_top - 28, wording.column_name(column)))
  }

  for row in 0..@board_height / square_size {
    y = @board_top + row * square_size + square_size / 2 + 6
    labels.push(label(@board_left - 40, y, wording.row_name(row)))
  }

  labels
}

fn label(x: Int, y: Int, name: Str) -> Html {
  "<text x=\"{x}\" y=\"{y}\" font-family=\"Verdana, 'DejaVu Sans', sans-serif\" font-size=\"17\">{name}</text>\n"
}

fn Frame.footer(self, lines: [Text]) -> List<Html> {
  var texts = List<Html>()
  for index, line in lines {
    y = @board_top + @board_height + 40 + 21 * index
    texts.push("<text x=\"{@width / 2}\" y=\"{y}\" font-size=\"13\">{line}</text>\n")
  }

  texts
}

fn street_lines(frame: Frame) -> List<Html> {
  var lines = List<Html>()
  for x in square_size..frame.board_width by square_size {
    lines.push("<line x1=\"{x}\" x2=\"{x}\" y2=\"{frame.board_height}\"/>")
  }

  for y in square_size..frame.board_height by square_size {
    lines.push("<line y1=\"{y}\" y2=\"{y}\" x2=\"{frame.board_width}\"/>")
  }

  lines
}

fn buildings(town: Town) -> List<Html> { town.buildings().map(spot => building(town, spot)) }

// A building shows its number, or else its windows.
fn building(town: Town, spot: Spot) -> Html {
  x = spot.x * square_size
  y = spot.y * square_size
  style = (spot.x + 2 * spot.y) % 3  // Buildings that stand side by side differ.
  front: Html = if town.number_at(spot) is some(number) {
    "<text x=\"{x + 24}\" y=\"{y + 38}\" font-family=\"Verdana, 'DejaVu Sans', sans-serif\" font-size=\"24\" font-weight=\"bold\" fill=\"#fff\">{number}</text>"
  } else {
    "<use href=\"#windows{style}\" x=\"{x}\" y=\"{y}\"/>"
  }

  "<use href=\"#house{style}\" x=\"{x}\" y=\"{y}\"/>{front}\n"
}

// Draws a lamp's light from the middle of its square, in each direction, as far as it reaches.
fn beams(town: Town, lamp: Spot) -> Html {
  reach = town.reach(lamp)
  x = lamp.x * square_size + square_size / 2
  y = lamp.y * square_size + square_size / 2
  rays = [
    (0, reach.right - lamp.x),
    (90, reach.bottom - lamp.y),
    (180, lamp.x - reach.left),
    (270, lamp.y - reach.top),
  ]

  Html.join(rays.map(((degrees, squares)) => beam(x, y, degrees, squares)))
}

fn beam(x: Int, y: Int, degrees: Int, squares: Int) -> Html {
  length = squares * square_size + square_size / 2
  "<use href=\"#beam\" transform=\"translate({x} {y}) rotate({degrees}) scale({length} 1)\"/>\n"
}

fn lantern(lamp: Spot) -> Html {
  "<use href=\"#lamp\" x=\"{lamp.x * square_size}\" y=\"{lamp.y * square_size}\"/>\n"
}
