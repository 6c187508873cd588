// Reads an SVG file as a viewer would, to find what's painted where. It follows references and
// transforms, and panics at anything that it doesn't know, since that might hide or move a shape.
import colors { Color }

// In pixels, from the picture's top left corner.
pub data Bounds { left: Int, top: Int, right: Int, bottom: Int }

pub fn Bounds.width(self) -> Int { @right - @left }

pub fn Bounds.height(self) -> Int { @bottom - @top }

pub fn Bounds.encloses(self, other: Bounds) -> Bool {
  @left <= other.left and other.right <= @right and @top <= other.top and other.bottom <= @bottom
}

pub fn Bounds.overlaps(self, other: Bounds) -> Bool {
  @left < other.right and other.left < @right and @top < other.bottom and other.top < @bottom
}

pub type Kind = rect | circle | line | path | text

pub data Ink { color: Color, opacity: F64 }

pub data Shape {
  kind: Kind,
  part: Text,       // the id of the piece of art that it belongs to, if any
  bounds: Bounds,   // only the first point of a path, and an estimate for a text
  inks: List<Ink>,  // one for a plain color, each of a gradient's, and none for a pattern
  is_filled: Bool,
  text: Text,
}

// The shapes are in the order that they're painted.
pub data Drawing { bounds: Bounds, shapes: List<Shape> }

pub fn Drawing.new(svg: Str) -> Drawing {
  root = parse(svg)
  if root.get("xmlns") != "http://www.w3.org/2000/svg" { panic("this isn't SVG") }

  bounds = Bounds { left: 0, top: 0, right: root.number("width"), bottom: root.number("height") }
  if root.name != "svg" or root.get("viewBox") != "0 0 {bounds.right} {bounds.bottom}" {
    panic("the picture is scaled or cropped")
  }

  var shapes = List<Shape>()
  paint(root, root, Pen {}, edit shapes)
  Drawing { bounds, shapes }
}

data Element {
  name: Text,
  attributes: Map<Text, Text>,
  text: Text = "",
  children: List<Element> = [],
}

// Reads just the plain XML that the pictures are written in. A viewer shows nothing for a file that
// isn't well formed, so this is strict.
fn parse(svg: Str) -> Element {
  var unclosed: List<Element> = [element_of("file")]
  for piece in (svg.strip_prefix("<") else panic("the file starts with a tag")).split('<') {
    (tag, some(text)) = piece.cut('>') else panic("a tag has no end")
    if not tag.starts_with("/") { unclosed.push(element_of(tag.trim_suffix("/"))) }
    if tag.starts_with("/") or tag.ends_with("/") {
      closed = unclosed.pop() else panic("the file is open")
      if tag.starts_with("/") and tag != "/{closed.name}" { panic("{closed.name} isn't closed") }
      unclosed[unclosed.size - 1].children.push(closed)
    }

    unclosed[unclosed.size - 1].text.add(unescaped(text))
  }

  [file] = unclosed else panic("an element isn't closed")
  [root] = file.children else panic("the file has one element")
  root
}

fn element_of(tag: Str) -> Element {
  name = tag.cut(' ').0
  var attributes = Map<Text, Text>(), rest = tag[name.size..]
  while rest != "" {
    (key, some(quoted)) = rest.cut_text(`="`) else panic("an attribute has no value: {tag}")
    (value, some(after)) = quoted.cut('"') else panic("a value has no end: {tag}")
    [word] = key.words().list() else panic("an attribute has no name: {tag}")
    if key != " {word}" or attributes.has(word) { panic("an attribute is out of place: {tag}") }
    attributes[word] = unescaped(value)
    rest = after
  }

  Element { name, attributes }
}

fn unescaped(text: Str) -> Text {
  plain = text.replace("&#39;", "'")
  if plain.has('&') { panic("unknown escape: {text}") }
  plain
}

fn Element.get(self, name: Str) -> Text? { copy @attributes.get(name) }

fn Element.number(self, name: Str) -> Int { whole(@get(name) else "0") }

fn Element.fraction(self, name: Str) -> F64 { fraction(@get(name) else "1") }

fn fraction(text: Str) -> F64 { "0{text}".to_float() else panic("{text} isn't a fraction") }

fn whole(text: Str) -> Int { text.to_int() else panic("{text} isn't a whole number") }

fn Element.with_id(self, id: Str) -> List<Element> {
  if @get("id") == id { [self] } else { @children.flat_map(child => child.with_id(id)) }
}

fn Element.lookup(self, reference: Str) -> Element {
  id = reference.strip_prefix("#") else panic("{reference} is outside the file")
  [found] = @with_id(id) else panic("there isn't exactly one {reference}")
  found
}

type Move = translate(Int, Int) | scale(Int, Int) | quarter_turn

// Reads a transform, such as "translate(24 72) rotate(90)".
fn moves_of(transform: Str) -> List<Move> {
  var moves = List<Move>()
  for call in transform.split(')') {
    match call.replace("(", " ").words().list()[..] {
      [] => {}
      ["translate", x, y] => moves.push(:translate(whole(x), whole(y)))
      ["scale", x, y] => moves.push(:scale(whole(x), whole(y)))
      ["rotate", degrees] if whole(degrees) % 90 == 0 =>
        moves.grow_by(whole(degrees).floor_mod(360) / 90, :quarter_turn)
      else => panic("unknown transform: {transform}")
    }
  }

  moves
}

// What an element inherits from those around it.
data Pen {
  moves: List<Move> = [],
  part: Text = "",
  opacity: F64 = 1.0,
  styles: Map<Text, Text> = Map(),
}

const styles: List<Text> = [
  "fill", "stroke", "stroke-opacity", "stroke-width", "font-size", "text-anchor",
]

const other_attributes = "xmlns id href transform opacity viewBox x y width height x1 y1 x2 y2 cx cy r d stroke-linejoin font-family font-weight"

fn Pen.inside(take self, element: Element) -> Pen {
  for name, value in element.attributes {
    if styles.has(name) {
      @styles[name] = value
    } else if not other_attributes.words().has(name) {
      panic("unknown attribute: {name}")
    }
  }

  @moves.append(moves_of(element.get("transform") else ""))
  @opacity *= element.fraction("opacity")
  self
}

fn Pen.style(self, name: Str, default: Str) -> Text { copy @styles.get(name) else default }

fn Pen.point(self, x: Int, y: Int) -> (Int, Int) {
  var point = (x, y)
  for move in reverse @moves {
    point = match move {
      :translate(right, down) => (point.0 + right, point.1 + down)
      :scale(wider, taller) => (point.0 * wider, point.1 * taller)
      :quarter_turn => (-point.1, point.0)
    }
  }

  point
}

fn Pen.bounds(self, x1: Int, y1: Int, x2: Int, y2: Int) -> Bounds {
  a = @point(x1, y1)
  b = @point(x2, y2)
  Bounds { left: min(a.0, b.0), top: min(a.1, b.1), right: max(a.0, b.0), bottom: max(a.1, b.1) }
}

fn paint(root: Element, element: Element, outer: Pen, edit shapes: List<Shape>) {
  var pen = outer.inside(element)
  match element.name {
    "defs" | "title" => {}
    "svg" | "g" => for child in element.children { paint(root, child, pen, edit shapes) }
    "use" => {
      reference = element.get("href") else panic("a use has no href")
      if pen.part == "" { pen.part = reference.trim_prefix("#") }
      pen.moves.push(:translate(element.number("x"), element.number("y")))
      paint(root, root.lookup(reference), pen, edit shapes)
    }
    else => shapes.push(shape_of(root, element, pen))
  }
}

fn shape_of(root: Element, element: Element, pen: Pen) -> Shape {
  kind = Kind.from_name(element.name) else panic("unknown element: {element.name}")
  is_filled = kind is not :line and pen.style("fill", "#000") != "none"
  if not is_filled and whole(pen.style("stroke-width", "1")) <= 0 { panic("a line has no width") }

  inks = if is_filled {
    inks_of(root, pen.style("fill", "#000"), pen.opacity)
  } else {
    inks_of(
      root,
      pen.style("stroke", "none"),
      pen.opacity * fraction(pen.style("stroke-opacity", "1")),
    )
  }

  bounds = bounds_of(kind, element, pen)
  Shape { kind, part: pen.part, bounds, inks, is_filled, text: element.text }
}

fn inks_of(root: Element, value: Str, opacity: F64) -> List<Ink> {
  reference = value.strip_prefix("url(") else return [Ink { color: color_of(value), opacity }]
  stops = root.lookup(reference.trim_suffix(")")).children.filter(child => child.name == "stop")
  stops.map(stop => Ink {
    color: color_of(stop.get("stop-color") else "#000"),
    opacity: opacity * stop.fraction("stop-opacity"),
  })
}

fn color_of(text: Str) -> Color { colors.parse(text) else panic("{text} isn't a color") }

fn bounds_of(kind: Kind, element: Element, pen: Pen) -> Bounds {
  x = element.number("x")
  y = element.number("y")
  match kind {
    :rect => pen.bounds(x, y, x + element.number("width"), y + element.number("height"))
    :line => {
      pen.bounds(
        element.number("x1"),
        element.number("y1"),
        element.number("x2"),
        element.number("y2"),
      )
    }
    :circle => {
      (cx, cy, r) = (element.number("cx"), element.number("cy"), element.number("r"))
      pen.bounds(cx - r, cy - r, cx + r, cy + r)
    }
    :path => {
      outline = (element.get("d") else "").replace("-", " -")
      numbers = outline.split_in(separators).filter(word => word != "")
      pen.bounds(whole(numbers[0]), whole(numbers[1]), whole(numbers[0]), whole(numbers[1]))
    }
    :text => {
      if pen.style("text-anchor", "start") != "middle" { panic("a text isn't centered") }

      // A letter is about half as wide as its font's size, and three quarters as tall.
      size = whole(pen.style("font-size", "16"))
      half_width = element.text.char_count() * size / 4
      pen.bounds(x - half_width, y - size * 3 / 4, x + half_width, y)
    }
  }
}

const separators = ascii_set_where(c => c == ' ' or c.is_letter())

fn svg_of(content: Str) -> Text {
  `<svg xmlns="http://www.w3.org/2000/svg" width="99" height="50" viewBox="0 0 99 50">`
    + content
    + "</svg>"
}

test "a piece of art is painted where its reference's transforms put it" {
  svg = svg_of("""
    <defs><rect id="bar" y="-2" width="1" height="4" opacity=".5"/></defs>
    <g transform="translate(10 0)" fill="#f00">
    <use href="#bar" transform="translate(5 20) rotate(90) scale(7 1)"/>
    </g>
    """)
  [bar] = Drawing(svg).shapes else panic("there's one shape")
  expect bar.bounds == Bounds { left: 13, top: 20, right: 17, bottom: 27 }
  expect bar.part == "bar" and bar.inks == [Ink { color: colors.rgb(255, 0, 0), opacity: 0.5 }]
}
