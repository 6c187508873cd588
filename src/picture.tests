import ./sketch { sketch_of, town_of }

const example = "..*2* *.... 3*... *2.*#"

// Returns what follows each `start` in the picture, up to the end of that line.
fn elements(svg: Str, start: Str) -> List<Text> {
  drawn = svg.split_text("</defs>").last() else panic("a split has a last part")
  drawn.split_text(start).list()[1..].map(rest => copy rest.cut('\n').0)
}

fn attribute(element: Str, name: Str) -> Int {
  value = element.cut_text(" {name}=\"").1 else panic("there's no {name}")
  value.cut('"').0.to_int() else panic("{name} isn't a number")
}

fn spot_of(element: Str) -> Spot {
  Spot { x: attribute(element, "x") / 48, y: attribute(element, "y") / 48 }
}

// Reads the buildings and their numbers back from a picture of the example's size.
fn town_in(svg: Str) -> Town {
  var drawn = Town(5, 4)
  for house in elements(svg, "<use href=\"#house") {
    drawn.squares.set(spot_of(house), :building)
    if house.cut_text("<text").1 is some(label) {
      number = label.cut('>').1 else panic("a tag ends")
      drawn.squares.set(spot_of(label), :numbered(Int(number[0] - '0')))
    }
  }

  drawn
}

test "the puzzle's page shows the town, the grade and the seed, and no lamps" {
  svg = document([puzzle_page(town_of(example), :medium, 7)])
  expect sketch_of(town_in(svg), Set()) == example.replace("*", ".")
  expect svg.contains(">medium: last light · no. 7<")
  expect not svg.contains("#lamp")
}
