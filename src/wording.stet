// Puts a worked solution into words, and names the columns and rows that it refers to.
import ./grid { Spot }
import ./puzzle { Puzzle }
import ./solver { BrokenRule, Step }

pub fn worked_solution(puzzle: Puzzle, seed: u64) -> Text {
  size = "{puzzle.town.squares.width} by {puzzle.town.squares.height}"
  var text = "Light Every Street no. {seed}: {size}, {puzzle.grade.name}\n"
  for index, step in solver.explain(puzzle) { text.add("{index + 1}. {describe(step)}\n") }
  text + "Solved.\n"
}

fn describe(step: Step) -> Text {
  squares = step.squares.map(square_name).join(", ")
  effect = if not step.has_lamps {
    "rules out {squares}"
  } else if step.squares.size == 1 {
    "needs a lamp at {squares}"
  } else {
    "needs lamps at {squares}"
  }

  match step.reason {
    :counting(building, number) => "Counting: {number_name(building, number)} {effect}."
    :last_light(dark) => "Last light: {square_name(dark)} {effect}."
    :blocking(broken) => "Blocking: a lamp at {squares} would leave {describe_broken(broken)}."
    :what_if(argument) => {
      var text = "What if a lamp stood at {squares}?\n"
      for link in argument.chain { text.add("    {describe(link)}\n") }
      text + "    That would leave {describe_broken(argument.broken)}."
    }
  }
}

fn describe_broken(rule: BrokenRule) -> Text {
  match rule {
    :dark(street) => "{square_name(street)} dark"
    :short(building, number) => "{number_name(building, number)} short"
    :too_many(building, number) => "{number_name(building, number)} with too many"
  }
}

fn number_name(building: Spot, number: Int) -> Text { "the {number} at {square_name(building)}" }

fn square_name(spot: Spot) -> Text { column_name(spot.x) + row_name(spot.y) }

pub fn column_name(x: Size) -> Text {
  letter = Char(u8(Int('A') + x % 26))
  if x < 26 { "{letter}" } else { "{column_name(x / 26 - 1)}{letter}" }
}

pub fn row_name(y: Size) -> Text { "{y + 1}" }
