// Works a puzzle one step at a time, in an order that a reader can follow.
part of solver

// A step gives each of its squares a lamp, or rules them all out. They're in reading order.
pub data Step { reason: Reason, squares: List<Spot>, has_lamps: Bool }

pub type Reason = counting(building: Spot, number: Number) | last_light(dark: Spot)

pub fn explain(puzzle: Puzzle) -> List<Step> {
  require puzzle.grade is :easy | :medium

  solver = Solver(puzzle.town, puzzle.grade)
  var sheet = Sheet(puzzle.town), steps = List<Step>()
  solver.take_easy_steps(edit sheet, edit steps) catch Contradiction(_) {
    panic("a puzzle has an answer")
  }

  steps
}

// Does what `settle` does, but one step at a time: counting first, and then in reading order.
fn Solver.take_easy_steps(self, edit sheet: Sheet, edit steps: List<Step>) {
  loop {
    sheet.to_review = sheet.to_review.filter(source => @offers_step(sheet, source))
    source = sheet.to_review.min_by(spot => @priority(spot)) else return
    step = @easy_step(sheet, source) else panic("this square offers a step")
    @take_step(edit sheet, step)
    steps.push(step)
  }
}

// Counting starts from a building, and a last light from a street.
fn Solver.priority(self, source: Spot) -> (Bool, Int, Int) {
  (@town.is_street(source), source.y, source.x)
}

fn Solver.offers_step(self, sheet: Sheet, source: Spot) -> Bool {
  @forced_by(sheet, source) is not none and sheet.count(@places.at(source), :open) > 0
}

// Returns the step that this square's rule offers, if that would decide an open square.
fn Solver.easy_step(self, sheet: Sheet, source: Spot) -> Step? {
  has_lamps = try @forced_by(sheet, source)
  open = @places.at(source).filter(place => sheet.marks.at(place) is :open)
  if open.is_empty() { return none }

  reason: Reason = if @town.number_at(source) is some(number) {
    :counting(source, number)
  } else {
    :last_light(source)
  }

  Step { reason, squares: open.sorted_by(place => (place.y, place.x)), has_lamps }
}

fn Solver.take_step(self, edit sheet: Sheet, step: Step) {
  for square in step.squares {
    if step.has_lamps { @place_lamp(edit sheet, square) } else { @cross_out(edit sheet, square) }
  }
}
