// Chooses the steps of a worked solution, in an order that a reader can follow.
part of solver

// A step gives each of its squares a lamp, or rules them all out. They're in reading order.
pub data Step { reason: Reason, squares: List<Spot>, has_lamps: Bool }

pub type Reason =
  | counting(building: Spot, number: Number)
  | last_light(dark: Spot)
  | blocking(broken: BrokenRule)
  | what_if(argument: Argument)

spec fn Step.agrees_with(self, lamps: Set<Spot>) -> Bool {
  every square in @squares { lamps.has(square) == @has_lamps }
}

fn Step.grade(self) -> Grade {
  match @reason {
    :counting(_, _) => :easy
    :last_light(_) => :medium
    :blocking(_) => :hard
    :what_if(_) => :expert
  }
}

pub fn explain(puzzle: Puzzle) -> List<Step> {
  // The steps place the answer's lamps and no others, and rule none of them out.
  claim every step in result { step.agrees_with(puzzle.lamps) }
  claim every lamp in puzzle.lamps {
    any step in result { step.has_lamps and step.squares.has(lamp) }
  }

  // The hardest kind of step is the puzzle's grade.
  claim every step in result { Int(step.grade()) <= Int(puzzle.grade) }
  claim any step in result { step.grade() == puzzle.grade }

  steps = Solver(puzzle.town, puzzle.grade).worked_steps() catch Contradiction(_) {
    panic("a puzzle has an answer")
  }

  is_complete =
    puzzle.lamps.all(lamp => steps.any(step => step.has_lamps and step.squares.has(lamp)))
  is_graded = steps.all(step => Int(step.grade()) <= Int(puzzle.grade))
    and steps.any(step => step.grade() == puzzle.grade)
  if not is_complete or not is_graded {
    panic("the grade's steps, and no easier ones, finish a puzzle")
  }

  steps
}

fn Solver.worked_steps(self) -> List<Step> {
  // No step is a guess, even in a town that has several answers.
  claim every lamps: Set<Spot> {
    if succeeds and is_answer(@town, lamps) {
      every step in result { step.agrees_with(lamps) }
    }
  }

  var sheet = Sheet(@town), steps = List<Step>()
  @take_easy_steps(edit sheet, edit steps)
  for refutation in @needed_refutations() {
    invariant every lamps: Set<Spot> {
      if is_answer(@town, lamps) { @is_true_of(sheet, steps, lamps) }
    }

    step = @hard_step(sheet, refutation)
    @take_step(edit sheet, step)
    steps.push(step)
    @take_easy_steps(edit sheet, edit steps)
  }

  steps
}

spec fn Solver.is_true_of(self, sheet: Sheet, steps: [Step], lamps: Set<Spot>) -> Bool {
  @is_possible(sheet.marks, lamps) and every step in steps { step.agrees_with(lamps) }
}

// Does what `settle` does, but one step at a time: counting first, and then in reading order.
fn Solver.take_easy_steps(self, edit sheet: Sheet, edit steps: List<Step>) {
  proved require @fits(sheet)
  claim if succeeds { @fits(sheet) }
  claim every lamps: Set<Spot> {
    if succeeds and @is_true_of(old sheet, old steps, lamps) { @is_true_of(sheet, steps, lamps) }
  }

  loop {
    sheet.to_review = @offering_steps(sheet)
    source = sheet.to_review.min_by(spot => @priority(spot)) else return
    step = @easy_step(sheet, source) else panic("this square offers a step")
    @take_step(edit sheet, step)
    steps.push(step)
  }
}

// Counting starts from a building, and a last light from a street.
fn Solver.priority(self, source: Spot) -> (Bool, Int, Int) {
  (@town.is_street(source), source.y, source.x)
}

// Lists the squares under review whose rule would decide an open square.
fn Solver.offering_steps(self, sheet: Sheet) -> List<Spot> {
  proved require @fits(sheet)
  claim if succeeds {
    every source in result { @places.contains(source) }
  }

  sheet.to_review.filter(source => {
    @forced_by(sheet, source) is not none and sheet.count(@places.at(source), :open) > 0
  })
}

// Returns the step that this square's rule offers, if that would decide an open square.
fn Solver.easy_step(self, sheet: Sheet, source: Spot) -> Step? {
  proved require @fits(sheet)
  require @places.contains(source)
  claim every lamps: Set<Spot> {
    if succeeds and result is some(step) and @is_possible(sheet.marks, lamps) {
      step.agrees_with(lamps)
    }
  }

  has_lamps = try @forced_by(sheet, source)
  open = @places.at(source).filter(place => sheet.marks.at(place) is :open)
  if open.is_empty() { return none }

  reason: Reason = if @town.number_at(source) is some(number) {
    :counting(source, number)
  } else {
    :last_light(source)
  }

  Step { reason, squares: open.sorted_by(place => (place.y, place.x)), has_lamps }
}

fn Solver.take_step(self, edit sheet: Sheet, step: Step) {
  proved require @fits(sheet)
  require every square in step.squares { @places.contains(square) }
  claim @fits(sheet)
  claim every lamps: Set<Spot> {
    if @is_possible((old sheet).marks, lamps) and step.agrees_with(lamps) {
      @is_possible(sheet.marks, lamps)
    }
  }

  for square in step.squares {
    if step.has_lamps { @place_lamp(edit sheet, square) } else { @cross_out(edit sheet, square) }
  }
}

// A hard step without its argument: a lamp here would break a rule within this many rounds.
type Refutation { lamp: Spot, rounds: Size }

// Takes the first hard step wherever the easy ones run out, and then drops each of those, last
// first, that the rest can do without.
fn Solver.needed_refutations(self) -> List<Refutation> {
  claim if succeeds {
    every refutation in result { @places.contains(refutation.lamp) }
  }

  var sheet = Sheet(@town), taken = List<(Sheet, Refutation)>()
  @settle(edit sheet)
  while @first_refutation(sheet) is some(refutation) {
    taken.push((sheet, refutation))
    @cross_out(edit sheet, refutation.lamp)
    @settle(edit sheet)
  }

  var needed = List<Refutation>()
  for (before, refutation) in reverse taken {
    if not @is_finished_by(before, needed) { needed.insert(0, refutation) }
  }

  needed
}

fn Solver.first_refutation(self, sheet: Sheet) -> Refutation? {
  proved require @fits(sheet)
  claim if result is some(refutation) { @places.contains(refutation.lamp) }

  open = sheet.marked(:open)
  for rounds in [blocking_rounds, what_if_rounds] {
    lamp = open.first_where(spot => @is_lamp_refuted(sheet, spot, rounds)) else continue
    return Refutation { lamp, rounds }
  }

  none
}

// Leaving steps out only leaves fewer marks. So each of the others still finds its square open, and
// can't have become a step of an easier kind.
fn Solver.is_finished_by(self, take sheet: Sheet, refutations: [Refutation]) -> Bool {
  proved require @fits(sheet), every refutation in refutations { @places.contains(refutation.lamp) }

  for refutation in refutations {
    if not @is_lamp_refuted(sheet, refutation.lamp, refutation.rounds) { return false }
    @cross_out(edit sheet, refutation.lamp)
    @settle(edit sheet)
  }

  sheet.marked(:open).is_empty()
}

fn Solver.hard_step(self, sheet: Sheet, refutation: Refutation) -> Step {
  proved require @fits(sheet), @places.contains(refutation.lamp)
  claim every lamps: Set<Spot> {
    if succeeds and @is_possible(sheet.marks, lamps) { result.agrees_with(lamps) }
  }

  Refutation { lamp, rounds } = refutation
  argument = Supposition { solver: self, sheet, lamp, rounds }.argument()
  reason: Reason = if rounds == blocking_rounds {
    :blocking(argument.broken)
  } else {
    :what_if(argument)
  }

  Step { reason, squares: [lamp], has_lamps: false }
}
