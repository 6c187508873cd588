// Argues one blocking or what-if step: supposes a lamp, and follows it until a rule is broken.
part of solver

// The easy steps that follow from a supposed lamp, and the rule that they leave broken.
pub data Argument { chain: List<Step>, broken: BrokenRule }

pub type BrokenRule = dark(Spot) | short(Spot, Number) | too_many(Spot, Number)

spec fn Solver.is_ruled_out(self, sheet: Sheet, lamp: Spot) -> Bool {
  every lamps: Set<Spot> {
    if @is_possible(sheet.marks, lamps) { not lamps.has(lamp) }
  }
}

// Leaves out each step that the argument can do without. Fewer steps never break more rules, so a
// step that's needed once stays needed.
fn Solver.shortened_argument(self, sheet: Sheet, refutation: Refutation) -> Argument {
  proved require @fits(sheet), @places.contains(refutation.lamp)
  claim if succeeds { @is_ruled_out(sheet, refutation.lamp) }

  var argument = @argue(sheet, refutation, offered => offered.sorted_by(spot => @priority(spot)))
    else panic("this lamp is refuted")
  for spare in reverse argument.sources() {
    others = argument.sources().filter(source => source != spare)
    argument = @argue_from(sheet, refutation, others) else continue
  }

  argument
}

// A step may be there only to save a round, and a reader could then skip it. This moves the step
// that relies on it to the front of its round, where nothing else has prepared it.
fn Solver.reordered(
  self,
  sheet: Sheet,
  refutation: Refutation,
  take argument: Argument,
) -> Argument {
  proved require @fits(sheet), @places.contains(refutation.lamp)

  for first in argument.sources() {
    sources = [first] + argument.sources().filter(source => source != first)
    moved = @argue_from(sheet, refutation, sources) else panic("a round's order doesn't matter")
    if @count_skippable(sheet, refutation.lamp, moved)
        < @count_skippable(sheet, refutation.lamp, argument) {
      argument = moved
    }
  }

  argument
}

// Counts the steps without which the others, taken in their order, still break a rule.
fn Solver.count_skippable(self, sheet: Sheet, lamp: Spot, argument: Argument) -> Int {
  proved require @fits(sheet), @places.contains(lamp)

  sources = argument.sources()
  sources.count(skipped => {
    var trial = copy sheet
    @place_lamp(edit trial, lamp)
    for source in sources.filter(source => source != skipped) {
      if @easy_step(trial, source) is some(step) { @take_step(edit trial, step) }
      if @first_broken_rule(trial) is not none { return true }
    }

    false
  })
}

fn Argument.sources(self) -> List<Spot> {
  @chain.map(step => match step.reason {
    :counting(source, _) | :last_light(source) => source
    :blocking(_) | :what_if(_) => panic("a chain has only easy steps")
  })
}

// Uses the rules of these squares alone, and within a round takes them in this order.
fn Solver.argue_from(self, sheet: Sheet, refutation: Refutation, sources: [Spot]) -> Argument? {
  proved require @fits(sheet), @places.contains(refutation.lamp)

  @argue(sheet, refutation, offered => sources.filter(source => offered.has(source)))
}

// Follows the lamp until any rule is broken. In each round, `choose` is given the squares that
// offer a step, and returns those whose step is to be taken.
fn Solver.argue(
  self,
  sheet: Sheet,
  refutation: Refutation,
  choose: fn([Spot]) -> List<Spot>,
) -> Argument? {
  proved require @fits(sheet), @places.contains(refutation.lamp)
  claim if succeeds and result is not none { @is_ruled_out(sheet, refutation.lamp) }

  var trial = copy sheet, chain = List<Step>()
  @place_lamp(edit trial, refutation.lamp)
  if @first_broken_rule(trial) is some(broken) { return Argument { chain, broken } }

  for _ in 0..refutation.rounds {
    invariant @follows_from(trial, sheet, refutation.lamp)

    offered = @offering_steps(trial)
    trial.to_review.clear()
    for source in choose(offered) {
      step = @easy_step(trial, source) else continue  // The round's other steps did its work.
      @take_step(edit trial, step)
      chain.push(step)
      if @first_broken_rule(trial) is some(broken) { return Argument { chain, broken } }
    }
  }

  none
}

// The trial's marks are true of every answer that agrees with the sheet and has this lamp.
spec fn Solver.follows_from(self, trial: Sheet, sheet: Sheet, lamp: Spot) -> Bool {
  @fits(trial) and every lamps: Set<Spot> {
    if @is_possible(sheet.marks, lamps) and lamps.has(lamp) { @is_possible(trial.marks, lamps) }
  }
}

fn Solver.first_broken_rule(self, sheet: Sheet) -> BrokenRule? {
  proved require @fits(sheet)
  claim every lamps: Set<Spot> {
    if @is_possible(sheet.marks, lamps) { result is none }
  }

  broken = sheet.to_review.filter(spot => @is_broken(sheet, spot))
  spot = try broken.min_by(spot => (spot.y, spot.x))
  prove broken.has(spot)
  prove @is_broken(sheet, spot)
  number = @town.number_at(spot) else return :dark(spot)
  has_too_many = sheet.count(@places.at(spot), :lamp) > number
  if has_too_many { :too_many(spot, number) } else { :short(spot, number) }
}

fn Solver.is_broken(self, sheet: Sheet, spot: Spot) -> Bool {
  proved require @fits(sheet), @places.contains(spot)
  claim every lamps: Set<Spot> {
    if @is_possible(sheet.marks, lamps) { not result }
  }

  _ = @forced_by(sheet, spot) catch Contradiction(_) { return true }
  false
}
