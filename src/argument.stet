// Argues one blocking or what-if step: supposes a lamp, and follows it until a rule is broken.
part of solver

// The easy steps that follow from a supposed lamp, and the rule that they leave broken.
pub data Argument { chain: List<Step>, broken: BrokenRule }

pub type BrokenRule = dark(Spot) | short(Spot, Number) | too_many(Spot, Number)

// A lamp that's supposed on a sheet, and may be followed for this many rounds.
type Supposition { solver: read Solver, sheet: read Sheet, lamp: Spot, rounds: Size }
  claim @solver.fits(@sheet) and @solver.places.contains(@lamp)

// No answer that agrees with the sheet has the lamp.
spec fn Supposition.is_false(self) -> Bool {
  every lamps: Set<Spot> {
    if @solver.is_possible(@sheet.marks, lamps) { not lamps.has(@lamp) }
  }
}

// The lamp has to be one that's refuted within its rounds.
fn Supposition.argument(self) -> Argument {
  claim if succeeds { @is_false() }

  @ordered_against_skipping(@shortened_argument())
}

// Leaves out each step that the argument can do without. Fewer steps never break more rules, so a
// step that's needed once stays needed.
fn Supposition.shortened_argument(self) -> Argument {
  claim if succeeds { @is_false() }

  var argument = @argue(offered => offered.sorted_by(spot => @solver.priority(spot)))
    else panic("this lamp is refuted")
  for spare in reverse argument.sources() {
    argument = @argue_from(argument.sources().filter(source => source != spare)) else continue
  }

  argument
}

// A step may be there only to save a round, and a reader could then skip it. This moves the step
// that relies on it to the front of its round, where nothing else has prepared it.
fn Supposition.ordered_against_skipping(self, take argument: Argument) -> Argument {
  for first in argument.sources() {
    sources = [first] + argument.sources().filter(source => source != first)
    moved = @argue_from(sources) else panic("a round's order doesn't matter")
    if @count_skippable(moved) < @count_skippable(argument) { argument = moved }
  }

  argument
}

// Counts the steps without which the others, taken in their order, still break a rule.
fn Supposition.count_skippable(self, argument: Argument) -> Int {
  sources = argument.sources()
  sources.count(skipped => {
    var trial = copy @sheet
    @solver.place_lamp(edit trial, @lamp)
    for source in sources.filter(source => source != skipped) {
      if @solver.easy_step(trial, source) is some(step) { @solver.take_step(edit trial, step) }
      if @solver.first_broken_rule(trial) is not none { return true }
    }

    false
  })
}

fn Argument.sources(self) -> List<Spot> {
  @chain.map(step => match step.reason {
    :counting(source, _) | :last_light(source) => source
    :blocking(_) | :what_if(_) => panic("a chain has only easy steps")
  })
}

// Uses the rules of these squares alone, and within a round takes them in this order.
fn Supposition.argue_from(self, sources: [Spot]) -> Argument? {
  @argue(offered => sources.filter(source => offered.has(source)))
}

// Follows the lamp until any rule is broken. In each round, `choose` is given the squares that
// offer a step, and returns those whose step is to be taken.
fn Supposition.argue(self, choose: fn([Spot]) -> List<Spot>) -> Argument? {
  claim if succeeds and result is not none { @is_false() }

  var trial = copy @sheet, chain = List<Step>()
  @solver.place_lamp(edit trial, @lamp)
  if @solver.first_broken_rule(trial) is some(broken) { return Argument { chain, broken } }

  for _ in 0..@rounds {
    invariant @implies(trial)

    offered = @solver.offering_steps(trial)
    trial.to_review.clear()
    for source in choose(offered) {
      step = @solver.easy_step(trial, source) else continue  // The round's others did its work.
      @solver.take_step(edit trial, step)
      chain.push(step)
      if @solver.first_broken_rule(trial) is some(broken) { return Argument { chain, broken } }
    }
  }

  none
}

// The trial's marks are true of every answer that agrees with the sheet and has the lamp.
spec fn Supposition.implies(self, trial: Sheet) -> Bool {
  @solver.fits(trial) and every lamps: Set<Spot> {
    if @solver.is_possible(@sheet.marks, lamps) and lamps.has(@lamp) {
      @solver.is_possible(trial.marks, lamps)
    }
  }
}

fn Solver.first_broken_rule(self, sheet: Sheet) -> BrokenRule? {
  proved require @fits(sheet)
  claim every lamps: Set<Spot> {
    if @is_possible(sheet.marks, lamps) { result is none }
  }

  broken = sheet.to_review.filter(spot => @is_broken(sheet, spot))
  spot = try broken.min_by(spot => (spot.y, spot.x))
  prove broken.has(spot)
  prove @is_broken(sheet, spot)
  number = @town.number_at(spot) else return :dark(spot)
  has_too_many = sheet.count(@places.at(spot), :lamp) > number
  if has_too_many { :too_many(spot, number) } else { :short(spot, number) }
}

fn Solver.is_broken(self, sheet: Sheet, spot: Spot) -> Bool {
  proved require @fits(sheet), @places.contains(spot)
  claim every lamps: Set<Spot> {
    if @is_possible(sheet.marks, lamps) { not result }
  }

  _ = @forced_by(sheet, spot) catch Contradiction(_) { return true }
  false
}
