// Finds lamps as a reader would, by steps that never guess.
import ./answer { is_answer }
import ./grid { Grid, Spot }
import ./puzzle { Puzzle }
import ./town { Number, Town }

part argument, steps

// Each grade allows its own kind of step, and those of the grades above it in this table.
pub table Grade | step: Str {
  easy          | "counting"
  medium        | "last light"
  hard          | "blocking"
  expert        | "what if"
}

// A what-if looks only this many rounds ahead, so that a reader can follow it without an eraser.
const what_if_rounds = 3

// Blocking is a what-if that looks no further than the lamp itself.
const blocking_rounds = 0

// The rules can't all be kept, given the marks that have been made.
pub data Contradiction {}

// How far the solver got. The town is solved if no square is undecided.
pub data Progress { lamps: Set<Spot>, undecided: List<Spot> }

pub spec fn Progress.agrees_with(self, lamps: Set<Spot>) -> Bool {
  every spot: Spot { @undecided.has(spot) or @lamps.has(spot) == lamps.has(spot) }
}

// Takes every step that the grade allows. The order of the steps doesn't affect the result.
pub fn solve(town: Town, grade: Grade) -> Progress {
  // No step is a guess: every answer agrees with each square that was decided.
  claim every lamps: Set<Spot> {
    if is_answer(town, lamps) { succeeds and result.agrees_with(lamps) }
  }

  claim if succeeds {
    every spot in result.undecided { town.squares.contains(spot) }
  }

  claim terminates
  claim never panics

  solver = Solver(town, grade)
  var sheet = Sheet(town)
  solver.settle(edit sheet)
  loop {
    invariant every lamps: Set<Spot> {
      if is_answer(town, lamps) { solver.is_possible(sheet.marks, lamps) }
    }

    decreases sheet.open_count()

    // Blocking is much quicker than a what-if, so it goes first.
    if grade is :hard | :expert and solver.rule_out_lamps(edit sheet, blocking_rounds) { continue }
    if grade is :expert and solver.rule_out_lamps(edit sheet, what_if_rounds) { continue }
    break
  }

  Progress { lamps: Set.of(sheet.marked(:lamp)), undecided: sheet.marked(:open) }
}

// This grade's steps solve the town, and no easier grade's do.
pub spec fn has_grade(town: Town, grade: Grade) -> Bool {
  is_solvable(town, grade) and every easier: Grade {
    if Int(easier) < Int(grade) { not is_solvable(town, easier) }
  }
}

// Returns the easiest grade whose steps solve the town, or none if no grade's do.
pub fn grade_of(town: Town) -> Grade? {
  claim if result is some(grade) { has_grade(town, grade) }
  claim if result is none {
    every grade: Grade { not is_solvable(town, grade) }
  }

  for grade in Grade.all {
    if is_solvable(town, grade) { return grade }
  }

  none
}

pub fn is_solvable(town: Town, grade: Grade) -> Bool {
  progress = solve(town, grade) catch Contradiction(_) { return false }
  progress.undecided.is_empty()
}

// Neither a lit square nor a crossed one can hold a lamp. A crossed street still needs light.
type Mark = open | lamp | lit | crossed

spec fn allows(marks: Grid<Mark>, lamps: Set<Spot>) -> Bool {
  every spot: Spot {
    if marks.contains(spot) and marks.at(spot) is not :open {
      lamps.has(spot) == (marks.at(spot) is :lamp)
    }
  }
}

// The pencil marks so far, and the squares whose rule is worth another look because of them.
type Sheet { marks: Grid<Mark>, to_review: List<Spot> }

fn Sheet.new(town: Town) -> Sheet {
  claim every spot in result.to_review { result.marks.contains(spot) }
  claim result.marks.width == town.squares.width and result.marks.height == town.squares.height
  claim every lamps: Set<Spot> {
    if is_answer(town, lamps) { allows(result.marks, lamps) }
  }

  var marks = grid.filled(town.squares.width, town.squares.height, Mark.crossed)
  streets = town.streets()
  for at, street in streets {
    invariant every spot: Spot {
      if marks.contains(spot) { marks.at(spot) is not :lamp }
    }

    invariant every done in streets[..at] { marks.at(done) is :open }

    marks.set(street, :open)
  }

  Sheet { marks, to_review: town.squares.spots() }
}

spec fn Sheet.open_count(self) -> Int { @marks.count(mark => mark is :open) }

// A square is only queued for review when one is decided, so the solver runs out of work.
spec fn Sheet.follows(self, before: Sheet) -> Bool {
  @open_count() < before.open_count()
    or (@open_count() == before.open_count() and @to_review.size <= before.to_review.size)
}

fn Sheet.marked(self, mark: Mark) -> List<Spot> {
  claim every spot: Spot {
    result.has(spot) == (@marks.contains(spot) and @marks.at(spot) == mark)
  }

  @marks.spots().filter(spot => @marks.at(spot) == mark)
}

fn Sheet.count(self, spots: [Spot], mark: Mark) -> Int {
  spots.count(spot => @marks.at(spot) == mark)
}

// What a step has shown about one square.
type Finding { spot: Spot, has_lamp: Bool }

// `places` lists where the lamps that matter to each square could stand: in sight of a street, or
// beside a building.
type Solver { town: Town, grade: Grade, places: Grid<List<Spot>> }
  claim @places.width == @town.squares.width and @places.height == @town.squares.height
  claim every spot: Spot {
    if @places.contains(spot) { are_places(@town, spot, @places.at(spot)) }
  }

spec fn are_places(town: Town, square: Spot, places: [Spot]) -> Bool {
  (every place in places { town.is_street(place) })
    and if town.is_street(square) {
      every spot: Spot { places.has(spot) == town.sees(square, spot) }
    } else {
      every lamps: Set<Spot> {
        if is_answer(town, lamps) and town.number_at(square) is some(number) {
          places.count(place => lamps.has(place)) == number
        }
      }
    }
}

// The lamps are an answer, and the marks haven't ruled it out. Every step keeps this true.
spec fn Solver.is_possible(self, marks: Grid<Mark>, lamps: Set<Spot>) -> Bool {
  marks.width == @places.width
    and marks.height == @places.height
    and is_answer(@town, lamps)
    and allows(marks, lamps)
}

spec fn Solver.fits(self, sheet: Sheet) -> Bool {
  sheet.marks.width == @places.width
    and sheet.marks.height == @places.height
    and every spot in sheet.to_review { @places.contains(spot) }
}

fn places_for(town: Town, square: Spot) -> List<Spot> {
  claim are_places(town, square, result)

  if town.is_street(square) { town.lit_by(square) } else { town.streets_beside(square) }
}

fn Solver.new(town: Town, grade: Grade) -> Solver {
  claim identical(result.town, town)

  var places = grid.filled(town.squares.width, town.squares.height, List<Spot>())
  spots = town.squares.spots()
  for at, spot in spots {
    invariant every done in spots[..at] { are_places(town, done, places.at(done)) }

    places.set(spot, places_for(town, spot))
  }

  Solver { town, grade, places }
}

// Crosses out each square where a lamp would break a rule within this many rounds, and takes the
// easier steps that follow. Returns true if it found any.
fn Solver.rule_out_lamps(self, edit sheet: Sheet, rounds: Size) -> Bool {
  proved require @fits(sheet)
  claim never panics
  claim @fits(sheet)
  claim every lamps: Set<Spot> {
    if @is_possible((old sheet).marks, lamps) { succeeds and @is_possible(sheet.marks, lamps) }
  }

  claim if succeeds and result { sheet.open_count() < (old sheet).open_count() }
  claim sheet.open_count() <= (old sheet).open_count()

  var found_any = false
  for spot in sheet.marked(:open) {
    invariant sheet.open_count() + Int(found_any) <= (old sheet).open_count()

    if sheet.marks.at(spot) is :open and @is_lamp_refuted(sheet, spot, rounds) {
      @cross_out(edit sheet, spot)
      @settle(edit sheet)
      found_any = true
    }
  }

  found_any
}

fn Solver.is_lamp_refuted(self, sheet: Sheet, lamp: Spot, rounds: Size) -> Bool {
  proved require @fits(sheet), sheet.marks.contains(lamp)
  claim never panics
  claim every lamps: Set<Spot> {
    if result and @is_possible(sheet.marks, lamps) { not lamps.has(lamp) }
  }

  var trial = copy sheet
  {
    @place_lamp(edit trial, lamp)
    for _ in 0..rounds { @take_round(edit trial) }
    _ = @review(trial)
  } catch Contradiction(_) {
    return true
  }

  false
}

// Takes counting and last-light steps until there are none left.
fn Solver.settle(self, edit sheet: Sheet) {
  proved require @fits(sheet)
  claim never panics
  claim @fits(sheet)
  claim every lamps: Set<Spot> {
    if @is_possible((old sheet).marks, lamps) { succeeds and @is_possible(sheet.marks, lamps) }
  }

  claim sheet.open_count() <= (old sheet).open_count()

  while not sheet.to_review.is_empty() {
    decreases (sheet.open_count(), sheet.to_review.size)

    @take_round(edit sheet)
  }
}

// Takes all the steps that can be seen on the sheet now, but none that only follow from those.
fn Solver.take_round(self, edit sheet: Sheet) {
  proved require @fits(sheet)
  claim never panics
  claim @fits(sheet)
  claim every lamps: Set<Spot> {
    if @is_possible((old sheet).marks, lamps) { succeeds and @is_possible(sheet.marks, lamps) }
  }

  claim sheet.open_count() <= (old sheet).open_count()
  claim if succeeds {
    sheet.open_count() < (old sheet).open_count() or sheet.to_review.is_empty()
  }

  findings = @review(sheet)
  sheet.to_review.clear()
  for finding in findings {
    if finding.has_lamp {
      @place_lamp(edit sheet, finding.spot)
    } else {
      @cross_out(edit sheet, finding.spot)
    }
  }
}

fn Solver.review(self, sheet: Sheet) -> List<Finding> {
  proved require @fits(sheet)
  claim never panics
  claim if succeeds {
    every finding in result { sheet.marks.contains(finding.spot) }
  }

  claim every lamps: Set<Spot> {
    if @is_possible(sheet.marks, lamps) {
      succeeds and every finding in result { lamps.has(finding.spot) == finding.has_lamp }
    }
  }

  var findings = List<Finding>()
  for spot in sheet.to_review {
    forced = @forced_by(sheet, spot) else continue
    for place in @places.at(spot) {
      if sheet.marks.at(place) is :open { findings.push(Finding { spot: place, has_lamp: forced }) }
    }
  }

  findings
}

// Returns true if this square's rule needs a lamp on all of its open places, false if it allows one
// on none of them, and none if it leaves a choice. The search is about 8% slower unless it's
// inline.
inline fn Solver.forced_by(self, sheet: Sheet, spot: Spot) -> Bool? {
  proved require @fits(sheet), sheet.marks.contains(spot)
  claim never panics
  claim every lamps: Set<Spot> {
    if @is_possible(sheet.marks, lamps) {
      succeeds
        and if result is some(forced) { is_forced(sheet.marks, @places.at(spot), forced, lamps) }
    }
  }

  if @town.number_at(spot) is some(number) { return counting(sheet, @places.at(spot), number) }

  is_dark = @town.is_street(spot) and sheet.marks.at(spot) is :open | :crossed
  if is_dark and @grade is not :easy { last_light(sheet, @places.at(spot)) } else { none }
}

spec fn is_forced(marks: Grid<Mark>, places: [Spot], has_lamp: Bool, lamps: Set<Spot>) -> Bool {
  every place in places {
    if marks.contains(place) and marks.at(place) is :open { lamps.has(place) == has_lamp }
  }
}

// A number that has all its lamps gets no more, and one that needs every open side gets them all.
fn counting(sheet: Sheet, sides: [Spot], number: Int) -> Bool? {
  claim every lamps: Set<Spot> {
    if allows(sheet.marks, lamps)
        and (every side in sides { sheet.marks.contains(side) })
        and sides.count(side => lamps.has(side)) == number {
      succeeds and if result is some(forced) { is_forced(sheet.marks, sides, forced, lamps) }
    }
  }

  placed = sheet.count(sides, :lamp)
  open = sheet.count(sides, :open)
  if placed > number or placed + open < number { fail Contradiction {} }

  if placed == number { false } else if placed + open == number { true } else { none }
}

// A dark square that only one place can still light needs a lamp there.
fn last_light(sheet: Sheet, in_sight: [Spot]) -> Bool? {
  claim every lamps: Set<Spot> {
    if allows(sheet.marks, lamps)
        and (every spot in in_sight { sheet.marks.contains(spot) })
        and any spot in in_sight { lamps.has(spot) } {
      succeeds and if result is some(forced) { is_forced(sheet.marks, in_sight, forced, lamps) }
    }
  }

  possible = in_sight.count(spot => sheet.marks.at(spot) is :open | :lamp)
  if possible == 0 { fail Contradiction {} }

  if possible == 1 { true } else { none }
}

fn Solver.place_lamp(self, edit sheet: Sheet, lamp: Spot) {
  proved require @fits(sheet), sheet.marks.contains(lamp)
  claim never panics
  claim @fits(sheet)
  claim every lamps: Set<Spot> {
    if @is_possible((old sheet).marks, lamps) and lamps.has(lamp) {
      succeeds and @is_possible(sheet.marks, lamps)
    }
  }

  claim sheet.follows(old sheet)

  match sheet.marks.at(lamp) {
    :lamp => return
    :lit | :crossed => fail Contradiction {}
    :open => {}
  }

  for spot in @places.at(lamp) {
    if sheet.marks.at(spot) is :open { @review_around(edit sheet.to_review, spot) }
    sheet.marks.set(spot, if spot == lamp { :lamp } else { :lit })
  }
}

fn Solver.cross_out(self, edit sheet: Sheet, spot: Spot) {
  proved require @fits(sheet), sheet.marks.contains(spot)
  claim never panics
  claim @fits(sheet)
  claim every lamps: Set<Spot> {
    if @is_possible((old sheet).marks, lamps) and not lamps.has(spot) {
      succeeds and @is_possible(sheet.marks, lamps)
    }
  }

  claim sheet.follows(old sheet)

  match sheet.marks.at(spot) {
    :lamp => fail Contradiction {}
    :lit | :crossed => {}
    :open => {
      sheet.marks.set(spot, :crossed)
      @review_around(edit sheet.to_review, spot)
    }
  }
}

// Queues the squares whose rules involve a street that has just been decided.
fn Solver.review_around(self, edit to_review: List<Spot>, street: Spot) {
  to_review.extend(@places.at(street))
  for neighbor in street.neighbors() {
    if @town.number_at(neighbor) is not none { to_review.push(neighbor) }
  }
}
