// A slow, plain version of the puzzle and its steps, as README.md describes them. It reads a
// sketch (see sketch.tests), and shares no logic with the program.

// A square is its position in `symbols`, which is the sketch without its spaces.
pub type Model { width: Int, symbols: List<u8> }

pub fn Model.new(sketch: Str) -> Model {
  Model { width: sketch.find_or_end(' '), symbols: copy sketch.replace(" ", "").bytes }
}

fn Model.squares(self) -> List<Int> { List.filled_by(@symbols.size, square => square) }

fn Model.is_street(self, square: Int) -> Bool { @symbols[square] is '.' | '*' }

fn Model.streets(self) -> List<Int> { @squares().filter(square => @is_street(square)) }

// Lists the lamps that are drawn in the sketch.
pub fn Model.lamps(self) -> List<Int> { @squares().filter(square => @symbols[square] == '*') }

fn Model.sees(self, a: Int, b: Int) -> Bool {
  in_row = a / @width == b / @width
  if not in_row and a % @width != b % @width { return false }

  stride = if in_row { 1 } else { @width }
  var square = min(a, b)
  while square < max(a, b) and @is_street(square) { square += stride }
  @is_street(square)
}

fn Model.touches(self, a: Int, b: Int) -> Bool {
  (a / @width - b / @width).abs() + (a % @width - b % @width).abs() == 1
}

fn Model.number(self, square: Int) -> Int? {
  if @symbols[square].is_digit() { Int(@symbols[square] - '0') } else { none }
}

fn Model.is_lit(self, lamps: [Int], square: Int) -> Bool { lamps.any(lamp => @sees(lamp, square)) }

pub fn Model.is_answer(self, lamps: [Int]) -> Bool {
  lamps.all(a => @is_street(a) and lamps.all(b => a == b or not @sees(a, b)))
    and @streets().all(street => @is_lit(lamps, street))
    and @squares().all(square => {
      @number(square) is none or @number(square) == lamps.count(lamp => @touches(lamp, square))
    })
}

// Tries every way to place lamps that don't light each other.
pub fn Model.answers(self) -> List<List<Int>> {
  var placements: List<List<Int>> = [[]]
  for street in @streets() {
    placements.append(
      placements.filter(lamps => not @is_lit(lamps, street)).map(lamps => lamps + [street])
    )
  }

  placements.filter(lamps => @is_answer(lamps))
}

data Pencil { lamps: List<Int> = [], crosses: List<Int> = [] }

fn Model.open(self, pencil: Pencil) -> List<Int> {
  @streets().filter(street => not pencil.crosses.has(street) and not @is_lit(pencil.lamps, street))
}

fn Model.is_broken(self, pencil: Pencil) -> Bool {
  possible = pencil.lamps + @open(pencil)
  pencil.lamps.any(a => pencil.crosses.has(a) or pencil.lamps.any(b => a != b and @sees(a, b)))
    or @streets().any(street => not @is_lit(possible, street))
    or @squares().any(square => {
      @number(square) is some(number)
        and (pencil.lamps.count(lamp => @touches(lamp, square)) > number
          or possible.count(lamp => @touches(lamp, square)) < number)
    })
}

fn Model.after_round(self, pencil: Pencil, with_last_light: Bool) -> Pencil {
  open = @open(pencil)
  var next = copy pencil
  for square in @squares() {
    if @number(square) is some(number) {
      sides = open.filter(side => @touches(side, square))
      missing = number - pencil.lamps.count(lamp => @touches(lamp, square))
      if missing == 0 { next.crosses.extend(sides) }
      if missing == sides.size { next.lamps.extend(sides) }
    } else if with_last_light and not @is_lit(pencil.lamps, square) {
      sources = open.filter(source => @sees(source, square))
      if sources.size == 1 { next.lamps.extend(sources) }
    }
  }

  next.lamps.sort()
  next.lamps.dedup()
  next
}

fn Model.is_refuted(self, pencil: Pencil, lamp: Int, rounds: Int) -> Bool {
  var trial = Pencil { ..pencil, lamps: pencil.lamps + [lamp] }
  for _ in 0..rounds {
    if not @is_broken(trial) { trial = @after_round(trial, true) }
  }

  @is_broken(trial)
}

// Returns the squares that are left undecided by the first `kinds` kinds of step. The town has to
// have an answer.
pub fn Model.undecided(self, kinds: Int, what_if_rounds: Int = 3) -> List<Int> {
  var pencil = Pencil {}
  loop {
    open = @open(pencil)
    pencil = @after_round(pencil, kinds >= 2)
    if @open(pencil) != open { continue }
    if kinds <= 2 { return open }

    rounds = if kinds == 3 { 0 } else { what_if_rounds }
    refuted = open.filter(lamp => @is_refuted(pencil, lamp, rounds))
    if refuted.is_empty() { return open }
    pencil.crosses.extend(refuted)
  }
}

// The rest of this file writes out a worked solution, for a town of up to 26 columns.
fn Model.name(self, square: Int) -> Text {
  "{"ABCDEFGHIJKLMNOPQRSTUVWXYZ"[square % @width..][..1]}{square / @width + 1}"
}

fn Model.names(self, squares: [Int]) -> Text { squares.map(square => @name(square)).join(", ") }

// A line of the solution, the square that it names first, and the marks that it adds.
data Line { text: Text, square: Int, lamps: List<Int> = [], crosses: List<Int> = [] }

fn Pencil.after(self, line: Line) -> Pencil {
  Pencil { lamps: @lamps + line.lamps, crosses: @crosses + line.crosses }
}

// Lists the counting steps that are possible, and then the last lights, each in reading order.
fn Model.easy_lines(self, pencil: Pencil) -> List<Line> {
  open = @open(pencil)
  var lines = List<Line>()
  for square in @squares() {
    number = @number(square) else continue
    sides = open.filter(side => @touches(side, square))
    missing = number - pencil.lamps.count(lamp => @touches(lamp, square))
    start = "Counting: the {number} at {@name(square)}"
    if sides.is_empty() { continue }
    if missing == 0 {
      lines.push(Line { text: "{start} rules out {@names(sides)}.", square, crosses: sides })
    } else if missing == sides.size {
      lamps = if missing == 1 { "a lamp" } else { "lamps" }
      lines.push(Line { text: "{start} needs {lamps} at {@names(sides)}.", square, lamps: sides })
    }
  }

  for square in @streets() {
    sources = open.filter(source => @sees(source, square))
    if sources.size == 1 and not @is_lit(pencil.lamps, square) {
      text = "Last light: {@name(square)} needs a lamp at {@names(sources)}."
      lines.push(Line { text, square, lamps: sources })
    }
  }

  lines
}

fn Model.take_easy_lines(self, edit pencil: Pencil) -> List<Text> {
  var texts = List<Text>()
  while @easy_lines(pencil) is [line, ..] {
    texts.push(line.text)
    pencil = pencil.after(line)
  }

  texts
}

// Lists the broken rules, in reading order.
fn Model.broken_rules(self, pencil: Pencil) -> List<Text> {
  possible = pencil.lamps + @open(pencil)
  var rules = List<Text>()
  for square in @squares() {
    if @is_street(square) and not @is_lit(possible, square) { rules.push("{@name(square)} dark") }
    number = @number(square) else continue
    building = "the {number} at {@name(square)}"
    if possible.count(lamp => @touches(lamp, square)) < number { rules.push("{building} short") }
    if pencil.lamps.count(lamp => @touches(lamp, square)) > number {
      rules.push("{building} with too many")
    }
  }

  rules
}

// Returns the line that rules out this lamp, if it holds.
fn Model.hard_line(self, pencil: Pencil, lamp: Int) -> Line? {
  if not @open(pencil).has(lamp) { return none }

  [broken, ..] = @broken_rules(Pencil { ..pencil, lamps: pencil.lamps + [lamp] }) else return none
  text = "Blocking: a lamp at {@name(lamp)} would leave {broken}."
  Line { text, square: lamp, crosses: [lamp] }
}

// Takes these hard steps, with the easy ones around them. Returns none unless each of them holds,
// and they finish the puzzle.
fn Model.replay(self, hard_steps: [Int]) -> List<Text>? {
  var pencil = Pencil {}
  var texts = @take_easy_lines(edit pencil)
  for lamp in hard_steps {
    line = try @hard_line(pencil, lamp)
    pencil = pencil.after(line)
    texts.push(line.text)
    texts.append(@take_easy_lines(edit pencil))
  }

  if @open(pencil).is_empty() { texts } else { none }
}

// Returns the lines below the heading.
pub fn Model.solution(self) -> List<Text> {
  var pencil = Pencil {}, hard_steps = List<Int>()
  loop {
    _ = @take_easy_lines(edit pencil)
    open = @open(pencil)
    lamp = open.first_where(lamp => @is_refuted(pencil, lamp, 0)) else break
    hard_steps.push(lamp)
    pencil.crosses.push(lamp)
  }

  for at in reverse 0..hard_steps.size {
    var rest = copy hard_steps
    rest.remove(at)
    if @replay(rest) is not none { hard_steps = rest }
  }

  texts = @replay(hard_steps) else panic("the steps finish the puzzle")
  List.filled_by(texts.size, index => "{index + 1}. {texts[index]}") + ["Solved."]
}
