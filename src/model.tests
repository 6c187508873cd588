// A slow, plain version of the puzzle and its steps, as README.md describes them. It reads a
// sketch (see sketch.tests), and shares no logic with the program.

// A square is its position in `symbols`, which is the sketch without its spaces.
pub type Model { width: Int, symbols: List<u8> }

pub fn Model.new(sketch: Str) -> Model {
  Model { width: sketch.find_or_end(' '), symbols: copy sketch.replace(" ", "").bytes }
}

fn Model.squares(self) -> List<Int> { List.filled_by(@symbols.size, square => square) }

fn Model.is_street(self, square: Int) -> Bool { @symbols[square] is '.' | '*' }

fn Model.streets(self) -> List<Int> { @squares().filter(square => @is_street(square)) }

// Lists the lamps that are drawn in the sketch.
pub fn Model.lamps(self) -> List<Int> { @squares().filter(square => @symbols[square] == '*') }

fn Model.sees(self, a: Int, b: Int) -> Bool {
  in_row = a / @width == b / @width
  if not in_row and a % @width != b % @width { return false }

  stride = if in_row { 1 } else { @width }
  var square = min(a, b)
  while square < max(a, b) and @is_street(square) { square += stride }
  @is_street(square)
}

fn Model.touches(self, a: Int, b: Int) -> Bool {
  (a / @width - b / @width).abs() + (a % @width - b % @width).abs() == 1
}

fn Model.number(self, square: Int) -> Int? {
  if @symbols[square].is_digit() { Int(@symbols[square] - '0') } else { none }
}

fn Model.is_lit(self, lamps: [Int], square: Int) -> Bool { lamps.any(lamp => @sees(lamp, square)) }

pub fn Model.is_answer(self, lamps: [Int]) -> Bool {
  lamps.all(a => @is_street(a) and lamps.all(b => a == b or not @sees(a, b)))
    and @streets().all(street => @is_lit(lamps, street))
    and @squares().all(square => {
      @number(square) is none or @number(square) == lamps.count(lamp => @touches(lamp, square))
    })
}

// Tries every way to place lamps that don't light each other.
pub fn Model.answers(self) -> List<List<Int>> {
  var placements: List<List<Int>> = [[]]
  for street in @streets() {
    placements.append(
      placements.filter(lamps => not @is_lit(lamps, street)).map(lamps => lamps + [street])
    )
  }

  placements.filter(lamps => @is_answer(lamps))
}

data Pencil { lamps: List<Int> = [], crosses: List<Int> = [] }

fn Model.open(self, pencil: Pencil) -> List<Int> {
  @streets().filter(street => not pencil.crosses.has(street) and not @is_lit(pencil.lamps, street))
}

fn Model.is_broken(self, pencil: Pencil) -> Bool {
  possible = pencil.lamps + @open(pencil)
  pencil.lamps.any(a => pencil.crosses.has(a) or pencil.lamps.any(b => a != b and @sees(a, b)))
    or @streets().any(street => not @is_lit(possible, street))
    or @squares().any(square => {
      @number(square) is some(number)
        and (pencil.lamps.count(lamp => @touches(lamp, square)) > number
          or possible.count(lamp => @touches(lamp, square)) < number)
    })
}

fn Model.after_round(self, pencil: Pencil, with_last_light: Bool) -> Pencil {
  open = @open(pencil)
  var next = copy pencil
  for square in @squares() {
    if @number(square) is some(number) {
      sides = open.filter(side => @touches(side, square))
      missing = number - pencil.lamps.count(lamp => @touches(lamp, square))
      if missing == 0 { next.crosses.extend(sides) }
      if missing == sides.size { next.lamps.extend(sides) }
    } else if with_last_light and not @is_lit(pencil.lamps, square) {
      sources = open.filter(source => @sees(source, square))
      if sources.size == 1 { next.lamps.extend(sources) }
    }
  }

  next.lamps.sort()
  next.lamps.dedup()
  next
}

fn Model.is_refuted(self, pencil: Pencil, lamp: Int, rounds: Int) -> Bool {
  var trial = Pencil { ..pencil, lamps: pencil.lamps + [lamp] }
  for _ in 0..rounds {
    if not @is_broken(trial) { trial = @after_round(trial, true) }
  }

  @is_broken(trial)
}

// Returns the squares that are left undecided by the first `kinds` kinds of step. The town has to
// have an answer.
pub fn Model.undecided(self, kinds: Int, what_if_rounds: Int = 3) -> List<Int> {
  var pencil = Pencil {}
  loop {
    open = @open(pencil)
    pencil = @after_round(pencil, kinds >= 2)
    if @open(pencil) != open { continue }
    if kinds <= 2 { return open }

    rounds = if kinds == 3 { 0 } else { what_if_rounds }
    refuted = open.filter(lamp => @is_refuted(pencil, lamp, rounds))
    if refuted.is_empty() { return open }
    pencil.crosses.extend(refuted)
  }
}

// Counts the kinds of step that it takes to finish the town.
pub fn Model.kinds_needed(self) -> Int? {
  [1, 2, 3, 4].first_where(kinds => @undecided(kinds).is_empty())
}

// Numbers up to `limit` blank buildings, the 4s first and the 0s last, but leaves blank any whose
// number would change the grade. The sketch has to show the answer's lamps.
pub fn Model.with_extra_numbers(self, limit: Int) -> Model {
  kinds = @kinds_needed()
  var filled = copy self, left = limit
  for number in reverse 0..5 {
    for square in @squares() {
      is_next = @symbols[square] == '#' and @lamps().count(lamp => @touches(lamp, square)) == number
      if left == 0 or not is_next { continue }
      filled.symbols[square] = '0' + u8(number)
      if filled.kinds_needed() == kinds { left -= 1 } else { filled.symbols[square] = '#' }
    }
  }

  filled
}

pub fn Model.sketch(self) -> Text {
  @symbols.chunks(@width).map(row => row.utf8_lossy()).join(" ")
}

// The rest of this file checks a worked solution, for a town of up to 26 columns.
fn Model.name(self, square: Int) -> Text {
  "{"ABCDEFGHIJKLMNOPQRSTUVWXYZ"[square % @width..][..1]}{square / @width + 1}"
}

fn Model.names(self, squares: [Int]) -> Text { squares.map(square => @name(square)).join(", ") }

// A line of the solution, the square that it names first, and the marks that it adds. The kinds of
// step are numbered from 1 for counting to 4 for a what-if.
data Line { text: Text, kind: Int, square: Int, lamps: List<Int> = [], crosses: List<Int> = [] }

fn Pencil.after(self, line: Line) -> Pencil {
  new_lamps = line.lamps.filter(lamp => not @lamps.has(lamp))
  Pencil { lamps: @lamps + new_lamps, crosses: @crosses + line.crosses }
}

// Lists the counting steps that are possible, and then the last lights, each in reading order.
fn Model.easy_lines(self, pencil: Pencil) -> List<Line> {
  open = @open(pencil)
  var lines = List<Line>()
  for square in @squares() {
    number = @number(square) else continue
    sides = open.filter(side => @touches(side, square))
    missing = number - pencil.lamps.count(lamp => @touches(lamp, square))
    start = "Counting: the {number} at {@name(square)}"
    if sides.is_empty() { continue }
    if missing == 0 {
      text = "{start} rules out {@names(sides)}."
      lines.push(Line { text, kind: 1, square, crosses: sides })
    } else if missing == sides.size {
      text = "{start} needs {if missing == 1 { "a lamp" } else { "lamps" }} at {@names(sides)}."
      lines.push(Line { text, kind: 1, square, lamps: sides })
    }
  }

  for square in @streets() {
    sources = open.filter(source => @sees(source, square))
    if sources.size == 1 and not @is_lit(pencil.lamps, square) {
      text = "Last light: {@name(square)} needs a lamp at {@names(sources)}."
      lines.push(Line { text, kind: 2, square, lamps: sources })
    }
  }

  lines
}

fn Model.take_easy_lines(self, edit pencil: Pencil) -> List<Line> {
  var lines = List<Line>()
  while @easy_lines(pencil) is [line, ..] {
    lines.push(line)
    pencil = pencil.after(line)
  }

  lines
}

// Lists the broken rules, in reading order.
fn Model.broken_rules(self, pencil: Pencil) -> List<Text> {
  possible = pencil.lamps + @open(pencil)
  var rules = List<Text>()
  for square in @squares() {
    if @is_street(square) and not @is_lit(possible, square) { rules.push("{@name(square)} dark") }
    number = @number(square) else continue
    building = "the {number} at {@name(square)}"
    if possible.count(lamp => @touches(lamp, square)) < number { rules.push("{building} short") }
    if pencil.lamps.count(lamp => @touches(lamp, square)) > number {
      rules.push("{building} with too many")
    }
  }

  rules
}

// Returns the line of this kind that rules out this lamp, if it holds.
fn Model.hard_line(self, pencil: Pencil, kind: Int, lamp: Int) -> Line? {
  if not @open(pencil).has(lamp) or not @is_refuted(pencil, lamp, if kind == 3 { 0 } else { 3 }) {
    return none
  }

  text = if kind == 3 {
    broken = @broken_rules(Pencil { ..pencil, lamps: pencil.lamps + [lamp] })
    "Blocking: a lamp at {@name(lamp)} would leave {broken[0]}."
  } else {
    "What if a lamp stood at {@name(lamp)}?"
  }

  Line { text, kind, square: lamp, crosses: [lamp] }
}

fn Model.first_hard_line(self, pencil: Pencil) -> Line? {
  for kind in [3, 4] {
    for lamp in @open(pencil) {
      if @hard_line(pencil, kind, lamp) is some(line) { return line }
    }
  }

  none
}

// Takes these hard steps, with the easy ones around them. Returns none unless each of them holds,
// and they finish the puzzle.
fn Model.replay(self, hard_steps: [Line]) -> List<Line>? {
  var pencil = Pencil {}
  var lines = @take_easy_lines(edit pencil)
  for step in hard_steps {
    line = try @hard_line(pencil, step.kind, step.square)
    pencil = pencil.after(line)
    lines.push(line)
    lines.append(@take_easy_lines(edit pencil))
  }

  if @open(pencil).is_empty() { lines } else { none }
}

fn Model.numbered_lines(self) -> List<Line> {
  var pencil = Pencil {}, hard_steps = List<Line>()
  loop {
    _ = @take_easy_lines(edit pencil)
    line = @first_hard_line(pencil) else break
    hard_steps.push(line)
    pencil = pencil.after(line)
  }

  for at in reverse 0..hard_steps.size {
    var rest = copy hard_steps
    rest.remove(at)
    if @replay(rest) is not none { hard_steps = rest }
  }

  @replay(hard_steps) else panic("the steps finish the puzzle")
}

// Checks all that's below a solution's heading. The sketch has to show the answer's lamps.
pub fn Model.check_solution(self, solution: Str, hardest_kind: Int) {
  printed = solution.lines()
  lines = @numbered_lines()
  var pencil = Pencil {}, at = 1
  for index, line in lines {
    expect printed[at] == "{index + 1}. {line.text}"
    at += 1
    if line.kind == 4 {
      var argument = List<Text>()
      while printed[at].strip_prefix("    ") is some(text) {
        argument.push(text)
        at += 1
      }

      @check_argument(Pencil { ..pencil, lamps: pencil.lamps + [line.square] }, argument)
    }

    pencil = pencil.after(line)
  }

  expect printed[at..] == ["Solved."]
  expect pencil.lamps.sorted() == @lamps() and lines.map(line => line.kind).max() == hardest_kind
}

fn Model.check_argument(self, supposed: Pencil, argument: [Text]) {
  var pencil = copy supposed, sources = List<Int>(), rounds = 0, round = List<Line>()
  for text in argument[..argument.size - 1] {
    possible = @easy_lines(pencil)
    line = possible.first_where(other => other.text == text) else panic("this is false: {text}")
    if not round.any(other => other.square == line.square) {
      rounds += 1
      round = possible
    }

    sources.push(line.square)
    pencil = pencil.after(line)
  }

  expect rounds <= 3
  expect argument.last() == "That would leave {@broken_rules(pencil)[0]}."
  for spare in sources {
    expect not @breaks_a_rule(supposed, sources.filter(source => source != spare))
  }
}

// Takes three rounds of the easy steps that name one of these squares first.
fn Model.breaks_a_rule(self, supposed: Pencil, sources: [Int]) -> Bool {
  var pencil = copy supposed
  for _ in 0..3 {
    for line in @easy_lines(pencil) {
      if sources.has(line.square) { pencil = pencil.after(line) }
    }
  }

  @is_broken(pencil)
}
