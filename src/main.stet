// The command: reads the options, makes a puzzle, and prints or saves its pictures and its steps.
import cli
import io
import system
import ./extra_numbers
import ./maker { Request }
import ./output { Destination, Part, SameFile, Unwritable }
import ./picture
import ./puzzle { Puzzle }
import ./solver { Grade }
import ./symmetry { Symmetry }
import ./wording

const program_name: Literal = "light-every-street"

// A narrower town has no room for a building with a street on each side, and no page has room for a
// wider one.
const min_side = 3
const max_side = 100
type TownSide = Int where min_side <= it <= max_side

const max_extra_numbers = 10_000
type ExtraCount = Int where 0 <= it <= max_extra_numbers

// Makes a lamp-placing puzzle. Prints an SVG picture of it beside its answer, unless you name a
// file for either, or for the steps.
//
// The steps are a worked solution. With `--width 5 --grade hard --seed 1 --steps steps.txt`, it's:
//
// Light Every Street no. 1: 5 by 5, hard
// 1. Blocking: a lamp at B4 would leave the 1 at A5 short.
// 2. Counting: the 3 at C4 needs lamps at C3, D4, C5.
// 3. Counting: the 3 at C2 needs lamps at C1, B2.
// 4. Counting: the 1 at A5 needs a lamp at A4.
// 5. Last light: E2 needs a lamp at E2.
// Solved.
//
// Extra numbers go on blank buildings, the largest first and then in reading order. A number that
// would make the puzzle easier than its grade is passed over. The town and its lamps stay the same.
//
// The options are:
data Options {
  width: TownSide = 10,             // how many columns the town has
  height: TownSide?,                // how many rows it has, if not as many
  grade: Grade = :medium,           // the hardest kind of step that it needs
  symmetry: Symmetry = :half_turn,  // how its buildings match each other
  seed: u64?,                       // the number of a puzzle to make again, or else a random one
  extra_numbers: ExtraCount = 0,    // give up to N blank buildings their numbers
  puzzle: cli.File?,                // save the puzzle's picture here
  answer: cli.File?,                // save the answer's picture here
  steps: cli.File?,                 // save the steps here, and label the pictures' columns and rows
} where symmetry.fits(width, height else width), "--symmetry quarter-turn needs a square town"

Options is cli.Cli { grade as "--grade", symmetry as "--symmetry" }

// Without --seed, each call chooses another.
fn Options.request(self) -> Request {
  Request {
    width: @width,
    height: @height else @width,
    symmetry: @symmetry,
    grade: @grade,
    seed: @seed else u64(Random.below(1_000_000_000)),
  }
}

fn Options.destinations(self) -> List<Destination> {
  Part.all.filter_map(part => {
    file = try match part {
      :puzzle => @puzzle
      :answer => @answer
      :steps => @steps
    }

    Destination { part, path: file.path() }
  })
}

// For a number that's too long to read, cli only says that it's out of range.
fn with_range(take error: cli.Error) -> cli.Error {
  if error.reason is not :invalid { return error }

  (least, most) = match "{error.name}" {
    "--width" | "--height" => (min_side, max_side)
    "--extra-numbers" => (0, max_extra_numbers)
    else => return error
  }

  cli.invalid(program_name, "{error.name} must be {least} to {most}")
}

fn report(exit_code: u8, message: Str) -> u8 {
  io.report(exit_code, "{program_name}: {system.unquoted_line(message)}")
}

fn main() -> u8 {
  // No command line can start a search for a town that no page has room for.
  claim before maker.make(asked) { 3 <= asked.width <= 100 and 3 <= asked.height <= 100 }

  // No search starts until the outputs have been tried.
  claim before maker.make(_) { output.try_all returned _ }

  // Whatever the extra numbers are, the outputs show a puzzle of the grade that was asked for.
  claim before write_outputs(asked, shown, _) { shown.grade == asked.grade }

  options = cli.read<Options>(program_name) catch e { return cli.report(with_range(e)) }
  run(options) catch e {
    match e {
      SameFile(same) =>
        report(2, "--{same.first.name} and --{same.second.name} are one file, so nothing was saved")
      Unwritable(failed) => report(3, "couldn't write the {failed.part.noun}: {failed.problem}")
      io.Error(error) => report(3, "couldn't write the picture: {error}")
    }
  }
}

fn run(options: Options) -> u8 {
  // The search can take minutes, so a bad output is refused before it.
  output.try_all(options.destinations())

  request = options.request()
  kind = "{request.width} by {request.height} {request.grade.name} puzzle"
  made = maker.make(request)
    else return report(1, "found no {kind} in {maker.max_towns} towns, so try a larger size")

  filled = extra_numbers.put_back(made, options.extra_numbers)
  write_outputs(options, filled.puzzle, request.seed)

  summary = "made one {kind} ({made.grade.step}) from seed {request.seed}"
  if options.extra_numbers == 0 { return report(0, summary) }

  count = filled.buildings.size
  report(0, "{summary}, with {count} extra {if count == 1 { "number" } else { "numbers" }}")
}

fn write_outputs(options: Options, made: Puzzle, seed: u64) {
  has_labels = options.steps is not none
  puzzle_page = picture.puzzle_page(made.town, made.grade, seed, has_labels)
  answer_page = picture.answer_page(made, seed, has_labels)
  outputs = options.destinations().map(destination => destination.holding(match destination.part {
    :puzzle => picture.document([puzzle_page])
    :answer => picture.document([answer_page])
    :steps => wording.worked_solution(made, seed)
  }))

  if outputs.is_empty() {
    io.save_or_print(none, add => add(picture.document([puzzle_page, answer_page])))
  } else {
    output.save_all(outputs)
  }
}
