// The command: reads the options, makes a puzzle, and prints or saves its pictures.
import cli
import io
import system
import ./maker { Request }
import ./output { Output, SameFile }
import ./picture { Page }
import ./puzzle { Puzzle }
import ./solver { Grade }
import ./symmetry { Symmetry }

// A narrower town has no room for a building with a street on each side, and no page has room for a
// wider one.
type TownSide = Int where 3 <= it <= 100

// Makes a lamp-placing puzzle. Prints an SVG picture of it beside its answer, unless you name a
// file for either.
data Options {
  width: TownSide = 10,             // how many columns the town has
  height: TownSide?,                // how many rows it has, if not as many
  grade: Grade = :medium,           // the hardest kind of step that it needs
  symmetry: Symmetry = :half_turn,  // how its buildings match each other
  seed: u64?,                       // the number of a puzzle to make again, or else a random one
  puzzle: cli.File?,                // save the puzzle's picture here
  answer: cli.File?,                // save the answer's picture here
} where symmetry.fits(width, height else width), "--symmetry quarter-turn needs a square town"

Options is cli.Cli { grade as "--grade", symmetry as "--symmetry" }

fn write_pictures(options: Options, made: Puzzle, seed: u64) {
  puzzle_page = picture.puzzle_page(made.town, made.grade, seed)
  answer_page = picture.answer_page(made, seed)
  if options.puzzle is none and options.answer is none {
    io.save_or_print(none, add => add(picture.document([puzzle_page, answer_page])))
    return
  }

  var outputs = List<Output>()
  if options.puzzle is some(file) { outputs.push(output_for(file, puzzle_page)) }
  if options.answer is some(file) { outputs.push(output_for(file, answer_page)) }
  output.write_together(outputs)
}

fn output_for(file: cli.File, page: Page) -> Output {
  Output { path: file.path(), contents: picture.document([page]) }
}

// For a number that's too long to read, cli only says that it's out of range.
fn with_range(take error: cli.Error) -> cli.Error {
  if error.reason is :invalid and "{error.name}" is "--width" | "--height" {
    cli.invalid("light-every-street", "{error.name} must be 3 to 100")
  } else {
    error
  }
}

fn report(exit_code: u8, message: Str) -> u8 {
  io.report(exit_code, "light-every-street: {system.unquoted_line(message)}")
}

fn main() -> u8 {
  // No command line can start a search for a town that no page has room for.
  claim before maker.make(asked) { 3 <= asked.width <= 100 and 3 <= asked.height <= 100 }

  options = cli.read<Options>("light-every-street") catch e { return cli.report(with_range(e)) }
  request = Request {
    width: options.width,
    height: options.height else options.width,
    symmetry: options.symmetry,
    grade: options.grade,
    seed: options.seed else u64(Random.below(1_000_000_000)),
  }

  kind = "{request.width} by {request.height} {request.grade.name} puzzle"
  made = maker.make(request)
    else return report(1, "found no {kind} in {maker.max_towns} towns, so try a larger size")

  write_pictures(options, made, request.seed) catch e {
    return match e {
      SameFile(_) => report(2, "--puzzle and --answer are one file, so nothing was saved")
      io.Error(error) => report(3, "couldn't write the picture: {error}")
    }
  }

  report(0, "made one {kind} ({made.grade.step}) from seed {request.seed}")
}
