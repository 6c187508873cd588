// Helps the command's tests to fail the simulated disk, and to check what a run leaves on it.
import file_trees
import server/scenarios { CommandResult, main_host, run_command }
import ../main { small_labeled, small_plain }

pub type Files = Map<Text, List<u8>>

fn all_files() -> Files { main_host().edit_disk(disk => disk.files) }

// A command that's about to run, and the whole disk as it is now and as a success should leave it.
pub data Run { arguments: Text, all_old: Files, all_new: Files }

pub type Ending = exited(Int) | stopped

pub fn Run.check_files(self, ending: Ending, may_leave_draft: Bool = false) {
  var left = all_files()
  if may_leave_draft { left.retain((name, _) => not file_trees.is_unfinished(name)) }

  match ending {
    :exited(0) => expect left == @all_new
    :exited(_) => expect left == @all_old
    :stopped => expect left == @all_old or left == @all_new
  }
}

// Runs the command to its end, and checks the files that it leaves.
pub fn Run.finish(self, may_leave_draft: Bool = false) -> CommandResult {
  result = run_command(@arguments)
  @check_files(:exited(result.exit_code), may_leave_draft)
  result
}

pub fn run_without_change(arguments: Str) -> CommandResult {
  Run { arguments, all_old: all_files(), all_new: all_files() }.finish()
}

pub fn small_save(puzzle: Str?, answer: Str?, steps: Str?) -> Run {
  var save = Run { arguments: "--width 5 --seed 3", all_old: all_files(), all_new: all_files() }
  contents = if steps is none { small_plain } else { small_labeled }
  for at, (option, name) in [("puzzle", puzzle), ("answer", answer), ("steps", steps)] {
    file = name else continue
    save.arguments.add(" --{option} {file}")
    save.all_new[file] = copy contents[at].bytes
  }

  save
}

// Checks that a run either saves every output that's named, or fails and changes no file at all.
pub fn save_all_or_none(puzzle: Str?, answer: Str?, steps: Str? = none) -> CommandResult {
  small_save(puzzle, answer, steps).finish()
}

// A change is a write, a sync or a rename, and a call may also only open, look or read. No run
// makes as many of them as the bound.
pub table DiskOperation | bound: Int {
  change                | 100
  call                  | 450
}

// Tries the scene with each of those operations failing in turn.
pub fn with_each_failing(operation: DiskOperation, scene: fn()) {
  count_that_work = each(0..=operation.bound)
  main_host().edit_disk(disk => match operation {
    :change => { disk.failing_changes = [count_that_work] }
    :call => { disk.failing_calls = [count_that_work] }
  })

  scene()

  // The last case ends before its fault, which shows that every operation was tried.
  if count_that_work == operation.bound {
    expect main_host().edit_disk(disk => disk.failing_changes.size + disk.failing_calls.size) == 1
  }
}
