// Keeps a signal from ending the program in the middle of a change to the files.
import sockets
import tasks

// Runs `work` to its end. If Ctrl-C, TERM or a hang-up came meanwhile, the program then ends by it.
// So `work` has to be brief, and mustn't wait for a pipe. At any other time, they end it at once.
pub fn hold<T, E>(work: fn() -> T fails E) -> T fails E {
  // There's no time limit, since a late end is better than a mix of two puzzles' files.
  (result, received) =
    sockets.until_signal([:int, :term, :hup], forever, () => tasks.uncanceled(forever, work))

  // If `work` fails instead, the signal takes the place of the failure's exit code.
  if received is some(signal) {
    Signals.exit_with_signal(signal)
    tasks.quit(signal.exit_code())
  }

  result
}
