// What the command leaves if a signal stops it. test/stops.sh sends real ones.
import unix
import server/scenarios { write_file }
import ../main { with_tool }
import ./disk { small_save, with_each_failing }

const stop_signals: List<unix.SignalKind> = [:int, :term, :hup]

// How long each sync takes. No other time passes, so a signal in each tick comes between each two.
const tick = 250ms
const max_ticks = 25  // No run lasts as long.

// Starts a save of three files, and returns false if it ends within that many ticks. Otherwise it
// stops the run, which has to end by that signal, and leave the files all old or all new.
fn stop_save(
  ticks: Int,
  signal: unix.SignalKind,
  time_to_end: Duration,
  may_leave_draft: Bool = false,
) -> Bool {
  save = small_save("p", "a", "s")
  scenarios.set_disk_fault(:slow(tick), optional: true)
  process = scenarios.start_command(save.arguments)
  if process.wait_for_exit(tick * ticks + tick / 2) is some(exit_code) {
    save.check_files(:exited(exit_code))
    return false
  }

  process.signal(signal)
  expect process.wait_for_exit(time_to_end) == Int(signal.exit_code())
  save.check_files(:stopped, may_leave_draft)
  true
}

test "whenever it's stopped, it ends within a second, with the files all old or all new"
    with scenarios {
  with_tool(() => {
    for name in ["p", "a", "s"] {
      if each(false, true) { write_file(name, "old") }
    }

    ticks = each(0..=max_ticks)
    was_stopped = stop_save(ticks, each(stop_signals), time_to_end: 1s)

    // The last case outlasts the run, which shows that every moment was tried.
    if ticks == 0 { expect was_stopped }
    if ticks == max_ticks { expect not was_stopped }
  })
}

// The change that fails may be the removal of a draft.
test "a signal doesn't cut short the undoing of a failed save" with scenarios {
  set_time_limit(120s)
  with_tool(() => {
    for name in ["p", "s"] { write_file(name, "old") }
    with_each_failing(:change, () => {
      ticks = each(0..=max_ticks)
      was_stopped = stop_save(ticks, :int, time_to_end: 5s, may_leave_draft: true)
      if ticks == max_ticks { expect not was_stopped }
    })
  })
}
