// Pauses a run of the tool, so that a test can change the upload or the store, or send a signal.
import io
import sim
import server/scenarios { start_command }

// Has the test run once for every `step`th file operation up to `last`, and calls `interfere` just
// before that operation of `run`. Returns what both returned. The second is none if `run` had ended
// by then, as it has to by `last`, so that no stage is left out.
pub fn at_each_operation<A: Owned, B: Owned>(
  run: concurrent fn() -> A,
  interfere: concurrent fn() -> B,
  last: Int = 140,
  step: Int = 1,
) -> (A, B?) {
  operation = step * each(1..=last / step)
  (ended, result) = sim.pause_at_file_operation(operation, 1m, () => run(), _ => interfere())
  if operation > last - step { expect result is none }
  (ended, result)
}

// Calls `change` between inspection and copying, while the run waits for the store's lock.
pub fn admit_changed(options: Str, change: fn()) -> (Int?, List<Text>) {
  lock = io.lock("store/")
  process = start_command("up store job {options}")
  expect process.wait_for_exit(1s) is none
  change()
  _ = take lock
  (process.wait_for_exit(1m), process.stdout().lines().map(line => copy line))
}

pub const changed_verdict =
  "The upload is admitted, but it changed during the run and may be incomplete."
