// Compares runs of the same script with and without `nowait`. These tests don't use the model.
import ./helpers { parse }
import ./ledger { Transfers }
import ./random_scripts { nowait_scripts, random_polling_script }
import ./scheduler { Scheduler }
import ./script { Script }
import ./steps { Outcome, Step }

// All that a run's steps did, leaving out which call made each.
fn effects_of(script: Script) -> List<(Step, Transfers)> {
  var run = Scheduler(script), effects = List<(Step, Transfers)>()
  while run.step() is some(step) {
    // Reading none can be recorded in two ways.
    received = Frozen.of(copy step.outcome.bytes_read())
    outcome = Outcome { ..step.outcome, received }
    effects.push((Step { ..step, call: none, outcome }, run.machine.ledger.step))
  }

  effects
}

// The lines that fail with EAGAIN stay marked, to keep the run going.
test "nowait changes nothing on a line that doesn't wait" (seed: u32) {
  for script in nowait_scripts(seed) {
    effects = effects_of(script)
    var flipped = copy script
    for index, edit line in flipped.lines {
      stops =
        effects.filter(effect => effect.0.line == index).filter_map(effect => effect.0.outcome.stop)
      if not stops.any(stop => stop is :waits(_, _) | :would_wait(_, _)) {
        line.is_nowait = not line.is_nowait
      }
    }

    expect effects_of(flipped) == effects
  }
}

test "a nowait line first fails just where it would have waited" (seed: u32) {
  script = parse(random_polling_script(seed))
  for (step, _) in effects_of(script) {
    some(:would_wait(pipe, end)) = step.outcome.stop else continue
    var unmarked = Script { ..script, lines: script.lines[..step.line + 1] }
    unmarked.lines[step.line].is_nowait = false
    expect effects_of(unmarked).last()?.0.outcome.stop == :waits(pipe, end)
  }
}
