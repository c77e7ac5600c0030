// Compares the order of a run's steps with a plain scheduler's, which is written from NOTES.md.
// That works out the whole order with nested loops over lists, and asks only the model how each
// call comes out.
import random
import ./helpers { parse }
import ./lines { PlainRelay, plain_step, would_wait }
import ./model { Model }
import ./pipes { End }
import ./random_scripts {
  nowait_scripts, random_cascade_script, random_crowded_script, random_script, relays_on_disk,
}
import ./scheduler { Scheduler }
import ./script { Call, Script }
import ./steps { Timing }

data Turn { line: Size, timing: Timing }

data Waiter { process: Size, pipe: Size, end: End, written: Size }

data Lab {
  script: Script,
  model: Model,
  relays: List<PlainRelay> = [],
  is_born: List<Bool>,
  held_up: List<List<Size>>,   // for each process
  waiters: List<Waiter> = [],  // in the order that they came
  lineup: List<Size> = [],     // the pipes that may have someone to wake
  turns: List<Turn> = [],
}

fn plain_turns(script: Script) -> List<Turn> {
  var lab = Lab {
    script,
    model: Model(script),
    is_born: script.processes.map(plan => not plan.is_forked),
    held_up: script.processes.map(_ => List<Size>()),
  }

  for index, line in script.lines {
    lab.held_up[line.process].push(index)
    if not lab.is_born[line.process] { continue }
    if lab.waiters.any(waiter => waiter.process == line.process) { continue }
    lab.run_family(line.process, :on_time, 0)
    lab.wake_all()
    while lab.waiters.find_where(waiter => not lab.would_wait(waiter)) is some(position) {
      lab.wake(position)
      lab.wake_all()
    }
  }

  lab.turns
}

fn Lab.wake_all(edit self) {
  while @lineup.first() is some(pipe) {
    if (@find_waiter(pipe, :read) else @find_waiter(pipe, :write)) is some(position) {
      @wake(position)
    } else {
      _ = @lineup.remove(0)
    }
  }
}

fn Lab.wake(edit self, position: Size) {
  waiter = @waiters.remove(position)
  @run_family(waiter.process, :resumed, waiter.written)
}

fn Lab.would_wait(self, waiter: Waiter) -> Bool {
  would_wait(@script.lines[@held_up[waiter.process][0]], waiter.written, @model, @relays)
}

// Finds who has waited longest at this end, if what they wait for has come.
fn Lab.find_waiter(self, pipe: Size, end: End) -> Int? {
  has_come = match end {
    :read => not (@model.pipes[pipe].is_empty() and @model.is_held(pipe, :write))
    :write => not (@model.is_full(pipe) and @model.is_held(pipe, :read))
  }

  @waiters.find_where(waiter => has_come and waiter.pipe == pipe and waiter.end == end)
}

// Runs a process, and then those that are forked meanwhile, in the order of their forks.
fn Lab.run_family(edit self, process: Size, timing: Timing, written: Size) {
  var children = @run_lines(process, timing, written)
  while not children.is_empty() {
    child = children.remove(0)
    children.append(@run_lines(child, :held_up, 0))
  }
}

// Runs a process's lines until it waits or has none, and returns the children that it forked.
fn Lab.run_lines(
  edit self,
  process: Size,
  first_timing: Timing,
  first_written: Size,
) -> List<Size> {
  var children = List<Size>(), timing = first_timing, written = first_written
  while @held_up[process].first() is some(index) {
    line = @script.lines[index]
    @turns.push(Turn { line: index, timing })
    held = @model.ends.filter(end => end.0 == process).map(end => end.1).sorted()
    step = plain_step(line, written, edit @model, edit @relays)
    if step.call is some(call) {
      for pipe in pipes_used_by(call, held) { @lineup.push_unique(pipe) }
    }

    outcome = step.outcome
    if outcome.stop is some(:waits(pipe, end)) {
      @waiters.push(Waiter { process, pipe, end, written: written + outcome.passed })
      break
    }

    if step.call is some(:fork(child)) {
      @is_born[child] = true
      children.push(child)
    }

    if step.ends_line { _ = @held_up[process].remove(0) }
    timing = if step.ends_line { :held_up } else { :continued }
    written = 0
  }

  children
}

// `held` is the pipes whose ends the caller held.
fn pipes_used_by(call: Call, held: [Size]) -> List<Size> {
  match call {
    :exit => held
    :splice_from_pipe(source, :pipe(target), _) | :tee(source, target, _) => [source, target]
    :close(pipe, _) | :write(:pipe(pipe), _) | :read(:pipe(pipe), _, _) => [pipe]
    :splice_from_file(_, _, pipe, _) | :splice_from_pipe(pipe, :file(_, _), _) => [pipe]
    :pipe(_) | :fork(_) | :write(:file(_, _), _) | :read(:file(_, _), _, _) => []
  }
}

fn turns_taken(script: Script) -> List<Turn> {
  var run = Scheduler(script), taken = List<Turn>()
  while run.step() is some(step) { taken.push(Turn { line: step.line, timing: step.timing }) }
  taken
}

test "processes take turns as in the plain scheduler" (seed: u32) {
  script =
    each(parse(random_script(seed)), parse(random_crowded_script(seed)), relays_on_disk(seed))
  expect turns_taken(script) == plain_turns(script)
}

test "processes with nowait lines take turns as in the plain scheduler" (seed: u32) {
  for script in nowait_scripts(seed) { expect turns_taken(script) == plain_turns(script) }
}

test "a cascade of wakings takes turns as in the plain scheduler" (seed: u32) {
  script = parse(random_cascade_script(seed))
  expect turns_taken(script) == plain_turns(script)
}

// So many small writes wait and go, in turn and out of it, that their queues are swept several
// times.
test "small writers that wait over and over take turns as in the plain scheduler" (seed: u32) {
  var rng = random.new(seed), text = "pagesize 8\nprocess a\na pipe p 1\n"
  for child in 0..12 { text.add("a fork u{child}\n") }
  for _ in 0..100 {
    text.add("u{rng.below(12)} write p \"x\"*{1 + rng.below(9)}\n")
  }

  script = parse(text + "a read p 8\n".repeat(100))
  expect turns_taken(script) == plain_turns(script)
}
