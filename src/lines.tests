// A plain version of what one step of a line does, written from README.md. A relay keeps the bytes
// in its hand, and its own place in each file, and the model makes its calls.
import ./ledger { Totals }
import ./machine { Stop }
import ./model { Model, Outcome }
import ./routes { plainly_leads }
import ./script { Call, Data, Line, Place, RelayPlan }

pub data PlainRelay {
  line: Line,
  plan: RelayPlan,         // with its offsets moved on as it goes
  reading: List<u8> = [],  // all that the latest read got, until the write is over
  hand: List<u8> = [],
  relayed: Int = 0,
  calls: Int = 0,
  totals: Totals = Totals {},
  is_waiting: Bool = false,
  is_finished: Bool = false,
}

// A step has no call if its relay was refused.
pub data PlainStep { call: Call?, outcome: Outcome, ends_line: Bool }

// `relays` has each that made a call. `written` is how much of a write went in before it had to
// wait.
pub fn plain_step(
  line: Line,
  written: Size,
  edit model: Model,
  edit relays: List<PlainRelay>,
) -> PlainStep {
  plan = match line.command {
    :relay(plan) => plan
    :call(call) => {
      outcome = attempt_in(line, call, written, edit model)
      return PlainStep { call, outcome, ends_line: outcome.stop is not some(:waits(_, _)) }
    }
  }

  if not relays.any(relay => relay.line == line) {
    if refusal(line.process, plan, model, relays) is some(stop) {
      model.transfers.clear()
      return PlainStep { call: none, outcome: Outcome { stop }, ends_line: true }
    }

    relays.push(PlainRelay { line, plan })
  }

  edit relay = relays.first_where(relay => relay.line == line) else panic("it has begun")
  relay.step(written, edit model)
}

// Where a nowait line would wait, it fails.
fn attempt_in(line: Line, call: Call, written: Size, edit model: Model) -> Outcome {
  var outcome = model.attempt(line.process, call, written)
  if line.is_nowait and outcome.stop is some(:waits(pipe, end)) {
    outcome.stop = :would_wait(pipe, end)
  }

  outcome
}

// Tries a step on a copy, to see whether it would only wait.
pub fn would_wait(line: Line, written: Size, model: Model, relays: [PlainRelay]) -> Bool {
  var trial = copy model, trial_relays = copy relays
  outcome = plain_step(line, written, edit trial, edit trial_relays).outcome
  outcome.stop is some(:waits(_, _)) and outcome.passed == 0
}

fn bare(place: Place) -> Place {
  match place {
    :pipe(pipe) => :pipe(pipe)
    :file(file, _) => :file(file, none)
  }
}

fn refusal(process: Size, plan: RelayPlan, model: Model, relays: [PlainRelay]) -> Stop? {
  if plan.source is :pipe(pipe) and not model.ends.has((process, pipe, :read)) {
    return :not_held(pipe, :read)
  }

  if plan.target is :pipe(pipe) and not model.ends.has((process, pipe, :write)) {
    return :not_held(pipe, :write)
  }

  if plan.target is :file(file, some(offset)) and offset > model.contents(file).size {
    return :past_end(file, model.contents(file).size)
  }

  links = relays
    .filter(relay => not relay.is_finished)
    .map(relay => (bare(relay.plan.source), bare(relay.plan.target)))
  (source, target) = (bare(plan.source), bare(plan.target))
  if plainly_leads(links, target, source) { :circle(target, source) } else { none }
}

fn PlainRelay.next_call(self) -> Call {
  if not @hand.is_empty() {
    return :write(@plan.target, Data { pattern: Frozen.of(@reading) })
  }

  source: Place = match @plan.source {
    :file(file, none) => :file(file, 0)
    else => @plan.source
  }

  match (@plan.way, source, @plan.target) {
    (:by_copy, _, :file(file, offset)) => :read(source, @plan.limit, :file(file, offset))
    (:by_copy, _, :pipe(pipe)) if @line.is_nowait => :read(source, @plan.limit, :pipe(pipe))
    (:by_copy, _, _) => :read(source, @plan.limit, none)
    (_, :file(file, offset), :pipe(pipe)) => :splice_from_file(file, offset, pipe, @plan.limit)
    (_, :pipe(pipe), target) => :splice_from_pipe(pipe, target, @plan.limit)
    else => panic("a splice has a pipe")
  }
}

fn PlainRelay.step(edit self, written: Size, edit model: Model) -> PlainStep {
  call = @next_call()
  before = model.totals
  outcome = attempt_in(@line, call, written, edit model)
  @totals = Totals {
    copied: @totals.copied + model.totals.copied - before.copied,
    moved: @totals.moved + model.totals.moved - before.moved,
    shared: @totals.shared + model.totals.shared - before.shared,
  }

  if not @is_waiting { @calls += 1 }
  @is_waiting = outcome.stop is some(:waits(_, _))
  @is_finished = outcome.stop is not none and not @is_waiting

  is_write = call is :write(_, _)
  if not is_write and @plan.source is :file(file, offset) {
    @plan.source = :file(file, (offset else 0) + outcome.passed)
  }

  if is_write or @plan.way is :by_splice {
    @relayed += outcome.passed
    if is_write { @hand.remove_range(0, outcome.passed) }
    if @plan.target is :file(file, some(offset)) {
      @plan.target = :file(file, offset + outcome.passed)
    }
  } else {
    @reading = outcome.received
    @hand = outcome.received
  }

  PlainStep { call, outcome, ends_line: @is_finished }
}
