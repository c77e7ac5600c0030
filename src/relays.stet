// A relay passes data until its source ends, by making one ordinary call after another.
import ./machine { Machine, Progress, Stop }
import ./script { Call, Data, Place, ProcessId, RelayPlan }

// What a relay has done so far.
pub data Tally {
  calls: Size = 1,    // including the one that it's in, or is about to make
  relayed: Size = 0,  // bytes that have reached the target
}

pub type Relay {
  pub readonly plan: RelayPlan,
  pub readonly call: Call,  // the one that it's in, or is about to make
  pub readonly tally: Tally,
}

pub fn Relay.new(plan: RelayPlan) -> Relay {
  Relay { plan, call: call_to_take(plan, 0), tally: Tally {} }
}

// Attempts the relay's call. If that succeeds, it moves on to the next, and returns none. Any Stop
// but a wait is the end of the relay.
pub fn Relay.attempt(
  edit self,
  process: ProcessId,
  edit machine: Machine,
  edit progress: Progress,
) -> Stop? {
  earlier = progress.done
  var stop: Stop? = none
  machine.attempt(process, @call, edit progress) catch e { stop = e }
  is_read = @call is :read(_, _) | :read_for_file(_, _, _, _)
  if not is_read { @tally.relayed += progress.done - earlier }
  if stop is not none { return stop }

  @tally.calls += 1
  @call = if is_read {
    :write(further(@plan.target, @tally.relayed), Data { pattern: Frozen.of(progress.received) })
  } else {
    call_to_take(@plan, @tally.relayed)
  }

  none
}

// The read or the splice that takes the source's next bytes, once this many have been relayed.
fn call_to_take(plan: RelayPlan, relayed: Size) -> Call {
  source: Place = match plan.source {
    :pipe(pipe) => :pipe(pipe)
    :file(file, offset) => :file(file, (offset else 0) + relayed)
  }

  match (plan.way, source, further(plan.target, relayed)) {
    (:by_copy, _, :pipe(_)) => :read(source, plan.limit)
    (:by_copy, _, :file(file, offset)) => :read_for_file(source, file, offset, plan.limit)
    (:by_splice, :pipe(pipe), target) => :splice_from_pipe(pipe, target, plan.limit)
    (:by_splice, :file(file, offset), :pipe(pipe)) =>
      :splice_from_file(file, offset, pipe, plan.limit)
    (:by_splice, :file(_, _), :file(_, _)) => panic("the parser refuses two files by splice")
  }
}

// A target with no offset stays as it is, so that it's always written at its present end.
fn further(target: Place, bytes: Size) -> Place {
  if target is :file(file, some(offset)) { :file(file, offset + bytes) } else { target }
}
