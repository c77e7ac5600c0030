// A relay passes data until its source ends, by making one ordinary call after another.
part proofs/relays

import ./ledger { Totals }
import ./machine { Machine, Progress, Stop }
import ./pages { overwritten }
import ./rules {
  after_first, changes_nothing, ends_no_other_wait, in_file, in_pipe, lacks_disk, notes_unshared,
  takes_at_once, text_of, touches,
}
import ./script { Call, Data, Place, ProcessId, RelayPlan }

// What a relay has done so far.
pub data Tally {
  calls: Size = 1,    // including the one that it's in, or is about to make
  relayed: Size = 0,  // bytes that have reached the target
  in_hand: Size = 0,  // bytes that were read and aren't yet written
  lost: Size = 0,
  totals: Totals = Totals {},  // what its steps have added to the run's
}

pub type Relay {
  pub readonly plan: RelayPlan,
  pub readonly is_nowait: Bool,
  pub readonly call: Call,  // the one that it's in, or is about to make
  pub readonly tally: Tally,
}

pub fn Relay.new(plan: RelayPlan, is_nowait: Bool) -> Relay {
  claim result.is_at(0) and result.plan == plan and result.tally.taken() == 0
  claim result.is_nowait == is_nowait

  Relay { plan, is_nowait, call: call_to_take(plan, is_nowait, 0), tally: Tally {} }
}

// Attempts the relay's call. If that succeeds, it moves on to the next, and returns none. Any Stop
// but a wait is the end of the relay.
pub fn Relay.attempt(
  edit self,
  process: ProcessId,
  edit machine: Machine,
  edit progress: Progress,
) -> Stop? {
  proved require @is_at(progress.done)
  claim @plan == old @plan and @is_nowait == old @is_nowait
  claim if result is none { @is_at(0) }
  claim if result is some(:waits(_, _)) { @is_at(progress.done) and @call == old @call }

  // No byte goes astray. Only EPIPE loses any, and a relay that has finished has none in hand.
  claim carries_data(old self, old machine, self, machine)
  claim @tally.lost == 0 or result is some(:no_readers(_))
  claim @tally.in_hand == 0 or result is none | some(:waits(_, _))

  // What it has just read for a file fits on the disk, and with nowait, a pipe can take it at once.
  claim if result is none and @tally.in_hand > 0 { not lacks_disk(machine, @call) }
  claim if result is none and @tally.in_hand > 0 and @is_nowait and @plan.target is :pipe(pipe) {
    takes_at_once(machine, pipe, @tally.in_hand)
  }

  // With nowait it never waits, and EAGAIN changes nothing.
  claim if @is_nowait { result is not some(:waits(_, _)) }
  claim if result is some(:would_wait(_, _)) { changes_nothing(old machine, machine) }

  // The scheduler can treat it as it does any other call.
  claim machine.memory.page_size == old machine.memory.page_size
  claim ends_no_other_wait(old machine, process, old @call, machine)
    and notes_unshared(old machine, machine)
  claim if result is some(:waits(pipe, _)) {
    touches(old machine, process, @call, pipe)
      and (progress.done == old progress.done or text_of(@call).size > machine.memory.page_size)
  }

  earlier = progress.done
  totals = machine.ledger.totals
  var stop: Stop? = none
  machine.attempt(process, @call, edit progress, @is_nowait) catch e { stop = e }
  @tally.totals.add_growth(totals, machine.ledger.totals)

  passed = progress.done - earlier
  match @call {
    :read(_, _, _) => @tally.in_hand += passed
    :write(_, _) => {
      @tally.in_hand -= passed
      @tally.relayed += passed
    }
    else => @tally.relayed += passed
  }

  match stop {
    none => {}
    some(:waits(_, _)) => return stop
    some(:no_readers(_)) => {
      @tally.lost += replace(edit @tally.in_hand, 0)
      return stop
    }
    some(_) => {
      if @tally.in_hand > 0 { panic("only EPIPE can stop a relay's write") }
      return stop
    }
  }

  @tally.calls += 1
  @call = if @tally.in_hand > 0 {
    pattern = progress.received else panic("the bytes in hand were just read")
    :write(further(@plan.target, @tally.relayed), Data { pattern })
  } else {
    call_to_take(@plan, @is_nowait, @tally.relayed)
  }

  none
}

// Frees the bytes that a waiting write has put in, by making it a write of just those in hand.
// They go in as they would have. This copies them, so it waits until three quarters are written.
pub fn Relay.drop_written(edit self, edit progress: Progress) {
  proved require @is_at(progress.done)
  claim @is_at(progress.done) and @unwritten() == (old self).unwritten()
  claim @plan == old @plan and @is_nowait == old @is_nowait and @tally == old @tally
  claim progress.dropped + text_of(@call).size == old progress.dropped + text_of(old @call).size
  claim progress.dropped + progress.done == old progress.dropped + old progress.done
  claim (identical(@call, old @call) and progress.done == old progress.done)
    or (old @call is :write(was, _)
      and @call is :write(now, _)
      and now == was
      and progress.done == 0)

  :write(target, data) = @call else return
  if progress.done < 3 * @tally.in_hand { return }
  @call = :write(target, Data { pattern: Frozen.of(data.part(progress.done, @tally.in_hand)) })
  progress.dropped += replace(edit progress.done, 0)
}

// The read or the splice that takes the source's next bytes, once this many have been relayed.
fn call_to_take(plan: RelayPlan, is_nowait: Bool, relayed: Size) -> Call {
  claim takes_next(plan, relayed, result) and not (is_nowait and result is :read(_, _, none))

  source: Place = match plan.source {
    :pipe(pipe) => :pipe(pipe)
    :file(file, offset) => :file(file, (offset else 0) + relayed)
  }

  match (plan.way, source, further(plan.target, relayed)) {
    (:by_copy, _, :pipe(_)) if not is_nowait => :read(source, plan.limit, none)
    (:by_copy, _, target) => :read(source, plan.limit, target)
    (:by_splice, :pipe(pipe), target) => :splice_from_pipe(pipe, target, plan.limit)
    (:by_splice, :file(file, offset), :pipe(pipe)) =>
      :splice_from_file(file, offset, pipe, plan.limit)
    (:by_splice, :file(_, _), :file(_, _)) => panic("the parser refuses two files by splice")
  }
}

// A target with no offset stays as it is, so that it's always written at its present end.
fn further(target: Place, bytes: Size) -> Place {
  if target is :file(file, some(offset)) { :file(file, offset + bytes) } else { target }
}
