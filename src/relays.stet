// A relay passes data until its source ends, by making one ordinary call after another.
part proofs/relays

import ./ledger { Totals }
import ./machine { Machine, Progress, Stop }
import ./pages { overwritten }
import ./rules {
  after_first, changes_nothing, ends_no_other_wait, in_file, in_pipe, lacks_disk, notes_unshared,
  takes_at_once, text_of, touches,
}
import ./script { Call, Data, Place, ProcessId, RelayPlan }
import ./steps { Outcome }

// What a relay has done so far.
pub data Tally {
  calls: Size = 1,    // including the one that it's in, or is about to make
  relayed: Size = 0,  // bytes that have reached the target
  in_hand: Size = 0,  // bytes that were read and aren't yet written
  lost: Size = 0,
  totals: Totals = Totals {},  // what its steps have added to the run's
}

// A relay keeps track of its own write, which has got as far as its size less the bytes in hand.
pub type Relay {
  pub readonly plan: RelayPlan,
  pub readonly call: Call,  // the one that it's in, or is about to make
  pub readonly tally: Tally,
  write_size: Size,  // if that call is a write, all the bytes that were read for it
}

pub fn Relay.new(plan: RelayPlan, is_nowait: Bool) -> Relay {
  claim result.can_go_on(is_nowait) and result.is_between_calls()
  claim result.plan == plan and result.tally.taken() == 0

  Relay { plan, call: call_to_take(plan, is_nowait, 0), tally: Tally {}, write_size: 0 }
}

// Attempts the relay's call, and moves on to the next if that succeeds. Any Stop but a wait is the
// end of the relay.
pub fn Relay.attempt(
  edit self,
  process: ProcessId,
  edit machine: Machine,
  is_nowait: Bool,
) -> Outcome {
  proved require @can_go_on(is_nowait), @keeps_small_writes_whole(machine.memory.page_size)
  claim @plan == old @plan
  claim if result.stop is none { @can_go_on(is_nowait) and @is_between_calls() }
  claim if result.stop is some(:waits(_, _)) {
    @can_go_on(is_nowait)
      and @keeps_small_writes_whole(machine.memory.page_size)
      and is_same_call(old @call, @call)
      and @write_size == old @write_size
      and @tally.in_hand == result.write_size - result.earlier - result.passed
  }

  // No byte goes astray. Only EPIPE loses any, and a relay that has finished has none in hand.
  claim carries_data(old self, old machine, self, machine)
  claim @tally.lost == 0 or result.stop is some(:no_readers(_))
  claim @tally.in_hand == 0 or result.stop is none | some(:waits(_, _))

  // What it has just read for a file fits on the disk, and with nowait, a pipe can take it at once.
  claim if result.stop is none and @tally.in_hand > 0 { not lacks_disk(machine, @call) }
  claim if result.stop is none
      and @tally.in_hand > 0
      and is_nowait
      and @plan.target is :pipe(pipe) {
    takes_at_once(machine, pipe, @tally.in_hand)
  }

  // With nowait it never waits, and EAGAIN changes nothing.
  claim if is_nowait { result.stop is not some(:waits(_, _)) }
  claim if result.stop is some(:would_wait(_, _)) { changes_nothing(old machine, machine) }

  // The scheduler can treat it as it does any other call.
  claim machine.memory.page_size == old machine.memory.page_size
  claim ends_no_other_wait(old machine, process, old @call, machine)
    and notes_unshared(old machine, machine)
  claim if result.stop is some(:waits(pipe, _)) { touches(old machine, process, old @call, pipe) }

  start = @done_in_call()
  totals = machine.ledger.totals
  var progress = Progress { done: start }, stop: Stop? = none
  machine.attempt(process, @call, edit progress, is_nowait) catch e { stop = e }
  outcome = Outcome {
    passed: progress.done - start,
    received: progress.received,
    stop,
    write_size: @write_size,
    earlier: @write_size - @tally.in_hand,
  }

  @tally.totals.add_growth(totals, machine.ledger.totals)
  @tally.count_bytes(@call, outcome.passed)
  match stop {
    none => @begin_next_call(outcome.received, is_nowait)
    some(:waits(_, _)) => @drop_written()
    some(:no_readers(_)) => @tally.lost += replace(edit @tally.in_hand, 0)
    some(_) => if @tally.in_hand > 0 { panic("only EPIPE can stop a relay's write") }
  }

  outcome
}

// How many of the bytes that its call has now are already written.
fn Relay.done_in_call(self) -> Size {
  if @call is :write(_, data) { data.length() - @tally.in_hand } else { 0 }
}

fn Tally.count_bytes(edit self, call: Call, passed: Size) {
  match call {
    :read(_, _, _) => @in_hand += passed
    :write(_, _) => {
      @in_hand -= passed
      @relayed += passed
    }
    else => @relayed += passed
  }
}

fn Relay.begin_next_call(edit self, received: Frozen<List<u8>>?, is_nowait: Bool) {
  @tally.calls += 1
  @write_size = @tally.in_hand
  @call = if @tally.in_hand > 0 {
    pattern = received else panic("the bytes in hand were just read")
    :write(further(@plan.target, @tally.relayed), Data { pattern })
  } else {
    call_to_take(@plan, is_nowait, @tally.relayed)
  }
}

// Frees the bytes that a waiting write has put in, by making it a write of just those in hand.
// They go in as they would have. This copies them, so it waits until three quarters are written.
fn Relay.drop_written(edit self) {
  proved require @tally.lost == 0
  claim @unwritten() == (old self).unwritten()
  claim @plan == old @plan and @tally == old @tally and @write_size == old @write_size
  claim is_same_call(old @call, @call)
  claim identical(@call, old @call) or text_of(@call).size == @tally.in_hand

  :write(target, data) = @call else return
  done = @done_in_call()
  if done < 3 * @tally.in_hand { return }
  @call = :write(target, Data { pattern: Frozen.of(data.part(done, @tally.in_hand)) })
}

// The read or the splice that takes the source's next bytes, once this many have been relayed.
fn call_to_take(plan: RelayPlan, is_nowait: Bool, relayed: Size) -> Call {
  claim takes_next(plan, is_nowait, relayed, result)

  source: Place = match plan.source {
    :pipe(pipe) => :pipe(pipe)
    :file(file, offset) => :file(file, (offset else 0) + relayed)
  }

  match (plan.way, source, further(plan.target, relayed)) {
    (:by_copy, _, :pipe(_)) if not is_nowait => :read(source, plan.limit, none)
    (:by_copy, _, target) => :read(source, plan.limit, target)
    (:by_splice, :pipe(pipe), target) => :splice_from_pipe(pipe, target, plan.limit)
    (:by_splice, :file(file, offset), :pipe(pipe)) =>
      :splice_from_file(file, offset, pipe, plan.limit)
    (:by_splice, :file(_, _), :file(_, _)) => panic("the parser refuses two files by splice")
  }
}

// A target with no offset stays as it is, so that it's always written at its present end.
fn further(target: Place, bytes: Size) -> Place {
  if target is :file(file, some(offset)) { :file(file, offset + bytes) } else { target }
}
