// Terms for the claim that a relay's bytes all reach its target, or are in hand, or are lost.
part of relays

// All the bytes that the relay has taken from its source.
spec fn Tally.taken(self) -> Int { @relayed + @in_hand + @lost }

// The bytes that were read and never written, whether they're in hand or lost.
spec fn Relay.unwritten(self) -> [u8] { text_of(@call).last_items(@tally.in_hand + @tally.lost) }

// Whether a step took the source's next bytes, and gave the target the first of those that were in
// hand or just taken. The relay still has the rest, and no other data has changed.
spec fn carries_data(was: Relay, before: Machine, now: Relay, after: Machine) -> Bool {
  offered = match was.plan.source {
    :pipe(pipe) => in_pipe(before, pipe)
    :file(file, offset) => after_first(in_file(before, file), (offset else 0) + was.tally.taken())
  }

  taken = offered.slice(0, now.tally.taken() - was.tally.taken()) else return false
  carried = was.unwritten() + taken
  given = carried.slice(0, now.tally.relayed - was.tally.relayed) else return false
  carried == given + now.unwritten()
    and carries_among_pipes(was.plan, before, taken, given, after)
    and carries_to_file(was, before, given, after)
}

spec fn carries_among_pipes(
  plan: RelayPlan,
  before: Machine,
  taken: [u8],
  given: [u8],
  after: Machine,
) -> Bool {
  after.pipes.size == before.pipes.size and every id, pipe in after.pipes {
    was = in_pipe(before, id)
    now = in_pipe(after, id)
    if given.size > 0 and plan.target is :pipe(target) and target == id {
      now == was + given
    } else if taken.size > 0 and plan.source is :pipe(source) and source == id {
      was == taken + now
    } else {
      now == was or (pipe.readers.size + pipe.writers.size == 0 and now.size == 0)
    }
  }
}

spec fn carries_to_file(relay: Relay, before: Machine, given: [u8], after: Machine) -> Bool {
  after.files.size == before.files.size and every id in 0..after.files.size {
    was = in_file(before, id)
    now = in_file(after, id)
    if given.size > 0 and relay.plan.target is :file(target, offset) and target == id {
      start = if offset is some(first) { first + relay.tally.relayed } else { was.size }
      start <= was.size and now == overwritten(was, start, given)
    } else {
      now == was
    }
  }
}

// Whether the relay is unfinished, and its call is the right one and has passed this many bytes.
pub spec fn Relay.is_at(self, done: Int) -> Bool {
  if @tally.lost > 0 or (@is_nowait and @call is :read(_, _, none)) { return false }
  :write(target, _) =
    @call else return done == 0 and @tally.in_hand == 0 and takes_next(@plan, @tally.relayed, @call)

  @tally.in_hand > 0
    and done + @tally.in_hand == text_of(@call).size
    and (done == 0 or (done > 0 and target is :pipe(_)))
    and is_next_target(@plan, @tally.relayed, target)
}

spec fn takes_next(plan: RelayPlan, relayed: Int, call: Call) -> Bool {
  (source, target): (Place, Place) = match call {
    :read(from, _, none) if plan.target is :pipe(_) => (from, plan.target)
    :read(from, _, some(to)) => (from, to)
    :splice_from_pipe(pipe, to, _) => (:pipe(pipe), to)
    :splice_from_file(file, offset, pipe, _) => (:file(file, offset), :pipe(pipe))
    else => return false
  }

  is_next_target(plan, relayed, target) and match (plan.source, source) {
    (:file(planned, first), :file(file, some(at))) =>
      file == planned and at == (first else 0) + relayed
    (:pipe(planned), :pipe(pipe)) => pipe == planned
    else => false
  }
}

spec fn is_next_target(plan: RelayPlan, relayed: Int, target: Place) -> Bool {
  :file(planned, some(first)) = plan.target else return target == plan.target
  target is :file(file, some(at)) and file == planned and at == first + relayed
}
