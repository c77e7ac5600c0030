// Terms for the claim that a relay's bytes all reach its target, or are in hand, or are lost.
part of relays

// All the bytes that the relay has taken from its source.
spec fn Tally.taken(self) -> Int { @relayed + @in_hand + @lost }

// The bytes that were read and never written, whether they're in hand or lost.
spec fn Relay.unwritten(self) -> [u8] { text_of(@call).last_items(@tally.in_hand + @tally.lost) }

// Whether a step took the source's next bytes, and gave the target the first of those that were in
// hand or just taken. The relay still has the rest, and no other data has changed.
spec fn carries_data(was: Relay, before: Machine, now: Relay, after: Machine) -> Bool {
  offered = match was.plan.source {
    :pipe(pipe) => in_pipe(before, pipe)
    :file(file, offset) => after_first(in_file(before, file), (offset else 0) + was.tally.taken())
  }

  taken = offered.slice(0, now.tally.taken() - was.tally.taken()) else return false
  carried = was.unwritten() + taken
  given = carried.slice(0, now.tally.relayed - was.tally.relayed) else return false
  carried == given + now.unwritten()
    and carries_among_pipes(was.plan, before, taken, given, after)
    and carries_to_file(was, before, given, after)
}

spec fn carries_among_pipes(
  plan: RelayPlan,
  before: Machine,
  taken: [u8],
  given: [u8],
  after: Machine,
) -> Bool {
  after.pipes.size == before.pipes.size and every id, pipe in after.pipes {
    was = in_pipe(before, id)
    now = in_pipe(after, id)
    if given.size > 0 and plan.target is :pipe(target) and target == id {
      now == was + given
    } else if taken.size > 0 and plan.source is :pipe(source) and source == id {
      was == taken + now
    } else {
      now == was or (pipe.readers.size + pipe.writers.size == 0 and now.size == 0)
    }
  }
}

spec fn carries_to_file(relay: Relay, before: Machine, given: [u8], after: Machine) -> Bool {
  after.files.size == before.files.size and every id in 0..after.files.size {
    was = in_file(before, id)
    now = in_file(after, id)
    if given.size > 0 and relay.plan.target is :file(target, offset) and target == id {
      start = if offset is some(first) { first + relay.tally.relayed } else { was.size }
      start <= was.size and now == overwritten(was, start, given)
    } else {
      now == was
    }
  }
}

// Whether the relay is unfinished, and its call is the right one.
pub spec fn Relay.can_go_on(self, is_nowait: Bool) -> Bool {
  if @tally.lost > 0 { return false }
  if @call is :write(target, _) {
    0 < @tally.in_hand <= text_of(@call).size <= @write_size
      and (@tally.in_hand == @write_size or target is :pipe(_))
      and is_next_target(@plan, @tally.relayed, target)
  } else {
    @tally.in_hand == 0 and @write_size == 0 and takes_next(@plan, is_nowait, @tally.relayed, @call)
  }
}

// Whether none of its call's bytes have been written yet.
pub spec fn Relay.is_between_calls(self) -> Bool {
  @tally.in_hand == @write_size and @write_size == text_of(@call).size
}

// Whether it's only ever in the middle of a write of more than a page. That goes both for all that
// it read, and for what its call still has.
pub spec fn Relay.keeps_small_writes_whole(self, page_size: Int) -> Bool {
  (@tally.in_hand == @write_size or @write_size > page_size)
    and (@tally.in_hand == text_of(@call).size or text_of(@call).size > page_size)
}

// Whether two calls differ by no more than a write's text, which may have had bytes dropped.
pub spec fn is_same_call(before: Call, after: Call) -> Bool {
  identical(after, before) or (before is :write(was, _) and after is :write(now, _) and now == was)
}

spec fn takes_next(plan: RelayPlan, is_nowait: Bool, relayed: Int, call: Call) -> Bool {
  (source, target): (Place, Place) = match call {
    // A read with no destination may take more than its target has room for. That's only safe if
    // the write can wait for the room. ENOSPC or EAGAIN would lose the bytes in hand.
    :read(from, _, none) if plan.target is :pipe(_) and not is_nowait => (from, plan.target)
    :read(from, _, some(to)) => (from, to)
    :splice_from_pipe(pipe, to, _) => (:pipe(pipe), to)
    :splice_from_file(file, offset, pipe, _) => (:file(file, offset), :pipe(pipe))
    else => return false
  }

  is_next_target(plan, relayed, target) and match (plan.source, source) {
    (:file(planned, first), :file(file, some(at))) =>
      file == planned and at == (first else 0) + relayed
    (:pipe(planned), :pipe(pipe)) => pipe == planned
    else => false
  }
}

spec fn is_next_target(plan: RelayPlan, relayed: Int, target: Place) -> Bool {
  :file(planned, some(first)) = plan.target else return target == plan.target
  target is :file(file, some(at)) and file == planned and at == first + relayed
}
