// What a call may do to the data in a whole machine, for the claims on `Machine.attempt`. None of
// this runs, and it doesn't use the helpers that the machine picks its pipes and files with.
import ./machine { Machine, Progress }
import ./pages { overwritten }
import ./pipes { End }
import ./script { Call, Place }

pub spec fn in_pipe(machine: Machine, id: Int) -> [u8] {
  machine.pipes.get(id)?.contents(machine.memory) else []
}

pub spec fn in_file(machine: Machine, id: Int) -> [u8] {
  machine.files.get(id)?.contents(machine.memory) else []
}

spec fn source_of(call: Call) -> Place? {
  match call {
    :read(source, _, _) => source
    :splice_from_file(file, offset, _, _) => :file(file, offset)
    :splice_from_pipe(pipe, _, _) | :tee(pipe, _, _) => :pipe(pipe)
    else => none
  }
}

spec fn target_of(call: Call) -> Place? {
  match call {
    :write(target, _) | :splice_from_pipe(_, target, _) => target
    :splice_from_file(_, _, pipe, _) | :tee(_, pipe, _) => :pipe(pipe)
    else => none
  }
}

// Where the call's bytes are going, either now or in the write that a read is made for.
spec fn destination_of(call: Call) -> Place? {
  if call is :read(_, _, destination) { destination } else { target_of(call) }
}

// All the bytes of a write, as the script gives them. Other calls have none.
pub spec fn text_of(call: Call) -> [u8] {
  if call is :write(_, data) { data.pattern.repeat(data.repeats) } else { [] }
}

// The bytes that a call could pass: its source's, or what's left of a write.
pub spec fn on_offer(machine: Machine, call: Call, progress: Progress) -> [u8] {
  match source_of(call) {
    some(:pipe(pipe)) => in_pipe(machine, pipe)
    some(:file(file, offset)) => after_first(in_file(machine, file), offset else 0)
    none => after_first(text_of(call), progress.done)
  }
}

pub spec fn after_first(bytes: [u8], count: Int) -> [u8] { bytes.slice(count, bytes.size) else [] }

spec fn limit_of(call: Call) -> Int? {
  match call {
    :read(_, limit, _) => limit
    :splice_from_file(_, _, _, limit) | :splice_from_pipe(_, _, limit) | :tee(_, _, limit) => limit
    else => none
  }
}

// Only a write to a pipe does part of its work before it waits.
pub spec fn can_attempt(call: Call, progress: Progress) -> Bool {
  progress.done == 0 or (call is :write(:pipe(_), _) and progress.done <= text_of(call).size)
}

// Whether these bytes have left the front of the call's source, unless it's a tee, and have joined
// the end of its target. All other pipes are as they were, but for one that has been closed.
pub spec fn changes_pipes(before: Machine, call: Call, passed: [u8], after: Machine) -> Bool {
  after.pipes.size == before.pipes.size and every id, pipe in after.pipes {
    was = in_pipe(before, id)
    now = in_pipe(after, id)
    if target_of(call) is some(:pipe(target)) and target == id {
      now == was + passed
    } else if source_of(call) is some(:pipe(source))
        and source == id
        and call is not :tee(_, _, _) {
      was == passed + now
    } else {
      now == was or (pipe.readers.size + pipe.writers.size == 0 and now.size == 0)
    }
  }
}

// Whether these bytes have been written to the call's file, and all other files are as they were.
pub spec fn changes_files(before: Machine, call: Call, passed: [u8], after: Machine) -> Bool {
  after.files.size == before.files.size and every id in 0..after.files.size {
    was = in_file(before, id)
    now = in_file(after, id)
    if passed.size > 0 and target_of(call) is some(:file(target, offset)) and target == id {
      start = offset else was.size
      start <= was.size and now == overwritten(was, start, passed)
    } else {
      now == was
    }
  }
}

// Whether a call has passed the first bytes on offer, within its limit, and changed no others.
pub spec fn passes_on_data(
  before: Machine,
  call: Call,
  start: Progress,
  after: Machine,
  end: Progress,
) -> Bool {
  offered = on_offer(before, call, start)
  count = end.done - start.done
  0 <= count <= offered.size
    and count <= (limit_of(call) else count)
    and changes_pipes(before, call, offered[..count], after)
    and changes_files(before, call, offered[..count], after)
    and (call is not :read(_, _, _)
      or count == 0
      or (end.received is some(got) and got.value == offered[..count]))
}

// Whether the totals have grown by the bytes that a call passed, and by nothing else. This leaves
// out a call that writes to a file, which may also have to copy a shared page.
pub spec fn adds_to_totals(before: Machine, call: Call, count: Int, after: Machine) -> Bool {
  copied = after.ledger.totals.copied - before.ledger.totals.copied
  moved = after.ledger.totals.moved - before.ledger.totals.moved
  shared = after.ledger.totals.shared - before.ledger.totals.shared
  match call {
    :read(_, _, _) | :write(:pipe(_), _) => copied == count and moved == 0 and shared == 0
    :tee(_, _, _) | :splice_from_file(_, _, _, _) => copied == 0 and moved == 0 and shared == count
    :splice_from_pipe(_, :pipe(_), _) => copied == 0 and moved + shared == count
    :pipe(_) | :fork(_) | :close(_, _) | :exit => copied == 0 and moved == 0 and shared == 0
    :write(:file(_, _), _) | :splice_from_pipe(_, :file(_, _), _) => true
  }
}

// Whether the call takes from a pipe that has no data, and whose write end no process holds.
pub spec fn finds_the_end(machine: Machine, call: Call) -> Bool {
  source_of(call) is some(:pipe(pipe))
    and in_pipe(machine, pipe).size == 0
    and every process: Size { not machine.holds(process, pipe, :write) }
}

// Whether a read for a file got all that was there, within its limit and the disk, and left that
// room. A read for a pipe got no more than that pipe can now take.
pub spec fn reads_what_fits(before: Machine, call: Call, count: Int, after: Machine) -> Bool {
  if call is :read(_, _, some(:pipe(pipe))) { return takes_at_once(after, pipe, count) }
  :read(_, limit, some(:file(file, offset))) = call else return true
  room = room_in_file(before, file, offset)
  count == min(min(limit, room), on_offer(before, call, Progress {}).size)
    and room_in_file(after, file, offset) == room
}

pub spec fn takes_from_pipe(call: Call) -> Bool { source_of(call) is some(:pipe(_)) }

// Whether the caller holds the ends that it passes data through, and a file's offset isn't too far.
pub spec fn is_allowed(machine: Machine, caller: Size, call: Call) -> Bool {
  may_take = if source_of(call) is some(:pipe(id)) {
    machine.holds(caller, id, :read)
  } else {
    true
  }

  may_add = if target_of(call) is some(:pipe(id)) {
    machine.holds(caller, id, :write)
  } else {
    true
  }

  may_take and may_add and starts_within_file(machine, call)
}

pub spec fn starts_within_file(machine: Machine, call: Call) -> Bool {
  if destination_of(call) is some(:file(id, some(offset))) {
    offset <= in_file(machine, id).size
  } else {
    true
  }
}

// Whether a pipe has a reader and a free slot.
pub spec fn has_room(machine: Machine, id: Int) -> Bool {
  machine.pipes.get(id) is some(pipe)
    and pipe.readers.size > 0
    and pipe.ring.count < pipe.ring.capacity()
}

// Whether a write of this many bytes to a pipe would be over without a wait: they fit in its free
// slots, or can join its last page, or it has no readers.
pub spec fn takes_at_once(machine: Machine, id: Int, bytes: Int) -> Bool {
  pipe = machine.pipes.get(id) else return false
  pipe.readers.size == 0
    or bytes <= (pipe.ring.capacity() - pipe.ring.count) * machine.memory.page_size
    or (page_with_room(machine, id, bytes) is some(page) and machine.memory.holders_of(page) <= 1)
}

// Whether the call's target is a pipe or a file that can't take its data.
pub spec fn lacks_room(machine: Machine, call: Call) -> Bool {
  if call is :read(_, _, some(:pipe(id))) { return must_wait(machine, id, :write) }
  (target_of(call) is some(:pipe(id)) and not has_room(machine, id)) or lacks_disk(machine, call)
}

// How many bytes a file could take from an offset, in the pages that the other files leave.
pub spec fn room_in_file(machine: Machine, id: Int, offset: Size?) -> Int {
  file = machine.files.get(id) else return 0
  others = machine.files.sum(each => each.fragments.size) - file.fragments.size
  start = offset else in_file(machine, id).size
  (machine.disk_pages - others) * machine.memory.page_size - start
}

// Whether the call's file would outgrow the pages that the other files leave, with all of a write
// or with the first byte of a splice or a read.
pub spec fn lacks_disk(machine: Machine, call: Call) -> Bool {
  some(:file(id, offset)) = destination_of(call) else return false
  least = if call is :write(_, _) { text_of(call).size } else { 1 }
  id < machine.files.size and least > room_in_file(machine, id, offset)
}

// Whether every pipe, file, page and total is just as it was.
pub spec fn changes_nothing(before: Machine, after: Machine) -> Bool {
  identical(after.pipes, before.pipes)
    and identical(after.files, before.files)
    and after.memory.holders == before.memory.holders
    and after.memory.has_same_bytes(before.memory)
    and after.ledger.totals == before.ledger.totals
}

// Whether all files and pipes have the same bytes as before, apart from this pipe if one is given.
pub spec fn keeps_other_data(before: Machine, pipe: Size?, after: Machine) -> Bool {
  keeps_files(before, after)
    and after.pipes.size == before.pipes.size
    and every id in 0..after.pipes.size { id == pipe or in_pipe(after, id) == in_pipe(before, id) }
}

// Whether no data has changed, but for what was left in pipes that are now closed at both ends.
pub spec fn only_closes(before: Machine, after: Machine) -> Bool {
  keeps_files(before, after)
    and after.pipes.size == before.pipes.size
    and every id, pipe in after.pipes {
      in_pipe(after, id) == in_pipe(before, id)
        or (pipe.readers.size + pipe.writers.size == 0 and in_pipe(after, id).size == 0)
    }
}

spec fn keeps_files(before: Machine, after: Machine) -> Bool {
  after.files.size == before.files.size
    and every id in 0..after.files.size { in_file(after, id) == in_file(before, id) }
}

// Whether what a process waits for at this end has yet to come: data or the end of it, or else a
// free slot or the last reader's close.
pub spec fn must_wait(machine: Machine, id: Int, end: End) -> Bool {
  pipe = machine.pipes.get(id) else return true
  match end {
    :read => pipe.ring.count == 0 and pipe.writers.size > 0
    :write => pipe.ring.count == pipe.ring.capacity() and pipe.readers.size > 0
  }
}

// Whether a call passes data through this pipe, or gives up an end of it.
pub spec fn touches(machine: Machine, caller: Size, call: Call, id: Size) -> Bool {
  match call {
    :close(pipe, _) => pipe == id
    :exit => machine.holds(caller, id, :read) or machine.holds(caller, id, :write)
    else => (source_of(call) is some(:pipe(source)) and source == id)
      or (target_of(call) is some(:pipe(target)) and target == id)
  }
}

// Whether a pipe still has the same ring, and no fewer writers.
pub spec fn only_gains_holders(before: Machine, id: Int, after: Machine) -> Bool {
  was = before.pipes.get(id) else return after.pipes.get(id) is none
  after.pipes.get(id) is some(now)
    and identical(now.ring, was.ring)
    and now.writers.size >= was.writers.size
}

// Whether all who had to wait still have to, at the pipes that a call doesn't touch, unless a page
// has stopped being shared.
pub spec fn ends_no_other_wait(before: Machine, caller: Size, call: Call, after: Machine) -> Bool {
  every id: Size, end: End {
    if must_wait(before, id, end) {
      must_wait(after, id, end) or touches(before, caller, call, id)
    }
  }
    and every id: Size {
      only_gains_holders(before, id, after) or touches(before, caller, call, id)
    }
}

// Whether each page that was shared still is, or is listed as no longer shared.
pub spec fn notes_unshared(before: Machine, after: Machine) -> Bool {
  every page: Size {
    if before.memory.holders_of(page) > 1 {
      after.memory.holders_of(page) > 1 or after.memory.unshared.has(page)
    }
  }
}

pub spec fn has_ended(machine: Machine, id: Int) -> Bool {
  machine.pipes.get(id) is some(pipe) and pipe.ring.count == 0 and pipe.writers.size == 0
}

// The pipe's last page, if this many bytes fit after those that it has.
pub spec fn page_with_room(machine: Machine, id: Int, bytes: Int) -> Size? {
  last = try machine.pipes.get(id)?.ring.last()
  if last.end + bytes <= machine.memory.page_size { last.page } else { none }
}

// Whether the bytes left of a write can join the last page, or a splice or a tee would see the end.
pub spec fn needs_no_slot(machine: Machine, call: Call, left: Int) -> Bool {
  match call {
    :write(:pipe(id), _) =>
      page_with_room(machine, id, left) is some(page) and machine.memory.holders_of(page) <= 1
    :splice_from_pipe(source, _, _) | :tee(source, _, _) => has_ended(machine, source)
    else => false
  }
}
