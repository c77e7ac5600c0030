// All the pipes and files of a run, and the calls that processes make on them. A call that would
// have to wait says so, and it's for the scheduler to try it again.
part proofs/machine

import ./files { File, are_packed, fewest_pages }
import ./holdings {
  adds_up, bystanders_are_unharmed, fit, lists_unshared, references, spares_others, used_up,
}
import ./ledger { Ledger, Totals }
import ./pages { Fragment, Memory }
import ./pipes { End, Obstacle, Pipe }
import ./rules {
  adds_to_totals, can_attempt, changes_nothing, ends_no_other_wait, finds_the_end, has_room,
  in_file, in_pipe, is_allowed, keeps_other_data, lacks_disk, lacks_room, must_wait, notes_unshared,
  on_offer, only_closes, page_with_room, passes_on_data, reads_what_fits, starts_within_file,
  takes_at_once, takes_from_pipe, text_of, touches,
}
import ./script { ByteCount, Call, Data, FileId, PipeId, Place, ProcessId, Script }
import ./splice

// Why a call didn't finish in the usual way.
pub type Stop =
  | waits(PipeId, End)       // for data at the read end, or for a slot at the write end
  | would_wait(PipeId, End)  // the same in a nowait line, whose call is then over
  | end_of_data
  | no_readers(PipeId)
  | not_held(PipeId, End)
  | past_end(FileId, length: Int)
  | disk_full
  | circle(from: Place, to: Place)  // Relays already lead from a new one's target to its source.

// How many bytes a call has passed in all its attempts, and what a read got. A relay's next write
// shares those bytes, so that they aren't in memory twice.
pub data Progress { done: Size = 0, received: Frozen<List<u8>>? = none }

pub type Machine {
  pub readonly memory: Memory,
  pub readonly ledger: Ledger,
  pub readonly pipes: List<Pipe>,
  pub readonly files: List<File>,
  pub readonly disk_pages: Size,
  file_pages: Size,  // how many of those the files have
  pub readonly open_pipes: Set<PipeId>,
  ends: List<Set<(PipeId, End)>>,  // for each process, so that a fork or an exit needn't search
}
  // A page's count is the number of fragments that refer to it, in all the rings and files.
  claim every page: Size {
    @memory.holders_of(page)
      == @pipes.sum(pipe => references(pipe.fragments(), page))
        + @files.sum(file => references(file.fragments, page))
  }
  claim every pipe in @pipes { fit(pipe.fragments(), @memory) }
  claim every file in @files {
    fit(file.fragments, @memory) and are_packed(file.fragments, @memory.page_size)
  }
  // The files never have more pages than the disk.
  claim @file_pages == @files.sum(file => file.fragments.size) and @file_pages <= @disk_pages
  // The two indexes agree with the pipes.
  claim every process: Size, pipe: Size, end: End {
    @holds(process, pipe, end) == (@ends.get(process) is some(held) and held.has((pipe, end)))
  }
  claim every id: Size {
    @open_pipes.has(id)
      == (@pipes.get(id) is some(pipe) and pipe.readers.size + pipe.writers.size > 0)
  }

pub spec fn Machine.holds(self, process: ProcessId, id: PipeId, end: End) -> Bool {
  pipe = @pipes.get(id) else return false
  if end is :read { pipe.readers.has(process) } else { pipe.writers.has(process) }
}

// Whether each process holds just the ends that it should, after one of them has made a call.
pub spec fn passes_on_ends(before: Machine, caller: ProcessId, call: Call, after: Machine) -> Bool {
  every process: Size, pipe: Size, end: End {
    did_hold = before.holds(process, pipe, end)
    after.holds(process, pipe, end) == match call {
      :pipe(made) => did_hold or (process == caller and pipe == made)
      :fork(child) => did_hold or (process == child and before.holds(caller, pipe, end))
      :close(its_pipe, its_end) =>
        did_hold and not (process == caller and pipe == its_pipe and end == its_end)
      :exit => did_hold and process != caller
      else => did_hold
    }
  }
}

// The files exist from the start. A pipe's ends are closed until the call that makes it.
pub fn Machine.new(script: Script) -> Machine {
  claim every process: Size, pipe: Size, end: End { not result.holds(process, pipe, end) }
  claim result.disk_pages == script.disk_pages()

  var memory = Memory(script.page_size), files = List<File>()
  for plan in script.files { files.push(File(plan.contents, edit memory)) }
  pipes = script.pipes.map(plan => Pipe(plan.slots))
  ends = script.processes.map(_ => Set<(PipeId, End)>())
  disk_pages = script.disk_pages()
  file_pages = files.sum(file => file.fragments.size)
  if file_pages > disk_pages { panic("the parser refuses files that don't fit on the disk") }
  Machine {
    memory,
    ledger: Ledger(),
    pipes,
    files,
    disk_pages,
    file_pages,
    open_pipes: Set(),
    ends,
  }
}

// Does as much of a call as can be done now, and fails with a Stop if that isn't all of it.
pub fn Machine.attempt(
  edit self,
  process: ProcessId,
  call: Call,
  edit progress: Progress,
  is_nowait: Bool = false,
) fails Stop {
  proved require can_attempt(call, progress)
  claim @memory.page_size == old @memory.page_size and @disk_pages == old @disk_pages
  claim passes_on_ends(old self, process, call, self)

  // The call passes the first of the bytes on offer, and alters no other data in any pipe or file.
  spec offered = on_offer(old self, call, old progress).size
  spec may_go = is_allowed(old self, process, call)
  claim passes_on_data(old self, call, old progress, self, progress)
  claim adds_to_totals(old self, call, progress.done - old progress.done, self)

  // A call that can pass some data does. A read gets all that it can, and a write only finishes
  // once all of it is in.
  claim if may_go and offered > 0 and not lacks_room(old self, call) {
    progress.done > old progress.done
  }

  claim if call is :read(_, limit, none) and succeeds { progress.done == min(limit, offered) }
  claim if succeeds { reads_what_fits(old self, call, progress.done, self) }
  claim if call is :write(_, _) and succeeds { progress.done == text_of(call).size }

  // ENOSPC is for just the calls that would otherwise pass some data.
  claim (fails :disk_full) == (may_go and offered > 0 and lacks_disk(old self, call))

  // A nowait call never waits. EAGAIN changes nothing, and nor does any other call that stops
  // before it has passed a byte.
  claim if is_nowait { never fails :waits(_, _) }
  claim if fails and progress.done == old progress.done { changes_nothing(old self, self) }

  // Only a write of more than a page can stop partway.
  claim if fails and progress.done != old progress.done {
    call is :write(:pipe(_), _)
      and text_of(call).size > @memory.page_size
      and progress.done < text_of(call).size
  }

  // A reader sees the end when the writers and the data have all gone, and not before.
  claim if takes_from_pipe(call) {
    (fails :end_of_data) == (may_go and finds_the_end(old self, call))
  }

  // The scheduler only has to look at the pipes that the call touches, and the pages that it lists
  // as no longer shared.
  claim ends_no_other_wait(old self, process, call, self) and notes_unshared(old self, self)
  claim if fails :waits(pipe, _) { touches(old self, process, call, pipe) }

  @ledger.begin_step()
  @memory.begin_step()
  (source, target) = call.pipes()
  if source is some(pipe) { @check_held(process, pipe, :read) }
  if target is some(pipe) { @check_held(process, pipe, :write) }

  @perform(process, call, edit progress) catch Obstacle(obstacle) {
    fail match (obstacle, source, target) {
      (:end_of_data, _, _) => Stop.end_of_data
      (:empty, some(pipe), _) if is_nowait => Stop.would_wait(pipe, :read)
      (:full, _, some(pipe)) if is_nowait => Stop.would_wait(pipe, :write)
      (:empty, some(pipe), _) => Stop.waits(pipe, :read)
      (:full, _, some(pipe)) => Stop.waits(pipe, :write)
      (:no_readers, _, some(pipe)) => Stop.no_readers(pipe)
      else => panic("an obstacle comes from one of the call's pipes")
    }
  }
}

fn Machine.perform(edit self, process: ProcessId, call: Call, edit progress: Progress) {
  claim passes_on_ends(old self, process, call, self)
  claim ends_no_other_wait(old self, process, call, self)
  claim lists_unshared(old @memory, @memory)
  claim obeys_data_rules(old self, call, old progress, self, progress, succeeds)
  claim never fails Stop.waits(_, _)
  claim if takes_from_pipe(call) { never fails Stop.end_of_data }
  claim if takes_from_pipe(call) {
    (fails Obstacle.end_of_data) == reaches_the_end(old self, call)
  }

  claim if can_attempt(call, old progress) {
    (fails Stop.disk_full) == overflows_disk(old self, call, old progress)
  }

  match call {
    :pipe(pipe) => {
      @open(process, pipe, :read)
      @open(process, pipe, :write)
    }
    :fork(child) => @fork(process, child)
    :close(pipe, end) => {
      @check_held(process, pipe, end)
      @close(process, pipe, end)
    }
    :exit => @exit(process)
    :write(:pipe(pipe), data) => @write_to_pipe(pipe, data, edit progress)
    :write(:file(file, offset), data) => @write_to_file(file, offset, data, edit progress)
    :read(source, limit, destination) => @read(source, limit, destination, edit progress)
    :splice_from_file(file, offset, target, limit) =>
      @file_to_pipe(file, offset, target, limit, edit progress)
    :splice_from_pipe(source, :file(file, offset), limit) =>
      @pipe_to_file(source, file, offset, limit, edit progress)
    :splice_from_pipe(source, :pipe(target), limit) =>
      @pipe_to_pipe(source, target, limit, edit progress)
    :tee(source, target, limit) => @tee(source, target, limit, edit progress)
  }
}

fn Machine.read(
  edit self,
  source: Place,
  limit: ByteCount,
  destination: Place?,
  edit progress: Progress,
) {
  spec call = Call.read(source, limit, destination)
  claim only_passes_data(old self, call, old progress, self, progress, succeeds)
  claim (fails Obstacle.end_of_data) == reaches_the_end(old self, call)
  claim (fails Stop.disk_full) == overflows_disk(old self, call, old progress)
  claim if source is :pipe(_) { never fails Stop.end_of_data }
  claim never fails Stop.waits(_, _)

  proof unpack_the_end(self, call)
  most = match destination {
    none => limit
    some(:file(file, offset)) => @limit_for_file(source, file, offset, limit)
    some(:pipe(pipe)) => @limit_for_pipe(source, pipe, limit)
  }

  @copy_out(source, most, edit progress)
}

fn Machine.copy_out(edit self, place: Place, limit: ByteCount, edit progress: Progress) {
  spec call = Call.read(place, limit, none)
  claim only_passes_data(old self, call, old progress, self, progress, succeeds)
  claim (fails Obstacle.end_of_data) == reaches_the_end(old self, call)
  claim if succeeds and place is :pipe(id) {
    every page: Size {
      @memory.holders_of(page)
        == (old @memory).holders_of(page) - used_up((old @pipes)[id].fragments(), limit, page)
    }
  }

  claim every id in 0..old @pipes.size {
    place == :pipe(id) or identical(@pipes.get(id), (old @pipes).get(id))
  }

  claim if place is :file(_, _) { @memory.holders == old @memory.holders }
  claim if place is :pipe(_) { never fails Stop.end_of_data }
  claim never fails Stop.waits(_, _) | Stop.disk_full

  proof unpack_the_end(self, call)
  received = match place {
    :pipe(pipe) => @pipes[pipe].read(limit, edit @memory, edit @ledger)
    :file(file, offset) => @files[file].read(offset else 0, limit, edit @memory, edit @ledger)
  }

  progress.done = received.size
  progress.received = Frozen.of(received)
  if progress.done == 0 { fail Stop.end_of_data }
}

// Leaves in the source whatever the disk couldn't take, so that a full disk loses nothing.
fn Machine.limit_for_file(
  self,
  source: Place,
  file: FileId,
  offset: Size?,
  limit: ByteCount,
) -> ByteCount {
  start = @write_offset(file, offset)
  @check_has_data(source)
  room = @room_on_disk(file, start)
  if room == 0 { fail Stop.disk_full }
  min(limit, room)
}

// Leaves in the source whatever a write to the pipe would have to wait with, so that EAGAIN loses
// nothing.
fn Machine.limit_for_pipe(self, source: Place, target: PipeId, limit: ByteCount) -> ByteCount {
  require source != :pipe(target)

  @check_has_data(source)
  ring = @pipes[target].ring
  match @pipes[target].write_obstacle() {
    none => min(limit, (ring.capacity() - ring.count) * @memory.page_size)
    some(:full) if not @would_join(source, target, limit) => fail Stop.would_wait(target, :write)
    some(_) => limit  // The write will join the last page, or else fail with EPIPE.
  }
}

// Whether all that a read would get could then join a pipe's last page. The read itself may be what
// stops that page being shared.
fn Machine.would_join(self, source: Place, target: PipeId, limit: ByteCount) -> Bool {
  proved require on_offer(self, :read(source, limit, none), Progress {}).size > 0
  claim if result { joins_after_read(self, source, target, limit) }

  proof if source is :pipe(pipe) { adds_up(@pipes[pipe].fragments(), @memory) }
  last = @pipes[target].ring.last() else return false
  (count, released): (Int, Int) = match source {
    :pipe(pipe) => @pipes[pipe].preview_read(limit, last.page)
    :file(file, offset) => (min(limit, @files[file].length(@memory) - (offset else 0)), 0)
  }

  count <= @memory.page_size - last.end and @memory.holders[last.page] - released <= 1
}

fn Machine.file_to_pipe(
  edit self,
  file: FileId,
  offset: Size?,
  target: PipeId,
  limit: ByteCount,
  edit progress: Progress,
) {
  spec call = Call.splice_from_file(file, offset, target, limit)
  claim only_passes_data(old self, call, old progress, self, progress, succeeds)

  progress.done = splice.file_to_pipe(
    @files[file],
    offset else 0,
    edit @pipes[target],
    limit,
    edit @memory,
    edit @ledger,
  )
}

fn Machine.pipe_to_file(
  edit self,
  source: PipeId,
  file: FileId,
  offset: Size?,
  limit: ByteCount,
  edit progress: Progress,
) {
  spec call = Call.splice_from_pipe(source, :file(file, offset), limit)
  claim only_passes_data(old self, call, old progress, self, progress, succeeds)
  claim (fails Obstacle.end_of_data) == reaches_the_end(old self, call)
  claim never fails Stop.waits(_, _) | Stop.end_of_data
  claim (fails Stop.disk_full) == overflows_disk(old self, call, old progress)

  proof unpack_the_end(self, call)
  start = @write_offset(file, offset)
  if @pipes[source].read_obstacle() is some(obstacle) { fail obstacle }
  room = @room_on_disk(file, start)
  if room == 0 { fail Stop.disk_full }

  most = min(limit, room)
  grow_on_disk(edit @files[file], edit @file_pages, (edit to) => {
    progress.done =
      splice.pipe_to_file(edit @pipes[source], edit to, start, most, edit @memory, edit @ledger)
  })

  proof others_keep_their_bytes(old self, source, file, @memory)
  proof stays_on_disk(old self, file, @files[file], @memory)
}

fn Machine.pipe_to_pipe(
  edit self,
  source: PipeId,
  target: PipeId,
  limit: ByteCount,
  edit progress: Progress,
) {
  spec call = Call.splice_from_pipe(source, :pipe(target), limit)
  claim only_passes_data(old self, call, old progress, self, progress, succeeds)
  claim (fails Obstacle.end_of_data) == reaches_the_end(old self, call)

  proof unpack_the_end(self, call)
  @pipes.edit_two(source, target, (edit from, edit to) => {
    progress.done = splice.pipe_to_pipe(edit from, edit to, limit, edit @memory, edit @ledger)
  })
}

fn Machine.tee(
  edit self,
  source: PipeId,
  target: PipeId,
  limit: ByteCount,
  edit progress: Progress,
) {
  spec call = Call.tee(source, target, limit)
  claim only_passes_data(old self, call, old progress, self, progress, succeeds)
  claim (fails Obstacle.end_of_data) == reaches_the_end(old self, call)

  proof unpack_the_end(self, call)
  @pipes.edit_two(source, target, (edit from, edit to) => {
    progress.done = splice.tee(from, edit to, limit, edit @memory, edit @ledger)
  })
}

fn Machine.write_to_file(
  edit self,
  file: FileId,
  offset: Size?,
  data: Data,
  edit progress: Progress,
) {
  spec call = Call.write(:file(file, offset), data)
  claim only_passes_data(old self, call, old progress, self, progress, succeeds)
  claim never fails Stop.waits(_, _)
  claim if can_attempt(call, old progress) {
    (fails Stop.disk_full) == overflows_disk(old self, call, old progress)
  }

  start = @write_offset(file, offset)
  if data.length() > @room_on_disk(file, start) { fail Stop.disk_full }
  grow_on_disk(edit @files[file], edit @file_pages, (edit to) => {
    to.write_text(start, data, edit @memory, edit @ledger)
  })

  proof others_keep_their_bytes(old self, none, file, @memory)
  proof stays_on_disk(old self, file, @files[file], @memory)
  progress.done = data.length()
}

// Writes to a file, and adds the pages that it gains to those that all the files have. It's inline
// so that its callers' proofs can follow the write.
inline fn grow_on_disk<E>(edit file: File, edit file_pages: Size, write: fn(edit File) fails E) {
  had = file.fragments.size
  write(edit file)
  file_pages += file.fragments.size - had
}

fn Machine.write_to_pipe(edit self, pipe: PipeId, data: Data, edit progress: Progress) {
  spec text = data.pattern.repeat(data.repeats)
  claim every who: Size, id: Size, end: End {
    @holds(who, id, end) == (old self).holds(who, id, end)
  }

  claim keeps_other_data(old self, pipe, self) and lists_unshared(old @memory, @memory)
  claim @ledger.totals.copied - old @ledger.totals.copied == progress.done - old progress.done
  claim @ledger.totals == Totals { ..old @ledger.totals, copied: @ledger.totals.copied }
  claim if old progress.done <= text.size {
    old progress.done <= progress.done <= text.size
      and in_pipe(self, pipe) == in_pipe(old self, pipe) + text[old progress.done..progress.done]
  }

  claim if succeeds {
    progress.done >= text.size
  } else {
    progress.done < text.size
      and (progress.done == old progress.done or text.size > @memory.page_size)
  }

  claim if progress.done == old progress.done { changes_nothing(old self, self) }
  claim if old progress.done < text.size and has_room(old self, pipe) {
    progress.done > old progress.done
  }

  claim every id in 0..old @pipes.size {
    id == pipe or identical(@pipes.get(id), (old @pipes).get(id))
  }

  while progress.done < data.length() {
    invariant if progress.done == old progress.done {
      changes_nothing(old self, self)
    } else {
      progress.done >= min(text.size, @memory.page_size)
    }

    // The pipe takes a page at most. One more byte tells it that the rest doesn't fit in a page.
    count = @write_page(pipe, data.part(progress.done, @memory.page_size + 1))
    progress.done += count
  }
}

fn Machine.write_page(edit self, pipe: PipeId, data: [u8]) -> Size {
  require data.size > 0
  claim every who: Size, id: Size, end: End {
    @holds(who, id, end) == (old self).holds(who, id, end)
  }

  claim keeps_other_data(old self, pipe, self) and lists_unshared(old @memory, @memory)
  claim if succeeds { result == min(data.size, @memory.page_size) }
  claim in_pipe(self, pipe) == in_pipe(old self, pipe) + if succeeds { data[..result] } else { [] }
  claim if has_room(old self, pipe) { succeeds }
  claim if fails { changes_nothing(old self, self) }
  claim @ledger.totals.copied == old @ledger.totals.copied + if succeeds { result } else { 0 }
  claim @ledger.totals == Totals { ..old @ledger.totals, copied: @ledger.totals.copied }

  count = @pipes[pipe].write(data, edit @memory, edit @ledger)
  proof others_keep_their_bytes(old self, pipe, none, @memory)
  count
}

fn Machine.fork(edit self, parent: ProcessId, child: ProcessId) {
  claim passes_on_ends(old self, parent, :fork(child), self)
  claim ends_no_other_wait(old self, parent, :fork(child), self)
  claim keeps_other_data(old self, none, self)

  ends = @ends_held_by(parent)
  for done, held in ends {
    invariant every process: Size, pipe: Size, end: End {
      @holds(process, pipe, end)
        == ((old self).holds(process, pipe, end)
          or (process == child and ends[..done].has((pipe, end))))
    }

    @open(child, held.0, held.1)
  }
}

fn Machine.exit(edit self, caller: ProcessId) {
  claim passes_on_ends(old self, caller, :exit, self)
  claim ends_no_other_wait(old self, caller, :exit, self)
  claim only_closes(old self, self) and lists_unshared(old @memory, @memory)

  ends = @ends_held_by(caller)
  for done, held in ends {
    invariant every process: Size, pipe: Size, end: End {
      @holds(process, pipe, end)
        == ((old self).holds(process, pipe, end)
          and not (process == caller and ends[..done].has((pipe, end))))
    }

    invariant only_closes(old self, self) and lists_unshared(old @memory, @memory)
    invariant ends_no_other_wait(old self, caller, :exit, self)

    spec before = self
    @close(caller, held.0, held.1)

    // An earlier close may have emptied a pipe, which this one can't have opened again.
    prove every id, pipe in @pipes {
      pipe.readers.size <= before.pipes[id].readers.size
        and pipe.writers.size <= before.pipes[id].writers.size
    }
  }

  @ends[caller].shrink_to_fit()
}

pub fn Machine.ends_held_by(self, process: ProcessId) -> List<(PipeId, End)> {
  claim every pipe: Size, end: End { result.has((pipe, end)) == @holds(process, pipe, end) }

  // The set's own order depends on what was removed from it.
  @ends[process].keys().sorted_by(held => (held.0, Int(held.1)))
}

// Fails as a call between these two places would, if the process can't use them at all.
pub fn Machine.check_places(self, process: ProcessId, source: Place, target: Place) fails Stop {
  if source is :pipe(pipe) { @check_held(process, pipe, :read) }
  match target {
    :pipe(pipe) => @check_held(process, pipe, :write)
    :file(file, offset) => _ = @write_offset(file, offset)
  }
}

fn Machine.check_held(self, process: ProcessId, pipe: PipeId, end: End) {
  if not @pipes[pipe].is_held_by(process, end) { fail Stop.not_held(pipe, end) }
}

// Fails as a read would, if there's nothing to take.
fn Machine.check_has_data(self, source: Place) {
  match source {
    :pipe(pipe) => if @pipes[pipe].read_obstacle() is some(obstacle) { fail obstacle }
    :file(id, from) => if (from else 0) >= @files[id].length(@memory) { fail Stop.end_of_data }
  }
}

fn Machine.open(edit self, process: ProcessId, pipe: PipeId, end: End) {
  claim every who: Size, id: Size, which: End {
    @holds(who, id, which)
      == ((old self).holds(who, id, which) or (who == process and id == pipe and which == end))
  }

  claim keeps_other_data(old self, none, self)
  claim every id: Size, which: End {
    if must_wait(old self, id, which) { must_wait(self, id, which) }
  }

  @pipes[pipe].open(process, end)
  @ends[process].add((pipe, end))
  @open_pipes.add(pipe)
}

fn Machine.close(edit self, process: ProcessId, pipe: PipeId, end: End) {
  claim passes_on_ends(old self, process, :close(pipe, end), self)
  claim ends_no_other_wait(old self, process, :close(pipe, end), self)
  claim only_closes(old self, self) and lists_unshared(old @memory, @memory)
  claim every id, now in @pipes {
    now.readers.size <= (old @pipes)[id].readers.size
      and now.writers.size <= (old @pipes)[id].writers.size
  }

  @pipes[pipe].close(process, end, edit @memory)
  _ = @ends[process].swap_remove((pipe, end))
  if not @pipes[pipe].is_open() { _ = @open_pipes.swap_remove(pipe) }
}

// Files have no holes, so a write can't begin beyond the end.
fn Machine.write_offset(self, file: FileId, offset: Size?) -> Size {
  length = @files[file].length(@memory)
  start = offset else length
  if start > length { fail Stop.past_end(file, length) }
  start
}

// How many bytes fit from an offset, in the pages that the file has and those that no file has.
fn Machine.room_on_disk(self, file: FileId, offset: Size) -> Size {
  (@files[file].fragments.size + @disk_pages - @file_pages) * @memory.page_size - offset
}
