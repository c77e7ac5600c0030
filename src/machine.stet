// All the pipes and files of a run, and the calls that processes make on them. A call that would
// have to wait says so, and it's for the scheduler to try it again.
import ./files { File, are_packed }
import ./holdings { fit, references }
import ./ledger { Ledger }
import ./pages { Memory }
import ./pipes { End, Obstacle, Pipe }
import ./script { Call, FileId, PipeId, Place, ProcessId, Script }
import ./splice

// Why a call didn't finish in the usual way.
pub type Stop =
  | waits(PipeId, End)  // for data at the read end, or for a slot at the write end
  | end_of_data
  | no_readers(PipeId)
  | not_held(PipeId, End)
  | past_end(FileId, length: Int)

// A call's buffer in its process, and how many bytes the call has passed in all its attempts.
pub data Progress { buffer: List<u8> = [], done: Size = 0 }

pub fn Progress.of(call: Call) -> Progress {
  if call is :write(_, data) { Progress { buffer: data.bytes() } } else { Progress {} }
}

pub type Machine {
  pub readonly memory: Memory,
  pub readonly ledger: Ledger,
  pub readonly pipes: List<Pipe>,
  pub readonly files: List<File>,
  pub readonly open_pipes: Set<PipeId>,
  ends: List<Set<(PipeId, End)>>,  // for each process, so that a fork or an exit needn't search
}
  // A page's count is the number of fragments that refer to it, in all the rings and files.
  claim every page: Size {
    @memory.holders_of(page)
      == @pipes.sum(pipe => references(pipe.fragments(), page))
        + @files.sum(file => references(file.fragments, page))
  }
  claim every pipe in @pipes { fit(pipe.fragments(), @memory) }
  claim every file in @files {
    fit(file.fragments, @memory) and are_packed(file.fragments, @memory.page_size)
  }
  // The two indexes agree with the pipes.
  claim every process: Size, pipe: Size, end: End {
    @holds(process, pipe, end) == (@ends.get(process) is some(held) and held.has((pipe, end)))
  }
  claim every id: Size {
    @open_pipes.has(id)
      == (@pipes.get(id) is some(pipe) and pipe.readers.size + pipe.writers.size > 0)
  }

pub spec fn Machine.holds(self, process: ProcessId, id: PipeId, end: End) -> Bool {
  pipe = @pipes.get(id) else return false
  if end is :read { pipe.readers.has(process) } else { pipe.writers.has(process) }
}

// Whether each process holds just the ends that it should, after one of them has made a call.
pub spec fn passes_on_ends(before: Machine, caller: ProcessId, call: Call, after: Machine) -> Bool {
  every process: Size, pipe: Size, end: End {
    did_hold = before.holds(process, pipe, end)
    after.holds(process, pipe, end) == match call {
      :pipe(made) => did_hold or (process == caller and pipe == made)
      :fork(child) => did_hold or (process == child and before.holds(caller, pipe, end))
      :close(its_pipe, its_end) =>
        did_hold and not (process == caller and pipe == its_pipe and end == its_end)
      :exit => did_hold and process != caller
      else => did_hold
    }
  }
}

// The files exist from the start. A pipe's ends are closed until the call that makes it.
pub fn Machine.new(script: Script) -> Machine {
  claim every process: Size, pipe: Size, end: End { not result.holds(process, pipe, end) }

  var memory = Memory(script.page_size), files = List<File>()
  for plan in script.files { files.push(File(plan.contents.bytes(), edit memory)) }
  pipes = script.pipes.map(plan => Pipe(plan.slots))
  ends = script.processes.map(_ => Set<(PipeId, End)>())
  Machine { memory, ledger: Ledger(), pipes, files, open_pipes: Set(), ends }
}

// Does as much of a call as can be done now, and fails with a Stop if that isn't all of it.
pub fn Machine.attempt(edit self, process: ProcessId, call: Call, edit progress: Progress)
    fails Stop {
  claim passes_on_ends(old self, process, call, self)

  @ledger.begin_step()
  (source, target) = call.pipes()
  if source is some(pipe) { @check_held(process, pipe, :read) }
  if target is some(pipe) { @check_held(process, pipe, :write) }

  @perform(process, call, edit progress) catch Obstacle(obstacle) {
    fail match (obstacle, source, target) {
      (:end_of_data, _, _) => Stop.end_of_data
      (:empty, some(pipe), _) => Stop.waits(pipe, :read)
      (:full, _, some(pipe)) => Stop.waits(pipe, :write)
      (:no_readers, _, some(pipe)) => Stop.no_readers(pipe)
      else => panic("an obstacle comes from one of the call's pipes")
    }
  }
}

fn Machine.perform(edit self, process: ProcessId, call: Call, edit progress: Progress) {
  claim passes_on_ends(old self, process, call, self)

  match call {
    :pipe(pipe) => for end in End.all { @open(process, pipe, end) }
    :fork(child) => @fork(process, child)
    :close(pipe, end) => {
      @check_held(process, pipe, end)
      @close(process, pipe, end)
    }
    :exit => @exit(process)
    :write(:pipe(pipe), _) => while progress.done < progress.buffer.size {
      rest = progress.buffer[progress.done..]
      progress.done += @pipes[pipe].write(rest, edit @memory, edit @ledger)
    }
    :write(:file(file, offset), _) => {
      start = @write_offset(file, offset)
      @files[file].write(start, progress.buffer, edit @memory, edit @ledger)
      progress.done = progress.buffer.size
    }
    :read(place, limit) => {
      progress.buffer = match place {
        :pipe(pipe) => @pipes[pipe].read(limit, edit @memory, edit @ledger)
        :file(file, offset) => @files[file].read(offset else 0, limit, edit @memory, edit @ledger)
      }

      progress.done = progress.buffer.size
      if progress.done == 0 { fail Stop.end_of_data }
    }
    :splice_from_file(file, offset, target, limit) => {
      progress.done = splice.file_to_pipe(
        @files[file],
        offset else 0,
        edit @pipes[target],
        limit,
        edit @memory,
        edit @ledger,
      )
    }
    :splice_from_pipe(source, :file(file, offset), limit) => {
      start = @write_offset(file, offset)
      progress.done = splice.pipe_to_file(
        edit @pipes[source],
        edit @files[file],
        start,
        limit,
        edit @memory,
        edit @ledger,
      )
    }
    :splice_from_pipe(source, :pipe(target), limit) => @pipes.edit_two(
      source,
      target,
      (edit from, edit to) => {
        progress.done = splice.pipe_to_pipe(edit from, edit to, limit, edit @memory, edit @ledger)
      },
    )
    :tee(source, target, limit) => @pipes.edit_two(source, target, (edit from, edit to) => {
      progress.done = splice.tee(from, edit to, limit, edit @memory, edit @ledger)
    })
  }
}

fn Machine.fork(edit self, parent: ProcessId, child: ProcessId) {
  claim passes_on_ends(old self, parent, :fork(child), self)

  ends = @ends_held_by(parent)
  for done, held in ends {
    invariant every process: Size, pipe: Size, end: End {
      @holds(process, pipe, end)
        == ((old self).holds(process, pipe, end)
          or (process == child and ends[..done].has((pipe, end))))
    }

    @open(child, held.0, held.1)
  }
}

fn Machine.exit(edit self, caller: ProcessId) {
  claim passes_on_ends(old self, caller, :exit, self)

  ends = @ends_held_by(caller)
  for done, held in ends {
    invariant every process: Size, pipe: Size, end: End {
      @holds(process, pipe, end)
        == ((old self).holds(process, pipe, end)
          and not (process == caller and ends[..done].has((pipe, end))))
    }

    @close(caller, held.0, held.1)
  }
}

pub fn Machine.ends_held_by(self, process: ProcessId) -> List<(PipeId, End)> {
  claim every pipe: Size, end: End { result.has((pipe, end)) == @holds(process, pipe, end) }

  // The set's own order depends on what was removed from it.
  @ends[process].keys().sorted_by(held => (held.0, Int(held.1)))
}

fn Machine.check_held(self, process: ProcessId, pipe: PipeId, end: End) {
  if not @pipes[pipe].is_held_by(process, end) { fail Stop.not_held(pipe, end) }
}

fn Machine.open(edit self, process: ProcessId, pipe: PipeId, end: End) {
  claim every who: Size, id: Size, which: End {
    @holds(who, id, which)
      == ((old self).holds(who, id, which) or (who == process and id == pipe and which == end))
  }

  @pipes[pipe].open(process, end)
  @ends[process].add((pipe, end))
  @open_pipes.add(pipe)
}

fn Machine.close(edit self, process: ProcessId, pipe: PipeId, end: End) {
  claim passes_on_ends(old self, process, :close(pipe, end), self)

  @pipes[pipe].close(process, end, edit @memory)
  _ = @ends[process].swap_remove((pipe, end))
  if not @pipes[pipe].is_open() { _ = @open_pipes.swap_remove(pipe) }
}

// Files have no holes, so a write can't begin beyond the end.
fn Machine.write_offset(self, file: FileId, offset: Size?) -> Size {
  length = @files[file].length(@memory)
  start = offset else length
  if start > length { fail Stop.past_end(file, length) }
  start
}
