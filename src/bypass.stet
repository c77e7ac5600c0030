// Finds those who wait for a slot but no longer need one: a writer whose bytes can join the last
// page, and a splice or a tee whose source has ended. It never searches a crowd, or all the pipes.
import sorted { SortedMap }
import ./machine { Machine, Progress }
import ./minima { Minima }
import ./script { Call, PipeId, ProcessId, Script, max_call_bytes }

// One wait for a slot. They're numbered in the order that they begin.
pub data Wait { number: Size, process: ProcessId }

Wait is Ordered

// No page has this much room, so it stands for a writer that has gone.
const gone = max_call_bytes

// Those whom a change to one pipe could let go on.
type Watch {
  writers: List<Wait> = [],  // all that have waited here with less than a page left, in order
  needs: Minima = Minima(),  // the bytes that each of them has left
  joiner: Wait? = none,      // the first that could join the last page now

  // Those who have waited to splice or tee from here. A crowd of them wait over and over, so they
  // stay in this set when they wake, and are only put in order when the pipe ends.
  takers: Set<ProcessId> = Set(),
}

// Which pipe's Watch a waiting process is in.
type Entry = writer(PipeId, position: Size) | taker(PipeId, Wait)

pub type Bypass {
  watches: List<Watch>,  // for each pipe
  entries: List<Entry?>,  // for each process
  blocked: Map<Size, Set<PipeId>>,  // for a shared page, the pipes where a writer would fit in it
  joiners: SortedMap<(Wait, PipeId), ()>,  // each pipe's joiner
  enders: SortedMap<Wait, ()>,  // the takers whose source has ended
}

pub fn Bypass.new(script: Script) -> Bypass {
  Bypass {
    watches: script.pipes.map(_ => Watch {}),
    entries: List.filled<Entry?>(script.processes.size, none),
    blocked: Map(),
    joiners: SortedMap(),
    enders: SortedMap(),
  }
}

// The oldest wait that could end now, at any pipe.
pub fn Bypass.first(self) -> Wait? {
  ender = @enders.first()?.key
  joiner = @joiners.first() else return ender
  if ender is some(wait) and wait < joiner.key.0 { wait } else { joiner.key.0 }
}

// Notes a call that has begun to wait for a slot.
pub fn Bypass.add(edit self, wait: Wait, call: Call, progress: Progress, machine: Machine) {
  match call {
    :write(:pipe(pipe), data) if data.length() - progress.done < machine.memory.page_size => {
      edit watch = @watches[pipe]
      position = watch.writers.size
      watch.writers.push(wait)
      watch.needs.put(position, data.length() - progress.done)
      @entries[wait.process] = :writer(pipe, position)
    }
    :splice_from_pipe(source, _, _) | :tee(source, _, _) => {
      @watches[source].takers.add(wait.process)
      @entries[wait.process] = :taker(source, wait)
    }
    else => {}
  }
}

// Forgets the wait of a process that's about to try its call again.
pub fn Bypass.remove(edit self, process: ProcessId) {
  match @entries[process].take() {
    some(:writer(pipe, position)) => @watches[pipe].needs.put(position, gone)
    some(:taker(_, wait)) => _ = @enders.remove(wait)
    none => {}
  }
}

// Catches up after a call, given the pipes that it touched.
pub fn Bypass.update(edit self, touched: [PipeId], machine: Machine) {
  for pipe in touched {
    if not @watches[pipe].writers.is_empty() { @find_joiner(pipe, machine) }
    if machine.pipes[pipe].read_obstacle() == :end_of_data { @release_takers(pipe) }
  }

  for page in machine.memory.unshared {
    pipes = @blocked.swap_remove(page) else continue
    for pipe in pipes { @find_joiner(pipe, machine) }
  }
}

fn Bypass.find_joiner(edit self, pipe: PipeId, machine: Machine) {
  edit watch = @watches[pipe]
  if watch.joiner.take() is some(wait) { _ = @joiners.remove((wait, pipe)) }

  last = machine.pipes[pipe].ring.last() else return
  position = watch.needs.first_within(machine.memory.page_size - last.end) else return
  if machine.memory.is_shared(last) {
    @blocked.get_or_insert(last.page, Set()).add(pipe)
  } else {
    watch.joiner = watch.writers[position]
    _ = @joiners.put((watch.writers[position], pipe), ())
  }
}

fn Bypass.release_takers(edit self, pipe: PipeId) {
  for process in replace(edit @watches[pipe].takers, Set()) {
    if @entries[process] is some(:taker(source, wait)) and source == pipe {
      _ = @enders.put(wait, ())
    }
  }
}
