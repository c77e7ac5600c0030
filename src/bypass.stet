// Finds those who wait for a slot but no longer need one: a writer whose bytes can join the last
// page, and a splice or a tee whose source has ended. It never searches a crowd, or all the pipes.
part proofs/bypass

import sorted { SortedMap }
import ./machine { Machine }
import ./minima { Minima }
import ./rules { has_ended, needs_no_slot, only_gains_holders, page_with_room }
import ./script { Call, PipeId, ProcessId, Script, max_call_bytes }

// One wait for a slot. They're numbered in the order that they begin.
pub data Wait { number: Size, process: ProcessId }

Wait is Ordered

// No page has this much room, so it stands for a writer that has gone.
const gone = max_call_bytes

// Sweeping out fewer writers than this isn't worth the new lists.
const least_sweep = 16

// Those whom a change to one pipe could let go on.
type Watch {
  writers: List<Wait> = [],  // those that wait here with less than a page left, in order
  departed: Size = 0,        // how many of them have gone, and are yet to be swept out
  needs: Minima = Minima(),  // the bytes that each of them has left
  joiner: Wait? = none,      // the first that could join the last page now
  blocker: Size? = none,     // the last page, if one would fit in it but it's shared

  // Those who have waited to splice or tee from here. A crowd of them wait over and over, so they
  // stay in this set when they wake, and are only put in order when the pipe ends.
  takers: Set<ProcessId> = Set(),
}

// Which pipe's Watch a waiting process is in.
type Entry = writer(PipeId, position: Size) | taker(PipeId, Wait)

pub type Bypass {
  watches: List<Watch>,                    // for each pipe
  entries: List<Entry?>,                   // for each process
  blocked: SortedMap<(Size, PipeId), ()>,  // each pipe's blocker
  joiners: SortedMap<(Wait, PipeId), ()>,  // each pipe's joiner
  enders: SortedMap<Wait, ()>,             // the takers whose source has ended
}
  claim @blocked.is_valid() and @joiners.is_valid() and @enders.is_valid()
  // Each joiner, and each process that has an entry, can be found where it should be.
  claim every pipe, watch in @watches {
    watch.writers.size == watch.needs.values.size
      and (watch.joiner is not some(wait) or @joiners.has((wait, pipe)))
  }
  claim every process, entry in @entries {
    match entry {
      some(:writer(pipe, position)) => @watches.get(pipe)?.writers.get(position)?.process == process
      some(:taker(pipe, wait)) => wait.process == process
        and @watches.get(pipe) is some(watch)
        and (watch.takers.has(process) or @enders.has(wait))
      none => true
    }
  }

// Whether a process is watched for whatever would let this call go on without a slot.
pub spec fn Bypass.watches_for(self, process: Size, call: Call, left: Int, page_size: Int) -> Bool {
  match call {
    :write(:pipe(pipe), _) => left >= page_size or @need_of(process, pipe) == left
    :splice_from_pipe(source, _, _) | :tee(source, _, _) => @source_of(process) == source
    else => true
  }
}

// Whether all who could go on have been noticed, apart from those at these pipes or behind these
// pages, which have yet to be looked at.
pub spec fn Bypass.is_up_to_date(self, machine: Machine, pipes: [PipeId], pages: [Size]) -> Bool {
  every pipe: Size {
    pipes.has(pipe) or (@has_joiner(machine, pipe, pages) and @has_released(machine, pipe))
  }
}

pub fn Bypass.new(script: Script) -> Bypass {
  claim every pipe: Size { result.is_idle(pipe) }

  Bypass {
    watches: script.pipes.map(_ => Watch {}),
    entries: List.filled<Entry?>(script.processes.size, none),
    blocked: SortedMap(),
    joiners: SortedMap(),
    enders: SortedMap(),
  }
}

// The oldest wait that could end now, at any pipe.
pub fn Bypass.first(self) -> Wait? {
  ender = @enders.first()?.key
  joiner = @joiners.first() else return ender
  if ender is some(wait) and wait < joiner.key.0 { wait } else { joiner.key.0 }
}

// Notes a call that has begun to wait for a slot. If it's a write, it has this many bytes left.
pub fn Bypass.add(edit self, wait: Wait, call: Call, left: Size, machine: Machine) {
  claim @watches_for(wait.process, call, left, machine.memory.page_size)
  claim keeps_others(old self, wait.process, self)
  claim every pipe: Size {
    call.pipes().0 == pipe or call.pipes().1 == pipe or has_same_watch(old self, pipe, self)
  }

  match call {
    :write(:pipe(pipe), _) if left < machine.memory.page_size => {
      @sweep_writers(pipe)
      edit watch = @watches[pipe]
      position = watch.writers.size
      watch.writers.push(wait)
      watch.needs.put(position, left)
      @entries[wait.process] = :writer(pipe, position)
    }
    :splice_from_pipe(source, _, _) | :tee(source, _, _) => {
      @watches[source].takers.add(wait.process)
      @entries[wait.process] = :taker(source, wait)
    }
    else => {}
  }
}

// Drops the writers that have gone. Waiting until half have keeps the cost for each one constant.
fn Bypass.sweep_writers(edit self, pipe: PipeId) {
  claim keeps_others(old self, none, self)
  claim every other: Size { other == pipe or has_same_watch(old self, other, self) }

  edit watch = @watches[pipe]
  if watch.departed < max(least_sweep, watch.writers.size / 2) { return }
  writers = replace(edit watch.writers, [])
  needs = replace(edit watch.needs, Minima())
  watch.departed = 0
  for position, wait in writers {
    invariant watch.writers.size == watch.needs.values.size and watch.writers.size <= position
    invariant @entries.size == old @entries.size and every process, was in old @entries {
      if was is some(:writer(its_pipe, from)) and its_pipe == pipe and from < position {
        @entries[process] is some(:writer(same, to))
          and same == pipe
          and watch.writers.get(to)?.process == process
          and watch.needs.values.get(to) == needs.values.get(from)
      } else {
        @entries[process] == was
      }
    }

    if @entries[wait.process] != :writer(pipe, position) { continue }
    @entries[wait.process] = :writer(pipe, watch.writers.size)
    watch.needs.put(watch.writers.size, needs.values[position])
    watch.writers.push(wait)
  }
}

// Forgets the wait of a process that's about to try its call again.
pub fn Bypass.remove(edit self, process: ProcessId) {
  claim keeps_others(old self, process, self)
  claim only_forgets(old self, self)

  match @entries[process].take() {
    some(:writer(pipe, position)) => {
      @watches[pipe].needs.put(position, gone)
      @watches[pipe].departed += 1
    }
    some(:taker(_, wait)) => _ = @enders.remove(wait)
    none => {}
  }
}

// Catches up after a call, given the pipes that it used.
pub fn Bypass.update(edit self, used: [PipeId], machine: Machine) {
  proved require @is_up_to_date(machine, used, machine.memory.unshared)
  claim @is_up_to_date(machine, [], []) and keeps_others(old self, none, self)

  for done, pipe in used {
    invariant @is_up_to_date(machine, used[done..], machine.memory.unshared)

    if not @watches[pipe].writers.is_empty() { @find_joiner(pipe, machine) }
    if machine.pipes[pipe].read_obstacle() == :end_of_data { @release_takers(pipe) }
  }

  if @blocked.is_empty() { return }
  for done, page in machine.memory.unshared {
    invariant @is_up_to_date(machine, [], machine.memory.unshared[done..])

    pipes = @blocked_by(page)
    for at, pipe in pipes {
      invariant every id: Size {
        @has_released(machine, id)
          and (pipes[at..].has(id) or @has_joiner(machine, id, machine.memory.unshared[done + 1..]))
      }

      @find_joiner(pipe, machine)
    }
  }
}

fn Bypass.blocked_by(self, page: Size) -> List<PipeId> {
  claim every pipe: Size {
    if @is_blocked(page, pipe) { result.has(pipe) }
  }

  @blocked.iter().at_least((page, 0)).less_than((page + 1, 0)).map((key, _) => key.1)
}

fn Bypass.find_joiner(edit self, pipe: PipeId, machine: Machine) {
  claim @has_joiner(machine, pipe, []) and keeps_others(old self, none, self)

  edit watch = @watches[pipe]
  if watch.joiner.take() is some(wait) { _ = @joiners.remove((wait, pipe)) }
  if watch.blocker.take() is some(page) { _ = @blocked.remove((page, pipe)) }

  last = machine.pipes[pipe].ring.last() else return
  position = watch.needs.first_within(machine.memory.page_size - last.end) else return
  if machine.memory.is_shared(last) {
    watch.blocker = last.page
    _ = @blocked.put((last.page, pipe), ())
  } else {
    watch.joiner = watch.writers[position]
    _ = @joiners.put((watch.writers[position], pipe), ())
  }
}

fn Bypass.release_takers(edit self, pipe: PipeId) {
  takers = replace(edit @watches[pipe].takers, Set())
  for process in takers {
    invariant @enders.is_valid() and every other, entry in @entries {
      if entry is some(:taker(source, wait)) {
        @enders.has(wait)
          or @watches[source].takers.has(other)
          or (source == pipe and _rest.has(other))
      }
    }

    if @entries[process] is some(:taker(source, wait)) and source == pipe {
      _ = @enders.put(wait, ())
    }
  }
}
