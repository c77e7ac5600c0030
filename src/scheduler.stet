// Decides which process runs next.
//
// Lines are released in the script's order. A line whose process is waiting, or hasn't been forked
// yet, is held until that process can run. The next line is only released once nobody can run.
import ./machine { Machine, Progress, Stop }
import ./pipes { End }
import ./script { Line, PipeId, ProcessId, Script }

pub type Timing = on_time | held_up | resumed

// One attempt at a line's call.
pub data Step {
  line: Size,  // a position in the script's lines
  timing: Timing,
  earlier: Size,       // bytes that the call passed before it had to wait
  passed: Size,        // bytes that it passed in this step
  received: List<u8>,  // what a read got
  stop: Stop?,
}

pub type State = unborn | ready | waiting(PipeId, End, Progress)

// The backlog is the released lines that haven't finished. A waiting process is in the first one.
pub type Process { pub readonly state: State, pub readonly backlog: Deque<Size> }

// Who is waiting at each end of a pipe, longest first.
type Waiters { for_data: Deque<ProcessId> = Deque(), for_slot: Deque<ProcessId> = Deque() }

pub type Scheduler {
  pub readonly script: Script,
  pub readonly machine: Machine,
  pub readonly processes: List<Process>,
  waiters: List<Waiters>,  // for each pipe
  released: Size,
  runnable: Deque<ProcessId>,
  changed: Deque<PipeId>,  // pipes whose waiters may be able to go on
}

pub fn Scheduler.new(take script: Script) -> Scheduler {
  machine = Machine(script)
  processes = script.processes.map(plan => Process {
    state: if plan.is_forked { :unborn } else { :ready },
    backlog: Deque(),
  })

  waiters = script.pipes.map(_ => Waiters {})
  Scheduler {
    script,
    machine,
    processes,
    waiters,
    released: 0,
    runnable: Deque(),
    changed: Deque(),
  }
}

// Takes one step, or returns none if the script is over and nobody can run.
pub fn Scheduler.step(edit self) -> Step? {
  loop {
    if (@next_runnable() else @next_to_wake()) is some(process) { return @run(process) }
    process = (try @script.lines.get(@released)).process
    @processes[process].backlog.push_back(@released)
    @released += 1
    @runnable.push_back(process)
  }
}

// A process keeps its turn until it waits or runs out of lines.
fn Scheduler.next_runnable(edit self) -> ProcessId? {
  while @runnable.first() is some(id) {
    if @processes[id].state is :ready and not @processes[id].backlog.is_empty() { return id }
    @runnable.pop_front()
  }

  none
}

// Wakes one waiter at a time, since it may use up what the others at that end are waiting for.
fn Scheduler.next_to_wake(edit self) -> ProcessId? {
  while @changed.first() is some(id) {
    pipe = @machine.pipes[id]
    edit waiters = @waiters[id]
    if pipe.read_obstacle() != :empty and waiters.for_data.pop_front() is some(reader) {
      return reader
    }

    if pipe.write_obstacle() != :full and waiters.for_slot.pop_front() is some(writer) {
      return writer
    }

    @changed.pop_front()
  }

  none
}

// Attempts the first line of a process's backlog.
fn Scheduler.run(edit self, id: ProcessId) -> Step {
  edit process = @processes[id]
  index = process.backlog[0]
  line = @script.lines[index]
  var (timing, progress): (Timing, Progress) = match replace(edit process.state, :ready) {
    :waiting(_, _, saved) => (:resumed, saved)
    :ready | :unborn =>
      (if index + 1 == @released { :on_time } else { :held_up }, Progress.of(line.call))
  }

  for pipe in pipes_changed_by(line, @machine) { @changed.push_back(pipe) }
  earlier = progress.done
  var stop: Stop? = none
  @machine.attempt(id, line.call, edit progress) catch e { stop = e }

  var step = Step {
    line: index,
    timing,
    earlier,
    passed: progress.done - earlier,
    received: [],
    stop,
  }

  if stop is some(:waits(pipe, end)) {
    process.state = :waiting(pipe, end, progress)
    match end {
      :read => @waiters[pipe].for_data.push_back(id)
      :write => @waiters[pipe].for_slot.push_back(id)
    }

    return step
  }

  process.backlog.pop_front()
  if timing is :resumed { @runnable.push_back(id) }
  if line.call is :read(_, _) { step.received = progress.buffer }
  if line.call is :fork(child) {
    @processes[child].state = :ready
    @runnable.push_back(child)
  }

  step
}

// Ask this before the call, since an exit gives up the ends that it's about.
fn pipes_changed_by(line: Line, machine: Machine) -> List<PipeId> {
  match line.call {
    :close(pipe, _) => [pipe]
    :exit => machine.ends_held_by(line.process).map(held => held.0)
    else => {
      (source, target) = line.call.pipes()
      [source, target].filter_map(pipe => pipe)
    }
  }
}
