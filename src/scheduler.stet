// Decides which process runs next.
//
// Lines are released in the script's order. A line whose process is waiting, or hasn't been forked
// yet, is held until that process can run. The next line is only released once nobody can run,
// nobody can wake in their turn, and nobody who waits for a slot could go on without one.
//
// A line is always one of the script's. Waiters stand in queues, and pipes in the lineup.
import ./bypass { Bypass, Wait }
import ./lineup { Lineup }
import ./machine { Machine, Progress, Stop }
import ./pipes { End }
import ./relays { Relay, Tally, is_same_call }
import ./routes { Routes }
import ./rules {
  can_attempt, changes_nothing, ends_no_other_wait, must_wait, needs_no_slot, notes_unshared,
  text_of, touches,
}
import ./script { Call, Line, PipeId, Place, ProcessId, RelayPlan, Script }
import ./steps { Outcome, Step, Timing }

pub type State = unborn | ready | waiting(PipeId, End)

// The backlog is the released lines that haven't finished. A waiting process is in the first one.
pub type Process {
  pub readonly state: State,
  pub readonly backlog: Deque<Size>,
  slot_wait: Wait?,    // if it's waiting for a slot
  written: Size,       // if that line is a write, the bytes that went in before it had to wait
  relay: Box<Relay>?,  // if that line is a relay that has begun
}

// Who is waiting at each end of a pipe, longest first. A wait for a slot that ends out of turn
// stays in its queue until it's swept out, or is passed over at the front.
type Waiters {
  for_data: Deque<ProcessId> = Deque(),
  for_slot: Deque<Wait> = Deque(),
  out_of_turn: Size = 0,  // how many waits have ended so since the last sweep
}

pub type Scheduler {
  pub readonly script: Script,
  pub readonly machine: Machine,
  pub readonly processes: List<Process>,
  waiters: List<Waiters>,  // for each pipe
  bypass: Bypass,
  routes: Routes,                 // of the relays that have begun and not finished
  finished: List<(Size, Tally)>,  // each relay that has, by its position in the script's lines
  waits_begun: Size,              // for a slot
  released: Size,
  runnable: Deque<ProcessId>,
  lineup: Lineup,
}
  // Nobody waits in the middle of a write of at most a page, so no other can come between its
  // bytes.
  claim every process in @processes {
    process.keeps_small_writes_whole(@script, @machine.memory.page_size)
  }
  // A process that waits is in a call, and never in a line that is marked nowait.
  claim every process in @processes {
    if process.state is :waiting(_, _) { process.may_wait(@script) }
  }
  // Each relay goes on from where its last step left it.
  claim every process in @processes {
    if process.relay is some(relay) {
      process.line(@script) is some(line) and relay.can_go_on(line.is_nowait)
    }
  }
  // The routes, which never form a circle, are those of the unfinished relays.
  claim every from: Place, to: Place {
    @routes.count(from, to)
      == @processes.count(process => process.relay?.plan.route() == (from, to))
  }

// Whether each waiting process, but for one that's being woken, is in a queue at its pipe, and
// that pipe is in the lineup if the process could go on.
pub spec fn Scheduler.tracks_waiters(self, woken: ProcessId?) -> Bool {
  every id, process in @processes {
    if process.state is :waiting(pipe, end) and id != woken {
      @waiters.get(pipe) is some(waiters)
        and (if end is :read {
          waiters.for_data.items().has(id)
        } else {
          process.slot_wait is some(wait)
            and wait.process == id
            and waiters.for_slot.items().has(wait)
        })
        and (must_wait(@machine, pipe, end) or @lineup.pipes.items().has(pipe))
    }
  }
}

// The line that a process is in, or runs next.
spec fn Process.line(self, script: Script) -> Line? { script.lines.get(try @backlog.first()) }

// The call that a process is in, or makes next.
fn Process.call(self, script: Script) -> Call? {
  if @relay is some(relay) { return relay.call }
  line = try script.lines.get(try @backlog.first())
  if line.command is :call(call) { call } else { none }
}

spec fn Process.may_wait(self, script: Script) -> Bool {
  @call(script) is not none and @line(script)?.is_nowait == false
}

// How many bytes of its call a process has yet to write.
spec fn Process.bytes_left(self, call: Call) -> Int {
  if @relay is some(relay) { relay.tally.in_hand } else { text_of(call).size - @written }
}

spec fn Process.keeps_small_writes_whole(self, script: Script, page_size: Int) -> Bool {
  if @relay is some(relay) {
    return @written == 0 and relay.keeps_small_writes_whole(page_size)
  }

  @written == 0
    or (@call(script) is some(call)
      and call is :write(:pipe(_), _)
      and text_of(call).size > page_size
      and @written <= text_of(call).size)
}

// Whether the bypass is up to date, and knows of all who wait for a slot.
pub spec fn Scheduler.feeds_bypass(self) -> Bool {
  @bypass.is_up_to_date(@machine, [], []) and every id, process in @processes {
    if process.state is :waiting(_, :write) and process.call(@script) is some(call) {
      @bypass.watches_for(id, call, process.bytes_left(call), @machine.memory.page_size)
    }
  }
}

pub spec fn Scheduler.overlooks_nobody(self) -> Bool {
  every process in @processes {
    if process.state is :waiting(pipe, end) { must_wait(@machine, pipe, end) }
  }
}

// Whether all who wait for a slot still need one.
pub spec fn Scheduler.strands_nobody(self) -> Bool {
  every process in @processes {
    if process.state is :waiting(_, :write) {
      process.call(@script) is some(call)
        and not needs_no_slot(@machine, call, process.bytes_left(call))
    }
  }
}

pub fn Scheduler.new(take script: Script) -> Scheduler {
  claim result.tracks_waiters(none) and result.feeds_bypass()

  machine = Machine(script)
  processes = script.processes.map(plan => Process {
    state: if plan.is_forked { :unborn } else { :ready },
    backlog: Deque(),
    slot_wait: none,
    written: 0,
    relay: none,
  })

  waiters = script.pipes.map(_ => Waiters {})
  bypass = Bypass(script)
  lineup = Lineup(script.pipes.size)
  Scheduler {
    script,
    machine,
    processes,
    waiters,
    bypass,
    routes: Routes(),
    finished: [],
    waits_begun: 0,
    released: 0,
    runnable: Deque(),
    lineup,
  }
}

// Takes one step, or returns none if the script is over and nobody can run.
pub fn Scheduler.step(edit self) -> Step? {
  proved require @tracks_waiters(none), @feeds_bypass()
  claim @tracks_waiters(none) and @feeds_bypass()
  claim if result is none {
    @overlooks_nobody() and @strands_nobody() and @released >= @script.lines.size
  }

  claim if result is some(step) and step.outcome.fails_with_eagain() {
    changes_nothing(old @machine, @machine)
  }

  loop {
    invariant @tracks_waiters(none) and @feeds_bypass()

    if (@next_runnable() else @next_to_wake()) is some(process) { return @run(process) }
    if @bypass.first() is some(wait) {
      @count_out_of_turn(wait.process)
      return @run(wait.process)
    }

    prove every id, process in @processes {
      if process.state is :waiting(_, :write) and process.call(@script) is some(call) {
        not needs_no_slot(@machine, call, process.bytes_left(call))
      }
    } by {
      if process.state is :waiting(_, :write) and process.call(@script) is some(call) {
        bypass.finds_everyone(@bypass, @machine, id, call, process.bytes_left(call))
      }
    }

    @release_line((try @script.lines.get(@released)).process)
  }
}

// What each relay that has begun has done, with its position in the script's lines, in that order.
pub fn Scheduler.tallies(self) -> List<(Size, Tally)> {
  var tallies = @finished
  for process in @processes {
    if process.relay is some(relay) { tallies.push((process.backlog[0], relay.tally)) }
  }

  tallies.sort_by_int(entry => entry.0)
  tallies
}

fn Scheduler.release_line(edit self, process: ProcessId) {
  // The script never goes on past a process whose wait is over.
  proved require @overlooks_nobody(), @strands_nobody()

  @processes[process].backlog.push_back(@released)
  @released += 1
  @runnable.push_back(process)
}

// A process keeps its turn until it waits or runs out of lines.
fn Scheduler.next_runnable(edit self) -> ProcessId? {
  while @runnable.first() is some(id) {
    if @processes[id].state is :ready and not @processes[id].backlog.is_empty() { return id }
    @runnable.pop_front()
  }

  none
}

// Wakes one waiter at a time, since it may use up what the others at that end are waiting for.
fn Scheduler.next_to_wake(edit self) -> ProcessId? {
  proved require @tracks_waiters(none)
  claim @tracks_waiters(result)
  claim if result is none { @overlooks_nobody() }

  while @lineup.pipes.first() is some(id) {
    invariant @tracks_waiters(none)

    pipe = @machine.pipes[id]
    edit waiters = @waiters[id]
    if pipe.read_obstacle() != :empty and waiters.for_data.pop_front() is some(reader) {
      return reader
    }

    if pipe.write_obstacle() != :full and waiters.for_slot.pop_front() is some(wait) {
      if @processes[wait.process].slot_wait == wait { return wait.process }
      continue
    }

    @lineup.remove_first()
  }

  none
}

// Counts a wait that's about to end out of turn, and so will be left behind in its queue. Sweeping
// only once half the queue may be such waits keeps the cost for each one constant.
fn Scheduler.count_out_of_turn(edit self, id: ProcessId) {
  :waiting(pipe, _) = @processes[id].state else panic("the bypass only knows of waiters")
  edit waiters = @waiters[pipe]
  waiters.out_of_turn += 1
  if waiters.out_of_turn > waiters.for_slot.size / 2 { waiters.sweep(@processes) }
}

// Drops the waits for a slot that are over.
fn Waiters.sweep(edit self, processes: [Process]) {
  @for_slot.retain(wait => processes[wait.process].slot_wait == wait)
  @out_of_turn = 0
}

// Takes a step in the first line of a process's backlog.
fn Scheduler.run(edit self, id: ProcessId) -> Step {
  proved require @tracks_waiters(id), @feeds_bypass()
  claim @tracks_waiters(none) and @feeds_bypass()
  claim if result.outcome.fails_with_eagain() { changes_nothing(old @machine, @machine) }

  index = @processes[id].backlog[0]
  if @script.lines[index].command is :relay(plan) and @processes[id].relay is none {
    @begin_relay(id, plan, @script.lines[index].is_nowait) catch refusal {
      timing = @next_timing(id)
      @processes[id].backlog.pop_front()
      return Step { line: index, call: none, timing, outcome: Outcome { stop: refusal } }
    }
  }

  @attempt(id)
}

fn Scheduler.next_timing(self, id: ProcessId) -> Timing {
  process = @processes[id]
  if process.state is :waiting(_, _) { return :resumed }
  if process.relay is some(relay) and relay.tally.calls > 1 { return :continued }
  if process.backlog[0] + 1 == @released { :on_time } else { :held_up }
}

// A relay that's refused changes nothing.
fn Scheduler.begin_relay(edit self, id: ProcessId, plan: RelayPlan, is_nowait: Bool) fails Stop {
  proved require @processes.get(id) is some(process)
    and process.relay is none
    and process.written == 0
    and process.state is not :waiting(_, _)
    and process.line(@script)?.is_nowait == is_nowait
  claim if fails { identical(self, old self) }

  @machine.check_places(id, plan.source, plan.target)
  (source, target) = plan.route()
  if not @routes.add(source, target) { fail Stop.circle(target, source) }
  @processes[id].relay = Box.of(Relay(plan, is_nowait))
}

// Attempts the call that a process is in, or makes next.
fn Scheduler.attempt(edit self, id: ProcessId) -> Step {
  proved require @tracks_waiters(id), @feeds_bypass()
  claim @tracks_waiters(none) and @feeds_bypass()
  claim if result.outcome.fails_with_eagain() { changes_nothing(old @machine, @machine) }

  line = @processes[id].backlog[0]
  call = @processes[id].call(@script) else panic("a relay begins before it makes a call")
  timing = @next_timing(id)
  used = pipes_used_by(id, call, @machine)
  for pipe in used { @lineup.add(pipe) }

  prove every pipe: Size {
    if touches(@machine, id, call, pipe) or (old @lineup).pipes.items().has(pipe) {
      @lineup.pipes.items().has(pipe)
    }
  }

  @end_wait(id)
  outcome = @make_call(id, call)
  proof bypass.falls_behind(old @bypass, old @machine, used, @bypass, @machine)
  if outcome.stop is some(:waits(pipe, end)) {
    @begin_wait(id, pipe, end, call, outcome.write_size - outcome.written())
  } else {
    if timing is :resumed { @runnable.push_back(id) }
    if call is :fork(child) { @start_child(child) }
  }

  @bypass.update(used, @machine)
  prove bypass.keeps_others(old @bypass, id, @bypass)
  Step { line, call, timing, outcome }
}

fn Scheduler.end_wait(edit self, id: ProcessId) {
  edit process = @processes[id]
  process.state = :ready
  if process.slot_wait.take() is not none { @bypass.remove(id) }
}

// Puts a process in the queue at one end of a pipe. If its call is a write, it has `left` bytes to
// go.
fn Scheduler.begin_wait(edit self, id: ProcessId, pipe: PipeId, end: End, call: Call, left: Size) {
  proved require @processes.get(id)?.may_wait(@script) == true

  @processes[id].state = :waiting(pipe, end)
  match end {
    :read => @waiters[pipe].for_data.push_back(id)
    :write => {
      wait = Wait { number: @waits_begun, process: id }
      @waits_begun += 1
      @processes[id].slot_wait = wait
      @waiters[pipe].for_slot.push_back(wait)
      @bypass.add(wait, call, left, @machine)
    }
  }
}

fn Scheduler.start_child(edit self, child: ProcessId) {
  if @processes[child].state is not :unborn { panic("a process is only forked once") }
  @processes[child].state = :ready
  @runnable.push_back(child)
}

// Makes a process's call, and takes its line off the backlog if that's the end of it.
fn Scheduler.make_call(edit self, id: ProcessId, call: Call) -> Outcome {
  proved require @processes.get(id) is some(caller)
    and caller.state is :ready
    and identical(caller.call(@script), some(call))
  claim ends_no_other_wait(old @machine, id, call, @machine)
    and notes_unshared(old @machine, @machine)
  claim @machine.memory.page_size == old @machine.memory.page_size
  claim if result.fails_with_eagain() { changes_nothing(old @machine, @machine) }
  claim @processes.size == old @processes.size and every other, process in @processes {
    if other == id { process.state is :ready } else { identical(process, (old @processes)[other]) }
  }

  claim if result.stop is some(:waits(pipe, _)) {
    touches(old @machine, id, call, pipe)
      and @processes[id].may_wait(@script)
      and @processes[id].call(@script) is some(now)
      and is_same_call(call, now)
      and (call is not :write(_, _)
        or @processes[id].bytes_left(now) == result.write_size - result.earlier - result.passed)
  }

  edit process = @processes[id]
  is_nowait = @script.lines[process.backlog[0]].is_nowait
  outcome = if edit process.relay is some(relay) {
    relay.attempt(id, edit @machine, is_nowait)
  } else {
    process.attempt_own_call(id, call, edit @machine, is_nowait)
  }

  if outcome.stop is some(:waits(_, _)) { return outcome }
  if outcome.stop is not none { process.end_relay(edit @routes, edit @finished) }
  if process.relay is none { process.backlog.pop_front() }
  outcome
}

// If the process is in a relay, that gives up its route, and leaves only its tally.
fn Process.end_relay(edit self, edit routes: Routes, edit finished: List<(Size, Tally)>) {
  relay = @relay.take() else return
  (source, target) = relay.plan.route()
  routes.remove(source, target)
  finished.push((@backlog[0], relay.tally))
}

// Attempts a call that's a line of its own, and not one of a relay's.
fn Process.attempt_own_call(
  edit self,
  id: ProcessId,
  call: Call,
  edit machine: Machine,
  is_nowait: Bool,
) -> Outcome {
  proved require can_attempt(call, Progress { done: @written })

  earlier = @written
  var progress = Progress { done: earlier }, stop: Stop? = none
  machine.attempt(id, call, edit progress, is_nowait) catch e { stop = e }
  @written = if stop is some(:waits(_, _)) { progress.done } else { 0 }
  write_size = if call is :write(_, data) { data.length() } else { 0 }
  Outcome {
    passed: progress.done - earlier,
    received: progress.received,
    stop,
    write_size,
    earlier,
  }
}

// A call uses its pipes even if it then waits or fails. Ask this before the call, since an exit
// gives up the ends that it's about.
fn pipes_used_by(caller: ProcessId, call: Call, machine: Machine) -> List<PipeId> {
  claim every pipe: Size {
    if touches(machine, caller, call, pipe) { result.has(pipe) }
  }

  match call {
    :close(pipe, _) => [pipe]
    :exit => machine.ends_held_by(caller).map(held => held.0)
    else => match call.pipes() {
      (some(source), some(target)) => [source, target]
      (some(pipe), none) | (none, some(pipe)) => [pipe]
      (none, none) => []
    }
  }
}
