// Runs random scripts, and compares everything with the model after each step.
import ./helpers { parse }
import ./ledger { Action, Transfer }
import ./lines { PlainRelay, plain_step, would_wait }
import ./machine { Machine }
import ./model { Model, Outcome, Piece }
import ./pages { Fragment, Memory }
import ./pictures { first_picture, picture_after }
import ./random_scripts {
  nowait_scripts, on_small_disk, random_crowded_script, random_script, relays_on_disk,
}
import ./scheduler { Scheduler }
import ./script { Call, Data, Script }
import ./steps { Step }
import ./words

// `numbers` has the number of the real page that each of the model's labels stands for. NOTES.md
// doesn't say which free page is used next, so that's learned when a label is first seen.
fn expect_same_piece(
  fragment: Fragment,
  memory: Memory,
  piece: Piece,
  references: [Size],
  edit numbers: Map<Size, Size>,
) {
  expect fragment.start == piece.start and memory.bytes(fragment) == piece.bytes
  expect memory.holders[fragment.page] == references.count(page => page == piece.page)
  expect numbers.get_or_insert(piece.page, fragment.page) == fragment.page
}

fn numbered_transfers(model: Model, numbers: Map<Size, Size>) -> List<Transfer> {
  model.transfers.map(transfer => Transfer { ..transfer, page: numbers[transfer.page] })
}

fn expect_same_state(machine: Machine, model: Model, edit numbers: Map<Size, Size>) {
  references = model.references()
  for id, pieces in model.pipes {
    expect machine.pipes[id].ring.count == pieces.size
    for position, piece in pieces {
      fragment = machine.pipes[id].ring.get(position) else panic("the counts are equal")
      expect_same_piece(fragment, machine.memory, piece, references, edit numbers)
    }
  }

  for id, pieces in model.files {
    expect machine.files[id].fragments.size == pieces.size
    for index, piece in pieces {
      fragment = machine.files[id].fragments[index]
      expect_same_piece(fragment, machine.memory, piece, references, edit numbers)
    }
  }

  expect machine.ledger.totals == model.totals
  expect machine.memory.pages_held() == Set.of(references).size
  expect machine.memory.peak_pages_held() == model.peak_pages
  expect Set.of(references.map(label => numbers[label])).size == model.pages_held()
  expect references.all(label => numbers[label] < model.peak_pages)
}

fn expect_same_transfers(machine: Machine, model: Model, numbers: Map<Size, Size>) {
  transfers = numbered_transfers(model, numbers)
  expect machine.ledger.step.listed == transfers.first_items(16)
  expect machine.ledger.step.unlisted == max(transfers.size - 16, 0)
}

// What each process is doing, as far as its steps have shown.
data Seen { lines_left: List<Size>, is_born: Bool, written: Size = 0, last: Outcome = Outcome {} }

// Checks that nobody could have run before this line was released.
fn expect_nobody_overlooked(
  processes: [Seen],
  model: Model,
  relays: [PlainRelay],
  script: Script,
  next_line: Size,
) {
  for process in processes {
    if process.last.stop is some(:waits(_, _)) {
      expect would_wait(script.lines[process.lines_left[0]], process.written, model, relays)
    }

    match process.last.stop {
      some(:waits(pipe, :read)) =>
        expect model.pipes[pipe].is_empty() and model.is_held(pipe, :write)
      some(:waits(pipe, :write)) => expect model.is_full(pipe) and model.is_held(pipe, :read)
      else => expect not process.is_born or process.lines_left.all(line => line >= next_line)
    }
  }
}

fn ending_words(processes: [Seen], model: Model, relays: [PlainRelay], script: Script) -> Text {
  var text = "end of script\n", never_ran = 0
  for process in processes {
    if process.last.stop is some(:waits(pipe, end)) {
      text.add(words.stuck_words(script.lines[process.lines_left[0]], pipe, end, model, script))
      never_ran += process.lines_left[1..].size
    } else {
      never_ran += process.lines_left.size
    }
  }

  if never_ran > 0 { text.add("  {words.some_of(never_ran, "line")} never ran\n") }
  for relay in relays.sorted_by(relay => relay.line.number) {
    text.add(words.relay_words(relay, script))
  }

  text + words.totals_words(model)
}

// The kinds of transfer and of stop that a run had, and what the model says it should print.
pub data Findings {
  kinds: Set<Text> = Set(),
  steps: Text = "",
  rings: Text = "",
  ending: Text = "",
}

// The model's relay keeps all that it read until its write is over. The real one may have dropped
// some of the bytes that went in at earlier steps, and no others.
fn expect_same_call(step: Step, plain: Call?) {
  (some(:write(target, whole)), some(:write(_, kept))) = (plain, step.call) else {
    expect step.call == plain and step.outcome.write_size == 0
    return
  }

  dropped = whole.length() - kept.length()
  expect step.outcome.write_size == whole.length() and 0 <= dropped <= step.outcome.earlier
  rest = Data { ..whole, pattern: Frozen.of(copy whole.pattern[dropped..]) }
  expect step.call == :write(target, rest)
}

pub fn compare_with_model(script: Script) -> Findings {
  var run = Scheduler(script), model = Model(script), found = Findings {}
  var processes = script.processes.map(plan => Seen { lines_left: [], is_born: not plan.is_forked })
  for index, line in script.lines { processes[line.process].lines_left.push(index) }

  var numbers = Map<Size, Size>(), relays = List<PlainRelay>()
  expect_same_state(run.machine, model, edit numbers)
  expect_same_transfers(run.machine, model, numbers)
  found.rings = first_picture(model, script, numbers)
  while run.step() is some(step) {
    if step.timing is :on_time {
      expect_nobody_overlooked(processes, model, relays, script, step.line)
    }

    line = script.lines[step.line]
    edit process = processes[line.process]
    expect process.is_born and process.lines_left.first() == step.line
    expect step.outcome.earlier == process.written

    plain = plain_step(line, process.written, edit model, edit relays)
    process.last = plain.outcome
    expect_same_call(step, plain.call)
    real = step.outcome
    expect Outcome { passed: real.passed, received: real.bytes_read(), stop: real.stop }
      == process.last
    expect_same_state(run.machine, model, edit numbers)
    if plain.call is not none { expect_same_transfers(run.machine, model, numbers) }

    transfers = numbered_transfers(model, numbers)
    said = words.step_words(line, step.timing, process.written, transfers, plain, script)
    found.steps.add(said)
    found.rings.add(said + picture_after(plain.call, model, script, numbers))

    if step.outcome.stop is some(:waits(_, _)) {
      process.written += step.outcome.passed
    } else {
      process.written = 0
    }

    if plain.ends_line { _ = process.lines_left.remove(0) }
    if plain.call is some(:fork(child)) { processes[child].is_born = true }
    for transfer in run.machine.ledger.step.listed { found.kinds.add(transfer.action.name) }
    if step.outcome.stop is some(stop) { found.kinds.add("{stop}".cut('(').0.trim_prefix(":")) }
  }

  expect_nobody_overlooked(processes, model, relays, script, script.lines.size)
  found.ending = ending_words(processes, model, relays, script)
  found
}

test "a run matches the plain model" (seed: u32) {
  _ = compare_with_model(parse(random_script(seed)))
}

test "a run that fills its disk matches the plain model" (seed: u32) {
  _ = compare_with_model(on_small_disk(random_script(seed), seed))
}

test "a run whose writers crowd its pipes matches the plain model" (seed: u32) {
  _ = compare_with_model(parse(random_crowded_script(seed)))
}

test "a run with relays matches the plain model" (seed: u32) {
  _ = compare_with_model(relays_on_disk(seed))
}

test "a run with nowait lines matches the plain model" (seed: u32) {
  for script in nowait_scripts(seed) { _ = compare_with_model(script) }
}

test "the random scripts reach every kind of transfer and of stop" {
  var kinds = Set<Text>()
  for seed in 0..60 {
    kinds.add_all(compare_with_model(parse(random_script(u32(seed)))).kinds)
  }

  expect Action.all.all(action => kinds.has(action.name))
  expect ["waits", "end_of_data", "no_readers", "not_held", "past_end"].all(name => kinds.has(name))
  expect [0, 1, 2, 3].any(
    seed => compare_with_model(on_small_disk(random_script(u32(seed)), u32(seed))).kinds
      .has("disk_full")
  )
}

test "the random relays reach each refusal, each failure and each way to end" {
  var printed = ""
  for seed in 0..300 {
    found = compare_with_model(relays_on_disk(u32(seed)))
    printed.add(found.steps + found.ending)
  }

  for way in ["copy", "splice"] {
    for mark in [
      "\n  → fails with EBADF",
      "\n  → fails with EINVAL",
      "\n  → fails with ELOOP",
      "  (held up until now)\n  → fails with ELOOP",
      "  (resumed)\n  → fails with EPIPE",
      "  (resumed)\n  → fails with ENOSPC",
      "  (continued)\n  → fails with ENOSPC",
      "  (resumed)\n  → sees the end",
    ] {
      expect printed.contains("by {way}{mark}")
    }
  }

  expect ["copy  (resumed)\n  → has written", " lost\n", " in hand\n"].all(
    mark => printed.contains(mark)
  )
}

test "the random nowait lines reach each way to end" {
  var printed = ""
  for seed in 0..30 {
    for script in nowait_scripts(u32(seed)) { printed.add(compare_with_model(script).steps) }
  }

  for mark in [
    "nowait  (held up until now)\n  → fails with EAGAIN",
    "by splice nowait  (continued)\n  → fails with EAGAIN",
    "by copy nowait  (continued)\n  → fails with EAGAIN",
    "by copy nowait  (continued)\n  → fails with EPIPE",
    "by copy nowait  (continued)\n  → fails with ENOSPC",
    "by copy nowait  (continued)\n  → sees the end",
    "nowait\n  → fails with ELOOP",
    "→ wrote only",
  ] {
    expect printed.contains(mark)
  }
}
