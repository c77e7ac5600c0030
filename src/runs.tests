// Runs random scripts, and compares everything with the model after each step.
import random
import tasks
import ./helpers { call_in, parse }
import ./ledger { Action, Transfer, Transfers }
import ./lines { PlainRelay, plain_step, would_wait }
import ./machine { Machine }
import ./model { Model, Outcome, Piece }
import ./pages { Fragment, Memory }
import ./pictures { first_picture, picture_after }
import ./scheduler { Scheduler, Step }
import ./script { Call, Data, Script, max_call_bytes }
import ./turns { Turn, plain_turns }
import ./words

// Lines that pass data are far likelier than those that close, so that a run lasts.
fn random_call(edit rng: random.Rng) -> Text {
  pipe = rng.below(3)
  other = (pipe + 1 + rng.below(2)) % 3
  file = "f{rng.below(2)}" + if rng.below(2) == 0 { "@{rng.below(10)}" } else { "" }
  count = 1 + rng.below(9)
  start = rng.below(26)
  longest = if rng.below(3) == 0 { 12 } else { 4 }
  text = "abcdefghijklmnopqrstuvwxyz0123456789+-"[start..start + rng.below(longest)]
  match rng.below(20) {
    0..=4 => "write p{pipe} \"{text}\""
    5..=7 => "read p{pipe} {count}"
    8..=9 => "splice p{pipe} p{other} {count}"
    10..=11 => "tee p{pipe} p{other} {count}"
    12..=13 => "splice {file} p{pipe} {count}"
    14..=15 => "splice p{pipe} {file} {count}"
    16 => "write {file} \"{text}\""
    17 => "read {file} {count}"
    18 => "close p{pipe}.read"
    else => "close p{pipe}.write"
  }
}

pub fn random_script(seed: u32) -> Text {
  var rng = random.new(seed)
  var script = "pagesize {1 + rng.below(6)}\nfile f0 \"ABCDEFGHI\"\nfile f1\nprocess u0\n"
  for pipe in 0..3 { script.add("u0 pipe p{pipe} {1 + rng.below(4)}\n") }
  var living: List<Int> = [0]
  for line in 1..70 {
    index = rng.below(living.size)
    if line < 3 or rng.below(9) == 0 {
      script.add("u{living[index]} fork u{line}\n")
      living.push(line)

      // As in a shell, each then closes an end. Otherwise a pipe would seldom lose its last reader.
      script.add("u{living[index]} close p0.read\nu{line} close p{rng.below(2)}.write\n")
    } else if living.size > 1 and rng.below(15) == 0 {
      script.add("u{living.remove(index)} exit\n")
    } else {
      script.add("u{living[index]} {random_call(edit rng)}\n")
    }
  }

  for process in living { script.add("u{process} exit\n") }
  script
}

// A crowd waits to add to p0 and p1, whose rings are short and whose last pages are often shared.
// Meanwhile u0 and the feeder take data out, and end the sharing by reads, by changes to the file
// and by closing p3. Only the feeder writes to p2, so that source can end.
fn random_crowded_script(seed: u32) -> Text {
  var rng = random.new(seed)
  page_size = 3 + rng.below(6)
  var script = "pagesize {page_size}\nfile f \"AB\"\nprocess u0\n"
  for pipe in 0..4 { script.add("u0 pipe p{pipe} {1 + rng.below(3) / 2}\n") }
  script.add("u0 fork feeder\nu0 close p2.write\nu0 close p3.write\n")
  script.add("feeder splice f p2 1\nfeeder write p3 \"C\"\n")
  for child in 1..=16 { script.add("u0 fork u{child}\nu{child} close p3.read\n") }

  for _ in 0..60 {
    process = "u{1 + rng.below(16)}"
    pipe = rng.below(2)
    source = [1 - pipe, 2][rng.below(2)]
    count = 1 + rng.below(page_size)
    script.add(match rng.below(24) {
      0..=6 => "{process} write p{pipe} \"x\"*{1 + rng.below(3)}\n"
      7..=8 => "{process} write p{pipe} \"y\"*{1 + rng.below(2 * page_size)}\n"
      9..=10 => "{process} tee p{source} p{pipe} {count}\n"
      11 => "{process} splice p{source} p{pipe} {count}\n"
      12..=13 => "{process} splice f p{pipe} {1 + rng.below(2)}\n"
      14..=17 => "feeder read p{rng.below(3)} {count}\n"
      18 => "u0 read p{rng.below(3)} {count}\n"
      19 => "u0 write f@0 \"z\"\n"
      20 => "u0 splice p{pipe} f@0 {page_size}\n"
      21 => "feeder tee p{pipe} p3 {count}\nu0 read p3 {count}\n"
      22 => "feeder close p2.write\n"
      else => ["u0 close p3.read\n", "feeder close p3.read\nfeeder close p3.write\n"][rng.below(2)]
    })
  }

  script
}

// Reaches what's too large for `random_script`: long rings and files, big pages, crowds of
// processes, counts in the thousands, and bytes that aren't letters.
pub fn random_large_script(seed: u32) -> Text {
  var rng = random.new(seed)
  page_size = [2, 3, 31, 32, 33, 100, 1001][rng.below(7)]
  var script = "pagesize {page_size}\nfile f0 \"AB~\"*{page_size * rng.below(5) + 1}\n"
  script.add("file f1\nprocess u0\n")
  for pipe in 0..2 {
    script.add("u0 pipe p{pipe} {[1, 5, 6, 10, 11, 20][rng.below(6)]}\n")
  }

  processes = 1 + rng.below(9)
  for child in 1..processes { script.add("u0 fork u{child}\n") }
  for _ in 0..25 {
    pipe = rng.below(2)
    pages = if page_size < 9 { rng.below(20) } else { rng.below(3) }
    count = max(pages * page_size + [-1, 0, 1, 8, 9, rng.below(page_size)][rng.below(6)], 1)
    pattern = ["x", "y", " ", `\n`, `\x7f`, `a\t\"\\\x1f\xff`][rng.below(6)]
    text = "\"{pattern}\"*{if pattern.size > 4 { count.ceil_div(6) } else { count }}"
    file = "f{rng.below(2)}" + if rng.below(2) == 0 { "@{rng.below(3 * page_size)}" } else { "" }
    call = match rng.below(14) {
      0..=3 => "write p{pipe} {text}"
      4..=5 => "read p{pipe} {count}"
      6 => "splice p{pipe} p{1 - pipe} {count}"
      7 => "tee p{pipe} p{1 - pipe} {count}"
      8 => "splice {file} p{pipe} {count}"
      9 => "splice p{pipe} {file} {count}"
      10 => "write {file} {text}"
      11 => "read {file} {count}"
      12 => "close p{pipe}.read"
      else => "close p{pipe}.write"
    }

    script.add("u{rng.below(processes)} {call}\n")
  }

  script
}

// Relays run among three pipes and three files, beside ordinary calls. Most processes keep only the
// ends of one route, and the others exit early, so that sources end and targets lose their readers.
pub fn random_relay_script(seed: u32) -> Text {
  var rng = random.new(seed)
  var script = "pagesize {1 + rng.below(6)}\nfile f0 \"ABCDEFGHI\"\nfile f1\nfile f2 \"JK\"\n"
  script.add("process sh\n")
  for pipe in 0..3 { script.add("sh pipe p{pipe} {1 + rng.below(3)}\n") }

  var living = List<(Text, (Int, Int)?)>()
  roamers = rng.below(4)
  for child in 0..9 {
    route: (Int, Int)? = if child < roamers { none } else { random_route(edit rng) }
    living.push(("u{child}", route))
    script.add("sh fork u{child}\n")
    (source, target) = route else continue
    for pipe in 0..3 {
      if pipe != source { script.add("u{child} close p{pipe}.read\n") }
      if pipe != target { script.add("u{child} close p{pipe}.write\n") }
    }
  }

  script.add("sh exit\n")
  for _ in 0..50 {
    if living.is_empty() { break }
    index = rng.below(living.size)
    (name, route) = living[index]
    command = match (rng.below(10), route) {
      (0, _) => "exit"
      (1..=2, some((source, _))) if source < 3 => "read p{source} {1 + rng.below(9)}"
      (1..=8, some(own)) => random_relay(own, edit rng)
      (1..=6, none) => random_call(edit rng)
      else => random_relay(random_route(edit rng), edit rng)
    }

    script.add("{name} {command}\n")
    if command == "exit" { _ = living.remove(index) }
  }

  for (name, _) in living { script.add("{name} exit\n") }
  script
}

// Places 0 to 2 are the pipes, and the rest are the files.
fn random_route(edit rng: random.Rng) -> (Int, Int) {
  source = rng.below(6)
  (source, (source + 1 + rng.below(5)) % 6)
}

fn random_relay(route: (Int, Int), edit rng: random.Rng) -> Text {
  way = if min(route.0, route.1) >= 3 or rng.below(2) == 0 { "copy" } else { "splice" }
  places = "{random_place(route.0, edit rng)} {random_place(route.1, edit rng)}"
  "relay {places} {1 + rng.below(9)} by {way}"
}

fn random_place(place: Int, edit rng: random.Rng) -> Text {
  if place < 3 { return "p{place}" }
  "f{place - 3}" + if rng.below(2) == 0 { "@{rng.below(6)}" } else { "" }
}

// One process hands a few bytes at a time among short rings. So a relay often meets a full one,
// whose last page may be shared with the relay's own source.
fn random_polling_script(seed: u32) -> Text {
  var rng = random.new(seed)
  var script = "pagesize {2 + rng.below(7)}\nfile f \"ABC\"\nprocess a\n"
  for pipe in 0..3 { script.add("a pipe p{pipe} {1 + rng.below(2)}\n") }
  for _ in 0..60 {
    pipe = rng.below(3)
    pipes = "p{pipe} p{(pipe + 1 + rng.below(2)) % 3}"
    count = 1 + rng.below(9)
    call = match rng.below(10) {
      0..=1 => "write p{pipe} \"{"abcd".first_bytes(1 + rng.below(4))}\""
      2..=3 => "read p{pipe} {count}"
      4 => "tee {pipes} {1 + rng.below(2)}"
      5 => "splice {pipes} 1"
      6 => "relay f@{rng.below(4)} p{pipe} {count} by copy"
      else => "relay {pipes} {count} by copy"
    }

    script.add("a {call} nowait\n")
  }

  script
}

// Each process waits at one of a few pipes with lines held up, which then use the pipes in any
// order. So one write sets off a cascade, in which many pipes stand in line and are used again.
fn random_cascade_script(seed: u32) -> Text {
  var rng = random.new(seed), script = "pagesize 2\nprocess u0\n"
  for pipe in 0..5 { script.add("u0 pipe p{pipe} {1 + rng.below(3)}\n") }
  for child in 1..=12 {
    script.add("u0 fork u{child}\nu{child} read p{rng.below(5)} 1\n")
    for _ in 0..rng.below(7) {
      pipe = rng.below(5)
      pipes = "p{pipe} p{(pipe + 1 + rng.below(4)) % 5}"
      call = match rng.below(10) {
        0..=3 => "write p{pipe} \"x\""
        4..=5 => "write p{pipe} \"\""
        6 => "read p{pipe} 1"
        7 => "splice {pipes} 1 nowait"
        8 => "tee {pipes} 1"
        else => "close p{pipe}.read"
      }

      script.add("u{child} {call}\n")
    }

    if rng.below(3) == 0 { script.add("u{child} exit\n") }
  }

  for pipe in 0..5 { script.add("u0 write p{pipe} \"!\"\n") }
  script
}

// Marks about half of the lines that pass data.
pub fn with_some_nowait(script: Str, seed: u32) -> Text {
  var rng = random.new(~seed), marked = ""
  for line in script.lines() {
    passes_data = line.words().get(1) is some("write" | "read" | "splice" | "tee" | "relay")
    marked.add(if passes_data and rng.below(2) == 0 { "{line} nowait\n" } else { "{line}\n" })
  }

  marked
}

// `numbers` has the number of the real page that each of the model's labels stands for. NOTES.md
// doesn't say which free page is used next, so that's learned when a label is first seen.
fn expect_same_piece(
  fragment: Fragment,
  memory: Memory,
  piece: Piece,
  references: [Size],
  edit numbers: Map<Size, Size>,
) {
  expect fragment.start == piece.start and memory.bytes(fragment) == piece.bytes
  expect memory.holders[fragment.page] == references.count(page => page == piece.page)
  expect numbers.get_or_insert(piece.page, fragment.page) == fragment.page
}

fn numbered_transfers(model: Model, numbers: Map<Size, Size>) -> List<Transfer> {
  model.transfers.map(transfer => Transfer { ..transfer, page: numbers[transfer.page] })
}

fn expect_same_state(machine: Machine, model: Model, edit numbers: Map<Size, Size>) {
  references = model.references()
  for id, pieces in model.pipes {
    expect machine.pipes[id].ring.count == pieces.size
    for position, piece in pieces {
      fragment = machine.pipes[id].ring.get(position) else panic("the counts are equal")
      expect_same_piece(fragment, machine.memory, piece, references, edit numbers)
    }
  }

  for id, pieces in model.files {
    expect machine.files[id].fragments.size == pieces.size
    for index, piece in pieces {
      fragment = machine.files[id].fragments[index]
      expect_same_piece(fragment, machine.memory, piece, references, edit numbers)
    }
  }

  expect machine.ledger.totals == model.totals
  expect machine.memory.pages_held() == Set.of(references).size
  expect machine.memory.peak_pages_held() == model.peak_pages
  expect Set.of(references.map(label => numbers[label])).size == model.pages_held()
  expect references.all(label => numbers[label] < model.peak_pages)
}

fn expect_same_transfers(machine: Machine, model: Model, numbers: Map<Size, Size>) {
  transfers = numbered_transfers(model, numbers)
  expect machine.ledger.step.listed == transfers.first_items(16)
  expect machine.ledger.step.unlisted == max(transfers.size - 16, 0)
}

// What each process is doing, as far as its steps have shown.
data Seen { lines_left: List<Size>, is_born: Bool, written: Size = 0, last: Outcome = Outcome {} }

// Checks that nobody could have run before this line was released.
fn expect_nobody_overlooked(
  processes: [Seen],
  model: Model,
  relays: [PlainRelay],
  script: Script,
  next_line: Size,
) {
  for process in processes {
    if process.last.stop is some(:waits(_, _)) {
      expect would_wait(script.lines[process.lines_left[0]], process.written, model, relays)
    }

    match process.last.stop {
      some(:waits(pipe, :read)) =>
        expect model.pipes[pipe].is_empty() and model.is_held(pipe, :write)
      some(:waits(pipe, :write)) => expect model.is_full(pipe) and model.is_held(pipe, :read)
      else => expect not process.is_born or process.lines_left.all(line => line >= next_line)
    }
  }
}

fn ending_words(processes: [Seen], model: Model, relays: [PlainRelay], script: Script) -> Text {
  var text = "end of script\n", never_ran = 0
  for process in processes {
    if process.last.stop is some(:waits(pipe, end)) {
      text.add(words.stuck_words(script.lines[process.lines_left[0]], pipe, end, model, script))
      never_ran += process.lines_left[1..].size
    } else {
      never_ran += process.lines_left.size
    }
  }

  if never_ran > 0 { text.add("  {words.some_of(never_ran, "line")} never ran\n") }
  for relay in relays.sorted_by(relay => relay.line.number) {
    text.add(words.relay_words(relay, script))
  }

  text + words.totals_words(model)
}

// The kinds of transfer and of stop that a run had, and what the model says it should print.
pub data Findings {
  kinds: Set<Text> = Set(),
  steps: Text = "",
  rings: Text = "",
  ending: Text = "",
}

// Leaves only a few pages of the disk free at the start.
pub fn on_small_disk(text: Str, seed: u32) -> Script {
  script = parse(text)
  used = script.files.sum(plan => plan.contents.length().ceil_div(script.page_size))
  Script { ..script, max_disk_pages: used + seed % 4 }
}

// The model's relay keeps all that it read until its write is over.
fn without_first(bytes: Size, call: Call?) -> Call? {
  some(:write(target, data)) = call else return call
  :write(target, Data { ..data, pattern: Frozen.of(copy data.pattern[bytes..]) })
}

pub fn compare_with_model(script: Script) -> Findings {
  var run = Scheduler(script), model = Model(script), found = Findings {}
  var processes = script.processes.map(plan => Seen { lines_left: [], is_born: not plan.is_forked })
  for index, line in script.lines { processes[line.process].lines_left.push(index) }

  var numbers = Map<Size, Size>(), relays = List<PlainRelay>()
  expect_same_state(run.machine, model, edit numbers)
  expect_same_transfers(run.machine, model, numbers)
  found.rings = first_picture(model, script, numbers)
  while run.step() is some(step) {
    if step.timing is :on_time {
      expect_nobody_overlooked(processes, model, relays, script, step.line)
    }

    line = script.lines[step.line]
    edit process = processes[line.process]
    expect process.is_born and process.lines_left.first() == step.line
    expect step.earlier == process.written

    plain = plain_step(line, process.written, edit model, edit relays)
    process.last = plain.outcome
    expect step.call == without_first(step.dropped, plain.call) and step.dropped <= step.earlier
    expect Outcome { passed: step.passed, received: step.bytes_read(), stop: step.stop }
      == process.last
    expect_same_state(run.machine, model, edit numbers)
    if plain.call is not none { expect_same_transfers(run.machine, model, numbers) }

    transfers = numbered_transfers(model, numbers)
    said = words.step_words(line, step.timing, process.written, transfers, plain, script)
    found.steps.add(said)
    found.rings.add(said + picture_after(plain.call, model, script, numbers))

    if step.stop is some(:waits(_, _)) {
      process.written += step.passed
    } else {
      process.written = 0
    }

    if plain.ends_line { _ = process.lines_left.remove(0) }
    if plain.call is some(:fork(child)) { processes[child].is_born = true }
    for transfer in run.machine.ledger.step.listed { found.kinds.add(transfer.action.name) }
    if step.stop is some(stop) { found.kinds.add("{stop}".cut('(').0.trim_prefix(":")) }
  }

  expect_nobody_overlooked(processes, model, relays, script, script.lines.size)
  found.ending = ending_words(processes, model, relays, script)
  found
}

test "a run matches the plain model" (seed: u32) {
  _ = compare_with_model(parse(random_script(seed)))
}

test "so does one that fills its disk" (seed: u32) {
  _ = compare_with_model(on_small_disk(random_script(seed), seed))
}

test "so does one whose writers crowd its pipes" (seed: u32) {
  _ = compare_with_model(parse(random_crowded_script(seed)))
}

// A disk is what keeps these runs short, since each relay between files may double the data.
pub fn relays_on_disk(seed: u32) -> Script {
  script = on_small_disk(random_relay_script(seed), seed)
  Script { ..script, max_disk_pages: script.max_disk_pages + [0, 8, 60][seed % 3] }
}

test "so does one with relays" (seed: u32) { _ = compare_with_model(relays_on_disk(seed)) }

fn nowait_scripts(seed: u32) -> List<Script> {
  marked = [random_script(seed), random_crowded_script(seed), random_relay_script(seed)].map(
    text => on_small_disk(with_some_nowait(text, seed), seed)
  )
  marked + [parse(random_polling_script(seed))]
}

test "so does one with lines that won't wait" (seed: u32) {
  for script in nowait_scripts(seed) { _ = compare_with_model(script) }
}

fn turns_taken(script: Script) -> List<Turn> {
  var run = Scheduler(script), taken = List<Turn>()
  while run.step() is some(step) { taken.push(Turn { line: step.line, timing: step.timing }) }
  taken
}

test "processes take turns as in the plain scheduler" (seed: u32) {
  script =
    each(parse(random_script(seed)), parse(random_crowded_script(seed)), relays_on_disk(seed))
  expect turns_taken(script) == plain_turns(script)
}

test "so do those with lines that won't wait" (seed: u32) {
  for script in nowait_scripts(seed) { expect turns_taken(script) == plain_turns(script) }
}

test "so do those that wake one another in a cascade" (seed: u32) {
  script = parse(random_cascade_script(seed))
  expect turns_taken(script) == plain_turns(script)
}

// So many small writes wait and go, in turn and out of it, that their lines are swept several
// times.
test "so do crowds of small writers that wait over and over" (seed: u32) {
  var rng = random.new(seed), text = "pagesize 8\nprocess a\na pipe p 1\n"
  for child in 0..12 { text.add("a fork u{child}\n") }
  for _ in 0..100 {
    text.add("u{rng.below(12)} write p \"x\"*{1 + rng.below(9)}\n")
  }

  script = parse(text + "a read p 8\n".repeat(100))
  expect turns_taken(script) == plain_turns(script)
}

// All that a run's steps did, leaving out which call made each.
fn effects_of(script: Script) -> List<(Step, Transfers)> {
  var run = Scheduler(script), effects = List<(Step, Transfers)>()
  while run.step() is some(step) {
    received = Frozen.of(copy step.bytes_read())  // Reading none can be recorded in two ways.
    effects.push((Step { ..step, call: none, received }, run.machine.ledger.step))
  }

  effects
}

// This doesn't use the model. The lines that fail with EAGAIN stay marked, to keep the run going.
test "nowait changes nothing on a line that doesn't wait" (seed: u32) {
  for script in nowait_scripts(seed) {
    effects = effects_of(script)
    var flipped = copy script
    for index, edit line in flipped.lines {
      stops = effects.filter(effect => effect.0.line == index).filter_map(effect => effect.0.stop)
      if not stops.any(stop => stop is :waits(_, _) | :would_wait(_, _)) {
        line.is_nowait = not line.is_nowait
      }
    }

    expect effects_of(flipped) == effects
  }
}

test "a nowait line first fails just where it would have waited" (seed: u32) {
  script = parse(random_polling_script(seed))
  for (step, _) in effects_of(script) {
    some(:would_wait(pipe, end)) = step.stop else continue
    var unmarked = Script { ..script, lines: script.lines[..step.line + 1] }
    unmarked.lines[step.line].is_nowait = false
    expect effects_of(unmarked).last()?.0.stop == :waits(pipe, end)
  }
}

test "the random scripts reach every kind of transfer and of stop" {
  var kinds = Set<Text>()
  for seed in 0..60 {
    kinds.add_all(compare_with_model(parse(random_script(u32(seed)))).kinds)
  }

  expect Action.all.all(action => kinds.has(action.name))
  expect ["waits", "end_of_data", "no_readers", "not_held", "past_end"].all(name => kinds.has(name))
  expect [0, 1, 2, 3].any(
    seed => compare_with_model(on_small_disk(random_script(u32(seed)), u32(seed))).kinds
      .has("disk_full")
  )
}

test "the random relays reach each refusal, each failure and each way to end" {
  var printed = ""
  for seed in 0..300 {
    found = compare_with_model(relays_on_disk(u32(seed)))
    printed.add(found.steps + found.ending)
  }

  for way in ["copy", "splice"] {
    for mark in [
      "\n  → fails with EBADF",
      "\n  → fails with EINVAL",
      "\n  → fails with ELOOP",
      "  (held up until now)\n  → fails with ELOOP",
      "  (resumed)\n  → fails with EPIPE",
      "  (resumed)\n  → fails with ENOSPC",
      "  (continued)\n  → fails with ENOSPC",
      "  (resumed)\n  → sees the end",
    ] {
      expect printed.contains("by {way}{mark}")
    }
  }

  expect ["copy  (resumed)\n  → has written", " lost\n", " in hand\n"].all(
    mark => printed.contains(mark)
  )
}

test "the random nowait lines reach each way to end" {
  var printed = ""
  for seed in 0..30 {
    for script in nowait_scripts(u32(seed)) { printed.add(compare_with_model(script).steps) }
  }

  for mark in [
    "nowait  (held up until now)\n  → fails with EAGAIN",
    "by splice nowait  (continued)\n  → fails with EAGAIN",
    "by copy nowait  (continued)\n  → fails with EAGAIN",
    "by copy nowait  (continued)\n  → fails with EPIPE",
    "by copy nowait  (continued)\n  → fails with ENOSPC",
    "by copy nowait  (continued)\n  → sees the end",
    "nowait\n  → fails with ELOOP",
    "→ wrote only",
  ] {
    expect printed.contains(mark)
  }
}

fn longest(data: Data) -> Data {
  Data { ..data, repeats: max_call_bytes / max(data.pattern.size, 1) }
}

// Asks for as much as a call may.
fn greediest(call: Call) -> Call {
  match call {
    :write(target, data) => :write(target, longest(data))
    :read(source, _) => :read(source, max_call_bytes)
    :read_for_file(source, file, offset, _) => :read_for_file(source, file, offset, max_call_bytes)
    :read_for_pipe(source, target, _) => :read_for_pipe(source, target, max_call_bytes)
    :splice_from_file(file, offset, target, _) =>
      :splice_from_file(file, offset, target, max_call_bytes)
    :splice_from_pipe(source, target, _) => :splice_from_pipe(source, target, max_call_bytes)
    :tee(source, target, _) => :tee(source, target, max_call_bytes)
    :pipe(_) | :fork(_) | :close(_, _) | :exit => call
  }
}

fn run_to_the_end(script: Script) {
  var run = Scheduler(script)
  while run.step() is not none {}
}

test "a file's long text isn't in memory twice" {
  lines = each("file f \"x\"*16777216", "file f\nprocess a\na write f \"x\"*16777216")
  script = parse("pagesize 4096\n{lines}")
  expect tasks.isolated(
    limits: tasks.Limits { memory: 28 << 20 },
    () => run_to_the_end(script),
  ) succeeds
}

// The rings are small and no disk holds the longest text, so these runs pass few bytes, whatever
// their calls ask for.
test "a run costs only as much as the bytes that it passes" (seed: u32) {
  var rng = random.new(seed), script = parse(random_script(seed))
  for edit line in script.lines {
    if rng.below(2) == 0 { line.command = :call(greediest(call_in(line))) }
  }

  limits = tasks.Limits { cpu: :total(2s), memory: 16 << 20 }
  expect tasks.isolated(limits, () => run_to_the_end(script)) succeeds
}
