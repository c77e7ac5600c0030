// The words that a run should print, worked out from the model alone. Nothing here calls report.
import ./ledger { Transfer }
import ./lines { PlainRelay, PlainStep }
import ./machine { Stop }
import ./model { Model, Outcome }
import ./pipes { End }
import ./script { Call, Line, Place, Script }
import ./steps { Timing }

pub fn some_of(count: Int, noun: Str) -> Text {
  if count == 1 { "1 {noun}" } else { "{count.with_commas()} {noun}s" }
}

// NOTES.md doesn't say which six of a crowd are named, so a test compares `without_crowds` of what
// was printed.
pub fn holders_of(pipe: Size, end: End, model: Model, script: Script) -> Text {
  ids = model.ends.filter(held => held.1 == pipe and held.2 == end).map(held => held.0).sorted()
  listed = match ids.size {
    0 => "none"
    1..=6 => ids.map(id => script.processes[id].name).join(", ")
    else => "(six names) and {ids.size - 6} more"
  }

  "{if end is :read { "readers" } else { "writers" }}: {listed}"
}

pub fn without_crowds(printed: Str) -> Text {
  printed.split_text("ers: ")
    .map(part => {
      (names, rest) = part.cut_text(" and ")
      is_crowd = names.count(", ") == 5 and not names.has('\n') and not names.has(';')
      if is_crowd and rest is some(more) { "(six names) and {more}" } else { "{part}" }
    })
    .join("ers: ")
}

// `earlier` is how much of a write went in before this step.
pub fn step_words(
  line: Line,
  timing: Timing,
  earlier: Int,
  transfers: [Transfer],
  step: PlainStep,
  script: Script,
) -> Text {
  var text = "line {line.number}: "
  for count, char in line.text.char_list() {
    if count == 80 and timing is :resumed | :continued {
      text.add("…")
      break
    }

    text.push_char(char)
  }

  if timing is :held_up { text.add("  (held up until now)") }
  if timing is :resumed { text.add("  (resumed)") }
  if timing is :continued { text.add("  (continued)") }
  for transfer in transfers.first_items(16) { text.add("\n  {transfer_words(transfer)}") }
  if transfers.size > 16 {
    text.add("\n  and {some_of(transfers.size - 16, "more transfer")}")
  }

  "{text}\n  → {outcome_words(step.call, earlier, step.outcome, script)}\n"
}

fn transfer_words(transfer: Transfer) -> Text {
  pattern: Str = match transfer.action {
    :fill => "copied B into new P"
    :fill_after_shared => "copied B into new P, because the last page is shared"
    :fill_after_crowded => "copied B into new P, because the last page lacks room"
    :join => "copied B onto the end of P"
    :store => "copied B into P"
    :unshare => "copied B into new P, so as not to change a shared page"
    :copy_out => "copied B out of P"
    :move => "moved P, with B"
    :share => "shared B of P"
  }

  pattern.replace("B", some_of(transfer.bytes, "byte")).replace("P", "page #{transfer.page}")
}

fn outcome_words(call: Call?, earlier: Int, outcome: Outcome, script: Script) -> Text {
  bytes = some_of(outcome.passed, "byte")
  if call is some(:write(:pipe(_), data)) {
    size = data.pattern.size * data.repeats
    written = earlier + outcome.passed
    return match outcome.stop {
      some(stop) if written == 0 => stop_words(stop, script)
      some(:would_wait(pipe, _)) => "wrote only {written.with_commas()} of "
        + "{some_of(size, "byte")}: {script.pipes[pipe].name} has no free slot"
      some(stop) => "has written {written.with_commas()} of {some_of(size, "byte")}, and "
        + stop_words(stop, script)
      none if earlier > 0 =>
        "wrote the last {outcome.passed.with_commas()} of {some_of(size, "byte")}"
      none if size > script.page_size => "wrote {bytes}, too many to be guaranteed whole"
      none => "wrote {bytes}, guaranteed whole"
    }
  }

  if outcome.stop is some(stop) { return stop_words(stop, script) }
  match call else panic("a refusal has a stop") {
    :pipe(pipe) => "holds both ends of {script.pipes[pipe].name}"
    :fork(child) => "{script.processes[child].name} starts, and holds the same ends"
    :close(_, _) => "closed"
    :exit => "exited, which closes its ends"
    :write(_, _) => "wrote {bytes}"
    :read(_, _, _) => "read {bytes}: {quoted(outcome.received)}"
    :splice_from_file(_, _, _, _) | :splice_from_pipe(_, _, _) => "spliced {bytes}"
    :tee(_, _, _) => "duplicated {bytes}"
  }
}

fn stop_words(stop: Stop, script: Script) -> Text {
  match stop {
    :waits(pipe, :read) => "waits for data in {script.pipes[pipe].name}"
    :waits(pipe, :write) => "waits for a free slot in {script.pipes[pipe].name}"
    :would_wait(pipe, :read) => "fails with EAGAIN: {script.pipes[pipe].name} is empty"
    :would_wait(pipe, :write) => "fails with EAGAIN: {script.pipes[pipe].name} has no free slot"
    :end_of_data => "sees the end of the data"
    :no_readers(pipe) => "fails with EPIPE: {script.pipes[pipe].name} has no readers"
    :not_held(pipe, :read) => "fails with EBADF: it doesn't hold {script.pipes[pipe].name}.read"
    :not_held(pipe, :write) => "fails with EBADF: it doesn't hold {script.pipes[pipe].name}.write"
    :past_end(file, length) =>
      "fails with EINVAL: {script.files[file].name} has only {some_of(length, "byte")}"
    :disk_full => "fails with ENOSPC: the disk is full"
    :circle(from, to) => "fails with ELOOP: relays already lead from {bare_name(from, script)} to {bare_name(to, script)}"
  }
}

fn bare_name(place: Place, script: Script) -> Text {
  match place {
    :pipe(pipe) => script.pipes[pipe].name
    :file(file, _) => script.files[file].name
  }
}

// Quotes each run of equal bytes, and then joins the neighbors that weren't folded.
fn quoted(bytes: [u8]) -> Text {
  var text = "", is_open = false
  for run in bytes.chunks_by(byte => byte) {
    spelled = match run[0] {
      10 => `\n`
      9 => `\t`
      34 => `\"`
      92 => `\\`
      32..=126 => "{Char(run[0])}"
      else => "\\x{run[0].hex(2)}"
    }

    if run.size > 32 {
      text.add(" \"{spelled}\"*{run.size}")
    } else {
      if is_open { _ = text.pop() } else { text.add(" \"") }
      text.add(spelled.repeat(run.size) + "\"")
    }

    is_open = run.size <= 32
  }

  text.trim_start()
}

pub fn totals_words(model: Model) -> Text {
  copied = model.totals.copied.with_commas()
  moved = model.totals.moved.with_commas()
  shared = model.totals.shared.with_commas()
  "  bytes: {copied} copied, {moved} moved, {shared} shared; "
    + "pages: {model.pages_held()} held, {model.peak_pages} at most\n"
}

pub fn stuck_words(line: Line, pipe: Size, end: End, model: Model, script: Script) -> Text {
  awaited = stop_words(:waits(pipe, end), script).replace("waits for", "waiting for")
  others = holders_of(pipe, if end is :read { :write } else { :read }, model, script)
  "  {script.processes[line.process].name} is stuck at line {line.number}, {awaited} ({others})\n"
}

pub fn relay_words(relay: PlainRelay, script: Script) -> Text {
  name = script.processes[relay.line.process].name
  copied = relay.totals.copied.with_commas()
  moved = relay.totals.moved.with_commas()
  shared = relay.totals.shared.with_commas()
  fate = if relay.is_finished { "lost" } else { "in hand" }
  rest = if relay.hand.is_empty() { "" } else { "; {relay.hand.size.with_commas()} {fate}" }
  "  line {relay.line.number}: {name} relayed {some_of(relay.relayed, "byte")} "
    + "in {some_of(relay.calls, "call")}: {copied} copied, {moved} moved, {shared} shared{rest}\n"
}
