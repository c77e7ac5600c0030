// Puts each step into words, and sums up a run.
import codec
import ./ledger { Totals, Transfer }
import ./machine { Stop }
import ./pipes { End }
import ./relays { Tally }
import ./scheduler { Scheduler }
import ./script { Call, Line, PipeId, Place, ProcessId, Script }
import ./steps { Outcome, Step }

const longest_plain_run = 32
const max_names = 6
const max_repeated_chars = 80

// Gives the step's line, what became of each page, and how the call came out.
pub fn step(step: Step, run: Scheduler, edit out: Text) {
  line = run.script.lines[step.line]
  (shown, note): (Str, Str) = match step.timing {
    :on_time => (line.text, "")
    :held_up => (line.text, "  (held up until now)")
    :resumed => (shortened(line.text), "  (resumed)")
    :continued => (shortened(line.text), "  (continued)")
  }

  out.add("line {line.number}: {shown}")
  if shown.size < line.text.size { out.add("…") }
  out.add("{note}\n")
  call = step.call else {
    refusal = step.outcome.stop else panic("a step with no call is a refusal")
    out.add("  → {explain(refusal, run.script)}\n")
    return
  }

  transfers = run.machine.ledger.step
  for transfer in transfers.listed { out.add("  {describe(transfer)}\n") }
  if transfers.unlisted > 0 {
    out.add("  and {counted(transfers.unlisted, "more transfer")}\n")
  }

  out.add("  → {result_of(call, step.outcome, run.script)}\n")
}

// A line may be shown again millions of times, so this mustn't look at the rest of a long one.
fn shortened(text: Str) -> Str {
  if text.size <= max_repeated_chars { text } else { text.first_chars(max_repeated_chars) }
}

fn describe(transfer: Transfer) -> Text {
  bytes = counted(transfer.bytes, "byte")
  page = "page #{transfer.page}"
  match transfer.action {
    :fill => "copied {bytes} into new {page}"
    :fill_after_shared => "copied {bytes} into new {page}, because the last page is shared"
    :fill_after_crowded => "copied {bytes} into new {page}, because the last page lacks room"
    :join => "copied {bytes} onto the end of {page}"
    :store => "copied {bytes} into {page}"
    :unshare => "copied {bytes} into new {page}, so as not to change a shared page"
    :copy_out => "copied {bytes} out of {page}"
    :move => "moved {page}, with {bytes}"
    :share => "shared {bytes} of {page}"
  }
}

fn result_of(call: Call, outcome: Outcome, script: Script) -> Text {
  bytes = counted(outcome.passed, "byte")
  if outcome.stop is some(stop) {
    written = outcome.written()
    if call is :write(_, _) and written > 0 {
      whole = counted(outcome.write_size, "byte")
      if stop is :would_wait(pipe, end) {
        return "wrote only {written.with_commas()} of {whole}: {shortage(pipe, end, script)}"
      }

      return "has written {written.with_commas()} of {whole}, and {explain(stop, script)}"
    }

    return explain(stop, script)
  }

  match call {
    :pipe(pipe) => "holds both ends of {script.pipes[pipe].name}"
    :fork(child) => "{script.processes[child].name} starts, and holds the same ends"
    :close(_, _) => "closed"
    :exit => "exited, which closes its ends"
    :write(:file(_, _), _) => "wrote {bytes}"
    :write(:pipe(_), _) => if outcome.earlier > 0 {
      "wrote the last {outcome.passed.with_commas()} of {counted(outcome.write_size, "byte")}"
    } else if outcome.passed <= script.page_size {
      "wrote {bytes}, guaranteed whole"
    } else {
      "wrote {bytes}, too many to be guaranteed whole"
    }
    :read(_, _, _) => "read {bytes}: {quote(outcome.bytes_read())}"
    :splice_from_file(_, _, _, _) | :splice_from_pipe(_, _, _) => "spliced {bytes}"
    :tee(_, _, _) => "duplicated {bytes}"
  }
}

fn explain(stop: Stop, script: Script) -> Text {
  match stop {
    :waits(pipe, end) => "waits for {awaited(pipe, end, script)}"
    :would_wait(pipe, end) => "fails with EAGAIN: {shortage(pipe, end, script)}"
    :end_of_data => "sees the end of the data"
    :no_readers(pipe) => "fails with EPIPE: {script.pipes[pipe].name} has no readers"
    :not_held(pipe, end) => "fails with EBADF: it doesn't hold {script.pipes[pipe].name}.{end.name}"
    :past_end(file, length) =>
      "fails with EINVAL: {script.files[file].name} has only {counted(length, "byte")}"
    :disk_full => "fails with ENOSPC: the disk is full"
    :circle(from, to) =>
      "fails with ELOOP: relays already lead from {name_of(from, script)} to {name_of(to, script)}"
  }
}

fn name_of(place: Place, script: Script) -> Str {
  match place {
    :pipe(pipe) => script.pipes[pipe].name
    :file(file, _) => script.files[file].name
  }
}

fn awaited(pipe: PipeId, end: End, script: Script) -> Text {
  match end {
    :read => "data in {script.pipes[pipe].name}"
    :write => "a free slot in {script.pipes[pipe].name}"
  }
}

fn shortage(pipe: PipeId, end: End, script: Script) -> Text {
  match end {
    :read => "{script.pipes[pipe].name} is empty"
    :write => "{script.pipes[pipe].name} has no free slot"
  }
}

// Says who never finished and why, and what each relay did, and then gives the totals.
pub fn summary(run: Scheduler, edit out: Text) {
  out.add("end of script\n")
  var never_ran = 0
  for id, process in run.processes {
    never_ran += process.backlog.size
    :waiting(pipe, end) = process.state else continue
    never_ran -= 1
    others = match end {
      :read => "writers: {names(run.machine.pipes[pipe].writers, run.script)}"
      :write => "readers: {names(run.machine.pipes[pipe].readers, run.script)}"
    }

    line = run.script.lines[process.backlog[0]]
    out.add("  {run.script.processes[id].name} is stuck at line {line.number}, ")
    out.add("waiting for {awaited(pipe, end, run.script)} ({others})\n")
  }

  if never_ran > 0 { out.add("  {counted(never_ran, "line")} never ran\n") }
  for (index, tally) in run.tallies() {
    out.add("  {relay_summary(run.script.lines[index], tally, run.script)}\n")
  }

  out.add("  {totals(run)}\n")
}

fn relay_summary(line: Line, tally: Tally, script: Script) -> Text {
  var text = "line {line.number}: {script.processes[line.process].name} relayed "
    + "{counted(tally.relayed, "byte")} in {counted(tally.calls, "call")}: {by_method(tally.totals)}"
  if tally.lost > 0 { text.add("; {tally.lost.with_commas()} lost") }
  if tally.in_hand > 0 { text.add("; {tally.in_hand.with_commas()} in hand") }
  text
}

fn by_method(bytes: Totals) -> Text {
  "{bytes.copied.with_commas()} copied, {bytes.moved.with_commas()} moved, "
    + "{bytes.shared.with_commas()} shared"
}

pub fn totals(run: Scheduler) -> Text {
  memory = run.machine.memory
  "bytes: {by_method(run.machine.ledger.totals)}; pages: {memory.pages_held().with_commas()} held, "
    + "{memory.peak_pages_held().with_commas()} at most"
}

// Lists a few of the processes, and counts the rest.
pub fn names(processes: Set<ProcessId>, script: Script) -> Text {
  if processes.is_empty() { return "none" }
  var shown = List<ProcessId>()
  for process in processes {
    if shown.size == max_names { break }
    shown.push(process)
  }

  listed = shown.sorted().map(process => script.processes[process].name).join(", ")
  if processes.size == shown.size {
    listed
  } else {
    "{listed} and {(processes.size - shown.size).with_commas()} more"
  }
}

pub fn counted(count: Int, noun: Str) -> Text {
  "{count.with_commas()} {noun}{if count == 1 { "" } else { "s" }}"
}

// Writes bytes as a script would. A long run of one byte is folded, as in "ab" "c"*4096.
fn quote(bytes: [u8]) -> Text {
  var parts = List<Text>(), plain_start = 0, at = 0
  while at < bytes.size {
    length = bytes[at..].find_where(byte => byte != bytes[at]) else { bytes.size - at }
    if length > longest_plain_run {
      if plain_start < at { parts.push(escape(bytes[plain_start..at])) }
      parts.push("{escape(bytes[at..at + 1])}*{length}")
      plain_start = at + length
    }

    at += length
  }

  if plain_start < at { parts.push(escape(bytes[plain_start..])) }
  parts.join(" ")
}

fn escape(bytes: [u8]) -> Text {
  var text = "\""
  for byte in bytes {
    match byte {
      '\n' => text.add(`\n`)
      '\t' => text.add(`\t`)
      '\\' | '"' => text.add("\\{Char(byte)}")
      ' '..='~' => text.push(byte)
      else => text.add("\\x{codec.hex([byte])}")
    }
  }

  text + "\""
}
