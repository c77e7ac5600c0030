// Draws rings and files, with one row for each page:
//
//   pipe p: 2 of 4 slots; writers: ann; readers: bob
//    ╭→ 0  empty
//    │  1  #0 │··llo···│ read next, shared by 2
//    │  2  #3 │world···│ room for 3 more bytes
//    ╰─ 3  empty
import ./pages { Fragment, Memory }
import ./report { counted, names }
import ./ring { Ring }
import ./scheduler { Scheduler }
import ./script { Call, FileId, PipeId }
import ./steps { Step }

// A larger page is drawn to scale, as a bar.
const largest_spelled_page = 32
const bar_cells = 16
const preview_bytes = 8

// Longer stretches than these are summed up in one row.
const max_empty_rows = 4
const max_file_rows = 8

pub fn start(run: Scheduler, edit out: Text) {
  out.add(
    "start: a page has {counted(run.script.page_size, "byte")}, which is the guaranteed size\n"
  )
  for id in 0..run.script.files.size { draw_file(id, run, edit out) }
  out.add("\n")
}

// Draws every open pipe, and the file that the step used.
pub fn after(step: Step, run: Scheduler, edit out: Text) {
  for id in run.machine.open_pipes.keys().sorted() { draw_pipe(id, run, edit out) }
  if step.call is some(call) and file_to_draw(call) is some(id) { draw_file(id, run, edit out) }
  out.add("  {report.totals(run)}\n\n")
}

// The file that a call takes bytes from or puts them in. A relay's read may look at the room in its
// target file, but that's only drawn after the write.
fn file_to_draw(call: Call) -> FileId? {
  match call {
    :write(:file(file, _), _) | :read(:file(file, _), _, _) => file
    :splice_from_file(file, _, _, _) | :splice_from_pipe(_, :file(file, _), _) => file
    else => none
  }
}

fn draw_pipe(id: PipeId, run: Scheduler, edit out: Text) {
  pipe = run.machine.pipes[id]
  ring = pipe.ring
  out.add(
    "  pipe {run.script.pipes[id].name}: {ring.count} of {counted(ring.capacity(), "slot")}; "
  )
  out.add(
    "writers: {names(pipe.writers, run.script)}; readers: {names(pipe.readers, run.script)}\n"
  )

  var rows = List<Text>(), slot = 0
  label_width = "{ring.capacity() - 1}".size
  while slot < ring.capacity() {
    label = "{slot}".pad_start(label_width)
    position = ring.position_of(slot)
    if ring.get(position) is some(fragment) {
      var notes = List<Text>()
      if position == 0 { notes.push("read next") }
      if position == ring.count - 1 and pipe.placement(1, run.machine.memory) is :join {
        notes.push("room for {counted(run.script.page_size - fragment.end, "more byte")}")
      }

      rows.push("{label}  {page_row(fragment, notes, run.machine.memory)}")
      slot += 1
    } else if empty_run(ring, slot) > max_empty_rows {
      next = slot + empty_run(ring, slot)
      rows.push("{label}  empty, up to slot {next - 1}")
      slot = next
    } else {
      rows.push("{label}  empty")
      slot += 1
    }
  }

  for index, row in rows {
    out.add("   {loop_edge(index == 0, index == rows.size - 1)} {row}\n")
  }
}

// Counts the empty slots from this one, without going around.
fn empty_run(ring: Ring, first: Size) -> Size {
  var slot = first
  while slot < ring.capacity() and ring.position_of(slot) >= ring.count { slot += 1 }
  slot - first
}

// The line that leads from a ring's last slot back to its first.
table loop_edge(is_top: Bool, is_bottom: Bool) -> Str {
  true  | true  => "↻ "
  true  | false => "╭→"
  false | true  => "╰─"
  false | false => "│ "
}

fn draw_file(id: FileId, run: Scheduler, edit out: Text) {
  file = run.machine.files[id]
  memory = run.machine.memory
  out.add("  file {run.script.files[id].name}: {counted(file.length(memory), "byte")}\n")
  for fragment in file.fragments.first_items(max_file_rows) {
    out.add("         {page_row(fragment, [], memory)}\n")
  }

  hidden = file.fragments.size - max_file_rows
  if hidden > 0 { out.add("         and {counted(hidden, "more page")}\n") }
}

fn page_row(fragment: Fragment, take notes: List<Text>, memory: Memory) -> Text {
  if memory.is_shared(fragment) { notes.push("shared by {memory.holders[fragment.page]}") }
  number = "#{fragment.page}".pad_start("#{memory.peak_pages_held() - 1}".size)
  "{number} {picture(fragment, memory)} {notes.join(", ")}".trim_end()
}

// Shows where a fragment lies in its page. The rest of the page is dots, whatever it holds.
fn picture(fragment: Fragment, memory: Memory) -> Text {
  bytes = memory.bytes(fragment)
  size = memory.page_size
  if size <= largest_spelled_page {
    return "│{"·".repeat(fragment.start)}{spell(bytes)}{"·".repeat(size - fragment.end)}│"
  }

  first = fragment.start * bar_cells / size
  end = (fragment.end * bar_cells).ceil_div(size)
  bar = "·".repeat(first) + "█".repeat(end - first) + "·".repeat(bar_cells - end)
  more = if bytes.size > preview_bytes { "…" } else { "" }
  "│{bar}│ {fragment.start}..{fragment.end} \"{spell(bytes.first_items(preview_bytes))}{more}\""
}

// Gives each byte one column. The stand-ins aren't ASCII, so they can't be taken for data.
fn spell(bytes: [u8]) -> Text {
  var text = ""
  for byte in bytes {
    match byte {
      ' '..='~' => text.push(byte)
      '\n' => text.add("↵")
      else => text.add("¤")
    }
  }

  text
}
