// The drawings that a run should print, worked out from the model alone, a cell at a time. Nothing
// here calls drawing. `numbers` has the page number for each of the model's labels.
import ./model { Model, Piece }
import ./script { Call, Script }
import ./words { holders_of, some_of, totals_words }

pub fn first_picture(model: Model, script: Script, numbers: Map<Size, Size>) -> Text {
  var text = "start: a page has {some_of(script.page_size, "byte")}, which is the guaranteed size\n"
  for file in 0..script.files.size { text.add(file_picture(file, model, script, numbers)) }
  text + "\n"
}

pub fn picture_after(call: Call?, model: Model, script: Script, numbers: Map<Size, Size>) -> Text {
  var text = ""
  for pipe in 0..script.pipes.size {
    if model.is_held(pipe, :read) or model.is_held(pipe, :write) {
      text.add(pipe_picture(pipe, model, script, numbers))
    }
  }

  match call else :exit {
    :write(:file(file, _), _)
      | :read(:file(file, _), _, _)
      | :splice_from_file(file, _, _, _)
      | :splice_from_pipe(_, :file(file, _), _) =>
        text.add(file_picture(file, model, script, numbers))
    else => {}
  }

  text + totals_words(model) + "\n"
}

fn pipe_picture(pipe: Size, model: Model, script: Script, numbers: Map<Size, Size>) -> Text {
  pieces = model.pipes[pipe]
  capacity = model.slots[pipe]

  // The nth piece that the pipe was ever given went in slot n, going around.
  var cells = List.filled<Text>(capacity, "empty")
  for position, piece in pieces {
    room = model.page_size - piece.start - piece.bytes.size
    var notes = List<Text>()
    if position == 0 { notes.push("read next") }
    if position == pieces.size - 1 and room > 0 and model.holders(piece) == 1 {
      notes.push("room for {some_of(room, "more byte")}")
    }

    slot = (model.slots_used[pipe] - pieces.size + position) % capacity
    cells[slot] = piece_picture(piece, notes, model, numbers)
  }

  var rows = List<Text>(), slot = 0
  for alike in cells.chunks_by(cell => cell == "empty") {
    is_folded = alike[0] == "empty" and alike.size > 4
    for at, cell in alike.first_items(if is_folded { 1 } else { alike.size }) {
      label = "{slot + at}".pad_start("{capacity - 1}".size)
      rows.push(
        "{label}  {cell}" + if is_folded { ", up to slot {slot + alike.size - 1}" } else { "" }
      )
    }

    slot += alike.size
  }

  var edges = List.filled<Text>(rows.size, "│ ")
  edges[0] = "╭→"
  edges[rows.size - 1] = if rows.size == 1 { "↻ " } else { "╰─" }

  var text = "  pipe {script.pipes[pipe].name}: {pieces.size} of {some_of(capacity, "slot")}; "
  text.add("{holders_of(pipe, :write, model, script)}; {holders_of(pipe, :read, model, script)}\n")
  for at, row in rows { text.add("   {edges[at]} {row}\n") }
  text
}

fn file_picture(file: Size, model: Model, script: Script, numbers: Map<Size, Size>) -> Text {
  pieces = model.files[file]
  length = pieces.sum(piece => piece.bytes.size)
  var rows = pieces.first_items(8).map(piece => piece_picture(piece, [], model, numbers))
  if pieces.size > 8 { rows.push("and {some_of(pieces.size - 8, "more page")}") }
  "  file {script.files[file].name}: {some_of(length, "byte")}\n"
    + rows.map(row => "         {row}\n").join("")
}

fn piece_picture(
  piece: Piece,
  take notes: List<Text>,
  model: Model,
  numbers: Map<Size, Size>,
) -> Text {
  size = model.page_size
  end = piece.start + piece.bytes.size
  var text = "#{numbers[piece.page]}".pad_start(1 + "{model.peak_pages - 1}".size) + " │"
  if size <= 32 {
    for at in 0..size {
      text.add(if piece.start <= at < end { glyph(piece.bytes[at - piece.start]) } else { "·" })
    }

    text.add("│")
  } else {
    // A cell is a sixteenth of the page, and is filled if the piece reaches into it at all.
    for cell in 0..16 {
      text.add(
        if piece.start * 16 < (cell + 1) * size and end * 16 > cell * size { "█" } else { "·" }
      )
    }

    preview = piece.bytes.first_items(8).map(glyph).join("")
    text.add("│ {piece.start}..{end} \"{preview}{if piece.bytes.size > 8 { "…" } else { "" }}\"")
  }

  if model.holders(piece) > 1 { notes.push("shared by {model.holders(piece)}") }
  if notes.is_empty() { text } else { "{text} {notes.join(", ")}" }
}

fn glyph(byte: u8) -> Text {
  if byte == 10 { "↵" } else if 32 <= byte < 127 { "{Char(byte)}" } else { "¤" }
}
