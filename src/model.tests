// A slow, plain version of the lab, written from README.md. Nothing in it is really shared: each
// piece has its own bytes, and a page is only a label whose holders are found by searching.
import ./ledger { Action, Totals, Transfer }
import ./machine { Stop }
import ./pipes { End }
import ./script { Call, Data, Place, Script }

pub data Piece { page: Size, start: Int, bytes: List<u8> }

pub data Model {
  page_size: Int,
  disk_pages: Int,
  slots: List<Int>,
  pipes: List<List<Piece>>,
  files: List<List<Piece>> = [],
  ends: List<(Size, Size, End)> = [],  // a process, a pipe and one of its ends
  totals: Totals = Totals {},
  transfers: List<Transfer> = [],  // of the latest attempt
  peak_pages: Int = 0,
  slots_used: List<Int>,  // for each pipe, how many pieces it has ever been given
  next_page: Size = 0,
}

pub data Outcome { passed: Int = 0, received: List<u8> = [], stop: Stop? = none }

pub fn Model.new(script: Script) -> Model {
  var model = Model {
    page_size: script.page_size,
    disk_pages: min(script.max_disk_pages, 1_073_741_824 / script.page_size),
    slots: script.pipes.map(plan => Int(plan.slots)),
    pipes: script.pipes.map(_ => List<Piece>()),
    slots_used: script.pipes.map(_ => 0),
  }

  for plan in script.files {
    var pieces = List<Piece>()
    contents = plan.contents.pattern.repeat(plan.contents.repeats)
    for chunk in contents.chunks(script.page_size) { pieces.push(model.new_page(chunk)) }
    model.files.push(pieces)
  }

  model.peak_pages = model.pages_held()
  model
}

// Has an entry for each reference to a page.
pub fn Model.references(self) -> List<Size> {
  (@pipes + @files).flat_map(pieces => pieces.map(piece => piece.page))
}

pub fn Model.holders(self, piece: Piece) -> Int { @references().count(page => page == piece.page) }
pub fn Model.pages_held(self) -> Int { Set.of(@references()).size }

pub fn Model.is_held(self, pipe: Size, end: End) -> Bool {
  @ends.any(held => held.1 == pipe and held.2 == end)
}

fn Model.is_shared(self, piece: Piece) -> Bool { @holders(piece) > 1 }

pub fn Model.is_full(self, pipe: Size) -> Bool { @pipes[pipe].size == @slots[pipe] }
pub fn Model.contents(self, file: Size) -> List<u8> { @files[file].flat_map(piece => piece.bytes) }

fn Model.new_page(edit self, bytes: [u8]) -> Piece {
  @peak_pages = max(@peak_pages, @pages_held() + 1)
  @next_page += 1
  Piece { page: @next_page, start: 0, bytes }
}

fn Model.note(edit self, action: Action, piece: Piece, bytes: Size) {
  @transfers.push(Transfer { action, page: piece.page, bytes })
}

// `written` is how much of a write went in before it had to wait.
pub fn Model.attempt(edit self, process: Size, call: Call, written: Size) -> Outcome {
  var outcome = Outcome {}
  @transfers.clear()
  @perform(process, call, written, edit outcome) catch stop { outcome.stop = stop }
  for pipe in 0..@pipes.size {
    if not @is_held(pipe, :read) and not @is_held(pipe, :write) { @pipes[pipe].clear() }
  }

  outcome
}

fn Model.perform(edit self, process: Size, call: Call, written: Size, edit outcome: Outcome) {
  match call {
    :pipe(pipe) => @ends.extend([(process, pipe, End.read), (process, pipe, End.write)])
    :fork(child) =>
      @ends.append(@ends.filter(held => held.0 == process).map(held => (child, held.1, held.2)))
    :exit => @ends.retain(held => held.0 != process)
    :close(pipe, end) => {
      @need_end(process, :pipe(pipe), end)
      @ends.retain(held => held != (process, pipe, end))
    }
    :write(target, data) => {
      @need_end(process, target, :write)
      bytes = data.pattern.repeat(data.repeats)
      match target {
        :pipe(pipe) => for chunk in bytes[written..].chunks(@page_size) {
          @write_page(pipe, chunk, is_large: bytes.size - written - outcome.passed > @page_size)
          outcome.passed += chunk.size
        }
        :file(file, offset) => {
          start = @write_offset(file, offset)
          if not @fits(file, start + bytes.size) { fail Stop.disk_full }
          @write_file(file, start, bytes)
          outcome.passed = bytes.size
        }
      }
    }
    :read(source, limit, none) => {
      @need_end(process, source, :read)
      pieces = first_bytes(@available(source), limit)
      outcome.received = pieces.flat_map(piece => piece.bytes)
      outcome.passed = outcome.received.size
      @totals.copied += outcome.passed
      for piece in pieces { @note(:copy_out, piece, piece.bytes.size) }
      if source is :pipe(pipe) { @pipes[pipe] = after_bytes(@pipes[pipe], outcome.passed) }
    }
    :read(source, limit, some(:file(file, offset))) => {
      @need_end(process, source, :read)
      start = @write_offset(file, offset)
      count = @bytes_that_fit(@available(source), limit, file, start)
      @perform(process, :read(source, count, none), 0, edit outcome)
    }
    :read(source, limit, some(:pipe(target))) => {
      // An ordinary read and its write are tried on a copy, to see how far they get without a wait.
      var trial = copy self, got = Outcome {}
      trial.perform(process, :read(source, limit, none), 0, edit got)
      data = Data { pattern: Frozen.of(got.received) }
      put = trial.attempt(process, :write(:pipe(target), data), 0)
      count = if put.stop is some(:waits(_, _)) { put.passed } else { got.passed }
      if count == 0 { fail Stop.would_wait(target, :write) }
      @perform(process, :read(source, count, none), 0, edit outcome)
    }
    :splice_from_file(file, offset, target, limit) => {
      outcome.passed = @lend(process, :file(file, offset), target, limit)
    }
    :tee(source, target, limit) => outcome.passed = @lend(process, :pipe(source), target, limit)
    :splice_from_pipe(source, :pipe(target), limit) => {
      outcome.passed = @lend(process, :pipe(source), target, limit)

      // Whatever the source no longer has any part of was moved, and not shared.
      rest = after_bytes(@pipes[source], outcome.passed)
      moved = @pipes[source][..@pipes[source].size - rest.size].sum(piece => piece.bytes.size)
      @totals = Totals { ..@totals, moved: @totals.moved + moved, shared: @totals.shared - moved }
      for edit transfer in @transfers[..@pipes[source].size - rest.size] { transfer.action = :move }
      @pipes[source] = rest
    }
    :splice_from_pipe(source, :file(file, offset), limit) => {
      @need_end(process, :pipe(source), :read)
      start = @write_offset(file, offset)
      pieces = @available(:pipe(source))
      for piece in first_bytes(pieces, @bytes_that_fit(pieces, limit, file, start)) {
        @receive(file, start + outcome.passed, piece)
        @pipes[source] = after_bytes(@pipes[source], piece.bytes.size)
        outcome.passed += piece.bytes.size
      }
    }
  }
}

fn Model.need_end(self, process: Size, place: Place, end: End) {
  if place is :pipe(pipe) and not @ends.has((process, pipe, end)) { fail Stop.not_held(pipe, end) }
}

fn Model.need_slot(self, pipe: Size) {
  if not @is_held(pipe, :read) { fail Stop.no_readers(pipe) }
  if @is_full(pipe) { fail Stop.waits(pipe, :write) }
}

fn Model.available(self, source: Place) -> List<Piece> {
  pieces = match source {
    :pipe(pipe) => copy @pipes[pipe]
    :file(file, offset) => after_bytes(@files[file], offset else 0)
  }

  if not pieces.is_empty() { return pieces }
  if source is :pipe(pipe) and @is_held(pipe, :write) { fail Stop.waits(pipe, :read) }
  fail Stop.end_of_data
}

fn Model.lend(edit self, process: Size, source: Place, target: Size, limit: Int) -> Int {
  @need_end(process, source, :read)
  @need_end(process, :pipe(target), :write)
  pieces = first_bytes(@available(source), limit)
  @need_slot(target)
  lent = pieces.first_items(@slots[target] - @pipes[target].size)
  @pipes[target].extend(lent)
  @slots_used[target] += lent.size
  for piece in lent { @note(:share, piece, piece.bytes.size) }
  count = lent.sum(piece => piece.bytes.size)
  @totals.shared += count
  count
}

// `is_large` says that more than a page of the write is still to go in.
fn Model.write_page(edit self, pipe: Size, bytes: [u8], is_large: Bool) {
  action: Action = match @pipes[pipe].last() {
    some(last) if not is_large => if last.start + last.bytes.size + bytes.size > @page_size {
      :fill_after_crowded
    } else if @is_shared(last) {
      :fill_after_shared
    } else {
      :join
    }
    else => :fill
  }

  if action is :join and @is_held(pipe, :read) {
    @pipes[pipe][@pipes[pipe].size - 1].bytes.extend(bytes)
  } else {
    @need_slot(pipe)
    piece = @new_page(bytes)
    @pipes[pipe].push(piece)
    @slots_used[pipe] += 1
  }

  @note(action, @pipes[pipe][@pipes[pipe].size - 1], bytes.size)
  @totals.copied += bytes.size
}

fn Model.write_offset(self, file: Size, offset: Size?) -> Int {
  length = @contents(file).size
  if offset is some(start) and start > length { fail Stop.past_end(file, length) }
  offset else length
}

// Whether the disk would hold all the files, if this one were written up to this offset.
fn Model.fits(self, file: Size, end: Int) -> Bool {
  var pages = @files.map(pieces => pieces.size)
  pages[file] = max(pages[file], end.ceil_div(@page_size))
  pages.sum() <= @disk_pages
}

fn Model.bytes_that_fit(self, pieces: [Piece], limit: Int, file: Size, start: Int) -> Int {
  var count = min(limit, pieces.sum(piece => piece.bytes.size))
  while not @fits(file, start + count) { count -= 1 }
  if count == 0 { fail Stop.disk_full }
  count
}

fn Model.write_file(edit self, file: Size, offset: Int, bytes: [u8]) {
  for at, byte in bytes {
    index = (offset + at) / @page_size
    within = (offset + at) % @page_size
    if index == @files[file].size {
      piece = @new_page([])
      @note(:fill, piece, 0)
      @files[file].push(piece)
    } else if at == 0 or within == 0 {
      if @is_shared(@files[file][index]) {
        own = @new_page(copy @files[file][index].bytes)
        @note(:unshare, own, own.bytes.size)
        @totals.copied += own.bytes.size
        @files[file][index] = own
      }

      @note(:store, @files[file][index], 0)
    }

    @transfers[@transfers.size - 1].bytes += 1
    edit page = @files[file][index].bytes
    if within == page.size { page.push(byte) } else { page[within] = byte }
    @totals.copied += 1
  }
}

fn Model.receive(edit self, file: Size, offset: Int, piece: Piece) {
  if piece.bytes.size == @page_size and offset % @page_size == 0 {
    @files[file].grow_to(offset / @page_size + 1, piece)
    @files[file][offset / @page_size] = piece
    @totals.moved += @page_size
    @note(:move, piece, piece.bytes.size)
  } else {
    @write_file(file, offset, piece.bytes)
  }
}

fn first_bytes(pieces: [Piece], count: Int) -> List<Piece> {
  if count <= 0 or pieces.is_empty() { return [] }
  first = Piece { ..pieces[0], bytes: pieces[0].bytes.first_items(count) }
  [first] + first_bytes(pieces[1..], count - first.bytes.size)
}

fn after_bytes(pieces: [Piece], count: Int) -> List<Piece> {
  first = pieces.first() else return []
  if count >= first.bytes.size { return after_bytes(pieces[1..], count - first.bytes.size) }
  [Piece { page: first.page, start: first.start + count, bytes: first.bytes[count..] }]
    + pieces[1..]
}
