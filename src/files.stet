// A simulated file is a list of pages, all full but the last. Pipes may refer to those pages too,
// so the file copies a shared page before it changes it.
import ./holdings { keeps_count, listed }
import ./ledger { Ledger }
import ./pages { Fragment, Memory }

pub type File { pub readonly fragments: List<Fragment> }

// What a file starts with was never copied by a process, so it isn't in the ledger.
pub fn File.new(contents: [u8], edit memory: Memory) -> File {
  claim keeps_count(old memory, [], memory, result.fragments)

  var fragments = List<Fragment>()
  for chunk in contents.chunks(memory.page_size) {
    invariant keeps_count(old memory, [], memory, fragments)

    fragments.push(memory.allocate(chunk))
  }

  File { fragments }
}

pub fn File.length(self, memory: Memory) -> Int {
  last = @fragments.last() else return 0
  (@fragments.size - 1) * memory.page_size + last.length()
}

// Makes a reference to the bytes at an offset, up to the limit or the end of their page. Returns
// none at the end of the file.
pub fn File.share(self, offset: Size, limit: Size, edit memory: Memory) -> Fragment? {
  require limit > 0
  claim keeps_count(old memory, [], memory, listed(result))

  fragment = try @fragments.get(offset / memory.page_size)
  start = offset % memory.page_size
  if start >= fragment.length() { return none }
  memory.share(fragment, start, min(limit, fragment.length() - start))
}

// Copies out the bytes at an offset, as many as there are up to the limit.
pub fn File.read(
  self,
  offset: Size,
  limit: Size,
  edit memory: Memory,
  edit ledger: Ledger,
) -> List<u8> {
  claim keeps_count(old memory, [], memory, [])

  var data = List<u8>()
  while data.size < limit
      and @share(offset + data.size, limit - data.size, edit memory) is some(part) {
    invariant keeps_count(old memory, [], memory, [])

    data.extend(memory.bytes(part))
    ledger.record(:copy_out, part.page, part.length())
    memory.release(part)
  }

  data
}

// Copies in the data at an offset, and grows the file if it has to.
pub fn File.write(edit self, offset: Size, data: [u8], edit memory: Memory, edit ledger: Ledger) {
  require offset <= @length(memory)
  claim keeps_count(old memory, old @fragments, memory, @fragments)

  var done: Size = 0
  while done < data.size {
    invariant keeps_count(old memory, old @fragments, memory, @fragments)

    index = (offset + done) / memory.page_size
    start = (offset + done) % memory.page_size
    part = data[done..].first_items(memory.page_size - start)
    if edit @fragments.get(index) is some(fragment) {
      if memory.is_shared(fragment) { unshare(edit fragment, edit memory, edit ledger) }
      memory.write(edit fragment, start, part)
      ledger.record(:store, fragment.page, part.size)
    } else {
      fragment = memory.allocate(part)
      ledger.record(:fill, fragment.page, part.size)
      @fragments.push(fragment)
    }

    done += part.size
  }
}

// Swaps a fragment for a copy on a page of its own.
fn unshare(edit fragment: Fragment, edit memory: Memory, edit ledger: Ledger) {
  own = memory.allocate(copy memory.bytes(fragment))
  ledger.record(:unshare, own.page, own.length())
  memory.release(replace(edit fragment, own))
}

// Stores a fragment's bytes at an offset. A whole page that lines up with one of the file's becomes
// that page, and anything else has to be copied.
pub fn File.receive(
  edit self,
  offset: Size,
  take fragment: Fragment,
  edit memory: Memory,
  edit ledger: Ledger,
) {
  require offset <= @length(memory)
  claim keeps_count(old memory, old @fragments + [fragment], memory, @fragments)

  if fragment.length() < memory.page_size or offset % memory.page_size != 0 {
    @write(offset, copy memory.bytes(fragment), edit memory, edit ledger)
    memory.release(fragment)
    return
  }

  ledger.record(:move, fragment.page, fragment.length())
  index = offset / memory.page_size
  if index < @fragments.size {
    memory.release(replace(edit @fragments[index], fragment))
  } else {
    @fragments.push(fragment)
  }
}
