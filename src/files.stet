// A simulated file is a list of pages, all full but the last. Pipes may refer to those pages too,
// so the file copies a shared page before it changes it.
part proofs/files

import ./holdings {
  are_counted, fit, joined, joins_in_parts, listed, plays_fair, references,
  same_pages_give_same_bytes, splits_at,
}
import ./ledger { Ledger, Totals }
import ./pages { Fragment, Memory, overwritten }
import ./script { Data }

// A text is written out this many pages at a time, so that a long one isn't in memory twice.
const pages_at_a_time = 64

pub type File { pub readonly fragments: List<Fragment> }

pub spec fn File.contents(self, memory: Memory) -> [u8] { joined(@fragments, memory.pages()) }

// Whether each fragment begins its page, and all but the last fill theirs.
pub spec fn are_packed(fragments: [Fragment], page_size: Int) -> Bool {
  every index, fragment in fragments {
    fragment.start == 0 and (index == fragments.size - 1 or fragment.end == page_size)
  }
}

// What a file starts with was never copied by a process, so it isn't in the ledger.
pub fn File.new(contents: Data, edit memory: Memory) -> File {
  claim plays_fair(old memory, [], memory, result.fragments)
  claim are_packed(result.fragments, memory.page_size)
  claim result.contents(memory) == contents.pattern.repeat(contents.repeats)

  var file = File { fragments: [] }, unseen = Ledger()
  file.write_text(0, contents, edit memory, edit unseen)
  file
}

pub fn File.length(self, memory: Memory) -> Int {
  claim if are_packed(@fragments, memory.page_size) and fit(@fragments, memory) {
    result == @contents(memory).size
  } by {
    if @fragments.size > 0 { locate(@fragments, @fragments.size - 1, memory) }
  }

  last = @fragments.last() else return 0
  (@fragments.size - 1) * memory.page_size + last.length()
}

// Makes a reference to the bytes at an offset, up to the limit or the end of their page. Returns
// none at the end of the file.
pub fn File.share(self, offset: Size, limit: Size, edit memory: Memory) -> Fragment? {
  require limit > 0
  proved require are_packed(@fragments, memory.page_size), fit(@fragments, memory)
  claim memory.pages() == (old memory).pages()
  claim (result is none) == (offset >= @contents(memory).size)
  claim if result is some(part) {
    part.length() <= limit and appears_at(@contents(memory), part.bytes_in(memory.pages()), offset)
  }

  claim plays_fair(old memory, [], memory, listed(result))

  proof find(self, offset, memory)
  fragment = try @fragments.get(offset / memory.page_size)
  start = offset % memory.page_size
  if start >= fragment.length() { return none }
  proof locate(@fragments, offset / memory.page_size, memory)
  memory.share(fragment, start, min(limit, fragment.length() - start))
}

// Copies out the bytes at an offset, as many as there are up to the limit.
pub fn File.read(
  self,
  offset: Size,
  limit: Size,
  edit memory: Memory,
  edit ledger: Ledger,
) -> List<u8> {
  proved require are_packed(@fragments, memory.page_size), fit(@fragments, memory)
  claim memory.pages() == (old memory).pages()
  claim result == @contents(memory)[min(offset, @contents(memory).size)..].first_items(limit)
  claim ledger.totals.copied == old ledger.totals.copied + result.size
  claim ledger.totals == Totals { ..old ledger.totals, copied: ledger.totals.copied }
  claim plays_fair(old memory, [], memory, [])

  var data = List<u8>()
  while data.size < limit
      and @share(offset + data.size, limit - data.size, edit memory) is some(part) {
    invariant plays_fair(old memory, [], memory, [])

    data.extend(memory.bytes(part))
    ledger.record(:copy_out, part.page, part.length())
    memory.release(part)
  }

  data
}

// Copies in the data at an offset, and grows the file if it has to.
pub fn File.write(edit self, offset: Size, data: [u8], edit memory: Memory, edit ledger: Ledger) {
  require offset <= @length(memory)
  proved require are_packed(@fragments, memory.page_size), are_counted(@fragments, memory)
  claim plays_fair(old memory, old @fragments, memory, @fragments)
  claim are_packed(@fragments, memory.page_size)
  claim @contents(memory) == overwritten((old self).contents(old memory), offset, data)

  var done: Size = 0
  while done < data.size {
    // The parts so far add up to one write.
    invariant done <= data.size
      and @contents(memory) == overwritten((old self).contents(old memory), offset, data[..done])

    part = data[done..].first_items(memory.page_size - (offset + done) % memory.page_size)
    @write_in_page(offset + done, part, edit memory, edit ledger)
    done += part.size
  }
}

// The same for a script's text. Its parts end where pages do, so the transfers are one write's.
pub fn File.write_text(
  edit self,
  offset: Size,
  data: Data,
  edit memory: Memory,
  edit ledger: Ledger,
) {
  spec text = data.pattern.repeat(data.repeats)
  require offset <= @length(memory)
  proved require are_packed(@fragments, memory.page_size), are_counted(@fragments, memory)
  claim plays_fair(old memory, old @fragments, memory, @fragments)
  claim are_packed(@fragments, memory.page_size)
  claim @contents(memory) == overwritten((old self).contents(old memory), offset, text)

  var done: Size = 0
  while done < data.length() {
    invariant plays_fair(old memory, old @fragments, memory, @fragments)
    invariant done <= text.size
      and @contents(memory) == overwritten((old self).contents(old memory), offset, text[..done])

    part = data.part(done, pages_at_a_time * memory.page_size - (offset + done) % memory.page_size)
    @write(offset + done, part, edit memory, edit ledger)
    done += part.size
  }
}

fn File.write_in_page(
  edit self,
  offset: Size,
  part: [u8],
  edit memory: Memory,
  edit ledger: Ledger,
) {
  proved require are_packed(@fragments, memory.page_size), are_counted(@fragments, memory)
  proved require offset <= @contents(memory).size
  proved require 1 <= part.size <= memory.page_size - offset % memory.page_size
  claim plays_fair(old memory, old @fragments, memory, @fragments)
  claim are_packed(@fragments, memory.page_size)
  claim @contents(memory) == overwritten((old self).contents(old memory), offset, part)

  proof find(self, offset, memory)
  index = offset / memory.page_size
  if edit @fragments.get(index) is some(fragment) {
    if memory.is_shared(fragment) { unshare(edit fragment, edit memory, edit ledger) }
    memory.write(edit fragment, offset % memory.page_size, part)
    ledger.record(:store, fragment.page, part.size)
    prove every other in 0..@fragments.size {
      other == index or (old @fragments)[other].page != @fragments[index].page
    }
  } else {
    fragment = memory.allocate(part)
    ledger.record(:fill, fragment.page, part.size)
    @fragments.push(fragment)
  }

  proof changes_one_page(old self, old memory, self, memory, offset, part)
}

// Swaps a fragment for a copy on a page of its own.
fn unshare(edit fragment: Fragment, edit memory: Memory, edit ledger: Ledger) {
  own = memory.allocate(copy memory.bytes(fragment))
  ledger.record(:unshare, own.page, own.length())
  memory.release(replace(edit fragment, own))
}

// Stores a fragment's bytes at an offset. A whole page that lines up with one of the file's becomes
// that page, and anything else has to be copied.
pub fn File.receive(
  edit self,
  offset: Size,
  take fragment: Fragment,
  edit memory: Memory,
  edit ledger: Ledger,
) {
  require offset <= @length(memory)
  proved require are_packed(@fragments, memory.page_size),
    are_counted(@fragments + [fragment], memory)
  claim plays_fair(old memory, old @fragments + [fragment], memory, @fragments)
  claim are_packed(@fragments, memory.page_size)
  claim @contents(memory)
    == overwritten((old self).contents(old memory), offset, fragment.bytes_in((old memory).pages()))

  if fragment.length() < memory.page_size or offset % memory.page_size != 0 {
    @write(offset, copy memory.bytes(fragment), edit memory, edit ledger)
    memory.release(fragment)
    return
  }

  proof find(self, offset, memory)
  spec part = fragment.bytes_in(memory.pages())
  ledger.record(:move, fragment.page, fragment.length())
  index = offset / memory.page_size
  if index < @fragments.size {
    memory.release(replace(edit @fragments[index], fragment))
  } else {
    prove @fragments.size == 0 or @fragments[@fragments.size - 1].end == memory.page_size
    @fragments.push(fragment)
  }

  proof changes_one_page(old self, old memory, self, memory, offset, part)
}
