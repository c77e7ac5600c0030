// Lemmas that relate a file's pages to its contents.
part of files

// Where one of a file's fragments lies in its contents.
proof fn locate(fragments: [Fragment], index: Int, memory: Memory) {
  require are_packed(fragments, memory.page_size),
    fit(fragments, memory),
    0 <= index < fragments.size
  decreases index
  claim joined(fragments[..index], memory.pages()).size == index * memory.page_size
  claim fragments[index].bytes_in(memory.pages()).size == fragments[index].end
  claim joined(fragments, memory.pages())
    == joined(fragments[..index], memory.pages())
      + fragments[index].bytes_in(memory.pages())
      + joined(fragments[index + 1..], memory.pages())

  if index > 0 { locate(fragments, index - 1, memory) }

  // The contents are what comes before the fragment, its bytes, and what comes after.
  splits_at(fragments, index, memory.pages())
}

// Which fragment has the byte at an offset.
proof fn find(file: File, offset: Int, memory: Memory) {
  require are_packed(file.fragments, memory.page_size), fit(file.fragments, memory), offset >= 0

  spec index = offset / memory.page_size
  spec start = offset % memory.page_size
  spec size = file.contents(memory).size
  claim (offset < size) == (index < file.fragments.size and start < file.fragments[index].end)
  claim if offset == size {
    if start == 0 {
      index == file.fragments.size
    } else {
      index == file.fragments.size - 1 and start == file.fragments[index].end
    }
  }

  claim if offset == size and start == 0 {
    every fragment in file.fragments { fragment.end == memory.page_size }
  }

  if file.fragments.size > 0 { locate(file.fragments, file.fragments.size - 1, memory) }
}

// Two writes, one straight after the other, are one write.
pub proof fn writes_in_parts(bytes: [u8], offset: Int, first: [u8], second: [u8]) {
  require 0 <= offset <= bytes.size
  claim overwritten(overwritten(bytes, offset, first), offset + first.size, second)
    == overwritten(bytes, offset, first + second)
}

// To write within one of a file's pages is to write within its contents.
proof fn changes_one_page(
  had: File,
  before: Memory,
  has: File,
  after: Memory,
  offset: Int,
  part: [u8],
) {
  spec index = offset / before.page_size
  spec start = offset % before.page_size
  spec was = had.fragments.get(index)?.bytes_in(before.pages()) else []

  require are_packed(had.fragments, before.page_size), fit(had.fragments, before)
  require 0 <= offset <= had.contents(before).size, start + part.size <= before.page_size
  require index <= had.fragments.size, start <= was.size
  require has.fragments.size == max(had.fragments.size, index + 1)
  require every other in 0..had.fragments.size {
    other == index
      or has.fragments[other].bytes_in(after.pages())
        == had.fragments[other].bytes_in(before.pages())
  }

  require has.fragments[index].bytes_in(after.pages()) == overwritten(was, start, part)

  claim has.contents(after) == overwritten(had.contents(before), offset, part)

  find(had, offset, before)
  front = joined(had.fragments[..index], before.pages())
  flat_map_same(
    has.fragments[..index],
    f => f.bytes_in(after.pages()),
    had.fragments[..index],
    f => f.bytes_in(before.pages()),
  )
  prove joined(has.fragments[..index], after.pages()) == front
  splits_at(has.fragments, index, after.pages())
  if index < had.fragments.size {
    locate(had.fragments, index, before)
    flat_map_same(
      has.fragments[index + 1..],
      f => f.bytes_in(after.pages()),
      had.fragments[index + 1..],
      f => f.bytes_in(before.pages()),
    )
  }
}

// A file has no more pages than its bytes need.
pub proof fn fewest_pages(file: File, memory: Memory, pages: Int) {
  require are_packed(file.fragments, memory.page_size), fit(file.fragments, memory), pages >= 0
  claim (file.fragments.size <= pages) == (file.contents(memory).size <= pages * memory.page_size)

  if file.fragments.size > 0 { locate(file.fragments, file.fragments.size - 1, memory) }
}
