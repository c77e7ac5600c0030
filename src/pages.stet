// Simulated memory: pages of one size, each with a count of the fragments that refer to it.
//
// Only this module can change a page's bytes or make a Fragment, and a Fragment can't be copied. So
// no pipe or file can refer to a page without being counted as one of its holders.

// 64 KiB is the largest page that common hardware uses for pipes.
pub type PageSize = Int where 1 <= it <= 65_536

// A counted reference to the bytes start..end of a page. Give it back by `Memory.release`.
pub unique type Fragment {
  pub readonly page: Size,
  pub readonly start: Size,
  pub readonly end: Size,
} where start < end

pub fn Fragment.length(self) -> Size { @end - @start }

// Gives up the first bytes, which stay in the page for its other holders.
pub fn Fragment.skip(edit self, count: Size) {
  require count < @length()

  @start += count
}

pub type Memory {
  pub readonly page_size: PageSize,
  pub readonly holders: List<Size>,   // for each page
  pub readonly unshared: List<Size>,  // pages that went down to one holder in this step
  frames: List<u8>,                   // the pages' bytes, end to end
  free: List<Size>,
}
  claim @frames.size == @holders.size * @page_size
  // The free list has exactly the pages that nobody holds, each of them once.
  claim every page in @free { page < @holders.size and @holders[page] == 0 }
  claim every j in 0..@free.size {
    every i in 0..j { @free[i] != @free[j] }
  }
  claim @free.size == @holders.count(count => count == 0)
  claim every method { keeps_shared_pages(old self, self) }

// Whether each page that had several holders still has all the same bytes.
pub spec fn keeps_shared_pages(before: Memory, after: Memory) -> Bool {
  after.page_size == before.page_size
    and after.frames.size >= before.frames.size
    and every page, count in before.holders {
      if count > 1 { after.contents(page) == before.contents(page) }
    }
}

pub spec fn Memory.holders_of(self, page: Int) -> Int { @holders.get(page) else 0 }

// Whether one page's count has changed by this much, and no other count has changed.
spec fn recounts(before: Memory, after: Memory, changed: Int, change: Int) -> Bool {
  every page: Size {
    after.holders_of(page) == before.holders_of(page) + if page == changed { change } else { 0 }
  }
}

pub spec fn Memory.has_same_bytes(self, other: Memory) -> Bool { @frames == other.frames }

spec fn Memory.contents(self, page: Int) -> [u8] {
  @frames.slice(page * @page_size, page * @page_size + @page_size) else []
}

// Each page's bytes.
pub spec fn Memory.pages(self) -> [[u8]] {
  opaque

  claim result.size == @holders.size
  claim every page in result { page.size == @page_size }

  range_list(0, @holders.size).map(page => @contents(page))
}

// The bytes that a fragment refers to.
pub spec fn Fragment.bytes_in(self, pages: [[u8]]) -> [u8] {
  (pages.get(@page) else []).slice(@start, @end) else []
}

// Whether every page but this one still has the same bytes.
spec fn changes_only(before: Memory, after: Memory, changed: Int) -> Bool {
  after.pages().size >= before.pages().size and every page in 0..before.pages().size {
    page == changed or after.pages()[page] == before.pages()[page]
  }
}

pub fn Memory.new(page_size: PageSize) -> Memory {
  Memory { page_size, holders: [], unshared: [], frames: [], free: [] }
}

pub fn Memory.begin_step(edit self) {
  claim @pages() == (old self).pages()

  @unshared.clear()
}

pub fn Memory.pages_held(self) -> Int {
  claim result == @holders.count(count => count > 0)

  @holders.size - @free.size
}

// A page is only added when none is free, so all of them were once held together.
pub fn Memory.peak_pages_held(self) -> Size { @holders.size }

pub fn Memory.is_shared(self, fragment: Fragment) -> Bool { @holders[fragment.page] > 1 }

pub fn Memory.bytes(self, fragment: Fragment) -> [u8] {
  claim if fragment.end <= @page_size { result == fragment.bytes_in(@pages()) }

  base = fragment.page * @page_size
  @frames[base + fragment.start..base + fragment.end]
}

// Copies the data to the start of a page that nobody holds.
pub fn Memory.allocate(edit self, data: [u8]) -> Fragment {
  require 1 <= data.size <= @page_size
  claim result.page >= old @holders.size or (old @holders)[result.page] == 0
  claim @bytes(result) == data
  claim recounts(old self, self, result.page, 1)
  claim result.start == 0 and result.end == data.size and result.bytes_in(@pages()) == data
  claim changes_only(old self, self, result.page)

  page = @free.pop() else {
    @frames.grow_by(@page_size, 0)
    @holders.push(0)
    @holders.size - 1
  }

  @holders[page] = 1
  base = page * @page_size
  @frames[base..base + data.size].copy_from(data)
  Fragment { page, start: 0, end: data.size }
}

// Makes another reference to part of a fragment, without copying its bytes.
pub fn Memory.share(edit self, fragment: Fragment, offset: Size, count: Size) -> Fragment {
  require @holders[fragment.page] > 0
  require count > 0, offset + count <= fragment.length()
  claim result.page == fragment.page and recounts(old self, self, fragment.page, 1)
  claim result.start == fragment.start + offset and result.end == result.start + count
  claim @pages() == (old self).pages()

  @holders[fragment.page] += 1
  start = fragment.start + offset
  Fragment { page: fragment.page, start, end: start + count }
}

pub fn Memory.release(edit self, take fragment: Fragment) {
  claim recounts(old self, self, fragment.page, -1)
  claim @pages() == (old self).pages()

  @holders[fragment.page] -= 1
  if @holders[fragment.page] == 1 { @unshared.push(fragment.page) }
  if @holders[fragment.page] == 0 { @free.push(fragment.page) }
}

// What these bytes become when data is written at an offset, which may make them longer.
pub spec fn overwritten(bytes: [u8], offset: Int, data: [u8]) -> [u8] {
  require 0 <= offset <= bytes.size

  bytes[..offset] + data + bytes[min(offset + data.size, bytes.size)..]
}

// Copies the data into a fragment, which grows if the data runs past its end. Nothing else changes
// a page that's in use.
pub fn Memory.write(edit self, edit fragment: Fragment, offset: Size, data: [u8]) {
  // Altering a shared page is the Dirty Pipe bug, so every caller has to prove that it doesn't.
  proved require not @is_shared(fragment)

  // Nor may the page be free. A caller needn't prove that, since this is tested as the program
  // runs.
  require @holders[fragment.page] == 1
  require offset <= fragment.length(), fragment.end <= @page_size
  require fragment.start + offset + data.size <= @page_size
  claim @bytes(fragment)[offset..offset + data.size] == data
  claim @holders == old @holders and fragment.page == old fragment.page
  claim fragment.start == old fragment.start and fragment.end <= @page_size
  claim fragment.bytes_in(@pages())
    == overwritten((old fragment).bytes_in((old self).pages()), offset, data)
  claim changes_only(old self, self, fragment.page)

  start = fragment.start + offset
  base = fragment.page * @page_size
  @frames[base + start..base + start + data.size].copy_from(data)
  fragment.end = max(fragment.end, start + data.size)
}
