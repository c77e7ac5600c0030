// A pipe is a ring of page fragments, and the processes that hold each of its ends.
//
// No call here waits. One that can do nothing fails with an Obstacle, and changes nothing.
import ./holdings {
  are_counted, fit, joined, joins_in_parts, listed, plays_fair, references,
  same_pages_give_same_bytes, splits_at, used_up,
}
import ./ledger { Action, Ledger, Totals }
import ./pages { Fragment, Memory, keeps_shared_pages }
import ./ring { Ring, SlotCount }

// Room for fewer holders than this isn't worth giving back.
const least_crowd = 16

pub type End = read | write

// `empty` and `full` may pass, so they're worth waiting for. The other two are final.
pub type Obstacle = empty | full | end_of_data | no_readers

// Processes are known by their numbers.
pub type Pipe {
  pub readonly ring: Ring,
  pub readonly readers: Set<Size>,
  pub readonly writers: Set<Size>,
  closes: Size,  // since those sets were last shrunk
}

pub spec fn Pipe.fragments(self) -> [Fragment] { @ring.fragments() }

// The bytes that are waiting to be read.
pub spec fn Pipe.contents(self, memory: Memory) -> [u8] {
  claim if fit(@fragments(), memory) { (result.size == 0) == (@ring.count == 0) } by {
    if @ring.count > 0 { splits_at(@fragments(), 0, memory.pages()) }
  }

  joined(@fragments(), memory.pages())
}

// Makes a pipe whose ends are both closed.
pub fn Pipe.new(capacity: SlotCount) -> Pipe {
  claim result.readers.size == 0 and result.writers.size == 0 and result.ring.count == 0

  Pipe { ring: Ring(capacity), readers: Set(), writers: Set(), closes: 0 }
}

pub fn Pipe.is_open(self) -> Bool { not (@readers.is_empty() and @writers.is_empty()) }

pub fn Pipe.is_held_by(self, process: Size, end: End) -> Bool {
  match end {
    :read => @readers.has(process)
    :write => @writers.has(process)
  }
}

pub fn Pipe.open(edit self, process: Size, end: End) {
  claim every other: Size {
    @readers.has(other) == ((old @readers).has(other) or (other == process and end is :read))
      and @writers.has(other) == ((old @writers).has(other) or (other == process and end is :write))
  }

  match end {
    :read => @readers.add(process)
    :write => @writers.add(process)
  }
}

// The last close gives back the pages that were never read.
pub fn Pipe.close(edit self, process: Size, end: End, edit memory: Memory) {
  proved require are_counted(@fragments(), memory)
  claim every other: Size {
    @readers.has(other) == ((old @readers).has(other) and not (other == process and end is :read))
      and @writers.has(other)
        == ((old @writers).has(other) and not (other == process and end is :write))
  }

  claim @readers.size <= old @readers.size and @writers.size <= old @writers.size
  claim plays_fair(old memory, (old self).fragments(), memory, @fragments())
  claim memory.pages() == (old memory).pages()
  claim @fragments() == if @readers.size + @writers.size > 0 { (old self).fragments() } else { [] }

  @remove_holder(process, end)
  if @is_open() { return }
  while @ring.pop() is some(fragment) {
    invariant plays_fair(old memory, (old self).fragments(), memory, @fragments())
    invariant memory.pages() == (old memory).pages()

    memory.release(fragment)
  }
}

fn Pipe.remove_holder(edit self, process: Size, end: End) {
  match end {
    :read => _ = @readers.swap_remove(process)
    :write => _ = @writers.swap_remove(process)
  }

  @closes += 1
  if @closes > max(least_crowd, @readers.size + @writers.size) { @shrink_holders() }
}

// A set keeps the room of a crowd that has gone. Giving that back takes time for each holder that's
// left, so it waits for more closes than there are holders, which keeps each one's cost constant.
fn Pipe.shrink_holders(edit self) {
  @readers.shrink_to_fit()
  @writers.shrink_to_fit()
  @closes = 0
}

// Says why no data can be taken from the pipe, if it can't.
pub fn Pipe.read_obstacle(self) -> Obstacle? {
  claim (result == :end_of_data) == (@writers.size == 0 and @ring.count == 0)

  if not @ring.is_empty() { return none }
  if @writers.is_empty() { :end_of_data } else { :empty }
}

// Says why no fragment can be added to the pipe, if it can't.
pub fn Pipe.write_obstacle(self) -> Obstacle? {
  claim (result is none) == (@readers.size > 0 and @ring.count < @ring.capacity())

  if @readers.is_empty() { return :no_readers }
  if @ring.is_full() { :full } else { none }
}

// Decides where a write of this size goes. It joins the last page only if it fits there whole, and
// nothing else refers to that page.
pub fn Pipe.placement(self, size: Size, memory: Memory) -> Action {
  last = @ring.last() else return :fill
  if size > memory.page_size { return :fill }
  if size > memory.page_size - last.end { return :fill_after_crowded }
  if memory.is_shared(last) { :fill_after_shared } else { :join }
}

// Copies in up to a page of the data, and returns how many bytes that was. They all go in one
// fragment, which is why a write of at most a page is never interleaved with another.
pub fn Pipe.write(edit self, data: [u8], edit memory: Memory, edit ledger: Ledger) -> Size {
  require data.size > 0
  proved require are_counted(@fragments(), memory)
  claim keeps_shared_pages(old memory, memory)
  claim plays_fair(old memory, (old self).fragments(), memory, @fragments())

  // A write of at most a page is taken whole or not at all, and lies in one piece at the ring's
  // end.
  claim if succeeds { result == min(data.size, memory.page_size) }
  claim if succeeds {
    @ring.last() is some(last) and memory.bytes(last).ends_with(data[..result])
  }

  // The bytes that were already in the pipe are kept.
  claim if succeeds {
    @contents(memory) == (old self).contents(old memory) + data[..result]
  }

  claim if fails { identical(self, old self) and identical(memory, old memory) }
  claim if not @readers.is_empty() and old @ring.count < @ring.capacity() { succeeds }
  claim ledger.totals.copied == old ledger.totals.copied + if succeeds { result } else { 0 }
  claim ledger.totals == Totals { ..old ledger.totals, copied: ledger.totals.copied }

  spec had = @fragments()
  spec pages = memory.pages()
  action = @placement(data.size, memory)
  if action is :join and not @readers.is_empty() and edit @ring.last() is some(last) {
    memory.write(edit last, last.length(), data)
    ledger.record(action, last.page, data.size)

    // The last page has one holder, so no earlier fragment is on it.
    proof {
      kept = had[..had.size - 1]
      was = had[had.size - 1]
      now = @fragments()[had.size - 1]
      prove had == kept + [was]
      prove @fragments() == kept + [now]
      prove references(kept, was.page) == 0
      same_pages_give_same_bytes(kept, pages, memory.pages())
      prove now.bytes_in(memory.pages()) == was.bytes_in(pages) + data
      joins_in_parts(kept, [was], pages)
      joins_in_parts(kept, [now], memory.pages())
    }

    return data.size
  }

  if @write_obstacle() is some(obstacle) { fail obstacle }
  count = min(data.size, memory.page_size)
  fragment = memory.allocate(data[..count])
  ledger.record(action, fragment.page, count)
  prove references(had, fragment.page) == 0
  proof same_pages_give_same_bytes(had, pages, memory.pages())
  proof joins_in_parts(had, [fragment], memory.pages())
  @ring.push(fragment)
  count
}

// Copies out the oldest bytes, as many as there are up to the limit.
pub fn Pipe.read(edit self, limit: Size, edit memory: Memory, edit ledger: Ledger) -> List<u8> {
  require limit > 0
  proved require are_counted(@fragments(), memory)
  claim (fails Obstacle.end_of_data) == (old @writers.size == 0 and old @ring.count == 0)
  claim succeeds == (old @ring.count > 0)
  claim if succeeds { 1 <= result.size <= limit }
  claim memory.pages() == (old memory).pages()
  claim if succeeds { result == (old self).contents(old memory).first_items(limit) }
  claim if succeeds {
    result + @contents(memory) == (old self).contents(old memory)
  }

  claim if fails { identical(self, old self) and identical(memory, old memory) }
  claim ledger.totals.copied == old ledger.totals.copied + if succeeds { result.size } else { 0 }
  claim ledger.totals == Totals { ..old ledger.totals, copied: ledger.totals.copied }
  claim plays_fair(old memory, (old self).fragments(), memory, @fragments())
  claim every page: Size {
    memory.holders_of(page)
      == (old memory).holders_of(page) - used_up((old self).fragments(), limit, page)
  }

  if @read_obstacle() is some(obstacle) { fail obstacle }
  var data = List<u8>()
  while data.size < limit and @take_front(limit - data.size, edit memory) is some(fragment) {
    invariant plays_fair(old memory, (old self).fragments(), memory, @fragments())
    invariant memory.pages() == (old memory).pages()
    invariant data + @contents(memory) == (old self).contents(old memory)
    invariant every page: Size {
      memory.holders_of(page) - used_up(@fragments(), limit - data.size, page)
        == (old memory).holders_of(page) - used_up((old self).fragments(), limit, page)
    }

    data.extend(memory.bytes(fragment))
    ledger.record(:copy_out, fragment.page, fragment.length())
    memory.release(fragment)
  }

  data
}

// Says how many bytes a read would get, and how many references to a page it would give up.
pub fn Pipe.preview_read(self, limit: Size, page: Size) -> (Size, Size) {
  claim result.1 == used_up(@fragments(), limit, page)
  claim result.0 == min(limit, @fragments().sum(fragment => fragment.end - fragment.start))

  var count: Size = 0, released: Size = 0, position: Size = 0
  while @ring.get(position) is some(fragment) {
    invariant released + used_up(@fragments()[position..], limit - count, page)
      == used_up(@fragments(), limit, page)

    if fragment.length() > limit - count { return (limit, released) }
    count += fragment.length()
    if fragment.page == page { released += 1 }
    position += 1
  }

  (count, released)
}

// Removes the oldest fragment. If that's longer than the limit, it's split, and both parts then
// refer to its page.
pub fn Pipe.take_front(edit self, limit: Size, edit memory: Memory) -> Fragment? {
  require limit > 0
  proved require are_counted(@fragments(), memory)
  claim memory.pages() == (old memory).pages()
  claim (result is none) == (old @ring.count == 0)
  claim if result is some(front) { front.length() <= limit }
  claim if result is some(front) {
    every page: Size {
      memory.holders_of(page) - used_up(@fragments(), limit - front.length(), page)
        == (old memory).holders_of(page)
          - used_up((old self).fragments(), limit, page)
          + if page == front.page { 1 } else { 0 }
    }
  }

  claim joined(listed(result), memory.pages()) + @contents(memory)
    == (old self).contents(old memory)
  claim plays_fair(old memory, (old self).fragments(), memory, listed(result) + @fragments())

  spec had = @fragments()
  edit first = try @ring.first()
  if first.length() <= limit { return @ring.pop() }
  front = memory.share(first, 0, limit)
  first.skip(limit)

  // The two parts have the bytes that the whole had.
  proof {
    rest = @fragments()[0]
    prove had == [had[0]] + had[1..]
    prove @fragments() == [rest] + had[1..]
    prove front.bytes_in(memory.pages()) + rest.bytes_in(memory.pages())
      == had[0].bytes_in(memory.pages())
    joins_in_parts([had[0]], had[1..], memory.pages())
    joins_in_parts([rest], had[1..], memory.pages())
  }

  front
}

// Adds a fragment as it is, without copying its bytes.
pub fn Pipe.push(edit self, take fragment: Fragment) {
  require not @ring.is_full()
  claim @fragments() == (old self).fragments() + [fragment]

  @ring.push(fragment)
}
