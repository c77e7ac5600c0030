import ./helpers { file_of }
import ./ledger { Totals }

type Small = Int where 1 <= it <= 5

test "a file behaves like a list of bytes" (
  page_size: Small,
  first: List<u8>,
  writes: List<(u8, List<u8>)>,
) {
  var memory = Memory(page_size), ledger = Ledger()
  var file = file_of(first, edit memory), model = copy first
  for (pick, data) in writes {
    offset = Int(pick) % (model.size + 1)
    file.write(offset, data, edit memory, edit ledger)
    model.grow_to(offset + data.size, 0)
    model[offset..offset + data.size].copy_from(data)

    expect file.length(memory) == model.size
    expect file.read(0, model.size + 1, edit memory, edit ledger) == model
    expect file.read(offset, 3, edit memory, edit ledger) == model[offset..].first_items(3)
    expect memory.pages_held() == model.size.ceil_div(page_size)
  }
}

test "a file copies a shared page before it appends to it or overwrites it" {
  var memory = Memory(8), ledger = Ledger()
  var file = file_of("abc", edit memory)
  lent = file.share(0, 8, edit memory) else panic("the file has data")
  file.write(each(0..=3), "X", edit memory, edit ledger)
  expect memory.bytes(lent) == "abc".bytes and not memory.is_shared(lent)
  expect ledger.totals == Totals { copied: 4 }
}

test "a whole page that lines up is moved in, and any other fragment is copied" {
  var memory = Memory(4), ledger = Ledger()
  var file = file_of("abcdef", edit memory)
  for (offset, data) in [(0, "ABCD"), (4, "EFGH"), (8, "IJKL"), (12, "m"), (13, "nopq")] {
    fragment = memory.allocate(data)
    file.receive(offset, fragment, edit memory, edit ledger)
  }

  expect ledger.totals == Totals { copied: 5, moved: 12 } and memory.pages_held() == 5
  expect file.read(0, 99, edit memory, edit ledger) == "ABCDEFGHIJKLmnopq".bytes
}

test "a long text is written just as its bytes would be" (page_size: Small, offset: Small) {
  data = Data { pattern: Frozen.of(copy "abcdefg".bytes), repeats: 100 }
  var memory = Memory(page_size), ledger = Ledger(), file = file_of("01234", edit memory)
  var plain_memory = Memory(page_size)
  var plain_ledger = Ledger()
  var plain = file_of("01234", edit plain_memory)
  file.write_text(offset, data, edit memory, edit ledger)
  plain.write(offset, "abcdefg".repeat(100), edit plain_memory, edit plain_ledger)

  expect ledger.step == plain_ledger.step and ledger.totals == plain_ledger.totals
  expect file.read(0, 999, edit memory, edit ledger)
    == concat(["01234"[..offset], "abcdefg".repeat(100)])
}
