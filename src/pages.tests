test "a page is held until its last fragment is released, and is then reused" {
  var memory = Memory(8)
  whole = memory.allocate("abcdef")
  part = memory.share(whole, 2, 3)
  expect memory.is_shared(part) and memory.pages_held() == 1

  memory.release(whole)
  expect memory.bytes(part) == "cde".bytes and not memory.is_shared(part)

  memory.release(part)
  expect memory.pages_held() == 0

  next = memory.allocate("x")
  expect memory.bytes(next) == "x".bytes and memory.peak_pages_held() == 1
}

test "a write overwrites a fragment and extends it" {
  var memory = Memory(8)
  var fragment = memory.allocate("abcd")
  fragment.skip(1)
  memory.write(edit fragment, 0, "B")
  expect memory.bytes(fragment) == "Bcd".bytes

  memory.write(edit fragment, 2, "DEFGH")
  expect memory.bytes(fragment) == "BcDEFGH".bytes
}

test "a step lists the pages that it leaves with one holder" {
  var memory = Memory(8)
  whole = memory.allocate("abc")
  first = memory.share(whole, 0, 1)
  second = memory.share(whole, 1, 1)
  memory.release(first)
  expect memory.unshared.is_empty()

  memory.release(whole)
  expect memory.unshared == [second.page]

  memory.begin_step()
  memory.release(second)
  expect memory.unshared.is_empty()
}
