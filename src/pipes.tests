import ./ledger { Totals }

// Process 0 reads it and process 1 writes to it.
fn open_pipe(capacity: SlotCount) -> Pipe {
  var pipe = Pipe(capacity)
  pipe.open(0, :read)
  pipe.open(1, :write)
  pipe
}

test "small writes join the last page while they fit in it whole" {
  var memory = Memory(8), ledger = Ledger(), pipe = open_pipe(2)
  for data in ["abc", "defg", "hi"] {
    expect pipe.write(data, edit memory, edit ledger) == data.size
  }

  expect ledger.step.listed.map(transfer => transfer.action) == [:fill, :join, :fill_after_crowded]
  expect pipe.read(99, edit memory, edit ledger) == "abcdefghi".bytes
  expect ledger.totals == Totals { copied: 18 } and memory.pages_held() == 0
}

test "a full ring refuses a small write rather than take part of it" {
  var memory = Memory(8), ledger = Ledger(), pipe = open_pipe(1)
  expect pipe.write("abcde", edit memory, edit ledger) == 5
  expect pipe.write("WXYZ", edit memory, edit ledger) fails :full
  expect pipe.write("fgh", edit memory, edit ledger) == 3
  expect pipe.read(99, edit memory, edit ledger) == "abcdefgh".bytes
}

test "a large write goes in a page at a time" {
  var memory = Memory(4), ledger = Ledger(), pipe = open_pipe(2)
  expect pipe.write("abcdef", edit memory, edit ledger) == 4
}

test "a write doesn't join a page while something else refers to it" {
  var memory = Memory(8), ledger = Ledger(), pipe = open_pipe(2)
  _ = pipe.write("abc", edit memory, edit ledger)
  front = pipe.take_front(1, edit memory) else panic("the pipe has data")
  expect pipe.placement(1, memory) == :fill_after_shared

  memory.release(front)
  expect pipe.placement(1, memory) == :join
}

test "the end comes after the last writer closes and the data runs out" {
  var memory = Memory(8), ledger = Ledger(), pipe = open_pipe(2)
  pipe.open(2, :write)
  pipe.close(1, :write, edit memory)
  expect pipe.read(1, edit memory, edit ledger) fails :empty

  _ = pipe.write("abc", edit memory, edit ledger)
  pipe.close(2, :write, edit memory)
  expect pipe.read(2, edit memory, edit ledger) == "ab".bytes
  expect pipe.read(2, edit memory, edit ledger) == "c".bytes
  expect pipe.read(2, edit memory, edit ledger) fails :end_of_data
}

test "a pipe with no readers refuses writes, and its last close frees its pages" {
  var memory = Memory(8), ledger = Ledger(), pipe = open_pipe(2)
  _ = pipe.write("abc", edit memory, edit ledger)
  pipe.close(0, :read, edit memory)
  expect pipe.write("d", edit memory, edit ledger) fails :no_readers
  expect memory.pages_held() == 1

  pipe.close(1, :write, edit memory)
  expect memory.pages_held() == 0
}
