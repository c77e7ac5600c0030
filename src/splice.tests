import ./helpers { file_of }
import ./ledger { Totals }

// Makes a pipe of two slots with both ends open, and writes each text to it.
fn pipe_of(texts: [Str], edit memory: Memory) -> Pipe {
  var pipe = Pipe(2), ledger = Ledger()
  pipe.open(0, :read)
  pipe.open(0, :write)
  for text in texts {
    expect pipe.write(text, edit memory, edit ledger) == text.size
  }

  pipe
}

test "a write after a splice from a file leaves the file alone, unlike Linux's Dirty Pipe bug" {
  var memory = Memory(8), ledger = Ledger()
  file = file_of("secret", edit memory)
  var pipe = pipe_of([], edit memory)
  expect file_to_pipe(file, 1, edit pipe, 2, edit memory, edit ledger) == 2
  expect ledger.totals == Totals { shared: 2 } and memory.pages_held() == 1

  _ = pipe.write("XX", edit memory, edit ledger)
  expect file.read(0, 9, edit memory, edit ledger) == "secret".bytes
  expect pipe.read(9, edit memory, edit ledger) == "ecXX".bytes
}

test "a splice from a file stops at a full ring, and at the file's end" {
  var memory = Memory(4), ledger = Ledger()
  file = file_of("0123456789", edit memory)
  var pipe = pipe_of([], edit memory)
  expect file_to_pipe(file, 3, edit pipe, 99, edit memory, edit ledger) == 5
  expect file_to_pipe(file, 8, edit pipe, 99, edit memory, edit ledger) fails :full
  expect file_to_pipe(file, 10, edit pipe, 99, edit memory, edit ledger) fails :end_of_data
}

test "a splice between pipes moves whole fragments, and shares one that it splits" {
  var memory = Memory(4), ledger = Ledger()
  var source = pipe_of(["abcd", "efg"], edit memory), target = pipe_of([], edit memory)
  expect pipe_to_pipe(edit source, edit target, 5, edit memory, edit ledger) == 5
  expect ledger.totals == Totals { moved: 4, shared: 1 } and memory.pages_held() == 2

  // This would land on the source's "f".
  expect target.write("X", edit memory, edit ledger) fails :full
  expect target.read(9, edit memory, edit ledger) == "abcde".bytes
  expect source.read(9, edit memory, edit ledger) == "fg".bytes
}

test "after a tee, each pipe's writes are its own" {
  var memory = Memory(8), ledger = Ledger()
  var source = pipe_of(["abc"], edit memory), target = pipe_of([], edit memory)
  expect tee(source, edit target, 9, edit memory, edit ledger) == 3
  expect ledger.totals == Totals { shared: 3 }

  _ = source.write("1", edit memory, edit ledger)
  _ = target.write("2", edit memory, edit ledger)
  expect source.read(9, edit memory, edit ledger) == "abc1".bytes
  expect target.read(9, edit memory, edit ledger) == "abc2".bytes
  expect tee(source, edit target, 9, edit memory, edit ledger) fails :empty
}

test "a splice to a file moves a full page and copies the rest" {
  var memory = Memory(4), ledger = Ledger()
  var source = pipe_of(["abcd", "ef"], edit memory), file = file_of("", edit memory)
  expect pipe_to_file(edit source, edit file, 0, 99, edit memory, edit ledger) == 6
  expect ledger.totals == Totals { copied: 2, moved: 4 } and memory.pages_held() == 2
  expect file.read(0, 9, edit memory, edit ledger) == "abcdef".bytes
}
