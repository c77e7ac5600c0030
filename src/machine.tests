import ./helpers { call_in, parse }

// Attempts each line once, and then any further call of ann's, with pages of 4 bytes and a disk of
// 4 pages. Returns how the last one went.
fn last_attempt(lines: Str, then: Call? = none) -> (Size, Stop?) {
  script = parse("pagesize 4\nfile f \"012345\"\nprocess ann\nann pipe p 2\nann pipe q 1\n{lines}")
  var machine = Machine(Script { ..script, max_disk_pages: 4 }), outcome: (Size, Stop?) = (0, none)
  var calls = script.lines.map(line => (line.process, call_in(line)))
  if then is some(call) { calls.push((0, call)) }
  for (process, call) in calls {
    var progress = Progress {}, stop: Stop? = none
    machine.attempt(process, call, edit progress) catch e { stop = e }
    outcome = (progress.done, stop)
  }

  outcome
}

test "a large write takes what fits, and then has to wait" {
  expect last_attempt(`ann write p "x"*8`) == (8, none)
  expect last_attempt(`ann write p "x"*9`) == (8, :waits(0, :write))
  expect last_attempt(`ann write p ""`) == (0, none)
}

test "a child inherits its parent's ends, and an exit closes them" {
  forked = "ann fork bob\nann exit\n"
  expect last_attempt(forked + "bob read p 1") == (0, :waits(0, :read))
  expect last_attempt(forked + "bob close p.write\nbob read p 1") == (0, :end_of_data)
  expect last_attempt(forked + "bob close p.read\nbob write p \"x\"") == (0, :no_readers(0))
}

test "a process can only use an end that it holds" {
  expect last_attempt("process bob\nbob read p 1") == (0, :not_held(0, :read))
  expect last_attempt("ann close q.write\nann tee p q 1") == (0, :not_held(1, :write))
  expect last_attempt("ann close p.read\nann close p.read") == (0, :not_held(0, :read))
}

test "a splice waits for its source first, and then for its target" {
  filled = "ann splice f q 9\n"
  expect last_attempt(filled) == (4, none)
  expect last_attempt(filled + "ann splice p q 9") == (0, :waits(0, :read))
  expect last_attempt(filled + "ann tee q p 9\nann splice p q 9") == (0, :waits(1, :write))
}

test "a file is read from an offset, and written at its end unless told otherwise" {
  expect last_attempt("ann read f@2 9") == (4, none)
  expect last_attempt("ann read f@6 9") == (0, :end_of_data)
  expect last_attempt("ann write f \"x\"\nann read f 9") == (7, none)
  expect last_attempt("ann write f@7 \"x\"") == (0, :past_end(0, 6))
  expect last_attempt("ann splice f q 9\nann splice q f 9\nann read f 99") == (10, none)
}

test "a file counts its partly filled and shared pages, and a pipe's don't count" {
  expect last_attempt(`ann write f "x"*10`) == (10, none)
  expect last_attempt(`ann write f "x"*11`) == (0, :disk_full)
  expect last_attempt("ann write p \"x\"*8\nann write f \"x\"*10") == (10, none)

  shared = "file g\nann splice f q 4\nann splice q g 4\n"
  expect last_attempt(shared + `ann write f "x"*6`) == (6, none)
  expect last_attempt(shared + `ann write f "x"*7`) == (0, :disk_full)
}

test "on a full disk, ENOSPC is looked at last, and bytes in a file's own pages need no room" {
  full = "file g \"x\"*8\nfile empty\n"
  expect last_attempt(full + "ann close p.read\nann splice p g 1") == (0, :not_held(0, :read))
  expect last_attempt(full + each("ann splice p g@9 1", `ann write g@9 "x"`))
    == (0, :past_end(1, 8))
  expect last_attempt(full + "ann splice p g 1") == (0, :waits(0, :read))
  expect last_attempt(full + "ann close p.write\nann splice p g 1") == (0, :end_of_data)
  expect last_attempt(full + `ann write empty ""`) == (0, none)

  lent = full + "ann splice f p 9\n"
  expect last_attempt(lent + "ann splice p empty 9") == (0, :disk_full)
  expect last_attempt(lent + "ann splice p f 9") == (2, none)
  expect last_attempt(lent + `ann write f@0 "x"*8`) == (8, none)
}

test "a read for a file takes only what would fit there" {
  filled = "file g \"x\"*8\nann write p \"x\"*8"
  expect last_attempt(filled, :read(:pipe(0), 9, :file(0, none))) == (2, none)
  expect last_attempt(filled, :read(:pipe(0), 1, :file(0, none))) == (1, none)
  expect last_attempt(filled, :read(:pipe(0), 9, :file(0, 3))) == (5, none)
  expect last_attempt(filled, :read(:file(1, 1), 9, :file(0, 0))) == (7, none)
}

test "a read for a full file only fails if there's data" {
  full = "file g \"x\"*8\n"
  from_pipe = Call.read(:pipe(0), 9, :file(1, none))
  expect last_attempt(full, from_pipe) == (0, :waits(0, :read))
  expect last_attempt(full + "ann close p.write", from_pipe) == (0, :end_of_data)
  expect last_attempt(full + `ann write p "x"`, from_pipe) == (0, :disk_full)
  expect last_attempt(full, :read(:file(0, 5), 9, :file(1, none))) == (0, :disk_full)
  expect last_attempt(full, :read(:file(0, 6), 9, :file(1, none))) == (0, :end_of_data)
}

test "a read for a pipe takes only what its free slots would hold" {
  expect last_attempt("", :read(:file(0, 0), 9, :pipe(0))) == (6, none)
  expect last_attempt("", :read(:file(0, 0), 9, :pipe(1))) == (4, none)
  expect last_attempt("", :read(:file(0, 0), 3, :pipe(1))) == (3, none)
  expect last_attempt(`ann write p "x"`, :read(:file(0, 0), 9, :pipe(0))) == (4, none)
}

test "a read for a full pipe takes what would join its last page whole, or else nothing" {
  full = "ann write q \"xx\"\n"
  expect last_attempt(full, :read(:file(0, 0), 2, :pipe(1))) == (2, none)
  expect last_attempt(full, :read(:file(0, 4), 9, :pipe(1))) == (2, none)
  expect last_attempt(full, :read(:file(0, 3), 9, :pipe(1))) == (0, :would_wait(1, :write))
  expect last_attempt(full + `ann write p "ab"`, :read(:pipe(0), 9, :pipe(1))) == (2, none)
  expect last_attempt(full + `ann write p "abc"`, :read(:pipe(0), 9, :pipe(1)))
    == (0, :would_wait(1, :write))
}

test "a read for a full pipe may join a page that only the fragments it uses up share" {
  cut = "ann write p \"abc\"\nann splice p q 1"
  expect last_attempt(cut, :read(:pipe(0), 2, :pipe(1))) == (2, none)
  expect last_attempt(cut, :read(:pipe(0), 1, :pipe(1))) == (0, :would_wait(1, :write))
  expect last_attempt(cut, :read(:file(0, 0), 1, :pipe(1))) == (0, :would_wait(1, :write))

  twice = "ann write q \"a\"\nann tee q p 1\nann tee q p 1"
  expect last_attempt(twice, :read(:pipe(0), 2, :pipe(1))) == (2, none)
  expect last_attempt(twice, :read(:pipe(0), 1, :pipe(1))) == (0, :would_wait(1, :write))
  expect last_attempt("ann splice f p 1\nann tee p q 1", :read(:pipe(0), 1, :pipe(1)))
    == (0, :would_wait(1, :write))
}

test "a read for a full pipe looks at its source first, and doesn't notice a lack of readers" {
  full = "ann write q \"xxxx\"\n"
  expect last_attempt(full, :read(:pipe(0), 9, :pipe(1))) == (0, :waits(0, :read))
  expect last_attempt(full + "ann close p.write", :read(:pipe(0), 9, :pipe(1))) == (0, :end_of_data)
  expect last_attempt(full, :read(:file(0, 6), 9, :pipe(1))) == (0, :end_of_data)
  expect last_attempt(full + "ann close q.read", :read(:file(0, 0), 9, :pipe(1))) == (6, none)
}
