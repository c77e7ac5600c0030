// Lines that are marked `nowait`.
import server/scenarios
import /src/main { expect_mistake, expect_output }

test "a nowait read fails only where it would have waited" with scenarios {
  script = """
    process a
    a pipe p
    a read p 4 nowait
    a write p "hi"
    a read p 4 nowait
    a close p.write
    a read p 4 nowait
    a close p.read
    a read p 4 nowait
    """
  expected = """
    line 2: a pipe p
      → holds both ends of p
    line 3: a read p 4 nowait
      → fails with EAGAIN: p is empty
    line 4: a write p "hi"
      copied 2 bytes into new page #0
      → wrote 2 bytes, guaranteed whole
    line 5: a read p 4 nowait
      copied 2 bytes out of page #0
      → read 2 bytes: "hi"
    line 6: a close p.write
      → closed
    line 7: a read p 4 nowait
      → sees the end of the data
    line 8: a close p.read
      → closed
    line 9: a read p 4 nowait
      → fails with EBADF: it doesn't hold p.read
    end of script
      bytes: 4 copied, 0 moved, 0 shared; pages: 0 held, 1 at most

    """
  expect_output("--show steps", script, expected)
}

test "a nowait write goes in whole or fails, unless it's larger than a page" with scenarios {
  script = """
    pagesize 4
    process a
    a pipe p 2
    a write p "abcdefghij" nowait
    a write p "k" nowait
    a write p "lmnop" nowait
    a read p 4
    a write p "qrs" nowait
    a write p "tu" nowait
    a write p "v" nowait
    a read p 99
    a close p.read
    a write p "w" nowait
    """
  expected = """
    line 3: a pipe p 2
      → holds both ends of p
    line 4: a write p "abcdefghij" nowait
      copied 4 bytes into new page #0
      copied 4 bytes into new page #1
      → wrote only 8 of 10 bytes: p has no free slot
    line 5: a write p "k" nowait
      → fails with EAGAIN: p has no free slot
    line 6: a write p "lmnop" nowait
      → fails with EAGAIN: p has no free slot
    line 7: a read p 4
      copied 4 bytes out of page #0
      → read 4 bytes: "abcd"
    line 8: a write p "qrs" nowait
      copied 3 bytes into new page #0, because the last page lacks room
      → wrote 3 bytes, guaranteed whole
    line 9: a write p "tu" nowait
      → fails with EAGAIN: p has no free slot
    line 10: a write p "v" nowait
      copied 1 byte onto the end of page #0
      → wrote 1 byte, guaranteed whole
    line 11: a read p 99
      copied 4 bytes out of page #1
      copied 4 bytes out of page #0
      → read 8 bytes: "efghqrsv"
    line 12: a close p.read
      → closed
    line 13: a write p "w" nowait
      → fails with EPIPE: p has no readers
    end of script
      bytes: 24 copied, 0 moved, 0 shared; pages: 0 held, 2 at most

    """
  expect_output("--show steps", script, expected)
}

test "a nowait splice or tee looks at its source first" with scenarios {
  script = """
    pagesize 4
    file f "abcdefgh"
    process a
    a pipe p 2
    a pipe q 1
    a write q "x"
    a splice p q 4 nowait
    a splice f p 99 nowait
    a splice f p 99 nowait
    a tee p q 4 nowait
    a read q 1
    a tee p q 8 nowait
    a splice f@8 p 4 nowait
    """
  expected = """
    line 4: a pipe p 2
      → holds both ends of p
    line 5: a pipe q 1
      → holds both ends of q
    line 6: a write q "x"
      copied 1 byte into new page #2
      → wrote 1 byte, guaranteed whole
    line 7: a splice p q 4 nowait
      → fails with EAGAIN: p is empty
    line 8: a splice f p 99 nowait
      shared 4 bytes of page #0
      shared 4 bytes of page #1
      → spliced 8 bytes
    line 9: a splice f p 99 nowait
      → fails with EAGAIN: p has no free slot
    line 10: a tee p q 4 nowait
      → fails with EAGAIN: q has no free slot
    line 11: a read q 1
      copied 1 byte out of page #2
      → read 1 byte: "x"
    line 12: a tee p q 8 nowait
      shared 4 bytes of page #0
      → duplicated 4 bytes
    line 13: a splice f@8 p 4 nowait
      → sees the end of the data
    end of script
      bytes: 2 copied, 0 moved, 12 shared; pages: 2 held, 3 at most

    """
  expect_output("--show steps", script, expected)
}

test "a nowait line is still held up behind a wait, and nowait can be a name" with scenarios {
  script = """
    pagesize 4
    process a
    a pipe p 1
    a fork nowait
    nowait read p 3
    nowait read p 3 nowait
    nowait read p 3 nowait
    a write p "abcdef" nowait
    """
  expected = """
    start: a page has 4 bytes, which is the guaranteed size

    line 3: a pipe p 1
      → holds both ends of p
      pipe p: 0 of 1 slot; writers: a; readers: a
       ↻  0  empty
      bytes: 0 copied, 0 moved, 0 shared; pages: 0 held, 0 at most

    line 4: a fork nowait
      → nowait starts, and holds the same ends
      pipe p: 0 of 1 slot; writers: a, nowait; readers: a, nowait
       ↻  0  empty
      bytes: 0 copied, 0 moved, 0 shared; pages: 0 held, 0 at most

    line 5: nowait read p 3
      → waits for data in p
      pipe p: 0 of 1 slot; writers: a, nowait; readers: a, nowait
       ↻  0  empty
      bytes: 0 copied, 0 moved, 0 shared; pages: 0 held, 0 at most

    line 8: a write p "abcdef" nowait
      copied 4 bytes into new page #0
      → wrote only 4 of 6 bytes: p has no free slot
      pipe p: 1 of 1 slot; writers: a, nowait; readers: a, nowait
       ↻  0  #0 │abcd│ read next
      bytes: 4 copied, 0 moved, 0 shared; pages: 1 held, 1 at most

    line 5: nowait read p 3  (resumed)
      copied 3 bytes out of page #0
      → read 3 bytes: "abc"
      pipe p: 1 of 1 slot; writers: a, nowait; readers: a, nowait
       ↻  0  #0 │···d│ read next
      bytes: 7 copied, 0 moved, 0 shared; pages: 1 held, 1 at most

    line 6: nowait read p 3 nowait  (held up until now)
      copied 1 byte out of page #0
      → read 1 byte: "d"
      pipe p: 0 of 1 slot; writers: a, nowait; readers: a, nowait
       ↻  0  empty
      bytes: 8 copied, 0 moved, 0 shared; pages: 0 held, 1 at most

    line 7: nowait read p 3 nowait  (held up until now)
      → fails with EAGAIN: p is empty
      pipe p: 0 of 1 slot; writers: a, nowait; readers: a, nowait
       ↻  0  empty
      bytes: 8 copied, 0 moved, 0 shared; pages: 0 held, 1 at most

    end of script
      bytes: 8 copied, 0 moved, 0 shared; pages: 0 held, 1 at most

    """
  expect_output("--show rings", script, expected)
}

test "nowait is a mistake after a close, or if it's given twice" with scenarios {
  (lines, number) =
    each(("a close p.read nowait", 3), ("a read p 4 nowait\na read p 4 nowait nowait", 4))
  expect_mistake("process a\na pipe p\n{lines}\n", number, "expected the end of the line")
}

test "a nowait relay finishes at EAGAIN, and that call counts" with scenarios {
  script = """
    pagesize 4
    file f "abcdefghij"
    file log
    process a
    a pipe p 2
    a relay f p 4 by splice nowait
    a relay p log 5 by copy nowait
    a read log 99 nowait
    """
  expected = """
    line 5: a pipe p 2
      → holds both ends of p
    line 6: a relay f p 4 by splice nowait
      shared 4 bytes of page #0
      → spliced 4 bytes
    line 6: a relay f p 4 by splice nowait  (continued)
      shared 4 bytes of page #1
      → spliced 4 bytes
    line 6: a relay f p 4 by splice nowait  (continued)
      → fails with EAGAIN: p has no free slot
    line 7: a relay p log 5 by copy nowait
      copied 4 bytes out of page #0
      copied 1 byte out of page #1
      → read 5 bytes: "abcde"
    line 7: a relay p log 5 by copy nowait  (continued)
      copied 4 bytes into new page #3
      copied 1 byte into new page #4
      → wrote 5 bytes
    line 7: a relay p log 5 by copy nowait  (continued)
      copied 3 bytes out of page #1
      → read 3 bytes: "fgh"
    line 7: a relay p log 5 by copy nowait  (continued)
      copied 3 bytes into page #4
      → wrote 3 bytes
    line 7: a relay p log 5 by copy nowait  (continued)
      → fails with EAGAIN: p is empty
    line 8: a read log 99 nowait
      copied 4 bytes out of page #3
      copied 4 bytes out of page #4
      → read 8 bytes: "abcdefgh"
    end of script
      line 6: a relayed 8 bytes in 3 calls: 0 copied, 0 moved, 8 shared
      line 7: a relayed 8 bytes in 5 calls: 16 copied, 0 moved, 0 shared
      bytes: 24 copied, 0 moved, 8 shared; pages: 5 held, 5 at most

    """
  expect_output("--show steps", script, expected)
}

test "a nowait copy reads only what will go in" with scenarios {
  script = """
    pagesize 4
    process a
    a pipe p
    a pipe q 1
    a write p "abcdefgh"
    a relay p q 8 by copy nowait
    a read p 99
    """
  expected = """
    line 3: a pipe p
      → holds both ends of p
    line 4: a pipe q 1
      → holds both ends of q
    line 5: a write p "abcdefgh"
      copied 4 bytes into new page #0
      copied 4 bytes into new page #1, because the last page lacks room
      → wrote 8 bytes, too many to be guaranteed whole
    line 6: a relay p q 8 by copy nowait
      copied 4 bytes out of page #0
      → read 4 bytes: "abcd"
    line 6: a relay p q 8 by copy nowait  (continued)
      copied 4 bytes into new page #0
      → wrote 4 bytes, guaranteed whole
    line 6: a relay p q 8 by copy nowait  (continued)
      → fails with EAGAIN: q has no free slot
    line 7: a read p 99
      copied 4 bytes out of page #1
      → read 4 bytes: "efgh"
    end of script
      line 6: a relayed 4 bytes in 3 calls: 8 copied, 0 moved, 0 shared
      bytes: 20 copied, 0 moved, 0 shared; pages: 1 held, 2 at most

    """
  expect_output("--show steps", script, expected)
}

test "a nowait copy leaves in its source what its target pipe has no room for" with scenarios {
  script = """
    pagesize 4
    process a
    a pipe p
    a pipe q 1
    a write p "abcdef"
    a relay p q 9 by copy nowait
    a read q 9
    a relay p q 9 by copy nowait
    """
  expected = """
    line 3: a pipe p
      → holds both ends of p
    line 4: a pipe q 1
      → holds both ends of q
    line 5: a write p "abcdef"
      copied 4 bytes into new page #0
      copied 2 bytes into new page #1, because the last page lacks room
      → wrote 6 bytes, too many to be guaranteed whole
    line 6: a relay p q 9 by copy nowait
      copied 4 bytes out of page #0
      → read 4 bytes: "abcd"
    line 6: a relay p q 9 by copy nowait  (continued)
      copied 4 bytes into new page #0
      → wrote 4 bytes, guaranteed whole
    line 6: a relay p q 9 by copy nowait  (continued)
      → fails with EAGAIN: q has no free slot
    line 7: a read q 9
      copied 4 bytes out of page #0
      → read 4 bytes: "abcd"
    line 8: a relay p q 9 by copy nowait
      copied 2 bytes out of page #1
      → read 2 bytes: "ef"
    line 8: a relay p q 9 by copy nowait  (continued)
      copied 2 bytes into new page #1
      → wrote 2 bytes, guaranteed whole
    line 8: a relay p q 9 by copy nowait  (continued)
      → fails with EAGAIN: p is empty
    end of script
      line 6: a relayed 4 bytes in 3 calls: 8 copied, 0 moved, 0 shared
      line 8: a relayed 2 bytes in 3 calls: 4 copied, 0 moved, 0 shared
      bytes: 22 copied, 0 moved, 0 shared; pages: 1 held, 2 at most

    """
  expect_output("--show steps", script, expected)
}
