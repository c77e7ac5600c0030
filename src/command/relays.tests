// Relays: their steps, their refusals and their lines in the ending.
import server/scenarios
import /src/helpers { parse }
import /src/main { expect_mistake, expect_output, expect_plain_output }
import /src/runs { compare_with_model }

const two_copies_output: [u8] = embed "../../test/two-copies.out"

test "each of a relay's calls is a step" with scenarios {
  script = """
    pagesize 4
    file f "abcdefghij"
    file g
    process a
    a pipe p 1
    a fork b
    b close p.write
    a relay f p 4 by copy
    a exit
    b relay p g 8 by splice
    b read g 99
    """
  expected = """
    line 5: a pipe p 1
      → holds both ends of p
    line 6: a fork b
      → b starts, and holds the same ends
    line 7: b close p.write
      → closed
    line 8: a relay f p 4 by copy
      copied 4 bytes out of page #0
      → read 4 bytes: "abcd"
    line 8: a relay f p 4 by copy  (continued)
      copied 4 bytes into new page #3
      → wrote 4 bytes, guaranteed whole
    line 8: a relay f p 4 by copy  (continued)
      copied 4 bytes out of page #1
      → read 4 bytes: "efgh"
    line 8: a relay f p 4 by copy  (continued)
      → waits for a free slot in p
    line 10: b relay p g 8 by splice
      moved page #3, with 4 bytes
      → spliced 4 bytes
    line 10: b relay p g 8 by splice  (continued)
      → waits for data in p
    line 8: a relay f p 4 by copy  (resumed)
      copied 4 bytes into new page #4
      → wrote 4 bytes, guaranteed whole
    line 8: a relay f p 4 by copy  (continued)
      copied 2 bytes out of page #2
      → read 2 bytes: "ij"
    line 8: a relay f p 4 by copy  (continued)
      → waits for a free slot in p
    line 10: b relay p g 8 by splice  (resumed)
      moved page #4, with 4 bytes
      → spliced 4 bytes
    line 10: b relay p g 8 by splice  (continued)
      → waits for data in p
    line 8: a relay f p 4 by copy  (resumed)
      copied 2 bytes into new page #5
      → wrote 2 bytes, guaranteed whole
    line 8: a relay f p 4 by copy  (continued)
      → sees the end of the data
    line 9: a exit  (held up until now)
      → exited, which closes its ends
    line 10: b relay p g 8 by splice  (resumed)
      copied 2 bytes into new page #6
      → spliced 2 bytes
    line 10: b relay p g 8 by splice  (continued)
      → sees the end of the data
    line 11: b read g 99
      copied 4 bytes out of page #3
      copied 4 bytes out of page #4
      copied 2 bytes out of page #6
      → read 10 bytes: "abcdefghij"
    end of script
      line 8: a relayed 10 bytes in 7 calls: 20 copied, 0 moved, 0 shared
      line 10: b relayed 10 bytes in 4 calls: 2 copied, 8 moved, 0 shared
      bytes: 32 copied, 8 moved, 0 shared; pages: 6 held, 7 at most

    """
  expect_output("--show steps", script, expected)
}

test "a relay between files goes on from both offsets, and draws each call's file" with scenarios {
  script = """
    pagesize 4
    file f "abcdef"
    file g "01234"
    process a
    a relay f@2 g@1 3 by copy
    """
  expected = """
    start: a page has 4 bytes, which is the guaranteed size
      file f: 6 bytes
             #0 │abcd│
             #1 │ef··│
      file g: 5 bytes
             #2 │0123│
             #3 │4···│

    line 5: a relay f@2 g@1 3 by copy
      copied 2 bytes out of page #0
      copied 1 byte out of page #1
      → read 3 bytes: "cde"
      file f: 6 bytes
             #0 │abcd│
             #1 │ef··│
      bytes: 3 copied, 0 moved, 0 shared; pages: 4 held, 4 at most

    line 5: a relay f@2 g@1 3 by copy  (continued)
      copied 3 bytes into page #2
      → wrote 3 bytes
      file g: 5 bytes
             #2 │0cde│
             #3 │4···│
      bytes: 6 copied, 0 moved, 0 shared; pages: 4 held, 4 at most

    line 5: a relay f@2 g@1 3 by copy  (continued)
      copied 1 byte out of page #1
      → read 1 byte: "f"
      file f: 6 bytes
             #0 │abcd│
             #1 │ef··│
      bytes: 7 copied, 0 moved, 0 shared; pages: 4 held, 4 at most

    line 5: a relay f@2 g@1 3 by copy  (continued)
      copied 1 byte into page #3
      → wrote 1 byte
      file g: 5 bytes
             #2 │0cde│
             #3 │f···│
      bytes: 8 copied, 0 moved, 0 shared; pages: 4 held, 4 at most

    line 5: a relay f@2 g@1 3 by copy  (continued)
      → sees the end of the data
      file f: 6 bytes
             #0 │abcd│
             #1 │ef··│
      bytes: 8 copied, 0 moved, 0 shared; pages: 4 held, 4 at most

    end of script
      line 5: a relayed 4 bytes in 5 calls: 8 copied, 0 moved, 0 shared
      bytes: 8 copied, 0 moved, 0 shared; pages: 4 held, 4 at most

    """
  expect_output("--show rings", script, expected)
}

test "a relay's large write can be interleaved, and one that's stuck has bytes in hand"
    with scenarios {
  script = """
    pagesize 4
    file f "a"*12
    file g "b"*12
    process r
    r pipe p 1
    r fork a
    r fork b
    a relay f p 12 by copy
    b relay g p 4 by copy
    r read p 4
    r read p 4
    r read p 4
    """
  expected = """
    line 5: r pipe p 1
      → holds both ends of p
    line 6: r fork a
      → a starts, and holds the same ends
    line 7: r fork b
      → b starts, and holds the same ends
    line 8: a relay f p 12 by copy
      copied 4 bytes out of page #0
      copied 4 bytes out of page #1
      copied 4 bytes out of page #2
      → read 12 bytes: "aaaaaaaaaaaa"
    line 8: a relay f p 12 by copy  (continued)
      copied 4 bytes into new page #6
      → has written 4 of 12 bytes, and waits for a free slot in p
    line 9: b relay g p 4 by copy
      copied 4 bytes out of page #3
      → read 4 bytes: "bbbb"
    line 9: b relay g p 4 by copy  (continued)
      → waits for a free slot in p
    line 10: r read p 4
      copied 4 bytes out of page #6
      → read 4 bytes: "aaaa"
    line 8: a relay f p 12 by copy  (resumed)
      copied 4 bytes into new page #6
      → has written 8 of 12 bytes, and waits for a free slot in p
    line 11: r read p 4
      copied 4 bytes out of page #6
      → read 4 bytes: "aaaa"
    line 9: b relay g p 4 by copy  (resumed)
      copied 4 bytes into new page #6
      → wrote 4 bytes, guaranteed whole
    line 9: b relay g p 4 by copy  (continued)
      copied 4 bytes out of page #4
      → read 4 bytes: "bbbb"
    line 9: b relay g p 4 by copy  (continued)
      → waits for a free slot in p
    line 12: r read p 4
      copied 4 bytes out of page #6
      → read 4 bytes: "bbbb"
    line 8: a relay f p 12 by copy  (resumed)
      copied 4 bytes into new page #6
      → wrote the last 4 of 12 bytes
    line 8: a relay f p 12 by copy  (continued)
      → sees the end of the data
    end of script
      b is stuck at line 9, waiting for a free slot in p (readers: r, a, b)
      line 8: a relayed 12 bytes in 3 calls: 24 copied, 0 moved, 0 shared
      line 9: b relayed 4 bytes in 4 calls: 12 copied, 0 moved, 0 shared; 4 in hand
      bytes: 48 copied, 0 moved, 0 shared; pages: 7 held, 7 at most

    """
  expect_output("--show steps", script, expected)
}

test "two copies into one pipe mix their writes, and each stays whole" with scenarios {
  script = """
    pagesize 4
    file f "ABC"*18
    file g "x"*16
    file out
    process r
    r pipe p 1
    r fork a
    r fork b
    r close p.write
    a relay f p 3 by copy
    a exit
    b relay g p 1 by copy
    b exit
    r relay p out 4 by splice
    r read out 99
    """
  expect_output("--show steps", script, two_copies_output.utf8_lossy())
}

test "a relay's write is counted whole, even when few of its bytes are left" with scenarios {
  script = "pagesize 2\nfile f \"x\"*19\nprocess a\na pipe p 1\na fork b\nb close p.read\n"
    + "b relay f p 99 by copy\n"
    + "a read p 2\n".repeat(8)
  (last, words) = each(
    ("a read p 2", "wrote the last 1 of 19 bytes"),
    ("a exit", "has written 18 of 19 bytes, and fails with EPIPE"),
  )
  expect compare_with_model(parse(script + last)).steps.contains(words)
  expect_plain_output(script + last)
}

test "a relay that has written most of its bytes loses only the rest" with scenarios {
  script = """
    pagesize 2
    file f "abcdefghijklmnopqrs"
    process a
    a pipe p 1
    a fork b
    b close p.read
    b relay f p 99 by copy
    a read p 2
    a read p 2
    a read p 2
    a read p 2
    a read p 2
    a read p 2
    a read p 2
    a read p 2
    a exit
    """
  expected = """
    line 4: a pipe p 1
      → holds both ends of p
    line 5: a fork b
      → b starts, and holds the same ends
    line 6: b close p.read
      → closed
    line 7: b relay f p 99 by copy
      copied 2 bytes out of page #0
      copied 2 bytes out of page #1
      copied 2 bytes out of page #2
      copied 2 bytes out of page #3
      copied 2 bytes out of page #4
      copied 2 bytes out of page #5
      copied 2 bytes out of page #6
      copied 2 bytes out of page #7
      copied 2 bytes out of page #8
      copied 1 byte out of page #9
      → read 19 bytes: "abcdefghijklmnopqrs"
    line 7: b relay f p 99 by copy  (continued)
      copied 2 bytes into new page #10
      → has written 2 of 19 bytes, and waits for a free slot in p
    line 8: a read p 2
      copied 2 bytes out of page #10
      → read 2 bytes: "ab"
    line 7: b relay f p 99 by copy  (resumed)
      copied 2 bytes into new page #10
      → has written 4 of 19 bytes, and waits for a free slot in p
    line 9: a read p 2
      copied 2 bytes out of page #10
      → read 2 bytes: "cd"
    line 7: b relay f p 99 by copy  (resumed)
      copied 2 bytes into new page #10
      → has written 6 of 19 bytes, and waits for a free slot in p
    line 10: a read p 2
      copied 2 bytes out of page #10
      → read 2 bytes: "ef"
    line 7: b relay f p 99 by copy  (resumed)
      copied 2 bytes into new page #10
      → has written 8 of 19 bytes, and waits for a free slot in p
    line 11: a read p 2
      copied 2 bytes out of page #10
      → read 2 bytes: "gh"
    line 7: b relay f p 99 by copy  (resumed)
      copied 2 bytes into new page #10
      → has written 10 of 19 bytes, and waits for a free slot in p
    line 12: a read p 2
      copied 2 bytes out of page #10
      → read 2 bytes: "ij"
    line 7: b relay f p 99 by copy  (resumed)
      copied 2 bytes into new page #10
      → has written 12 of 19 bytes, and waits for a free slot in p
    line 13: a read p 2
      copied 2 bytes out of page #10
      → read 2 bytes: "kl"
    line 7: b relay f p 99 by copy  (resumed)
      copied 2 bytes into new page #10
      → has written 14 of 19 bytes, and waits for a free slot in p
    line 14: a read p 2
      copied 2 bytes out of page #10
      → read 2 bytes: "mn"
    line 7: b relay f p 99 by copy  (resumed)
      copied 2 bytes into new page #10
      → has written 16 of 19 bytes, and waits for a free slot in p
    line 15: a read p 2
      copied 2 bytes out of page #10
      → read 2 bytes: "op"
    line 7: b relay f p 99 by copy  (resumed)
      copied 2 bytes into new page #10
      → has written 18 of 19 bytes, and waits for a free slot in p
    line 16: a exit
      → exited, which closes its ends
    line 7: b relay f p 99 by copy  (resumed)
      → has written 18 of 19 bytes, and fails with EPIPE: p has no readers
    end of script
      line 7: b relayed 18 bytes in 2 calls: 37 copied, 0 moved, 0 shared; 1 lost
      bytes: 53 copied, 0 moved, 0 shared; pages: 11 held, 11 at most

    """
  expect_output("--show steps", script, expected)
}

test "EPIPE loses a copy's bytes in hand, and none of a splice's" with scenarios {
  script = """
    pagesize 4
    process a
    a pipe p
    a pipe q 1
    a write p "abcdefghijklmn"
    a fork b
    b close q.read
    b relay p q 6 by copy
    b relay p q 6 by splice
    a close q.read
    a read p 99
    """
  expected = """
    line 3: a pipe p
      → holds both ends of p
    line 4: a pipe q 1
      → holds both ends of q
    line 5: a write p "abcdefghijklmn"
      copied 4 bytes into new page #0
      copied 4 bytes into new page #1
      copied 4 bytes into new page #2
      copied 2 bytes into new page #3, because the last page lacks room
      → wrote 14 bytes, too many to be guaranteed whole
    line 6: a fork b
      → b starts, and holds the same ends
    line 7: b close q.read
      → closed
    line 8: b relay p q 6 by copy
      copied 4 bytes out of page #0
      copied 2 bytes out of page #1
      → read 6 bytes: "abcdef"
    line 8: b relay p q 6 by copy  (continued)
      copied 4 bytes into new page #0
      → has written 4 of 6 bytes, and waits for a free slot in q
    line 10: a close q.read
      → closed
    line 8: b relay p q 6 by copy  (resumed)
      → has written 4 of 6 bytes, and fails with EPIPE: q has no readers
    line 9: b relay p q 6 by splice  (held up until now)
      → fails with EPIPE: q has no readers
    line 11: a read p 99
      copied 2 bytes out of page #1
      copied 4 bytes out of page #2
      copied 2 bytes out of page #3
      → read 8 bytes: "ghijklmn"
    end of script
      line 8: b relayed 4 bytes in 2 calls: 10 copied, 0 moved, 0 shared; 2 lost
      line 9: b relayed 0 bytes in 1 call: 0 copied, 0 moved, 0 shared
      bytes: 32 copied, 0 moved, 0 shared; pages: 1 held, 4 at most

    """
  expect_output("--show steps", script, expected)
}

test "a relay that's refused takes one step, and has no line in the ending" with scenarios {
  script = """
    file f "abc"
    process a
    process x
    a pipe p
    a pipe q
    a fork b
    a fork c
    b relay p q 9 by splice
    c relay q f 9 by copy
    x relay p f@4 9 by copy
    a relay q f@4 9 by copy
    a relay f p 9 by splice
    a write p "de"
    a read f 9
    """
  expected = """
    line 4: a pipe p
      → holds both ends of p
    line 5: a pipe q
      → holds both ends of q
    line 6: a fork b
      → b starts, and holds the same ends
    line 7: a fork c
      → c starts, and holds the same ends
    line 8: b relay p q 9 by splice
      → waits for data in p
    line 9: c relay q f 9 by copy
      → waits for data in q
    line 10: x relay p f@4 9 by copy
      → fails with EBADF: it doesn't hold p.read
    line 11: a relay q f@4 9 by copy
      → fails with EINVAL: f has only 3 bytes
    line 12: a relay f p 9 by splice
      → fails with ELOOP: relays already lead from p to f
    line 13: a write p "de"
      copied 2 bytes into new page #1
      → wrote 2 bytes, guaranteed whole
    line 8: b relay p q 9 by splice  (resumed)
      moved page #1, with 2 bytes
      → spliced 2 bytes
    line 8: b relay p q 9 by splice  (continued)
      → waits for data in p
    line 9: c relay q f 9 by copy  (resumed)
      copied 2 bytes out of page #1
      → read 2 bytes: "de"
    line 9: c relay q f 9 by copy  (continued)
      copied 2 bytes into page #0
      → wrote 2 bytes
    line 9: c relay q f 9 by copy  (continued)
      → waits for data in q
    line 14: a read f 9
      copied 5 bytes out of page #0
      → read 5 bytes: "abcde"
    end of script
      b is stuck at line 8, waiting for data in p (writers: a, b, c)
      c is stuck at line 9, waiting for data in q (writers: a, b, c)
      line 8: b relayed 2 bytes in 2 calls: 0 copied, 2 moved, 0 shared
      line 9: c relayed 2 bytes in 3 calls: 4 copied, 0 moved, 0 shared
      bytes: 11 copied, 2 moved, 0 shared; pages: 1 held, 2 at most

    """
  expect_output("--show steps", script, expected)
}

test "a file can't be relayed to itself, even at another offset" with scenarios {
  script = "file f \"abc\"\nprocess a\na relay f f@3 8 by copy\n"
  expect_mistake(script, 3, "a file can't be relayed to itself")
}

test "the ending compares relays by copy with relays by splice" with scenarios {
  script = """
    file book "0123456789"*100
    file one
    file two
    process a
    a pipe p
    a fork b
    b close p.write
    b relay p one 16 by copy
    a relay book p 16 by copy
    a exit
    process c
    c pipe q
    c fork d
    d close q.write
    d relay q two 64 by splice
    c relay book q 64 by splice
    c exit
    """
  expected = """
    end of script
      line 8: b relayed 1,000 bytes in 127 calls: 2,000 copied, 0 moved, 0 shared
      line 9: a relayed 1,000 bytes in 127 calls: 2,000 copied, 0 moved, 0 shared
      line 15: d relayed 1,000 bytes in 17 calls: 8 copied, 992 moved, 0 shared
      line 16: c relayed 1,000 bytes in 17 calls: 0 copied, 0 moved, 1,000 shared
      bytes: 4,008 copied, 992 moved, 1,000 shared; pages: 127 held, 127 at most

    """
  expect_output("--show totals", script, expected)
}
