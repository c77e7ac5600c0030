// Who wakes, and in which order.
import server/scenarios
import /src/main { expect_output }

test "a waiting writer joins the page that the one before it began" with scenarios {
  script = """
    pagesize 8
    process sh
    sh pipe p 1
    sh fork a
    sh fork b
    sh write p "12345678"
    a write p "a"
    b write p "b"
    sh read p 8
    """
  expected = """
    start: a page has 8 bytes, which is the guaranteed size

    line 3: sh pipe p 1
      → holds both ends of p
      pipe p: 0 of 1 slot; writers: sh; readers: sh
       ↻  0  empty
      bytes: 0 copied, 0 moved, 0 shared; pages: 0 held, 0 at most

    line 4: sh fork a
      → a starts, and holds the same ends
      pipe p: 0 of 1 slot; writers: sh, a; readers: sh, a
       ↻  0  empty
      bytes: 0 copied, 0 moved, 0 shared; pages: 0 held, 0 at most

    line 5: sh fork b
      → b starts, and holds the same ends
      pipe p: 0 of 1 slot; writers: sh, a, b; readers: sh, a, b
       ↻  0  empty
      bytes: 0 copied, 0 moved, 0 shared; pages: 0 held, 0 at most

    line 6: sh write p "12345678"
      copied 8 bytes into new page #0
      → wrote 8 bytes, guaranteed whole
      pipe p: 1 of 1 slot; writers: sh, a, b; readers: sh, a, b
       ↻  0  #0 │12345678│ read next
      bytes: 8 copied, 0 moved, 0 shared; pages: 1 held, 1 at most

    line 7: a write p "a"
      → waits for a free slot in p
      pipe p: 1 of 1 slot; writers: sh, a, b; readers: sh, a, b
       ↻  0  #0 │12345678│ read next
      bytes: 8 copied, 0 moved, 0 shared; pages: 1 held, 1 at most

    line 8: b write p "b"
      → waits for a free slot in p
      pipe p: 1 of 1 slot; writers: sh, a, b; readers: sh, a, b
       ↻  0  #0 │12345678│ read next
      bytes: 8 copied, 0 moved, 0 shared; pages: 1 held, 1 at most

    line 9: sh read p 8
      copied 8 bytes out of page #0
      → read 8 bytes: "12345678"
      pipe p: 0 of 1 slot; writers: sh, a, b; readers: sh, a, b
       ↻  0  empty
      bytes: 16 copied, 0 moved, 0 shared; pages: 0 held, 1 at most

    line 7: a write p "a"  (resumed)
      copied 1 byte into new page #0
      → wrote 1 byte, guaranteed whole
      pipe p: 1 of 1 slot; writers: sh, a, b; readers: sh, a, b
       ↻  0  #0 │a·······│ read next, room for 7 more bytes
      bytes: 17 copied, 0 moved, 0 shared; pages: 1 held, 1 at most

    line 8: b write p "b"  (resumed)
      copied 1 byte onto the end of page #0
      → wrote 1 byte, guaranteed whole
      pipe p: 1 of 1 slot; writers: sh, a, b; readers: sh, a, b
       ↻  0  #0 │ab······│ read next, room for 6 more bytes
      bytes: 18 copied, 0 moved, 0 shared; pages: 1 held, 1 at most

    end of script
      bytes: 18 copied, 0 moved, 0 shared; pages: 1 held, 1 at most

    """
  expect_output("", script, expected)
}

test "a large write that waits again goes to the back, and its last byte joins a page"
    with scenarios {
  script = """
    pagesize 4
    process r
    r pipe p 1
    r fork a
    r fork b
    a write p "A"*9
    b write p "bbb"
    r read p 4
    r read p 4
    r read p 4
    r read p 4
    r read p 4
    r fork c
    c exit
    """
  expected = """
    line 3: r pipe p 1
      → holds both ends of p
    line 4: r fork a
      → a starts, and holds the same ends
    line 5: r fork b
      → b starts, and holds the same ends
    line 6: a write p "A"*9
      copied 4 bytes into new page #0
      → has written 4 of 9 bytes, and waits for a free slot in p
    line 7: b write p "bbb"
      → waits for a free slot in p
    line 8: r read p 4
      copied 4 bytes out of page #0
      → read 4 bytes: "AAAA"
    line 6: a write p "A"*9  (resumed)
      copied 4 bytes into new page #0
      → has written 8 of 9 bytes, and waits for a free slot in p
    line 9: r read p 4
      copied 4 bytes out of page #0
      → read 4 bytes: "AAAA"
    line 7: b write p "bbb"  (resumed)
      copied 3 bytes into new page #0
      → wrote 3 bytes, guaranteed whole
    line 6: a write p "A"*9  (resumed)
      copied 1 byte onto the end of page #0
      → wrote the last 1 of 9 bytes
    line 10: r read p 4
      copied 4 bytes out of page #0
      → read 4 bytes: "bbbA"
    line 11: r read p 4
      → waits for data in p
    end of script
      r is stuck at line 11, waiting for data in p (writers: r, a, b)
      3 lines never ran
      bytes: 24 copied, 0 moved, 0 shared; pages: 0 held, 1 at most

    """
  expect_output("--show steps", script, expected)
}

test "waiting writers join pages that are no longer shared, longest wait first, at any pipe"
    with scenarios {
  script = """
    pagesize 8
    process sh
    sh pipe p 1
    sh pipe q 1
    sh pipe t 2
    sh fork a
    sh fork b
    sh fork c
    sh fork d
    sh write p "pp"
    sh write q "qq"
    sh tee p t 2
    sh tee q t 2
    a write p "AAAAAAA"
    b write q "b"
    c write p "cccc"
    d write p "ddd"
    b write q "B"
    sh read t 4
    sh read p 8
    sh read p 8
    """
  expected = """
    line 3: sh pipe p 1
      → holds both ends of p
    line 4: sh pipe q 1
      → holds both ends of q
    line 5: sh pipe t 2
      → holds both ends of t
    line 6: sh fork a
      → a starts, and holds the same ends
    line 7: sh fork b
      → b starts, and holds the same ends
    line 8: sh fork c
      → c starts, and holds the same ends
    line 9: sh fork d
      → d starts, and holds the same ends
    line 10: sh write p "pp"
      copied 2 bytes into new page #0
      → wrote 2 bytes, guaranteed whole
    line 11: sh write q "qq"
      copied 2 bytes into new page #1
      → wrote 2 bytes, guaranteed whole
    line 12: sh tee p t 2
      shared 2 bytes of page #0
      → duplicated 2 bytes
    line 13: sh tee q t 2
      shared 2 bytes of page #1
      → duplicated 2 bytes
    line 14: a write p "AAAAAAA"
      → waits for a free slot in p
    line 15: b write q "b"
      → waits for a free slot in q
    line 16: c write p "cccc"
      → waits for a free slot in p
    line 17: d write p "ddd"
      → waits for a free slot in p
    line 19: sh read t 4
      copied 2 bytes out of page #0
      copied 2 bytes out of page #1
      → read 4 bytes: "ppqq"
    line 15: b write q "b"  (resumed)
      copied 1 byte onto the end of page #1
      → wrote 1 byte, guaranteed whole
    line 18: b write q "B"  (held up until now)
      copied 1 byte onto the end of page #1
      → wrote 1 byte, guaranteed whole
    line 16: c write p "cccc"  (resumed)
      copied 4 bytes onto the end of page #0
      → wrote 4 bytes, guaranteed whole
    line 20: sh read p 8
      copied 6 bytes out of page #0
      → read 6 bytes: "ppcccc"
    line 14: a write p "AAAAAAA"  (resumed)
      copied 7 bytes into new page #0
      → wrote 7 bytes, guaranteed whole
    line 21: sh read p 8
      copied 7 bytes out of page #0
      → read 7 bytes: "AAAAAAA"
    line 17: d write p "ddd"  (resumed)
      copied 3 bytes into new page #0
      → wrote 3 bytes, guaranteed whole
    end of script
      bytes: 37 copied, 0 moved, 4 shared; pages: 2 held, 2 at most

    """
  expect_output("--show steps", script, expected)
}

test "a waiting writer joins the page that a file has given up" with scenarios {
  script = """
    pagesize 4
    file f "ab"
    process sh
    sh pipe p 1
    sh fork a
    sh splice f p 2
    a write p "!"
    sh read f 9
    sh write f@0 "X"
    sh read p 9
    sh read f 9
    """
  expected = """
    line 4: sh pipe p 1
      → holds both ends of p
    line 5: sh fork a
      → a starts, and holds the same ends
    line 6: sh splice f p 2
      shared 2 bytes of page #0
      → spliced 2 bytes
    line 7: a write p "!"
      → waits for a free slot in p
    line 8: sh read f 9
      copied 2 bytes out of page #0
      → read 2 bytes: "ab"
    line 9: sh write f@0 "X"
      copied 2 bytes into new page #1, so as not to change a shared page
      copied 1 byte into page #1
      → wrote 1 byte
    line 7: a write p "!"  (resumed)
      copied 1 byte onto the end of page #0
      → wrote 1 byte, guaranteed whole
    line 10: sh read p 9
      copied 3 bytes out of page #0
      → read 3 bytes: "ab!"
    line 11: sh read f 9
      copied 2 bytes out of page #1
      → read 2 bytes: "Xb"
    end of script
      bytes: 11 copied, 0 moved, 2 shared; pages: 1 held, 2 at most

    """
  expect_output("--show steps", script, expected)
}

test "a splice that waits for a slot sees its source end" with scenarios {
  script = """
    process sh
    sh pipe p
    sh pipe q 1
    sh write p "hi"
    sh write q "x"
    sh fork a
    a close p.write
    a splice p q 9
    a exit
    sh read p 9
    sh close p.write
    """
  expected = """
    line 2: sh pipe p
      → holds both ends of p
    line 3: sh pipe q 1
      → holds both ends of q
    line 4: sh write p "hi"
      copied 2 bytes into new page #0
      → wrote 2 bytes, guaranteed whole
    line 5: sh write q "x"
      copied 1 byte into new page #1
      → wrote 1 byte, guaranteed whole
    line 6: sh fork a
      → a starts, and holds the same ends
    line 7: a close p.write
      → closed
    line 8: a splice p q 9
      → waits for a free slot in q
    line 10: sh read p 9
      copied 2 bytes out of page #0
      → read 2 bytes: "hi"
    line 11: sh close p.write
      → closed
    line 8: a splice p q 9  (resumed)
      → sees the end of the data
    line 9: a exit  (held up until now)
      → exited, which closes its ends
    end of script
      bytes: 5 copied, 0 moved, 0 shared; pages: 1 held, 2 at most

    """
  expect_output("--show steps", script, expected)
}

test "a pipe that was used twice while in the lineup has no second place to wake from"
    with scenarios {
  script = """
    process a
    a pipe p
    a pipe q
    a pipe r
    a pipe go
    a fork b
    a fork c
    a fork d
    a fork e
    c read p 1
    d read q 1
    e read r 1
    e write q "1"
    e write p "2"
    b read go 1
    b write p ""
    b write r "!"
    b write p ""
    a write go "!"
    """
  expected = """
    line 2: a pipe p
      → holds both ends of p
    line 3: a pipe q
      → holds both ends of q
    line 4: a pipe r
      → holds both ends of r
    line 5: a pipe go
      → holds both ends of go
    line 6: a fork b
      → b starts, and holds the same ends
    line 7: a fork c
      → c starts, and holds the same ends
    line 8: a fork d
      → d starts, and holds the same ends
    line 9: a fork e
      → e starts, and holds the same ends
    line 10: c read p 1
      → waits for data in p
    line 11: d read q 1
      → waits for data in q
    line 12: e read r 1
      → waits for data in r
    line 15: b read go 1
      → waits for data in go
    line 19: a write go "!"
      copied 1 byte into new page #0
      → wrote 1 byte, guaranteed whole
    line 15: b read go 1  (resumed)
      copied 1 byte out of page #0
      → read 1 byte: "!"
    line 16: b write p ""  (held up until now)
      → wrote 0 bytes, guaranteed whole
    line 17: b write r "!"  (held up until now)
      copied 1 byte into new page #0
      → wrote 1 byte, guaranteed whole
    line 18: b write p ""  (held up until now)
      → wrote 0 bytes, guaranteed whole
    line 12: e read r 1  (resumed)
      copied 1 byte out of page #0
      → read 1 byte: "!"
    line 13: e write q "1"  (held up until now)
      copied 1 byte into new page #0
      → wrote 1 byte, guaranteed whole
    line 14: e write p "2"  (held up until now)
      copied 1 byte into new page #1
      → wrote 1 byte, guaranteed whole
    line 11: d read q 1  (resumed)
      copied 1 byte out of page #0
      → read 1 byte: "1"
    line 10: c read p 1  (resumed)
      copied 1 byte out of page #1
      → read 1 byte: "2"
    end of script
      bytes: 8 copied, 0 moved, 0 shared; pages: 0 held, 2 at most

    """
  expect_output("--show steps", script, expected)
}
