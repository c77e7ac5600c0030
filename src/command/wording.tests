// How steps and endings are worded, and how a long line is cut short.
import server/scenarios { run_command }
import /src/main { expect_output, output_of, with_tool }

test "every outcome of a call is put into words" with scenarios {
  script = """
    pagesize 4
    file f "abc"
    process ann
    ann pipe p 2
    ann fork bob
    bob close p.write
    bob read p 2
    bob write p "x"
    ann splice f p 9
    ann write f "d"
    ann write f@9 "d"
    ann write p "e"
    ann write p "f"
    ann write p "0123456789"
    bob splice p f 9
    bob read p 9
    bob exit
    ann close p.read
    ann write p "x"
    ann read f@7 1
    """
  expected = """
    line 4: ann pipe p 2
      → holds both ends of p
    line 5: ann fork bob
      → bob starts, and holds the same ends
    line 6: bob close p.write
      → closed
    line 7: bob read p 2
      → waits for data in p
    line 9: ann splice f p 9
      shared 3 bytes of page #0
      → spliced 3 bytes
    line 7: bob read p 2  (resumed)
      copied 2 bytes out of page #0
      → read 2 bytes: "ab"
    line 8: bob write p "x"  (held up until now)
      → fails with EBADF: it doesn't hold p.write
    line 10: ann write f "d"
      copied 3 bytes into new page #1, so as not to change a shared page
      copied 1 byte into page #1
      → wrote 1 byte
    line 11: ann write f@9 "d"
      → fails with EINVAL: f has only 4 bytes
    line 12: ann write p "e"
      copied 1 byte onto the end of page #0
      → wrote 1 byte, guaranteed whole
    line 13: ann write p "f"
      copied 1 byte into new page #2, because the last page lacks room
      → wrote 1 byte, guaranteed whole
    line 14: ann write p "0123456789"
      → waits for a free slot in p
    line 15: bob splice p f 9
      copied 2 bytes into new page #3
      copied 1 byte into page #3
      → spliced 3 bytes
    line 14: ann write p "0123456789"  (resumed)
      copied 4 bytes into new page #2
      copied 4 bytes into new page #0
      → has written 8 of 10 bytes, and waits for a free slot in p
    line 16: bob read p 9
      copied 4 bytes out of page #2
      copied 4 bytes out of page #0
      → read 8 bytes: "01234567"
    line 14: ann write p "0123456789"  (resumed)
      copied 2 bytes into new page #0
      → wrote the last 2 of 10 bytes
    line 17: bob exit
      → exited, which closes its ends
    line 18: ann close p.read
      → closed
    line 19: ann write p "x"
      → fails with EPIPE: p has no readers
    line 20: ann read f@7 1
      → sees the end of the data
    end of script
      bytes: 29 copied, 0 moved, 3 shared; pages: 3 held, 4 at most

    """
  expect_output("--show steps", script, expected)
}

test "a write is called guaranteed whole up to exactly a page" with scenarios {
  with_tool(() => {
    printed = output_of("pagesize 4\nprocess a\na pipe p\na write p \"x\"*4\na write p \"x\"*5")
    expect printed.lines().filter(line => line.contains("wrote")) == [
      "  → wrote 4 bytes, guaranteed whole",
      "  → wrote 5 bytes, too many to be guaranteed whole",
    ]
  })
}

test "a step counts its 17th transfer, and numbers in the thousands have commas" with scenarios {
  with_tool(() => {
    script = "pagesize 1\nfile f \"x\"*1000\nprocess a\na read f 16\na read f 17"
    printed = output_of(script)
    expect printed.count("more transfer") == 1 and printed.contains("#15\n  and 1 more transfer\n")
    expect printed.ends_with("pages: 1,000 held, 1,000 at most\n")

    script_with_wait =
      "pagesize 1000\nprocess a\na pipe p 1\na fork b\na write p \"x\"*2000\nb read p 1000"
    expect output_of(script_with_wait).contains("→ wrote the last 1,000 of 2,000 bytes\n")
  })
}

test "a step lists 16 transfers, and counts the rest" with scenarios {
  script = """
    pagesize 1
    file f "abcdefghijklmnopqr"
    process a
    a read f 99
    """
  expected = """
    line 4: a read f 99
      copied 1 byte out of page #0
      copied 1 byte out of page #1
      copied 1 byte out of page #2
      copied 1 byte out of page #3
      copied 1 byte out of page #4
      copied 1 byte out of page #5
      copied 1 byte out of page #6
      copied 1 byte out of page #7
      copied 1 byte out of page #8
      copied 1 byte out of page #9
      copied 1 byte out of page #10
      copied 1 byte out of page #11
      copied 1 byte out of page #12
      copied 1 byte out of page #13
      copied 1 byte out of page #14
      copied 1 byte out of page #15
      and 2 more transfers
      → read 18 bytes: "abcdefghijklmnopqr"
    end of script
      bytes: 18 copied, 0 moved, 0 shared; pages: 18 held, 18 at most

    """
  expect_output("--show steps -", script, expected)
}

test "the summary says who is stuck, and how many lines never ran" with scenarios {
  script = "process ann\nann pipe p\nann fork bob\nbob read p 1\nbob fork cat\ncat exit\n"
  expected = """
    end of script
      bob is stuck at line 4, waiting for data in p (writers: ann, bob)
      2 lines never ran
      bytes: 0 copied, 0 moved, 0 shared; pages: 0 held, 0 at most

    """
  expect_output("--show totals -", script, expected)
}

test "a line that takes many steps is only spelled out once" with scenarios {
  long = "0123456789".repeat(100)
  line =
    each("a write p \"{long}\"", "a relay {long} p 99 by copy", "a relay {long} p 99 by splice")
  script = "file {long} \"x\"*1000\nfile g\nprocess a\na pipe p\na fork b\n{line}\n"
    + "b relay p g 99 by copy"
  with_tool(() => {
    printed = run_command("--show steps", input: script).stdout
    expect printed.count("line 6: a ") > 10 and printed.count(long) == 1
  })
}

test "a resumed step shows only the first 80 characters of a longer line" with scenarios {
  script = """
    pagesize 64
    process a
    a pipe p 1
    a fork b
      b write p "é012345678901234567890123456789012345678901234567890123456789abcdefg"  # exactly eighty
    b write p "é012345678901234567890123456789012345678901234567890123456789abcdefgh"
    a read p 1000
    a read p 1000
    a read p 1000
    """
  expected = """
    line 3: a pipe p 1
      → holds both ends of p
    line 4: a fork b
      → b starts, and holds the same ends
    line 5: b write p "é012345678901234567890123456789012345678901234567890123456789abcdefg"
      copied 64 bytes into new page #0
      → has written 64 of 69 bytes, and waits for a free slot in p
    line 7: a read p 1000
      copied 64 bytes out of page #0
      → read 64 bytes: "\\xc3\\xa9012345678901234567890123456789012345678901234567890123456789ab"
    line 5: b write p "é012345678901234567890123456789012345678901234567890123456789abcdefg"  (resumed)
      copied 5 bytes into new page #0
      → wrote the last 5 of 69 bytes
    line 6: b write p "é012345678901234567890123456789012345678901234567890123456789abcdefgh"  (held up until now)
      → waits for a free slot in p
    line 8: a read p 1000
      copied 5 bytes out of page #0
      → read 5 bytes: "cdefg"
    line 6: b write p "é012345678901234567890123456789012345678901234567890123456789abcdefgh…  (resumed)
      copied 64 bytes into new page #0
      → has written 64 of 70 bytes, and waits for a free slot in p
    line 9: a read p 1000
      copied 64 bytes out of page #0
      → read 64 bytes: "\\xc3\\xa9012345678901234567890123456789012345678901234567890123456789ab"
    line 6: b write p "é012345678901234567890123456789012345678901234567890123456789abcdefgh…  (resumed)
      copied 6 bytes into new page #0
      → wrote the last 6 of 70 bytes
    end of script
      bytes: 272 copied, 0 moved, 0 shared; pages: 1 held, 1 at most

    """
  expect_output("--show steps", script, expected)
}

test "a continued step shows only the first 80 characters of a longer line" with scenarios {
  script = """
    file the-file-that-we-read-from-in-this-lesson "ab"
    file the-file-that-we-write-to-in-this-lesson
    process a
    a relay the-file-that-we-read-from-in-this-lesson the-file-that-we-write-to-in-this-lesson 9 by copy
    """
  expected = """
    line 4: a relay the-file-that-we-read-from-in-this-lesson the-file-that-we-write-to-in-this-lesson 9 by copy
      copied 2 bytes out of page #0
      → read 2 bytes: "ab"
    line 4: a relay the-file-that-we-read-from-in-this-lesson the-file-that-we-write-to-in-t…  (continued)
      copied 2 bytes into new page #1
      → wrote 2 bytes
    line 4: a relay the-file-that-we-read-from-in-this-lesson the-file-that-we-write-to-in-t…  (continued)
      → sees the end of the data
    end of script
      line 4: a relayed 2 bytes in 3 calls: 4 copied, 0 moved, 0 shared
      bytes: 4 copied, 0 moved, 0 shared; pages: 2 held, 2 at most

    """
  expect_output("--show steps", script, expected)
}
