// The disk that the files share, and what happens when it is full.
import server/scenarios
import /src/main { expect_mistake, expect_output }

test "the first line whose file doesn't fit on the disk is named" with scenarios {
  small_pages = "file a \"x\"*16777200\nfile b \"y\"\nfile c \"z\"\n"
  expect_mistake(small_pages, 3, "the files need 1,048,577 pages, and the disk has 1,048,576")

  large_pages = "pagesize 65536\nfile big \"x\"*1073741825\n"
  message = "the files need 16,385 pages, and the disk has 16,384"
  expect_mistake(large_pages, 2, message, options: "--show totals")
}

test "a file takes its room on the disk before its own line" with scenarios {
  script = """
    pagesize 2
    file f
    process a
    a write f "x"
    file ballast "z"*2097152
    """
  expected = """
    line 4: a write f "x"
      → fails with ENOSPC: the disk is full
    end of script
      bytes: 0 copied, 0 moved, 0 shared; pages: 1,048,576 held, 1,048,576 at most

    """
  expect_output("--show steps", script, expected)
}

test "a full disk refuses a write, cuts a splice short and loses no data" with scenarios {
  script = """
    pagesize 4
    file ballast "z"*4194296
    file f "abc"
    process sh
    sh pipe p
    sh write f "defghi"
    sh write f "d"
    sh write p "123456"
    sh splice p f 99
    sh splice p f 99
    sh write f@1 "B"
    sh write f@9 "x"
    sh read f 99
    sh read p 99
    """
  expected = """
    line 5: sh pipe p
      → holds both ends of p
    line 6: sh write f "defghi"
      → fails with ENOSPC: the disk is full
    line 7: sh write f "d"
      copied 1 byte into page #1048574
      → wrote 1 byte
    line 8: sh write p "123456"
      copied 4 bytes into new page #1048575
      copied 2 bytes into new page #1048576, because the last page lacks room
      → wrote 6 bytes, too many to be guaranteed whole
    line 9: sh splice p f 99
      moved page #1048575, with 4 bytes
      → spliced 4 bytes
    line 10: sh splice p f 99
      → fails with ENOSPC: the disk is full
    line 11: sh write f@1 "B"
      copied 1 byte into page #1048574
      → wrote 1 byte
    line 12: sh write f@9 "x"
      → fails with EINVAL: f has only 8 bytes
    line 13: sh read f 99
      copied 4 bytes out of page #1048574
      copied 4 bytes out of page #1048575
      → read 8 bytes: "aBcd1234"
    line 14: sh read p 99
      copied 2 bytes out of page #1048576
      → read 2 bytes: "56"
    end of script
      bytes: 18 copied, 4 moved, 0 shared; pages: 1,048,576 held, 1,048,577 at most

    """
  expect_output("--show steps", script, expected)
}

test "a copy into a file reads only what fits on the disk" with scenarios {
  script = """
    pagesize 2
    file ballast "z"*2097148
    file g "0"
    process a
    a pipe p
    a write p "abcde"
    a relay p g 2 by copy
    a relay p g 9 by splice
    a read p 9
    a read g 9
    """
  expected = """
    line 5: a pipe p
      → holds both ends of p
    line 6: a write p "abcde"
      copied 2 bytes into new page #1048575
      copied 2 bytes into new page #1048576
      copied 1 byte into new page #1048577, because the last page lacks room
      → wrote 5 bytes, too many to be guaranteed whole
    line 7: a relay p g 2 by copy
      copied 2 bytes out of page #1048575
      → read 2 bytes: "ab"
    line 7: a relay p g 2 by copy  (continued)
      copied 1 byte into page #1048574
      copied 1 byte into new page #1048575
      → wrote 2 bytes
    line 7: a relay p g 2 by copy  (continued)
      copied 1 byte out of page #1048576
      → read 1 byte: "c"
    line 7: a relay p g 2 by copy  (continued)
      copied 1 byte into page #1048575
      → wrote 1 byte
    line 7: a relay p g 2 by copy  (continued)
      → fails with ENOSPC: the disk is full
    line 8: a relay p g 9 by splice
      → fails with ENOSPC: the disk is full
    line 9: a read p 9
      copied 1 byte out of page #1048576
      copied 1 byte out of page #1048577
      → read 2 bytes: "de"
    line 10: a read g 9
      copied 2 bytes out of page #1048574
      copied 2 bytes out of page #1048575
      → read 4 bytes: "0abc"
    end of script
      line 7: a relayed 3 bytes in 5 calls: 6 copied, 0 moved, 0 shared
      line 8: a relayed 0 bytes in 1 call: 0 copied, 0 moved, 0 shared
      bytes: 17 copied, 0 moved, 0 shared; pages: 1,048,576 held, 1,048,578 at most

    """
  expect_output("--show steps", script, expected)
}
