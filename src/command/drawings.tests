// The rings and files that are drawn after each step.
import server/scenarios { CommandResult, run_command, write_file }
import /src/main { expect_output, with_tool }

test "rings are drawn as they go around, with stand-ins for bytes that can't be shown"
    with scenarios {
  script = """
    pagesize 4
    process a
    a pipe p 2
    a pipe q 7
    a write p "ab\\ncd\\xffg"
    a splice p q 5
    a write p "h"
    a write q "i"

    """
  expected = """
    start: a page has 4 bytes, which is the guaranteed size

    line 3: a pipe p 2
      → holds both ends of p
      pipe p: 0 of 2 slots; writers: a; readers: a
       ╭→ 0  empty
       ╰─ 1  empty
      bytes: 0 copied, 0 moved, 0 shared; pages: 0 held, 0 at most

    line 4: a pipe q 7
      → holds both ends of q
      pipe p: 0 of 2 slots; writers: a; readers: a
       ╭→ 0  empty
       ╰─ 1  empty
      pipe q: 0 of 7 slots; writers: a; readers: a
       ↻  0  empty, up to slot 6
      bytes: 0 copied, 0 moved, 0 shared; pages: 0 held, 0 at most

    line 5: a write p "ab\\ncd\\xffg"
      copied 4 bytes into new page #0
      copied 3 bytes into new page #1, because the last page lacks room
      → wrote 7 bytes, too many to be guaranteed whole
      pipe p: 2 of 2 slots; writers: a; readers: a
       ╭→ 0  #0 │ab↵c│ read next
       ╰─ 1  #1 │d¤g·│ room for 1 more byte
      pipe q: 0 of 7 slots; writers: a; readers: a
       ↻  0  empty, up to slot 6
      bytes: 7 copied, 0 moved, 0 shared; pages: 2 held, 2 at most

    line 6: a splice p q 5
      moved page #0, with 4 bytes
      shared 1 byte of page #1
      → spliced 5 bytes
      pipe p: 1 of 2 slots; writers: a; readers: a
       ╭→ 0  empty
       ╰─ 1  #1 │·¤g·│ read next, shared by 2
      pipe q: 2 of 7 slots; writers: a; readers: a
       ╭→ 0  #0 │ab↵c│ read next
       │  1  #1 │d···│ shared by 2
       ╰─ 2  empty, up to slot 6
      bytes: 7 copied, 4 moved, 1 shared; pages: 2 held, 2 at most

    line 7: a write p "h"
      copied 1 byte into new page #2, because the last page is shared
      → wrote 1 byte, guaranteed whole
      pipe p: 2 of 2 slots; writers: a; readers: a
       ╭→ 0  #2 │h···│ room for 3 more bytes
       ╰─ 1  #1 │·¤g·│ read next, shared by 2
      pipe q: 2 of 7 slots; writers: a; readers: a
       ╭→ 0  #0 │ab↵c│ read next
       │  1  #1 │d···│ shared by 2
       ╰─ 2  empty, up to slot 6
      bytes: 8 copied, 4 moved, 1 shared; pages: 3 held, 3 at most

    line 8: a write q "i"
      copied 1 byte into new page #3, because the last page is shared
      → wrote 1 byte, guaranteed whole
      pipe p: 2 of 2 slots; writers: a; readers: a
       ╭→ 0  #2 │h···│ room for 3 more bytes
       ╰─ 1  #1 │·¤g·│ read next, shared by 2
      pipe q: 3 of 7 slots; writers: a; readers: a
       ╭→ 0  #0 │ab↵c│ read next
       │  1  #1 │d···│ shared by 2
       │  2  #3 │i···│ room for 3 more bytes
       │  3  empty
       │  4  empty
       │  5  empty
       ╰─ 6  empty
      bytes: 9 copied, 4 moved, 1 shared; pages: 4 held, 4 at most

    end of script
      bytes: 9 copied, 4 moved, 1 shared; pages: 4 held, 4 at most

    """
  with_tool(() => {
    write_file("lesson.lab", script)
    expect run_command("lesson.lab") == CommandResult { stdout: expected }
  })
}

test "large pages are drawn to scale, and only a file's first eight" with scenarios {
  script = """
    pagesize 64
    file f "0123456789"*60
    process a
    a pipe p 2
    a splice f@40 p 50
    a write f@60 "z"*40
    a read f@58 44
    """
  expected = """
    start: a page has 64 bytes, which is the guaranteed size
      file f: 600 bytes
             #0 │████████████████│ 0..64 "01234567…"
             #1 │████████████████│ 0..64 "45678901…"
             #2 │████████████████│ 0..64 "89012345…"
             #3 │████████████████│ 0..64 "23456789…"
             #4 │████████████████│ 0..64 "67890123…"
             #5 │████████████████│ 0..64 "01234567…"
             #6 │████████████████│ 0..64 "45678901…"
             #7 │████████████████│ 0..64 "89012345…"
             and 2 more pages

    line 4: a pipe p 2
      → holds both ends of p
      pipe p: 0 of 2 slots; writers: a; readers: a
       ╭→ 0  empty
       ╰─ 1  empty
      bytes: 0 copied, 0 moved, 0 shared; pages: 10 held, 10 at most

    line 5: a splice f@40 p 50
      shared 24 bytes of page #0
      shared 26 bytes of page #1
      → spliced 50 bytes
      pipe p: 2 of 2 slots; writers: a; readers: a
       ╭→ 0  #0 │··········██████│ 40..64 "01234567…" read next, shared by 2
       ╰─ 1  #1 │███████·········│ 0..26 "45678901…" shared by 2
      file f: 600 bytes
             #0 │████████████████│ 0..64 "01234567…" shared by 2
             #1 │████████████████│ 0..64 "45678901…" shared by 2
             #2 │████████████████│ 0..64 "89012345…"
             #3 │████████████████│ 0..64 "23456789…"
             #4 │████████████████│ 0..64 "67890123…"
             #5 │████████████████│ 0..64 "01234567…"
             #6 │████████████████│ 0..64 "45678901…"
             #7 │████████████████│ 0..64 "89012345…"
             and 2 more pages
      bytes: 0 copied, 0 moved, 50 shared; pages: 10 held, 10 at most

    line 6: a write f@60 "z"*40
      copied 64 bytes into new page #10, so as not to change a shared page
      copied 4 bytes into page #10
      copied 64 bytes into new page #11, so as not to change a shared page
      copied 36 bytes into page #11
      → wrote 40 bytes
      pipe p: 2 of 2 slots; writers: a; readers: a
       ╭→ 0   #0 │··········██████│ 40..64 "01234567…" read next
       ╰─ 1   #1 │███████·········│ 0..26 "45678901…" room for 38 more bytes
      file f: 600 bytes
             #10 │████████████████│ 0..64 "01234567…"
             #11 │████████████████│ 0..64 "zzzzzzzz…"
              #2 │████████████████│ 0..64 "89012345…"
              #3 │████████████████│ 0..64 "23456789…"
              #4 │████████████████│ 0..64 "67890123…"
              #5 │████████████████│ 0..64 "01234567…"
              #6 │████████████████│ 0..64 "45678901…"
              #7 │████████████████│ 0..64 "89012345…"
             and 2 more pages
      bytes: 168 copied, 0 moved, 50 shared; pages: 12 held, 12 at most

    line 7: a read f@58 44
      copied 6 bytes out of page #10
      copied 38 bytes out of page #11
      → read 44 bytes: "89" "z"*40 "01"
      pipe p: 2 of 2 slots; writers: a; readers: a
       ╭→ 0   #0 │··········██████│ 40..64 "01234567…" read next
       ╰─ 1   #1 │███████·········│ 0..26 "45678901…" room for 38 more bytes
      file f: 600 bytes
             #10 │████████████████│ 0..64 "01234567…"
             #11 │████████████████│ 0..64 "zzzzzzzz…"
              #2 │████████████████│ 0..64 "89012345…"
              #3 │████████████████│ 0..64 "23456789…"
              #4 │████████████████│ 0..64 "67890123…"
              #5 │████████████████│ 0..64 "01234567…"
              #6 │████████████████│ 0..64 "45678901…"
              #7 │████████████████│ 0..64 "89012345…"
             and 2 more pages
      bytes: 212 copied, 0 moved, 50 shared; pages: 12 held, 12 at most

    end of script
      bytes: 212 copied, 0 moved, 50 shared; pages: 12 held, 12 at most

    """
  expect_output("--show rings", script, expected)
}
