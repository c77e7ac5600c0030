// These tests run the real main on a simulated machine.
import random
import server/scenarios { CommandResult, run_command, start_command }
import ./helpers { parse }
import ./random_scripts {
  random_large_script, random_relay_script, random_script, with_some_nowait,
}
import ./runs { compare_with_model }
import ./scheduler { Scheduler }
import ./words { without_crowds }

const greeting = """
  process ann
  ann pipe p
  ann write p "hi"
  ann read p 9
  """

const hides_the_rest = "in a comment hides the rest of the line; end lines with LF or CR LF"

fn with_tool(scene: fn()) {
  scenarios.run(main, autostart: false, files: [("greeting.lab", greeting)], scene)
}

// Call this inside `with_tool`. The three after it start the tool themselves.
fn output_of(script: [u8]) -> Text { run_command("", input: script.utf8_lossy()).stdout }

fn expect_output(options: Str, script: Str, expected: Str) {
  with_tool(() => {
    result = run_command(options, input: script)
    expect result.exit_code == 0 and result.stderr == ""

    // The first line that differs is easier to read than the whole output.
    printed = without_crowds(result.stdout)
    lines = printed.lines()
    for at, line in expected.lines() { expect lines.get(at) == line }
    expect printed == expected
  })
}

// Expects what the model says, with each `--show`.
fn expect_plain_output(script: Str) {
  found = compare_with_model(parse(script))
  expect_output("--show totals", script, found.ending)
  expect_output("--show steps", script, found.steps + found.ending)
  expect_output("--show rings", script, found.rings + found.ending)
}

// A script with a mistake prints only this one message.
fn expect_mistake(script: Str, line: Int, message: Str, options: Str = "") {
  with_tool(() => {
    expect run_command(options, input: script)
      == CommandResult { exit_code: 1, stderr: "pipelab: line {line}: {message}\n" }
  })
}

test "every outcome of a call is put into words" with scenarios {
  script = """
    pagesize 4
    file f "abc"
    process ann
    ann pipe p 2
    ann fork bob
    bob close p.write
    bob read p 2
    bob write p "x"
    ann splice f p 9
    ann write f "d"
    ann write f@9 "d"
    ann write p "e"
    ann write p "f"
    ann write p "0123456789"
    bob splice p f 9
    bob read p 9
    bob exit
    ann close p.read
    ann write p "x"
    ann read f@7 1
    """
  expected = """
    line 4: ann pipe p 2
      → holds both ends of p
    line 5: ann fork bob
      → bob starts, and holds the same ends
    line 6: bob close p.write
      → closed
    line 7: bob read p 2
      → waits for data in p
    line 9: ann splice f p 9
      shared 3 bytes of page #0
      → spliced 3 bytes
    line 7: bob read p 2  (resumed)
      copied 2 bytes out of page #0
      → read 2 bytes: "ab"
    line 8: bob write p "x"  (held up until now)
      → fails with EBADF: it doesn't hold p.write
    line 10: ann write f "d"
      copied 3 bytes into new page #1, so as not to change a shared page
      copied 1 byte into page #1
      → wrote 1 byte
    line 11: ann write f@9 "d"
      → fails with EINVAL: f has only 4 bytes
    line 12: ann write p "e"
      copied 1 byte onto the end of page #0
      → wrote 1 byte, guaranteed whole
    line 13: ann write p "f"
      copied 1 byte into new page #2, because the last page lacks room
      → wrote 1 byte, guaranteed whole
    line 14: ann write p "0123456789"
      → waits for a free slot in p
    line 15: bob splice p f 9
      copied 2 bytes into new page #3
      copied 1 byte into page #3
      → spliced 3 bytes
    line 14: ann write p "0123456789"  (resumed)
      copied 4 bytes into new page #2
      copied 4 bytes into new page #0
      → has written 8 of 10 bytes, and waits for a free slot in p
    line 16: bob read p 9
      copied 4 bytes out of page #2
      copied 4 bytes out of page #0
      → read 8 bytes: "01234567"
    line 14: ann write p "0123456789"  (resumed)
      copied 2 bytes into new page #0
      → wrote the last 2 of 10 bytes
    line 17: bob exit
      → exited, which closes its ends
    line 18: ann close p.read
      → closed
    line 19: ann write p "x"
      → fails with EPIPE: p has no readers
    line 20: ann read f@7 1
      → sees the end of the data
    end of script
      bytes: 29 copied, 0 moved, 3 shared; pages: 3 held, 4 at most

    """
  expect_output("--show steps", script, expected)
}

test "a random run prints just what the model says" (seed: u32) with scenarios {
  expect_plain_output(random_script(seed))
}

test "a random run with large pages, rings and crowds prints what the model says" (seed: u32)
    with scenarios {
  expect_plain_output(random_large_script(seed))
}

// Relays between files can double the data again and again, and the model is slow on many pages.
fn first_lines_within(script: Str, max_pages: Int) -> Text {
  var run = Scheduler(parse(script))
  while run.step() is not none {}
  if run.machine.memory.peak_pages_held() <= max_pages { return script }
  first_lines_within(script.cut_last('\n').0, max_pages)
}

test "a random run with relays prints what the model says" (seed: u32) with scenarios {
  expect_plain_output(first_lines_within(random_relay_script(seed), 100))
}

test "a random run with nowait lines prints what the model says" (seed: u32) with scenarios {
  script = each(random_large_script(seed), random_relay_script(seed))
  expect_plain_output(first_lines_within(with_some_nowait(script, seed), 100))
}

// Spreads each line to about 80 characters, and gives its text characters of two to four bytes.
fn with_long_lines(script: Str, seed: u32) -> Text {
  var rng = random.new(seed), widened = ""
  for line in script.lines() {
    wide = line.replace("c\"", "é€😀\"").replace("\"x", "\"é€😀")
    gap = " ".repeat(78 + rng.below(12) - wide.char_count())
    widened.add("\t{wide.replace_first(" ", gap)} # a comment\n")
  }

  widened
}

test "a random run with long lines prints what the model says" (seed: u32) with scenarios {
  script = each(random_large_script(seed), random_relay_script(seed))
  expect_plain_output(first_lines_within(with_long_lines(script, seed), 100))
}

test "a line that takes many steps is only spelled out once" with scenarios {
  long = "0123456789".repeat(100)
  line =
    each("a write p \"{long}\"", "a relay {long} p 99 by copy", "a relay {long} p 99 by splice")
  script = "file {long} \"x\"*1000\nfile g\nprocess a\na pipe p\na fork b\n{line}\n"
    + "b relay p g 99 by copy"
  with_tool(() => {
    printed = run_command("--show steps", input: script).stdout
    expect printed.count("line 6: a ") > 10 and printed.count(long) == 1
  })
}

test "the large scripts reach each way to shorten the output" {
  var printed = ""
  for seed in 0..40 {
    found = compare_with_model(parse(random_large_script(u32(seed))))
    printed.add(found.rings + found.ending)
  }

  marks = ["more transfer", "more page", "(six names)", "up to slot", "█", "…", "↵", "¤", `"*33`]
  for mark in marks[..] + ["shared by 3", "too many to be", "never ran", "(readers", "(writers"] {
    expect printed.contains(mark)
  }
}

test "a write is called guaranteed whole up to exactly a page" with scenarios {
  with_tool(() => {
    printed = output_of("pagesize 4\nprocess a\na pipe p\na write p \"x\"*4\na write p \"x\"*5")
    expect printed.lines().filter(line => line.contains("wrote")) == [
      "  → wrote 4 bytes, guaranteed whole",
      "  → wrote 5 bytes, too many to be guaranteed whole",
    ]
  })
}

test "a step counts its 17th transfer, and numbers in the thousands have commas" with scenarios {
  with_tool(() => {
    script = "pagesize 1\nfile f \"x\"*1000\nprocess a\na read f 16\na read f 17"
    printed = output_of(script)
    expect printed.count("more transfer") == 1 and printed.contains("#15\n  and 1 more transfer\n")
    expect printed.ends_with("pages: 1,000 held, 1,000 at most\n")

    script_with_wait =
      "pagesize 1000\nprocess a\na pipe p 1\na fork b\na write p \"x\"*2000\nb read p 1000"
    expect output_of(script_with_wait).contains("→ wrote the last 1,000 of 2,000 bytes\n")
  })
}

test "the summary says who is stuck, and how many lines never ran" with scenarios {
  script = "process ann\nann pipe p\nann fork bob\nbob read p 1\nbob fork cat\ncat exit\n"
  expected = """
    end of script
      bob is stuck at line 4, waiting for data in p (writers: ann, bob)
      2 lines never ran
      bytes: 0 copied, 0 moved, 0 shared; pages: 0 held, 0 at most

    """
  expect_output("--show totals -", script, expected)
}

const zero_copy: [u8] = embed "../examples/2-zero-copy.lab"
const dirty_pipe: [u8] = embed "../examples/3-dirty-pipe.lab"
const dirty_pipe_output: [u8] = embed "../test/dirty-pipe.out"
const interleave: [u8] = embed "../examples/4-interleave.lab"
const forgotten_close: [u8] = embed "../examples/5-forgotten-close.lab"
const copy_or_splice: [u8] = embed "../examples/6-copy-or-splice.lab"
const nowait: [u8] = embed "../examples/7-nowait.lab"

test "the examples show what they say they do" with scenarios {
  with_tool(() => {
    expect output_of(zero_copy)
      .ends_with("0 copied, 32 moved, 32 shared; pages: 2 held, 2 at most\n")
    expect output_of(dirty_pipe) == dirty_pipe_output.utf8_lossy()
    expect output_of(interleave).contains(`read 8 bytes: "AAAAbbbb"`)
    expect output_of(forgotten_close).contains("wc is stuck at line 10")
    expect output_of(concat([forgotten_close, "sh close p.write"])).contains("sees the end")
    expect output_of(nowait).count("EAGAIN") == 4
    expect output_of(nowait).contains(`read 10 bytes: "abcdefghij"`)
    expect output_of(copy_or_splice).ends_with("""
      end of script
        line 12: saver relayed 70 bytes in 7 calls: 140 copied, 0 moved, 0 shared
        line 13: cat relayed 70 bytes in 7 calls: 140 copied, 0 moved, 0 shared
        line 20: keeper relayed 70 bytes in 4 calls: 6 copied, 64 moved, 0 shared
        line 21: sender relayed 70 bytes in 4 calls: 0 copied, 0 moved, 70 shared
        bytes: 286 copied, 64 moved, 70 shared; pages: 11 held, 11 at most

      """)
  })
}

test "a script with a mistake doesn't run at all" with scenarios {
  expect_mistake(greeting + "\nann read p", 5, "expected a count")
}

test "a waiting writer joins the page that the one before it began" with scenarios {
  script = """
    pagesize 8
    process sh
    sh pipe p 1
    sh fork a
    sh fork b
    sh write p "12345678"
    a write p "a"
    b write p "b"
    sh read p 8
    """
  expected = """
    start: a page has 8 bytes, which is the guaranteed size

    line 3: sh pipe p 1
      → holds both ends of p
      pipe p: 0 of 1 slot; writers: sh; readers: sh
       ↻  0  empty
      bytes: 0 copied, 0 moved, 0 shared; pages: 0 held, 0 at most

    line 4: sh fork a
      → a starts, and holds the same ends
      pipe p: 0 of 1 slot; writers: sh, a; readers: sh, a
       ↻  0  empty
      bytes: 0 copied, 0 moved, 0 shared; pages: 0 held, 0 at most

    line 5: sh fork b
      → b starts, and holds the same ends
      pipe p: 0 of 1 slot; writers: sh, a, b; readers: sh, a, b
       ↻  0  empty
      bytes: 0 copied, 0 moved, 0 shared; pages: 0 held, 0 at most

    line 6: sh write p "12345678"
      copied 8 bytes into new page #0
      → wrote 8 bytes, guaranteed whole
      pipe p: 1 of 1 slot; writers: sh, a, b; readers: sh, a, b
       ↻  0  #0 │12345678│ read next
      bytes: 8 copied, 0 moved, 0 shared; pages: 1 held, 1 at most

    line 7: a write p "a"
      → waits for a free slot in p
      pipe p: 1 of 1 slot; writers: sh, a, b; readers: sh, a, b
       ↻  0  #0 │12345678│ read next
      bytes: 8 copied, 0 moved, 0 shared; pages: 1 held, 1 at most

    line 8: b write p "b"
      → waits for a free slot in p
      pipe p: 1 of 1 slot; writers: sh, a, b; readers: sh, a, b
       ↻  0  #0 │12345678│ read next
      bytes: 8 copied, 0 moved, 0 shared; pages: 1 held, 1 at most

    line 9: sh read p 8
      copied 8 bytes out of page #0
      → read 8 bytes: "12345678"
      pipe p: 0 of 1 slot; writers: sh, a, b; readers: sh, a, b
       ↻  0  empty
      bytes: 16 copied, 0 moved, 0 shared; pages: 0 held, 1 at most

    line 7: a write p "a"  (resumed)
      copied 1 byte into new page #0
      → wrote 1 byte, guaranteed whole
      pipe p: 1 of 1 slot; writers: sh, a, b; readers: sh, a, b
       ↻  0  #0 │a·······│ read next, room for 7 more bytes
      bytes: 17 copied, 0 moved, 0 shared; pages: 1 held, 1 at most

    line 8: b write p "b"  (resumed)
      copied 1 byte onto the end of page #0
      → wrote 1 byte, guaranteed whole
      pipe p: 1 of 1 slot; writers: sh, a, b; readers: sh, a, b
       ↻  0  #0 │ab······│ read next, room for 6 more bytes
      bytes: 18 copied, 0 moved, 0 shared; pages: 1 held, 1 at most

    end of script
      bytes: 18 copied, 0 moved, 0 shared; pages: 1 held, 1 at most

    """
  expect_output("", script, expected)
}

test "waiting writers join pages that are no longer shared, longest wait first, at any pipe"
    with scenarios {
  script = """
    pagesize 8
    process sh
    sh pipe p 1
    sh pipe q 1
    sh pipe t 2
    sh fork a
    sh fork b
    sh fork c
    sh fork d
    sh write p "pp"
    sh write q "qq"
    sh tee p t 2
    sh tee q t 2
    a write p "AAAAAAA"
    b write q "b"
    c write p "cccc"
    d write p "ddd"
    b write q "B"
    sh read t 4
    sh read p 8
    sh read p 8
    """
  expected = """
    line 3: sh pipe p 1
      → holds both ends of p
    line 4: sh pipe q 1
      → holds both ends of q
    line 5: sh pipe t 2
      → holds both ends of t
    line 6: sh fork a
      → a starts, and holds the same ends
    line 7: sh fork b
      → b starts, and holds the same ends
    line 8: sh fork c
      → c starts, and holds the same ends
    line 9: sh fork d
      → d starts, and holds the same ends
    line 10: sh write p "pp"
      copied 2 bytes into new page #0
      → wrote 2 bytes, guaranteed whole
    line 11: sh write q "qq"
      copied 2 bytes into new page #1
      → wrote 2 bytes, guaranteed whole
    line 12: sh tee p t 2
      shared 2 bytes of page #0
      → duplicated 2 bytes
    line 13: sh tee q t 2
      shared 2 bytes of page #1
      → duplicated 2 bytes
    line 14: a write p "AAAAAAA"
      → waits for a free slot in p
    line 15: b write q "b"
      → waits for a free slot in q
    line 16: c write p "cccc"
      → waits for a free slot in p
    line 17: d write p "ddd"
      → waits for a free slot in p
    line 19: sh read t 4
      copied 2 bytes out of page #0
      copied 2 bytes out of page #1
      → read 4 bytes: "ppqq"
    line 15: b write q "b"  (resumed)
      copied 1 byte onto the end of page #1
      → wrote 1 byte, guaranteed whole
    line 18: b write q "B"  (held up until now)
      copied 1 byte onto the end of page #1
      → wrote 1 byte, guaranteed whole
    line 16: c write p "cccc"  (resumed)
      copied 4 bytes onto the end of page #0
      → wrote 4 bytes, guaranteed whole
    line 20: sh read p 8
      copied 6 bytes out of page #0
      → read 6 bytes: "ppcccc"
    line 14: a write p "AAAAAAA"  (resumed)
      copied 7 bytes into new page #0
      → wrote 7 bytes, guaranteed whole
    line 21: sh read p 8
      copied 7 bytes out of page #0
      → read 7 bytes: "AAAAAAA"
    line 17: d write p "ddd"  (resumed)
      copied 3 bytes into new page #0
      → wrote 3 bytes, guaranteed whole
    end of script
      bytes: 37 copied, 0 moved, 4 shared; pages: 2 held, 2 at most

    """
  expect_output("--show steps", script, expected)
}

test "a waiting writer joins the page that a file has given up" with scenarios {
  script = """
    pagesize 4
    file f "ab"
    process sh
    sh pipe p 1
    sh fork a
    sh splice f p 2
    a write p "!"
    sh read f 9
    sh write f@0 "X"
    sh read p 9
    sh read f 9
    """
  expected = """
    line 4: sh pipe p 1
      → holds both ends of p
    line 5: sh fork a
      → a starts, and holds the same ends
    line 6: sh splice f p 2
      shared 2 bytes of page #0
      → spliced 2 bytes
    line 7: a write p "!"
      → waits for a free slot in p
    line 8: sh read f 9
      copied 2 bytes out of page #0
      → read 2 bytes: "ab"
    line 9: sh write f@0 "X"
      copied 2 bytes into new page #1, so as not to change a shared page
      copied 1 byte into page #1
      → wrote 1 byte
    line 7: a write p "!"  (resumed)
      copied 1 byte onto the end of page #0
      → wrote 1 byte, guaranteed whole
    line 10: sh read p 9
      copied 3 bytes out of page #0
      → read 3 bytes: "ab!"
    line 11: sh read f 9
      copied 2 bytes out of page #1
      → read 2 bytes: "Xb"
    end of script
      bytes: 11 copied, 0 moved, 2 shared; pages: 1 held, 2 at most

    """
  expect_output("--show steps", script, expected)
}

test "a splice that waits for a slot sees its source end" with scenarios {
  script = """
    process sh
    sh pipe p
    sh pipe q 1
    sh write p "hi"
    sh write q "x"
    sh fork a
    a close p.write
    a splice p q 9
    a exit
    sh read p 9
    sh close p.write
    """
  expected = """
    line 2: sh pipe p
      → holds both ends of p
    line 3: sh pipe q 1
      → holds both ends of q
    line 4: sh write p "hi"
      copied 2 bytes into new page #0
      → wrote 2 bytes, guaranteed whole
    line 5: sh write q "x"
      copied 1 byte into new page #1
      → wrote 1 byte, guaranteed whole
    line 6: sh fork a
      → a starts, and holds the same ends
    line 7: a close p.write
      → closed
    line 8: a splice p q 9
      → waits for a free slot in q
    line 10: sh read p 9
      copied 2 bytes out of page #0
      → read 2 bytes: "hi"
    line 11: sh close p.write
      → closed
    line 8: a splice p q 9  (resumed)
      → sees the end of the data
    line 9: a exit  (held up until now)
      → exited, which closes its ends
    end of script
      bytes: 5 copied, 0 moved, 0 shared; pages: 1 held, 2 at most

    """
  expect_output("--show steps", script, expected)
}

test "a full disk refuses a write, cuts a splice short and loses no data" with scenarios {
  script = """
    pagesize 4
    file ballast "z"*4194296
    file f "abc"
    process sh
    sh pipe p
    sh write f "defghi"
    sh write f "d"
    sh write p "123456"
    sh splice p f 99
    sh splice p f 99
    sh write f@1 "B"
    sh write f@9 "x"
    sh read f 99
    sh read p 99
    """
  expected = """
    line 5: sh pipe p
      → holds both ends of p
    line 6: sh write f "defghi"
      → fails with ENOSPC: the disk is full
    line 7: sh write f "d"
      copied 1 byte into page #1048574
      → wrote 1 byte
    line 8: sh write p "123456"
      copied 4 bytes into new page #1048575
      copied 2 bytes into new page #1048576, because the last page lacks room
      → wrote 6 bytes, too many to be guaranteed whole
    line 9: sh splice p f 99
      moved page #1048575, with 4 bytes
      → spliced 4 bytes
    line 10: sh splice p f 99
      → fails with ENOSPC: the disk is full
    line 11: sh write f@1 "B"
      copied 1 byte into page #1048574
      → wrote 1 byte
    line 12: sh write f@9 "x"
      → fails with EINVAL: f has only 8 bytes
    line 13: sh read f 99
      copied 4 bytes out of page #1048574
      copied 4 bytes out of page #1048575
      → read 8 bytes: "aBcd1234"
    line 14: sh read p 99
      copied 2 bytes out of page #1048576
      → read 2 bytes: "56"
    end of script
      bytes: 18 copied, 4 moved, 0 shared; pages: 1,048,576 held, 1,048,577 at most

    """
  expect_output("--show steps", script, expected)
}

test "the first line whose file doesn't fit on the disk is named" with scenarios {
  small_pages = "file a \"x\"*16777200\nfile b \"y\"\nfile c \"z\"\n"
  expect_mistake(small_pages, 3, "the files need 1,048,577 pages, and the disk has 1,048,576")

  large_pages = "pagesize 65536\nfile big \"x\"*1073741825\n"
  message = "the files need 16,385 pages, and the disk has 16,384"
  expect_mistake(large_pages, 2, message, options: "--show totals")
}

test "a script whose lines end in bare carriage returns doesn't run as empty" with scenarios {
  expect_mistake("# lesson\rprocess a\ra pipe p\r", 1, "a carriage return {hides_the_rest}")
}

test "a script whose lines end in U+2028 doesn't run as empty" with scenarios {
  script = "# lesson\u{2028}process a\u{2028}a pipe p\u{2028}"
  expect_mistake(script, 1, "a line separator (U+2028) {hides_the_rest}")
}

test "the line whose comment hides something is named, and not one that hides nothing"
    with scenarios {
  script = "# this hides nothing\u{c} \u{2029}\u{b}\u{2028}\r\nprocess a\n"
    + "a pipe p # but this does\u{85} a write p \"hi\"\n"
  expect_mistake(script, 3, "a next-line character (U+0085) {hides_the_rest}")
}

test "a named script, a missing one and a wrong option" with scenarios {
  with_tool(() => {
    expect run_command("greeting.lab").stdout.contains(`→ read 2 bytes: "hi"`)
    expect run_command("x")
      == CommandResult { exit_code: 2, stderr: "pipelab: \"x\": no such file or folder\n" }
    expect run_command("--show everything").exit_code == 2
    expect run_command("--help").stdout.contains("usage")
  })
}

test "a reader that goes away ends the tool with 141" with scenarios {
  with_tool(() => {
    process = start_command("greeting.lab")
    process.close_output()
    expect process.wait_for_exit(1m) == 141
  })
}

test "the ending compares relays by copy with relays by splice" with scenarios {
  script = """
    file book "0123456789"*100
    file one
    file two
    process a
    a pipe p
    a fork b
    b close p.write
    b relay p one 16 by copy
    a relay book p 16 by copy
    a exit
    process c
    c pipe q
    c fork d
    d close q.write
    d relay q two 64 by splice
    c relay book q 64 by splice
    c exit
    """
  expected = """
    end of script
      line 8: b relayed 1,000 bytes in 127 calls: 2,000 copied, 0 moved, 0 shared
      line 9: a relayed 1,000 bytes in 127 calls: 2,000 copied, 0 moved, 0 shared
      line 15: d relayed 1,000 bytes in 17 calls: 8 copied, 992 moved, 0 shared
      line 16: c relayed 1,000 bytes in 17 calls: 0 copied, 0 moved, 1,000 shared
      bytes: 4,008 copied, 992 moved, 1,000 shared; pages: 127 held, 127 at most

    """
  expect_output("--show totals", script, expected)
}

test "a relay's large write can be interleaved, and one that's stuck has bytes in hand"
    with scenarios {
  script = """
    pagesize 4
    file f "a"*12
    file g "b"*12
    process r
    r pipe p 1
    r fork a
    r fork b
    a relay f p 12 by copy
    b relay g p 4 by copy
    r read p 4
    r read p 4
    r read p 4
    """
  expected = """
    line 5: r pipe p 1
      → holds both ends of p
    line 6: r fork a
      → a starts, and holds the same ends
    line 7: r fork b
      → b starts, and holds the same ends
    line 8: a relay f p 12 by copy
      copied 4 bytes out of page #0
      copied 4 bytes out of page #1
      copied 4 bytes out of page #2
      → read 12 bytes: "aaaaaaaaaaaa"
    line 8: a relay f p 12 by copy  (continued)
      copied 4 bytes into new page #6
      → has written 4 of 12 bytes, and waits for a free slot in p
    line 9: b relay g p 4 by copy
      copied 4 bytes out of page #3
      → read 4 bytes: "bbbb"
    line 9: b relay g p 4 by copy  (continued)
      → waits for a free slot in p
    line 10: r read p 4
      copied 4 bytes out of page #6
      → read 4 bytes: "aaaa"
    line 8: a relay f p 12 by copy  (resumed)
      copied 4 bytes into new page #6
      → has written 8 of 12 bytes, and waits for a free slot in p
    line 11: r read p 4
      copied 4 bytes out of page #6
      → read 4 bytes: "aaaa"
    line 9: b relay g p 4 by copy  (resumed)
      copied 4 bytes into new page #6
      → wrote 4 bytes, guaranteed whole
    line 9: b relay g p 4 by copy  (continued)
      copied 4 bytes out of page #4
      → read 4 bytes: "bbbb"
    line 9: b relay g p 4 by copy  (continued)
      → waits for a free slot in p
    line 12: r read p 4
      copied 4 bytes out of page #6
      → read 4 bytes: "bbbb"
    line 8: a relay f p 12 by copy  (resumed)
      copied 4 bytes into new page #6
      → wrote the last 4 of 12 bytes
    line 8: a relay f p 12 by copy  (continued)
      → sees the end of the data
    end of script
      b is stuck at line 9, waiting for a free slot in p (readers: r, a, b)
      line 8: a relayed 12 bytes in 3 calls: 24 copied, 0 moved, 0 shared
      line 9: b relayed 4 bytes in 4 calls: 12 copied, 0 moved, 0 shared; 4 in hand
      bytes: 48 copied, 0 moved, 0 shared; pages: 7 held, 7 at most

    """
  expect_output("--show steps", script, expected)
}

test "EPIPE loses a copy's bytes in hand, and none of a splice's" with scenarios {
  script = """
    pagesize 4
    process a
    a pipe p
    a pipe q 1
    a write p "abcdefghijklmn"
    a fork b
    b close q.read
    b relay p q 6 by copy
    b relay p q 6 by splice
    a close q.read
    a read p 99
    """
  expected = """
    line 3: a pipe p
      → holds both ends of p
    line 4: a pipe q 1
      → holds both ends of q
    line 5: a write p "abcdefghijklmn"
      copied 4 bytes into new page #0
      copied 4 bytes into new page #1
      copied 4 bytes into new page #2
      copied 2 bytes into new page #3, because the last page lacks room
      → wrote 14 bytes, too many to be guaranteed whole
    line 6: a fork b
      → b starts, and holds the same ends
    line 7: b close q.read
      → closed
    line 8: b relay p q 6 by copy
      copied 4 bytes out of page #0
      copied 2 bytes out of page #1
      → read 6 bytes: "abcdef"
    line 8: b relay p q 6 by copy  (continued)
      copied 4 bytes into new page #0
      → has written 4 of 6 bytes, and waits for a free slot in q
    line 10: a close q.read
      → closed
    line 8: b relay p q 6 by copy  (resumed)
      → has written 4 of 6 bytes, and fails with EPIPE: q has no readers
    line 9: b relay p q 6 by splice  (held up until now)
      → fails with EPIPE: q has no readers
    line 11: a read p 99
      copied 2 bytes out of page #1
      copied 4 bytes out of page #2
      copied 2 bytes out of page #3
      → read 8 bytes: "ghijklmn"
    end of script
      line 8: b relayed 4 bytes in 2 calls: 10 copied, 0 moved, 0 shared; 2 lost
      line 9: b relayed 0 bytes in 1 call: 0 copied, 0 moved, 0 shared
      bytes: 32 copied, 0 moved, 0 shared; pages: 1 held, 4 at most

    """
  expect_output("--show steps", script, expected)
}

test "each of a relay's calls is a step" with scenarios {
  script = """
    pagesize 4
    file f "abcdefghij"
    file g
    process a
    a pipe p 1
    a fork b
    b close p.write
    a relay f p 4 by copy
    a exit
    b relay p g 8 by splice
    b read g 99
    """
  expected = """
    line 5: a pipe p 1
      → holds both ends of p
    line 6: a fork b
      → b starts, and holds the same ends
    line 7: b close p.write
      → closed
    line 8: a relay f p 4 by copy
      copied 4 bytes out of page #0
      → read 4 bytes: "abcd"
    line 8: a relay f p 4 by copy  (continued)
      copied 4 bytes into new page #3
      → wrote 4 bytes, guaranteed whole
    line 8: a relay f p 4 by copy  (continued)
      copied 4 bytes out of page #1
      → read 4 bytes: "efgh"
    line 8: a relay f p 4 by copy  (continued)
      → waits for a free slot in p
    line 10: b relay p g 8 by splice
      moved page #3, with 4 bytes
      → spliced 4 bytes
    line 10: b relay p g 8 by splice  (continued)
      → waits for data in p
    line 8: a relay f p 4 by copy  (resumed)
      copied 4 bytes into new page #4
      → wrote 4 bytes, guaranteed whole
    line 8: a relay f p 4 by copy  (continued)
      copied 2 bytes out of page #2
      → read 2 bytes: "ij"
    line 8: a relay f p 4 by copy  (continued)
      → waits for a free slot in p
    line 10: b relay p g 8 by splice  (resumed)
      moved page #4, with 4 bytes
      → spliced 4 bytes
    line 10: b relay p g 8 by splice  (continued)
      → waits for data in p
    line 8: a relay f p 4 by copy  (resumed)
      copied 2 bytes into new page #5
      → wrote 2 bytes, guaranteed whole
    line 8: a relay f p 4 by copy  (continued)
      → sees the end of the data
    line 9: a exit  (held up until now)
      → exited, which closes its ends
    line 10: b relay p g 8 by splice  (resumed)
      copied 2 bytes into new page #6
      → spliced 2 bytes
    line 10: b relay p g 8 by splice  (continued)
      → sees the end of the data
    line 11: b read g 99
      copied 4 bytes out of page #3
      copied 4 bytes out of page #4
      copied 2 bytes out of page #6
      → read 10 bytes: "abcdefghij"
    end of script
      line 8: a relayed 10 bytes in 7 calls: 20 copied, 0 moved, 0 shared
      line 10: b relayed 10 bytes in 4 calls: 2 copied, 8 moved, 0 shared
      bytes: 32 copied, 8 moved, 0 shared; pages: 6 held, 7 at most

    """
  expect_output("--show steps", script, expected)
}

test "a relay between files goes on from both offsets, and draws each call's file" with scenarios {
  script = """
    pagesize 4
    file f "abcdef"
    file g "01234"
    process a
    a relay f@2 g@1 3 by copy
    """
  expected = """
    start: a page has 4 bytes, which is the guaranteed size
      file f: 6 bytes
             #0 │abcd│
             #1 │ef··│
      file g: 5 bytes
             #2 │0123│
             #3 │4···│

    line 5: a relay f@2 g@1 3 by copy
      copied 2 bytes out of page #0
      copied 1 byte out of page #1
      → read 3 bytes: "cde"
      file f: 6 bytes
             #0 │abcd│
             #1 │ef··│
      bytes: 3 copied, 0 moved, 0 shared; pages: 4 held, 4 at most

    line 5: a relay f@2 g@1 3 by copy  (continued)
      copied 3 bytes into page #2
      → wrote 3 bytes
      file g: 5 bytes
             #2 │0cde│
             #3 │4···│
      bytes: 6 copied, 0 moved, 0 shared; pages: 4 held, 4 at most

    line 5: a relay f@2 g@1 3 by copy  (continued)
      copied 1 byte out of page #1
      → read 1 byte: "f"
      file f: 6 bytes
             #0 │abcd│
             #1 │ef··│
      bytes: 7 copied, 0 moved, 0 shared; pages: 4 held, 4 at most

    line 5: a relay f@2 g@1 3 by copy  (continued)
      copied 1 byte into page #3
      → wrote 1 byte
      file g: 5 bytes
             #2 │0cde│
             #3 │f···│
      bytes: 8 copied, 0 moved, 0 shared; pages: 4 held, 4 at most

    line 5: a relay f@2 g@1 3 by copy  (continued)
      → sees the end of the data
      file f: 6 bytes
             #0 │abcd│
             #1 │ef··│
      bytes: 8 copied, 0 moved, 0 shared; pages: 4 held, 4 at most

    end of script
      line 5: a relayed 4 bytes in 5 calls: 8 copied, 0 moved, 0 shared
      bytes: 8 copied, 0 moved, 0 shared; pages: 4 held, 4 at most

    """
  expect_output("--show rings", script, expected)
}

test "a copy into a file reads only what fits on the disk" with scenarios {
  script = """
    pagesize 2
    file ballast "z"*2097148
    file g "0"
    process a
    a pipe p
    a write p "abcde"
    a relay p g 2 by copy
    a relay p g 9 by splice
    a read p 9
    a read g 9
    """
  expected = """
    line 5: a pipe p
      → holds both ends of p
    line 6: a write p "abcde"
      copied 2 bytes into new page #1048575
      copied 2 bytes into new page #1048576
      copied 1 byte into new page #1048577, because the last page lacks room
      → wrote 5 bytes, too many to be guaranteed whole
    line 7: a relay p g 2 by copy
      copied 2 bytes out of page #1048575
      → read 2 bytes: "ab"
    line 7: a relay p g 2 by copy  (continued)
      copied 1 byte into page #1048574
      copied 1 byte into new page #1048575
      → wrote 2 bytes
    line 7: a relay p g 2 by copy  (continued)
      copied 1 byte out of page #1048576
      → read 1 byte: "c"
    line 7: a relay p g 2 by copy  (continued)
      copied 1 byte into page #1048575
      → wrote 1 byte
    line 7: a relay p g 2 by copy  (continued)
      → fails with ENOSPC: the disk is full
    line 8: a relay p g 9 by splice
      → fails with ENOSPC: the disk is full
    line 9: a read p 9
      copied 1 byte out of page #1048576
      copied 1 byte out of page #1048577
      → read 2 bytes: "de"
    line 10: a read g 9
      copied 2 bytes out of page #1048574
      copied 2 bytes out of page #1048575
      → read 4 bytes: "0abc"
    end of script
      line 7: a relayed 3 bytes in 5 calls: 6 copied, 0 moved, 0 shared
      line 8: a relayed 0 bytes in 1 call: 0 copied, 0 moved, 0 shared
      bytes: 17 copied, 0 moved, 0 shared; pages: 1,048,576 held, 1,048,578 at most

    """
  expect_output("--show steps", script, expected)
}

test "a relay that's refused takes one step, and has no line in the ending" with scenarios {
  script = """
    file f "abc"
    process a
    process x
    a pipe p
    a pipe q
    a fork b
    a fork c
    b relay p q 9 by splice
    c relay q f 9 by copy
    x relay p f@4 9 by copy
    a relay q f@4 9 by copy
    a relay f p 9 by splice
    a write p "de"
    a read f 9
    """
  expected = """
    line 4: a pipe p
      → holds both ends of p
    line 5: a pipe q
      → holds both ends of q
    line 6: a fork b
      → b starts, and holds the same ends
    line 7: a fork c
      → c starts, and holds the same ends
    line 8: b relay p q 9 by splice
      → waits for data in p
    line 9: c relay q f 9 by copy
      → waits for data in q
    line 10: x relay p f@4 9 by copy
      → fails with EBADF: it doesn't hold p.read
    line 11: a relay q f@4 9 by copy
      → fails with EINVAL: f has only 3 bytes
    line 12: a relay f p 9 by splice
      → fails with ELOOP: relays already lead from p to f
    line 13: a write p "de"
      copied 2 bytes into new page #1
      → wrote 2 bytes, guaranteed whole
    line 8: b relay p q 9 by splice  (resumed)
      moved page #1, with 2 bytes
      → spliced 2 bytes
    line 8: b relay p q 9 by splice  (continued)
      → waits for data in p
    line 9: c relay q f 9 by copy  (resumed)
      copied 2 bytes out of page #1
      → read 2 bytes: "de"
    line 9: c relay q f 9 by copy  (continued)
      copied 2 bytes into page #0
      → wrote 2 bytes
    line 9: c relay q f 9 by copy  (continued)
      → waits for data in q
    line 14: a read f 9
      copied 5 bytes out of page #0
      → read 5 bytes: "abcde"
    end of script
      b is stuck at line 8, waiting for data in p (writers: a, b, c)
      c is stuck at line 9, waiting for data in q (writers: a, b, c)
      line 8: b relayed 2 bytes in 2 calls: 0 copied, 2 moved, 0 shared
      line 9: c relayed 2 bytes in 3 calls: 4 copied, 0 moved, 0 shared
      bytes: 11 copied, 2 moved, 0 shared; pages: 1 held, 2 at most

    """
  expect_output("--show steps", script, expected)
}

test "a file can't be relayed to itself, even at another offset" with scenarios {
  script = "file f \"abc\"\nprocess a\na relay f f@3 8 by copy\n"
  expect_mistake(script, 3, "a file can't be relayed to itself")
}

test "a nowait read fails only where it would have waited" with scenarios {
  script = """
    process a
    a pipe p
    a read p 4 nowait
    a write p "hi"
    a read p 4 nowait
    a close p.write
    a read p 4 nowait
    a close p.read
    a read p 4 nowait
    """
  expected = """
    line 2: a pipe p
      → holds both ends of p
    line 3: a read p 4 nowait
      → fails with EAGAIN: p is empty
    line 4: a write p "hi"
      copied 2 bytes into new page #0
      → wrote 2 bytes, guaranteed whole
    line 5: a read p 4 nowait
      copied 2 bytes out of page #0
      → read 2 bytes: "hi"
    line 6: a close p.write
      → closed
    line 7: a read p 4 nowait
      → sees the end of the data
    line 8: a close p.read
      → closed
    line 9: a read p 4 nowait
      → fails with EBADF: it doesn't hold p.read
    end of script
      bytes: 4 copied, 0 moved, 0 shared; pages: 0 held, 1 at most

    """
  expect_output("--show steps", script, expected)
}

test "a nowait write goes in whole or fails, unless it's larger than a page" with scenarios {
  script = """
    pagesize 4
    process a
    a pipe p 2
    a write p "abcdefghij" nowait
    a write p "k" nowait
    a write p "lmnop" nowait
    a read p 4
    a write p "qrs" nowait
    a write p "tu" nowait
    a write p "v" nowait
    a read p 99
    a close p.read
    a write p "w" nowait
    """
  expected = """
    line 3: a pipe p 2
      → holds both ends of p
    line 4: a write p "abcdefghij" nowait
      copied 4 bytes into new page #0
      copied 4 bytes into new page #1
      → wrote only 8 of 10 bytes: p has no free slot
    line 5: a write p "k" nowait
      → fails with EAGAIN: p has no free slot
    line 6: a write p "lmnop" nowait
      → fails with EAGAIN: p has no free slot
    line 7: a read p 4
      copied 4 bytes out of page #0
      → read 4 bytes: "abcd"
    line 8: a write p "qrs" nowait
      copied 3 bytes into new page #0, because the last page lacks room
      → wrote 3 bytes, guaranteed whole
    line 9: a write p "tu" nowait
      → fails with EAGAIN: p has no free slot
    line 10: a write p "v" nowait
      copied 1 byte onto the end of page #0
      → wrote 1 byte, guaranteed whole
    line 11: a read p 99
      copied 4 bytes out of page #1
      copied 4 bytes out of page #0
      → read 8 bytes: "efghqrsv"
    line 12: a close p.read
      → closed
    line 13: a write p "w" nowait
      → fails with EPIPE: p has no readers
    end of script
      bytes: 24 copied, 0 moved, 0 shared; pages: 0 held, 2 at most

    """
  expect_output("--show steps", script, expected)
}

test "a nowait splice or tee looks at its source first" with scenarios {
  script = """
    pagesize 4
    file f "abcdefgh"
    process a
    a pipe p 2
    a pipe q 1
    a write q "x"
    a splice p q 4 nowait
    a splice f p 99 nowait
    a splice f p 99 nowait
    a tee p q 4 nowait
    a read q 1
    a tee p q 8 nowait
    a splice f@8 p 4 nowait
    """
  expected = """
    line 4: a pipe p 2
      → holds both ends of p
    line 5: a pipe q 1
      → holds both ends of q
    line 6: a write q "x"
      copied 1 byte into new page #2
      → wrote 1 byte, guaranteed whole
    line 7: a splice p q 4 nowait
      → fails with EAGAIN: p is empty
    line 8: a splice f p 99 nowait
      shared 4 bytes of page #0
      shared 4 bytes of page #1
      → spliced 8 bytes
    line 9: a splice f p 99 nowait
      → fails with EAGAIN: p has no free slot
    line 10: a tee p q 4 nowait
      → fails with EAGAIN: q has no free slot
    line 11: a read q 1
      copied 1 byte out of page #2
      → read 1 byte: "x"
    line 12: a tee p q 8 nowait
      shared 4 bytes of page #0
      → duplicated 4 bytes
    line 13: a splice f@8 p 4 nowait
      → sees the end of the data
    end of script
      bytes: 2 copied, 0 moved, 12 shared; pages: 2 held, 3 at most

    """
  expect_output("--show steps", script, expected)
}

test "a nowait line is still held up behind a wait, and nowait can be a name" with scenarios {
  script = """
    pagesize 4
    process a
    a pipe p 1
    a fork nowait
    nowait read p 3
    nowait read p 3 nowait
    nowait read p 3 nowait
    a write p "abcdef" nowait
    """
  expected = """
    start: a page has 4 bytes, which is the guaranteed size

    line 3: a pipe p 1
      → holds both ends of p
      pipe p: 0 of 1 slot; writers: a; readers: a
       ↻  0  empty
      bytes: 0 copied, 0 moved, 0 shared; pages: 0 held, 0 at most

    line 4: a fork nowait
      → nowait starts, and holds the same ends
      pipe p: 0 of 1 slot; writers: a, nowait; readers: a, nowait
       ↻  0  empty
      bytes: 0 copied, 0 moved, 0 shared; pages: 0 held, 0 at most

    line 5: nowait read p 3
      → waits for data in p
      pipe p: 0 of 1 slot; writers: a, nowait; readers: a, nowait
       ↻  0  empty
      bytes: 0 copied, 0 moved, 0 shared; pages: 0 held, 0 at most

    line 8: a write p "abcdef" nowait
      copied 4 bytes into new page #0
      → wrote only 4 of 6 bytes: p has no free slot
      pipe p: 1 of 1 slot; writers: a, nowait; readers: a, nowait
       ↻  0  #0 │abcd│ read next
      bytes: 4 copied, 0 moved, 0 shared; pages: 1 held, 1 at most

    line 5: nowait read p 3  (resumed)
      copied 3 bytes out of page #0
      → read 3 bytes: "abc"
      pipe p: 1 of 1 slot; writers: a, nowait; readers: a, nowait
       ↻  0  #0 │···d│ read next
      bytes: 7 copied, 0 moved, 0 shared; pages: 1 held, 1 at most

    line 6: nowait read p 3 nowait  (held up until now)
      copied 1 byte out of page #0
      → read 1 byte: "d"
      pipe p: 0 of 1 slot; writers: a, nowait; readers: a, nowait
       ↻  0  empty
      bytes: 8 copied, 0 moved, 0 shared; pages: 0 held, 1 at most

    line 7: nowait read p 3 nowait  (held up until now)
      → fails with EAGAIN: p is empty
      pipe p: 0 of 1 slot; writers: a, nowait; readers: a, nowait
       ↻  0  empty
      bytes: 8 copied, 0 moved, 0 shared; pages: 0 held, 1 at most

    end of script
      bytes: 8 copied, 0 moved, 0 shared; pages: 0 held, 1 at most

    """
  expect_output("--show rings", script, expected)
}

test "nowait is a mistake after a close, or if it's given twice" with scenarios {
  (lines, number) =
    each(("a close p.read nowait", 3), ("a read p 4 nowait\na read p 4 nowait nowait", 4))
  expect_mistake("process a\na pipe p\n{lines}\n", number, "expected the end of the line")
}

test "a nowait relay finishes at EAGAIN, and that call counts" with scenarios {
  script = """
    pagesize 4
    file f "abcdefghij"
    file log
    process a
    a pipe p 2
    a relay f p 4 by splice nowait
    a relay p log 5 by copy nowait
    a read log 99 nowait
    """
  expected = """
    line 5: a pipe p 2
      → holds both ends of p
    line 6: a relay f p 4 by splice nowait
      shared 4 bytes of page #0
      → spliced 4 bytes
    line 6: a relay f p 4 by splice nowait  (continued)
      shared 4 bytes of page #1
      → spliced 4 bytes
    line 6: a relay f p 4 by splice nowait  (continued)
      → fails with EAGAIN: p has no free slot
    line 7: a relay p log 5 by copy nowait
      copied 4 bytes out of page #0
      copied 1 byte out of page #1
      → read 5 bytes: "abcde"
    line 7: a relay p log 5 by copy nowait  (continued)
      copied 4 bytes into new page #3
      copied 1 byte into new page #4
      → wrote 5 bytes
    line 7: a relay p log 5 by copy nowait  (continued)
      copied 3 bytes out of page #1
      → read 3 bytes: "fgh"
    line 7: a relay p log 5 by copy nowait  (continued)
      copied 3 bytes into page #4
      → wrote 3 bytes
    line 7: a relay p log 5 by copy nowait  (continued)
      → fails with EAGAIN: p is empty
    line 8: a read log 99 nowait
      copied 4 bytes out of page #3
      copied 4 bytes out of page #4
      → read 8 bytes: "abcdefgh"
    end of script
      line 6: a relayed 8 bytes in 3 calls: 0 copied, 0 moved, 8 shared
      line 7: a relayed 8 bytes in 5 calls: 16 copied, 0 moved, 0 shared
      bytes: 24 copied, 0 moved, 8 shared; pages: 5 held, 5 at most

    """
  expect_output("--show steps", script, expected)
}

test "a nowait copy leaves in its source what its target pipe has no room for" with scenarios {
  script = """
    pagesize 4
    process a
    a pipe p
    a pipe q 1
    a write p "abcdef"
    a relay p q 9 by copy nowait
    a read q 9
    a relay p q 9 by copy nowait
    """
  expected = """
    line 3: a pipe p
      → holds both ends of p
    line 4: a pipe q 1
      → holds both ends of q
    line 5: a write p "abcdef"
      copied 4 bytes into new page #0
      copied 2 bytes into new page #1, because the last page lacks room
      → wrote 6 bytes, too many to be guaranteed whole
    line 6: a relay p q 9 by copy nowait
      copied 4 bytes out of page #0
      → read 4 bytes: "abcd"
    line 6: a relay p q 9 by copy nowait  (continued)
      copied 4 bytes into new page #0
      → wrote 4 bytes, guaranteed whole
    line 6: a relay p q 9 by copy nowait  (continued)
      → fails with EAGAIN: q has no free slot
    line 7: a read q 9
      copied 4 bytes out of page #0
      → read 4 bytes: "abcd"
    line 8: a relay p q 9 by copy nowait
      copied 2 bytes out of page #1
      → read 2 bytes: "ef"
    line 8: a relay p q 9 by copy nowait  (continued)
      copied 2 bytes into new page #1
      → wrote 2 bytes, guaranteed whole
    line 8: a relay p q 9 by copy nowait  (continued)
      → fails with EAGAIN: p is empty
    end of script
      line 6: a relayed 4 bytes in 3 calls: 8 copied, 0 moved, 0 shared
      line 8: a relayed 2 bytes in 3 calls: 4 copied, 0 moved, 0 shared
      bytes: 22 copied, 0 moved, 0 shared; pages: 1 held, 2 at most

    """
  expect_output("--show steps", script, expected)
}

test "a resumed step shows only the first 80 characters of a longer line" with scenarios {
  script = """
    pagesize 64
    process a
    a pipe p 1
    a fork b
      b write p "é012345678901234567890123456789012345678901234567890123456789abcdefg"  # exactly eighty
    b write p "é012345678901234567890123456789012345678901234567890123456789abcdefgh"
    a read p 1000
    a read p 1000
    a read p 1000
    """
  expected = """
    line 3: a pipe p 1
      → holds both ends of p
    line 4: a fork b
      → b starts, and holds the same ends
    line 5: b write p "é012345678901234567890123456789012345678901234567890123456789abcdefg"
      copied 64 bytes into new page #0
      → has written 64 of 69 bytes, and waits for a free slot in p
    line 7: a read p 1000
      copied 64 bytes out of page #0
      → read 64 bytes: "\\xc3\\xa9012345678901234567890123456789012345678901234567890123456789ab"
    line 5: b write p "é012345678901234567890123456789012345678901234567890123456789abcdefg"  (resumed)
      copied 5 bytes into new page #0
      → wrote the last 5 of 69 bytes
    line 6: b write p "é012345678901234567890123456789012345678901234567890123456789abcdefgh"  (held up until now)
      → waits for a free slot in p
    line 8: a read p 1000
      copied 5 bytes out of page #0
      → read 5 bytes: "cdefg"
    line 6: b write p "é012345678901234567890123456789012345678901234567890123456789abcdefgh…  (resumed)
      copied 64 bytes into new page #0
      → has written 64 of 70 bytes, and waits for a free slot in p
    line 9: a read p 1000
      copied 64 bytes out of page #0
      → read 64 bytes: "\\xc3\\xa9012345678901234567890123456789012345678901234567890123456789ab"
    line 6: b write p "é012345678901234567890123456789012345678901234567890123456789abcdefgh…  (resumed)
      copied 6 bytes into new page #0
      → wrote the last 6 of 70 bytes
    end of script
      bytes: 272 copied, 0 moved, 0 shared; pages: 1 held, 1 at most

    """
  expect_output("--show steps", script, expected)
}

test "a continued step shows only the first 80 characters of a longer line" with scenarios {
  script = """
    file the-file-that-we-read-from-in-this-lesson "ab"
    file the-file-that-we-write-to-in-this-lesson
    process a
    a relay the-file-that-we-read-from-in-this-lesson the-file-that-we-write-to-in-this-lesson 9 by copy
    """
  expected = """
    line 4: a relay the-file-that-we-read-from-in-this-lesson the-file-that-we-write-to-in-this-lesson 9 by copy
      copied 2 bytes out of page #0
      → read 2 bytes: "ab"
    line 4: a relay the-file-that-we-read-from-in-this-lesson the-file-that-we-write-to-in-t…  (continued)
      copied 2 bytes into new page #1
      → wrote 2 bytes
    line 4: a relay the-file-that-we-read-from-in-this-lesson the-file-that-we-write-to-in-t…  (continued)
      → sees the end of the data
    end of script
      line 4: a relayed 2 bytes in 3 calls: 4 copied, 0 moved, 0 shared
      bytes: 4 copied, 0 moved, 0 shared; pages: 2 held, 2 at most

    """
  expect_output("--show steps", script, expected)
}

test "a pipe that was used twice while in line has no second place to wake from" with scenarios {
  script = """
    process a
    a pipe p
    a pipe q
    a pipe r
    a pipe go
    a fork b
    a fork c
    a fork d
    a fork e
    c read p 1
    d read q 1
    e read r 1
    e write q "1"
    e write p "2"
    b read go 1
    b write p ""
    b write r "!"
    b write p ""
    a write go "!"
    """
  expected = """
    line 2: a pipe p
      → holds both ends of p
    line 3: a pipe q
      → holds both ends of q
    line 4: a pipe r
      → holds both ends of r
    line 5: a pipe go
      → holds both ends of go
    line 6: a fork b
      → b starts, and holds the same ends
    line 7: a fork c
      → c starts, and holds the same ends
    line 8: a fork d
      → d starts, and holds the same ends
    line 9: a fork e
      → e starts, and holds the same ends
    line 10: c read p 1
      → waits for data in p
    line 11: d read q 1
      → waits for data in q
    line 12: e read r 1
      → waits for data in r
    line 15: b read go 1
      → waits for data in go
    line 19: a write go "!"
      copied 1 byte into new page #0
      → wrote 1 byte, guaranteed whole
    line 15: b read go 1  (resumed)
      copied 1 byte out of page #0
      → read 1 byte: "!"
    line 16: b write p ""  (held up until now)
      → wrote 0 bytes, guaranteed whole
    line 17: b write r "!"  (held up until now)
      copied 1 byte into new page #0
      → wrote 1 byte, guaranteed whole
    line 18: b write p ""  (held up until now)
      → wrote 0 bytes, guaranteed whole
    line 12: e read r 1  (resumed)
      copied 1 byte out of page #0
      → read 1 byte: "!"
    line 13: e write q "1"  (held up until now)
      copied 1 byte into new page #0
      → wrote 1 byte, guaranteed whole
    line 14: e write p "2"  (held up until now)
      copied 1 byte into new page #1
      → wrote 1 byte, guaranteed whole
    line 11: d read q 1  (resumed)
      copied 1 byte out of page #0
      → read 1 byte: "1"
    line 10: c read p 1  (resumed)
      copied 1 byte out of page #1
      → read 1 byte: "2"
    end of script
      bytes: 8 copied, 0 moved, 0 shared; pages: 0 held, 2 at most

    """
  expect_output("--show steps", script, expected)
}

test "a comment may end in U+2028" with scenarios {
  script = "pagesize 4 # small pages\u{2028}\nprocess a\na pipe p\na write p \"abcde\""
  expected = """
    line 3: a pipe p
      → holds both ends of p
    line 4: a write p "abcde"
      copied 4 bytes into new page #0
      copied 1 byte into new page #1, because the last page lacks room
      → wrote 5 bytes, too many to be guaranteed whole
    end of script
      bytes: 5 copied, 0 moved, 0 shared; pages: 2 held, 2 at most

    """
  expect_output("--show steps", script, expected)
}

test "a nowait copy reads only what will go in" with scenarios {
  script = """
    pagesize 4
    process a
    a pipe p
    a pipe q 1
    a write p "abcdefgh"
    a relay p q 8 by copy nowait
    a read p 99
    """
  expected = """
    line 3: a pipe p
      → holds both ends of p
    line 4: a pipe q 1
      → holds both ends of q
    line 5: a write p "abcdefgh"
      copied 4 bytes into new page #0
      copied 4 bytes into new page #1, because the last page lacks room
      → wrote 8 bytes, too many to be guaranteed whole
    line 6: a relay p q 8 by copy nowait
      copied 4 bytes out of page #0
      → read 4 bytes: "abcd"
    line 6: a relay p q 8 by copy nowait  (continued)
      copied 4 bytes into new page #0
      → wrote 4 bytes, guaranteed whole
    line 6: a relay p q 8 by copy nowait  (continued)
      → fails with EAGAIN: q has no free slot
    line 7: a read p 99
      copied 4 bytes out of page #1
      → read 4 bytes: "efgh"
    end of script
      line 6: a relayed 4 bytes in 3 calls: 8 copied, 0 moved, 0 shared
      bytes: 20 copied, 0 moved, 0 shared; pages: 1 held, 2 at most

    """
  expect_output("--show steps", script, expected)
}

test "a file takes its room on the disk before its own line" with scenarios {
  script = """
    pagesize 2
    file f
    process a
    a write f "x"
    file ballast "z"*2097152
    """
  expected = """
    line 4: a write f "x"
      → fails with ENOSPC: the disk is full
    end of script
      bytes: 0 copied, 0 moved, 0 shared; pages: 1,048,576 held, 1,048,576 at most

    """
  expect_output("--show steps", script, expected)
}

test "a relay's write is counted whole, even when few of its bytes are left" with scenarios {
  script = "pagesize 2\nfile f \"x\"*19\nprocess a\na pipe p 1\na fork b\nb close p.read\n"
    + "b relay f p 99 by copy\n"
    + "a read p 2\n".repeat(8)
  (last, words) = each(
    ("a read p 2", "wrote the last 1 of 19 bytes"),
    ("a exit", "has written 18 of 19 bytes, and fails with EPIPE"),
  )
  expect compare_with_model(parse(script + last)).steps.contains(words)
  expect_plain_output(script + last)
}
