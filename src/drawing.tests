import ./helpers { parse }

// Returns the drawing after the script's last step, without the totals.
fn last_drawing(script: Str) -> Text {
  var run = Scheduler(parse(script)), out = ""
  while run.step() is some(step) {
    out.clear()
    after(step, run, edit out)
  }

  out.cut_text("\n  bytes:").0
}

test "a ring that has gone around, with a page that a file shares" {
  script = """
    pagesize 8
    file f "hello\\n\\x00"
    process ann
    ann pipe p 3
    ann write p "x"*16
    ann read p 16
    ann splice f@1 p 3
    ann write p "abc"
    ann read f 1
    """
  expect "\n" + last_drawing(script) + "\nend" == """

      pipe p: 2 of 3 slots; writers: ann; readers: ann
       ╭→ 0  #2 │abc·····│ room for 5 more bytes
       │  1  empty
       ╰─ 2  #0 │·ell····│ read next, shared by 2
      file f: 7 bytes
             #0 │hello↵¤·│ shared by 2
    end
    """
}

test "large pages are drawn to scale, and long stretches of empty slots are folded" {
  script = "pagesize 4096\nprocess ann\nann pipe p 16\nann write p \"ab\"*2049\nann read p 1024"
  expect last_drawing(script).lines() == [
    "  pipe p: 2 of 16 slots; writers: ann; readers: ann",
    "   ╭→  0  #0 │····████████████│ 1024..4096 \"abababab…\" read next",
    "   │   1  #1 │█···············│ 0..2 \"ab\" room for 4,094 more bytes",
    "   ╰─  2  empty, up to slot 15",
  ]
}

test "a pipe is drawn until its last end closes" {
  script =
    "process ann\nann pipe p 1\nann pipe q 1\nann close p.read\nann close q.read\nann close p.write"
  expect last_drawing(script)
    == "  pipe q: 0 of 1 slot; writers: ann; readers: none\n   ↻  0  empty"
}

test "a pipe whose writers have gone is still drawn, with each page's true count" {
  script = """
    pagesize 4
    file f "ab"
    process ann
    ann pipe p 2
    ann splice f p 1
    ann splice f@1 p 1
    ann close p.write
    """
  expect last_drawing(script).lines() == [
    "  pipe p: 2 of 2 slots; writers: none; readers: ann",
    "   ╭→ 0  #0 │a···│ read next, shared by 3",
    "   ╰─ 1  #0 │·b··│ shared by 3",
  ]
}

test "only a long file's first pages are drawn" {
  lines = last_drawing("pagesize 1\nfile f \"x\"*11\nprocess ann\nann read f 1").lines()
  expect lines[8..] == ["          #7 │x│", "         and 3 more pages"]
}
