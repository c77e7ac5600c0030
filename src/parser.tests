import ./helpers { call_in, parse }
import ./tokens { Mistake }

const declarations = "process ann\nfile f\nann pipe p\nann pipe q 2\n"

fn call_of(line: Str) -> Call { call_in(parse(declarations + line).lines[2]) }

fn message_for(lines: Str) -> Text {
  _ = parse(declarations + lines) catch e { return e.message }
  "accepted"
}

test "declarations, comments and blank lines" {
  expect parse("# A lab\npagesize 8\n\nfile f \"ab\"*2\nprocess ann\n ann fork bob # a child")
    == Script {
      page_size: 8,
      processes: [
        ProcessPlan { name: "ann", is_forked: false },
        ProcessPlan { name: "bob", is_forked: true },
      ],
      files: [
        FilePlan { name: "f", contents: Data { pattern: Frozen.of(['a', 'b']), repeats: 2 } },
      ],
      lines: [Line { number: 6, text: "ann fork bob", process: 0, command: :call(:fork(1)) }],
    }

  expect parse(declarations).pipes.map(pipe => pipe.slots) == [4, 2]
}

test "each kind of call is parsed" {
  expect call_of("ann close q.write") == :close(1, :write)
  expect call_of("ann exit") == :exit
  expect call_of(`ann write p "a" * 3`)
    == :write(:pipe(0), Data { pattern: Frozen.of(['a']), repeats: 3 })
  expect call_of("ann read f@2 5") == :read(:file(0, 2), 5, none)
  expect call_of("ann splice f q 5") == :splice_from_file(0, none, 1, 5)
  expect call_of("ann splice q f@0 5") == :splice_from_pipe(1, :file(0, 0), 5)
  expect call_of("ann tee p q 5") == :tee(0, 1, 5)
}

test "each way to relay is parsed" {
  lines = parse(declarations + "ann relay f@2 q 5 by splice\nfile g\nann relay f g 1 by copy").lines
  expect lines[2..].map(line => line.command) == [
    :relay(RelayPlan { source: :file(0, 2), target: :pipe(1), limit: 5, way: :by_splice }),
    :relay(RelayPlan { source: :file(0, none), target: :file(1, none), limit: 1, way: :by_copy }),
  ]
}

test "a line that passes data may end with nowait" {
  line = "ann " + each(
    `write p "x"`,
    `write f "x"*2`,
    "read p 1",
    "splice f p 1",
    "tee p q 1",
    "relay p f 1 by copy",
    "relay p q 1 by splice",
  )
  plain = parse(declarations + line).lines[2]
  expect not plain.is_nowait
  expect parse("{declarations}{line} nowait{each("", " ", "# why")}").lines[2]
    == Line { ..plain, text: "{line} nowait", is_nowait: true }
  expect message_for(line + each(" nowait nowait", " nowaits", " nowait 1", " NOWAIT"))
    == "expected the end of the line"
}

test "a line that passes no data can't end with nowait" {
  line = each(
    "process bob",
    `file g "x"`,
    "ann pipe r 2",
    "ann fork bob",
    "ann close p.read",
    "ann exit",
  )
  expect message_for("{line} nowait") == "expected the end of the line"
  expect parse(each("pagesize 4", "file f", "process a\na pipe p") + " nowait") fails _
}

test "a relay's own words can be names" {
  name = each("relay", "by", "copy")
  expect parse("{declarations}ann fork {name}\n{name} tee p q 1").lines[3].process == 1
}

test "nowait can be a name" {
  made = each("ann pipe nowait", "file nowait")
  expect not parse("{declarations}{made}").lines.any(line => line.is_nowait)
  expect parse("{declarations}{made}\nann read nowait 1 nowait").lines.last()?.is_nowait == true
}

test "the largest sizes are accepted" {
  expect parse("pagesize 65536").page_size == 65_536
  expect parse(declarations + "ann pipe r 256").pipes[2].slots == 256
  expect call_of("ann read p 2147479552") == :read(:pipe(0), 2_147_479_552, none)
  expect message_for(`ann write p "ab"*1073739776`) == "accepted"
  expect message_for(`ann write p "ab"*1073739777`) == "a text has at most 2,147,479,552 bytes"
}

test "a file of 2 GB is a mistake" { expect message_for(`file g "x"*2000000000`).contains("disk") }

test "a second pagesize is a mistake" {
  expect parse("pagesize 2\n# A lesson\npagesize 8") fails Mistake {
    message: "pagesize has to come before everything else",
  }
}

test "a line that isn't UTF-8 is a mistake" {
  var parser = Parser()
  expect parser.add_line(['#', 0xff]) fails Mistake { message: "the line isn't UTF-8" }
}

test "a carriage return in a comment may only have blanks after it" {
  line = each("", "process bob ", "file g ", `file g "x"`, "ann pipe r", "ann exit ")
  expect message_for(line + each("#\rx", "# a\r \t# b", "# a\r\rx\r\n")).contains("carriage return")
  expect message_for(line + each("# a\r", "# a\r\n", "# a\r \t\n", "# a\r\r\r\n")) == "accepted"
}

test "each mistake says what's wrong" {
  for (lines, message) in [
    ("pagesize 8", "pagesize has to come before everything else"),
    ("bob exit", "no earlier line makes anything called \"bob\""),
    ("p exit", "p isn't a process"),
    ("ann exit\nann read p 1", "ann has already exited"),
    ("ann exit now", "expected the end of the line"),
    ("process bob now", "expected the end of the line"),
    (
      "ann jump",
      "expected a call: pipe, fork, close, exit, write, read, splice or tee, or else a relay",
    ),
    ("ann fork p", "the name p is taken"),
    ("ann fork file", "the name file is taken"),
    ("ann fork a.b", "a name may only have ASCII letters, digits, _ and -"),
    ("ann pipe r 0", "a pipe has from 1 to 256 slots"),
    ("ann pipe r 257", "a pipe has from 1 to 256 slots"),
    ("ann close p", "expected an end of a pipe, as in p.read or p.write"),
    ("ann close p.both", "expected an end of a pipe, as in p.read or p.write"),
    ("ann close f.read", "f isn't a pipe"),
    ("ann read ann 1", "ann isn't a pipe or a file"),
    ("ann read p@0 1", "a pipe has no offsets"),
    ("ann read f@-1 1", "expected an offset in the file after @"),
    ("ann read p", "expected a count"),
    ("ann read p many", "expected a count"),
    ("ann read p 2147479553", "a count is from 1 to 2,147,479,552"),
    ("ann read p 0", "a count is from 1 to 2,147,479,552"),
    (`ann write p "ab"*2147479552`, "a text has at most 2,147,479,552 bytes"),
    ("ann splice f f 1", "splice needs a pipe on at least one side"),
    ("ann splice p p 1", "a pipe can't be its own target"),
    ("ann tee p f 1", "tee needs two pipes"),
    ("ann relay p p 1 by copy", "a pipe can't be its own target"),
    ("ann relay f@1 f@2 1 by copy", "a file can't be relayed to itself"),
    ("file g\nann relay f g 1 by splice", "splice needs a pipe on at least one side"),
    ("ann relay p q 0 by copy", "a count is from 1 to 2,147,479,552"),
    ("ann relay p q 1", `expected "by copy" or "by splice"`),
    ("ann relay p q 1 by", `expected "by copy" or "by splice"`),
    ("ann relay p q 1 copy", `expected "by copy" or "by splice"`),
    ("ann relay p q 1 by tee", `expected "by copy" or "by splice"`),
    ("ann relay p q 1 by copy now", "expected the end of the line"),
  ] {
    expect message_for(lines) == message
  }

  expect parse(each("pagesize 0", "pagesize 65537")) fails Mistake {
    message: "a page has from 1 to 65,536 bytes",
  }
}

// With only three values, random lines often set the same thing twice.
type Few = Int where 1 <= it <= 3
type Setup = blank | comment | page_size(Few) | process(Few) | file(Few, repeats: Few)
type Setups = List<Setup> where it.size <= 6

fn line_for(setup: Setup) -> Text {
  match setup {
    :blank => ""
    :comment => "# pagesize 9"
    :page_size(size) => "pagesize {size}"
    :process(name) => "process n{name}"
    :file(name, repeats) => "file n{name} \"x\"*{repeats}"
  }
}

fn is_obeyed(setup: Setup, script: Script) -> Bool {
  match setup {
    :blank | :comment => true
    :page_size(size) => script.page_size == size
    :process(name) => script.processes.count(plan => plan.name == "n{name}") == 1
    :file(name, repeats) => script.files
        .filter(plan => plan.name == "n{name}")
        .map(plan => plan.contents.length())
      == [repeats]
  }
}

test "no line that sets up a lab is overruled by another" (setups: Setups) {
  said = setups.filter(setup => setup is not :blank | :comment)
  is_in_order = said.find_last_where(setup => setup is :page_size(_)) is none | some(0)
  names = said.filter_map(setup => if setup is :process(n) | :file(n, _) { n } else { none })
  is_valid = is_in_order and Set.of(names).size == names.size

  script = parse(setups.map(line_for).join("\n")) catch _ {
    expect not is_valid
    return
  }

  expect setups.all(setup => is_obeyed(setup, script))
  expect is_valid
}

// Each way that Unicode has to end a line, and what a message calls those that a script can't use.
table Ending          | text: Str  | called: Str? {
  lf                  | "\n"       | none
  cr_lf               | "\r\n"     | none
  cr                  | "\r"       | "carriage return"
  vertical_tab        | "\u{b}"    | "U+000B"
  form_feed           | "\u{c}"    | "U+000C"
  next_line           | "\u{85}"   | "U+0085"
  line_separator      | "\u{2028}" | "U+2028"
  paragraph_separator | "\u{2029}" | "U+2029"
}

type Typed = List<(Setup, Bool, Ending)> where it.size <= 6

// Each line has a comment after it or none, and ends in a way of its own.
test "no line is silently lost, however the lines end" (typed: Typed) {
  var text = "", plain = ""
  for (setup, has_comment, ending) in typed {
    line = line_for(setup) + if has_comment { " # why" } else { "" }
    plain.add("{line}\n")
    text.add(line + ending.text)
  }

  script = parse(text) catch mistake {
    if typed.all(line => line.2 is :lf | :cr_lf) {
      expect parse(plain) fails Mistake(same) and same == mistake
    }

    return
  }

  expect typed.all(line => is_obeyed(line.0, script))
}

test "a comment's line ending is a mistake, by its own name, just when it hides something" {
  (first, second) = (each(Ending.all), each(Ending.all))
  name = first.called else return
  comment = "ann exit # é\u{a0}\u{2027}{first.text} \t{second.text}"
  expect message_for(comment) == "accepted"
  expect message_for(comment + "# more")
    .contains(if second is :lf | :cr_lf { "accepted" } else { name })

  // Other spaces aren't blanks.
  expect message_for("#{first.text}\u{a0}").contains(name)
}

test "outside a comment, only LF and CR LF end a line" {
  ending = each(Ending.all)
  line = each("", "process bob", "ann exit ", `ann write p "a"`)
  expect (message_for("{line}{ending.text} # why") == "accepted") == (ending is :lf | :cr_lf)
}

// The files take some eighths of the disk each, give or take a byte, so they often just fill it.
type Eighths = Int where 0 <= it <= 9
type Nudge = Int where -1 <= it <= 1
type FileSizes = List<(Eighths, Nudge)> where it.size <= 5

test "the first file that doesn't fit on the disk is a mistake" (sizes: FileSizes) {
  (page_size, disk_pages) =
    each((1, 1_048_576), (16, 1_048_576), (1024, 1_048_576), (1025, 1_047_552), (65_536, 16_384))
  var parser = Parser(), pages = 0
  parser.add_line("pagesize {page_size}")
  for name, (eighths, nudge) in sizes {
    length = disk_pages / 8 * eighths * page_size + nudge
    line = if length > 0 { "file f{name} \"x\"*{length}" } else { "file f{name}" }
    pages += max(length, 0).ceil_div(page_size)
    if pages > disk_pages {
      expect parser.add_line(line) fails Mistake { message } and message.contains("disk")
      return
    }

    parser.add_line(line)
  }
}
