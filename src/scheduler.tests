import ./helpers { parse }
import ./script { Data }

// The processes ann, bob and cat all hold both ends of the pipes p and q, which have one slot of
// four bytes.
const setup = "pagesize 4\nprocess ann\nann pipe p 1\nann pipe q 1\nann fork bob\nann fork cat\n"

fn steps_of(lines: [Str]) -> List<Step> {
  var scheduler = Scheduler(parse(setup + lines.join("\n"))), steps = List<Step>()
  while scheduler.step() is some(step) {
    if step.line >= 4 { steps.push(Step { ..step, line: step.line - 4 }) }
  }

  steps
}

fn order_of(lines: [Str]) -> List<Size> { steps_of(lines).map(step => step.line) }

fn reads_of(lines: [Str]) -> Text {
  steps_of(lines).flat_map(step => copy step.outcome.bytes_read()).utf8_lossy()
}

test "a waiting reader goes on when data comes, and then runs the lines that it held up" {
  steps = steps_of(["bob read p 2", "bob read p 2", `ann write p "abc"`])
  expect steps.map(step => (step.line, step.timing, step.outcome.bytes_read().utf8_lossy()))
    == [(0, :on_time, ""), (2, :on_time, ""), (0, :resumed, "ab"), (1, :held_up, "c")]
}

test "a child's lines are held until it's forked" {
  expect order_of(["bob read p 1", "bob fork dan", "dan exit", `ann write p "a"`])
    == [0, 3, 0, 1, 2]
}

test "a woken process runs all its held-up lines before the next one wakes" {
  lines = ["bob read p 1", "bob read p 1", "cat read p 1", `ann write p "abc"`]
  expect order_of(lines) == [0, 2, 3, 0, 1, 2]
}

test "a parent keeps its turn, its children go next in order, and only then does another wake" {
  lines = [
    "bob read p 1",
    "cat read p 1",
    "bob fork dan",
    "dan fork fay",
    "fay exit",
    "bob fork eve",
    "eve exit",
    "bob exit",
    `ann write p "ab"`,
  ]
  expect order_of(lines) == [0, 1, 8, 0, 2, 5, 7, 3, 6, 4, 1]
}

test "those who wait at a splice's source wake before those at its target" {
  lines = [`ann write p "abcd"`, "cat read q 4", `bob write p "efgh"`, "ann splice p q 4"]
  expect order_of(lines) == [0, 1, 2, 3, 2, 1]
}

test "an exit wakes those at its oldest pipe first" {
  closes = ["bob close q.write", "bob close p.write", "cat close q.write", "cat close p.write"]
  expect order_of(closes + ["bob read q 1", "cat read p 1", "ann exit"])[4..] == [4, 5, 6, 5, 4]

  // An earlier close doesn't change that.
  lines = closes[..] + ["bob read q 1", "cat read p 1", "ann close p.read", "ann exit"]
  expect order_of(lines)[4..] == [4, 5, 6, 7, 5, 4]
}

test "readers wake in the order that they came, and only as many as there's data for" {
  expect order_of(["cat read p 1", "bob read p 1", `ann write p "a"`]) == [0, 1, 2, 0]
}

test "large writes take turns a page at a time, and small ones stay whole" {
  reads = List.filled(4, "cat read p 4")
  expect reads_of([`ann write p "a"*12`, `bob write p "b"*4`] + reads) == "aaaaaaaabbbbaaaa"
  expect reads_of([`ann write p "aa"`, `bob write p "bbb"`, `ann write p "AA"`] + reads)
    == "aaAAbbb"
}

test "every waiting reader sees the end when the last writer goes" {
  steps =
    steps_of(["bob close p.write", "cat close p.write", "bob read p 1", "cat read p 1", "ann exit"])
  expect steps[5..].map(step => (step.line, step.outcome.stop))
    == [(2, :end_of_data), (3, :end_of_data)]
}

test "a waiting writer is refused when the last reader goes" {
  steps = steps_of(["ann close p.read", `ann write p "a"*6`, "bob exit", "cat close p.read"])
  expect steps[4] == Step {
    line: 1,
    call: :write(:pipe(0), Data { pattern: Frozen.of(['a']), repeats: 6 }),
    timing: :resumed,
    outcome: Outcome { passed: 0, received: none, stop: :no_readers(0), write_size: 6, earlier: 4 },
  }
}

test "a splice that gets its data may then wait for a slot" {
  lines = [
    `ann write q "old!"`,
    "bob splice p q 9",
    `ann write p "new"`,
    "cat read q 9",
    "cat read q 9",
  ]
  expect order_of(lines) == [0, 1, 2, 1, 3, 1, 4] and reads_of(lines) == "old!new"
}

test "a writer that joins the last page goes past others, who keep their places" {
  writes = [
    "ann fork dan",
    `ann write p "0000"`,
    `ann write p "aa"`,
    `bob write p "bbb"`,
    `cat write p "cc"`,
  ]
  expect reads_of(writes + List.filled(3, "dan read p 4")) == "0000aaccbbb"
}

test "the rest of a large write joins the last page, but a large write never begins so" {
  lines = [
    "ann fork dan",
    `ann write p "0000"`,
    `ann write p "A"*5`,
    `bob write p "b"`,
    `cat write p "C"*5`,
  ]
  reads = List.filled(4, "dan read p 4")
  expect steps_of(lines + reads)
      .map(step => step.outcome.bytes_read().utf8_lossy())
      .filter(got => got != "")
    == ["0000", "AAAA", "bA", "CCCC"]
}

test "a writer joins a page once the other pipe that shared it is closed" {
  closes = ["bob close q.read", "bob close q.write", "cat exit"]
  lines = closes[..] + [`ann write p "a"`, "ann tee p q 1", `bob write p "b"`, "ann exit"]
  expect order_of(lines)[5..] == [5, 6, 5]
}

test "a splice that waits for a slot sleeps on while its source is only empty" {
  lines = [`ann write p "a"`, `ann write q "b"`, "bob splice p q 1", "ann read p 1"]
  expect order_of(lines) == [0, 1, 2, 3]
}

test "the end of a pipe doesn't wake one who has gone on to splice from another" {
  lines = [
    "ann pipe r",
    "ann fork dan",
    "dan close r.write",
    `ann write r "r"`,
    `ann write p "p"`,
    `ann write q "q"`,
    "dan splice r q 1",
    "ann read q 1",
    "dan splice p q 1",
    "ann close r.write",
  ]
  expect order_of(lines)[6..] == [6, 7, 6, 8, 9]
}

test "those who wake by the usual rules go before the next who needs no slot" {
  lines = [
    "ann fork dan",
    "ann fork eve",
    `ann write p "0000"`,
    `ann write p "a"`,
    `bob write p "b"`,
    `bob write q "!"`,
    `cat write p "c"`,
    "dan read q 1",
    "eve read p 4",
  ]
  expect order_of(lines)[7..] == [8, 3, 4, 5, 7, 6]
}

test "a relay keeps its turn between calls, and holds up its process's later lines" {
  lines = [`file f "abcdef"`, "cat read p 4", "bob relay f p 4 by copy", "bob exit", "cat read p 4"]
  steps = steps_of(lines)
  expect steps.map(step => (step.line, step.timing, step.outcome.passed)) == [
    (0, :on_time, 0),
    (1, :on_time, 4),
    (1, :continued, 4),
    (1, :continued, 2),
    (1, :continued, 0),
    (0, :resumed, 4),
    (1, :resumed, 2),
    (1, :continued, 0),
    (2, :on_time, 0),
    (3, :on_time, 2),
  ]
}

test "a relay goes on from its offset in a file, or else writes at the present end" {
  way = each("copy", "splice")
  (target, contents) = each(("f", "01ab-cd"), ("f@1", "0abcd"))
  lines = [`file f "01"`, "bob relay p {target} 1 by {way}", `ann write p "ab"`, `ann write f "-"`]
  expect reads_of(lines[..] + [`ann write p "cd"`, "ann read f 99"]).ends_with(contents)
}

fn refusals_of(lines: [Str]) -> List<Stop> {
  steps_of(lines).filter(step => step.call is none).filter_map(step => step.outcome.stop)
}

test "a relay is refused for its source, its target, its offset and a circle, in that order" {
  begun: List<Str> = ["file f", "bob relay p q 1 by copy", "cat relay q f 1 by copy"]
  for (lines, stop) in [
    ("ann close q.read\nann close p.write\nann relay q p 1 by copy", Stop.not_held(1, :read)),
    ("ann close p.write\nann relay q p 1 by splice", :not_held(0, :write)),
    ("ann close p.read\nann relay p f@1 1 by copy", :not_held(0, :read)),
    ("file g\nann fork dan\ndan relay q g 1 by copy\nann relay g f@1 1 by copy", :past_end(0, 0)),
    ("ann relay q p 1 by splice", :circle(:pipe(0), :pipe(1))),
    ("ann relay f@7 p 1 by copy", :circle(:pipe(0), :file(0, none))),
  ] {
    expect refusals_of(begun + [lines]) == [stop]
  }
}

test "a relay that has finished, or is held up, is no part of a circle" {
  back = "cat relay q p 1 by copy"
  expect refusals_of(["file f", "bob relay f p 1 by copy", "cat relay p f 1 by copy"]).is_empty()
  expect refusals_of(["bob read p 1", "bob relay p q 1 by copy", back]).is_empty()

  // It's checked when its turn comes, and then its process carries on.
  lines = ["bob read p 1", "bob relay p q 1 by copy", "bob exit", back, `ann write p "a"`]
  expect steps_of(lines)[4..].map(step => (step.line, step.timing, step.outcome.stop))
    == [(1, :held_up, :circle(:pipe(1), :pipe(0))), (2, :held_up, none)]
}

test "a nowait relay is refused for a circle, and is no part of one after EAGAIN" {
  expect refusals_of(["bob relay p q 1 by copy", "cat relay q p 1 by copy nowait"])
    == [:circle(:pipe(0), :pipe(1))]
  expect refusals_of(["bob relay p q 1 by copy nowait", "cat relay q p 1 by copy"]).is_empty()
}
