// A run needs memory for its script, its pages and its bytes in hand, and none for what's over.
import tasks
import ./helpers { parse }
import ./scheduler { Scheduler }

fn expect_to_run_within(memory: Int, text: Str) {
  script = parse(text)
  expect tasks.isolated(limits: tasks.Limits { memory }, () => {
    var run = Scheduler(script)
    while run.step() is not none {}
  }) succeeds
}

// Repeats some lines, with a number in place of each N.
fn numbered(count: Int, lines: Str) -> Text {
  List.filled_by(count, number => lines.replace("N", "{number}") + "\n").join("")
}

test "a line of three relays needs no memory for each call" {
  way = each("splice", "copy")
  script = "pagesize 4096\nfile f \"x\"*100000\nfile g\nprocess a\na pipe p 16\na pipe q 16\n"
    + "a fork b\na fork c\na relay f p 1 by {way}\nb relay p q 1 by {way}\nc relay q g 1 by {way}"
  expect_to_run_within(512 << 10, script)
}

test "nor does a crowd of splices between two pipes" {
  script = "file f \"x\"*16384\nfile g\nprocess a\na pipe p\na pipe q 1\na fork b\n"
    + numbered(100, "a fork uN\nuN relay p q 16 by splice")
    + "b relay q g 16 by splice\na relay f p 64 by splice"
  expect_to_run_within(512 << 10, script)
}

test "a chain of copies needs none for the waits of its small writes" {
  var script = "file p0 \"x\"*49152\nfile p20\nprocess a\n"
  for pipe in 1..20 { script.add("a pipe p{pipe} 1\n") }
  for at in 0..20 {
    script.add("a fork u{at}\nu{at} relay p{at} p{at + 1} 15 by copy\n")
  }

  expect_to_run_within(1 << 20, script)
}

// For each slot that comes free, one w goes in turn, and then every r joins its page.
test "nor do waits that end out of turn, behind a long line" {
  script = "pagesize 1024\nprocess a\na pipe p 1\na pipe s 1\na write p \"x\"*1024\n"
    + numbered(600, "a fork wN\nwN write p \"x\"*824")
    + numbered(200, "a fork rN\nrN relay s p 1 by copy")
    + "a write s \"x\"*200\na read p 1024\n".repeat(600)
  expect_to_run_within(2 << 20, script)
}

// The files f and g share every page, so no write can ever join one.
test "nor do the shared pages that a waiting write was once behind" {
  lane = "process aN\naN pipe pN 1\naN fork bN\naN fork cN\naN relay f pN 1 by splice\n"
    + "bN relay f pN 1 by copy\ncN relay pN out@0 2 by copy"
  script = "pagesize 2\nfile f \"x\"*6000\nfile g\nfile out\nprocess a\na pipe t\na fork b\n"
    + "b relay t g 2 by splice\na relay f t 2 by splice\n"
    + numbered(30, lane)
  expect_to_run_within(1 << 20, script)
}

test "nor do the ends that exits gave up" {
  var script = ""
  for family in 0..20 {
    script.add("process a{family}\n" + numbered(50, "a{family} pipe p{family}-N 1"))
    script.add(numbered(50, "a{family} fork u{family}-N") + numbered(50, "u{family}-N exit"))
  }

  expect_to_run_within(4 << 20, script)
}

test "nor do the bytes that a waiting relay has already written" {
  lane = "process aN\naN pipe pN 1\naN fork bN\nbN relay f pN 999999 by copy"
    + "\naN read pN 16384".repeat(15)
  script = "pagesize 16384\nfile f \"x\"*262145\n" + numbered(40, lane)
  expect_to_run_within(3 << 20, script)
}
