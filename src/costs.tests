// A run needs memory for its script, its pages and its bytes in hand, and none for what's over.
import random
import tasks
import ./helpers { parse }
import ./scheduler { Scheduler }

fn expect_to_run_within(memory: Int, text: Str) {
  script = parse(text)
  expect tasks.isolated(limits: tasks.Limits { memory }, () => {
    var run = Scheduler(script)
    while run.step() is not none {}
  }) succeeds
}

// Repeats some lines, with a number in place of each N.
fn numbered(count: Int, lines: Str) -> Text {
  List.filled_by(count, number => lines.replace("N", "{number}") + "\n").join("")
}

test "a line of three relays needs no memory for each call" {
  way = each("splice", "copy")
  script = "pagesize 4096\nfile f \"x\"*100000\nfile g\nprocess a\na pipe p 16\na pipe q 16\n"
    + "a fork b\na fork c\na relay f p 1 by {way}\nb relay p q 1 by {way}\nc relay q g 1 by {way}"
  expect_to_run_within(512 << 10, script)
}

test "nor does a crowd of splices between two pipes" {
  script = "file f \"x\"*16384\nfile g\nprocess a\na pipe p\na pipe q 1\na fork b\n"
    + numbered(100, "a fork uN\nuN relay p q 16 by splice")
    + "b relay q g 16 by splice\na relay f p 64 by splice"
  expect_to_run_within(512 << 10, script)
}

test "a chain of copies needs none for the waits of its small writes" {
  var script = "file p0 \"x\"*49152\nfile p20\nprocess a\n"
  for pipe in 1..20 { script.add("a pipe p{pipe} 1\n") }
  for at in 0..20 {
    script.add("a fork u{at}\nu{at} relay p{at} p{at + 1} 15 by copy\n")
  }

  expect_to_run_within(1 << 20, script)
}

// For each slot that comes free, one w goes in turn, and then every r joins its page.
test "nor do waits that end out of turn, behind a long line" {
  script = "pagesize 1024\nprocess a\na pipe p 1\na pipe s 1\na write p \"x\"*1024\n"
    + numbered(600, "a fork wN\nwN write p \"x\"*824")
    + numbered(200, "a fork rN\nrN relay s p 1 by copy")
    + "a write s \"x\"*200\na read p 1024\n".repeat(600)
  expect_to_run_within(2 << 20, script)
}

// The files f and g share every page, so no write can ever join one.
test "nor do the shared pages that a waiting write was once behind" {
  lane = "process aN\naN pipe pN 1\naN fork bN\naN fork cN\naN relay f pN 1 by splice\n"
    + "bN relay f pN 1 by copy\ncN relay pN out@0 2 by copy"
  script = "pagesize 2\nfile f \"x\"*6000\nfile g\nfile out\nprocess a\na pipe t\na fork b\n"
    + "b relay t g 2 by splice\na relay f t 2 by splice\n"
    + numbered(30, lane)
  expect_to_run_within(1 << 20, script)
}

test "nor do the ends that exits gave up" {
  var script = ""
  for family in 0..20 {
    script.add("process a{family}\n" + numbered(50, "a{family} pipe p{family}-N 1"))
    script.add(numbered(50, "a{family} fork u{family}-N") + numbered(50, "u{family}-N exit"))
  }

  expect_to_run_within(4 << 20, script)
}

test "nor do the bytes that a waiting relay has already written" {
  lane = "process aN\naN pipe pN 1\naN fork bN\nbN relay f pN 999999 by copy"
    + "\naN read pN 16384".repeat(15)
  script = "pagesize 16384\nfile f \"x\"*262145\n" + numbered(40, lane)
  expect_to_run_within(3 << 20, script)
}

const network_file_pages = 1500

// A file flows down a long line of pipes. Each has a few relays that take from it, and some have
// one that feeds it from the file too, so that writes meet full rings and shared pages.
fn random_network(seed: u32) -> Text {
  var rng = random.new(seed)
  page_size = 2 + rng.below(7)
  pipes = 10 + rng.below(20)
  var script =
    "pagesize {page_size}\nfile f \"x\"*{network_file_pages * page_size}\nfile g\nprocess a\n"
      + numbered(pipes, "a pipe pN {1 + rng.below(2)}")
  var routes: List<Text> = ["f p0", "p{pipes - 1} g"]
  for pipe in 1..pipes {
    for _ in 0..=rng.below(2) { routes.push("p{pipe - 1} p{pipe}") }
    if rng.below(20) == 0 { routes.push("f p{pipe}") }
  }

  rng.shuffle(edit routes)
  copies = rng.below(5)
  for at, route in routes {
    way = if rng.below(4) < copies { "copy" } else { "splice" }
    script.add("a fork u{at}\nu{at} relay {route} {1 + rng.below(2 * page_size)} by {way}\n")
  }

  script
}

// The allowance has nothing for calls or waits, of which these runs make 100,000 or more. Every
// process holds every pipe, g gets a copy of f from each feed, and no hand has more than 16 bytes.
test "a network of relays needs memory only for its script and its pages" (seed: u32) {
  text = random_network(seed)
  script = parse(text)
  pages = network_file_pages * (1 + text.count("relay f "))
  held_pipes = script.pipes.size * script.processes.size
  expect_to_run_within(1000 * script.lines.size + 400 * held_pipes + 150 * pages, text)
}
