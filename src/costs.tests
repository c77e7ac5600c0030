// A run needs memory for its script, its pages and its bytes in hand, and none for what's over. A
// call costs only as much as the bytes that it passes.
import random
import tasks
import ./helpers { parse }
import ./random_scripts { random_script }
import ./relays { Tally }
import ./scheduler { Scheduler }
import ./script { max_call_bytes }

// This has only the first few bytes that a run read, so that it takes little of the allowance.
data Finished { tallies: List<Tally>, first_read: List<u8> }

// Parses a script and runs it to its end, which has to succeed within the limits.
fn run_within(memory: Int, text: Str, cpu: tasks.Cpu = :unset) -> Finished {
  tasks.isolated(limits: tasks.Limits { memory, cpu }, () => {
    var run = Scheduler(parse(text)), first_read = List<u8>()
    while run.step() is some(step) {
      first_read.extend(step.outcome.bytes_read().first_items(16 - first_read.size))
    }

    Finished { tallies: run.tallies().map(entry => entry.1), first_read }
  })
}

// Repeats some lines, with a number in place of each N.
fn numbered(count: Int, lines: Str) -> Text {
  List.filled_by(count, number => lines.replace("N", "{number}") + "\n").join("")
}

test "a file's long text isn't in memory twice" {
  lines = each("file f \"x\"*16777216", "file f\nprocess a\na write f \"x\"*16777216")
  expect run_within(28 << 20, "pagesize 4096\n{lines}") succeeds
}

test "the bytes in a relay's hand aren't in memory twice" {
  script = "pagesize 4096\nfile f \"x\"*16777216\nprocess a\na pipe p\na relay f p 16777216 by copy"
  expect run_within(44 << 20, script).tallies[0].in_hand == 16_777_216 - 4 * 4096
}

test "`yes | head` needs little memory, however long the text that yes would write" {
  script = """
    pagesize 4
    process head
    head pipe p 1
    head fork yes
    yes write p "y\\n"*1000000000
    head read p 4
    head read p 2
    """
  expect run_within(16 << 20, script).first_read == "y\ny\ny\n".bytes
}

// Makes a line ask for as much as a call may.
fn greediest(line: Str) -> Text {
  words = line.words().list()
  match words.get(1) {
    some("write") => "{line}*{max_call_bytes / max(words[3].trim_chars("\"").size, 1)}"
    some("read" | "splice" | "tee") => "{line.cut_last(' ').0} {max_call_bytes}"
    else => line
  }
}

// The rings are small and no disk holds the longest text, so these runs pass few bytes, whatever
// their calls ask for.
test "a run costs only as much as the bytes that it passes" (seed: u32) {
  var rng = random.new(seed), script = ""
  for line in random_script(seed).lines() {
    script.add(if rng.below(2) == 0 { "{greediest(line)}\n" } else { "{line}\n" })
  }

  expect run_within(16 << 20, script, cpu: :total(2s)) succeeds
}

test "a relay's calls on one pipe take no memory once they're over" {
  script = "pagesize 4096\nfile f \"x\"*500000\nfile g\nprocess a\na pipe p\na fork b\n"
    + "b relay p g 1 by copy\na relay f p 1 by copy"
  expect run_within(8 << 20, script).tallies.map(tally => tally.relayed) == [500_000, 500_000]
}

test "a line of three relays needs no memory for each call" {
  way = each("splice", "copy")
  script = "pagesize 4096\nfile f \"x\"*100000\nfile g\nprocess a\na pipe p 16\na pipe q 16\n"
    + "a fork b\na fork c\na relay f p 1 by {way}\nb relay p q 1 by {way}\nc relay q g 1 by {way}"
  expect run_within(512 << 10, script) succeeds
}

test "a crowd of splices between two pipes needs no memory for each wait" {
  script = "file f \"x\"*16384\nfile g\nprocess a\na pipe p\na pipe q 1\na fork b\n"
    + numbered(100, "a fork uN\nuN relay p q 16 by splice")
    + "b relay q g 16 by splice\na relay f p 64 by splice"
  expect run_within(512 << 10, script) succeeds
}

test "a chain of copies needs no memory for the waits of its small writes" {
  var script = "file p0 \"x\"*49152\nfile p20\nprocess a\n"
  for pipe in 1..20 { script.add("a pipe p{pipe} 1\n") }
  for at in 0..20 {
    script.add("a fork u{at}\nu{at} relay p{at} p{at + 1} 15 by copy\n")
  }

  expect run_within(1 << 20, script) succeeds
}

// For each slot that comes free, one w goes in turn, and then every r joins its page.
test "waits that ended out of turn take no memory, even behind a long queue" {
  script = "pagesize 1024\nprocess a\na pipe p 1\na pipe s 1\na write p \"x\"*1024\n"
    + numbered(600, "a fork wN\nwN write p \"x\"*824")
    + numbered(200, "a fork rN\nrN relay s p 1 by copy")
    + "a write s \"x\"*200\na read p 1024\n".repeat(600)
  expect run_within(2 << 20, script) succeeds
}

// The files f and g share every page, so no write can ever join one.
test "a waiting write needs no memory for the shared pages that it was once behind" {
  lane = "process aN\naN pipe pN 1\naN fork bN\naN fork cN\naN relay f pN 1 by splice\n"
    + "bN relay f pN 1 by copy\ncN relay pN out@0 2 by copy"
  script = "pagesize 2\nfile f \"x\"*6000\nfile g\nfile out\nprocess a\na pipe t\na fork b\n"
    + "b relay t g 2 by splice\na relay f t 2 by splice\n"
    + numbered(30, lane)
  expect run_within(1 << 20, script) succeeds
}

test "the ends that exits gave up take no memory" {
  var script = ""
  for family in 0..20 {
    script.add("process a{family}\n" + numbered(50, "a{family} pipe p{family}-N 1"))
    script.add(numbered(50, "a{family} fork u{family}-N") + numbered(50, "u{family}-N exit"))
  }

  expect run_within(4 << 20, script) succeeds
}

test "a waiting relay needs no memory for the bytes that it has already written" {
  lane = "process aN\naN pipe pN 1\naN fork bN\nbN relay f pN 999999 by copy"
    + "\naN read pN 16384".repeat(15)
  script = "pagesize 16384\nfile f \"x\"*262145\n" + numbered(40, lane)
  expect run_within(3 << 20, script) succeeds
}

const network_file_pages = 1500

// A file flows down a long line of pipes. Each has a few relays that take from it, and some have
// one that feeds it from the file too, so that writes meet full rings and shared pages.
fn random_network(seed: u32) -> Text {
  var rng = random.new(seed)
  page_size = 2 + rng.below(7)
  pipes = 10 + rng.below(20)
  var script =
    "pagesize {page_size}\nfile f \"x\"*{network_file_pages * page_size}\nfile g\nprocess a\n"
      + numbered(pipes, "a pipe pN {1 + rng.below(2)}")
  var routes: List<Text> = ["f p0", "p{pipes - 1} g"]
  for pipe in 1..pipes {
    for _ in 0..=rng.below(2) { routes.push("p{pipe - 1} p{pipe}") }
    if rng.below(20) == 0 { routes.push("f p{pipe}") }
  }

  rng.shuffle(edit routes)
  copies = rng.below(5)
  for at, route in routes {
    way = if rng.below(4) < copies { "copy" } else { "splice" }
    script.add("a fork u{at}\nu{at} relay {route} {1 + rng.below(2 * page_size)} by {way}\n")
  }

  script
}

// The allowance has nothing for calls or waits, of which these runs make 100,000 or more. Every
// process holds every pipe, g gets a copy of f from each feed, and no hand has more than 16 bytes.
test "a network of relays needs memory only for its script and its pages" (seed: u32) {
  text = random_network(seed)
  script = parse(text)
  pages = network_file_pages * (1 + text.count("relay f "))
  held_pipes = script.pipes.size * script.processes.size
  expect run_within(1000 * script.lines.size + 400 * held_pipes + 150 * pages, text) succeeds
}
