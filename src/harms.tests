// What a reader must be able to count on, however writers crowd a pipeline. These tests look only
// at what's read, and know nothing of pages or of when a write joins one.
import random
import ./helpers { parse }
import ./scheduler { Scheduler }
import ./script { Script }

const writers = "abc"

// Three writers send records to p, a splitter tees them to q and splices them to r, and two readers
// drain those. A record is a capital letter and then small ones, and has at most a page.
test "records arrive whole, in order and before the end, through a tee and a splice" (seed: u32) {
  var rng = random.new(seed)
  page_size = 1 + rng.below(8)
  var lines = List<Text>(), sent = List.filled<Text>(writers.size, ""), total = 0
  for _ in 0..20 {
    writer = rng.below(writers.size)
    name = writers[writer..writer + 1]
    record = name.upper_ascii() + name.repeat(rng.below(page_size))
    lines.push("{name} write p \"{record}\"")
    sent[writer].add(record)
    total += record.size
  }

  // Each of these takes at least a byte, so the last one has to see the end.
  var others = List<Text>()
  for _ in 0..=total {
    others.push("splitter tee p q 1\nsplitter splice p r 1")
    others.push("left read q {1 + rng.below(9)}")
    others.push("right read r {1 + rng.below(9)}")
  }

  for name in writers.chars { lines.push("{name} exit") }
  var script = "pagesize {page_size}\nprocess sh\nsh pipe p {1 + rng.below(3)}\n"
  for name in writers.chars { script.add("sh fork {name}\n") }
  script.add("sh close p.write\nsh pipe q 2\nsh pipe r 1\nsh fork splitter\n")
  script.add("sh close q.write\nsh close r.write\nsh fork left\nsh fork right\nsh exit\n")
  for line in lines {
    script.add("{line}\n")
    for _ in 0..rng.below(6) {
      if others.pop() is some(other) { script.add("{other}\n") }
    }
  }

  script.add(others.join("\n") + "\nsplitter exit\nleft exit\nright exit")
  var run = Scheduler(parse(script)), received = Map<Text, Text>(), saw_end = Set<Text>()
  while run.step() is some(step) {
    line = run.script.lines[step.line]
    if step.call is not some(:read(_, _, _)) { continue }
    reader = run.script.processes[line.process].name
    received.get_or_insert(reader, "").add(step.outcome.bytes_read().utf8_lossy())
    if step.outcome.stop is some(:end_of_data) {
      expect received[reader].size == total
      saw_end.add(reader)
    }
  }

  expect saw_end.size == 2 and received["left"] == received["right"]
  stream = received["left"].bytes
  for at, byte in stream {
    if byte is 'a'..='z' { expect at > 0 and stream[at - 1].lower_ascii() == byte }
  }

  for writer, name in writers.bytes {
    expect stream.filter(byte => byte.lower_ascii() == name) == sent[writer].bytes
  }

  expect run.machine.memory.pages_held() == 0
}

// A file goes down a line of relays, which begin in any order, to another on a disk that may fill.
// The last process then reads what's left in its pipe, if it doesn't exit first.
test "what relays take from a file arrives once and in order, or is reported lost" (seed: u32) {
  var rng = random.new(seed)
  page_size = 1 + rng.below(8)
  pipes = 1 + rng.below(4)
  book = List.filled_by(1 + rng.below(60), at => "{at},").join("")
  var text = "pagesize {page_size}\nfile book \"{book}\"\nfile out\nprocess sh\n"
  for pipe in 0..pipes { text.add("sh pipe p{pipe} {1 + rng.below(3)}\n") }

  var stages = List<Text>()
  is_drained = rng.below(2) == 0
  for stage in 0..=pipes {
    text.add("sh fork u{stage}\n")
    for pipe in 0..pipes {
      if pipe != stage - 1 { text.add("u{stage} close p{pipe}.read\n") }
      if pipe != stage { text.add("u{stage} close p{pipe}.write\n") }
    }

    source = if stage == 0 { "book" } else { "p{stage - 1}" }
    target = if stage == pipes { "out" } else { "p{stage}" }
    way = ["copy", "splice"][rng.below(2)]
    var lines = "u{stage} relay {source} {target} {1 + rng.below(20)} by {way}\n"
    if stage == pipes {
      lines.add("u{stage} read out 999\n")
      if is_drained { lines.add("u{stage} read {source} 999\n".repeat(book.size)) }
    }

    stages.push(lines + "u{stage} exit\n")
  }

  stages.push("sh exit\n")
  rng.shuffle(edit stages)
  book_pages = book.size.ceil_div(page_size)
  room = rng.below(2 * book_pages)
  var run = Scheduler(Script { ..parse(text + stages.join("")), max_disk_pages: book_pages + room })
  var arrived = List<u8>(), broken_pipes = Set<Size>()
  while run.step() is some(step) {
    if run.script.lines[step.line].command is :call(_) { arrived.extend(step.outcome.bytes_read()) }
    if step.outcome.stop is some(:no_readers(_)) { broken_pipes.add(step.line) }
  }

  expect arrived == book.first_bytes(if is_drained { book.size } else { room * page_size }).bytes
  expect run.tallies().size == pipes + 1
  for (line, tally) in run.tallies() {
    expect tally.in_hand == 0 and (tally.lost == 0 or broken_pipes.has(line))
  }
}

// One process feeds a line of pipes a little at a time, and tries its relays in any order.
test "relays that won't wait leave no gap in the data, however often they're tried" (seed: u32) {
  var rng = random.new(seed)
  pipes = 2 + rng.below(3)
  var text = "pagesize {1 + rng.below(8)}\nprocess a\n"
  for pipe in 0..pipes { text.add("a pipe p{pipe} {1 + rng.below(3)}\n") }
  for turn in 0..100 {
    pipe = rng.below(pipes)
    count = 1 + rng.below(20)
    way = ["copy", "splice"][rng.below(2)]
    text.add("a write p0 \"{turn},\"*{1 + rng.below(3)} nowait\n")
    text.add(
      if pipe == pipes - 1 {
        "a read p{pipe} {count} nowait\n"
      } else {
        "a relay p{pipe} p{pipe + 1} {count} by {way} nowait\n"
      }
    )
  }

  for pipe in reverse 0..pipes { text.add("a read p{pipe} 99 nowait\n") }
  var run = Scheduler(parse(text)), sent = List<u8>(), arrived = List<u8>()
  while run.step() is some(step) {
    expect step.outcome.stop is none | some(:would_wait(_, _))
    match run.script.lines[step.line].command {
      :call(:write(_, data)) =>
        sent.extend(data.pattern.repeat(data.repeats)[..step.outcome.passed])
      :call(_) => arrived.extend(step.outcome.bytes_read())
      :relay(_) => {}
    }
  }

  expect sent.size > 0 and arrived == sent
  expect run.tallies().all(entry => entry.1.in_hand == 0 and entry.1.lost == 0)
}
