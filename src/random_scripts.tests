// Makes the random scripts that other tests run. Each kind aims at what the others seldom reach.
import random
import ./helpers { parse }
import ./script { Script }

// Lines that pass data are far likelier than those that close, so that a run lasts.
fn random_call(edit rng: random.Rng) -> Text {
  pipe = rng.below(3)
  other = (pipe + 1 + rng.below(2)) % 3
  file = "f{rng.below(2)}" + if rng.below(2) == 0 { "@{rng.below(10)}" } else { "" }
  count = 1 + rng.below(9)
  start = rng.below(26)
  longest = if rng.below(3) == 0 { 12 } else { 4 }
  text = "abcdefghijklmnopqrstuvwxyz0123456789+-"[start..start + rng.below(longest)]
  match rng.below(20) {
    0..=4 => "write p{pipe} \"{text}\""
    5..=7 => "read p{pipe} {count}"
    8..=9 => "splice p{pipe} p{other} {count}"
    10..=11 => "tee p{pipe} p{other} {count}"
    12..=13 => "splice {file} p{pipe} {count}"
    14..=15 => "splice p{pipe} {file} {count}"
    16 => "write {file} \"{text}\""
    17 => "read {file} {count}"
    18 => "close p{pipe}.read"
    else => "close p{pipe}.write"
  }
}

pub fn random_script(seed: u32) -> Text {
  var rng = random.new(seed)
  var script = "pagesize {1 + rng.below(6)}\nfile f0 \"ABCDEFGHI\"\nfile f1\nprocess u0\n"
  for pipe in 0..3 { script.add("u0 pipe p{pipe} {1 + rng.below(4)}\n") }
  var living: List<Int> = [0]
  for line in 1..70 {
    index = rng.below(living.size)
    if line < 3 or rng.below(9) == 0 {
      script.add("u{living[index]} fork u{line}\n")
      living.push(line)

      // As in a shell, each then closes an end. Otherwise a pipe would seldom lose its last reader.
      script.add("u{living[index]} close p0.read\nu{line} close p{rng.below(2)}.write\n")
    } else if living.size > 1 and rng.below(15) == 0 {
      script.add("u{living.remove(index)} exit\n")
    } else {
      script.add("u{living[index]} {random_call(edit rng)}\n")
    }
  }

  for process in living { script.add("u{process} exit\n") }
  script
}

// A crowd waits to add to p0 and p1, whose rings are short and whose last pages are often shared.
// Meanwhile u0 and the feeder take data out, and end the sharing by reads, by changes to the file
// and by closing p3. Only the feeder writes to p2, so that source can end.
pub fn random_crowded_script(seed: u32) -> Text {
  var rng = random.new(seed)
  page_size = 3 + rng.below(6)
  var script = "pagesize {page_size}\nfile f \"AB\"\nprocess u0\n"
  for pipe in 0..4 { script.add("u0 pipe p{pipe} {1 + rng.below(3) / 2}\n") }
  script.add("u0 fork feeder\nu0 close p2.write\nu0 close p3.write\n")
  script.add("feeder splice f p2 1\nfeeder write p3 \"C\"\n")
  for child in 1..=16 { script.add("u0 fork u{child}\nu{child} close p3.read\n") }

  for _ in 0..60 {
    process = "u{1 + rng.below(16)}"
    pipe = rng.below(2)
    source = [1 - pipe, 2][rng.below(2)]
    count = 1 + rng.below(page_size)
    script.add(match rng.below(24) {
      0..=6 => "{process} write p{pipe} \"x\"*{1 + rng.below(3)}\n"
      7..=8 => "{process} write p{pipe} \"y\"*{1 + rng.below(2 * page_size)}\n"
      9..=10 => "{process} tee p{source} p{pipe} {count}\n"
      11 => "{process} splice p{source} p{pipe} {count}\n"
      12..=13 => "{process} splice f p{pipe} {1 + rng.below(2)}\n"
      14..=17 => "feeder read p{rng.below(3)} {count}\n"
      18 => "u0 read p{rng.below(3)} {count}\n"
      19 => "u0 write f@0 \"z\"\n"
      20 => "u0 splice p{pipe} f@0 {page_size}\n"
      21 => "feeder tee p{pipe} p3 {count}\nu0 read p3 {count}\n"
      22 => "feeder close p2.write\n"
      else => ["u0 close p3.read\n", "feeder close p3.read\nfeeder close p3.write\n"][rng.below(2)]
    })
  }

  script
}

// Reaches what's too large for `random_script`: long rings and files, big pages, crowds of
// processes, counts in the thousands, and bytes that aren't letters.
pub fn random_large_script(seed: u32) -> Text {
  var rng = random.new(seed)
  page_size = [2, 3, 31, 32, 33, 100, 1001][rng.below(7)]
  var script = "pagesize {page_size}\nfile f0 \"AB~\"*{page_size * rng.below(5) + 1}\n"
  script.add("file f1\nprocess u0\n")
  for pipe in 0..2 {
    script.add("u0 pipe p{pipe} {[1, 5, 6, 10, 11, 20][rng.below(6)]}\n")
  }

  processes = 1 + rng.below(9)
  for child in 1..processes { script.add("u0 fork u{child}\n") }
  for _ in 0..25 {
    pipe = rng.below(2)
    pages = if page_size < 9 { rng.below(20) } else { rng.below(3) }
    count = max(pages * page_size + [-1, 0, 1, 8, 9, rng.below(page_size)][rng.below(6)], 1)
    pattern = ["x", "y", " ", `\n`, `\x7f`, `a\t\"\\\x1f\xff`][rng.below(6)]
    text = "\"{pattern}\"*{if pattern.size > 4 { count.ceil_div(6) } else { count }}"
    file = "f{rng.below(2)}" + if rng.below(2) == 0 { "@{rng.below(3 * page_size)}" } else { "" }
    call = match rng.below(14) {
      0..=3 => "write p{pipe} {text}"
      4..=5 => "read p{pipe} {count}"
      6 => "splice p{pipe} p{1 - pipe} {count}"
      7 => "tee p{pipe} p{1 - pipe} {count}"
      8 => "splice {file} p{pipe} {count}"
      9 => "splice p{pipe} {file} {count}"
      10 => "write {file} {text}"
      11 => "read {file} {count}"
      12 => "close p{pipe}.read"
      else => "close p{pipe}.write"
    }

    script.add("u{rng.below(processes)} {call}\n")
  }

  script
}

// Relays run among three pipes and three files, beside ordinary calls. Most processes keep only the
// ends of one route, and the others exit early, so that sources end and targets lose their readers.
pub fn random_relay_script(seed: u32) -> Text {
  var rng = random.new(seed)
  var script = "pagesize {1 + rng.below(6)}\nfile f0 \"ABCDEFGHI\"\nfile f1\nfile f2 \"JK\"\n"
  script.add("process sh\n")
  for pipe in 0..3 { script.add("sh pipe p{pipe} {1 + rng.below(3)}\n") }

  var living = List<(Text, (Int, Int)?)>()
  roamers = rng.below(4)
  for child in 0..9 {
    route: (Int, Int)? = if child < roamers { none } else { random_route(edit rng) }
    living.push(("u{child}", route))
    script.add("sh fork u{child}\n")
    (source, target) = route else continue
    for pipe in 0..3 {
      if pipe != source { script.add("u{child} close p{pipe}.read\n") }
      if pipe != target { script.add("u{child} close p{pipe}.write\n") }
    }
  }

  script.add("sh exit\n")
  for _ in 0..50 {
    if living.is_empty() { break }
    index = rng.below(living.size)
    (name, route) = living[index]
    command = match (rng.below(10), route) {
      (0, _) => "exit"
      (1..=2, some((source, _))) if source < 3 => "read p{source} {1 + rng.below(9)}"
      (1..=8, some(own)) => random_relay(own, edit rng)
      (1..=6, none) => random_call(edit rng)
      else => random_relay(random_route(edit rng), edit rng)
    }

    script.add("{name} {command}\n")
    if command == "exit" { _ = living.remove(index) }
  }

  for (name, _) in living { script.add("{name} exit\n") }
  script
}

// Places 0 to 2 are the pipes, and the rest are the files.
fn random_route(edit rng: random.Rng) -> (Int, Int) {
  source = rng.below(6)
  (source, (source + 1 + rng.below(5)) % 6)
}

fn random_relay(route: (Int, Int), edit rng: random.Rng) -> Text {
  way = if min(route.0, route.1) >= 3 or rng.below(2) == 0 { "copy" } else { "splice" }
  places = "{random_place(route.0, edit rng)} {random_place(route.1, edit rng)}"
  "relay {places} {1 + rng.below(9)} by {way}"
}

fn random_place(place: Int, edit rng: random.Rng) -> Text {
  if place < 3 { return "p{place}" }
  "f{place - 3}" + if rng.below(2) == 0 { "@{rng.below(6)}" } else { "" }
}

// One process hands a few bytes at a time among short rings. So a relay often meets a full one,
// whose last page may be shared with the relay's own source.
pub fn random_polling_script(seed: u32) -> Text {
  var rng = random.new(seed)
  var script = "pagesize {2 + rng.below(7)}\nfile f \"ABC\"\nprocess a\n"
  for pipe in 0..3 { script.add("a pipe p{pipe} {1 + rng.below(2)}\n") }
  for _ in 0..60 {
    pipe = rng.below(3)
    pipes = "p{pipe} p{(pipe + 1 + rng.below(2)) % 3}"
    count = 1 + rng.below(9)
    call = match rng.below(10) {
      0..=1 => "write p{pipe} \"{"abcd".first_bytes(1 + rng.below(4))}\""
      2..=3 => "read p{pipe} {count}"
      4 => "tee {pipes} {1 + rng.below(2)}"
      5 => "splice {pipes} 1"
      6 => "relay f@{rng.below(4)} p{pipe} {count} by copy"
      else => "relay {pipes} {count} by copy"
    }

    script.add("a {call} nowait\n")
  }

  script
}

// Each process waits at one of a few pipes with lines held up, which then use the pipes in any
// order. So one write sets off a cascade, in which many pipes stand in the lineup and are used
// again.
pub fn random_cascade_script(seed: u32) -> Text {
  var rng = random.new(seed), script = "pagesize 2\nprocess u0\n"
  for pipe in 0..5 { script.add("u0 pipe p{pipe} {1 + rng.below(3)}\n") }
  for child in 1..=12 {
    script.add("u0 fork u{child}\nu{child} read p{rng.below(5)} 1\n")
    for _ in 0..rng.below(7) {
      pipe = rng.below(5)
      pipes = "p{pipe} p{(pipe + 1 + rng.below(4)) % 5}"
      call = match rng.below(10) {
        0..=3 => "write p{pipe} \"x\""
        4..=5 => "write p{pipe} \"\""
        6 => "read p{pipe} 1"
        7 => "splice {pipes} 1 nowait"
        8 => "tee {pipes} 1"
        else => "close p{pipe}.read"
      }

      script.add("u{child} {call}\n")
    }

    if rng.below(3) == 0 { script.add("u{child} exit\n") }
  }

  for pipe in 0..5 { script.add("u0 write p{pipe} \"!\"\n") }
  script
}

// Marks about half of the lines that pass data.
pub fn with_some_nowait(script: Str, seed: u32) -> Text {
  var rng = random.new(~seed), marked = ""
  for line in script.lines() {
    passes_data = line.words().get(1) is some("write" | "read" | "splice" | "tee" | "relay")
    marked.add(if passes_data and rng.below(2) == 0 { "{line} nowait\n" } else { "{line}\n" })
  }

  marked
}

// Leaves only a few pages of the disk free at the start.
pub fn on_small_disk(text: Str, seed: u32) -> Script {
  script = parse(text)
  used = script.files.sum(plan => plan.contents.length().ceil_div(script.page_size))
  Script { ..script, max_disk_pages: used + seed % 4 }
}

// A disk is what keeps these runs short, since each relay between files may double the data.
pub fn relays_on_disk(seed: u32) -> Script {
  script = on_small_disk(random_relay_script(seed), seed)
  Script { ..script, max_disk_pages: script.max_disk_pages + [0, 8, 60][seed % 3] }
}

pub fn nowait_scripts(seed: u32) -> List<Script> {
  marked = [random_script(seed), random_crowded_script(seed), random_relay_script(seed)].map(
    text => on_small_disk(with_some_nowait(text, seed), seed)
  )
  marked + [parse(random_polling_script(seed))]
}
