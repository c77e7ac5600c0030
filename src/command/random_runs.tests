// The command prints just what the model says, for each kind of random script.
import random
import server/scenarios
import /src/helpers { parse }
import /src/main { expect_plain_output }
import /src/random_scripts {
  random_large_script, random_relay_script, random_script, with_some_nowait,
}
import /src/runs { compare_with_model }
import /src/scheduler { Scheduler }

// Relays between files can double the data again and again, and the model is slow on many pages.
fn first_lines_within(script: Str, max_pages: Int) -> Text {
  var run = Scheduler(parse(script))
  while run.step() is not none {}
  if run.machine.memory.peak_pages_held() <= max_pages { return script }
  first_lines_within(script.cut_last('\n').0, max_pages)
}

// Spreads each line to about 80 characters, and gives its text characters of two to four bytes.
fn with_long_lines(script: Str, seed: u32) -> Text {
  var rng = random.new(seed), widened = ""
  for line in script.lines() {
    wide = line.replace("c\"", "é€😀\"").replace("\"x", "\"é€😀")
    gap = " ".repeat(78 + rng.below(12) - wide.char_count())
    widened.add("\t{wide.replace_first(" ", gap)} # a comment\n")
  }

  widened
}

test "a random run prints just what the model says" (seed: u32) with scenarios {
  expect_plain_output(random_script(seed))
}

test "a random run with large pages, rings and crowds prints what the model says" (seed: u32)
    with scenarios {
  expect_plain_output(random_large_script(seed))
}

test "a random run with relays prints what the model says" (seed: u32) with scenarios {
  expect_plain_output(first_lines_within(random_relay_script(seed), 100))
}

test "a random run with nowait lines prints what the model says" (seed: u32) with scenarios {
  script = each(random_large_script(seed), random_relay_script(seed))
  expect_plain_output(first_lines_within(with_some_nowait(script, seed), 100))
}

test "a random run with long lines prints what the model says" (seed: u32) with scenarios {
  script = each(random_large_script(seed), random_relay_script(seed))
  expect_plain_output(first_lines_within(with_long_lines(script, seed), 100))
}

test "the large scripts reach each way to shorten the output" {
  var printed = ""
  for seed in 0..40 {
    found = compare_with_model(parse(random_large_script(u32(seed))))
    printed.add(found.rings + found.ending)
  }

  marks = ["more transfer", "more page", "(six names)", "up to slot", "█", "…", "↵", "¤", `"*33`]
  for mark in marks[..] + ["shared by 3", "too many to be", "never ran", "(readers", "(writers"] {
    expect printed.contains(mark)
  }
}
