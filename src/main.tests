// Runs the real main on a simulated machine. These are the tests of its options and exit codes, and
// the helpers for those in command/, which has a file for each other subject.
import server/scenarios { CommandResult, run_command, start_command }
import ./helpers { parse }
import ./runs { compare_with_model }
import ./words { without_crowds }

const greeting = """
  process ann
  ann pipe p
  ann write p "hi"
  ann read p 9
  """

pub fn with_tool(scene: fn()) {
  scenarios.run(main, autostart: false, files: [("greeting.lab", greeting)], scene)
}

// Call this inside `with_tool`. The three after it start the tool themselves.
pub fn output_of(script: [u8]) -> Text { run_command("", input: script.utf8_lossy()).stdout }

pub fn expect_output(options: Str, script: Str, expected: Str) {
  with_tool(() => {
    result = run_command(options, input: script)
    expect result.exit_code == 0 and result.stderr == ""

    // The first line that differs is easier to read than the whole output.
    printed = without_crowds(result.stdout)
    lines = printed.lines()
    for at, line in expected.lines() { expect lines.get(at) == line }
    expect printed == expected
  })
}

// Expects what the model says, with each `--show`.
pub fn expect_plain_output(script: Str) {
  found = compare_with_model(parse(script))
  expect_output("--show totals", script, found.ending)
  expect_output("--show steps", script, found.steps + found.ending)
  expect_output("--show rings", script, found.rings + found.ending)
}

// A script with a mistake prints only this one message.
pub fn expect_mistake(script: Str, line: Int, message: Str, options: Str = "") {
  with_tool(() => {
    expect run_command(options, input: script)
      == CommandResult { exit_code: 1, stderr: "pipelab: line {line}: {message}\n" }
  })
}

test "a named script, a missing one and a wrong option" with scenarios {
  with_tool(() => {
    expect run_command("greeting.lab").stdout.contains(`→ read 2 bytes: "hi"`)
    for name in ["x", "missing.lab"] {
      expect run_command(name)
        == CommandResult { exit_code: 2, stderr: "pipelab: \"{name}\": no such file or folder\n" }
    }

    expect run_command("--show everything").exit_code == 2
    expect run_command("--help").stdout.contains("usage")
  })
}

test "a script with a mistake doesn't run at all" with scenarios {
  expect_mistake(greeting + "\nann read p", 5, "expected a count")
}

test "an unknown call is a mistake that lists the known ones" with scenarios {
  known = "pipe, fork, close, exit, write, read, splice or tee, or else a relay"
  expect_mistake("process a\na jump\n", 2, "expected a call: {known}")
}

test "a reader that goes away ends the tool with 141" with scenarios {
  with_tool(() => {
    process = start_command("greeting.lab")
    process.close_output()
    expect process.wait_for_exit(1m) == 141
  })
}
