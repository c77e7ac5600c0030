// pipelab [SCRIPT]
//
// Reads a whole script, and then runs it. Exits with 1 if the script has a mistake, with 2 if it
// can't be read or an option is wrong, and with 3 if output was lost.
import cli
import io
import system
import ./drawing
import ./parser { Parser }
import ./report
import ./scheduler { Scheduler }
import ./script { Script }
import ./tokens { Mistake }

type Detail = rings | steps | totals

// Runs a script of processes that pass data through pipes, and shows what's copied, moved or
// shared. Without SCRIPT, it reads standard input.
data Options {
  script: cli.FileOrDash?,
  show: Detail = :rings,  // how much to print
}

Options is cli.Cli { script as "SCRIPT", show as "--show" }

fn print_run(take script: Script, detail: Detail, print: fn([u8]) fails io.Error) {
  var run = Scheduler(script), text = ""
  if detail is :rings { drawing.start(run, edit text) }
  while run.step() is some(step) {
    if detail is :totals { continue }
    report.step(step, run, edit text)
    if detail is :rings { drawing.after(step, run, edit text) }
    print(text)
    text.clear()
  }

  report.summary(run, edit text)
  print(text)
}

fn main() -> u8 {
  options = cli.read<Options>("pipelab") catch e { return cli.report(e) }
  var parser = Parser()
  io.reader_or_stdin(options.script?.path()).each_line(line => parser.add_line(line)) catch e {
    return match e {
      Mistake(mistake) =>
        io.report(1, "pipelab: line {parser.line_number}: {system.unquoted_line(mistake.message)}")
      io.Error(reason) => io.report(2, "pipelab: {reason}")
    }
  }

  script = parser.finish()
  io.with_stdout(print => print_run(script, options.show, print)) catch e {
    return io.report(3, "pipelab: the output is incomplete: {e}")
  }

  0
}
