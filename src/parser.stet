// Builds a Script a line at a time. README.md describes the language.
import ./pages { PageSize }
import ./pipes { End }
import ./ring { SlotCount }
import ./script {
  ByteCount, Call, Command, Data, FileId, FilePlan, Line, PipeId, PipePlan, Place, ProcessId,
  ProcessPlan, RelayPlan, Script, Way, default_slots, max_call_bytes,
}
import ./tokens { Tokens, mistake }

const keywords: List<Text> = ["pagesize", "process", "file"]
const name_bytes = ascii_set_where(c => c is 'a'..='z' | 'A'..='Z' | '0'..='9' | '_' | '-')
const commands = "a call: pipe, fork, close, exit, write, read, splice or tee, or else a relay"
const splice_needs_pipe = "splice needs a pipe on at least one side"

type Named = process(ProcessId) | pipe(PipeId) | file(FileId)

pub type Parser {
  script: Script,
  names: Map<Text, Named>,
  exited: Set<ProcessId>,
  file_pages: Size,                // that the files start with
  has_begun: Bool,                 // whether an earlier line had more than a comment
  pub readonly line_number: Size,  // of the latest line
}

pub fn Parser.new() -> Parser {
  Parser {
    script: Script {},
    names: Map(),
    exited: Set(),
    file_pages: 0,
    has_begun: false,
    line_number: 0,
  }
}

pub fn Parser.finish(take self) -> Script { @script }

// Fails with a Mistake, after which the parser is of no more use.
pub fn Parser.add_line(edit self, line: [u8]) {
  @line_number += 1
  var tokens = Tokens(line.utf8() else fail mistake("the line isn't UTF-8"))
  if tokens.is_at_end() {
    _ = tokens.finish()  // A comment can have a mistake too.
    return
  }

  first = tokens.word("the name of a process")
  match first {
    "pagesize" => {
      if @has_begun { fail mistake("pagesize has to come before everything else") }
      @script.page_size = PageSize.of(number(edit tokens, "a page size"))
        else fail mistake("a page has from 1 to 65,536 bytes")
    }
    "process" => _ = @add_process(edit tokens, is_forked: false)
    "file" => @add_file(edit tokens)
    else => {
      :process(process) = @look_up(first) else fail mistake("{first} isn't a process")
      if @exited.has(process) { fail mistake("{first} has already exited") }
      command = @command(edit tokens)
      if command is :call(:exit) { @exited.add(process) }
      is_nowait = passes_data(command) and tokens.eat_word("nowait")
      text = tokens.finish()
      @script.lines.push(Line { number: @line_number, text, process, command, is_nowait })
    }
  }

  _ = tokens.finish()
  @has_begun = true
}

fn Parser.command(edit self, edit tokens: Tokens) -> Command {
  word = tokens.word(commands)
  if word == "relay" { :relay(@relay(edit tokens)) } else { :call(@call(word, edit tokens)) }
}

fn Parser.call(edit self, word: Str, edit tokens: Tokens) -> Call {
  match word {
    "pipe" => :pipe(@add_pipe(edit tokens))
    "fork" => :fork(@add_process(edit tokens, is_forked: true))
    "close" => @close(edit tokens)
    "exit" => :exit
    "write" => :write(@place(edit tokens), data(edit tokens))
    "read" => :read(@place(edit tokens), byte_count(edit tokens), none)
    "splice" => match @two_places(edit tokens) {
      (:pipe(source), target) => :splice_from_pipe(source, target, byte_count(edit tokens))
      (:file(file, offset), :pipe(target)) =>
        :splice_from_file(file, offset, target, byte_count(edit tokens))
      (:file(_, _), :file(_, _)) => fail mistake(splice_needs_pipe)
    }
    "tee" => {
      (:pipe(source), :pipe(target)) =
        @two_places(edit tokens) else fail mistake("tee needs two pipes")
      :tee(source, target, byte_count(edit tokens))
    }
    else => fail mistake("expected {commands}")
  }
}

fn Parser.relay(self, edit tokens: Tokens) -> RelayPlan {
  (source, target) = @two_places(edit tokens)
  if source.without_offset() == target.without_offset() {
    fail mistake("a file can't be relayed to itself")
  }

  limit = byte_count(edit tokens)
  way = relay_way(edit tokens)
  if way is :by_splice and source is :file(_, _) and target is :file(_, _) {
    fail mistake(splice_needs_pipe)
  }

  RelayPlan { source, target, limit, way }
}

fn Parser.add_process(edit self, edit tokens: Tokens, is_forked: Bool) -> ProcessId {
  process = @script.processes.size
  name = @declare(edit tokens, :process(process))
  @script.processes.push(ProcessPlan { name, is_forked })
  process
}

fn Parser.add_file(edit self, edit tokens: Tokens) {
  name = @declare(edit tokens, :file(@script.files.size))
  contents = if tokens.is_at_end() { Data { pattern: Frozen.of([]) } } else { data(edit tokens) }
  @file_pages += contents.length().ceil_div(@script.page_size)
  if @file_pages > @script.disk_pages() {
    needed = @file_pages.with_commas()
    fail mistake(
      "the files need {needed} pages, and the disk has {@script.disk_pages().with_commas()}"
    )
  }

  @script.files.push(FilePlan { name, contents })
}

fn Parser.add_pipe(edit self, edit tokens: Tokens) -> PipeId {
  pipe = @script.pipes.size
  name = @declare(edit tokens, :pipe(pipe))
  wanted = if tokens.is_at_end() { default_slots } else { number(edit tokens, "a number of slots") }
  slots = SlotCount.of(wanted) else fail mistake("a pipe has from 1 to 256 slots")
  @script.pipes.push(PipePlan { name, slots })
  pipe
}

// Reads a new name, and gives it its meaning.
fn Parser.declare(edit self, edit tokens: Tokens, meaning: Named) -> Text {
  name = tokens.word("a new name")
  if not name.bytes.all(byte => name_bytes.has(byte)) {
    fail mistake("a name may only have ASCII letters, digits, _ and -")
  }

  if keywords.has(name) or @names.has(name) { fail mistake("the name {name} is taken") }
  @names[name] = meaning
  name
}

fn Parser.look_up(self, name: Str) -> Named {
  @names.get(name) else fail mistake("no earlier line makes anything called \"{name}\"")
}

fn Parser.close(self, edit tokens: Tokens) -> Call {
  ends = "an end of a pipe, as in p.read or p.write"
  word = tokens.word(ends)
  (name, some(end)) = word.cut('.') else fail mistake("expected {ends}")
  :pipe(pipe) = @look_up(name) else fail mistake("{name} isn't a pipe")
  :close(pipe, End.from_name(end) else fail mistake("expected {ends}"))
}

// Reads PIPE, FILE or FILE@OFFSET.
fn Parser.place(self, edit tokens: Tokens) -> Place {
  word = tokens.word("a pipe or a file")
  (name, after) = word.cut('@')
  match @look_up(name) {
    :process(_) => fail mistake("{name} isn't a pipe or a file")
    :pipe(pipe) => if after is none { :pipe(pipe) } else { fail mistake("a pipe has no offsets") }
    :file(file) => {
      digits = after else return :file(file, none)
      if digits.parse_digits(10) is some(number) and Size.of(number) is some(offset) {
        return :file(file, offset)
      }

      fail mistake("expected an offset in the file after @")
    }
  }
}

fn Parser.two_places(self, edit tokens: Tokens) -> (Place, Place) {
  source = @place(edit tokens)
  target = @place(edit tokens)
  if source is :pipe(_) and source == target { fail mistake("a pipe can't be its own target") }
  (source, target)
}

fn passes_data(command: Command) -> Bool {
  command is not :call(:pipe(_) | :fork(_) | :close(_, _) | :exit)
}

fn number(edit tokens: Tokens, wanted: Str) -> Int {
  tokens.word(wanted).parse_digits(10) else fail mistake("expected {wanted}")
}

fn byte_count(edit tokens: Tokens) -> ByteCount {
  ByteCount.of(number(edit tokens, "a count"))
    else fail mistake("a count is from 1 to {max_call_bytes.with_commas()}")
}

fn relay_way(edit tokens: Tokens) -> Way {
  ways = `"by copy" or "by splice"`
  if tokens.word(ways) != "by" { fail mistake("expected {ways}") }
  match tokens.word(ways) {
    "copy" => :by_copy
    "splice" => :by_splice
    else => fail mistake("expected {ways}")
  }
}

// Reads "TEXT" or "TEXT" * COUNT.
fn data(edit tokens: Tokens) -> Data {
  pattern = tokens.quoted()
  repeats: ByteCount = if tokens.eat("*") { byte_count(edit tokens) } else { 1 }
  if pattern.size > max_call_bytes / repeats {
    fail mistake("a text has at most {max_call_bytes.with_commas()} bytes")
  }

  Data { pattern: Frozen.of(pattern), repeats }
}
