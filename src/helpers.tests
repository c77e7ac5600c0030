import ./files { File }
import ./pages { Memory }
import ./parser { Parser }
import ./script { Call, Data, Line, Script }

pub fn parse(text: Str) -> Script {
  var parser = Parser()
  for line in text.lines() { parser.add_line(line) }
  parser.finish()
}

pub fn file_of(contents: [u8], edit memory: Memory) -> File {
  File(Data { pattern: Frozen.of(copy contents) }, edit memory)
}

pub fn call_in(line: Line) -> Call {
  :call(call) = line.command else panic("the line isn't a relay")
  call
}
