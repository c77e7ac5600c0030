import ./files { File }
import ./pages { Memory }
import ./parser { Parser }
import ./script { Data, Script }

pub fn parse(text: Str) -> Script {
  var parser = Parser()
  for line in text.lines() { parser.add_line(line) }
  parser.finish()
}

pub fn file_of(contents: [u8], edit memory: Memory) -> File {
  File(Data { pattern: Frozen.of(copy contents) }, edit memory)
}
