import ./parser { Parser }
import ./script { Script }

pub fn parse(text: Str) -> Script {
  var parser = Parser()
  for line in text.lines() { parser.add_line(line) }
  parser.finish()
}
