fn quoted(line: Str) -> List<u8> {
  var tokens = Tokens(line)
  tokens.quoted()
}

test "a line has words and texts, and a # outside a text begins a comment" {
  var tokens = Tokens("  ann\twrite \"# 1\"*2# why")
  expect tokens.word("a name") == "ann" and tokens.word("a call") == "write"
  expect tokens.word("a pipe") fails Mistake { message: "expected a pipe" }
  expect tokens.quoted() == "# 1".bytes and tokens.eat("*")
  expect tokens.finish() fails Mistake { message: "expected the end of the line" }
  expect tokens.word("a count") == "2" and tokens.finish() == "ann\twrite \"# 1\"*2"
}

expect quoted(`"a\n\t\\\"\x00\xFfé"`) == ['a', 10, 9, '\\', '"', 0, 255, 0xc3, 0xa9]
expect quoted(`""`) == []

test "any bytes can be written as escapes" (bytes: List<u8>) {
  expect quoted("\"" + bytes.map(byte => `\x` + codec.hex([byte])).join("") + "\"") == bytes
}

test "a badly written text is refused" {
  expect quoted(each(`abc`, `"abc`, `"abc\`, `"\q"`, `"\x4"`, `"\xzz"`, "\"a\u{1b}\"")) fails _
}

test "each mistake in a text says what's wrong" {
  for (line, message) in [
    (`abc`, "expected text in double quotes"),
    (`"abc`, "the text has no closing quote"),
    (`"\q"`, `the escapes are \n, \t, \\, \" and \x with two hex digits`),
    ("\"a\u{1b}\"", `write a control character as an escape, such as \t or \x1b`),
  ] {
    expect quoted(line) fails Mistake { message: said } and said == message
  }
}
