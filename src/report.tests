import ./tokens { Tokens }

expect quote("a\"\\\n\té") == `"a\"\\\n\t\xc3\xa9"`
expect quote("ab" + "c".repeat(33) + "d".repeat(40) + "e") == `"ab" "c"*33 "d"*40 "e"`
expect quote("c".repeat(32)) == "\"{"c".repeat(32)}\""

test "escaped bytes read back as the same bytes" (bytes: List<u8>) {
  text = escape(bytes)
  var tokens = Tokens(text)
  expect tokens.quoted() == bytes
}
