// Comments, and the line breaks that could hide a line in one.
import server/scenarios
import /src/main { expect_mistake, expect_output }

const hides_the_rest = "in a comment hides the rest of the line; end lines with LF or CR LF"

test "a script whose lines end in bare carriage returns doesn't run as empty" with scenarios {
  expect_mistake("# lesson\rprocess a\ra pipe p\r", 1, "a carriage return {hides_the_rest}")
}

test "a script whose lines end in U+2028 doesn't run as empty" with scenarios {
  script = "# lesson\u{2028}process a\u{2028}a pipe p\u{2028}"
  expect_mistake(script, 1, "a line separator (U+2028) {hides_the_rest}")
}

test "the line whose comment hides something is named, and not one that hides nothing"
    with scenarios {
  script = "# this hides nothing\u{c} \u{2029}\u{b}\u{2028}\r\nprocess a\n"
    + "a pipe p # but this does\u{85} a write p \"hi\"\n"
  expect_mistake(script, 3, "a next-line character (U+0085) {hides_the_rest}")
}

test "a comment may end in U+2028" with scenarios {
  script = "pagesize 4 # small pages\u{2028}\nprocess a\na pipe p\na write p \"abcde\""
  expected = """
    line 3: a pipe p
      → holds both ends of p
    line 4: a write p "abcde"
      copied 4 bytes into new page #0
      copied 1 byte into new page #1, because the last page lacks room
      → wrote 5 bytes, too many to be guaranteed whole
    end of script
      bytes: 5 copied, 0 moved, 0 shared; pages: 2 held, 2 at most

    """
  expect_output("--show steps", script, expected)
}
