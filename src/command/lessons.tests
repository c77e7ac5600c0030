// The lessons in examples/, and the one in README.md.
import server/scenarios
import /src/main { expect_output, output_of, with_tool }

const zero_copy: [u8] = embed "../../examples/2-zero-copy.lab"
const dirty_pipe: [u8] = embed "../../examples/3-dirty-pipe.lab"
const dirty_pipe_output: [u8] = embed "../../test/dirty-pipe.out"
const interleave: [u8] = embed "../../examples/4-interleave.lab"
const forgotten_close: [u8] = embed "../../examples/5-forgotten-close.lab"
const copy_or_splice: [u8] = embed "../../examples/6-copy-or-splice.lab"
const nowait: [u8] = embed "../../examples/7-nowait.lab"
const readme: [u8] = embed "../../README.md"

test "the examples show what they say they do" with scenarios {
  with_tool(() => {
    expect output_of(zero_copy)
      .ends_with("0 copied, 32 moved, 32 shared; pages: 2 held, 2 at most\n")
    expect output_of(dirty_pipe) == dirty_pipe_output.utf8_lossy()
    expect output_of(interleave).contains(`read 8 bytes: "AAAAbbbb"`)
    expect output_of(forgotten_close).contains("wc is stuck at line 10")
    expect output_of(concat([forgotten_close, "sh close p.write"])).contains("sees the end")
    expect output_of(nowait).count("EAGAIN") == 4
    expect output_of(nowait).contains(`read 10 bytes: "abcdefghij"`)
    expect output_of(copy_or_splice).ends_with("""
      end of script
        line 12: saver relayed 70 bytes in 7 calls: 140 copied, 0 moved, 0 shared
        line 13: cat relayed 70 bytes in 7 calls: 140 copied, 0 moved, 0 shared
        line 20: keeper relayed 70 bytes in 4 calls: 6 copied, 64 moved, 0 shared
        line 21: sender relayed 70 bytes in 4 calls: 0 copied, 0 moved, 70 shared
        bytes: 286 copied, 64 moved, 70 shared; pages: 11 held, 11 at most

      """)
  })
}

fn part_of_readme(start: Str, end: Str) -> Text {
  text = readme.utf8_lossy()
  rest = text.cut_text(start).1 else panic("README.md has an example")
  rest.cut_text(end).0
}

test "the README's example runs as shown" with scenarios {
  expect_output("", part_of_readme("<<'END'\n", "END\n"), part_of_readme("```text\n", "```"))
}
