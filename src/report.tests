import ./script { ProcessPlan }
import ./tokens { Tokens }

expect quote("a\"\\\n\té") == `"a\"\\\n\t\xc3\xa9"`
expect quote("ab" + "c".repeat(33) + "d".repeat(40) + "e") == `"ab" "c"*33 "d"*40 "e"`
expect quote("c".repeat(32)) == "\"{"c".repeat(32)}\""

type Few = Int where 0 <= it < 12

test "a crowd is six of its own names, in order, and a count of the rest" (ids: List<Few>) {
  script = Script {
    processes: List.filled_by(12, id => ProcessPlan { name: "{id}", is_forked: false }),
  }

  var crowd = Set<ProcessId>()
  for id in ids { crowd.add(id) }
  for id in [11, 0, 9, 2, 7, 4, 5] { crowd.add(id) }

  text = names(crowd, script)
  (listed, rest) = text.cut_text(" and ")
  named = listed.split_text(", ").map(name => name.to_int() else panic("each name is a number"))
  expect rest == "{crowd.size - 6} more" and named.size == 6 and Set.of(named).size == 6
  expect named.is_sorted() and named.all(id => crowd.has(id))
}

test "escaped bytes read back as the same bytes" (bytes: List<u8>) {
  text = escape(bytes)
  var tokens = Tokens(text)
  expect tokens.quoted() == bytes
}
