type Few = Int where 0 <= it <= 20

// Each pair of values has just its least above it, so a search never has to pass over a pair.
fn expect_exact_pairs(minima: Minima) {
  pairs = minima.pairs else return
  expect pairs.values == minima.values.chunks(2).map(pair => min(pair[0], pair[pair.size - 1]))
  expect_exact_pairs(pairs.value)
}

test "it finds what a search of the whole list would" (first: List<Few>, changes: List<(u8, Few)>) {
  var minima = Minima(), plain = List<Size>()
  for value in first {
    minima.put(plain.size, value)
    plain.push(value)
  }

  for (pick, value) in changes {
    position = Int(pick) % (plain.size + 1)
    minima.put(position, value)
    plain.grow_to(position + 1, 0)
    plain[position] = value

    expect_exact_pairs(minima)
    for limit in -1..=20 {
      expect minima.first_within(limit) == plain.find_where(each => each <= limit)
    }
  }
}
