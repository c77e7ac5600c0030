// A list of numbers that finds the first one within a limit, without looking at all the others.

// `pairs` has the lesser of each two values, and so on up to a list of one.
pub type Minima { pub readonly values: List<Size>, pairs: Box<Minima>? }
  claim if @pairs is some(pairs) {
    pairs.values.size == (@values.size + 1) / 2
      and every position, value in @values { pairs.values[position / 2] <= value }
  } else {
    @values.size <= 1
  }

pub fn Minima.new() -> Minima { Minima { values: [], pairs: none } }

// Changes a value, or adds one at the end.
pub fn Minima.put(edit self, position: Size, value: Size) {
  require position <= @values.size
  claim @values.size == max(old @values.size, position + 1) and @values[position] == value
  claim every other in 0..old @values.size {
    other == position or @values[other] == (old @values)[other]
  }

  if position == @values.size { @values.push(value) } else { @values[position] = value }
  neighbor = if position % 2 == 0 { position + 1 } else { position - 1 }
  least = min(value, @values.get(neighbor) else value)
  if edit @pairs is some(pairs) {
    pairs.put(position / 2, least)
  } else if @values.size > 1 {
    @pairs = Box.of(Minima { values: [least], pairs: none })
  }
}

pub fn Minima.first_within(self, limit: Int) -> Size? {
  claim if result is some(found) { found < @values.size and @values[found] <= limit }
  claim every position in 0..(result else @values.size) { @values[position] > limit }

  start = if @pairs is some(pairs) { 2 * try pairs.first_within(limit) } else { 0 }
  start + try @values[start..].find_where(value => value <= limit)
}
