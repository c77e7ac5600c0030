// Terms and lemmas for the claim that routes never form a circle.
part of routes

spec fn Links.count(self, from: Place, to: Place) -> Int { @counts.get(from)?.get(to) else 0 }

// Whether no link leads out of these places.
spec fn Links.stays_in(self, places: Set<Place>) -> Bool {
  every from: Place, to: Place {
    if places.has(from) and @count(from, to) > 0 { places.has(to) }
  }
}

// Whether this one link has gained so many relays, and no other has changed.
spec fn relinks(before: Links, source: Place, target: Place, change: Int, after: Links) -> Bool {
  every from: Place, to: Place {
    after.count(from, to)
      == before.count(from, to) + if from == source and to == target { change } else { 0 }
  }
}

// Whether a link leads from each of these places to the next.
spec fn Links.can_walk(self, walk: [Place]) -> Bool {
  every at in 1..walk.size { @count(walk[at - 1], walk[at]) > 0 }
}

spec fn Links.has_no_circle(self) -> Bool {
  every walk: [Place] {
    if walk.size > 1 and @can_walk(walk) { walk[0] != walk[walk.size - 1] }
  }
}

// Whether the places fall on two sides, with no link back from the far one. A search ahead finds
// the far side, and a search behind finds the near one.
spec fn Links.is_cut(self, side: Set<Place>, is_far: Bool) -> Bool {
  every from: Place, to: Place {
    if side.has(from) == is_far and @count(from, to) > 0 { side.has(to) == is_far }
  }
}

proof fn never_comes_back(
  links: Links,
  side: Set<Place>,
  is_far: Bool,
  walk: [Place],
  from: Int,
  to: Int,
) {
  require links.is_cut(side, is_far), links.can_walk(walk), 0 <= from <= to < walk.size
  claim if side.has(walk[from]) == is_far { side.has(walk[to]) == is_far }

  if from < to { never_comes_back(links, side, is_far, walk, from, to - 1) }
}

// A new link that crosses to the far side can't be part of a circle, since nothing comes back.
proof fn closes_no_circle(
  before: Links,
  source: Place,
  target: Place,
  after: Links,
  side: Set<Place>,
  is_far: Bool,
) {
  require before.has_no_circle(),
    before.is_cut(side, is_far),
    relinks(before, source, target, 1, after)
  require side.has(source) != is_far, side.has(target) == is_far
  claim after.has_no_circle()

  prove every walk: [Place] {
    if walk.size > 1 and after.can_walk(walk) { walk[0] != walk[walk.size - 1] }
  } by {
    if walk[0] == walk[walk.size - 1] {
      prove every at in 1..walk.size { before.count(walk[at - 1], walk[at]) > 0 } by {
        never_comes_back(after, side, is_far, walk, 0, at - 1)
        never_comes_back(after, side, is_far, walk, at, walk.size - 1)
      }
    }
  }
}
