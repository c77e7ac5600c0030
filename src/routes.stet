// Where the unfinished relays lead, so that one that would close a circle can be refused.
part proofs/routes

import ./script { Place }

// For each place, how many relays link it to each of its neighbors.
type Links { counts: Map<Place, Map<Place, Size>> = Map() }

// A file is one place here, so give it without an offset.
pub type Routes { ahead: Links, behind: Links }
  claim @ahead.has_no_circle()
  claim every from: Place, to: Place { @ahead.count(from, to) == @behind.count(to, from) }

// How many relays lead straight from one place to another.
pub spec fn Routes.count(self, from: Place, to: Place) -> Int { @ahead.count(from, to) }

pub fn Routes.new() -> Routes {
  claim every from: Place, to: Place { result.count(from, to) == 0 }

  Routes { ahead: Links {}, behind: Links {} }
}

// Returns false, and adds nothing, if the target already leads to the source.
pub fn Routes.add(edit self, source: Place, target: Place) -> Bool {
  claim every from: Place, to: Place {
    @count(from, to)
      == (old self).count(from, to) + if result and from == source and to == target { 1 } else { 0 }
  }

  claim result or identical(self, old self)

  side = @divide(source, target) else return false
  @ahead.add(source, target)
  @behind.add(target, source)
  proof closes_no_circle(old @ahead, source, target, @ahead, side, side.has(target))
  true
}

pub fn Routes.remove(edit self, source: Place, target: Place) {
  claim every from: Place, to: Place {
    @count(from, to)
      == (old self).count(from, to) - if from == source and to == target { 1 } else { 0 }
  }

  @ahead.remove(source, target)
  @behind.remove(target, source)
}

// Finds all that the target leads to, or all that leads to the source, unless one leads to the
// other. It searches from both ends, further each time, so that it costs about what the shorter
// search does. From one end only, a long chain that grows at the other would be searched for every
// link.
fn Routes.divide(self, source: Place, target: Place) -> Set<Place>? {
  claim if result is some(side) {
    side.has(source) != side.has(target) and @ahead.is_cut(side, side.has(target))
  }

  var budget = 1
  loop {
    if (@ahead.explore(target, source, budget) else @behind.explore(source, target, budget))
        is some(side) {
      return if side.has(source) and side.has(target) { none } else { side }
    }

    budget *= 2
  }
}

fn Links.add(edit self, from: Place, to: Place) {
  claim relinks(old self, from, to, 1, self)

  @counts.get_or_insert(from, Map()).get_or_insert(to, 0) += 1
}

fn Links.remove(edit self, from: Place, to: Place) {
  claim relinks(old self, from, to, -1, self)

  edit neighbors = @counts[from]
  neighbors[to] -= 1
  if neighbors[to] == 0 { _ = neighbors.swap_remove(to) }
}

// Finds the places that the start leads to, and stops early if the goal is one. Returns none if
// that means following more links than the budget.
fn Links.explore(self, start: Place, goal: Place, budget: Int) -> Set<Place>? {
  claim if result is some(found) { found.has(start) and (found.has(goal) or @stays_in(found)) }

  var found = Set.of([start]), pending: List<Place> = [start], followed = 0
  while pending.pop() is some(place) {
    invariant found.has(start) and every from: Place, to: Place {
      if found.has(from) and @count(from, to) > 0 { found.has(to) or pending.has(from) }
    }

    neighbors = @counts.get(place) else continue
    for neighbor, _ in neighbors {
      invariant found.has(start) and every from: Place, to: Place {
        if found.has(from) and @count(from, to) > 0 {
          found.has(to) or pending.has(from) or (from == place and _rest.has(to))
        }
      }

      if followed == budget { return none }
      followed += 1
      if found.has(neighbor) { continue }
      found.add(neighbor)
      if neighbor == goal { return found }
      pending.push(neighbor)
    }
  }

  found
}
