// Where the unfinished relays lead, so that one that would close a circle can be refused.
import ./script { Place }

// For each place, how many relays link it to each of its neighbors.
type Links { counts: Map<Place, Map<Place, Size>> = Map() }

// A file is one place here, so give it without an offset.
pub type Routes { ahead: Links, behind: Links }

pub fn Routes.new() -> Routes { Routes { ahead: Links {}, behind: Links {} } }

// Returns false, and adds nothing, if the target already leads to the source.
pub fn Routes.add(edit self, source: Place, target: Place) -> Bool {
  if @leads(target, source) { return false }
  @ahead.add(source, target)
  @behind.add(target, source)
  true
}

pub fn Routes.remove(edit self, source: Place, target: Place) {
  @ahead.remove(source, target)
  @behind.remove(target, source)
}

// Searches from both ends, further each time, so that it costs about what the shorter search does.
// From one end only, a long chain that grows at the other would be searched for every link.
fn Routes.leads(self, from: Place, to: Place) -> Bool {
  var budget = 1
  loop {
    if @ahead.explore(from, to, budget) is some(found) { return found.has(to) }
    if @behind.explore(to, from, budget) is some(found) { return found.has(from) }
    budget *= 2
  }
}

fn Links.add(edit self, from: Place, to: Place) {
  @counts.get_or_insert(from, Map()).get_or_insert(to, 0) += 1
}

fn Links.remove(edit self, from: Place, to: Place) {
  edit neighbors = @counts[from]
  neighbors[to] -= 1
  if neighbors[to] == 0 { _ = neighbors.swap_remove(to) }
}

// Finds the places that the start leads to, and stops early if the goal is one. Returns none if
// that means following more links than the budget.
fn Links.explore(self, start: Place, goal: Place, budget: Int) -> Set<Place>? {
  var found = Set.of([start]), pending: List<Place> = [start], followed = 0
  while pending.pop() is some(place) {
    neighbors = @counts.get(place) else continue
    for neighbor, _ in neighbors {
      if followed == budget { return none }
      followed += 1
      if found.has(neighbor) { continue }
      found.add(neighbor)
      if neighbor == goal { return found }
      pending.push(neighbor)
    }
  }

  found
}
