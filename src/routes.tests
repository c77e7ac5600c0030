import tasks

type Few = Int where 0 <= it < 4
type Spot = pipe(Few) | file(Few)
type Change = begin(Spot, Spot) | finish(u8)

fn place_of(spot: Spot) -> Place {
  match spot {
    :pipe(id) => :pipe(id)
    :file(id) => :file(id, none)
  }
}

pub fn plainly_leads(links: [(Place, Place)], from: Place, to: Place) -> Bool {
  var reached = Set.of([from])
  for _ in links {
    for (source, target) in links {
      if reached.has(source) { reached.add(target) }
    }
  }

  reached.has(to)
}

test "a route is refused just when its target leads to its source" (changes: List<Change>) {
  var routes = Routes(), links = List<(Place, Place)>()
  for change in changes {
    match change {
      :begin(from, to) => {
        (source, target) = (place_of(from), place_of(to))
        is_safe = not plainly_leads(links, target, source)
        expect routes.add(source, target) == is_safe
        if is_safe { links.push((source, target)) }
      }
      :finish(which) => if not links.is_empty() {
        (source, target) = links.remove(Int(which) % links.size)
        routes.remove(source, target)
      }
    }
  }
}

test "a route stays until the last relay on it has finished" {
  var routes = Routes()
  expect routes.add(:pipe(0), :pipe(1)) and routes.add(:pipe(0), :pipe(1))
  routes.remove(:pipe(0), :pipe(1))
  expect not routes.add(:pipe(1), :pipe(0))
  routes.remove(:pipe(0), :pipe(1))
  expect routes.add(:pipe(1), :pipe(0))
}

const chain_links = 20_000

// Makes every other link first, so that each later one has a route at both of its ends.
fn can_close_chain(is_backward: Bool) -> Bool {
  var routes = Routes()
  for first in 0..2 {
    for step in first..chain_links by 2 {
      link = if is_backward { chain_links - 1 - step } else { step }
      _ = routes.add(:pipe(link), :pipe(link + 1))
    }
  }

  routes.add(:pipe(chain_links), :pipe(0))
}

test "a long chain is quick to make from either end, and can't be closed" {
  is_backward = each(false, true)
  expect not tasks.isolated(tasks.Limits { cpu: :total(2s) }, () => can_close_chain(is_backward))
}
