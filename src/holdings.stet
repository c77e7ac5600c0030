// Words for claims about a list of fragments, such as a ring's or a file's. None of this runs.
import ./pages { Fragment, Memory }

pub spec fn references(fragments: [Fragment], page: Int) -> Int {
  fragments.count(fragment => fragment.page == page)
}

// Whether each page's count has changed by just the references that the owner of these fragments
// has gained or lost.
pub spec fn keeps_count(before: Memory, had: [Fragment], after: Memory, has: [Fragment]) -> Bool {
  every page: Size {
    after.holders_of(page) - references(has, page)
      == before.holders_of(page) - references(had, page)
  }
}

// How many references to a page lie wholly within the fragments' first bytes.
pub spec fn used_up(fragments: [Fragment], bytes: Int, page: Int) -> Int {
  claim result >= 0

  first = fragments.first() else return 0
  if first.end - first.start > bytes { return 0 }
  rest = used_up(fragments[1..], bytes - (first.end - first.start), page)
  if first.page == page { rest + 1 } else { rest }
}

pub spec fn listed(fragment: Fragment?) -> [Fragment] {
  if fragment is some(it) { [it] } else { [] }
}

// The bytes that the fragments refer to, end to end.
pub spec fn joined(fragments: [Fragment], pages: [[u8]]) -> [u8] {
  fragments.flat_map(fragment => fragment.bytes_in(pages))
}

pub spec fn fit(fragments: [Fragment], memory: Memory) -> Bool {
  every fragment in fragments {
    fragment.end <= memory.page_size and fragment.page < memory.holders.size
  }
}

// Whether the fragments lie within their pages, and each is counted as a holder.
pub spec fn are_counted(fragments: [Fragment], memory: Memory) -> Bool {
  fit(fragments, memory)
    and every page: Size { references(fragments, page) <= memory.holders_of(page) }
}

// Whether each page that has a holder besides these fragments still has the same bytes.
pub spec fn spares_others(before: Memory, had: [Fragment], after: Memory) -> Bool {
  after.page_size == before.page_size
    and after.holders.size >= before.holders.size
    and every page in 0..before.holders.size {
      if before.holders_of(page) > references(had, page) {
        after.pages()[page] == before.pages()[page]
      }
    }
}

// Whether each page that was shared, or was listed as no longer so, is still one or the other.
pub spec fn lists_unshared(before: Memory, after: Memory) -> Bool {
  every page: Size {
    if before.holders_of(page) > 1 or before.unshared.has(page) {
      after.holders_of(page) > 1 or after.unshared.has(page)
    }
  }
}

// What every call owes the pipes and files that it isn't about.
pub spec fn plays_fair(before: Memory, had: [Fragment], after: Memory, has: [Fragment]) -> Bool {
  keeps_count(before, had, after, has)
    and spares_others(before, had, after)
    and fit(has, after)
    and lists_unshared(before, after)
}

pub proof fn same_pages_give_same_bytes(fragments: [Fragment], before: [[u8]], after: [[u8]]) {
  require every fragment in fragments { after.get(fragment.page) == before.get(fragment.page) }
  claim joined(fragments, after) == joined(fragments, before)
}

// Fragments that a call wasn't given still refer to the same bytes.
pub proof fn bystanders_are_unharmed(
  bystanders: [Fragment],
  before: Memory,
  had: [Fragment],
  after: Memory,
) {
  require spares_others(before, had, after), fit(bystanders, before)
  require every page: Size {
    references(had, page) + references(bystanders, page) <= before.holders_of(page)
  }

  claim joined(bystanders, after.pages()) == joined(bystanders, before.pages())

  // Each of their pages has a holder besides the call's fragments, so it was spared.
  same_pages_give_same_bytes(bystanders, before.pages(), after.pages())
}

pub proof fn joins_in_parts(front: [Fragment], back: [Fragment], pages: [[u8]]) {
  claim joined(front + back, pages) == joined(front, pages) + joined(back, pages)
}

pub proof fn splits_at(fragments: [Fragment], index: Int, pages: [[u8]]) {
  require 0 <= index < fragments.size
  claim joined(fragments, pages)
    == joined(fragments[..index], pages)
      + fragments[index].bytes_in(pages)
      + joined(fragments[index + 1..], pages)
}

pub proof fn adds_up(fragments: [Fragment], memory: Memory) {
  require fit(fragments, memory)
  claim joined(fragments, memory.pages()).size
    == fragments.sum(fragment => fragment.end - fragment.start)

  if fragments.size > 0 { adds_up(fragments[1..], memory) }
}
