// Words for claims about a list of fragments, such as a ring's or a file's. None of this runs.
import ./pages { Fragment, Memory }

pub spec fn references(fragments: [Fragment], page: Int) -> Int {
  fragments.count(fragment => fragment.page == page)
}

// Whether each page's count has changed by just the references that the owner of these fragments
// has gained or lost.
pub spec fn keeps_count(before: Memory, had: [Fragment], after: Memory, has: [Fragment]) -> Bool {
  every page: Size {
    after.holders_of(page) - references(has, page)
      == before.holders_of(page) - references(had, page)
  }
}

pub spec fn listed(fragment: Fragment?) -> [Fragment] {
  if fragment is some(it) { [it] } else { [] }
}
