// Lemmas that carry a claim about one pipe or file to the whole machine.
part of machine

spec fn owned(machine: Machine, pipe: Int?, file: Int?) -> [Fragment] {
  (machine.pipes.get(pipe else -1)?.fragments() else [])
    + (machine.files.get(file else -1)?.fragments else [])
}

// The counts are exact, so a page of any other pipe or file has a holder besides these two.
proof fn others_keep_their_bytes(before: Machine, pipe: Int?, file: Int?, after: Memory) {
  spec had = owned(before, pipe, file)

  require spares_others(before.memory, had, after)

  claim every id, other in before.pipes {
    id == pipe or other.contents(after) == other.contents(before.memory)
  } by {
    prove every page: Size {
      references(had, page) + references(other.fragments(), page) <= before.memory.holders_of(page)
    } by {
      two_terms(before.pipes, id, pipe else -1, each => references(each.fragments(), page))
      two_terms(before.files, -1, file else -1, each => references(each.fragments, page))
    }

    bystanders_are_unharmed(other.fragments(), before.memory, had, after)
  }

  claim every id, other in before.files {
    id == file or other.contents(after) == other.contents(before.memory)
  } by {
    prove every page: Size {
      references(had, page) + references(other.fragments, page) <= before.memory.holders_of(page)
    } by {
      two_terms(before.pipes, -1, pipe else -1, each => references(each.fragments(), page))
      two_terms(before.files, id, file else -1, each => references(each.fragments, page))
    }

    bystanders_are_unharmed(other.fragments, before.memory, had, after)
  }
}

// A sum of counts is at least any two of them. An index that's out of range adds nothing.
proof fn two_terms<T: Exact>(items: [T], one: Int, other: Int, count: fn(T) -> Int) {
  require every item in items { count(item) >= 0 }
  claim (if 0 <= one < items.size { count(items[one]) } else { 0 })
      + (if 0 <= other < items.size and other != one { count(items[other]) } else { 0 })
    <= items.sum(count)
}

// The rule about the end, in terms of a pipe's own fields.
proof fn end_is_no_writers_and_no_fragments(machine: Machine, call: Call, id: Size) {
  require id < machine.pipes.size, call.pipes().0 == id

  spec pipe = machine.pipes[id]
  claim finds_the_end(machine, call) == (pipe.writers.size == 0 and pipe.ring.count == 0)

  if pipe.writers.size > 0 { prove machine.holds(pipe.writers.key_at(0), id, :write) }
}
