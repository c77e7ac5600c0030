// Lemmas that carry a claim about one pipe or file to the whole machine.
part of machine

spec fn owned(machine: Machine, pipe: Int?, file: Int?) -> [Fragment] {
  (if pipe is some(id) { machine.pipes.get(id)?.fragments() else [] } else { [] })
    + (if file is some(id) { machine.files.get(id)?.fragments else [] } else { [] })
}

// The counts are exact, so a page of any other pipe or file has a holder besides these two.
proof fn others_keep_their_bytes(before: Machine, pipe: Int?, file: Int?, after: Memory) {
  spec had = owned(before, pipe, file)

  require spares_others(before.memory, had, after)

  claim every id, other in before.pipes {
    id == pipe or other.contents(after) == other.contents(before.memory)
  } by {
    prove every page: Size {
      references(had, page) + references(other.fragments(), page) <= before.memory.holders_of(page)
    } by {
      two_terms(before.pipes, id, pipe, each => references(each.fragments(), page))
      two_terms(before.files, none, file, each => references(each.fragments, page))
    }

    bystanders_are_unharmed(other.fragments(), before.memory, had, after)
  }

  claim every id, other in before.files {
    id == file or other.contents(after) == other.contents(before.memory)
  } by {
    prove every page: Size {
      references(had, page) + references(other.fragments, page) <= before.memory.holders_of(page)
    } by {
      two_terms(before.pipes, none, pipe, each => references(each.fragments(), page))
      two_terms(before.files, id, file, each => references(each.fragments, page))
    }
  }
}

// A sum of counts is at least any two of them. An index that's none or out of range adds nothing.
proof fn two_terms<T: Exact>(items: [T], one: Int?, other: Int?, count: fn(T) -> Int) {
  require every item in items { count(item) >= 0 }
  claim (if one is some(i) and 0 <= i < items.size { count(items[i]) } else { 0 })
      + (if other is some(j) and 0 <= j < items.size and other != one {
        count(items[j])
      } else {
        0
      })
    <= items.sum(count)
}

// A file's old bytes lay within its old pages, and its pages now fit on the disk just if its bytes
// do.
proof fn stays_on_disk(before: Machine, id: Size, now: File, after: Memory) {
  require id < before.files.size and after.page_size == before.memory.page_size
  require are_packed(now.fragments, after.page_size), fit(now.fragments, after)

  spec most = before.files[id].fragments.size + before.disk_pages - before.file_pages
  claim before.files[id].contents(before.memory).size
    <= before.files[id].fragments.size * after.page_size
  claim (now.fragments.size <= most) == (now.contents(after).size <= most * after.page_size)

  fewest_pages(before.files[id], before.memory, before.files[id].fragments.size)
  fewest_pages(now, after, most)
}

// The rule about the end, in terms of a source pipe's own fields.
proof fn unpack_the_end(machine: Machine, call: Call) {
  claim if call.pipes().0 is some(id) and machine.pipes.get(id) is some(pipe) {
    finds_the_end(machine, call) == (pipe.writers.size == 0 and pipe.ring.count == 0)
  }

  if call.pipes().0 is some(id) and machine.pipes.get(id) is some(pipe) and pipe.writers.size > 0 {
    prove machine.holds(pipe.writers.key_at(0), id, :write)
  }
}

// Whether a call of any kind has passed the right bytes and counted them, as `Machine.attempt`
// claims. The caller's ends have already been checked.
spec fn obeys_data_rules(
  before: Machine,
  call: Call,
  start: Progress,
  after: Machine,
  end: Progress,
  did_finish: Bool,
) -> Bool {
  offered = on_offer(before, call, start).size
  is_small = text_of(call).size <= before.memory.page_size
  is_clear = starts_within_file(before, call) and not lacks_room(before, call)
  if call is :read(_, limit, none) and did_finish and end.done != min(limit, offered) {
    return false
  }

  if did_finish and not reads_what_fits(before, call, end.done, after) { return false }
  if not can_attempt(call, start) { return true }
  if not did_finish and end.done == start.done and not changes_nothing(before, after) {
    return false
  }

  if not adds_to_totals(before, call, end.done - start.done, after) { return false }
  if is_clear and offered > 0 and end.done <= start.done { return false }
  passes_on_data(before, call, start, after, end)
    and if did_finish {
      call is not :write(_, _) or end.done == text_of(call).size
    } else {
      end.done == start.done
        or (call is :write(:pipe(_), _) and not is_small and end.done < text_of(call).size)
    }
}

// Whether a call has obeyed those rules, and has done nothing but pass data: each end has the same
// holders, and the scheduler is told of every wait that may be over. The caller makes no difference
// to such a call, so process 0 stands for any.
spec fn only_passes_data(
  before: Machine,
  call: Call,
  start: Progress,
  after: Machine,
  end: Progress,
  did_finish: Bool,
) -> Bool {
  obeys_data_rules(before, call, start, after, end, did_finish)
    and passes_on_ends(before, 0, call, after)
    and ends_no_other_wait(before, 0, call, after)
    and lists_unshared(before.memory, after.memory)
}

spec fn reaches_the_end(machine: Machine, call: Call) -> Bool {
  starts_within_file(machine, call) and finds_the_end(machine, call)
}

spec fn overflows_disk(machine: Machine, call: Call, progress: Progress) -> Bool {
  starts_within_file(machine, call)
    and on_offer(machine, call, progress).size > 0
    and lacks_disk(machine, call)
}

// Whether a read's bytes fit in a pipe's last page, and the read leaves that page with one holder.
spec fn joins_after_read(machine: Machine, source: Place, target: Int, limit: ByteCount) -> Bool {
  count = min(limit, on_offer(machine, :read(source, limit, none), Progress {}).size)
  page = page_with_room(machine, target, count) else return false
  read_from = owned(machine, if source is :pipe(pipe) { pipe } else { none }, none)
  machine.memory.holders_of(page) - used_up(read_from, limit, page) <= 1
}
