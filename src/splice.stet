// The calls that pass page references among pipes and files, in place of copying their bytes.
//
// Each passes as much as it can up to a limit, and returns how many bytes that was. If it can pass
// none, it fails with the source's Obstacle, or else the target's.
import ./files { File, are_packed, writes_in_parts }
import ./holdings {
  are_counted, bystanders_are_unharmed, fit, joined, joins_in_parts, plays_fair, splits_at,
}
import ./ledger { Ledger }
import ./pages { Memory, overwritten }
import ./pipes { Obstacle, Pipe }

// Whether a call has passed at least a byte of those on offer, and stopped only because it had to.
pub spec fn passes(offered: [u8], limit: Int, count: Int, target: Pipe) -> Bool {
  most = min(limit, offered.size)
  1 <= count <= most and (count == most or target.ring.count == target.ring.capacity())
}

// Shares the file's pages with the pipe.
pub fn file_to_pipe(
  file: File,
  offset: Size,
  edit target: Pipe,
  limit: Size,
  edit memory: Memory,
  edit ledger: Ledger,
) -> Size {
  require limit > 0
  proved require are_packed(file.fragments, memory.page_size),
    fit(file.fragments, memory),
    fit(target.fragments(), memory)
  claim memory.pages() == (old memory).pages()
  claim if succeeds {
    passes(file.contents(old memory)[offset..], limit, result, target)
      and target.contents(memory)
        == (old target).contents(old memory) + file.contents(old memory)[offset..offset + result]
  }

  claim if fails { identical(target, old target) }
  claim ledger.totals.shared == old ledger.totals.shared + if succeeds { result } else { 0 }
  claim ledger.totals.copied == old ledger.totals.copied and memory.has_same_bytes(old memory)
  claim succeeds
    == (offset < file.contents(old memory).size and (old target).write_obstacle() is none)
  claim plays_fair(old memory, (old target).fragments(), memory, target.fragments())

  if offset >= file.length(memory) { fail Obstacle.end_of_data }
  if target.write_obstacle() is some(obstacle) { fail obstacle }
  var done: Size = 0
  while done < limit and not target.ring.is_full() {
    invariant plays_fair(old memory, (old target).fragments(), memory, target.fragments())
    invariant memory.pages() == (old memory).pages()
    invariant done <= limit
      and offset + done <= file.contents(old memory).size
      and (done > 0 or not target.ring.is_full())
    invariant target.contents(memory)
      == (old target).contents(old memory) + file.contents(old memory)[offset..offset + done]
    invariant ledger.totals.shared == old ledger.totals.shared + done

    fragment = file.share(offset + done, limit - done, edit memory) else break
    done += fragment.length()
    ledger.record(:share, fragment.page, fragment.length())
    proof joins_in_parts(target.fragments(), [fragment], memory.pages())
    target.push(fragment)
  }

  done
}

// Moves whole fragments. One that the limit cuts in two ends up shared by both pipes.
pub fn pipe_to_pipe(
  edit source: Pipe,
  edit target: Pipe,
  limit: Size,
  edit memory: Memory,
  edit ledger: Ledger,
) -> Size {
  require limit > 0
  proved require are_counted(source.fragments(), memory), fit(target.fragments(), memory)
  claim memory.pages() == (old memory).pages()
  claim if succeeds {
    passes((old source).contents(old memory), limit, result, target)
      and target.contents(memory)
        == (old target).contents(old memory) + (old source).contents(old memory)[..result]
      and source.contents(memory) == (old source).contents(old memory)[result..]
  }

  claim if fails {
    identical(source, old source)
      and identical(target, old target)
      and ledger.totals == old ledger.totals
  }

  claim ledger.totals.moved + ledger.totals.shared
    == old ledger.totals.moved + old ledger.totals.shared + if succeeds { result } else { 0 }
  claim ledger.totals.copied == old ledger.totals.copied and memory.has_same_bytes(old memory)
  claim (fails Obstacle.end_of_data)
    == (old source.writers.size == 0 and old source.ring.count == 0)
  claim succeeds == (old source.ring.count > 0 and (old target).write_obstacle() is none)
  claim plays_fair(
    old memory,
    (old source).fragments() + (old target).fragments(),
    memory,
    source.fragments() + target.fragments(),
  )

  if (source.read_obstacle() else target.write_obstacle()) is some(obstacle) { fail obstacle }
  var done: Size = 0
  while done < limit and not target.ring.is_full() {
    invariant plays_fair(
      old memory,
      (old source).fragments() + (old target).fragments(),
      memory,
      source.fragments() + target.fragments(),
    )
    invariant memory.pages() == (old memory).pages()
    invariant are_counted(source.fragments(), memory)
    invariant done <= limit
      and done <= (old source).contents(old memory).size
      and (done > 0 or (source.ring.count > 0 and not target.ring.is_full()))
    invariant target.contents(memory)
      == (old target).contents(old memory) + (old source).contents(old memory)[..done]
    invariant source.contents(memory) == (old source).contents(old memory)[done..]
    invariant ledger.totals.moved + ledger.totals.shared
      == old ledger.totals.moved + old ledger.totals.shared + done

    count_before = source.ring.count
    fragment = source.take_front(limit - done, edit memory) else break
    was_split = source.ring.count == count_before
    done += fragment.length()
    ledger.record(if was_split { :share } else { :move }, fragment.page, fragment.length())
    proof joins_in_parts(target.fragments(), [fragment], memory.pages())
    target.push(fragment)
  }

  done
}

pub fn pipe_to_file(
  edit source: Pipe,
  edit file: File,
  offset: Size,
  limit: Size,
  edit memory: Memory,
  edit ledger: Ledger,
) -> Size {
  require limit > 0
  proved require are_packed(file.fragments, memory.page_size),
    are_counted(source.fragments() + file.fragments, memory)
  proved require offset <= file.contents(memory).size
  claim are_packed(file.fragments, memory.page_size)
  claim if succeeds {
    result == min(limit, (old source).contents(old memory).size)
      and file.contents(memory) == overwritten(
        (old file).contents(old memory),
        offset,
        (old source).contents(old memory)[..result],
      )
      and source.contents(memory) == (old source).contents(old memory)[result..]
  }

  claim if fails {
    identical(source, old source) and identical(file, old file) and identical(memory, old memory)
  }

  claim (fails Obstacle.end_of_data)
    == (old source.writers.size == 0 and old source.ring.count == 0)
  claim succeeds == (old source.ring.count > 0)
  claim plays_fair(
    old memory,
    (old source).fragments() + old file.fragments,
    memory,
    source.fragments() + file.fragments,
  )

  if source.read_obstacle() is some(obstacle) { fail obstacle }
  var done: Size = 0
  while done < limit {
    invariant plays_fair(
      old memory,
      (old source).fragments() + old file.fragments,
      memory,
      source.fragments() + file.fragments,
    )
    invariant are_packed(file.fragments, memory.page_size)
    invariant done <= limit and done <= (old source).contents(old memory).size
    invariant file.contents(memory) == overwritten(
      (old file).contents(old memory),
      offset,
      (old source).contents(old memory)[..done],
    )
    invariant source.contents(memory) == (old source).contents(old memory)[done..]

    fragment = source.take_front(limit - done, edit memory) else break
    length = fragment.length()
    spec before = memory
    spec had = file.fragments + [fragment]
    spec all = (old source).contents(old memory)
    prove fragment.bytes_in(memory.pages()) == all[done..done + length]
    prove all[..done] + all[done..done + length] == all[..done + length]
    proof writes_in_parts(
      (old file).contents(old memory),
      offset,
      all[..done],
      all[done..done + length],
    )
    file.receive(offset + done, fragment, edit memory, edit ledger)
    proof bystanders_are_unharmed(source.fragments(), before, had, memory)
    done += length
  }

  done
}

// Shares the source's oldest pages with the target, and leaves them in the source too.
pub fn tee(
  source: Pipe,
  edit target: Pipe,
  limit: Size,
  edit memory: Memory,
  edit ledger: Ledger,
) -> Size {
  require limit > 0
  proved require fit(source.fragments(), memory), fit(target.fragments(), memory)
  claim memory.pages() == (old memory).pages()
  claim if succeeds {
    passes(source.contents(old memory), limit, result, target)
      and target.contents(memory)
        == (old target).contents(old memory) + source.contents(old memory)[..result]
  }

  claim if fails { identical(target, old target) }
  claim ledger.totals.shared == old ledger.totals.shared + if succeeds { result } else { 0 }
  claim ledger.totals.copied == old ledger.totals.copied and memory.has_same_bytes(old memory)
  claim (fails Obstacle.end_of_data) == (source.writers.size == 0 and source.ring.count == 0)
  claim succeeds == (source.ring.count > 0 and (old target).write_obstacle() is none)
  claim plays_fair(old memory, (old target).fragments(), memory, target.fragments())

  if (source.read_obstacle() else target.write_obstacle()) is some(obstacle) { fail obstacle }
  var done: Size = 0, position = 0
  while done < limit and not target.ring.is_full() {
    invariant plays_fair(old memory, (old target).fragments(), memory, target.fragments())
    invariant memory.pages() == (old memory).pages()
    invariant 0 <= position <= source.ring.count
      and done <= limit
      and done <= source.contents(old memory).size
      and (done > 0 or not target.ring.is_full())
    invariant done == limit or done == joined(source.fragments()[..position], memory.pages()).size
    invariant target.contents(memory)
      == (old target).contents(old memory) + source.contents(old memory)[..done]

    original = source.ring.get(position) else break
    fragment = memory.share(original, 0, min(original.length(), limit - done))
    proof splits_at(source.fragments(), position, memory.pages())
    prove source.fragments()[..position + 1] == source.fragments()[..position] + [original]
    prove fragment.bytes_in(memory.pages())
      == source.contents(old memory)[done..done + fragment.length()]
    done += fragment.length()
    position += 1
    ledger.record(:share, fragment.page, fragment.length())
    proof joins_in_parts(target.fragments(), [fragment], memory.pages())
    target.push(fragment)
  }

  done
}
