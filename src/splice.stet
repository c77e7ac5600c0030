// The calls that pass page references among pipes and files, in place of copying their bytes.
//
// Each passes as much as it can up to a limit, and returns how many bytes that was. If it can pass
// none, it fails with the source's Obstacle, or else the target's.
import ./files { File }
import ./holdings { keeps_count }
import ./ledger { Ledger }
import ./pages { Memory }
import ./pipes { Obstacle, Pipe }

// Shares the file's pages with the pipe.
pub fn file_to_pipe(
  file: File,
  offset: Size,
  edit target: Pipe,
  limit: Size,
  edit memory: Memory,
  edit ledger: Ledger,
) -> Size {
  require limit > 0
  claim ledger.totals.copied == old ledger.totals.copied and memory.has_same_bytes(old memory)
  claim succeeds == (offset < file.length(old memory) and (old target).write_obstacle() is none)
  claim keeps_count(old memory, (old target).fragments(), memory, target.fragments())

  if offset >= file.length(memory) { fail Obstacle.end_of_data }
  if target.write_obstacle() is some(obstacle) { fail obstacle }
  var done: Size = 0
  while done < limit and not target.ring.is_full() {
    invariant keeps_count(old memory, (old target).fragments(), memory, target.fragments())

    fragment = file.share(offset + done, limit - done, edit memory) else break
    done += fragment.length()
    ledger.record(:share, fragment.page, fragment.length())
    target.push(fragment)
  }

  done
}

// Moves whole fragments. One that the limit cuts in two ends up shared by both pipes.
pub fn pipe_to_pipe(
  edit source: Pipe,
  edit target: Pipe,
  limit: Size,
  edit memory: Memory,
  edit ledger: Ledger,
) -> Size {
  require limit > 0
  claim ledger.totals.copied == old ledger.totals.copied and memory.has_same_bytes(old memory)
  claim (fails Obstacle.end_of_data)
    == (old source.writers.size == 0 and old source.ring.count == 0)
  claim succeeds == (old source.ring.count > 0 and (old target).write_obstacle() is none)
  claim keeps_count(
    old memory,
    (old source).fragments() + (old target).fragments(),
    memory,
    source.fragments() + target.fragments(),
  )

  if (source.read_obstacle() else target.write_obstacle()) is some(obstacle) { fail obstacle }
  var done: Size = 0
  while done < limit and not target.ring.is_full() {
    invariant keeps_count(
      old memory,
      (old source).fragments() + (old target).fragments(),
      memory,
      source.fragments() + target.fragments(),
    )

    count_before = source.ring.count
    fragment = source.take_front(limit - done, edit memory) else break
    was_split = source.ring.count == count_before
    done += fragment.length()
    ledger.record(if was_split { :share } else { :move }, fragment.page, fragment.length())
    target.push(fragment)
  }

  done
}

pub fn pipe_to_file(
  edit source: Pipe,
  edit file: File,
  offset: Size,
  limit: Size,
  edit memory: Memory,
  edit ledger: Ledger,
) -> Size {
  require limit > 0
  claim (fails Obstacle.end_of_data)
    == (old source.writers.size == 0 and old source.ring.count == 0)
  claim succeeds == (old source.ring.count > 0)
  claim keeps_count(
    old memory,
    (old source).fragments() + old file.fragments,
    memory,
    source.fragments() + file.fragments,
  )

  if source.read_obstacle() is some(obstacle) { fail obstacle }
  var done: Size = 0
  while done < limit {
    invariant keeps_count(
      old memory,
      (old source).fragments() + old file.fragments,
      memory,
      source.fragments() + file.fragments,
    )

    fragment = source.take_front(limit - done, edit memory) else break
    length = fragment.length()
    file.receive(offset + done, fragment, edit memory, edit ledger)
    done += length
  }

  done
}

// Shares the source's oldest pages with the target, and leaves them in the source too.
pub fn tee(
  source: Pipe,
  edit target: Pipe,
  limit: Size,
  edit memory: Memory,
  edit ledger: Ledger,
) -> Size {
  require limit > 0
  claim ledger.totals.copied == old ledger.totals.copied and memory.has_same_bytes(old memory)
  claim (fails Obstacle.end_of_data) == (source.writers.size == 0 and source.ring.count == 0)
  claim succeeds == (source.ring.count > 0 and (old target).write_obstacle() is none)
  claim keeps_count(old memory, (old target).fragments(), memory, target.fragments())

  if (source.read_obstacle() else target.write_obstacle()) is some(obstacle) { fail obstacle }
  var done: Size = 0, position = 0
  while done < limit and not target.ring.is_full() {
    invariant keeps_count(old memory, (old target).fragments(), memory, target.fragments())

    original = source.ring.get(position) else break
    fragment = memory.share(original, 0, min(original.length(), limit - done))
    done += fragment.length()
    position += 1
    ledger.record(:share, fragment.page, fragment.length())
    target.push(fragment)
  }

  done
}
