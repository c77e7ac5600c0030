// Terms and lemmas for the claim that nobody who could go on without a slot is overlooked.
part of bypass

spec fn Bypass.need_of(self, process: Size, pipe: Size) -> Int? {
  some(:writer(its_pipe, position)) = try @entries.get(process) else return none
  if its_pipe == pipe { try @watches.get(pipe)?.needs.values.get(position) } else { none }
}

spec fn Bypass.source_of(self, process: Size) -> Size? {
  some(:taker(source, _)) = try @entries.get(process) else return none
  source
}

// Whether every process is still watched for the same thing, apart from this one if one is given.
pub spec fn keeps_others(before: Bypass, process: Size?, after: Bypass) -> Bool {
  every other: Size, pipe: Size {
    other == process
      or (after.need_of(other, pipe) == before.need_of(other, pipe)
        and after.source_of(other) == before.source_of(other))
  }
}

pub spec fn Bypass.is_idle(self, pipe: Size) -> Bool {
  @watches.get(pipe) is not some(watch) or (watch.needs.values.size == 0 and watch.takers.size == 0)
}

spec fn Bypass.is_blocked(self, page: Size, pipe: Size) -> Bool { @blocked.has((page, pipe)) }

// If a writer fits in the pipe's last page, the pipe has a joiner, or is noted under that page,
// which is shared or is among those still to be looked at.
spec fn Bypass.has_joiner(self, machine: Machine, pipe: Size, pages: [Size]) -> Bool {
  watch = @watches.get(pipe) else return true
  watch.joiner is not none or every need in watch.needs.values {
    if page_with_room(machine, pipe, need) is some(page) {
      @is_blocked(page, pipe) and (machine.memory.holders_of(page) > 1 or pages.has(page))
    }
  }
}

spec fn Bypass.has_released(self, machine: Machine, pipe: Size) -> Bool {
  not has_ended(machine, pipe) or (@watches.get(pipe)?.takers.size else 0) == 0
}

pub spec fn has_same_watch(before: Bypass, pipe: Size, after: Bypass) -> Bool {
  identical(after.watches.get(pipe), before.watches.get(pipe))
}

// Whether the only change to any pipe's Watch is that writers have gone.
pub spec fn only_forgets(before: Bypass, after: Bypass) -> Bool {
  identical(after.blocked, before.blocked)
    and after.watches.size == before.watches.size
    and every pipe, now in after.watches {
      was = before.watches[pipe]
      now.joiner == was.joiner
        and now.takers.size == was.takers.size
        and now.needs.values.size == was.needs.values.size
        and every position, need in now.needs.values {
          need == gone or need == was.needs.values[position]
        }
    }
}

// After a call, only the pipes that it used and the pages that it listed need another look.
pub proof fn falls_behind(
  was: Bypass,
  before: Machine,
  used: [PipeId],
  now: Bypass,
  after: Machine,
) {
  require was.is_up_to_date(before, [], []), only_forgets(was, now)
  require after.memory.page_size == before.memory.page_size
  require every pipe: Size { used.has(pipe) or only_gains_holders(before, pipe, after) }
  require every page: Size {
    if before.memory.holders_of(page) > 1 {
      after.memory.holders_of(page) > 1 or after.memory.unshared.has(page)
    }
  }

  claim now.is_up_to_date(after, used, after.memory.unshared)
}

pub proof fn finds_everyone(
  bypass: Bypass,
  machine: Machine,
  process: Size,
  call: Call,
  left: Int,
) {
  require bypass.is_up_to_date(machine, [], []), bypass.first() is none
  require bypass.watches_for(process, call, left, machine.memory.page_size)
  claim not needs_no_slot(machine, call, left)
}
