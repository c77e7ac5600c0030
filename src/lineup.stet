// The pipes that may have someone to wake, in the order that they're looked at.
import ./script { PipeId }

pub type Lineup { pub readonly pipes: Deque<PipeId>, has_place: List<Bool> }
  // No pipe has a second place.
  claim every pipe: Size {
    @pipes.items().count(each => each == pipe) == if @has_place.get(pipe) == true { 1 } else { 0 }
  }

pub fn Lineup.new(pipe_count: Size) -> Lineup {
  claim result.pipes.size == 0

  Lineup { pipes: Deque(), has_place: List.filled(pipe_count, false) }
}

// Sends a pipe to the back, unless it already has a place.
pub fn Lineup.add(edit self, pipe: PipeId) {
  spec was = (old @pipes).items()
  claim @pipes.items() == if was.has(pipe) { was } else { was + [pipe] }

  if not replace(edit @has_place[pipe], true) { @pipes.push_back(pipe) }
}

pub fn Lineup.remove_first(edit self) {
  require not @pipes.is_empty()
  claim @pipes.items() == (old @pipes).items()[1..]

  @has_place[@pipes[0]] = false
  @pipes.pop_front()
}
