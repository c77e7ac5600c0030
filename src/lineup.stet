// The line of pipes that may have someone to wake.
import ./script { PipeId }

pub type Lineup { pub readonly pipes: Deque<PipeId>, is_in_line: List<Bool> }
  // No pipe has a second place.
  claim every pipe: Size {
    @pipes.items().count(each => each == pipe) == if @is_in_line.get(pipe) == true { 1 } else { 0 }
  }

pub fn Lineup.new(pipe_count: Size) -> Lineup {
  claim result.pipes.size == 0

  Lineup { pipes: Deque(), is_in_line: List.filled(pipe_count, false) }
}

// Sends a pipe to the back, unless it already has a place.
pub fn Lineup.add(edit self, pipe: PipeId) {
  spec was = (old @pipes).items()
  claim @pipes.items() == if was.has(pipe) { was } else { was + [pipe] }

  if not replace(edit @is_in_line[pipe], true) { @pipes.push_back(pipe) }
}

pub fn Lineup.remove_first(edit self) {
  require not @pipes.is_empty()
  claim @pipes.items() == (old @pipes).items()[1..]

  @is_in_line[@pipes[0]] = false
  @pipes.pop_front()
}
