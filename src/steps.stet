// What the scheduler tells of each step, for the report and the drawings.
import ./machine { Stop }
import ./script { Call }

pub type Timing = on_time | held_up | resumed | continued

// One attempt at a line's call, or at one of a relay's.
pub data Step {
  line: Size,   // a position in the script's lines
  call: Call?,  // A relay that's refused makes none.
  timing: Timing,
  outcome: Outcome,
}

pub data Outcome {
  passed: Size = 0,                    // bytes, in this step
  received: Frozen<List<u8>>? = none,  // what a read got
  stop: Stop? = none,

  // A write can take several steps. A relay's call may by then have only the rest of its text.
  write_size: Size = 0,
  earlier: Size = 0,  // bytes that it put in before this step
}

pub fn Outcome.bytes_read(self) -> [u8] {
  if @received is some(bytes) { bytes.value } else { [] }
}

// How many bytes of a write have gone in, in all its steps.
pub fn Outcome.written(self) -> Size { @earlier + @passed }

// A large write that put in some of its bytes is cut short, and doesn't fail.
pub spec fn Outcome.fails_with_eagain(self) -> Bool {
  @stop is some(:would_wait(_, _)) and @passed == 0
}
