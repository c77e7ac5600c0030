// A script, with its names resolved: what exists at the start, and the calls that processes make.
import ./pages { PageSize }
import ./pipes { End }
import ./ring { SlotCount }

// These are far below Linux's 4,096 and 16, so that a few words fill a ring that fits on a screen.
const default_page_size = 16
pub const default_slots = 4

// The most that Linux passes in one call, which is just under 2 GiB.
pub const max_call_bytes = 0x7fff_f000

const max_disk_bytes = 1 << 30

pub type ByteCount = Int where 1 <= it <= max_call_bytes

// Each is a position in one of a Script's lists.
pub type ProcessId = Size
pub type PipeId = Size
pub type FileId = Size

// Repeats are only written out when they're needed, so a long script of large writes stays small.
// The pattern is shared, so that a call is cheap to copy however often it's attempted.
pub data Data { pattern: Frozen<List<u8>>, repeats: ByteCount = 1 }

pub fn Data.length(self) -> Int { @pattern.size * @repeats }

// Writes out just the bytes at an offset, as many as there are up to the limit.
pub fn Data.part(self, offset: Size, limit: Size) -> List<u8> {
  require offset <= @length()
  claim result == @pattern.repeat(@repeats)[offset..].first_items(limit)

  count = min(limit, @length() - offset)
  if count == 0 { return [] }

  // One round of the pattern, from the offset's place in it, is doubled until there's enough.
  start = offset % @pattern.size
  var part = copy @pattern[start..].first_items(count)
  part.extend(@pattern[..start].first_items(count - part.size))
  while part.size < count {
    invariant part.size == count or (0 < part.size < count and part.size % @pattern.size == 0)
    invariant every at, byte in part { byte == @pattern[(offset + at) % @pattern.size] }

    part.extend(copy part.first_items(count - part.size))
  }

  proof goes_around(@pattern, @repeats)
  part
}

proof fn goes_around(pattern: [u8], repeats: Int) {
  require pattern.size > 0, repeats >= 0
  claim every at, byte in pattern.repeat(repeats) { byte == pattern[at % pattern.size] }
}

// Without an offset, a file is read from its start and written at its end.
pub type Place = pipe(PipeId) | file(FileId, offset: Size?)

fn Place.as_pipe(self) -> PipeId? {
  if self is :pipe(pipe) { pipe } else { none }
}

pub fn Place.without_offset(self) -> Place {
  if self is :file(file, _) { :file(file, none) } else { self }
}

// A relay's read may have a destination, which is where its bytes will be written. It then takes no
// more than would fit in that file, or than that pipe would take without a wait.
pub type Call =
  | pipe(PipeId)
  | fork(ProcessId)
  | close(PipeId, End)
  | exit
  | write(Place, Data)
  | read(Place, ByteCount, destination: Place?)
  | splice_from_file(FileId, offset: Size?, PipeId, ByteCount)
  | splice_from_pipe(PipeId, Place, ByteCount)
  | tee(PipeId, PipeId, ByteCount)

// Returns the pipe that the call takes data from, and the pipe that it adds data to.
pub fn Call.pipes(self) -> (PipeId?, PipeId?) {
  match self {
    :pipe(_) | :fork(_) | :close(_, _) | :exit => (none, none)
    :write(target, _) => (none, target.as_pipe())
    :read(source, _, _) => (source.as_pipe(), none)
    :splice_from_file(_, _, target, _) => (none, target)
    :splice_from_pipe(source, target, _) => (source, target.as_pipe())
    :tee(source, target, _) => (source, target)
  }
}

pub type Way = by_copy | by_splice

pub data RelayPlan { source: Place, target: Place, limit: ByteCount, way: Way }
  where source != target

// The source and the target, as places in a route.
pub fn RelayPlan.route(self) -> (Place, Place) {
  (@source.without_offset(), @target.without_offset())
}

// A relay makes as many calls as its data needs.
pub type Command = call(Call) | relay(RelayPlan)

pub data Line {
  number: Size,
  text: Text,
  process: ProcessId,
  command: Command,
  is_nowait: Bool = false,  // whether it fails with EAGAIN where it would wait
}

pub data ProcessPlan { name: Text, is_forked: Bool }
pub data PipePlan { name: Text, slots: SlotCount }
pub data FilePlan { name: Text, contents: Data }

pub data Script {
  page_size: PageSize = default_page_size,
  max_disk_pages: Size = 1 << 20,  // Only tests change this, to have a disk that's soon full.
  processes: List<ProcessPlan> = [],
  pipes: List<PipePlan> = [],
  files: List<FilePlan> = [],
  lines: List<Line> = [],
}

// How many pages the files may have between them.
pub fn Script.disk_pages(self) -> Size { min(@max_disk_pages, max_disk_bytes / @page_size) }
