// A queue of fragments in a fixed number of slots, which it goes around.
import ./pages { Fragment }

// Linux lets an ordinary user grow a pipe to 256 slots.
pub type SlotCount = Int where 1 <= it <= 256

// The oldest fragment is in the slot `head`, and the others follow it.
pub type Ring { slots: List<Fragment?>, pub readonly head: Size, pub readonly count: Size }
  where head < slots.size and count <= slots.size

pub fn Ring.new(capacity: SlotCount) -> Ring {
  Ring { slots: List.filled_by<Fragment?>(capacity, _ => none), head: 0, count: 0 }
}

pub fn Ring.capacity(self) -> Size { @slots.size }
pub fn Ring.is_empty(self) -> Bool { @count == 0 }
pub fn Ring.is_full(self) -> Bool { @count == @slots.size }

// Returns the slot that's this many places after the head.
pub fn Ring.slot_of(self, position: Size) -> Size {
  require position <= @slots.size

  slot = @head + position
  if slot < @slots.size { slot } else { slot - @slots.size }
}

// Returns how many places after the head a slot is.
pub fn Ring.position_of(self, slot: Size) -> Size {
  require slot < @slots.size

  if slot >= @head { slot - @head } else { slot + @slots.size - @head }
}

// Position 0 is the oldest fragment.
pub fn Ring.get(self, position: Int) -> edit Fragment? {
  if 0 <= position < @count { try @slots[@slot_of(position)] } else { none }
}

pub fn Ring.first(self) -> edit Fragment? { @get(0) }
pub fn Ring.last(self) -> edit Fragment? { @get(@count - 1) }

pub fn Ring.push(edit self, take fragment: Fragment) {
  require not @is_full()

  slot = @slot_of(@count)
  @slots[slot] = fragment
  @count += 1
}

pub fn Ring.pop(edit self) -> Fragment? {
  if @is_empty() { return none }
  fragment = @slots[@head].take()
  @head = @slot_of(1)
  @count -= 1
  fragment
}
