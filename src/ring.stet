// A queue of fragments in a fixed number of slots, which it goes around.
import ./holdings { listed }
import ./pages { Fragment }

// Linux lets an ordinary user grow a pipe to 256 slots.
pub type SlotCount = Int where 1 <= it <= 256

// The oldest fragment is in the slot `head`, and the others follow it.
pub type Ring { slots: List<Fragment?>, pub readonly head: Size, pub readonly count: Size }
  where head < slots.size and count <= slots.size
  // Just the `count` slots from the head hold fragments.
  claim every slot, fragment in @slots {
    (fragment is not none)
      == (@head <= slot < @head + @count or slot < @head + @count - @slots.size)
  }

// The fragments, oldest first.
pub spec fn Ring.fragments(self) -> [Fragment] {
  claim result.size == @count
  claim every position in 0..@count { identical(@get(position), some(result[position])) }

  range_list(0, @count).map(position => @get(position) else never)
}

pub fn Ring.new(capacity: SlotCount) -> Ring {
  Ring { slots: List.filled_by<Fragment?>(capacity, _ => none), head: 0, count: 0 }
}

pub fn Ring.capacity(self) -> Size { @slots.size }
pub fn Ring.is_empty(self) -> Bool { @count == 0 }
pub fn Ring.is_full(self) -> Bool { @count == @slots.size }

// Returns the slot that's this many places after the head.
pub fn Ring.slot_of(self, position: Size) -> Size {
  require position <= @slots.size

  slot = @head + position
  if slot < @slots.size { slot } else { slot - @slots.size }
}

// Returns how many places after the head a slot is.
pub fn Ring.position_of(self, slot: Size) -> Size {
  require slot < @slots.size

  if slot >= @head { slot - @head } else { slot + @slots.size - @head }
}

// Position 0 is the oldest fragment.
pub fn Ring.get(self, position: Int) -> edit Fragment? {
  if 0 <= position < @count { try @slots[@slot_of(position)] } else { none }
}

pub fn Ring.first(self) -> edit Fragment? { @get(0) }
pub fn Ring.last(self) -> edit Fragment? { @get(@count - 1) }

pub fn Ring.push(edit self, take fragment: Fragment) {
  require not @is_full()
  claim @count == old @count + 1 and identical(@last(), some(old fragment))
  claim every position in 0..old @count { identical(@get(position), (old self).get(position)) }
  claim @fragments() == (old self).fragments() + [fragment]

  slot = @slot_of(@count)
  @slots[slot] = fragment
  @count += 1
}

pub fn Ring.pop(edit self) -> Fragment? {
  claim identical(result, (old self).first()) and (result is none) == (old @count == 0)
  claim @count == max(old @count - 1, 0)
  claim every position in 0..@count { identical(@get(position), (old self).get(position + 1)) }
  claim (old self).fragments() == listed(result) + @fragments()

  if @is_empty() { return none }
  next = @slot_of(1)
  fragment = @slots[@head].take()
  @head = next
  @count -= 1
  fragment
}
