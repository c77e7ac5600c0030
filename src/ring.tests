import ./pages { Memory }

type Step = push | pop
type FewSlots = Int where 1 <= it <= 4

test "a ring behaves like a queue of limited size" (capacity: FewSlots, steps: List<Step>) {
  var memory = Memory(1), ring = Ring(capacity), model = List<Size>()
  for step in steps {
    match step {
      :push => if model.size < capacity {
        fragment = memory.allocate("x")
        model.push(fragment.page)
        ring.push(fragment)
      }
      :pop => {
        expect ring.pop()?.page == model.first()
        if not model.is_empty() { _ = model.remove(0) }
      }
    }

    expect ring.is_full() == (model.size == capacity) and ring.is_empty() == model.is_empty()
    expect ring.last()?.page == model.last()
    for position in -1..=capacity { expect ring.get(position)?.page == model.get(position) }
  }
}
