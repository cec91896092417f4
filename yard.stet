// Keeps track of where every container is.

import ./layout { Slot, ValidLayout }
import ./problem { Problem }

pub data Container {
  id: Int,
  due: Int,  // When it's expected to leave. Times are only compared, so any unit will do.
}

// A container that's already in the block when the director starts.
pub data Stock { container: Container, slot: Slot }

// The containers at one slot, from the ground up.
pub data Stack { containers: List<Container> = [] }

pub fn Stack.height(self) -> Int { @containers.size }

pub type Yard { pub readonly layout: ValidLayout, pub readonly stacks: Map<Slot, Stack> }
  claim every slot, _ in @stacks { @layout.has(slot) }
  // **Height limit.**
  claim every _, stack in @stacks { stack.height() <= @layout.tiers }

// Each stack's stock is listed from the ground up.
pub fn Yard.new(layout: ValidLayout, stock: [Stock]) -> Yard fails Problem {
  claim if succeeds { result.layout == layout }

  var stacks = Map<Slot, Stack>(), ids = Set<Int>()
  for bay in 0..layout.bays {
    for row in 0..layout.rows { stacks[Slot { bay, row }] = Stack {} }
  }

  for item in stock {
    edit stack = stacks.get(item.slot) else fail :no_such_stack
    if stack.height() >= layout.tiers { fail :stack_full }
    if ids.has(item.container.id) { fail :duplicate_container }
    ids.add(item.container.id)
    stack.containers.push(item.container)
  }

  if stock.size > layout.capacity() { fail :block_full }
  Yard { layout, stacks }
}
