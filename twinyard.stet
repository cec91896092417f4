// Directs two cranes that share one track over a block of container stacks.

import ./layout { Layout, Slot }
import ./problem { Problem }
import ./yard { Container, Stock, Yard }

pub type Director { yard: Yard }

// Starts on a block that already holds `stock`, in which each stack is listed from the ground up.
export fn Director.new(layout: Layout, stock: [Stock]) -> Director fails Problem {
  if not layout.is_valid() { fail :bad_layout }
  Director { yard: Yard.new(layout, stock) }
}

// Returns a stack's containers, from the ground up.
export fn Director.stack(self, slot: Slot) -> List<Container> fails Problem {
  stack = @yard.stacks.get(slot) else fail :no_such_stack
  stack.containers
}

// Returns a problem in words.
export fn describe(problem: Problem) -> Str { problem.message }
