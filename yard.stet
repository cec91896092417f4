// Keeps track of where every container is.

import ./layout { Place, Side, Slot, ValidLayout }
import ./orders { Lift }
import ./problem { Problem }

pub data Container {
  id: Int,
  due: Int,  // When it's expected to leave. Times are only compared, so any unit will do.
}

// A container that's already in the block when the director starts.
pub data Stock { container: Container, slot: Slot }

// The containers at one slot, from the ground up.
pub data Stack { containers: List<Container> = [] }

pub fn Stack.height(self) -> Int { @containers.size }

pub fn Stack.soonest_due(self) -> Int? { @containers.min_by(container => container.due)?.due }

// A container that's waiting at a transfer point. Tickets number the work in the order that it was
// reported.
pub data Arrival { container: Container, ticket: Int }

// A container stays where it was until its lift is finished.
pub type Yard {
  pub readonly layout: ValidLayout,
  pub readonly stacks: Map<Slot, Stack>,
  sea_queue: List<Arrival> = [],
  land_queue: List<Arrival> = [],
  tickets_issued: Size = 0,
}
  claim every slot, _ in @stacks { @layout.has(slot) }
  // **Height limit.**
  claim every _, stack in @stacks { stack.height() <= @layout.tiers }

// Each stack's stock is listed from the ground up.
pub fn Yard.new(layout: ValidLayout, stock: [Stock]) -> Yard fails Problem {
  claim if succeeds { result.layout == layout }

  var stacks = Map<Slot, Stack>(), ids = Set<Int>()
  for bay in 0..layout.bays {
    for row in 0..layout.rows { stacks[Slot { bay, row }] = Stack {} }
  }

  for item in stock {
    edit stack = stacks.get(item.slot) else fail :no_such_stack
    if stack.height() >= layout.tiers { fail :stack_full }
    if ids.has(item.container.id) { fail :duplicate_container }
    ids.add(item.container.id)
    stack.containers.push(item.container)
  }

  if stock.size > layout.capacity() { fail :block_full }
  Yard { layout, stacks }
}

// Returns the containers that are waiting at one end, oldest first.
pub fn Yard.queue(self, side: Side) -> [Arrival] {
  match side {
    :sea => @sea_queue
    :land => @land_queue
  }
}

// Returns the only container that can be lifted from a place.
pub fn Yard.top(self, place: Place) -> Container? {
  match place {
    :stack(slot) => (try @stacks.get(slot)).containers.last()
    :transfer(side) => @queue(side).first()?.container
  }
}

pub fn Yard.count(self) -> Int {
  var count = @sea_queue.size + @land_queue.size
  for _, stack in @stacks { count += stack.height() }
  count
}

fn Yard.has(self, id: Int) -> Bool {
  @stacks.any((_, stack) => stack.containers.any(container => container.id == id))
    or Side.all.any(side => @queue(side).any(arrival => arrival.container.id == id))
}

pub fn Yard.arrive(edit self, side: Side, container: Container) fails Problem {
  if @has(container.id) { fail :duplicate_container }
  if @count() >= @layout.capacity() { fail :block_full }

  arrival = Arrival { container, ticket: @tickets_issued }
  @tickets_issued += 1
  match side {
    :sea => @sea_queue.push(arrival)
    :land => @land_queue.push(arrival)
  }
}

pub fn Yard.finish(edit self, lift: Lift) {
  container = @top(lift.from) else panic("a lift's container stays on top until it's moved")
  match lift.from {
    :stack(slot) => _ = @stacks[slot].containers.pop()
    :transfer(:sea) => _ = @sea_queue.remove(0)
    :transfer(:land) => _ = @land_queue.remove(0)
  }

  if lift.to is :stack(slot) { @stacks[slot].containers.push(container) }
}
