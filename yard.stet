// Keeps track of where every container is.

part replanning

import ./layout { Place, Side, Slot, ValidLayout }
import ./orders { Lift }
import ./problem { Problem }
import ./stowage { Stowage }
import ./terms/cancellations { has_only_unmarked, is_cancelable, keeps_unrequested }
import ./terms/containers {
  arrival_tickets, contents, has_arrived, has_distinct_ids, has_moved, has_only_marked, has_room_at,
  holds_id, holds_just, holds_request, is_full, is_legal, is_possible_stock, is_quiet, is_requested,
  is_unrequested, keeps_turns, stocked_at,
}
import ./terms/plans {
  follows_plan, has_replanned, has_rescheduled, is_early, is_free_for, is_possible_plan,
  is_well_ordered, keeps_plans,
}
import ./terms/turns { first_request, waiting_since }

pub data Container {
  id: Int,
  due: Int,  // When it's expected to leave. Times are only compared, so any unit will do.
}

// A container that's already in the block when the director starts.
pub data Stock { container: Container, slot: Slot }

// A request for a container. Tickets number requests and arrivals in the order they were reported.
pub data Pickup { side: Side, ticket: Int }

// A container in the yard, and the request for it if there is one.
pub data Entry { container: Container, pickup: Pickup? = none }

// A container that's waiting at a transfer point.
pub data Arrival { entry: Entry, ticket: Int }

// The containers at one slot, from the ground up.
pub data Stack { entries: List<Entry> = [] }

pub fn Stack.height(self) -> Int { @entries.size }

// Returns when the first of its containers is due. For an empty stack that's the end of time, since
// anything can go there without covering a container that's due sooner.
pub fn Stack.soonest_due(self) -> Int {
  claim every entry in @entries { result <= entry.container.due }
  claim if @entries.is_empty() {
    result == Int.max_value()
  } else {
    any entry in @entries { result == entry.container.due }
  }

  @entries.min_by(entry => entry.container.due)?.container.due else Int.max_value()
}

pub fn Stack.is_wanted(self) -> Bool {
  claim result == holds_request(self)

  @entries.any(entry => entry.pickup is not none)
}

// Returns whether any container under the top one is requested.
pub fn Stack.covers_request(self) -> Bool {
  @entries.find_where(entry => entry.pickup is not none) is some(lowest) and lowest < @height() - 1
}

pub fn Stack.oldest_pickup(self) -> Pickup? {
  claim (result is not none) == holds_request(self)
  claim result == first_request(@entries)

  @entries.filter_map(entry => entry.pickup).min_by(pickup => pickup.ticket)
}

// A container stays where it was until its lift counts as made.
pub type Yard {
  pub readonly layout: ValidLayout,
  pub readonly stacks: Map<Slot, Stack>,
  pub readonly sea_queue: List<Arrival> = [],
  pub readonly land_queue: List<Arrival> = [],
  pub readonly tickets_issued: Size = 0,
  pub readonly stowage: Stowage = Stowage.new(),
}
  claim every slot: Slot { @stacks.has(slot) == @layout.has(slot) }
  // **Height limit.**
  claim every _, stack in @stacks { stack.entries.size <= @layout.tiers }
  // **Room to dig.**
  claim @stacks.size == @layout.bays * @layout.rows
  claim stacked(@stacks) + @sea_queue.size + @land_queue.size <= @layout.capacity()
  // **No duplicates.**
  claim has_distinct_ids(self)
  claim is_in_turn(@sea_queue, @tickets_issued) and is_in_turn(@land_queue, @tickets_issued)
  // **Plans.** They only list containers that are in the yard, and agree with it on the requests.
  claim every id, booking in @stowage.bookings {
    holds_id(self, id) and if booking.ticket is some(ticket) { ticket < @tickets_issued }
  }
  claim every place: Place {
    every entry in contents(self, place) { is_as_booked(@stowage, entry) }
  }
  claim every method { @layout == old @layout }
  // **A canceled container stays,** like any other that's unrequested, until it's requested.
  claim every pub method except [request] { keeps_unrequested(old self, self) }

// If the container is planned, only a ship has asked for it, and its booking has that ticket.
spec fn is_as_booked(stowage: Stowage, entry: Entry) -> Bool {
  if stowage.bookings.get(entry.container.id) is some(booking) {
    entry.pickup?.ticket == booking.ticket and entry.pickup?.side != :land
  }
}

// A queue is in the order of its tickets, and the next ticket would come after them all. A
// container is only requested after it has arrived.
spec fn is_in_turn(queue: [Arrival], next_ticket: Int) -> Bool {
  every j, later in queue {
    later.ticket < next_ticket
      and every i in 0..j { queue[i].ticket < later.ticket }
      and if later.entry.pickup is some(pickup) { later.ticket < pickup.ticket }
  }
}

spec fn stacked(stacks: Map<Slot, Stack>) -> Int {
  stacks.values().sum(stack => stack.entries.size)
}

// A container that has arrived always has somewhere to go.
pub proof fn room_to_store(yard: Yard) {
  require yard.sea_queue.size > 0 or yard.land_queue.size > 0
  claim any slot, _ in yard.stacks { has_room_at(yard, slot) }

  if every slot, _ in yard.stacks { not has_room_at(yard, slot) } {
    sum_bounds(
      yard.stacks.values(),
      stack => stack.entries.size,
      yard.layout.tiers,
      yard.layout.tiers,
    )
  }
}

// So does one that covers another.
pub proof fn room_to_dig(yard: Yard, from: Slot) {
  require yard.stacks.get(from) is some(stack) and stack.entries.size >= 2
  claim any slot, _ in yard.stacks { slot != from and has_room_at(yard, slot) }

  // If every other stack were full, the block would hold more than its capacity.
  if every slot, _ in yard.stacks { slot == from or not has_room_at(yard, slot) } {
    at = yard.stacks.position(from) else 0
    sum_bounds(
      yard.stacks.values().without(at),
      stack => stack.entries.size,
      yard.layout.tiers,
      yard.layout.tiers,
    )
  }
}

// A booking has a ticket exactly when its ship has requested the container.
proof fn bookings_match_requests(yard: Yard) {
  claim every id, booking in yard.stowage.bookings {
    (booking.ticket is not none) == is_requested(yard, :sea, id)
      and (booking.ticket is none) == is_unrequested(yard, id)
  }
}

// The work at a place is as old as any request for a container there.
proof fn waits_since_request(yard: Yard, place: Place, entry: Entry, ticket: Int) {
  require contents(yard, place).has(entry) and entry.pickup?.ticket == ticket
  claim waiting_since(yard, place) is some(since) and since <= ticket
}

// A requested container only waits for its turn while there's work that's older than its request.
pub proof fn waits_for_older_work(yard: Yard, place: Place, entry: Entry, ticket: Int) {
  require contents(yard, place).has(entry) and entry.pickup?.ticket == ticket
  require is_early(yard.stowage, entry.container.id)
  claim any other: Place { waiting_since(yard, other) is some(since) and since < ticket }

  booking = yard.stowage.bookings[entry.container.id]
  first = yard.stowage.plans[booking.ship][0]
  prove booking.ticket == ticket and first != entry.container.id
  earlier = yard.stowage.bookings[first].ticket else ticket
  prove earlier < ticket and holds_id(yard, first)
  prove every other: Place {
    every found in contents(yard, other) {
      if found.container.id == first {
        waiting_since(yard, other) is some(since) and since < ticket
      }
    }
  } by {
    waits_since_request(yard, other, found, earlier)
  }
}

// Each stack's stock is listed from the ground up.
pub fn Yard.new(layout: ValidLayout, stock: [Stock]) -> Yard fails Problem {
  claim succeeds == is_possible_stock(layout, stock)
  claim if succeeds { result.layout == layout and holds_just(result, stock) }
  claim if succeeds { result.stowage.plans.is_empty() }

  var stacks = Map<Slot, Stack>(), ids = Set<Int>()
  for bay in 0..layout.bays {
    invariant stacks.size == bay * layout.rows

    for row in 0..layout.rows {
      invariant stacks.size == bay * layout.rows + row
      invariant every slot: Slot {
        stacks.has(slot)
          == (layout.has(slot) and (slot.bay < bay or (slot.bay == bay and slot.row < row)))
      }

      stacks[Slot { bay, row }] = Stack {}
    }
  }

  for index, item in stock {
    invariant stacked(stacks) == index
    invariant every slot, stack in stacks { stack.entries == stocked_at(stock[..index], slot) }
    invariant every item in stock[..index] { layout.has(item.slot) }
    invariant every id: Int {
      ids.has(id) == any i in 0..index { stock[i].container.id == id }
    }

    invariant every j in 0..index {
      every i in 0..j { stock[i].container.id != stock[j].container.id }
    }

    invariant every _, stack in stacks {
      every entry in stack.entries { ids.has(entry.container.id) }
    }

    invariant every here, one in stacks {
      every there, other in stacks {
        every i, a in one.entries {
          every j, b in other.entries {
            if a.container.id == b.container.id { here == there and i == j }
          }
        }
      }
    }

    edit stack = stacks.get(item.slot) else fail :no_such_stack
    if stack.height() >= layout.tiers { fail :stack_full }
    if ids.has(item.container.id) { fail :duplicate_container }
    ids.add(item.container.id)
    stack.entries.push(Entry { container: item.container })
  }

  prove stock[..stock.size] == stock
  prove every slot, stack in stacks { stack.entries == stocked_at(stock, slot) }
  prove every _, stack in stacks { stack.entries.size <= layout.tiers }
  prove every item in stock { stacks.has(item.slot) }
  prove every slot: Slot {
    if not stacks.has(slot) { stock.filter(item => item.slot == slot).size == 0 }
  }

  if stock.size > layout.capacity() { fail :block_full }
  Yard { layout, stacks }
}

// Returns the containers that are waiting at one end, oldest first.
pub fn Yard.queue(self, side: Side) -> [Arrival] {
  match side {
    :sea => @sea_queue
    :land => @land_queue
  }
}

// Returns the only container that can be lifted from a place.
pub fn Yard.top(self, place: Place) -> Entry? {
  match place {
    :stack(slot) => (try @stacks.get(slot)).entries.last()
    :transfer(side) => @queue(side).first()?.entry
  }
}

pub fn Yard.has_room(self, stack: Stack) -> Bool { stack.height() < @layout.tiers }

// Returns whether any arrival or request is still to be served.
pub fn Yard.has_work(self) -> Bool {
  claim result == not is_quiet(self)

  not @sea_queue.is_empty()
    or not @land_queue.is_empty()
    or @stacks.any((_, stack) => stack.is_wanted())
}

pub fn Yard.count(self) -> Int {
  claim result == stacked(@stacks) + @sea_queue.size + @land_queue.size

  var count = @sea_queue.size + @land_queue.size
  for _, stack in @stacks { count += stack.height() }
  count
}

// A container, with where it is and its index in that stack or queue.
data Spot { place: Place, index: Int, entry: Entry }

fn Yard.find(self, id: Int) -> Spot? {
  claim (result is not none) == holds_id(self, id)
  claim if result is some(spot) {
    contents(self, spot.place).get(spot.index) == spot.entry and spot.entry.container.id == id
  }

  for slot, stack in @stacks {
    if stack.entries.find_where(entry => entry.container.id == id) is some(index) {
      return Spot { place: :stack(slot), index, entry: stack.entries[index] }
    }
  }

  for side in Side.all {
    queue = @queue(side)
    if queue.find_where(arrival => arrival.entry.container.id == id) is some(index) {
      return Spot { place: :transfer(side), index, entry: queue[index].entry }
    }
  }

  none
}

pub fn Yard.arrive(edit self, side: Side, container: Container) fails Problem {
  claim fails == (holds_id(old self, container.id) or is_full(old self))
  claim if succeeds { has_arrived(old self, self, side, container) }
  claim identical(@stowage, old @stowage)
  claim if fails { identical(self, old self) }
  claim every lift: Lift {
    if is_legal(old self, lift) { is_legal(self, lift) }
  }

  if @find(container.id) is not none { fail :duplicate_container }
  if @count() >= @layout.capacity() { fail :block_full }

  arrival = Arrival { entry: Entry { container }, ticket: @tickets_issued }
  @tickets_issued += 1
  match side {
    :sea => @sea_queue.push(arrival)
    :land => @land_queue.push(arrival)
  }
}

pub fn Yard.request(edit self, side: Side, id: Int) fails Problem {
  claim succeeds == (is_unrequested(old self, id) and follows_plan(old self, side, id))
  claim identical(@stowage.plans, old @stowage.plans)
  claim if succeeds {
    is_requested(self, side, id) and has_only_marked(old self, self, id)
  }

  claim if fails { identical(self, old self) }
  claim every lift: Lift {
    if is_legal(old self, lift) { is_legal(self, lift) }
  }

  proof bookings_match_requests(self)
  spot = @find(id) else fail :unknown_container
  if spot.entry.pickup is not none { fail :already_requested }
  if side is :land and @stowage.has(id) { fail :planned_for_ship }
  if not @stowage.can_request(id) { fail :requested_too_soon }
  @set_request(spot, side)
}

pub fn Yard.cancel(edit self, id: Int) fails Problem {
  claim succeeds == is_cancelable(old self, id)
  claim identical(@stowage.plans, old @stowage.plans)
  claim if succeeds { has_only_unmarked(old self, self, id) }
  claim if fails { identical(self, old self) }

  // Only this container's delivery is affected.
  claim every lift: Lift {
    if is_legal(old self, lift) and (lift.container_id != id or lift.to is :stack(_)) {
      is_legal(self, lift)
    }
  }

  proof bookings_match_requests(self)
  spot = @find(id) else fail :unknown_container
  if spot.entry.pickup is none { fail :not_requested }
  if not @stowage.can_cancel(id) { fail :later_requested }
  @set_request(spot, none)
}

// Gives a container a new request at one end, or with none, takes its request away.
inline fn Yard.set_request(edit self, spot: Spot, side: Side?) {
  proved require contents(self, spot.place).get(spot.index) == spot.entry
  proved require if side is none {
    spot.entry.pickup is not none and @stowage.can_cancel(spot.entry.container.id)
  } else {
    spot.entry.pickup is none
      and @stowage.can_request(spot.entry.container.id)
      and (side == :sea or not @stowage.has(spot.entry.container.id))
  }

  spec id = spot.entry.container.id
  claim identical(@stowage.plans, old @stowage.plans)
  claim if side is some(end) {
    is_requested(self, end, id) and has_only_marked(old self, self, id)
  } else {
    has_only_unmarked(old self, self, id)
  }

  pickup = side.map(end => Pickup { side: end, ticket: @tickets_issued })
  @stowage.set_ticket(spot.entry.container.id, pickup?.ticket)
  match spot.place {
    :stack(slot) => @stacks[slot].entries[spot.index].pickup = pickup
    :transfer(:sea) => @sea_queue[spot.index].entry.pickup = pickup
    :transfer(:land) => @land_queue[spot.index].entry.pickup = pickup
  }

  if pickup is not none { @tickets_issued += 1 }
  prove keeps_ids(old self, self)
  prove every other: Int {
    if holds_id(old self, other) { holds_id(self, other) }
  }
}

// Each spot holds the same container as before.
spec fn keeps_ids(before: Yard, after: Yard) -> Bool {
  every place: Place {
    was = contents(before, place)
    now = contents(after, place)
    now.size == was.size and every i, entry in was { now[i].container.id == entry.container.id }
  }
}

pub fn Yard.finish(edit self, lift: Lift) {
  proved require is_legal(self, lift)
  claim never panics
  claim has_moved(old self, self, lift) and keeps_turns(old self, self, lift.from)
  claim keeps_plans(old self, self, lift)

  // A lift between two other places isn't affected.
  claim every other: Lift {
    if is_legal(old self, other)
        and other.from != lift.from
        and other.from != lift.to
        and other.to != lift.from
        and other.to != lift.to {
      is_legal(self, other)
    }
  }

  entry = @top(lift.from) else panic("a lift's container stays on top until it's moved")
  match lift.from {
    :stack(slot) => _ = @stacks[slot].entries.pop()
    :transfer(:sea) => _ = @sea_queue.remove(0)
    :transfer(:land) => _ = @land_queue.remove(0)
  }

  match lift.to {
    :stack(slot) => @stacks[slot].entries.push(entry)
    :transfer(_) => @stowage.leave(lift.container_id)
  }

  // Ids stay distinct, since each container that's now in the yard comes from a different spot.
  prove every place: Place {
    was = contents(old self, place)
    every index, now in contents(self, place) {
      match place {
        :transfer(_) if place == lift.from => was.get(index + 1) == now
        :stack(_) if place == lift.from => index < was.size - 1 and was[index] == now
        :stack(_) if place == lift.to and index == was.size => now == entry
        else => was.get(index) == now
      }
    }
  }

  // Every other container is still in the yard, and so is this one unless it was delivered.
  prove every place: Place {
    now = contents(self, place)
    every index, was in contents(old self, place) {
      was.container.id == lift.container_id
        or now.get(if place is :transfer(_) and place == lift.from { index - 1 } else { index })
          == was
    }
  }

  prove if lift.to is :stack(_) { contents(self, lift.to).last() == entry }
  prove if lift.to is :stack(_) { holds_id(self, lift.container_id) }
  prove every id: Int {
    if id != lift.container_id and holds_id(old self, id) { holds_id(self, id) }
  }
}
