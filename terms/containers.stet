// The terms for claims about where containers are, and which are requested.

import ../layout { Layout, Place, Side, Slot }
import ../orders { Lift }
import ../yard { Container, Entry, Stack, Stock, Yard }
import ./plans { is_early, is_planned }

// The container on top of a stack, or the one that has waited longest at a transfer point.
pub spec fn exposed(yard: Yard, place: Place) -> Entry? {
  match place {
    :stack(slot) => if yard.stacks.get(slot) is some(stack) { stack.entries.last() } else { none }
    :transfer(:sea) => yard.sea_queue.first()?.entry
    :transfer(:land) => yard.land_queue.first()?.entry
  }
}

// The lift takes a container that nothing covers, and puts it on another stack that's under the
// height limit, or out at the end where it was requested. A planned container only goes out to the
// sea end, and in its turn.
pub spec fn is_legal(yard: Yard, lift: Lift) -> Bool {
  lift.from != lift.to
    and exposed(yard, lift.from) is some(entry)
    and entry.container.id == lift.container_id
    and match lift.to {
      :stack(slot) => has_room_at(yard, slot)
      :transfer(side) => {
        entry.pickup is some(pickup)
          and pickup.side == side
          and not is_early(yard.stowage, lift.container_id)
          and (side is :sea or not is_planned(yard.stowage, lift.container_id))
      }
    }
}

pub spec fn holds_request(stack: Stack) -> Bool {
  any entry in stack.entries { entry.pickup is not none }
}

pub spec fn has_room_at(yard: Yard, slot: Slot) -> Bool {
  yard.stacks.get(slot) is some(stack) and stack.entries.size < yard.layout.tiers
}

// The stack has room, and a container that's put there buries nothing that has been requested.
pub spec fn is_harmless_at(yard: Yard, slot: Slot) -> Bool {
  has_room_at(yard, slot) and not holds_request(yard.stacks[slot])
}

pub spec fn any_harmless(yard: Yard) -> Bool {
  any slot, _ in yard.stacks { is_harmless_at(yard, slot) }
}

// The lift covers a requested container.
pub spec fn buries(yard: Yard, lift: Lift) -> Bool {
  lift.to is :stack(slot) and yard.stacks.get(slot) is some(stack) and holds_request(stack)
}

// It does so although some stack in the block is harmless.
pub spec fn buries_needlessly(yard: Yard, lift: Lift) -> Bool {
  buries(yard, lift) and any_harmless(yard)
}

// The lift is a dig that covers a requested container, and has none under its own.
pub spec fn digs_for_nothing(yard: Yard, lift: Lift) -> Bool {
  pile = contents(yard, lift.from)
  lift.purpose is :dig
    and lift.from is :stack(_)
    and buries(yard, lift)
    and every i in 0..pile.size - 1 { pile[i].pickup is none }
}

// Nothing is waiting at either end, and nothing in the stacks has been requested.
pub spec fn is_quiet(yard: Yard) -> Bool {
  yard.sea_queue.size == 0
    and yard.land_queue.size == 0
    and every _, stack in yard.stacks { not holds_request(stack) }
}

// The containers at a place. A stack is listed from the ground up, and a queue from its front.
pub spec fn contents(yard: Yard, place: Place) -> [Entry] {
  match place {
    :stack(slot) => if yard.stacks.get(slot) is some(stack) { stack.entries } else { [] }
    :transfer(:sea) => yard.sea_queue.map(arrival => arrival.entry)
    :transfer(:land) => yard.land_queue.map(arrival => arrival.entry)
  }
}

// The tickets of the arrivals at one end, from the front of its queue.
pub spec fn arrival_tickets(yard: Yard, side: Side) -> [Int] {
  match side {
    :sea => yard.sea_queue.map(arrival => arrival.ticket)
    :land => yard.land_queue.map(arrival => arrival.ticket)
  }
}

// The container has joined the back of one queue with the next ticket, and nothing else has
// changed.
pub spec fn has_arrived(before: Yard, after: Yard, side: Side, container: Container) -> Bool {
  after.tickets_issued == before.tickets_issued + 1
    and every place: Place {
      added = if place == :transfer(side) { [Entry { container, pickup: none }] } else { [] }
      contents(after, place) == contents(before, place) + added
    }
    and every end: Side {
      added = if end == side { [Int(before.tickets_issued)] } else { [] }
      arrival_tickets(after, end) == arrival_tickets(before, end) + added
    }
}

// The container is in the yard, and nobody has asked for it.
pub spec fn is_unrequested(yard: Yard, id: Int) -> Bool {
  any place: Place {
    any entry in contents(yard, place) { entry.container.id == id and entry.pickup is none }
  }
}

// The container is now marked as wanted at that end.
pub spec fn is_requested(yard: Yard, side: Side, id: Int) -> Bool {
  any place: Place {
    any entry in contents(yard, place) { entry.container.id == id and entry.pickup?.side == side }
  }
}

// This container has a request with the next ticket, and nothing else has changed.
pub spec fn has_only_marked(before: Yard, after: Yard, id: Int) -> Bool {
  after.tickets_issued == before.tickets_issued + 1
    and every place: Place {
      was = contents(before, place)
      now = contents(after, place)
      now.size == was.size and every i, entry in was {
        if entry.container.id == id {
          now[i].container == entry.container and now[i].pickup?.ticket == before.tickets_issued
        } else {
          now[i] == entry
        }
      }
    }
    and every end: Side { arrival_tickets(after, end) == arrival_tickets(before, end) }
}

// The lift's container has left its place and, unless it was delivered, is on top of its new stack.
// Nothing else has changed.
pub spec fn has_moved(before: Yard, after: Yard, lift: Lift) -> Bool {
  entry = exposed(before, lift.from) else return false
  every place: Place {
    was = contents(before, place)
    now = contents(after, place)
    match place {
      :stack(_) if place == lift.from => now + [entry] == was
      :transfer(_) if place == lift.from => [entry] + now == was
      :stack(_) if place == lift.to => now == was + [entry]
      else => now == was
    }
  }
}

// The work that's still waiting after a lift from this place keeps its turn.
pub spec fn keeps_turns(before: Yard, after: Yard, from: Place) -> Bool {
  after.tickets_issued == before.tickets_issued and every end: Side {
    was = arrival_tickets(before, end)
    arrival_tickets(after, end)
      == if from == :transfer(end) and was.size > 0 { was[1..] } else { was }
  }
}

// Some container in a stack or at either end has this id.
pub spec fn holds_id(yard: Yard, id: Int) -> Bool {
  any place: Place {
    any entry in contents(yard, place) { entry.container.id == id }
  }
}

// No two containers have the same id, whether they're in a stack or waiting at either end.
pub spec fn has_distinct_ids(yard: Yard) -> Bool {
  every here: Place {
    every there: Place {
      every i, a in contents(yard, here) {
        every j, b in contents(yard, there) {
          if a.container.id == b.container.id { here == there and i == j }
        }
      }
    }
  }
}

// The most containers that still leave room to dig out the bottom of a full stack.
pub spec fn most_containers(layout: Layout) -> Int {
  layout.bays * layout.rows * layout.tiers - (layout.tiers - 1)
}

pub spec fn is_full(yard: Yard) -> Bool {
  in_stacks = yard.stacks.values().sum(stack => stack.entries.size)
  in_stacks + yard.sea_queue.size + yard.land_queue.size >= most_containers(yard.layout)
}

pub spec fn is_in_block(layout: Layout, slot: Slot) -> Bool {
  0 <= slot.bay < layout.bays and 0 <= slot.row < layout.rows
}

// The stock that's listed for one slot, in the order of the list, with nothing requested.
pub spec fn stocked_at(stock: [Stock], slot: Slot) -> [Entry] {
  stock
    .filter(item => item.slot == slot)
    .map(item => Entry { container: item.container, pickup: none })
}

// The stock fits in the block, and no id comes twice.
pub spec fn is_possible_stock(layout: Layout, stock: [Stock]) -> Bool {
  stock.size <= most_containers(layout)
    and every item in stock {
      is_in_block(layout, item.slot) and stocked_at(stock, item.slot).size <= layout.tiers
    }
    and every j in 0..stock.size {
      every i in 0..j { stock[i].container.id != stock[j].container.id }
    }
}

// The yard holds the stock, where it was listed, and nothing else.
pub spec fn holds_just(yard: Yard, stock: [Stock]) -> Bool {
  every place: Place {
    contents(yard, place) == if place is :stack(slot) { stocked_at(stock, slot) } else { [] }
  }
}
