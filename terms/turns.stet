// The terms for claims about whose turn it is.

import ../layout { Layout, Place, Side }
import ../orders { Lift, Purpose }
import ../yard { Entry, Pickup, Yard }
import ./containers { any_harmless, arrival_tickets, contents, exposed, is_harmless_at }
import ./plans { is_early }

pub spec fn first_request(entries: [Entry]) -> Pickup? {
  entries.filter_map(entry => entry.pickup).min_by(pickup => pickup.ticket)
}

// The ticket of the oldest request in a stack, or of the oldest arrival at a transfer point.
pub spec fn waiting_since(yard: Yard, place: Place) -> Int? {
  match place {
    :stack(_) => first_request(contents(yard, place))?.ticket
    :transfer(side) => arrival_tickets(yard, side).min()
  }
}

// Work is waiting at both places, and that at `place` was reported first.
pub spec fn is_older(yard: Yard, place: Place, other: Place) -> Bool {
  waiting_since(yard, place) is some(ticket)
    and waiting_since(yard, other) is some(other_ticket)
    and ticket < other_ticket
}

pub spec fn has_none_older(yard: Yard, place: Place) -> Bool {
  every other: Place { not is_older(yard, other, place) }
}

pub spec fn is_oldest(yard: Yard, place: Place) -> Bool {
  waiting_since(yard, place) is not none and every other: Place {
    other == place or waiting_since(yard, other) is none or is_older(yard, place, other)
  }
}

// Whose half a stack is in. A handover bay is in neither, and nor is a transfer point.
pub spec fn half_of(layout: Layout, place: Place) -> Side? {
  :stack(slot) = place else return none
  sea_bays = (layout.bays - layout.handover_bays) / 2
  if slot.bay < sea_bays { return :sea }
  if slot.bay >= sea_bays + layout.handover_bays { :land } else { none }
}

pub spec fn is_handover_place(yard: Yard, place: Place) -> Bool {
  place is :stack(slot) and half_of(yard.layout, place) is none and is_harmless_at(yard, slot)
}

// Why the next lift is made from a place where work is waiting.
pub spec fn next_purpose(yard: Yard, place: Place) -> Purpose {
  if place is :transfer(_) { return :store }

  pickup = exposed(yard, place)?.pickup else return :dig
  is_in_far_half = half_of(yard.layout, place) is some(side) and side != pickup.side
  can_hand_over = any slot, _ in yard.stacks { is_handover_place(yard, :stack(slot)) }
  if is_in_far_half and can_hand_over { return :hand_over }

  covers_older = any entry in contents(yard, place) {
    entry.pickup is some(other) and other.ticket < pickup.ticket
  }

  if has_early_top(yard, place) and covers_older { :dig } else { :deliver }
}

pub spec fn has_early_top(yard: Yard, place: Place) -> Bool {
  exposed(yard, place) is some(entry) and is_early(yard.stowage, entry.container.id)
}

// The next lift from the place is a delivery, and has to wait for its turn in a ship's plan.
pub spec fn awaits_turn(yard: Yard, place: Place) -> Bool {
  next_purpose(yard, place) is :deliver and has_early_top(yard, place)
}

// Which crane makes that lift.
pub spec fn next_crane(yard: Yard, place: Place) -> Side? {
  if place is :transfer(side) { return side }

  if next_purpose(yard, place) is :deliver {
    exposed(yard, place)?.pickup?.side
  } else {
    half_of(yard.layout, place) else first_request(contents(yard, place))?.side
  }
}

// Work is waiting at the place, and doesn't have to wait for a harmless stack or for its turn.
pub spec fn can_start(yard: Yard, place: Place) -> Bool {
  waiting_since(yard, place) is not none
    and not awaits_turn(yard, place)
    and (is_oldest(yard, place) or any_harmless(yard) or next_purpose(yard, place) is :deliver)
}

// The lift is the next step of some waiting work, and falls to this crane.
pub spec fn is_next_step(yard: Yard, crane: Side, lift: Lift) -> Bool {
  waiting_since(yard, lift.from) is not none
    and next_crane(yard, lift.from) == crane
    and next_purpose(yard, lift.from) == lift.purpose
    and (lift.purpose is :deliver) == (lift.to is :transfer(_))
    and (lift.purpose is not :hand_over or is_handover_place(yard, lift.to))
}

// If the oldest work is in this crane's half, or falls to it, then that's what it's lifting.
pub spec fn keeps_clear(yard: Yard, crane: Side, from: Place) -> Bool {
  every place: Place {
    if is_oldest(yard, place) and place != from {
      next_crane(yard, place) != crane and half_of(yard.layout, place) != crane
    }
  }
}
