// Chooses the stack that a container goes on.

import ./layout { Place, Side, Slot }
import ./terms/containers { any_harmless, has_room_at, holds_request, is_harmless_at, is_quiet }
import ./terms/quiet_spells { is_stage_place }
import ./terms/turns { is_handover_place }
import ./yard { Container, Stack, Yard }

// What a drawback costs, as the bays of travel that it's worth to avoid it.
const cost_of_covering = 25  // Covering a container that's due sooner will take another lift.
const cost_of_crossing = 15  // Working in the other crane's half may hold that crane up.
const cost_of_clogging = 60  // A container that's left in a handover bay slows every handover.

// A container that needs somewhere to go.
pub data Load { crane: Side, container: Container, from: Place }

// The stacks that a container may be moved to in a quiet spell.
pub type Area = sea_half | either_half

// A stack is harmless if it has room, and holds no requested container.
fn is_harmless(yard: Yard, stack: Stack) -> Bool { yard.has_room(stack) and not stack.is_wanted() }

pub fn has_harmless_place(yard: Yard) -> Bool {
  claim result == any_harmless(yard)

  yard.stacks.any((_, stack) => is_harmless(yard, stack))
}

pub fn has_handover_place(yard: Yard) -> Bool {
  claim result == any slot, _ in yard.stacks { is_handover_place(yard, :stack(slot)) }

  yard.stacks.any((slot, stack) => yard.layout.is_handover(slot) and is_harmless(yard, stack))
}

// Returns a harmless stack in the handover bays.
pub fn handover_place(yard: Yard, load: Load) -> Slot? {
  claim if result is some(slot) { is_handover_place(yard, :stack(slot)) }
  claim (result is not none) == has_handover_place(yard)

  best_harmless_place(yard, load, (slot, _) => yard.layout.is_handover(slot))
}

// Returns a stack for a container that has arrived or is in the way. It's a harmless one if the
// block has any, however far away that is.
pub fn resting_place(yard: Yard, load: Load) -> Slot? {
  claim if any_harmless(yard) { result is some(slot) and is_harmless_at(yard, slot) }
  claim if result is none {
    every slot, _ in yard.stacks { load.from == :stack(slot) or not has_room_at(yard, slot) }
  }

  best_harmless_place(yard, load, (_, _) => true) else least_harmful_place(yard, load)
}

// Returns a stack for a container that covers one that's due at `covered_due`. It covers nothing
// sooner than itself there, or failing that, the latest container that it can. Returns none if that
// would be no improvement, which is why tidying comes to an end.
pub fn tidy_place(yard: Yard, load: Load, covered_due: Int) -> Slot? {
  claim if result is some(slot) {
    is_harmless_at(yard, slot) and yard.stacks[slot].soonest_due() > covered_due
  }

  claim if result is not none { covered_due < load.container.due }
  claim if result is some(slot) and is_staged(yard, load) { yard.layout.is_in_sea_half(slot) }

  area: Area = if is_staged(yard, load) { :sea_half } else { :either_half }
  good_enough = min(load.container.due, try latest_due(yard, area))
  if good_enough <= covered_due { return none }

  place_with_none_sooner(yard, load, area, good_enough)
}

// Returns a stack in the sea half that holds nothing due sooner than the container.
pub fn stage_place(yard: Yard, load: Load) -> Slot? {
  proved require is_quiet(yard)
  claim if result is some(slot) { is_stage_place(yard, slot, load.container.due) }
  claim if result is none {
    every slot, _ in yard.stacks { not is_stage_place(yard, slot, load.container.due) }
  }

  place_with_none_sooner(yard, load, :sea_half, load.container.due)
}

// Returns whether a container is planned and in the sea half, which is where tidying keeps it.
pub fn is_staged(yard: Yard, load: Load) -> Bool {
  load.from is :stack(slot)
    and yard.layout.is_in_sea_half(slot)
    and yard.stowage.has(load.container.id)
}

// Returns the latest that a container can be due, and still go on a stack in the area without
// covering one that's due sooner. Returns none if the area has no room.
pub fn latest_due(yard: Yard, area: Area) -> Int? {
  claim every slot, stack in yard.stacks {
    if has_room_at(yard, slot) and is_in_area(yard, area, slot) {
      result is some(due) and stack.soonest_due() <= due
    }
  }

  claim if result is some(due) {
    any slot, stack in yard.stacks {
      has_room_at(yard, slot) and is_in_area(yard, area, slot) and stack.soonest_due() == due
    }
  }

  var latest: Int? = none
  for slot, stack in yard.stacks {
    if yard.has_room(stack) and is_in_area(yard, area, slot) {
      due = stack.soonest_due()
      latest = max(latest else due, due)
    }
  }

  latest
}

// Returns a stack in the area that holds nothing due sooner than `due`.
fn place_with_none_sooner(yard: Yard, load: Load, area: Area, due: Int) -> Slot? {
  best_harmless_place(yard, load, (slot, stack) => {
    is_in_area(yard, area, slot) and stack.soonest_due() >= due
  })
}

fn is_in_area(yard: Yard, area: Area, slot: Slot) -> Bool {
  match area {
    :sea_half => yard.layout.is_in_sea_half(slot)
    :either_half => not yard.layout.is_handover(slot)
  }
}

// Returns the stack with room whose requests will be served last.
fn least_harmful_place(yard: Yard, load: Load) -> Slot? {
  claim if result is some(slot) { has_room_at(yard, slot) and load.from != :stack(slot) }
  claim if result is none {
    every slot, stack in yard.stacks {
      load.from == :stack(slot) or not (has_room_at(yard, slot) and holds_request(stack))
    }
  }

  var best: Slot? = none, best_ticket = 0
  for slot, stack in yard.stacks {
    if not yard.has_room(stack) or load.from == :stack(slot) { continue }

    pickup = stack.oldest_pickup() else continue
    if best is none or pickup.ticket > best_ticket { (best, best_ticket) = (slot, pickup.ticket) }
  }

  best
}

fn best_harmless_place(yard: Yard, load: Load, suits: pure fn(Slot, Stack) -> Bool) -> Slot? {
  claim if result is some(slot) {
    is_harmless_at(yard, slot) and suits(slot, yard.stacks[slot])
  }

  claim if result is none {
    every slot, stack in yard.stacks { not (is_harmless_at(yard, slot) and suits(slot, stack)) }
  }

  var best: Slot? = none, best_rank = (i128(0), i128(0))
  for slot, stack in yard.stacks {
    if not is_harmless(yard, stack) or not suits(slot, stack) { continue }

    rank = rank_place(yard, load, slot, stack)
    if best is none or rank < best_rank { (best, best_rank) = (slot, rank) }
  }

  best
}

// Lower is better. Of two stacks that cost the same, the one whose due time is closer to the load's
// is used. That covers the container that leaves last, or else keeps a later stack for a later
// load.
fn rank_place(yard: Yard, load: Load, slot: Slot, stack: Stack) -> (i128, i128) {
  next_due = stack.soonest_due()
  travel = distance(yard.layout.position(load.from), slot.bay)
  covering = if next_due < load.container.due { cost_of_covering } else { 0 }
  zone = match yard.layout.half(slot.bay) {
    some(side) => if side == load.crane { 0 } else { cost_of_crossing }
    none => cost_of_clogging
  }

  (travel + covering + zone, distance(next_due, load.container.due))
}

// Due times can be any Ints, so the distance between two may not fit in one.
fn distance(a: Int, b: Int) -> i128 { i128(max(a, b)) - min(a, b) }
