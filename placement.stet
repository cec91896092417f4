// Chooses the stack that a container goes on.

import ./layout { Place, Side, Slot }
import ./yard { Container, Stack, Yard }

// What a drawback costs, as the bays of travel that it's worth to avoid it.
const cost_of_covering = 25  // Covering a container that's due sooner will take another lift.
const cost_of_crossing = 15  // Working in the other crane's half may hold that crane up.
const cost_of_clogging = 60  // A container that's left in a handover bay slows every handover.

// A container that needs somewhere to go.
pub data Load { crane: Side, container: Container, from: Place }

// Returns the best stack that has room.
pub fn best_place(yard: Yard, load: Load) -> Slot? {
  var best: Slot? = none, best_rank = (0, 0)
  for slot, stack in yard.stacks {
    if stack.height() >= yard.layout.tiers { continue }

    rank = rank_place(yard, load, slot, stack)
    if best is none or rank < best_rank { (best, best_rank) = (slot, rank) }
  }

  best
}

// Lower is better. Of two stacks that cost the same, the one whose next container leaves first is
// used, which keeps the other for a container that's due later.
fn rank_place(yard: Yard, load: Load, slot: Slot, stack: Stack) -> (Int, Int) {
  next_due = stack.soonest_due() else Int.max_value()
  travel = (yard.layout.position(load.from) - slot.bay).abs()
  covering = if next_due < load.container.due { cost_of_covering } else { 0 }
  zone = match yard.layout.half(slot.bay) {
    some(side) => if side == load.crane { 0 } else { cost_of_crossing }
    none => cost_of_clogging
  }

  (travel + covering + zone, next_due)
}
