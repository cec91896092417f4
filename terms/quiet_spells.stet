// The terms for claims about staging and tidying.

import ../layout { Slot }
import ../orders { Lift }
import ../yard { Container, Yard }
import ./containers { contents, exposed, has_room_at }
import ./plans { is_planned }
import ./turns { half_of }

// The stack is in the sea half, has room, and holds nothing that's due sooner than this.
pub spec fn is_stage_place(yard: Yard, slot: Slot, due: Int) -> Bool {
  half_of(yard.layout, :stack(slot)) == :sea
    and has_room_at(yard, slot)
    and every entry in yard.stacks[slot].entries { entry.container.due >= due }
}

// The container on top of this stack, if it can be staged.
pub spec fn stageable(yard: Yard, from: Slot) -> Container? {
  top = try exposed(yard, :stack(from))?.container
  can_be_staged = is_planned(yard.stowage, top.id)
    and half_of(yard.layout, :stack(from)) != :sea
    and any to, _ in yard.stacks { is_stage_place(yard, to, top.due) }
  if can_be_staged { top } else { none }
}

pub spec fn any_stageable(yard: Yard) -> Bool {
  any from, _ in yard.stacks { stageable(yard, from) is not none }
}

// Of the containers that can be staged, none is due later than this.
pub spec fn has_none_later(yard: Yard, due: Int) -> Bool {
  every from, _ in yard.stacks {
    if stageable(yard, from) is some(other) { other.due <= due }
  }
}

// The lift stages the container that's due latest, among those that can be staged.
pub spec fn is_next_staging(yard: Yard, lift: Lift) -> Bool {
  lift.from is :stack(from)
    and lift.to is :stack(to)
    and stageable(yard, from) is some(top)
    and is_stage_place(yard, to, top.due)
    and has_none_later(yard, top.due)
}

// The lift takes a planned container out of the sea half.
pub spec fn unstages(yard: Yard, lift: Lift) -> Bool {
  is_planned(yard.stowage, lift.container_id)
    and half_of(yard.layout, lift.from) == :sea
    and half_of(yard.layout, lift.to) != :sea
}

// The lift's container leaves one that's due sooner than all that it will then cover.
pub spec fn covers_later(yard: Yard, lift: Lift) -> Bool {
  was = contents(yard, lift.from)
  lift.from is :stack(_) and lift.to is :stack(_) and any i in 0..was.size - 1 {
    every entry in contents(yard, lift.to) { was[i].container.due < entry.container.due }
  }
}
