// The terms for claims about where a crane goes, and what its lift changes.

import ../activity { Activity }
import ../layout { Layout, Place, Side }
import ../orders { Lift }
import ../track { Range }
import ../yard { Yard }
import ./containers { has_moved, is_legal, keeps_turns }
import ./plans { keeps_plans }

// Where a crane stands to work at the place.
pub spec fn position_of(layout: Layout, place: Place) -> Int {
  match place {
    :stack(slot) => slot.bay
    :transfer(:sea) => -layout.safety_gap
    :transfer(:land) => layout.bays - 1 + layout.safety_gap
  }
}

pub spec fn is_within(range: Range, position: Int) -> Bool { range.low <= position <= range.high }

// A crane can work at the place without leaving the range.
pub spec fn reaches(layout: Layout, range: Range, place: Place) -> Bool {
  is_within(range, position_of(layout, place))
}

// A crane can't pass the other one, so it can't serve the other's transfer point.
pub spec fn avoids_far_end(crane: Side, lift: Lift) -> Bool {
  (lift.from is not :transfer(_) or lift.from == :transfer(crane))
    and (lift.to is not :transfer(_) or lift.to == :transfer(crane))
}

// A crane can do what it's doing without leaving its range.
pub spec fn is_sound(yard: Yard, activity: Activity, range: Range) -> Bool {
  match activity {
    :idle => range.low == range.high
    :ordered(:lift(lift), spell) => {
      is_legal(yard, lift)
        and (lift.purpose is :tidy | :stage) == (spell is :quiet)
        and reaches(yard.layout, range, lift.from)
        and reaches(yard.layout, range, lift.to)
    }
    :ordered(:give_way(goal), _) | :ordered(:approach(goal), _) | :carrying(goal) =>
      range.low <= goal <= range.high
  }
}

// **Nothing lost.** A lift moves its one container, once, and any other activity moves none.
// **Loading order.** A planned container only leaves for its ship, from the front of its plan.
pub spec fn is_recorded(activity: Activity, before: Yard, after: Yard) -> Bool {
  if activity is :ordered(:lift(lift), _) {
    has_moved(before, after, lift)
      and keeps_turns(before, after, lift.from)
      and keeps_plans(before, after, lift)
  } else {
    identical(after, before)
  }
}
