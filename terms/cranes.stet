// The terms for claims about where a crane goes.

import ../layout { Layout, Place, Side }
import ../orders { Lift }
import ../track { Range }

// Where a crane stands to work at the place.
pub spec fn position_of(layout: Layout, place: Place) -> Int {
  match place {
    :stack(slot) => slot.bay
    :transfer(:sea) => -layout.safety_gap
    :transfer(:land) => layout.bays - 1 + layout.safety_gap
  }
}

pub spec fn is_within(range: Range, position: Int) -> Bool { range.low <= position <= range.high }

// A crane can work at the place without leaving the range.
pub spec fn reaches(layout: Layout, range: Range, place: Place) -> Bool {
  is_within(range, position_of(layout, place))
}

// A crane can't pass the other one, so it can't serve the other's transfer point.
pub spec fn avoids_far_end(crane: Side, lift: Lift) -> Bool {
  (lift.from is not :transfer(_) or lift.from == :transfer(crane))
    and (lift.to is not :transfer(_) or lift.to == :transfer(crane))
}
