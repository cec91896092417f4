// The terms for claims about a director's cranes. They're part of its module, since they read its
// private fields.

part of twinyard

// Where a crane will stand when it has finished what it's doing.
spec fn goal_of(director: Director, crane: Side) -> Int {
  match director.activity(crane) {
    :idle => director.granted(crane).low
    :ordered(:lift(lift), _) => position_of(director.yard.layout, lift.to)
    :ordered(:give_way(goal), _) | :ordered(:approach(goal), _) | :carrying(goal) => goal
  }
}

// The crane has no order, and is granted just the position that it stands at.
spec fn rests_at(director: Director, crane: Side, position: Int) -> Bool {
  range = director.granted(crane)
  director.activity(crane) is :idle and range.low == position and range.high == position
}

// The crane has the same order and the same range.
spec fn is_undisturbed(before: Director, after: Director, crane: Side) -> Bool {
  after.activity(crane) == before.activity(crane) and after.granted(crane) == before.granted(crane)
}
