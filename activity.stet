// What the director knows of each crane's progress.

import ./layout { ValidLayout }
import ./orders { Task }

// Whether any real work was waiting when an order was given. In a quiet spell every order is for
// tidying or staging, including a trip to give way.
pub type Spell = quiet | busy

// What a crane is doing, as far as it has reported.
pub type Activity =
  | idle
  | ordered(Task, Spell)
  | carrying(Int)  // It's on its way to this position. The yard already counts its lift as made.

// Returns the position where it ends, or none for a crane that's idle.
pub fn Activity.goal(self, layout: ValidLayout) -> Int? {
  match self {
    :idle => none
    :ordered(:lift(lift), _) => layout.position(lift.to)
    :ordered(:give_way(goal), _) | :ordered(:approach(goal), _) | :carrying(goal) => goal
  }
}

pub fn Activity.delivers(self, container_id: Int) -> Bool {
  self is :ordered(:lift(lift), _) and lift.container_id == container_id and lift.to is :transfer(_)
}
