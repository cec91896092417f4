// What the director knows of each crane's progress.

import ./orders { Task }

// Whether any real work was waiting when an order was given. In a quiet spell every order is for
// tidying or staging, including a trip to give way.
pub type Spell = quiet | busy

// What a crane is doing, as far as it has reported.
pub type Activity =
  | idle
  | ordered(Task, Spell)
  | carrying(Int)  // It's on its way to this position. The yard already counts its lift as made.

pub fn Activity.delivers(self, container_id: Int) -> Bool {
  self is :ordered(:lift(lift), _) and lift.container_id == container_id and lift.to is :transfer(_)
}
