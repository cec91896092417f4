// What the director tells the cranes to do.

import ./layout { Place, Side }
import ./track { Range }

// Why a container is being moved.
pub type Purpose =
  | store      // It has arrived, and goes into the block.
  | dig        // It covers a requested container, and is unrequested or can't go out yet.
  | hand_over  // It's requested at the other end, and goes to a handover bay for the other crane.
  | deliver    // It's requested, and goes out to its ship or truck.
  | tidy       // It covers a container that's due sooner, and there's no real work to do.
  | stage      // It's in a ship's plan, and goes to the sea half while there's no real work to do.

// Returns whether it's only done in a quiet spell.
pub fn Purpose.is_preparation(self) -> Bool { self is :tidy | :stage }

// Go to `from`, pick up the container there, carry it to `to` and set it down.
pub data Lift { purpose: Purpose, container_id: Int, from: Place, to: Place }

pub type Task =
  | lift(Lift)
  | give_way(Int)  // Travel to this position, to let the other crane in.
  | approach(Int)  // Travel to this position, to be ready for a lift that has to wait.

// The crane has to stay inside `range` until it has finished the task.
pub data Order { crane: Side, task: Task, range: Range }
