// Why a call was refused. A refused call changes nothing.
pub table Problem     | message: Str {
  bad_layout          | "one of the layout's numbers is out of range"
  no_such_stack       | "the block has no stack at that bay and row"
  stack_full          | "the stack is at its height limit"
  block_full          | "the block has no room left, beyond what digging needs"
  duplicate_container | "a container with that id is already in the yard"
  unknown_container   | "no container with that id is in the yard"
  already_requested   | "that container has already been requested"
  no_order            | "the crane has no order"
  no_lift             | "the crane has no order to lift a container"
  already_carrying    | "the crane has picked up its container, so it has to finish"
  outside_range       | "that position is outside the crane's range"
  listed_twice        | "the plan lists a container twice"
  due_out_of_order    | "the plan's due times don't strictly rise"
  in_another_plan     | "the plan lists a container that's in another ship's plan"
  planned_for_ship    | "that container is in a ship's plan, so it can't go to the land end"
  requested_too_soon  | "an earlier container in that one's plan hasn't been requested"
  not_requested       | "that container isn't requested"
  being_delivered     | "a crane has the order to deliver that container, so it's too late to cancel"
  later_requested     | "a later container in that one's plan is still requested"
}
