// What's proved of every director, or of several calls in a row, and a lemma for the exports.
//
// None of this is for users, and C++ can't see it. `gets_to_work` and `yields_to_work` exist only
// to be proved: a claim is about one call, so each makes the calls that its claim is about.

part of twinyard

// **Safety gap.** This holds of every director, so it holds after any calls.
pub proof fn cranes_keep_apart(director: Director) {
  claim director.granted(:sea).high + director.yard.layout.safety_gap <= director.granted(:land).low
}

// **Nothing duplicated.** So does this.
pub proof fn ids_are_distinct(director: Director) { claim has_distinct_ids(director.yard) }

// **No mutual waiting.** If work is waiting and both cranes are at rest, then the next order is a
// lift, or else one crane gives way and the order after that is a lift.
pub fn gets_to_work(take director: Director) -> Bool {
  spec start = old director
  claim if start.sea is :idle and start.land is :idle and not is_quiet(start.yard) {
    succeeds and result
  }

  first = director.next_order() else return false
  if first.task is not :give_way(_) { return first.task is :lift(_) }

  // A simulator asks until there are no more orders, before the trip can end.
  if director.next_order() is not none { return false }

  director.finished(first.crane)
  director.next_order()?.task is some(:lift(_))
}

// **Tidying and staging yield.** Whatever a crane is told to do in a quiet spell, it's recalled as
// soon as an arrival or a request is reported.
pub fn yields_to_work(
  take director: Director,
  side: Side,
  container: Container,
  is_arrival: Bool,
) -> Bool {
  spec start = old director
  claim if is_quiet(start.yard) and succeeds { result }

  order = director.next_order() else return true
  if is_arrival {
    director.arrived(side, container)
  } else {
    director.requested(side, container.id)
  }

  director.is_recalled(order.crane)
}

// New due times change neither what's waiting nor which places are harmless.
proof fn keeps_requests(before: Yard, after: Yard, list: [Container]) {
  require has_rescheduled(before, after, list) and after.layout == before.layout
  claim every lift: Lift {
    buries_needlessly(after, lift) == buries_needlessly(before, lift)
  }

  claim every lift: Lift {
    digs_for_nothing(after, lift) == digs_for_nothing(before, lift)
  }

  claim is_quiet(after) == is_quiet(before)

  prove every slot, stack in after.stacks {
    contents(after, :stack(slot)) == stack.entries
      and contents(before, :stack(slot)) == before.stacks[slot].entries
  }

  prove every slot, stack in after.stacks {
    holds_request(stack) == holds_request(before.stacks[slot])
      and stack.entries.size == before.stacks[slot].entries.size
  }

  prove any_harmless(after) == any_harmless(before)
}
