// Turns the cranes' proposals into orders, and shares the track when they're in each other's way.

part of twinyard

fn Director.choose_order(self) -> Order? {
  claim if result is some(order) { @track.is_free(order.crane, order.range) }

  Proposal { crane, lift, .. } =
    @first_proposal() else return @meet_handover(:sea) else @meet_handover(:land)
  range = @granted(crane).including(@position(lift.from)).including(@position(lift.to))
  if @track.is_free(crane, range) { return Order { crane, task: :lift(lift), range } }

  // The other crane is in the way. If it's busy, the proposals are compared again afterward.
  match @activity(crane.other()) {
    :idle => @give_way(crane.other(), range)
    :ordered(:lift(_), _) | :carrying(_) if not lift.purpose.is_preparation() =>
      @approach(crane, lift.from)
    else => none
  }
}

fn Director.give_way(self, crane: Side, wanted: Range) -> Order {
  proved require @activity(crane) is :idle and not @track.is_free(crane.other(), wanted)
  proved require match crane {
    :sea => 0 <= wanted.low <= wanted.high <= @yard.layout.end(:land)
    :land => @yard.layout.end(:sea) <= wanted.low <= wanted.high < @yard.layout.bays
  }

  claim @track.is_free(crane, result.range)

  refuge = @track.refuge(crane, wanted)
  Order { crane, task: :give_way(refuge), range: @granted(crane).including(refuge) }
}

// Sends an idle crane toward a container that the other one is bringing for it. The request may
// have been canceled since that was ordered.
fn Director.meet_handover(self, crane: Side) -> Order? {
  :ordered(:lift(lift), _) = @activity(crane.other()) else return none
  if @activity(crane) is :idle
      and lift.purpose is :hand_over
      and @yard.top(lift.from)?.pickup?.side == crane {
    @approach(crane, lift.to)
  } else {
    none
  }
}

// Sends a crane as near to a place as the other one's range allows, unless it's already there.
fn Director.approach(self, crane: Side, place: Place) -> Order? {
  proved require @activity(crane) is :idle
  proved require if place is :stack(slot) { @yard.layout.has(slot) }
  claim if result is some(order) { @track.is_free(crane, order.range) }

  // It gets nearer, so a crane can't be kept busy with approaches.
  claim if result is some(order) {
    goal = position_of(@yard.layout, place)
    here = @granted(crane).low
    order.task is :approach(stop) and (here < stop <= goal or goal <= stop < here)
  }

  stop = @track.nearest_free(crane, @position(place))
  if @granted(crane).has(stop) { return none }
  Order { crane, task: :approach(stop), range: @granted(crane).including(stop) }
}

// Returns the proposal that goes first, among those of the cranes that are at rest.
fn Director.first_proposal(self) -> Proposal? {
  claim if result is some(proposal) {
    @activity(proposal.crane) is :idle
      and is_legal(@yard, proposal.lift)
      and avoids_far_end(proposal.crane, proposal.lift)
  }

  sea = @proposal(:sea) else return @proposal(:land)
  land = @proposal(:land) else return sea
  if land.priority.goes_before(sea.priority) { land } else { sea }
}

fn Director.proposal(self, crane: Side) -> Proposal? {
  if @activity(crane) is :idle { scheduler.propose(@yard, crane, @reassigned) } else { none }
}
