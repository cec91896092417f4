// Directs two cranes that share one track over a block of container stacks.
//
// This file has just the exports, which are the calls that C++ sees. Their state is in
// director.stet, and the terms of their claims are in terms/.
//
// Each export that changes the yard repeats the claim that the layout stays the same, and all but
// `requested` repeat `keeps_unrequested`. A `claim every method` on Director would say that once,
// but a released header labels such a claim as not proved, even when it is. So a new export needs
// them too. Yard, which the header doesn't show, claims both of every method.

// A panic would end the simulator's process.
must only panic explicitly

part director, dispatch, laws, terms/director

import ./activity { Activity, Spell }
import ./layout { Layout, Place, Side, Slot }
import ./orders { Lift, Order }
import ./problem { Problem }
import ./scheduler { Proposal }
import ./terms/cancellations {
  changes_crane, has_only_unmarked, is_cancelable, is_oldest_with, is_ordered_out,
  keeps_unrequested,
}
import ./terms/containers {
  any_harmless, buries, buries_needlessly, contents, digs_for_nothing, has_arrived,
  has_distinct_ids, has_only_marked, holds_id, holds_just, holds_request, is_full, is_in_block,
  is_legal, is_possible_stock, is_quiet, is_requested, is_unrequested,
}
import ./terms/cranes { avoids_far_end, is_recorded, is_sound, is_within, position_of }
import ./terms/plans { follows_plan, has_replanned, has_rescheduled, is_possible_plan }
import ./terms/quiet_spells { any_stageable, covers_later, is_next_staging, unstages }
import ./terms/turns { can_start, has_none_older, is_next_step, is_older, keeps_clear, next_crane }
import ./track { Range, Track }
import ./yard { Container, Stock, Yard }

// Starts on a block that already holds `stock`, in which each stack is listed from the ground up.
// Each crane starts at its own transfer point.
export fn Director.new(layout: Layout, stock: [Stock]) -> Director fails Problem {
  claim succeeds == (layout.is_valid() and is_possible_stock(layout, stock))
  claim if succeeds {
    result.yard.layout == layout
      and holds_just(result.yard, stock)
      and result.yard.stowage.plans.is_empty()
  }

  claim if succeeds {
    every crane: Side {
      rests_at(result, crane, position_of(layout, :transfer(crane)))
    }
  }

  if not layout.is_valid() { fail :bad_layout }
  Director { yard: Yard.new(layout, stock), track: Track.new(layout) }
}

// Reports that a container has reached one end of the block, and is waiting to be stacked.
export fn Director.arrived(edit self, side: Side, container: Container) fails Problem {
  claim fails == (holds_id(old @yard, container.id) or is_full(old @yard))
  claim if succeeds { has_arrived(old @yard, @yard, side, container) }
  claim identical(@yard.stowage, old @yard.stowage)
  claim @reassigned == old @reassigned
  claim @yard.layout == old @yard.layout
  claim keeps_unrequested(old @yard, @yard)
  claim if fails { identical(self, old self) }
  claim every crane: Side { is_undisturbed(old self, self, crane) }

  @yard.arrive(side, container)
}

// Reports that a ship or a truck wants a container at one end of the block. A planned container can
// only be requested at the sea end, and after those that come before it in its plan.
export fn Director.requested(edit self, side: Side, container_id: Int) fails Problem {
  claim succeeds
    == (is_unrequested(old @yard, container_id) and follows_plan(old @yard, side, container_id))
  claim if succeeds { is_requested(@yard, side, container_id) }
  claim if succeeds { has_only_marked(old @yard, @yard, container_id) }
  claim identical(@yard.stowage.plans, old @yard.stowage.plans)
  claim @reassigned == old @reassigned
  claim @yard.layout == old @yard.layout
  claim if fails { identical(self, old self) }
  claim every crane: Side { is_undisturbed(old self, self, crane) }

  @yard.request(side, container_id)
}

// Reports that the request for a container has been taken back. The container stays where it has
// got to, and orders that have been given stand. It's too late once a crane has the order to
// deliver it. A ship's requests for planned containers can only be canceled from the last one back.
export fn Director.canceled(edit self, container_id: Int) fails Problem {
  claim succeeds
    == (is_cancelable(old @yard, container_id)
      and not is_ordered_out(old @sea, container_id)
      and not is_ordered_out(old @land, container_id))

  // **A cancellation moves nothing,** and every other request keeps its end and its age.
  claim if succeeds { has_only_unmarked(old @yard, @yard, container_id) }

  claim identical(@yard.stowage.plans, old @yard.stowage.plans)
  claim @yard.layout == old @yard.layout
  claim keeps_unrequested(old @yard, @yard)
  claim if fails { identical(self, old self) }
  claim every crane: Side { is_undisturbed(old self, self, crane) }

  // **No passing back and forth.** If the oldest work changes cranes, it's to have the next lift.
  // Another cancellation doesn't take that away.
  claim every place: Place {
    if changes_crane(old @yard, @yard, place) or is_oldest_with(@yard, place, old @reassigned) {
      is_oldest_with(@yard, place, @reassigned)
    }
  }

  if @sea.delivers(container_id) or @land.delivers(container_id) { fail :being_delivered }

  before = scheduler.oldest_work(@yard)
  @yard.cancel(container_id)
  if before is some((ticket, crane)) and scheduler.oldest_work(@yard) == (ticket, crane.other()) {
    @reassigned = ticket
  }
}

// Reports a ship's plan, which lists its containers in loading order with their new due times.
// Those have to rise. It replaces the part of the ship's old plan that hasn't been requested, so an
// empty list withdraws that part.
export fn Director.planned(edit self, ship: Int, containers: [Container]) fails Problem {
  claim succeeds == is_possible_plan(old @yard, ship, containers)
  claim if succeeds { has_replanned(old @yard, @yard, ship, containers) }
  claim if succeeds { has_rescheduled(old @yard, @yard, containers) }
  claim @reassigned == old @reassigned
  claim @yard.layout == old @yard.layout
  claim keeps_unrequested(old @yard, @yard)
  claim if fails { identical(self, old self) }
  claim every crane: Side { is_undisturbed(old self, self, crane) }

  // **A plan isn't real work.**
  claim is_quiet(@yard) == is_quiet(old @yard)
  claim every crane: Side { @is_recalled(crane) == (old self).is_recalled(crane) }

  @yard.replan(ship, containers)
  proof keeps_requests(old @yard, @yard, containers)
}

// Reports that a crane has picked up its container, is at `position`, and will go straight to where
// it sets that down. The track behind it is freed for the other crane, and the lift counts as made.
// This report is optional, and can be repeated as the crane moves.
export fn Director.carrying(edit self, crane: Side, position: Int) fails Problem {
  claim succeeds
    == ((old self).activity(crane) is :ordered(:lift(_), _) | :carrying(_)
      and is_within((old self).granted(crane), position))

  // The crane keeps all of the track from where it is to where it's going, and no more.
  claim if succeeds {
    end = goal_of(old self, crane)
    @activity(crane) is :carrying(going_to)
      and going_to == end
      and @granted(crane).low == min(position, end)
      and @granted(crane).high == max(position, end)
  }

  claim if succeeds { is_recorded((old self).activity(crane), old @yard, @yard) }
  claim @reassigned == old @reassigned
  claim @yard.layout == old @yard.layout
  claim keeps_unrequested(old @yard, @yard)
  claim if fails { identical(self, old self) }
  claim is_undisturbed(old self, self, crane.other())

  activity = @activity(crane)
  goal = activity.goal(@yard.layout) else fail :no_lift
  if activity is :ordered(:give_way(_) | :approach(_), _) { fail :no_lift }
  if not @granted(crane).has(position) { fail :outside_range }
  @advance(crane, :carrying(goal), Range.at(position).including(goal))
}

// Reports that a crane has carried out its order, and is at rest where that ended.
export fn Director.finished(edit self, crane: Side) fails Problem {
  claim fails == ((old self).activity(crane) is :idle)
  claim rests_at(self, crane, goal_of(old self, crane))
  claim if succeeds { is_recorded((old self).activity(crane), old @yard, @yard) }
  claim @reassigned == old @reassigned
  claim @yard.layout == old @yard.layout
  claim keeps_unrequested(old @yard, @yard)
  claim if fails { identical(self, old self) }
  claim is_undisturbed(old self, self, crane.other())

  goal = @activity(crane).goal(@yard.layout) else fail :no_order
  @advance(crane, :idle, Range.at(goal))
}

// Reports that a crane has given up its order, without moving the container, and is at rest at
// `position`. Work that's still needed will be ordered again.
export fn Director.broke_off(edit self, crane: Side, position: Int) fails Problem {
  claim succeeds
    == ((old self).activity(crane) is :ordered(_, _)
      and is_within((old self).granted(crane), position))
  claim if succeeds { rests_at(self, crane, position) }
  claim identical(@yard, old @yard)
  claim @reassigned == old @reassigned
  claim if fails { identical(self, old self) }
  claim is_undisturbed(old self, self, crane.other())

  if @activity(crane) is :idle { fail :no_order }
  if @activity(crane) is :carrying(_) { fail :already_carrying }
  if not @granted(crane).has(position) { fail :outside_range }
  @assign(crane, :idle, Range.at(position))
}

// Gives an order to a crane that has none. After each report, call this until it returns none.
export fn Director.next_order(edit self) -> Order? {
  claim identical(@yard, old @yard)
  claim if result is none { identical(self, old self) }

  // An order goes to a crane that's at rest. Its range is what that crane is now granted, and it
  // includes where the crane stands. The other crane keeps what it had.
  claim if result is some(order) {
    (old self).activity(order.crane) is :idle
      and @activity(order.crane)
        == :ordered(order.task, if is_quiet(@yard) { :quiet } else { :busy })
      and @granted(order.crane) == order.range
      and order.range.low <= (old self).granted(order.crane).low <= order.range.high
      and is_undisturbed(old self, self, order.crane.other())
  }

  // **Top container, height limit.**
  claim if result is some(order) { is_sound(@yard, @activity(order.crane), order.range) }

  // **No needless burying.** This covers every lift, and not just digging.
  claim if result?.task is some(:lift(lift)) { not buries_needlessly(@yard, lift) }

  // No order is recalled as soon as it's given.
  claim if result is some(order) { not @is_recalled(order.crane) }

  // **Real work first.**
  claim if result?.task is some(:lift(lift)) { (lift.purpose is :tidy | :stage) == is_quiet(@yard) }

  // **The right crane.** Any lift but tidying or staging is the next step of some work that's
  // waiting.
  claim if result is some(Order { crane, task: :lift(lift), .. }) and not is_quiet(@yard) {
    is_next_step(@yard, crane, lift)
  }

  // **Oldest first.** Older work is only passed over if its crane is busy, or if it has to wait for
  // a harmless place or for its turn in a ship's plan.
  claim if result?.task is some(:lift(lift)) {
    every place: Place {
      if is_older(@yard, place, lift.from) and can_start(@yard, place) {
        next_crane(@yard, place) is some(crane) and (old self).activity(crane) is not :idle
      }
    }
  }

  // Nobody jumps the queue when both cranes are free, and nobody buries a request out of turn.
  claim if result?.task is some(:lift(lift))
      and ((old @sea is :idle and old @land is :idle) or buries(@yard, lift)) {
    has_none_older(@yard, lift.from)
  }

  // A crane that the oldest work may need starts nothing newer.
  claim if result is some(Order { crane, task: :lift(lift), .. }) {
    keeps_clear(@yard, crane, lift.from)
  }

  // **No passing back and forth.** Once a cancellation has passed the oldest work to the other
  // crane, the next lift is for that work.
  claim if result?.task is some(:lift(lift)) {
    every place: Place {
      not is_oldest_with(@yard, place, old @reassigned) or lift.from == place
    }
  } else {
    @reassigned == old @reassigned
  }

  // **Staging.** The land crane stages the container that's due latest, and tidies only if there's
  // none. With both cranes at rest, that's the next lift, or the sea crane gives way.
  claim if result is some(Order { crane, task: :lift(lift), .. }) {
    (lift.purpose is :stage) == (crane is :land and is_quiet(@yard) and any_stageable(@yard))
      and (lift.purpose is not :stage or is_next_staging(@yard, lift))
  }

  claim if is_quiet(@yard) and any_stageable(@yard) and old @sea is :idle and old @land is :idle {
    result is some(
      Order { crane: :land, task: :lift(_), .. } | Order { crane: :sea, task: :give_way(_), .. }
    )
  }

  // **Nothing is undone in a quiet spell.** A staged container stays in the sea half, and a tidied
  // one goes onto containers that are due later.
  claim if result?.task is some(:lift(lift)) and is_quiet(@yard) {
    not unstages(@yard, lift) and (lift.purpose is :stage or covers_later(@yard, lift))
  }

  // Nobody goes to meet a handover once all the work has been canceled.
  claim if result?.task is some(:approach(_)) { not is_quiet(@yard) }

  // **No standstill.** Both cranes are left idle only when there's no real work.
  claim if result is none and @sea is :idle and @land is :idle { is_quiet(@yard) }

  proof scheduler.work_has_a_proposal(@yard)
  order = try @choose_order()
  spell: Spell = if @yard.has_work() { :busy } else { :quiet }
  @assign(order.crane, :ordered(order.task, spell), order.range)
  if order.task is :lift(_) { @reassigned = none }
  order
}

// Returns whether a crane should break off its order. That's when it's tidying or staging, or
// giving way for either, and real work has arrived. It's also when it would now bury a requested
// container, and either there's a harmless place, or it's digging and would uncover no request. A
// crane that has already picked up its container just finishes.
export fn Director.is_recalled(self, crane: Side) -> Bool {
  claim result
    == (@activity(crane) is :ordered(task, spell)
      and ((spell is :quiet and not is_quiet(@yard))
        or (task is :lift(lift)
          and (buries_needlessly(@yard, lift) or digs_for_nothing(@yard, lift)))))

  match @activity(crane) {
    :ordered(_, :quiet) => @yard.has_work()
    :ordered(task, :busy) => task is :lift(lift) and scheduler.is_outdated(@yard, lift)
    :idle | :carrying(_) => false
  }
}

// Returns the track that a crane may use. For a crane at rest, that's just where it stands.
export fn Director.granted(self, crane: Side) -> Range {
  claim result == if crane is :sea { @track.sea } else { @track.land }

  @track.granted(crane)
}

// Returns where on the track a place is.
export fn Director.position(self, place: Place) -> Int {
  claim result == position_of(@yard.layout, place)

  @yard.layout.position(place)
}

// Returns a stack's containers, from the ground up.
export fn Director.stack(self, slot: Slot) -> List<Container> fails Problem {
  claim succeeds == is_in_block(@yard.layout, slot)
  claim if succeeds {
    result == contents(@yard, :stack(slot)).map(entry => entry.container)
  }

  stack = @yard.stacks.get(slot) else fail :no_such_stack
  stack.entries.map(entry => entry.container)
}

// Returns a problem in words.
export fn describe(problem: Problem) -> Str { problem.message }
