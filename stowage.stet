// Keeps the order in which each ship is to get its planned containers.

import ./terms/plans { is_early, is_planned, plan_of }
import ./yard { Container }

// What's known of a planned container. Once it has been requested, it has that request's ticket.
pub data Booking { ship: Int, ticket: Int? = none }

pub type Stowage {
  // The ids in each ship's plan, in loading order.
  pub readonly plans: Map<Int, List<Int>> = Map(),
  // The same containers, by id.
  pub readonly bookings: Map<Int, Booking> = Map(),
}
  claim every ship, plan in @plans {
    every id in plan { @bookings.get(id)?.ship == ship }
  }
  claim every id, booking in @bookings { @plans.get(booking.ship) is some(plan) and plan.has(id) }
  claim every _, plan in @plans { is_in_order(plan, @bookings) }

// No container comes twice, and those that have been requested were requested in this order.
spec fn is_in_order(plan: [Int], bookings: Map<Int, Booking>) -> Bool {
  every j in 0..plan.size {
    every i in 0..j {
      plan[i] != plan[j]
        and if bookings.get(plan[j])?.ticket is some(later) {
          bookings.get(plan[i])?.ticket is some(earlier) and earlier < later
        }
    }
  }
}

// Returns how many of a plan's containers have been requested. They're always its first ones.
fn requested_count(plan: [Int], bookings: Map<Int, Booking>) -> Size {
  proved require is_in_order(plan, bookings) and every id in plan { bookings.has(id) }
  claim result <= plan.size
  claim every i, id in plan { (i < result) == (bookings.get(id)?.ticket is not none) }

  plan.find_where(id => bookings[id].ticket is none) else plan.size
}

pub fn Stowage.new() -> Stowage { Stowage {} }

pub fn Stowage.is_empty(self) -> Bool { @bookings.is_empty() }

pub fn Stowage.has(self, id: Int) -> Bool {
  claim result == is_planned(self, id)

  @bookings.has(id)
}

// Returns whether a container is planned, and an earlier one in its plan has yet to leave.
pub fn Stowage.is_early(self, id: Int) -> Bool {
  claim result == is_early(self, id)

  @bookings.get(id) is some(booking) and @plans[booking.ship].first() != id
}

// Drops the unrequested part of a ship's plan.
fn Stowage.withdraw(edit self, ship: Int) {
  spec was = plan_of(old self, ship)
  claim plan_of(self, ship).size <= was.size
    and plan_of(self, ship) == was[..plan_of(self, ship).size]
  claim every i, id in was {
    (i < plan_of(self, ship).size) == ((old @bookings).get(id)?.ticket is not none)
  }

  claim every other: Int {
    other == ship or @plans.get(other) == (old @plans).get(other)
  }

  claim every id: Int {
    booking = (old @bookings).get(id)
    @bookings.get(id)
      == if booking?.ship == ship and booking?.ticket is none { none } else { booking }
  }

  plan = @plans.get(ship) else return
  kept = requested_count(plan, @bookings)
  @bookings.retain((_, booking) => booking.ship != ship or booking.ticket is not none)
  prove every other, ids in @plans {
    other == ship or every id in ids { @bookings.get(id) == (old @bookings).get(id) }
  }

  prove every id in plan[..kept] { @bookings.get(id) == (old @bookings).get(id) }
  if kept == 0 { _ = @plans.swap_remove(ship) } else { @plans[ship].truncate(kept) }
}

// Adds a container to the end of a ship's plan.
fn Stowage.add(edit self, ship: Int, id: Int) {
  proved require not @bookings.has(id)
  claim plan_of(self, ship) == plan_of(old self, ship) + [id]
  claim every other: Int {
    other == ship or @plans.get(other) == (old @plans).get(other)
  }

  claim every other: Int {
    @bookings.get(other) == if other == id { Booking { ship } } else { (old @bookings).get(other) }
  }

  @plans.get_or_insert(ship, []).push(id)
  @bookings[id] = Booking { ship }
}

// Replaces the unrequested part of a ship's plan.
pub fn Stowage.replan(edit self, ship: Int, list: [Container]) {
  proved require every j in 0..list.size {
    every i in 0..j { list[i].id != list[j].id }
  }

  proved require every item in list {
    if @bookings.get(item.id) is some(booking) { booking.ship == ship and booking.ticket is none }
  }

  spec was = plan_of(old self, ship)
  claim 0 <= plan_of(self, ship).size - list.size <= was.size
  claim plan_of(self, ship)
    == was[..plan_of(self, ship).size - list.size] + list.map(item => item.id)
  claim every i, id in was {
    (i < plan_of(self, ship).size - list.size) == ((old @bookings).get(id)?.ticket is not none)
  }

  claim every other: Int {
    other == ship or @plans.get(other) == (old @plans).get(other)
  }

  claim every id, booking in @bookings {
    (old @bookings).get(id) == booking
      or (booking.ticket is none and any item in list { item.id == id })
  }

  claim every id, booking in old @bookings {
    booking.ticket is none or @bookings.get(id) == booking
  }

  @withdraw(ship)
  spec rest = self
  for index, item in list {
    invariant plan_of(self, ship) == plan_of(rest, ship) + list[..index].map(item => item.id)
    invariant every other: Int { other == ship or @plans.get(other) == rest.plans.get(other) }
    invariant every id, booking in rest.bookings { @bookings.get(id) == booking }
    invariant every id, booking in @bookings {
      rest.bookings.has(id) or (booking.ticket is none and any i in 0..index { list[i].id == id })
    }

    @add(ship, item.id)
  }
}

// Takes a container that has left the yard out of its plan, if it's in one.
pub fn Stowage.leave(edit self, id: Int) {
  proved require not is_early(self, id)
  claim never panics
  claim every ship: Int {
    was = plan_of(old self, ship)
    if was.has(id) { was == [id] + plan_of(self, ship) } else { plan_of(self, ship) == was }
  }

  claim every other: Int {
    @bookings.get(other) == if other == id { none } else { (old @bookings).get(other) }
  }

  claim every other: Int {
    if is_early(self, other) { is_early(old self, other) }
  }

  claim every other: Int {
    if is_planned(self, other) { is_planned(old self, other) }
  }

  Booking { ship, .. } = @bookings.swap_remove(id) else return
  _ = @plans[ship].remove(0)
  if @plans[ship].is_empty() { _ = @plans.swap_remove(ship) }
}

// Returns whether all that come before an unrequested container in its plan have been requested.
pub fn Stowage.can_request(self, id: Int) -> Bool {
  proved require @bookings.get(id)?.ticket is none
  claim result == every _, plan in @plans {
    every j in 0..plan.size {
      if plan[j] == id {
        every i in 0..j { @bookings.get(plan[i])?.ticket is not none }
      }
    }
  }

  Booking { ship, .. } = @bookings.get(id) else return true
  plan = @plans[ship]
  plan.get(requested_count(plan, @bookings)) == id
}

// Returns whether none that come after a requested container in its plan have been requested. Such
// a one would be left waiting for a container that isn't going to leave.
pub fn Stowage.can_cancel(self, id: Int) -> Bool {
  proved require if @bookings.get(id) is some(booking) { booking.ticket is not none }
  claim result == every _, plan in @plans {
    every j in 0..plan.size {
      every i in 0..j {
        if plan[i] == id { @bookings.get(plan[j])?.ticket is none }
      }
    }
  }

  Booking { ship, .. } = @bookings.get(id) else return true
  plan = @plans[ship]
  plan[..requested_count(plan, @bookings)].last() == id
}

// Notes the ticket of a container's new request, or none for a cancellation, if it's planned.
pub fn Stowage.set_ticket(edit self, id: Int, ticket: Int?) {
  proved require if ticket is some(newest) {
    @bookings.get(id)?.ticket is none and @can_request(id) and every _, booking in @bookings {
      if booking.ticket is some(other) { other < newest }
    }
  } else {
    (not @bookings.has(id) or @bookings[id].ticket is not none) and @can_cancel(id)
  }

  claim identical(@plans, old @plans)
  claim every other: Int {
    was = (old @bookings).get(other)
    @bookings.get(other)
      == if other == id { was.map(booking => Booking { ..booking, ticket }) } else { was }
  }

  if edit @bookings.get(id) is some(booking) { booking.ticket = ticket }
}
