// Keeps the order in which each ship is to get its planned containers.

import ./problem { Problem }

// What's known of a planned container. Once it has been requested, it has that request's ticket.
pub data Booking { ship: Int, ticket: Int? = none }

pub type Stowage {
  // The ids in each ship's plan, in loading order.
  pub readonly plans: Map<Int, List<Int>> = Map(),
  // The same containers, by id.
  pub readonly bookings: Map<Int, Booking> = Map(),
}

pub fn Stowage.new() -> Stowage { Stowage {} }

pub fn Stowage.is_empty(self) -> Bool { @bookings.is_empty() }

pub fn Stowage.has(self, id: Int) -> Bool { @bookings.has(id) }

// Returns whether a container is planned, and an earlier one in its plan has yet to leave.
pub fn Stowage.is_early(self, id: Int) -> Bool {
  @bookings.get(id) is some(booking) and @plans[booking.ship].first() != id
}

// Replaces the unrequested part of a ship's plan.
pub fn Stowage.replan(edit self, ship: Int, ids: [Int]) {
  var plan = @plans.swap_remove(ship) else []
  plan.retain(id => @bookings[id].ticket is not none)
  plan.extend(ids)

  @bookings.retain((_, booking) => booking.ship != ship or booking.ticket is not none)
  for id in ids { @bookings[id] = Booking { ship } }
  if not plan.is_empty() { @plans[ship] = plan }
}

// Takes a container that has left the yard out of its plan, if it's in one.
pub fn Stowage.leave(edit self, id: Int) {
  proved require not @is_early(id)

  Booking { ship, .. } = @bookings.swap_remove(id) else return
  _ = @plans[ship].remove(0)
  if @plans[ship].is_empty() { _ = @plans.swap_remove(ship) }
}

// Notes a ship's request for a container, if that's planned.
pub fn Stowage.request(edit self, id: Int, ticket: Int) fails Problem {
  Booking { ship, .. } = @bookings.get(id) else return
  next = @plans[ship].first_where(other => @bookings[other].ticket is none)
  if next != id { fail :requested_too_soon }
  @bookings[id].ticket = ticket
}
