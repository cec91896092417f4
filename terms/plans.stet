// The terms for claims about ships' plans. They only read each ship's list, and not the index that
// the code goes by.

import ../layout { Place, Side }
import ../orders { Lift }
import ../stowage { Stowage }
import ../yard { Container, Entry, Yard }
import ./containers { arrival_tickets, contents, is_requested, is_unrequested }

// The ids of the containers that a ship is still to get, in loading order.
pub spec fn plan_of(stowage: Stowage, ship: Int) -> [Int] {
  if stowage.plans.get(ship) is some(plan) { plan } else { [] }
}

pub spec fn is_planned(stowage: Stowage, id: Int) -> Bool {
  any _, plan in stowage.plans { plan.has(id) }
}

// An earlier container in its plan has yet to leave.
pub spec fn is_early(stowage: Stowage, id: Int) -> Bool {
  any _, plan in stowage.plans {
    any i in 1..plan.size { plan[i] == id }
  }
}

// If the container is planned, it's wanted at the sea end, and after all the earlier ones.
pub spec fn follows_plan(yard: Yard, side: Side, id: Int) -> Bool {
  every _, plan in yard.stowage.plans {
    every j in 0..plan.size {
      if plan[j] == id {
        side is :sea and every i in 0..j { is_requested(yard, :sea, plan[i]) }
      }
    }
  }
}

// Each container is listed once, and is due after those before it.
pub spec fn is_well_ordered(list: [Container]) -> Bool {
  every j in 0..list.size {
    every i in 0..j { list[i].id != list[j].id and list[i].due < list[j].due }
  }
}

// The container is in no other ship's plan.
pub spec fn is_free_for(stowage: Stowage, ship: Int, id: Int) -> Bool {
  every other, plan in stowage.plans { other == ship or not plan.has(id) }
}

pub spec fn is_possible_plan(yard: Yard, ship: Int, list: [Container]) -> Bool {
  is_well_ordered(list) and every item in list {
    is_unrequested(yard, item.id) and is_free_for(yard.stowage, ship, item.id)
  }
}

// The ship's plan is now the requested part of its old one and then the list. No other has changed.
pub spec fn has_replanned(before: Yard, after: Yard, ship: Int, list: [Container]) -> Bool {
  was = plan_of(before.stowage, ship)
  now = plan_of(after.stowage, ship)
  kept = now.size - list.size
  0 <= kept <= was.size
    and now == was[..kept] + list.map(container => container.id)
    and every i, id in was { (i < kept) == is_requested(before, :sea, id) }
    and every other: Int {
      other == ship or plan_of(after.stowage, other) == plan_of(before.stowage, other)
    }
}

// The listed containers have their new due times, and no container or ticket has changed otherwise.
pub spec fn has_rescheduled(before: Yard, after: Yard, list: [Container]) -> Bool {
  after.tickets_issued == before.tickets_issued
    and every place: Place {
      was = contents(before, place)
      now = contents(after, place)
      now.size == was.size and every i, entry in was { is_rescheduled(entry, now[i], list) }
    }
    and every end: Side { arrival_tickets(after, end) == arrival_tickets(before, end) }
}

pub spec fn is_rescheduled(was: Entry, now: Entry, list: [Container]) -> Bool {
  now.container.id == was.container.id
    and now.pickup == was.pickup
    and every item in list { item.id != was.container.id or now.container.due == item.due }
    and (now.container.due == was.container.due or any item in list { item.id == was.container.id })
}

// If the lift took a planned container out of the yard, that went to the sea end, was the first in
// its plan, and has left it. Any other lift changes no plan.
pub spec fn keeps_plans(before: Yard, after: Yard, lift: Lift) -> Bool {
  every ship: Int {
    was = plan_of(before.stowage, ship)
    now = plan_of(after.stowage, ship)
    if lift.to is :transfer(side) and was.has(lift.container_id) {
      side is :sea and was == [lift.container_id] + now
    } else {
      now == was
    }
  }
}
