// The terms for claims about cancellations.

import ../activity { Activity }
import ../layout { Place, Side }
import ../orders { Lift }
import ../yard { Yard }
import ./containers { arrival_tickets, contents, is_requested, is_unrequested }
import ./turns { is_oldest, next_crane, waiting_since }

// The container is requested, and none that comes after it in a plan is.
pub spec fn is_cancelable(yard: Yard, id: Int) -> Bool {
  (is_requested(yard, :sea, id) or is_requested(yard, :land, id))
    and every _, plan in yard.stowage.plans {
      every j in 0..plan.size {
        every i in 0..j {
          if plan[i] == id { is_unrequested(yard, plan[j]) }
        }
      }
    }
}

// The crane has the order to take this container out of the yard, so it's too late to cancel.
pub spec fn is_ordered_out(activity: Activity, id: Int) -> Bool {
  activity is :ordered(:lift(Lift { container_id, to: :transfer(_), .. }), _) and container_id == id
}

// **A canceled container stays.** Each one that was unrequested is still in the yard, unrequested.
pub spec fn keeps_unrequested(before: Yard, after: Yard) -> Bool {
  every id: Int {
    if is_unrequested(before, id) { is_unrequested(after, id) }
  }
}

// This container has no request, and nothing else has changed.
pub spec fn has_only_unmarked(before: Yard, after: Yard, id: Int) -> Bool {
  after.tickets_issued == before.tickets_issued
    and every place: Place {
      was = contents(before, place)
      now = contents(after, place)
      now.size == was.size and every i, entry in was {
        if entry.container.id == id {
          now[i].container == entry.container and now[i].pickup is none
        } else {
          now[i] == entry
        }
      }
    }
    and every end: Side { arrival_tickets(after, end) == arrival_tickets(before, end) }
}

// The oldest work is at this place, and has this ticket.
pub spec fn is_oldest_with(yard: Yard, place: Place, ticket: Int?) -> Bool {
  is_oldest(yard, place) and waiting_since(yard, place) == ticket
}

// The same work is still the oldest, at this place, but its next lift falls to the other crane.
pub spec fn changes_crane(before: Yard, after: Yard, place: Place) -> Bool {
  is_oldest(before, place)
    and is_oldest_with(after, place, waiting_since(before, place))
    and next_crane(after, place) != next_crane(before, place)
}
