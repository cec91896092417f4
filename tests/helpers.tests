// What the tests share to set up a block, and to read back what its cranes do.

import ../layout { Layout, Place, Slot }
import ../twinyard { Director }
import ../yard { Container, Stock }

// Bays 0 to 3 are the sea half, 4 and 5 are for handovers, and 6 to 9 are the land half.
pub const usual = Layout { bays: 10, rows: 1, tiers: 3, safety_gap: 2, handover_bays: 2 }
pub const tiny = Layout { bays: 2, rows: 1, tiers: 2, safety_gap: 1, handover_bays: 1 }

// Without `due`, the container's id is also its due time.
pub fn box(id: Int, due: Int? = none) -> Container { Container { id, due: due else id } }

pub fn in_bay(bay: Int, container: Container) -> Stock {
  Stock { container, slot: Slot { bay, row: 0 } }
}

// Takes a bay and its ids, from the ground up, for each stack that has any. All are due at `due`,
// or without that, each at its id.
pub fn stocked(layout: Layout, stacks: [(Int, List<Int>)], due: Int? = none) -> Director {
  Director.new(layout, stacks.flat_map(((bay, pile)) => pile.map(id => in_bay(bay, box(id, due)))))
}

// Takes each container's id and due time.
pub fn report_plan(edit director: Director, ship: Int, list: [(Int, Int)]) {
  director.planned(ship, list.map(((id, due)) => Container { id, due }))
}

pub fn ids(director: Director, bay: Int) -> List<Int> {
  director.stack(Slot { bay, row: 0 }).map(container => container.id)
}

pub fn dues(director: Director, bay: Int) -> List<Int> {
  director.stack(Slot { bay, row: 0 }).map(container => container.due)
}

// Takes the next order and describes it, as in "sea: store 7 from sea to 0".
pub fn next(edit director: Director) -> Text {
  order = director.next_order() else return "nothing"
  match order.task {
    :lift(lift) => {
      route = "from {place_name(lift.from)} to {place_name(lift.to)}"
      "{order.crane.name}: {lift.purpose.name} {lift.container_id} {route}"
    }
    :give_way(position) => "{order.crane.name}: give way to {position}"
    :approach(position) => "{order.crane.name}: approach {position}"
  }
}

fn place_name(place: Place) -> Text {
  match place {
    :stack(slot) => "{slot.bay}"
    :transfer(side) => side.name
  }
}

// Finishes each order as soon as it's given, until there are no more, and describes them.
pub fn run(edit director: Director) -> List<Text> {
  var done = List<Text>()
  loop {
    order = next(edit director)
    if order == "nothing" { return done }
    done.push(order)
    director.finished(if order.starts_with("sea") { :sea } else { :land })
  }
}

// Like `run`, but only describes the deliveries.
pub fn deliveries(edit director: Director) -> List<Text> {
  run(edit director).filter(order => order.contains("deliver"))
}
