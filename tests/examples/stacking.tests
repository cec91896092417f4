// Stock, and where arrivals are stacked.

import ../../layout { Layout, Side, Slot }
import ../../track { Range }
import ../../twinyard { Director }
import ../../yard { Container, Stock }
import ../helpers { box, ids, next, run, stocked, tiny, usual }

test "stock is stacked from the ground up" {
  director = stocked(usual, [(3, [7, 8]), (9, [1])])
  expect ids(director, 3) == [7, 8] and ids(director, 9) == [1] and ids(director, 0).is_empty()
  expect ids(director, each(-1, 10)) fails :no_such_stack
}

test "a bad layout or impossible stock is refused" {
  expect stocked(Layout { ..usual, safety_gap: 0 }, []) fails :bad_layout
  expect stocked(usual, [(10, [1])]) fails :no_such_stack
  expect stocked(usual, [(0, [1, 2, 3, 4])]) fails :stack_full
  expect stocked(usual, [(0, [1]), (5, [1])]) fails :duplicate_container
  expect stocked(tiny, [(0, [1, 2]), (1, [3, 4])]) fails :block_full
}

test "both cranes stack arrivals at once, each near its own end" {
  var director = stocked(usual, [])
  director.arrived(:land, box(1))
  director.arrived(:sea, box(2))
  expect next(edit director) == "land: store 1 from land to 9"
  expect next(edit director) == "sea: store 2 from sea to 0"
  expect next(edit director) == "nothing"
  expect director.granted(:sea) == Range { low: -2, high: 0 }
  expect director.granted(:land) == Range { low: 9, high: 11 }

  director.finished(:sea)
  expect ids(director, 0) == [2] and ids(director, 9).is_empty()
  expect director.granted(:sea) == Range.at(0)
}

test "arrivals are stacked in order, up to the height limit" {
  var director = stocked(usual, [])
  for id in [4, 3, 2, 1] { director.arrived(:sea, box(id)) }
  _ = run(edit director)
  expect ids(director, 0) == [4, 3, 2] and ids(director, 1) == [1]
}

test "an arrival doesn't cover a container that's due sooner" {
  var director = stocked(usual, [(0, [1]), (1, [9])])
  director.arrived(:sea, box(5))
  expect run(edit director) == ["sea: store 5 from sea to 1"]
}

test "a crane whose half is full uses the other half, and keeps the handover bays clear" {
  var director = stocked(Layout { ..usual, tiers: 1 }, [(0, [1]), (1, [2]), (2, [3]), (3, [4])])
  director.arrived(:sea, box(5))
  expect run(edit director) == ["sea: store 5 from sea to 6"]
}

// Returns the bay that an arrival from the sea goes to, in a long block where only some bays have
// room. Bays 0 to 98 are the sea half, and 99 and 100 are for handovers.
fn chosen_bay(clear: [Int], due_sooner: [Int]) -> Int? {
  var stacks = List<(Int, List<Int>)>()
  for bay in 0..200 {
    if not clear.has(bay) {
      stacks.push((bay, if due_sooner.has(bay) { [bay] } else { [bay, -1 - bay] }))
    }
  }

  var director = stocked(Layout { ..usual, bays: 200, tiers: 2 }, stacks)
  director.arrived(:sea, box(1000))
  some(:lift(lift)) = director.next_order()?.task else return none
  director.position(lift.to)
}

// The costs are estimates, so this leaves room to tune them.
test "a drawback is worth some travel to avoid, and a handover bay is worth the most" {
  expect chosen_bay(clear: [10], due_sooner: [5]) == 10
  expect chosen_bay(clear: [98], due_sooner: [0]) == 0

  expect chosen_bay(clear: [99], due_sooner: [101]) == 101
}

test "a crane stays in its own half when the other is just as near" {
  layout = Layout { ..usual, bays: 7, tiers: 2, handover_bays: 1 }
  var director = stocked(layout, [(4, [1, 2]), (5, [3, 4])])
  director.requested(:land, 1)
  expect next(edit director) == "land: dig 2 from 4 to 6"
}

test "of two stacks in a bay, the one whose due time is closer is used" {
  (first, second, due) = each((20, 30, 90), (90, 80, 10), (Int.min_value(), 0, Int.max_value()))
  stock = [
    Stock { container: Container { id: 1, due: first }, slot: Slot { bay: 0, row: 0 } },
    Stock { container: Container { id: 2, due: second }, slot: Slot { bay: 0, row: 1 } },
  ]

  var director = Director.new(Layout { ..usual, bays: 1, rows: 2, handover_bays: 1 }, stock)
  director.arrived(:sea, Container { id: 3, due })
  _ = run(edit director)
  expect director.stack(Slot { bay: 0, row: 1 }).map(container => container.id) == [2, 3]
}

test "a report that can't be true is refused" {
  var director = stocked(tiny, [(0, [1])])
  director.arrived(:sea, box(2))
  expect director.arrived(:land, box(each(1, 2))) fails :duplicate_container
  director.arrived(:land, box(3))
  expect director.arrived(:sea, box(4)) fails :block_full
  expect director.finished(each(Side.all)) fails :no_order
}

test "an id is refused while its container waits at either end, and is free once that has left" {
  var director = stocked(usual, [])
  side = each(Side.all)
  for id in [1, 2] { director.arrived(side, box(id)) }
  expect director.arrived(each(Side.all), box(each(1, 2))) fails :duplicate_container

  director.requested(side, 1)
  _ = run(edit director)
  expect director.arrived(side, box(1)) succeeds
}
