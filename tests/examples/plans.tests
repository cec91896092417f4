// Ships' plans, and loading in their order.

import ../../layout { Layout, Side }
import ../helpers { box, deliveries, dues, next, report_plan, run, stocked, usual }

test "a plan's due times apply at once, to stacked and waiting containers" {
  var director = stocked(usual, [(0, [1, 2])], due: 10)
  director.arrived(:sea, box(3))
  director.arrived(:land, box(4))
  report_plan(edit director, 7, [(3, 100), (1, 200), (4, 300)])
  expect dues(director, 0) == [200, 10]

  expect next(edit director) == "sea: store 3 from sea to 1"
  expect next(edit director) == "land: store 4 from land to 9"
  for crane in Side.all { director.finished(crane) }
  expect dues(director, 1) == [100] and dues(director, 9) == [300]
}

test "a request or a plan that breaks a plan's rules is refused, and changes nothing" {
  var director = stocked(usual, [(0, [1]), (1, [2]), (2, [3]), (3, [4])], due: 10)
  report_plan(edit director, 7, [(1, 100), (2, 200)])
  director.requested(:land, 4)

  expect director.requested(:sea, 2) fails :requested_too_soon
  expect director.requested(:land, 1) fails :planned_for_ship
  expect report_plan(edit director, 7, [(2, 100), (1, each(100, 99))]) fails :due_out_of_order
  expect report_plan(edit director, 8, [(3, 100), (1, 200)]) fails :in_another_plan
  expect report_plan(edit director, 8, [(3, 100), (3, 200)]) fails :listed_twice
  expect report_plan(edit director, 8, [(3, 100), (4, 200)]) fails :already_requested
  expect report_plan(edit director, 8, [(3, 100), (99, 200)]) fails :unknown_container

  expect dues(director, 2) == [10] and dues(director, 1) == [200]
  expect director.requested(:sea, 1) succeeds
  expect report_plan(edit director, 7, [(1, 100), (2, 200)]) fails :already_requested
  expect director.requested(:sea, 2) succeeds
}

test "a dropped container becomes ordinary, and keeps its latest due time" {
  var director = stocked(usual, [(0, [1]), (1, [2]), (2, [3])], due: 10)
  report_plan(edit director, 7, [(1, 100), (2, 200), (3, 300)])
  report_plan(edit director, 7, each([], [(3, 50)]))
  expect dues(director, 0) == [100] and dues(director, 1) == [200]
  expect director.requested(:land, 2) succeeds
  expect report_plan(edit director, 8, [(1, 100)]) succeeds
}

test "a container leaves its plan when it leaves the yard" {
  var director = stocked(usual, [(0, [1])], due: 10)
  report_plan(edit director, 7, [(1, 100)])
  director.requested(:sea, 1)
  expect next(edit director) == "sea: deliver 1 from 0 to sea"
  if each(true, false) { director.carrying(:sea, 0) } else { director.finished(:sea) }

  director.arrived(:land, box(1))
  expect director.requested(:land, 1) succeeds
}

test "a planned container that covers an earlier one is dug aside, and delivered in its turn" {
  var director = stocked(usual, [(1, [1, 2])], due: 10)
  var unplanned = copy director
  report_plan(edit director, 7, [(1, 100), (2, 200)])
  for id in [1, 2] {
    director.requested(:sea, id)
    unplanned.requested(:sea, id)
  }

  expect run(edit director)
    == ["sea: dig 2 from 1 to 0", "sea: deliver 1 from 1 to sea", "sea: deliver 2 from 0 to sea"]
  expect run(edit unplanned) == ["sea: deliver 2 from 1 to sea", "sea: deliver 1 from 1 to sea"]
}

test "requested containers keep their turns ahead of a new plan" {
  var director = stocked(usual, [(9, [1]), (0, [2]), (1, [3])], due: 10)
  report_plan(edit director, 7, [(1, 100), (2, 200), (3, 300)])
  director.requested(:sea, 1)
  report_plan(edit director, 7, [(3, each(400, 50))])
  director.requested(:sea, 3)
  director.requested(:land, 2)
  expect next(edit director) == "land: hand_over 1 from 9 to 5"
  director.finished(:land)
  expect deliveries(edit director) == [
    "sea: deliver 1 from 5 to sea",
    "sea: deliver 3 from 1 to sea",
    "land: deliver 2 from 4 to land",
  ]
}

test "withdrawing a plan leaves its requested containers in order" {
  var director = stocked(usual, [(1, [1, 2])], due: 10)
  report_plan(edit director, 7, [(1, 100), (2, 200)])
  for id in [1, 2] { director.requested(:sea, id) }
  report_plan(edit director, 7, [])
  expect deliveries(edit director)
    == ["sea: deliver 1 from 1 to sea", "sea: deliver 2 from 0 to sea"]
}

test "one ship's container doesn't wait for another ship's" {
  var director = stocked(usual, [(9, [1]), (0, [2])], due: 10)
  report_plan(edit director, 7, [(1, 100)])
  report_plan(edit director, 8, [(2, 200)])
  for id in [1, 2] { director.requested(:sea, id) }
  expect next(edit director) == "land: hand_over 1 from 9 to 5"
  expect next(edit director) == "sea: deliver 2 from 0 to sea"
}

test "a container waits where it is until the one before it has left" {
  var director = stocked(usual, [(9, [1]), (0, [2])], due: 10)
  report_plan(edit director, 7, [(1, 100), (2, 200)])
  for id in [1, 2] { director.requested(:sea, id) }
  expect next(edit director) == "land: hand_over 1 from 9 to 5"
  expect next(edit director) == "sea: approach 3"
  for crane in Side.all { director.finished(crane) }
  expect run(edit director)
    == ["land: give way to 7", "sea: deliver 1 from 5 to sea", "sea: deliver 2 from 0 to sea"]
}

test "newer work passes a container that's waiting for its turn, unless it's underneath" {
  var director = stocked(usual, [(9, [1]), (0, [3, 2]), (1, [4])], due: 10)
  report_plan(edit director, 7, [(1, 100), (2, 200)])
  for id in [1, 2, 3, 4] { director.requested(:sea, id) }
  expect next(edit director) == "land: hand_over 1 from 9 to 5"
  expect next(edit director) == "sea: deliver 4 from 1 to sea"
}

test "a container is uncovered and handed over before its turn" {
  var director = stocked(usual, [(0, [1]), (9, [2, 3])], due: 10)
  report_plan(edit director, 7, [(1, 100), (2, 200)])
  for id in [1, 2] { director.requested(:sea, id) }
  expect next(edit director) == "sea: deliver 1 from 0 to sea"
  expect next(edit director) == "land: dig 3 from 9 to 8"
  director.finished(:land)
  expect next(edit director) == "land: hand_over 2 from 9 to 5"
}

test "a planned container doesn't hold up an older request from a truck" {
  var director = stocked(usual, [(0, [5, 2])], due: 10)
  director.arrived(:land, box(1, due: 10))
  report_plan(edit director, 7, [(1, 100), (2, 200)])
  director.requested(:land, 5)
  for id in [1, 2] { director.requested(:sea, id) }
  expect next(edit director) == "land: store 1 from land to 9"
  expect next(edit director) == "sea: dig 2 from 0 to 1"
  for crane in Side.all { director.finished(crane) }
  expect deliveries(edit director) == [
    "land: deliver 5 from 4 to land",
    "sea: deliver 1 from 5 to sea",
    "sea: deliver 2 from 1 to sea",
  ]
}

test "a full block loads a ship whose containers are stacked in the worst order" {
  var director = stocked(Layout { ..usual, bays: 2 }, [(0, [1, 3, 4]), (1, [2])])
  report_plan(edit director, 7, [1, 2, 3, 4].map(id => (id, id)))
  for id in 1..=4 { director.requested(:sea, id) }
  expect deliveries(edit director).map(order => order.words().get(2) else "")
    == ["1", "2", "3", "4"]
}
