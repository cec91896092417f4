// Requests that are taken back. The recalls that this causes are in recalls.tests.

import ../../layout { Layout }
import ../../twinyard { Director }
import ../helpers { box, deliveries, dues, ids, next, report_plan, run, stocked, usual }

test "a canceled container stays covered, and can be requested again at the other end" {
  var director = stocked(usual, [(0, [1, 2])], due: 10)
  director.requested(:sea, 1)
  director.canceled(1)
  expect next(edit director) == "nothing" and ids(director, 0) == [1, 2]

  director.requested(:land, 1)
  expect run(edit director) == [
    "sea: dig 2 from 0 to 1",
    "sea: hand_over 1 from 0 to 4",
    "sea: give way to 2",
    "land: deliver 1 from 4 to land",
  ]
}

test "a request that's canceled and made again goes behind the others" {
  var director = stocked(usual, [(8, [1]), (9, [2])], due: 10)
  for id in [1, 2] { director.requested(:land, id) }
  director.canceled(1)
  director.requested(:land, 1)
  expect run(edit director) == ["land: deliver 2 from 9 to land", "land: deliver 1 from 8 to land"]
}

test "a canceled handover is finished, and its container stays in the handover bay" {
  var director = stocked(usual, [(0, [1])], due: 10)
  director.requested(:land, 1)
  expect next(edit director) == "sea: hand_over 1 from 0 to 4"
  if each(false, true) { director.carrying(:sea, 1) }

  director.canceled(1)
  expect not director.is_recalled(:sea)
  director.finished(:sea)
  expect next(edit director) == "nothing" and ids(director, 4) == [1]
}

test "a cancellation is refused without a request, or while its delivery is ordered" {
  var director = stocked(usual, [(0, [1]), (1, [2])], due: 10)
  director.requested(:sea, 1)
  expect director.canceled(99) fails :unknown_container
  expect director.canceled(2) fails :not_requested
  expect next(edit director) == "sea: deliver 1 from 0 to sea"
  expect director.canceled(1) fails :being_delivered

  director.broke_off(:sea, -2)
  director.canceled(1)
  expect director.canceled(1) fails :not_requested
  expect next(edit director) == "nothing"
}

test "a container that's being carried out has left, and canceling its id means a new one" {
  var director = stocked(usual, [(9, [1])], due: 10)
  director.requested(:land, 1)
  expect next(edit director) == "land: deliver 1 from 9 to land"
  expect director.canceled(1) fails :being_delivered
  director.carrying(:land, 10)
  expect director.canceled(1) fails :unknown_container

  director.arrived(:sea, box(1))
  director.requested(:sea, 1)
  expect director.canceled(1) succeeds
}

test "a container that's canceled while it's waiting is stacked, and stays" {
  var director = stocked(usual, [], due: 10)
  director.arrived(:land, box(5, due: 10))
  director.requested(:sea, 5)
  director.canceled(5)
  expect run(edit director) == ["land: store 5 from land to 9"]
}

test "a canceled container keeps its place in a plan, and its due time" {
  var director = stocked(usual, [(9, [1])], due: 10)
  report_plan(edit director, 7, [(1, 100)])
  director.requested(:sea, 1)
  director.canceled(1)
  expect director.requested(:land, 1) fails :planned_for_ship
  expect run(edit director) == ["land: stage 1 from 9 to 3"] and dues(director, 3) == [100]

  report_plan(edit director, 7, [])
  director.requested(:land, 1)
  expect deliveries(edit director) == ["land: deliver 1 from 4 to land"]
}

// If 1 could be canceled, 2 would wait for it forever, and so would the truck that wants 3.
test "a cancellation is refused if it would strand a later request in its plan" {
  var director = stocked(usual, [(0, [1]), (1, [3, 2])], due: 10)
  report_plan(edit director, 7, [(1, 100), (2, 200)])
  for id in [1, 2] { director.requested(:sea, id) }
  director.requested(:land, 3)
  expect director.canceled(1) fails :later_requested
  expect deliveries(edit director) == [
    "sea: deliver 1 from 0 to sea",
    "sea: deliver 2 from 1 to sea",
    "land: deliver 3 from 4 to land",
  ]
}

test "a ship is loaded without a held container by canceling back to it, and planning again" {
  var director = stocked(usual, [(0, [1]), (1, [2]), (2, [3])], due: 10)
  report_plan(edit director, 7, [(1, 100), (2, 200), (3, 300)])
  for id in [1, 2, 3] { director.requested(:sea, id) }
  expect director.canceled(2) fails :later_requested
  for id in [3, 2] { director.canceled(id) }
  expect director.requested(:sea, 3) fails :requested_too_soon

  report_plan(edit director, 7, [(3, 300)])
  director.requested(:sea, 3)
  expect run(edit director) == ["sea: deliver 1 from 0 to sea", "sea: deliver 3 from 2 to sea"]
  expect ids(director, 1) == [2]
}

test "a crane only goes to meet a canceled handover if it's requested at that end again" {
  var director = stocked(usual, [(0, [1])], due: 10)
  director.requested(:land, 1)
  expect next(edit director) == "sea: hand_over 1 from 0 to 4"
  director.canceled(1)
  expect next(edit director) == "nothing"

  director.requested(:sea, 1)
  expect next(edit director) == "nothing"

  director.canceled(1)
  director.requested(:land, 1)
  expect next(edit director) == "land: approach 6"
}

// Container 2 covers the oldest request. The sea crane is busy, and would deliver 2.
fn with_two_requested_over_one() -> Director {
  var director = stocked(usual, [(4, [1, 2]), (8, [3]), (9, [4])], due: 10)
  director.arrived(:sea, box(5, due: 10))
  expect next(edit director) == "sea: store 5 from sea to 0"
  director.carrying(:sea, 0)
  director.requested(:land, 1)
  director.requested(:sea, 2)
  for id in [3, 4] { director.requested(:land, id) }
  director
}

test "once a cancellation passes the oldest work on, newer work waits for its next lift" {
  var director = with_two_requested_over_one()
  director.canceled(2)
  director.requested(:sea, 2)
  expect next(edit director) == "nothing"

  director.finished(:sea)
  expect next(edit director) == "sea: deliver 2 from 4 to sea"
  expect next(edit director) == "land: deliver 3 from 8 to land"
}

test "newer work stops waiting if the oldest is canceled too" {
  var director = with_two_requested_over_one()
  director.canceled(2)
  director.requested(:sea, 2)
  director.canceled(1)
  expect next(edit director) == "land: deliver 3 from 8 to land"
}

test "a cancellation that leaves the oldest work with its crane holds nothing up" {
  var director = with_two_requested_over_one()
  director.canceled(4)
  expect next(edit director) == "land: deliver 3 from 8 to land"
}

test "once canceled containers fill the handover bays, a crane fetches from the far half" {
  var director = stocked(Layout { ..usual, tiers: 1 }, [(0, [1]), (1, [2]), (2, [3])], due: 10)
  for (id, route) in [(3, "from 2 to 4"), (2, "from 1 to 5")] {
    director.requested(:land, id)
    expect next(edit director) == "sea: hand_over {id} {route}"
    director.canceled(id)
    director.finished(:sea)
    expect next(edit director) == "nothing"
  }

  director.requested(:land, 1)
  expect run(edit director) == ["sea: give way to -2", "land: deliver 1 from 0 to land"]
}
