// How requested containers are dug out, handed over and delivered.

import ../../layout { Layout, Side }
import ../helpers { box, ids, next, run, stocked, usual }

test "a covered container is dug out, and then delivered" {
  var director = stocked(usual, [(8, [1, 2, 3])])
  director.requested(:land, 1)
  expect run(edit director)
    == ["land: dig 3 from 8 to 7", "land: dig 2 from 8 to 7", "land: deliver 1 from 8 to land"]

  expect director.requested(:land, 1) fails :unknown_container
}

test "a requested container that covers another is delivered, and not put aside" {
  var director = stocked(usual, [(8, [1, 2]), (9, [3])])
  for id in [1, 3, 2] { director.requested(:land, id) }
  expect run(edit director) == [
    "land: deliver 2 from 8 to land",
    "land: deliver 1 from 8 to land",
    "land: deliver 3 from 9 to land",
  ]
}

test "a container can be requested before it's stacked, but only once" {
  var director = stocked(usual, [])
  director.arrived(:land, box(1))
  director.requested(:land, 1)
  expect director.requested(each(Side.all), 1) fails :already_requested
  expect run(edit director) == ["land: store 1 from land to 9", "land: deliver 1 from 9 to land"]
}

test "digging crosses the whole block to avoid burying a requested container" {
  var director = stocked(Layout { ..usual, bays: 4 }, [(3, [1, 2]), (2, [3]), (1, [4])])
  for id in [1, 3, 4] { director.requested(:land, id) }
  expect next(edit director) == "land: dig 2 from 3 to 0"
}

test "with no harmless place, digging buries the request that will be served last" {
  var director = stocked(Layout { ..usual, bays: 3 }, [(2, [1, 2]), (1, [3]), (0, [4])])
  for id in [1, 3, 4] { director.requested(:land, id) }
  expect next(edit director) == "land: dig 2 from 2 to 0"
}

test "younger work waits for a harmless place" {
  var director = stocked(Layout { ..usual, bays: 2 }, [(0, [1]), (1, [2, 3])])
  director.requested(:sea, 1)
  director.requested(:land, 2)
  expect run(edit director)
    == ["sea: deliver 1 from 0 to sea", "land: dig 3 from 1 to 0", "land: deliver 2 from 1 to land"]
}

test "the bottom of a full stack can be dug out of a full block" {
  var director = stocked(Layout { ..usual, bays: 2 }, [(0, [1, 2, 3]), (1, [4])])
  expect director.arrived(:sea, box(5)) fails :block_full
  director.requested(:sea, 1)
  _ = run(edit director)
  expect ids(director, 0).is_empty() and ids(director, 1) == [4, 3, 2]
}

test "a container in the far half is dug out by the crane there, and handed over" {
  var director = stocked(usual, [(1, [1, 2])])
  director.requested(:land, 1)
  expect run(edit director) == [
    "sea: dig 2 from 1 to 0",
    "sea: hand_over 1 from 1 to 4",
    "sea: give way to 2",
    "land: deliver 1 from 4 to land",
  ]
}

test "containers are handed over in both directions, in the order they were requested" {
  var director = stocked(usual, [(0, [1]), (9, [2])])
  director.requested(:land, 1)
  director.requested(:sea, 2)
  expect run(edit director) == [
    "sea: hand_over 1 from 0 to 4",
    "sea: give way to 2",
    "land: deliver 1 from 4 to land",
    "land: hand_over 2 from 9 to 5",
    "land: give way to 7",
    "sea: deliver 2 from 5 to sea",
  ]
}

test "an older handover goes before the other crane's newer work" {
  var director = stocked(usual, [(0, [1]), (9, [2])])
  (first, second, order) = each(
    ((Side.sea, 2), (Side.land, 1), "land: hand_over 2 from 9 to 5"),
    ((Side.land, 1), (Side.sea, 2), "sea: hand_over 1 from 0 to 4"),
  )

  for (side, id) in [first, second] { director.requested(side, id) }
  director.arrived(:sea, box(3))
  director.arrived(:land, box(4))
  expect next(edit director) == order
}

test "a handover doesn't bury another requested container" {
  var director = stocked(usual, [(0, [1]), (4, [2])])
  for id in [1, 2] { director.requested(:land, id) }
  expect next(edit director) == "sea: hand_over 1 from 0 to 5"
}

test "when the handover bays are full, a crane fetches from the far half" {
  var director = stocked(Layout { ..usual, tiers: 1 }, [(0, [1]), (4, [2]), (5, [3])])
  director.requested(:land, 1)
  expect run(edit director) == ["land: deliver 1 from 0 to land"]
}

// Only bay 3, the handover bay, has room. Container 1 is the sea crane's to hand over while that
// bay is harmless, and otherwise the land crane's to fetch. If the sea crane went for container 5,
// the bay would be harmless again by the time the land crane was free, and this could go on
// forever.
test "a request isn't passed back and forth between two busy cranes" {
  layout = Layout { bays: 7, rows: 1, tiers: 2, safety_gap: 1, handover_bays: 1 }
  var director = stocked(layout, [0, 1, 2, 4, 5, 6].map(bay => (bay, [20 + bay, 1 + bay * 100])))
  director.arrived(:sea, box(4))
  director.requested(:sea, 4)
  director.requested(:land, 1)
  expect next(edit director) == "sea: store 4 from sea to 3"
  director.finished(:sea)
  expect next(edit director) == "sea: deliver 4 from 3 to sea"
  director.carrying(:sea, 0)

  // The land crane gets on with newer work, since container 1 is waiting for the sea crane.
  director.arrived(:land, box(5))
  expect next(edit director) == "land: store 5 from land to 3"
  director.finished(:land)
  director.requested(:land, 601)
  expect next(edit director) == "land: deliver 601 from 6 to land"
  director.carrying(:land, 6)

  director.requested(:sea, 5)
  director.finished(:sea)
  expect next(edit director) == "nothing"
  director.finished(:land)
  expect next(edit director) == "land: deliver 1 from 0 to land"
}

test "a container in a handover bay is dug out by the crane that will deliver it" {
  (side, aside) = each((Side.land, 6), (Side.sea, 3))
  var director = stocked(usual, [(4, [1, 2])], due: 10)
  director.requested(side, 1)
  expect run(edit director)
    == ["{side}: dig 2 from 4 to {aside}", "{side}: deliver 1 from 4 to {side}"]
}
