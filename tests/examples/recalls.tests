// When a crane should break off its order. Recalls from staging are in staging.tests.

import ../../layout { Layout, Side }
import ../../track { Range }
import ../../twinyard { Director }
import ../helpers { box, ids, in_bay, next, run, stocked, tiny, usual }

test "tidying is recalled when real work arrives, and taken up again afterward" {
  var director = stocked(usual, [(3, [20, 90])])
  expect next(edit director) == "sea: tidy 90 from 3 to 2"
  expect not director.is_recalled(:sea)

  director.arrived(:sea, box(50))
  expect director.is_recalled(:sea) and not director.is_recalled(:land)
  expect director.broke_off(:sea, 4) fails :outside_range
  director.broke_off(:sea, 1)
  expect director.granted(:sea) == Range.at(1) and ids(director, 3) == [20, 90]
  expect run(edit director) == ["sea: store 50 from sea to 0", "sea: tidy 90 from 3 to 2"]
}

// Bay 8 is the only place for container 90, and the land crane is left standing in the way of it.
test "a crane that's giving way for tidying is recalled too" {
  full = [1, 2, 3, 7, 9].map(bay => (bay, List.filled_by(2, tier => 110 + bay - 10 * tier)))
  var director = stocked(Layout { ..usual, tiers: 2 }, [(0, [20, 90]), (6, [60]), (8, [30])] + full)

  director.arrived(:land, box(50))
  expect next(edit director) == "land: store 50 from land to 6"
  director.finished(:land)
  expect next(edit director) == "land: give way to 10"
  expect not director.is_recalled(:land)

  director.requested(:land, 50)
  expect director.is_recalled(:land)
  director.broke_off(:land, 6)
  expect next(edit director) == "land: deliver 50 from 6 to land"
}

test "a recalled crane may finish its lift instead" {
  var director = stocked(usual, [(3, [20, 90])])
  _ = next(edit director)
  director.requested(:sea, 90)
  director.finished(:sea)
  expect run(edit director) == ["sea: deliver 90 from 2 to sea"]
}

test "a dig is recalled if the container that it would cover is then requested" {
  var director = stocked(usual, [(8, [1, 2]), (9, [3])])
  director.requested(:land, 1)
  expect next(edit director) == "land: dig 2 from 8 to 9"

  director.requested(:land, 3)
  expect director.is_recalled(:land)
  director.broke_off(:land, 10)
  expect next(edit director) == "land: dig 2 from 8 to 7"
}

test "tidying is no longer recalled once the only request is canceled" {
  stock = [in_bay(0, box(1, due: 10)), in_bay(0, box(2, due: 20)), in_bay(9, box(3, due: 10))]
  var director = Director.new(usual, stock)
  expect next(edit director) == "sea: tidy 2 from 0 to 1"
  director.requested(:land, 3)
  expect director.is_recalled(:sea)
  director.canceled(3)
  expect not director.is_recalled(:sea)
}

test "a dig onto a request is recalled if a cancellation makes another place harmless" {
  var director = stocked(Layout { ..usual, bays: 3 }, [(2, [1, 2]), (1, [3]), (0, [4])])
  for id in [1, 3, 4] { director.requested(:land, id) }
  expect next(edit director) == "land: dig 2 from 2 to 0"
  director.canceled(3)
  expect director.is_recalled(:land)
  director.canceled(4)
  expect not director.is_recalled(:land)
}

// The ship wants 1 and 3, and the only room for 2 is on top of 3.
fn digging_onto_a_request() -> Director {
  var director = stocked(Layout { ..tiny, bays: 3 }, [(0, [1, 2]), (1, [3]), (2, [4, 5])], due: 10)
  for id in [1, 3] { director.requested(:sea, id) }
  expect next(edit director) == "sea: dig 2 from 0 to 1"
  director
}

test "a dig onto a request is recalled once it would uncover none" {
  var director = digging_onto_a_request()
  expect not director.is_recalled(:sea)
  director.canceled(1)
  expect director.is_recalled(:sea)

  director.broke_off(:sea, -1)
  expect run(edit director) == ["sea: deliver 3 from 1 to sea"] and ids(director, 0) == [1, 2]
}

test "a new request under a dig ends its recall, and a loaded crane isn't recalled" {
  var director = digging_onto_a_request()
  director.canceled(1)
  director.requested(:sea, 1)
  expect not director.is_recalled(:sea)

  director.carrying(:sea, 0)
  director.canceled(1)
  expect not director.is_recalled(:sea)
  director.finished(:sea)
  expect run(edit director) == ["sea: dig 2 from 1 to 0", "sea: deliver 3 from 1 to sea"]
}

test "a request for the container that's being dug doesn't end its recall" {
  var director = digging_onto_a_request()
  director.canceled(1)
  director.requested(each(Side.all), 2)
  expect director.is_recalled(:sea)
}

test "a dig onto a request stands while anything under it is requested" {
  layout = Layout { ..tiny, bays: 3, tiers: 3 }
  var director = stocked(layout, [(0, [1, 2, 6]), (1, [3]), (2, [4, 5, 7])], due: 10)
  for id in [1, 2, 3] { director.requested(:sea, id) }
  expect next(edit director) == "sea: dig 6 from 0 to 1"
  director.canceled(1)
  expect not director.is_recalled(:sea)
  director.canceled(2)
  expect director.is_recalled(:sea)
}

test "a dig that's no longer needed stands if it buries no request" {
  var director = stocked(usual, [(0, [1, 2]), (9, [3])], due: 10)
  director.requested(:sea, 1)
  expect next(edit director) == "sea: dig 2 from 0 to 1"
  director.requested(:land, 3)
  director.canceled(1)
  expect not director.is_recalled(:sea)
}

test "a canceled handover onto a request stands if there's no harmless place" {
  var director = stocked(Layout { ..tiny, bays: 3 }, [(0, [1, 2]), (1, [3]), (2, [4, 5])], due: 10)
  director.requested(:land, 2)
  expect next(edit director) == "sea: hand_over 2 from 0 to 1"
  director.requested(:sea, 3)
  director.canceled(2)
  expect not director.is_recalled(:sea)
}

test "a loaded crane buries a new request, although other stacks are empty" {
  var director = stocked(usual, [(0, [1, 2]), (1, [3])], due: 10)
  director.requested(:sea, 1)
  expect next(edit director) == "sea: dig 2 from 0 to 1"
  director.carrying(:sea, 0)
  director.requested(:sea, 3)
  expect not director.is_recalled(:sea)

  director.finished(:sea)
  expect ids(director, 1) == [3, 2]
  expect run(edit director)
    == ["sea: deliver 1 from 0 to sea", "sea: dig 2 from 1 to 0", "sea: deliver 3 from 1 to sea"]
}

test "a canceled handover onto a request stays recalled while there's a harmless place" {
  var director = stocked(usual, [(0, [1]), (4, [2])], due: 10)
  director.requested(:land, 1)
  expect next(edit director) == "sea: hand_over 1 from 0 to 4"
  director.requested(:land, 2)
  expect director.is_recalled(:sea)
  director.canceled(1)
  expect director.is_recalled(:sea)

  director.broke_off(:sea, 0)
  expect run(edit director) == ["land: deliver 2 from 4 to land"] and ids(director, 0) == [1]
}
