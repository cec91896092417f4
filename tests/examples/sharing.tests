// How the cranes share the track.

import ../../layout { Layout }
import ../../track { Range }
import ../../twinyard { Director }
import ../helpers { box, ids, next, run, stocked, usual }

// Every bay but 5 and 6 is full, so both cranes have to work there.
fn crowded() -> Director {
  stocked(Layout { ..usual, tiers: 1 }, [0, 1, 2, 3, 4, 7, 8, 9].map(bay => (bay, [100 + bay])))
}

test "a crane waits for a busy one, which then gives way" {
  var director = crowded()
  director.arrived(:land, box(1))
  director.arrived(:sea, box(2))
  expect next(edit director) == "land: store 1 from land to 6"
  expect next(edit director) == "nothing"

  director.finished(:land)
  expect next(edit director) == "land: give way to 7"
  expect director.granted(:land) == Range { low: 6, high: 7 }
  expect next(edit director) == "nothing"

  director.finished(:land)
  expect next(edit director) == "sea: store 2 from sea to 5"
}

test "when both cranes want the same track, the older work goes first" {
  var director = crowded()
  director.arrived(:sea, box(1))
  director.arrived(:land, box(2))
  expect run(edit director)
    == ["sea: store 1 from sea to 6", "sea: give way to 3", "land: store 2 from land to 5"]
}

test "a crane goes to meet a handover, as near as the safety gap allows" {
  var director = stocked(usual, [(1, [1])])
  director.requested(:land, 1)
  expect next(edit director) == "sea: hand_over 1 from 1 to 4"
  expect next(edit director) == "land: approach 6"
  director.finished(:land)
  expect next(edit director) == "nothing"
}

test "the sea crane goes to meet a handover too" {
  var director = stocked(usual, [(8, [1])])
  director.requested(:sea, 1)
  expect next(edit director) == "land: hand_over 1 from 8 to 5"
  expect next(edit director) == "sea: approach 3"
}

test "a crane that has to wait goes to its container meanwhile" {
  var director = stocked(usual, [(4, [1]), (8, [2])])
  for id in [1, 2] { director.requested(:sea, id) }
  expect next(edit director) == "sea: deliver 1 from 4 to sea"
  expect next(edit director) == "land: approach 8"
  director.finished(:land)
  expect next(edit director) == "nothing"

  director.finished(:sea)
  expect next(edit director) == "land: hand_over 2 from 8 to 5"
}

test "a crane that reports its progress frees the track behind it" {
  var director = stocked(usual, [(4, [1]), (8, [2])])
  for id in [1, 2] { director.requested(:sea, id) }
  expect next(edit director) == "sea: deliver 1 from 4 to sea"

  director.carrying(:sea, 2)
  expect director.granted(:sea) == Range { low: -2, high: 2 } and ids(director, 4).is_empty()
  expect next(edit director) == "land: hand_over 2 from 8 to 5"

  expect director.carrying(:sea, 3) fails :outside_range
  expect director.broke_off(:sea, 0) fails :already_carrying
  director.finished(:sea)
  expect director.granted(:sea) == Range.at(-2)
  expect director.carrying(:sea, -2) fails :no_lift
}
