// What is tidied in a quiet spell, and where to.

import ../../layout { Layout }
import ../helpers { box, next, run, stocked, usual }

test "in a quiet spell, the container that's due soonest is uncovered first" {
  var director = stocked(usual, [(0, [20, 90]), (3, [10, 80, 70])])
  expect run(edit director)
    == ["sea: tidy 70 from 3 to 2", "sea: tidy 80 from 3 to 1", "sea: tidy 90 from 0 to 6"]
}

test "each crane tidies its own side, at the same time" {
  var director = stocked(usual, [(0, [20, 90]), (9, [10, 80])])
  expect next(edit director) == "land: tidy 80 from 9 to 8"
  expect next(edit director) == "sea: tidy 90 from 0 to 1"
}

test "a container that's due no later than those under it is left alone" {
  var director = stocked(usual, [(0, [20, 90, 10])])
  for id in [1, 2] { director.arrived(:land, box(id, due: 5)) }
  expect run(edit director) == ["land: store 1 from land to 9", "land: store 2 from land to 9"]
}

test "with no clear place, tidying covers the container that's due last, and then stops" {
  layout = Layout { ..usual, bays: 4, handover_bays: 1 }
  var director = stocked(layout, [(0, [10, 90]), (2, [20]), (3, [30])])
  expect run(edit director) == ["sea: tidy 90 from 0 to 3"]
}

test "neither crane starts tidying while there's real work" {
  var director = stocked(usual, [(0, [20, 90]), (9, [10])])
  director.requested(:land, 10)
  expect next(edit director) == "land: deliver 10 from 9 to land"
  expect next(edit director) == "nothing"

  director.finished(:land)
  expect next(edit director) == "sea: tidy 90 from 0 to 1"
}
