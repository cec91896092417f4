// What is tidied in a quiet spell, and where to.

import ../../layout { Layout }
import ../../twinyard { Director }
import ../helpers { box, in_bay, next, run, stocked, usual }

test "in a quiet spell, the container that's due soonest is uncovered first" {
  var director = stocked(usual, [(0, [20, 90]), (3, [10, 80, 70])])
  expect run(edit director)
    == ["sea: tidy 70 from 3 to 2", "sea: tidy 80 from 3 to 1", "sea: tidy 90 from 0 to 6"]
}

test "each crane tidies its own side, at the same time" {
  var director = stocked(usual, [(0, [20, 90]), (9, [10, 80])])
  expect next(edit director) == "land: tidy 80 from 9 to 8"
  expect next(edit director) == "sea: tidy 90 from 0 to 1"
}

test "a container that's due no later than those under it is left alone" {
  var director = stocked(usual, [(0, [20, 90, 10])])
  for id in [1, 2] { director.arrived(:land, box(id, due: 5)) }
  expect run(edit director) == ["land: store 1 from land to 9", "land: store 2 from land to 9"]
}

test "with no clear place, tidying covers the container that's due last, and then stops" {
  layout = Layout { ..usual, bays: 4, handover_bays: 1 }
  var director = stocked(layout, [(0, [10, 90]), (2, [20]), (3, [30])])
  expect run(edit director) == ["sea: tidy 90 from 0 to 3"]
}

test "neither crane starts tidying while there's real work" {
  var director = stocked(usual, [(0, [20, 90]), (9, [10])])
  director.requested(:land, 10)
  expect next(edit director) == "land: deliver 10 from 9 to land"
  expect next(edit director) == "nothing"

  director.finished(:land)
  expect next(edit director) == "sea: tidy 90 from 0 to 1"
}

test "a container that's due soonest stays covered if the top one is due just as soon" {
  under = [in_bay(0, box(1, due: 10)), in_bay(0, box(2, due: 90))]
  var tied = Director.new(usual, under + [in_bay(0, box(3, due: 10))])
  expect next(edit tied) == "nothing"

  var later = Director.new(usual, under + [in_bay(0, box(3, due: 11))])
  expect run(edit later) == ["sea: tidy 3 from 0 to 1", "sea: tidy 2 from 0 to 2"]
}

test "the sea crane tidies the middle bay, unless every bay is a handover bay" {
  stock = [in_bay(2, box(1, due: 10)), in_bay(2, box(2, due: 20))]
  var with_halves = Director.new(Layout { ..usual, bays: 5, handover_bays: 1 }, stock)
  expect run(edit with_halves) == ["sea: tidy 2 from 2 to 1"]

  var without = Director.new(Layout { ..usual, bays: 5, handover_bays: 5 }, stock)
  expect next(edit without) == "nothing"
}
