// How planned containers are brought to the sea half, and kept there.

import ../../layout { Layout }
import ../../twinyard { Director }
import ../helpers { box, dues, ids, next, report_plan, run, stocked, usual }

fn three_to_stage() -> Director {
  var director = stocked(usual, [(7, [1]), (8, [2]), (9, [3])], due: 10)
  report_plan(edit director, 7, [(1, 100), (2, 200), (3, 300)])
  director
}

test "planned containers are staged in loading order, and then only have to be delivered" {
  var director = three_to_stage()
  expect run(edit director)
    == ["land: stage 3 from 9 to 3", "land: stage 2 from 8 to 3", "land: stage 1 from 7 to 3"]
  expect ids(director, 3) == [3, 2, 1] and dues(director, 3) == [300, 200, 100]

  for id in [1, 2, 3] { director.requested(:sea, id) }
  expect run(edit director) == [
    "land: give way to 5",
    "sea: deliver 1 from 3 to sea",
    "sea: deliver 2 from 3 to sea",
    "sea: deliver 3 from 3 to sea",
  ]
}

test "staging is recalled by real work, and not by a plan" {
  var director = three_to_stage()
  expect next(edit director) == "land: stage 3 from 9 to 3"
  report_plan(edit director, 7, each([(1, 100), (2, 200), (3, 300)], []))
  expect not director.is_recalled(:land)

  director.arrived(:land, box(9))
  expect director.is_recalled(:land)
}

test "the sea crane gives way for staging, and is recalled by real work" {
  var director = stocked(usual, [(0, [1]), (1, [2]), (2, [3]), (9, [50])])
  director.arrived(:sea, box(60))
  expect run(edit director) == ["sea: store 60 from sea to 3"]

  report_plan(edit director, 7, [(50, 50)])
  expect next(edit director) == "sea: give way to 1"
  expect not director.is_recalled(:sea)
  director.requested(:sea, 60)
  expect director.is_recalled(:sea)
}

test "staging goes before tidying, however soon the covered container is due" {
  soonest = each(20, Int.min_value())
  var director = stocked(usual, [(0, [soonest, 90]), (8, [50]), (9, [10, 80])])
  report_plan(edit director, 7, [(50, 50)])
  expect next(edit director) == "land: stage 50 from 8 to 3"
  expect next(edit director) == "sea: tidy 90 from 0 to 1"
  director.finished(:land)
  expect next(edit director) == "land: tidy 80 from 9 to 8"
}

test "the land crane starts no tidying while it waits for the track to stage" {
  var director = stocked(usual, [(3, [20, 90]), (8, [50]), (9, [10, 80])])
  expect next(edit director) == "land: tidy 80 from 9 to 7"
  expect next(edit director) == "sea: tidy 90 from 3 to 2"
  director.broke_off(:land, 11)

  report_plan(edit director, 7, [(50, 50)])
  expect next(edit director) == "nothing"
}

test "a container that can't be staged doesn't hold up one that can" {
  sea_half: List<(Int, List<Int>)> = [(0, [1]), (1, [2]), (2, [60]), (3, [3])]
  var director = stocked(usual, sea_half + [(4, [50]), (8, [90]), (9, [55, 5])])
  report_plan(edit director, 7, [(55, 55), (50, 60), (90, 90)])
  expect run(edit director) == ["land: stage 50 from 4 to 2"]
}

test "staging takes the first and last due times that there are" {
  due = each(Int.min_value(), Int.max_value())
  var director = stocked(usual, [(9, [1])], due: 10)
  report_plan(edit director, 7, [(1, due)])
  expect run(edit director) == ["land: stage 1 from 9 to 3"]
}

test "nothing is staged if the sea half is full, or has no bays" {
  layout = Layout { ..usual, bays: each(3, 4), tiers: 1 }
  var director = stocked(layout, [(0, [90]), (2, [1])])
  report_plan(edit director, 7, [(1, Int.min_value())])
  expect next(edit director) == "nothing"
}

test "tidying leaves a planned container in the sea half, until its plan is withdrawn" {
  var director = stocked(usual, [(0, [11, 2]), (1, [12]), (2, [13]), (3, [14]), (9, [1])], due: 10)
  report_plan(edit director, 7, [(1, 100), (2, 200)])
  expect next(edit director) == "nothing"

  report_plan(edit director, 7, [])
  expect run(edit director) == ["sea: tidy 2 from 0 to 6"]
  expect dues(director, 6) == [200] and ids(director, 9) == [1]
}

test "a planned container is tidied to the best stack in the sea half, though others are clear" {
  var director = stocked(usual, [(0, [10, 90]), (1, [20]), (2, [40]), (3, [30])])
  report_plan(edit director, 7, [(90, 90)])
  expect run(edit director) == ["sea: tidy 90 from 0 to 2"]
}

test "a planned container with no better place doesn't hold up other tidying" {
  var director = stocked(usual, [(0, [10, 90]), (1, [5]), (2, [6]), (3, [40, 20, 80])])
  report_plan(edit director, 7, [(90, 90)])
  expect run(edit director) == ["sea: tidy 80 from 3 to 6", "sea: tidy 90 from 0 to 3"]
}

test "digging may take a planned container out of the sea half" {
  var director = stocked(usual, [(0, [10, 90]), (1, [1]), (2, [2]), (3, [3])])
  report_plan(edit director, 7, [(90, 90)])
  for id in [10, 1, 2, 3] { director.requested(:sea, id) }
  expect next(edit director) == "sea: dig 90 from 0 to 6"
}

test "a later ship's containers can fill the sea half" {
  stacks: List<(Int, List<Int>)> = [(5, [1]), (6, [11]), (7, [12]), (8, [13]), (9, [14])]
  var director = stocked(Layout { ..usual, tiers: 1 }, stacks, due: 10)
  report_plan(edit director, 7, [(1, 100)])
  report_plan(edit director, 8, [(11, 1000), (12, 1001), (13, 1002), (14, 1003)])
  expect run(edit director) == [
    "land: stage 14 from 9 to 3",
    "land: stage 13 from 8 to 2",
    "land: stage 12 from 7 to 1",
    "land: stage 11 from 6 to 0",
  ]

  expect ids(director, 5) == [1]
}
