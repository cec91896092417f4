import graph
import ./tests/calls { Call, make }
import ./tests/helpers {
  box, deliveries, dues, ids, in_bay, next, report_plan, run, stocked, tiny, usual,
}
import ./yard { Entry }

test "tidying is recalled when real work arrives, and taken up again afterward" {
  var director = stocked(usual, [(3, [20, 90])])
  expect next(edit director) == "sea: tidy 90 from 3 to 2"
  expect not director.is_recalled(:sea)

  director.arrived(:sea, box(50))
  expect director.is_recalled(:sea) and not director.is_recalled(:land)
  expect director.broke_off(:sea, 4) fails :outside_range
  director.broke_off(:sea, 1)
  expect director.granted(:sea) == Range.at(1) and ids(director, 3) == [20, 90]
  expect run(edit director) == ["sea: store 50 from sea to 0", "sea: tidy 90 from 3 to 2"]
}

// Bay 8 is the only place for container 90, and the land crane is left standing in the way of it.
test "a crane that's giving way for tidying is recalled too" {
  full = [1, 2, 3, 7, 9].map(bay => (bay, List.filled_by(2, tier => 110 + bay - 10 * tier)))
  var director = stocked(Layout { ..usual, tiers: 2 }, [(0, [20, 90]), (6, [60]), (8, [30])] + full)

  director.arrived(:land, box(50))
  expect next(edit director) == "land: store 50 from land to 6"
  director.finished(:land)
  expect next(edit director) == "land: give way to 10"
  expect not director.is_recalled(:land)

  director.requested(:land, 50)
  expect director.is_recalled(:land)
  director.broke_off(:land, 6)
  expect next(edit director) == "land: deliver 50 from 6 to land"
}

test "a recalled crane may finish its lift instead" {
  var director = stocked(usual, [(3, [20, 90])])
  _ = next(edit director)
  director.requested(:sea, 90)
  director.finished(:sea)
  expect run(edit director) == ["sea: deliver 90 from 2 to sea"]
}

test "a dig is recalled if the container that it would cover is then requested" {
  var director = stocked(usual, [(8, [1, 2]), (9, [3])])
  director.requested(:land, 1)
  expect next(edit director) == "land: dig 2 from 8 to 9"

  director.requested(:land, 3)
  expect director.is_recalled(:land)
  director.broke_off(:land, 10)
  expect next(edit director) == "land: dig 2 from 8 to 7"
}

test "tidying leaves a planned container in the sea half, until its plan is withdrawn" {
  var director = stocked(usual, [(0, [11, 2]), (1, [12]), (2, [13]), (3, [14]), (9, [1])], due: 10)
  report_plan(edit director, 7, [(1, 100), (2, 200)])
  expect next(edit director) == "nothing"

  report_plan(edit director, 7, [])
  expect run(edit director) == ["sea: tidy 2 from 0 to 6"]
  expect dues(director, 6) == [200] and ids(director, 9) == [1]
}

test "a planned container is tidied to the best stack in the sea half, though others are clear" {
  var director = stocked(usual, [(0, [10, 90]), (1, [20]), (2, [40]), (3, [30])])
  report_plan(edit director, 7, [(90, 90)])
  expect run(edit director) == ["sea: tidy 90 from 0 to 2"]
}

test "a planned container with no better place doesn't hold up other tidying" {
  var director = stocked(usual, [(0, [10, 90]), (1, [5]), (2, [6]), (3, [40, 20, 80])])
  report_plan(edit director, 7, [(90, 90)])
  expect run(edit director) == ["sea: tidy 80 from 3 to 6", "sea: tidy 90 from 0 to 3"]
}

test "digging may take a planned container out of the sea half" {
  var director = stocked(usual, [(0, [10, 90]), (1, [1]), (2, [2]), (3, [3])])
  report_plan(edit director, 7, [(90, 90)])
  for id in [10, 1, 2, 3] { director.requested(:sea, id) }
  expect next(edit director) == "sea: dig 90 from 0 to 6"
}

fn three_to_stage() -> Director {
  var director = stocked(usual, [(7, [1]), (8, [2]), (9, [3])], due: 10)
  report_plan(edit director, 7, [(1, 100), (2, 200), (3, 300)])
  director
}

test "planned containers are staged in loading order, and then only have to be delivered" {
  var director = three_to_stage()
  expect run(edit director)
    == ["land: stage 3 from 9 to 3", "land: stage 2 from 8 to 3", "land: stage 1 from 7 to 3"]
  expect ids(director, 3) == [3, 2, 1] and dues(director, 3) == [300, 200, 100]

  for id in [1, 2, 3] { director.requested(:sea, id) }
  expect run(edit director) == [
    "land: give way to 5",
    "sea: deliver 1 from 3 to sea",
    "sea: deliver 2 from 3 to sea",
    "sea: deliver 3 from 3 to sea",
  ]
}

test "staging is recalled by real work, and not by a plan" {
  var director = three_to_stage()
  expect next(edit director) == "land: stage 3 from 9 to 3"
  report_plan(edit director, 7, each([(1, 100), (2, 200), (3, 300)], []))
  expect not director.is_recalled(:land)

  director.arrived(:land, box(9))
  expect director.is_recalled(:land)
}

test "the sea crane gives way for staging, and is recalled by real work" {
  var director = stocked(usual, [(0, [1]), (1, [2]), (2, [3]), (9, [50])])
  director.arrived(:sea, box(60))
  expect run(edit director) == ["sea: store 60 from sea to 3"]

  report_plan(edit director, 7, [(50, 50)])
  expect next(edit director) == "sea: give way to 1"
  expect not director.is_recalled(:sea)
  director.requested(:sea, 60)
  expect director.is_recalled(:sea)
}

test "staging goes before tidying, however soon the covered container is due" {
  soonest = each(20, Int.min_value())
  var director = stocked(usual, [(0, [soonest, 90]), (8, [50]), (9, [10, 80])])
  report_plan(edit director, 7, [(50, 50)])
  expect next(edit director) == "land: stage 50 from 8 to 3"
  expect next(edit director) == "sea: tidy 90 from 0 to 1"
  director.finished(:land)
  expect next(edit director) == "land: tidy 80 from 9 to 8"
}

test "the land crane starts no tidying while it waits for the track to stage" {
  var director = stocked(usual, [(3, [20, 90]), (8, [50]), (9, [10, 80])])
  expect next(edit director) == "land: tidy 80 from 9 to 7"
  expect next(edit director) == "sea: tidy 90 from 3 to 2"
  director.broke_off(:land, 11)

  report_plan(edit director, 7, [(50, 50)])
  expect next(edit director) == "nothing"
}

test "a container that can't be staged doesn't hold up one that can" {
  sea_half: List<(Int, List<Int>)> = [(0, [1]), (1, [2]), (2, [60]), (3, [3])]
  var director = stocked(usual, sea_half + [(4, [50]), (8, [90]), (9, [55, 5])])
  report_plan(edit director, 7, [(55, 55), (50, 60), (90, 90)])
  expect run(edit director) == ["land: stage 50 from 4 to 2"]
}

test "staging takes the first and last due times that there are" {
  due = each(Int.min_value(), Int.max_value())
  var director = stocked(usual, [(9, [1])], due: 10)
  report_plan(edit director, 7, [(1, due)])
  expect run(edit director) == ["land: stage 1 from 9 to 3"]
}

test "nothing is staged if the sea half is full, or has no bays" {
  layout = Layout { ..usual, bays: each(3, 4), tiers: 1 }
  var director = stocked(layout, [(0, [90]), (2, [1])])
  report_plan(edit director, 7, [(1, Int.min_value())])
  expect next(edit director) == "nothing"
}

test "a canceled container stays covered, and can be requested again at the other end" {
  var director = stocked(usual, [(0, [1, 2])], due: 10)
  director.requested(:sea, 1)
  director.canceled(1)
  expect next(edit director) == "nothing" and ids(director, 0) == [1, 2]

  director.requested(:land, 1)
  expect run(edit director) == [
    "sea: dig 2 from 0 to 1",
    "sea: hand_over 1 from 0 to 4",
    "sea: give way to 2",
    "land: deliver 1 from 4 to land",
  ]
}

test "a request that's canceled and made again goes behind the others" {
  var director = stocked(usual, [(8, [1]), (9, [2])], due: 10)
  for id in [1, 2] { director.requested(:land, id) }
  director.canceled(1)
  director.requested(:land, 1)
  expect run(edit director) == ["land: deliver 2 from 9 to land", "land: deliver 1 from 8 to land"]
}

test "a canceled handover is finished, and its container stays in the handover bay" {
  var director = stocked(usual, [(0, [1])], due: 10)
  director.requested(:land, 1)
  expect next(edit director) == "sea: hand_over 1 from 0 to 4"
  if each(false, true) { director.carrying(:sea, 1) }

  director.canceled(1)
  expect not director.is_recalled(:sea)
  director.finished(:sea)
  expect next(edit director) == "nothing" and ids(director, 4) == [1]
}

test "a cancellation is refused without a request, or while its delivery is ordered" {
  var director = stocked(usual, [(0, [1]), (1, [2])], due: 10)
  director.requested(:sea, 1)
  expect director.canceled(99) fails :unknown_container
  expect director.canceled(2) fails :not_requested
  expect next(edit director) == "sea: deliver 1 from 0 to sea"
  expect director.canceled(1) fails :being_delivered

  director.broke_off(:sea, -2)
  director.canceled(1)
  expect director.canceled(1) fails :not_requested
  expect next(edit director) == "nothing"
}

test "a container that's being carried out has left, and canceling its id means a new one" {
  var director = stocked(usual, [(9, [1])], due: 10)
  director.requested(:land, 1)
  expect next(edit director) == "land: deliver 1 from 9 to land"
  expect director.canceled(1) fails :being_delivered
  director.carrying(:land, 10)
  expect director.canceled(1) fails :unknown_container

  director.arrived(:sea, box(1))
  director.requested(:sea, 1)
  expect director.canceled(1) succeeds
}

test "a container that's canceled while it's waiting is stacked, and stays" {
  var director = stocked(usual, [], due: 10)
  director.arrived(:land, box(5, due: 10))
  director.requested(:sea, 5)
  director.canceled(5)
  expect run(edit director) == ["land: store 5 from land to 9"]
}

test "a canceled container keeps its place in a plan, and its due time" {
  var director = stocked(usual, [(9, [1])], due: 10)
  report_plan(edit director, 7, [(1, 100)])
  director.requested(:sea, 1)
  director.canceled(1)
  expect director.requested(:land, 1) fails :planned_for_ship
  expect run(edit director) == ["land: stage 1 from 9 to 3"] and dues(director, 3) == [100]

  report_plan(edit director, 7, [])
  director.requested(:land, 1)
  expect deliveries(edit director) == ["land: deliver 1 from 4 to land"]
}

// If 1 could be canceled, 2 would wait for it forever, and so would the truck that wants 3.
test "a cancellation is refused if it would strand a later request in its plan" {
  var director = stocked(usual, [(0, [1]), (1, [3, 2])], due: 10)
  report_plan(edit director, 7, [(1, 100), (2, 200)])
  for id in [1, 2] { director.requested(:sea, id) }
  director.requested(:land, 3)
  expect director.canceled(1) fails :later_requested
  expect deliveries(edit director) == [
    "sea: deliver 1 from 0 to sea",
    "sea: deliver 2 from 1 to sea",
    "land: deliver 3 from 4 to land",
  ]
}

test "a ship is loaded without a held container by canceling back to it, and planning again" {
  var director = stocked(usual, [(0, [1]), (1, [2]), (2, [3])], due: 10)
  report_plan(edit director, 7, [(1, 100), (2, 200), (3, 300)])
  for id in [1, 2, 3] { director.requested(:sea, id) }
  expect director.canceled(2) fails :later_requested
  for id in [3, 2] { director.canceled(id) }
  expect director.requested(:sea, 3) fails :requested_too_soon

  report_plan(edit director, 7, [(3, 300)])
  director.requested(:sea, 3)
  expect run(edit director) == ["sea: deliver 1 from 0 to sea", "sea: deliver 3 from 2 to sea"]
  expect ids(director, 1) == [2]
}

test "tidying is no longer recalled once the only request is canceled" {
  stock = [in_bay(0, box(1, due: 10)), in_bay(0, box(2, due: 20)), in_bay(9, box(3, due: 10))]
  var director = Director.new(usual, stock)
  expect next(edit director) == "sea: tidy 2 from 0 to 1"
  director.requested(:land, 3)
  expect director.is_recalled(:sea)
  director.canceled(3)
  expect not director.is_recalled(:sea)
}

test "a dig onto a request is recalled if a cancellation makes another place harmless" {
  var director = stocked(Layout { ..usual, bays: 3 }, [(2, [1, 2]), (1, [3]), (0, [4])])
  for id in [1, 3, 4] { director.requested(:land, id) }
  expect next(edit director) == "land: dig 2 from 2 to 0"
  director.canceled(3)
  expect director.is_recalled(:land)
  director.canceled(4)
  expect not director.is_recalled(:land)
}

test "a crane only goes to meet a canceled handover if it's requested at that end again" {
  var director = stocked(usual, [(0, [1])], due: 10)
  director.requested(:land, 1)
  expect next(edit director) == "sea: hand_over 1 from 0 to 4"
  director.canceled(1)
  expect next(edit director) == "nothing"

  director.requested(:sea, 1)
  expect next(edit director) == "nothing"

  director.canceled(1)
  director.requested(:land, 1)
  expect next(edit director) == "land: approach 6"
}

// The ship wants 1 and 3, and the only room for 2 is on top of 3.
fn digging_onto_a_request() -> Director {
  var director = stocked(Layout { ..tiny, bays: 3 }, [(0, [1, 2]), (1, [3]), (2, [4, 5])], due: 10)
  for id in [1, 3] { director.requested(:sea, id) }
  expect next(edit director) == "sea: dig 2 from 0 to 1"
  director
}

test "a dig onto a request is recalled once it would uncover none" {
  var director = digging_onto_a_request()
  expect not director.is_recalled(:sea)
  director.canceled(1)
  expect director.is_recalled(:sea)

  director.broke_off(:sea, -1)
  expect run(edit director) == ["sea: deliver 3 from 1 to sea"] and ids(director, 0) == [1, 2]
}

test "a new request under a dig ends its recall, and a loaded crane isn't recalled" {
  var director = digging_onto_a_request()
  director.canceled(1)
  director.requested(:sea, 1)
  expect not director.is_recalled(:sea)

  director.carrying(:sea, 0)
  director.canceled(1)
  expect not director.is_recalled(:sea)
  director.finished(:sea)
  expect run(edit director) == ["sea: dig 2 from 1 to 0", "sea: deliver 3 from 1 to sea"]
}

test "a request for the container that's being dug doesn't end its recall" {
  var director = digging_onto_a_request()
  director.canceled(1)
  director.requested(each(Side.all), 2)
  expect director.is_recalled(:sea)
}

test "a dig onto a request stands while anything under it is requested" {
  layout = Layout { ..tiny, bays: 3, tiers: 3 }
  var director = stocked(layout, [(0, [1, 2, 6]), (1, [3]), (2, [4, 5, 7])], due: 10)
  for id in [1, 2, 3] { director.requested(:sea, id) }
  expect next(edit director) == "sea: dig 6 from 0 to 1"
  director.canceled(1)
  expect not director.is_recalled(:sea)
  director.canceled(2)
  expect director.is_recalled(:sea)
}

test "a dig that's no longer needed stands if it buries no request" {
  var director = stocked(usual, [(0, [1, 2]), (9, [3])], due: 10)
  director.requested(:sea, 1)
  expect next(edit director) == "sea: dig 2 from 0 to 1"
  director.requested(:land, 3)
  director.canceled(1)
  expect not director.is_recalled(:sea)
}

test "a canceled handover onto a request stands if there's no harmless place" {
  var director = stocked(Layout { ..tiny, bays: 3 }, [(0, [1, 2]), (1, [3]), (2, [4, 5])], due: 10)
  director.requested(:land, 2)
  expect next(edit director) == "sea: hand_over 2 from 0 to 1"
  director.requested(:sea, 3)
  director.canceled(2)
  expect not director.is_recalled(:sea)
}

// Container 2 covers the oldest request. The sea crane is busy, and would deliver 2.
fn with_two_requested_over_one() -> Director {
  var director = stocked(usual, [(4, [1, 2]), (8, [3]), (9, [4])], due: 10)
  director.arrived(:sea, box(5, due: 10))
  expect next(edit director) == "sea: store 5 from sea to 0"
  director.carrying(:sea, 0)
  director.requested(:land, 1)
  director.requested(:sea, 2)
  for id in [3, 4] { director.requested(:land, id) }
  director
}

test "once a cancellation passes the oldest work on, newer work waits for its next lift" {
  var director = with_two_requested_over_one()
  director.canceled(2)
  director.requested(:sea, 2)
  expect next(edit director) == "nothing"

  director.finished(:sea)
  expect next(edit director) == "sea: deliver 2 from 4 to sea"
  expect next(edit director) == "land: deliver 3 from 8 to land"
}

test "newer work stops waiting if the oldest is canceled too" {
  var director = with_two_requested_over_one()
  director.canceled(2)
  director.requested(:sea, 2)
  director.canceled(1)
  expect next(edit director) == "land: deliver 3 from 8 to land"
}

test "a cancellation that leaves the oldest work with its crane holds nothing up" {
  var director = with_two_requested_over_one()
  director.canceled(4)
  expect next(edit director) == "land: deliver 3 from 8 to land"
}

// The rest of this file searches every sequence of calls on a tiny block, for one that starves the
// oldest work. All is due at 10, so there are only so many states.

// How much work may be waiting, and whether the simulator reports plans and loaded cranes.
data Traffic { most_work: Int, makes_optional_reports: Bool }

fn Director.entries(self) -> List<Entry> {
  @yard.stacks.values().flat_map(stack => stack.entries)
    + Side.all.flat_map(side => @yard.queue(side).map(arrival => arrival.entry))
}

// Returns the tickets of all the work that's waiting, oldest first.
fn Director.tickets(self) -> List<Int> {
  arrivals = Side.all.flat_map(side => @yard.queue(side).map(arrival => arrival.ticket))
  (arrivals + @entries().filter_map(entry => entry.pickup?.ticket)).sorted()
}

fn Director.calls(self, traffic: Traffic) -> List<Call> {
  takes_work = @tickets().size < traffic.most_work
  var calls: List<Call> = [:take_order, :finish(:sea), :finish(:land)]
  new_id = @yard.tickets_issued
  if takes_work {
    calls.extend([:arrive(:sea, new_id), :arrive(:land, new_id)])
  }

  if traffic.makes_optional_reports { calls.extend([:carry(:sea), :carry(:land)]) }
  for entry in @entries() {
    id = entry.container.id
    if entry.pickup is not none {
      calls.push(:cancel(id))
    } else if takes_work {
      calls.extend([:request(:sea, id), :request(:land, id)])
      if traffic.makes_optional_reports { calls.push(:plan_and_request(id)) }
    }
  }

  calls
}

// Describes all that later orders depend on. It leaves out ids, and gives a ticket as its place in
// line, so that a state is recognized when it comes around again.
fn Director.sketch(self) -> Text {
  tickets = @tickets()
  var sketch = ""
  if @reassigned is some(ticket) and tickets.has(ticket) { sketch.add("reassigned ") }
  for _, stack in @yard.stacks {
    for entry in stack.entries { sketch.add(@sketch_entry(entry, tickets)) }
    sketch.add("/")
  }

  for side in Side.all {
    for arrival in @yard.queue(side) {
      sketch.add(
        "{tickets.count(it => it < arrival.ticket)}{@sketch_entry(arrival.entry, tickets)}"
      )
    }

    activity = match @activity(side) {
      :ordered(:lift(lift), spell) =>
        Activity.ordered(:lift(Lift { ..lift, container_id: 0 }), spell)
      else => @activity(side)
    }

    sketch.add(" {activity} {@granted(side)}/")
  }

  sketch
}

fn Director.sketch_entry(self, entry: Entry, tickets: [Int]) -> Text {
  turn = @yard.stowage.plans.get(7)?.find(entry.container.id).map(index => "#{index}") else ""
  pickup = entry.pickup else return "[{turn}]"
  "[{turn}{pickup.side} {tickets.count(it => it < pickup.ticket)}]"
}

// Returns a state in a cycle of calls that never serves the oldest work, although orders are given
// and both cranes come to rest.
fn find_starvation(layout: Layout, traffic: Traffic) -> Text? {
  var numbers = Map<Text, Int>(), unexplored = Deque<Director>()
  unexplored.push_back(Director.new(layout, []))
  numbers[unexplored[0].sketch()] = 0

  // These only have the calls after which the same work is still the oldest.
  var delays = graph.Graph.new(), orders = List<(Int, Int)>()
  var idle_cranes = List<List<Side>>()
  while unexplored.pop_front() is some(director) {
    oldest = director.tickets().first()
    for call in director.calls(traffic) {
      var after = copy director
      if not make(edit after, call) { continue }

      known = numbers.size
      number = numbers.get_or_insert(after.sketch(), known)
      if oldest is not none and after.tickets().first() == oldest {
        delays.add(number)
        if call is :take_order { orders.push((delays.node_count, number)) }
      }

      if number == known { unexplored.push_back(after) }
    }

    delays.end_node()
    idle_cranes.push(Side.all.filter(crane => director.activity(crane) is :idle))
  }

  // One cycle can visit all the states that have the same label.
  labels = delays.strongly_connected_components().labels
  var rests = Set<(u32, Side)>()
  for number, cranes in idle_cranes {
    for crane in cranes { rests.add((labels[number], crane)) }
  }

  (number, _) = try orders.first_where(((from, to)) => {
    labels[from] == labels[to] and Side.all.all(crane => rests.has((labels[from], crane)))
  })

  numbers.keys()[number]
}

test "no sequence of reports starves the oldest work, if the cranes finish their orders" {
  set_time_limit(120s)
  (layout, traffic) = each(
    (tiny, Traffic { most_work: 3, makes_optional_reports: true }),
    (
      Layout { ..tiny, bays: 3, safety_gap: 2 },
      Traffic { most_work: 2, makes_optional_reports: false },
    ),
  )

  expect find_starvation(layout, traffic) == none
}
