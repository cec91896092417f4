// Searches every sequence of calls on a tiny block, for one that starves the oldest work. All is
// due at 10, so there are only so many states.
//
// The search is here because it reads a director's private fields. The tests that only call the
// exports are in tests/.

import graph
import ./tests/calls { Call, make }
import ./tests/helpers { tiny }
import ./yard { Entry }

// How much work may be waiting, and whether the simulator reports plans and loaded cranes.
data Traffic { most_work: Int, makes_optional_reports: Bool }

fn Director.entries(self) -> List<Entry> {
  @yard.stacks.values().flat_map(stack => stack.entries)
    + Side.all.flat_map(side => @yard.queue(side).map(arrival => arrival.entry))
}

// Returns the tickets of all the work that's waiting, oldest first.
fn Director.tickets(self) -> List<Int> {
  arrivals = Side.all.flat_map(side => @yard.queue(side).map(arrival => arrival.ticket))
  (arrivals + @entries().filter_map(entry => entry.pickup?.ticket)).sorted()
}

fn Director.calls(self, traffic: Traffic) -> List<Call> {
  takes_work = @tickets().size < traffic.most_work
  var calls: List<Call> = [:take_order, :finish(:sea), :finish(:land)]
  new_id = @yard.tickets_issued
  if takes_work {
    calls.extend([:arrive(:sea, new_id), :arrive(:land, new_id)])
  }

  if traffic.makes_optional_reports { calls.extend([:carry(:sea), :carry(:land)]) }
  for entry in @entries() {
    id = entry.container.id
    if entry.pickup is not none {
      calls.push(:cancel(id))
    } else if takes_work {
      calls.extend([:request(:sea, id), :request(:land, id)])
      if traffic.makes_optional_reports { calls.push(:plan_and_request(id)) }
    }
  }

  calls
}

// Describes all that later orders depend on. It leaves out ids, and gives a ticket as its place in
// line, so that a state is recognized when it comes around again.
fn Director.sketch(self) -> Text {
  tickets = @tickets()
  var sketch = ""
  if @reassigned is some(ticket) and tickets.has(ticket) { sketch.add("reassigned ") }
  for _, stack in @yard.stacks {
    for entry in stack.entries { sketch.add(@sketch_entry(entry, tickets)) }
    sketch.add("/")
  }

  for side in Side.all {
    for arrival in @yard.queue(side) {
      sketch.add(
        "{tickets.count(it => it < arrival.ticket)}{@sketch_entry(arrival.entry, tickets)}"
      )
    }

    activity = match @activity(side) {
      :ordered(:lift(lift), spell) =>
        Activity.ordered(:lift(Lift { ..lift, container_id: 0 }), spell)
      else => @activity(side)
    }

    sketch.add(" {activity} {@granted(side)}/")
  }

  sketch
}

fn Director.sketch_entry(self, entry: Entry, tickets: [Int]) -> Text {
  turn = @yard.stowage.plans.get(7)?.find(entry.container.id).map(index => "#{index}") else ""
  pickup = entry.pickup else return "[{turn}]"
  "[{turn}{pickup.side} {tickets.count(it => it < pickup.ticket)}]"
}

// Returns a state in a cycle of calls that never serves the oldest work, although orders are given
// and both cranes come to rest.
fn find_starvation(layout: Layout, traffic: Traffic) -> Text? {
  var numbers = Map<Text, Int>(), unexplored = Deque<Director>()
  unexplored.push_back(Director.new(layout, []))
  numbers[unexplored[0].sketch()] = 0

  // These only have the calls after which the same work is still the oldest.
  var delays = graph.Graph.new(), orders = List<(Int, Int)>()
  var idle_cranes = List<List<Side>>()
  while unexplored.pop_front() is some(director) {
    oldest = director.tickets().first()
    for call in director.calls(traffic) {
      var after = copy director
      if not make(edit after, call) { continue }

      known = numbers.size
      number = numbers.get_or_insert(after.sketch(), known)
      if oldest is not none and after.tickets().first() == oldest {
        delays.add(number)
        if call is :take_order { orders.push((delays.node_count, number)) }
      }

      if number == known { unexplored.push_back(after) }
    }

    delays.end_node()
    idle_cranes.push(Side.all.filter(crane => director.activity(crane) is :idle))
  }

  // One cycle can visit all the states that have the same label.
  labels = delays.strongly_connected_components().labels
  var rests = Set<(u32, Side)>()
  for number, cranes in idle_cranes {
    for crane in cranes { rests.add((labels[number], crane)) }
  }

  (number, _) = try orders.first_where(((from, to)) => {
    labels[from] == labels[to] and Side.all.all(crane => rests.has((labels[from], crane)))
  })

  numbers.keys()[number]
}

test "no sequence of reports starves the oldest work, if the cranes finish their orders" {
  set_time_limit(120s)
  (layout, traffic) = each(
    (tiny, Traffic { most_work: 3, makes_optional_reports: true }),
    (
      Layout { ..tiny, bays: 3, safety_gap: 2 },
      Traffic { most_work: 2, makes_optional_reports: false },
    ),
  )

  expect find_starvation(layout, traffic) == none
}
