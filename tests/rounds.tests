// Repeats rounds of reports that pass the oldest request, for container 1, between the cranes.

import ../layout { Layout, Side }
import ../twinyard { Director }
import ./calls { Call, make }
import ./helpers { ids, stocked, tiny, usual }

// A simulator that takes all the orders after each report, and skips a report that's refused.
type Shift {
  director: Director,
  layout: Layout,
  arrivals: Map<Side, Int> = Map(),  // At each end, the arrival that's still to be requested.
  next_id: Int = 100,
}

// Starts with container 1 under container 2, in one bay.
fn Shift.new(layout: Layout, bay: Int) -> Shift {
  Shift { director: stocked(layout, [(bay, [1, 2])], due: 10), layout }
}

fn Shift.report(edit self, call: Call) {
  _ = make(edit @director, call)
  @take_orders()
}

// Reports newer work at one end, which is by turns an arrival and a request for that.
fn Shift.bring_work(edit self, side: Side) {
  if @arrivals.swap_remove(side) is some(id) { return @report(:request(side, id)) }

  if make(edit @director, :arrive(side, @next_id)) {
    @arrivals[side] = @next_id
    @next_id += 1
  }

  @take_orders()
}

fn Shift.take_orders(edit self) {
  while make(edit @director, :take_order) {}
}

fn Shift.has_left(self, id: Int) -> Bool {
  every bay in 0..@layout.bays { not ids(@director, bay).has(id) }
}

test "a truck is served while what covers its container is requested and canceled" {
  var shift = Shift.new(usual, bay: 4)
  shift.bring_work(:sea)
  shift.bring_work(:land)
  shift.report(:request(:land, 1))
  for _ in 0..10 {
    shift.report(:request(:sea, 2))
    shift.report(:finish(:land))
    shift.bring_work(:land)
    shift.report(:cancel(2))
    shift.report(:finish(:sea))
    shift.bring_work(:sea)
  }

  expect shift.has_left(1)
}

test "a ship is served while cancellations change which crane has to give way" {
  var shift = Shift.new(Layout { ..usual, bays: 3, handover_bays: 1 }, bay: 1)
  shift.bring_work(:land)
  shift.report(:request(:sea, 1))
  for _ in 0..10 {
    shift.report(:finish(:sea))
    shift.report(:request(:land, 2))
    shift.report(:finish(:land))
    shift.bring_work(:land)
    shift.report(:cancel(2))
  }

  expect shift.has_left(1)
}

test "a ship is served while what covers its container is requested there and canceled" {
  var shift = Shift.new(tiny, bay: 1)
  shift.bring_work(:sea)
  shift.report(:request(:sea, 1))
  for _ in 0..10 {
    shift.report(:finish(:land))
    shift.report(:request(:sea, 2))
    shift.report(:finish(:sea))
    shift.bring_work(:sea)
    shift.report(:cancel(2))
  }

  expect shift.has_left(1)
}
