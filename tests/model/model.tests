// Plays the simulator, and holds each answer to the rules in NOTES.md and README.md. The model
// keeps its own picture of the yard, and calls nothing of the library's but its exports.

import random
import ../../layout { Layout, Place, Side, Slot }
import ../../orders { Lift, Order, Purpose, Task }
import ../../problem { Problem }
import ../../track { Range }
import ../../twinyard { Director }
import ../../yard { Container, Stock }

pub type Ship = Int where 1 <= it <= 3

// Chooses among whatever there is when a step is taken, such as containers or positions.
pub type Pick = Int where 0 <= it < 100

// The container that a request or a cancellation is for. With none to pick from, it isn't made.
pub type Target =
  | held(Pick)       // One that's in the yard.
  | requested(Pick)  // One that's requested.
  | any_id(Pick)     // One that may have left, or never have come.
  | id(Int)          // Just this one, for a test that has to follow it from step to step.

pub type Step =
  | arrive(Side, Pick)
  // With an id that has been used, whether or not its container has left.
  | arrive_again(Side, Pick)
  | request(Side, Target)
  | cancel(Target)
  | pass_through(Side)                  // A container arrives, and is requested at the same end.
  | plan(Ship, List<(Pick, Pick)>)      // A ship, and the containers and due times of a sound plan.
  | plan_any(Ship, List<(Pick, Pick)>)  // The same, with any ids and due times.
  | request_next(Ship)                  // A ship requests the next container in its plan.
  | carry(Side, Pick)
  | finish(Side)
  | break_off(Side, Pick)
  | dispatch

pub type Model {
  director: Director,
  pub readonly layout: Layout,
  // Each pile's last container is the one that can be lifted.
  pub readonly piles: Map<Place, List<Container>>,
  pub readonly requests: Map<Int, Side> = Map(),
  plans: Map<Int, List<Int>> = Map(),  // The ids that each ship is still to get, in order.
  now: Int = 0,                        // Counts the steps.
  arrived_at: Map<Int, Int> = Map(),
  requested_at: Map<Int, Int> = Map(),
  positions: Map<Side, Int>,
  orders: Map<Side, Order> = Map(),
  loaded: Set<Side> = Set(),  // The cranes that have reported that they're carrying.
  // The cranes whose last order was given in a quiet spell, to tidy, to stage or to give way.
  preparing: Set<Side> = Set(),
  // When the oldest work was reported, if a cancellation has changed its crane since the last lift
  // was ordered.
  passed_on: Int? = none,
  next_id: Int,
}

pub fn Model.new(layout: Layout, stock: [Stock]) -> Model {
  director = Director.new(layout, stock)
  var piles = Map<Place, List<Container>>()
  for side in Side.all { piles[:transfer(side)] = [] }
  for bay in 0..layout.bays {
    for row in 0..layout.rows { piles[:stack(Slot { bay, row })] = [] }
  }

  for item in stock { piles[:stack(item.slot)].push(item.container) }

  var positions = Map<Side, Int>()
  for side in Side.all { positions[side] = position(layout, :transfer(side)) }
  next_id = (stock.map(item => item.container.id).max() else -1) + 1
  Model { director, layout, piles, positions, next_id }
}

pub fn capacity(layout: Layout) -> Int {
  layout.bays * layout.rows * layout.tiers - (layout.tiers - 1)
}

// Returns each thing that's wrong with some stock.
pub fn stock_faults(layout: Layout, stock: [Stock]) -> List<Problem> {
  var found = List<Problem>()
  for item in stock {
    Slot { bay, row } = item.slot
    if not (0 <= bay < layout.bays and 0 <= row < layout.rows) { found.push(:no_such_stack) }
    if stock.count(other => other.slot == item.slot) > layout.tiers { found.push(:stack_full) }
    if stock.count(other => other.container.id == item.container.id) > 1 {
      found.push(:duplicate_container)
    }
  }

  if stock.size > capacity(layout) { found.push(:block_full) }
  found
}

fn position(layout: Layout, place: Place) -> Int {
  match place {
    :stack(slot) => slot.bay
    :transfer(:sea) => -layout.safety_gap
    :transfer(:land) => layout.bays - 1 + layout.safety_gap
  }
}

pub fn Model.containers(self) -> List<Container> { @piles.values().flat_map(pile => pile) }

fn Model.holds(self, id: Int) -> Bool { @containers().any(container => container.id == id) }

fn Model.holds_request(self, place: Place) -> Bool {
  @piles[place].any(container => @requests.has(container.id))
}

fn Model.has_work(self) -> Bool {
  not @requests.is_empty() or Side.all.any(side => not @piles[:transfer(side)].is_empty())
}

fn Model.has_room(self, place: Place) -> Bool {
  place is :stack(_) and @piles[place].size < @layout.tiers
}

fn Model.is_harmless(self, place: Place) -> Bool { @has_room(place) and not @holds_request(place) }

fn Model.has_harmless_place(self) -> Bool { @piles.any((place, _) => @is_harmless(place)) }

fn Model.range(self, crane: Side) -> Range {
  @orders.get(crane)?.range else Range { low: @positions[crane], high: @positions[crane] }
}

fn Model.should_yield(self, crane: Side) -> Bool {
  task = @orders.get(crane)?.task else return false
  if @loaded.has(crane) { return false }
  (@preparing.has(crane) and @has_work())
    or (task is :lift(lift) and (@buries_needlessly(lift) or @digs_for_nothing(lift)))
}

pub fn Model.apply(edit self, step: Step) {
  @now += 1
  match step {
    :arrive(side, due) => @arrive(side, Container { id: @next_id, due })
    :arrive_again(side, pick) => @arrive(side, Container { id: @some_id(pick), due: pick })
    :request(side, target) => if @find(target) is some(id) { @request(side, id) }
    :cancel(target) => if @find(target) is some(id) { @cancel(id) }
    :pass_through(side) => {
      id = @next_id
      @arrive(side, Container { id, due: 10 })
      @now += 1
      @request(side, id)
    }
    :plan(ship, picks) => @plan(ship, @sound_plan(ship, picks))
    :plan_any(ship, picks) =>
      @plan(ship, picks.map(((pick, due)) => Container { id: @some_id(pick), due }))
    :request_next(ship) => if @unrequested(ship).first() is some(id) { @request(:sea, id) }
    :carry(crane, pick) => @carry(crane, pick)
    :finish(crane) => @finish(crane)
    :break_off(crane, pick) => @break_off(crane, pick)
    :dispatch => @dispatch()
  }

  for crane in Side.all {
    expect @director.granted(crane) == @range(crane)
    expect @director.is_recalled(crane) == @should_yield(crane)
  }

  expect @range(:land).low - @range(:sea).high >= @layout.safety_gap
  for place, pile in @piles {
    if place is :stack(slot) {
      expect @director.stack(slot) == pile and pile.size <= @layout.tiers
    }
  }
}

pub fn Model.report(edit self, step: Step) {
  @apply(step)
  @apply(:dispatch)
}

fn Model.find(self, target: Target) -> Int? {
  match target {
    :held(pick) => one_of(@containers().map(container => container.id), pick)
    :requested(pick) => one_of(@requests.keys(), pick)
    :any_id(pick) => @some_id(pick)
    :id(id) => id
  }
}

fn one_of(ids: [Int], pick: Pick) -> Int? {
  if ids.is_empty() { none } else { ids[pick % ids.size] }
}

// Returns any id that has been used, or the next one. Low picks are the most recent.
fn Model.some_id(self, pick: Int) -> Int { @next_id - pick % (@next_id + 1) }

fn Model.arrive(edit self, side: Side, container: Container) {
  if @holds(container.id) {
    expect @director.arrived(side, container) fails :duplicate_container
    return
  }

  if @containers().size == capacity(@layout) {
    expect @director.arrived(side, container) fails :block_full
    return
  }

  @director.arrived(side, container)
  @piles[:transfer(side)].insert(0, container)
  @arrived_at[container.id] = @now
  @next_id = max(@next_id, container.id + 1)
}

fn Model.request(edit self, side: Side, id: Int) {
  if not @holds(id) {
    expect @director.requested(side, id) fails :unknown_container
    return
  }

  if @requests.has(id) {
    expect @director.requested(side, id) fails :already_requested
    return
  }

  if @ship_of(id) is not none and side is :land {
    expect @director.requested(side, id) fails :planned_for_ship
    return
  }

  if @ahead_of(id).any(earlier => not @requests.has(earlier)) {
    expect @director.requested(side, id) fails :requested_too_soon
    return
  }

  @director.requested(side, id)
  @requests[id] = side
  @requested_at[id] = @now
}

fn Model.cancel(edit self, id: Int) {
  if not @holds(id) {
    expect @director.canceled(id) fails :unknown_container
    return
  }

  if not @requests.has(id) {
    expect @director.canceled(id) fails :not_requested
    return
  }

  if Side.all.any(crane => @is_to_deliver(crane, id)) {
    expect @director.canceled(id) fails :being_delivered
    return
  }

  if @requests.keys().any(other => @ahead_of(other).has(id)) {
    expect @director.canceled(id) fails :later_requested
    return
  }

  before = @oldest_work()
  @director.canceled(id)
  _ = @requests.swap_remove(id)
  if before is some((since, crane)) and @oldest_work() == (since, crane.other()) {
    @passed_on = since
  }
}

// Returns when the oldest work was reported, and who makes its next lift.
fn Model.oldest_work(self) -> (Int, Side)? {
  place = try @backlog().first()
  (try @waiting_since(place), @next_lift(place).0)
}

// A loaded crane's container has left, so any that now has its id is another one.
fn Model.is_to_deliver(self, crane: Side, id: Int) -> Bool {
  some(:lift(lift)) = @orders.get(crane)?.task else return false
  lift.purpose is :deliver and lift.container_id == id and not @loaded.has(crane)
}

fn Model.ship_of(self, id: Int) -> Int? { @plans.keys().first_where(ship => @plans[ship].has(id)) }

// Returns the containers that come before this one in its plan.
fn Model.ahead_of(self, id: Int) -> List<Int> {
  @plans.values().flat_map(plan => copy plan[..plan.find(id) else 0])
}

pub fn Model.unrequested(self, ship: Int) -> List<Int> {
  (@plans.get(ship) else return []).filter(id => not @requests.has(id))
}

fn Model.sound_plan(self, ship: Int, picks: [(Pick, Pick)]) -> List<Container> {
  var free = @containers().filter(container => {
    not @requests.has(container.id) and (@ship_of(container.id) else ship) == ship
  })

  var list = List<Container>()
  for (pick, due) in picks.sorted_by(((_, due)) => due) {
    if free.is_empty() or list.last()?.due == due { continue }
    list.push(Container { id: free.remove(pick % free.size).id, due })
  }

  list
}

// Returns each thing that's wrong with a plan.
fn Model.plan_faults(self, ship: Int, list: [Container]) -> List<Problem> {
  var found = List<Problem>()
  for index, item in list {
    if not @holds(item.id) { found.push(:unknown_container) }
    if @requests.has(item.id) { found.push(:already_requested) }
    if (@ship_of(item.id) else ship) != ship { found.push(:in_another_plan) }
    if list[..index].any(earlier => earlier.id == item.id) { found.push(:listed_twice) }
    if list[..index].any(earlier => earlier.due >= item.due) { found.push(:due_out_of_order) }
  }

  found
}

fn Model.plan(edit self, ship: Int, list: [Container]) {
  found = @plan_faults(ship, list)
  @director.planned(ship, list) catch problem {
    expect found.has(problem)
    return
  }

  expect found.is_empty()
  edit plan = @plans.get_or_insert(ship, [])
  plan.retain(id => @requests.has(id))
  plan.extend(list.map(item => item.id))
  for _, edit pile in @piles {
    for edit container in pile {
      if list.first_where(item => item.id == container.id) is some(item) { container = item }
    }
  }
}

fn Model.somewhere_in_range(self, crane: Side, pick: Int) -> Int {
  range = @range(crane)
  range.low + pick % (range.high - range.low + 1)
}

fn Model.carry(edit self, crane: Side, pick: Int) {
  here = @somewhere_in_range(crane, pick)
  some(:lift(lift)) = @orders.get(crane)?.task else {
    expect @director.carrying(crane, here) fails :no_lift
    return
  }

  for outside in [@range(crane).low - 1, @range(crane).high + 1] {
    expect @director.carrying(crane, outside) fails :outside_range
  }

  @director.carrying(crane, here)
  if not @loaded.has(crane) { @move(crane, lift) }
  @loaded.add(crane)
  goal = position(@layout, lift.to)
  @orders[crane].range = Range { low: min(here, goal), high: max(here, goal) }
}

fn Model.finish(edit self, crane: Side) {
  order = @orders.swap_remove(crane) else {
    expect @director.finished(crane) fails :no_order
    return
  }

  @director.finished(crane)
  match order.task {
    :give_way(to) | :approach(to) => @positions[crane] = to
    :lift(lift) => {
      if not @loaded.swap_remove(crane) { @move(crane, lift) }
      @positions[crane] = position(@layout, lift.to)
    }
  }
}

fn Model.break_off(edit self, crane: Side, pick: Int) {
  range = @range(crane)
  stop = @somewhere_in_range(crane, pick)
  if @loaded.has(crane) {
    expect @director.broke_off(crane, stop) fails :already_carrying
    return
  }

  if @orders.swap_remove(crane) is none {
    expect @director.broke_off(crane, stop) fails :no_order
    return
  }

  for outside in [range.low - 1, range.high + 1] {
    expect @director.broke_off(crane, outside) fails :outside_range
  }

  @director.broke_off(crane, stop)
  @positions[crane] = stop
}

fn Model.move(edit self, crane: Side, lift: Lift) {
  container = @piles[lift.from].pop() else panic("there's nothing to lift")
  expect container.id == lift.container_id
  match lift.to {
    :stack(_) => @piles[lift.to].push(container)
    :transfer(side) => {
      expect side == crane and @requests.swap_remove(container.id) == side
      expect @ship_of(container.id) is none or (side is :sea and @ahead_of(container.id).is_empty())
      for _, edit plan in @plans { plan.retain(id => id != container.id) }
    }
  }
}

fn Model.dispatch(edit self) {
  while @director.next_order() is some(order) {
    @check(order)
    @orders[order.crane] = order
    if order.task is :lift(_) { @passed_on = none }
    if @has_work() { _ = @preparing.swap_remove(order.crane) } else { @preparing.add(order.crane) }
  }

  expect not @orders.is_empty() or not @has_work()
}

fn Model.check(self, order: Order) {
  expect not @orders.has(order.crane)

  var stops: List<Int> = [@positions[order.crane]]
  match order.task {
    :give_way(to) => {
      @check_giving_way(order.crane)
      stops.push(to)
    }
    :approach(to) => {
      expect @has_work()
      stops.push(to)
    }
    :lift(lift) => {
      @check_lift(lift)
      match lift.purpose {
        :tidy => @check_tidying(order.crane, lift)
        :stage => @check_staging(order.crane, lift)
        else => @check_turn(order.crane, lift)
      }

      stops.extend([position(@layout, lift.from), position(@layout, lift.to)])
    }
  }

  expect stops.min() == order.range.low and stops.max() == order.range.high
  expect position(@layout, :transfer(:sea)) <= order.range.low
  expect order.range.high <= position(@layout, :transfer(:land))
}

fn Model.check_lift(self, lift: Lift) {
  expect lift.from != lift.to and @piles[lift.from].last()?.id == lift.container_id
  expect not @buries_needlessly(lift) and not @digs_for_nothing(lift)
  match lift.purpose {
    :store => expect lift.from is :transfer(_)
    :dig => {
      expect @holds_request(lift.from)
      expect not @requests.has(lift.container_id) or not @ahead_of(lift.container_id).is_empty()
    }
    :hand_over => {
      expect @requests.has(lift.container_id) and not @holds_request(lift.to)
      expect lift.to is :stack(slot) and @is_handover(slot)
    }
    :deliver => expect lift.to is :transfer(_) and @ahead_of(lift.container_id).is_empty()
    :tidy => expect not @has_work() and @is_improvement(lift.from, lift.to)
    :stage => expect not @has_work() and @can_stage(lift.from, lift.to)
  }
}

// Returns when the oldest work at a place was reported.
fn Model.waiting_since(self, place: Place) -> Int? {
  @piles[place]
    .filter_map(container => {
      if place is :transfer(_) {
        @arrived_at.get(container.id)
      } else if @requests.has(container.id) {
        @requested_at.get(container.id)
      } else {
        none
      }
    })
    .min()
}

// Returns the places where work is waiting, oldest first.
fn Model.backlog(self) -> List<Place> {
  @piles.keys()
    .filter(place => @waiting_since(place) is not none)
    .sorted_by(place => @waiting_since(place) else 0)
}

// Returns who makes the next lift from a place where work is waiting, and why.
fn Model.next_lift(self, place: Place) -> (Side, Purpose) {
  if place is :transfer(side) { return (side, :store) }

  pile = @piles[place]
  top = pile[pile.size - 1].id
  first = pile
      .filter(container => @requests.has(container.id))
      .min_by(container => @requested_at[container.id])
    else panic("no work is waiting there")
  digger = @half(place) else @requests[first.id]
  wanted_at = @requests.get(top) else return (digger, :dig)

  can_hand_over = @piles.keys().any(other => @half(other) is none and @is_harmless(other))
  if @half(place) is some(side) and side != wanted_at and can_hand_over {
    (side, :hand_over)
  } else if first.id != top and not @ahead_of(top).is_empty() {
    (digger, :dig)
  } else {
    (wanted_at, :deliver)
  }
}

// Older work is only passed over if its crane is busy, or if it's waiting for a harmless place or
// for its turn in a plan.
fn Model.check_turn(self, crane: Side, lift: Lift) {
  expect @next_lift(lift.from) == (crane, lift.purpose)

  backlog = @backlog()
  for index, older in backlog {
    if older == lift.from { break }

    (its_crane, purpose) = @next_lift(older)
    is_early = @piles[older].last() is some(top) and not @ahead_of(top.id).is_empty()
    expect @orders.has(its_crane)
      or (index > 0 and if purpose is :deliver { is_early } else { not @has_harmless_place() })
  }

  expect lift.from == backlog[0] or @half(backlog[0]) != crane
  expect lift.from == backlog[0] or @waiting_since(backlog[0]) != @passed_on
  if lift.to is :stack(_) and @holds_request(lift.to) {
    expect lift.from == backlog[0]
    expect lift.to == backlog.last_where(place => place != lift.from and @has_room(place))
  }
}

// A crane tidies on its own side of the middle, and uncovers the soonest container there. It
// passes over a planned container that has no better place in the sea half.
fn Model.check_tidying(self, crane: Side, lift: Lift) {
  expect @nearer_end(lift.from) == crane
  expect @stageable().is_empty() or (crane is :sea and @orders.has(:land))
  for place, pile in @piles {
    top = pile.last() else continue
    if @is_staged(place) and not @piles.any((to, _) => @is_improvement(place, to)) { continue }

    if @nearer_end(place) == crane {
      expect pile.all(under => {
        under.due >= top.due or @piles[lift.from].any(other => other.due <= under.due)
      })
    }
  }
}

fn Model.check_staging(self, crane: Side, lift: Lift) {
  expect crane is :land
  expect @piles[lift.from].last()?.due == @stageable().map(container => container.due).max()

  // All of the stacks that it could go on have the same drawbacks, so it's the nearest.
  bays = @piles.keys().filter(to => @can_stage(lift.from, to)).map(to => position(@layout, to))
  expect bays.max() == position(@layout, lift.to)
}

fn Model.can_stage(self, from: Place, to: Place) -> Bool {
  top = @piles[from].last() else return false
  from is :stack(_)
    and @half(from) != :sea
    and @half(to) == :sea
    and @has_room(to)
    and @piles[to].all(other => other.due >= top.due)
    and @ship_of(top.id) is not none
}

// Returns the containers that can be staged.
fn Model.stageable(self) -> List<Container> {
  @piles.filter_map((from, pile) => {
    if @piles.any((to, _) => @can_stage(from, to)) { pile.last() } else { none }
  })
}

// Returns whether a stack is in the sea half, and has a planned container on top.
fn Model.is_staged(self, place: Place) -> Bool {
  @half(place) == :sea and @piles[place].last() is some(top) and @ship_of(top.id) is not none
}

fn Model.nearer_end(self, place: Place) -> Side {
  bay = position(@layout, place)
  if bay <= @layout.bays - 1 - bay { :sea } else { :land }
}

// A crane only gives way to one that's at rest, and never while it has the oldest work, or has
// staging to do.
fn Model.check_giving_way(self, crane: Side) {
  expect @orders.is_empty()
  if @backlog().first() is some(oldest) { expect @next_lift(oldest).0 != crane }
  expect @has_work() or crane is :sea or @stageable().is_empty()
}

// Returns whether moving a stack's top container helps to uncover one that's due sooner than it,
// and sooner than all that it would then cover.
fn Model.is_improvement(self, from: Place, to: Place) -> Bool {
  :stack(slot) = to else return false
  top = @piles[from].last() else return false
  from is :stack(_)
    and not @is_handover(slot)
    and (@half(to) == :sea or not @is_staged(from))
    and @piles[to].size < @layout.tiers
    and @piles[from].any(
      under => under.due < top.due and @piles[to].all(other => under.due < other.due)
    )
}

// If the bays that are left can't be shared evenly, the land half has one more.
fn Model.half(self, place: Place) -> Side? {
  sea_bays = (@layout.bays - @layout.handover_bays) / 2
  bay = position(@layout, place)
  if bay < sea_bays { :sea } else if bay >= sea_bays + @layout.handover_bays { :land } else { none }
}

fn Model.is_handover(self, slot: Slot) -> Bool { @half(:stack(slot)) is none }

fn Model.buries_needlessly(self, lift: Lift) -> Bool {
  lift.to is :stack(_) and @holds_request(lift.to) and @has_harmless_place()
}

fn Model.digs_for_nothing(self, lift: Lift) -> Bool {
  lift.purpose is :dig
    and @holds_request(lift.to)
    and @piles[lift.from].all(other => other.id == lift.container_id or not @requests.has(other.id))
}

// With no more reports, the cranes have to get all of the work done, stage and tidy, and then stop.
pub fn Model.drain(edit self, edit rng: random.Rng) {
  // Each container may have to be stored, dug out from the bottom of a stack, handed over and
  // delivered. For each of those lifts, the other crane may have to give way, and may approach.
  lifts = @containers().size * (@layout.tiers + 2)
  var orders_left = 2 + 2 * lifts, approaches_left = lifts
  @apply(:dispatch)
  while @has_work() {
    if @finish_any(edit rng) is :approach(_) { approaches_left -= 1 } else { orders_left -= 1 }
    expect orders_left >= 0 and approaches_left >= 0
  }

  // Each time that a container is tidied, it goes onto one that's due later. A planned one may be
  // staged too, but just once.
  planned = @plans.values().sum(plan => plan.size)
  orders_left = 2 + 2 * (@containers().size * @containers().size + planned)
  while not @orders.is_empty() {
    expect orders_left > 0
    orders_left -= 1
    _ = @finish_any(edit rng)
  }

  expect not @piles.any((from, _) => @piles.any((to, _) => @is_improvement(from, to)))
  expect @stageable().is_empty()
}

// Has either crane finish, and returns what it did.
fn Model.finish_any(edit self, edit rng: random.Rng) -> Task {
  order = rng.choice(@orders.values()) else panic("both cranes are idle")
  @report(:finish(order.crane))
  order.task
}
