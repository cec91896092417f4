// Runs the model on random inputs. It checks every answer, so these tests only add what a whole run
// has to achieve.

import random
import ../../layout { Layout, Side, Slot }
import ../../yard { Container, Stock }
import ./inputs {
  Bays, Few, random_crane_step, random_layout, random_model, random_picks, random_ship_step,
  random_side, random_stock, small_layout,
}
import ./model { Model, Step, stock_faults }

// The steps come in threes, so that a short list still has each kind of target often.
test "any reports keep the rules" (
  bays: Bays,
  rows: Few,
  tiers: Few,
  gap: Few,
  handover: Few,
  bursts: List<[Step; 3]>,
  seed: u64,
) {
  layout = small_layout(bays, rows, tiers, gap, handover)
  var rng = random.new(seed)
  var model = Model.new(layout, random_stock(edit rng, layout))
  for burst in bursts {
    for step in burst { model.apply(step) }
  }

  model.drain(edit rng)
}

// With no sea half, each container is stacked in the land half and handed back. That takes three
// lifts, three trips to give way and an approach.
test "containers that pass through a block with no sea half are all delivered" {
  var rng = random.new(53)
  layout = small_layout(bays: 4, rows: 2, tiers: 1, safety_gap: 1, handover_bays: 3)
  var model = Model.new(layout, random_stock(edit rng, layout))
  for _ in 0..5 { model.report(:pass_through(:sea)) }
  model.drain(edit rng)
  expect model.containers().is_empty()
}

// Generated lists are too short to fill a block. These runs have spells with different mixes of
// arrivals and requests, so that it fills, empties and is swamped with requests.
test "long runs keep the rules" {
  var rng = random.new(each(0..150))
  has_plans = each(false, true)
  has_cancellations = each(false, true)
  var model = random_model(edit rng)
  for _ in 0..6 {
    arrivals = rng.below(60)
    requests = rng.below(30)
    for _ in 0..100 {
      side = random_side(edit rng)
      roll = rng.below(100)
      model.apply(
        if roll < arrivals {
          :arrive(side, rng.below(100))
        } else if roll < arrivals + requests {
          :request(side, :held(rng.below(100)))
        } else {
          random_crane_step(edit rng, side, break_offs: 1, carries: 3, finishes: 6)
        }
      )

      if rng.below(8) == 0 { model.apply(:arrive_again(side, rng.below(100))) }
      if rng.below(16) == 0 { model.apply(:request(side, :any_id(rng.below(100)))) }
      if has_plans and rng.below(3) == 0 { model.apply(random_ship_step(edit rng)) }
      if has_cancellations and rng.below(5) == 0 {
        model.apply(:cancel(:requested(rng.below(100))))
      }

      if has_cancellations and rng.below(16) == 0 { model.apply(:cancel(:any_id(rng.below(100)))) }
      if rng.below(4) > 0 { model.apply(:dispatch) }
    }

    if rng.below(2) == 0 { model.drain(edit rng) }
  }

  model.drain(edit rng)
}

// Before a lift, its crane may have to wait for another, approach, wait for one more, and then wait
// for the other crane to give way.
const rounds_per_lift = 5

// A request takes a lift for each tier, and a handover.
fn rounds_per_request(layout: Layout) -> Int { rounds_per_lift * (layout.tiers + 1) }

// A drain can't show starvation, since its reports stop. Here they keep coming, and each crane
// finishes an order in every round.
test "a request is served while newer work keeps coming" {
  var rng = random.new(each(0..150))
  has_cancellations = each(false, true)
  var model = random_model(edit rng)
  for _ in 0..100 { model.apply(:arrive(random_side(edit rng), rng.below(100))) }
  model.drain(edit rng)

  wanted = model.containers()[0].id
  model.apply(:request(random_side(edit rng), :id(wanted)))

  for _ in 0..rounds_per_request(model.layout) {
    for side in Side.all {
      model.apply(:arrive(side, rng.below(100)))
      model.apply(:request(side, :held(rng.below(100))))
    }

    model.apply(:dispatch)
    others = model.requests.keys().filter(id => id != wanted)
    if has_cancellations and rng.choice(others) is some(id) { model.apply(:cancel(:id(id))) }

    for crane in Side.all { model.apply(:finish(crane)) }
  }

  expect not model.requests.has(wanted)
}

// Random reports seldom fall in the same way twice, but starvation needs them to. So here one
// random round is repeated. In it each crane finishes, newer work comes, and requests come and go.
test "a request is served whatever round of reports is repeated" {
  var rng = random.new(each(0..600))
  var model = random_model(edit rng)
  pile = rng.choice(model.piles.values().filter(pile => pile.size >= 2)) else return
  wanted = pile[0].id
  others = model.containers().filter(container => container.id != wanted)

  var round = Side.all.flat_map(side => [Step.finish(side), Step.pass_through(side)])
  for among in [copy pile[1..], others] {
    id = among[rng.below(among.size)].id
    round.extend([:request(random_side(edit rng), :id(id)), :cancel(:id(id))])
  }

  rng.shuffle(edit round)
  for side in Side.all { model.report(:pass_through(side)) }
  model.report(:request(random_side(edit rng), :id(wanted)))

  // There's a lift for each tier, a handover and four older lifts. Each can take three more rounds
  // than usual, if it's passed to the other crane.
  var rounds_left = (rounds_per_lift + 3) * (model.layout.tiers + 5)
  while model.requests.has(wanted) {
    expect rounds_left > 0
    rounds_left -= 1
    for step in round { model.report(step) }
  }
}

// Three ships request their whole plans at once, with a few trucks in between, and newer
// work keeps coming.
test "ships that request far ahead are loaded while newer work keeps coming" {
  var rng = random.new(each(0..100))
  var model = random_model(edit rng)
  for _ in 0..30 { model.apply(:arrive(random_side(edit rng), rng.below(100))) }
  for ship in 1..=3 { model.apply(:plan(ship, random_picks(edit rng, 12))) }
  while any ship in 1..=3 { not model.unrequested(ship).is_empty() } {
    model.apply(
      if rng.below(6) == 0 {
        :request(:land, :held(rng.below(100)))
      } else {
        :request_next(1 + rng.below(3))
      }
    )
  }

  // Each piece of older work takes no longer than a request. There are the requests themselves,
  // and up to 30 arrivals.
  wanted = model.requests.keys()
  var rounds_left = rounds_per_request(model.layout) * (wanted.size + 30)
  while wanted.any(id => model.requests.has(id)) {
    expect rounds_left > 0
    rounds_left -= 1
    model.apply(:arrive(random_side(edit rng), rng.below(100)))
    model.apply(:request(random_side(edit rng), :held(rng.below(100))))
    model.apply(random_ship_step(edit rng))
    model.apply(:dispatch)
    model.apply(:finish(random_side(edit rng)))
    model.apply(:dispatch)
    for crane in Side.all { model.apply(:finish(crane)) }
  }
}

// The long runs are seldom quiet while ships have plans. Here plans change, and lifts are broken
// off, in the middle of staging and tidying.
test "quiet spells keep the rules while plans change" {
  var rng = random.new(each(0..150))
  var model = random_model(edit rng)
  for _ in 0..4 {
    for _ in 0..40 {
      side = random_side(edit rng)
      model.apply(match rng.below(10) {
        0..=2 => :plan(1 + rng.below(3), random_picks(edit rng, 12))
        else => random_crane_step(edit rng, side, break_offs: 1, carries: 1, finishes: 5)
      })

      if rng.below(4) > 0 { model.apply(:dispatch) }
    }

    for _ in 0..rng.below(4) { model.apply(:request_next(1 + rng.below(3))) }
    model.drain(edit rng)
  }
}

// Most requests here are soon canceled, so quiet spells begin in the middle of digs and handovers.
test "quiet spells keep the rules while requests come and go" {
  var rng = random.new(each(0..150))
  var model = random_model(edit rng)
  for _ in 0..4 {
    for _ in 0..60 {
      side = random_side(edit rng)
      model.apply(match rng.below(12) {
        0..=1 => :request(side, :held(rng.below(100)))
        2 => random_ship_step(edit rng)
        3..=6 => :cancel(:requested(rng.below(100)))
        else => random_crane_step(edit rng, side, break_offs: 1, carries: 1, finishes: 3)
      })

      if rng.below(4) > 0 { model.apply(:dispatch) }
    }

    model.drain(edit rng)
  }
}

// The extra container goes in every slot of the block, and in those just outside it.
test "stock is refused only for something that's wrong with it" {
  var rng = random.new(each(0..60))
  layout = random_layout(edit rng)
  sound = random_stock(edit rng, layout)
  for bay in -1..=layout.bays {
    for row in -1..=layout.rows {
      var stock = copy sound
      extra = Container { id: rng.below(2 * sound.size + 1), due: 0 }
      stock.insert(rng.below(sound.size + 1), Stock { container: extra, slot: Slot { bay, row } })
      var model = Model.new(layout, stock) catch problem {
        expect stock_faults(layout, stock).has(problem)
        continue
      }

      expect stock_faults(layout, stock).is_empty()
      model.apply(:dispatch)
    }
  }
}
