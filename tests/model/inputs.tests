// Random blocks, stock and steps for the model.

import random
import ../../layout { Layout, Side, Slot }
import ../../yard { Container, Stock }
import ./model { Model, Pick, Step, capacity }

// Small blocks fill up quickly, and keep the cranes in each other's way.
pub type Bays = Int where 1 <= it <= 9
pub type Few = Int where 1 <= it <= 3

pub fn small_layout(
  bays: Bays,
  rows: Few,
  tiers: Int,
  safety_gap: Few,
  handover_bays: Few,
) -> Layout {
  Layout { bays, rows, tiers, safety_gap, handover_bays: min(handover_bays, bays) }
}

pub fn random_layout(edit rng: random.Rng) -> Layout {
  small_layout(
    1 + rng.below(9),
    1 + rng.below(3),
    1 + rng.below(5),
    1 + rng.below(3),
    1 + rng.below(3),
  )
}

// A third of the blocks start empty, and a third full. The stacks' containers are interleaved.
pub fn random_stock(edit rng: random.Rng, layout: Layout) -> List<Stock> {
  var slots = List<Slot>()
  for bay in 0..layout.bays {
    for row in 0..layout.rows { slots.grow_by(layout.tiers, Slot { bay, row }) }
  }

  rng.shuffle(edit slots)
  size = [0, rng.below(capacity(layout)), capacity(layout)][rng.below(3)]
  List.filled_by(size, id => {
    Stock { container: Container { id, due: rng.below(100) }, slot: slots[id] }
  })
}

pub fn random_model(edit rng: random.Rng) -> Model {
  layout = random_layout(edit rng)
  Model.new(layout, random_stock(edit rng, layout))
}

pub fn random_side(edit rng: random.Rng) -> Side {
  if rng.below(2) == 0 { :sea } else { :land }
}

pub fn random_picks(edit rng: random.Rng, limit: Int) -> List<(Pick, Pick)> {
  var picks = List<(Pick, Pick)>()
  for _ in 0..rng.below(limit) { picks.push((rng.below(100), rng.below(100))) }
  picks
}

// Returns a crane's report on its order. The numbers are the odds of each kind.
pub fn random_crane_step(
  edit rng: random.Rng,
  crane: Side,
  break_offs: Int,
  carries: Int,
  finishes: Int,
) -> Step {
  roll = rng.below(break_offs + carries + finishes)
  if roll < break_offs { return :break_off(crane, rng.below(100)) }
  if roll < break_offs + carries { :carry(crane, rng.below(100)) } else { :finish(crane) }
}

pub fn random_ship_step(edit rng: random.Rng) -> Step {
  ship = 1 + rng.below(3)
  match rng.below(10) {
    0..=2 => :plan(ship, random_picks(edit rng, 9))
    3 => :plan_any(ship, random_picks(edit rng, 4))
    else => :request_next(ship)
  }
}
