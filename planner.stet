// Decides which lift each crane should make next. Sharing the track is left to the director.

import ./layout { Side }
import ./orders { Lift }
import ./placement { Load }
import ./yard { Yard }

// When both cranes have a plan, the one with the lower rank goes first.
pub data Plan { crane: Side, lift: Lift, rank: Int }

pub fn plan(yard: Yard, crane: Side) -> Plan? {
  arrival = try yard.queue(crane).first()
  load = Load { crane, container: arrival.container, from: :transfer(crane) }
  slot = try placement.best_place(yard, load)
  lift = Lift {
    purpose: :store,
    container_id: load.container.id,
    from: load.from,
    to: :stack(slot),
  }

  Plan { crane, lift, rank: arrival.ticket }
}
