// A simulator's calls as data, for the tests that repeat them or search through them.

import ../layout { Side }
import ../twinyard { Director }
import ./helpers { box, report_plan }

// Each Int is a container's id. All is due at 10, and all plans are ship 7's.
pub type Call =
  | arrive(Side, Int)
  | request(Side, Int)
  | plan_and_request(Int)
  | cancel(Int)
  | carry(Side)
  | finish(Side)
  | take_order

// Returns false if the call is refused, or gives no order.
pub fn make(edit director: Director, call: Call) -> Bool {
  {
    match call {
      :arrive(side, id) => director.arrived(side, box(id, due: 10))
      :request(side, id) => director.requested(side, id)
      :plan_and_request(id) => {
        report_plan(edit director, 7, [(id, 10)])
        director.requested(:sea, id)
      }
      :cancel(id) => director.canceled(id)
      :carry(crane) => director.carrying(crane, director.granted(crane).low)
      :finish(crane) => director.finished(crane)
      :take_order => return director.next_order() is not none
    }
  } catch _ {
    return false
  }

  true
}
