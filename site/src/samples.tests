// Plans that are simple enough to work out by hand.
import ./park { tree_ids }
import ./plan { Change, Handover, Plan }

// Ada, with 6 hours, has the Orchard's seven trees. Ben, with 24, has the other 43.
//
// Ada's trees need 4, 3, 4, 5, 3, 4 and 5 cans, and are 159, 123, 99, 135, 85, 135 and 82 paces
// from the pump, which comes to 3,281 can-paces. The whole park comes to 28,477.
pub fn ada_and_ben(then: [Change] = []) -> Plan {
  var summer = Plan()
  summer.apply(:hire("Ada", 6))
  summer.apply(:hire("Ben", 24))
  summer.apply(:swap(tree_ids[7..].map(tree => Handover { tree, taker: :indigo })))
  for change in then { summer.apply(change) }
  summer
}
