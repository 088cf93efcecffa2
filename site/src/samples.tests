// Plans for the tests: one that's simple enough to work out by hand, and others drawn by lot.
import random
import ./crew { Badge, Hours }
import ./diary { Booking }
import ./example
import ./park { Tap, tree_ids }
import ./plan { Change, Handover, Plan }
import ./season { Season, Step }
import ./swaps
import ./weeks

pub fn changed(take summer: Plan, changes: [Change]) -> Plan {
  for change in changes { summer.apply(change) }
  summer
}

pub fn with_steps(take start: Season, steps: [Step]) -> Season {
  for step in steps { start.apply(step) }
  start
}

pub const every_tap_shut = Tap.all.map(tap => Change.set_tap(tap, true))
pub const everyone_back = Badge.all.map(badge => Change.set_away(badge, false))

// Ada, with 6 hours, has the Orchard's seven trees. Ben, with 24, has the other 43.
//
// Ada's trees need 4, 3, 4, 5, 3, 4 and 5 cans, and are 159, 123, 99, 135, 85, 135 and 82 paces
// from the pump, which comes to 3,281 can-paces. The whole park comes to 28,477.
pub fn ada_and_ben(then: [Change] = []) -> Plan {
  to_ben = tree_ids[7..].map(tree => Handover { tree, taker: :indigo })
  changed(Plan(), [Change.hire("Ada", 6), :hire("Ben", 24), :swap(to_ben)] + then)
}

// No two have the same initial, so the map tells them apart.
const names = ["Ada", "Ben", "Cy", "Dot", "Eli", "Fay", "Gus", "Hal"]

// A summer that's under way. Up to eight gardeners were dealt their rounds, and since then some
// trees have been pinned, some people have gone away, and some taps have been shut.
pub fn drawn_plan(seed: u32) -> Plan {
  var rng = random.new(seed)
  var summer = Plan()
  team = Badge.all[..1 + max(rng.below(8), rng.below(4))]

  // Some staffs are all alike, and in others one person has forty times another's hours.
  (fewest, most) = [(4, 8), (2, 12), (1, 40)][rng.below(3)]
  for at in 0..team.size {
    summer.apply(:hire(names[at], Hours(fewest + rng.below(most - fewest + 1))))
  }

  summer.apply(:deal)

  var changes = List<Change>()
  for _ in 0..[0, 3, 8, 25][rng.below(4)] {
    tree = tree_ids[rng.below(tree_ids.size)]
    changes.push(:pin(tree, team[rng.below(team.size)]))
  }

  for badge in team {
    if rng.below(4) == 0 { changes.push(:set_away(badge, true)) }
  }

  drought = [0, 2, 3, 7][rng.below(4)]
  for tap in Tap.all {
    if rng.below(10) < drought { changes.push(:set_tap(tap, true)) }
  }

  rng.shuffle(edit changes)
  changed(summer, changes)
}

// A drawn plan in which a tap has been shut, and the swaps that were offered have been made.
pub fn drawn_plan_with_swaps(seed: u32) -> Plan {
  summer = changed(drawn_plan(seed), [:set_tap(Tap.all[Int(seed) % Tap.all.size], true)])
  changed(summer, [swaps.change_for(swaps.suggest(summer))])
}

pub const june_7 = weeks.opening_week

// These bookings count their weeks from 7 June, so 1 is 14 June and 4 is 5 July.
pub fn away(badge: Badge, first: Int, last: Int) -> Booking {
  Booking { subject: :gardener(badge), first: june_7 + first, last: june_7 + last }
}

pub fn shut_off(tap: Tap, first: Int, last: Int, with_swaps: Bool = false) -> Booking {
  Booking { subject: :tap(tap), first: june_7 + first, last: june_7 + last, with_swaps }
}

pub fn every_tap_shut_in(week: Int) -> List<Booking> {
  Tap.all.map(tap => shut_off(tap, week, week))
}

// This is for the example's five gardeners.
pub fn everyone_away_in(week: Int) -> List<Booking> {
  Badge.all[..5].map(badge => away(badge, week, week))
}

// The example, with these bookings.
pub fn booked(bookings: [Booking]) -> Season {
  with_steps(example.season, bookings.map(booking => Step.book(booking)))
}

pub fn moved_on(take start: Season, times: Int) -> Season {
  with_steps(start, List.filled(times, Step.move_on))
}
