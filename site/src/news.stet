// Says what a change did, for a gift, for those that move trees in numbers, and for the diary.
import ./crew { Badge }
import ./diary { Booking, Subject }
import ./ledger { Ledger }
import ./park { TreeId, tree_ids }
import ./plan { Change, Plan }
import ./season { Season, Step, Upshot, is_out }
import ./weeks
import ./wording { count_of_trees, listed, name_of }
import ./wording/about_diary { away_or_shut, back_or_on, name_to_open_sentence }

pub fn of_step(step: Step, before: Season, after: Season, upshot: Upshot) -> Text? {
  if step is :by_hand(change) { return of(change, before.plan(), after.plan()) }

  var told = upshot.turned.map(subject => of_turn(subject, after.plan()))
  told.append(of_outlasted_bookings(before, after))
  if upshot.swaps_made is some(swapped) {
    told.push(
      if swapped == 0 {
        "There were no swaps to make."
      } else {
        "{swapped.with_noun("swap was", "swaps were")} made."
      }
    )
  }

  match step {
    :move_on => {
      if told.is_empty() { told.push("Nothing began or ended.") }
      told.insert(0, "It’s now the week of {weeks.name(after.week())}.")
    }
    :book(wanted) | :rebook(_, wanted) | :settle(wanted) => {
      told.insert(0, try of_booking(wanted, after))
    }
    :cancel(_) => told.insert(0, "The booking is canceled.")
    else => {}
  }

  if told.is_empty() { none } else { told.join(" ") }
}

fn of_booking(wanted: Booking, after: Season) -> Text? {
  whole = try after.diary.booking_in(wanted.subject, wanted.last)
  name = name_to_open_sentence(after.plan(), whole.subject)
  is_joined = (whole.first, whole.last) != (wanted.first, wanted.last)
  joining = if is_joined { ", as one with another booking" } else { "" }
  "{name} is booked {about_diary.booking_terms(whole)}{joining}."
}

fn of_turn(subject: Subject, after: Plan) -> Text {
  state = if is_out(after, subject) { away_or_shut(subject) } else { back_or_on(subject) }
  "{name_to_open_sentence(after, subject)} is {state}."
}

fn of_outlasted_bookings(before: Season, after: Season) -> List<Text> {
  var told = List<Text>()
  for subject in after.subjects() {
    has_ended = before.diary.is_booked(subject, before.week())
      and not after.diary.is_booked(subject, after.week())
    if has_ended and is_out(after.plan(), subject) {
      name = name_to_open_sentence(after.plan(), subject)
      told.push("{name}’s booking has ended, but the switch still says {away_or_shut(subject)}.")
    }
  }

  told
}

fn of(change: Change, before: Plan, after: Plan) -> Text? {
  match change {
    :deal => of_deal(before, after)
    :give(tree, _) => of_gift(tree, before, after)
    :set_away(badge, true) => of_absence(badge, before, after)
    :set_away(badge, false) => {
      owned = before.rota.owned_by(badge).size
      "{name_of(after, badge)} is back, and {count_of_trees(owned)} came home."
    }
    :set_tap(tap, false) if count_moved(before, after) > 0 => {
      "The {tap.label} is back on, and {count_of_trees(count_moved(before, after))} came home."
    }
    else => none
  }
}

// Trees change hands even with every tap shut, so this and a gift go by their holders.
fn count_moved(before: Plan, after: Plan) -> Int {
  tree_ids.count(tree => before.rota.holder(tree) != after.rota.holder(tree))
}

fn of_deal(before: Plan, after: Plan) -> Text {
  moved = count_moved(before, after)
  lent = before.rota.cares.count(care => care.is_lent_for_tap())
  if lent > 0 and after != before {
    given = lent.with_noun(
      "tree lent for a tap to its borrower",
      "trees lent for a tap to their borrowers",
    )
    return "The deal began by giving {given}, for good. Then {count_of_trees(moved)} changed hands."
  }

  if moved == 0 { return "No better deal was found, so nothing has moved." }
  "The rounds are dealt, and {count_of_trees(moved)} changed hands."
}

fn of_gift(tree: TreeId, before: Plan, after: Plan) -> Text? {
  (giver, taker) = (try before.rota.holder(tree), try after.rota.holder(tree))
  if giver == taker { return none }

  (from, to) = (name_of(after, giver), name_of(after, taker))
  rounds = Ledger(after).rounds
  lighter = (try rounds.first_where(it => it.badge == giver)).load.with_commas()
  heavier = (try rounds.first_where(it => it.badge == taker)).load.with_commas()
  var told: List<Text> = [
    "{park.tree_name(tree)} goes from {from} to {to}.",
    "{from} now carries {lighter} can-paces, and {to} {heavier}.",
  ]

  if after.rota.cares[tree].lender() is some(lender) {
    told.push("It’s still on loan from {name_of(after, lender)}.")
  }

  if not after.has_water() { told.push("It’s uncovered until a tap is back on.") }
  told.join(" ")
}

fn of_absence(badge: Badge, before: Plan, after: Plan) -> Text {
  name = name_of(after, badge)
  if crew.is_deserted(after.rota.staff) { return "{name} is away, and nobody is left to water." }
  if not after.has_water() {
    return "{name} is away. Every tree is uncovered until a tap is back on."
  }

  borrowed = before.rota.cares.filter(care => care.borrower == badge)
  sent_home = borrowed.count(care => care.is_lent_for_tap())
  passed_on = borrowed.size - sent_home
  var moves: List<Text> = ["{count_of_trees(after.rota.owned_by(badge).size)} lent out"]
  if passed_on > 0 { moves.push("{passed_on} borrowed passed on") }
  if sent_home > 0 { moves.push("{sent_home} borrowed sent home") }
  "{name} is away, with {listed(moves)}. No other tree has moved."
}
