// Says what a change did, for those changes that move trees in numbers.
import ./crew { Badge }
import ./park { tree_ids }
import ./plan { Change, Plan }
import ./wording { count_of_trees, listed, name_of }

pub fn of(change: Change, before: Plan, after: Plan) -> Text? {
  match change {
    :deal => of_deal(before, after)
    :set_away(badge, true) => of_absence(badge, before, after)
    :set_away(badge, false) => {
      owned = before.rota.owned_by(badge).size
      "{name_of(after, badge)} is back, and {count_of_trees(owned)} came home."
    }
    :set_tap(tap, false) if count_moved(before, after) > 0 => {
      "The {tap.label} is back on, and {count_of_trees(count_moved(before, after))} came home."
    }
    else => none
  }
}

fn count_moved(before: Plan, after: Plan) -> Int {
  tree_ids.count(tree => before.rota.keeper(tree) != after.rota.keeper(tree))
}

fn of_deal(before: Plan, after: Plan) -> Text {
  moved = count_moved(before, after)
  lent = before.rota.cares.count(care => care.is_lent_for_tap())
  if lent > 0 and after != before {
    given = lent.with_noun(
      "tree lent for a tap to its borrower",
      "trees lent for a tap to their borrowers",
    )
    return "The deal began by giving {given}, for good. Then {count_of_trees(moved)} changed hands."
  }

  if moved == 0 { return "No better deal was found, so nothing has moved." }
  "The rounds are dealt, and {count_of_trees(moved)} changed hands."
}

fn of_absence(badge: Badge, before: Plan, after: Plan) -> Text {
  name = name_of(after, badge)
  if crew.is_deserted(after.rota.staff) { return "{name} is away, and nobody is left to water." }

  borrowed = before.rota.cares.filter(care => care.borrower == badge)
  sent_home = borrowed.count(care => care.is_lent_for_tap())
  passed_on = borrowed.size - sent_home
  var moves: List<Text> = ["{count_of_trees(after.rota.owned_by(badge).size)} lent out"]
  if passed_on > 0 { moves.push("{passed_on} borrowed passed on") }
  if sent_home > 0 { moves.push("{sent_home} borrowed sent home") }
  "{name} is away, with {listed(moves)}. No other tree has moved."
}
