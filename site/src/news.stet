// Says what a change did, for those changes that move trees in numbers.
import ./crew { Badge }
import ./park { tree_ids }
import ./plan { Change, Plan }
import ./wording { count_of_trees, name_of }

pub fn of(change: Change, before: Plan, after: Plan) -> Text? {
  match change {
    :deal => of_deal(tree_ids.count(tree => before.rota.keeper(tree) != after.rota.keeper(tree)))
    :set_away(badge, true) => of_absence(badge, before, after)
    :set_away(badge, false) => {
      owned = before.rota.owned_by(badge).size
      "{name_of(after, badge)} is back, and {count_of_trees(owned)} came home."
    }
    else => none
  }
}

fn of_deal(moved: Int) -> Text {
  if moved == 0 { return "No better deal was found, so nothing has moved." }
  "The rounds are dealt, and {count_of_trees(moved)} changed hands."
}

fn of_absence(badge: Badge, before: Plan, after: Plan) -> Text {
  name = name_of(after, badge)
  if crew.is_deserted(after.rota.staff) { return "{name} is away, and nobody is left to water." }

  lent = count_of_trees(after.rota.owned_by(badge).size)
  borrowed = before.rota.cares.count(care => care.borrower == badge)
  passed_on = if borrowed == 0 { "" } else { " and {borrowed} borrowed passed on" }
  "{name} is away, with {lent} lent out{passed_on}. No other tree has moved."
}
