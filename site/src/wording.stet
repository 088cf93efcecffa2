// Puts the plan into words.
import unicode
import ./crew { Badge }
import ./park { TreeId }
import ./plan { Plan }
import ./walks

pub fn name_of(summer: Plan, badge: Badge) -> Text {
  summer.rota.staff.get(badge)?.name else "nobody"
}

pub fn initial(name: Str) -> Text { unicode.upper(unicode.first_graphemes(name, 1)) }

// The sum behind a tree's labor, as in "4 cans × 159 paces".
pub fn carry(summer: Plan, tree: TreeId) -> Text {
  cans = park.trees[tree].cans
  walk = walks.nearest(tree, summer.shut) else return "{cans} cans, and no working tap"
  "{cans} cans × {walk.paces} paces"
}

// Who has the tree, and on what terms.
pub fn keeping(summer: Plan, tree: TreeId) -> Text {
  care = summer.rota.cares[tree]
  owner = name_of(summer, care.owner else return "uncovered")
  belonging = if care.is_pinned { "pinned to {owner}" } else { "in {owner}’s round" }
  keeper = summer.keeper(tree) else return "{belonging}, but uncovered"
  if keeper == care.owner { belonging } else { "{belonging}, lent to {name_of(summer, keeper)}" }
}
