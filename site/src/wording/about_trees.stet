// The words for a tree: its labor, who has it, and what giving it would mean.
import ../crew
import ../park { TreeId }
import ../plan { Plan }
import ../walks
import ../weeks { Week }
import ../wording { count_of_trees, due_home, for_good, name_of, until_back_on }

// The sum behind a tree's labor, as in "4 cans × 159 paces".
pub fn cans_times_paces(summer: Plan, tree: TreeId) -> Text {
  cans = park.trees[tree].cans
  walk = walks.nearest(tree, summer.shut) else return "{cans} cans, and no working tap"
  "{cans} cans × {walk.paces} paces"
}

// Who has the tree, and on what terms.
pub fn keeping(summer: Plan, tree: TreeId, due: Week? = none) -> Text {
  care = summer.rota.cares[tree]
  owner = name_of(summer, care.owner else return "uncovered")
  belonging = if care.is_pinned { "pinned to {owner}" } else { "in {owner}’s round" }
  keeper = summer.keeper(tree) else return "{belonging}, but uncovered"
  if not care.is_on_loan() { return belonging }
  loan = "{belonging}, lent to {name_of(summer, keeper)}"
  if due is some(week) { return "{loan}, {due_home(week)}" }
  if care.is_lent_for_tap() { "{loan} {until_back_on(care.lent_for)}" } else { loan }
}

// How many trees are on loan, for each absentee and then for the taps. Each is counted once, with
// the others that would come home when it does.
pub fn loans(summer: Plan) -> List<Text> {
  lent = summer.rota.cares.filter(care => care.is_on_loan())
  var sentences = List<Text>()
  for badge, gardener in summer.rota.staff {
    if not gardener.is_away { continue }
    count = lent.count(care => care.owner == badge)
    sentences.push("{gardener.name} is away, with {count_of_trees(count)} on loan.")
  }

  for taps, cares in lent.filter(care => care.is_lent_for_tap()).group_by(care => care.lent_for) {
    sentences.push("{cares.size.with_noun("tree is", "trees are")} lent {until_back_on(taps)}.")
  }

  sentences
}

// What she should know before giving this tree, if there's anything that she mightn't expect.
pub fn gift_terms(summer: Plan, tree: TreeId) -> Text? {
  if crew.is_deserted(summer.rota.staff) { return none }
  care = summer.rota.cares[tree]
  if not care.can_change_hands() { return "Take out the pin before you give it away." }
  if care.lender() is some(lender) {
    return "Giving it passes on the loan, and it still comes home to {name_of(summer, lender)}."
  }

  for_good("A gift", summer)
}
