// The words for an offer of swaps, and for the deal that she could have instead.
import ../park { TreeId }
import ../plan { Plan }
import ../swaps { Gain, Swap }
import ../wording { for_good, listed, name_of, until_back_on }

// What the suggested swaps would do. It follows a sentence that gives the widest gap.
pub fn promised_gain(summer: Plan, count: Int, gain: Gain) -> Text {
  these = count.with_noun("swap", "swaps")
  name = name_of(summer, gain.whose else return "{these} would make that {gain.to}%.")
  "{these} wouldn’t change that, but would narrow {name}’s gap from {gain.from}% to {gain.to}%."
}

pub fn proposal(summer: Plan, swap: Swap) -> Text {
  (giver, taker) = (name_of(summer, swap.giver), name_of(summer, swap.taker))
  (name, owner) = (park.tree_name(swap.tree), summer.rota.cares[swap.tree].owner)
  gift = if owner == swap.taker {
    "{giver} gives {name} back to {taker}"
  } else if owner == swap.giver and not summer.shut.is_empty() {
    "{giver} lends {name} to {taker}"
  } else {
    "{giver} gives {tree_or_loan(summer, swap.tree)} to {taker}"
  }

  other = swap.in_return else return gift
  if summer.rota.cares[other].owner == swap.giver {
    "{gift}, and gets {park.tree_name(other)} back"
  } else {
    "{gift} for {tree_or_loan(summer, other)}"
  }
}

fn tree_or_loan(summer: Plan, tree: TreeId) -> Text {
  name = park.tree_name(tree)
  is_for_good = not summer.rota.cares[tree].is_on_loan() and summer.shut.is_empty()
  if is_for_good { name } else { "the loan of {name}" }
}

// How long these swaps would last, if any of them would lend a tree for a tap.
pub fn how_long_they_last(summer: Plan, offered: [Swap]) -> Text? {
  cares = swaps.plan_after(summer, offered).rota.cares
  lent = offered.flat_map(swap => swap.trees()).filter(tree => cares[tree].is_on_loan())
  for_absence = lent.filter(tree => not cares[tree].is_lent_for_tap())
  if for_absence == lent { return none }

  rule = "A swap lasts {until_back_on(summer.shut)}."
  if for_absence.is_empty() { return rule }
  "{rule} For {listed(for_absence.map(park.tree_name))}, it lasts until the owner is back."
}

// Rounds that are dealt for a shut tap may be far from fair once it's back on.
pub fn deal_warning(summer: Plan) -> Text? { for_good("A deal", summer) }
