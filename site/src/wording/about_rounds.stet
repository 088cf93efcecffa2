// The words for a gardener's round, in the list of gardeners and on their leaf.
import ../crew
import ../geometry { rounded }
import ../ledger { Round, Standing, percent, tolerance }
import ../park
import ../plan { Plan }
import ../season { Turnover }
import ../walks
import ../weeks { Week }
import ../wording { due_home, duration, listed }

// How long a round takes, as in "4¼ hours".
pub fn time_taken(round: Round) -> Text { duration(round.quarter_hours()) }

// How a load stands to its share, in a word or two.
pub fn verdict(round: Round) -> Text {
  match round.standing() {
    :fair => "fair"
    :over => "{round.gap()}% over"
    :under => "{-round.gap()}% under"
  }
}

// How far the shut taps have moved a load, up or down.
pub fn growth(round: Round) -> Text {
  if round.growth() == 0 { "less than 1%" } else { "{round.growth().abs()}%" }
}

// What a leaf says of the trees that have come and gone. `due` has a date for each tree, or none.
pub fn turnover(name: Str, change: Turnover, due: [Week?]) -> Text {
  var parts = List<Text>()
  if not change.given_up.is_empty() {
    parts.push("given up {listed(change.given_up.map(park.tree_name))}")
  }

  // Trees with no date come last, so that they aren't taken to share the date of those that follow.
  by_date = change.taken_on.sorted_by(tree => (due[tree] is none, due[tree] else 0))
  groups = by_date.group_by(tree => due[tree]).map((date, trees) => {
    names = listed(trees.map(park.tree_name))
    if date is some(week) { "{names}, {due_home(week)}" } else { names }
  })

  if not groups.is_empty() { parts.push("taken on {groups.join("; and ")}") }
  if parts.is_empty() {
    return "Nothing has changed in {name}’s list since the week before."
  }

  "Since the week before, {name} has {parts.join(", and ")}."
}

// The sentence on a gardener's leaf, which gives the verdict on their load, and then the reason.
pub fn comparison(summer: Plan, round: Round) -> Text {
  name = round.gardener.name
  if round.gardener.is_away {
    return "{name} is away and carries nothing, but has the same round to come home to."
  }

  if not summer.has_water() {
    return "{name} has nothing to carry until a tap is turned back on."
  }

  total = walks.labors(summer.shut).sum()
  (hours, carrying) = side_by_side(
    100.0 * F64(round.gardener.hours) / F64(crew.total_hours(summer.rota.staff)),
    100.0 * F64(round.load) / F64(total),
  )

  parts = "{carrying}% of the carrying for {hours}% of the hours"
  "{name}’s load is {verdict_on_leaf(round.standing())}: {parts}{heft(round, total)}."
}

// Two percentages, with as few decimals as will keep them in proportion. Whole numbers would make
// 2.4 and 1.9 look equal.
fn side_by_side(hours: F64, carrying: F64) -> (Text, Text) {
  ratio = carrying / hours
  for places, scale in [1.0, 10.0] {
    (first, second) = ((hours * scale).round() / scale, (carrying * scale).round() / scale)
    if first > 0.0 and (second / first - ratio).abs() <= ratio * F64(tolerance) / 100.0 {
      return (first.to_fixed(places), second.to_fixed(places))
    }
  }

  (hours.to_fixed(2), carrying.to_fixed(2))
}

table verdict_on_leaf(standing: Standing) -> Str {
  :fair  => "fair"
  :over  => "too heavy"
  :under => "too light"
}

// This is why a fair round may have far fewer trees than another, or far more.
fn heft(round: Round, total: Int) -> Text {
  if round.trees.is_empty() { return "" }
  apiece = rounded(F64(round.load) / F64(round.trees.size))
  usual = rounded(F64(total) / F64(park.tree_count))
  ", and tree for tree it’s {work_at(percent(apiece, usual))} work"
}

table work_at(percent_of_usual: Int) -> Str {
  0..=89   => "light"
  90..=110 => "middling"
  else     => "heavy"
}
