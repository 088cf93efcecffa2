// Puts the plan into words.
import unicode
import ./crew { Badge }
import ./diary { Booking, Diary, Refusal, Subject }
import ./forecast { Trouble }
import ./geometry { rounded }
import ./ledger { Round, percent, tolerance }
import ./park { Tap, TreeId }
import ./plan { Plan }
import ./season { Turnover }
import ./swaps { Gain, Swap }
import ./walks
import ./weeks { Week }

pub fn name_of(summer: Plan, badge: Badge) -> Text {
  summer.rota.staff.get(badge)?.name else "nobody"
}

pub fn label(summer: Plan, subject: Subject) -> Text {
  match subject {
    :gardener(badge) => name_of(summer, badge)
    :tap(tap) => tap.label
  }
}

// What to call a gardener or a tap at the start of a sentence.
pub fn called(summer: Plan, subject: Subject) -> Text {
  if subject is :tap(tap) { "The {tap.label}" } else { label(summer, subject) }
}

pub table state(subject: Subject, is_out: Bool) -> Str {
  :gardener(_) | true  => "away"
  :gardener(_) | false => "back"
  :tap(_)      | true  => "shut"
  :tap(_)      | false => "back on"
}

// As in "shut with swaps, 14 to 21 June".
pub fn booking_terms(booking: Booking) -> Text {
  swapping = if booking.with_swaps { " with swaps" } else { "" }
  "{state(booking.subject, true)}{swapping}, {weeks.span(booking.first, booking.last)}"
}

pub fn refusal(diary: Diary, reason: Refusal) -> Text {
  match reason {
    :backward => "The last week can’t come before the first."
    :too_early => "Nothing can be booked before this week, {weeks.full_name(diary.week)}."
    :too_late => "The diary reaches only twenty weeks, to {weeks.full_name(diary.last_week())}."
  }
}

pub fn initial(name: Str) -> Text { unicode.upper(unicode.first_graphemes(name, 1)) }

// The sum behind a tree's labor, as in "4 cans × 159 paces".
pub fn carry(summer: Plan, tree: TreeId) -> Text {
  cans = park.trees[tree].cans
  walk = walks.nearest(tree, summer.shut) else return "{cans} cans, and no working tap"
  "{cans} cans × {walk.paces} paces"
}

// Who has the tree, and on what terms.
pub fn keeping(summer: Plan, tree: TreeId, due: Week? = none) -> Text {
  care = summer.rota.cares[tree]
  owner = name_of(summer, care.owner else return "uncovered")
  belonging = if care.is_pinned { "pinned to {owner}" } else { "in {owner}’s round" }
  keeper = summer.keeper(tree) else return "{belonging}, but uncovered"
  if not care.is_on_loan() { return belonging }
  loan = "{belonging}, lent to {name_of(summer, keeper)}"
  if due is some(week) { return "{loan}, {due_home(week)}" }
  if care.is_lent_for_tap() { "{loan} {until_back_on(care.lent_for)}" } else { loan }
}

pub fn due_home(week: Week) -> Text { "due home on {weeks.name(week)}" }

pub fn count_of_trees(count: Int) -> Text {
  if count == 0 { "no trees" } else { count.with_noun("tree", "trees") }
}

// How long a round takes, as in "4¼ hours".
pub fn time_taken(round: Round) -> Text { duration(round.quarter_hours()) }

fn duration(quarters: Int) -> Text {
  if quarters < 4 { return "{15 * quarters} minutes" }
  if quarters == 4 { "1 hour" } else { "{in_hours(quarters)} hours" }
}

pub fn in_hours(quarters: Int) -> Text { "{quarters / 4}{["", "¼", "½", "¾"][quarters % 4]}" }

// What a row of the diary says of a bad week.
pub fn trouble(what: Trouble) -> Text {
  match what {
    :uncovered(trees) => "{count_of_trees(trees)} uncovered"
    :short_handed(quarters) => "Short-handed by {duration(quarters)}"
  }
}

// The same, to follow the week's name in a sentence.
pub fn has_trouble(what: Trouble) -> Text {
  match what {
    :uncovered(trees) => "has {count_of_trees(trees)} uncovered"
    :short_handed(quarters) => "is short-handed by {duration(quarters)}"
  }
}

// How a load stands to its share, in a word or two.
pub fn verdict(round: Round) -> Text {
  gap = round.gap()
  if gap.abs() <= tolerance { "fair" } else if gap > 0 { "{gap}% over" } else { "{-gap}% under" }
}

// How far the shut taps have moved a load, up or down.
pub fn growth(round: Round) -> Text {
  if round.growth() == 0 { "less than 1%" } else { "{round.growth().abs()}%" }
}

// As in "Ada, Ben and Cy".
pub fn listed(names: [Text], joiner: Str = "and") -> Text {
  last = names.last() else return ""
  if names.size == 1 { last } else { "{names[..names.size - 1].join(", ")} {joiner} {last}" }
}

fn until_back_on(taps: [Tap]) -> Text {
  "until the {listed(taps.map(tap => Text(tap.label)), joiner: "or")} is back on"
}

// How many trees are on loan, for each absentee and then for the taps. Each is counted once, with
// the others that would come home when it does.
pub fn loans(summer: Plan) -> List<Text> {
  lent = summer.rota.cares.filter(care => care.is_on_loan())
  var sentences = List<Text>()
  for badge, gardener in summer.rota.staff {
    if not gardener.is_away { continue }
    count = lent.count(care => care.owner == badge)
    sentences.push("{gardener.name} is away, with {count_of_trees(count)} on loan.")
  }

  for taps, cares in lent.filter(care => care.is_lent_for_tap()).group_by(care => care.lent_for) {
    sentences.push("{cares.size.with_noun("tree is", "trees are")} lent {until_back_on(taps)}.")
  }

  sentences
}

// What the suggested swaps would do. It follows a sentence that gives the widest gap.
pub fn promise(summer: Plan, count: Int, gain: Gain) -> Text {
  these = count.with_noun("swap", "swaps")
  name = name_of(summer, gain.whose else return "{these} would make that {gain.to}%.")
  "{these} wouldn’t change that, but would narrow {name}’s gap from {gain.from}% to {gain.to}%."
}

pub fn proposal(summer: Plan, swap: Swap) -> Text {
  (giver, taker) = (name_of(summer, swap.giver), name_of(summer, swap.taker))
  (name, owner) = (park.tree_name(swap.tree), summer.rota.cares[swap.tree].owner)
  gift = if owner == swap.taker {
    "{giver} gives {name} back to {taker}"
  } else if owner == swap.giver and not summer.shut.is_empty() {
    "{giver} lends {name} to {taker}"
  } else {
    "{giver} gives {tree_or_loan(summer, swap.tree)} to {taker}"
  }

  other = swap.in_return else return gift
  if summer.rota.cares[other].owner == swap.giver {
    "{gift}, and gets {park.tree_name(other)} back"
  } else {
    "{gift} for {tree_or_loan(summer, other)}"
  }
}

fn tree_or_loan(summer: Plan, tree: TreeId) -> Text {
  name = park.tree_name(tree)
  is_for_good = not summer.rota.cares[tree].is_on_loan() and summer.shut.is_empty()
  if is_for_good { name } else { "the loan of {name}" }
}

// How long these swaps would last, if any of them would lend a tree for a tap.
pub fn terms(summer: Plan, offered: [Swap]) -> Text? {
  var swapped = copy summer
  swapped.apply(swaps.change_for(offered))
  cares = swapped.rota.cares
  lent = offered.flat_map(swap => swap.trees()).filter(tree => cares[tree].is_on_loan())
  for_absence = lent.filter(tree => not cares[tree].is_lent_for_tap())
  if for_absence == lent { return none }

  rule = "A swap lasts {until_back_on(summer.shut)}."
  if for_absence.is_empty() { return rule }
  "{rule} For {listed(for_absence.map(park.tree_name))}, it lasts until the owner is back."
}

// Rounds that are dealt for a shut tap may be far from fair once it's back on.
pub fn deal_warning(summer: Plan) -> Text? { for_good("A deal", summer) }

fn for_good(what: Str, summer: Plan) -> Text? {
  if summer.shut.is_empty() { return none }
  taps_are = if summer.shut.size == 1 { "tap is" } else { "taps are" }
  "{what} is for good, and won’t be undone when the {taps_are} back on."
}

// What she should know before giving this tree, if there's anything that she mightn't expect.
pub fn gift_terms(summer: Plan, tree: TreeId) -> Text? {
  if crew.is_deserted(summer.rota.staff) { return none }
  care = summer.rota.cares[tree]
  if not care.can_change_hands() { return "Take out the pin before you give it away." }
  if care.lender() is some(lender) {
    return "Giving it passes on the loan, and it still comes home to {name_of(summer, lender)}."
  }

  for_good("A gift", summer)
}

// What a leaf says of the trees that have come and gone. `due` has a date for each tree, or none.
pub fn turnover(name: Str, change: Turnover, due: [Week?]) -> Text {
  var parts = List<Text>()
  if not change.given_up.is_empty() {
    parts.push("given up {listed(change.given_up.map(park.tree_name))}")
  }

  // Trees with no date come last, so that they aren't taken to share the date of those that follow.
  by_date = change.taken_on.sorted_by(tree => (due[tree] is none, due[tree] else 0))
  groups = by_date.group_by(tree => due[tree]).map((date, trees) => {
    names = listed(trees.map(park.tree_name))
    if date is some(week) { "{names}, {due_home(week)}" } else { names }
  })

  if not groups.is_empty() { parts.push("taken on {groups.join("; and ")}") }
  if parts.is_empty() {
    return "Nothing has changed in {name}’s list since the week before."
  }

  "Since the week before, {name} has {parts.join(", and ")}."
}

// The sentence on a gardener's leaf, which gives the verdict on their load, and then the reason.
pub fn comparison(summer: Plan, round: Round) -> Text {
  name = round.gardener.name
  if round.gardener.is_away {
    return "{name} is away and carries nothing, but has the same round to come home to."
  }

  if not summer.has_water() {
    return "{name} has nothing to carry until a tap is turned back on."
  }

  total = walks.labors(summer.shut).sum()
  (hours, carrying) = side_by_side(
    100.0 * F64(round.gardener.hours) / F64(crew.total_hours(summer.rota.staff)),
    100.0 * F64(round.load) / F64(total),
  )

  parts = "{carrying}% of the carrying for {hours}% of the hours"
  "{name}’s load is {standing(round)}: {parts}{heft(round, total)}."
}

// Two percentages, with as few decimals as will keep them in proportion. Whole numbers would make
// 2.4 and 1.9 look equal.
fn side_by_side(hours: F64, carrying: F64) -> (Text, Text) {
  ratio = carrying / hours
  for places, scale in [1.0, 10.0] {
    (first, second) = ((hours * scale).round() / scale, (carrying * scale).round() / scale)
    if first > 0.0 and (second / first - ratio).abs() <= ratio * F64(tolerance) / 100.0 {
      return (first.to_fixed(places), second.to_fixed(places))
    }
  }

  (hours.to_fixed(2), carrying.to_fixed(2))
}

fn standing(round: Round) -> Text {
  gap = round.gap()
  if gap.abs() <= tolerance { "fair" } else if gap > 0 { "too heavy" } else { "too light" }
}

// This is why a fair round may have far fewer trees than another, or far more.
fn heft(round: Round, total: Int) -> Text {
  if round.trees.is_empty() { return "" }
  apiece = rounded(F64(round.load) / F64(round.trees.size))
  usual = rounded(F64(total) / F64(park.tree_count))
  ", and tree for tree it’s {work_at(percent(apiece, usual))} work"
}

table work_at(percent_of_usual: Int) -> Str {
  0..=89   => "light"
  90..=110 => "middling"
  else     => "heavy"
}
