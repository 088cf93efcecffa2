// Words that several kinds of sentence share. The sentences themselves are in wording/, by subject.
import unicode
import ./crew { Badge }
import ./park { Tap }
import ./plan { Plan }
import ./weeks { Week }

pub fn name_of(summer: Plan, badge: Badge) -> Text {
  summer.rota.staff.get(badge)?.name else "nobody"
}

pub fn initial(name: Str) -> Text { unicode.upper(unicode.first_graphemes(name, 1)) }

// As in "Ada, Ben and Cy".
pub fn listed(names: [Text], joiner: Str = "and") -> Text {
  last = names.last() else return ""
  if names.size == 1 { last } else { "{names[..names.size - 1].join(", ")} {joiner} {last}" }
}

pub fn count_of_trees(count: Int) -> Text {
  if count == 0 { "no trees" } else { count.with_noun("tree", "trees") }
}

pub fn duration(quarters: Int) -> Text {
  if quarters < 4 { return "{15 * quarters} minutes" }
  if quarters == 4 { "1 hour" } else { "{in_hours(quarters)} hours" }
}

pub fn in_hours(quarters: Int) -> Text { "{quarters / 4}{["", "¼", "½", "¾"][quarters % 4]}" }

pub fn due_home(week: Week) -> Text { "due home on {weeks.name(week)}" }

pub fn until_back_on(taps: [Tap]) -> Text {
  "until the {listed(taps.map(tap => Text(tap.label)), joiner: "or")} is back on"
}

pub fn for_good(what: Str, summer: Plan) -> Text? {
  if summer.shut.is_empty() { return none }
  taps_are = if summer.shut.size == 1 { "tap is" } else { "taps are" }
  "{what} is for good, and won’t be undone when the {taps_are} back on."
}
