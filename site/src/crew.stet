// The gardeners.
import json { Json }
import unicode

// Each gardener's round is tinted in one color on the map, and that color is their identity.
pub table Badge | color: Literal {
  madder        | "#b5432f"
  indigo        | "#34599c"
  ochre         | "#b07a0c"
  moss          | "#4d7c2f"
  plum          | "#85438a"
  teal          | "#17868a"
  rose          | "#d2628c"
  umber         | "#6b5138"
}

pub Badge is Json

pub const most_hours = 40

pub type Hours = Int where 1 <= it <= most_hours, "Give a whole number of hours from 1 to 40."

pub const hours_rule = "Hours are a whole number from 1 to {most_hours}."

// A field that's tied to Hours refuses bad ones without giving the rule, so the page reads the text
// itself. The digits may be of any script.
pub fn read_hours(typed: Str) -> Hours? {
  var plain = ""
  for char in unicode.trim(typed).chars {
    if unicode.digit_value(char) is some(digit) {
      plain.add("{digit}")
    } else {
      plain.push_char(char)
    }
  }

  Hours.of(try plain.to_int())
}

// `hours` is the time that they can give to watering in a week.
pub data Gardener { name: Text, hours: Hours, is_away: Bool = false }
pub Gardener is Json

pub type Crew = Map<Badge, Gardener>

pub fn is_here(crew: Crew, badge: Badge) -> Bool {
  crew.get(badge) is some(gardener) and not gardener.is_away
}

pub fn is_away(crew: Crew, badge: Badge) -> Bool {
  crew.get(badge) is some(gardener) and gardener.is_away
}

pub fn is_deserted(crew: Crew) -> Bool { Badge.all.all(badge => not is_here(crew, badge)) }

// The gardener who was asked for, if they're here, and otherwise anyone who is.
pub fn someone_here(crew: Crew, wish: Badge?) -> Badge? {
  claim if result is some(badge) { is_here(crew, badge) } else { is_deserted(crew) }
  claim if wish is some(badge) and is_here(crew, badge) { result == wish }

  if wish is some(badge) and is_here(crew, badge) { return wish }
  Badge.all.first_where(badge => is_here(crew, badge))
}

pub fn hours_given(crew: Crew, badge: Badge) -> Int {
  if crew.get(badge) is some(gardener) and not gardener.is_away { gardener.hours } else { 0 }
}

pub fn total_hours(crew: Crew) -> Int { Badge.all.sum(badge => hours_given(crew, badge)) }

// A gardener's part of `total`, in proportion to the hours of those who are here.
pub fn fair_share(crew: Crew, badge: Badge, total: Int) -> F64 {
  if not is_here(crew, badge) { return 0.0 }
  F64(total * hours_given(crew, badge)) / F64(total_hours(crew))
}

// A color for a newcomer, unless the staff is full.
pub fn spare_badge(crew: Crew) -> Badge? {
  claim if result is some(spare) { not crew.has(spare) }
  claim if result is none {
    every badge: Badge { crew.has(badge) }
  }

  Badge.all.first_where(badge => not crew.has(badge))
}
