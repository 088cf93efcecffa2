// What a gardener may be called.
import unicode
import ./crew { Badge, Crew }

pub const longest = 24

// Why this name won't do, if it won't. `renaming` is whoever would bear it, unless they're new.
pub fn objection(staff: Crew, name: Str, renaming: Badge? = none) -> Text? {
  spelling = unicode.name_key(name)
  if spelling.is_blank() { return "A gardener needs a name." }
  if unicode.grapheme_count(name) > longest { return "A name can have up to {longest} letters." }
  for badge, other in staff {
    if badge != renaming and unicode.name_key(other.name) == spelling {
      return "There’s already someone called {other.name}."
    }
  }

  none
}

test "a name has to be short, and tell its bearer from the others" {
  var staff = Crew()
  staff[:moss] = crew.Gardener { name: "Émile", hours: 5 }
  expect objection(staff, "Ada") is none and objection(staff, "ÉMILE", renaming: :moss) is none
  expect objection(staff, "émile") == "There’s already someone called Émile."
  expect objection(staff, "\u{200b}") == "A gardener needs a name."
  expect objection(staff, "é".repeat(24)) is none and objection(staff, "e".repeat(25)) is not none
}
