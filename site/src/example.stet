// What a first visit shows. The rounds are those that a deal gives, written out to save the search.
import ./crew { Badge }
import ./park { Grove, TreeId, tree_ids, tree_name }
import ./plan as plans { Change, Handover, Plan }
import ./season as seasons { Season }

// Newcomers are given the colors in this order.
const mabel = Badge.madder
const idris = Badge.indigo
const wren = Badge.ochre
const tobias = Badge.moss
const noor = Badge.plum

const hires: List<Change> = [
  :hire("Mabel", 6), :hire("Idris", 7), :hire("Wren", 6), :hire("Tobias", 6), :hire("Noor", 3),
]

// Each has whole groves, but for three trees.
table gardener_of(grove: Grove) -> Badge {
  :orchard or :paddock          => mabel
  :willow_bank or :long_meadow  => idris
  :south_copse or :lodge_green  => wren
  :lime_walk or :millers_corner => tobias
  :beacon_hill                  => noor
}

const exceptions: List<Change> = [
  :give(named("Willow 25"), noor),
  :give(named("Rowan 35"), wren),
  :give(named("Cedar 44"), mabel),
]

const pins: List<Change> = [
  :pin(named("Quince 4"), mabel),
  :pin(named("Cedar 22"), noor),
  :pin(named("Willow 26"), idris),
]

fn named(name: Str) -> TreeId {
  tree_ids.first_where(tree => tree_name(tree) == name) else panic("no such tree")
}

pub const plan = {
  groves = tree_ids.map(tree => Handover { tree, taker: gardener_of(park.trees[tree].grove) })
  var summer = Plan()
  for change in hires + [Change.swap(groves)] + exceptions + pins { summer.apply(change) }
  summer
}

pub const season = Season(plan)
