// Larkmere Park, which is made up: its water, its taps and its fifty young trees.
import ./geometry { Line, Point, points }

pub table Tap | label: Str       | x: Int | y: Int {
  orchard     | "Orchard Pump"   | 238    | 330
  glasshouse  | "Glasshouse Tap" | 462    | 158
  fountain    | "Fountain Tap"   | 785    | 262
  bandstand   | "Bandstand Tap"  | 712    | 505
  lodge       | "Lodge Tap"      | 262    | 535
}

pub fn Tap.place(self) -> Point { Point(@x, @y) }

pub const wall = points([
  (336, 50), (520, 42), (760, 44), (935, 62), (962, 250), (952, 470), (850, 575), (720, 652),
  (480, 658), (260, 642), (78, 596), (40, 420), (48, 204), (298, 168), (336, 50),
])

// The shore of the lake, clockwise from where the brook comes in.
pub const mere = points([
  (552, 250), (606, 260), (650, 296), (652, 346), (612, 384), (560, 398), (520, 420), (462, 404),
  (418, 368), (416, 318), (456, 288), (508, 278),
])

pub const mere_middle = Point(535, 335)

pub const upper_brook = points([(566, 14), (552, 88), (568, 172), (552, 250)])
pub const lower_brook = points([(520, 420), (494, 500), (508, 580), (478, 686)])

pub const bridges: List<Line> = [
  Line { from: Point(546, 172), to: Point(590, 172) },
  Line { from: Point(472, 500), to: Point(516, 500) },
]

// The coordinates are where the map letters each grove's name.
pub table Grove  | label: Str        | x: Int | y: Int {
  orchard        | "The Orchard"     | 136    | 402
  lime_walk      | "Lime Walk"       | 352    | 328
  millers_corner | "Miller’s Corner" | 726    | 162
  beacon_hill    | "Beacon Hill"     | 880    | 228
  willow_bank    | "Willow Bank"     | 728    | 432
  long_meadow    | "Long Meadow"     | 862    | 494
  south_copse    | "South Copse"     | 668    | 638
  lodge_green    | "Lodge Green"     | 398    | 630
  paddock        | "The Paddock"     | 150    | 576
}

// The outline that a tree is drawn with.
pub type Habit = round | spreading | upright | weeping | conical

pub table Species | label: Str | habit: Habit {
  alder           | "Alder"    | :upright
  apple           | "Apple"    | :round
  beech           | "Beech"    | :spreading
  birch           | "Birch"    | :upright
  cedar           | "Cedar"    | :conical
  cherry          | "Cherry"   | :round
  chestnut        | "Chestnut" | :spreading
  hazel           | "Hazel"    | :round
  larch           | "Larch"    | :conical
  lime            | "Lime"     | :upright
  medlar          | "Medlar"   | :round
  mulberry        | "Mulberry" | :spreading
  oak             | "Oak"      | :spreading
  pear            | "Pear"     | :upright
  pine            | "Pine"     | :conical
  quince          | "Quince"   | :round
  rowan           | "Rowan"    | :round
  walnut          | "Walnut"   | :spreading
  willow          | "Willow"   | :weeping
}

// `cans` is how many cans of water the tree needs in a week.
pub data Tree { grove: Grove, species: Species, cans: Int, place: Point }

fn Tree.new(grove: Grove, species: Species, cans: Int, x: Int, y: Int) -> Tree {
  Tree { grove, species, cans, place: Point(x, y) }
}

pub const tree_count = 50

// A tree's position in `trees`. People know it by the next number up.
pub type TreeId = Int where 0 <= it < tree_count

pub const tree_ids: List<TreeId> = List.filled_by(tree_count, tree => TreeId(tree))

pub fn tree_name(tree: TreeId) -> Text { "{trees[tree].species.label} {tree + 1}" }

pub const trees: List<Tree> = [
  Tree(:orchard, :apple, 4, 96, 258),
  Tree(:orchard, :pear, 3, 146, 248),
  Tree(:orchard, :apple, 4, 196, 240),
  Tree(:orchard, :quince, 5, 104, 316),
  Tree(:orchard, :medlar, 3, 156, 306),
  Tree(:orchard, :cherry, 4, 110, 374),
  Tree(:orchard, :apple, 5, 164, 366),
  Tree(:lime_walk, :lime, 4, 268, 256),
  Tree(:lime_walk, :lime, 4, 310, 212),
  Tree(:lime_walk, :lime, 5, 356, 176),
  Tree(:lime_walk, :lime, 4, 322, 300),
  Tree(:lime_walk, :lime, 5, 364, 264),
  Tree(:lime_walk, :lime, 4, 410, 232),
  Tree(:millers_corner, :alder, 6, 516, 100),
  Tree(:millers_corner, :alder, 6, 602, 118),
  Tree(:millers_corner, :birch, 3, 644, 92),
  Tree(:millers_corner, :birch, 3, 640, 150),
  Tree(:millers_corner, :rowan, 2, 690, 116),
  Tree(:beacon_hill, :pine, 2, 792, 118),
  Tree(:beacon_hill, :larch, 3, 834, 100),
  Tree(:beacon_hill, :pine, 2, 918, 136),
  Tree(:beacon_hill, :cedar, 4, 826, 168),
  Tree(:beacon_hill, :larch, 3, 872, 186),
  Tree(:beacon_hill, :pine, 2, 920, 196),
  Tree(:willow_bank, :willow, 7, 672, 262),
  Tree(:willow_bank, :willow, 8, 698, 322),
  Tree(:willow_bank, :alder, 6, 694, 382),
  Tree(:willow_bank, :willow, 8, 646, 420),
  Tree(:willow_bank, :willow, 7, 590, 446),
  Tree(:long_meadow, :oak, 5, 852, 346),
  Tree(:long_meadow, :oak, 5, 908, 328),
  Tree(:long_meadow, :chestnut, 4, 916, 390),
  Tree(:long_meadow, :beech, 4, 860, 404),
  Tree(:long_meadow, :oak, 6, 902, 452),
  Tree(:long_meadow, :rowan, 2, 834, 462),
  Tree(:south_copse, :hazel, 3, 566, 566),
  Tree(:south_copse, :birch, 3, 616, 556),
  Tree(:south_copse, :hazel, 3, 556, 624),
  Tree(:south_copse, :cherry, 4, 608, 614),
  Tree(:south_copse, :hazel, 3, 664, 600),
  Tree(:lodge_green, :mulberry, 5, 346, 444),
  Tree(:lodge_green, :willow, 7, 408, 452),
  Tree(:lodge_green, :walnut, 5, 420, 560),
  Tree(:lodge_green, :cedar, 4, 362, 590),
  Tree(:lodge_green, :beech, 4, 456, 606),
  Tree(:paddock, :chestnut, 4, 96, 476),
  Tree(:paddock, :oak, 5, 152, 466),
  Tree(:paddock, :rowan, 2, 206, 470),
  Tree(:paddock, :walnut, 5, 112, 540),
  Tree(:paddock, :cherry, 3, 168, 530),
]

expect trees.size == tree_count
expect tree_name(0) == "Apple 1"
