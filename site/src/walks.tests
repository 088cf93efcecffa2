test "across open grass, labor is the cans times the straight line" {
  // Apple 1 needs 4 cans, and is 142 paces west and 72 north of the pump.
  expect nearest(0, [])
    == Walk { tap: :orchard, stops: [Point(238, 330), Point(96, 258)], paces: 159 }
  expect labors([])[0] == 636
}

test "the brook is crossed by a bridge" {
  // Alder 15 is 146 paces from the tap as the crow flies, but 85 + 44 + 55 on foot.
  walk = nearest(14, []) else panic("no walk")
  expect walk.stops == geometry.points([(462, 158), (546, 172), (590, 172), (602, 118)])
  expect walk.paces == 85 + 44 + 55
}

test "with its tap shut, a tree is watered from the next nearest" {
  // Apple 1 is 166 paces west and 277 north of the Lodge Tap.
  expect nearest(0, [:orchard])?.tap == Tap.lodge
  expect labors([:orchard])[0] == 4 * 323
}

test "the tap that's used is working, and no working tap is nearer" (
  tree: TreeId,
  shut: List<Tap>,
) {
  working = Tap.all.filter(tap => not shut.has(tap))
  expect (nearest(tree, shut) is none) == working.is_empty()
  walk = nearest(tree, shut) else return
  expect working.has(walk.tap)
  expect working.all(tap => all_walks[Int(tap)][tree].paces >= walk.paces)
}

expect nearest(0, Tap.all) is none and labors(Tap.all).sum() == 0

test "while there's water, shutting a tap never lightens a tree" (shut: List<Tap>, tap: Tap) {
  (before, after) = (labors(shut), labors(shut + [tap]))
  if Tap.all.all(other => other == tap or shut.has(other)) { return }
  expect park.tree_ids.all(tree => 0 < before[tree] <= after[tree])
}

// The tests below judge the walks with geometry of their own, so that a slip in `Line.meets` or in
// the list of barriers can't excuse itself.
data Spot { x: F64, y: F64 }

fn Spot.paces_from(self, line: Line) -> F64 {
  (east, south) = (F64(line.to.x - line.from.x), F64(line.to.y - line.from.y))
  (x, y) = (@x - F64(line.from.x), @y - F64(line.from.y))
  along = ((x * east + y * south) / (east * east + south * south)).clamp(0.0, 1.0)
  (x - along * east).hypot(y - along * south)
}

fn Spot.is_within(self, outline: [Point]) -> Bool {
  var is_inside = false
  for at, from in outline {
    to = outline[(at + 1) % outline.size]
    if (F64(from.y) > @y) == (F64(to.y) > @y) { continue }
    crossing = F64(from.x) + F64(to.x - from.x) * (@y - F64(from.y)) / F64(to.y - from.y)
    if crossing > @x { is_inside = not is_inside }
  }

  is_inside
}

const brook = lines_through(park.upper_brook) + lines_through(park.lower_brook)

// The map draws it this wide.
const paces_across_brook = 12.0

fn Spot.is_on_grass(self) -> Bool {
  is_in_brook = brook.any(stretch => @paces_from(stretch) < paces_across_brook / 2.0)
  @is_within(park.wall) and not @is_within(park.mere) and not is_in_brook
}

fn length_of(leg: Line) -> F64 { F64(leg.to.x - leg.from.x).hypot(F64(leg.to.y - leg.from.y)) }

// They're less than a pace apart.
fn footfalls(leg: Line) -> List<Spot> {
  steps = geometry.rounded(length_of(leg)) + 1
  List.filled_by(steps + 1, step => Spot {
    x: F64(leg.from.x) + F64((leg.to.x - leg.from.x) * step) / F64(steps),
    y: F64(leg.from.y) + F64((leg.to.y - leg.from.y) * step) / F64(steps),
  })
}

// A bridge is walked from end to end, and can't be crossed on a slant.
fn is_dry(from: Point, to: Point) -> Bool {
  is_bridge =
    park.bridges.any(it => (it.from, it.to) == (from, to) or (it.to, it.from) == (from, to))
  is_bridge or footfalls(Line { from, to }).all(spot => spot.is_on_grass())
}

test is_dry {
  Point(546, 172), Point(590, 172) => true   // Over a bridge.
  Point(546, 160), Point(590, 160) => false  // Through the brook beside it.
  Point(460, 560), Point(540, 560) => false  // Through the lower brook.
  Point(648, 100), Point(648, 300) => false  // Into the mere, in the last few paces.
  Point(280, 190), Point(280, 160) => false  // Over the wall.
}

test "every walk runs from its tap to its tree, with dry feet at every pace" {
  tap = Tap.all[each(0..Tap.all.size)]
  for tree in park.tree_ids {
    walk = way(tap, tree)
    legs = lines_through(walk.stops)
    expect walk.tap == tap
    expect walk.stops.first() == tap.place() and walk.stops.last() == trees[tree].place
    expect legs.filter(leg => not is_dry(leg.from, leg.to)) == []
    expect (F64(walk.paces) - legs.sum(length_of)).abs() <= 0.5
  }
}

// This tries every leg between two corners, over and over, in place of Dijkstra's method.
test "no dry walk by the same corners is shorter" {
  tap = Tap.all[each(0..Tap.all.size)]
  corners = [tap.place()] + turning_points
  can_go = corners.map(from => corners.map(to => is_dry(from, to)))
  var shortest = List.filled_by(corners.size, at => if at == 0 { 0.0 } else { 1e9 })
  for _ in corners {
    for i, from in corners {
      for j, to in corners {
        if can_go[i][j] {
          shortest[j] = min(shortest[j], shortest[i] + length_of(Line { from, to }))
        }
      }
    }
  }

  for tree in park.tree_ids {
    to = trees[tree].place
    for at, from in corners {
      is_shorter = shortest[at] + length_of(Line { from, to }) < F64(way(tap, tree).paces) - 0.5
      expect not (is_shorter and is_dry(from, to))
    }
  }
}
