test "across open grass, labor is the cans times the straight line" {
  // Apple 1 needs 4 cans, and is 142 paces west and 72 north of the pump.
  expect nearest(0, [])
    == Walk { tap: :orchard, stops: [Point(238, 330), Point(96, 258)], paces: 159 }
  expect labors([])[0] == 636
}

test "the brook is crossed by a bridge" {
  // Alder 15 is 146 paces from the tap as the crow flies, but 85 + 44 + 55 on foot.
  walk = nearest(14, []) else panic("no walk")
  expect walk.stops == geometry.points([(462, 158), (546, 172), (590, 172), (602, 118)])
  expect walk.paces == 85 + 44 + 55
}

test "with its tap shut, a tree is watered from the next nearest" {
  // Apple 1 is 166 paces west and 277 north of the Lodge Tap.
  expect nearest(0, [:orchard])?.tap == Tap.lodge
  expect labors([:orchard])[0] == 4 * 323
}

test "the tap that's used is working, and no working tap is nearer" (
  tree: TreeId,
  shut: List<Tap>,
) {
  working = Tap.all.filter(tap => not shut.has(tap))
  expect (nearest(tree, shut) is none) == working.is_empty()
  walk = nearest(tree, shut) else return
  expect working.has(walk.tap)
  expect working.all(tap => all_walks[Int(tap)][tree].paces >= walk.paces)
}

expect nearest(0, Tap.all) is none and labors(Tap.all).sum() == 0

test "every walk runs from its tap to its tree, with dry feet" {
  for tap in Tap.all {
    for tree, walk in all_walks[Int(tap)] {
      expect walk.stops.first() == tap.place() and walk.stops.last() == trees[tree].place
      for leg in lines_through(walk.stops) {
        expect not Point((leg.from.x + leg.to.x) / 2, (leg.from.y + leg.to.y) / 2)
          .is_inside(park.mere)
      }
    }
  }
}
