// How far water has to be carried. A gardener walks straight across the grass, but goes round the
// mere, and crosses the brook only by a bridge.
import ./geometry { Line, Point, lines_through }
import ./park { Tap, TreeId, tree_count, trees }

// The shortest way from a tap to a tree.
pub data Walk { tap: Tap, stops: List<Point>, paces: Int }

const barriers = lines_through(park.mere + [park.mere[0]])
  + lines_through(park.upper_brook)
  + lines_through(park.lower_brook)
  + lines_through(park.wall)

// A shortest walk only turns at the end of a bridge, or at a bend of the shore.
const turning_points =
  park.bridges.flat_map(bridge => [bridge.from, bridge.to]) + park.mere.map(step_ashore)

// The build works out every walk, by tap and then by tree.
const all_walks = Tap.all.map(walks_from)

fn step_ashore(shore: Point) -> Point {
  middle = park.mere_middle
  Point(shore.x + (shore.x - middle.x) / 8, shore.y + (shore.y - middle.y) / 8)
}

fn can_walk(from: Point, to: Point) -> Bool {
  line = Line { from, to }
  is_bridge = park.bridges.has(line) or park.bridges.has(Line { from: to, to: from })
  is_bridge or not barriers.any(barrier => barrier.meets(line))
}

data Trail { stops: List<Point>, length: F64 }

// The shortest way to reach `goal` by adding one straight line to one of these trails.
fn extend_to(trails: [Trail], goal: Point) -> Trail? {
  extended = trails.filter_map(trail => {
    end = try trail.stops.last()
    if not can_walk(end, goal) { return none }
    some(Trail { stops: trail.stops + [goal], length: trail.length + end.distance_to(goal) })
  })

  extended.min_by(trail => trail.length)
}

// This is Dijkstra's method: the nearest turning point that's left is reached next.
fn walks_from(tap: Tap) -> List<Walk> {
  var trails: List<Trail> = [Trail { stops: [tap.place()], length: 0.0 }]
  var left = copy turning_points
  loop {
    nearest = left.filter_map(goal => extend_to(trails, goal)).min_by(it => it.length) else break
    left.retain(goal => goal != nearest.stops.last())
    trails.push(nearest)
  }

  trees.map(tree => {
    trail = extend_to(trails, tree.place) else panic("a tree can't be reached")
    Walk { tap, stops: trail.stops, paces: geometry.rounded(trail.length) }
  })
}

fn way(tap: Tap, tree: TreeId) -> read Walk { all_walks[Int(tap)][tree] }

// The walk from the tree's nearest working tap, or none if they're all shut.
pub fn nearest(tree: TreeId, shut: [Tap]) -> Walk? {
  claim (result is none) == every tap: Tap { shut.has(tap) }
  claim if result is some(walk) {
    not shut.has(walk.tap)
      and walk == way(walk.tap, tree)
      and every tap: Tap { shut.has(tap) or walk.paces <= way(tap, tree).paces }
  }

  working = Tap.all.filter(tap => not shut.has(tap))
  best = try working.min_by(tap => way(tap, tree).paces)
  way(best, tree)
}

// A week's labor for each tree, in can-paces: its cans times the walk from its nearest working tap.
// With every tap shut there's nothing to carry.
pub fn labors(shut: [Tap]) -> List<Int> {
  claim result.size == tree_count
  claim every tree in 0..tree_count { result[tree] == labor_of(tree, shut) }

  List.filled_by(tree_count, tree => trees[tree].cans * (nearest(tree, shut)?.paces else 0))
}

pub spec fn labor_of(tree: TreeId, shut: [Tap]) -> Int {
  if nearest(tree, shut) is some(walk) { trees[tree].cans * walk.paces } else { 0 }
}
