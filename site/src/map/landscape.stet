// Where the gravel paths, old woods and tufts of grass go. None of them affects a walk.
import random
import ../geometry { Point, lines_through, points }
import ../park { Grove, Tap }

pub const paths: List<List<Point>> = [
  points([
    (274, 684), (278, 610), (290, 530), (272, 430), (266, 330), (300, 262), (340, 226), (388, 192),
    (462, 184), (546, 172), (590, 172), (670, 200), (768, 218),
  ]),
  points([
    (768, 218), (752, 290), (784, 380), (772, 460), (712, 474), (620, 498), (516, 500), (472, 500),
    (380, 504), (290, 530),
  ]),
  points([(768, 218), (850, 256), (920, 266), (984, 256)]),
  points([(772, 460), (790, 500), (806, 556), (792, 586)]),
]

// Points that the grass keeps away from.
const landmarks = park.trees.map(tree => Point(tree.place.x, tree.place.y - 12))
  + Tap.all.flat_map(tap => lettering(tap.x, tap.y + 8))
  + Grove.all.flat_map(grove => lettering(grove.x, grove.y))
  + (paths + [park.upper_brook, park.lower_brook, park.mere]).flat_map(dotted_along)
  + points([
    (380, 105), (412, 90), (445, 105), (226, 600), (764, 570), (878, 100), (208, 512), (78, 512),
  ])

// The woods also keep away from the title, the compass and the scale.
const legends = List.filled_by(36, at => Point(40 + at % 9 * 30, 46 + at / 9 * 36))
  + points([(922, 580), (902, 610), (942, 610), (902, 646), (942, 646), (922, 660)])
  + lettering(90, 664)

pub const tufts = scattered(500, 36.0, spot => is_lawn(spot) and is_clear(spot, landmarks, 26.0))

pub const woods = scattered(9000, 13.0, spot => {
  is_beyond_wall(spot) and is_clear(spot, landmarks, 20.0) and is_clear(spot, legends, 30.0)
})

fn lettering(x: Int, y: Int) -> List<Point> { points([(x - 30, y), (x, y), (x + 30, y)]) }

fn dotted_along(stops: [Point]) -> List<Point> {
  lines_through(stops).flat_map(line => List.filled_by(5, step => {
    Point(
      line.from.x + (line.to.x - line.from.x) * step / 4,
      line.from.y + (line.to.y - line.from.y) * step / 4,
    )
  }))
}

// They're in order from north to south, so that nearer things are drawn in front.
fn scattered(tries: Int, spacing: F64, suits: fn(Point) -> Bool) -> List<Point> {
  var rng = random.new(5)
  var spots = List<Point>()
  for _ in 0..tries {
    x = rng.between(26, 974)
    spot = Point(x, rng.between(35, 683))
    if suits(spot) and is_clear(spot, spots, spacing) { spots.push(spot) }
  }

  spots.sorted_by(spot => spot.y)
}

fn is_clear(spot: Point, others: [Point], by: F64) -> Bool {
  others.all(other => other.distance_to(spot) >= by)
}

// The corners of a small drawing that stands on this spot.
fn corners(spot: Point) -> List<Point> {
  points([(spot.x - 9, spot.y - 14), (spot.x + 9, spot.y - 14), (spot.x, spot.y + 3)])
}

fn is_lawn(spot: Point) -> Bool {
  corners(spot).all(corner => corner.is_inside(park.wall)) and not spot.is_inside(park.mere)
}

fn is_beyond_wall(spot: Point) -> Bool {
  not corners(spot).any(corner => corner.is_inside(park.wall))
}
