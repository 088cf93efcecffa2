// Points and straight lines on the park's map. One unit is one pace, and y grows southward.

pub data Point { x: Int, y: Int }
pub data Line { from: Point, to: Point }

pub fn Point.new(x: Int, y: Int) -> Point { Point { x, y } }

pub fn Point.distance_to(self, other: Point) -> F64 {
  (across, down) = (other.x - @x, other.y - @y)
  F64(across * across + down * down).sqrt()
}

pub fn rounded(number: F64) -> Int { number.round().to_int() else panic("not a finite number") }

pub fn points(pairs: [(Int, Int)]) -> List<Point> { pairs.map(((x, y)) => Point(x, y)) }

// The lines that join each point to the next.
pub fn lines_through(stops: [Point]) -> List<Line> {
  List.filled_by(max(stops.size - 1, 0), i => Line { from: stops[i], to: stops[i + 1] })
}

// Positive on one side of the line, negative on the other, and zero in line with it.
fn Line.side_of(self, point: Point) -> Int {
  (@to.x - @from.x) * (point.y - @from.y) - (@to.y - @from.y) * (point.x - @from.x)
}

fn Line.separates(self, other: Line) -> Bool { @side_of(other.from) * @side_of(other.to) < 0 }

fn Line.has(self, point: Point) -> Bool {
  @side_of(point) == 0
    and min(@from.x, @to.x) <= point.x <= max(@from.x, @to.x)
    and min(@from.y, @to.y) <= point.y <= max(@from.y, @to.y)
}

// Touching counts, so that nobody slips through the joint between two stretches of a brook.
pub fn Line.meets(self, other: Line) -> Bool {
  if @separates(other) and other.separates(self) { return true }
  @has(other.from) or @has(other.to) or other.has(@from) or other.has(@to)
}

// A point is inside if a line from it to far away crosses the outline an odd number of times.
pub fn Point.is_inside(self, outline: [Point]) -> Bool {
  outward = Line { from: self, to: Point(100_003, -7) }
  lines_through(outline + outline[..1]).count(edge => edge.meets(outward)) % 2 == 1
}

expect Point(2, 2).is_inside(points([(0, 0), (9, 0), (0, 9)]))
expect not Point(-2, 2).is_inside(points([(0, 0), (9, 0), (0, 9)]))
expect Point(1, 2).distance_to(Point(4, 6)) == 5.0

test "lines meet if they cross or touch" {
  base = Line { from: Point(0, 0), to: Point(10, 0) }
  expect base.meets(Line { from: Point(5, -5), to: Point(5, 5) })
  expect base.meets(Line { from: Point(10, -5), to: Point(10, 5) })
  expect not base.meets(Line { from: Point(5, 1), to: Point(5, 5) })
  expect not base.meets(Line { from: Point(11, 0), to: Point(20, 0) })
}
