// Turns points into the text of an SVG path.
import ../geometry { Point }

pub fn straight(stops: [Point]) -> Text { "M" + stops.map(stop => "{stop.x} {stop.y}").join("L") }

// A smooth line through every stop.
pub fn winding(stops: [Point]) -> Text { through(stops[..1] + stops + stops[stops.size - 1..]) }

// A smooth loop through every stop.
pub fn ring(stops: [Point]) -> Text { through(stops[stops.size - 1..] + stops + stops[..2]) + "Z" }

// This is a Catmull-Rom spline. The first and last points only steer its ends.
fn through(guides: [Point]) -> Text {
  var path = "M{guides[1].x} {guides[1].y}"
  for at in 1..guides.size - 2 {
    (before, from, to, after) = (guides[at - 1], guides[at], guides[at + 1], guides[at + 2])
    path.add("C{from.x + (to.x - before.x) / 6} {from.y + (to.y - before.y) / 6} ")
    path.add("{to.x - (after.x - from.x) / 6} {to.y - (after.y - from.y) / 6} {to.x} {to.y}")
  }

  path
}

expect straight([Point(1, 2), Point(3, 4)]) == "M1 2L3 4"
expect winding([Point(0, 0), Point(60, 6)]) == "M0 0C10 1 50 5 60 6"
