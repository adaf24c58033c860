// Finds where a path comes into sight from a pin, past the streets that hide its nearest point.
import ./geometry { Centimeters, Point, Segment }
import ./streets { Streets }

// How far a point may be beyond where its line comes into sight, in centimeters.
const max_overshoot = 50

// A part of a line, as its first and last whole centimeters from the line's start.
data Span { first: Int, last: Int }

// `walls` are the parts of streets that may hide something.
pub type Sight { pin: Point, walls: List<Segment> }

// A tunnel hides nothing.
pub fn Sight.new(streets: Streets, pin: Point, radius: Centimeters) -> Sight {
  // A lane's nearest point is rounded, so it may seem a little further than it is.
  walls = streets.lanes.places_near(pin, radius + 2)
    .map(place => streets.lanes.edges[place.edge])
    .filter(lane => streets.street_of(lane).level >= 0)
    .map(lane => lane.link.line)
  Sight { pin, walls }
}

// The part of the line that's on the border or to its left.
fn part_left_of(border: Segment, line: Segment) -> Span? {
  (from, to) = (border.side_of(line.from), border.side_of(line.to))
  if from < 0 and to < 0 { return none }

  length = line.length()
  if from >= 0 and to >= 0 { return Span { first: 0, last: length } }
  kept =
    length.mul_div(max(from, to), (from - to).abs(), :floor) else panic("it's at most the length")
  if from >= 0 {
    Span { first: 0, last: kept }
  } else {
    Span { first: length - kept, last: length }
  }
}

// What a wall hides is behind it, and between the lines from the pin through its ends.
fn Sight.shadow(self, wall: Segment, line: Segment) -> Span? {
  if wall.touches(Segment { from: @pin, to: @pin }) {
    return Span { first: 0, last: line.length() }
  }

  facing = if wall.side_of(@pin) >= 0 { wall } else { wall.reversed() }
  a = try part_left_of(Segment { from: @pin, to: facing.from }, line)
  b = try part_left_of(Segment { from: facing.to, to: @pin }, line)
  c = try part_left_of(facing.reversed(), line)
  span = Span { first: max(a.first, max(b.first, c.first)), last: min(a.last, min(b.last, c.last)) }
  if span.first <= span.last { span } else { none }
}

fn Sight.parts_in_sight(self, line: Segment) -> List<Span> {
  var parts = List<Span>(), first = 0
  for shadow in @walls.filter_map(wall => @shadow(wall, line)).sorted_by(span => span.first) {
    if first < shadow.first { parts.push(Span { first, last: shadow.first - 1 }) }
    first = max(first, shadow.last + 1)
  }

  if first <= line.length() { parts.push(Span { first, last: line.length() }) }
  parts
}

// Returns the nearest usable point of the line that's in sight. Rounding to a centimeter can take a
// point out of sight again, so `is_usable` has the last word, and each way of rounding is tried.
pub fn Sight.nearest_on(self, line: Segment, is_usable: fn(Point) -> Bool) -> Point? {
  claim if result is some(point) { is_usable(point) and line.passes_by(point) }

  nearest = line.from.distance(line.nearest_point(@pin))
  var tries = List<Int>()
  for part in @parts_in_sight(line) {
    edge = nearest.clamp(part.first, part.last)
    for along in max(part.first, edge - max_overshoot + 1)..min(
      part.last + 1,
      edge + max_overshoot,
    ) {
      tries.push(along)
    }
  }

  for along in tries.sorted_by(each => (each - nearest).abs()) {
    points = line.points_around(along).sorted_by(point => point.distance(@pin))
    if points.first_where(is_usable) is some(point) { return point }
  }

  none
}
