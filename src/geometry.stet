// Points and segments on a flat map, in whole centimeters east (x) and north (y) of its origin.
// Whole numbers make it exact whether a path touches a road.

// 200 km, which holds any city and keeps the earth's curve from mattering much.
pub const max_coordinate = 20_000_000

pub type Coordinate = Int where -max_coordinate <= it <= max_coordinate
pub type Centimeters = Int where 0 <= it <= 3 * max_coordinate

pub data Point { x: Coordinate, y: Coordinate }
pub data Segment { from: Point, to: Point }

pub fn round(value: F64) -> Int {
  value.round().to_int() else panic("the map's numbers are finite")
}

pub fn Point.distance(self, other: Point) -> Centimeters {
  dx = other.x - @x
  dy = other.y - @y
  round(F64(dx * dx + dy * dy).sqrt())
}

pub fn Segment.length(self) -> Centimeters { @from.distance(@to) }

pub fn Segment.reversed(self) -> Segment { Segment { from: @to, to: @from } }

// In degrees clockwise from north, from -180 to 180.
pub fn Segment.bearing(self) -> F64 {
  F64(@to.x - @from.x).atan2(F64(@to.y - @from.y)).to_degrees()
}

// The angle from one bearing to another, from -180 to 180. It's positive for a turn to the right.
pub fn turn_angle(from: F64, to: F64) -> F64 {
  angle = to - from
  angle - 360.0 * (angle / 360.0).round()
}

// The point that's this fraction of the way along, where the fraction is from 0 to 1.
pub fn Segment.point_at(self, fraction: F64) -> Point {
  Point {
    x: @from.x + round(F64(@to.x - @from.x) * fraction),
    y: @from.y + round(F64(@to.y - @from.y) * fraction),
  }
}

// The segment's length times how far along its line the point is.
fn Segment.along(self, point: Point) -> Int {
  (point.x - @from.x) * (@to.x - @from.x) + (point.y - @from.y) * (@to.y - @from.y)
}

pub fn Segment.nearest_point(self, point: Point) -> Point {
  (along, whole) = (@along(point), @along(@to))
  if along <= 0 { @from } else if along >= whole { @to } else { @point_at(F64(along) / F64(whole)) }
}

// This isn't measured to the nearest point, whose rounding could make the further of two segments
// seem the nearer.
pub fn Segment.distance(self, point: Point) -> Centimeters {
  (along, whole) = (@along(point), @along(@to))
  if along <= 0 { return @from.distance(point) }
  if along >= whole { return @to.distance(point) }
  round(F64(@side_of(point).abs()) / F64(whole).sqrt())
}

// The segment's length times how far the point is to the left of its line, so it's negative for a
// point on the right.
pub fn Segment.side_of(self, point: Point) -> Int {
  (@to.x - @from.x) * (point.y - @from.y) - (@to.y - @from.y) * (point.x - @from.x)
}

fn Segment.has_on_one_side(self, other: Segment) -> Bool {
  a = @side_of(other.from)
  b = @side_of(other.to)
  (a > 0 and b > 0) or (a < 0 and b < 0)
}

fn ranges_overlap(a: Int, b: Int, c: Int, d: Int) -> Bool {
  min(a, b) <= max(c, d) and min(c, d) <= max(a, b)
}

// Whether the two have any point in common, even an end.
pub fn Segment.touches(self, other: Segment) -> Bool {
  ranges_overlap(@from.x, @to.x, other.from.x, other.to.x)
    and ranges_overlap(@from.y, @to.y, other.from.y, other.to.y)
    and not @has_on_one_side(other)
    and not other.has_on_one_side(self)
}

// Going i/n of the way along one segment, and j/n of the way along another.
pub spec data Meeting { n: Int, i: Int, j: Int }

pub spec fn Segment.meets_at(self, other: Segment, at: Meeting) -> Bool {
  Meeting { n, i, j } = at
  n > 0
    and 0 <= i <= n
    and 0 <= j <= n
    and @from.x * (n - i) + @to.x * i == other.from.x * (n - j) + other.to.x * j
    and @from.y * (n - i) + @to.y * i == other.from.y * (n - j) + other.to.y * j
}

// Whether the two share a point, which needn't be at a whole centimeter. The rules about roads and
// steps are stated with this, so they don't rely on `touches` being right.
pub spec fn Segment.meets(self, other: Segment) -> Bool {
  opaque
  any at: Meeting { @meets_at(other, at) }
}

// No path gets over a road unnoticed, at any angle.
pub proof fn crossings_are_noticed(a: Segment, b: Segment) {
  claim if a.meets(b) { a.touches(b) }

  prove every at: Meeting {
    if a.meets_at(b, at) { a.touches(b) }
  } by {
    meeting_is_noticed(a, b, at.n, at.i, at.j)
  }
}

pub proof fn direction_is_ignored(a: Segment, b: Segment) {
  claim a.meets(b) == a.meets(b.reversed())

  prove every at: Meeting {
    a.meets_at(b, at) == a.meets_at(b.reversed(), Meeting { ..at, j: at.n - at.j })
  }

  prove every at: Meeting {
    a.meets_at(b.reversed(), at) == a.meets_at(b, Meeting { ..at, j: at.n - at.j })
  }
}

proof fn meeting_is_noticed(a: Segment, b: Segment, n: Int, i: Int, j: Int) {
  require a.meets_at(b, Meeting { n, i, j })
  claim a.touches(b)

  // The common point is on both lines, and it's a weighted mean of either segment's ends.
  prove a.side_of(b.from) * (n - j) + a.side_of(b.to) * j == 0
  prove b.side_of(a.from) * (n - i) + b.side_of(a.to) * i == 0

  mean_is_between(a.side_of(b.from), a.side_of(b.to), n, j)
  mean_is_between(b.side_of(a.from), b.side_of(a.to), n, i)
  equal_means_overlap(a.from.x, a.to.x, b.from.x, b.to.x, n, i, j)
  equal_means_overlap(a.from.y, a.to.y, b.from.y, b.to.y, n, i, j)
}

pub proof fn mean_is_between(a: Int, b: Int, n: Int, i: Int) {
  require n > 0, 0 <= i <= n
  claim min(a, b) * n <= a * (n - i) + b * i <= max(a, b) * n
  claim if a * (n - i) + b * i == 0 { min(a, b) <= 0 <= max(a, b) }
}

proof fn equal_means_overlap(a: Int, b: Int, c: Int, d: Int, n: Int, i: Int, j: Int) {
  require n > 0, 0 <= i <= n, 0 <= j <= n, a * (n - i) + b * i == c * (n - j) + d * j
  claim min(a, b) <= max(c, d) and min(c, d) <= max(a, b)
}
