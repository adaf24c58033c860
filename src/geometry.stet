// Points and segments on a flat map, in whole centimeters east (x) and north (y) of its origin.
// Whole numbers make it exact whether a path touches a road.

part proofs/geometry

// 200 km, which holds any city and keeps the earth's curve from mattering much.
pub const max_coordinate = 20_000_000

pub type Coordinate = Int where -max_coordinate <= it <= max_coordinate
pub type Centimeters = Int where 0 <= it <= 3 * max_coordinate

pub data Point { x: Coordinate, y: Coordinate }
pub data Segment { from: Point, to: Point }

pub fn round(value: F64) -> Int {
  value.round().to_int() else panic("the map's numbers are finite")
}

// To the nearest whole number.
fn root_of_quarter(number: Int) -> Int {
  require number >= 0
  claim rounds_to(number, 4, result)

  (number.isqrt() + 1) / 2
}

pub fn Point.distance(self, other: Point) -> Centimeters {
  claim rounds_to(squared(other.x - @x, other.y - @y), 1, result)

  dx = other.x - @x
  dy = other.y - @y
  root_of_quarter(4 * (dx * dx + dy * dy))
}

pub fn Segment.length(self) -> Centimeters { @from.distance(@to) }

pub fn Segment.reversed(self) -> Segment { Segment { from: @to, to: @from } }

// In degrees clockwise from north, from -180 to 180.
pub fn Segment.bearing(self) -> F64 {
  F64(@to.x - @from.x).atan2(F64(@to.y - @from.y)).to_degrees()
}

// The angle from one bearing to another, from -180 to 180. It's positive for a turn to the right.
pub fn turn_angle(from: F64, to: F64) -> F64 {
  angle = to - from
  angle - 360.0 * (angle / 360.0).round()
}

// The point that's `part / whole` of the way along, to the nearest centimeter.
pub fn Segment.point_at(self, part: Int, whole: Int) -> Point {
  require 0 <= part <= whole, whole > 0

  Point {
    x: @from.x + share(@to.x - @from.x, part, whole),
    y: @from.y + share(@to.y - @from.y, part, whole),
  }
}

fn share(amount: Int, part: Int, whole: Int) -> Int {
  require 0 <= part <= whole, whole > 0
  claim -whole <= 2 * (result * whole - amount * part) <= whole

  amount.mul_div(part, whole, :half_up) else panic("a share is no more than the whole")
}

// Whether some point of the segment is less than a centimeter from this one, both east and north.
pub spec fn Segment.passes_by(self, point: Point) -> Bool {
  opaque
  any along in 0..=@length() {
    is_rounded(point.x, @from.x, @to.x, along, @length())
      and is_rounded(point.y, @from.y, @to.y, along, @length())
  }
}

spec fn is_rounded(value: Int, from: Int, to: Int, part: Int, whole: Int) -> Bool {
  (value * whole - from * (whole - part) - to * part).abs() < whole
}

// The point that's this many centimeters along, with each coordinate rounded both down and up.
pub fn Segment.points_around(self, along: Int) -> [Point; 4] {
  require 0 <= along <= @length(), @length() > 0
  claim every point in result { @passes_by(point) }

  (west, east) = round_both_ways(@from.x, @to.x, along, @length())
  (south, north) = round_both_ways(@from.y, @to.y, along, @length())
  [
    Point { x: west, y: south },
    Point { x: west, y: north },
    Point { x: east, y: south },
    Point { x: east, y: north },
  ]
}

fn round_both_ways(
  from: Coordinate,
  to: Coordinate,
  part: Centimeters,
  whole: Centimeters,
) -> (Int, Int) {
  require part <= whole, whole > 0
  claim is_rounded(result.0, from, to, part, whole) and is_rounded(result.1, from, to, part, whole)

  scaled = from * (whole - part) + to * part
  (scaled.floor_div(whole), scaled.ceil_div(whole))
}

// The segment's length times how far along its line the point is.
fn Segment.along(self, point: Point) -> Int {
  (point.x - @from.x) * (@to.x - @from.x) + (point.y - @from.y) * (@to.y - @from.y)
}

pub fn Segment.nearest_point(self, point: Point) -> Point {
  (along, whole) = (@along(point), @along(@to))
  if along <= 0 { @from } else if along >= whole { @to } else { @point_at(along, whole) }
}

// This isn't measured to the nearest point, whose rounding could make the further of two segments
// seem the nearer.
pub fn Segment.distance(self, point: Point) -> Centimeters {
  claim @is_at_distance(point, result)

  (along, whole) = (@along(point), @along(@to))
  if along <= 0 { return @from.distance(point) }
  if along >= whole { return @to.distance(point) }
  side = i128(@side_of(point))
  root_of_quarter(Int(4 * side * side / whole))
}

// How far the point is from `end`, which is a rounded point of the segment. Where that's the
// nearest, it's measured to the segment itself, which has no rounding.
pub fn Segment.distance_at(self, end: Point, point: Point) -> Centimeters {
  claim Segment { from: point, to: end }.is_about_as_short_as(result)

  if end != @nearest_point(point) { return point.distance(end) }
  proof nearest_point_is_near(self, point, @distance(point))
  @distance(point)
}

// If it isn't nearer, then it isn't in the way of a straight line of that length from the point.
pub fn Segment.is_nearer_than(self, length: Centimeters, point: Point) -> Bool {
  claim every end: Point {
    if not result and Segment { from: point, to: end }.is_about_as_short_as(length) {
      Segment { from: point, to: end }.meets_only_at_its_end(self)
    }
  } by {
    only_nearer_lines_are_passed(Segment { from: point, to: end }, length, self, @distance(point))
  }

  @distance(point) < length
}

// The segment's length times how far the point is to the left of its line, so it's negative for a
// point on the right.
pub fn Segment.side_of(self, point: Point) -> Int {
  (@to.x - @from.x) * (point.y - @from.y) - (@to.y - @from.y) * (point.x - @from.x)
}

// Seen from here, it's positive if the three come in this order when turning to the left, negative
// if they do when turning to the right, and 0 if two are in the same direction.
pub fn Point.spin(self, a: Point, b: Point, c: Point) -> Int {
  [(a, b), (b, c), (c, a)].sum(((to, next)) => Segment { from: self, to }.side_of(next).sign())
}

fn Segment.has_on_one_side(self, other: Segment) -> Bool {
  a = @side_of(other.from)
  b = @side_of(other.to)
  (a > 0 and b > 0) or (a < 0 and b < 0)
}

fn ranges_overlap(a: Int, b: Int, c: Int, d: Int) -> Bool {
  min(a, b) <= max(c, d) and min(c, d) <= max(a, b)
}

// Whether the two have any point in common, even an end.
pub fn Segment.touches(self, other: Segment) -> Bool {
  ranges_overlap(@from.x, @to.x, other.from.x, other.to.x)
    and ranges_overlap(@from.y, @to.y, other.from.y, other.to.y)
    and not @has_on_one_side(other)
    and not other.has_on_one_side(self)
}

// Whether the point is within 45° of the way that it goes, as seen from its start.
fn Segment.heads_toward(self, point: Point) -> Bool {
  @along(point) > 0 and @along(point) >= @side_of(point).abs()
}

// Whether it touches the line's start, and goes no way from there that's within 45° of the line.
pub fn Segment.leads_away_from(self, line: Segment) -> Bool {
  // So it meets the line nowhere else.
  claim every at: Meeting {
    if result and line.meets_at(self, at) { at.i == 0 or line.from == line.to }
  } by {
    if result and line.meets_at(self, at) and at.i > 0 and line.from != line.to {
      second_meeting_is_head_on(self, line, at)
    }
  }

  @touches(Segment { from: line.from, to: line.from })
    and not line.heads_toward(@from)
    and not line.heads_toward(@to)
}

// Going i/n of the way along one segment, and j/n of the way along another.
pub spec data Meeting { n: Int, i: Int, j: Int }

pub spec fn Segment.meets_at(self, other: Segment, at: Meeting) -> Bool {
  Meeting { n, i, j } = at
  n > 0
    and 0 <= i <= n
    and 0 <= j <= n
    and @from.x * (n - i) + @to.x * i == other.from.x * (n - j) + other.to.x * j
    and @from.y * (n - i) + @to.y * i == other.from.y * (n - j) + other.to.y * j
}

// Whether the two share a point, which needn't be at a whole centimeter. The rules about roads and
// steps are stated with this, so they don't rely on `touches` being right.
pub spec fn Segment.meets(self, other: Segment) -> Bool {
  opaque
  any at: Meeting { @meets_at(other, at) }
}

pub spec fn Segment.squared_length(self) -> Int {
  (@to.x - @from.x) * (@to.x - @from.x) + (@to.y - @from.y) * (@to.y - @from.y)
}

// Whether it's at most 1.5 cm longer than that, which allows for its end being rounded.
pub spec fn Segment.is_about_as_short_as(self, length: Int) -> Bool {
  4 * @squared_length() <= (2 * length + 3) * (2 * length + 3)
}

// Whether the two meet nowhere but in the last 2 cm of this one, if at all.
pub spec fn Segment.meets_only_at_its_end(self, other: Segment) -> Bool {
  opaque
  every at: Meeting {
    if @meets_at(other, at) {
      (at.n - at.i) * (at.n - at.i) * @squared_length() <= 4 * at.n * at.n
    }
  }
}
