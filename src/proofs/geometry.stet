// Facts about segments that meet, and about distances to them.
part of geometry

// No path gets over a road unnoticed, at any angle.
pub proof fn crossings_are_noticed(a: Segment, b: Segment) {
  claim if a.meets(b) { a.touches(b) }

  prove every at: Meeting {
    if a.meets_at(b, at) { a.touches(b) }
  } by {
    meeting_is_noticed(a, b, at.n, at.i, at.j)
  }
}

// Nor is a crossing ever seen where there's none.
pub proof fn touching_lines_meet(a: Segment, b: Segment) {
  claim if a.touches(b) { a.meets(b) }

  if not a.touches(b) { return }
  spec (s, t) = (a.side_of(b.from), b.side_of(a.from))
  spec n = t - b.side_of(a.to)
  if n != 0 {
    // They cross at an angle, where each one's distance from the other's line falls to 0.
    prove a.from.x * (n - t) + a.to.x * t == b.from.x * (n + s) - b.to.x * s

    // The same goes for y.
    prove a.from.y * (n - t) + a.to.y * t == b.from.y * (n + s) - b.to.y * s
    prove a.meets_at(b, Meeting { n: n.abs(), i: t.abs(), j: s.abs() })
  } else {
    // They're on one line, so an end of one is on the other.
    end_in_line_meets(a, b, 0)
    end_in_line_meets(a, b, 1)
    end_in_line_meets(b, a, 0)
    meeting_is_mutual(a, b)
    prove if a.from == b.from { a.meets_at(b, Meeting { n: 1, i: 0, j: 0 }) }
  }
}

spec fn spans(from: Int, to: Int, value: Int) -> Bool {
  from != to and min(from, to) <= value <= max(from, to)
}

// `which` is 0 for the start of b, and 1 for its end.
proof fn end_in_line_meets(a: Segment, b: Segment, which: Int) {
  spec end = if which == 0 { b.from } else { b.to }

  require 0 <= which <= 1, a.side_of(end) == 0

  claim if spans(a.from.x, a.to.x, end.x) or spans(a.from.y, a.to.y, end.y) { a.meets(b) }

  if spans(a.from.x, a.to.x, end.x) {
    spec n = (a.to.x - a.from.x).abs()
    prove a.meets_at(b, Meeting { n, i: (end.x - a.from.x).abs(), j: n * which })
  } else if spans(a.from.y, a.to.y, end.y) {
    spec n = (a.to.y - a.from.y).abs()
    prove a.meets_at(b, Meeting { n, i: (end.y - a.from.y).abs(), j: n * which })
  }
}

proof fn meeting_is_mutual(a: Segment, b: Segment) {
  claim a.meets(b) == b.meets(a)

  prove every at: Meeting {
    a.meets_at(b, at) == b.meets_at(a, Meeting { n: at.n, i: at.j, j: at.i })
  }
}

// If a flight touches a line's start and meets it again, one of its ends is straight down the line.
proof fn second_meeting_is_head_on(flight: Segment, line: Segment, at: Meeting) {
  require flight.side_of(line.from) == 0, line.meets_at(flight, at)
  require at.i > 0, line.from != line.to
  claim line.heads_toward(flight.from) or line.heads_toward(flight.to)

  // Both ends are in line with it, and the meeting is a mean of them that's past its start.
  prove line.side_of(flight.from) * at.i == 0 and line.side_of(flight.to) * at.i == 0
  prove line.squared_length() * at.i > 0

  mean_is_between(line.along(flight.from), line.along(flight.to), at.n, at.j)
}

pub proof fn Segment.is_as_long_reversed(self) { claim @reversed().length() == @length() }

pub proof fn direction_is_ignored(a: Segment, b: Segment) {
  claim a.meets(b) == a.meets(b.reversed())

  prove every at: Meeting {
    a.meets_at(b, at) == a.meets_at(b.reversed(), Meeting { ..at, j: at.n - at.j })
  }
}

pub proof fn lines_apart_are_not_passed(line: Segment, other: Segment) {
  claim other.meets(line) or line.meets_only_at_its_end(other)

  prove every at: Meeting {
    line.meets_at(other, at) == other.meets_at(line, Meeting { n: at.n, i: at.j, j: at.i })
  }
}

proof fn meeting_is_noticed(a: Segment, b: Segment, n: Int, i: Int, j: Int) {
  require a.meets_at(b, Meeting { n, i, j })
  claim a.touches(b)

  // The common point is on both lines, and it's a weighted mean of either segment's ends.
  prove a.side_of(b.from) * (n - j) + a.side_of(b.to) * j == 0
  prove b.side_of(a.from) * (n - i) + b.side_of(a.to) * i == 0

  mean_is_between(a.side_of(b.from), a.side_of(b.to), n, j)
  mean_is_between(b.side_of(a.from), b.side_of(a.to), n, i)
  equal_means_overlap(a.from.x, a.to.x, b.from.x, b.to.x, n, i, j)
  equal_means_overlap(a.from.y, a.to.y, b.from.y, b.to.y, n, i, j)
}

pub proof fn mean_is_between(a: Int, b: Int, n: Int, i: Int) {
  require n > 0, 0 <= i <= n
  claim min(a, b) * n <= a * (n - i) + b * i <= max(a, b) * n
  claim if a * (n - i) + b * i == 0 { min(a, b) <= 0 <= max(a, b) }
}

proof fn equal_means_overlap(a: Int, b: Int, c: Int, d: Int, n: Int, i: Int, j: Int) {
  require n > 0, 0 <= i <= n, 0 <= j <= n, a * (n - i) + b * i == c * (n - j) + d * j
  claim min(a, b) <= max(c, d) and min(c, d) <= max(a, b)
}

spec fn squared(x: Int, y: Int) -> Int { x * x + y * y }

// Whether the square root of `above / below` rounds to `root`.
spec fn rounds_to(above: Int, below: Int, root: Int) -> Bool {
  root >= 0
    and 4 * above < (2 * root + 1) * (2 * root + 1) * below
    and (root == 0 or (2 * root - 1) * (2 * root - 1) * below <= 4 * above)
}

spec fn Segment.is_at_distance(self, point: Point, d: Int) -> Bool {
  if @along(point) <= 0 {
    rounds_to(squared(point.x - @from.x, point.y - @from.y), 1, d)
  } else if @along(point) >= @along(@to) {
    rounds_to(squared(point.x - @to.x, point.y - @to.y), 1, d)
  } else {
    rounds_to(@side_of(point) * @side_of(point), @along(@to), d)
  }
}

// A line of length d can't meet a segment that's no nearer than that to its start, except at its
// very end, where rounding decides.
proof fn only_nearer_lines_are_passed(stretch: Segment, d: Int, other: Segment, further: Int) {
  require stretch.is_about_as_short_as(d), other.is_at_distance(stretch.from, further)
  require 0 <= d <= further
  claim stretch.meets_only_at_its_end(other)

  prove every at: Meeting {
    if stretch.meets_at(other, at) {
      (at.n - at.i) * (at.n - at.i) * stretch.squared_length() <= 4 * at.n * at.n
    }
  } by {
    meeting_is_no_nearer(stretch, other, at, further)
    little_is_left(stretch.squared_length(), d, further, at.i, at.n)
  }
}

// The nearest point is at most 1.5 cm further away than the segment is.
proof fn nearest_point_is_near(line: Segment, pin: Point, d: Int) {
  require line.is_at_distance(pin, d)
  claim Segment { from: pin, to: line.nearest_point(pin) }.is_about_as_short_as(d)

  (along, whole, side) = (line.along(pin), line.along(line.to), line.side_of(pin))
  if 0 < along < whole {
    (dx, dy, px, py) =
      (line.to.x - line.from.x, line.to.y - line.from.y, pin.x - line.from.x, pin.y - line.from.y)
    nearest = line.nearest_point(pin)
    foot_is_near(dx, dy, px, py, nearest.x - line.from.x, nearest.y - line.from.y, d)
  }
}

// The point (x, y) is the foot of the perpendicular from (px, py) to the line along (dx, dy),
// rounded.
proof fn foot_is_near(dx: Int, dy: Int, px: Int, py: Int, x: Int, y: Int, d: Int) {
  spec (along, whole, side) = (px * dx + py * dy, squared(dx, dy), dx * py - dy * px)

  require whole > 0, d >= 0, 4 * side * side <= (2 * d + 1) * (2 * d + 1) * whole
  require -whole <= 2 * (x * whole - dx * along) <= whole
  require -whole <= 2 * (y * whole - dy * along) <= whole

  claim 4 * squared(x - px, y - py) <= (2 * d + 3) * (2 * d + 3)

  // Scaled by twice `whole`, u goes from the point to the foot, and e is the rounding.
  (ux, uy) = (2 * side * dy, -2 * side * dx)
  (ex, ey) = (2 * (x * whole - dx * along), 2 * (y * whole - dy * along))
  prove squared(ux, uy) == 4 * side * side * whole
  square_is_bounded(ex, whole)
  square_is_bounded(ey, whole)
  triangle_inequality(ux, uy, ex, ey, (2 * d + 1) * whole, 2 * whole)
  prove squared(ux + ex, uy + ey) == 4 * squared(x - px, y - py) * (whole * whole)
}

// No point of a segment is over half a centimeter nearer than its distance says.
proof fn meeting_is_no_nearer(stretch: Segment, other: Segment, at: Meeting, d: Int) {
  require stretch.meets_at(other, at), other.is_at_distance(stretch.from, d)
  claim d == 0
    or (2 * d - 1) * (2 * d - 1) * at.n * at.n <= 4 * at.i * at.i * stretch.squared_length()

  pin = stretch.from
  (dx, dy, px, py) = (
    other.to.x - other.from.x,
    other.to.y - other.from.y,
    pin.x - other.from.x,
    pin.y - other.from.y,
  )
  (along, whole, side) = (other.along(pin), other.along(other.to), other.side_of(pin))
  if d > 0 {
    least = (2 * d - 1) * (2 * d - 1)
    if along <= 0 {
      end_is_nearest(dx, dy, px, py, at.j, at.n, least)
    } else if along >= whole {
      end_is_nearest(-dx, -dy, px - dx, py - dy, at.n - at.j, at.n, least)
    } else {
      foot_is_nearest(dx, dy, px, py, at.j, at.n, least)
    }
  }
}

proof fn end_is_nearest(dx: Int, dy: Int, px: Int, py: Int, j: Int, n: Int, least: Int) {
  require j >= 0, n > 0, px * dx + py * dy <= 0, least <= 4 * squared(px, py)
  claim least * n * n <= 4 * squared(j * dx - n * px, j * dy - n * py)

  prove squared(j * dx - n * px, j * dy - n * py)
    == squared(j * dx, j * dy) - 2 * (j * n) * (px * dx + py * dy) + n * n * squared(px, py)
}

proof fn foot_is_nearest(dx: Int, dy: Int, px: Int, py: Int, j: Int, n: Int, least: Int) {
  spec (whole, side) = (squared(dx, dy), dx * py - dy * px)

  require n > 0, whole > 0, least * whole <= 4 * side * side

  claim least * n * n <= 4 * squared(j * dx - n * px, j * dy - n * py)

  (vx, vy) = (j * dx - n * px, j * dy - n * py)
  lagrange_identity(dx, dy, vx, vy)
  square_is_bounded(dx * vx + dy * vy, 0)
  scale_both(least * whole, 4 * side * side, n * n)
}

// A line is at most d + 1.5 long, and i/n of it is at least d - 0.5, so the rest is at most 2.
proof fn little_is_left(squared_length: Int, d: Int, further: Int, i: Int, n: Int) {
  require 0 <= d <= further, n > 0, 0 <= i <= n, 4 * squared_length <= (2 * d + 3) * (2 * d + 3)
  require further == 0
    or (2 * further - 1) * (2 * further - 1) * n * n <= 4 * i * i * squared_length
  claim (n - i) * (n - i) * squared_length <= 4 * n * n

  if d > 0 { square_is_bounded((2 * further - 1) * n, (2 * d + 3) * i) }

  square_is_bounded((n - i) * (2 * d + 3), 4 * n)
  scale_both(4 * squared_length, (2 * d + 3) * (2 * d + 3), (n - i) * (n - i))
}

proof fn triangle_inequality(ux: Int, uy: Int, vx: Int, vy: Int, a: Int, b: Int) {
  require a >= 0, b >= 0, squared(ux, uy) <= a * a, squared(vx, vy) <= b * b
  claim squared(ux + vx, uy + vy) <= (a + b) * (a + b)

  lagrange_identity(ux, uy, vx, vy)
  square_is_bounded(ux * vy - uy * vx, 0)
  square_is_bounded(ux * vx + uy * vy, a * b)
}

proof fn lagrange_identity(ux: Int, uy: Int, vx: Int, vy: Int) {
  claim squared(ux, uy) * squared(vx, vy) == squared(ux * vx + uy * vy, ux * vy - uy * vx)
}

proof fn square_is_bounded(x: Int, bound: Int) {
  require bound >= 0
  claim x * x >= 0
  claim (-bound <= x <= bound) == (x * x <= bound * bound)
}

proof fn scale_both(a: Int, b: Int, factor: Int) {
  require factor >= 0
  claim if a <= b { a * factor <= b * factor }
  claim if factor > 0 and a * factor <= b * factor { a <= b }
}
