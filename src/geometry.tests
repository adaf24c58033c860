fn segment(x1: Coordinate, y1: Coordinate, x2: Coordinate, y2: Coordinate) -> Segment {
  Segment { from: Point { x: x1, y: y1 }, to: Point { x: x2, y: y2 } }
}

expect segment(0, 0, 300, -400).length() == 500
expect segment(0, 0, 0, 9).bearing() == 0.0 and segment(0, 0, -9, 0).bearing() == -90.0
expect turn_angle(350.0, 10.0) == 20.0 and turn_angle(170.0, -170.0) == 20.0
expect turn_angle(360.0, -90.0) == -90.0
expect segment(0, 0, 9, 0).side_of(Point { x: 3, y: 1 }) > 0

test "the nearest point is beside the segment, or at an end" {
  (x, nearest) = each((-50, 0), (0, 0), (40, 40), (100, 100), (150, 100))
  expect segment(0, 0, 100, 0).nearest_point(Point { x, y: 30 }) == Point { x: nearest, y: 0 }
}

test "no end is nearer than the nearest point, anywhere on the map" (line: Segment, point: Point) {
  expect line.distance(point) <= min(line.from.distance(point), line.to.distance(point))

  // The nearest point is rounded to a centimeter.
  expect (line.nearest_point(point).distance(point) - line.distance(point)).abs() <= 1
}

// Looks for a common point by trying each fraction of the way along that could be one.
fn share_a_point(a: Segment, b: Segment) -> Bool {
  for parts in 1..=8 {
    for i in 0..=parts {
      for j in 0..=parts {
        if a.from.x * (parts - i) + a.to.x * i == b.from.x * (parts - j) + b.to.x * j
            and a.from.y * (parts - i) + a.to.y * i == b.from.y * (parts - j) + b.to.y * j {
          return true
        }
      }
    }
  }

  false
}

test "segments touch just when they share a point, for all those on a small grid" {
  segments = List.filled_by(81, n => segment(n % 3, n / 3 % 3, n / 9 % 3, n / 27))
  for a in segments {
    for b in segments { expect a.touches(b) == share_a_point(a, b) }
  }
}

test "a miss by a centimeter is a miss, even across the whole map" {
  far = max_coordinate
  diagonal = segment(-far, -far, far, far)
  expect diagonal.touches(segment(-far, far, 5, 5))
  expect not diagonal.touches(segment(-far, far, 5, 6))
}
