import random
import ./geometry { Point, max_coordinate }

// Half of the coordinates are on a cell's border or a centimeter from it.
fn random_coordinate(edit rng: random.Rng) -> Int {
  border = (rng.below(11) - 5) * cell_size
  border + if rng.below(2) == 0 { rng.below(3) - 1 } else { rng.below(cell_size) }
}

fn random_point(edit rng: random.Rng) -> Point {
  Point { x: random_coordinate(edit rng), y: random_coordinate(edit rng) }
}

fn random_line(edit rng: random.Rng) -> Segment {
  Segment { from: random_point(edit rng), to: random_point(edit rng) }
}

test "no segment that touches a line, or is near a point, is missed" (seed: u32) {
  var rng = random.new(seed)
  lines = List.filled_by(30, _ => random_line(edit rng))
  grid = Grid.new(lines)
  probe = random_line(edit rng)
  point = random_point(edit rng)
  margin = rng.below(2 * cell_size)

  along_probe = grid.near(probe, 0)
  around_point = grid.near(Segment { from: point, to: point }, margin)
  for number, line in lines {
    if line.touches(probe) { expect along_probe.has(u32(number)) }
    if line.distance(point) <= margin { expect around_point.has(u32(number)) }
  }
}

test "a diagonal across the whole map is only in the cells along it" {
  far = max_coordinate
  grid = Grid.new([Segment { from: Point { x: -far, y: -far }, to: Point { x: far, y: far } }])
  expect grid.cells.size < 30_000
  expect grid.near(Segment { from: Point { x: 5, y: 0 }, to: Point { x: 0, y: 5 } }, 0) == [0]
  expect grid.near(Segment { from: Point { x: far, y: 0 }, to: Point { x: far, y: 5 } }, 0) == []
}
