import ./map_file { Street }
import ./position { Heading }
import ./sketch { one_way, point, streets_of, two_way }

// Each end is a place and a heading. Returns the seconds and the streets, one for each lane.
fn drive(map: [Street], from: (Int, Int, Heading), to: (Int, Int, Heading)) -> (Int, Text)? {
  streets = streets_of(map)
  driver =
    streets.locate(point(from.0, from.1), from.2, _ => true) else panic("the driver is on a street")
  stop = streets.locate(point(to.0, to.1), to.2, _ => true) else panic("the stop is on a street")
  var drives = Drives(streets, driver, [stop])
  while drives.horizon is not none { drives.search_further(streets) }

  ms = try drives.ms_to(streets, stop)
  route = drives.route_to(streets, stop)
  (ms / 1000, route.edges.map(lane => streets.street_of(lane).name).join(" "))
}

fn block(side: fn(Str, Str) -> Street) -> List<Street> {
  [
    side("S", "0,0 100,0"),
    side("E", "100,0 100,100"),
    side("N", "100,100 0,100"),
    side("W", "0,100 0,0"),
  ]
}

test "a stop that's ahead is driven to directly" {
  expect drive(block(one_way), (20, 0, 90.0), (70, 0, 90.0)) == (5, "S")
  expect drive(block(one_way), (20, 0, 90.0), (20, 0, 90.0)) == (0, "S")
}

test "a stop that's just behind means going round the block" {
  expect drive(block(one_way), (30, 0, 90.0), (20, 0, 90.0)) == (39, "S E N W S")
  expect drive(block(two_way), (30, 0, 90.0), (20, 0, 90.0)) == (39, "S E N W S")
}

test "a car turns back only at a dead end" {
  expect drive(block(two_way), (30, 0, 90.0), (20, 0, 270.0)) is none
  with_dead_end = block(two_way) + [two_way("Close", "100,0 150,0")]
  expect drive(with_dead_end, (30, 0, 90.0), (20, 0, 270.0)) == (25, "S Close Close S")
}

test "a short cut is only taken in its own direction" {
  forward = block(one_way) + [one_way("Cut", "100,0 0,100")]
  backward = block(one_way) + [one_way("Cut", "0,100 100,0")]
  expect drive(forward, (0, 0, 90.0), (0, 50, 180.0)) == (29, "S Cut W")
  expect drive(backward, (0, 0, 90.0), (0, 50, 180.0)) == (35, "S E N W")
}

test "the quickest way wins over the shortest" {
  map = block(one_way) + [Street { ..one_way("Cut", "100,0 0,100"), speed_kmh: 10 }]
  expect drive(map, (0, 0, 90.0), (0, 50, 180.0)) == (35, "S E N W")
}

test "a one-way street that leaves the map can't be driven back" {
  expect drive([one_way("Out", "0,0 100,0")], (30, 0, 90.0), (20, 0, 90.0)) is none
}
