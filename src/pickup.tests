import ./map_file { MapFile }
import ./sketch { at, curb, divided_road, no_stopping, noon }

// The passenger is in a building on the north side, and the driver is coming east on the south
// side.
fn query() -> Query {
  Query {
    passenger: at(10, 20),
    driver: at(-600, -5),
    heading: 90.0,
    avoid_steps: false,
    max_walk: 10m,
    now: noon,
  }
}

// Returns the curb, and the seconds that the passenger and the driver take.
fn choice(map: MapFile, asked: Query = query()) -> (Text, Int, Int) {
  chosen = find(City(map), asked).choice
  (
    map.curbs[chosen.spot].name,
    (chosen.passenger_at - noon).seconds(),
    (chosen.driver_at - noon).seconds(),
  )
}

test "the passenger crosses a divided road, unless it's sooner for the driver to come round" {
  expect choice(divided_road()) == ("Bakery", 48, 60)
  expect choice(divided_road(), Query { ..query(), driver: at(1400, -5) }) == ("Library", 16, 161)
}

test "avoiding steps takes the long way, or changes the spot" {
  expect choice(divided_road(), Query { ..query(), avoid_steps: true }) == ("Bakery", 256, 60)
  expect choice(divided_road(), Query { ..query(), avoid_steps: true, max_walk: 4m })
    == ("Library", 16, 361)
}

test "a curb is passed over if it's closed when either arrives, or in between" {
  var map = divided_road()
  (from, to, expected) = each(
    (-600, 48, "Bakery"),
    (-600, 49, "Library"),
    (50, 55, "Library"),
    (60, 600, "Library"),
    (61, 600, "Bakery"),
  )
  map.curbs[1].no_stopping = [no_stopping(from, to)]
  expect choice(map).0 == expected
}

test "a tie goes to the shorter walk, and then to the first curb" {
  var map = divided_road()
  map.curbs = [
    curb("Far", "150,-10", "Eastbound"),
    curb("Near", "150,10", "Eastbound"),
    curb("Twin", "150,10", "Eastbound"),
  ]

  // With just the one street, the car stops at the same place for all three.
  map.streets.truncate(1)
  expect choice(map, Query { ..query(), passenger: at(140, 20) }) == ("Near", 16, 75)
}

test "each way of having no pickup is told apart" {
  var map = divided_road()
  expect choice(map, Query {
    ..query(),
    passenger: each(at(0, 500), at(0, 900_000)),
  }) fails :no_footpath

  expect choice(map, Query { ..query(), driver: each(at(0, 500), at(0, 900_000)) }) fails :no_street
  expect choice(map, Query { ..query(), max_walk: 15s }) fails :no_spot
  for edit each in map.curbs { each.no_stopping = [no_stopping(0, 0)] }
  expect choice(map) fails :no_spot
}
