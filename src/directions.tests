import ./map_file { MapFile }
import ./pickup { Query }
import ./sketch { at, curb, divided_road, map_of, noon, path, two_way }

fn query() -> Query {
  Query {
    passenger: at(10, 20),
    driver: at(-600, -5),
    heading: 90.0,
    avoid_steps: false,
    max_walk: 10m,
    now: noon,
  }
}

fn both(map: MapFile, asked: Query) -> (Directions, Directions) {
  town = City(map)
  found = pickup.find(town, asked)
  (for_passenger(town, found, noon), for_driver(town, found, noon))
}

test "each is told how far, how long and which way" {
  (passenger, driver) = both(divided_road(), query())
  expect (passenger.seconds, passenger.meters, driver.seconds, driver.meters) == (48, 40, 60, 600)
  expect passenger.description(9)
    == "Walk 40 m (1 min) to Bakery. Start on North sidewalk, 10 m south of your pin; "
      + "go 10 m west on North sidewalk; take the steps south at the footbridge."
  expect driver.description(9)
    == "Drive 600 m (1 min) to Bakery, on the right of Eastbound. Head east on Eastbound."
}

test "a walk that's cut short keeps its start and its crossings" {
  (passenger, _) =
    both(divided_road(), Query { ..query(), passenger: at(10, 10), avoid_steps: true })
  summary = "Walk 310 m (5 min) to Bakery."
  expect passenger.description(4)
    == "{summary} Start on North sidewalk; go 140 m east on North sidewalk; "
      + "cross south at the lights; go 150 m west on South sidewalk."
  expect passenger.description(2)
    == "{summary} Start on North sidewalk; ...; cross south at the lights; ..."
  expect passenger.description(0) == summary
}

test "a driver is told each turn, and the side to stop on" {
  (_, driver) = both(divided_road(), Query { ..query(), driver: at(1400, -5) })
  expect driver.description(9)
    == "Drive 1.6 km (3 min) to Library, on the right of Westbound. "
      + "Head east on Eastbound; turn left onto East Gap; turn left onto Westbound."
}

test "bends and straight joins aren't turns, but turning back is" {
  streets = [
    two_way("Elm", "0,0 100,0 100,100"),
    two_way("Elm", "100,100 100,200"),
    two_way("Oak", "100,200 100,300"),
    two_way("Ash", "100,300 200,300"),
  ]
  map = MapFile {
    ..map_of(streets, [path("Verge", "150,290 160,290")], [curb("Gate", "150,290", "Ash")]),
    drives_on: :left,
  }

  (passenger, driver) = both(map, Query { ..query(), passenger: at(150, 290), driver: at(0, 0) })
  expect passenger.description(9) == "Walk 0 m (0 min) to Gate. Start on Verge."
  summary = "Drive 550 m (1 min) to Gate, on the left of Ash."
  expect driver.description(9)
    == "{summary} Head east on Elm; continue onto Oak; turn right onto Ash; turn back on Ash."
  expect driver.description(3)
    == "{summary} Head east on Elm; ...; turn right onto Ash; turn back on Ash."
}

test "a walk isn't said to go one way when it goes another" {
  (pin, words) = each(
    (at(-5, -105), "go 92 m north on the sidewalk."),
    (at(50, -105), "follow the sidewalk for 142 m, starting west."),
  )
  map = map_of(
    [two_way("Main", "-1000,0 500,0")],
    [path("the sidewalk", "100,-100 0,-100 0,-8")],
    [curb("Cafe", "0,-8", "Main")],
  )
  (passenger, _) = both(map, Query { ..query(), passenger: pin })
  expect passenger.description(9).cut_text("; ").1 == words
}
