// Curbs at bends and junctions, where several straight parts of streets are equally near.
import random
import ./asking { choice_in, query }
import ./city { City }
import ./directions
import ./geometry { Point, Segment }
import ./map_file { MapFile, Side, Street }
import ./model
import ./network { Route }
import ./pickup { Candidate, Pickup }
import ./position { Heading }
import ./sketch { at, curb, map_of, noon, path, point, two_way }
import ./towns

// A street between 0,0 and its end, which may be drawn in either direction and may be one-way.
fn arm(edit rng: random.Rng, name: Str, end: Point) -> Street {
  id = "{end.x / 100},{end.y / 100}"
  street = two_way(name, if rng.below(2) == 0 { "0,0 {id}" } else { "{id} 0,0" })
  Street { ..street, one_way: rng.below(3) == 0 }
}

fn random_point(edit rng: random.Rng, step: Int) -> Point {
  point(step * (rng.below(9) - 4), step * (rng.below(9) - 4))
}

fn is_left_of(toward: Point, other: Point) -> Bool { toward.x * other.y > toward.y * other.x }

// Elm and a second street make a corner at 0,0, which parts the ground into an inside and an
// outside.
test "the side of the car where the curb is said to be is never across a center line from it" {
  var at_corners = 0
  for seed in 0..3000 {
    var rng = random.new(seed)
    (a, b, waiting) =
      (random_point(edit rng, 40), random_point(edit rng, 40), random_point(edit rng, 3))
    if not is_left_of(a, b) { continue }
    (elm_end, other_end) = if rng.below(2) == 0 { (a, b) } else { (b, a) }
    elm = arm(edit rng, "Elm", elm_end)
    other = arm(edit rng, ["Elm", "Oak", "Oak"][rng.below(3)], other_end)
    (x, y) = (waiting.x / 100, waiting.y / 100)
    map = MapFile {
      ..map_of(
        [elm, other],
        [path("Gate", "{x},{y} {2 * x},{2 * y}")],
        [curb("Cafe", "{x},{y}", "Elm")],
      ),
      drives_on: Side.all[rng.below(2)],
    }

    // The curb may be on a street, or nearer to Oak.
    town = City(map) catch _ { continue }
    for stop in town.spots[0].stops {
      lane = town.streets.lanes.edges[stop.place.edge]
      found = Pickup {
        choice: Candidate { spot: 0, passenger_at: noon, driver_at: noon },
        pin: waiting,
        walk: Route { edges: [town.footpaths.all.edges[0]], from: waiting, to: waiting },
        drive: Route { edges: [lane], from: lane.link.line.from, to: stop.place.point },
        stop,
        verdict: :not_asked,
        is_driver_there: false,
        is_backing_up: false,
      }

      is_said_left = directions.for_driver(town, found, noon).description(0).contains("on the left")
      if not map.streets[lane.way].one_way { expect is_said_left == (map.drives_on == :left) }

      // The inside is on the left going out to a, and coming in from b.
      has_inside_on_left = lane.link.line.to == a or lane.link.line.from == b
      is_inside = is_left_of(a, waiting) and is_left_of(waiting, b)
      expect (is_said_left == has_inside_on_left) == is_inside
    }

    if town.spots[0].stops[0].place.point == point(0, 0) { at_corners += 1 }
  }

  expect at_corners > 200
}

// The length of the drive to a curb on Elm, whose passenger is already there.
fn drive_meters(streets: [Street], cafe: (Int, Int), driver: (Int, Int, Heading)) -> Int {
  (x, y) = cafe
  paths = [path("Gate", "{x},{y} {x},{y - 10}")]
  asked = query(pin: at(x, y), car: at(driver.0, driver.1), heading: driver.2)
  town = City(map_of(streets, paths, [curb("Cafe", "{x},{y}", "Elm")]))
  pickup.find(town, asked).drive.length() / 100
}

test "a car from a side street stops at the curb that faces it" {
  elm = two_way("Elm", each("-500,0 0,0 500,0", "500,0 0,0 -500,0"))
  expect drive_meters([elm, two_way("Oak", "0,0 0,300")], (0, -8), (0, 50, 180.0)) == 50
}

test "a car that's at a bend stops at the curb there" {
  elm = two_way("Elm", each("-300,0 0,0 300,200", "300,200 0,0 -300,0"))
  expect drive_meters([elm], (1, -8), (1, -3, 75.0)) == 0
}

test "a car that's at a junction may still turn there" {
  streets = [
    two_way("Oak", each("0,-300 0,0 0,300", "0,300 0,0 0,-300")),
    two_way("Elm", "0,0 500,0"),
  ]
  expect drive_meters(streets, (50, -8), (0, 0, 0.0)) == 50
}

// The same streets in the opposite order, with each two-way one drawn from its other end.
fn redrawn(map: MapFile) -> MapFile {
  streets = map.streets.reversed().map(street => {
    if street.one_way { street } else { Street { ..street, nodes: street.nodes.reversed() } }
  })

  MapFile { ..map, streets }
}

// Two places that aren't at a node may be just as good, and then the map's first is used. None of
// these towns has such a tie where it matters.
test "the order in which a map lists its streets and their nodes doesn't change a meeting" {
  set_time_limit(120s)
  var meetings = 0
  for seed in 0..60 {
    var rng = random.new(seed)
    map = towns.winding_town(edit rng)
    (town, other) = (City(map), City(redrawn(map)))
    nodes = map.streets.flat_map(street => street.nodes)
    for each in map.curbs {
      (pin, car) = (model.place(each.node), model.place(nodes[rng.below(nodes.size)]))
      asked = query(
        pin: at(pin.x / 100, pin.y / 100),
        car: at(car.x / 100, car.y / 100),
        heading: F64(rng.below(360)) + 0.5,
        max_walk: 0s,
      )

      choice = choice_in(town, asked)
      expect choice_in(other, asked) == choice
      if choice is not none { meetings += 1 }
    }
  }

  expect meetings > 500
}
