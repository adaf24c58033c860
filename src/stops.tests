// Where a car stops: first for simple curbs, then at bends and junctions, where several parts of
// streets are equally near, and then where a street changes between two-way and one-way.
import random
import ./asking { Asking, choice_in, keeping, query }
import ./candidates { Candidate }
import ./city { City }
import ./directions
import ./driving { Drive }
import ./geometry { Segment, round }
import ./map_file { MapFile, Street }
import ./model
import ./network { Route }
import ./pickup { Pickup }
import ./position { Heading }
import ./sketch { at, at_30_kmh, curb, map_of, noon, one_way, path, point, sidewalks, two_way }
import ./towns

// Returns where the car stops for the map's first curb, and its bearing there.
fn first_stop(map: MapFile) -> (Point, Int) {
  city = City(map)
  place = city.spots[0].stops[0].place
  (place.point, round(city.streets.lanes.edges[place.edge].link.line.bearing()))
}

test "a curb on a two-way street is served by the lane beside it" {
  elm = two_way("Elm", each("0,0 100,0", "100,0 0,0"))
  (node, drives_on, bearing) = each(
    ("40,-8", Side.right, 90),
    ("40,8", Side.right, -90),
    ("40,-8", Side.left, -90),
    ("40,8", Side.left, 90),
  )
  map = MapFile { ..map_of([elm], sidewalks(), [curb("Cafe", node, "Elm")]), drives_on }
  expect first_stop(map) == (point(40, 0), bearing)
}

test "a one-way street serves curbs on both sides" {
  cafe = curb("Cafe", each("40,-8", "40,8"), "Elm")
  expect first_stop(map_of([one_way("Elm", "100,0 0,0")], sidewalks(), [cafe]))
    == (point(40, 0), -90)
}

test "a curb on a divided road is served by its own half" {
  elm = [one_way("Elm", "100,5 0,5"), one_way("Elm", "0,-5 100,-5")]
  expect first_stop(map_of(elm, sidewalks(), [curb("Cafe", "40,-8", "Elm")])) == (point(40, -5), 90)
}

test "a curb outside a hairpin is served by the outer lane" {
  elm = two_way("Elm", each("0,0 100,0 0,20", "0,20 100,0 0,0"))
  map = map_of([elm], [path("Outer", "108,3 120,3")], [curb("Bend", "108,3", "Elm")])
  expect first_stop(map) == (point(100, 0), -79)
}

test "a curb outside a corner is served by the outer lane, even if the street's name changes" {
  // Oak turns off sharply to the left, or squarely to the right with the curb dead ahead.
  (oak, node, bearing) = each(("100,0 0,173", "108,3", 90), ("100,0 100,-100", "108,0", -90))
  streets = [two_way("Elm", each("0,0 100,0", "100,0 0,0")), two_way("Oak", oak)]
  map = map_of(streets, [path("Outer", "{node} 120,3")], [curb("Bend", node, "Elm")])
  expect first_stop(map) == (point(100, 0), bearing)
}

test "a curb in line with a dead end is served once the car has turned back" {
  map = map_of(
    [two_way("Elm", each("0,0 100,0", "100,0 0,0"))],
    [path("Gate", "108,0 120,0")],
    [curb("End", "108,0", "Elm")],
  )
  expect first_stop(MapFile { ..map, drives_on: each(Side.all) }) == (point(100, 0), -90)
}

test "a curb that's just inside a slight bend is served by the inner lane" {
  elm = two_way("Elm", "217,-9 218,36 220,109")
  map = map_of([elm], [path("Inner", "234,36 244,36")], [curb("Bend", "234,36", "Elm")])
  expect first_stop(map) == (Point { x: 21_801, y: 3_644 }, 2)
}

test "a curb at a corner is served by the street that it names, at its own level" {
  streets = [
    two_way("Elm", "0,0 48,0"),
    two_way("Oak", "48,0 48,100"),
    Street { ..two_way("Flyover", "40,-50 40,50"), level: 1 },
  ]
  expect first_stop(map_of(streets, sidewalks(), [curb("Cafe", "40,8", "Elm")]))
    == (point(40, 0), -90)
  expect first_stop(map_of(streets, sidewalks(), [curb("Cafe", "40,8", "Oak")]))
    == (point(48, 8), 180)
}

// A street between 0,0 and its end, which may be drawn in either direction and may be one-way.
fn arm(edit rng: random.Rng, name: Str, end: Point) -> Street {
  id = "{end.x / 100},{end.y / 100}"
  street = two_way(name, if rng.below(2) == 0 { "0,0 {id}" } else { "{id} 0,0" })
  Street { ..street, one_way: rng.below(3) == 0 }
}

fn random_point(edit rng: random.Rng, step: Int) -> Point {
  point(step * (rng.below(9) - 4), step * (rng.below(9) - 4))
}

fn is_left_of(toward: Point, other: Point) -> Bool { toward.x * other.y > toward.y * other.x }

// Elm and a second street make a corner at 0,0, which parts the ground into an inside and an
// outside.
test "the side of the car where the curb is said to be is never across a center line from it" {
  var at_corners = 0
  for seed in 0..3000 {
    var rng = random.new(seed)
    (a, b, waiting) =
      (random_point(edit rng, 40), random_point(edit rng, 40), random_point(edit rng, 3))
    if not is_left_of(a, b) { continue }
    (elm_end, other_end) = if rng.below(2) == 0 { (a, b) } else { (b, a) }
    elm = arm(edit rng, "Elm", elm_end)
    other = arm(edit rng, ["Elm", "Oak", "Oak"][rng.below(3)], other_end)
    (x, y) = (waiting.x / 100, waiting.y / 100)
    map = MapFile {
      ..map_of(
        [elm, other],
        [path("Gate", "{x},{y} {2 * x},{2 * y}")],
        [curb("Cafe", "{x},{y}", "Elm")],
      ),
      drives_on: Side.all[rng.below(2)],
    }

    // The curb may be on a street, or nearer to Oak.
    town = City(map) catch _ { continue }
    for stop in town.spots[0].stops {
      lane = town.streets.lanes.edges[stop.place.edge]
      found = Pickup {
        choice: Candidate {
          spot: 0,
          passenger_at: noon,
          driver_at: noon,
          drive: Drive { stop, ms: 0 },
        },
        pin: waiting,
        walking_route: Route { edges: [town.footpaths.all.edges[0]], from: waiting, to: waiting },
        driving_route: Route { edges: [lane], from: lane.link.line.from, to: stop.place.point },
        verdict: :not_asked,
        is_driver_there: false,
      }

      is_said_left = directions.for_driver(town, found, noon).description(0).contains("on the left")
      if not map.streets[lane.way].one_way { expect is_said_left == (map.drives_on == :left) }

      // The inside is on the left going out to a, and coming in from b.
      has_inside_on_left = lane.link.line.to == a or lane.link.line.from == b
      is_inside = is_left_of(a, waiting) and is_left_of(waiting, b)
      expect (is_said_left == has_inside_on_left) == is_inside
    }

    if town.spots[0].stops[0].place.point == point(0, 0) { at_corners += 1 }
  }

  expect at_corners > 200
}

// The length of the drive to a curb on Elm, whose passenger is already there.
fn drive_meters(streets: [Street], cafe: (Int, Int), driver: (Int, Int, Heading)) -> Int {
  (x, y) = cafe
  paths = [path("Gate", "{x},{y} {x},{y - 10}")]
  asked = query(pin: at(x, y), car: at(driver.0, driver.1), heading: driver.2)
  town = City(map_of(streets, paths, [curb("Cafe", "{x},{y}", "Elm")]))
  pickup.find(town, asked).driving_route.length() / 100
}

test "a car from a side street stops at the curb that faces it" {
  elm = two_way("Elm", each("-500,0 0,0 500,0", "500,0 0,0 -500,0"))
  expect drive_meters([elm, two_way("Oak", "0,0 0,300")], (0, -8), (0, 50, 180.0)) == 50
}

test "a car that's at a bend stops at the curb there" {
  elm = two_way("Elm", each("-300,0 0,0 300,200", "300,200 0,0 -300,0"))
  expect drive_meters([elm], (1, -8), (1, -3, 75.0)) == 0
}

test "a car that's at a junction may still turn there" {
  streets = [
    two_way("Oak", each("0,-300 0,0 0,300", "0,300 0,0 0,-300")),
    two_way("Elm", "0,0 500,0"),
  ]
  expect drive_meters(streets, (50, -8), (0, 0, 0.0)) == 50
}

// The same streets in the opposite order, with each two-way one drawn from its other end.
fn redrawn(map: MapFile) -> MapFile {
  streets = map.streets.reversed().map(street => {
    if street.one_way { street } else { Street { ..street, nodes: street.nodes.reversed() } }
  })

  MapFile { ..map, streets }
}

// Two places that aren't at a node may be just as good, and then the map's first is used. None of
// these towns has such a tie where it matters.
test "the order in which a map lists its streets and their nodes doesn't change a meeting" {
  set_time_limit(120s)
  var meetings = 0
  for seed in 0..60 {
    var rng = random.new(seed)
    map = towns.winding_town(edit rng)
    (town, other) = (City(map), City(redrawn(map)))
    nodes = map.streets.flat_map(street => street.nodes)
    for each in map.curbs {
      (pin, car) = (model.place(each.node), model.place(nodes[rng.below(nodes.size)]))
      asked = query(
        pin: at(pin.x / 100, pin.y / 100),
        car: at(car.x / 100, car.y / 100),
        heading: F64(rng.below(360)) + 0.5,
        max_walk: 0s,
      )

      choice = choice_in(town, asked)
      expect choice_in(other, asked) == choice
      if choice is not none { meetings += 1 }
    }
  }

  expect meetings > 500
}

// Main Street has a one-way part and a two-way part. The test runs with either listed first.
fn main_street(
  one_way_nodes: Str,
  sidewalk: Str,
  curbs: [Curb],
  two_way_nodes: Str = "-500,0 0,0",
) -> MapFile {
  parts = at_30_kmh([two_way("Main Street", two_way_nodes), one_way("Main Street", one_way_nodes)])
  map_of(
    if each(false, true) { parts.reversed() } else { parts },
    [path("the sidewalk", sidewalk)],
    curbs,
  )
}

fn cafe(node: Str) -> Curb { curb("the cafe", node, "Main Street") }

test "a car that turns into the one-way part stops at the curb outside the corner" {
  curbs = [cafe("4,7"), curb("the depot", "8,-200", "Main Street")]
  map = main_street("0,0 0,-500", "-200,8 4,7 7,4 8,-200", curbs[..each(1, 2)])
  asking = Asking { map, pin: at(6, 9) }
  expect asking.outcome() == "the cafe, 3 s, 12 s"
  expect asking.told("driver").contains("on the left")
  expect Asking { ..asking, keep: keeping("the cafe", at(4, 7)) }.outcome()
    == "the cafe, 3 s, 12 s, kept:true"
}

test "a car that drives straight on into the one-way part stops on either side" {
  map = main_street("0,0 500,0", "-200,8 0,8 200,8", [cafe("0,8")])
  asking = Asking { map, pin: at(0, 10) }
  expect asking.outcome() == "the cafe, 2 s, 12 s"
  expect asking.told("driver").contains("on the left")
}

test "where a street stops being one-way, a car from either part stops at the curb" {
  map = main_street("-500,0 0,0", "-200,8 0,8 200,8", [cafe("0,8")], two_way_nodes: "0,0 500,0")
  (car, heading, side) = each((at(-100, 0), 90, "left"), (at(100, 0), 270, "right"))
  asking = Asking { map, pin: at(0, 10), car, heading }
  expect asking.outcome() == "the cafe, 2 s, 12 s"
  expect asking.told("driver").contains("on the {side}")
}

test "short of that node, a car still stops only on its own side" {
  map = main_street("0,0 500,0", "-200,8 -20,8 200,8", [cafe("-20,8")])
  expect Asking { map, pin: at(-20, 10) }.outcome() == "no_spot"
}

test "a curb that's a hair along the one-way part is served by it" {
  var map = main_street("0,0 500,0", "-200,8 0,8 200,8", [cafe("0,8")])
  map.nodes["0,8"].lon = 0.2 / 111_195.0
  expect Asking { map, pin: at(0, 10), car: at(-99, 0) }.outcome() == "the cafe, 2 s, 12 s"
}

test "a curb inside the corner is served by both parts, if it's as near to each" {
  map = main_street("0,-500 0,0", "-200,-8 -8,-8", [cafe("-8,-8")])
  (car, heading, side) = each((at(-100, 0), 90, "right"), (at(0, -100), 0, "left"))
  asking = Asking { map, pin: at(-8, -8), car, heading }
  expect asking.outcome() == "the cafe, 0 s, 12 s"
  expect asking.told("driver").contains("on the {side}")
}

test "a driver who's there is in the one-way part, and one on the two-way part may back up" {
  map = main_street("0,0 500,0", "-200,8 0,8 200,8", [cafe("0,8")])
  (more, words) = each(
    (`,"driver_there":true`, "Wait at the cafe, on the left of Main Street."),
    (`,"may_back_up":true`, "Back up 10 m to the cafe, on the right of Main Street."),
  )
  keep = keeping("the cafe", at(0, 8), more)
  expect Asking { map, pin: at(0, 10), car: at(-10, 0), heading: 270, keep }.told("driver") == words
}

test "a one-way part doesn't serve a curb that's across another street from it" {
  usual = main_street("0,0 0,-500", "-200,8 0,8 200,8", [cafe("0,8")])
  map = map_of(usual.streets + [one_way("Oak", "0,0 500,0")], usual.paths, usual.curbs)
  expect Asking { map, pin: at(0, 10) }.outcome() == "no_spot"
}

test "the map's order doesn't choose between two parts that are both across another street" {
  parts = [two_way("Elm", "0,0 -300,-400"), one_way("Elm", "0,0 300,-400")]
  map = map_of(
    (if each(false, true) { parts.reversed() } else { copy parts[..] })
      + [two_way("Oak", "-500,0 0,0 500,0")],
    [path("the sidewalk", "0,8 200,8")],
    [curb("the cafe", "0,8", "Elm")],
  )
  expect Asking { map, pin: at(0, 8), car: at(-60, -80), heading: 37 }.outcome()
    == "the cafe, 0 s, 10 s"
}

fn random_place(edit rng: random.Rng, step: Int) -> (Int, Int) {
  (step * (rng.below(9) - 4), step * (rng.below(9) - 4))
}

// Elm's two parts meet at 0,0 at any angle, and either may be one-way toward that node or away from
// it. This asks only what a driver would see, and not which lane serves the curb.
test "a car that comes to where its street becomes one-way, or stops being, meets at the curb there" {
  set_time_limit(120s)
  var meetings = 0
  for seed in 0..1500 {
    var rng = random.new(seed)
    ends = [random_place(edit rng, 40), random_place(edit rng, 40)]
    (x, y) = random_place(edit rng, 3)
    [(ax, ay), (bx, by)] = ends
    is_overlapping = ax * by == ay * bx and ax * bx + ay * by >= 0
    is_nearest_to_node = ends.all(((east, north)) => east * x + north * y <= 0)
    if (x, y) == (0, 0) or is_overlapping or not is_nearest_to_node { continue }

    is_inward = rng.below(2) == 0
    parts = [
      two_way("Elm", if rng.below(2) == 0 { "0,0 {ax},{ay}" } else { "{ax},{ay} 0,0" }),
      one_way("Elm", if is_inward { "{bx},{by} 0,0" } else { "0,0 {bx},{by}" }),
    ]

    gate = path("the gate", "{x},{y} {2 * x},{2 * y}")
    map = MapFile {
      ..map_of(parts[..], [gate], [curb("the cafe", "{x},{y}", "Elm")]),
      drives_on: Side.all[rng.below(2)],
    }

    // The car is halfway along a part, and goes 10 m a second.
    for (east, north) in ends[..1 + Int(is_inward)] {
      to_node = Segment { from: point(east / 2, north / 2), to: point(0, 0) }
      heading = round(to_node.bearing()).floor_mod(360)
      asking = Asking { map, pin: at(x, y), car: at(east / 2, north / 2), heading }
      expect asking.outcome() == "the cafe, 0 s, {to_node.length().ceil_div(1000)} s"
      expect Asking { ..asking, map: MapFile { ..map, streets: map.streets.reversed() } }.reply()
        == asking.reply()
      meetings += 1
    }
  }

  expect meetings > 500
}
