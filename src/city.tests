import ./geometry { round }
import ./map_file { Footpath, Street }
import ./sketch { at, crossing, curb, map_of, one_way, path, point, two_way }

// Returns where the car stops for the map's first curb, and its bearing there.
fn stop(map: MapFile) -> (Point, Int) {
  city = City(map)
  place = city.spots[0].stops[0].place
  (place.point, round(city.streets.lanes.edges[place.edge].link.line.bearing()))
}

fn sidewalks() -> List<Footpath> { [path("South", "0,-8 40,-8"), path("North", "0,8 40,8")] }

test "a curb on a two-way street is served by the lane beside it" {
  elm = two_way("Elm", each("0,0 100,0", "100,0 0,0"))
  (node, drives_on, bearing) = each(
    ("40,-8", Side.right, 90),
    ("40,8", Side.right, -90),
    ("40,-8", Side.left, -90),
    ("40,8", Side.left, 90),
  )
  map = MapFile { ..map_of([elm], sidewalks(), [curb("Cafe", node, "Elm")]), drives_on }
  expect stop(map) == (point(40, 0), bearing)
}

test "a one-way street serves curbs on both sides" {
  cafe = curb("Cafe", each("40,-8", "40,8"), "Elm")
  expect stop(map_of([one_way("Elm", "100,0 0,0")], sidewalks(), [cafe])) == (point(40, 0), -90)
}

test "a curb on a divided road is served by its own half" {
  elm = [one_way("Elm", "100,5 0,5"), one_way("Elm", "0,-5 100,-5")]
  expect stop(map_of(elm, sidewalks(), [curb("Cafe", "40,-8", "Elm")])) == (point(40, -5), 90)
}

test "a curb outside a hairpin is served by the outer lane" {
  elm = two_way("Elm", each("0,0 100,0 0,20", "0,20 100,0 0,0"))
  map = map_of([elm], [path("Outer", "108,3 120,3")], [curb("Bend", "108,3", "Elm")])
  expect stop(map) == (point(100, 0), -79)
}

test "a curb outside a corner is served by the outer lane, even if the street's name changes" {
  // Oak turns off sharply to the left, or squarely to the right with the curb dead ahead.
  (oak, node, bearing) = each(("100,0 0,173", "108,3", 90), ("100,0 100,-100", "108,0", -90))
  streets = [two_way("Elm", each("0,0 100,0", "100,0 0,0")), two_way("Oak", oak)]
  map = map_of(streets, [path("Outer", "{node} 120,3")], [curb("Bend", node, "Elm")])
  expect stop(map) == (point(100, 0), bearing)
}

test "a curb in line with a dead end is served once the car has turned back" {
  map = map_of(
    [two_way("Elm", each("0,0 100,0", "100,0 0,0"))],
    [path("Gate", "108,0 120,0")],
    [curb("End", "108,0", "Elm")],
  )
  expect stop(MapFile { ..map, drives_on: each(Side.all) }) == (point(100, 0), -90)
}

test "a curb that's just inside a slight bend is served by the inner lane" {
  elm = two_way("Elm", "217,-9 218,36 220,109")
  map = map_of([elm], [path("Inner", "234,36 244,36")], [curb("Bend", "234,36", "Elm")])
  expect stop(map) == (Point { x: 21_801, y: 3_644 }, 2)
}

test "a curb at a corner is served by the street that it names, at its own level" {
  streets = [
    two_way("Elm", "0,0 48,0"),
    two_way("Oak", "48,0 48,100"),
    Street { ..two_way("Flyover", "40,-50 40,50"), level: 1 },
  ]
  expect stop(map_of(streets, sidewalks(), [curb("Cafe", "40,8", "Elm")])) == (point(40, 0), -90)
  expect stop(map_of(streets, sidewalks(), [curb("Cafe", "40,8", "Oak")])) == (point(48, 8), 180)
}

fn cafe_at(node: Str) -> City {
  streets = [two_way("Elm", "0,0 100,0"), one_way("Service", "0,5 100,5")]
  paths = sidewalks() + [crossing("Zebra", "0,-8 0,-4 0,8"), path("Park", "0,36 40,36")]
  City(map_of(streets, paths, [curb("Cafe", node, "Elm")]))
}

test "a curb that can't be used safely is refused" {
  expect cafe_at("9,9") fails :unknown_node("Cafe", "9,9")
  expect cafe_at(each("0,0", "0,-4")) fails :curb_off_path("Cafe")
  expect cafe_at("0,36") fails :curb_off_street("Cafe")
  expect cafe_at("40,8") fails :curb_by_other_street("Cafe", "Service")
}

expect City(MapFile { ..map_of([], [], []), time_zone: "Mars" }) fails :unknown_time_zone("Mars")

fn city_with(curbs: [Curb]) -> City {
  City(map_of([two_way("Elm", "0,0 100,0")], sidewalks(), curbs))
}

test "a spot is identified by its exact name, and a position within a meter of its node" {
  city = city_with([curb("Cafe", "40,8", "Elm"), curb("Cafe", "40,-8", "Elm")])
  expect city.identify("Cafe", at(40, 8)) == 0
  expect city.identify("Cafe", each(at(40, -8), at(41, -8), at(40, -9))) == 1
  expect city.identify(each("cafe", "Cafe ", ""), at(40, -8)) is none

  just_too_far = city.projection.position(Point { x: 4000, y: -901 })
  expect city.identify("Cafe", each(just_too_far, at(41, -9), at(0, 900_000))) is none
}

test "curbs that share a place can only be identified if their names differ" {
  cafe = curb("Cafe", "40,-8", "Elm")
  expect city_with([cafe, cafe]).identify("Cafe", at(40, -8)) is none
  expect city_with([cafe, Curb { ..cafe, name: "Gate" }]).identify("Gate", at(40, -8)) == 1
}
