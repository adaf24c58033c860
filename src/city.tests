import ./sketch { at, crossing, curb, map_of, one_way, path, sidewalks, two_way }

fn cafe_at(node: Str) -> City {
  streets = [two_way("Elm", "0,0 100,0"), one_way("Service", "0,5 100,5")]
  paths = sidewalks() + [crossing("Zebra", "0,-8 0,-4 0,8"), path("Park", "0,36 40,36")]
  City(map_of(streets, paths, [curb("Cafe", node, "Elm")]))
}

test "a curb that can't be used safely is refused" {
  expect cafe_at("9,9") fails :unknown_node("Cafe", "9,9")
  expect cafe_at(each("0,0", "0,-4")) fails :curb_off_path("Cafe")
  expect cafe_at("0,36") fails :curb_off_street("Cafe")
  expect cafe_at("40,8") fails :curb_by_other_street("Cafe", "Service")
}

expect City(MapFile { ..map_of([], [], []), time_zone: "Mars" }) fails :unknown_time_zone("Mars")

fn city_with(curbs: [Curb]) -> City {
  City(map_of([two_way("Elm", "0,0 100,0")], sidewalks(), curbs))
}

test "a spot is identified by its exact name, and a position within a meter of its node" {
  city = city_with([curb("Cafe", "40,8", "Elm"), curb("Cafe", "40,-8", "Elm")])
  expect city.identify("Cafe", at(40, 8)) == 0
  expect city.identify("Cafe", each(at(40, -8), at(41, -8), at(40, -9))) == 1
  expect city.identify(each("cafe", "Cafe ", ""), at(40, -8)) is none

  just_too_far = city.projection.position(Point { x: 4000, y: -901 })
  expect city.identify("Cafe", each(just_too_far, at(41, -9), at(0, 900_000))) is none
}

test "curbs that share a place can only be identified if their names differ" {
  cafe = curb("Cafe", "40,-8", "Elm")
  expect city_with([cafe, cafe]).identify("Cafe", at(40, -8)) is none
  expect city_with([cafe, Curb { ..cafe, name: "Gate" }]).identify("Gate", at(40, -8)) == 1
}
