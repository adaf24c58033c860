// Streets that directly join the same two nodes.
import ./asking { Asking, keeping_cafe }
import ./city { City }
import ./map_file { MapFile, Street }
import ./sketch { at, at_30_kmh, curb, map_of, one_way, path, two_way }

fn route_9() -> Street {
  at_30_kmh([two_way("Route 9", "-300,400 -300,0 300,0 300,400")])[0]
}

fn main_street() -> Street {
  at_30_kmh([two_way("Main Street", "-500,0 -300,0 300,0 500,0")])[0]
}

// The test runs with the streets in both orders.
fn town(streets: [Street], cafe_street: Str = "Main Street") -> MapFile {
  map_of(
    if each(false, true) { streets.reversed() } else { copy streets },
    [path("the sidewalk", "-200,-8 0,-8 200,-8")],
    [curb("the cafe", "0,-8", cafe_street)],
  )
}

test "a car on a shared stretch stops at a curb of either street" {
  (is_one_way, name) = (each(false, true), each("Main Street", "Route 9"))
  map = town(
    [route_9(), main_street()].map(street => Street { ..street, one_way: is_one_way }),
    name,
  )
  asking = Asking { map, pin: at(0, -10), car: at(-100, 0), keep: none }
  expect asking.outcome() == "the cafe, 2 s, 12 s"
  expect asking.told("driver")
    == "Drive 100 m (1 min) to the cafe, on the right of {name}. Head east on {name}."
}

test "a car on a shared stretch backs up to a curb of either street" {
  name = each("Main Street", "Route 9")
  var asking = Asking {
    map: town([route_9(), main_street()], name),
    pin: at(0, -10),
    keep: keeping_cafe(`,"may_back_up":true`),
  }

  asking.car.lon = 9.6 / 111_195.0
  expect asking.told("driver") == "Back up 10 m to the cafe, on the right of {name}."
}

// Returns the message that the map is refused with.
fn complaint(streets: [Street]) -> Text? {
  _ = City(town(streets)) catch e { return "{e}" }
  none
}

test "a map is refused if streets that share a stretch differ in speed or direction" {
  other = each(Street { ..route_9(), one_way: true }, Street { ..route_9(), speed_kmh: 50 })
  expect complaint([other, main_street()]) is some(message)
    and ["Route 9", "Main Street", "-300,0", " 300,0"].all(
      part => message.replace("\"", "").contains(part)
    )
}

test "a two-way street can't be drawn as two one-way streets on the same nodes" {
  halves = [one_way("Main Street", "-500,0 500,0"), one_way("Main Street", "500,0 -500,0")]
  expect complaint(halves) is not none
}

test "streets at different levels may differ between the same nodes" {
  expect complaint([Street { ..route_9(), one_way: true, level: -1 }, main_street()]) is none
}
