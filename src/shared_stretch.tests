// Streets that directly join the same two nodes.
import random
import ./asking { Asking, choice_in, keeping_cafe, query }
import ./city { City }
import ./geometry { Point }
import ./keep { Keep, NamedSpot }
import ./map_file { MapFile, Street }
import ./sketch { at, at_30_kmh, curb, map_of, one_way, path, streets_of, two_way }
import ./towns

fn route_9() -> Street {
  at_30_kmh([two_way("Route 9", "-300,400 -300,0 300,0 300,400")])[0]
}

fn main_street() -> Street {
  at_30_kmh([two_way("Main Street", "-500,0 -300,0 300,0 500,0")])[0]
}

// The test runs with the streets in both orders.
fn town(streets: [Street], cafe_street: Str = "Main Street") -> MapFile {
  map_of(
    if each(false, true) { streets.reversed() } else { copy streets },
    [path("the sidewalk", "-200,-8 0,-8 200,-8")],
    [curb("the cafe", "0,-8", cafe_street)],
  )
}

test "a car on a shared stretch stops at a curb of either street" {
  (is_one_way, name) = (each(false, true), each("Main Street", "Route 9"))
  map = town(
    [route_9(), main_street()].map(street => Street { ..street, one_way: is_one_way }),
    name,
  )
  asking = Asking { map }
  expect asking.outcome() == "the cafe, 2 s, 12 s"
  expect asking.told("driver")
    == "Drive 100 m (1 min) to the cafe, on the right of {name}. Head east on {name}."
}

test "a car on a shared stretch backs up to a curb of either street" {
  name = each("Main Street", "Route 9")
  var asking = Asking {
    map: town([route_9(), main_street()], name),
    keep: keeping_cafe(`,"may_back_up":true`),
  }

  asking.car.lon = 9.6 / 111_195.0
  expect asking.told("driver") == "Back up 10 m to the cafe, on the right of {name}."
}

// Returns the message that the map is refused with.
fn complaint(streets: [Street]) -> Text? {
  _ = City(town(streets)) catch e { return "{e}" }
  none
}

test "a map is refused if streets that share a stretch differ in speed or direction" {
  other = each(Street { ..route_9(), one_way: true }, Street { ..route_9(), speed_kmh: 50 })
  expect complaint([other, main_street()]) is some(message)
    and ["Route 9", "Main Street", "-300,0", " 300,0"].all(
      part => message.replace("\"", "").contains(part)
    )
}

test "a two-way street can't be drawn as two one-way streets on the same nodes" {
  halves = [one_way("Main Street", "-500,0 500,0"), one_way("Main Street", "500,0 -500,0")]
  expect complaint(halves) is not none
}

test "streets at different levels may differ between the same nodes" {
  expect complaint([Street { ..route_9(), one_way: true, level: -1 }, main_street()]) is none
}

test "giving a stretch of road a second name never changes a meeting" {
  set_time_limit(120s)
  var forward = 0, backward = 0
  for seed in 0..40 {
    var rng = random.new(seed)
    var map = if seed % 2 == 0 { towns.winding_town(edit rng) } else { towns.random_town(edit rng) }
    plain = City(map)
    towns.share_stretches(edit rng, edit map)
    shared = City(map)
    for spot in plain.spots {
      // The driver is up to 25 m from a stop, and faces along its lane.
      stop = spot.stops[0].place
      car = Point {
        x: stop.point.x + rng.below(5001) - 2500,
        y: stop.point.y + rng.below(5001) - 2500,
      }

      pin = plain.projection.position(spot.point)
      asked = query(
        pin,
        car: plain.projection.position(car),
        heading: plain.streets.lanes.edges[stop.edge].link.line.bearing().floor_mod(360.0),
        max_walk: 1m,
        keep: Keep {
          spot: NamedSpot { name: spot.curb.name, lat: pin.lat, lon: pin.lon },
          may_back_up: rng.below(4) != 0,
        },
      )

      choice = choice_in(plain, asked)
      expect choice_in(shared, asked) == choice
      if choice is some((_, _, _, is_backing_up)) {
        if is_backing_up { backward += 1 } else { forward += 1 }
      }
    }
  }

  expect forward > 200 and backward > 50
}

// The speed at which the street lets a car go straight from one node to the other, if it does.
fn speed_between(street: Street, from: Str, to: Str) -> Int? {
  ids = " {street.nodes.join(" ")} "
  if ids.contains(" {from} {to} ") or (not street.one_way and ids.contains(" {to} {from} ")) {
    street.speed_kmh
  } else {
    none
  }
}

test "a map is refused just when two streets at one level tell different stories of a stretch" {
  corners = ["0,0", "100,0", "100,100", "0,100"]
  var refused = 0
  for seed in 0..1000 {
    var rng = random.new(seed)
    streets = List.filled_by(3, n => {
      var ids = copy corners
      rng.shuffle(edit ids)
      Street {
        ..two_way("Street {n}", ids[..2 + rng.below(2)].join(" ")),
        one_way: rng.below(2) == 0,
        speed_kmh: [30, 30, 30, 50][rng.below(4)],
        level: rng.below(3) / 2,
      }
    })

    is_unclear = streets.any(a => streets.any(b => corners.any(from => corners.any(to => {
      (speed_between(b, from, to) is not none or speed_between(b, to, from) is not none)
        and a.level == b.level
        and speed_between(a, from, to) is some(speed)
        and speed_between(b, from, to) != speed
    }))))

    if is_unclear {
      expect streets_of(streets) fails :streets_clash(_, _, _, _)
      refused += 1
    } else {
      expect streets_of(streets) succeeds
    }
  }

  expect 200 < refused < 800
}
