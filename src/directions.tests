import random
import ./asking { Asking, query }
import ./map_file { Footpath, MapFile }
import ./model
import ./pickup { Query }
import ./sketch { at, at_30_kmh, crossing, curb, divided_road, map_of, noon, path, steps, two_way }
import ./towns

fn both(map: MapFile, asked: Query) -> (Directions, Directions) {
  town = City(map)
  found = pickup.find(town, asked)
  (for_passenger(town, found, noon), for_driver(town, found, noon))
}

test "each is told how far, how long and which way" {
  (passenger, driver) = both(divided_road(), query())
  expect (passenger.seconds, passenger.meters, driver.seconds, driver.meters) == (48, 40, 60, 600)
  expect passenger.description(9)
    == "Walk 40 m (1 min) to Bakery. Start on North sidewalk, 10 m south of your pin; "
      + "go 10 m west on North sidewalk; take the steps south at the footbridge."
  expect driver.description(9)
    == "Drive 600 m (1 min) to Bakery, on the right of Eastbound. Head east on Eastbound."
}

test "a walk that's cut short keeps its start and its crossings" {
  (passenger, _) = both(divided_road(), query(pin: at(10, 10), avoid_steps: true))
  summary = "Walk 310 m (5 min) to Bakery."
  expect passenger.description(4)
    == "{summary} Start on North sidewalk; go 140 m east on North sidewalk; "
      + "cross south at the lights; go 150 m west on South sidewalk."
  expect passenger.description(2)
    == "{summary} Start on North sidewalk; ...; cross south at the lights; ..."
  expect passenger.description(0) == summary
}

test "a driver is told each turn, and the side to stop on" {
  (_, driver) = both(divided_road(), query(car: at(1400, -5)))
  expect driver.description(9)
    == "Drive 1.6 km (3 min) to Library, on the right of Westbound. "
      + "Head east on Eastbound; turn left onto East Gap; turn left onto Westbound."
}

test "bends and straight joins aren't turns, but turning back is" {
  streets = [
    two_way("Elm", "0,0 100,0 100,100"),
    two_way("Elm", "100,100 100,200"),
    two_way("Oak", "100,200 100,300"),
    two_way("Ash", "100,300 200,300"),
  ]
  map = MapFile {
    ..map_of(streets, [path("Verge", "150,290 160,290")], [curb("Gate", "150,290", "Ash")]),
    drives_on: :left,
  }

  (passenger, driver) = both(map, query(pin: at(150, 290), car: at(0, 0)))
  expect passenger.description(9) == "Walk 0 m (0 min) to Gate. Start on Verge."
  summary = "Drive 550 m (1 min) to Gate, on the left of Ash."
  expect driver.description(9)
    == "{summary} Head east on Elm; continue onto Oak; turn right onto Ash; turn back on Ash."
  expect driver.description(3)
    == "{summary} Head east on Elm; ...; turn right onto Ash; turn back on Ash."
}

test "a walk isn't said to go one way when it goes another" {
  (pin, words) = each(
    (at(-5, -105), "go 92 m north on the sidewalk."),
    (at(50, -105), "follow the sidewalk for 142 m, starting west."),
  )
  map = map_of(
    [two_way("Main", "-1000,0 500,0")],
    [path("the sidewalk", "100,-100 0,-100 0,-8")],
    [curb("Cafe", "0,-8", "Main")],
  )
  (passenger, _) = both(map, query(pin))
  expect passenger.description(9).cut_text("; ").1 == words
}

// Paths that wind away south from a curb at 0,-8, and the way to go back along them from each
// meter.
fn random_zigzag(edit rng: random.Rng) -> (List<Footpath>, Map<(Int, Int), Text>) {
  var paths = List<Footpath>(), ways_back = Map<(Int, Int), Text>(), x = 0, y = -8
  for part in 0..8 {
    from = "{x},{y}"
    east = if part % 2 == 0 { 0 } else { rng.below(3) - 1 }
    for _ in 0..1 + rng.below(20) {
      if east == 0 { y -= 1 } else { x += east }
      ways_back[(x, y)] = ["east", "north", "west"][east + 1]
    }

    if part == 0 or rng.below(4) == 0 {
      paths.push(path(["Ash", "Elm"][rng.below(2)], "{from} {x},{y}"))
    } else {
      paths[paths.size - 1].nodes.push("{x},{y}")
    }
  }

  (if rng.below(2) == 0 { paths } else { paths.reversed() }, ways_back)
}

test "a passenger who does just as they're told keeps to the path, and ends at the curb" {
  for seed in 0..500 {
    var rng = random.new(seed)
    (paths, ways_back) = random_zigzag(edit rng)
    town = City(map_of([two_way("Main", "-1000,0 500,0")], paths, [curb("Cafe", "0,-8", "Main")]))
    found = pickup.find(town, query(pin: at(rng.below(61) - 30, -1 - rng.below(90))))
    var x = found.walking_route.from.x / 100, y = found.walking_route.from.y / 100
    for instruction in for_passenger(town, found, noon).instructions[1..] {
      (count, toward, is_straight) = match instruction.text.words().list()[..] {
        ["go", count, "m", toward, "on", _] => (count, toward, true)
        ["follow", _, "for", count, "m,", "starting", toward] => (count, toward, false)
        else => panic("{instruction.text} isn't understood")
      }

      for meter in 0..(count.to_int() else panic("{count} isn't a length")) {
        way_back = ways_back.get((x, y)) else panic("they've gone past the curb")
        if is_straight or meter == 0 { expect toward == way_back }
        if way_back == "north" { y += 1 } else if way_back == "east" { x += 1 } else { x -= 1 }
      }
    }

    expect (x, y) == (0, -8)
  }
}

test "a driver is told to turn where a street meets itself" {
  map = map_of(
    [two_way("Elm", "0,0 100,0 200,0 200,100 100,100 100,0")],
    [path("Verge", "108,50 108,60")],
    [curb("Gate", "108,50", "Elm")],
  )
  (_, driver) = both(map, query(pin: at(108, 50), car: at(20, 0)))
  expect driver.description(9)
    == "Drive 130 m (1 min) to Gate, on the right of Elm. Head east on Elm; turn left onto Elm."
}

// How many times the route turns by over 35° where it could have gone some other way.
fn turns_by_choice(route: Route, arcs: [model.Arc]) -> Int {
  List.filled_by(route.edges.size - 1, i => i + 1).count(i => {
    Segment { from: a, to: b } = route.edges[i - 1].link.line
    c = route.edges[i].link.line.to
    dot = (b.x - a.x) * (c.x - b.x) + (b.y - a.y) * (c.y - b.y)
    F64(dot) < 0.819 * F64(a.distance(b) * b.distance(c)) and arcs.any(arc => {
      (arc.from.x, arc.from.y) == (b.x, b.y)
        and [a, c].all(end => (arc.to.x, arc.to.y) != (end.x, end.y))
    })
  })
}

test "a driver is told of every turn that's a choice, in winding towns" {
  set_time_limit(120s)
  var turns = 0
  for seed in 0..60 {
    var rng = random.new(seed)
    map = towns.winding_town(edit rng)
    town = City(map)
    for _ in 0..30 {
      asked = query(
        pin: at(rng.below(300), rng.below(300)),
        car: at(rng.below(300), rng.below(300)),
        heading: F64(rng.below(360)),
      )

      found = pickup.find(town, asked) catch _ { continue }
      needed = turns_by_choice(found.driving_route, model.driving_arcs(map.streets))
      told = for_driver(town, found, noon).instructions.count(each => each.text.starts_with("turn"))
      expect told >= needed
      turns += needed
    }
  }

  expect turns > 500
}

test "a single step is mentioned" {
  var map = map_of(
    [two_way("Main", "-1000,0 500,0")],
    [path("Lane", "0,-8 0,-20"), steps("the gate", "0,-20 0,-21"), path("Yard", "0,-21 0,-50")],
    [curb("Cafe", "0,-8", "Main")],
  )
  map.nodes["0,-21"].lat = -20.3 / 111_195.0
  (passenger, _) = both(map, query(pin: at(0, -50)))
  expect passenger.description(9).contains("; take the steps north at the gate; ")
}

test "a crossing that has steps is told as both, and is avoided as steps" {
  gate = Footpath { ..crossing("the gate", "0,-8 0,8"), steps: true }
  map = map_of(
    at_30_kmh([two_way("Main Street", "-500,0 500,0")]),
    [path("the south side", "-50,-8 0,-8"), gate, path("the north side", "0,8 50,8")],
    [curb("the cafe", "50,8", "Main Street")],
  )
  asking = Asking { map, pin: at(-10, -8), car: at(150, 0), heading: 270 }
  expect asking.outcome() == "the cafe, 74 s, 12 s"
  expect asking.told("passenger").contains("cross north by the steps at the gate")
  expect Asking { ..asking, avoid_steps: true }.outcome() == "no_spot"
}

test "all the steps and crossings of a walk are named, however short they are" {
  for seed in 0..200 {
    var rng = random.new(seed)
    paths = [path("Lane", "0,-8 0,-10")]
      + List.filled_by(6, i => Footpath {
        ..path("Part {i}", "0,{-10 - i} 0,{-11 - i}"),
        steps: rng.below(3) == 0,
        crossing: rng.below(3) == 0,
      })
      + [path("Yard", "0,-16 0,-50")]

    var map = map_of([two_way("Main", "-1000,0 500,0")], paths, [curb("Cafe", "0,-8", "Main")])
    var centimeters = 1000
    for y in 11..=16 {
      centimeters += 1 + rng.below(100)
      map.nodes["0,{-y}"].lat = F64(-centimeters) / 11_119_500.0
    }

    words = both(map, query(pin: at(0, -50))).0.description(12)
    for each in paths {
      expect words.contains("at {each.name}") == (each.steps or each.crossing)
    }
  }
}

// Twelve numbered paths of 10 m, which go east and north by turns from 0,-108 to 60,-48.
fn dozen_paths(name: Str, level: Int) -> List<Footpath> {
  corners = List.filled_by(13, i => "{10 * ((i + 1) / 2)},{-108 + 10 * (i / 2)}")
  List.filled_by(12, i => Footpath { ..path("{name} {i + 1}", corners[i..i + 2].join(" ")), level })
}

test "a long way through halls doesn't crowd out the steps and the crossing" {
  halls = dozen_paths("Hall", each(-1, 0, 1))
  map = map_of(
    at_30_kmh([two_way("Main Street", "-500,0 500,0")]),
    [path("the forecourt", "0,-118 0,-108")] + halls + [
      steps("the stairs", "60,-48 60,-8"),
      crossing("the lights", "60,-8 60,8"),
      path("the sidewalk", "60,8 80,8"),
    ],
    [curb("the cafe", "80,8", "Main Street")],
  )
  asking = Asking { map, pin: at(0, -118), car: at(200, 0), heading: 270 }
  expect asking.outcome() == "the cafe, 197 s, 15 s"
  words = asking.told("passenger")
  expect words.contains("Start on the forecourt")
  expect words.contains("take the steps north at the stairs; cross north at the lights")
}

test "a part of a walk that's off the ground is told before the parts that are on it" {
  link = Footpath { ..path("the link", "60,-48 60,8"), level: each(-1, 1) }
  map = map_of(
    at_30_kmh([two_way("Main Street", "-500,0 500,0")]),
    dozen_paths("Lane", 0) + [link, path("the sidewalk", "60,8 100,8")],
    [curb("the cafe", "100,8", "Main Street")],
  )
  asking = Asking { map, pin: at(0, -108), car: at(280, 0), heading: 270 }
  expect asking.outcome() == "the cafe, 173 s, 22 s"
  expect asking.told("passenger")
    .ends_with("go 10 m north on Lane 10; ...; go 56 m north on the link; ...")
}

test "no other part of a walk is told while its start, a crossing or steps are left out" {
  for seed in 0..200 {
    var rng = random.new(seed)
    count = 1 + rng.below(20)
    parts = List.filled_by(count, i => Footpath {
      ..path("Part {i}!", "0,{-10 - 5 * i} 0,{-15 - 5 * i}"),
      steps: rng.below(6) == 0,
      crossing: rng.below(6) == 0,
      level: rng.below(3) - 1,
    })

    end = -10 - 5 * count
    paths = parts + [path("Lane", "0,-8 0,-10"), path("Yard", "0,{end} 0,{end - 5}")]
    map = map_of([two_way("Main", "-1000,0 500,0")], paths, [curb("Cafe", "0,-8", "Main")])
    (passenger, _) = both(map, query(pin: at(0, end - 5)))
    vital = parts.filter(part => part.steps or part.crossing)
    for room in 1..=12 {
      words = passenger.description(room)
      expect words.contains("Start on Yard")
      expect vital.count(part => words.contains(part.name)) == min(vital.size, room - 1)
    }
  }
}
