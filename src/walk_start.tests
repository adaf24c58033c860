// Where a walk begins: first on bare paths and streets, then as the passenger sees it in the reply,
// and then where a path's or a flight's nearest part is across a street from the pin.
import random
import ./asking { Asking, keeping_cafe, query }
import ./city { City }
import ./map_file { Footpath, MapFile, Street }
import ./model { Arc, Xy }
import ./pickup
import ./position { Position }
import ./sketch {
  at, at_30_kmh, cafe_town, crossing, curb, map_of, networks_of, one_way, path, point, steps,
  two_way,
}

fn elm() -> List<Street> { [two_way("Elm", "-200,0 0,0 200,0")] }

fn start(map: [Street], paths: [Footpath], pin: Point, avoid_steps: Bool = false) -> Point? {
  (streets, footpaths) = networks_of(map, paths)
  locate(footpaths, streets, pin, avoid_steps)?.point
}

test "a pin in a building goes to the nearest footpath, if that's within 100 m" {
  paths = [path("Far", "0,8 100,8"), path("Near", "60,8 60,100")]
  expect start(elm(), paths, point(40, 50)) == point(60, 50)
  expect start(elm(), paths, point(160, 100)) == point(60, 100)
  expect start(elm(), paths, point(161, 100)) is none
}

test "a pin never jumps a road to a nearer footpath" {
  paths = [
    path("South", "0,-8 100,-8"),
    path("Park", "0,60 100,60"),
    crossing("Zebra", "52,-8 52,8"),
  ]
  map = [Street { ..elm()[0], level: each(0, 1) }]
  expect start(map, paths, point(50, 2)) == point(50, 60)
  expect start(map, paths, point(50, -2)) == point(50, -8)
  expect start(map, paths, point(50, 0)) is none
}

test "a pin in the middle of a divided road has no start" {
  divided = [one_way("East", "0,0 200,0"), one_way("West", "200,14 0,14")]
  expect start(divided, [path("S", "0,-8 200,-8"), path("N", "0,22 200,22")], point(50, 7)) is none
}

test "a walk doesn't start on a bridge, or on steps that are to be avoided" {
  paths = [
    Footpath { ..path("Bridge", "51,-8 51,60"), level: 1 },
    steps("Stairs", "45,8 45,60"),
    path("North", "0,8 100,8"),
  ]
  expect start(elm(), paths, point(50, 30)) == point(45, 30)
  expect start(elm(), paths, point(50, 30), avoid_steps: true) is none
  expect start(elm(), paths, point(70, 30), avoid_steps: true) == point(70, 8)
}

test "nearer steps count only if they're on the ground, and on the pin's side of the street" {
  (flight, expected) = each<(Footpath, Point?)>(
    (steps("Behind", "50,-9 50,-20"), none),
    (Footpath { ..steps("Over", "55,-8 55,8"), crossing: true }, none),
    (Footpath { ..steps("Bridge", "50,-9 50,-20"), level: 1 }, point(80, -4)),
    (Footpath { ..steps("Subway", "50,-9 50,-20"), level: -1 }, point(80, -4)),
    (steps("Opposite", "50,4 50,20"), point(80, -4)),
    (steps("As near", "20,-2 20,-20"), point(80, -4)),
  )
  paths = [path("Alley", "80,-2 80,-60"), flight]
  expect start(elm(), paths, point(50, -4), avoid_steps: true) == expected
}

test "steps whose nearest point is across a street still count if they come into sight" {
  dead_end = [two_way("Close", "-50,5 2,5")]
  alley = path("Alley", "40,-20 40,20")
  hidden = steps("Stairs", "0,10 4,9")
  short = steps("Stairs", "0,10 20,4")
  long = steps("Stairs", "0,10 37,-1")
  expect start(dead_end, [alley, hidden], point(-2, 0), avoid_steps: true) == point(40, 0)
  expect start(dead_end, [alley, short], point(-2, 0), avoid_steps: true) is none
  expect start(dead_end, [alley, long], point(-2, 0), avoid_steps: true) is none
}

test "rounding never puts a flight nearer than a slanting ramp that begins at its top" {
  (streets, footpaths) = networks_of([], [path("Ramp", "0,0 30,20"), steps("Stairs", "0,0 20,-30")])
  for x in -700..-600 {
    for y in 950..1000 {
      expect locate(footpaths, streets, Point { x, y }, true) is not none
    }
  }
}

test "rounding never brings a start over a street from the rest of its path" {
  // The path is a millimeter south of the center line.
  (map, verge) = ([two_way("Elm", "0,0 1000,1")], [path("Verge", "1,0 1001,1")])
  for x in 500..520 { expect start(map, verge, point(x, 20)) is none }

  expect start(map, verge, point(503, -20)) == Point { x: 50_298, y: 50 }
}

test "a path that slants slowly out of a street's shadow is joined as soon as it's in sight" {
  // It begins on the shadow's edge, and takes over a meter to get a centimeter from it.
  flyover = Street { ..two_way("Flyover", "5,5 -20,5"), level: 1 }
  found =
    start([flyover], [path("Verge", "10,10 1010,1000")], point(0, 0)) else panic("it's in sight")
  expect found.distance(point(10, 10)) <= 2
}

test "a path that comes into sight counts only within 100 m" {
  flyover = Street { ..two_way("Flyover", "-200,40 30,40"), level: 1 }
  expect start([flyover], [path("Near", "0,79 200,79")], point(0, 0)) == Point { x: 5926, y: 7900 }
  expect start([flyover], [path("Far", "0,80 200,80")], point(0, -1)) is none
}

// The lengths when avoiding steps, and then when not.
fn both_ways(map: MapFile, pin: Position) -> (Text, Text) {
  (Asking { map, pin, avoid_steps: true }.lengths(), Asking { map, pin }.lengths())
}

fn flight() -> Footpath { steps("the flight", "0,-60 0,-8") }

fn ramp() -> Footpath { path("the ramp", "0,-60 40,-60 40,-8") }

test "a passenger who avoids steps isn't sent down them from the pin" {
  expect both_ways(cafe_town([flight()]), at(0, -61))
    == ("no_footpath", "the cafe, 53 m by steps, 100 m")
  expect both_ways(cafe_town([flight(), ramp()]), at(1, -40))
    == ("no_footpath", "the cafe, 33 m by steps, 100 m")
}

test "steps that are no nearer than the walk's start don't count" {
  expect both_ways(cafe_town([flight()]), at(20, -15))
    == ("the cafe, 27 m, 100 m", "the cafe, 27 m, 100 m")
  expect both_ways(cafe_town([flight(), ramp()]), at(0, -61))
    == ("the cafe, 133 m, 100 m", "the cafe, 53 m by steps, 100 m")
}

fn courtyard() -> Footpath { path("the courtyard", "-5,-30 0,-30 5,-30") }

test "a path that leads to no curb doesn't hide the curb" {
  expect both_ways(cafe_town([courtyard()]), at(0, -20))
    == ("the cafe, 12 m, 100 m", "the cafe, 12 m, 100 m")
}

test "a path that leads to a curb isn't passed over, even if that's by steps or too far" {
  expect both_ways(cafe_town([courtyard(), steps("the flight", "0,-30 0,-8")]), at(0, -31))
    == ("no_spot", "the cafe, 23 m by steps, 100 m")

  long_way = path("the long way", "5,-30 5,-500 200,-500 200,-8")
  expect both_ways(cafe_town([courtyard(), long_way]), at(0, -20)) == ("no_spot", "no_spot")
}

test "there's no footpath if the only one on the pin's side leads to no curb" {
  expect both_ways(cafe_town([path("the verge", "-5,30 5,30")]), at(0, 20))
    == ("no_footpath", "no_footpath")
}

fn street_in_the_park(level: Int) -> Street {
  Street { ..two_way("Park Road", "-500,-18 500,-18"), level }
}

test "a street keeps a pin from a path, unless it's underground" {
  (underground, in_the_way) = (street_in_the_park(each(-1, -2)), street_in_the_park(each(0, 1)))
  pin = at(0, -25)
  expect Asking { map: cafe_town(streets: [underground]), pin }.lengths() == "the cafe, 17 m, 100 m"
  expect Asking { map: cafe_town(streets: [in_the_way]), pin }.lengths() == "no_footpath"
}

test "nearer steps aren't across a street if it's underground" {
  flight = steps("the flight", "0,-19 0,-40")
  expect both_ways(cafe_town([flight], [street_in_the_park(-1)]), at(0, -15))
    == ("no_footpath", "the cafe, 7 m, 100 m")
  expect both_ways(cafe_town([flight], [street_in_the_park(each(0, 1))]), at(0, -15))
    == ("the cafe, 7 m, 100 m", "the cafe, 7 m, 100 m")
}

test "stray steps aren't started on, but they're still in the way" {
  map = cafe_town([steps("the flight", "0,-60 0,-10")])
  expect both_ways(map, at(0, -61)) == ("no_footpath", "the cafe, 53 m, 100 m")
  expect Asking { map, pin: at(0, -61) }.told("passenger")
    .contains("Start on the sidewalk, 53 m north of your pin.")
}

// The ids of this many places south of the sidewalk, each further south than the last.
fn random_nodes(edit rng: random.Rng, count: Size) -> Text {
  var y = -8
  List
    .filled_by(count, _ => {
      y -= 1 + rng.below(60 / count)
      "{rng.below(61) - 30},{y}"
    })
    .join(" ")
}

// A street off the ground, and a ramp and two flights that may pass over or under it, all at any
// angle.
fn random_ways(edit rng: random.Rng, level: Int) -> (List<Footpath>, Street) {
  var paths: List<Footpath> = [path("the ramp", "40,-8 {random_nodes(edit rng, 1)}")]
  for _ in 0..2 {
    joint = if rng.below(2) == 0 { "0,-8 " } else { "" }
    nodes = joint + random_nodes(edit rng, 2 + rng.below(2))
    paths.push(Footpath { ..steps("a flight", nodes), crossing: rng.below(4) == 0 })
  }

  (paths, Street { ..two_way("the bypass", random_nodes(edit rng, 2)), level })
}

fn random_pin(edit rng: random.Rng) -> Position { at(rng.below(81) - 40, 10 - rng.below(81)) }

test "the way from the pin meets no street but a tunnel, and no steps that are to be avoided" {
  level = each(-1, 1)
  var walks = 0
  for seed in 0..300 {
    var rng = random.new(seed)
    (paths, bypass) = random_ways(edit rng, level)
    city = City(cafe_town(paths, [bypass]))
    for _ in 0..40 {
      asked = query(pin: random_pin(edit rng), car: at(-300, 0), avoid_steps: rng.below(4) != 0)
      found = pickup.find(city, asked) catch _ { continue }
      stretch = Segment {
        from: found.pin else panic("nobody is at a spot"),
        to: found.walking_route.from,
      }

      for lane in city.streets.lanes.edges {
        if city.streets.street_of(lane).level >= 0 { expect not lane.link.line.touches(stretch) }
      }

      if not asked.avoid_steps or stretch.length() <= 2 { continue }

      // A walk may begin at the very end of a flight, and places are rounded to a centimeter.
      before_start = Segment {
        ..stretch,
        to: stretch.point_at(stretch.length() - 2, stretch.length()),
      }

      for edge in city.footpaths.all.edges {
        if city.footpaths.paths[edge.way].steps { expect not edge.link.line.touches(before_start) }
      }

      walks += 1
    }
  }

  expect walks > 2000
}

test "a tunnel that no car uses never changes a reply" {
  var walks = 0
  for seed in 0..150 {
    var rng = random.new(seed)
    (paths, tunnel) = random_ways(edit rng, -1 - seed % 3)
    (solid, hollow) = (cafe_town(paths), cafe_town(paths, [tunnel]))
    for _ in 0..20 {
      (pin, avoid_steps) = (random_pin(edit rng), rng.below(2) == 0)
      expected = Asking { map: solid, pin, avoid_steps }.reply()
      expect Asking { map: hollow, pin, avoid_steps }.reply() == expected
      if expected.contains(`"status":"ok"`) { walks += 1 }
    }
  }

  expect walks > 1000
}

// Two paths that are joined to each other, on either side of Main Street. Their ids are their own,
// so they're joined to nothing else, even where they lie on another path.
fn random_strays(edit rng: random.Rng) -> List<Footpath> {
  side = if rng.below(4) == 0 { 1 } else { -1 }
  ids = List.filled_by(3, i => "{20 * (i - rng.below(3))},{side * (8 + 20 * i)},stray")
  List.filled_by(2, i => Footpath {
    ..path("a stray", ids[i..i + 2].join(" ")),
    crossing: rng.below(6) == 0,
    level: if rng.below(6) == 0 { 1 } else { 0 },
  })
}

test "paths without steps that lead to no curb never change a reply" {
  level = each(-1, 2)  // A stray may be at level 1, where it mustn't touch a street.
  var walks = 0
  for seed in 0..150 {
    var rng = random.new(seed)
    (paths, bypass) = random_ways(edit rng, level)
    tidy = cafe_town(paths, [bypass])
    strays = random_strays(edit rng)
    untidy = cafe_town(if rng.below(2) == 0 { strays + paths } else { paths + strays }, [bypass])
    for _ in 0..20 {
      (pin, avoid_steps) = (random_pin(edit rng), rng.below(2) == 0)
      expected = Asking { map: tidy, pin, avoid_steps }.reply()
      expect Asking { map: untidy, pin, avoid_steps }.reply() == expected
      if expected.contains(`"status":"ok"`) { walks += 1 }
    }
  }

  expect walks > 1000
}

fn south_of_cafe(map: MapFile) -> Asking { Asking { map, pin: at(0, -28) } }

// Hotel Drive hides the sidewalk from 20 m west of the cafe to its east end.
fn hotel_town() -> MapFile {
  map_of(
    at_30_kmh([
      two_way("Main Street", "-500,0 30,0 500,0"),
      two_way("Hotel Drive", "30,0 30,-18 -10,-18"),
    ]),
    [path("the sidewalk", "-200,-8 0,-8 27,-8")],
    [curb("the cafe", "0,-8", "Main Street")],
  )
}

test "a walk begins where the sidewalk comes into sight, past the end of a street" {
  usual = hotel_town()
  expect south_of_cafe(usual).outcome() == "the cafe, 39 s, 12 s"

  map = map_of(
    usual.streets + at_30_kmh([two_way("Back Lane", "500,0 500,-128 -500,-128 -500,0")]),
    usual.paths + [path("the back way", "-200,-120 0,-120 200,-120")],
    usual.curbs + [curb("the depot", "0,-120", "Back Lane")],
  )
  expect south_of_cafe(map).outcome() == "the cafe, 39 s, 12 s"
  expect Asking { ..south_of_cafe(map), keep: keeping_cafe() }.outcome()
    == "the cafe, 39 s, 12 s, kept:true"
}

// The flyover hides the sidewalk as far as 10 m east of the cafe.
fn flyover_town(paths: [Footpath]) -> MapFile {
  flyover = Street { ..two_way("the flyover", "-200,-218 200,182"), level: 1 }
  cafe_town(paths, at_30_kmh([flyover]))
}

test "a walk begins where the sidewalk comes out from under a flyover" {
  expect Asking { ..south_of_cafe(flyover_town([])), avoid_steps: each(false, true) }.outcome()
    == "the cafe, 26 s, 12 s"
}

test "nearer steps count if any of that part of them is in sight" {
  (nodes, expected) =
    each(("-30,-28 -8,-20", "the cafe, 26 s, 12 s"), ("-12,-20 -12,-45", "no_footpath"))
  map = flyover_town([steps("the flight", nodes)])
  expect Asking { ..south_of_cafe(map), avoid_steps: true }.outcome() == expected
}

// The ids of this many places within `spread` meters east, west, north or south of 0,0.
fn nodes_around_pin(edit rng: random.Rng, count: Size, spread: Int) -> Text {
  var ids = Set<Text>()
  while ids.size < count {
    ids.add("{rng.below(2 * spread + 1) - spread},{rng.below(2 * spread + 1) - spread}")
  }

  ids.keys().join(" ")
}

fn times(place: Xy, factor: Int) -> Xy { Xy { x: place.x * factor, y: place.y * factor } }

// Looks from 0,0 at a point every 10 cm or less along the way. Returns the distance to the nearest
// one that begins or ends a run of this many in sight. The map is enlarged so that none is rounded.
fn nearest_in_sight(way: Footpath, streets: [Street], run: Size) -> Int? {
  [from, to] = way.nodes.map(id => model.place(id))[..] else panic("the way is straight")
  count = (F64(to.x - from.x).hypot(F64(to.y - from.y)) / 10.0).to_int_clamped(0, 10_000) + 1
  walls = model.driving_arcs(streets)
    .map(arc => Arc { ..arc, from: times(arc.from, count), to: times(arc.to, count) })

  var in_sight = List<Int>(), found = List<Int>()
  for i in 0..=count {
    place = Xy { x: from.x * (count - i) + to.x * i, y: from.y * (count - i) + to.y * i }
    distance = (place.x * place.x + place.y * place.y).isqrt() / count
    if distance >= 10_000 or walls.any(wall => wall.is_between(Xy { x: 0, y: 0 }, place)) {
      in_sight.clear()
    } else {
      in_sight.push(distance)
      if in_sight.size >= run { found.extend(in_sight.last_items(run)) }
    }
  }

  found.min()
}

// Two bent flyovers pass near the pin, which is at 0,0, and hide any part of a path and a flight.
test "a walk begins within half a meter of the nearest path in sight, unless steps in sight are nearer" {
  set_time_limit(120s)
  var partly_hidden = 0, refused = 0
  for seed in 0..1000 {
    var rng = random.new(seed)
    spread = [10, 40, 120][seed % 3]
    flyovers = List.filled_by(2, _ => Street {
      ..one_way("a flyover", nodes_around_pin(edit rng, 2 + rng.below(2), spread / 2)),
      level: 1,
    })

    way = path("the path", nodes_around_pin(edit rng, 2, spread))
    (streets, footpaths) = networks_of(flyovers, [way])
    start = locate(footpaths, streets, point(0, 0), false) else {
      expect nearest_in_sight(way, flyovers, run: 6) is none
      continue
    }

    reach = start.point.distance(point(0, 0))
    line = footpaths.all.edges[start.edge].link.line
    expect reach <= 10_000 and line.distance(start.point) <= 1
    expect not model.driving_arcs(flyovers).any(wall => {
      wall.is_between(Xy { x: 0, y: 0 }, Xy { x: start.point.x, y: start.point.y })
    })

    if nearest_in_sight(way, flyovers, run: 6) is some(nearest) { expect reach <= nearest + 50 }
    if reach > line.distance(point(0, 0)) + 50 { partly_hidden += 1 }

    flight = steps("the flight", nodes_around_pin(edit rng, 2, spread))
    (_, with_flight) = networks_of(flyovers, [way, flight])
    if locate(with_flight, streets, point(0, 0), true) is some(step_free) {
      expect step_free.point == start.point
      if nearest_in_sight(flight, flyovers, run: 6) is some(nearest) {
        expect reach <= nearest + 50
      }
    } else {
      expect nearest_in_sight(flight, flyovers, run: 1) is some(nearest) and nearest <= reach + 50
      refused += 1
    }
  }

  expect partly_hidden > 100 and refused > 100
}
