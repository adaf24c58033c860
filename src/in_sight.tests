// Paths and steps whose nearest part is across a street from the pin.
import random
import ./asking { Asking, keeping_cafe }
import ./map_file { Footpath, MapFile, Street }
import ./model { Arc, Xy }
import ./sketch {
  at, at_30_kmh, cafe_town, curb, map_of, networks_of, one_way, path, point, steps, two_way,
}

fn asking(map: MapFile) -> Asking { Asking { map, pin: at(0, -28) } }

// Hotel Drive hides the sidewalk from 20 m west of the cafe to its east end.
fn hotel_town() -> MapFile {
  map_of(
    at_30_kmh([
      two_way("Main Street", "-500,0 30,0 500,0"),
      two_way("Hotel Drive", "30,0 30,-18 -10,-18"),
    ]),
    [path("the sidewalk", "-200,-8 0,-8 27,-8")],
    [curb("the cafe", "0,-8", "Main Street")],
  )
}

test "a walk begins where the sidewalk comes into sight, past the end of a street" {
  usual = hotel_town()
  expect asking(usual).outcome() == "the cafe, 39 s, 12 s"

  map = map_of(
    usual.streets + at_30_kmh([two_way("Back Lane", "500,0 500,-128 -500,-128 -500,0")]),
    usual.paths + [path("the back way", "-200,-120 0,-120 200,-120")],
    usual.curbs + [curb("the depot", "0,-120", "Back Lane")],
  )
  expect asking(map).outcome() == "the cafe, 39 s, 12 s"
  expect Asking { ..asking(map), keep: keeping_cafe() }.outcome()
    == "the cafe, 39 s, 12 s, kept:true"
}

// The flyover hides the sidewalk as far as 10 m east of the cafe.
fn flyover_town(paths: [Footpath]) -> MapFile {
  flyover = Street { ..two_way("the flyover", "-200,-218 200,182"), level: 1 }
  cafe_town(paths, at_30_kmh([flyover]))
}

test "a walk begins where the sidewalk comes out from under a flyover" {
  expect Asking { ..asking(flyover_town([])), avoid_steps: each(false, true) }.outcome()
    == "the cafe, 26 s, 12 s"
}

test "nearer steps count if any of that part of them is in sight" {
  (nodes, expected) =
    each(("-30,-28 -8,-20", "the cafe, 26 s, 12 s"), ("-12,-20 -12,-45", "no_footpath"))
  map = flyover_town([steps("the flight", nodes)])
  expect Asking { ..asking(map), avoid_steps: true }.outcome() == expected
}

// The ids of this many places within `spread` meters east, west, north or south of 0,0.
fn random_nodes(edit rng: random.Rng, count: Size, spread: Int) -> Text {
  var ids = Set<Text>()
  while ids.size < count {
    ids.add("{rng.below(2 * spread + 1) - spread},{rng.below(2 * spread + 1) - spread}")
  }

  ids.keys().join(" ")
}

fn times(place: Xy, factor: Int) -> Xy { Xy { x: place.x * factor, y: place.y * factor } }

// Looks from 0,0 at a point every 10 cm or less along the way. Returns the distance to the nearest
// one that begins or ends a run of this many in sight. The map is enlarged so that none is rounded.
fn nearest_in_sight(way: Footpath, streets: [Street], run: Size) -> Int? {
  [from, to] = way.nodes.map(id => model.place(id))[..] else panic("the way is straight")
  count = (F64(to.x - from.x).hypot(F64(to.y - from.y)) / 10.0).to_int_clamped(0, 10_000) + 1
  walls = model.driving_arcs(streets)
    .map(arc => Arc { ..arc, from: times(arc.from, count), to: times(arc.to, count) })

  var in_sight = List<Int>(), found = List<Int>()
  for i in 0..=count {
    place = Xy { x: from.x * (count - i) + to.x * i, y: from.y * (count - i) + to.y * i }
    distance = (place.x * place.x + place.y * place.y).isqrt() / count
    if distance >= 10_000 or walls.any(wall => wall.is_between(Xy { x: 0, y: 0 }, place)) {
      in_sight.clear()
    } else {
      in_sight.push(distance)
      if in_sight.size >= run { found.extend(in_sight.last_items(run)) }
    }
  }

  found.min()
}

// Two bent flyovers pass near the pin, which is at 0,0, and hide any part of a path and a flight.
test "a walk begins within half a meter of the nearest path in sight, unless steps in sight are nearer" {
  set_time_limit(120s)
  var partly_hidden = 0, refused = 0
  for seed in 0..1000 {
    var rng = random.new(seed)
    spread = [10, 40, 120][seed % 3]
    flyovers = List.filled_by(2, _ => Street {
      ..one_way("a flyover", random_nodes(edit rng, 2 + rng.below(2), spread / 2)),
      level: 1,
    })

    way = path("the path", random_nodes(edit rng, 2, spread))
    (streets, footpaths) = networks_of(flyovers, [way])
    start = footpaths.locate(streets, point(0, 0), false) else {
      expect nearest_in_sight(way, flyovers, run: 6) is none
      continue
    }

    reach = start.point.distance(point(0, 0))
    line = footpaths.all.edges[start.edge].link.line
    expect reach <= 10_000 and line.distance(start.point) <= 1
    expect not model.driving_arcs(flyovers).any(wall => {
      wall.is_between(Xy { x: 0, y: 0 }, Xy { x: start.point.x, y: start.point.y })
    })

    if nearest_in_sight(way, flyovers, run: 6) is some(nearest) { expect reach <= nearest + 50 }
    if reach > line.distance(point(0, 0)) + 50 { partly_hidden += 1 }

    flight = steps("the flight", random_nodes(edit rng, 2, spread))
    (_, with_flight) = networks_of(flyovers, [way, flight])
    if with_flight.locate(streets, point(0, 0), true) is some(step_free) {
      expect step_free.point == start.point
      if nearest_in_sight(flight, flyovers, run: 6) is some(nearest) {
        expect reach <= nearest + 50
      }
    } else {
      expect nearest_in_sight(flight, flyovers, run: 1) is some(nearest) and nearest <= reach + 50
      refused += 1
    }
  }

  expect partly_hidden > 100 and refused > 100
}
