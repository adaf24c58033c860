// Curbs at the node where a street changes between two-way and one-way.
import random
import ./asking { Asking, keeping }
import ./geometry { Segment, round }
import ./map_file { Curb, MapFile, Side }
import ./sketch { at, at_30_kmh, curb, map_of, one_way, path, point, two_way }

// Main Street has a one-way part and a two-way part. The test runs with either listed first.
fn main_street(
  one_way_nodes: Str,
  sidewalk: Str,
  curbs: [Curb],
  two_way_nodes: Str = "-500,0 0,0",
) -> MapFile {
  parts = at_30_kmh([two_way("Main Street", two_way_nodes), one_way("Main Street", one_way_nodes)])
  map_of(
    if each(false, true) { parts.reversed() } else { parts },
    [path("the sidewalk", sidewalk)],
    curbs,
  )
}

fn cafe(node: Str) -> Curb { curb("the cafe", node, "Main Street") }

test "a car that turns into the one-way part stops at the curb outside the corner" {
  curbs = [cafe("4,7"), curb("the depot", "8,-200", "Main Street")]
  map = main_street("0,0 0,-500", "-200,8 4,7 7,4 8,-200", curbs[..each(1, 2)])
  asking = Asking { map, pin: at(6, 9) }
  expect asking.outcome() == "the cafe, 3 s, 12 s"
  expect asking.told("driver").contains("on the left")
  expect Asking { ..asking, keep: keeping("the cafe", at(4, 7)) }.outcome()
    == "the cafe, 3 s, 12 s, kept:true"
}

test "a car that drives straight on into the one-way part stops on either side" {
  map = main_street("0,0 500,0", "-200,8 0,8 200,8", [cafe("0,8")])
  asking = Asking { map, pin: at(0, 10) }
  expect asking.outcome() == "the cafe, 2 s, 12 s"
  expect asking.told("driver").contains("on the left")
}

test "where a street stops being one-way, a car from either part stops at the curb" {
  map = main_street("-500,0 0,0", "-200,8 0,8 200,8", [cafe("0,8")], two_way_nodes: "0,0 500,0")
  (car, heading, side) = each((at(-100, 0), 90, "left"), (at(100, 0), 270, "right"))
  asking = Asking { map, pin: at(0, 10), car, heading }
  expect asking.outcome() == "the cafe, 2 s, 12 s"
  expect asking.told("driver").contains("on the {side}")
}

test "short of that node, a car still stops only on its own side" {
  map = main_street("0,0 500,0", "-200,8 -20,8 200,8", [cafe("-20,8")])
  expect Asking { map, pin: at(-20, 10) }.outcome() == "no_spot"
}

test "a curb that's a hair along the one-way part is served by it" {
  var map = main_street("0,0 500,0", "-200,8 0,8 200,8", [cafe("0,8")])
  map.nodes["0,8"].lon = 0.2 / 111_195.0
  expect Asking { map, pin: at(0, 10), car: at(-99, 0) }.outcome() == "the cafe, 2 s, 12 s"
}

test "a curb inside the corner is served by both parts, if it's as near to each" {
  map = main_street("0,-500 0,0", "-200,-8 -8,-8", [cafe("-8,-8")])
  (car, heading, side) = each((at(-100, 0), 90, "right"), (at(0, -100), 0, "left"))
  asking = Asking { map, pin: at(-8, -8), car, heading }
  expect asking.outcome() == "the cafe, 0 s, 12 s"
  expect asking.told("driver").contains("on the {side}")
}

test "a driver who's there is in the one-way part, and one on the two-way part may back up" {
  map = main_street("0,0 500,0", "-200,8 0,8 200,8", [cafe("0,8")])
  (more, words) = each(
    (`,"driver_there":true`, "Wait at the cafe, on the left of Main Street."),
    (`,"may_back_up":true`, "Back up 10 m to the cafe, on the right of Main Street."),
  )
  keep = keeping("the cafe", at(0, 8), more)
  expect Asking { map, pin: at(0, 10), car: at(-10, 0), heading: 270, keep }.told("driver") == words
}

test "a one-way part doesn't serve a curb that's across another street from it" {
  usual = main_street("0,0 0,-500", "-200,8 0,8 200,8", [cafe("0,8")])
  map = map_of(usual.streets + [one_way("Oak", "0,0 500,0")], usual.paths, usual.curbs)
  expect Asking { map, pin: at(0, 10) }.outcome() == "no_spot"
}

test "the map's order doesn't choose between two parts that are both across another street" {
  parts = [two_way("Elm", "0,0 -300,-400"), one_way("Elm", "0,0 300,-400")]
  map = map_of(
    (if each(false, true) { parts.reversed() } else { copy parts[..] })
      + [two_way("Oak", "-500,0 0,0 500,0")],
    [path("the sidewalk", "0,8 200,8")],
    [curb("the cafe", "0,8", "Elm")],
  )
  expect Asking { map, pin: at(0, 8), car: at(-60, -80), heading: 37 }.outcome()
    == "the cafe, 0 s, 10 s"
}

fn random_place(edit rng: random.Rng, step: Int) -> (Int, Int) {
  (step * (rng.below(9) - 4), step * (rng.below(9) - 4))
}

// Elm's two parts meet at 0,0 at any angle, and either may be one-way toward that node or away from
// it. This asks only what a driver would see, and not which lane serves the curb.
test "a car that comes to where its street becomes one-way, or stops being, meets at the curb there" {
  set_time_limit(120s)
  var meetings = 0
  for seed in 0..1500 {
    var rng = random.new(seed)
    ends = [random_place(edit rng, 40), random_place(edit rng, 40)]
    (x, y) = random_place(edit rng, 3)
    [(ax, ay), (bx, by)] = ends
    is_overlapping = ax * by == ay * bx and ax * bx + ay * by >= 0
    is_nearest_to_node = ends.all(((east, north)) => east * x + north * y <= 0)
    if (x, y) == (0, 0) or is_overlapping or not is_nearest_to_node { continue }

    is_inward = rng.below(2) == 0
    parts = [
      two_way("Elm", if rng.below(2) == 0 { "0,0 {ax},{ay}" } else { "{ax},{ay} 0,0" }),
      one_way("Elm", if is_inward { "{bx},{by} 0,0" } else { "0,0 {bx},{by}" }),
    ]

    gate = path("the gate", "{x},{y} {2 * x},{2 * y}")
    map = MapFile {
      ..map_of(parts[..], [gate], [curb("the cafe", "{x},{y}", "Elm")]),
      drives_on: Side.all[rng.below(2)],
    }

    // The car is halfway along a part, and goes 10 m a second.
    for (east, north) in ends[..1 + Int(is_inward)] {
      to_node = Segment { from: point(east / 2, north / 2), to: point(0, 0) }
      heading = round(to_node.bearing()).floor_mod(360)
      asking = Asking { map, pin: at(x, y), car: at(east / 2, north / 2), heading }
      expect asking.outcome() == "the cafe, 0 s, {to_node.length().ceil_div(1000)} s"
      expect Asking { ..asking, map: MapFile { ..map, streets: map.streets.reversed() } }.reply()
        == asking.reply()
      meetings += 1
    }
  }

  expect meetings > 500
}
