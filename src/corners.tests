// Curbs at bends and junctions, where several straight parts of streets are equally near.
import random
import ./city { City }
import ./directions
import ./geometry { Point, Segment }
import ./map_file { MapFile, Side, Street }
import ./network { Route }
import ./pickup { Candidate, Pickup }
import ./sketch { curb, map_of, noon, path, point, two_way }

// A street between 0,0 and its end, which may be drawn in either direction and may be one-way.
fn arm(edit rng: random.Rng, name: Str, end: Point) -> Street {
  id = "{end.x / 100},{end.y / 100}"
  street = two_way(name, if rng.below(2) == 0 { "0,0 {id}" } else { "{id} 0,0" })
  Street { ..street, one_way: rng.below(3) == 0 }
}

fn random_point(edit rng: random.Rng, step: Int) -> Point {
  point(step * (rng.below(9) - 4), step * (rng.below(9) - 4))
}

fn is_left_of(toward: Point, other: Point) -> Bool { toward.x * other.y > toward.y * other.x }

// Elm and a second street make a corner at 0,0, which parts the ground into an inside and an
// outside.
test "the side of the car where the curb is said to be is never across a center line from it" {
  var at_corners = 0
  for seed in 0..3000 {
    var rng = random.new(seed)
    (a, b, waiting) =
      (random_point(edit rng, 40), random_point(edit rng, 40), random_point(edit rng, 3))
    if not is_left_of(a, b) { continue }
    (elm_end, other_end) = if rng.below(2) == 0 { (a, b) } else { (b, a) }
    elm = arm(edit rng, "Elm", elm_end)
    other = arm(edit rng, ["Elm", "Oak", "Oak"][rng.below(3)], other_end)
    (x, y) = (waiting.x / 100, waiting.y / 100)
    map = MapFile {
      ..map_of(
        [elm, other],
        [path("Gate", "{x},{y} {2 * x},{2 * y}")],
        [curb("Cafe", "{x},{y}", "Elm")],
      ),
      drives_on: Side.all[rng.below(2)],
    }

    // The curb may be on a street, or nearer to Oak.
    town = City(map) catch _ { continue }
    stop = town.spots[0].stop
    lane = town.streets.lanes.edges[stop.edge]
    found = Pickup {
      choice: Candidate { spot: 0, passenger_at: noon, driver_at: noon },
      pin: waiting,
      walk: Route { edges: [town.footpaths.all.edges[0]], from: waiting, to: waiting },
      drive: Route { edges: [lane], from: lane.link.line.from, to: stop.point },
    }

    is_said_left = directions.for_driver(town, found, noon).description(0).contains("on the left")
    if not map.streets[lane.way].one_way { expect is_said_left == (map.drives_on == :left) }

    // The inside is on the left going out to a, and coming in from b.
    has_inside_on_left = lane.link.line.to == a or lane.link.line.from == b
    is_inside = is_left_of(a, waiting) and is_left_of(waiting, b)
    expect (is_said_left == has_inside_on_left) == is_inside
    if stop.point == point(0, 0) { at_corners += 1 }
  }

  expect at_corners > 200
}
