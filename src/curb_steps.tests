// Steps between a curb's node and the car.
import random
import ./asking { Asking }
import ./map_file { Curb, Footpath, MapFile, Street }
import ./model
import ./sketch { at, at_30_kmh, cafe_town, curb, map_of, one_way, path, steps, two_way }

// A ramp leads from the terrace, which is 25 m from Main Street, to the gate on the sidewalk.
fn terrace_town(flight: Footpath) -> MapFile {
  MapFile {
    ..cafe_town([flight, path("the ramp", "0,-25 40,-25 40,-8")]),
    curbs: [curb("the terrace", "0,-25", "Main Street"), curb("the gate", "40,-8", "Main Street")],
  }
}

const at_terrace = "the terrace, 2 m, 100 m"
const at_gate = "the gate, 59 m, 140 m"

test "a passenger who avoids steps isn't sent to a curb with steps down to the car" {
  var map = terrace_town(steps("the flight", each("0,-25 0,-8", "0,-25 5,-8")))
  expect Asking { map, pin: at(0, -27), avoid_steps: true }.lengths() == at_gate
  expect Asking { map, pin: at(0, -27) }.lengths() == at_terrace

  map.curbs.truncate(1)
  expect Asking { map, pin: at(0, -27), avoid_steps: true }.lengths() == "no_spot"
}

test "steps that lead from a curb away from the street don't count" {
  map = cafe_town([steps("the flight", "0,-8 0,-60")])
  expect Asking { map, pin: at(20, -15), avoid_steps: true }.lengths() == "the cafe, 27 m, 100 m"
}

test "steps toward either of a curb's two stops count, even the one that the driver doesn't use" {
  streets = at_30_kmh([two_way("Main Street", "-500,0 0,0"), one_way("Main Street", "0,-500 0,0")])
  (sidewalk, cafe) =
    (path("the sidewalk", "-200,-8 -8,-8"), curb("the cafe", "-8,-8", "Main Street"))
  asking = Asking { map: map_of(streets, [sidewalk], [cafe]), pin: at(-20, -8), avoid_steps: true }
  expect asking.outcome() == "the cafe, 10 s, 12 s"

  map = map_of(streets, [sidewalk, steps("the flight", "-8,-8 -3,-8")], [cafe])
  expect Asking { ..asking, map }.outcome() == "no_spot"
  expect Asking { ..asking, map, avoid_steps: false }.outcome() == "the cafe, 10 s, 12 s"
}

// Its places are 5 m apart around 0,-20, so it often begins at that node, runs through it, or is at
// just 45°. It may have ids of its own, which join it to nothing.
fn random_flight(edit rng: random.Rng) -> Footpath {
  suffix = if rng.below(3) == 0 { ",stray" } else { "" }
  var nodes = List.filled_by(2 + rng.below(2), _ => {
    (x, y) = if rng.below(4) == 0 { (0, -20) } else { (5 * rng.below(7) - 15, -5 * rng.below(8)) }
    "{x},{y}{suffix}"
  })

  nodes.dedup()
  if nodes.size == 1 { nodes.push("20,-20") }

  // Only a crossing may reach the street.
  is_crossing = nodes.any(id => model.place(id).y == 0)
  Footpath { ..steps("a flight", nodes.join(" ")), crossing: is_crossing, level: rng.below(3) - 1 }
}

test "a curb at any level is passed over just when steps are to be avoided and are in the way" {
  var passed_over = 0
  for seed in 0..1500 {
    var rng = random.new(seed)
    level = rng.below(3) - 1
    paths = [path("the lane", "0,-90 0,-80"), Footpath { ..path("the ramp", "0,-80 0,-20"), level }]
    map = map_of(
      [Street { ..two_way("Main Street", "-500,0 500,0"), level }],
      paths + List.filled_by(2, _ => random_flight(edit rng)),
      [Curb { ..curb("the terrace", "0,-20", "Main Street"), level }],
    )

    met = "the terrace, 70 m, 100 m"
    has_steps = model.has_steps_to_the_car(map, map.curbs[0], model.place("0,0"))
    expect Asking { map, pin: at(0, -90), avoid_steps: true }.lengths()
      == if has_steps { "no_spot" } else { met }
    expect Asking { map, pin: at(0, -90) }.lengths() == met
    if has_steps { passed_over += 1 }
  }

  expect 300 < passed_over < 1200
}
