// Steps between a curb's node and the car.
import ./map_file { Footpath, MapFile }
import ./sketch { at, cafe_town, curb, meeting, path, steps }

// A ramp leads from the terrace, which is 25 m from Main Street, to the gate on the sidewalk.
fn terrace_town(flight: Footpath) -> MapFile {
  MapFile {
    ..cafe_town([flight, path("the ramp", "0,-25 40,-25 40,-8")]),
    curbs: [curb("the terrace", "0,-25", "Main Street"), curb("the gate", "40,-8", "Main Street")],
  }
}

const at_terrace = "the terrace: walk 2 m, drive 300 m"
const at_gate = "the gate: walk 59 m, drive 340 m"

test "a passenger who avoids steps isn't sent to a curb with steps down to the car" {
  var map = terrace_town(steps("the flight", each("0,-25 0,-8", "0,-25 5,-8")))
  expect meeting(map, at(0, -27), avoid_steps: true) == at_gate
  expect meeting(map, at(0, -27)) == at_terrace

  map.curbs.truncate(1)
  expect meeting(map, at(0, -27), avoid_steps: true) == "no_spot"
}

test "steps that lead from a curb away from the street don't count" {
  map = cafe_town([steps("the flight", "0,-8 0,-60")])
  expect meeting(map, at(20, -15), avoid_steps: true) == "the cafe: walk 27 m, drive 300 m"
}
