import ./map_file { Street }
import ./sketch { crossing, networks_of, path, steps, two_way }

fn elm() -> List<Street> { [two_way("Elm", "-200,0 0,0 200,0")] }

test "a path that touches a street has to be a crossing, or at another level" {
  // It goes over a link, through a node, up to the center, or along it.
  nodes = each("50,-8 50,8", "0,-8 0,8", "50,-8 50,0", "10,0 20,0")
  expect networks_of(elm(), [path("Dash", nodes)]) fails :unmarked_crossing("Dash", "Elm")
  expect networks_of(elm(), [steps("Dash", nodes)]) fails :unmarked_crossing("Dash", "Elm")
  _ = networks_of(elm(), [crossing("Zebra", nodes)])
  _ = networks_of(elm(), [Footpath { ..path("Bridge", nodes), level: each(-1, 1) }])
}

test "steps and waits take time" {
  (_, footpaths) = networks_of(
    [],
    [
      path("Flat", "0,0 10,0"),
      steps("Stairs", "10,0 20,0"),
      Footpath { ..crossing("Lights", "20,0 25,0 30,0"), wait_seconds: 20 },
    ],
  )
  expect footpaths.all.edges.map(edge => Int(edge.ms) / 1000) == [8, 8, 16, 16, 14, 14, 14, 14]
  expect footpaths.step_free.edges.map(edge => Int(edge.way)) == [0, 0, 2, 2, 2, 2]
}
