import ./map_file { Street }
import ./sketch { crossing, networks_of, one_way, path, point, steps, two_way }

fn elm() -> List<Street> { [two_way("Elm", "-200,0 0,0 200,0")] }

test "a path that touches a street has to be a crossing, or at another level" {
  // It goes over a link, through a node, up to the center, or along it.
  nodes = each("50,-8 50,8", "0,-8 0,8", "50,-8 50,0", "10,0 20,0")
  expect networks_of(elm(), [path("Dash", nodes)]) fails :unmarked_crossing("Dash", "Elm")
  expect networks_of(elm(), [steps("Dash", nodes)]) fails :unmarked_crossing("Dash", "Elm")
  _ = networks_of(elm(), [crossing("Zebra", nodes)])
  _ = networks_of(elm(), [Footpath { ..path("Bridge", nodes), level: each(-1, 1) }])
}

test "steps and waits take time" {
  (_, footpaths) = networks_of(
    [],
    [
      path("Flat", "0,0 10,0"),
      steps("Stairs", "10,0 20,0"),
      Footpath { ..crossing("Lights", "20,0 25,0 30,0"), wait_seconds: 20 },
    ],
  )
  expect footpaths.all.edges.map(edge => Int(edge.ms) / 1000) == [8, 8, 16, 16, 14, 14, 14, 14]
  expect footpaths.step_free.edges.map(edge => Int(edge.way)) == [0, 0, 2, 2, 2, 2]
}

fn start(map: [Street], paths: [Footpath], pin: Point, avoid_steps: Bool = false) -> Point? {
  (streets, footpaths) = networks_of(map, paths)
  footpaths.locate(streets, pin, avoid_steps)?.point
}

test "a pin in a building goes to the nearest footpath, if that's within 100 m" {
  paths = [path("Far", "0,8 100,8"), path("Near", "60,8 60,100")]
  expect start(elm(), paths, point(40, 50)) == point(60, 50)
  expect start(elm(), paths, point(160, 100)) == point(60, 100)
  expect start(elm(), paths, point(161, 100)) is none
}

test "a pin never jumps a road to a nearer footpath" {
  paths = [
    path("South", "0,-8 100,-8"),
    path("Park", "0,60 100,60"),
    crossing("Zebra", "52,-8 52,8"),
  ]
  map = [Street { ..elm()[0], level: each(0, 1) }]
  expect start(map, paths, point(50, 2)) == point(50, 60)
  expect start(map, paths, point(50, -2)) == point(50, -8)
  expect start(map, paths, point(50, 0)) is none
}

test "a pin in the middle of a divided road has no start" {
  divided = [one_way("East", "0,0 200,0"), one_way("West", "200,14 0,14")]
  expect start(divided, [path("S", "0,-8 200,-8"), path("N", "0,22 200,22")], point(50, 7)) is none
}

test "a walk doesn't start on a bridge, or on steps that are to be avoided" {
  paths = [
    Footpath { ..path("Bridge", "51,-8 51,60"), level: 1 },
    steps("Stairs", "45,8 45,60"),
    path("North", "0,8 100,8"),
  ]
  expect start(elm(), paths, point(50, 30)) == point(45, 30)
  expect start(elm(), paths, point(50, 30), avoid_steps: true) is none
  expect start(elm(), paths, point(70, 30), avoid_steps: true) == point(70, 8)
}

test "nearer steps count only if they're on the ground, and on the pin's side of the street" {
  (flight, expected) = each<(Footpath, Point?)>(
    (steps("Behind", "50,-9 50,-20"), none),
    (Footpath { ..steps("Over", "55,-8 55,8"), crossing: true }, none),
    (Footpath { ..steps("Bridge", "50,-9 50,-20"), level: 1 }, point(80, -4)),
    (Footpath { ..steps("Subway", "50,-9 50,-20"), level: -1 }, point(80, -4)),
    (steps("Opposite", "50,4 50,20"), point(80, -4)),
    (steps("As near", "20,-2 20,-20"), point(80, -4)),
  )
  paths = [path("Alley", "80,-2 80,-60"), flight]
  expect start(elm(), paths, point(50, -4), avoid_steps: true) == expected
}

test "steps whose nearest point is across a street still count if they come into sight" {
  dead_end = [two_way("Close", "-50,5 2,5")]
  alley = path("Alley", "40,-20 40,20")
  hidden = steps("Stairs", "0,10 4,9")
  short = steps("Stairs", "0,10 20,4")
  long = steps("Stairs", "0,10 37,-1")
  expect start(dead_end, [alley, hidden], point(-2, 0), avoid_steps: true) == point(40, 0)
  expect start(dead_end, [alley, short], point(-2, 0), avoid_steps: true) is none
  expect start(dead_end, [alley, long], point(-2, 0), avoid_steps: true) is none
}

test "rounding never puts a flight nearer than a slanting ramp that begins at its top" {
  (streets, footpaths) = networks_of([], [path("Ramp", "0,0 30,20"), steps("Stairs", "0,0 20,-30")])
  for x in -700..-600 {
    for y in 950..1000 {
      expect footpaths.locate(streets, Point { x, y }, true) is not none
    }
  }
}

test "rounding never brings a start over a street from the rest of its path" {
  // The path is a millimeter south of the center line.
  (map, verge) = ([two_way("Elm", "0,0 1000,1")], [path("Verge", "1,0 1001,1")])
  for x in 500..520 { expect start(map, verge, point(x, 20)) is none }

  expect start(map, verge, point(503, -20)) == Point { x: 50_298, y: 50 }
}

test "a path that slants slowly out of a street's shadow is joined as soon as it's in sight" {
  // It begins on the shadow's edge, and takes over a meter to get a centimeter from it.
  flyover = Street { ..two_way("Flyover", "5,5 -20,5"), level: 1 }
  found =
    start([flyover], [path("Verge", "10,10 1010,1000")], point(0, 0)) else panic("it's in sight")
  expect found.distance(point(10, 10)) <= 2
}

test "a path that comes into sight counts only within 100 m" {
  flyover = Street { ..two_way("Flyover", "-200,40 30,40"), level: 1 }
  expect start([flyover], [path("Near", "0,79 200,79")], point(0, 0)) == Point { x: 5926, y: 7900 }
  expect start([flyover], [path("Far", "0,80 200,80")], point(0, -1)) is none
}
