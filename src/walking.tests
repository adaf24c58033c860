import ./map_file { Footpath }
import ./sketch { crossing, networks_of, path, point, steps, two_way }

// Elm Street has a crossing at x = 100, and a footbridge with steps at x = 0.
fn paths() -> List<Footpath> {
  [
    path("South", "0,-10 50,-10 100,-10"),
    path("North", "0,10 50,10 100,10"),
    crossing("Zebra", "100,-10 100,10"),
    Footpath { ..steps("Bridge", "0,-10 0,10"), level: 1 },
  ]
}

// Returns the seconds, the meters along footpaths, and a name for each edge.
fn walk(
  map: [Footpath],
  pin: Point,
  goal: Point,
  avoid_steps: Bool = false,
  max_walk: Duration = 10m,
) -> (Int, Int, Text)? {
  (streets, footpaths) = networks_of([two_way("Elm", "-200,0 200,0")], map)
  node = (try footpaths.all.edges.first_where(edge => edge.link.line.to == goal)).link.to
  network = footpaths.network(avoid_steps)
  walks = Walks(network, pin, try footpaths.locate(streets, pin, avoid_steps), max_walk)
  ms = (try walks.reached.first_where(each => each.node == node)).ms
  route = walks.route_to(network, node)
  expect route.to == goal
  (ms / 1000, route.length() / 100, route.edges.map(edge => map[edge.way].name).join(" "))
}

test "a walk goes either way from where it joins a footpath, and the time starts at the pin" {
  expect walk(paths(), point(10, -20), point(0, -10)) == (16, 10, "South")
  expect walk(paths(), point(10, -20), point(50, -10)) == (40, 40, "South")
}

test "the other side is reached by the bridge, or by the crossing to avoid steps" {
  expect walk(paths(), point(10, -10), point(0, 10)) == (40, 30, "South Bridge")
  expect walk(paths(), point(10, -10), point(0, 10), avoid_steps: true)
    == (168, 210, "South South Zebra North North")
}

test "with no way over, the other side isn't reached" {
  no_crossing = paths().filter(each => not each.crossing)
  expect walk(no_crossing, point(10, -10), point(0, 10), avoid_steps: true) is none
  expect walk(paths()[..2], point(10, -10), point(0, 10)) is none
}

test "a walk may take the whole limit, and no more" {
  expect walk(paths(), point(10, -10), point(0, 10), max_walk: 40s) is not none
  expect walk(paths(), point(10, -10), point(0, 10), max_walk: 39_999ms) is none
}
