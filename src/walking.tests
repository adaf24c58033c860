import ./map_file { Footpath }
import ./sketch { crossing, networks_of, path, point, steps, two_way }
import ./walk_start

// Elm Street has a crossing at x = 100, and a footbridge with steps at x = 0.
fn paths() -> List<Footpath> {
  [
    path("South", "0,-10 50,-10 100,-10"),
    path("North", "0,10 50,10 100,10"),
    crossing("Zebra", "100,-10 100,10"),
    Footpath { ..steps("Bridge", "0,-10 0,10"), level: 1 },
  ]
}

// Returns the seconds, the meters along footpaths, and a name for each edge.
fn walk(
  map: [Footpath],
  pin: Point,
  goal: Point,
  avoid_steps: Bool = false,
  max_walk: Duration = 10m,
) -> (Int, Int, Text)? {
  (streets, footpaths) = networks_of([two_way("Elm", "-200,0 200,0")], map)
  node = (try footpaths.all.edges.first_where(edge => edge.link.line.to == goal)).link.to
  network = footpaths.network(avoid_steps)
  walks = Walks(
    network,
    :from_pin(pin, try walk_start.locate(footpaths, streets, pin, avoid_steps)),
    max_walk,
  )
  ms = (try walks.reached.first_where(each => each.node == node)).ms
  route = walks.route_to(network, node)
  expect route.to == goal
  (ms / 1000, route.length() / 100, route.edges.map(edge => map[edge.way].name).join(" "))
}

test "a walk goes either way from where it joins a footpath, and the time starts at the pin" {
  expect walk(paths(), point(10, -20), point(0, -10)) == (16, 10, "South")
  expect walk(paths(), point(10, -20), point(50, -10)) == (40, 40, "South")
}

test "the other side is reached by the bridge, or by the crossing to avoid steps" {
  expect walk(paths(), point(10, -10), point(0, 10)) == (40, 30, "South Bridge")
  expect walk(paths(), point(10, -10), point(0, 10), avoid_steps: true)
    == (168, 210, "South South Zebra North North")
}

test "with no way over, the other side isn't reached" {
  no_crossing = paths().filter(each => not each.crossing)
  expect walk(no_crossing, point(10, -10), point(0, 10), avoid_steps: true) is none
  expect walk(paths()[..2], point(10, -10), point(0, 10)) is none
}

test "a walk may take the whole limit, and no more" {
  expect walk(paths(), point(10, -10), point(0, 10), max_walk: 40s) is not none
  expect walk(paths(), point(10, -10), point(0, 10), max_walk: 39_999ms) is none
}

// Returns the seconds and the meters of the walk to each node that's reached, nearest first.
fn walks_from_node(map: [Footpath], point: Point, avoid_steps: Bool) -> List<(Int, Int)> {
  (_, footpaths) = networks_of([two_way("Elm", "-200,0 200,0")], map)
  edge =
    footpaths.all.edges.first_where(each => each.link.line.from == point) else panic("it's a node")
  network = footpaths.network(avoid_steps)
  walks = Walks(network, :at_node(Node { number: edge.link.from, point }), 45s)
  walks.reached.map(each => (each.ms / 1000, walks.route_to(network, each.node).length() / 100))
}

test "a walk from a node takes no time to begin, and may leave by any path" {
  expect walks_from_node(paths(), point(0, -10), false) == [(0, 0), (32, 20), (40, 50)]
  expect walks_from_node(paths(), point(0, -10), true) == [(0, 0), (40, 50)]
}

test "a node with no usable path is still reached from itself" {
  expect walks_from_node(paths()[1..], point(0, -10), true) == [(0, 0)]
}
