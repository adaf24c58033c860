// The quickest drives from a driver to some stops.
import graph
import ./network { Network, Place, Route }
import ./search { Step }
import ./streets { Streets }

// The search is over lanes and not junctions, so that it knows which way a car is facing. A lane's
// cost is the time at which the car enters it, so the driver's own lane only has one if the car
// can come round to it again.
pub type Drives { driver: Place, paths: graph.ShortestPaths }

// A car only turns back where there's no other way on.
fn next_lanes(lanes: Network, lane: Size) -> List<u32> {
  link = lanes.edges[lane].link
  leaving = lanes.edges_from(link.to)
  onward = leaving.filter(next => lanes.edges[next].link.to != link.from)
  if onward.is_empty() { copy leaving } else { onward }
}

fn is_straight_ahead(lanes: Network, driver: Place, stop: Place) -> Bool {
  start = lanes.edges[driver.edge].link.line.from
  stop.edge == driver.edge and start.distance(driver.point) <= start.distance(stop.point)
}

// Searches until it has found all of the stops, or can go no further.
pub fn Drives.new(streets: Streets, driver: Place, stops: [Place]) -> Drives {
  lanes = streets.lanes
  var wanted = Set<Size>(), search = graph.Search.new(lanes.edges.size)
  for stop in stops {
    if not is_straight_ahead(lanes, driver, stop) { wanted.add(stop.edge) }
  }

  // allow(slow-guard): it runs once, over the few lanes at one junction.
  search.start(next_lanes(lanes, driver.edge)
    .map(to => graph.Step { to, cost: lanes.ms_after(driver) }))
  while not wanted.is_empty() and search.next() is some((lane, _)) {
    wanted.swap_remove(lane)
    for to in next_lanes(lanes, lane) {
      _ = search.relax(graph.Step { to, cost: lanes.edges[lane].ms })
    }
  }

  Drives { driver, paths: search.paths }
}

// The time to one of the stops that were searched for, or none if it can't be reached.
pub fn Drives.ms_to(self, streets: Streets, stop: Place) -> Int? {
  lanes = streets.lanes
  if is_straight_ahead(lanes, @driver, stop) {
    return lanes.ms_before(stop) - lanes.ms_before(@driver)
  }

  (try @paths.cost(stop.edge)) + lanes.ms_before(stop)
}

pub fn Drives.route_to(self, streets: Streets, stop: Place) -> Route {
  claim every lane in result.edges { streets.lanes.edges.has(lane) }

  lanes = streets.lanes
  steps: List<Step> = if is_straight_ahead(lanes, @driver, stop) {
    []
  } else {
    (@paths.path(stop.edge) else panic("only a stop that can be reached is chosen")).nodes.map(
      lane => Step { from: none, to: lane, ms: 0, edge: lane }
    )
  }

  lanes.route(lanes.edges[@driver.edge], steps, @driver.point, stop.point)
}
