// The quickest drives from a driver to some stops.
import ./geometry { Centimeters, Point }
import ./map_file { Side }
import ./network { Network, Place, Route }
import ./search { Search, Step, is_quickest, time_of }
import ./streets { Streets }

part proofs/driving

// The furthest that a car may back up, in centimeters.
const max_backing_distance = 2_000

// Backing up takes a second for each meter, or part of one.
fn backing_ms(distance: Centimeters) -> Int { 1000 * distance.ceil_div(100) }

const max_backing_ms = backing_ms(max_backing_distance)

// Where a car may stop for a curb, and the side of the car that the curb is then on.
pub data Stop { place: Place, side: Side }

// The way that a driver would take to a curb: the stop that it ends at, and how long it takes.
pub data Drive { stop: Stop, ms: Int, is_backing_up: Bool = false }

// The search is over lanes and not junctions, so that it knows which way a car is facing. A lane's
// cost is the time at which the car enters it, so the driver's own lane only has one if the car
// can come round to it again.
//
// It has found the drives that take less than `horizon` ms, or all of them if that's none. `wanted`
// has the lanes of the stops that it hasn't come to yet.
pub type Drives {
  pub readonly driver: Place,
  pub readonly horizon: Int?,
  search: Search,
  wanted: Set<Size>,
}
  claim @search.current is none
  // So backing up can always be compared with driving round.
  claim is_inside_horizon(max_backing_ms, @horizon)

// Whether a search with this horizon has found any drive that takes this long.
pub spec fn is_inside_horizon(ms: Int, horizon: Int?) -> Bool {
  if horizon is some(limit) { ms < limit } else { true }
}

// A car may take any lane from the end of its own, but only turns back where there's no other.
spec fn may_follow(lanes: Network, lane: Int, next: Int) -> Bool {
  opaque
  lanes.edges.get(lane) is some(before)
    and lanes.edges.get(next) is some(after)
    and after.link.from == before.link.to
    and (after.link.to != before.link.from or every other in lanes.edges {
      if other.link.from == before.link.to { other.link.to == before.link.from }
    })
}

// The ways on from a lane, whose end is `ms` away.
spec fn turns(lanes: Network, lane: Size, from: Size?, ms: u32) -> [Step] {
  opaque

  claim every step: Step {
    result.has(step)
      == (may_follow(lanes, lane, step.to)
        and step == Step { from, to: step.to, ms, edge: step.to })
  }

  all = range_list(0, lanes.edges.size).map(next => Step { from, to: next, ms, edge: next })
  prove every next in 0..lanes.edges.size {
    all[next] == Step { from, to: next, ms, edge: next }
      and all.has(Step { from, to: next, ms, edge: next })
  }

  all.filter(step => may_follow(lanes, lane, step.to))
}

// The list is reused, since a long search does this for most of the city's lanes.
fn list_turns(edit steps: List<Step>, lanes: Network, lane: Size, from: Size?, ms: u32) {
  claim every step: Step { steps.has(step) == turns(lanes, lane, from, ms).has(step) }

  link = lanes.edges[lane].link
  leaving = lanes.edges_from(link.to)
  must_turn_back = leaving.all(next => lanes.edges[next].link.to == link.from)
  prove every next in 0..lanes.edges.size {
    may_follow(lanes, lane, next)
      == (leaving.has(u32(next)) and (must_turn_back or lanes.edges[next].link.to != link.from))
  }

  steps.clear()
  for at, next in leaving {
    invariant every step in steps { turns(lanes, lane, from, ms).has(step) }
    invariant every done in leaving[..at] {
      if may_follow(lanes, lane, done) { steps.has(Step { from, to: done, ms, edge: done }) }
    }

    if must_turn_back or lanes.edges[next].link.to != link.from {
      steps.push(Step { from, to: next, ms, edge: next })
    }
  }
}

// A drive goes to the end of the driver's lane, and then from each lane to any that may follow.
spec fn graph_from(lanes: Network, first_lane: Size, first_ms: u32) -> [Step] {
  opaque

  claim every step: Step {
    result.has(step)
      == if step.from is some(lane) {
        lane < lanes.edges.size and turns(lanes, lane, lane, lanes.edges[lane].ms).has(step)
      } else {
        turns(lanes, first_lane, none, first_ms).has(step)
      }
  }

  turns(lanes, first_lane, none, first_ms) + range_list(0, lanes.edges.size)
    .flat_map(lane => turns(lanes, lane, lane, lanes.edges[lane].ms))
}

spec fn driving_graph(lanes: Network, driver: Place) -> [Step] {
  if u32.of(lanes.time_after(driver)) is some(ms) { graph_from(lanes, driver.edge, ms) } else { [] }
}

spec fn is_ahead_spec(streets: Streets, driver: Place, stop: Place) -> Bool {
  opaque
  streets.share_a_lane_spec(driver, stop)
    and streets.lanes.edges.get(driver.edge) is some(lane)
    and lane.link.line.from.distance(driver.point) <= lane.link.line.from.distance(stop.point)
}

fn is_ahead(streets: Streets, driver: Place, stop: Place) -> Bool {
  claim result == is_ahead_spec(streets, driver, stop)

  start = streets.lanes.edges[driver.edge].link.line.from
  streets.share_a_lane(driver, stop) and start.distance(driver.point) <= start.distance(stop.point)
}

// Whether some drive to the stop takes this long, and none takes less.
pub spec fn is_quickest_drive(streets: Streets, driver: Place, stop: Place, ms: Int) -> Bool {
  opaque
  lanes = streets.lanes
  if is_ahead_spec(streets, driver, stop) {
    ms == lanes.time_before(stop) - lanes.time_before(driver)
  } else {
    is_quickest(driving_graph(lanes, driver), stop.edge, ms - lanes.time_before(stop))
  }
}

// Whether the search has come to the lane, or has shown that it's no nearer than the horizon.
spec fn accounts_for(search: Search, wanted: Set<Size>, horizon: Int?, lane: Size) -> Bool {
  search.visited().has(lane) or (wanted.has(lane) and search.has_visited_all(horizon))
}

pub spec fn Drives.is_on(self, streets: Streets) -> Bool {
  @search.graph == driving_graph(streets.lanes, @driver)
}

// Whether the stop is one of those that are searched for.
pub spec fn Drives.cover(self, streets: Streets, stop: Place) -> Bool {
  @is_on(streets)
    and (is_ahead_spec(streets, @driver, stop)
      or accounts_for(@search, @wanted, @horizon, stop.edge))
}

// Searches until it's past this time, and returns the new horizon. That's none if it has come to
// all of the wanted lanes, or can go no further.
fn search_past(
  ms: Int,
  edit search: Search,
  edit wanted: Set<Size>,
  lanes: Network,
  driver: Place,
) -> Int? {
  proved require search.current is none and search.graph == driving_graph(lanes, driver)
  claim search.current is none
    and search.graph == old search.graph
    and is_inside_horizon(ms, result)
  claim every lane: Size {
    if (old search).visited().has(lane) or (old wanted).has(lane) {
      accounts_for(search, wanted, result, lane)
    }
  }

  // The caller looks at every stop after each call, so a call does enough to be worth that.
  var steps = List<Step>(), visits_owed = 2 * wanted.size
  while not wanted.is_empty() {
    invariant search.current is none and search.graph == old search.graph
    invariant every lane: Size {
      if (old search).visited().has(lane) or (old wanted).has(lane) {
        search.visited().has(lane) or wanted.has(lane)
      }
    }

    (lane, radius) = try search.next()
    wanted.swap_remove(lane)
    list_turns(edit steps, lanes, lane, lane, lanes.edges[lane].ms)
    search.follow(steps)
    visits_owed -= 1
    if radius > ms and visits_owed <= 0 { return radius }
  }

  none
}

// Begins a search for the stops, which covers only the nearest streets.
pub fn Drives.new(streets: Streets, driver: Place, stops: [Place]) -> Drives {
  claim result.driver == driver and result.is_on(streets)
  claim every stop in stops { result.cover(streets, stop) }

  lanes = streets.lanes
  var wanted = Set<Size>()
  for at, stop in stops {
    invariant every done in stops[..at] {
      is_ahead_spec(streets, driver, done) or wanted.has(done.edge)
    }

    if not is_ahead(streets, driver, stop) { wanted.add(stop.edge) }
  }

  var steps = List<Step>()
  list_turns(edit steps, lanes, driver.edge, none, lanes.ms_after(driver))
  var search = Search.new(proof_only(driving_graph(lanes, driver)), steps, :wide)
  horizon = search_past(max_backing_ms, edit search, edit wanted, lanes, driver)
  Drives { driver, horizon, search, wanted }
}

// Moves the horizon out by at least a quarter, so that even a long drive takes few calls.
pub fn Drives.search_further(edit self, streets: Streets) {
  proved require @is_on(streets)
  claim @driver == old @driver and @is_on(streets)
  claim every stop: Place {
    if (old self).cover(streets, stop) { @cover(streets, stop) }
  }

  ms = @horizon else return
  @horizon = search_past(ms + ms / 4, edit @search, edit @wanted, streets.lanes, @driver)
}

// The time to one of the stops that are searched for, or none if there's no way within the horizon.
fn Drives.ms_to(self, streets: Streets, stop: Place) -> Int? {
  proved require @cover(streets, stop)
  claim every ms: Int {
    (result == ms)
      == (is_quickest_drive(streets, @driver, stop, ms) and is_inside_horizon(ms, @horizon))
  }

  lanes = streets.lanes
  ms_to_lane = if is_ahead(streets, @driver, stop) {
    -Int(lanes.ms_before(@driver))
  } else {
    try @search.ms_to(stop.edge)
  }

  ms = ms_to_lane + lanes.ms_before(stop)
  if @horizon is some(limit) and ms >= limit { none } else { ms }
}

// Whether no drive to any of a curb's stops takes less than this.
pub spec fn none_is_quicker(streets: Streets, driver: Place, stops: [Stop], ms: Int) -> Bool {
  every stop in stops {
    every other: Int {
      if is_quickest_drive(streets, driver, stop.place, other) { ms <= other }
    }
  }
}

// Whether some drive to one of them takes this long, and none takes less.
pub spec fn is_quickest_to_any(streets: Streets, driver: Place, stops: [Stop], ms: Int) -> Bool {
  (any stop in stops { is_quickest_drive(streets, driver, stop.place, ms) })
    and none_is_quicker(streets, driver, stops, ms)
}

pub spec fn Drives.is_best_forward(self, streets: Streets, stops: [Stop], best: Drive?) -> Bool {
  if best is some(drive) {
    stops.has(drive.stop)
      and not drive.is_backing_up
      and is_inside_horizon(drive.ms, @horizon)
      and is_quickest_drive(streets, @driver, drive.stop.place, drive.ms)
      and none_is_quicker(streets, @driver, stops, drive.ms)
  } else {
    every stop in stops {
      every ms: Int {
        if is_quickest_drive(streets, @driver, stop.place, ms) {
          not is_inside_horizon(ms, @horizon)
        }
      }
    }
  }
}

// The quickest way forward to any of a curb's stops, if it's within the horizon. A tie goes to the
// first of them.
pub fn Drives.forward_to(self, streets: Streets, stops: [Stop]) -> Drive? {
  proved require every stop in stops { @cover(streets, stop.place) }
  claim @is_best_forward(streets, stops, result)

  var best: Drive? = none
  for stop in stops {
    ms = @ms_to(streets, stop.place) else continue
    if best is some(so_far) and so_far.ms <= ms { continue }
    best = Drive { stop, ms }
  }

  best
}

// Whether the route goes from the driver to the stop by lanes, and never backs along one. If it
// stays on one shared stretch, it's by the stop's own street.
pub spec fn drives_to(route: Route, streets: Streets, driver: Place, stop: Place) -> Bool {
  route.edges.size > 0
    and route.from == driver.point
    and route.to == stop.point
    and streets.lanes.edges.get(stop.edge) == route.edges[route.edges.size - 1]
    and (every lane in route.edges { streets.lanes.edges.has(lane) })
    and if route.edges.size > 1 {
      streets.lanes.edges.get(driver.edge) == route.edges[0]
    } else {
      is_ahead_spec(streets, driver, stop)
    }
}

// How long such a route takes.
pub spec fn driving_time(route: Route, lanes: Network, driver: Place, stop: Place) -> Int {
  route.edges[..max(route.edges.size - 1, 0)].sum(lane => lane.ms)
    - lanes.time_before(driver)
    + lanes.time_before(stop)
}

fn within_lane(streets: Streets, driver: Place, stop: Place) -> Route {
  Route { edges: [streets.lanes.edges[stop.edge]], from: driver.point, to: stop.point }
}

pub fn Drives.route_to(self, streets: Streets, stop: Place) -> Route {
  proved require @cover(streets, stop) and any ms: Int {
    is_quickest_drive(streets, @driver, stop, ms) and is_inside_horizon(ms, @horizon)
  }

  claim drives_to(result, streets, @driver, stop)
  claim is_quickest_drive(
    streets,
    @driver,
    stop,
    driving_time(result, streets.lanes, @driver, stop),
  )

  lanes = streets.lanes
  if is_ahead(streets, @driver, stop) { return within_lane(streets, @driver, stop) }

  steps = @search.path_to(stop.edge)
  route = lanes.route(lanes.edges[@driver.edge], steps, @driver.point, stop.point)
  prove every step in steps { step.edge == step.to }
  prove every i in 1..steps.size { steps[i].ms == route.edges[i].ms }
  prove steps[0].ms == route.edges[0].ms - lanes.time_before(@driver)
  prove route.edges[..steps.size].sum(lane => lane.ms) - lanes.time_before(@driver)
    == time_of(steps)
  route
}

// A second for each meter or part of one.
pub spec fn backing_time(from: Point, to: Point) -> Int { (from.distance(to) + 99) / 100 * 1000 }

// Whether the driver is at most 20 m past the stop, in its lane of a two-way street.
pub spec fn can_back_up_to_spec(streets: Streets, driver: Place, stop: Place) -> Bool {
  opaque
  streets.share_a_lane_spec(driver, stop)
    and streets.lanes.edges.get(stop.edge) is some(lane)
    and lane.link.line.from.distance(stop.point) < lane.link.line.from.distance(driver.point)
    and driver.point.distance(stop.point) <= 2_000
    and streets.roads.get(lane.way)?.street.one_way == false
}

fn can_back_up_to(streets: Streets, driver: Place, stop: Place) -> Bool {
  claim result == can_back_up_to_spec(streets, driver, stop)

  // A lane ends at each node of its street, so a car that stays in one passes no node.
  if not streets.share_a_lane(driver, stop) or is_ahead(streets, driver, stop) { return false }

  // Backing up a one-way street would be going against it.
  not streets.is_one_way(stop) and driver.point.distance(stop.point) <= max_backing_distance
}

// The stop that's just behind the driver, if every way forward to the curb takes longer than
// backing up to it.
pub spec fn stop_to_back_up_to(streets: Streets, driver: Place, stops: [Stop]) -> Stop? {
  opaque
  stop = try stops.first_where(each => can_back_up_to_spec(streets, driver, each.place))
  ms = backing_time(driver.point, stop.place.point)
  if none_is_quicker(streets, driver, stops, ms + 1) { stop } else { none }
}

// The way back to a curb. It's none unless the driver has overshot one of its stops, may back up to
// it, and would get there sooner than by driving round.
pub fn Drives.back_to(self, streets: Streets, stops: [Stop]) -> Drive? {
  proved require every stop in stops { @cover(streets, stop.place) }
  claim result?.stop == stop_to_back_up_to(streets, @driver, stops)
  claim if result is some(drive) {
    drive.is_backing_up and drive.ms == backing_time(@driver.point, drive.stop.place.point)
  }

  stop = try stops.first_where(each => can_back_up_to(streets, @driver, each.place))
  ms = backing_ms(@driver.point.distance(stop.place.point))
  prove stops.first_where(each => can_back_up_to_spec(streets, @driver, each.place)) == stop
  if @forward_to(streets, stops) is some(round) and round.ms <= ms { return none }
  Drive { stop, ms, is_backing_up: true }
}

// Whether the route goes from the driver to the stop without leaving the stop's lane.
pub spec fn backs_to(route: Route, streets: Streets, driver: Place, stop: Place) -> Bool {
  route.edges.size == 1
    and route.from == driver.point
    and route.to == stop.point
    and streets.lanes.edges.get(stop.edge) == route.edges[0]
}

pub fn Drives.route_back_to(self, streets: Streets, stop: Place) -> Route {
  claim backs_to(result, streets, @driver, stop)

  within_lane(streets, @driver, stop)
}
