// Where people may walk, and where a walk from a rough pin begins.
import ./geometry { Point, Segment, lines_apart_are_not_passed }
import ./map_file { Curb, Footpath, Link, MapError, Nodes }
import ./network { Edge, Network, Place, has_edge }
import ./sight { Sight }
import ./streets { Streets }

// People walk at 1.25 m a second, and at half of that on steps.
pub const ms_per_centimeter = 8

// How far a pin may be from a footpath, in centimeters.
const max_pin_distance = 10_000

pub spec fn has_no_steps(edge: Edge, paths: [Footpath]) -> Bool {
  edge.way < paths.size and not paths[edge.way].steps
}

pub type Footpaths {
  pub readonly paths: List<Footpath>,
  pub readonly all: Network,
  pub readonly step_free: Network,
  leads_to_curb: List<Bool>,  // for each node, by any paths and at any distance
}
  claim every edge in @step_free.edges { has_no_steps(edge, @paths) and @all.edges.has(edge) }
  claim every edge in @all.edges {
    if has_no_steps(edge, @paths) { @step_free.edges.has(edge) }
  }

pub spec fn is_on_path(edge: Edge, paths: [Footpath], nodes: Nodes) -> Bool {
  paths.get(edge.way) is some(path) and nodes.is_along(edge.link, path.nodes, may_go_back: true)
}

spec fn keeps_off_roads(edge: Edge, paths: [Footpath], streets: Streets) -> Bool {
  paths.get(edge.way) is some(path)
    and (path.crossing or not streets.meets(edge.link.line, :only(path.level)))
}

// A path's wait is shared among its links.
spec fn is_timed(edge: Edge, paths: [Footpath]) -> Bool {
  paths.get(edge.way) is some(path)
    and edge.ms
      == edge.link.line.length() * (if path.steps { 16 } else { 8 })
        + (path.wait_seconds * 1000).ceil_div(path.nodes.size - 1)
}

// Whether the edges are just the ones that the map's paths make, and are all safe to walk.
pub spec fn Footpaths.are_from(self, paths: [Footpath], nodes: Nodes, streets: Streets) -> Bool {
  @paths == paths and are_edges_of(@all.edges, paths, nodes, streets)
}

spec fn are_edges_of(edges: [Edge], paths: [Footpath], nodes: Nodes, streets: Streets) -> Bool {
  (every edge in edges { is_sound(edge, paths, nodes, streets) })
    and every way, path in paths { covers(edges, way, path, nodes) }
}

spec fn is_sound(edge: Edge, paths: [Footpath], nodes: Nodes, streets: Streets) -> Bool {
  opaque
  is_on_path(edge, paths, nodes) and is_timed(edge, paths) and keeps_off_roads(edge, paths, streets)
}

spec fn covers(edges: [Edge], way: Int, path: Footpath, nodes: Nodes) -> Bool {
  every link: Link {
    if nodes.is_along(link, path.nodes, may_go_back: true) { has_edge(edges, way, link) }
  }
}

// Checking the map here means that no search has to look out for roads.
fn edges_of_path(nodes: Nodes, paths: [Footpath], way: Size, streets: Streets) -> List<Edge>
    fails MapError {
  require way < paths.size
  claim if succeeds {
    every edge in result { is_sound(edge, paths, nodes, streets) }
      and covers(result, way, paths[way], nodes)
  }

  path = paths[way]
  links = nodes.links(path.nodes, path.name)
  var edges = List<Edge>()
  for at, link in links {
    invariant every done in links[..at] {
      has_edge(edges, way, done) and has_edge(edges, way, done.reversed())
    }

    if not path.crossing and streets.touching(link.line, :only(path.level)) is some(street) {
      fail :unmarked_crossing(path.name, street.name)
    }

    proof streets.meet_either_way(link.line, :only(path.level))
    pace = if path.steps { 2 * ms_per_centimeter } else { ms_per_centimeter }
    ms = u32(link.line.length() * pace + (path.wait_seconds * 1000).ceil_div(links.size))
    edge = Edge { way, link, ms }
    proof link.line.is_as_long_reversed()
    prove is_sound(edge, paths, nodes, streets) and is_sound(edge.reversed(), paths, nodes, streets)
    edges.push(edge)
    edges.push(edge.reversed())
  }

  edges
}

fn edges_of(nodes: Nodes, paths: [Footpath], streets: Streets) -> List<Edge> fails MapError {
  claim if succeeds { are_edges_of(result, paths, nodes, streets) }

  var edges = List<Edge>()
  for way in 0..paths.size { edges.append(edges_of_path(nodes, paths, way, streets)) }

  edges
}

pub fn Footpaths.new(nodes: Nodes, paths: [Footpath], streets: Streets, curbs: [Curb]) -> Footpaths
    fails MapError {
  claim if succeeds { result.are_from(paths, nodes, streets) }

  edges = edges_of(nodes, paths, streets)
  step_free = Network(nodes.count(), edges.filter(edge => not paths[edge.way].steps))
  all = Network(nodes.count(), edges)

  // Every path goes both ways, so the nodes that a curb leads to are the ones that lead to it.
  leads_to_curb = all.reached_from(curbs.map(curb => Int(nodes.find(curb.node, curb.name).number)))
  Footpaths { paths: copy paths, all, step_free, leads_to_curb }
}

pub fn Footpaths.network(self, avoid_steps: Bool) -> read Network {
  claim every edge: Edge {
    result.edges.has(edge)
      == (@all.edges.has(edge) and (not avoid_steps or has_no_steps(edge, @paths)))
  }

  if avoid_steps { @step_free } else { @all }
}

// Whether any of the map's steps at this level meet the line, other than to lead away from its
// start.
pub spec fn is_barred_by_steps(line: Segment, level: Int, paths: [Footpath], nodes: Nodes) -> Bool {
  opaque
  any path in paths {
    path.steps and path.level == level and any link: Link {
      nodes.is_along(link, path.nodes, may_go_back: true)
        and link.line.meets(line)
        and not link.line.leads_away_from(line)
    }
  }
}

// Whether steps at this level are in the way of a line from a curb's node to the car.
pub fn Footpaths.has_steps_to_car(self, line: Segment, level: Int) -> Bool {
  claim every nodes: Nodes {
    every streets: Streets {
      if @are_from(@paths, nodes, streets) {
        result == is_barred_by_steps(line, level, @paths, nodes)
      }
    }
  }

  @all.edges_touching(line).any(edge => {
    path = @paths[edge.way]
    path.steps and path.level == level and not edge.link.line.leads_away_from(line)
  })
}

// A tunnel is in nobody's way.
fn is_across_street(streets: Streets, pin: Point, point: Point) -> Bool {
  streets.touching(Segment { from: pin, to: point }, :ground_and_above) is not none
}

// A place is rounded to a centimeter, which can put it over a street that its link just misses.
fn is_cut_off(streets: Streets, point: Point, line: Segment) -> Bool {
  streets.touching(Segment { from: point, to: line.from }, :only(0)) is not none
    or streets.touching(Segment { from: point, to: line.to }, :only(0)) is not none
}

// Whether the start is on the ground, and no street is in its way to the pin or its link's ends.
// Nor are steps between it and the pin, if they're to be avoided.
pub spec fn Footpaths.is_safe_start(
  self,
  streets: Streets,
  pin: Point,
  avoid_steps: Bool,
  start: Place,
) -> Bool {
  @network(avoid_steps).edges.get(start.edge) is some(edge)
    and @paths.get(edge.way) is some(path)
    and path.level == 0
    and (start.point == edge.link.line.nearest_point(pin) or edge.link.line.passes_by(start.point))
    and is_clear(streets, pin, start.point, edge.link.line)
    and (not avoid_steps or @skips_no_steps(Segment { from: pin, to: start.point }))
}

// A pin can't say whether someone is above or below a flight, so any steps on the ground that are
// nearer than the start may be in the way. A part that's across a street isn't, unless the flight
// runs on and meets the line from the pin to the start. `start` is a line whose nearest point is
// the start.
fn Footpaths.has_steps_in_the_way(self, streets: Streets, pin: Point, start: Segment) -> Bool {
  reach = start.distance(pin)
  @would_skip_steps(pin, start) or @all.places_near(pin, reach).any(place => {
    edge = @all.edges[place.edge]
    if not @is_flight_on_ground(edge) or not edge.link.line.is_nearer_than(start, pin) {
      return false
    }

    not is_across_street(streets, pin, place.point)
      or Sight(streets, pin, reach).nearest_on(edge.link.line, point => {
        point.distance(pin) < reach and not is_across_street(streets, pin, point)
      }) is not none
  })
}

fn Footpaths.would_skip_steps(self, pin: Point, start: Segment) -> Bool {
  claim result or @skips_no_steps(Segment { from: pin, to: start.nearest_point(pin) })

  stretch = Segment { from: pin, to: start.nearest_point(pin) }
  touched = @all.edges_touching(stretch)
  for at, edge in touched {
    invariant every done in touched[..at] {
      if @paths.get(done.way) is some(path) and path.steps and path.level == 0 {
        stretch.meets_only_at_its_end(done.link.line)
      }
    }

    if @is_flight_on_ground(edge) and edge.link.line.is_nearer_than(start, pin) { return true }
  }

  prove every edge in @all.edges {
    touched.has(edge) or stretch.meets_only_at_its_end(edge.link.line)
  } by {
    lines_apart_are_not_passed(stretch, edge.link.line)
  }

  false
}

fn Footpaths.is_flight_on_ground(self, edge: Edge) -> Bool {
  @paths[edge.way].steps and @paths[edge.way].level == 0
}

pub spec fn Footpaths.skips_no_steps(self, line: Segment) -> Bool {
  every edge in @all.edges {
    if @paths.get(edge.way) is some(path) and path.steps and path.level == 0 {
      line.meets_only_at_its_end(edge.link.line)
    }
  }
}

// Whether a walk from the pin may join the line at this point.
spec fn is_clear(streets: Streets, pin: Point, point: Point, line: Segment) -> Bool {
  not streets.meets(Segment { from: pin, to: point }, :ground_and_above)
    and not streets.meets(Segment { from: point, to: line.from }, :only(0))
    and not streets.meets(Segment { from: point, to: line.to }, :only(0))
}

fn can_join(streets: Streets, pin: Point, point: Point, line: Segment) -> Bool {
  claim if result { is_clear(streets, pin, point, line) }

  not is_across_street(streets, pin, point) and not is_cut_off(streets, point, line)
}

// Returns the nearest point at which a walk may join any of some edges. `places` has the nearest
// point of each, nearest first.
fn nearest_start(network: Network, streets: Streets, pin: Point, places: [Place]) -> Place? {
  claim if result is some(start) {
    network.edges.get(start.edge) is some(edge)
      and is_clear(streets, pin, start.point, edge.link.line)
      and (places.has(start) or edge.link.line.passes_by(start.point))
      and any place in places { place.edge == start.edge }
  }

  hidden_count = places.find_where(place => {
    can_join(streets, pin, place.point, network.edges[place.edge].link.line)
  }) else places.size

  var best: Place? = places.get(hidden_count)
  if hidden_count == 0 { return best }

  // An edge whose nearest point is hidden may come into sight further along.
  sight = Sight(streets, pin, max_pin_distance)
  for place in places[..hidden_count] {
    line = network.edges[place.edge].link.line
    limit = if best is some(so_far) { so_far.point.distance(pin) - 1 } else { max_pin_distance }
    point = sight.nearest_on(line, each => {
      each.distance(pin) <= limit and can_join(streets, pin, each, line)
    }) else continue

    best = Place { edge: place.edge, point }
  }

  best
}

// Returns the nearest place in the network that leads to a curb, and is on the ground, on the pin's
// side of every road, and not partway over a crossing. A pin on a road's very center, or between
// the two halves of a divided road, may have none. Nor has one that may be cut off by steps that
// are to be avoided.
pub fn Footpaths.locate(self, streets: Streets, pin: Point, avoid_steps: Bool) -> Place? {
  claim if result is some(start) { @is_safe_start(streets, pin, avoid_steps, start) }

  network = @network(avoid_steps)
  usable = network.places_near(pin, max_pin_distance).filter(place => {
    edge = network.edges[place.edge]
    path = @paths[edge.way]
    @leads_to_curb[edge.link.from] and path.level == 0 and not path.crossing
  })

  start = try nearest_start(network, streets, pin, usable)
  if not avoid_steps { return start }

  // Where it can be, the start's distance is measured to its link, which has no rounding.
  line = network.edges[start.edge].link.line
  measured = if start.point == line.nearest_point(pin) {
    line
  } else {
    Segment { from: start.point, to: start.point }
  }

  if @has_steps_in_the_way(streets, pin, measured) { none } else { start }
}
