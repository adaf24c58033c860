// Where people may walk, and where a walk from a rough pin begins.
import ./geometry { Point, Segment }
import ./map_file { Curb, Footpath, MapError, Nodes }
import ./network { Edge, Network, Place }
import ./streets { Streets }

// People walk at 1.25 m a second, and at half of that on steps.
pub const ms_per_centimeter = 8

// How far a pin may be from a footpath, in centimeters.
const max_pin_distance = 10_000

pub spec fn has_no_steps(edge: Edge, paths: [Footpath]) -> Bool {
  edge.way < paths.size and not paths[edge.way].steps
}

pub type Footpaths {
  pub readonly paths: List<Footpath>,
  pub readonly all: Network,
  pub readonly step_free: Network,
  leads_to_curb: List<Bool>,  // for each node, by any paths and at any distance
}
  claim every edge in @step_free.edges { has_no_steps(edge, @paths) and @all.edges.has(edge) }

pub spec fn is_on_path(edge: Edge, paths: [Footpath], nodes: Nodes) -> Bool {
  paths.get(edge.way) is some(path) and nodes.is_along(edge.link, path.nodes, may_go_back: true)
}

spec fn keeps_off_roads(edge: Edge, paths: [Footpath], streets: Streets) -> Bool {
  paths.get(edge.way) is some(path)
    and (path.crossing or not streets.meets(edge.link.line, path.level))
}

pub spec fn Footpaths.are_from(self, paths: [Footpath], nodes: Nodes, streets: Streets) -> Bool {
  @paths == paths and every edge in @all.edges {
    is_on_path(edge, paths, nodes) and keeps_off_roads(edge, paths, streets)
  }
}

// Checking the map here means that no search has to look out for roads.
fn edges_of(nodes: Nodes, paths: [Footpath], streets: Streets) -> List<Edge> fails MapError {
  claim if succeeds {
    every edge in result {
      is_on_path(edge, paths, nodes) and keeps_off_roads(edge, paths, streets)
    }
  }

  var edges = List<Edge>()
  for way, path in paths {
    links = nodes.links(path.nodes, path.name)
    for link in links {
      if not path.crossing and streets.touching(link.line, path.level) is some(street) {
        fail :unmarked_crossing(path.name, street.name)
      }

      proof streets.meet_either_way(link.line, path.level)
      pace = if path.steps { 2 * ms_per_centimeter } else { ms_per_centimeter }
      ms = u32(link.line.length() * pace + (path.wait_seconds * 1000).ceil_div(links.size))
      edges.push(Edge { way, link, ms })
      edges.push(Edge { way, link: link.reversed(), ms })
    }
  }

  edges
}

pub fn Footpaths.new(nodes: Nodes, paths: [Footpath], streets: Streets, curbs: [Curb]) -> Footpaths
    fails MapError {
  claim if succeeds { result.are_from(paths, nodes, streets) }

  edges = edges_of(nodes, paths, streets)
  step_free = Network(nodes.count(), edges.filter(edge => not paths[edge.way].steps))
  all = Network(nodes.count(), edges)

  // Every path goes both ways, so the nodes that a curb leads to are the ones that lead to it.
  leads_to_curb = all.reached_from(curbs.map(curb => Int(nodes.find(curb.node, curb.name).number)))
  Footpaths { paths: copy paths, all, step_free, leads_to_curb }
}

pub fn Footpaths.network(self, avoid_steps: Bool) -> read Network {
  if avoid_steps { @step_free } else { @all }
}

fn is_across_street(streets: Streets, pin: Point, point: Point) -> Bool {
  streets.touching(Segment { from: pin, to: point }, level: none) is not none
}

// A place is rounded to a centimeter, which can put it over a street that its link just misses.
fn is_cut_off(streets: Streets, point: Point, line: Segment) -> Bool {
  streets.touching(Segment { from: point, to: line.from }, level: 0) is not none
    or streets.touching(Segment { from: point, to: line.to }, level: 0) is not none
}

// Whether the start is on the ground, and no street is between it and the pin or its link's ends.
pub spec fn Footpaths.is_safe_start(
  self,
  streets: Streets,
  pin: Point,
  edge: Edge,
  start: Point,
) -> Bool {
  @paths.get(edge.way) is some(path)
    and path.level == 0
    and not streets.meets(Segment { from: pin, to: start }, none)
    and not streets.meets(Segment { from: start, to: edge.link.line.from }, 0)
    and not streets.meets(Segment { from: start, to: edge.link.line.to }, 0)
}

// A pin can't say whether someone is above or below a flight, so any steps on the ground that are
// nearer than the start may be in the way. Those across a street aren't, unless they run on and
// meet the line from the pin to the start, as they can over a tunnel or round a dead end.
fn Footpaths.has_steps_in_the_way(self, streets: Streets, pin: Point, start: Place) -> Bool {
  distance = @step_free.edges[start.edge].link.line.distance(pin)
  @all.places_near(pin, distance).any(place => {
    edge = @all.edges[place.edge]
    path = @paths[edge.way]
    path.steps
      and path.level == 0
      and edge.link.line.distance(pin) < distance
      and (not is_across_street(streets, pin, place.point)
        or edge.link.line.touches(Segment { from: pin, to: start.point }))
  })
}

// Returns the nearest place in the network that leads to a curb, and is on the ground, on the pin's
// side of every road, and not partway over a crossing. A pin on a road's very center, or between
// the two halves of a divided road, may have none. Nor has one that may be cut off by steps that
// are to be avoided.
pub fn Footpaths.locate(self, streets: Streets, pin: Point, avoid_steps: Bool) -> Place? {
  claim if result is some(start) {
    @network(avoid_steps).edges.get(start.edge) is some(edge)
      and @is_safe_start(streets, pin, edge, start.point)
  }

  network = @network(avoid_steps)
  start = try network.places_near(pin, max_pin_distance).first_where(place => {
    edge = network.edges[place.edge]
    path = @paths[edge.way]
    @leads_to_curb[edge.link.from]
      and path.level == 0
      and not path.crossing
      and not is_across_street(streets, pin, place.point)
      and not is_cut_off(streets, place.point, edge.link.line)
  })

  if avoid_steps and @has_steps_in_the_way(streets, pin, start) { return none }
  start
}
