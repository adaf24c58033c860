// Where people may walk.
import ./geometry { Segment }
import ./map_file { Curb, Footpath, Link, MapError, Nodes }
import ./network { Edge, Network, has_edge }
import ./streets { Streets }

// People walk at 1.25 m a second, and at half of that on steps.
pub const ms_per_centimeter = 8

pub spec fn has_no_steps(edge: Edge, paths: [Footpath]) -> Bool {
  edge.way < paths.size and not paths[edge.way].steps
}

pub type Footpaths {
  pub readonly paths: List<Footpath>,
  pub readonly all: Network,
  pub readonly step_free: Network,
  pub readonly leads_to_curb: List<Bool>,  // for each node, by any paths and at any distance
}
  claim every edge in @step_free.edges { has_no_steps(edge, @paths) and @all.edges.has(edge) }
  claim every edge in @all.edges {
    if has_no_steps(edge, @paths) { @step_free.edges.has(edge) }
  }

pub spec fn is_on_path(edge: Edge, paths: [Footpath], nodes: Nodes) -> Bool {
  paths.get(edge.way) is some(path) and nodes.is_along(edge.link, path.nodes, may_go_back: true)
}

spec fn keeps_off_roads(edge: Edge, paths: [Footpath], streets: Streets) -> Bool {
  paths.get(edge.way) is some(path)
    and (path.crossing or not streets.meets(edge.link.line, :only(path.level)))
}

// A path's wait is shared among its links.
spec fn is_timed(edge: Edge, paths: [Footpath]) -> Bool {
  paths.get(edge.way) is some(path)
    and edge.ms
      == edge.link.line.length() * (if path.steps { 16 } else { 8 })
        + (path.wait_seconds * 1000).ceil_div(path.nodes.size - 1)
}

// Whether the edges are just the ones that the map's paths make, and are all safe to walk.
pub spec fn Footpaths.are_from(self, paths: [Footpath], nodes: Nodes, streets: Streets) -> Bool {
  @paths == paths and are_edges_of(@all.edges, paths, nodes, streets)
}

spec fn are_edges_of(edges: [Edge], paths: [Footpath], nodes: Nodes, streets: Streets) -> Bool {
  (every edge in edges { is_sound(edge, paths, nodes, streets) })
    and every way, path in paths { covers(edges, way, path, nodes) }
}

spec fn is_sound(edge: Edge, paths: [Footpath], nodes: Nodes, streets: Streets) -> Bool {
  opaque
  is_on_path(edge, paths, nodes) and is_timed(edge, paths) and keeps_off_roads(edge, paths, streets)
}

spec fn covers(edges: [Edge], way: Int, path: Footpath, nodes: Nodes) -> Bool {
  every link: Link {
    if nodes.is_along(link, path.nodes, may_go_back: true) { has_edge(edges, way, link) }
  }
}

// Checking the map here means that no search has to look out for roads.
fn edges_of_path(nodes: Nodes, paths: [Footpath], way: Size, streets: Streets) -> List<Edge>
    fails MapError {
  require way < paths.size
  claim if succeeds {
    every edge in result { is_sound(edge, paths, nodes, streets) }
      and covers(result, way, paths[way], nodes)
  }

  path = paths[way]
  links = nodes.links(path.nodes, path.name)
  var edges = List<Edge>()
  for at, link in links {
    invariant every done in links[..at] {
      has_edge(edges, way, done) and has_edge(edges, way, done.reversed())
    }

    if not path.crossing and streets.touching(link.line, :only(path.level)) is some(street) {
      fail :unmarked_crossing(path.name, street.name)
    }

    proof streets.meet_either_way(link.line, :only(path.level))
    pace = if path.steps { 2 * ms_per_centimeter } else { ms_per_centimeter }
    ms = u32(link.line.length() * pace + (path.wait_seconds * 1000).ceil_div(links.size))
    edge = Edge { way, link, ms }
    proof link.line.is_as_long_reversed()
    prove is_sound(edge, paths, nodes, streets) and is_sound(edge.reversed(), paths, nodes, streets)
    edges.push(edge)
    edges.push(edge.reversed())
  }

  edges
}

fn edges_of(nodes: Nodes, paths: [Footpath], streets: Streets) -> List<Edge> fails MapError {
  claim if succeeds { are_edges_of(result, paths, nodes, streets) }

  var edges = List<Edge>()
  for way in 0..paths.size { edges.append(edges_of_path(nodes, paths, way, streets)) }

  edges
}

pub fn Footpaths.new(nodes: Nodes, paths: [Footpath], streets: Streets, curbs: [Curb]) -> Footpaths
    fails MapError {
  claim if succeeds { result.are_from(paths, nodes, streets) }

  edges = edges_of(nodes, paths, streets)
  step_free = Network(nodes.count(), edges.filter(edge => not paths[edge.way].steps))
  all = Network(nodes.count(), edges)

  // Every path goes both ways, so the nodes that a curb leads to are the ones that lead to it.
  leads_to_curb = all.reached_from(curbs.map(curb => Int(nodes.find(curb.node, curb.name).number)))
  Footpaths { paths: copy paths, all, step_free, leads_to_curb }
}

pub fn Footpaths.network(self, avoid_steps: Bool) -> read Network {
  claim every edge: Edge {
    result.edges.has(edge)
      == (@all.edges.has(edge) and (not avoid_steps or has_no_steps(edge, @paths)))
  }

  if avoid_steps { @step_free } else { @all }
}

// Whether any of the map's steps at this level meet the line, other than to lead away from its
// start.
pub spec fn is_barred_by_steps(line: Segment, level: Int, paths: [Footpath], nodes: Nodes) -> Bool {
  opaque
  any path in paths {
    path.steps and path.level == level and any link: Link {
      nodes.is_along(link, path.nodes, may_go_back: true)
        and link.line.meets(line)
        and not link.line.leads_away_from(line)
    }
  }
}

// Whether steps at this level are in the way of a line from a curb's node to the car.
pub fn Footpaths.has_steps_to_car(self, line: Segment, level: Int) -> Bool {
  claim every nodes: Nodes {
    every streets: Streets {
      if @are_from(@paths, nodes, streets) {
        result == is_barred_by_steps(line, level, @paths, nodes)
      }
    }
  }

  @all.edges_touching(line).any(edge => {
    path = @paths[edge.way]
    path.steps and path.level == level and not edge.link.line.leads_away_from(line)
  })
}
