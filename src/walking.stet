// The quickest walks from a pin to every node that's near enough.
import graph
import ./footpaths { Footpaths, ms_per_centimeter }
import ./geometry { Point }
import ./network { Network, Place, Route }
import ./streets { Streets }

pub data Reached { node: Size, ms: Int }

pub type Walks {
  pub readonly avoid_steps: Bool,
  pub readonly reached: List<Reached>,
  pub readonly start: Place,
  numbering: Numbering,
  paths: graph.ShortestPaths,
}

// A search takes memory for every number up to the highest that it meets. A walk covers little of a
// city, so it gives the nodes numbers of its own, in the order that it meets them.
type Numbering { nodes: List<Size> = [], numbers: Map<Size, Size> = Map() }

fn Numbering.number(edit self, node: Size) -> Size {
  number = @numbers.get_or_insert(node, @nodes.size)
  if number == @nodes.size { @nodes.push(node) }
  number
}

// Returns none if there's no footpath to start on. The times include getting there from the pin.
pub fn Walks.find(
  footpaths: Footpaths,
  streets: Streets,
  pin: Point,
  avoid_steps: Bool,
  max_walk: Duration,
) -> Walks? {
  claim if result is some(walks) {
    walks.avoid_steps == avoid_steps
      and footpaths.is_safe_start(streets, pin, avoid_steps, walks.start)
  }

  network = footpaths.network(avoid_steps)
  start = try footpaths.locate(streets, pin, avoid_steps)
  link = network.edges[start.edge].link
  ms_to_start = u32(pin.distance(start.point) * ms_per_centimeter)

  var search = graph.Search.new(network.node_count()), reached = List<Reached>()
  var numbering = Numbering {}

  // allow(slow-guard): there are two steps.
  search.start([
    graph.Step { to: numbering.number(link.from), cost: ms_to_start + network.ms_before(start) },
    graph.Step { to: numbering.number(link.to), cost: ms_to_start + network.ms_after(start) },
  ])
  while search.next() is some((current, ms)) and ms <= max_walk.ms() {
    node = numbering.nodes[current]
    reached.push(Reached { node, ms })
    for number in network.edges_from(node) {
      edge = network.edges[number]
      _ = search.relax(graph.Step {
        to: numbering.number(edge.link.to),
        cost: edge.ms,
        edge: number,
      })
    }
  }

  Walks { avoid_steps, reached, start, numbering, paths: search.paths }
}

// Whether the route goes from the start to either end of its edge, and then along whole edges.
pub spec fn follows(route: Route, network: Network, start: Place) -> Bool {
  network.edges.get(start.edge) is some(first)
    and route.from == start.point
    and (route.edges[0] == first or route.edges[0] == first.reversed())
    and (every i in 1..route.edges.size { network.edges.has(route.edges[i]) })
    and route.to == route.edges[route.edges.size - 1].link.line.to
}

// The route to a node that was reached. It begins on the footpath, and not at the pin.
pub fn Walks.route_to(self, footpaths: Footpaths, node: Size) -> Route {
  claim follows(result, footpaths.network(@avoid_steps), @start)

  network = footpaths.network(@avoid_steps)
  goal = @numbering.numbers.get(node) else panic("only a node that was reached is chosen")
  path = @paths.path(goal) else panic("a node that was reached has a path")
  edge = network.edges[@start.edge]
  first = if @numbering.nodes[path.nodes[0]] == edge.link.to { edge } else { edge.reversed() }
  last = if path.edges.last() is some(number) { network.edges[number] } else { first }
  network.route(first, path.edges, @start.point, last.link.line.to)
}
