// The quickest walks from a pin to every node that's near enough.
import graph
import ./footpaths { Footpaths, has_no_steps, ms_per_centimeter, opposite }
import ./geometry { Point }
import ./network { Place, Route }
import ./streets { Streets }

pub data Reached { node: Size, ms: Int }

pub type Walks {
  pub readonly avoid_steps: Bool,
  pub readonly reached: List<Reached>,
  start: Place,
  numbering: Numbering,
  paths: graph.ShortestPaths,
}

// A search takes memory for every number up to the highest that it meets. A walk covers little of a
// city, so it gives the nodes numbers of its own, in the order that it meets them.
type Numbering { nodes: List<Size> = [], numbers: Map<Size, Size> = Map() }

fn Numbering.number(edit self, node: Size) -> Size {
  number = @numbers.get_or_insert(node, @nodes.size)
  if number == @nodes.size { @nodes.push(node) }
  number
}

// Returns none if there's no footpath to start on. The times include getting there from the pin.
pub fn Walks.find(
  footpaths: Footpaths,
  streets: Streets,
  pin: Point,
  avoid_steps: Bool,
  max_walk: Duration,
) -> Walks? {
  claim if result is some(walks) { walks.avoid_steps == avoid_steps }

  network = footpaths.network(avoid_steps)
  start = try footpaths.locate(streets, pin, avoid_steps)
  link = network.edges[start.edge].link
  ms_to_start = u32(pin.distance(start.point) * ms_per_centimeter)

  var search = graph.Search.new(network.node_count()), reached = List<Reached>()
  var numbering = Numbering {}

  // allow(slow-guard): there are two steps.
  search.start([
    graph.Step { to: numbering.number(link.from), cost: ms_to_start + network.ms_before(start) },
    graph.Step { to: numbering.number(link.to), cost: ms_to_start + network.ms_after(start) },
  ])
  while search.next() is some((current, ms)) and ms <= max_walk.ms() {
    node = numbering.nodes[current]
    reached.push(Reached { node, ms })
    for number in network.edges_from(node) {
      edge = network.edges[number]
      _ = search.relax(graph.Step {
        to: numbering.number(edge.link.to),
        cost: edge.ms,
        edge: number,
      })
    }
  }

  Walks { avoid_steps, reached, start, numbering, paths: search.paths }
}

// The route to a node that was reached. It begins on the footpath, and not at the pin.
pub fn Walks.route_to(self, footpaths: Footpaths, node: Size) -> Route {
  claim if @avoid_steps {
    every edge in result.edges { has_no_steps(edge, footpaths.paths) }
  }

  network = footpaths.network(@avoid_steps)
  goal = @numbering.numbers.get(node) else panic("only a node that was reached is chosen")
  path = @paths.path(goal) else panic("a node that was reached has a path")
  is_forward = @numbering.nodes[path.nodes[0]] == network.edges[@start.edge].link.to
  var numbers: List<u32> = [u32(if is_forward { @start.edge } else { opposite(@start.edge) })]
  numbers.extend(path.edges)
  network.route(numbers, @start.point, network.edges[numbers[numbers.size - 1]].link.line.to)
}
