// The quickest walks from a start to every node that's near enough.
import ./footpaths { ms_per_centimeter }
import ./geometry { Point }
import ./map_file { Node }
import ./network { Edge, Network, Place, Route }
import ./search { Search, Step, Trail, is_path, is_quickest, near_node_is_visited, time_of }

pub data Reached { node: Size, ms: Int }

// A walk joins a path at a place near the pin, unless the passenger is known to be at a node. That
// node may have no path that they can use.
pub type Start = from_pin(pin: Point, place: Place) | at_node(Node)

pub fn Start.pin(self) -> Point? {
  if self is :from_pin(pin, _) { pin } else { none }
}

pub type Walks { pub readonly start: Start, pub readonly reached: List<Reached>, search: Search }
  claim every each in @reached { @search.visited().has(each.node) }

// From the pin to the start, and on to either end of its edge: first backward, and then forward.
fn steps_from_pin(network: Network, pin: Point, start: Place) -> [Step; 2] {
  claim result[0] == first_step(network, pin, start, is_forward: false)
  claim result[1] == first_step(network, pin, start, is_forward: true)

  link = network.edges[start.edge].link
  ms_to_start = u32(pin.distance(start.point) * ms_per_centimeter)
  [
    Step { from: none, to: link.from, ms: ms_to_start + network.ms_before(start) },
    Step { from: none, to: link.to, ms: ms_to_start + network.ms_after(start) },
  ]
}

fn first_steps(network: Network, start: Start) -> List<Step> {
  claim result == ways_to_begin(network, start)

  match start {
    :from_pin(pin, place) => copy steps_from_pin(network, pin, place)[..]
    :at_node(node) => [Step { from: none, to: node.number, ms: 0 }]
  }
}

spec fn ways_to_begin(network: Network, start: Start) -> [Step] {
  match start {
    :from_pin(pin, place) => [
      first_step(network, pin, place, false),
      first_step(network, pin, place, true),
    ]
    :at_node(node) => [Step { from: none, to: node.number, ms: 0 }]
  }
}

// People walk a centimeter in 8 ms. The defaults are for starts that the code would refuse.
spec fn first_step(network: Network, pin: Point, start: Place, is_forward: Bool) -> Step {
  edge = network.edges.get(start.edge) else return Step { from: none, to: 0, ms: 0 }
  ms_along = if is_forward { network.time_after(start) } else { network.time_before(start) }
  Step {
    from: none,
    to: if is_forward { edge.link.to } else { edge.link.from },
    ms: u32.of(8 * pin.distance(start.point) + ms_along) else 0,
  }
}

spec fn step_along(edge: Edge, number: Size) -> Step {
  Step { from: edge.link.from, to: edge.link.to, ms: edge.ms, edge: number }
}

// A walk goes from its start to a node, and then along any of the network's edges.
pub spec fn walking_graph(network: Network, start: Start) -> [Step] {
  graph_from(ways_to_begin(network, start), network)
}

spec fn graph_from(first: [Step], network: Network) -> [Step] {
  opaque

  claim every step in first { result.has(step) }
  claim every number, edge in network.edges { result.has(step_along(edge, number)) } by {
    prove result[first.size + number] == step_along(edge, number)
  }

  claim every step in result {
    first.has(step)
      or (network.edges.get(step.edge) is some(edge) and step == step_along(edge, step.edge))
  }

  first + range_list(0, network.edges.size).map(number => step_along(network.edges[number], number))
}

// Whether these are all the nodes that can be walked to in the time, each by its quickest walk.
pub spec fn Walks.are_quickest(self, network: Network, max_walk: Duration) -> Bool {
  graph = walking_graph(network, @start)
  @search.graph == graph
    and (every each in @reached {
      is_quickest(graph, each.node, each.ms) and each.ms <= max_walk.ms()
    })
    and every each: Reached {
      if is_quickest(graph, each.node, each.ms) and each.ms <= max_walk.ms() { @reached.has(each) }
    }
}

fn steps_from(network: Network, node: Size) -> List<Step> {
  claim every step in result {
    step.from == node
      and network.edges.get(step.edge) is some(edge)
      and step == step_along(edge, step.edge)
  }

  claim every number, edge in network.edges {
    if edge.link.from == node { result.has(step_along(edge, number)) }
  }

  network.edges_from(node).map(number => {
    edge = network.edges[number]
    Step { from: node, to: edge.link.to, ms: edge.ms, edge: number }
  })
}

// The times include any stretch from a pin.
pub fn Walks.new(network: Network, start: Start, max_walk: Duration) -> Walks {
  claim result.start == start and result.are_quickest(network, max_walk)

  first = first_steps(network, start)
  spec graph = walking_graph(network, start)
  var search = Search.new(proof_only(graph), first, :local), reached = List<Reached>()
  loop {
    invariant every each in reached {
      search.visited().has(each.node)
        and is_quickest(graph, each.node, each.ms)
        and each.ms <= max_walk.ms()
    }

    invariant every node in search.visited() {
      any each in reached { each.node == node }
    }

    next = search.next()
    if next is some((node, ms)) and ms <= max_walk.ms() {
      reached.push(Reached { node, ms })
      search.follow(steps_from(network, node))
      continue
    }

    prove every each: Reached {
      if is_quickest(graph, each.node, each.ms) and each.ms <= max_walk.ms() { reached.has(each) }
    } by {
      near_node_is_visited(search, next?.1, each.node, each.ms)
    }

    return Walks { start, reached, search }
  }
}

// Whether the route goes from the place to either end of its edge, and then along whole edges.
pub spec fn follows_from_place(route: Route, network: Network, start: Place) -> Bool {
  route.edges.size > 0
    and network.edges.get(start.edge) is some(first)
    and route.from == start.point
    and (route.edges[0] == first or route.edges[0] == first.reversed())
    and (every i in 1..route.edges.size { network.edges.has(route.edges[i]) })
    and route.to == route.edges[route.edges.size - 1].link.line.to
}

// Whether the route goes from the node along whole edges, if it goes anywhere.
pub spec fn follows_from_node(route: Route, network: Network, start: Node) -> Bool {
  route.from == start.point
    and (every edge in route.edges { network.edges.has(edge) })
    and (route.edges.size == 0
      or (route.edges[0].link.from == start.number
        and route.to == route.edges[route.edges.size - 1].link.line.to))
}

// Whether the route leads from the start to the node with this number.
pub spec fn walks_to(route: Route, network: Network, start: Start, goal: Size) -> Bool {
  match start {
    :from_pin(_, place) =>
      follows_from_place(route, network, place) and route.edges.last()?.link.to == goal
    :at_node(node) => follows_from_node(route, network, node)
      and (route.edges.last()?.link.to else node.number) == goal
  }
}

// How long such a route takes, including any stretch from a pin.
pub spec fn walking_time(route: Route, network: Network, start: Start) -> Int {
  :from_pin(pin, place) = start else return route.edges.sum(edge => edge.ms)
  first = route.edges.first() else return 0
  first_step(network, pin, place, is_forward: network.edges.get(place.edge) == first).ms
    + route.edges[1..].sum(edge => edge.ms)
}

// The route begins on the footpath, and not at the pin.
fn route_from_pin(network: Network, pin: Point, place: Place, steps: [Step]) -> Route {
  spec start = Start.from_pin(pin, place)
  proved require steps.size > 0
    and is_path(walking_graph(network, start), steps, steps[steps.size - 1].to)
  claim walks_to(result, network, start, steps[steps.size - 1].to)
  claim walking_time(result, network, start) == time_of(steps)

  edge = network.edges[place.edge]
  first = if steps[0] == steps_from_pin(network, pin, place)[1] { edge } else { edge.reversed() }
  last = if steps.size > 1 { network.edges[steps[steps.size - 1].edge] } else { first }
  route = network.route(first, steps[1..], place.point, last.link.line.to)

  prove every i in 1..steps.size {
    route.edges[i].ms == steps[i].ms and route.edges[i].link.to == steps[i].to
  }

  prove route.edges[1..].sum(each => each.ms) == time_of(steps[1..])
  route
}

fn route_from_node(network: Network, node: Node, steps: [Step]) -> Route {
  spec start = Start.at_node(node)
  proved require steps.size > 0
    and is_path(walking_graph(network, start), steps, steps[steps.size - 1].to)
  claim walks_to(result, network, start, steps[steps.size - 1].to)
  claim walking_time(result, network, start) == time_of(steps)

  edges = steps[1..].map(step => network.edges[step.edge])
  prove every i in 1..steps.size { step_along(edges[i - 1], steps[i].edge) == steps[i] }
  prove edges.sum(each => each.ms) == time_of(steps[1..])
  to = edges.last()?.link.line.to else node.point
  Route { edges, from: node.point, to }
}

// The route to a node that was reached.
pub fn Walks.route_to(self, network: Network, goal: Size) -> Route {
  spec graph = walking_graph(network, @start)
  proved require @search.graph == graph and any each in @reached { each.node == goal }
  claim walks_to(result, network, @start, goal)
  claim is_quickest(graph, goal, walking_time(result, network, @start))

  steps = @search.path_to(goal)
  match @start {
    :from_pin(pin, place) => route_from_pin(network, pin, place, steps)
    :at_node(node) => route_from_node(network, node, steps)
  }
}

pub proof fn start_is_reached_at_once(network: Network, node: Node, ms: Int) {
  require is_quickest(walking_graph(network, :at_node(node)), node.number, ms)
  claim ms == 0

  spec trail = Trail { steps: [Step { from: none, to: node.number, ms: 0 }] }
  prove is_path(walking_graph(network, :at_node(node)), trail.steps, node.number)
  prove time_of(trail.steps) == 0
}
