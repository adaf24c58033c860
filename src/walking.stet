// The quickest walks from a pin to every node that's near enough.
import ./footpaths { ms_per_centimeter }
import ./geometry { Point }
import ./network { Edge, Network, Place, Route }
import ./search { Search, Step, is_quickest, near_node_is_visited, time_of }

pub data Reached { node: Size, ms: Int }

pub type Walks {
  pub readonly pin: Point,
  pub readonly start: Place,
  pub readonly reached: List<Reached>,
  search: Search,
}
  claim every each in @reached { @search.visited().has(each.node) }

// From the pin to the start, and on to either end of its edge: first backward, and then forward.
fn first_steps(network: Network, pin: Point, start: Place) -> [Step; 2] {
  claim result[0] == first_step(network, pin, start, is_forward: false)
  claim result[1] == first_step(network, pin, start, is_forward: true)

  link = network.edges[start.edge].link
  ms_to_start = u32(pin.distance(start.point) * ms_per_centimeter)
  [
    Step { from: none, to: link.from, ms: ms_to_start + network.ms_before(start) },
    Step { from: none, to: link.to, ms: ms_to_start + network.ms_after(start) },
  ]
}

// People walk a centimeter in 8 ms. The defaults are for starts that the code would refuse.
spec fn first_step(network: Network, pin: Point, start: Place, is_forward: Bool) -> Step {
  edge = network.edges.get(start.edge) else return Step { from: none, to: 0, ms: 0 }
  ms_along = if is_forward { network.time_after(start) } else { network.time_before(start) }
  Step {
    from: none,
    to: if is_forward { edge.link.to } else { edge.link.from },
    ms: u32.of(8 * pin.distance(start.point) + ms_along) else 0,
  }
}

spec fn step_along(edge: Edge, number: Size) -> Step {
  Step { from: edge.link.from, to: edge.link.to, ms: edge.ms, edge: number }
}

// A walk goes either way from its start, and then along any of the network's edges.
pub spec fn walking_graph(network: Network, pin: Point, start: Place) -> [Step] {
  graph_from(
    [first_step(network, pin, start, false), first_step(network, pin, start, true)],
    network,
  )
}

spec fn graph_from(first: [Step; 2], network: Network) -> [Step] {
  opaque

  claim result.has(first[0]) and result.has(first[1])
  claim every number, edge in network.edges { result.has(step_along(edge, number)) } by {
    prove result[2 + number] == step_along(edge, number)
  }

  claim every step in result {
    step == first[0]
      or step == first[1]
      or (network.edges.get(step.edge) is some(edge) and step == step_along(edge, step.edge))
  }

  [first[0], first[1]]
    + range_list(0, network.edges.size).map(number => step_along(network.edges[number], number))
}

// Whether these are all the nodes that can be walked to in the time, each by its quickest walk.
pub spec fn Walks.are_quickest(self, network: Network, max_walk: Duration) -> Bool {
  graph = walking_graph(network, @pin, @start)
  @search.graph == graph
    and (every each in @reached {
      is_quickest(graph, each.node, each.ms) and each.ms <= max_walk.ms()
    })
    and every each: Reached {
      if is_quickest(graph, each.node, each.ms) and each.ms <= max_walk.ms() { @reached.has(each) }
    }
}

fn steps_from(network: Network, node: Size) -> List<Step> {
  claim every step in result {
    step.from == node
      and network.edges.get(step.edge) is some(edge)
      and step == step_along(edge, step.edge)
  }

  claim every number, edge in network.edges {
    if edge.link.from == node { result.has(step_along(edge, number)) }
  }

  network.edges_from(node).map(number => {
    edge = network.edges[number]
    Step { from: node, to: edge.link.to, ms: edge.ms, edge: number }
  })
}

// The times include getting to the start from the pin.
pub fn Walks.new(network: Network, pin: Point, start: Place, max_walk: Duration) -> Walks {
  claim result.pin == pin and result.start == start and result.are_quickest(network, max_walk)

  first = first_steps(network, pin, start)
  spec graph = walking_graph(network, pin, start)
  var search = Search.new(proof_only(graph), first, :local), reached = List<Reached>()
  loop {
    invariant every each in reached {
      search.visited().has(each.node)
        and is_quickest(graph, each.node, each.ms)
        and each.ms <= max_walk.ms()
    }

    invariant every node in search.visited() {
      any each in reached { each.node == node }
    }

    next = search.next()
    if next is some((node, ms)) and ms <= max_walk.ms() {
      reached.push(Reached { node, ms })
      search.follow(steps_from(network, node))
      continue
    }

    prove every each: Reached {
      if is_quickest(graph, each.node, each.ms) and each.ms <= max_walk.ms() { reached.has(each) }
    } by {
      near_node_is_visited(search, next?.1, each.node, each.ms)
    }

    return Walks { pin, start, reached, search }
  }
}

// Whether the route goes from the start to either end of its edge, and then along whole edges.
pub spec fn follows(route: Route, network: Network, start: Place) -> Bool {
  network.edges.get(start.edge) is some(first)
    and route.from == start.point
    and (route.edges[0] == first or route.edges[0] == first.reversed())
    and (every i in 1..route.edges.size { network.edges.has(route.edges[i]) })
    and route.to == route.edges[route.edges.size - 1].link.line.to
}

// How long such a route takes, from the pin.
pub spec fn walking_time(route: Route, network: Network, pin: Point, start: Place) -> Int {
  is_forward = network.edges.get(start.edge) == route.edges[0]
  first_step(network, pin, start, is_forward).ms + route.edges[1..].sum(edge => edge.ms)
}

// The route to a node that was reached. It begins on the footpath, and not at the pin.
pub fn Walks.route_to(self, network: Network, node: Size) -> Route {
  spec graph = walking_graph(network, @pin, @start)
  proved require @search.graph == graph and any each in @reached { each.node == node }
  claim follows(result, network, @start) and result.edges[result.edges.size - 1].link.to == node
  claim is_quickest(graph, node, walking_time(result, network, @pin, @start))

  steps = @search.path_to(node)
  edge = network.edges[@start.edge]
  first = if steps[0] == first_steps(network, @pin, @start)[1] { edge } else { edge.reversed() }
  last = if steps.size > 1 { network.edges[steps[steps.size - 1].edge] } else { first }
  route = network.route(first, steps[1..], @start.point, last.link.line.to)

  prove every i in 1..steps.size {
    route.edges[i].ms == steps[i].ms and route.edges[i].link.to == steps[i].to
  }

  prove route.edges[1..].sum(each => each.ms) == time_of(steps[1..])
  prove walking_time(route, network, @pin, @start) == time_of(steps)
  route
}
