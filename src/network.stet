// Directed edges that can be found by place and followed from node to node. Streets and footpaths
// are each a network.
import graph
import ./geometry { Centimeters, Point, Segment, crossings_are_noticed, touching_lines_meet }
import ./grid { Grid }
import ./map_file { Link }
import ./search { Step }

// One direction of a link. `way` is the number of its street or path, and `ms` its travel time.
pub data Edge { way: Size, link: Link, ms: u32 }

pub fn Edge.reversed(self) -> Edge { Edge { ..self, link: @link.reversed() } }

pub spec fn has_edge(edges: [Edge], way: Int, link: Link) -> Bool {
  any edge in edges { edge.way == way and edge.link == link }
}

// A point on the edge with this number.
pub data Place { edge: Size, point: Point }

pub type Network { pub readonly edges: List<Edge>, connections: graph.Network, grid: Grid }
  claim @grid.lines == @edges.map(edge => edge.link.line)
  claim @edges.size == @connections.edge_count <= 1 << 30
  claim every number, edge in @edges {
    edge.link.from < @connections.graph.node_count
      and @connections.out_edges(edge.link.from).has(u32(number))
  }
  claim every node in 0..@connections.graph.node_count {
    every number in @connections.out_edges(node) {
      @edges.get(number) is some(edge) and edge.link.from == node
    }
  }

pub fn Network.new(node_count: Size, take edges: List<Edge>) -> Network {
  claim result.edges == old edges

  ends = edges.map(edge => (Int(edge.link.from), Int(edge.link.to)))
  connections = graph.Network.from_edges(node_count, ends) else panic("links join the map's nodes")
  grid = Grid(edges.map(edge => edge.link.line))
  Network { edges, connections, grid }
}

pub fn Network.edges_from(self, node: Size) -> [u32] {
  claim every number in result { @edges.get(number) is some(edge) and edge.link.from == node }
  claim every number, edge in @edges {
    if edge.link.from == node { result.has(u32(number)) }
  }

  @connections.out_edges(node)
}

// For each node, whether it's one of the starts or can be reached from one.
pub fn Network.reached_from(self, starts: [Int]) -> List<Bool> {
  // allow(slow-guard): this runs once, as the map loads.
  @connections.graph.reached(starts)
}

// For each node, whether a chain of edges joins it to one of these, whichever way they run.
pub fn Network.joined_to(self, nodes: [Size]) -> List<Bool> {
  components = @connections.graph.connected_components().labels
  wanted = Set.of(nodes.map(node => components[node]))
  components.map(component => wanted.has(component))
}

pub fn Network.edges_touching(self, line: Segment) -> List<Edge> {
  claim every edge in result { @edges.has(edge) and edge.link.line.meets(line) } by {
    touching_lines_meet(edge.link.line, line)
  }

  claim every edge in @edges {
    if edge.link.line.meets(line) { result.has(edge) }
  } by {
    crossings_are_noticed(edge.link.line, line)
  }

  @grid.near(line, 0).map(number => @edges[number]).filter(edge => edge.link.line.touches(line))
}

// The link of each edge that comes to this link's first node or leaves it, turned to point away.
pub fn Network.links_at(self, link: Link) -> List<Link> {
  @edges_touching(Segment { from: link.line.from, to: link.line.from })
    .map(edge => if edge.link.to == link.from { edge.link.reversed() } else { edge.link })
    .filter(other => other.from == link.from)
}

// Returns the nearest place on each edge that's within the radius, nearest first.
pub fn Network.places_near(self, point: Point, radius: Centimeters) -> List<Place> {
  claim every place in result {
    @edges.get(place.edge) is some(edge) and place.point == edge.link.line.nearest_point(point)
  }

  @grid.near(Segment { from: point, to: point }, radius)
    .map(edge => Place { edge, point: @edges[edge].link.line.nearest_point(point) })
    .filter(place => place.point.distance(point) <= radius)
    .sorted_by(place => place.point.distance(point))
}

pub fn Network.is_at_start(self, place: Place) -> Bool {
  place.point == @edges[place.edge].link.line.from
}

pub fn Network.is_at_end(self, place: Place) -> Bool {
  place.point == @edges[place.edge].link.line.to
}

// An edge's time is spread evenly along it.
pub spec fn Network.time_before(self, place: Place) -> Int {
  opaque
  edge = @edges.get(place.edge) else return 0
  length = edge.link.line.length()
  if length == 0 { 0 } else { edge.ms * edge.link.line.from.distance(place.point) / length }
}

pub spec fn Network.time_after(self, place: Place) -> Int {
  edge = @edges.get(place.edge) else return 0
  edge.ms - @time_before(place)
}

// The travel time from the start of the place's edge.
pub fn Network.ms_before(self, place: Place) -> u32 {
  claim result == @time_before(place)

  edge = @edges[place.edge]
  u32(Int(edge.ms) * edge.link.line.from.distance(place.point) / edge.link.line.length())
}

// The travel time to the end of the place's edge.
pub fn Network.ms_after(self, place: Place) -> u32 {
  claim result == @time_after(place)

  @edges[place.edge].ms - @ms_before(place)
}

// A way from a point on the first edge to a point on the last. One that goes nowhere needs no
// edges.
pub data Route { edges: List<Edge>, from: Point, to: Point }
  where (edges.size > 0 or from == to)
    and every i in 1..edges.size { edges[i - 1].link.to == edges[i].link.from }

// The part of one of the edges that's traveled.
pub fn Route.line(self, index: Size) -> Segment {
  // The parts run from the route's start to its end, and meet at the edges' own ends.
  claim result.from == if index == 0 { @from } else { @edges[index].link.line.from }
  claim result.to == if index + 1 < @edges.size { @edges[index].link.line.to } else { @to }

  whole = @edges[index].link.line
  Segment {
    from: if index == 0 { @from } else { whole.from },
    to: if index == @edges.size - 1 { @to } else { whole.to },
  }
}

pub fn Route.length(self) -> Int {
  var length = 0
  for index in 0..@edges.size { length += @line(index).length() }
  length
}

// The route that sets off along `first`, and then takes each step's edge.
pub fn Network.route(self, first: Edge, steps: [Step], from: Point, to: Point) -> Route {
  claim result.from == from and result.to == to
  claim result.edges.size == steps.size + 1 and result.edges[0] == first
  claim every i in 1..result.edges.size { @edges.get(steps[i - 1].edge) == result.edges[i] }

  Route { edges: [first] + steps.map(step => @edges[step.edge]), from, to }
}
