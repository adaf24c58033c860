// Where cars may go. A lane is an edge: one direction of one link of a street.
import ./geometry { Centimeters, Point, Segment, direction_is_ignored, turn_angle }
import ./map_file { Link, MapError, Nodes, Street }
import ./network { Edge, Network, Place, has_edge }
import ./position { Heading }

// How far a driver's position and heading may be from a lane's, in centimeters and degrees.
const max_driver_distance = 5_000
const max_heading_error = 60.0

// A street with the links that its nodes make, in the map's order.
pub data Road { street: Street, links: List<Link> }

// Whether the lane goes from one of its street's nodes to the next, or back if that's allowed.
pub spec fn is_legal(lane: Edge, streets: [Street], nodes: Nodes) -> Bool {
  streets.get(lane.way) is some(street)
    and nodes.is_along(lane.link, street.nodes, may_go_back: not street.one_way)
}

// 1 km/h is 36 ms a centimeter.
spec fn is_timed(lane: Edge, streets: [Street]) -> Bool {
  streets.get(lane.way) is some(street)
    and lane.ms == (lane.link.line.length() * 36).ceil_div(street.speed_kmh)
}

pub type Streets { pub readonly roads: List<Road>, pub readonly lanes: Network }

// Whether the lanes are just the ones that the map's streets allow.
pub spec fn Streets.are_from(self, streets: [Street], nodes: Nodes) -> Bool {
  @roads.size == streets.size
    and (every way, road in @roads { road.street == streets[way] })
    and are_lanes_of(@lanes.edges, streets, nodes)
}

spec fn are_lanes_of(lanes: [Edge], streets: [Street], nodes: Nodes) -> Bool {
  (every lane in lanes { is_legal(lane, streets, nodes) and is_timed(lane, streets) })
    and every way, street in streets {
      every link: Link {
        if nodes.is_along(link, street.nodes, may_go_back: not street.one_way) {
          has_edge(lanes, way, link)
        }
      }
    }
}

pub type Levels = only(Int) | ground_and_above

spec fn Levels.has(self, level: Int) -> Bool {
  self == :only(level) or (self is :ground_and_above and level >= 0)
}

// Whether the line meets any of the map's streets at these levels.
pub spec fn meets_a_street(line: Segment, levels: Levels, streets: [Street], nodes: Nodes) -> Bool {
  opaque
  any street in streets {
    levels.has(street.level) and any link: Link {
      nodes.is_along(link, street.nodes, may_go_back: false) and link.line.meets(line)
    }
  }
}

// The same question, asked of the lanes.
pub spec fn Streets.meets(self, line: Segment, levels: Levels) -> Bool {
  opaque
  any lane in @lanes.edges {
    lane.link.line.meets(line)
      and @roads.get(lane.way) is some(road)
      and levels.has(road.street.level)
  }
}

pub proof fn Streets.have_every_link(
  self,
  streets: [Street],
  nodes: Nodes,
  line: Segment,
  levels: Levels,
) {
  require @are_from(streets, nodes)
  claim if meets_a_street(line, levels, streets, nodes) { @meets(line, levels) }
}

pub proof fn Streets.meet_either_way(self, line: Segment, levels: Levels) {
  claim @meets(line, levels) == @meets(line.reversed(), levels)

  prove every lane in @lanes.edges {
    lane.link.line.meets(line) == lane.link.line.meets(line.reversed())
  } by {
    direction_is_ignored(lane.link.line, line)
  }
}

fn lanes_of(roads: [Road]) -> List<Edge> {
  claim every lane in result {
    roads.get(lane.way) is some(road)
      and (road.links.has(lane.link)
        or (not road.street.one_way and road.links.has(lane.link.reversed())))
      and lane.ms == (lane.link.line.length() * 36).ceil_div(road.street.speed_kmh)
  }

  claim every way, road in roads {
    every link in road.links {
      has_edge(result, way, link)
        and (road.street.one_way or has_edge(result, way, link.reversed()))
    }
  }

  var lanes = List<Edge>()
  for way, road in roads {
    for link in road.links {
      ms = u32((link.line.length() * 36).ceil_div(road.street.speed_kmh))  // 1 km/h is 36 ms a cm.
      lanes.push(Edge { way, link, ms })
      if not road.street.one_way { lanes.push(Edge { way, link: link.reversed(), ms }) }
    }
  }

  lanes
}

// Whether the lanes are of different streets, which join the same two nodes at one level, but
// differ in speed or in which ways may be driven.
spec fn clash(a: Edge, b: Edge, roads: [Road]) -> Bool {
  is_same_way = a.link.from == b.link.from and a.link.to == b.link.to
  is_opposite = a.link.from == b.link.to and a.link.to == b.link.from
  roads.get(a.way)?.street is some(first)
    and roads.get(b.way)?.street is some(second)
    and a.way != b.way
    and first.level == second.level
    and (((is_same_way or is_opposite) and first.speed_kmh != second.speed_kmh)
      or (is_opposite and first.one_way))
}

pub spec fn Streets.have_no_clash(self) -> Bool {
  opaque
  every a in @lanes.edges {
    every b in @lanes.edges { not clash(a, b, @roads) }
  }
}

// Returns another street that joins the lane's nodes at its level, and disagrees about that
// stretch.
fn Streets.clashing_with(self, lane: Edge) -> read Street? {
  claim if result is none {
    every other in @lanes.edges { not clash(lane, other, @roads) }
  }

  own = @street_of(lane)
  for (from, to) in [(lane.link.from, lane.link.to), (lane.link.to, lane.link.from)] {
    for number in @lanes.edges_from(from) {
      other = @lanes.edges[number]
      if other.link.to != to or other.way == lane.way { continue }
      street = @street_of(other)
      is_against = own.one_way and from == lane.link.to
      if street.level == own.level and (is_against or street.speed_kmh != own.speed_kmh) {
        return street
      }
    }
  }

  none
}

pub fn Streets.new(nodes: Nodes, streets: [Street]) -> Streets fails MapError {
  claim if succeeds { result.are_from(streets, nodes) and result.have_no_clash() }

  roads = streets.map(street => Road { street, links: nodes.links(street.nodes, street.name) })
  lanes = Network(nodes.count(), lanes_of(roads))
  built = Streets { roads, lanes }
  for lane in built.lanes.edges {
    if built.clashing_with(lane) is some(other) {
      (from, to) = (nodes.id_of(lane.link.from), nodes.id_of(lane.link.to))
      fail :streets_clash(built.street_of(lane).name, other.name, from, to)
    }
  }

  built
}

pub fn Streets.street_of(self, lane: Edge) -> read Street { @roads[lane.way].street }

pub spec fn Streets.share_a_lane_spec(self, a: Place, b: Place) -> Bool {
  @lanes.edges.get(a.edge) is some(first)
    and @lanes.edges.get(b.edge) is some(second)
    and first.link == second.link
    and @roads.get(first.way)?.street.level == @roads.get(second.way)?.street.level
}

pub proof fn Streets.time_a_lane_alike(self, streets: [Street], nodes: Nodes, a: Place, b: Place) {
  require @are_from(streets, nodes), @have_no_clash()
  claim if @share_a_lane_spec(a, b) { @lanes.edges[a.edge].ms == @lanes.edges[b.edge].ms }
}

// Streets that directly join the same two nodes, at the same level, are one road there. Each has
// edges of its own, so two places in one lane may be on different edges.
pub fn Streets.share_a_lane(self, a: Place, b: Place) -> Bool {
  claim result == @share_a_lane_spec(a, b)

  (first, second) = (@lanes.edges[a.edge], @lanes.edges[b.edge])
  first.link == second.link and @street_of(first).level == @street_of(second).level
}

pub fn Streets.is_one_way(self, place: Place) -> Bool {
  @street_of(@lanes.edges[place.edge]).one_way
}

// Returns a street that the line touches at these levels.
pub fn Streets.touching(self, line: Segment, levels: Levels) -> read Street? {
  claim if @meets(line, levels) { result is not none }

  lane = try @lanes.edges_touching(line).first_where(lane => match levels {
    :only(level) => @street_of(lane).level == level
    :ground_and_above => @street_of(lane).level >= 0
  })

  @roads[lane.way].street
}

// How badly a place fits a driver, with what matters most first. At a node, a lane that arrives is
// the best, since the car may still take any turn, and one that leaves is the worst.
data Misfit is Ordered {
  distance: Centimeters,
  is_short_of_lane_end: Bool,
  is_at_lane_start: Bool,
  heading_error: F64,
}

// Finds the nearest usable lane that goes the driver's way. The heading is what tells the two sides
// of a divided road apart.
pub fn Streets.locate(
  self,
  driver: Point,
  heading: Heading,
  is_usable: fn(Edge) -> Bool,
) -> Place? {
  @lanes.places_near(driver, max_driver_distance)
    .filter(place => is_usable(@lanes.edges[place.edge]))
    .filter(place => @heading_error(place, heading) <= max_heading_error)
    .min_by(place => Misfit {
      distance: place.point.distance(driver),
      is_short_of_lane_end: not @lanes.is_at_end(place),
      is_at_lane_start: @lanes.is_at_start(place),
      heading_error: @heading_error(place, heading),
    })
}

fn Streets.heading_error(self, place: Place, heading: Heading) -> F64 {
  turn_angle(heading, @lanes.edges[place.edge].link.line.bearing()).abs()
}
