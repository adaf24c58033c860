// Where cars may go. A lane is an edge: one direction of one link of a street.
import ./geometry { Point, Segment, turn_angle }
import ./map_file { Link, MapError, Nodes, Street }
import ./network { Edge, Network, Place }
import ./position { Heading }

// How far a driver's position and heading may be from a lane's, in centimeters and degrees.
const max_driver_distance = 5_000
const max_heading_error = 60.0

// A street with the links that its nodes make, in the map's order.
pub data Road { street: Street, links: List<Link> }

// Whether the lane follows its street's links, or goes back along them where that's allowed.
pub spec fn is_legal(lane: Edge, roads: [Road]) -> Bool {
  lane.way < roads.size and {
    road = roads[lane.way]
    road.links.has(lane.link) or (not road.street.one_way and road.links.has(lane.link.reversed()))
  }
}

pub type Streets { pub readonly roads: List<Road>, pub readonly lanes: Network }
  // No lane goes against a one-way street, so no search can.
  claim every lane in @lanes.edges { is_legal(lane, @roads) }

fn lanes_of(roads: [Road]) -> List<Edge> {
  claim every lane in result { is_legal(lane, roads) }

  var lanes = List<Edge>()
  for way, road in roads {
    for link in road.links {
      ms = u32((link.line.length() * 36).ceil_div(road.street.speed_kmh))  // 1 km/h is 36 ms a cm.
      lanes.push(Edge { way, link, ms })
      if not road.street.one_way { lanes.push(Edge { way, link: link.reversed(), ms }) }
    }
  }

  lanes
}

pub fn Streets.new(nodes: Nodes, streets: [Street]) -> Streets fails MapError {
  roads = streets.map(street => Road { street, links: nodes.links(street.nodes, street.name) })
  lanes = Network(nodes.count(), lanes_of(roads))
  Streets { roads, lanes }
}

pub fn Streets.street_of(self, lane: Edge) -> read Street { @roads[lane.way].street }

// Returns the streets that the line touches, at any level. Some may be repeated.
pub fn Streets.touching(self, line: Segment) -> List<read Street> {
  @lanes.edges_touching(line).map(lane => @street_of(lane))
}

// Finds the nearest lane that goes the driver's way. The heading is what tells the two sides of a
// divided road apart.
pub fn Streets.locate(self, driver: Point, heading: Heading) -> Place? {
  @lanes.places_near(driver, max_driver_distance).first_where(place => {
    turn_angle(heading, @lanes.edges[place.edge].link.line.bearing()).abs() <= max_heading_error
  })
}
