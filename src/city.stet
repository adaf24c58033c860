// A map that has been checked and made ready to search. Its curbs join the footpaths to the lanes.
import tzdata
import zone { Zone }
import ./driving { Stop }
import ./footpaths { Footpaths, is_barred_by_steps }
import ./geometry { Point, Segment }
import ./map_file { Curb, MapError, MapFile, Node, Nodes }
import ./network { Place }
import ./position { Heading, Position, Projection }
import ./stops { stops_for }
import ./streets { Streets }

// How far a curb's node may be from the position that an app gives for it, in centimeters.
const max_spot_error = 100

// The passenger walks to the node, which is at the point. The car goes to whichever of the stops it
// can reach sooner.
pub data Spot { curb: Curb, node: Size, point: Point, stops: List<Stop>, has_steps_to_car: Bool }
  where stops.size > 0

// Where a driver who says that they're there is taken to be, whichever stop they came to.
pub fn Spot.waiting_place(self) -> Place { @stops[0].place }

// Whether the map has steps in the way of a straight line from the curb's node to the car.
pub spec fn Spot.is_cut_off_by_steps(self, map: MapFile, nodes: Nodes) -> Bool {
  nodes.by_id.get(@curb.node) is some(node) and any stop in @stops {
    is_barred_by_steps(
      Segment { from: node.point, to: stop.place.point },
      @curb.level,
      map.paths,
      nodes,
    )
  }
}

pub type City {
  pub readonly projection: Projection,
  pub readonly clocks: Zone,
  pub readonly streets: Streets,
  pub readonly footpaths: Footpaths,
  pub readonly spots: List<Spot>,
  spots_by_node: Map<Size, List<Size>>,
  spots_by_name: Map<Text, List<Size>>,
  is_joined_to_a_stop: List<Bool>,  // for each node, by any streets and whichever way they run
  pub readonly map: ProofOnly<MapFile>,
  pub readonly nodes: ProofOnly<Nodes>,
}
  claim @nodes.are_at(@map.nodes) and identical(@projection, @nodes.projection)
  // No lane goes against a one-way street, so no search can.
  claim @streets.are_from(@map.streets, @nodes)
  // Streets that share a stretch agree about it.
  claim @streets.have_no_clash()
  // No path meets a street at its own level, unless it's a crossing.
  claim @footpaths.are_from(@map.paths, @nodes, @streets)
  claim tzdata.load(@map.time_zone) is some(clocks) and identical(clocks, @clocks)
  claim @spots.size == @map.curbs.size and every number, spot in @spots {
    spot.curb == @map.curbs[number]
      and @nodes.by_id.get(spot.curb.node) == Node { number: spot.node, point: spot.point }
  }
  claim every spot in @spots {
    spot.has_steps_to_car == spot.is_cut_off_by_steps(@map, @nodes)
  }
  claim every node, numbers in @spots_by_node {
    every number in numbers { @spots.get(number) is some(spot) and spot.node == node }
  }
  claim every number, spot in @spots {
    @spots_by_node.get(spot.node) is some(numbers) and numbers.has(number)
  }
  claim every name, numbers in @spots_by_name {
    every number in numbers { @spots.get(number) is some(spot) and spot.curb.name == name }
  }
  claim every number, spot in @spots {
    @spots_by_name.get(spot.curb.name) is some(numbers) and numbers.has(number)
  }

fn is_on_footpath(footpaths: Footpaths, node: Size, level: Int) -> Bool {
  footpaths.all.edges_from(node).any(number => {
    path = footpaths.paths[footpaths.all.edges[number].way]
    path.level == level and not path.crossing
  })
}

pub fn City.new(map: MapFile) -> City fails MapError {
  claim if succeeds { identical(result.map, map) }

  clocks = tzdata.load(map.time_zone) else fail :unknown_time_zone(map.time_zone)
  nodes = Nodes(map.nodes)
  streets = Streets(nodes, map.streets)
  footpaths = Footpaths(nodes, map.paths, streets, map.curbs)

  var spots = List<Spot>()
  var spots_by_node = Map<Size, List<Size>>(), spots_by_name = Map<Text, List<Size>>()
  for number, curb in map.curbs {
    node = nodes.find(curb.node, curb.name)
    if not is_on_footpath(footpaths, node.number, curb.level) { fail :curb_off_path(curb.name) }
    stops = stops_for(streets, curb, node.point, map.drives_on)
    has_steps_to_car = stops.any(stop => {
      footpaths.has_steps_to_car(Segment { from: node.point, to: stop.place.point }, curb.level)
    })

    spots.push(Spot { curb, node: node.number, point: node.point, stops, has_steps_to_car })
    spots_by_node.get_or_insert(node.number, []).push(number)
    spots_by_name.get_or_insert(curb.name, []).push(number)
  }

  stop_nodes =
    spots.flat_map(spot => spot.stops.map(stop => streets.lanes.edges[stop.place.edge].link.from))
  is_joined_to_a_stop = streets.lanes.joined_to(stop_nodes)
  City {
    projection: nodes.projection,
    clocks,
    streets,
    footpaths,
    spots,
    spots_by_node,
    spots_by_name,
    is_joined_to_a_stop,
    map: proof_only(map),
    nodes: proof_only(nodes),
  }
}

// A driver is never placed on a stray street, such as a car park's aisle that's joined to nothing.
pub fn City.locate_driver(self, car: Point, heading: Heading) -> Place? {
  @streets.locate(car, heading, lane => @is_joined_to_a_stop[lane.link.from])
}

// Returns the numbers of the spots whose passengers wait at this node.
pub fn City.spots_at(self, node: Size) -> [Size] {
  claim every number: Size {
    result.has(number) == (@spots.get(number) is some(spot) and spot.node == node)
  }

  @spots_by_node.get(node) else []
}

// Whether the node of the map's curb with this number is that near to the position.
pub spec fn City.is_curb_near(self, number: Size, position: Position, centimeters: Int) -> Bool {
  @map.curbs.get(number) is some(curb)
    and @nodes.by_id.get(curb.node) is some(node)
    and @projection.point(position) is some(point)
    and node.point.distance(point) <= centimeters
}

spec fn City.matches(self, number: Size, name: Str, position: Position) -> Bool {
  @map.curbs.get(number) is some(curb)
    and curb.name == name
    and @is_curb_near(number, position, 100)
}

pub spec fn City.is_only_match(self, number: Size, name: Str, position: Position) -> Bool {
  opaque
  @matches(number, name, position) and every other: Size {
    if @matches(other, name, position) { other == number }
  }
}

// Returns the number of the spot with this name at this position, or none if there are several.
pub fn City.identify(self, name: Str, position: Position) -> Size? {
  claim every number: Size { (result == number) == @is_only_match(number, name, position) }
  claim if result is some(number) { number < @spots.size }

  point = try @projection.point(position)
  named = try @spots_by_name.get(name)
  near = named.filter(number => @spots[number].point.distance(point) <= max_spot_error)
  prove every number: Size { near.has(number) == @matches(number, name, position) }
  first = try near.first()
  if near.all(number => number == first) { first } else { none }
}
