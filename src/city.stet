// A map that has been checked and made ready to search. Its curbs join the footpaths to the lanes.
import tzdata
import zone { Zone }
import ./driving { Stop }
import ./footpaths { Footpaths, is_barred_by_steps }
import ./geometry { Point, Segment }
import ./map_file { Curb, MapError, MapFile, Node, Nodes, Side }
import ./network { Network, Place }
import ./position { Heading, Position, Projection }
import ./streets { Streets }

// How far a curb's node may be from the center of its street, in centimeters.
const max_curb_distance = 3_000

// How far a curb's node may be from the position that an app gives for it, in centimeters.
const max_spot_error = 100

// The passenger walks to the node, which is at the point. The car goes to whichever of the stops it
// can reach sooner, and one that's said to be there already is at the first.
pub data Spot { curb: Curb, node: Size, point: Point, stops: List<Stop>, has_steps_to_car: Bool }
  where stops.size > 0

// Whether the map has steps in the way of a straight line from the curb's node to the car.
pub spec fn Spot.is_cut_off_by_steps(self, map: MapFile, nodes: Nodes) -> Bool {
  nodes.by_id.get(@curb.node) is some(node) and any stop in @stops {
    is_barred_by_steps(
      Segment { from: node.point, to: stop.place.point },
      @curb.level,
      map.paths,
      nodes,
    )
  }
}

pub type City {
  pub readonly projection: Projection,
  pub readonly clocks: Zone,
  pub readonly streets: Streets,
  pub readonly footpaths: Footpaths,
  pub readonly spots: List<Spot>,
  spots_by_node: Map<Size, List<Size>>,
  spots_by_name: Map<Text, List<Size>>,
  is_joined_to_a_stop: List<Bool>,  // for each node, by any streets and whichever way they run
  pub readonly map: ProofOnly<MapFile>,
  pub readonly nodes: ProofOnly<Nodes>,
}
  claim @nodes.are_at(@map.nodes) and identical(@projection, @nodes.projection)
  // No lane goes against a one-way street, so no search can.
  claim @streets.are_from(@map.streets, @nodes)
  // Streets that share a stretch agree about it.
  claim @streets.have_no_clash()
  // No path meets a street at its own level, unless it's a crossing.
  claim @footpaths.are_from(@map.paths, @nodes, @streets)
  claim tzdata.load(@map.time_zone) is some(clocks) and identical(clocks, @clocks)
  claim @spots.size == @map.curbs.size and every number, spot in @spots {
    spot.curb == @map.curbs[number]
      and @nodes.by_id.get(spot.curb.node) == Node { number: spot.node, point: spot.point }
  }
  claim every spot in @spots {
    spot.has_steps_to_car == spot.is_cut_off_by_steps(@map, @nodes)
  }
  claim every node, numbers in @spots_by_node {
    every number in numbers { @spots.get(number) is some(spot) and spot.node == node }
  }
  claim every number, spot in @spots {
    @spots_by_node.get(spot.node) is some(numbers) and numbers.has(number)
  }
  claim every name, numbers in @spots_by_name {
    every number in numbers { @spots.get(number) is some(spot) and spot.curb.name == name }
  }
  claim every number, spot in @spots {
    @spots_by_name.get(spot.curb.name) is some(numbers) and numbers.has(number)
  }

// The curb's street has to be the nearest, so that no other lies between the passenger and the car.
fn nearest_places(streets: Streets, curb: Curb, point: Point) -> List<Place> fails MapError {
  lanes = streets.lanes
  near = lanes.places_near(point, max_curb_distance)
    .filter(place => streets.street_of(lanes.edges[place.edge]).level == curb.level)
  nearest = near.first() else fail :curb_off_street(curb.name)
  own = near.filter(place => {
    place.point.distance(point) == nearest.point.distance(point)
      and streets.street_of(lanes.edges[place.edge]).name == curb.street
  })

  if own.is_empty() {
    fail :curb_by_other_street(curb.name, streets.street_of(lanes.edges[nearest.edge]).name)
  }

  own
}

// The sides of a lane from which the way round its node to the point is barred by another street.
// There are none if the place isn't at a node.
fn barred_sides(lanes: Network, place: Place, point: Point) -> List<Side> {
  link = lanes.edges[place.edge].link
  is_leaving = place.point == link.line.from
  if not is_leaving and place.point != link.line.to { return [] }
  own = if is_leaving { link } else { link.reversed() }
  lanes.links_at(own).filter_map(other => {
    spin = own.line.from.spin(own.line.to, other.line.to, point)
    if spin == 0 { none } else if (spin > 0) == is_leaving { Side.left } else { Side.right }
  })
}

// Outside a sharp corner, a curb can be on the left of a lane's line and yet on the car's right.
fn side_of(streets: Streets, place: Place, point: Point) -> Side {
  barred = barred_sides(streets.lanes, place, point)
  if barred.has(:left) != barred.has(:right) {
    return if barred.has(:left) { :right } else { :left }
  }

  if streets.lanes.edges[place.edge].link.line.side_of(point) > 0 { :left } else { :right }
}

// On a two-way street, only the lane beside the curb serves it, or the passenger would have to step
// across the other. A one-way street may have curbs on both sides.
fn stop_at(streets: Streets, place: Place, point: Point, drives_on: Side) -> Stop {
  lane = streets.lanes.edges[place.edge]
  side = side_of(streets, place, point)
  if streets.is_one_way(place) or side == drives_on { return Stop { place, side } }

  oncoming = streets.lanes.edges_from(lane.link.to).first_where(number => {
    other = streets.lanes.edges[number]
    other.way == lane.way and other.link.to == lane.link.from
  }) else panic("a two-way street has a lane each way")

  Stop { place: Place { edge: oncoming, point: place.point }, side: drives_on }
}

// Whether other streets are in the way round the lane's node to the point, on both of its sides.
fn is_hemmed_in(lanes: Network, place: Place, point: Point) -> Bool {
  barred = barred_sides(lanes, place, point)
  barred.has(:left) and barred.has(:right)
}

// At a node, several lanes are equally near. One that's hemmed in comes last. Of the rest, one that
// leaves the node is best, since a car from any street can turn into it. Then it's the one that
// passes the curb most squarely.
fn best_of(stops: [Stop], lanes: Network, point: Point) -> Stop? {
  stops.min_by(stop => {
    line = lanes.edges[stop.place.edge].link.line
    (
      is_hemmed_in(lanes, stop.place, point),
      stop.place.point != line.from,
      stop.place.point == line.to,
      -line.side_of(point).abs() / line.length(),
    )
  })
}

// Where a street changes between two-way and one-way, some cars can use only the one part, and some
// only the other. So a curb that's as near to both has a stop on each, unless just one is hemmed
// in. The one-way part's is first, unless only the other leads on from there.
fn stops_for(streets: Streets, curb: Curb, point: Point, drives_on: Side) -> List<Stop>
    fails MapError {
  lanes = streets.lanes
  stops =
    nearest_places(streets, curb, point).map(place => stop_at(streets, place, point, drives_on))
  best = best_of(stops, lanes, point) else panic("a curb has a nearest place")
  others = stops.filter(stop => {
    streets.is_one_way(stop.place) != streets.is_one_way(best.place)
      and is_hemmed_in(lanes, stop.place, point) == is_hemmed_in(lanes, best.place, point)
  })

  other = best_of(others, lanes, point) else return [best]
  [best, other].sorted_by(stop => {
    (
      stop.place.point == lanes.edges[stop.place.edge].link.line.to,
      not streets.is_one_way(stop.place),
    )
  })
}

fn is_on_footpath(footpaths: Footpaths, node: Size, level: Int) -> Bool {
  footpaths.all.edges_from(node).any(number => {
    path = footpaths.paths[footpaths.all.edges[number].way]
    path.level == level and not path.crossing
  })
}

pub fn City.new(map: MapFile) -> City fails MapError {
  claim if succeeds { identical(result.map, map) }

  clocks = tzdata.load(map.time_zone) else fail :unknown_time_zone(map.time_zone)
  nodes = Nodes(map.nodes)
  streets = Streets(nodes, map.streets)
  footpaths = Footpaths(nodes, map.paths, streets, map.curbs)

  var spots = List<Spot>()
  var spots_by_node = Map<Size, List<Size>>(), spots_by_name = Map<Text, List<Size>>()
  for number, curb in map.curbs {
    node = nodes.find(curb.node, curb.name)
    if not is_on_footpath(footpaths, node.number, curb.level) { fail :curb_off_path(curb.name) }
    stops = stops_for(streets, curb, node.point, map.drives_on)
    has_steps_to_car = stops.any(stop => {
      footpaths.has_steps_to_car(Segment { from: node.point, to: stop.place.point }, curb.level)
    })

    spots.push(Spot { curb, node: node.number, point: node.point, stops, has_steps_to_car })
    spots_by_node.get_or_insert(node.number, []).push(number)
    spots_by_name.get_or_insert(curb.name, []).push(number)
  }

  stop_nodes =
    spots.flat_map(spot => spot.stops.map(stop => streets.lanes.edges[stop.place.edge].link.from))
  is_joined_to_a_stop = streets.lanes.joined_to(stop_nodes)
  City {
    projection: nodes.projection,
    clocks,
    streets,
    footpaths,
    spots,
    spots_by_node,
    spots_by_name,
    is_joined_to_a_stop,
    map: proof_only(map),
    nodes: proof_only(nodes),
  }
}

// A driver is never placed on a stray street, such as a car park's aisle that's joined to nothing.
pub fn City.locate_driver(self, car: Point, heading: Heading) -> Place? {
  @streets.locate(car, heading, lane => @is_joined_to_a_stop[lane.link.from])
}

// Returns the numbers of the spots whose passengers wait at this node.
pub fn City.spots_at(self, node: Size) -> [Size] {
  claim every number: Size {
    result.has(number) == (@spots.get(number) is some(spot) and spot.node == node)
  }

  @spots_by_node.get(node) else []
}

// Whether the node of the map's curb with this number is that near to the position.
pub spec fn City.is_within(self, number: Size, position: Position, centimeters: Int) -> Bool {
  @map.curbs.get(number) is some(curb)
    and @nodes.by_id.get(curb.node) is some(node)
    and @projection.point(position) is some(point)
    and node.point.distance(point) <= centimeters
}

spec fn City.matches(self, number: Size, name: Str, position: Position) -> Bool {
  @map.curbs.get(number) is some(curb) and curb.name == name and @is_within(number, position, 100)
}

pub spec fn City.is_only_match(self, number: Size, name: Str, position: Position) -> Bool {
  opaque
  @matches(number, name, position) and every other: Size {
    if @matches(other, name, position) { other == number }
  }
}

// Returns the number of the spot with this name at this position, or none if there are several.
pub fn City.identify(self, name: Str, position: Position) -> Size? {
  claim every number: Size { (result == number) == @is_only_match(number, name, position) }
  claim if result is some(number) { number < @spots.size }

  point = try @projection.point(position)
  named = try @spots_by_name.get(name)
  near = named.filter(number => @spots[number].point.distance(point) <= max_spot_error)
  prove every number: Size { near.has(number) == @matches(number, name, position) }
  first = try near.first()
  if near.all(number => number == first) { first } else { none }
}
