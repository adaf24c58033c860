// Chooses where a car stops for a curb, as the map loads.
import ./driving { Stop }
import ./geometry { Point }
import ./map_file { Curb, MapError, Side }
import ./network { Network, Place }
import ./streets { Streets }

// How far a curb's node may be from the center of its street, in centimeters.
const max_curb_distance = 3_000

// The curb's street has to be the nearest, so that no other lies between the passenger and the car.
fn nearest_places(streets: Streets, curb: Curb, point: Point) -> List<Place> fails MapError {
  lanes = streets.lanes
  near = lanes.places_near(point, max_curb_distance)
    .filter(place => streets.street_of(lanes.edges[place.edge]).level == curb.level)
  nearest = near.first() else fail :curb_off_street(curb.name)
  own = near.filter(place => {
    place.point.distance(point) == nearest.point.distance(point)
      and streets.street_of(lanes.edges[place.edge]).name == curb.street
  })

  if own.is_empty() {
    fail :curb_by_other_street(curb.name, streets.street_of(lanes.edges[nearest.edge]).name)
  }

  own
}

// The sides of a lane from which the way round its node to the point is barred by another street.
// There are none if the place isn't at a node.
fn barred_sides(lanes: Network, place: Place, point: Point) -> List<Side> {
  link = lanes.edges[place.edge].link
  is_leaving = lanes.is_at_start(place)
  if not is_leaving and not lanes.is_at_end(place) { return [] }
  own = if is_leaving { link } else { link.reversed() }
  lanes.links_at(own).filter_map(other => {
    spin = own.line.from.spin(own.line.to, other.line.to, point)
    if spin == 0 { none } else if (spin > 0) == is_leaving { Side.left } else { Side.right }
  })
}

// Outside a sharp corner, a curb can be on the left of a lane's line and yet on the car's right.
fn side_of(streets: Streets, place: Place, point: Point) -> Side {
  barred = barred_sides(streets.lanes, place, point)
  if barred.has(:left) != barred.has(:right) {
    return if barred.has(:left) { :right } else { :left }
  }

  if streets.lanes.edges[place.edge].link.line.side_of(point) > 0 { :left } else { :right }
}

// On a two-way street, only the lane beside the curb serves it, or the passenger would have to step
// across the other. A one-way street may have curbs on both sides.
fn stop_at(streets: Streets, place: Place, point: Point, drives_on: Side) -> Stop {
  lane = streets.lanes.edges[place.edge]
  side = side_of(streets, place, point)
  if streets.is_one_way(place) or side == drives_on { return Stop { place, side } }

  oncoming = streets.lanes.edges_from(lane.link.to).first_where(number => {
    other = streets.lanes.edges[number]
    other.way == lane.way and other.link.to == lane.link.from
  }) else panic("a two-way street has a lane each way")

  Stop { place: Place { edge: oncoming, point: place.point }, side: drives_on }
}

// Whether other streets are in the way round the lane's node to the point, on both of its sides.
fn is_hemmed_in(lanes: Network, place: Place, point: Point) -> Bool {
  barred = barred_sides(lanes, place, point)
  barred.has(:left) and barred.has(:right)
}

// At a node, several lanes are equally near. These are a stop's drawbacks, with the worst first.
data Drawbacks is Ordered {
  is_hemmed_in: Bool,
  is_past_lane_start: Bool,  // A car from any street can turn into a lane that leaves the node.
  is_at_lane_end: Bool,
  slant: Int,  // This is least for the lane that passes the curb most squarely.
}

fn best_of(stops: [Stop], lanes: Network, point: Point) -> Stop? {
  stops.min_by(stop => {
    line = lanes.edges[stop.place.edge].link.line
    Drawbacks {
      is_hemmed_in: is_hemmed_in(lanes, stop.place, point),
      is_past_lane_start: not lanes.is_at_start(stop.place),
      is_at_lane_end: lanes.is_at_end(stop.place),
      slant: -line.side_of(point).abs() / line.length(),
    }
  })
}

// The one-way part's stop is first, unless that part ends there and the two-way part leads on.
fn in_order(lanes: Network, one_way: Stop, two_way: Stop) -> List<Stop> {
  if lanes.is_at_end(one_way.place) and not lanes.is_at_end(two_way.place) {
    [two_way, one_way]
  } else {
    [one_way, two_way]
  }
}

// Where a street changes between two-way and one-way, some cars can use only the one part, and some
// only the other. So a curb that's as near to both has a stop on each, unless just one is hemmed
// in.
pub fn stops_for(streets: Streets, curb: Curb, point: Point, drives_on: Side) -> List<Stop>
    fails MapError {
  lanes = streets.lanes
  stops =
    nearest_places(streets, curb, point).map(place => stop_at(streets, place, point, drives_on))
  best = best_of(stops, lanes, point) else panic("a curb has a nearest place")
  others = stops.filter(stop => {
    streets.is_one_way(stop.place) != streets.is_one_way(best.place)
      and is_hemmed_in(lanes, stop.place, point) == is_hemmed_in(lanes, best.place, point)
  })

  other = best_of(others, lanes, point) else return [best]
  if streets.is_one_way(best.place) {
    in_order(lanes, one_way: best, two_way: other)
  } else {
    in_order(lanes, one_way: other, two_way: best)
  }
}
