// Places the passenger and the driver on the map, from their positions or at the agreed spot.
import ./city { City }
import ./map_file { Node }
import ./network { Place }
import ./pickup { NoPickup, Query }
import ./position { Position }
import ./promises { are_placed_as_asked, is_driver_there, is_fair_start, is_passenger_there }
import ./walk_start
import ./walking { Start }

// Someone who says that they're at the agreed spot is believed within this many centimeters of it.
const max_there_distance = 5_000

// Where the walk begins, and where the car is. `agreed` is the number of the spot
// that they ask to keep, if it's known.
pub data Origins { start: Start, driver: Place, agreed: Size?, is_driver_there: Bool }

// Returns the agreed spot, if someone at this position says that they're there and is believed.
fn spot_reached(city: City, agreed: Size?, says_so: Bool, position: Position) -> Size? {
  number = try agreed
  point = try city.projection.point(position)
  if says_so and city.spots[number].point.distance(point) <= max_there_distance {
    number
  } else {
    none
  }
}

fn locate_passenger(city: City, query: Query, there: Size?) -> Start? {
  if there is some(number) {
    spot = city.spots[number]
    return :at_node(Node { number: spot.node, point: spot.point })
  }

  pin = try city.projection.point(query.passenger)
  :from_pin(pin, try walk_start.locate(city.footpaths, city.streets, pin, query.avoid_steps))
}

fn locate_driver(city: City, query: Query, there: Size?) -> Place? {
  if there is some(number) { return city.spots[number].waiting_place() }
  city.locate_driver(try city.projection.point(query.driver), query.heading)
}

pub fn locate(city: City, query: Query) -> Origins fails NoPickup {
  claim if succeeds {
    is_fair_start(city, query, result.start) and are_placed_as_asked(city, query, result)
  }

  claim every number: Size {
    not (fails :no_footpath and is_passenger_there(city, query, number))
      and not (fails :no_street and is_driver_there(city, query, number))
  }

  claim never fails :no_spot(_)

  agreed = if query.keep is some(keep) {
    city.identify(keep.spot.name, keep.spot.position())
  } else {
    none
  }

  passenger_at = spot_reached(city, agreed, query.keep?.passenger_there == true, query.passenger)
  start = locate_passenger(city, query, passenger_at) else fail :no_footpath
  driver_at = spot_reached(city, agreed, query.keep?.driver_there == true, query.driver)
  driver = locate_driver(city, query, driver_at) else fail :no_street
  Origins { start, driver, agreed, is_driver_there: driver_at is not none }
}
