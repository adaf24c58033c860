// Chooses the spot where a passenger and a driver can meet soonest.
import ./city { City }
import ./driving { Drives, is_quickest_drive }
import ./geometry { Point }
import ./network { Route }
import ./position { Heading, Position }
import ./promises { avoids_steps, crosses_only_at_crossings, walk_is_safe }
import ./restrictions { is_forbidden, permits_stopping }
import ./streets { is_legal }
import ./walking { Reached, Walks }

pub data Query {
  passenger: Position,
  driver: Position,
  heading: Heading,
  avoid_steps: Bool,
  max_walk: Duration,
  now: Moment,
}

// A spot that both can reach, by its number, and when each is expected there.
pub data Candidate { spot: Size, passenger_at: Moment, driver_at: Moment }

pub fn Candidate.meet_at(self) -> Moment { max(@passenger_at, @driver_at) }

pub data Pickup { choice: Candidate, pin: Point, walk: Route, drive: Route }

pub type NoPickup = no_footpath | no_street | no_spot

// Stopping isn't forbidden when either of them arrives, or at any time between.
pub spec fn is_permitted(city: City, candidate: Candidate) -> Bool {
  candidate.spot < city.spots.size and every moment: Moment {
    if candidate.passenger_at <= moment <= candidate.driver_at
        or candidate.driver_at <= moment <= candidate.passenger_at {
      not is_forbidden(city.spots[candidate.spot].curb.no_stopping, city.clocks, moment)
    }
  }
}

fn is_open(city: City, candidate: Candidate) -> Bool {
  claim result == is_permitted(city, candidate)

  first = min(candidate.passenger_at, candidate.driver_at)
  signs = city.spots[candidate.spot].curb.no_stopping
  permits_stopping(signs, city.clocks, first, candidate.meet_at())
}

// A tie goes to the shorter walk, then to the shorter drive, and then to the map's first curb.
fn Candidate.rank(self) -> (Moment, Moment, Moment, Size) {
  (@meet_at(), @passenger_at, @driver_at, @spot)
}

fn soonest(city: City, candidates: [Candidate]) -> Candidate? {
  claim if result is some(best) { candidates.has(best) and is_permitted(city, best) }
  claim every other in candidates {
    if is_permitted(city, other) {
      result is some(best)
        and max(best.passenger_at, best.driver_at) <= max(other.passenger_at, other.driver_at)
    }
  }

  var best: Candidate? = none
  for candidate in candidates {
    if best is some(so_far) and so_far.rank() < candidate.rank() { continue }
    if is_open(city, candidate) { best = candidate }
  }

  best
}

// Times are rounded before the signs are read, so that the ones we report are the ones we checked.
fn arrival(now: Moment, travel_ms: Int) -> Moment {
  now + Duration.from_seconds(travel_ms.ceil_div(1000))
}

// A spot that the passenger can walk to, and how long that takes.
data Nearby { spot: Size, walk_ms: Int }

fn nearby_spots(city: City, reached: [Reached]) -> List<Nearby> {
  claim every near in result {
    city.spots.get(near.spot) is some(spot)
      and reached.has(Reached { node: spot.node, ms: near.walk_ms })
  }

  claim every number, spot in city.spots {
    every each in reached {
      if each.node == spot.node { result.has(Nearby { spot: number, walk_ms: each.ms }) }
    }
  }

  reached.flat_map(each => city.spots_at(each.node).map(spot => Nearby { spot, walk_ms: each.ms }))
}

// Returns none if the driver can't get there.
fn candidate_for(city: City, drives: Drives, near: Nearby, now: Moment) -> Candidate? {
  require near.spot < city.spots.size
  spec stop = city.spots[near.spot].stop
  claim if drives.have_settled(city.streets.lanes, stop) {
    (every ms: Int {
      if is_quickest_drive(city.streets.lanes, drives.driver, stop, ms) {
        result == arrivals(near.spot, now, near.walk_ms, ms)
      }
    })
      and (result is none or any ms: Int {
        is_quickest_drive(city.streets.lanes, drives.driver, stop, ms)
      })
  }

  drive_ms = try drives.ms_to(city.streets, city.spots[near.spot].stop)
  prove if drives.have_settled(city.streets.lanes, stop) {
    is_quickest_drive(city.streets.lanes, drives.driver, stop, drive_ms)
  }

  arrivals(near.spot, now, near.walk_ms, drive_ms)
}

pub fn arrivals(spot: Size, now: Moment, walk_ms: Int, drive_ms: Int) -> Candidate {
  Candidate { spot, passenger_at: arrival(now, walk_ms), driver_at: arrival(now, drive_ms) }
}

pub fn find(city: City, query: Query) -> Pickup fails NoPickup {
  claim if succeeds { is_permitted(city, result.choice) }
  claim if succeeds {
    every lane in result.drive.edges { is_legal(lane, city.map.streets, city.nodes) }
  }

  claim if succeeds { crosses_only_at_crossings(city, result.pin, result.walk) }
  claim if succeeds and query.avoid_steps { avoids_steps(city, result.pin, result.walk) }

  streets = city.streets
  pin = city.projection.point(query.passenger) else fail :no_footpath
  walks = Walks.find(city.footpaths, streets, pin, query.avoid_steps, query.max_walk)
    else fail :no_footpath
  car = city.projection.point(query.driver) else fail :no_street
  driver = streets.locate(car, query.heading) else fail :no_street

  nearby = nearby_spots(city, walks.reached)
  drives = Drives(streets, driver, nearby.map(near => city.spots[near.spot].stop))
  candidates = nearby.filter_map(near => candidate_for(city, drives, near, query.now))
  choice = soonest(city, candidates) else fail :no_spot
  spot = city.spots[choice.spot]
  prove any each in walks.reached { each.node == spot.node }
  walk = walks.route_to(city.footpaths, spot.node)
  proof walk_is_safe(city, query.avoid_steps, pin, walks.start, walk)
  Pickup { choice, pin, walk, drive: drives.route_to(streets, spot.stop) }
}
