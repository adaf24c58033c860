// Finds the spots that both can reach. The streets are searched in rounds, each further than the
// last, until no other spot could matter.
import ./city { City }
import ./driving { Drive, Drives, is_inside_horizon }
import ./origins { Origins }
import ./pickup { Query }
import ./promises {
  are_quickest_times, can_board, can_walk_to, is_candidate, is_drive_time, is_permitted,
  is_right_drive,
}
import ./restrictions { permits_stopping }
import ./walking { Reached, Walks }

// A spot that both can reach, by its number, when each is expected there, and how the driver comes.
pub data Candidate { spot: Size, passenger_at: Moment, driver_at: Moment, drive: Drive }

pub fn Candidate.meet_at(self) -> Moment { max(@passenger_at, @driver_at) }

pub fn is_open(city: City, candidate: Candidate) -> Bool {
  claim result == is_permitted(city, candidate)

  first = min(candidate.passenger_at, candidate.driver_at)
  signs = city.spots[candidate.spot].curb.no_stopping
  permits_stopping(signs, city.clocks, first, candidate.meet_at())
}

// A tie goes to the shorter walk, then to the shorter drive, and then to the map's first curb.
fn Candidate.rank(self) -> (Moment, Moment, Moment, Size) {
  (@meet_at(), @passenger_at, @driver_at, @spot)
}

pub fn soonest(city: City, candidates: [Candidate]) -> Candidate? {
  claim if result is some(best) { candidates.has(best) and is_permitted(city, best) }
  claim every other in candidates {
    if is_permitted(city, other) {
      result is some(best)
        and max(best.passenger_at, best.driver_at) <= max(other.passenger_at, other.driver_at)
    }
  }

  var best: Candidate? = none
  for candidate in candidates {
    if best is some(so_far) and so_far.rank() < candidate.rank() { continue }
    if is_open(city, candidate) { best = candidate }
  }

  best
}

// Whether it's the first whole second by which the travel is done. Dates that are thousands of
// years away are left out.
spec fn is_arrival(at: Moment, now: Moment, travel_ms: Int) -> Bool {
  now.ms().abs() >= 1 << 47
    or not (0 <= travel_ms < 1 << 47)
    or (travel_ms <= (at - now).ms() < travel_ms + 1000 and (at - now).micros() % 1_000_000 == 0)
}

// Times are rounded before the signs are read, so that the ones we report are the ones we checked.
fn arrival(now: Moment, travel_ms: Int) -> Moment {
  now + Duration.from_seconds(travel_ms.ceil_div(1000))
}

pub fn Candidate.new(spot: Size, now: Moment, walk_ms: Int, drive: Drive) -> Candidate {
  claim result.spot == spot
    and result.drive == drive
    and is_arrival(result.passenger_at, now, walk_ms)
    and is_arrival(result.driver_at, now, drive.ms)

  Candidate { spot, passenger_at: arrival(now, walk_ms), driver_at: arrival(now, drive.ms), drive }
}

// A spot that the passenger can walk to and get into the car from, and how long that takes.
pub data Nearby { spot: Size, walk_ms: Int }

spec fn are_nearby(city: City, reached: [Reached], avoid_steps: Bool, nearby: [Nearby]) -> Bool {
  (every near in nearby {
    city.spots.get(near.spot) is some(spot)
      and can_board(city, avoid_steps, near.spot)
      and reached.has(Reached { node: spot.node, ms: near.walk_ms })
  })
    and every number, spot in city.spots {
      every each in reached {
        if each.node == spot.node and can_board(city, avoid_steps, number) {
          nearby.has(Nearby { spot: number, walk_ms: each.ms })
        }
      }
    }
}

pub fn nearby_spots(city: City, reached: [Reached], avoid_steps: Bool) -> List<Nearby> {
  claim are_nearby(city, reached, avoid_steps, result)

  reached
    .flat_map(each => city.spots_at(each.node).map(spot => Nearby { spot, walk_ms: each.ms }))
    .filter(near => not (avoid_steps and city.spots[near.spot].has_steps_to_car))
}

// Returns the driver's quickest way to this spot, which is forward unless they may back up to it.
// It's none if there's no way within the search's horizon.
fn drive_to(city: City, query: Query, origins: Origins, drives: Drives, number: Size) -> Drive? {
  proved require drives.driver == origins.driver and number < city.spots.size
  proved require every stop in city.spots[number].stops { drives.cover(city.streets, stop.place) }

  claim every ms: Int {
    (result?.ms == ms)
      == (is_drive_time(city, query, origins, number, ms) and is_inside_horizon(ms, drives.horizon))
  }

  claim if result is some(drive) { is_right_drive(city, query, origins, number, drive) }

  stops = city.spots[number].stops
  may_back_up = query.keep?.may_back_up == true and origins.agreed == number
  if may_back_up and drives.back_to(city.streets, stops) is some(drive) { return drive }
  drives.forward_to(city.streets, stops)
}

// Whether these are the curbs where the passenger can walk and board.
pub spec fn are_all_nearby(city: City, query: Query, origins: Origins, nearby: [Nearby]) -> Bool {
  every number: Size {
    (any near in nearby { near.spot == number })
      == (can_board(city, query.avoid_steps, number) and can_walk_to(city, query, origins, number))
  }
}

spec fn are_searched_for(city: City, nearby: [Nearby], drives: Drives) -> Bool {
  every near in nearby {
    city.spots.get(near.spot) is some(spot)
      and every stop in spot.stops { drives.cover(city.streets, stop.place) }
  }
}

// Whether these are candidates, and have each spot whose drive is inside the horizon.
spec fn are_found_within(
  city: City,
  query: Query,
  origins: Origins,
  horizon: Int?,
  found: [Candidate],
) -> Bool {
  (every each in found {
    is_candidate(city, query, origins, each) and is_inside_horizon(each.drive.ms, horizon)
  })
    and every other: Candidate {
      if is_candidate(city, query, origins, other) and is_inside_horizon(other.drive.ms, horizon) {
        any each in found { each.spot == other.spot }
      }
    }
}

// Returns each spot that both can reach within the search's horizon, with the times of their
// quickest ways there.
fn candidates_so_far(
  city: City,
  query: Query,
  origins: Origins,
  walks: Walks,
  nearby: [Nearby],
  drives: Drives,
) -> List<Candidate> {
  proved require walks.start == origins.start and drives.driver == origins.driver
  proved require walks.are_quickest(city.footpaths.network(query.avoid_steps), query.max_walk)
  proved require are_nearby(city, walks.reached, query.avoid_steps, nearby)
  proved require are_searched_for(city, nearby, drives)
  claim are_found_within(city, query, origins, drives.horizon, result)
  claim if result.size == nearby.size { are_found_within(city, query, origins, none, result) }

  var found = List<Candidate>()
  for at, near in nearby {
    invariant found.size <= at
    invariant every each in found {
      is_candidate(city, query, origins, each) and is_inside_horizon(each.drive.ms, drives.horizon)
    }

    invariant every done in nearby[..at] {
      every drive_ms: Int {
        if are_quickest_times(city, query, origins, done.spot, done.walk_ms, drive_ms)
            and (found.size == at or is_inside_horizon(drive_ms, drives.horizon)) {
          any each in found { each.spot == done.spot }
        }
      }
    }

    drive = drive_to(city, query, origins, drives, near.spot) else continue
    found.push(Candidate(near.spot, query.now, near.walk_ms, drive))
  }

  found
}

// Whether these are candidates, and any other spot can't change the answer: it isn't the agreed
// spot, and a permitted one of these is as soon.
pub spec fn are_enough(
  city: City,
  query: Query,
  origins: Origins,
  candidates: [Candidate],
) -> Bool {
  (every candidate in candidates { is_candidate(city, query, origins, candidate) })
    and every other: Candidate {
      if is_candidate(city, query, origins, other)
          and not candidates.any(each => each.spot == other.spot) {
        origins.agreed != other.spot and any best in candidates {
          is_permitted(city, best)
            and max(best.passenger_at, best.driver_at) <= max(other.passenger_at, other.driver_at)
        }
      }
    }
}

// Showing that a curb can't be driven to takes a search of the whole map. So the search stops once
// any drive that it hasn't found would be too late to matter.
fn may_stop_searching(
  city: City,
  query: Query,
  origins: Origins,
  nearby: [Nearby],
  candidates: [Candidate],
  horizon: Int,
) -> Bool {
  proved require are_all_nearby(city, query, origins, nearby)
  proved require are_found_within(city, query, origins, horizon, candidates)
  claim if result { are_enough(city, query, origins, candidates) }

  // However late the agreed spot is, its times decide which reason a reply gives.
  if nearby.any(near => origins.agreed == near.spot)
      and not candidates.any(each => origins.agreed == each.spot) {
    return false
  }

  soonest(city, candidates) is some(best) and best.meet_at() < arrival(query.now, horizon)
}

// Searches the streets as far as the answer needs, and returns the candidates that it found.
pub fn find_candidates(
  city: City,
  query: Query,
  origins: Origins,
  walks: Walks,
  nearby: [Nearby],
  edit drives: Drives,
) -> List<Candidate> {
  proved require walks.start == origins.start and drives.driver == origins.driver
  proved require walks.are_quickest(city.footpaths.network(query.avoid_steps), query.max_walk)
  proved require are_nearby(city, walks.reached, query.avoid_steps, nearby)
  proved require drives.is_on(city.streets) and are_searched_for(city, nearby, drives)
  claim drives.driver == origins.driver and are_searched_for(city, nearby, drives)
  claim are_enough(city, query, origins, result)
  claim every each in result { is_inside_horizon(each.drive.ms, drives.horizon) }

  loop {
    candidates = candidates_so_far(city, query, origins, walks, nearby, drives)
    horizon = drives.horizon else return candidates
    if candidates.size == nearby.size
        or may_stop_searching(city, query, origins, nearby, candidates, horizon) {
      return candidates
    }

    drives.search_further(city.streets)
  }
}
