// Answers a query in three steps: it places both people, finds the spots that both can reach, and
// decides among them. The pickup then has their routes to that spot.
import ./candidates { Candidate, find_candidates, nearby_spots }
import ./city { City }
import ./decision { decide }
import ./driving { Drives }
import ./geometry { Point }
import ./keep { Keep, Verdict }
import ./network { Route }
import ./origins { Origins, locate }
import ./position { Heading, Position }
import ./promises {
  are_placed_as_asked, explains, has_no_usable_curb, is_fair_start, is_right_pickup,
  pickup_is_right,
}
import ./walking { Walks }

pub data Query {
  passenger: Position,
  driver: Position,
  heading: Heading,
  avoid_steps: Bool,
  max_walk: Duration,
  now: Moment,
  keep: Keep? = none,
}

pub data Pickup {
  choice: Candidate,
  pin: Point?,  // none for a passenger who's at the agreed spot
  walking_route: Route,
  driving_route: Route,
  verdict: Verdict,
  is_driver_there: Bool,
}

pub type NoPickup = no_footpath | no_street | no_spot(Verdict)

fn choose(city: City, query: Query, origins: Origins) -> Pickup fails NoPickup {
  proved require is_fair_start(city, query, origins.start)
    and are_placed_as_asked(city, query, origins)
  claim if succeeds {
    is_right_pickup(city, query, origins, result)
  } else {
    fails :no_spot(verdict)
      and has_no_usable_curb(city, query, origins)
      and explains(city, query, origins, verdict)
  }

  network = city.footpaths.network(query.avoid_steps)
  walks = Walks(network, origins.start, query.max_walk)
  nearby = nearby_spots(city, walks.reached, query.avoid_steps)
  stops = nearby.flat_map(near => city.spots[near.spot].stops.map(stop => stop.place))
  var drives = Drives(city.streets, origins.driver, stops)
  candidates = find_candidates(city, query, origins, walks, nearby, edit drives)
  (chosen, verdict) = decide(city, query, origins, nearby, candidates)
  choice = chosen else fail :no_spot(verdict)
  prove any near in nearby { near.spot == choice.spot }
  stop = choice.drive.stop.place
  found = Pickup {
    choice,
    pin: origins.start.pin(),
    walking_route: walks.route_to(network, city.spots[choice.spot].node),
    driving_route: if choice.drive.is_backing_up {
      drives.route_back_to(city.streets, stop)
    } else {
      drives.route_to(city.streets, stop)
    },
    verdict,
    is_driver_there: origins.is_driver_there,
  }

  proof pickup_is_right(city, query, origins, found)
  found
}

pub fn find(city: City, query: Query) -> Pickup fails NoPickup {
  claim if locate(city, query) returns origins {
    if succeeds {
      is_right_pickup(city, query, origins, result)
    } else {
      fails :no_spot(verdict)
        and has_no_usable_curb(city, query, origins)
        and explains(city, query, origins, verdict)
    }
  }

  claim if succeeds { locate(city, query) succeeds }

  choose(city, query, locate(city, query))
}
