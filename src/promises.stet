// What's proved of every pickup. It's in terms of the map's file, and a node's point is where its
// position falls on the flat map. City's claims tie the edges that are searched to that file.
import ./candidates { Candidate }
import ./city { City, Spot }
import ./driving {
  Drive, Stop, backing_time, backs_to, drives_to, driving_time, is_quickest_drive,
  is_quickest_to_any, stop_to_back_up_to, can_back_up_to_spec, staying_is_quickest,
  time_is_never_negative,
}
import ./footpaths { is_on_path }
import ./geometry { Point, Segment }
import ./keep { Verdict, Why }
import ./map_file { Link, Node, Nodes }
import ./network { Place, Route }
import ./origins { Origins }
import ./pickup { Pickup, Query }
import ./position { Position }
import ./restrictions { is_forbidden }
import ./search { is_quickest }
import ./streets { is_legal, meets_a_street }
import ./walk_start { is_safe_start }
import ./walking {
  Start, follows_from_node, follows_from_place, start_is_reached_at_once, walking_graph,
  walking_time, walks_to,
}

part promises_about_keep, proofs/promises

// Every promise, together.
pub spec fn is_right_pickup(city: City, query: Query, origins: Origins, found: Pickup) -> Bool {
  opaque
  (if origins.start is :from_pin(pin, _) { found.pin == pin } else { found.pin is none })
    and is_permitted(city, found.choice)
    and crosses_only_at_crossings(city, found.pin, found.walking_route)
    and (not query.avoid_steps or avoids_steps(city, found.pin, found.walking_route))
    and can_board(city, query.avoid_steps, found.choice.spot)
    and keeps_to_one_way_streets(city, found.driving_route)
    and backs_up_safely(city, query, found)
    and routes_lead_to_the_curb(city, origins, found)
    and routes_take_the_times(city, query, origins, found)
    and is_right_choice(city, query, origins, found.choice, found.verdict)
    and waits_if_there(query, origins, found)
}

// A pin is the passenger's own, and the way from it is safe. Any other start is a curb's node.
pub spec fn is_fair_start(city: City, query: Query, start: Start) -> Bool {
  match start {
    :from_pin(pin, place) => city.projection.point(query.passenger) == pin
      and is_safe_start(city.footpaths, city.streets, pin, query.avoid_steps, place)
    :at_node(node) => any curb in city.map.curbs { city.nodes.by_id.get(curb.node) == node }
  }
}

// Stopping isn't forbidden when either of them arrives, or at any time between.
pub spec fn is_permitted(city: City, candidate: Candidate) -> Bool {
  city.map.curbs.get(candidate.spot) is some(curb) and every moment: Moment {
    if candidate.passenger_at <= moment <= candidate.driver_at
        or candidate.driver_at <= moment <= candidate.passenger_at {
      not is_forbidden(curb.no_stopping, city.clocks, moment)
    }
  }
}

// Any way from a pin meets no street but a tunnel. From there the walk keeps to mapped paths, and
// only a crossing meets a street at its own level.
spec fn crosses_only_at_crossings(city: City, pin: Point?, walk: Route) -> Bool {
  opaque
  not (pin is some(from)
      and meets_a_street(
        Segment { from, to: walk.from },
        :ground_and_above,
        city.map.streets,
        city.nodes,
      ))
    and every i, edge in walk.edges {
      is_on_path(edge, city.map.paths, city.nodes) and {
        path = city.map.paths[edge.way]
        path.crossing
          or not meets_a_street(walk.line(i), :only(path.level), city.map.streets, city.nodes)
      }
    }
}

// No path of the walk has steps. Nor does any way from a pin meet any that are on the ground,
// except in its last 2 cm, since a ramp may begin at the top of a flight.
spec fn avoids_steps(city: City, pin: Point?, walk: Route) -> Bool {
  opaque
  (every edge in walk.edges {
    city.map.paths.get(edge.way) is some(path) and not path.steps
  })
    and every path in city.map.paths {
      every link: Link {
        if pin is some(from)
            and path.steps
            and path.level == 0
            and city.nodes.is_along(link, path.nodes, may_go_back: false) {
          Segment { from, to: walk.from }.meets_only_at_its_end(link.line)
        }
      }
    }
}

// Someone who avoids steps has none between the curb's node and the car.
pub spec fn can_board(city: City, avoid_steps: Bool, number: Size) -> Bool {
  city.spots.get(number) is some(spot)
    and not (avoid_steps and spot.is_cut_off_by_steps(city.map, city.nodes))
}

// Whether the route stays on one lane, and ends nearer to the lane's start than it began.
spec fn goes_backward(route: Route) -> Bool {
  route.edges.size == 1 and {
    start = route.edges[0].link.line.from
    start.distance(route.to) < start.distance(route.from)
  }
}

// Each lane goes a way that its street allows, and only a two-way street is backed along.
spec fn keeps_to_one_way_streets(city: City, route: Route) -> Bool {
  opaque
  first = route.edges.first() else return false
  (every lane in route.edges { is_legal(lane, city.map.streets, city.nodes) })
    and (not goes_backward(route) or city.map.streets.get(first.way)?.one_way == false)
}

// Neither route has a gap. The walk ends at the curb's node, and the drive at a stop of its own.
spec fn routes_lead_to_the_curb(city: City, origins: Origins, found: Pickup) -> Bool {
  opaque
  is_unbroken(found.walking_route)
    and is_unbroken(found.driving_route)
    and city.map.curbs.get(found.choice.spot) is some(curb)
    and city.nodes.by_id.get(curb.node)?.point == found.walking_route.to
    and found.walking_route.from == match origins.start {
      :from_pin(_, place) => place.point
      :at_node(node) => node.point
    }
    and city.spots[found.choice.spot].stops.has(found.choice.drive.stop)
    and {
      stop = found.choice.drive.stop.place
      if found.choice.drive.is_backing_up {
        backs_to(found.driving_route, city.streets, origins.driver, stop)
          and city.streets.share_a_lane_spec(origins.driver, stop)
      } else {
        drives_to(found.driving_route, city.streets, origins.driver, stop)
      }
    }
}

spec fn is_unbroken(route: Route) -> Bool {
  every i in 1..route.edges.size {
    route.edges[i - 1].link.line.to == route.edges[i].link.line.from
  }
}

// Each arrives when the route that they're given would get them there, and no route is quicker.
spec fn routes_take_the_times(city: City, query: Query, origins: Origins, found: Pickup) -> Bool {
  opaque
  Pickup { choice, walking_route, driving_route, .. } = found
  drive = choice.drive
  walk_ms = walking_time(walking_route, city.footpaths.network(query.avoid_steps), origins.start)
  drive_ms = if drive.is_backing_up {
    backing_time(driving_route.from, driving_route.to)
  } else {
    driving_time(driving_route, city.streets.lanes, origins.driver, drive.stop.place)
  }

  drive.is_backing_up == (stop_behind(city, query, origins, choice.spot) is not none)
    and drive.ms == drive_ms
    and are_quickest_times(city, query, origins, choice.spot, walk_ms, drive_ms)
    and choice == Candidate(choice.spot, query.now, walk_ms, drive)
}

// Whether it's the time of the driver's quickest way to this curb.
pub spec fn is_drive_time(
  city: City,
  query: Query,
  origins: Origins,
  number: Size,
  ms: Int,
) -> Bool {
  opaque
  city.spots.get(number) is some(spot)
    and if stop_behind(city, query, origins, number) is some(stop) {
      ms == backing_time(origins.driver.point, stop.place.point)
    } else {
      is_quickest_to_any(city.streets, origins.driver, spot.stops, ms)
    }
}

// Whether it's the driver's quickest way to this curb, and ends at the stop that takes that time.
pub spec fn is_right_drive(
  city: City,
  query: Query,
  origins: Origins,
  number: Size,
  drive: Drive,
) -> Bool {
  is_drive_time(city, query, origins, number, drive.ms)
    and city.spots.get(number) is some(spot)
    and spot.stops.has(drive.stop)
    and if stop_behind(city, query, origins, number) is some(stop) {
      drive.is_backing_up and drive.stop == stop
    } else {
      not drive.is_backing_up
        and is_quickest_drive(city.streets, origins.driver, drive.stop.place, drive.ms)
    }
}

// Whether these are the times of the quickest walk and drive to a curb where the passenger can
// board, and the walk isn't too long.
pub spec fn are_quickest_times(
  city: City,
  query: Query,
  origins: Origins,
  number: Size,
  walk_ms: Int,
  drive_ms: Int,
) -> Bool {
  walks = walking_graph(city.footpaths.network(query.avoid_steps), origins.start)
  city.spots.get(number) is some(spot)
    and can_board(city, query.avoid_steps, number)
    and is_quickest(walks, spot.node, walk_ms)
    and walk_ms <= query.max_walk.ms()
    and is_drive_time(city, query, origins, number, drive_ms)
}

// Whether it's any curb on the map, with the driver's quickest way there, and the times at which
// they'd arrive. `candidate_needs_both` shows that every curb that both can reach has one.
pub spec fn is_candidate(city: City, query: Query, origins: Origins, candidate: Candidate) -> Bool {
  opaque
  Candidate { spot, drive, .. } = candidate
  is_right_drive(city, query, origins, spot, drive) and any walk_ms: Int {
    are_quickest_times(city, query, origins, spot, walk_ms, drive.ms)
      and candidate == Candidate(spot, query.now, walk_ms, drive)
  }
}

pub spec fn is_soonest(city: City, query: Query, origins: Origins, choice: Candidate) -> Bool {
  every other: Candidate {
    if is_candidate(city, query, origins, other) and is_permitted(city, other) {
      max(choice.passenger_at, choice.driver_at) <= max(other.passenger_at, other.driver_at)
    }
  }
}

pub spec fn has_no_usable_curb(city: City, query: Query, origins: Origins) -> Bool {
  every other: Candidate {
    not (is_candidate(city, query, origins, other) and is_permitted(city, other))
  }
}
