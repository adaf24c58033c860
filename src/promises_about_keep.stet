// What's proved of a request to keep an agreed spot.
part of promises

// Whether this is the one curb that the request's spot can mean.
pub spec fn is_agreed(city: City, query: Query, number: Size) -> Bool {
  query.keep is some(keep) and city.is_only_match(number, keep.spot.name, Position {
    lat: keep.spot.lat,
    lon: keep.spot.lon,
  })
}

pub spec fn is_passenger_there(city: City, query: Query, number: Size) -> Bool {
  is_agreed(city, query, number)
    and query.keep?.passenger_there == true
    and city.is_curb_near(number, query.passenger, 5_000)
}

pub spec fn is_driver_there(city: City, query: Query, number: Size) -> Bool {
  is_agreed(city, query, number)
    and query.keep?.driver_there == true
    and city.is_curb_near(number, query.driver, 5_000)
}

// A driver who's there is at the first of the curb's stops.
spec fn waiting_place_spec(spot: Spot) -> Place { spot.stops[0].place }

// Whoever is there starts from the agreed curb, and nobody else is taken to be there.
pub spec fn are_placed_as_asked(city: City, query: Query, origins: Origins) -> Bool {
  (every number: Size { (origins.agreed == number) == is_agreed(city, query, number) })
    and if origins.agreed is some(number) {
      city.spots.get(number) is some(spot)
        and (origins.start is :at_node(_)) == is_passenger_there(city, query, number)
        and (origins.start is :from_pin(_, _)
          or origins.start == :at_node(Node { number: spot.node, point: spot.point }))
        and origins.is_driver_there == is_driver_there(city, query, number)
        and (not origins.is_driver_there or origins.driver == waiting_place_spec(spot))
    } else {
      origins.start is :from_pin(_, _) and not origins.is_driver_there
    }
}

pub spec fn can_walk_to(city: City, query: Query, origins: Origins, number: Size) -> Bool {
  walks = walking_graph(city.footpaths.network(query.avoid_steps), origins.start)
  city.spots.get(number) is some(spot) and any ms: Int {
    is_quickest(walks, spot.node, ms) and ms <= query.max_walk.ms()
  }
}

// The stop that the driver backs up to, if that's their way to this curb.
pub spec fn stop_behind(city: City, query: Query, origins: Origins, number: Size) -> Stop? {
  if query.keep?.may_back_up != true or origins.agreed != number { return none }
  stop_to_back_up_to(city.streets, origins.driver, (try city.spots.get(number)).stops)
}

pub spec fn can_drive_to(city: City, query: Query, origins: Origins, number: Size) -> Bool {
  any ms: Int { is_drive_time(city, query, origins, number, ms) }
}

// Whether no permitted curb gives a meeting that's sooner than this one by more than the patience.
pub spec fn is_soon_enough(city: City, query: Query, origins: Origins, own: Candidate) -> Bool {
  query.keep is some(keep) and every other: Candidate {
    if is_candidate(city, query, origins, other) and is_permitted(city, other) {
      max(own.passenger_at, own.driver_at) - max(other.passenger_at, other.driver_at)
        <= Duration.from_seconds(keep.patience_seconds)
    }
  }
}

// Whether the reason is true of the agreed spot, and none that comes before it is.
pub spec fn is_first_reason(city: City, query: Query, origins: Origins, why: Why) -> Bool {
  opaque
  number = origins.agreed else return why is :unknown
  if not can_board(city, query.avoid_steps, number) { return why is :steps }
  if not can_walk_to(city, query, origins, number) { return why is :no_walk }
  if not can_drive_to(city, query, origins, number) { return why is :no_drive }
  any own: Candidate {
    own.spot == number
      and is_candidate(city, query, origins, own)
      and if is_permitted(city, own) {
        why is :sooner and not is_soon_enough(city, query, origins, own)
      } else {
        why is :forbidden
      }
  }
}

// What a reply says when it doesn't give the agreed spot.
pub spec fn explains(city: City, query: Query, origins: Origins, verdict: Verdict) -> Bool {
  match verdict {
    :not_asked => query.keep is none
    :kept => false
    :replaced(why) => query.keep is not none and is_first_reason(city, query, origins, why)
  }
}

// The choice is the agreed spot just when it's said to be kept. Any other is the soonest.
pub spec fn is_right_choice(
  city: City,
  query: Query,
  origins: Origins,
  choice: Candidate,
  verdict: Verdict,
) -> Bool {
  if origins.agreed == choice.spot {
    verdict is :kept and is_soon_enough(city, query, origins, choice)
  } else {
    explains(city, query, origins, verdict) and is_soonest(city, query, origins, choice)
  }
}

// Whoever is at the spot that's kept gets there now.
spec fn waits_if_there(query: Query, origins: Origins, found: Pickup) -> Bool {
  opaque
  found.is_driver_there == origins.is_driver_there
    and (found.verdict is not :kept
      or ((origins.start is :from_pin(_, _) or found.choice.passenger_at == query.now)
        and (not origins.is_driver_there or found.choice.driver_at == query.now)))
}

// A driver is told to back up just when their route goes backward. That takes `may_back_up`,
// and is never to any curb but the agreed one, or for more than 20 m.
spec fn backs_up_safely(city: City, query: Query, found: Pickup) -> Bool {
  opaque
  found.choice.drive.is_backing_up == goes_backward(found.driving_route)
    and (not found.choice.drive.is_backing_up
      or (query.keep?.may_back_up == true
        and is_agreed(city, query, found.choice.spot)
        and found.verdict is :kept
        and not found.is_driver_there
        and found.driving_route.from.distance(found.driving_route.to) <= 2_000))
}
