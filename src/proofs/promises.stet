// From what each module claims of its own edges to the promises about the map.
part of promises

// Whether the pickup's driving route is the drive that was chosen.
spec fn route_is_the_drive(city: City, origins: Origins, found: Pickup) -> Bool {
  (route, drive) = (found.driving_route, found.choice.drive)
  if drive.is_backing_up {
    backs_to(route, city.streets, origins.driver, drive.stop.place)
  } else {
    drives_to(route, city.streets, origins.driver, drive.stop.place)
      and drive.ms == driving_time(route, city.streets.lanes, origins.driver, drive.stop.place)
  }
}

pub proof fn pickup_is_right(city: City, query: Query, origins: Origins, found: Pickup) {
  spec (choice, walk) = (found.choice, found.walking_route)
  spec network = city.footpaths.network(query.avoid_steps)

  require found.pin == origins.start.pin() and choice.spot < city.spots.size

  spec spot = city.spots[choice.spot]

  require is_fair_start(city, query, origins.start)
  require are_placed_as_asked(city, query, origins),
    found.is_driver_there == origins.is_driver_there
  require is_candidate(city, query, origins, choice),
    is_permitted(city, choice),
    is_right_choice(city, query, origins, choice, found.verdict)
  require walks_to(walk, network, origins.start, spot.node)
  require is_quickest(
    walking_graph(network, origins.start),
    spot.node,
    walking_time(walk, network, origins.start),
  )

  require route_is_the_drive(city, origins, found)

  claim is_right_pickup(city, query, origins, found)

  match origins.start {
    :from_pin(pin, place) => walk_is_safe(city, query.avoid_steps, pin, place, walk)
    :at_node(node) => walk_from_node_is_safe(city, query.avoid_steps, node, walk)
  }

  drive_is_safe(city, query, origins, found)
  prove every edge in walk.edges { is_on_path(edge, city.map.paths, city.nodes) }

  prove every lane in found.driving_route.edges { is_legal(lane, city.map.streets, city.nodes) }

  route_is_unbroken(city.nodes, walk)
  route_is_unbroken(city.nodes, found.driving_route)
  prove city.nodes.by_id.get(spot.curb.node)?.point == walk.to by {
    if city.nodes.by_id.get(spot.curb.node) is some(node) {
      number_has_one_point(city.nodes, node, Node { number: spot.node, point: walk.to })
    }
  }

  prove every walk_ms: Int {
    every drive_ms: Int {
      if are_quickest_times(city, query, origins, choice.spot, walk_ms, drive_ms) {
        walk_ms == walking_time(walk, network, origins.start) and drive_ms == choice.drive.ms
      }
    }
  }

  if found.verdict is :kept and origins.start is :at_node(node) {
    start_is_reached_at_once(network, node, walking_time(walk, network, origins.start))
  }
}

proof fn drive_is_safe(city: City, query: Query, origins: Origins, found: Pickup) {
  spec drive = found.choice.drive

  require are_placed_as_asked(city, query, origins),
    found.is_driver_there == origins.is_driver_there
  require is_right_drive(city, query, origins, found.choice.spot, drive),
    route_is_the_drive(city, origins, found)
  require if origins.agreed == found.choice.spot { found.verdict is :kept }

  claim keeps_to_one_way_streets(city, found.driving_route) and backs_up_safely(city, query, found)
  claim if drive.is_backing_up {
    city.streets.share_a_lane_spec(origins.driver, drive.stop.place)
  }

  claim if origins.agreed == found.choice.spot and origins.is_driver_there { drive.ms == 0 }

  stops = city.spots[found.choice.spot].stops
  prove if drive.is_backing_up {
    can_back_up_to_spec(city.streets, origins.driver, drive.stop.place)
  }

  prove drive.is_backing_up == goes_backward(found.driving_route)
  prove every lane in found.driving_route.edges { is_legal(lane, city.map.streets, city.nodes) }
  if origins.agreed == found.choice.spot and origins.is_driver_there {
    staying_is_quickest(city.streets, stops, stops[0], drive.ms)
    city.streets.time_a_lane_alike(city.map.streets, city.nodes, origins.driver, drive.stop.place)
    time_is_never_negative(city.streets, origins.driver, drive.stop.place, drive.ms)
  }
}

spec fn has_node(nodes: Nodes, node: Node) -> Bool {
  opaque
  any id: Text { nodes.by_id.get(id) == node }
}

spec fn has_ends(nodes: Nodes, link: Link) -> Bool {
  has_node(nodes, Node { number: link.from, point: link.line.from })
    and has_node(nodes, Node { number: link.to, point: link.line.to })
}

proof fn number_has_one_point(nodes: Nodes, a: Node, b: Node) {
  require has_node(nodes, a), has_node(nodes, b), a.number == b.number
  claim a.point == b.point
}

// A route's edges join by their nodes' numbers.
proof fn route_is_unbroken(nodes: Nodes, route: Route) {
  require every edge in route.edges { has_ends(nodes, edge.link) }
  claim is_unbroken(route)
}

proof fn walk_is_safe(city: City, avoid_steps: Bool, pin: Point, start: Place, walk: Route) {
  spec network = city.footpaths.network(avoid_steps)

  require follows_from_place(walk, network, start)
  require is_safe_start(city.footpaths, city.streets, pin, avoid_steps, start)

  claim crosses_only_at_crossings(city, pin, walk)
  claim if avoid_steps { avoids_steps(city, pin, walk) }

  // The way from the pin meets no lane, and every street has lanes, so it meets no street.
  city.streets.have_every_link(
    city.map.streets,
    city.nodes,
    Segment { from: pin, to: walk.from },
    :ground_and_above,
  )
  prove every i, edge in walk.edges {
    is_on_path(edge, city.map.paths, city.nodes) and {
      path = city.map.paths[edge.way]
      path.crossing
        or not meets_a_street(walk.line(i), :only(path.level), city.map.streets, city.nodes)
    }
  } by {
    prove is_on_path(edge, city.map.paths, city.nodes)
    prove i == 0 or walk.line(i) == edge.link.line
    prove walk.line(i).to == edge.link.line.to
    prove city.map.paths[edge.way].crossing
      or not city.streets.meets(walk.line(i), :only(city.map.paths[edge.way].level))

    city.streets.have_every_link(
      city.map.streets,
      city.nodes,
      walk.line(i),
      :only(city.map.paths[edge.way].level),
    )
  }
}

proof fn walk_from_node_is_safe(city: City, avoid_steps: Bool, start: Node, walk: Route) {
  require follows_from_node(walk, city.footpaths.network(avoid_steps), start)
  require has_node(city.nodes, start)

  claim crosses_only_at_crossings(city, none, walk)
  claim if avoid_steps { avoids_steps(city, none, walk) }

  prove every i, edge in walk.edges {
    is_on_path(edge, city.map.paths, city.nodes) and {
      path = city.map.paths[edge.way]
      path.crossing
        or not meets_a_street(walk.line(i), :only(path.level), city.map.streets, city.nodes)
    }
  } by {
    prove is_on_path(edge, city.map.paths, city.nodes)
    if i == 0 {
      number_has_one_point(city.nodes, start, Node {
        number: edge.link.from,
        point: edge.link.line.from,
      })
    }

    prove walk.line(i) == edge.link.line
    city.streets.have_every_link(
      city.map.streets,
      city.nodes,
      walk.line(i),
      :only(city.map.paths[edge.way].level),
    )
  }
}

proof fn drive_time_has_a_drive(city: City, query: Query, origins: Origins, number: Size, ms: Int) {
  require is_drive_time(city, query, origins, number, ms)
  claim any drive: Drive {
    drive.ms == ms and is_right_drive(city, query, origins, number, drive)
  }

  if stop_behind(city, query, origins, number) is some(stop) {
    prove is_right_drive(city, query, origins, number, Drive { stop, ms, is_backing_up: true })
  } else {
    prove any stop in city.spots[number].stops {
      is_right_drive(city, query, origins, number, Drive { stop, ms })
    }
  }
}

// A curb is a candidate just when the passenger can walk there and board, and the driver can get
// there.
pub proof fn candidate_needs_both(city: City, query: Query, origins: Origins, number: Size) {
  claim (any own: Candidate {
    own.spot == number and is_candidate(city, query, origins, own)
  })
    == (can_board(city, query.avoid_steps, number)
      and can_walk_to(city, query, origins, number)
      and can_drive_to(city, query, origins, number))

  prove every ms: Int {
    if is_drive_time(city, query, origins, number, ms) {
      any drive: Drive {
        drive.ms == ms and is_right_drive(city, query, origins, number, drive)
      }
    }
  } by {
    drive_time_has_a_drive(city, query, origins, number, ms)
  }

  prove every walk_ms: Int {
    every drive: Drive {
      if are_quickest_times(city, query, origins, number, walk_ms, drive.ms)
          and is_right_drive(city, query, origins, number, drive) {
        is_candidate(city, query, origins, Candidate(number, query.now, walk_ms, drive))
      }
    }
  }
}

// Two candidates for one curb can differ only in their stops, which are then as quick.
pub proof fn curb_has_one_timing(
  city: City,
  query: Query,
  origins: Origins,
  a: Candidate,
  b: Candidate,
) {
  require is_candidate(city, query, origins, a),
    is_candidate(city, query, origins, b),
    a.spot == b.spot
  claim a.passenger_at == b.passenger_at and a.driver_at == b.driver_at
}
