import random
import ./asking { Asking, query }
import ./city { Spot }
import ./map_file { MapFile }
import ./network { Edge, Place }
import ./keep { NamedSpot, Why }
import ./model { Arc, Keeping, Trip, Walker, Xy }
import ./towns
import ./sketch { at, curb, divided_road, no_stopping, noon }

// Returns the curb, and the seconds that the passenger and the driver take.
fn choice(map: MapFile, asked: Query = query()) -> (Text, Int, Int) {
  chosen = find(City(map), asked).choice
  (
    map.curbs[chosen.spot].name,
    (chosen.passenger_at - noon).seconds(),
    (chosen.driver_at - noon).seconds(),
  )
}

test "the passenger crosses a divided road, unless it's sooner for the driver to come round" {
  expect choice(divided_road()) == ("Bakery", 48, 60)
  expect choice(divided_road(), query(car: at(1400, -5))) == ("Library", 16, 161)
}

test "avoiding steps takes the long way, or changes the spot" {
  expect choice(divided_road(), query(avoid_steps: true)) == ("Bakery", 256, 60)
  expect choice(divided_road(), query(avoid_steps: true, max_walk: 4m)) == ("Library", 16, 361)
}

test "the longest walk is a time, and a walk may take all of it" {
  expect Asking { pin: at(75, -8), max_walk: 1m }.outcome() == "the cafe, 60 s, 12 s"
  expect Asking { pin: at(76, -8), max_walk: 1m }.outcome() == "no_spot"
}

test "a curb is passed over if it's closed when either arrives, or in between" {
  var map = divided_road()
  (from, to, expected) = each(
    (-600, 48, "Bakery"),
    (-600, 49, "Library"),
    (50, 55, "Library"),
    (60, 600, "Library"),
    (61, 600, "Bakery"),
  )
  map.curbs[1].no_stopping = [no_stopping(from, to)]
  expect choice(map).0 == expected
}

test "a tie goes to the shorter walk, and then to the first curb" {
  var map = divided_road()
  map.curbs = [
    curb("Far", "150,-10", "Eastbound"),
    curb("Near", "150,10", "Eastbound"),
    curb("Twin", "150,10", "Eastbound"),
  ]

  // With just the one street, the car stops at the same place for all three.
  map.streets.truncate(1)
  expect choice(map, query(pin: at(140, 20))) == ("Near", 16, 75)
}

test "each way of having no pickup is told apart" {
  var map = divided_road()
  expect choice(map, query(pin: each(at(0, 500), at(0, 900_000)))) fails :no_footpath
  expect choice(map, query(car: each(at(0, 500), at(0, 900_000)))) fails :no_street
  expect choice(map, query(max_walk: 15s)) fails :no_spot(:not_asked)
  for edit each in map.curbs { each.no_stopping = [no_stopping(0, 0)] }
  expect choice(map) fails :no_spot(:not_asked)
}

fn point_of(place: Xy) -> Point { Point { x: place.x, y: place.y } }

fn is_same(edge: Edge, arc: Arc) -> Bool {
  (edge.way, edge.link.line.from, edge.link.line.to)
    == (arc.way, point_of(arc.from), point_of(arc.to))
}

fn follows(route: Route, arcs: [Arc]) -> Bool {
  route.edges.all(edge => arcs.any(arc => is_same(edge, arc)))
}

fn keep_for(keeping: Keeping) -> Keep {
  Position { lat, lon } = at(keeping.at.x / 100, keeping.at.y / 100)
  Keep {
    spot: NamedSpot { name: keeping.name, lat, lon },
    patience_seconds: keeping.patience,
    passenger_there: keeping.passenger_there,
    driver_there: keeping.driver_there,
    may_back_up: keeping.may_back_up,
  }
}

fn query_for(trip: Trip) -> Query {
  query(
    pin: at(trip.passenger.x / 100, trip.passenger.y / 100),
    car: at(trip.driver.x / 100, trip.driver.y / 100),
    heading: trip.heading,
    avoid_steps: trip.avoid_steps,
    max_walk: Duration.from_ms(trip.max_walk_ms),
    keep: trip.keep.map(keeping => keep_for(keeping)),
  )
}

// The driver is on one of the lanes, which run along the axes.
fn random_trip(edit rng: random.Rng, passenger: Xy, lanes: [Arc]) -> Trip {
  Arc { from, to, .. } = lanes[rng.below(lanes.size)]
  (east, north) = ((to.x - from.x).sign(), (to.y - from.y).sign())
  along = 1000 + 1000 * rng.below(9)
  Trip {
    passenger,
    driver: Xy { x: from.x + east * along, y: from.y + north * along },
    heading: if east != 0 { F64(180 - 90 * east) } else { F64(90 - 90 * north) },
    avoid_steps: rng.below(2) == 0,
    max_walk_ms: [40_000, 120_000, 600_000][rng.below(3)],
  }
}

// Expects the model's answer, and returns the refusal if it's one.
fn compare_with_model(map: MapFile, town: City, trip: Trip) -> NoPickup? {
  asked = query_for(trip)
  walker: Walker = if model.passenger_there(map, trip) is some(node) {
    :at_curb(node)
  } else {
    start = model.start_of(map, trip) else {
      expect find(town, asked) fails :no_footpath
      return :no_footpath
    }

    :near_pin(start)
  }

  driver = model.driver_there(map, trip) else model.driver_of(map, trip) else {
    expect find(town, asked) fails :no_street
    return :no_street
  }

  (best, why) = model.best_answer(map, trip, walker, driver)
  verdict: Verdict = if why is some(name) {
    :replaced(Why.from_name(name) else panic("{name} isn't a reason"))
  } else if trip.keep is none {
    :not_asked
  } else {
    :kept
  }

  answer = best else {
    expect find(town, asked) fails :no_spot(given) and given == verdict
    return :no_spot(verdict)
  }

  expect choice(map, asked)
    == (map.curbs[answer.curb].name, answer.walk_seconds, answer.drive_seconds)
  found = find(town, asked)
  Pickup { choice: chosen, walking_route: walk, driving_route: drive, .. } = found
  expect chosen.spot == answer.curb and found.verdict == verdict
  expect (found.pin is none) == (walker is :at_curb(_))
  expect found.is_driver_there == (model.driver_there(map, trip) is not none)
  expect found.choice.drive.is_backing_up == answer.backs_up
  expect follows(walk, model.walking_arcs(map, trip.avoid_steps))
  expect follows(drive, model.driving_arcs(map.streets))
  expect walk.from == point_of(match walker {
    :near_pin(start) => start.at
    :at_curb(node) => node
  })

  expect walk.to == point_of(model.place(map.curbs[chosen.spot].node))

  // A drive that stays on a shared stretch is by the curb's street.
  way = if drive.edges.size == 1 { answer.stop.arc.way } else { driver.arc.way }
  expect drive.from == point_of(driver.at) and is_same(drive.edges[0], Arc { ..driver.arc, way })
  expect drive.to == point_of(answer.stop.at)
  expect is_same(drive.edges[drive.edges.size - 1], answer.stop.arc)
  none
}

test "the choice and its routes agree with a slow model, in random towns" {
  set_time_limit(120s)
  var refusals = List<NoPickup?>()
  for seed in 0..150 {
    var rng = random.new(seed)
    map = towns.random_town(edit rng)
    town = City(map)
    lanes = model.driving_arcs(map.streets)
    for _ in 0..6 {
      sidewalk =
        rng.choice(map.paths.filter(each => each.name == "Sidewalk")) else panic("there are 48")
      passenger = model.place(sidewalk.nodes[rng.below(3)])
      refusals.push(compare_with_model(map, town, random_trip(edit rng, passenger, lanes)))
    }
  }

  expect refusals.count(each => each is none) > 500
  expect refusals.count(each => each == :no_spot(:not_asked)) > 50
}

test "they agree for a pin that's anywhere, among scraps of paths and steps" {
  set_time_limit(120s)
  var refusals = List<NoPickup?>()
  for seed in 0..100 {
    var rng = random.new(seed)
    var map = towns.random_town(edit rng)
    towns.make_untidy(edit rng, edit map)
    town = City(map)
    lanes = model.driving_arcs(map.streets)
    for _ in 0..15 {
      passenger = Xy { x: 500 * rng.below(73) - 3000, y: 500 * rng.below(73) - 3000 }
      refusals.push(compare_with_model(map, town, random_trip(edit rng, passenger, lanes)))
    }
  }

  for kind in [none, NoPickup.no_footpath, NoPickup.no_spot(:not_asked)] {
    expect refusals.count(each => each == kind) > 150
  }
}

fn anywhere(edit rng: random.Rng) -> Xy {
  Xy { x: 100 * rng.below(361) - 3000, y: 100 * rng.below(361) - 3000 }
}

test "they agree among slanting streets and bends, with curbs at corners" {
  set_time_limit(120s)
  var refusals = List<NoPickup?>(), at_corners = 0
  for seed in 0..100 {
    var rng = random.new(seed)
    map = towns.winding_town(edit rng)
    town = City(map)
    for _ in 0..15 {
      trip = Trip {
        passenger: anywhere(edit rng),
        driver: anywhere(edit rng),
        heading: F64(rng.below(360)) + 0.5,
        avoid_steps: rng.below(2) == 0,
        max_walk_ms: [40_000, 120_000, 600_000][rng.below(3)],
      }

      refusal = compare_with_model(map, town, trip)
      refusals.push(refusal)
      if refusal is not none { continue }
      drive = find(town, query_for(trip)).driving_route
      last = drive.edges[drive.edges.size - 1].link.line
      if drive.to == last.from or drive.to == last.to { at_corners += 1 }
    }
  }

  for kind in [none, NoPickup.no_footpath, NoPickup.no_street, NoPickup.no_spot(:not_asked)] {
    expect refusals.count(each => each == kind) > 120
  }

  expect at_corners > 100
}

fn around(edit rng: random.Rng, place: Xy, meters: Int) -> Xy {
  Xy {
    x: place.x + 100 * (rng.below(2 * meters + 1) - meters),
    y: place.y + 100 * (rng.below(2 * meters + 1) - meters),
  }
}

// The spot is sometimes a meter or so out, and either of them may be near it or say that they are.
fn trip_that_keeps(edit rng: random.Rng, map: MapFile) -> Trip {
  agreed = rng.choice(map.curbs) else panic("a town has curbs")
  node = model.place(agreed.node)
  Trip {
    passenger: around(edit rng, node, 50),
    driver: if rng.below(3) == 0 { anywhere(edit rng) } else { around(edit rng, node, 50) },
    heading: F64(rng.below(360)) + 0.5,
    avoid_steps: rng.below(2) == 0,
    max_walk_ms: [40_000, 120_000, 600_000][rng.below(3)],
    keep: Keeping {
      name: agreed.name,
      at: around(edit rng, node, Int(rng.below(4) == 0)),
      patience: [0, rng.below(30), 120][rng.below(3)],
      passenger_there: rng.below(2) == 0,
      driver_there: rng.below(2) == 0,
    },
  }
}

test "they agree on whether a spot is kept, and why not, whoever is there" {
  set_time_limit(120s)
  var verdicts = List<Verdict>()
  for seed in 0..120 {
    var rng = random.new(seed)
    var map = if seed % 2 == 0 { towns.winding_town(edit rng) } else { towns.random_town(edit rng) }
    if seed % 4 == 1 { towns.make_untidy(edit rng, edit map) }

    // Many curbs share a name, and one is listed twice.
    for edit each in map.curbs { each.name = "Curb {rng.below(5)}" }
    map.curbs.push(map.curbs[0])
    town = City(map)
    for _ in 0..20 {
      trip = trip_that_keeps(edit rng, map)
      match compare_with_model(map, town, trip) {
        none => verdicts.push(find(town, query_for(trip)).verdict)
        some(:no_spot(verdict)) => verdicts.push(verdict)
        some(:no_footpath | :no_street) => {}
      }
    }
  }

  expect verdicts.count(each => each is :kept) > 300
  for why in Why.all { expect verdicts.count(each => each == :replaced(why)) > 10 }
}

// The driver is near the agreed curb's last stop, and mostly faces along its lane.
fn trip_that_may_back_up(edit rng: random.Rng, town: City, agreed: Spot) -> Trip {
  Place { edge, point: stop } = agreed.stops[agreed.stops.size - 1].place
  node = model.place(agreed.curb.node)
  bearing = town.streets.lanes.edges[edge].link.line.bearing()
  Trip {
    passenger: around(edit rng, node, 20),
    driver: around(edit rng, Xy { x: stop.x / 100 * 100, y: stop.y / 100 * 100 }, 25),
    heading: (bearing.round() + if rng.below(8) == 0 { 180.5 } else { 0.5 }).floor_mod(360.0),
    avoid_steps: rng.below(4) == 0,
    max_walk_ms: [40_000, 120_000, 600_000][rng.below(3)],
    keep: Keeping {
      name: agreed.curb.name,
      at: node,
      patience: [0, rng.below(30), 120][rng.below(3)],
      passenger_there: rng.below(2) == 0,
      driver_there: rng.below(8) == 0,
      may_back_up: rng.below(8) != 0,
    },
  }
}

test "they agree on whether a driver backs up" {
  set_time_limit(120s)
  var backed = 0, went_forward = 0
  for seed in 0..100 {
    var rng = random.new(seed)
    var map = if seed % 2 == 0 { towns.winding_town(edit rng) } else { towns.random_town(edit rng) }

    // Some streets are so fast that driving round can be the quicker.
    for edit street in map.streets {
      if seed % 4 < 2 { street.speed_kmh = 200 }
    }

    town = City(map)
    for _ in 0..20 {
      agreed = rng.choice(town.spots) else panic("a town has curbs")
      trip = trip_that_may_back_up(edit rng, town, agreed)
      if compare_with_model(map, town, trip) is not none { continue }
      if find(town, query_for(trip)).choice.drive.is_backing_up {
        backed += 1
      } else {
        went_forward += 1
      }
    }
  }

  expect backed > 100 and went_forward > 100
}

test "they agree where streets change between two-way and one-way, or share a stretch" {
  set_time_limit(120s)
  var at_second_stops = 0
  for seed in 0..60 {
    var rng = random.new(seed)
    var map = towns.winding_town(edit rng)
    for edit street in map.streets { street.name = "Elm" }
    for edit each in map.curbs { each.street = "Elm" }
    if seed % 2 == 0 { towns.share_stretches(edit rng, edit map) }
    town = City(map)
    for spot in town.spots.filter(each => each.stops.size > 1) {
      for _ in 0..6 {
        trip = trip_that_may_back_up(edit rng, town, spot)
        if compare_with_model(map, town, trip) is not none { continue }
        if find(town, query_for(trip)).choice.drive.stop == spot.stops[1] { at_second_stops += 1 }
      }
    }
  }

  expect at_second_stops > 20
}

test "a winding town is refused if any one crossing isn't marked" {
  for seed in 0..10 {
    var rng = random.new(seed)
    map = towns.winding_town(edit rng)
    expect map.paths.count(way => way.crossing) > 10
    for i, way in map.paths {
      if not way.crossing { continue }
      var unmarked = copy map
      unmarked.paths[i].crossing = false
      expect City(unmarked) fails :unmarked_crossing(_, _)
    }
  }
}
