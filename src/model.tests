// A slow version of the whole search. It calls none of the real code, and reads each node's place
// from its id. Places are in centimeters, and a last tie goes to whatever comes first in the map.
import ./map_file { Curb, Footpath, MapFile, Side, Street }

pub data Xy { x: Int, y: Int }

// One direction of one straight part of the street or path with this number.
pub data Arc { way: Int, from: Xy, to: Xy, ms: Int }

pub data Keeping {
  name: Text,
  at: Xy,
  patience: Int,
  passenger_there: Bool,
  driver_there: Bool,
  may_back_up: Bool = false,
}

pub data Trip {
  passenger: Xy,
  driver: Xy,
  heading: F64,
  avoid_steps: Bool,
  max_walk_ms: Int,
  keep: Keeping? = none,
}

// Where a walk or a drive begins, or where a car stops.
pub data OnArc { arc: Arc, at: Xy }

pub type Walker = near_pin(OnArc) | at_curb(Xy)

// `curb` is a number in the map's list.
pub data Answer { curb: Int, stop: OnArc, walk_seconds: Int, drive_seconds: Int, backs_up: Bool }

fn Answer.seconds(self) -> Int { max(@walk_seconds, @drive_seconds) }

pub fn place(id: Str) -> Xy {
  [x, y] = id.split(',').filter_map(part => part.to_int())[..] else panic("{id} isn't a place")
  Xy { x: 100 * x, y: 100 * y }
}

fn Xy.minus(self, other: Xy) -> Xy { Xy { x: @x - other.x, y: @y - other.y } }

fn dot(a: Xy, b: Xy) -> Int { a.x * b.x + a.y * b.y }

// It's positive if b points to the left of a.
fn cross(a: Xy, b: Xy) -> Int { a.x * b.y - a.y * b.x }

fn distance(a: Xy, b: Xy) -> Int { ((4 * dot(a.minus(b), a.minus(b))).isqrt() + 1) / 2 }

fn Arc.span(self) -> Xy { @to.minus(@from) }

fn divide_and_round(a: Int, b: Int) -> Int { a.sign() * ((2 * a.abs() + b) / (2 * b)) }

pub fn Arc.nearest(self, to: Xy) -> Xy {
  whole = dot(@span(), @span())
  along = dot(@span(), to.minus(@from)).clamp(0, whole)
  Xy {
    x: @from.x + divide_and_round(@span().x * along, whole),
    y: @from.y + divide_and_round(@span().y * along, whole),
  }
}

fn Arc.distance_to(self, point: Xy) -> Int {
  if not (0 < dot(@span(), point.minus(@from)) < dot(@span(), @span())) {
    return min(distance(@from, point), distance(@to, point))
  }

  area = cross(@span(), point.minus(@from))
  ((4 * area * area / dot(@span(), @span())).isqrt() + 1) / 2
}

// Whether the straight line from a to b meets the arc, by solving for how far along each that is.
pub fn Arc.is_between(self, a: Xy, b: Xy) -> Bool {
  (line, offset) = (b.minus(a), a.minus(@from))
  whole = cross(@span(), line)
  if whole != 0 {
    return [cross(offset, line), cross(offset, @span())].all(
      part => 0 <= part * whole.sign() <= whole.abs()
    )
  }

  (first, second) = (dot(@span(), offset), dot(@span(), b.minus(@from)))
  cross(@span(), offset) == 0
    and max(first, second) >= 0
    and min(first, second) <= dot(@span(), @span())
}

// It's 0 at the arc's start, 2 at its end, and 1 in between.
fn OnArc.progress(self) -> Int { Int(@at != @arc.from) + Int(@at == @arc.to) }

fn OnArc.ms_along(self) -> Int {
  @arc.ms * distance(@arc.from, @at) / distance(@arc.from, @arc.to)
}

pub fn driving_arcs(streets: [Street]) -> List<Arc> {
  var arcs = List<Arc>()
  for way, street in streets {
    for i in 1..street.nodes.size {
      (from, to) = (place(street.nodes[i - 1]), place(street.nodes[i]))
      ms = (distance(from, to) * 3600).ceil_div(100 * street.speed_kmh)
      arcs.push(Arc { way, from, to, ms })
      if not street.one_way { arcs.push(Arc { way, from: to, to: from, ms }) }
    }
  }

  arcs
}

pub fn walking_arcs(map: MapFile, avoid_steps: Bool) -> List<Arc> {
  arcs_of(map, path => not (avoid_steps and path.steps))
}

fn arcs_of(map: MapFile, is_wanted: fn(Footpath) -> Bool) -> List<Arc> {
  var arcs = List<Arc>()
  for way, path in map.paths {
    if not is_wanted(path) { continue }
    for i in 1..path.nodes.size {
      (from, to) = (place(path.nodes[i - 1]), place(path.nodes[i]))
      ms = distance(from, to) * (if path.steps { 16 } else { 8 })
        + (1000 * path.wait_seconds).ceil_div(path.nodes.size - 1)
      arcs.push(Arc { way, from, to, ms })
      arcs.push(Arc { way, from: to, to: from, ms })
    }
  }

  arcs
}

// Spreads out from the curbs along every path, until no more places are added.
fn places_with_a_curb_in_reach(map: MapFile) -> Set<Xy> {
  arcs = walking_arcs(map, false)
  var places = Set.of(map.curbs.map(each => place(each.node)))
  while arcs.first_where(arc => places.has(arc.to) and not places.has(arc.from)) is some(arc) {
    places.add(arc.from)
  }

  places
}

fn Xy.times(self, factor: Int) -> Xy { Xy { x: @x * factor, y: @y * factor } }

fn is_in_sight(streets: [Arc], pin: Xy, at: Xy) -> Bool {
  not streets.any(street => street.is_between(pin, at))
}

// For an arc whose nearest point is hidden, the nearest point that's in sight and within reach.
// It can only come into sight where it crosses a street, or a line from the pin past a street's
// end, so this tries the whole centimeters around each of those.
fn Arc.coming_into_sight(self, streets: [Arc], pin: Xy, reach: Int) -> Xy? {
  length = distance(@from, @to)
  var tries: List<Int> = [distance(@from, @nearest(pin))]
  for street in streets {
    for (a, b) in [(pin, street.from), (pin, street.to), (street.from, street.to)] {
      slope = cross(b.minus(a), @span())
      if slope == 0 { continue }
      crossing = cross(b.minus(a), a.minus(@from)) * length / slope
      for along in max(crossing - 1, 0)..=min(crossing + 1, length) { tries.push(along) }
    }
  }

  // The map is enlarged, so that the point needn't be rounded yet.
  large = streets.map(street => Arc {
    ..street,
    from: street.from.times(length),
    to: street.to.times(length),
  })

  for along in Set.of(tries).keys().sorted_by(each => ((each - tries[0]).abs(), each)) {
    exact = @from.times(length).minus(@span().times(-along))
    if not is_in_sight(large, pin.times(length), exact) { continue }
    xs = [exact.x.floor_div(length), exact.x.ceil_div(length)]
    ys = [exact.y.floor_div(length), exact.y.ceil_div(length)]
    rounded = xs
      .flat_map(x => ys.map(y => Xy { x, y }))
      .filter(at => distance(pin, at) <= reach and is_in_sight(streets, pin, at))
    if rounded.min_by(at => distance(pin, at)) is some(at) { return at }
  }

  none
}

// Returns none if the answer is no_footpath.
pub fn start_of(map: MapFile, trip: Trip) -> OnArc? {
  pin = trip.passenger
  streets = driving_arcs(map.streets.filter(street => street.level >= 0))
  usable = arcs_of(
    map,
    way => way.level == 0 and not way.crossing and not (trip.avoid_steps and way.steps),
  )
  joined = places_with_a_curb_in_reach(map)
  near = usable
    .filter(arc => joined.has(arc.from))
    .map(arc => OnArc { arc, at: arc.nearest(pin) })
    .filter(each => distance(pin, each.at) <= 10_000)
    .sorted_by(each => distance(pin, each.at))

  var best: OnArc? = near.first_where(each => is_in_sight(streets, pin, each.at))
  for each in near {
    if is_in_sight(streets, pin, each.at) { break }
    reach = if best is some(so_far) { distance(pin, so_far.at) - 1 } else { 10_000 }
    if each.arc.coming_into_sight(streets, pin, reach) is some(at) { best = OnArc { ..each, at } }
  }

  start = try best
  reach = if start.at == start.arc.nearest(pin) {
    start.arc.distance_to(pin)
  } else {
    distance(pin, start.at)
  }

  for flight in arcs_of(map, way => trip.avoid_steps and way.steps and way.level == 0) {
    if flight.distance_to(pin) >= reach { continue }
    if flight.is_between(pin, start.at) or is_in_sight(streets, pin, flight.nearest(pin)) {
      return none
    }

    if flight.coming_into_sight(streets, pin, reach - 1) is not none { return none }
  }

  start
}

// The cosine of the angle between the arc and a heading. The span is put in its lowest terms, so
// that rounding can't break a tie between parallel arcs.
fn Arc.alignment(self, heading: F64) -> F64 {
  (east, north) = (heading.to_radians().sin(), heading.to_radians().cos())
  factor = @span().x.gcd(@span().y)
  way = Xy { x: @span().x / factor, y: @span().y / factor }
  (F64(way.x) * east + F64(way.y) * north) / F64(dot(way, way)).sqrt()
}

// Spreads out from the streets where cars stop to those that share a node with them, and so on.
fn joined_streets(map: MapFile) -> Set<Int> {
  lanes = driving_arcs(map.streets)
  var joined =
    Set.of(map.curbs.flat_map(each => stops_for(map, lanes, each).map(stop => stop.arc.way)))
  for _ in map.streets {
    ids = Set.of(joined.keys().flat_map(way => map.streets[way].nodes))
    for way, street in map.streets {
      if street.nodes.any(id => ids.has(id)) { joined.add(way) }
    }
  }

  joined
}

// Returns none if the answer is no_street.
pub fn driver_of(map: MapFile, trip: Trip) -> OnArc? {
  joined = joined_streets(map)
  driving_arcs(map.streets)
    .filter(arc => joined.has(arc.way))
    .filter(arc => arc.alignment(trip.heading) >= 0.5)  // cos 60°
    .map(arc => OnArc { arc, at: arc.nearest(trip.driver) })
    .filter(each => distance(trip.driver, each.at) <= 5_000)
    .min_by(
      each => (distance(trip.driver, each.at), -each.progress(), -each.arc.alignment(trip.heading))
    )
}

// The places on the ground's streets that are nearest to a curb. Every lane that has one is listed.
pub fn nearest_lanes(streets: [Street], curb: Xy) -> List<OnArc> {
  places = driving_arcs(streets)
    .filter(arc => streets[arc.way].level == 0)
    .map(arc => OnArc { arc, at: arc.nearest(curb) })
  least = places.map(each => distance(curb, each.at)).min() else return []
  places.filter(each => least <= 3_000 and distance(curb, each.at) == least)
}

// How far to turn to the left, in degrees, to go from facing one way to facing the other.
fn sweep(from: Xy, to: Xy) -> F64 {
  F64(cross(from, to)).atan2(F64(dot(from, to))).to_degrees().floor_mod(360.0)
}

// Someone at a node who faces along the arc's street, and turns to their left, sees the other
// streets and the curb in some order. Returns whether the curb is the first, and whether it's the
// last.
fn curb_in_order(place: OnArc, lanes: [Arc], curb: Xy) -> (Bool, Bool) {
  if place.progress() == 1 { return (true, true) }
  facing = (if place.progress() == 0 { place.arc.to } else { place.arc.from }).minus(place.at)
  to_curb = sweep(facing, curb.minus(place.at))
  others = lanes
    .filter(other => other.from == place.at or other.to == place.at)
    .map(other => (if other.from == place.at { other.to } else { other.from }).minus(place.at))
    .map(other => sweep(facing, other))
    .filter(angle => angle > 0.0)
  (others.all(each => to_curb <= each), others.all(each => each <= to_curb))
}

// A curb that's dead in line with a street, and no nearer by one way round, is on either side.
fn is_on_side(place: OnArc, lanes: [Arc], curb: Xy, side: Side) -> Bool {
  (is_first, is_last) = curb_in_order(place, lanes, curb)
  if is_first != is_last {
    return (is_first == (place.progress() == 0)) == (side == :left)
  }

  offset = cross(place.arc.span(), curb.minus(place.arc.from))
  if side == :left { offset >= 0 } else { offset <= 0 }
}

// At a node, the car stops on an outer part of the street, as early on it as it can, and then on
// the one that passes the curb more squarely. If there are both one-way and two-way outer parts,
// a car on either may stop.
fn stops_for(map: MapFile, lanes: [Arc], curb: Curb) -> List<OnArc> {
  at = place(curb.node)
  ranked = nearest_lanes(map.streets, at)
    .filter(each => {
      street = map.streets[each.arc.way]
      street.name == curb.street and (street.one_way or is_on_side(each, lanes, at, map.drives_on))
    })
    .sorted_by(each => {
      (
        curb_in_order(each, lanes, at) == (false, false),
        each.progress(),
        -cross(each.arc.span(), at.minus(each.arc.from)).abs()
          / distance(each.arc.from, each.arc.to),
      )
    })

  var outer = ranked.filter(each => curb_in_order(each, lanes, at) != (false, false))
  if outer.is_empty() { outer = ranked }
  one_way = outer.first_where(each => map.streets[each.arc.way].one_way) else return [outer[0]]
  two_way = outer.first_where(each => not map.streets[each.arc.way].one_way) else return [one_way]
  if one_way.progress() == 2 and two_way.progress() < 2 {
    [two_way, one_way]
  } else {
    [one_way, two_way]
  }
}

// Steps that touch the curb's node count by the way that they go from there, and any others count
// if they meet the line to the car.
pub fn has_steps_to_the_car(map: MapFile, curb: Curb, car: Xy) -> Bool {
  node = place(curb.node)
  arcs_of(map, way => way.steps and way.level == curb.level).any(flight => {
    if not flight.is_between(node, node) { return flight.is_between(node, car) }
    angle = sweep(car.minus(node), flight.to.minus(node))
    flight.to != node and min(angle, 360.0 - angle) < 45.0 + 1e-9
  })
}

// Returns when each arc can first be entered, by improving the times until none changes.
fn entry_times(
  arcs: [Arc],
  take times: Map<Int, Int>,
  may_follow: fn(Arc, Arc) -> Bool,
) -> Map<Int, Int> {
  loop {
    var has_changed = false
    for i, before in arcs {
      ms = (times.get(i) else continue) + before.ms
      for j, after in arcs {
        if before.to != after.from or not may_follow(before, after) { continue }
        if times.get(j) is some(known) and known <= ms { continue }
        times[j] = ms
        has_changed = true
      }
    }

    if not has_changed { return times }
  }
}

fn may_turn(arcs: [Arc], before: Arc, after: Arc) -> Bool {
  after.to != before.from or not arcs.any(arc => arc.from == before.to and arc.to != before.from)
}

fn is_closed(at: Curb, seconds_after_noon: Int) -> Bool {
  ms = (12 * 3600 + seconds_after_noon) * 1000
  at.no_stopping.any(sign => sign.from.ms_since_midnight() <= ms < sign.to.ms_since_midnight())
}

// The time at which each arc can be entered without walking the whole of another.
fn first_ways(ways: [Arc], pin: Xy, walker: Walker) -> Map<Int, Int> {
  var times = Map<Int, Int>()
  for i, way in ways {
    match walker {
      :at_curb(node) => if way.from == node { times[i] = 0 }
      :near_pin(start) => {
        ms_to_start = 8 * distance(pin, start.at)
        if way.from == start.arc.from { times[i] = ms_to_start + start.ms_along() }
        if way.from == start.arc.to { times[i] = ms_to_start + start.arc.ms - start.ms_along() }
      }
    }
  }

  times
}

// Whether both go from the same node to the same node at one level, whatever their streets.
fn is_on_same_road(map: MapFile, a: OnArc, b: OnArc) -> Bool {
  (a.arc.from, a.arc.to, map.streets[a.arc.way].level)
    == (b.arc.from, b.arc.to, map.streets[b.arc.way].level)
}

// The time to back up to a stop, if the driver is a little past it and the street runs both ways.
fn seconds_back(map: MapFile, driver: OnArc, stop: OnArc) -> Int? {
  is_past =
    is_on_same_road(map, driver, stop) and dot(stop.arc.span(), driver.at.minus(stop.at)) > 0
  if not is_past or map.streets[stop.arc.way].one_way { return none }
  for meters in 1..=20 {
    if distance(stop.at, driver.at) <= 100 * meters { return meters }
  }

  none
}

type Prospect = open(Answer) | ruled_out(why: Text)

// What becomes of each of the map's curbs.
fn prospects(map: MapFile, trip: Trip, walker: Walker, driver: OnArc) -> List<Prospect> {
  ways = walking_arcs(map, trip.avoid_steps)
  lanes = driving_arcs(map.streets)
  var first_lanes = Map<Int, Int>()
  for i, lane in lanes {
    if lane.from == driver.arc.to and may_turn(lanes, driver.arc, lane) {
      first_lanes[i] = driver.arc.ms - driver.ms_along()
    }
  }

  walk_times = entry_times(ways, first_ways(ways, trip.passenger, walker), (_, _) => true)
  drive_times = entry_times(lanes, first_lanes, (before, after) => may_turn(lanes, before, after))

  List.filled_by(map.curbs.size, number => {
    each = map.curbs[number]
    (at, stops) = (place(each.node), stops_for(map, lanes, each))
    if trip.avoid_steps and stops.any(stop => has_steps_to_the_car(map, each, stop.at)) {
      return :ruled_out("steps")
    }

    walk_ms = if walker == :at_curb(at) {
      0
    } else {
      way = ways.find_where(arc => arc.from == at) else return :ruled_out("no_walk")
      walk_times.get(way) else return :ruled_out("no_walk")
    }

    if walk_ms > trip.max_walk_ms { return :ruled_out("no_walk") }

    // Each way to the curb has its time, whether it's backward, and its stop.
    var drives = List<(Int, Bool, OnArc)>()
    for stop in stops {
      is_ahead = is_on_same_road(map, driver, stop)
        and distance(stop.arc.from, driver.at) <= distance(stop.arc.from, stop.at)
      entered: Int? = if is_ahead {
        -driver.ms_along()
      } else {
        lane = lanes.find(stop.arc) else panic("a stop is on a lane")
        drive_times.get(lane)
      }

      if entered is some(ms) { drives.push((ms + stop.ms_along(), false, stop)) }
      may_back_up = trip.keep?.may_back_up == true and kept_curb(map, trip) == number
      if may_back_up and seconds_back(map, driver, stop) is some(seconds) {
        drives.push((1000 * seconds, true, stop))
      }
    }

    (drive_ms, backs_up, stop) =
      drives.min_by(drive => (drive.0, drive.1)) else return :ruled_out("no_drive")
    drive_seconds = drive_ms.ceil_div(1000)
    walk_seconds = walk_ms.ceil_div(1000)
    for second in min(walk_seconds, drive_seconds)..=max(walk_seconds, drive_seconds) {
      if is_closed(each, second) { return :ruled_out("forbidden") }
    }

    :open(Answer { curb: number, stop, walk_seconds, drive_seconds, backs_up })
  })
}

// The number of the only curb that the trip's spot can mean.
fn kept_curb(map: MapFile, trip: Trip) -> Int? {
  keep = try trip.keep
  var matches = List<Int>()
  for number, each in map.curbs {
    if each.name == keep.name and distance(place(each.node), keep.at) <= 100 {
      matches.push(number)
    }
  }

  if matches.size == 1 { matches[0] } else { none }
}

// Returns the node, if the passenger is believed to be at the kept curb.
pub fn passenger_there(map: MapFile, trip: Trip) -> Xy? {
  node = place(map.curbs[try kept_curb(map, trip)].node)
  if (try trip.keep).passenger_there and distance(node, trip.passenger) <= 5_000 {
    node
  } else {
    none
  }
}

// Returns the stop, if the driver is believed to be at the kept curb.
pub fn driver_there(map: MapFile, trip: Trip) -> OnArc? {
  curb = map.curbs[try kept_curb(map, trip)]
  if not (try trip.keep).driver_there or distance(place(curb.node), trip.driver) > 5_000 {
    return none
  }

  stops_for(map, driving_arcs(map.streets), curb)[0]
}

// Returns any answer, and any reason why the trip's spot isn't kept.
pub fn best_answer(map: MapFile, trip: Trip, walker: Walker, driver: OnArc) -> (Answer?, Text?) {
  all = prospects(map, trip, walker, driver)
  answers = all.filter_map(each => if each is :open(answer) { answer } else { none })
  soonest =
    answers.sorted_by(each => (each.seconds(), each.walk_seconds, each.drive_seconds)).first()

  keep = trip.keep else return (soonest, none)
  number = kept_curb(map, trip) else return (soonest, "unknown")
  match all[number] {
    :ruled_out(why) => (soonest, why)
    :open(own) if answers.any(other => other.seconds() + keep.patience < own.seconds()) =>
      (soonest, "sooner")
    :open(own) => (own, none)
  }
}
