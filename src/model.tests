// A slow version of the whole search, and the random towns to compare it on. It calls none of the
// real code. It reads each node's place from its id, in meters, and every way runs along an axis.
import random
import ./map_file { Curb, Footpath, MapFile, Street }
import ./sketch { crossing, curb, map_of, no_stopping, one_way, path, steps, two_way }

pub data Xy { x: Int, y: Int }

// One direction of one straight part of a street or a path.
pub data Arc { from: Xy, to: Xy, ms: Int, is_one_way: Bool = false }

// The driver is this far along an arc.
pub data Trip { passenger: Xy, arc: Arc, meters: Int, avoid_steps: Bool, max_walk_ms: Int }

// A walk begins at this place on this arc.
pub data Start { arc: Arc, at: Xy }

pub data Answer { curb: Text, walk_seconds: Int, drive_seconds: Int }

pub fn place(id: Str) -> Xy {
  [x, y] = id.split(',').filter_map(part => part.to_int())[..] else panic("{id} isn't a place")
  Xy { x, y }
}

fn meters_between(a: Xy, b: Xy) -> Int { (a.x - b.x).abs() + (a.y - b.y).abs() }

// Three blocks by three, each 100 m square with a sidewalk around it. Any street, crossing or curb
// may be missing.
pub fn random_town(edit rng: random.Rng) -> MapFile {
  var streets = List<Street>(), paths = List<Footpath>(), curbs = List<Curb>()
  for n in 0..24 {
    // The two ends of the nth street, and three places on each of its sidewalks.
    ids = [(0, 0), (100, 0), (10, -10), (50, -10), (90, -10), (10, 10), (50, 10), (90, 10)].map(
      ((along, across)) => {
        (u, v) = (100 * (n % 3) + along, 100 * (n / 3 % 4) + across)
        if n < 12 { "{u},{v}" } else { "{v},{u}" }
      }
    )
    name = "Street {n}"
    street: Street? = match rng.below(8) {
      0 => none
      1 | 2 => one_way(name, "{ids[0]} {ids[1]}")
      3 | 4 => one_way(name, "{ids[1]} {ids[0]}")
      else => two_way(name, "{ids[0]} {ids[1]}")
    }

    if street is some(built) {
      streets.push(Street { ..built, speed_kmh: [9, 18, 36][rng.below(3)] })
    }

    for first in [2, 5] {
      paths.push(path("Sidewalk", ids[first..first + 3].join(" ")))
      if street is none or rng.below(3) == 0 { continue }
      from = rng.below(400) - 100
      signs = List.filled_by(
        rng.below(3),
        i => no_stopping(from + 150 * i, from + 150 * i + 1 + rng.below(100)),
      )
      curbs.push(Curb { ..curb("Curb {curbs.size}", ids[first + 1], name), no_stopping: signs })
    }

    for end in [2, 4] {
      ends = "{ids[end]} {ids[end + 3]}"
      match rng.below(4) {
        0 => {}
        1 => paths.push(Footpath { ..steps("Bridge", ends), level: 1 })
        else => paths.push(Footpath { ..crossing("Zebra", ends), wait_seconds: rng.below(40) })
      }
    }
  }

  MapFile {
    ..map_of(streets, paths, curbs),
    drives_on: if rng.below(2) == 0 { :left } else { :right },
  }
}

// Takes away some sidewalks that have no curb, and gives some crossings steps. Then it scatters
// paths and steps inside the blocks, which meet a sidewalk or each other only by chance.
pub fn make_untidy(edit rng: random.Rng, edit map: MapFile) {
  var paths = List<Footpath>()
  for way in map.paths {
    has_curb = map.curbs.any(each => way.nodes.has(each.node))
    if not has_curb and rng.below(4) == 0 { continue }
    paths.push(Footpath { ..way, steps: way.steps or (way.crossing and rng.below(6) == 0) })
  }

  for n in 0..36 {
    (x, y) = (100 * (n % 3) + 10, 100 * (n / 3 % 3) + 10)
    (across, from, is_north) = (20 * rng.below(5), 20 * rng.below(3), rng.below(2) == 0)
    ends = [from, from + 20 + 20 * rng.below(2)].map(along => {
      if is_north { "{x + across},{y + along}" } else { "{x + along},{y + across}" }
    })

    paths.push(Footpath {
      ..path("Scrap", ends.join(" ")),
      steps: rng.below(2) == 0,
      level: [0, 0, 0, 0, 1, -1][rng.below(6)],
    })
  }

  map = MapFile { ..map_of(map.streets, paths, map.curbs), drives_on: map.drives_on }
}

pub fn driving_arcs(map: MapFile) -> List<Arc> {
  var arcs = List<Arc>()
  for street in map.streets {
    (from, to) = (place(street.nodes[0]), place(street.nodes[1]))
    ms = meters_between(from, to) * 3600 / street.speed_kmh
    arcs.push(Arc { from, to, ms, is_one_way: street.one_way })
    if not street.one_way { arcs.push(Arc { from: to, to: from, ms }) }
  }

  arcs
}

pub fn walking_arcs(map: MapFile, avoid_steps: Bool) -> List<Arc> {
  arcs_of(map, way => not (avoid_steps and way.steps))
}

fn arcs_of(map: MapFile, is_wanted: fn(Footpath) -> Bool) -> List<Arc> {
  var arcs = List<Arc>()
  for way in map.paths {
    if not is_wanted(way) { continue }
    for i in 1..way.nodes.size {
      (from, to) = (place(way.nodes[i - 1]), place(way.nodes[i]))
      ms = meters_between(from, to) * (if way.steps { 1600 } else { 800 }) + 1000 * way.wait_seconds
      arcs.push(Arc { from, to, ms })
      arcs.push(Arc { from: to, to: from, ms })
    }
  }

  arcs
}

fn centimeters_between(a: Xy, b: Xy) -> Int {
  ((40_000 * ((a.x - b.x).pow(2) + (a.y - b.y).pow(2))).isqrt() + 1) / 2
}

fn Arc.nearest(self, to: Xy) -> Xy {
  Xy {
    x: to.x.clamp(min(@from.x, @to.x), max(@from.x, @to.x)),
    y: to.y.clamp(min(@from.y, @to.y), max(@from.y, @to.y)),
  }
}

// Whether the straight line from a to b meets the arc.
fn Arc.is_between(self, a: Xy, b: Xy) -> Bool {
  sides = [@from, @to].map(end => (b.x - a.x) * (end.y - a.y) - (b.y - a.y) * (end.x - a.x))
  box = Arc { from: a, to: b, ms: 0 }
  box.nearest(@nearest(a)) == @nearest(a) and sides[0] * sides[1] <= 0
}

// Spreads out from the curbs along every path, until no more places are added.
fn places_with_a_curb_in_reach(map: MapFile) -> Set<Xy> {
  arcs = walking_arcs(map, false)
  var places = Set.of(map.curbs.map(each => place(each.node)))
  while arcs.first_where(arc => places.has(arc.to) and not places.has(arc.from)) is some(arc) {
    places.add(arc.from)
  }

  places
}

// Returns none if the answer is no_footpath.
pub fn start_of(map: MapFile, trip: Trip) -> Start? {
  pin = trip.passenger
  streets = driving_arcs(map)
  usable = arcs_of(
    map,
    way => way.level == 0 and not way.crossing and not (trip.avoid_steps and way.steps),
  )
  joined = places_with_a_curb_in_reach(map)
  start = try usable
    .filter(arc => joined.has(arc.from))
    .map(arc => Start { arc, at: arc.nearest(pin) })
    .filter(each => centimeters_between(pin, each.at) <= 10_000)
    .filter(each => not streets.any(street => street.is_between(pin, each.at)))
    .min_by(each => centimeters_between(pin, each.at))

  for flight in arcs_of(map, way => trip.avoid_steps and way.steps and way.level == 0) {
    nearest = flight.nearest(pin)
    if centimeters_between(pin, nearest) >= centimeters_between(pin, start.at) { continue }
    if flight.is_between(pin, start.at) { return none }
    if not streets.any(street => street.is_between(pin, nearest)) { return none }
  }

  start
}

// Returns when each arc can first be entered, by improving the times until none changes.
fn entry_times(
  arcs: [Arc],
  take times: Map<Int, Int>,
  may_follow: fn(Arc, Arc) -> Bool,
) -> Map<Int, Int> {
  loop {
    var has_changed = false
    for i, before in arcs {
      ms = (times.get(i) else continue) + before.ms
      for j, after in arcs {
        if before.to != after.from or not may_follow(before, after) { continue }
        if times.get(j) is some(known) and known <= ms { continue }
        times[j] = ms
        has_changed = true
      }
    }

    if not has_changed { return times }
  }
}

fn may_turn(arcs: [Arc], before: Arc, after: Arc) -> Bool {
  after.to != before.from or arcs.count(arc => arc.from == before.to) == 1
}

fn serves(arc: Arc, at: Xy, map: MapFile) -> Bool {
  middle = Xy { x: (arc.from.x + arc.to.x) / 2, y: (arc.from.y + arc.to.y) / 2 }
  on_right = Xy {
    x: middle.x + (arc.to.y - arc.from.y) / 10,
    y: middle.y - (arc.to.x - arc.from.x) / 10,
  }

  meters_between(middle, at) == 10
    and (arc.is_one_way or (at == on_right) == (map.drives_on == :right))
}

fn is_closed(at: Curb, seconds_after_noon: Int) -> Bool {
  ms = (12 * 3600 + seconds_after_noon) * 1000
  at.no_stopping.any(sign => sign.from.ms_since_midnight() <= ms < sign.to.ms_since_midnight())
}

pub fn best_answer(map: MapFile, trip: Trip, start: Start) -> Answer? {
  ways = walking_arcs(map, trip.avoid_steps)
  lanes = driving_arcs(map)
  var first_ways = Map<Int, Int>(), first_lanes = Map<Int, Int>()
  for i, way in ways {
    if way.from != start.arc.from and way.from != start.arc.to { continue }
    first_ways[i] = 8 * centimeters_between(trip.passenger, start.at)
      + start.arc.ms * meters_between(start.at, way.from)
        / meters_between(start.arc.from, start.arc.to)
  }

  for i, lane in lanes {
    if lane.from == trip.arc.to and may_turn(lanes, trip.arc, lane) {
      first_lanes[i] = trip.arc.ms * (100 - trip.meters) / 100
    }
  }

  walk_times = entry_times(ways, first_ways, (_, _) => true)
  drive_times = entry_times(lanes, first_lanes, (before, after) => may_turn(lanes, before, after))

  answers = map.curbs.filter_map(each => {
    at = place(each.node)
    walk_ms = try walk_times.get(try ways.find_where(way => way.from == at))
    i = lanes.find_where(lane => serves(lane, at, map)) else panic("a curb has a lane")
    drive_ms = if lanes[i] == trip.arc and trip.meters <= 50 {
      lanes[i].ms * (50 - trip.meters) / 100
    } else {
      (try drive_times.get(i)) + lanes[i].ms / 2
    }

    if walk_ms > trip.max_walk_ms { return none }
    (walk_seconds, drive_seconds) = (walk_ms.ceil_div(1000), drive_ms.ceil_div(1000))
    for second in min(walk_seconds, drive_seconds)..=max(walk_seconds, drive_seconds) {
      if is_closed(each, second) { return none }
    }

    Answer { curb: each.name, walk_seconds, drive_seconds }
  })

  answers
    .sorted_by(
      each => (max(each.walk_seconds, each.drive_seconds), each.walk_seconds, each.drive_seconds)
    )
    .first()
}
