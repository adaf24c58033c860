// Chooses where a walk from a rough pin joins the footpaths.
import ./footpaths { Footpaths }
import ./geometry { Centimeters, Point, Segment, lines_apart_are_not_passed }
import ./network { Edge, Network, Place }
import ./streets { Streets }

// How far a pin may be from a footpath, in centimeters.
const max_pin_distance = 10_000

// How far a point may be beyond where its line comes into sight, in centimeters.
const max_overshoot = 50

// A tunnel is in nobody's way.
fn is_across_street(streets: Streets, pin: Point, point: Point) -> Bool {
  streets.touching(Segment { from: pin, to: point }, :ground_and_above) is not none
}

// A place is rounded to a centimeter, which can put it over a street that its link just misses.
fn is_cut_off(streets: Streets, point: Point, line: Segment) -> Bool {
  streets.touching(Segment { from: point, to: line.from }, :only(0)) is not none
    or streets.touching(Segment { from: point, to: line.to }, :only(0)) is not none
}

// Whether a walk from the pin may join the line at this point.
spec fn is_clear(streets: Streets, pin: Point, point: Point, line: Segment) -> Bool {
  not streets.meets(Segment { from: pin, to: point }, :ground_and_above)
    and not streets.meets(Segment { from: point, to: line.from }, :only(0))
    and not streets.meets(Segment { from: point, to: line.to }, :only(0))
}

fn can_join(streets: Streets, pin: Point, point: Point, line: Segment) -> Bool {
  claim if result { is_clear(streets, pin, point, line) }

  not is_across_street(streets, pin, point) and not is_cut_off(streets, point, line)
}

// A part of a line, as its first and last whole centimeters from the line's start.
data Span { first: Int, last: Int }

// Finds where a path comes into sight from a pin, past the streets that hide its nearest point.
// `walls` are the parts of streets that may hide something.
type Sight { pin: Point, walls: List<Segment> }

// A tunnel hides nothing.
fn Sight.new(streets: Streets, pin: Point, radius: Centimeters) -> Sight {
  // A lane's nearest point is rounded, so it may seem a little further than it is.
  walls = streets.lanes.places_near(pin, radius + 2)
    .map(place => streets.lanes.edges[place.edge])
    .filter(lane => streets.street_of(lane).level >= 0)
    .map(lane => lane.link.line)
  Sight { pin, walls }
}

// The part of the line that's on the border or to its left.
fn part_left_of(border: Segment, line: Segment) -> Span? {
  (from, to) = (border.side_of(line.from), border.side_of(line.to))
  if from < 0 and to < 0 { return none }

  length = line.length()
  if from >= 0 and to >= 0 { return Span { first: 0, last: length } }
  kept =
    length.mul_div(max(from, to), (from - to).abs(), :floor) else panic("it's at most the length")
  if from >= 0 {
    Span { first: 0, last: kept }
  } else {
    Span { first: length - kept, last: length }
  }
}

// What a wall hides is behind it, and between the lines from the pin through its ends.
fn Sight.shadow(self, wall: Segment, line: Segment) -> Span? {
  if wall.touches(Segment { from: @pin, to: @pin }) {
    return Span { first: 0, last: line.length() }
  }

  facing = if wall.side_of(@pin) >= 0 { wall } else { wall.reversed() }
  a = try part_left_of(Segment { from: @pin, to: facing.from }, line)
  b = try part_left_of(Segment { from: facing.to, to: @pin }, line)
  c = try part_left_of(facing.reversed(), line)
  span = Span { first: max(a.first, max(b.first, c.first)), last: min(a.last, min(b.last, c.last)) }
  if span.first <= span.last { span } else { none }
}

fn Sight.parts_in_sight(self, line: Segment) -> List<Span> {
  var parts = List<Span>(), first = 0
  for shadow in @walls.filter_map(wall => @shadow(wall, line)).sorted_by(span => span.first) {
    if first < shadow.first { parts.push(Span { first, last: shadow.first - 1 }) }
    first = max(first, shadow.last + 1)
  }

  if first <= line.length() { parts.push(Span { first, last: line.length() }) }
  parts
}

// Returns the nearest usable point of the line that's in sight. Rounding to a centimeter can take a
// point out of sight again, so `is_usable` has the last word, and each way of rounding is tried.
fn Sight.nearest_on(self, line: Segment, is_usable: fn(Point) -> Bool) -> Point? {
  claim if result is some(point) { is_usable(point) and line.passes_by(point) }

  nearest = line.from.distance(line.nearest_point(@pin))
  var tries = List<Int>()
  for part in @parts_in_sight(line) {
    edge = nearest.clamp(part.first, part.last)
    for along in max(part.first, edge - max_overshoot + 1)..min(
      part.last + 1,
      edge + max_overshoot,
    ) {
      tries.push(along)
    }
  }

  for along in tries.sorted_by(each => (each - nearest).abs()) {
    points = line.points_around(along).sorted_by(point => point.distance(@pin))
    if points.first_where(is_usable) is some(point) { return point }
  }

  none
}

// Returns the nearest point at which a walk may join any of some edges. `places` has the nearest
// point of each, nearest first.
fn nearest_start(network: Network, streets: Streets, pin: Point, places: [Place]) -> Place? {
  claim if result is some(start) {
    network.edges.get(start.edge) is some(edge)
      and is_clear(streets, pin, start.point, edge.link.line)
      and (places.has(start) or edge.link.line.passes_by(start.point))
      and any place in places { place.edge == start.edge }
  }

  hidden_count = places.find_where(place => {
    can_join(streets, pin, place.point, network.edges[place.edge].link.line)
  }) else places.size

  var best: Place? = places.get(hidden_count)
  if hidden_count == 0 { return best }

  // An edge whose nearest point is hidden may come into sight further along.
  sight = Sight(streets, pin, max_pin_distance)
  for place in places[..hidden_count] {
    line = network.edges[place.edge].link.line
    limit = if best is some(so_far) { so_far.point.distance(pin) - 1 } else { max_pin_distance }
    point = sight.nearest_on(line, each => {
      each.distance(pin) <= limit and can_join(streets, pin, each, line)
    }) else continue

    best = Place { edge: place.edge, point }
  }

  best
}

fn is_flight_on_ground(footpaths: Footpaths, edge: Edge) -> Bool {
  footpaths.paths[edge.way].steps and footpaths.paths[edge.way].level == 0
}

// Whether any part of a flight on the ground is in sight, and is nearer to the pin than `reach`.
fn has_nearer_steps_in_sight(
  footpaths: Footpaths,
  streets: Streets,
  pin: Point,
  reach: Centimeters,
) -> Bool {
  footpaths.all.places_near(pin, reach).any(place => {
    edge = footpaths.all.edges[place.edge]
    if not is_flight_on_ground(footpaths, edge) or not edge.link.line.is_nearer_than(reach, pin) {
      return false
    }

    not is_across_street(streets, pin, place.point)
      or Sight(streets, pin, reach).nearest_on(edge.link.line, point => {
        point.distance(pin) < reach and not is_across_street(streets, pin, point)
      }) is not none
  })
}

spec fn skips_no_steps(footpaths: Footpaths, line: Segment) -> Bool {
  every edge in footpaths.all.edges {
    if footpaths.paths.get(edge.way) is some(path) and path.steps and path.level == 0 {
      line.meets_only_at_its_end(edge.link.line)
    }
  }
}

// Whether the stretch from a pin, whose length is `reach`, meets a nearer flight on the ground.
fn would_skip_steps(footpaths: Footpaths, stretch: Segment, reach: Centimeters) -> Bool {
  proved require stretch.is_about_as_short_as(reach)
  claim result or skips_no_steps(footpaths, stretch)

  touched = footpaths.all.edges_touching(stretch)
  for at, edge in touched {
    invariant every done in touched[..at] {
      if footpaths.paths.get(done.way) is some(path) and path.steps and path.level == 0 {
        stretch.meets_only_at_its_end(done.link.line)
      }
    }

    if is_flight_on_ground(footpaths, edge) and edge.link.line.is_nearer_than(reach, stretch.from) {
      return true
    }
  }

  prove every edge in footpaths.all.edges {
    touched.has(edge) or stretch.meets_only_at_its_end(edge.link.line)
  } by {
    lines_apart_are_not_passed(stretch, edge.link.line)
  }

  false
}

// A pin can't say whether someone is above or below a flight, so any steps on the ground that are
// nearer than the start may be in the way, unless they're across a street. `start` is on `line`.
fn has_steps_in_the_way(
  footpaths: Footpaths,
  streets: Streets,
  pin: Point,
  start: Point,
  line: Segment,
) -> Bool {
  claim result or skips_no_steps(footpaths, Segment { from: pin, to: start })

  // Looking for steps in sight isn't enough, since it tries only whole centimeters that are nearer
  // than the start. It can miss a flight that a street hides, and that comes out to meet the walk
  // through a narrow gap or right by the start. `would_skip_steps` is exact, so it catches those.
  reach = line.distance_at(start, pin)
  would_skip_steps(footpaths, Segment { from: pin, to: start }, reach)
    or has_nearer_steps_in_sight(footpaths, streets, pin, reach)
}

// Whether the start is on the ground, and no street is in its way to the pin or its link's ends.
// Nor are steps between it and the pin, if they're to be avoided.
pub spec fn is_safe_start(
  footpaths: Footpaths,
  streets: Streets,
  pin: Point,
  avoid_steps: Bool,
  start: Place,
) -> Bool {
  footpaths.network(avoid_steps).edges.get(start.edge) is some(edge)
    and footpaths.paths.get(edge.way) is some(path)
    and path.level == 0
    and (start.point == edge.link.line.nearest_point(pin) or edge.link.line.passes_by(start.point))
    and is_clear(streets, pin, start.point, edge.link.line)
    and (not avoid_steps or skips_no_steps(footpaths, Segment { from: pin, to: start.point }))
}

// Returns the nearest place in the network that leads to a curb, and is on the ground, on the pin's
// side of every road, and not partway over a crossing. A pin on a road's very center, or between
// the two halves of a divided road, may have none. Nor has one that may be cut off by steps that
// are to be avoided.
pub fn locate(footpaths: Footpaths, streets: Streets, pin: Point, avoid_steps: Bool) -> Place? {
  claim if result is some(start) { is_safe_start(footpaths, streets, pin, avoid_steps, start) }

  network = footpaths.network(avoid_steps)
  usable = network.places_near(pin, max_pin_distance).filter(place => {
    edge = network.edges[place.edge]
    path = footpaths.paths[edge.way]
    footpaths.leads_to_curb[edge.link.from] and path.level == 0 and not path.crossing
  })

  start = try nearest_start(network, streets, pin, usable)
  line = network.edges[start.edge].link.line
  if avoid_steps and has_steps_in_the_way(footpaths, streets, pin, start.point, line) {
    return none
  }

  start
}
