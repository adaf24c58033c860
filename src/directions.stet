// Puts a pickup into a few words for the passenger and for the driver.
import ./city { City }
import ./driving { backing_time }
import ./footpaths { Footpaths }
import ./geometry { Segment, round, turn_angle }
import ./network { Edge, Network, Route }
import ./pickup { Pickup }

// A change of bearing by fewer degrees isn't a turn.
const min_turn = 35.0
const min_u_turn = 160.0

// A description that's too long leaves out the minor instructions first, and the essential last.
type Importance = essential | useful | minor

data Instruction { text: Text, importance: Importance }

pub type Directions {
  pub readonly seconds: Int,
  pub readonly meters: Int,
  summary: Text,
  instructions: List<Instruction>,
}

// The edges that one instruction covers. `turn` is the angle from the leg before, and `first` is
// the edge that it sets off along.
data Leg { first: Edge, turn: F64, length: Int = 0, is_straight: Bool = true }

fn turn_between(before: Edge, after: Edge) -> F64 {
  turn_angle(before.link.line.bearing(), after.link.line.bearing())
}

fn Leg.add(edit self, edge: Edge, length: Int) {
  // A route that begins at a corner has next to nothing of the edge before it.
  if meters(@length) == 0 { @first = edge }
  if turn_between(@first, edge).abs() >= min_turn { @is_straight = false }
  @length += length
}

fn has_another_way_on(network: Network, before: Edge, after: Edge) -> Bool {
  network.edges_from(after.link.from).any(number => {
    end = network.edges[number].link.to
    end != before.link.from and end != after.link.to
  })
}

// A leg goes on round its own way's bends, and straight on into a way that's described the same. A
// turn isn't a bend if there's another way on.
fn legs(route: Route, network: Network, are_alike: fn(Size, Size) -> Bool) -> List<Leg> {
  var found: List<Leg> = [Leg { first: route.edges[0], turn: 0.0, length: route.line(0).length() }]
  for i in 1..route.edges.size {
    before = route.edges[i - 1]
    edge = route.edges[i]
    turn = turn_between(before, edge)
    is_bend = edge.way == before.way
      and edge.link.to != before.link.from
      and (turn.abs() < min_turn or not has_another_way_on(network, before, edge))
    if not is_bend and not (turn.abs() < min_turn and are_alike(before.way, edge.way)) {
      found.push(Leg { first: edge, turn })
    }

    found[found.size - 1].add(edge, route.line(i).length())
  }

  found
}

const compass_points: [Str; 8] = [
  "north", "northeast", "east", "southeast", "south", "southwest", "west", "northwest",
]

fn compass(line: Segment) -> Str { compass_points[round(line.bearing() / 45.0).floor_mod(8)] }

fn meters(centimeters: Int) -> Int { (centimeters + 50) / 100 }

fn distance_and_time(length: Int, seconds: Int) -> Text {
  distance = if meters(length) < 1000 {
    "{meters(length)} m"
  } else {
    "{(F64(length) / 1e5).to_fixed(1)} km"
  }

  "{distance} ({seconds.ceil_div(60)} min)"
}

fn opening(found: Pickup) -> Str {
  if found.verdict is :replaced(_) { "New spot. " } else { "" }
}

// For someone who's already at the spot that's kept.
fn wait_at(place: Str, seconds: Int) -> Directions {
  Directions { seconds, meters: 0, summary: "Wait at {place}.", instructions: [] }
}

fn walking_instruction(footpaths: Footpaths, leg: Leg) -> Instruction {
  path = footpaths.paths[leg.first.way]
  toward = compass(leg.first.link.line)
  text = match (path.crossing, path.steps) {
    (true, true) => "cross {toward} by the steps at {path.name}"
    (true, false) => "cross {toward} at {path.name}"
    (false, true) => "take the steps {toward} at {path.name}"
    (false, false) if leg.is_straight => "go {meters(leg.length)} m {toward} on {path.name}"
    (false, false) => "follow {path.name} for {meters(leg.length)} m, starting {toward}"
  }

  // A path that's off the ground may be a bridge or an underpass, and so a way over a road.
  importance: Importance = if path.crossing or path.steps {
    :essential
  } else if path.level != 0 {
    :useful
  } else {
    :minor
  }

  Instruction { text, importance }
}

// `to_start` is the way from the pin. A walk that goes nowhere has no instructions.
fn walking_instructions(footpaths: Footpaths, to_start: Segment, walk: Route) -> List<Instruction> {
  paths = footpaths.paths
  first = walk.edges.first() else return []
  start = paths[first.way].name
  gap = meters(to_start.length())
  var instructions: List<Instruction> = [
    Instruction {
      text: if gap == 0 {
        "Start on {start}"
      } else {
        "Start on {start}, {gap} m {compass(to_start)} of your pin"
      },
      importance: :essential,
    },
  ]

  parts = legs(walk, footpaths.all, (a, b) => {
    (paths[a].name, paths[a].steps, paths[a].level)
        == (paths[b].name, paths[b].steps, paths[b].level)
      and not paths[a].crossing
      and not paths[b].crossing
  })

  for leg in parts {
    // Even a single step matters, though it may be too short to count as a meter.
    path = paths[leg.first.way]
    if meters(leg.length) > 0 or (leg.length > 0 and (path.steps or path.crossing)) {
      instructions.push(walking_instruction(footpaths, leg))
    }
  }

  instructions
}

pub fn for_passenger(city: City, found: Pickup, now: Moment) -> Directions {
  claim result.seconds == (found.choice.passenger_at - now).seconds()

  curb = city.spots[found.choice.spot].curb
  seconds = (found.choice.passenger_at - now).seconds()
  if found.pin is none and found.verdict is :kept { return wait_at(curb.name, seconds) }

  to_start = Segment { from: found.pin else found.walking_route.from, to: found.walking_route.from }
  instructions = walking_instructions(city.footpaths, to_start, found.walking_route)
  length = to_start.length() + found.walking_route.length()
  summary = "{opening(found)}Walk {distance_and_time(length, seconds)} to {curb.name}."
  Directions { seconds, meters: meters(length), summary, instructions }
}

fn turn_words(turn: F64) -> Str {
  if turn.abs() >= min_u_turn {
    "turn back on"
  } else if turn.abs() < min_turn {
    "continue onto"
  } else if turn > 0.0 {
    "turn right onto"
  } else {
    "turn left onto"
  }
}

fn back_up_to(place: Str, route: Route, seconds: Int) -> Directions {
  backed = route.from.distance(route.to).ceil_div(100)
  Directions {
    seconds,
    meters: backed,
    summary: "Back up {backed} m to {place}.",
    instructions: [],
  }
}

pub fn for_driver(city: City, found: Pickup, now: Moment) -> Directions {
  claim result.seconds == (found.choice.driver_at - now).seconds()
  claim if found.choice.drive.is_backing_up {
    1000 * result.meters == backing_time(found.driving_route.from, found.driving_route.to)
  }

  curb = city.spots[found.choice.spot].curb
  place = "{curb.name}, on the {found.choice.drive.stop.side.name} of {curb.street}"
  seconds = (found.choice.driver_at - now).seconds()
  if found.choice.drive.is_backing_up { return back_up_to(place, found.driving_route, seconds) }
  if found.is_driver_there and found.verdict is :kept { return wait_at(place, seconds) }

  roads = city.streets.roads
  parts = legs(
    found.driving_route,
    city.streets.lanes,
    (a, b) => roads[a].street.name == roads[b].street.name,
  )
  instructions = List.filled_by(parts.size, i => {
    leg = parts[i]
    verb = if i == 0 {
      "Head {compass(leg.first.link.line)} on"
    } else {
      Text(turn_words(leg.turn))
    }

    // The last turns matter most, since they decide which side the curb is on.
    Instruction {
      text: "{verb} {roads[leg.first.way].street.name}",
      importance: if i == 0 or i >= parts.size - 2 { :essential } else { :minor },
    }
  })

  length = found.driving_route.length()
  summary = "{opening(found)}Drive {distance_and_time(length, seconds)} to {place}."
  Directions { seconds, meters: meters(length), summary, instructions }
}

// Gives the summary and at most this many instructions, with "..." wherever some are left out.
pub fn Directions.description(self, max_instructions: Size) -> Text {
  if max_instructions == 0 or @instructions.is_empty() { return @summary }
  by_importance =
    List.filled_by(@instructions.size, i => i).sorted_by(i => Int(@instructions[i].importance))
  kept = by_importance.first_items(max_instructions)

  var parts = List<Str>()
  for i, instruction in @instructions {
    if kept.has(i) { parts.push(instruction.text) } else if kept.has(i - 1) { parts.push("...") }
  }

  "{@summary} {parts.join("; ")}{if kept.has(@instructions.size - 1) { "." } else { "" }}"
}
