// Keeping an agreed spot, from a request's JSON to its reply's.
import ./asking { Asking, keeping, keeping_cafe }
import ./map_file { Curb, Footpath, MapFile, Street }
import ./restrictions { Restriction }
import ./sketch {
  at, cafe_town, crossing, curb, map_of, no_stopping, one_way, path, steps, two_way,
}

fn gate() -> Curb { curb("the gate", "41,-8", "Main Street") }

// The cafe and the gate are 41 m apart on the south side, and the only crossing is far to the east.
fn town() -> MapFile {
  paths = [path("the north side", "-200,8 200,8"), crossing("the crossing", "200,8 200,-8")]
  cafe_town(paths, curbs: [gate()], main_street: "-500,0 0,0 500,0")
}

// They've agreed on the cafe, though the passenger is now nearer to the gate.
fn agreed() -> Asking {
  Asking { map: town(), pin: at(31, -8), car: at(-99, 0), keep: keeping_cafe() }
}

// The terrace has steps down to the cafe, and a ramp to the gate.
fn terrace_town() -> MapFile {
  usual = town()
  map_of(
    usual.streets,
    usual.paths + [steps("the flight", "0,-25 0,-8"), path("the ramp", "0,-25 41,-25 41,-8")],
    usual.curbs + [curb("the terrace", "0,-25", "Main Street")],
  )
}

test "a spot is kept unless another is sooner by more than the patience" {
  first = Asking { ..agreed(), car: at(-301, 0), keep: none }
  expect first.outcome() == "the cafe, 25 s, 37 s"
  expect Asking { ..agreed(), keep: none }.outcome() == "the gate, 8 s, 17 s"

  spot = json.parse(first.reply()).at("spot").json()
  (patience, expected) = each(
    ("", "the cafe, 25 s, 12 s, kept:true"),
    (`,"patience_seconds":8`, "the cafe, 25 s, 12 s, kept:true"),
    (`,"patience_seconds":7`, "the gate, 8 s, 17 s, kept:false, sooner"),
  )
  expect Asking { ..agreed(), keep: "\{\"spot\":{spot}{patience}}" }.outcome() == expected
}

test "both are told if the spot is new, and only then" {
  expect agreed().told("passenger")
    == "Walk 31 m (1 min) to the cafe. Start on the sidewalk; go 31 m west on the sidewalk."
  expect agreed().told("driver").starts_with("Drive 99 m")

  impatient = Asking { ..agreed(), keep: keeping_cafe(`,"patience_seconds":0`) }
  who = each("passenger", "driver")
  expect impatient.told(who) == "New spot. " + Asking { ..agreed(), keep: none }.told(who)
}

test "a car that's just past the curb only comes round if they're patient" {
  past = Asking { ..agreed(), pin: at(0, -10), car: at(10, 0) }
  expect past.outcome() == "the gate, 35 s, 4 s, kept:false, sooner"
  expect Asking { ..past, keep: keeping_cafe(`,"patience_seconds":300`) }.outcome()
    == "the cafe, 2 s, 239 s, kept:true"
}

test "a spot is given up if it closes before both are there" {
  var map = town()
  map.curbs[0].no_stopping = [no_stopping(60, 3660)]
  expect Asking { ..agreed(), map }.outcome() == "the cafe, 25 s, 12 s, kept:true"
  expect Asking { ..agreed(), map, heading: 270 }.outcome()
    == "the gate, 8 s, 114 s, kept:false, forbidden"

  map.curbs[1].no_stopping = [no_stopping(0, 0)]
  expect Asking { ..agreed(), map, heading: 270 }.reply()
    == `{"id":1,"status":"no_spot","kept":false,"why":"forbidden"}`
}

test "a spot is given up if either has no way there" {
  expect Asking { ..agreed(), max_walk: 20s }.outcome()
    == "the gate, 8 s, 17 s, kept:false, no_walk"

  var map = town()
  map.streets[0].one_way = true
  expect Asking { ..agreed(), map, car: at(10, 0) }.outcome()
    == "the gate, 8 s, 4 s, kept:false, no_drive"
}

test "the reason is the first that applies" {
  var map = terrace_town()
  map.streets[0].one_way = true
  map.curbs[2].no_stopping = [no_stopping(0, 0)]
  keep = keeping("the terrace", at(0, -25), `,"patience_seconds":0`)
  var asking = Asking { ..agreed(), map, car: at(10, 0), avoid_steps: true, max_walk: 20s, keep }
  expect asking.outcome().ends_with("steps")
  asking.avoid_steps = false
  expect asking.outcome().ends_with("no_walk")
  asking.max_walk = 10m
  expect asking.outcome().ends_with("no_drive")
  asking.car = at(-99, 0)
  expect asking.outcome().ends_with("forbidden")
  asking.map.curbs[2].no_stopping = []
  expect asking.outcome().ends_with("sooner")
}

test "a spot is unknown unless just one curb has its name and place" {
  unknown = "the gate, 8 s, 17 s, kept:false, unknown"
  expect Asking { ..agreed(), keep: keeping("the cafe", at(0, -10)) }.outcome() == unknown

  cafe = town().curbs[0]
  expect Asking { ..agreed(), map: MapFile { ..town(), curbs: [cafe, gate(), cafe] } }.outcome()
    == unknown

  namesakes = MapFile { ..town(), curbs: [Curb { ..gate(), name: "the cafe" }, cafe] }
  expect Asking { ..agreed(), map: namesakes }.outcome() == "the cafe, 25 s, 12 s, kept:true"
}

test "a keep that's wrong is a bad request" {
  keep = each(
    "\{}",
    "null",
    `{"spot":null}`,
    `{"spot":{"name":"the cafe"}}`,
    `{"spot":{"name":"the cafe","lat":91,"lon":0}}`,
    `{"spot":{"name":"the cafe","lat":0,"lon":0,"level":0}}`,
    keeping_cafe(`,"patience_seconds":-1`),
    keeping_cafe(`,"patience_seconds":3601`),
    keeping_cafe(`,"patience_seconds":1.5`),
    keeping_cafe(`,"patience_seconds":null`),
    keeping_cafe(`,"there":true`),
    keeping_cafe(`,"driver_there":1`),
    keeping_cafe(`,"passenger_there":null`),
    keeping_cafe(`,"may_back_up":1`),
    keeping_cafe(`,"may_back_up":null`),
    keeping_cafe() + may_back_up,  // outside the keep
  )
  expect Asking { ..agreed(), keep }.reply().starts_with(`{"id":1,"status":"bad_request","detail":`)
}

expect Asking { ..agreed(), keep: keeping_cafe(`,"patience_seconds":3600`) }.outcome()
  .ends_with("kept:true")

test "other refusals say nothing of the spot" {
  expect Asking { ..agreed(), heading: 0 }.reply() == `{"id":1,"status":"no_street"}`
  expect Asking { ..agreed(), pin: at(0, 0) }.reply() == `{"id":1,"status":"no_footpath"}`
}

const driver_there = `,"driver_there":true`

test "a driver who's there waits, whatever their heading" {
  asking = Asking {
    ..agreed(),
    pin: at(0, -10),
    car: at(10, 0),
    heading: each(90, 0, 270),
    keep: keeping_cafe(driver_there),
  }

  expect asking.outcome() == "the cafe, 2 s, 0 s, kept:true" and asking.meters("driver") == 0
  expect asking.told("driver") == "Wait at the cafe, on the right of Main Street."
  expect asking.told("passenger").starts_with("Walk 2 m")
}

test "a driver is only believed within 50 m of the curb's node" {
  (car, seconds) = each((at(50, -8), 0), (at(0, -58), 0), (at(50, 0), 234), (at(60, 0), 233))
  asking = Asking { ..agreed(), pin: at(0, -10), car, keep: keeping_cafe(driver_there) }
  expect asking.outcome() == "the cafe, 2 s, {seconds} s, kept:true"
  expect asking.told("driver").starts_with("Wait") == (seconds == 0)
}

test "a driver who's there leaves from the curb's stop, along its lane" {
  var map = town()
  map.curbs[0].no_stopping = [no_stopping(0, 1)]
  asking = Asking {
    ..agreed(),
    map,
    car: at(10, 0),
    heading: 270,
    keep: keeping_cafe(driver_there),
  }

  expect asking.outcome() == "the gate, 8 s, 5 s, kept:false, forbidden"
  expect asking.told("driver")
    == "New spot. Drive 41 m (1 min) to the gate, on the right of Main Street. "
      + "Head east on Main Street."
}

test "a driver who's there isn't sent back up a one-way street" {
  var map = town()
  map.streets[0].one_way = true
  map.curbs[1].no_stopping = [no_stopping(0, 0)]

  // The position is short of the cafe, but the gate's stop is past it.
  expect Asking {
    ..agreed(),
    map,
    car: at(-5, 0),
    keep: keeping("the gate", at(41, -8), driver_there),
  }.reply() == `{"id":1,"status":"no_spot","kept":false,"why":"forbidden"}`
}

const passenger_there = `,"passenger_there":true`

test "a passenger who's there waits, whichever side of the road the pin is on" {
  expect Asking { ..agreed(), pin: at(0, 6) }.outcome() == "the cafe, 335 s, 12 s, kept:true"

  asking = Asking {
    ..agreed(),
    pin: each(at(0, 6), at(0, 0), at(0, 42)),
    keep: keeping_cafe(passenger_there),
  }

  expect asking.outcome() == "the cafe, 0 s, 12 s, kept:true" and asking.meters("passenger") == 0
  expect asking.told("passenger") == "Wait at the cafe."
  expect asking.told("driver").starts_with("Drive 99 m")
}

test "a passenger is only believed within 50 m of the curb's node" {
  (pin, seconds) = each((at(0, 43), 361), (at(0, 60), 375))
  asking = Asking { ..agreed(), pin, keep: keeping_cafe(passenger_there) }
  expect asking.outcome() == "the cafe, {seconds} s, 12 s, kept:true"
  expect asking.told("passenger").contains("cross south at the crossing")
}

test "nobody is believed to be at a spot that's unknown" {
  keep = keeping("the cafe", at(0, -10), each(passenger_there, driver_there))
  expect Asking { ..agreed(), keep }.outcome() == "the gate, 8 s, 17 s, kept:false, unknown"
  expect Asking { ..agreed(), keep, car: at(10, 0), heading: 0 }.reply()
    == `{"id":1,"status":"no_street"}`
}

test "if the spot closes when both are there, they go on from it" {
  var map = town()
  map.curbs[0].no_stopping = [no_stopping(0, 0)]
  map.curbs.reverse()
  var asking = Asking {
    ..agreed(),
    map,
    pin: at(0, 6),
    car: at(10, 0),
    keep: keeping_cafe(passenger_there + driver_there),
  }

  expect asking.outcome() == "the gate, 33 s, 5 s, kept:false, forbidden"
  expect (asking.meters("passenger"), asking.meters("driver")) == (41, 41)
  expect asking.told("passenger")
    == "New spot. Walk 41 m (1 min) to the gate. Start on the sidewalk; go 41 m east on the sidewalk."
  expect asking.told("driver").starts_with("New spot. Drive 41 m")

  asking.map.curbs[0].no_stopping = [no_stopping(0, 0)]
  expect asking.reply() == `{"id":1,"status":"no_spot","kept":false,"why":"forbidden"}`
}

test "a passenger who's there isn't left above steps that they avoid" {
  asking = Asking {
    ..agreed(),
    map: terrace_town(),
    pin: at(0, -27),
    keep: keeping("the terrace", at(0, -25), passenger_there),
  }

  expect asking.outcome() == "the terrace, 0 s, 12 s, kept:true"
  expect Asking { ..asking, avoid_steps: true }.outcome()
    == "the gate, 47 s, 17 s, kept:false, steps"
}

test "a passenger who's there can be picked up where the only path is steps, but can't leave by it" {
  usual = town()
  var map = map_of(
    usual.streets,
    usual.paths + [steps("the stoop", "-20,-4 -41,-4 0,-8")],
    usual.curbs + [curb("the door", "-20,-4", "Main Street")],
  )
  keep = keeping("the door", at(-20, -4), passenger_there)
  asking = Asking { ..agreed(), map, pin: at(-20, -4), avoid_steps: true, max_walk: 0s, keep }
  expect asking.outcome() == "the door, 0 s, 10 s, kept:true"

  map.curbs[2].no_stopping = [no_stopping(0, 0)]
  expect Asking { ..asking, map, max_walk: 10m }.reply()
    == `{"id":1,"status":"no_spot","kept":false,"why":"forbidden"}`
}

test "a passenger who's at a curb on a bridge isn't put on the sidewalk below it" {
  usual = town()
  top = Curb { ..curb("the top", "0,-8,up", "the flyover"), level: 1 }
  map = map_of(
    usual.streets + [Street { ..two_way("the flyover", "-500,0 -100,-4 100,-4"), level: 1 }],
    usual.paths + [Footpath { ..path("the ramp", "0,-8,up 0,-30 41,-30 41,-8"), level: 1 }],
    usual.curbs + [Curb { ..top, no_stopping: [no_stopping(0, 0)] }],
  )
  asking = Asking {
    ..agreed(),
    map,
    pin: at(0, -8),
    keep: keeping("the top", at(0, -8), passenger_there),
  }

  expect asking.outcome() == "the gate, 68 s, 17 s, kept:false, forbidden"
  expect asking.told("passenger").contains("Start on the ramp;")
}

test "a new spot at the same node is no walk at all" {
  var map = town()
  map.curbs[0].no_stopping = [no_stopping(0, 0)]
  map.curbs.push(curb("the taxi bay", "0,-8", "Main Street"))
  asking = Asking { ..agreed(), map, pin: at(0, 6), keep: keeping_cafe(passenger_there) }
  expect asking.told("passenger") == "New spot. Walk 0 m (0 min) to the taxi bay."
}

// Moves a place from near 0°, 0° to near the origin.
fn moved(place: Position, origin: Position) -> Position {
  lon = origin.lon + place.lon / origin.lat.to_radians().cos()
  Position { lat: origin.lat + place.lat, lon: if lon > 180.0 { lon - 360.0 } else { lon } }
}

test "a reply's spot can be kept anywhere on the globe, even if the map gets a new first node" {
  (lat, lon) = each((40.1234567, -75.7654321), (-54.8, 179.9999), (78.2, 15.6))
  origin = Position { lat, lon }
  usual = town()
  nodes = usual.nodes.map((id, place) => (Text(id), moved(place, origin)))
  first = Asking {
    ..agreed(),
    map: MapFile { ..usual, nodes: Map.of_pairs(nodes) },
    pin: moved(at(31, -8), origin),
    car: moved(at(-99, 0), origin),
    keep: none,
  }

  keep = "\{\"spot\":{json.parse(first.reply()).at("spot").json()}}"
  far_node = (Text("far"), moved(at(20_000, 5_000), origin))
  edited = MapFile { ..usual, nodes: Map.of_pairs([far_node] + nodes) }
  outcome = Asking { ..first, map: each(first.map, edited), keep }.outcome()
  expect outcome.starts_with("the gate") and outcome.ends_with("kept:true")
}

const may_back_up = `,"may_back_up":true`

// The position that's this many centimeters east of the cafe, and this many meters north.
fn past_cafe(centimeters: Int, north: Int = 0) -> Position {
  Position { ..at(0, north), lon: F64(centimeters) / 11_119_500.0 }
}

// The town with Main Street through these nodes, and with only its south sidewalk.
fn town_along(nodes: Str) -> MapFile { cafe_town(curbs: [gate()], main_street: nodes) }

// The passenger is by the cafe, and the driver has rolled 9.6 m past it.
fn overshot(more: Str = "") -> Asking {
  Asking {
    map: town_along("-500,0 0,0 500,0"),
    car: past_cafe(960),
    keep: keeping_cafe(may_back_up + more),
  }
}

test "a driver who has overshot backs up, if the app says that they may" {
  asking = Asking { ..overshot(), car: past_cafe(960, north: each(0, -19)) }
  expect asking.outcome() == "the cafe, 2 s, 10 s, kept:true" and asking.meters("driver") == 10
  expect asking.told("driver") == "Back up 10 m to the cafe, on the right of Main Street."

  expect Asking { ..asking, keep: keeping_cafe(each("", `,"may_back_up":false`)) }.outcome()
    == "the gate, 35 s, 4 s, kept:false, sooner"
}

test "the distance backed is rounded up" {
  (centimeters, meters) = each((1, 1), (100, 1), (101, 2), (1960, 20), (2000, 20))
  asking = Asking { ..overshot(), car: past_cafe(centimeters) }
  expect asking.outcome() == "the cafe, 2 s, {meters} s, kept:true"
  expect asking.meters("driver") == meters
  expect asking.told("driver").starts_with("Back up {meters} m to")
}

test "nobody backs up more than 20 m" {
  expect Asking { ..overshot(), car: past_cafe(each(2001, 2040)) }.outcome()
    == "the gate, 35 s, 3 s, kept:false, sooner"
}

test "nobody backs past a node, but they may back from one, or to a stop that's between two" {
  (nodes, car, expected) = each(
    ("-500,0 0,0 5,0 500,0", past_cafe(960), "the gate, 35 s, 4 s, kept:false, sooner"),
    ("-500,0 0,0 5,0 500,0", past_cafe(500), "the cafe, 2 s, 5 s, kept:true"),
    ("-500,0 500,0", past_cafe(960), "the cafe, 2 s, 10 s, kept:true"),
  )
  expect Asking { ..overshot(), map: town_along(nodes), car }.outcome() == expected
}

test "backing up takes no notice of a crossing, or of the street's speed" {
  map = map_of(
    [Street { ..two_way("Main Street", "-500,0 500,0"), speed_kmh: 110 }],
    [path("the sidewalk", "-200,-8 0,-8 5,-8"), crossing("the crossing", "5,-8 5,8")],
    [curb("the cafe", "0,-8", "Main Street")],
  )
  asking = Asking { map, car: at(15, 0), keep: keeping_cafe(may_back_up) }
  expect asking.outcome() == "the cafe, 2 s, 15 s, kept:true"
  expect asking.told("driver") == "Back up 15 m to the cafe, on the right of Main Street."
}

test "a driver who's in the other lane, or isn't past the stop, goes forward" {
  oncoming = Asking { ..overshot(), heading: 270 }
  expect oncoming.outcome() == "the cafe, 2 s, 122 s, kept:true"
  expect oncoming.told("driver").starts_with("Drive 1.0 km")

  map = town_along(each("-500,0 0,0 500,0", "-500,0 500,0"))
  meters = each(0, 10)
  expect Asking { ..overshot(), map, car: at(-meters, 0) }.told("driver")
    .starts_with("Drive {meters} m")
}

test "a driver who's there waits, though they could back up" {
  expect overshot(driver_there).outcome() == "the cafe, 2 s, 0 s, kept:true"
  expect overshot(driver_there).told("driver") == "Wait at the cafe, on the right of Main Street."
}

test "a drive to any other curb goes forward" {
  impatient = `,"patience_seconds":0`
  at_gate = Asking { ..overshot(impatient), pin: at(41, -10) }
  expect at_gate.outcome() == "the gate, 2 s, 4 s, kept:false, sooner"
  expect at_gate.told("driver").starts_with("New spot. Drive 31 m")

  keep = keeping("the gate", at(41, -8), may_back_up + impatient)
  expect Asking { ..overshot(), keep }.outcome() == "the gate, 35 s, 4 s, kept:true"

  expect Asking { ..overshot(), keep: keeping("the café", at(0, -8), may_back_up) }.outcome()
    == "the gate, 35 s, 4 s, kept:false, unknown"
}

test "nobody backs up to another curb that has the agreed one's stop" {
  var asking = overshot()
  asking.map.curbs[0].no_stopping = [no_stopping(0, 0)]
  asking.map.curbs[1] = curb("the taxi bay", "0,-8", "Main Street")
  expect asking.outcome() == "the taxi bay, 2 s, 239 s, kept:false, forbidden"
}

test "the restrictions are read for the time that backing up takes" {
  (sign, expected) = each(
    (no_stopping(60, 3660), "the cafe, 2 s, 10 s, kept:true"),
    (no_stopping(11, 3660), "the cafe, 2 s, 10 s, kept:true"),
    (no_stopping(10, 3660), "the gate, 35 s, 4 s, kept:false, forbidden"),
    (
      Restriction {
        ..no_stopping(-43_200, -43_200),
        days: [:mon, :tue, :wed, :thu, :fri, :sat, :sun],
      },
      "the gate, 35 s, 4 s, kept:false, forbidden",
    ),
  )
  var asking = overshot()
  asking.map.curbs[0].no_stopping = [sign]
  expect asking.outcome() == expected
}

test "a driver isn't sent round to let a restriction end" {
  var asking = Asking { ..overshot(`,"patience_seconds":300`), pin: at(-50, -8) }
  asking.map.curbs[0].no_stopping = [no_stopping(0, 30)]
  expect asking.outcome() == "the gate, 73 s, 4 s, kept:false, forbidden"
}

test "a driver goes round if that's as quick, in whole seconds" {
  var asking = overshot()
  asking.map = town_along("-12,0 0,0 25,0")
  asking.map.curbs.truncate(1)

  // The way round takes 7.98 s from 7.5 m past the cafe, and 8.02 s from 7.2 m.
  (centimeters, seconds, words) = each(
    (1960, 7, "Drive 54 m"),
    (801, 8, "Drive 66 m"),
    (750, 8, "Drive 67 m"),
    (720, 8, "Back up 8 m"),
  )
  asking.car = past_cafe(centimeters)
  expect asking.outcome() == "the cafe, 2 s, {seconds} s, kept:true"
  expect asking.told("driver").starts_with(words)
}

test "a driver backs up where there's no way round" {
  var asking = overshot()
  asking.map = map_of(
    [two_way("Main Street", "-500,0 0,0 500,0"), one_way("the exit", "500,0 900,0")],
    asking.map.paths,
    asking.map.curbs,
  )
  expect asking.outcome() == "the cafe, 2 s, 10 s, kept:true"
  expect Asking { ..asking, keep: keeping_cafe() }.outcome().ends_with("no_drive")
}

test "nobody backs up a one-way street" {
  var asking = overshot()
  asking.map.streets[0].one_way = true
  expect asking.outcome() == "the gate, 35 s, 4 s, kept:false, no_drive"
  expect asking.reply() == Asking { ..asking, keep: keeping_cafe() }.reply()
}
