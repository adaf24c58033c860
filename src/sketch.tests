// Helpers for drawing small maps in tests, in meters east and north of 0°, 0°.
import time
import ./footpaths { Footpaths }
import ./geometry { Point }
import ./map_file { Curb, Footpath, MapFile, Nodes, Street }
import ./position { Position }
import ./restrictions { Restriction }
import ./streets { Streets }

pub fn at(x: Int, y: Int) -> Position {
  Position { lat: F64(y) / 111_195.0, lon: F64(x) / 111_195.0 }
}

pub fn point(x: Int, y: Int) -> Point { Point { x: 100 * x, y: 100 * y } }

fn ids(nodes: Str) -> List<Text> { nodes.words().map(id => Text(id)) }

// Each node's id is its place, as in "100,-20". This makes one for each id in the lists.
pub fn positions(id_lists: [List<Text>]) -> Map<Text, Position> {
  var found = Map.of_pairs<Text, Position>([("0,0", at(0, 0))])
  for id in id_lists.flat_map(list => copy list) {
    [x, y] = id.split(',').filter_map(part => part.to_int())[..] else panic("{id} isn't a place")
    found[id] = at(x, y)
  }

  found
}

// At 36 km/h, a car goes 10 m a second.
pub fn two_way(name: Str, nodes: Str) -> Street {
  Street { name, nodes: ids(nodes), one_way: false, speed_kmh: 36 }
}

pub fn one_way(name: Str, nodes: Str) -> Street { Street { ..two_way(name, nodes), one_way: true } }

pub fn at_30_kmh(streets: [Street]) -> List<Street> {
  streets.map(street => Street { ..street, speed_kmh: 30 })
}

pub fn path(name: Str, nodes: Str) -> Footpath { Footpath { name, nodes: ids(nodes) } }

pub fn crossing(name: Str, nodes: Str) -> Footpath {
  Footpath { ..path(name, nodes), crossing: true }
}

pub fn steps(name: Str, nodes: Str) -> Footpath { Footpath { ..path(name, nodes), steps: true } }

// Short sidewalks on both sides of a street along y = 0.
pub fn sidewalks() -> List<Footpath> { [path("South", "0,-8 40,-8"), path("North", "0,8 40,8")] }

// Each path begins at a curb, so that none is passed over as a stray.
pub fn networks_of(map_streets: [Street], paths: [Footpath]) -> (Streets, Footpaths) {
  nodes = Nodes(map_of(map_streets, paths, []).nodes)
  streets = Streets(nodes, map_streets)
  curbs = paths.map(each => curb("Curb", each.nodes[0], "Street"))
  footpaths = Footpaths(nodes, paths, streets, curbs)
  (streets, footpaths)
}

pub fn streets_of(streets: [Street]) -> Streets {
  Streets(Nodes(positions(streets.map(street => street.nodes))), streets)
}

pub fn curb(name: Str, node: Str, street: Str) -> Curb { Curb { name, node, street } }

pub fn map_of(streets: [Street], paths: [Footpath], curbs: [Curb]) -> MapFile {
  MapFile {
    time_zone: "UTC",
    drives_on: :right,
    nodes: positions(streets.map(street => street.nodes) + paths.map(each => each.nodes)),
    streets: copy streets,
    paths: copy paths,
    curbs: copy curbs,
  }
}

// Noon on a Monday, in UTC.
pub const noon: Moment = Moment.from_seconds(1_799_064_000)

// Forbids stopping from one number of seconds after that noon to another.
pub fn no_stopping(from: Int, to: Int) -> Restriction {
  Restriction {
    days: [:mon],
    from: time.time_of_day(noon + Duration.from_seconds(from)),
    to: time.time_of_day(noon + Duration.from_seconds(to)),
  }
}

// A divided road, whose halves are joined at both ends. It has a footbridge with steps at x = 0 and
// a crossing at x = 150, and each half has a curb by the bridge.
pub fn divided_road() -> MapFile {
  map_of(
    [
      one_way("Eastbound", "-1000,-5 1500,-5"),
      one_way("Westbound", "1500,5 -1000,5"),
      one_way("East Gap", "1500,-5 1500,5"),
      one_way("West Gap", "-1000,5 -1000,-5"),
    ],
    [
      path("South sidewalk", "0,-10 150,-10"),
      path("North sidewalk", "0,10 150,10"),
      Footpath { ..steps("the footbridge", "0,10 0,-10"), level: 1 },
      crossing("the lights", "150,10 150,-10"),
    ],
    [curb("Library", "0,10", "Westbound"), curb("Bakery", "0,-10", "Eastbound")],
  )
}

// Main Street, its south sidewalk and a cafe at 0,-8, followed by any more that are given. The
// sidewalk has a node wherever one of those paths or curbs has one on it.
pub fn cafe_town(
  paths: [Footpath] = [],
  streets: [Street] = [],
  curbs: [Curb] = [],
  main_street: Str = "-500,0 500,0",
) -> MapFile {
  joints = paths.flat_map(each => each.nodes) + curbs.map(each => each.node)
  xs = Set.of([-200, 0, 200] + joints.filter_map(id => id.strip_suffix(",-8")?.to_int()))
  map_of(
    at_30_kmh([two_way("Main Street", main_street)]) + streets,
    [path("the sidewalk", xs.keys().sorted().map(x => "{x},-8").join(" "))] + paths,
    [curb("the cafe", "0,-8", "Main Street")] + curbs,
  )
}
