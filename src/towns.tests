// Random towns, on which the search is compared with the slow model.
import random
import ./map_file { Curb, Footpath, MapFile, Street }
import ./model
import ./sketch { crossing, curb, map_of, no_stopping, one_way, path, steps, two_way }

// Three blocks by three, each 100 m square with a sidewalk around it. Any street, crossing or curb
// may be missing.
pub fn random_town(edit rng: random.Rng) -> MapFile {
  var streets = List<Street>(), paths = List<Footpath>(), curbs = List<Curb>()
  for n in 0..24 {
    // The two ends of the nth street, and three places on each of its sidewalks.
    ids = [(0, 0), (100, 0), (10, -10), (50, -10), (90, -10), (10, 10), (50, 10), (90, 10)].map(
      ((along, across)) => {
        (u, v) = (100 * (n % 3) + along, 100 * (n / 3 % 4) + across)
        if n < 12 { "{u},{v}" } else { "{v},{u}" }
      }
    )
    name = "Street {n}"
    street: Street? = match rng.below(8) {
      0 => none
      1 | 2 => one_way(name, "{ids[0]} {ids[1]}")
      3 | 4 => one_way(name, "{ids[1]} {ids[0]}")
      else => two_way(name, "{ids[0]} {ids[1]}")
    }

    if street is some(built) {
      streets.push(Street { ..built, speed_kmh: [9, 18, 36][rng.below(3)] })
    }

    for first in [2, 5] {
      paths.push(path("Sidewalk", ids[first..first + 3].join(" ")))
      if street is none or rng.below(3) == 0 { continue }
      from = rng.below(400) - 100
      signs = List.filled_by(
        rng.below(3),
        i => no_stopping(from + 150 * i, from + 150 * i + 1 + rng.below(100)),
      )
      curbs.push(Curb { ..curb("Curb {curbs.size}", ids[first + 1], name), no_stopping: signs })
    }

    for end in [2, 4] {
      ends = "{ids[end]} {ids[end + 3]}"
      match rng.below(4) {
        0 => {}
        1 => paths.push(Footpath { ..steps("Bridge", ends), level: 1 })
        else => paths.push(Footpath { ..crossing("Zebra", ends), wait_seconds: rng.below(40) })
      }
    }
  }

  MapFile {
    ..map_of(streets, paths, curbs),
    drives_on: if rng.below(2) == 0 { :left } else { :right },
  }
}

// Takes away some sidewalks that have no curb, and gives some crossings steps. Then it scatters
// paths and steps inside the blocks, which meet a sidewalk or each other only by chance.
pub fn make_untidy(edit rng: random.Rng, edit map: MapFile) {
  var paths = List<Footpath>()
  for way in map.paths {
    has_curb = map.curbs.any(each => way.nodes.has(each.node))
    if not has_curb and rng.below(4) == 0 { continue }
    paths.push(Footpath { ..way, steps: way.steps or (way.crossing and rng.below(6) == 0) })
  }

  for n in 0..36 {
    (x, y) = (100 * (n % 3) + 10, 100 * (n / 3 % 3) + 10)
    (across, from, is_north) = (20 * rng.below(5), 20 * rng.below(3), rng.below(2) == 0)
    ends = [from, from + 20 + 20 * rng.below(2)].map(along => {
      if is_north { "{x + across},{y + along}" } else { "{x + along},{y + across}" }
    })

    paths.push(Footpath {
      ..path("Scrap", ends.join(" ")),
      steps: rng.below(2) == 0,
      level: [0, 0, 0, 0, 1, -1][rng.below(6)],
    })
  }

  map = MapFile { ..map_of(map.streets, paths, map.curbs), drives_on: map.drives_on }
}

fn near(edit rng: random.Rng, x: Int, y: Int, spread: Int) -> Text {
  "{x + rng.below(2 * spread + 1) - spread},{y + rng.below(2 * spread + 1) - spread}"
}

// Streets between four rows of four junctions, which are about 100 m apart. Most have a bend, and
// some run on through a junction.
fn winding_streets(edit rng: random.Rng) -> List<Street> {
  junctions = List.filled_by(16, n => near(edit rng, 100 * (n % 4), 100 * (n / 4), 20))
  var streets = List<Street>()
  for line in 0..8 {
    var nodes = List<Text>()
    for block in 0..4 {
      (column, row) = if line < 4 { (block, line) } else { (line - 4, block) }
      junction = junctions[4 * row + column]
      nodes.push(junction)
      if nodes.size > 1 and (block == 3 or rng.below(3) != 0) {
        if rng.below(2) == 0 { nodes.reverse() }
        street = Street {
          name: "Street {streets.size}",
          nodes,
          one_way: rng.below(3) == 0,
          speed_kmh: 7 + rng.below(40),
          level: [1, -1].get(rng.below(12)) else 0,
        }

        if rng.below(8) != 0 { streets.push(street) }
        nodes = [junction]
      }

      if rng.below(4) == 0 { continue }
      (east, north) = if line < 4 { (50, 0) } else { (0, 50) }
      nodes.push(near(edit rng, 100 * column + east, 100 * row + north, 24))
    }
  }

  streets
}

// Has a route run along about half of the streets' straight parts. Each is listed anywhere in the
// map, and a two-way one is drawn from either end. No road is changed.
pub fn share_stretches(edit rng: random.Rng, edit map: MapFile) {
  for street in copy map.streets {
    for i in 1..street.nodes.size {
      if rng.below(2) == 0 { continue }
      var nodes = copy street.nodes[i - 1..i + 1]
      if not street.one_way and rng.below(2) == 0 { nodes.reverse() }
      map.streets.insert(rng.below(map.streets.size + 1), Street {
        ..street,
        name: "Route 9",
        nodes,
      })
    }
  }
}

// Whether any part of the path meets a street at its level.
fn meets_a_street(way: Footpath, streets: [Street]) -> Bool {
  model.driving_arcs(streets).any(lane => {
    streets[lane.way].level == way.level and any i in 1..way.nodes.size {
      lane.is_between(model.place(way.nodes[i - 1]), model.place(way.nodes[i]))
    }
  })
}

// A web of paths that takes no notice of the streets, except that it has a crossing wherever it
// meets one at its own level.
fn winding_paths(edit rng: random.Rng, streets: [Street]) -> List<Footpath> {
  corners = List.filled_by(64, n => near(edit rng, 46 * (n % 8) - 10, 46 * (n / 8) - 10, 14))
  var paths = List<Footpath>()
  for n in 0..64 {
    for (east, north) in [(1, 0), (0, 1)] {
      if n % 8 + east > 7 or n / 8 + north > 7 or rng.below(5) == 0 { continue }
      bend = near(edit rng, 46 * (n % 8) + 23 * east - 10, 46 * (n / 8) + 23 * north - 10, 8)
      ids =
        "{corners[n]} {if rng.below(3) == 0 { bend } else { "" }} {corners[n + east + 8 * north]}"
      way = Footpath {
        ..path("Path", ids),
        steps: rng.below(8) == 0,
        level: [0, 0, 0, 0, 0, 0, 1, -1][rng.below(8)],
        wait_seconds: if rng.below(4) == 0 { rng.below(30) } else { 0 },
      }

      paths.push(Footpath { ..way, crossing: meets_a_street(way, streets) })
    }
  }

  paths
}

// Nothing in it runs along an axis, except by chance. Any node of a path that's near a street may
// have a curb, so cars stop anywhere along a link, and at bends, junctions and dead ends.
pub fn winding_town(edit rng: random.Rng) -> MapFile {
  streets = winding_streets(edit rng)
  paths = winding_paths(edit rng, streets)
  var curbs = List<Curb>()
  for node in Set.of(
    paths.filter(way => way.level == 0 and not way.crossing).flat_map(way => way.nodes)
  ) {
    lanes = model.nearest_lanes(streets, model.place(node))
    lane = rng.choice(lanes) else continue
    is_at_a_corner = lane.at == lane.arc.from or lane.at == lane.arc.to
    if not is_at_a_corner and rng.below(2) == 0 { continue }
    from = rng.below(300) - 100
    curbs.push(Curb {
      ..curb("Curb {curbs.size}", node, streets[lane.arc.way].name),
      no_stopping: List.filled(rng.below(2), no_stopping(from, from + 1 + rng.below(150))),
    })
  }

  MapFile {
    ..map_of(streets, paths, curbs),
    drives_on: if rng.below(2) == 0 { :left } else { :right },
  }
}
