// Random towns, on which the search is compared with the slow model.
import random
import ./map_file { Curb, Footpath, MapFile, Street }
import ./sketch { crossing, curb, map_of, no_stopping, one_way, path, steps, two_way }

// Three blocks by three, each 100 m square with a sidewalk around it. Any street, crossing or curb
// may be missing.
pub fn random_town(edit rng: random.Rng) -> MapFile {
  var streets = List<Street>(), paths = List<Footpath>(), curbs = List<Curb>()
  for n in 0..24 {
    // The two ends of the nth street, and three places on each of its sidewalks.
    ids = [(0, 0), (100, 0), (10, -10), (50, -10), (90, -10), (10, 10), (50, 10), (90, 10)].map(
      ((along, across)) => {
        (u, v) = (100 * (n % 3) + along, 100 * (n / 3 % 4) + across)
        if n < 12 { "{u},{v}" } else { "{v},{u}" }
      }
    )
    name = "Street {n}"
    street: Street? = match rng.below(8) {
      0 => none
      1 | 2 => one_way(name, "{ids[0]} {ids[1]}")
      3 | 4 => one_way(name, "{ids[1]} {ids[0]}")
      else => two_way(name, "{ids[0]} {ids[1]}")
    }

    if street is some(built) {
      streets.push(Street { ..built, speed_kmh: [9, 18, 36][rng.below(3)] })
    }

    for first in [2, 5] {
      paths.push(path("Sidewalk", ids[first..first + 3].join(" ")))
      if street is none or rng.below(3) == 0 { continue }
      from = rng.below(400) - 100
      signs = List.filled_by(
        rng.below(3),
        i => no_stopping(from + 150 * i, from + 150 * i + 1 + rng.below(100)),
      )
      curbs.push(Curb { ..curb("Curb {curbs.size}", ids[first + 1], name), no_stopping: signs })
    }

    for end in [2, 4] {
      ends = "{ids[end]} {ids[end + 3]}"
      match rng.below(4) {
        0 => {}
        1 => paths.push(Footpath { ..steps("Bridge", ends), level: 1 })
        else => paths.push(Footpath { ..crossing("Zebra", ends), wait_seconds: rng.below(40) })
      }
    }
  }

  MapFile {
    ..map_of(streets, paths, curbs),
    drives_on: if rng.below(2) == 0 { :left } else { :right },
  }
}

// Takes away some sidewalks that have no curb, and gives some crossings steps. Then it scatters
// paths and steps inside the blocks, which meet a sidewalk or each other only by chance.
pub fn make_untidy(edit rng: random.Rng, edit map: MapFile) {
  var paths = List<Footpath>()
  for way in map.paths {
    has_curb = map.curbs.any(each => way.nodes.has(each.node))
    if not has_curb and rng.below(4) == 0 { continue }
    paths.push(Footpath { ..way, steps: way.steps or (way.crossing and rng.below(6) == 0) })
  }

  for n in 0..36 {
    (x, y) = (100 * (n % 3) + 10, 100 * (n / 3 % 3) + 10)
    (across, from, is_north) = (20 * rng.below(5), 20 * rng.below(3), rng.below(2) == 0)
    ends = [from, from + 20 + 20 * rng.below(2)].map(along => {
      if is_north { "{x + across},{y + along}" } else { "{x + along},{y + across}" }
    })

    paths.push(Footpath {
      ..path("Scrap", ends.join(" ")),
      steps: rng.below(2) == 0,
      level: [0, 0, 0, 0, 1, -1][rng.below(6)],
    })
  }

  map = MapFile { ..map_of(map.streets, paths, map.curbs), drives_on: map.drives_on }
}
