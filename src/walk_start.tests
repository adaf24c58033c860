// Where a walk begins, as the passenger sees it in the reply.
import random
import ./asking { Asking, query }
import ./city { City }
import ./geometry { Segment }
import ./map_file { Footpath, MapFile, Street }
import ./pickup
import ./position { Position }
import ./sketch { at, cafe_town, path, steps, two_way }

// The lengths when avoiding steps, and then when not.
fn both_ways(map: MapFile, pin: Position) -> (Text, Text) {
  (Asking { map, pin, avoid_steps: true }.lengths(), Asking { map, pin }.lengths())
}

fn flight() -> Footpath { steps("the flight", "0,-60 0,-8") }

fn ramp() -> Footpath { path("the ramp", "0,-60 40,-60 40,-8") }

test "a passenger who avoids steps isn't sent down them from the pin" {
  expect both_ways(cafe_town([flight()]), at(0, -61))
    == ("no_footpath", "the cafe, 53 m by steps, 100 m")
  expect both_ways(cafe_town([flight(), ramp()]), at(1, -40))
    == ("no_footpath", "the cafe, 33 m by steps, 100 m")
}

test "steps that are no nearer than the walk's start don't count" {
  expect both_ways(cafe_town([flight()]), at(20, -15))
    == ("the cafe, 27 m, 100 m", "the cafe, 27 m, 100 m")
  expect both_ways(cafe_town([flight(), ramp()]), at(0, -61))
    == ("the cafe, 133 m, 100 m", "the cafe, 53 m by steps, 100 m")
}

fn courtyard() -> Footpath { path("the courtyard", "-5,-30 0,-30 5,-30") }

test "a path that leads to no curb doesn't hide the curb" {
  expect both_ways(cafe_town([courtyard()]), at(0, -20))
    == ("the cafe, 12 m, 100 m", "the cafe, 12 m, 100 m")
}

test "a path that leads to a curb isn't passed over, even if that's by steps or too far" {
  expect both_ways(cafe_town([courtyard(), steps("the flight", "0,-30 0,-8")]), at(0, -31))
    == ("no_spot", "the cafe, 23 m by steps, 100 m")

  long_way = path("the long way", "5,-30 5,-500 200,-500 200,-8")
  expect both_ways(cafe_town([courtyard(), long_way]), at(0, -20)) == ("no_spot", "no_spot")
}

test "there's no footpath if the only one on the pin's side leads to no curb" {
  expect both_ways(cafe_town([path("the verge", "-5,30 5,30")]), at(0, 20))
    == ("no_footpath", "no_footpath")
}

fn street_in_the_park(level: Int) -> Street {
  Street { ..two_way("Park Road", "-500,-18 500,-18"), level }
}

test "a street keeps a pin from a path, unless it's underground" {
  (underground, in_the_way) = (street_in_the_park(each(-1, -2)), street_in_the_park(each(0, 1)))
  pin = at(0, -25)
  expect Asking { map: cafe_town(streets: [underground]), pin }.lengths() == "the cafe, 17 m, 100 m"
  expect Asking { map: cafe_town(streets: [in_the_way]), pin }.lengths() == "no_footpath"
}

test "nearer steps aren't across a street if it's underground" {
  flight = steps("the flight", "0,-19 0,-40")
  expect both_ways(cafe_town([flight], [street_in_the_park(-1)]), at(0, -15))
    == ("no_footpath", "the cafe, 7 m, 100 m")
  expect both_ways(cafe_town([flight], [street_in_the_park(each(0, 1))]), at(0, -15))
    == ("the cafe, 7 m, 100 m", "the cafe, 7 m, 100 m")
}

test "stray steps aren't started on, but they're still in the way" {
  map = cafe_town([steps("the flight", "0,-60 0,-10")])
  expect both_ways(map, at(0, -61)) == ("no_footpath", "the cafe, 53 m, 100 m")
  expect Asking { map, pin: at(0, -61) }.told("passenger")
    .contains("Start on the sidewalk, 53 m north of your pin.")
}

// The ids of this many places south of the sidewalk, each further south than the last.
fn random_nodes(edit rng: random.Rng, count: Size) -> Text {
  var y = -8
  List
    .filled_by(count, _ => {
      y -= 1 + rng.below(60 / count)
      "{rng.below(61) - 30},{y}"
    })
    .join(" ")
}

// A street off the ground, and a ramp and two flights that may pass over or under it, all at any
// angle.
fn random_ways(edit rng: random.Rng, level: Int) -> (List<Footpath>, Street) {
  var paths: List<Footpath> = [path("the ramp", "40,-8 {random_nodes(edit rng, 1)}")]
  for _ in 0..2 {
    joint = if rng.below(2) == 0 { "0,-8 " } else { "" }
    nodes = joint + random_nodes(edit rng, 2 + rng.below(2))
    paths.push(Footpath { ..steps("a flight", nodes), crossing: rng.below(4) == 0 })
  }

  (paths, Street { ..two_way("the bypass", random_nodes(edit rng, 2)), level })
}

fn random_pin(edit rng: random.Rng) -> Position { at(rng.below(81) - 40, 10 - rng.below(81)) }

test "the way from the pin meets no street but a tunnel, and no steps that are to be avoided" {
  level = each(-1, 1)
  var walks = 0
  for seed in 0..300 {
    var rng = random.new(seed)
    (paths, bypass) = random_ways(edit rng, level)
    city = City(cafe_town(paths, [bypass]))
    for _ in 0..40 {
      asked = query(pin: random_pin(edit rng), car: at(-300, 0), avoid_steps: rng.below(4) != 0)
      found = pickup.find(city, asked) catch _ { continue }
      stretch = Segment { from: found.pin else panic("nobody is at a spot"), to: found.walk.from }
      for lane in city.streets.lanes.edges {
        if city.streets.street_of(lane).level >= 0 { expect not lane.link.line.touches(stretch) }
      }

      if not asked.avoid_steps or stretch.length() <= 2 { continue }

      // A walk may begin at the very end of a flight, and places are rounded to a centimeter.
      before_start = Segment {
        ..stretch,
        to: stretch.point_at(stretch.length() - 2, stretch.length()),
      }

      for edge in city.footpaths.all.edges {
        if city.footpaths.paths[edge.way].steps { expect not edge.link.line.touches(before_start) }
      }

      walks += 1
    }
  }

  expect walks > 2000
}

test "a tunnel that no car uses never changes a reply" {
  var walks = 0
  for seed in 0..150 {
    var rng = random.new(seed)
    (paths, tunnel) = random_ways(edit rng, -1 - seed % 3)
    (solid, hollow) = (cafe_town(paths), cafe_town(paths, [tunnel]))
    for _ in 0..20 {
      (pin, avoid_steps) = (random_pin(edit rng), rng.below(2) == 0)
      expected = Asking { map: solid, pin, avoid_steps }.reply()
      expect Asking { map: hollow, pin, avoid_steps }.reply() == expected
      if expected.contains(`"status":"ok"`) { walks += 1 }
    }
  }

  expect walks > 1000
}

// Two paths that are joined to each other, on either side of Main Street. Their ids are their own,
// so they're joined to nothing else, even where they lie on another path.
fn random_strays(edit rng: random.Rng) -> List<Footpath> {
  side = if rng.below(4) == 0 { 1 } else { -1 }
  ids = List.filled_by(3, i => "{20 * (i - rng.below(3))},{side * (8 + 20 * i)},stray")
  List.filled_by(2, i => Footpath {
    ..path("a stray", ids[i..i + 2].join(" ")),
    crossing: rng.below(6) == 0,
    level: if rng.below(6) == 0 { 1 } else { 0 },
  })
}

test "paths without steps that lead to no curb never change a reply" {
  level = each(-1, 2)  // A stray may be at level 1, where it mustn't touch a street.
  var walks = 0
  for seed in 0..150 {
    var rng = random.new(seed)
    (paths, bypass) = random_ways(edit rng, level)
    tidy = cafe_town(paths, [bypass])
    strays = random_strays(edit rng)
    untidy = cafe_town(if rng.below(2) == 0 { strays + paths } else { paths + strays }, [bypass])
    for _ in 0..20 {
      (pin, avoid_steps) = (random_pin(edit rng), rng.below(2) == 0)
      expected = Asking { map: tidy, pin, avoid_steps }.reply()
      expect Asking { map: untidy, pin, avoid_steps }.reply() == expected
      if expected.contains(`"status":"ok"`) { walks += 1 }
    }
  }

  expect walks > 1000
}
