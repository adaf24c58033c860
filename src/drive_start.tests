// Where a drive begins, as the passenger sees it in the reply.
import random
import ./asking { Asking, query }
import ./city { City }
import ./map_file { Street }
import ./model { Trip, Xy }
import ./origins
import ./sketch { at, cafe_town, curb, one_way, path, two_way }

fn with_street(street: Street, car_y: Int) -> Asking {
  Asking { map: cafe_town(streets: [street]), pin: at(0, -20), car: at(-300, car_y) }
}

test "a driver isn't placed on a street that's joined to nothing" {
  expect with_street(two_way("the aisle", "-350,-12 -250,-12"), -7).lengths()
    == "the cafe, 12 m, 300 m"
  expect with_street(two_way("the aisle", "-350,-70 -250,-70"), -70).lengths() == "no_street"
}

test "a street that's joined isn't passed over, even if it leads only off the map" {
  expect with_street(one_way("the slip road", "-500,0 -350,-12 -250,-12"), -7).lengths()
    == "no_spot"
}

test "a stray street is still a road to people on foot" {
  expect with_street(two_way("the aisle", "-50,-18 50,-18"), 0).lengths() == "no_footpath"
}

// Short streets at any level, between a few places around Main Street's west end. So some are
// joined to it by a chain, which may run either way, and others just cross it or each other.
fn random_streets(edit rng: random.Rng) -> List<Street> {
  ends = ["-500,0", "-400,60"] + List.filled_by(7, i => "{20 * i - 490},{rng.below(121) - 60}")
  List.filled_by(6, n => {
    from = rng.below(9)
    street = two_way("Street {n}", "{ends[from]} {ends[(from + 1 + rng.below(8)) % 9]}")
    Street { ..street, one_way: rng.below(2) == 0, level: rng.below(3) - 1 }
  })
}

test "a driver is placed on the nearest lane that's joined to any curb's stop" {
  var placed = 0
  for seed in 0..240 {
    var rng = random.new(seed)
    island = one_way("Island Road", "-400,60 -400,300")
    var map = cafe_town(
      [path("the quay", "-390,200 -390,210")],
      random_streets(edit rng) + [island],
      main_street: "-500,0 0,0 500,0",
    )
    if rng.below(2) == 0 { map.curbs.push(curb("the ferry", "-390,200", "Island Road")) }

    // Two of the streets may join the same ends, and disagree.
    town = City(map) catch :streets_clash(_, _, _, _) { continue }
    for _ in 0..10 {
      (x, y, heading) = (rng.below(140) - 500, rng.below(141) - 70, F64(rng.below(360)) + 0.5)
      (pin, car) = (Xy { x: 0, y: -2000 }, Xy { x: 100 * x, y: 100 * y })
      trip = Trip { passenger: pin, driver: car, heading, avoid_steps: false, max_walk_ms: 0 }
      asked = query(pin: at(0, -20), car: at(x, y), heading, max_walk: 0s)
      expected = model.driver_of(map, trip) else {
        expect origins.locate(town, asked) fails :no_street
        continue
      }

      driver = origins.locate(town, asked).driver
      expect town.streets.lanes.edges[driver.edge].way == expected.arc.way
      expect (driver.point.x, driver.point.y) == (expected.at.x, expected.at.y)
      placed += 1
    }
  }

  expect placed > 1000
}
