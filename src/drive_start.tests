// Where a drive begins, as the passenger sees it in the reply.
import ./map_file { Street }
import ./sketch { at, cafe_town, meeting, one_way, two_way }

fn outcome(street: Street, car_y: Int) -> Text {
  meeting(cafe_town([], [street]), at(0, -20), car: at(-300, car_y))
}

test "a driver isn't placed on a street that's joined to nothing" {
  expect outcome(two_way("the aisle", "-350,-12 -250,-12"), -7)
    == "the cafe: walk 12 m, drive 300 m"
  expect outcome(two_way("the aisle", "-350,-70 -250,-70"), -70) == "no_street"
}

test "a street that's joined isn't passed over, even if it leads only off the map" {
  expect outcome(one_way("the slip road", "-500,0 -350,-12 -250,-12"), -7) == "no_spot"
}

test "a stray street is still a road to people on foot" {
  expect outcome(two_way("the aisle", "-50,-18 50,-18"), 0) == "no_footpath"
}
