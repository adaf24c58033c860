import ./sketch { one_way, point, streets_of, two_way }

fn located(streets: Streets, x: Int, y: Int, heading: Heading) -> (Text, Point)? {
  place = try streets.locate(point(x, y), heading, _ => true)
  (streets.street_of(streets.lanes.edges[place.edge]).name, place.point)
}

test "the heading picks the side of a divided road, even if the other side is nearer" {
  streets = streets_of([one_way("East", "0,0 200,0"), one_way("West", "200,14 0,14")])
  expect located(streets, 50, 13, 80.0) == ("East", point(50, 0))
  expect located(streets, 50, 1, 270.0) == ("West", point(50, 14))
}

test "a driver isn't placed against a one-way street, across it or far from it" {
  streets = streets_of([one_way("North", "0,0 0,200")])
  expect located(streets, 50, 9, each(0.0, 60.0, 300.0, 360.0)) == ("North", point(0, 9))
  expect located(streets, 0, 9, each(61.0, 180.0, 299.0)) is none
  expect located(streets, 51, 9, 0.0) is none
}

test "a two-way street has a lane each way, timed by its speed" {
  streets = streets_of([two_way("Elm", "0,0 200,0")])
  expect streets.locate(point(50, 0), 90.0, _ => true) is some(place)
    and streets.lanes.ms_after(place) == 15_000
  expect streets.locate(point(50, 0), 270.0, _ => true) is some(place)
    and streets.lanes.ms_after(place) == 5_000
}
