import ./sketch { at, divided_road, noon }

const good = `{"id":7,"passenger":{"lat":1,"lon":2},"driver":{"lat":3,"lon":4,"heading":90},"avoid_steps":true}`

fn refusal_of(request: Str) -> Text {
  :refused(reply) = read(request.pad_end(400)) else panic("it wasn't refused")
  reply
}

test "a padded request is read" {
  expect read(good.pad_end(400)) is :request(request)
    and request.id == 7
    and request.passenger == Position { lat: 1.0, lon: 2.0 }
    and request.driver == Approach { lat: 3.0, lon: 4.0, heading: 90.0 }
    and request.avoid_steps
}

expect read(good.pad_end(399)) == :refused(`{"id":7,"status":"too_short"}`)

test "a request that's wrong is told where" {
  (from, to, field) = each(
    (`,"avoid_steps":true`, "", "avoid_steps"),
    ("avoid_steps", "avoid_stairs", "column 79"),
    ("true", "null", "avoid_steps"),
    (`"lat":1`, `"lat":90.1`, "passenger.lat"),
    (`"lat":1`, `"lat":"NaN"`, "passenger.lat"),
    (`"lon":4`, `"lon":-1e999`, "driver.lon"),
    ("90", "361", "driver.heading"),
  )
  reply = refusal_of(good.replace(from, to))
  expect reply.starts_with(`{"id":7,"status":"bad_request","detail":`) and reply.contains(field)
}

test "stray traffic and replies are ignored" {
  datagram = each("", "hello", "[7]", "\{}", `{"id":"7"}`, `{"id":7,"status":"no_spot"}`)
  expect read(datagram) == :ignored and read(datagram.pad_end(400)) == :ignored
}

test "a refusal fits in a datagram, whatever it quotes" {
  name = each(`\u0001`, `\"`, `\\`, "é").repeat(180)
  expect may_send(refusal_of(`{"id":-9223372036854775808,"` + name + `":1}`).size, 400)
}

test "no datagram causes a panic" (datagram: List<u8>) { _ = read(datagram) }

fn request_from(passenger: Position, heading: Heading = 90.0) -> Request {
  car = at(-600, -5)
  Request {
    id: Int.min_value(),
    passenger,
    driver: Approach { lat: car.lat, lon: car.lon, heading },
    avoid_steps: true,
  }
}

test "a reply has the spot, the time and both trips" {
  reply = json.decode_strict<PickupReply>(
    answer(City(divided_road()), request_from(at(10, 20)), 10m, noon - 300ms)
  )
  expect reply.id == Int.min_value() and reply.status == "ok" and reply.meet_at == noon + 256s
  expect reply.spot == NamedSpot { name: "Bakery", lat: -0.0000899, lon: 0.0 }
  expect (reply.passenger.seconds, reply.passenger.meters) == (256, 320)
  expect (reply.driver.seconds, reply.driver.meters) == (60, 600)
  expect reply.passenger.description.contains("cross south at the lights")
  expect reply.driver.description.starts_with("Drive 600 m")
}

test "a reply says why there's no pickup" {
  (request, max_walk, status) = each(
    (request_from(at(0, 500)), 10m, "no_footpath"),
    (request_from(at(10, 20), heading: 0.0), 10m, "no_street"),
    (request_from(at(10, 20)), 1s, "no_spot"),
  )
  expect json.decode<RefusalReply>(answer(City(divided_road()), request, max_walk, noon)).status
    == status
}

test "a reply fits in a datagram, even with the longest names that need the most escaping" {
  name = each(`"`.repeat(80), "\u{7f}".repeat(80), "<".repeat(80), "\u{2028}".repeat(26) + "x")
  var map = divided_road()
  for edit street in map.streets { street.name = name }
  for edit path in map.paths { path.name = name }
  for edit curb in map.curbs {
    curb.name = name
    curb.street = name
  }

  // A spot that's replaced makes the reply longer.
  keep = each(none, Keep { spot: NamedSpot { name, lat: 0.0, lon: 0.0 } })
  reply = answer(City(map), Request { ..request_from(at(10, 20)), keep }, 10m, noon)
  expect may_send(reply.size, 400) and json.decode<PickupReply>(reply).spot.name == name
}

test "any request is answered" (request: Request, x: i8, y: i8, heading: Heading) {
  town = City(divided_road())
  for asked in [request, request_from(at(x, y), heading)] {
    expect may_send(answer(town, asked, 10m, noon).size, 400)
  }
}
