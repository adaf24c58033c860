const good = `{"id":7,"passenger":{"lat":1,"lon":2},"driver":{"lat":3,"lon":4,"heading":90},"avoid_steps":true}`

fn refusal_of(request: Str) -> Text {
  :refused(reply) = read(request.pad_end(400)) else panic("it wasn't refused")
  reply
}

test "a padded request is read" {
  expect read(good.pad_end(400)) is :request(request)
    and request.id == 7
    and request.passenger == Position { lat: 1.0, lon: 2.0 }
    and request.driver == Approach { lat: 3.0, lon: 4.0, heading: 90.0 }
    and request.avoid_steps
}

expect read(good.pad_end(399)) == :refused(`{"id":7,"status":"too_short"}`)

test "a request that's wrong is told where" {
  (from, to, field) = each(
    (`,"avoid_steps":true`, "", "avoid_steps"),
    ("avoid_steps", "avoid_stairs", "column 79"),
    ("true", "null", "avoid_steps"),
    (`"lat":1`, `"lat":90.1`, "passenger.lat"),
    (`"lat":1`, `"lat":"NaN"`, "passenger.lat"),
    (`"lon":4`, `"lon":-1e999`, "driver.lon"),
    ("90", "361", "driver.heading"),
  )
  reply = refusal_of(good.replace(from, to))
  expect reply.starts_with(`{"id":7,"status":"bad_request","detail":`) and reply.contains(field)
}

test "stray traffic and replies are ignored" {
  datagram = each("", "hello", "[7]", "\{}", `{"id":"7"}`, `{"id":7,"status":"no_spot"}`)
  expect read(datagram) == :ignored and read(datagram.pad_end(400)) == :ignored
}

test "a refusal fits in a datagram, whatever it quotes" {
  name = each(`\u0001`, `\"`, `\\`, "é").repeat(180)
  expect may_send(refusal_of(`{"id":-9223372036854775808,"` + name + `":1}`).size, 400)
}

test "no datagram causes a panic" (datagram: List<u8>) { _ = read(datagram) }
