// Helpers for asking for a pickup. An `Asking` goes from a request's JSON to its reply's, as an app
// does. `query` is for tests that need the search's own result, or ask a large city many times.
import json
import ./city { City }
import ./keep { Keep }
import ./map_file { MapFile }
import ./pickup { Query }
import ./position { Heading, Position }
import ./protocol
import ./sketch { at, cafe_town, noon }

fn lat_lon(place: Position) -> Text { "\"lat\":{place.lat},\"lon\":{place.lon}" }

// Returns the JSON of a `keep`. `more` is any fields that follow its spot.
pub fn keeping(name: Str, place: Position, more: Str = "") -> Text {
  "\{\"spot\":\{\"name\":\"{name}\",{lat_lon(place)}}{more}}"
}

pub fn keeping_cafe(more: Str = "") -> Text { keeping("the cafe", at(0, -8), more) }

// Unless a test says otherwise, the passenger is by the cafe and the driver is 100 m short of it.
pub data Asking {
  map: MapFile = cafe_town(),
  pin: Position = at(0, -10),
  car: Position = at(-100, 0),
  heading: Int = 90,
  avoid_steps: Bool = false,
  max_walk: Duration = 10m,
  keep: Text? = none,
}

pub fn Asking.reply(self) -> Text {
  keep = if @keep is some(text) { ",\"keep\":{text}" } else { "" }
  datagram = "\{\"id\":1,\"avoid_steps\":{@avoid_steps},\"passenger\":\{{lat_lon(@pin)}},"
    + "\"driver\":\{{lat_lon(@car)},\"heading\":{@heading}}{keep}}"
  match protocol.read(datagram.pad_end(400)) {
    :request(request) => protocol.answer(City(@map), request, @max_walk, noon)
    :refused(reply) => reply
    :ignored => panic("it has an id")
  }
}

// Returns the refusal, or else the curb, both of their seconds, and any `kept` and `why`.
pub fn Asking.outcome(self) -> Text {
  reply = json.parse(@reply())
  if reply.at("status").text() != "ok" { return reply.at("status").text() }
  var parts = [reply.at("spot").at("name").text()]
    + ["passenger", "driver"].map(who => "{reply.at(who).at("seconds").int()} s")
  if reply.at("kept").opt_bool() is some(kept) { parts.push("kept:{kept}") }
  if reply.at("why").opt_text() is some(why) { parts.push(why) }
  parts.join(", ")
}

// Returns the refusal, or else the curb and both of their meters, and whether the walk takes steps.
pub fn Asking.lengths(self) -> Text {
  reply = json.parse(@reply())
  if reply.at("status").text() != "ok" { return reply.at("status").text() }
  (walk, drive) = (reply.at("passenger"), reply.at("driver"))
  by_steps = if walk.at("description").text().contains("take the steps") { " by steps" } else { "" }
  name = reply.at("spot").at("name").text()
  "{name}, {walk.at("meters").int()} m{by_steps}, {drive.at("meters").int()} m"
}

pub fn Asking.told(self, who: Str) -> Text { json.parse(@reply()).at(who).at("description").text() }

pub fn Asking.meters(self, who: Str) -> Int { json.parse(@reply()).at(who).at("meters").int() }

// Unless a test says otherwise, it's for `divided_road`. The passenger is in a building on the
// north side, and the driver is coming east on the south side.
pub fn query(
  pin: Position = at(10, 20),
  car: Position = at(-600, -5),
  heading: Heading = 90.0,
  avoid_steps: Bool = false,
  max_walk: Duration = 10m,
  take keep: Keep? = none,
) -> Query {
  Query { passenger: pin, driver: car, heading, avoid_steps, max_walk, now: noon, keep }
}

// Returns any choice's curb, both arrivals, and whether the driver backs up. That leaves out the
// lanes' numbers, so two drawings of one town can be compared.
pub fn choice_in(city: City, asked: Query) -> (Size, Moment, Moment, Bool)? {
  choice = (pickup.find(city, asked) catch _ { return none }).choice
  (choice.spot, choice.passenger_at, choice.driver_at, choice.drive.is_backing_up)
}
