// Helpers for asking for a pickup as an app does, from a request's JSON to its reply's.
import json
import ./city { City }
import ./map_file { MapFile, Street }
import ./position { Position }
import ./protocol
import ./sketch { at, crossing, curb, map_of, noon, path, two_way }

// The cafe and the gate are 41 m apart on the south side, and the only crossing is far to the east.
pub fn town() -> MapFile {
  map_of(
    [Street { ..two_way("Main Street", "-500,0 0,0 500,0"), speed_kmh: 30 }],
    [
      path("the sidewalk", "-200,-8 0,-8 41,-8 200,-8"),
      path("the north side", "-200,8 200,8"),
      crossing("the crossing", "200,8 200,-8"),
    ],
    [curb("the cafe", "0,-8", "Main Street"), curb("the gate", "41,-8", "Main Street")],
  )
}

fn lat_lon(place: Position) -> Text { "\"lat\":{place.lat},\"lon\":{place.lon}" }

// Returns the JSON of a `keep`. `more` is any fields that follow its spot.
pub fn keeping(name: Str, place: Position, more: Str = "") -> Text {
  "\{\"spot\":\{\"name\":\"{name}\",{lat_lon(place)}}{more}}"
}

pub fn keeping_cafe(more: Str = "") -> Text { keeping("the cafe", at(0, -8), more) }

pub data Asking {
  map: MapFile = town(),
  pin: Position = at(31, -8),
  car: Position = at(-99, 0),
  heading: Int = 90,
  avoid_steps: Bool = false,
  max_walk: Duration = 10m,
  keep: Text? = keeping_cafe(),
}

pub fn Asking.reply(self) -> Text {
  keep = if @keep is some(text) { ",\"keep\":{text}" } else { "" }
  datagram = "\{\"id\":1,\"avoid_steps\":{@avoid_steps},\"passenger\":\{{lat_lon(@pin)}},"
    + "\"driver\":\{{lat_lon(@car)},\"heading\":{@heading}}{keep}}"
  match protocol.read(datagram.pad_end(400)) {
    :request(request) => protocol.answer(City(@map), request, @max_walk, noon)
    :refused(reply) => reply
    :ignored => panic("it has an id")
  }
}

// Returns the refusal, or else the curb, both of their seconds, and any `kept` and `why`.
pub fn Asking.outcome(self) -> Text {
  reply = json.parse(@reply())
  if reply.at("status").text() != "ok" { return reply.at("status").text() }
  var parts = [reply.at("spot").at("name").text()]
    + ["passenger", "driver"].map(who => "{reply.at(who).at("seconds").int()} s")
  if reply.at("kept").opt_bool() is some(kept) { parts.push("kept:{kept}") }
  if reply.at("why").opt_text() is some(why) { parts.push(why) }
  parts.join(", ")
}

pub fn Asking.told(self, who: Str) -> Text { json.parse(@reply()).at(who).at("description").text() }

pub fn Asking.meters(self, who: Str) -> Int { json.parse(@reply()).at(who).at("meters").int() }
