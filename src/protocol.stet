// The wire format: a request is one datagram of JSON, and so is its reply.
import json { Json }
import ./city { City }
import ./directions { Directions }
import ./pickup { Query }
import ./position { Heading, Latitude, Longitude, Position }

// This fits in one packet on any path.
pub const max_datagram_size = 1200

// A sender's address can be forged, so a reply mustn't be much larger than its request. This is
// QUIC's limit for an address that hasn't been verified.
const max_amplification = 3

// A request is padded to this size, which earns it a reply of any size.
const min_request_size = max_datagram_size / max_amplification

// The passenger gets this many if they fit. The driver, who has street signs to go by, gets half.
const max_instructions = 12

pub data Approach is Json { lat: Latitude, lon: Longitude, heading: Heading }

pub data Request is Json {
  id: Int,
  passenger: Position,
  driver: Approach,
  // This has no default, so that an app's slip can't send a wheelchair to steps.
  avoid_steps: Bool,
}

pub type Refusal = too_short | bad_request | no_footpath | no_street | no_spot | busy

pub type Incoming = request(Request) | refused(reply: Text) | ignored

data RefusalReply is Json { id: Int, status: Text, detail: Text? }

pub fn refusal_reply(id: Int, refusal: Refusal, detail: Text? = none) -> Text {
  json.encode(RefusalReply { id, status: refusal.name, detail })
}

// Returns none for stray traffic. That includes a reply, which has a status, since two servers that
// refused each other's refusals would never stop.
fn request_id(datagram: [u8]) -> Int? {
  document = json.parse(datagram) catch _ { return none }
  if document.at("status").as_text() is not none { return none }
  document.at("id").as_int()
}

pub fn read(datagram: [u8]) -> Incoming {
  id = request_id(datagram) else return :ignored
  if datagram.size < min_request_size { return :refused(refusal_reply(id, :too_short)) }
  request = json.decode_strict<Request>(datagram) catch e {
    return :refused(refusal_reply(id, :bad_request, "{e}".first_bytes(160)))
  }

  :request(request)
}

data SpotReply is Json { name: Text, lat: Latitude, lon: Longitude }
data TripReply is Json { seconds: Int, meters: Int, description: Text }

data PickupReply is Json {
  id: Int,
  status: Text,
  spot: SpotReply,
  meet_at: Moment,
  passenger: TripReply,
  driver: TripReply,
}

fn trip_reply(trip: Directions, instruction_count: Size) -> TripReply {
  TripReply {
    seconds: trip.seconds,
    meters: trip.meters,
    description: trip.description(instruction_count),
  }
}

// Both are taken to set off at the next whole second.
pub fn answer(city: City, request: Request, max_walk: Duration, received_at: Moment) -> Text {
  now = received_at.round_up(1s)
  query = Query {
    passenger: request.passenger,
    driver: Position { lat: request.driver.lat, lon: request.driver.lon },
    heading: request.driver.heading,
    avoid_steps: request.avoid_steps,
    max_walk,
    now,
  }

  found = pickup.find(city, query) catch reason {
    return refusal_reply(request.id, match reason {
      :no_footpath => :no_footpath
      :no_street => :no_street
      :no_spot => :no_spot
    })
  }

  Position { lat, lon } = city.projection.position(found.walk.to)
  walk = directions.for_passenger(city, found, now)
  drive = directions.for_driver(city, found, now)
  for instruction_count in reverse 0..=max_instructions {
    reply = json.encode(PickupReply {
      id: request.id,
      status: "ok",
      spot: SpotReply { name: city.spots[found.choice.spot].curb.name, lat, lon },
      meet_at: found.choice.meet_at(),
      passenger: trip_reply(walk, instruction_count),
      driver: trip_reply(drive, instruction_count / 2),
    })

    if reply.size <= max_datagram_size { return reply }
  }

  panic("names are short enough for the summaries to fit")
}

pub fn may_send(reply_size: Size, request_size: Size) -> Bool {
  reply_size <= min(max_amplification * request_size, max_datagram_size)
}
