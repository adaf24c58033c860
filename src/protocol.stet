// The wire format: a request is one datagram of JSON, and so is its reply.
import json { Json }
import ./city { City }
import ./directions { Directions }
import ./driving { backing_time }
import ./keep { Keep, NamedSpot, Verdict, Why }
import ./origins { locate }
import ./pickup { Pickup, Query }
import ./position { Heading, Latitude, Longitude, Position }
import ./promises { explains, has_no_usable_curb, is_right_pickup }

// This fits in one packet on any path.
pub const max_datagram_size = 1200

// A sender's address can be forged, so a reply mustn't be much larger than its request. This is
// QUIC's limit for an address that hasn't been verified.
const max_amplification = 3

// A request is padded to this size, which earns it a reply of any size.
const min_request_size = max_datagram_size / max_amplification

// The passenger gets this many if they fit. The driver, who has street signs to go by, gets half.
const max_instructions = 12

pub data Approach is Json { lat: Latitude, lon: Longitude, heading: Heading }

pub data Request {
  id: Int,
  passenger: Position,
  driver: Approach,
  // This has no default, so that an app's slip can't send a wheelchair to steps.
  avoid_steps: Bool,
  keep: Keep? = none,
}

pub Request is Json { null_is_none = false }

pub type Refusal = too_short | bad_request | no_footpath | no_street | no_spot | busy

pub type Incoming = request(Request) | refused(reply: Text) | ignored

spec fn tells(kept: Bool?, why: Why?, verdict: Verdict) -> Bool {
  if why is some(reason) {
    kept == false and verdict == :replaced(reason)
  } else {
    (kept == true and verdict is :kept) or (kept is none and verdict is :not_asked)
  }
}

// A verdict is sent as `kept` and `why`, each of which is left out if it's none.
fn verdict_fields(verdict: Verdict) -> (Bool?, Why?) {
  claim tells(result.0, result.1, verdict)

  match verdict {
    :not_asked => (none, none)
    :kept => (true, none)
    :replaced(why) => (false, why)
  }
}

data RefusalReply is Json { id: Int, status: Text, detail: Text?, kept: Bool?, why: Why? }

// It says nothing of an agreed spot.
pub spec fn is_refusal(bytes: [u8], refusal: Refusal) -> Bool {
  refuses(bytes, refusal, :not_asked)
}

pub spec fn refuses(bytes: [u8], refusal: Refusal, verdict: Verdict) -> Bool {
  opaque
  any reply: RefusalReply {
    json.spells(bytes, reply)
      and reply.status == refusal.name
      and tells(reply.kept, reply.why, verdict)
  }
}

pub fn refusal_reply(
  id: Int,
  refusal: Refusal,
  detail: Text? = none,
  verdict: Verdict = :not_asked,
) -> Text {
  claim refuses(result, refusal, verdict)

  (kept, why) = verdict_fields(verdict)
  json.encode(RefusalReply { id, status: refusal.name, detail, kept, why })
}

// Returns none for stray traffic. That includes a reply, which has a status, since two servers that
// refused each other's refusals would never stop.
fn request_id(datagram: [u8]) -> Int? {
  document = json.parse(datagram) catch _ { return none }
  if document.at("status").as_text() is not none { return none }
  document.at("id").as_int()
}

// A byte order mark is ignored.
pub spec fn asks(datagram: [u8], request: Request) -> Bool {
  json.means_strictly(json.unmarked(datagram), request)
}

pub fn read(datagram: [u8]) -> Incoming {
  claim if result is :request(request) { asks(datagram, request) }
  claim if result is :refused(reply) {
    is_refusal(reply, :too_short) or is_refusal(reply, :bad_request)
  }

  id = request_id(datagram) else return :ignored
  if datagram.size < min_request_size { return :refused(refusal_reply(id, :too_short)) }
  request = json.decode_strict<Request>(datagram) catch e {
    return :refused(refusal_reply(id, :bad_request, "{e}".first_bytes(160)))
  }

  :request(request)
}

data TripReply is Json { seconds: Int, meters: Int, description: Text }

data PickupReply is Json {
  id: Int,
  status: Text,
  kept: Bool?,
  why: Why?,
  spot: NamedSpot,
  meet_at: Moment,
  passenger: TripReply,
  driver: TripReply,
}

fn trip_reply(trip: Directions, instruction_count: Size) -> TripReply {
  TripReply {
    seconds: trip.seconds,
    meters: trip.meters,
    description: trip.description(instruction_count),
  }
}

// Whether the reply gives the pickup's curb, the place where its walk ends, its times, its
// verdict and any distance to back up.
spec fn reports(bytes: [u8], id: Int, city: City, found: Pickup, now: Moment) -> Bool {
  opaque
  any reply: PickupReply {
    json.spells(bytes, reply)
      and reply.id == id
      and reply.status == "ok"
      and tells(reply.kept, reply.why, found.verdict)
      and city.map.curbs.get(found.choice.spot)?.name == reply.spot.name
      and identical(
        Position { lat: reply.spot.lat, lon: reply.spot.lon },
        city.projection.position(found.walking_route.to),
      )
      and reply.meet_at == max(found.choice.passenger_at, found.choice.driver_at)
      and reply.passenger.seconds == (found.choice.passenger_at - now).seconds()
      and reply.driver.seconds == (found.choice.driver_at - now).seconds()
      and (not found.choice.drive.is_backing_up
        or 1000 * reply.driver.meters
          == backing_time(found.driving_route.from, found.driving_route.to))
  }
}

// Once both are placed on the map, the reply is a pickup that keeps every promise for what was
// asked, unless there's no permitted curb.
pub spec fn is_answer(
  bytes: [u8],
  city: City,
  request: Request,
  max_walk: Duration,
  received_at: Moment,
) -> Bool {
  opaque
  query = Query {
    passenger: request.passenger,
    driver: Position { lat: request.driver.lat, lon: request.driver.lon },
    heading: request.driver.heading,
    avoid_steps: request.avoid_steps,
    max_walk,
    now: received_at.round_up(1s),
    keep: request.keep,
  }

  origins = locate(city, query) catch _ {
    return is_refusal(bytes, :no_footpath) or is_refusal(bytes, :no_street)
  }

  (has_no_usable_curb(city, query, origins) and any verdict: Verdict {
    refuses(bytes, :no_spot, verdict) and explains(city, query, origins, verdict)
  })
    or any found: Pickup {
      is_right_pickup(city, query, origins, found)
        and reports(bytes, request.id, city, found, query.now)
    }
}

// Both are taken to set off at the next whole second.
pub fn answer(city: City, request: Request, max_walk: Duration, received_at: Moment) -> Text {
  claim is_answer(result, city, request, max_walk, received_at)

  now = received_at.round_up(1s)
  query = Query {
    passenger: request.passenger,
    driver: Position { lat: request.driver.lat, lon: request.driver.lon },
    heading: request.driver.heading,
    avoid_steps: request.avoid_steps,
    max_walk,
    now,
    keep: request.keep,
  }

  found = pickup.find(city, query) catch reason {
    return match reason {
      :no_footpath => refusal_reply(request.id, :no_footpath)
      :no_street => refusal_reply(request.id, :no_street)
      :no_spot(verdict) => refusal_reply(request.id, :no_spot, verdict: verdict)
    }
  }

  pickup_reply(request.id, city, found, now)
}

fn pickup_reply(id: Int, city: City, found: Pickup, now: Moment) -> Text {
  claim reports(result, id, city, found, now) and result.size <= 1200

  Position { lat, lon } = city.projection.position(found.walking_route.to)
  (kept, why) = verdict_fields(found.verdict)
  walk = directions.for_passenger(city, found, now)
  drive = directions.for_driver(city, found, now)
  for instruction_count in reverse 0..=max_instructions {
    reply = json.encode(PickupReply {
      id,
      status: "ok",
      kept,
      why,
      spot: NamedSpot { name: city.spots[found.choice.spot].curb.name, lat, lon },
      meet_at: found.choice.meet_at(),
      passenger: trip_reply(walk, instruction_count),
      driver: trip_reply(drive, instruction_count / 2),
    })

    if reply.size <= max_datagram_size { return reply }
  }

  panic("names are short enough for the summaries to fit")
}

pub fn may_send(reply_size: Size, request_size: Size) -> Bool {
  reply_size <= min(max_amplification * request_size, max_datagram_size)
}
