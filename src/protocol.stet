// The wire format: a request is one datagram of JSON, and so is its reply.
import json { Json }
import ./position { Heading, Latitude, Longitude, Position }

// This fits in one packet on any path.
pub const max_datagram_size = 1200

// A sender's address can be forged, so a reply mustn't be much larger than its request. This is
// QUIC's limit for an address that hasn't been verified.
const max_amplification = 3

// A request is padded to this size, which earns it a reply of any size.
const min_request_size = max_datagram_size / max_amplification

pub data Approach is Json { lat: Latitude, lon: Longitude, heading: Heading }

pub data Request is Json {
  id: Int,
  passenger: Position,
  driver: Approach,
  // This has no default, so that an app's slip can't send a wheelchair to steps.
  avoid_steps: Bool,
}

pub type Refusal = too_short | bad_request | no_spot

pub type Incoming = request(Request) | refused(reply: Text) | ignored

data RefusalReply is Json { id: Int, status: Text, detail: Text? }

pub fn refusal_reply(id: Int, refusal: Refusal, detail: Text? = none) -> Text {
  json.encode(RefusalReply { id, status: refusal.name, detail })
}

// Returns none for stray traffic. That includes a reply, which has a status, since two servers that
// refused each other's refusals would never stop.
fn request_id(datagram: [u8]) -> Int? {
  document = json.parse(datagram) catch _ { return none }
  if document.at("status").as_text() is not none { return none }
  document.at("id").as_int()
}

pub fn read(datagram: [u8]) -> Incoming {
  id = request_id(datagram) else return :ignored
  if datagram.size < min_request_size { return :refused(refusal_reply(id, :too_short)) }
  request = json.decode_strict<Request>(datagram) catch e {
    return :refused(refusal_reply(id, :bad_request, "{e}".first_bytes(160)))
  }

  :request(request)
}

pub fn may_send(reply_size: Size, request_size: Size) -> Bool {
  reply_size <= min(max_amplification * request_size, max_datagram_size)
}
