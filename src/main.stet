// pickup --listen HOST:PORT --map FILE [--max-walk 10m] [--rate 100]
//
// A UDP server that finds a permitted curb where a passenger and a driver can meet.

import cli
import cores
import io
import json
import net
import serving
import tasks
import server/rate
import server/slots
import ./city { City }
import ./map_file { MapFile }
import ./protocol

// A search that hasn't ended by then is given up, so that no answer is for a time that has passed.
const search_time_limit = 1s

// No datagram is read while this many are in hand, so one address may have only half of them.
const max_requests = 8192
const address_requests = slots.Limit { name: "requests", max_per_key: max_requests / 2 }

// Nothing is sent but the replies that handle_datagram's claims cover.
claim never uses Udp.reply except [handle_datagram]

type RequestRate = Int where 1 <= it <= 1_000_000

data Options is cli.Cli {
  listen: net.Address,       // where requests arrive
  map: cli.File,             // the streets, footpaths and curbs, as JSON
  max_walk: Duration = 10m,  // the longest walk to a curb
  rate: RequestRate = 100,   // how many datagrams one address may send in a second
}

data Datagram { sender: net.Peer, bytes: List<u8> }

fn next_datagram(socket: net.Socket) -> tasks.Next<Datagram> {
  var bytes = List<u8>()
  match Udp.receive(socket, edit bytes, protocol.max_datagram_size) {
    :ok(_, sender) => :ok(Datagram { sender, bytes })
    :refused | :timed_out => :not_yet
    :closed | :canceled | :malformed => :done
  }
}

// One IPv6 customer has a whole /64, so that counts as one address.
fn address_of(sender: net.Peer) -> Text {
  match (sender.endpoint() else panic("a UDP sender has an address")).address.unmapped() {
    :v4(address) => "v4 {address}"
    :v6(prefix, _) => "v6 {prefix}"
  }
}

// The cores take turns among the searches that have begun. So an address may begin one for each
// core, which lets it use an idle server, and the rest wait behind its own. Returns none if its
// time runs out first, or it has too many waiting.
fn in_turn<R>(address: Str, search: fn() -> R?) -> R? {
  try try slots.try_run(address_requests, address, () => {
    slots.run_when_free(address, () => cores.count(), search_time_limit, search)
  })
}

// Searches on another core, so that this one can go on receiving. The prover can't follow a result
// back from there, so it's only tested that this returns the search's reply.
fn answer(city: City, request: protocol.Request, max_walk: Duration, address: Str) -> Text {
  now = Clock.now()
  tasks.limit_waits(search_time_limit, () => {
    in_turn(address, () => cores.compute(() => protocol.answer(city, request, max_walk, now)))
  }) else protocol.refusal_reply(request.id, :busy)
}

fn handle_datagram(socket: net.Socket, city: City, options: Options, datagram: Datagram) {
  // Someone who forges a sender's address gains little by it.
  claim before Udp.reply(_, to, bytes) {
    to == datagram.sender and bytes.size <= 3 * datagram.bytes.size
  }

  // The search is for just what the datagram asks, by the server's map, limit and clock.
  claim before protocol.answer(searched, request, max_walk, received_at) {
    protocol.asks(datagram.bytes, request)
      and identical(searched, city)
      and max_walk == options.max_walk
      and Clock.now() returned received_at
  }

  // What's sent is a refusal of the datagram, or its answer.
  claim before Udp.reply(_, _, bytes) {
    protocol.is_refusal(bytes, :too_short)
      or protocol.is_refusal(bytes, :bad_request)
      or any answer(_, _, _, _) returned text { text.bytes == bytes }
  }

  claim Udp.reply.calls.size <= 1

  // Past the limit there's no reply at all, since the address may be a victim's.
  limit = rate.Rate { name: "requests", n: options.rate }
  address = address_of(datagram.sender)
  if not rate.spend(limit, address, 1) { return }

  reply = match protocol.read(datagram.bytes) {
    :request(request) => answer(city, request, options.max_walk, address)
    :refused(reply) => reply
    :ignored => return
  }

  // If the reply is lost, the app asks again.
  if protocol.may_send(reply.size, datagram.bytes.size) {
    _ = Udp.reply(socket, datagram.sender, reply)
  }
}

// Gives each datagram a task of its own, so that a panic ends only that one. Returns true if it was
// canceled, and false if the socket failed.
fn serve(socket: net.Socket, city: City, options: Options) -> Bool {
  tasks.workers<Datagram>(
    max_tasks: max_requests,
    limits: tasks.request_limits,
    () => next_datagram(socket),
    datagram => handle_datagram(socket, city, options, datagram),
  )
  tasks.is_canceled()
}

// An unknown name is always an error, since a misspelled "steps" or "no_stopping" would do harm.
fn load_city(file: cli.File) -> City { City(json.decode_strict<MapFile>(io.read(file.path()))) }

fn main() -> u8 {
  options = cli.read<Options>("pickup") catch e { return cli.report(e) }
  city = load_city(options.map) catch e {
    return io.report(2, "pickup: the map can't be used: {e}")
  }

  _serving = serving.begin()
  socket = net.listen_udp(options.listen.host, options.listen.port)
  Console.line("listening on {options.listen}")
  was_told_to_stop =
    tasks.cancel_when(() => serve(socket, city, options), () => { _ = Signal.wait_for_term() })
  if was_told_to_stop { 0 } else { io.report(1, "pickup: the socket failed") }
}
