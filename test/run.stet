// Runs the built server on real sockets, with a city of 40,000 blocks, and then overloads it.
//
// This starts in an empty folder, with the program's path in PROGRAM and a free port in PORT.
import exec
import io
import json
import net
import settings
import tasks

const blocks = 200

// Places are in meters from 0°, 0°.
fn lat_lon(x: Int, y: Int) -> Text { "\"lat\":{F64(y) / 111_195.0},\"lon\":{F64(x) / 111_195.0}" }

// Each list holds JSON text, and a node's id is its place.
type CityText {
  nodes: Set<(Int, Int)> = Set(),
  streets: List<Text> = [],
  paths: List<Text> = [],
  curbs: List<Text> = [],
}

fn CityText.way(edit self, name: Str, places: [(Int, Int)], more: Str) -> Text {
  @nodes.extend(places)
  "\{\"name\":\"{name}\",\"nodes\":{json.encode(places.map(((x, y)) => "{x},{y}"))},{more}}"
}

// Two streets in three are one-way. Each block has a sidewalk, two crossings and a curb.
fn city_json() -> Text {
  var city = CityText {}
  for i in 0..=blocks {
    var along = List.filled_by(blocks + 1, j => 100 * j)
    if i % 3 == 1 { along.reverse() }
    one_way = "\"one_way\":{i % 3 != 2 and 0 < i < blocks},\"speed_kmh\":36"
    street = city.way("Street {i}", along.map(x => (x, 100 * i)), one_way)
    avenue = city.way("Avenue {i}", along.map(y => (100 * i, y)), one_way)
    city.streets.extend([street, avenue])
  }

  for n in 0..blocks * blocks {
    (x, y) = (100 * (n % blocks), 100 * (n / blocks))
    ring = [(10, 10), (50, 10), (90, 10), (90, 90), (10, 90), (10, 10)]
    sidewalk = city.way("Sidewalk", ring.map(((dx, dy)) => (x + dx, y + dy)), `"crossing":false`)
    west = city.way("Zebra", [(x + 10, y + 10), (x - 10, y + 10)], `"crossing":true`)
    south = city.way("Zebra", [(x + 10, y + 10), (x + 10, y - 10)], `"crossing":true`)
    city.paths.extend([sidewalk, west, south])
    city.curbs.push(
      "\{\"name\":\"Curb {n}\",\"node\":\"{x + 50},{y + 10}\",\"street\":\"Street {y / 100}\"}"
    )
  }

  nodes = city.nodes.map(((x, y)) => "\"{x},{y}\":\{{lat_lon(x, y)}}")
  `{"time_zone":"UTC","drives_on":"right",`
    + "\"nodes\":\{{nodes.join(",")}},\"streets\":[{city.streets.join(",")}],"
    + "\"paths\":[{city.paths.join(",")}],\"curbs\":[{city.curbs.join(",")}]}"
}

// The request is of the largest size, and `more` is any other fields.
fn send_request(
  socket: net.Socket,
  passenger: (Int, Int),
  driver: (Int, Int),
  more: Str = "",
  heading: Int = 90,
) {
  request = "\{\"id\":1,\"avoid_steps\":true,\"passenger\":\{{lat_lon(passenger.0, passenger.1)}},"
    + "\"driver\":\{{lat_lon(driver.0, driver.1)},\"heading\":{heading}}{more}}"
  if Udp.write(socket, request.pad_end(1200)) is not :sent { panic("the request wasn't sent") }
}

// A drive from corner to corner is the longest search.
fn send_slow_request(socket: net.Socket) {
  send_request(socket, (100 * blocks - 50, 100 * blocks - 50), (20, 0))
}

// The fields with which a waiting passenger keeps this curb, and their driver may back up.
fn backing_to(name: Str, x: Int, y: Int) -> Text {
  ",\"keep\":\{\"spot\":\{\"name\":\"{name}\",{lat_lon(x, y)}},"
    + `"passenger_there":true,"may_back_up":true}`
}

fn receive(socket: net.Socket, limit: Duration) -> Text? {
  var bytes = List<u8>()
  :ok(_, _) = tasks.limit_waits(limit, () => Udp.receive(socket, edit bytes, 1200)) else return none
  bytes.utf8_lossy()
}

fn expect_reply(socket: net.Socket, part: Str) {
  reply = receive(socket, 10s) else panic("there was no reply")
  if not reply.contains(part) { panic("{reply} doesn't have {part}") }
}

fn is_busy(reply: Str) -> Bool {
  if reply.contains(`"status":"ok"`) { return false }
  if reply != `{"id":1,"status":"busy"}` { panic("under load it said {reply}") }
  true
}

// Freezing the server makes a search outlast its second, however fast the machine is. It takes
// another try if the freeze came just before or just after the search.
fn expect_busy_after_a_pause(server: exec.Child, socket: net.Socket) {
  for attempt in 1..=15 {
    send_slow_request(socket)
    _ = tasks.sleep(1ms * attempt)
    if Exec.signal(server, :stop, false) is not :done { panic("the server wasn't paused") }
    _ = tasks.sleep(1.2s)
    if Exec.signal(server, :cont, false) is not :done { panic("the server wasn't resumed") }
    if is_busy(receive(socket, 10s) else panic("there was no reply after a pause")) { return }
  }

  panic("a search that took over a second was still answered")
}

// Some of a flood may be lost, but the server says that it's busy, and soon catches up.
fn expect_busy_in_a_flood(socket: net.Socket) {
  began = Clock.monotonic()
  var was_busy = false
  while not was_busy {
    if Clock.monotonic() - began > 20s { panic("it never said that it was busy") }
    for _ in 0..2000 { send_slow_request(socket) }
    while receive(socket, 1ms) is some(reply) { was_busy = is_busy(reply) or was_busy }
  }

  ended = Clock.monotonic()
  while receive(socket, 2s) is some(reply) {
    _ = is_busy(reply)
    if Clock.monotonic() - ended > 10s { panic("it's still answering stale requests") }
  }
}

fn main() {
  program = Env.get("PROGRAM") else panic("PROGRAM isn't set")
  port = settings.port("PORT") else panic("PORT isn't set")
  io.save("city.json", city_json())
  command = exec.any_program(program, [
    "--listen",
    "127.0.0.1:{port}",
    "--map",
    "city.json",
    "--rate",
    "100000",
  ])
  :started(server) = exec.start(command, exec.Start { output: :pipe, error: :inherit })
    else panic("the server didn't start")
  if Exec.stream(server, :output)?.next() is none { panic("the server didn't start") }
  :ok(socket) = Udp.connect("127.0.0.1", port) else panic("there's no socket")

  // The driver is 130 m short of the passenger's own curb, on a one-way street.
  send_request(socket, (15_050, 15_020), (14_920, 15_000))
  expect_reply(socket, "Drive 130 m (1 min) to Curb 30150, on the left of Street 150.")

  send_slow_request(socket)
  expect_reply(socket, `"status":"ok"`)

  // The passenger waits at that curb, while the driver crosses the city and then overshoots it.
  keep = ",\"keep\":\{\"spot\":\{\"name\":\"Curb 30150\",{lat_lon(15_050, 15_010)}},"
    + `"patience_seconds":3600,"passenger_there":true,"driver_there":true}`
  send_request(socket, (15_050, 14_995), (20, 0), keep)
  expect_reply(socket, "Wait at Curb 30150.")
  send_request(socket, (15_050, 14_995), (15_060, 15_000), keep)
  expect_reply(socket, "Wait at Curb 30150, on the left of Street 150.")

  // A driver who's 10 m past that curb goes round the block, but backs up on a two-way street.
  send_request(socket, (15_050, 15_010), (15_060, 15_000), backing_to("Curb 30150", 15_050, 15_010))
  expect_reply(socket, "Drive 390 m (1 min) to Curb 30150")
  on_two_way = backing_to("Curb 29950", 15_050, 14_910)
  send_request(socket, (15_050, 14_910), (15_040, 14_900), on_two_way, heading: 270)
  expect_reply(socket, "Back up 10 m to Curb 29950, on the right of Street 149.")

  expect_busy_after_a_pause(server, socket)
  expect_busy_in_a_flood(socket)

  send_request(socket, (15_050, 15_020), (14_920, 15_000))
  expect_reply(socket, "Curb 30150")
  if exec.stop(server, :term, 10s) is not :exited(0) { panic("the server didn't stop cleanly") }
}
