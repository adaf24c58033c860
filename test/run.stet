// Runs the built server on real sockets, with a city of 40,000 blocks, and then overloads it.
import exec
import net
import tasks
import ./drawing { Drawing, Grid }
import ./harness { Request, is_busy, keeping, open_socket, receive, with_server }

const blocks = 200

// Each block has a sidewalk, two crossings and a curb.
fn save_map() {
  var map = Drawing()
  map.add_grid(Grid { blocks, speed_kmh: 36, has_one_way_streets: true })
  for n in 0..blocks * blocks {
    (x, y) = (100 * (n % blocks), 100 * (n / blocks))
    ring = [(10, 10), (50, 10), (90, 10), (90, 90), (10, 90), (10, 10)]
    map.add_path("Sidewalk", ring.map(((dx, dy)) => (x + dx, y + dy)))
    map.add_path("Zebra", [(x + 10, y + 10), (x - 10, y + 10)], crossing: true)
    map.add_path("Zebra", [(x + 10, y + 10), (x + 10, y - 10)], crossing: true)
    map.add_curb("Curb {n}", (x + 50, y + 10), "Street {y / 100}")
  }

  map.save()
}

// Every request here is of the largest size.
fn request(pin: (Int, Int), car: (Int, Int), keep: Text? = none, heading: Int = 90) -> Request {
  Request { pin, car, heading, avoid_steps: true, keep, size: 1200 }
}

// The driver is 130 m short of the passenger's own curb, on a one-way street.
fn short_request() -> Request { request((15_050, 15_020), (14_920, 15_000)) }

// A drive from corner to corner is the longest search.
fn slow_request() -> Request { request((100 * blocks - 50, 100 * blocks - 50), (20, 0)) }

fn expect_reply(socket: net.Socket, asked: Request, part: Str) {
  reply = asked.reply(socket)
  if not reply.contains(part) { panic("{reply} doesn't have {part}") }
}

// The passenger waits at a curb, while the driver crosses the city and then overshoots it.
fn expect_a_spot_to_be_kept(socket: net.Socket) {
  both_there = `,"patience_seconds":3600,"passenger_there":true,"driver_there":true`
  keep = keeping("Curb 30150", (15_050, 15_010), both_there)
  pin = (15_050, 14_995)
  expect_reply(socket, request(pin, (20, 0), keep), "Wait at Curb 30150.")
  overshot = request(pin, (15_060, 15_000), keep)
  expect_reply(socket, overshot, "Wait at Curb 30150, on the left of Street 150.")
}

// The passenger is waiting at this curb, and the driver may back up to it.
fn backing_to(name: Str, curb: (Int, Int), car: (Int, Int), heading: Int) -> Request {
  request(curb, car, keeping(name, curb, `,"passenger_there":true,"may_back_up":true`), heading)
}

// A driver who's 10 m past the curb goes round the block, but backs up on a two-way street.
fn expect_backing_up_only_on_a_two_way_street(socket: net.Socket) {
  on_one_way = backing_to("Curb 30150", (15_050, 15_010), (15_060, 15_000), heading: 90)
  expect_reply(socket, on_one_way, "Drive 390 m (1 min) to Curb 30150")
  on_two_way = backing_to("Curb 29950", (15_050, 14_910), (15_040, 14_900), heading: 270)
  expect_reply(socket, on_two_way, "Back up 10 m to Curb 29950, on the right of Street 149.")
}

// Freezing the server makes a search outlast its second, however fast the machine is. It takes
// another try if the freeze came just before or just after the search.
fn expect_busy_after_a_pause(server: exec.Child, socket: net.Socket) {
  for attempt in 1..=15 {
    slow_request().send(socket)
    _ = tasks.sleep(1ms * attempt)
    if Exec.signal(server, :stop, false) is not :done { panic("the server wasn't paused") }
    _ = tasks.sleep(1.2s)
    if Exec.signal(server, :cont, false) is not :done { panic("the server wasn't resumed") }
    if is_busy(receive(socket, 10s) else panic("there was no reply after a pause")) { return }
  }

  panic("a search that took over a second was still answered")
}

// Some of a flood may be lost, but the server says that it's busy, and soon catches up.
fn expect_busy_in_a_flood(socket: net.Socket) {
  began = Clock.monotonic()
  var was_busy = false
  while not was_busy {
    if Clock.monotonic() - began > 20s { panic("it never said that it was busy") }
    for _ in 0..2000 { slow_request().send(socket) }
    while receive(socket, 1ms) is some(reply) { was_busy = is_busy(reply) or was_busy }
  }

  ended = Clock.monotonic()
  while receive(socket, 2s) is some(reply) {
    _ = is_busy(reply)
    if Clock.monotonic() - ended > 10s { panic("it's still answering stale requests") }
  }
}

fn main() {
  save_map()
  with_server(["--rate", "100000"], server => {
    socket = open_socket()
    drive = "Drive 130 m (1 min) to Curb 30150, on the left of Street 150."
    expect_reply(socket, short_request(), drive)
    expect_reply(socket, slow_request(), `"status":"ok"`)
    expect_a_spot_to_be_kept(socket)
    expect_backing_up_only_on_a_two_way_street(socket)
    expect_busy_after_a_pause(server, socket)
    expect_busy_in_a_flood(socket)
    expect_reply(socket, short_request(), drive)
  })
}
