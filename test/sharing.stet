// Runs the built server on a grid of 90,000 blocks, and checks how it's shared among addresses.
import net
import random
import tasks
import unix
import ./drawing { Drawing, Grid }
import ./harness { Request, is_busy, open_socket, receive, with_server }

// Every street is two-way, and the only curb is by the southwest corner.
fn save_map() {
  var map = Drawing()
  map.add_grid(Grid { blocks: 300 })
  map.add_path("Sidewalk", [(20, 8), (50, 8), (80, 8)])
  map.add_curb("Cafe", (50, 8), "Street 0")
  map.save()
}

// The rate is raised because a stall of 50 ms, on a busy machine, would bunch 95 requests a second
// into more than the default allows, and those get no reply.
const flags: List<Text> = ["--rate", "1000"]

const far = (29_950, 30_000)
const near = (1550, 1500)

// One socket's requests, which all have the same driver, heading west. They're sent in batches.
data Caller {
  is_neighbor: Bool = false,
  driver: (Int, Int),
  per_second: Int,
  seconds: Int,
  batch: Int = 1,
}

fn send_requests(socket: net.Socket, caller: Caller) {
  request = Request { pin: (50, 12), car: caller.driver, heading: 270 }
  began = Clock.monotonic()
  for n in 0..caller.per_second * caller.seconds {
    _ = tasks.sleep(began + 1s * (n - n % caller.batch) / caller.per_second - Clock.monotonic())
    request.send(socket)
  }
}

// Expects this many replies, each `ok` or `busy`, and returns how many were `ok`.
fn count_ok(socket: net.Socket, count: Int) -> Int {
  var ok = 0
  for n in 0..count {
    reply = receive(socket, 5s) else panic("only {n} of {count} requests were answered")
    if not is_busy(reply) { ok += 1 }
  }

  ok
}

// The callers all ask at once. Returns how many of each one's replies were `ok`.
fn run(callers: [Caller]) -> List<Int> {
  tasks.map(callers, caller => {
    socket = open_socket(if caller.is_neighbor { "127.0.0.2" } else { "127.0.0.1" })
    (_, ok) = tasks.all(
      () => send_requests(socket, caller),
      () => count_ok(socket, caller.per_second * caller.seconds),
    )
    ok
  })
}

fn expect_long_drives_to_spare_a_neighbor() {
  ok = run([
    Caller { driver: far, per_second: 95, seconds: 10 },
    Caller { is_neighbor: true, driver: near, per_second: 5, seconds: 10 },
  ])
  if ok[1] != 50 { panic("{50 - ok[1]} of the neighbor's 50 replies were busy") }
  if ok[0] == 0 { panic("none of the long drives was answered") }
}

fn expect_short_drives_to_be_answered() {
  ok = run([Caller { driver: near, per_second: 95, seconds: 10 }])
  if ok[0] != 950 { panic("{950 - ok[0]} of 950 short drives were busy") }
}

// One address asks for far too much, from several ports, for drives of any length and in bursts.
// The server has from one to four CPUs.
fn expect_any_load_to_spare_a_neighbor(seed: Size) {
  var rng = random.new(seed)
  ports = List.filled_by(2 + rng.below(6), _ => Caller {
    driver: (50 + 100 * (100 + rng.below(200)), 100 * (100 + rng.below(201))),
    per_second: 40 + rng.below(20),
    seconds: 2,
    batch: 1 + rng.below(8),
  })

  neighbor = Caller { is_neighbor: true, driver: near, per_second: 10, seconds: 2 }
  with_server(flags, copy Process.cpus().first_items(1 + seed % 4), _ => {
    ok = run([neighbor] + ports)
    if ok[0] != 20 {
      panic("with seed {seed}, {20 - ok[0]} of the neighbor's 20 replies were busy")
    }

    if ok[1..].sum() == 0 {
      panic("with seed {seed}, none of the long drives was answered")
    }
  })
}

fn main() {
  save_map()
  with_server(flags, _ => {
    expect_long_drives_to_spare_a_neighbor()
    expect_short_drives_to_be_answered()
  })

  for seed in 0..4 { expect_any_load_to_spare_a_neighbor(seed) }
}
