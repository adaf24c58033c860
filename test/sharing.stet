// Runs the built server on a grid of 90,000 blocks, and checks how it's shared among addresses.
//
// This starts in an empty folder, with the program's path in PROGRAM and a free port in PORT.
import exec
import io
import json
import net
import random
import settings
import tasks
import unix

const blocks = 300

// Places are in meters from 0°, 0°.
fn lat_lon(x: Int, y: Int) -> Text { "\"lat\":{F64(y) / 111_195.0},\"lon\":{F64(x) / 111_195.0}" }

fn street(name: Str, ids: [Text]) -> Text {
  "\{\"name\":\"{name}\",\"nodes\":{json.encode(ids)},\"one_way\":false}"
}

// Every street is two-way, and the only curb is by the southwest corner.
fn grid_json() -> Text {
  var places: List<(Int, Int)> = [(20, 8), (50, 8), (80, 8)]
  var streets = List<Text>()
  for i in 0..=blocks {
    along = List.filled_by(blocks + 1, j => 100 * j)
    places.extend(along.map(x => (x, 100 * i)))
    streets.push(street("Street {i}", along.map(x => "{x},{100 * i}")))
    streets.push(street("Avenue {i}", along.map(y => "{100 * i},{y}")))
  }

  nodes = places.map(((x, y)) => "\"{x},{y}\":\{{lat_lon(x, y)}}")
  `{"time_zone":"UTC","drives_on":"right",`
    + "\"nodes\":\{{nodes.join(",")}},\"streets\":[{streets.join(",")}],"
    + `"paths":[{"name":"Sidewalk","nodes":["20,8","50,8","80,8"]}],`
    + `"curbs":[{"name":"Cafe","node":"50,8","street":"Street 0"}]}`
}

fn server_port() -> net.Port { settings.port("PORT") else panic("PORT isn't set") }

// The rate is raised because a stall of 50 ms, on a busy machine, would bunch 95 requests a second
// into more than the default allows, and those get no reply.
fn with_server<E>(cpus: List<Int>? = none, body: fn() fails E) {
  program = Env.get("PROGRAM") else panic("PROGRAM isn't set")
  address = "127.0.0.1:{server_port()}"
  command = exec.any_program(program, ["--listen", address, "--map", "grid.json", "--rate", "1000"])
  :started(server) = exec.start(command, exec.Start { output: :pipe, error: :inherit, cpus })
    else panic("the server didn't start")
  if Exec.stream(server, :output)?.next() is none { panic("the server didn't start") }
  body()
  if exec.stop(server, :term, 10s) is not :exited(0) { panic("the server didn't stop cleanly") }
}

const far = (29_950, 30_000)
const near = (1550, 1500)

// One socket's requests, which all have the same driver, heading west. They're sent in batches.
data Caller {
  is_neighbor: Bool = false,
  driver: (Int, Int),
  per_second: Int,
  seconds: Int,
  batch: Int = 1,
}

fn send_requests(socket: net.Socket, caller: Caller) {
  request = "\{\"id\":1,\"avoid_steps\":false,\"passenger\":\{{lat_lon(50, 12)}},"
    + "\"driver\":\{{lat_lon(caller.driver.0, caller.driver.1)},\"heading\":270}}"
  began = Clock.monotonic()
  for n in 0..caller.per_second * caller.seconds {
    _ = tasks.sleep(began + 1s * (n - n % caller.batch) / caller.per_second - Clock.monotonic())
    if Udp.send(socket, "127.0.0.1", server_port(), request.pad_end(400)) is not :sent {
      panic("a request wasn't sent")
    }
  }
}

// Expects this many replies, each `ok` or `busy`, and returns how many were `ok`.
fn count_ok(socket: net.Socket, count: Int) -> Int {
  var ok = 0
  for n in 0..count {
    var bytes = List<u8>()
    if tasks.limit_waits(5s, () => Udp.receive(socket, edit bytes, 1200)) is not :ok(_, _) {
      panic("only {n} of {count} requests were answered")
    }

    if bytes.contains(`"status":"ok"`) {
      ok += 1
    } else if bytes.utf8_lossy() != `{"id":1,"status":"busy"}` {
      panic("under load it said {bytes.utf8_lossy()}")
    }
  }

  ok
}

// The callers all ask at once. Returns how many of each one's replies were `ok`.
fn run(callers: [Caller]) -> List<Int> {
  tasks.map(callers, caller => {
    socket = net.listen_udp(if caller.is_neighbor { "127.0.0.2" } else { "127.0.0.1" }, 0)
    (_, ok) = tasks.all(
      () => send_requests(socket, caller),
      () => count_ok(socket, caller.per_second * caller.seconds),
    )
    ok
  })
}

fn expect_long_drives_to_spare_a_neighbor() {
  ok = run([
    Caller { driver: far, per_second: 95, seconds: 10 },
    Caller { is_neighbor: true, driver: near, per_second: 5, seconds: 10 },
  ])
  if ok[1] != 50 { panic("{50 - ok[1]} of the neighbor's 50 replies were busy") }
  if ok[0] == 0 { panic("none of the long drives was answered") }
}

fn expect_short_drives_to_be_answered() {
  ok = run([Caller { driver: near, per_second: 95, seconds: 10 }])
  if ok[0] != 950 { panic("{950 - ok[0]} of 950 short drives were busy") }
}

// One address asks for far too much, from several ports, for drives of any length and in bursts.
// The server has from one to four CPUs.
fn expect_any_load_to_spare_a_neighbor(seed: Size) {
  var rng = random.new(seed)
  ports = List.filled_by(2 + rng.below(6), _ => Caller {
    driver: (50 + 100 * (100 + rng.below(200)), 100 * (100 + rng.below(201))),
    per_second: 40 + rng.below(20),
    seconds: 2,
    batch: 1 + rng.below(8),
  })

  neighbor = Caller { is_neighbor: true, driver: near, per_second: 10, seconds: 2 }
  with_server(copy Process.cpus().first_items(1 + seed % 4), () => {
    ok = run([neighbor] + ports)
    if ok[0] != 20 {
      panic("with seed {seed}, {20 - ok[0]} of the neighbor's 20 replies were busy")
    }

    if ok[1..].sum() == 0 {
      panic("with seed {seed}, none of the long drives was answered")
    }
  })
}

fn main() {
  io.save("grid.json", grid_json())
  with_server(() => {
    expect_long_drives_to_spare_a_neighbor()
    expect_short_drives_to_be_answered()
  })

  for seed in 0..4 { expect_any_load_to_spare_a_neighbor(seed) }
}
