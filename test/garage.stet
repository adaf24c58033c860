// Times a short pickup on a grid of 90,000 blocks, with and without a curb that no car can reach.
//
// This starts in an empty folder, with the program's path in PROGRAM and a free port in PORT.
import exec
import io
import json
import net
import settings
import tasks

// How far the grid goes from 0,0 each way, in meters.
const reach = 30_000

// Places are in meters from 0°, 0°.
fn lat_lon(x: Int, y: Int) -> Text { "\"lat\":{F64(y) / 111_195.0},\"lon\":{F64(x) / 111_195.0}" }

fn street(name: Str, places: [(Int, Int)], one_way: Bool = false) -> Text {
  ids = json.encode(places.map(((x, y)) => "{x},{y}"))
  "\{\"name\":\"{name}\",\"nodes\":{ids},\"one_way\":{one_way}}"
}

// The blocks are 200 m, with a node every 100 m. Nothing leads into Garage Exit.
fn grid_json(has_garage: Bool) -> Text {
  var places = Set.of<(Int, Int)>([(0, 0), (100, 80), (20, 8), (50, 8), (92, 8), (92, 60)])
  var streets = List<Text>()
  along = List.filled_by(2 * reach / 100 + 1, i => 100 * i - reach)
  for at in along.filter(each => each % 200 == 0) {
    (row, column) = (along.map(x => (x, at)), along.map(y => (at, y)))
    places.extend(row + column)
    streets.push(street(if at == 0 { "Main Street" } else { "Street {at}" }, row))
    streets.push(street("Avenue {at}", column))
  }

  streets.push(street("Garage Exit", [(100, 80), (100, 0)], one_way: true))
  garage = if has_garage {
    `,{"name":"the garage","node":"92,60","street":"Garage Exit"}`
  } else {
    ""
  }

  nodes = places.map(((x, y)) => "\"{x},{y}\":\{{lat_lon(x, y)}}")
  `{"time_zone":"UTC","drives_on":"right",`
    + "\"nodes\":\{{nodes.join(",")}},\"streets\":[{streets.join(",")}],"
    + `"paths":[{"name":"the path","nodes":["20,8","50,8","92,8","92,60"]}],`
    + `"curbs":[{"name":"the cafe","node":"50,8","street":"Main Street"}`
    + "{garage}]}"
}

// Expects the cafe, and returns how long the reply took. `more` is any other fields.
fn time_pickup(socket: net.Socket, more: Str) -> Duration {
  request = "\{\"id\":1,\"avoid_steps\":false,\"passenger\":\{{lat_lon(50, 10)}},"
    + "\"driver\":\{{lat_lon(150, 0)},\"heading\":270}{more}}"
  began = Clock.monotonic()
  if Udp.write(socket, request.pad_end(400)) is not :sent { panic("the request wasn't sent") }
  var bytes = List<u8>()
  if tasks.limit_waits(10s, () => Udp.receive(socket, edit bytes, 1200)) is not :ok(_, _) {
    panic("there was no reply")
  }

  took = Clock.monotonic() - began
  parts = [`"name":"the cafe"`, `"passenger":{"seconds":2,`, `"driver":{"seconds":12,`]
  if not parts.all(part => bytes.contains(part))
      or bytes.contains(`"kept":true`) == more.is_empty() {
    panic("it said {bytes.utf8_lossy()}")
  }

  took
}

// The best of several tries leaves out the delays of a busy machine. Returns the worse of the times
// with and without `keep`.
fn time_on_grid(has_garage: Bool) -> Duration {
  program = Env.get("PROGRAM") else panic("PROGRAM isn't set")
  port = settings.port("PORT") else panic("PORT isn't set")
  io.save("grid.json", grid_json(has_garage))
  command = exec.any_program(program, ["--listen", "127.0.0.1:{port}", "--map", "grid.json"])
  :started(server) = exec.start(command, exec.Start { output: :pipe, error: :inherit })
    else panic("the server didn't start")
  if Exec.stream(server, :output)?.next() is none { panic("the server didn't start") }
  :ok(socket) = Udp.connect("127.0.0.1", port) else panic("there's no socket")

  var worst = 0s
  for more in ["", ",\"keep\":\{\"spot\":\{\"name\":\"the cafe\",{lat_lon(50, 8)}}}"] {
    var best = 10s
    for _ in 0..20 {
      _ = tasks.sleep(20ms)
      best = min(best, time_pickup(socket, more))
    }

    worst = max(worst, best)
  }

  if exec.stop(server, :term, 10s) is not :exited(0) { panic("the server didn't stop cleanly") }
  worst
}

fn main() {
  (without, with_garage) = (time_on_grid(false), time_on_grid(true))
  if with_garage > without * 2 + 10ms {
    panic("the garage's curb made a pickup of {without} take {with_garage}")
  }
}
