// Times a short pickup on a grid of 90,000 blocks, with and without a curb that no car can reach.
import net
import tasks
import ./drawing { Drawing, Grid }
import ./harness { Request, keeping, open_socket, with_server }

// The cafe is by the middle of the grid. Nothing leads into Garage Exit.
fn save_map(has_garage: Bool) {
  var map = Drawing()
  map.add_grid(Grid { blocks: 300, block_meters: 200, first: -30_000 })
  map.add_street("Garage Exit", [(100, 80), (100, 0)], one_way: true)
  map.add_path("the path", [(20, 8), (50, 8), (92, 8), (92, 60)])
  map.add_curb("the cafe", (50, 8), "Street 150")
  if has_garage { map.add_curb("the garage", (92, 60), "Garage Exit") }
  map.save()
}

// Expects the cafe, and returns how long the reply took.
fn time_pickup(socket: net.Socket, keep: Text?) -> Duration {
  request = Request { pin: (50, 10), car: (150, 0), heading: 270, keep }
  began = Clock.monotonic()
  reply = request.reply(socket)
  took = Clock.monotonic() - began
  parts = [`"name":"the cafe"`, `"passenger":{"seconds":2,`, `"driver":{"seconds":12,`]
  if not parts.all(part => reply.contains(part))
      or reply.contains(`"kept":true`) == (keep is none) {
    panic("it said {reply}")
  }

  took
}

// The best of several tries leaves out the delays of a busy machine. Returns the worse of the times
// with and without `keep`.
fn time_on_grid(has_garage: Bool) -> Duration {
  save_map(has_garage)
  var worst = 0s
  with_server(_ => {
    socket = open_socket()
    for keep in [none, keeping("the cafe", (50, 8))] {
      var best = 10s
      for _ in 0..20 {
        _ = tasks.sleep(20ms)
        best = min(best, time_pickup(socket, keep))
      }

      worst = max(worst, best)
    }
  })

  worst
}

fn main() {
  (without, with_garage) = (time_on_grid(false), time_on_grid(true))
  if with_garage > without * 2 + 10ms {
    panic("the garage's curb made a pickup of {without} take {with_garage}")
  }
}
