// Runs the built server for a script, and asks it for pickups.
//
// A script starts in an empty folder, with the program's path in PROGRAM and a free port in PORT.
import exec
import net
import settings
import tasks
import ./drawing { lat_lon, map_path }

fn server_port() -> net.Port { settings.port("PORT") else panic("PORT isn't set") }

// Starts the server on the map that was saved last, runs the body, and expects a clean stop.
pub fn with_server<E>(flags: [Text] = [], cpus: List<Int>? = none, body: fn(exec.Child) fails E) {
  program = Env.get("PROGRAM") else panic("PROGRAM isn't set")
  address = "127.0.0.1:{server_port()}"
  usual: List<Text> = ["--listen", address, "--map", map_path]
  command = exec.any_program(program, usual + flags)
  :started(server) = exec.start(command, exec.Start { output: :pipe, error: :inherit, cpus })
    else panic("the server didn't start")
  if Exec.stream(server, :output)?.next() is none { panic("the server didn't start") }
  body(server)
  if exec.stop(server, :term, 10s) is not :exited(0) { panic("the server didn't stop cleanly") }
}

pub fn open_socket(from: net.Host = "127.0.0.1") -> net.Socket { net.listen_udp(from, 0) }

// Returns the JSON of a `keep`. `more` is any fields that follow its spot.
pub fn keeping(name: Str, place: (Int, Int), more: Str = "") -> Text {
  "\{\"spot\":\{\"name\":\"{name}\",{lat_lon(place)}}{more}}"
}

pub data Request {
  pin: (Int, Int),
  car: (Int, Int),
  heading: Int = 90,
  avoid_steps: Bool = false,
  keep: Text? = none,
  size: Size = 400,
}

pub fn Request.send(self, socket: net.Socket) {
  keep = if @keep is some(text) { ",\"keep\":{text}" } else { "" }
  datagram = "\{\"id\":1,\"avoid_steps\":{@avoid_steps},\"passenger\":\{{lat_lon(@pin)}},"
    + "\"driver\":\{{lat_lon(@car)},\"heading\":{@heading}}{keep}}"
  if Udp.send(socket, "127.0.0.1", server_port(), datagram.pad_end(@size)) is not :sent {
    panic("a request wasn't sent")
  }
}

pub fn receive(socket: net.Socket, limit: Duration) -> Text? {
  var bytes = List<u8>()
  :ok(_, _) = tasks.limit_waits(limit, () => Udp.receive(socket, edit bytes, 1200)) else return none
  bytes.utf8_lossy()
}

pub fn Request.reply(self, socket: net.Socket) -> Text {
  @send(socket)
  receive(socket, 10s) else panic("there was no reply")
}

// Under load, a reply has to be `ok` or `busy`.
pub fn is_busy(reply: Str) -> Bool {
  if reply.contains(`"status":"ok"`) { return false }
  if reply != `{"id":1,"status":"busy"}` { panic("under load it said {reply}") }
  true
}
