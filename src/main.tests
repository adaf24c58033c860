// These tests run the real main on a simulated network and clock.
import json
import sim
import time
import server/scenarios { checkpoint, move_clock, send_sigterm, udp_connect_to, wait, write_bytes }

with scenarios

const town: [u8] = embed "../example/town.json"

fn with_server(flags: [Str] = [], scenario: fn()) {
  settings = ["--listen", "127.0.0.1:8090", "--map", "town.json"] + flags
  scenarios.run(main, settings: settings, files: [("town.json", town)], scenario)
}

// Returns the reply, which is empty if there's none.
fn send(datagram: Str, client: Str = "app") -> Text {
  udp_connect_to(client, 8090)
  write_bytes(client, datagram, 1s).bytes().utf8_lossy()
}

fn set_clock(text: Str) {
  move_clock((time.parse(text) else panic("{text} isn't a time")) - Clock.now())
}

// The passenger is in the library, and the driver is on the far side of Harbor Avenue.
fn request(id: Int = 7, avoid_steps: Bool = false) -> Text {
  "\{\"id\":{id},\"avoid_steps\":{avoid_steps},"
    + `"passenger":{"lat":40.00027,"lon":-74.99988},`
    + `"driver":{"lat":39.99995,"lon":-75.00646,"heading":90}}`
}

fn spot_of(reply: Str) -> Text { json.parse(reply).at("spot").at("name").text() }

test "a request gets one reply, whose spot depends on whether steps will do" {
  with_server(() => {
    expect spot_of(send(request().pad_end(400))) == "the bakery"
    expect send("") == ""
    expect spot_of(send(request(avoid_steps: true).pad_end(400))) == "the library"
  })
}

test "the operator can shorten the walk" {
  with_server(["--max-walk", "30s"], () => {
    expect spot_of(send(request().pad_end(400))) == "the library"
  })
}

test "a curb's restriction goes by the server's clock, in the map's time zone" {
  at_clinic =
    request().replace("40.00027", "40.00063").replace("-74.99988", "-74.99840").pad_end(400)
  with_server(["--max-walk", "10s"], () => {
    set_clock("2027-01-04T06:55:00-05:00")
    expect spot_of(send(at_clinic)) == "the clinic"

    // It's still open, but it won't be when the driver gets there.
    set_clock("2027-01-04T06:59:00-05:00")
    expect send(at_clinic) == `{"id":7,"status":"no_spot"}`
  })
}

test "apps that ask at once each get their own answer" {
  with_server(() => {
    replies = simulate(
      only: [],
      () => tasks.map_index(4, i => send(request(i, i % 2 == 1).pad_end(400), "app-{i}")),
    )
    for i, reply in replies {
      expect json.parse(reply).at("id").int() == i
      expect spot_of(reply) == if i % 2 == 1 { "the library" } else { "the bakery" }
    }
  })
}

// The passenger's pin is at the library's curb, and the driver is heading east at this longitude.
fn keeping(spot: Str, driver_lon: Str, more: Str = "") -> Text {
  datagram = request().replace("40.00027", "40.00012").replace("-75.00646", driver_lon)
  "{datagram.trim_suffix("}")},\"keep\":\{\"spot\":{spot}{more}}}".pad_end(400)
}

fn descriptions(reply: Str) -> List<Text> {
  document = json.parse(reply)
  expect document.at("kept").bool()
  ["passenger", "driver"].map(who => document.at(who).at("description").text())
}

test "a spot is kept from the first request until both are there, even across a restart" {
  with_server(() => {
    spot = json.parse(send(request().pad_end(400))).at("spot").json()
    expect descriptions(send(keeping(spot, "-75.0025")))[1].starts_with("Drive 213 m")

    send_sigterm()
    scenarios.start([])
    both_there = `,"passenger_there":true,"driver_there":true`
    expect descriptions(send(keeping(spot, "-74.9999", both_there)))
      == ["Wait at the bakery.", "Wait at the bakery, on the right of Harbor Avenue."]
  })
}

test "apps that ask at once each keep their own spot" {
  spots = [
    `{"name":"the bakery","lat":39.999874,"lon":-75}`,
    `{"name":"the library","lat":40.000126,"lon":-75}`,
  ]

  with_server(() => {
    replies = simulate(only: [], () => tasks.map_index(4, i => {
      send(keeping(spots[i % 2], "-75.0025", `,"patience_seconds":300`), "app-{i}")
    }))

    for i, reply in replies { expect json.parse(reply).at("spot").json() == spots[i % 2] }
  })
}

test "a map that's wrong stops the server from starting, and the log says why" {
  (from, to, reason) = each(
    (`"crossing": true, `, "", "isn't a crossing"),
    (`"steps"`, `"stairs"`, "line 30"),
    (`"07:00"`, `"7am"`, "no_stopping"),
    (
      `"streets": [`,
      `"streets": [{"name": "Route 9", "nodes": ["west_s", "mid_s"], "one_way": false},`,
      "Route 9",
    ),
  )
  broken = town.replace(from, to)
  scenarios.run(main, autostart: false, files: [("town.json", broken)], () => {
    ended = scenarios.run_command("--listen 127.0.0.1:8090 --map town.json")
    expect ended.exit_code == 2 and ended.stdout == "" and ended.stderr.contains(reason)
  })
}

test "a short request gets a short reply, or none" {
  with_server(() => {
    expect send(request()) == `{"id":7,"status":"too_short"}`
    expect send(`{"id":7}`) == ""
  })
}

test "an id is signed, and a request with a larger one or a repeated name gets no reply" {
  largest = request(Int.max_value())
  with_server(() => {
    expect send(largest.pad_end(400)).starts_with(`{"id":9223372036854775807,"status":"ok",`)
    expect send(largest.replace("9223372036854775807", "9223372036854775808").pad_end(400)) == ""
    expect send(request().replace(`"passenger"`, `"avoid_steps":false,"passenger"`).pad_end(400))
      == ""
  })
}

test "the server carries on after junk and after a datagram that's too long" {
  with_server(() => {
    expect send("hello") == ""
    expect send(request().pad_end(1201)) == ""
    expect send(request().pad_end(1200)) != ""
  })
}

test "an address that sends too fast gets no reply until it slows down, whatever its port" {
  with_server(["--rate", "2"], () => {
    replies = tasks.map_index(5, i => send(request().pad_end(400), "app-{i}"))
    expect replies.count(reply => reply != "") == 2
    wait(1s)
    expect spot_of(send(request().pad_end(400))) == "the bakery"
  })
}

// Work takes no time here, so test/run.stet has the searches that really run out of it.
test "a search that has no time left is answered with busy" {
  city = City(json.decode<MapFile>(town))
  asked = json.decode<protocol.Request>(request())
  expect tasks.limit_waits(0s, () => answer(city, asked, 10m, "app")) == `{"id":7,"status":"busy"}`
  expect spot_of(answer(city, asked, 10m, "app")) == "the bakery"
}

// Returns how long it waited to begin a search that takes 300 ms.
fn wait_for_turn(address: Str) -> Duration? {
  asked_at = Clock.monotonic()
  in_turn(address, () => {
    waited = Clock.monotonic() - asked_at
    _ = tasks.sleep(300ms)
    waited
  })
}

test "an address can use every core, but it waits only for its own searches" {
  sim.set_max_delay(0ms)
  addresses = List.filled(cores.count() + 1, "greedy") + ["modest"]
  waits = tasks.map(addresses, address => wait_for_turn(address))
  expect waits == List<Duration?>.filled(cores.count(), 0s) + [300ms, 0s]
}

test "a flood from one address leaves the server room to read other datagrams" {
  sim.set_max_delay(0ms)
  began = Clock.monotonic()
  were_held = tasks.map_index(max_requests, _ => {
    _ = wait_for_turn("greedy")
    Clock.monotonic() - began >= 300ms
  })

  expect were_held.count(was_held => was_held) == max_requests / 2
  expect wait_for_turn("greedy") == 0s
}

test "a shutdown is prompt" {
  with_server(() => {
    since = checkpoint()
    send_sigterm()
    expect since.exit_codes() == [0] and checkpoint().at - since.at < 1000
  })
}
