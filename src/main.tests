// These tests run the real main on a simulated network and clock.
import server/scenarios { checkpoint, send_sigterm, udp_connect_to, write_bytes }

with scenarios

fn with_server(scenario: fn()) {
  scenarios.run(main, settings: ["--listen", "127.0.0.1:8090"], scenario)
}

// Returns the reply, which is empty if there's none.
fn send(datagram: Str, client: Str = "app") -> Text {
  udp_connect_to(client, 8090)
  write_bytes(client, datagram, 1s).bytes().utf8_lossy()
}

const request = `{"id":7,"passenger":{"lat":1,"lon":2},"driver":{"lat":3,"lon":4,"heading":90},"avoid_steps":true}`

test "a request gets one reply" {
  with_server(() => {
    expect send(request.pad_end(400)) == `{"id":7,"status":"no_spot"}`
    expect send("") == ""
  })
}

test "a short request gets a short reply, or none" {
  with_server(() => {
    expect send(request) == `{"id":7,"status":"too_short"}`
    expect send(`{"id":7}`) == ""
  })
}

test "the server carries on after junk and after a datagram that's too long" {
  with_server(() => {
    expect send("hello") == ""
    expect send(request.pad_end(1201)) == ""
    expect send(request.pad_end(1200)) != ""
  })
}

test "a shutdown is prompt" {
  with_server(() => {
    since = checkpoint()
    send_sigterm()
    expect since.exit_codes() == [0] and checkpoint().at - since.at < 1000
  })
}
