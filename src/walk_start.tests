// Where a walk begins, as the passenger sees it in the reply.
import json
import ./city { City }
import ./map_file { Footpath, Street }
import ./position { Position }
import ./protocol { Approach, Request }
import ./sketch { at, curb, map_of, noon, path, steps, two_way }

// The only curb is the cafe, on Main Street's south sidewalk.
fn town(paths: [Footpath]) -> City {
  main_street = Street { ..two_way("Main Street", "-500,0 500,0"), speed_kmh: 30 }
  sidewalk = path("the sidewalk", "-200,-8 0,-8 40,-8 200,-8")
  City(map_of([main_street], [sidewalk] + paths, [curb("the cafe", "0,-8", "Main Street")]))
}

fn reply(city: City, pin: Position, avoid_steps: Bool) -> Text {
  car = at(-300, 0)
  driver = Approach { lat: car.lat, lon: car.lon, heading: 90.0 }
  protocol.answer(city, Request { id: 1, passenger: pin, driver, avoid_steps }, 10m, noon)
}

// Returns the refusal, or else the walk's length and whether it takes steps.
fn outcome(city: City, pin: Position, avoid_steps: Bool) -> Text {
  text = reply(city, pin, avoid_steps)
  document = json.parse(text)
  meters = document.at("passenger").at("meters").as_int()
    else return document.at("status").as_text() else panic("a reply has a status")
  if text.contains("take the steps") { "{meters} m by steps" } else { "{meters} m" }
}

// The outcome when avoiding steps, and then when not.
fn outcomes(city: City, pin: Position) -> (Text, Text) {
  (outcome(city, pin, true), outcome(city, pin, false))
}

fn flight() -> Footpath { steps("the flight", "0,-60 0,-8") }

fn ramp() -> Footpath { path("the ramp", "0,-60 40,-60 40,-8") }

test "a passenger who avoids steps isn't sent down them from the pin" {
  expect outcomes(town([flight()]), at(0, -61)) == ("no_footpath", "53 m by steps")
  expect outcomes(town([flight(), ramp()]), at(1, -40)) == ("no_footpath", "33 m by steps")
}

test "steps that are no nearer than the walk's start don't count" {
  expect outcomes(town([flight()]), at(20, -15)) == ("27 m", "27 m")
  expect outcomes(town([flight(), ramp()]), at(0, -61)) == ("133 m", "53 m by steps")
}
