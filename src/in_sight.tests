// Paths and steps whose nearest part is across a street from the pin.
import ./asking { Asking, keeping_cafe }
import ./map_file { Footpath, MapFile, Street }
import ./sketch { at, at_30_kmh, curb, map_of, path, steps, two_way }

fn asking(map: MapFile) -> Asking {
  Asking { map, pin: at(0, -28), car: at(-100, 0), keep: none }
}

// Hotel Drive hides the sidewalk from 20 m west of the cafe to its east end.
fn hotel_town() -> MapFile {
  map_of(
    at_30_kmh([
      two_way("Main Street", "-500,0 30,0 500,0"),
      two_way("Hotel Drive", "30,0 30,-18 -10,-18"),
    ]),
    [path("the sidewalk", "-200,-8 0,-8 27,-8")],
    [curb("the cafe", "0,-8", "Main Street")],
  )
}

test "a walk begins where the sidewalk comes into sight, past the end of a street" {
  usual = hotel_town()
  expect asking(usual).outcome() == "the cafe, 39 s, 12 s"

  map = map_of(
    usual.streets + at_30_kmh([two_way("Back Lane", "500,0 500,-128 -500,-128 -500,0")]),
    usual.paths + [path("the back way", "-200,-120 0,-120 200,-120")],
    usual.curbs + [curb("the depot", "0,-120", "Back Lane")],
  )
  expect asking(map).outcome() == "the cafe, 39 s, 12 s"
  expect Asking { ..asking(map), keep: keeping_cafe() }.outcome()
    == "the cafe, 39 s, 12 s, kept:true"
}

// The flyover hides the sidewalk as far as 10 m east of the cafe.
fn flyover_town(paths: [Footpath]) -> MapFile {
  flyover = Street { ..two_way("the flyover", "-200,-218 200,182"), level: 1 }
  map_of(
    at_30_kmh([two_way("Main Street", "-500,0 500,0"), flyover]),
    [path("the sidewalk", "-200,-8 0,-8 200,-8")] + paths,
    [curb("the cafe", "0,-8", "Main Street")],
  )
}

test "a walk begins where the sidewalk comes out from under a flyover" {
  expect Asking { ..asking(flyover_town([])), avoid_steps: each(false, true) }.outcome()
    == "the cafe, 26 s, 12 s"
}

test "nearer steps count if any of that part of them is in sight" {
  (nodes, expected) =
    each(("-30,-28 -8,-20", "the cafe, 26 s, 12 s"), ("-12,-20 -12,-45", "no_footpath"))
  map = flyover_town([steps("the flight", nodes)])
  expect Asking { ..asking(map), avoid_steps: true }.outcome() == expected
}
