// Curbs at the node where a street changes between two-way and one-way.
import ./asking { Asking, keeping }
import ./map_file { Curb, MapFile }
import ./sketch { at, at_30_kmh, curb, map_of, one_way, path, two_way }

// Main Street is two-way from the west as far as 0,0. The test runs with either part listed first.
fn main_street(one_way_nodes: Str, sidewalk: Str, curbs: [Curb]) -> MapFile {
  parts = at_30_kmh([two_way("Main Street", "-500,0 0,0"), one_way("Main Street", one_way_nodes)])
  map_of(
    if each(false, true) { parts.reversed() } else { parts },
    [path("the sidewalk", sidewalk)],
    curbs,
  )
}

fn cafe(node: Str) -> Curb { curb("the cafe", node, "Main Street") }

test "a car that turns into the one-way part stops at the curb outside the corner" {
  curbs = [cafe("4,7"), curb("the depot", "8,-200", "Main Street")]
  map = main_street("0,0 0,-500", "-200,8 4,7 7,4 8,-200", curbs[..each(1, 2)])
  asking = Asking { map, pin: at(6, 9), car: at(-100, 0), keep: none }
  expect asking.outcome() == "the cafe, 3 s, 12 s"
  expect asking.told("driver").contains("on the left")
  expect Asking { ..asking, keep: keeping("the cafe", at(4, 7)) }.outcome()
    == "the cafe, 3 s, 12 s, kept:true"
}

test "a car that drives straight on into the one-way part stops on either side" {
  map = main_street("0,0 500,0", "-200,8 0,8 200,8", [cafe("0,8")])
  asking = Asking { map, pin: at(0, 10), car: at(-100, 0), keep: none }
  expect asking.outcome() == "the cafe, 2 s, 12 s"
  expect asking.told("driver").contains("on the left")
}

test "short of that node, a car still stops only on its own side" {
  map = main_street("0,0 500,0", "-200,8 -20,8 200,8", [cafe("-20,8")])
  expect Asking { map, pin: at(-20, 10), car: at(-100, 0), keep: none }.outcome() == "no_spot"
}
