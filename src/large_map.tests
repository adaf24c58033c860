// A short pickup has to look at only a small part of a large map.
import random
import tasks
import ./asking { query }
import ./city { City }
import ./keep { Keep, NamedSpot }
import ./map_file { Curb, Footpath, MapFile, Street }
import ./pickup { Query }
import ./sketch { at, curb, map_of, no_stopping, one_way, path, two_way }

const blocks = 80

// The blocks are 200 m, with a node every 100 m.
fn grid() -> List<Street> {
  along = List.filled_by(2 * blocks + 1, i => 100 * i)
  along.filter(each => each % 200 == 0).flat_map(each => [
    two_way("Street {each}", along.map(x => "{x},{each}").join(" ")),
    two_way("Avenue {each}", along.map(y => "{each},{y}").join(" ")),
  ])
}

// How a garage's street is cut off: it's one-way out, is joined to nothing, or becomes one-way out.
type Exit = one_way | stray | becomes_one_way

// The southwest corner of a block that has a cafe, a garage that no car can get to, and a bay where
// stopping is forbidden.
data Site { x: Int, y: Int, exit: Exit }

fn Site.ids(self, places: [(Int, Int)]) -> Text {
  places.map(((x, y)) => "{@x + x},{@y + y}").join(" ")
}

fn Site.streets(self) -> List<Street> {
  (upper, lower) = (@ids([(100, 80), (100, 40)]), @ids([(100, 40), (100, 0)]))
  match @exit {
    :one_way => [one_way("Exit", upper), one_way("Exit", lower)]
    :stray => [two_way("Exit", upper)]
    :becomes_one_way => [two_way("Exit", upper), one_way("Exit", lower)]
  }
}

fn Site.path(self) -> Footpath { path("the path", @ids([(50, 8), (92, 8), (92, 60)])) }

fn Site.curbs(self) -> List<Curb> {
  cafe = curb("the cafe", @ids([(50, 8)]), "Street {@y}")
  [
    Curb { ..curb("the bay", @ids([(92, 8)]), "Street {@y}"), no_stopping: [no_stopping(0, 0)] },
    curb("the garage", @ids([(92, 60)]), "Exit"),
    cafe,
  ]
}

fn Site.keeping(self, name: Str, x: Int, y: Int) -> Keep {
  place = at(@x + x, @y + y)
  Keep { spot: NamedSpot { name, lat: place.lat, lon: place.lon }, may_back_up: true }
}

// A search keeps a note for each lane that it meets, so its memory shows how far it went, whatever
// the machine's speed. Notes for all of this map would take 800 KB.
fn curb_found_cheaply(town: City, asked: Query) -> Text {
  tasks.isolated(limits: tasks.Limits { memory: 200_000 }, () => {
    town.spots[pickup.find(town, asked).choice.spot].curb.name
  })
}

test "a curb that can't be driven to doesn't make a short pickup search the whole map" {
  set_time_limit(120s)
  var rng = random.new(0)
  sites = List.filled_by(30, n => Site {
    x: 400 * (n + 1),
    y: 200 * (1 + rng.below(blocks - 1)),
    exit: Exit.all[n % 3],
  })

  var streets = grid() + sites.flat_map(site => site.streets())
  rng.shuffle(edit streets)
  town = City(map_of(streets, sites.map(site => site.path()), sites.flat_map(site => site.curbs())))
  for site in sites {
    asked = query(
      pin: at(site.x + 50 + rng.below(40), site.y + 10 + rng.below(50)),
      car: at(site.x + 150 + rng.below(200), site.y),
      heading: 270.0,
    )

    for keep in [none, site.keeping("the cafe", 50, 8), site.keeping("the bay", 92, 8)] {
      expect curb_found_cheaply(town, Query { ..asked, keep }) == "the cafe"
    }

    // This driver has overshot the garage, and has no way round to it.
    if site.exit is not :becomes_one_way { continue }
    keep = site.keeping("the garage", 92, 60)
    overshot = Query { ..asked, driver: at(site.x + 100, site.y + 50), heading: 180.0, keep }
    expect curb_found_cheaply(town, overshot) == "the garage"
  }
}
