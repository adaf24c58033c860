// Draws the scripts' maps, in meters east and north of 0°, 0°.
import io
import json

pub const map_path = "map.json"

pub fn lat_lon(place: (Int, Int)) -> Text {
  (x, y) = place
  "\"lat\":{F64(y) / 111_195.0},\"lon\":{F64(x) / 111_195.0}"
}

fn id_of(place: (Int, Int)) -> Text { "{place.0},{place.1}" }

// Each list holds JSON text.
pub type Drawing {
  nodes: Set<(Int, Int)> = Set(),
  streets: List<Text> = [],
  paths: List<Text> = [],
  curbs: List<Text> = [],
}

// The map's first node is at 0,0.
pub fn Drawing.new() -> Drawing { Drawing { nodes: Set.of<(Int, Int)>([(0, 0)]) } }

fn Drawing.way(edit self, name: Str, places: [(Int, Int)], more: Str) -> Text {
  @nodes.extend(places)
  "\{\"name\":\"{name}\",\"nodes\":{json.encode(places.map(place => id_of(place)))},{more}}"
}

pub fn Drawing.add_street(
  edit self,
  name: Str,
  places: [(Int, Int)],
  one_way: Bool,
  speed_kmh: Int = 30,
) {
  street = @way(name, places, "\"one_way\":{one_way},\"speed_kmh\":{speed_kmh}")
  @streets.push(street)
}

pub fn Drawing.add_path(edit self, name: Str, places: [(Int, Int)], crossing: Bool = false) {
  path = @way(name, places, "\"crossing\":{crossing}")
  @paths.push(path)
}

pub fn Drawing.add_curb(edit self, name: Str, place: (Int, Int), street: Str) {
  @curbs.push("\{\"name\":\"{name}\",\"node\":\"{id_of(place)}\",\"street\":\"{street}\"}")
}

// A square that has this many blocks each way, and a node every 100 m. Street 0 is its south side,
// at y = `first`, and Avenue 0 is its west side, at x = `first`.
pub data Grid {
  blocks: Size,
  block_meters: Size = 100,
  first: Int = 0,
  speed_kmh: Int = 30,
  has_one_way_streets: Bool = false,  // two in three, each way by turns, but not the sides
}

pub fn Drawing.add_grid(edit self, grid: Grid) {
  for i in 0..=grid.blocks {
    var along = List.filled_by(grid.blocks * grid.block_meters / 100 + 1, j => grid.first + 100 * j)
    one_way = grid.has_one_way_streets and i % 3 != 2 and 0 < i < grid.blocks
    if one_way and i % 3 == 1 { along.reverse() }
    across = grid.first + grid.block_meters * i
    @add_street("Street {i}", along.map(x => (x, across)), one_way, grid.speed_kmh)
    @add_street("Avenue {i}", along.map(y => (across, y)), one_way, grid.speed_kmh)
  }
}

pub fn Drawing.save(self) {
  nodes = @nodes.map(place => "\"{id_of(place)}\":\{{lat_lon(place)}}")
  text = `{"time_zone":"UTC","drives_on":"right",`
    + "\"nodes\":\{{nodes.join(",")}},\"streets\":[{@streets.join(",")}],"
    + "\"paths\":[{@paths.join(",")}],\"curbs\":[{@curbs.join(",")}]}"
  io.save(map_path, text)
}
