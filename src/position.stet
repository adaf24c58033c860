// Places on the globe, as maps, requests and replies give them.
import json { Json }
import ./geometry { Coordinate, Point, round, turn_angle }

pub type Latitude = F64 where -90.0 <= it <= 90.0, "must be -90 to 90"
pub type Longitude = F64 where -180.0 <= it <= 180.0, "must be -180 to 180"

// The direction of travel, in degrees clockwise from north.
pub type Heading = F64 where 0.0 <= it <= 360.0, "must be 0 to 360"

pub data Position is Json { lat: Latitude, lon: Longitude }

const centimeters_per_degree = 11_119_500.0

// Flattens the globe around an origin. Over a city, lengths are within about one percent.
pub data Projection { origin: Position }

fn Projection.centimeters_per_degree_east(self) -> F64 {
  centimeters_per_degree * @origin.lat.to_radians().cos()
}

// Returns none if the position is too far from the origin.
pub fn Projection.point(self, position: Position) -> Point? {
  east = turn_angle(@origin.lon, position.lon) * @centimeters_per_degree_east()
  north = (position.lat - @origin.lat) * centimeters_per_degree
  Point { x: try Coordinate.of(round(east)), y: try Coordinate.of(round(north)) }
}

// Seven places are good to a centimeter.
fn to_seven_places(degrees: F64) -> F64 { F64(round(degrees * 1e7)) / 1e7 }

pub fn Projection.position(self, point: Point) -> Position {
  lon = turn_angle(0.0, @origin.lon + F64(point.x) / @centimeters_per_degree_east())
  lat = @origin.lat + F64(point.y) / centimeters_per_degree
  Position { lat: to_seven_places(lat), lon: to_seven_places(lon) }
}
