fn around(lat: Latitude, lon: Longitude) -> Projection {
  Projection { origin: Position { lat, lon } }
}

test "a degree east is half as long at 60 degrees north" {
  expect around(60.0, 10.0).point(Position { lat: 60.01, lon: 9.98 })
    == Point { x: -111_195, y: 111_195 }
}

test "a map may span the date line" {
  projection = around(0.0, 179.999)
  across = Position { lat: 0.0, lon: -179.999 }
  expect projection.point(across) == Point { x: 22_239, y: 0 }
  expect projection.position(Point { x: 22_239, y: 0 }) == across
}

expect around(0.0, 0.0).point(Position { lat: 2.0, lon: 0.0 }) is none

test "a point comes back from its position" (point: Point) {
  projection = around(each(-45.0, 0.0, 70.0), each(-179.9, 12.5))

  // Rounding could take the very edge off the map.
  inside = Point { x: point.x / 2, y: point.y / 2 }
  expect projection.point(projection.position(inside)) is some(back) and back.distance(inside) <= 1
}
