test "a point west of Greenwich is rounded down, and not toward zero" {
  expect square_of(Point { latitude: 9.748917, longitude: -83.753428 })
    == Square { south: 9.7, west: -83.8, north: 9.8, east: -83.7 }
  expect square_of(Point { latitude: -0.000001, longitude: 0.000001 })
    == Square { south: -0.1, west: 0, north: 0, east: 0.1 }
}

test "a point on a border belongs to the square to its north and east" {
  expect square_of(Point { latitude: 10.3, longitude: -84.8 })
    == Square { south: 10.3, west: -84.8, north: 10.4, east: -84.7 }
}

test "no square goes past the edges of the map" {
  expect square_of(Point { latitude: 90, longitude: 180 })
    == Square { south: 89.9, west: 179.9, north: 90, east: 180 }
  expect square_of(Point { latitude: -90, longitude: -180 })
    == Square { south: -90, west: -180, north: -89.9, east: -179.9 }
}
