// Points on the globe, and the fixed grid of squares, 0.1° on a side, that they're blurred to.
import json { Json }

pub type Degrees = Decimal(6)
pub type Latitude = Degrees where -90 <= it <= 90
pub type Longitude = Degrees where -180 <= it <= 180

pub data Point { latitude: Latitude, longitude: Longitude }
pub Point is Json

// A square's edges have one decimal place, so they can't carry a point's finer digits.
pub type Edge = Decimal(1)

pub data Square { south: Edge, west: Edge, north: Edge, east: Edge }
pub Square is Json

// How many of a Degrees' units make one of an Edge's.
const side = 100_000

// Returns the square that a point is in. A point on a border belongs to the square to its north or
// east, if there is one.
pub fn square_of(point: Point) -> Square {
  claim result.north - result.south == 0.1 and result.east - result.west == 0.1
  claim result.south.units * 100_000 <= point.latitude.units <= result.north.units * 100_000
  claim result.west.units * 100_000 <= point.longitude.units <= result.east.units * 100_000

  south = Edge.units(min(point.latitude.units.floor_div(side), 899))
  west = Edge.units(min(point.longitude.units.floor_div(side), 1799))
  Square { south, west, north: south + 0.1, east: west + 0.1 }
}
