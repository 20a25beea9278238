// Values for the other tests to start from.
import time
import uuid { Uuid }
import ./grid { Point, Square }
import ./sightings { Sighting }

pub const stream = Point { latitude: 9.748917, longitude: -83.753428 }
pub const stream_square = Square { south: 9.7, west: -83.8, north: 9.8, east: -83.7 }
pub const ridge = Point { latitude: 10.301234, longitude: -84.795678 }
pub const ridge_square = Square { south: 10.3, west: -84.8, north: 10.4, east: -84.7 }

pub fn day() -> time.Date { time.Date.of(2026, 3, 14) else panic("that's a date") }

pub fn public_id(number: u64) -> Uuid { Uuid { high: 0, low: number } }

pub fn sighting(id: Str, outing: Str, taxon: Str, point: Point = stream) -> Sighting {
  Sighting { id, outing, taxon, date: day(), point, locality: "under the bridge" }
}
