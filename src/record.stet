// What the public may see of a sighting. It has no outing and no database id.
import time
import ./grid { Point, Square }

pub data Record { taxon: Text, date: time.Date, place: Place }

// A blurred place has no room for locality notes.
pub type Place = exact(point: Point, locality: Text?) | blurred(Square)
