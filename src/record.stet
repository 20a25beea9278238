// What the public may see of a sighting. It has no outing and no database id.
import time
import ./grid { Point, Square }

pub data Record { taxon: Text, date: time.Date, place: Place }

// A blurred place has no room for locality notes.
pub type Place = exact(point: Point, locality: Text?) | blurred(Square)

// What the portal shows under an identifier. It's unreadable if it has a field that a Record
// doesn't, or fields that don't go together, so there's no telling what it gives away.
pub type PublicCopy = readable(Record) | unreadable
