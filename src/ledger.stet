// What has to be remembered about each sighting between runs. Nothing is ever dropped from it, so a
// sighting that's withdrawn and later returns has the identifier and the square that it had before.
import json { Json }
import uuid { Uuid }
import ./grid { Square }
import ./sightings { Sighting }

pub data Entry {
  // This is random, since the database's own ids would show which sightings were made together.
  public_id: Uuid,
  // These two are as of the last export that had the sighting.
  outing: Text,
  taxon: Text,
  // This is set the first time that the sighting is blurred.
  square: Square? = none,
}

// The keys are the database's ids.
pub type Ledger { pub readonly entries: Map<Text, Entry> }
  claim every method { keeps_ids_and_squares(old self, self) }

pub Ledger is Json { is_saved = true }

pub spec fn keeps_ids_and_squares(was: Ledger, now: Ledger) -> Bool {
  every id, entry in was.entries {
    now.entries.get(id) is some(kept)
      and kept.public_id == entry.public_id
      and (entry.square is none or kept.square == entry.square)
  }
}

pub fn Ledger.new() -> Ledger { Ledger { entries: Map() } }

// Notes a sighting's latest outing and identification. `fresh_id` is only used if it's new.
pub fn Ledger.enroll(edit self, sighting: Sighting, fresh_id: Uuid) {
  edit entry = @entries.get_or_insert(sighting.id, Entry {
    public_id: fresh_id,
    outing: sighting.outing,
    taxon: sighting.taxon,
  })

  entry.outing = sighting.outing
  entry.taxon = sighting.taxon
}

// Returns the square to show for an enrolled sighting, which the first call fixes for good.
pub fn Ledger.pin_square(edit self, sighting: Sighting) -> Square {
  claim @entries.get(sighting.id)?.square == result
  claim if (old @entries).get(sighting.id)?.square is none {
    result == grid.square_of(sighting.point)
  }

  edit entry = @entries.get(sighting.id) else panic("the sighting was enrolled")
  square = entry.square else grid.square_of(sighting.point)
  entry.square = square
  square
}

pub data Damaged { message: Text }

pub fn decode(saved: [u8]) -> Ledger {
  ledger = json.decode_saved<Ledger>(saved) catch e { fail Damaged { message: "{e}" } }
  var public_ids = Set<Uuid>()
  for _, entry in ledger.entries {
    if not public_ids.add(entry.public_id) {
      fail Damaged { message: "two sightings have the public id {entry.public_id}" }
    }
  }

  ledger
}
