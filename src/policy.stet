// Decides what the portal should show for each sighting, without regard to what it shows now.
import uuid { Uuid }
import ./ledger { Ledger, keeps_ids_and_squares }
import ./record { Record }
import ./sensitive { SensitiveList }
import ./sightings { Sighting }

// `record` is none if the portal should show nothing.
pub data Target { sighting_id: Text, public_id: Uuid, record: Record? }

// The harm would be a record whose coordinates or notes lead to a listed taxon, whether that's the
// sighting itself or another from its outing.
spec fn gives_nothing_away(targets: [Target], sightings: [Sighting], list: SensitiveList) -> Bool {
  targets.size >= sightings.size and every at, sighting in sightings {
    if targets[at].record?.place is some(:exact(_, _)) {
      every other in sightings {
        other.outing != sighting.outing or list.protection(other.taxon) is none
      }
    }
  }
}

// Returns a target for each sighting, and then one for each that has left the export.
pub fn targets(edit ledger: Ledger, sightings: [Sighting], list: SensitiveList) -> List<Target> {
  claim keeps_ids_and_squares(old ledger, ledger)
  claim result.size >= sightings.size
  claim every target in result[sightings.size..] { target.record is none }
  claim every at, sighting in sightings { result[at].sighting_id == sighting.id }
  claim every at, sighting in sightings {
    ledger.entries.get(sighting.id)?.public_id == result[at].public_id
  }

  // Only what the list says to withhold is left out.
  claim every at, sighting in sightings {
    (result[at].record is none) == (list.protection(sighting.taxon) == :withhold)
  }

  // A blurred record shows the square that's in the ledger.
  claim every at, sighting in sightings {
    if result[at].record?.place is some(:blurred(square)) {
      ledger.entries.get(sighting.id)?.square == square
    }
  }

  claim gives_nothing_away(result, sightings, list)

  // This comes first, so that an identification that's been corrected no longer protects its
  // outing.
  for sighting in sightings { ledger.enroll(sighting, uuid.v4(Random.bytes(16))) }

  exported = exported_targets(edit ledger, sightings, list)
  exported + departed_targets(ledger, sightings)
}

// The sightings have to be enrolled in the ledger.
fn exported_targets(
  edit ledger: Ledger,
  sightings: [Sighting],
  list: SensitiveList,
) -> List<Target> {
  claim gives_nothing_away(result, sightings, list)
  claim result.size == sightings.size
  claim every at, sighting in sightings { result[at].sighting_id == sighting.id }

  outings = sensitive_outings(ledger, sightings, list)
  var found = List<Target>()
  for sighting in sightings {
    public_id = ledger.entries[sighting.id].public_id
    record: Record? = if list.protection(sighting.taxon) == :withhold {
      none
    } else if outings.has(sighting.outing) {
      Record {
        taxon: sighting.taxon,
        date: sighting.date,
        place: :blurred(ledger.pin_square(sighting)),
      }
    } else {
      Record {
        taxon: sighting.taxon,
        date: sighting.date,
        place: :exact(sighting.point, sighting.locality),
      }
    }

    found.push(Target { sighting_id: sighting.id, public_id, record })
  }

  found
}

fn sensitive_outings(ledger: Ledger, sightings: [Sighting], list: SensitiveList) -> Set<Text> {
  claim every sighting in sightings {
    list.protection(sighting.taxon) is none or result.has(sighting.outing)
  }

  var outings = Set<Text>()
  for sighting in sightings {
    if list.protection(sighting.taxon) is not none { _ = outings.add(sighting.outing) }
  }

  // A sighting that has left the export still protects its outing.
  for _, entry in ledger.entries {
    if list.protection(entry.taxon) is not none { _ = outings.add(entry.outing) }
  }

  outings
}

fn departed_targets(ledger: Ledger, sightings: [Sighting]) -> List<Target> {
  exported = Set.of(sightings.map(sighting => sighting.id))
  var found = List<Target>()
  for id, entry in ledger.entries {
    if not exported.has(id) {
      found.push(Target { sighting_id: id, public_id: entry.public_id, record: none })
    }
  }

  found
}
