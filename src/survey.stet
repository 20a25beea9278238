// One reading of all the public copies, set beside what they should be.
import ./changes { Change, Comparison }
import ./policy { Target }
import ./record { PublicCopy }

pub data Survey {
  comparisons: List<Comparison>,
  // Public records that the ledger doesn't have. They usually mean that it's the wrong ledger or an
  // old one, and publishing from it would give their sightings a second identifier.
  unknown_ids: List<Text>,
}

pub fn compare(targets: [Target], copies: Map<Text, PublicCopy>) -> Survey {
  claim result.comparisons.size == targets.size
  claim every at, target in targets {
    result.comparisons[at] == Comparison { target, shown: copies.get(key_of(target)) }
  }

  known = Set.of(targets.map(target => key_of(target)))
  Survey {
    comparisons: targets.map(target => Comparison { target, shown: copies.get(key_of(target)) }),
    unknown_ids: copies.keys().filter(id => not known.has(id)),
  }
}

fn key_of(target: Target) -> Text { "{target.public_id}" }

pub fn Survey.hiding(self) -> List<Change> { @comparisons.filter_map(one => one.hiding()) }
pub fn Survey.adding(self) -> List<Change> { @comparisons.filter_map(one => one.adding()) }
