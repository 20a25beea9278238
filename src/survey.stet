// One reading of all the public copies, set beside what they should be.
import uuid { Uuid }
import ./changes { Change, Comparison, adds_nothing, copy_of, is_safe }
import ./policy { Target }
import ./portal { Reader }
import ./record { PublicCopy, Record }

pub data Survey {
  comparisons: List<Comparison>,
  // Public records that the ledger doesn't have. They usually mean that it's the wrong ledger or an
  // old one, and publishing from it would give their sightings a second identifier.
  unknown_ids: List<Text>,
}

pub data Unreadable { why: Text }

pub fn read(reader: Reader, targets: [Target]) -> Survey {
  claim if succeeds {
    last Reader.copies returned copies and result == compare(targets, copies)
  }

  compare(targets, reader.copies() catch e { fail Unreadable { why: e.operator_message() } })
}

fn compare(targets: [Target], copies: Map<Text, PublicCopy>) -> Survey {
  claim result.comparisons.size == targets.size
  claim every at, target in targets {
    result.comparisons[at] == Comparison { target, shown: copies.get(key_of(target)) }
  }

  claim every id, _ in copies {
    result.unknown_ids.has(id) == not targets.any(target => key_of(target) == id)
  }

  claim every id in result.unknown_ids { copies.has(id) }

  known = Set.of(targets.map(target => key_of(target)))
  Survey {
    comparisons: targets.map(target => Comparison { target, shown: copies.get(key_of(target)) }),
    unknown_ids: copies.keys().filter(id => not known.has(id)),
  }
}

fn key_of(target: Target) -> Text { "{target.public_id}" }

// True if this may be sent now. It has to hide all that its sighting's target does, and unless the
// whole portal is clear, it can't add anything to what's public under that identifier.
pub spec fn Survey.allows(self, public_id: Uuid, sent: Record?) -> Bool {
  any one in @comparisons {
    one.target.public_id == public_id
      and is_safe(copy_of(sent), one.target.record)
      and (adds_nothing(sent, one.shown) or @is_clear())
  }
}

pub fn Survey.hiding(self) -> List<Change> {
  claim every change in result { @allows(change.public_id, change.record) }

  @comparisons.filter_map(one => one.hiding())
}

pub fn Survey.adding(self) -> List<Change> {
  claim if @is_clear() {
    every change in result { @allows(change.public_id, change.record) }
  }

  @comparisons.filter_map(one => one.adding())
}

// True if nothing is public that shouldn't be, or that can't be accounted for.
pub fn Survey.is_clear(self) -> Bool {
  claim result
    == (@unknown_ids.is_empty()
      and every one in @comparisons { is_safe(one.shown, one.target.record) })

  @unknown_ids.is_empty() and @comparisons.all(one => one.exposure() is none)
}

pub table Verdict | exit_code: u8 {
  up_to_date      | 0
  exposed         | 1
  behind          | 4
}

pub fn Survey.verdict(self) -> Verdict {
  claim (result is :exposed) == not @is_clear()
  claim (result is :up_to_date)
    == (@unknown_ids.is_empty()
      and every one in @comparisons { one.shown == copy_of(one.target.record) })

  if not @is_clear() { return :exposed }
  if @comparisons.all(one => one.is_up_to_date()) { :up_to_date } else { :behind }
}
