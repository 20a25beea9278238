// Compares a public copy with its target, and splits the difference into a change that only hides
// detail and one that adds it. A sighting that turns out to be a rare frog needs both: it's blurred
// under its old name first, since the new name would point at companions that are still exact.
import uuid { Uuid }
import ./grid
import ./policy { Target }
import ./record { PublicCopy, Record }

pub data Comparison { target: Target, shown: PublicCopy? }

pub table Exposure | description: Str {
  still_public     | "is public, but should be withdrawn"
  exact_place      | "shows its exact place, but should be blurred"
  other_square     | "shows a square other than its own"
  old_point        | "shows coordinates that have been corrected"
  old_notes        | "shows locality notes that have been changed or removed"
  unreadable       | "has fields that can't be checked"
}

// The first three hide detail, and the rest add it. `redact` takes down just the locality notes.
pub type Action = withdraw | blur | redact | publish | unblur | replace

// `record` is what the portal will show afterward.
pub data Change { sighting_id: Text, public_id: Uuid, action: Action, record: Record? }

// ## What it means to hide

// True if the copy says nothing about where the sighting was that the target doesn't allow.
pub spec fn is_safe(shown: PublicCopy?, wanted: Record?) -> Bool {
  some(public) = shown else return true
  :readable(record) = public else return false
  some(allowed) = wanted else return false
  match allowed.place {
    :blurred(_) => record.place == allowed.place
    :exact(point, _) => record.place is :blurred(_)
      or record.place == allowed.place
      or record.place == :exact(point, none)
  }
}

// True if all that `after` says could already be told from the copy.
pub spec fn adds_nothing(after: Record?, shown: PublicCopy?) -> Bool {
  some(record) = after else return true
  some(:readable(before)) = shown else return false
  :exact(point, _) = before.place else return false
  record.taxon == before.taxon
    and record.date == before.date
    and (record.place == :exact(point, none) or record.place == :blurred(grid.square_of(point)))
}

// ## Comparing

// Returns what the public copy shows that it shouldn't, if anything.
pub fn Comparison.exposure(self) -> Exposure? {
  claim (result is none) == is_safe(@shown, @target.record)

  :readable(shown) = try @shown else return :unreadable
  wanted = @target.record else return :still_public
  match (shown.place, wanted.place) {
    (:exact(_, _), :blurred(_)) => :exact_place
    (:blurred(square), :blurred(own)) if square != own => :other_square
    (:exact(point, _), :exact(corrected, _)) if point != corrected => :old_point
    (:exact(_, some(notes)), :exact(_, current)) if current != notes => :old_notes
    else => none
  }
}

pub fn Comparison.is_up_to_date(self) -> Bool { @shown == copy_of(@target.record) }

// Returns the change that ends an exposure, if there is one.
pub fn Comparison.hiding(self) -> Change? {
  claim (result is none) == is_safe(@shown, @target.record)
  claim if result is some(change) {
    change.public_id == @target.public_id
      and adds_nothing(change.record, @shown)
      and is_safe(copy_of(change.record), @target.record)
  }

  _ = try @exposure()
  if @shown is some(:readable(shown)) and shown.place is :exact(point, _) {
    match @target.record?.place {
      some(:blurred(square)) if square == grid.square_of(point) => {
        return @change(:blur, Record { ..shown, place: :blurred(square) })
      }
      some(:exact(corrected, _)) if corrected == point => {
        return @change(:redact, Record { ..shown, place: :exact(point, none) })
      }
      else => {}
    }
  }

  // Any other place would be new detail, so the record is down until that may be sent.
  @change(:withdraw, none)
}

// Returns the change that's left to make once the hiding is done, if there is one.
pub fn Comparison.adding(self) -> Change? {
  claim if result is some(change) {
    change.public_id == @target.public_id and change.record == @target.record
  }

  // The two changes leave nothing undone.
  claim if result is none { @once_hidden() == copy_of(@target.record) }

  wanted = try @target.record
  some(:readable(shown)) = @once_hidden() else return @change(:publish, wanted)
  if shown == wanted { return none }
  reveals = shown.place is :blurred(_) and wanted.place is :exact(_, _)
  @change(if reveals { :unblur } else { :replace }, wanted)
}

fn Comparison.once_hidden(self) -> PublicCopy? {
  if @hiding() is some(change) { copy_of(change.record) } else { @shown }
}

fn Comparison.change(self, action: Action, record: Record?) -> Change {
  Change { sighting_id: @target.sighting_id, public_id: @target.public_id, action, record }
}

pub fn copy_of(record: Record?) -> PublicCopy? { :readable(try record) }
