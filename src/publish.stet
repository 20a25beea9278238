// Sends the changes in two rounds: all that hide detail, and then, once the public copies confirm
// those, all that add it.
import tasks
import ./changes { Change, copy_of }
import ./policy { Target }
import ./portal { Reader, Receipt, Writer }
import ./report
import ./state { State }
import ./survey { Survey }

pub data Publisher { reader: Reader, writer: Writer, folder: read State, settle_time: Duration }

// Returns what the public sees at the end.
pub fn Publisher.publish(self, targets: [Target]) -> Survey {
  var seen = survey.read(@reader, targets)
  hiding = seen.hiding()
  if not hiding.is_empty() { seen = @round("Hiding", hiding, targets) }

  adding = seen.adding()
  if adding.is_empty() { return seen }
  if not seen.is_clear() {
    report.print_held_back(adding)
    return seen
  }

  @round("Adding", adding, targets)
}

// Sends the changes, and reads the public copies again once none of them can still land.
fn Publisher.round(self, heading: Str, changes: [Change], targets: [Target]) -> Survey {
  report.print_heading(heading, changes)

  // The portal may show when each record changed, and the export's order would group an outing.
  shuffled = changes.sorted_by(change => change.public_id.low)
  @folder.mark_unsettled()
  receipts = send_all(@writer, shuffled)

  if not receipts.any(receipt => receipt.may_land_late) {
    seen = survey.read(@reader, targets)
    if shows_accepted(seen, shuffled, receipts) {
      @folder.mark_settled()
      return seen
    }
  }

  @folder.settle(@settle_time)
  survey.read(@reader, targets)
}

// False if the public copies lag behind a write that the portal accepted.
fn shows_accepted(seen: Survey, changes: [Change], receipts: [Receipt]) -> Bool {
  shown = Map.of(seen.comparisons, one => (one.target.public_id, one.shown))
  every at, receipt in receipts {
    receipt.answer is not :accepted or shown[changes[at].public_id] == copy_of(changes[at].record)
  }
}

const batch_size = 64
const max_calls_at_once = 8

// Returns a receipt for each change that was sent, in order. One record that fails doesn't hold up
// the rest, but if a whole batch finds the portal unavailable, the rest would only time out too.
fn send_all(writer: Writer, changes: [Change]) -> List<Receipt> {
  claim before Writer.write(_, public_id, sent) {
    any change in changes { change.public_id == public_id and change.record == sent }
  }

  var receipts = List<Receipt>()
  for batch in changes.chunks(batch_size) {
    answered = tasks.map(batch, max_tasks: max_calls_at_once, change => {
      writer.write(change.public_id, change.record)
    })

    for at, change in batch { report.print_sent(change, answered[at].answer) }
    receipts.extend(answered)
    if answered.all(receipt => receipt.answer is :unavailable(_)) { break }
  }

  if receipts.size < changes.size { report.print_unsent(changes.size - receipts.size) }
  receipts
}
