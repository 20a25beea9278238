// The folder that's kept between runs. It's private, since the ledger says which outing each public
// record is from.
import io
import json
import tasks
import ./ledger { Ledger }

// Other runs wait for as long as this exists, so that their calls to the portal can't interleave.
pub type State { folder: Path, lock: io.Lock }

pub fn open(folder: Path) -> State {
  io.make_private_folders(folder)
  State { folder, lock: io.lock("{folder}/lock") }
}

pub fn State.load(self) -> Ledger {
  saved = io.read("{@folder}/ledger.json") catch io.Error { reason: :missing, .. } {
    return Ledger.new()
  }

  ledger.decode(saved)
}

pub fn State.save(self, updated: Ledger) {
  io.save_private("{@folder}/ledger.json", json.encode(updated))
}

// The mark is there while a write may still be on its way to the public copies. A run that's killed
// leaves it for the next one.
pub fn State.is_unsettled(self) -> Bool { io.exists("{@folder}/unsettled") }
pub fn State.mark_unsettled(self) { io.save("{@folder}/unsettled", "") }
pub fn State.mark_settled(self) { io.remove("{@folder}/unsettled") }

// Waits until every write that's been sent has either landed or never will. Before that, the public
// copies prove nothing: a late write could put an exact place back after it was seen to be blurred.
pub fn State.settle(self, settle_time: Duration) {
  Log.line("waiting {settle_time} for the portal to settle")
  if tasks.sleep(settle_time) is not :woke { panic("nothing cancels a run") }
  @mark_settled()
}
