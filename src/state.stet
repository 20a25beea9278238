// The folder that's kept between runs. It's private, since the ledger says which outing each public
// record is from.
import io
import json
import ./ledger { Ledger }

// Other runs wait for as long as this exists, so that their calls to the portal can't interleave.
pub type State { folder: Path, lock: io.Lock }

pub fn open(folder: Path) -> State {
  io.make_private_folders(folder)
  State { folder, lock: io.lock("{folder}/lock") }
}

pub fn State.load(self) -> Ledger {
  saved = io.read("{@folder}/ledger.json") catch io.Error { reason: :missing, .. } {
    return Ledger.new()
  }

  ledger.decode(saved)
}

pub fn State.save(self, updated: Ledger) {
  io.save_private("{@folder}/ledger.json", json.encode(updated))
}
