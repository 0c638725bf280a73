// The site's state folder, which all runs of this program share.
import error
import io
import json
import ./ledger { Ledger }

// Holds the site's lock until it's dropped. It's the only way to reach the ledger, so nobody else
// can change that between a load and a save. Don't keep one while another program runs.
pub type Store { folder: Path, lock: io.Lock }

// The lock is on the folder, which any user who may read it can take.
pub fn lock(site: Path) -> Store {
  folder: Path = "{site}/state"
  held = io.lock("{folder}/") catch io.Error { reason: :missing, .. } {
    fail error.other("{folder} is missing. For a new site, run init first")
  }

  Store { folder, lock: held }
}

// Starts an empty ledger. Nothing else does, since a ledger that has been lost may have had
// outages.
pub fn create(site: Path) {
  io.make_folders("{site}/state")
  store = lock(site)
  if io.exists(store.ledger_path()) { fail error.other("{store.ledger_path()} already exists") }
  store.save(Ledger.new())
}

fn Store.ledger_path(self) -> Path { "{@folder}/outages.json" }

pub fn Store.load(self) -> Ledger {
  contents = io.read(@ledger_path())
  json.decode_saved<Ledger>(contents) catch e { fail error.other("{@ledger_path()}: {e}") }
}

// When this returns, the ledger will survive a power failure.
pub fn Store.save(self, ledger: Ledger) {
  claim if succeeds { io.save(_, _, true) returned _ }

  io.save(@ledger_path(), json.encode(ledger) + "\n")
}

// The sole right to work on one collector. The kernel ends it when its process does, so there are
// no process IDs or expiry times to go stale.
//
// It has two locks. This process keeps `lock` for the whole turn. It shares `script_lock` with the
// script's processes, which may outlive it, and releases that one when the script exits.
pub type Turn { pub readonly collector: Text, lock: io.Lock, pub readonly script_lock: io.File }

// Returns none if a script or a check is running for this collector. A turn is only ever taken
// under the site's lock, so one that's taken just to look keeps nobody out.
pub fn Store.take_turn(self, collector: Str) -> Turn? {
  claim if succeeds and result is some(turn) { turn.collector == collector }

  held = try try_lock("{@folder}/{collector}.turn")
  script_path: Path = "{@folder}/{collector}.script"
  if try_lock(script_path) is none { return none }

  // A shared lock is enough to fail the test above, and can be taken without write access.
  script_lock = io.open(script_path)
  script_lock.lock(wait: 0s, shared: true)
  Turn { collector, lock: held, script_lock }
}

// Locks are folders, since a user who may only read one can lock it, whichever team made it.
fn try_lock(folder: Path) -> io.Lock? {
  io.make_folders(folder)
  io.lock("{folder}/", wait: 0s) catch io.Error { reason: :busy, .. } { none }
}
