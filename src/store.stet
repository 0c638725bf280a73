// The site's lock and its ledger, in the state folder that all runs of this program share.
import error
import io
import json
import ./booking_numbers
import ./ledger { Ledger }
import ./locks { lock_path }
import ./ties

// Holds the site's lock until it's dropped. It's the only way to reach the ledger, so nobody else
// can change that between a load and a save. Don't keep one while another program runs.
pub type Store { pub readonly folder: Path, lock: io.Lock }

// Both came from one call of `lock`, so the site hasn't been unlocked in between.
pub spec fn Store.is_same_hold(self, other: Store) -> Bool {
  @lock.file == other.lock.file and @folder == other.folder
}

pub spec fn Store.is_for(self, site: Path) -> Bool { @folder == state_path(site) }

fn state_path(site: Path) -> Path { "{site}/state" }

// The lock is on the folder, which any user who may read it can take.
pub fn lock(site: Path) -> Store {
  claim never uses files except [io.lock]
  claim if succeeds {
    result.is_for(site) and any io.lock(path, _, is_shared) returned held {
      path == lock_path(result.folder) and not is_shared and held.file == result.lock.file
    }
  }

  folder = state_path(site)
  held = io.lock(lock_path(folder)) catch io.Error { reason: :missing, .. } {
    fail error.other("{folder} is missing. For a new site, run init first")
  }

  Store { folder, lock: held }
}

// Starts a ledger, and returns it. If the folder has been used, its ledger was lost and may have
// listed any of the collectors, so they all start as down.
pub fn create(site: Path, collectors: [Text]) -> Ledger {
  io.make_folders(state_path(site))
  store = lock(site)
  if store.has_ledger() { fail error.other("{store.ledger_path()} already exists") }

  var ledger = Ledger.new(booking_numbers.highest(store))
  if not io.list_names(store.folder).is_empty() {
    now = Clock.now()
    for name in collectors {
      ledger.record(name, :reported("the record of outages was lost"), now)
    }
  }

  store.save(ledger)
  ledger
}

fn Store.ledger_path(self) -> Path { "{@folder}/outages.json" }

fn Store.has_ledger(self) -> Bool {
  claim if succeeds {
    any io.exists(path) returned found { path == @ledger_path() and found == result }
  }

  io.exists(@ledger_path())
}

// The saved ledger, in which each collector with a broken tie is down too.
pub fn Store.load(self) -> Ledger {
  claim if succeeds {
    last Store.read_ledger(reading) returned saved
      and reading.is_same_hold(self)
      and result.follows(saved)
      and identical(result.bookings, saved.bookings)
      and (every name, outage in saved.outages { result.outages.get(name) == outage })
      and last ties.find_broken(looking) returned broken
      and looking.is_same_hold(self)
      and every name: Text {
        result.outages.has(name)
          == (saved.outages.has(name) or any tie in broken { tie.collector == name })
      }
  }

  var ledger = @read_ledger()
  for tie in ties.find_broken(self) {
    if ledger.outages.has(tie.collector) { continue }
    ledger.record(tie.collector, :reported(ties.outage_reason), ties.made_at(self, tie))
  }

  ledger
}

fn Store.read_ledger(self) -> Ledger {
  claim if succeeds {
    any io.read(path, _) returned contents {
      path == @ledger_path() and json.means_as_saved(json.unmarked(contents), result)
    }
  }

  contents = io.read(@ledger_path())
  ledger = json.decode_saved<Ledger>(contents) catch e { fail error.other("{@ledger_path()}: {e}") }
  if not ledger.can_record() {
    fail error.other("{@ledger_path()}: last_revision or last_booking is too large")
  }

  ledger
}

// When this returns, the ledger will survive a power failure.
pub fn Store.save(self, ledger: Ledger) {
  claim if succeeds { io.save(_, _, true) returned _ }
  claim before io.save(path, contents, _) {
    path == @ledger_path() and json.means_as_saved(contents, ledger)
  }

  io.save(@ledger_path(), json.encode(ledger) + "\n")
}
