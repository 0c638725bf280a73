// The site's state folder, which all runs of this program share.
import error
import io
import json
import ./booking_numbers
import ./ledger { Cause, Ledger }
import ./locks { lock_path, make_and_try_lock, try_lock }
import ./processes { Pid }
import ./trackers { Tracker }

// Holds the site's lock until it's dropped. It's the only way to reach the ledger, so nobody else
// can change that between a load and a save. Don't keep one while another program runs.
pub type Store { pub readonly folder: Path, lock: io.Lock }

// Both came from one call of `lock`, so the site hasn't been unlocked in between.
pub spec fn Store.is_same_hold(self, other: Store) -> Bool {
  @lock.file == other.lock.file and @folder == other.folder
}

pub spec fn Store.is_for(self, site: Path) -> Bool { @folder == state_path(site) }

fn state_path(site: Path) -> Path { "{site}/state" }

// The lock is on the folder, which any user who may read it can take.
pub fn lock(site: Path) -> Store {
  claim never uses files except [io.lock]
  claim if succeeds {
    result.is_for(site) and any io.lock(path, _, is_shared) returned held {
      path == lock_path(result.folder) and not is_shared and held.file == result.lock.file
    }
  }

  folder = state_path(site)
  held = io.lock(lock_path(folder)) catch io.Error { reason: :missing, .. } {
    fail error.other("{folder} is missing. For a new site, run init first")
  }

  Store { folder, lock: held }
}

// Starts a ledger, and returns it. If the folder has been used, its ledger was lost and may have
// listed any of the collectors, so they all start as down.
pub fn create(site: Path, collectors: [Text]) -> Ledger {
  io.make_folders(state_path(site))
  store = lock(site)
  if store.has_ledger() { fail error.other("{store.ledger_path()} already exists") }

  var ledger = Ledger.new(booking_numbers.highest(store))
  if not io.list_names(store.folder).is_empty() {
    now = Clock.now()
    for name in collectors {
      ledger.record(name, :reported("the record of outages was lost"), now)
    }
  }

  store.save(ledger)
  ledger
}

fn Store.ledger_path(self) -> Path { "{@folder}/outages.json" }

fn Store.has_ledger(self) -> Bool {
  claim if succeeds {
    any io.exists(path) returned found { path == @ledger_path() and found == result }
  }

  io.exists(@ledger_path())
}

// The saved ledger, in which each collector with a broken tie is down too.
pub fn Store.load(self) -> Ledger {
  claim if succeeds {
    last Store.read_ledger(reading) returned saved
      and reading.is_same_hold(self)
      and result.follows(saved)
      and identical(result.bookings, saved.bookings)
      and (every name, outage in saved.outages { result.outages.get(name) == outage })
      and last Store.broken_ties(looking) returned ties
      and looking.is_same_hold(self)
      and every name: Text {
        result.outages.has(name)
          == (saved.outages.has(name) or any tie in ties { tie.collector == name })
      }
  }

  var ledger = @read_ledger()
  for tie in @broken_ties() {
    if ledger.outages.has(tie.collector) { continue }
    made = io.stat(@tie_folder(tie)) else fail error.other("{@tie_folder(tie)} has gone")
    cause = Cause.reported("it was restored inside a script that has been stopped")
    ledger.record(tie.collector, cause, made.modified.moment())
  }

  ledger
}

fn Store.read_ledger(self) -> Ledger {
  claim if succeeds {
    any io.read(path, _) returned contents {
      path == @ledger_path() and json.means_as_saved(json.unmarked(contents), result)
    }
  }

  contents = io.read(@ledger_path())
  ledger = json.decode_saved<Ledger>(contents) catch e { fail error.other("{@ledger_path()}: {e}") }
  if not ledger.can_record() {
    fail error.other("{@ledger_path()}: last_revision or last_booking is too large")
  }

  ledger
}

// When this returns, the ledger will survive a power failure.
pub fn Store.save(self, ledger: Ledger) {
  claim if succeeds { io.save(_, _, true) returned _ }
  claim before io.save(path, contents, _) {
    path == @ledger_path() and json.means_as_saved(contents, ledger)
  }

  io.save(@ledger_path(), json.encode(ledger) + "\n")
}

// A collector that's worked on from inside another script may be killed if that script is stopped,
// so it's *tied* to the script's tracker. A tie is a folder, which is kept locked by a *witness*: a
// process below that tracker, which is killed along with the rest. If the witness outlives the
// tracker, it removes the tie. So a tie that isn't locked is *broken*, and its collector may be
// dead. So is one whose tracker has lost its wrapper, since the witness takes a moment to die.
pub data Tie { collector: Text, tracker: Tracker }

fn Store.ties_folder(self) -> Path { "{@folder}/ties" }

fn Store.tie_folder(self, tie: Tie) -> Path {
  Tracker { pid, start_time, wrapper } = tie.tracker
  "{@ties_folder()}/{tie.collector}+{pid}+{start_time}+{wrapper}"
}

fn parse_tie(name: Str) -> Tie? {
  [collector, pid, start_time, wrapper] = name.split('+').list() else return none
  Tie {
    collector,
    tracker: Tracker {
      pid: try Pid.of(try pid.to_int()),
      start_time: try start_time.to_int(),
      wrapper: try wrapper.to_int(),
    },
  }
}

pub fn Store.broken_ties(self) -> List<Tie> {
  claim never uses files except [files.read, io.lock]

  names = io.list_names(@ties_folder()) catch io.Error { reason: :missing, .. } { return [] }
  names
    .filter_map(name => parse_tie(name))
    .filter(tie => try_lock(@tie_folder(tie)) is not none or tie.tracker.has_lost_wrapper())
}

// Returns the lock to give a witness, or none if this tie has one already.
pub fn Store.tie(self, tie: Tie) -> io.File? {
  if make_and_try_lock(@tie_folder(tie)) is none { return none }
  held = io.open(@tie_folder(tie))
  held.lock(wait: 0s, shared: true)
  held
}

pub fn Store.untie(self, tie: Tie) { io.remove(@tie_folder(tie)) }
