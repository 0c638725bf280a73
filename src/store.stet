// The site's state folder, which all runs of this program share.
import error
import file_details
import io
import json
import ./booking_numbers
import ./ledger { Cause, Ledger }
import ./locks { lock_path, make_and_try_lock, try_lock }
import ./marks
import ./processes { Pid }
import ./trackers { Tracker }

// Holds the site's lock until it's dropped. It's the only way to reach the ledger, so nobody else
// can change that between a load and a save. Don't keep one while another program runs.
pub type Store { pub readonly folder: Path, lock: io.Lock }

// Both came from one call of `lock`, so the site hasn't been unlocked in between.
pub spec fn Store.is_same_hold(self, other: Store) -> Bool {
  @lock.file == other.lock.file and @folder == other.folder
}

pub spec fn Store.is_for(self, site: Path) -> Bool { @folder == state_path(site) }

fn state_path(site: Path) -> Path { "{site}/state" }

// The lock is on the folder, which any user who may read it can take.
pub fn lock(site: Path) -> Store {
  claim never uses files except [io.lock]
  claim if succeeds {
    result.is_for(site) and any io.lock(path, _, is_shared) returned held {
      path == lock_path(result.folder) and not is_shared and held.file == result.lock.file
    }
  }

  folder = state_path(site)
  held = io.lock(lock_path(folder)) catch io.Error { reason: :missing, .. } {
    fail error.other("{folder} is missing. For a new site, run init first")
  }

  Store { folder, lock: held }
}

// Starts a ledger, and returns it. If the folder has been used, its ledger was lost and may have
// listed any of the collectors, so they all start as down.
pub fn create(site: Path, collectors: [Text]) -> Ledger {
  io.make_folders(state_path(site))
  store = lock(site)
  if store.has_ledger() { fail error.other("{store.ledger_path()} already exists") }

  var ledger = Ledger.new(booking_numbers.highest(store))
  if not io.list_names(store.folder).is_empty() {
    now = Clock.now()
    for name in collectors {
      ledger.record(name, :reported("the record of outages was lost"), now)
    }
  }

  store.save(ledger)
  ledger
}

fn Store.ledger_path(self) -> Path { "{@folder}/outages.json" }

fn Store.has_ledger(self) -> Bool {
  claim if succeeds {
    any io.exists(path) returned found { path == @ledger_path() and found == result }
  }

  io.exists(@ledger_path())
}

// The saved ledger, in which each collector with a broken tie is down too.
pub fn Store.load(self) -> Ledger {
  claim if succeeds {
    last Store.read_ledger(reading) returned saved
      and reading.is_same_hold(self)
      and result.follows(saved)
      and identical(result.bookings, saved.bookings)
      and (every name, outage in saved.outages { result.outages.get(name) == outage })
      and last Store.broken_ties(looking) returned ties
      and looking.is_same_hold(self)
      and every name: Text {
        result.outages.has(name)
          == (saved.outages.has(name) or any tie in ties { tie.collector == name })
      }
  }

  var ledger = @read_ledger()
  for tie in @broken_ties() {
    if ledger.outages.has(tie.collector) { continue }
    made = io.stat(@tie_folder(tie)) else fail error.other("{@tie_folder(tie)} has gone")
    cause = Cause.reported("it was restored inside a script that has been stopped")
    ledger.record(tie.collector, cause, made.modified.moment())
  }

  ledger
}

fn Store.read_ledger(self) -> Ledger {
  claim if succeeds {
    any io.read(path, _) returned contents {
      path == @ledger_path() and json.means_as_saved(json.unmarked(contents), result)
    }
  }

  contents = io.read(@ledger_path())
  ledger = json.decode_saved<Ledger>(contents) catch e { fail error.other("{@ledger_path()}: {e}") }
  if not ledger.can_record() {
    fail error.other("{@ledger_path()}: last_revision or last_booking is too large")
  }

  ledger
}

// When this returns, the ledger will survive a power failure.
pub fn Store.save(self, ledger: Ledger) {
  claim if succeeds { io.save(_, _, true) returned _ }
  claim before io.save(path, contents, _) {
    path == @ledger_path() and json.means_as_saved(contents, ledger)
  }

  io.save(@ledger_path(), json.encode(ledger) + "\n")
}

// A collector that's worked on from inside another script may be killed if that script is stopped,
// so it's *tied* to the script's tracker. A tie is a folder, which is kept locked by a *witness*: a
// process below that tracker, which is killed along with the rest. If the witness outlives the
// tracker, it removes the tie. So a tie that isn't locked is *broken*, and its collector may be
// dead. So is one whose tracker has lost its wrapper, since the witness takes a moment to die.
pub data Tie { collector: Text, tracker: Tracker }

fn Store.ties_folder(self) -> Path { "{@folder}/ties" }

fn Store.tie_folder(self, tie: Tie) -> Path {
  Tracker { pid, start_time, wrapper } = tie.tracker
  "{@ties_folder()}/{tie.collector}+{pid}+{start_time}+{wrapper}"
}

fn parse_tie(name: Str) -> Tie? {
  [collector, pid, start_time, wrapper] = name.split('+').list() else return none
  Tie {
    collector,
    tracker: Tracker {
      pid: try Pid.of(try pid.to_int()),
      start_time: try start_time.to_int(),
      wrapper: try wrapper.to_int(),
    },
  }
}

pub fn Store.broken_ties(self) -> List<Tie> {
  claim never uses files except [files.read, io.lock]

  names = io.list_names(@ties_folder()) catch io.Error { reason: :missing, .. } { return [] }
  names
    .filter_map(name => parse_tie(name))
    .filter(tie => try_lock(@tie_folder(tie)) is not none or tie.tracker.has_lost_wrapper())
}

// Returns the lock to give a witness, or none if this tie has one already.
pub fn Store.tie(self, tie: Tie) -> io.File? {
  if make_and_try_lock(@tie_folder(tie)) is none { return none }
  held = io.open(@tie_folder(tie))
  held.lock(wait: 0s, shared: true)
  held
}

pub fn Store.untie(self, tie: Tie) { io.remove(@tie_folder(tie)) }

// The sole right to work on one collector. The kernel ends it when its process does, so there are
// no process IDs or expiry times to go stale.
//
// It has two locks. This process keeps `lock` for the whole turn. It shares `script_lock` with the
// script's processes, which may outlive it. They may also close their copies, so that lock's folder
// names the mark of each script that wasn't seen to succeed.
pub type Turn {
  pub readonly collector: Text,
  lock: io.Lock,
  pub readonly script_lock: io.File,
  script_folder: Path,
  state_folder: Path,
  pub readonly broken_ties: List<Tie>,
}

// Why a collector's turn can't be taken: another command has it, or a script has left processes
// without being seen to succeed. Another user's is only listed if it has the script's mark.
// `tracked` means that the collector's processes may yet be stopped along with a script.
pub type Busy = taken | left_running(pids: List<Int>) | tracked

fn Store.turn_folder(self, collector: Str) -> Path { "{@folder}/{collector}.turn" }
fn Store.script_folder(self, collector: Str) -> Path { "{@folder}/{collector}.script" }
fn mark_path(script_folder: Path, mark: Int) -> Path { "{script_folder}/{mark}" }

// A turn is only ever taken under the site's lock, so one that's taken just to look keeps nobody
// out.
pub fn Store.take_turn(self, collector: Str) -> Turn {
  claim if succeeds { result.collector == collector }
  claim never uses files except [files.read, io.make_folders, io.lock, io.open, io.File.lock]

  // The turn keeps out other commands.
  claim if succeeds {
    any io.lock(path, _, is_shared) returned held {
      path == lock_path(@turn_folder(collector)) and not is_shared and held.file == result.lock.file
    }
  }

  // No process was found with an earlier script's lock, or with one of its marks.
  claim if succeeds {
    result.script_folder == @script_folder(collector)
      and (any io.lock(path, _, is_shared) returned _ {
        path == lock_path(result.script_folder) and not is_shared
      })
      and any io.list_names(listed) returned names {
        listed == result.script_folder and any marks.find_processes(sought, _) returned pids {
          sought == names and pids.is_empty()
        }
      }
  }

  held = make_and_try_lock(@turn_folder(collector)) else fail Busy.taken
  script_folder = @script_folder(collector)
  is_free = make_and_try_lock(script_folder) is not none
  script_lock = io.open(script_folder)
  locked = if is_free { none } else { some(file_details.metadata_of(script_lock).inode) }
  pids = marks.find_processes(io.list_names(script_folder), locked)
  if not is_free or not pids.is_empty() { fail Busy.left_running(pids) }

  broken_ties = @settled_ties(collector)

  // A shared lock is enough to fail the test above, and can be taken without write access.
  script_lock.lock(wait: 0s, shared: true)
  Turn { collector, lock: held, script_lock, script_folder, state_folder: @folder, broken_ties }
}

// Returns the collector's broken ties, or fails if it may still be being stopped, since one that
// ignores SIGTERM would pass its check meanwhile. From below the tracker, it will be tied again.
fn Store.settled_ties(self, collector: Str) -> List<Tie> {
  ties = @broken_ties().filter(tie => tie.collector == collector)
  for tie in ties {
    is_above = trackers.around_self().any(tracker => tracker.pid == tie.tracker.pid)
    if tie.tracker.is_running() and not is_above { fail Busy.tracked }
  }

  ties
}

// Fails if `take_turn` would, but unlocks the site before it looks through the processes. `found`
// keeps those that it finds, to save a search the next time.
pub fn Store.look_at_turn(take self, collector: Str, edit found: List<Int>) {
  if @is_taken(collector) { fail Busy.taken }
  _ = @settled_ties(collector)
  script_folder = @script_folder(collector)
  is_free = make_and_try_lock(script_folder) is not none
  locked = if is_free { none } else { some(file_details.metadata_of(io.open(script_folder)).inode) }
  sought = io.list_names(script_folder)
  _ = take self
  found = marks.find_again(found, sought, locked)
  if not is_free or not found.is_empty() { fail Busy.left_running(found) }
}

// Whether another command has this collector's turn.
pub fn Store.is_taken(self, collector: Str) -> Bool {
  claim never uses files except [io.exists, io.make_folders, io.lock]

  make_and_try_lock(@turn_folder(collector)) is none
}

// Call this before the script starts. It needs no sync, since no process survives a power failure.
pub fn Turn.record_mark(self, mark: Int, inherited: Int) {
  claim if succeeds {
    any io.make_folders(path, _) returned _ { path == mark_path(@script_folder, mark) }
  }

  io.make_folders(mark_path(@script_folder, mark), durable: false)

  // If other collectors' scripts started this wrapper, its script is part of their work. It won't
  // have their lock or the mark that it inherited, so they have to know it by the new one.
  for name in io.list_names(@state_folder) {
    folder: Path = "{@state_folder}/{name}"
    if name.ends_with(".script") and io.exists(mark_path(folder, inherited)) {
      io.make_folders(mark_path(folder, mark), durable: false)
    }
  }
}

// Call this once the script has succeeded. A collector that it restarted has inherited its lock and
// its mark, and would keep them forever.
pub fn Turn.forget_script(self) { io.remove_tree(@script_folder, durable: false) }

// Does what `forget_script` would have, had the script been seen to succeed. Only a person can tell
// a daemon from unfinished work, so it fails unless all that was left running is named. It also
// fails while a tracker is above any of that, since a tracker spares nothing.
pub fn Store.release(self, collector: Str, daemons: [Int]) {
  _turn = @take_turn(collector) catch Busy(busy) {
    :left_running(pids) = busy else fail busy
    if pids.is_empty() or not pids.all(pid => daemons.has(pid)) { fail busy }
    if pids.any(pid => not trackers.around(pid).is_empty()) { fail Busy.tracked }
    io.remove_tree(@script_folder(collector), durable: false)
    return
  }
}
