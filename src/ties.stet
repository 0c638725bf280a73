// A collector that's worked on from inside another script may be killed if that script is stopped,
// so it's *tied* to the script's tracker. A tie is a folder, which is kept locked by a *witness*: a
// process below that tracker, which is killed along with the rest. If the witness outlives the
// tracker, it removes the tie. So a tie that isn't locked is *broken*, and its collector may be
// dead. So is one whose tracker has lost its wrapper, since the witness takes a moment to die.
//
// `Store.load` counts a collector with a broken tie as down, until `renew` saves that as an outage.
import error
import exec
import io
import ./locks { make_and_try_lock, try_lock }
import ./outcomes { Exit }
import ./programs
import ./store { Store }
import ./trackers { Tracker }
import ./turns { Busy, Turn }

pub data Tie { collector: Text, tracker: Tracker }

// These are both its witness's operands and, joined by "+", the name of its folder.
fn Tie.words(self) -> List<Text> { [@collector] + @tracker.words() }

fn Tie.from_folder_name(name: Str) -> Tie? {
  (collector, some(rest)) = name.cut('+') else return none
  Tie { collector, tracker: try Tracker.from_words(rest.split('+').list()) }
}

fn ties_folder(locked: Store) -> Path { "{locked.folder}/ties" }

fn Tie.folder(self, locked: Store) -> Path { "{ties_folder(locked)}/{@words().join("+")}" }

// Call this before working on a collector. Its broken ties give way to a saved outage, and if it's
// down, it's tied to each script that this command is inside.
pub fn renew(folder: Path, turn: Turn) {
  around = trackers.around_self()
  if around.is_empty() and turn.broken_ties.is_empty() { return }

  locked = store.lock(folder)
  recorded = locked.load()
  if not recorded.outages.has(turn.collector) { return }
  locked.save(recorded)
  for tie in turn.broken_ties { untie(locked, tie) }

  wanted = around.map(tracker => Tie { collector: turn.collector, tracker })
  witness_locks = wanted.map(tie => make(locked, tie))
  _ = take locked
  for index, tie in wanted {
    if witness_locks[index] is some(held) { start_witness(folder, tie, held) }
  }
}

// Returns the lock to give a witness, or none if this tie has one already.
fn make(locked: Store, tie: Tie) -> io.File? {
  if make_and_try_lock(tie.folder(locked)) is none { return none }
  held = io.open(tie.folder(locked))
  held.lock(wait: 0s, shared: true)
  held
}

fn start_witness(folder: Path, tie: Tie, held: io.File) {
  command: List<Text> = [exec.path_argument(folder), "witness", "--"]
  if not programs.start_copy(command + tie.words(), held) {
    fail error.other("can't start a process to watch over {tie.collector}")
  }
}

// The `witness` command. It inherits the tie's lock, and keeps it until it ends.
pub fn witness(folder: Path, tie: Tie) -> Exit {
  if not programs.outlives(tie.tracker) { return :script_failed }
  locked = store.lock(folder)
  if find_broken(locked).has(tie) { fail error.other("only run and check may start a witness") }
  untie(locked, tie)
  :ok
}

pub fn untie(locked: Store, tie: Tie) { io.remove(tie.folder(locked)) }

pub fn find_broken(locked: Store) -> List<Tie> {
  claim never uses files except [files.read, io.lock]

  names = io.list_names(ties_folder(locked)) catch io.Error { reason: :missing, .. } { return [] }
  names
    .filter_map(name => Tie.from_folder_name(name))
    .filter(tie => try_lock(tie.folder(locked)) is not none or tie.tracker.has_lost_wrapper())
}

pub fn find_broken_for(locked: Store, collector: Str) -> List<Tie> {
  find_broken(locked).filter(tie => tie.collector == collector)
}

// Returns the collector's broken ties, or fails if it may still be being stopped, since one that
// ignores SIGTERM would pass its check meanwhile. From below the tracker, it will be tied again.
pub fn expect_settled(locked: Store, collector: Str) -> List<Tie> {
  broken = find_broken_for(locked, collector)
  for tie in broken {
    is_above = trackers.around_self().any(tracker => tracker.pid == tie.tracker.pid)
    if tie.tracker.is_running() and not is_above { fail Busy.tracked }
  }

  broken
}

// The outage of a collector with a broken tie has this reason, and dates from `made_at`.
pub const outage_reason = "it was restored inside a script that has been stopped"

pub fn made_at(locked: Store, tie: Tie) -> Moment {
  folder = tie.folder(locked)
  (io.stat(folder) else fail error.other("{folder} has gone")).modified.moment()
}
