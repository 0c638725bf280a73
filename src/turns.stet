// Lets one command at a time work on a collector, and only once the last script's work has ended.
import file_details
import io
import ./locks { lock_path, make_and_try_lock }
import ./marks { Traces }
import ./store { Store }
import ./ties { Tie }
import ./trackers

// The sole right to work on one collector. The kernel ends it when its process does, so there are
// no process IDs or expiry times to go stale.
//
// It has two locks. This process keeps `lock` for the whole turn. It shares `script_lock` with the
// script's processes, which may outlive it. They may also close their copies, so that lock's folder
// names the mark of each script that wasn't seen to succeed.
pub type Turn {
  pub readonly collector: Text,
  lock: io.Lock,
  pub readonly script_lock: io.File,
  script_folder: Path,
  state_folder: Path,
  pub readonly broken_ties: List<Tie>,
}

// Why a collector's turn can't be taken: another command has it, or a script has left processes
// without being seen to succeed. Another user's is only listed if it has the script's mark.
// `tracked` means that the collector's processes may yet be stopped along with a script.
pub type Busy = taken | left_running(pids: List<Int>) | tracked

fn turn_path(locked: Store, collector: Str) -> Path { "{locked.folder}/{collector}.turn" }
fn script_path(locked: Store, collector: Str) -> Path { "{locked.folder}/{collector}.script" }
fn mark_path(script_folder: Path, mark: Int) -> Path { "{script_folder}/{mark}" }

// A turn is only ever taken under the site's lock, so one that's taken just to look keeps nobody
// out.
pub fn take_turn(locked: Store, collector: Str) -> Turn {
  claim if succeeds { result.collector == collector }
  claim never uses files except [files.read, io.make_folders, io.lock, io.open, io.File.lock]

  // The turn keeps out other commands.
  claim if succeeds {
    any io.lock(path, _, is_shared) returned held {
      path == lock_path(turn_path(locked, collector))
        and not is_shared
        and held.file == result.lock.file
    }
  }

  // No process was found with an earlier script's lock, or with one of its marks.
  claim if succeeds {
    result.script_folder == script_path(locked, collector)
      and (any io.lock(path, _, is_shared) returned _ {
        path == lock_path(result.script_folder) and not is_shared
      })
      and any io.list_names(listed) returned names {
        listed == result.script_folder and any marks.find_processes(sought) returned pids {
          sought.marks == names and pids.is_empty()
        }
      }
  }

  held = make_and_try_lock(turn_path(locked, collector)) else fail Busy.taken
  script_folder = script_path(locked, collector)
  traces = read_traces(script_folder)
  pids = marks.find_processes(traces)
  if is_unfinished(traces, pids) { fail Busy.left_running(pids) }

  broken_ties = ties.expect_settled(locked, collector)

  // A shared lock is enough to show in `read_traces`, and can be taken without write access.
  script_lock = io.open(script_folder)
  script_lock.lock(wait: 0s, shared: true)
  Turn {
    collector,
    lock: held,
    script_lock,
    script_folder,
    state_folder: locked.folder,
    broken_ties,
  }
}

// What the processes of this collector's earlier scripts can be known by.
fn read_traces(folder: Path) -> Traces {
  is_free = make_and_try_lock(folder) is not none
  locked_inode = if is_free { none } else { some(file_details.metadata_of(io.open(folder)).inode) }
  Traces { marks: io.list_names(folder), locked_inode }
}

// The lock counts even if no process was found with it, since it may be another user's.
fn is_unfinished(traces: Traces, found: [Int]) -> Bool {
  traces.locked_inode is not none or not found.is_empty()
}

// Fails if `take_turn` would, but unlocks the site before it looks through the processes. `found`
// keeps those that it finds, to save a search the next time.
pub fn expect_free(take locked: Store, collector: Str, edit found: List<Int>) {
  if is_taken(locked, collector) { fail Busy.taken }
  _ = ties.expect_settled(locked, collector)
  traces = read_traces(script_path(locked, collector))
  _ = take locked
  found = marks.find_again(found, traces)
  if is_unfinished(traces, found) { fail Busy.left_running(found) }
}

// Whether another command has this collector's turn.
pub fn is_taken(locked: Store, collector: Str) -> Bool {
  claim never uses files except [io.exists, io.make_folders, io.lock]

  make_and_try_lock(turn_path(locked, collector)) is none
}

// Call this before the script starts. It needs no sync, since no process survives a power failure.
pub fn Turn.record_mark(self, mark: Int, inherited: Int) {
  claim if succeeds {
    any io.make_folders(path, _) returned _ { path == mark_path(@script_folder, mark) }
  }

  io.make_folders(mark_path(@script_folder, mark), durable: false)

  // If other collectors' scripts started this wrapper, its script is part of their work. It won't
  // have their lock or the mark that it inherited, so they have to know it by the new one.
  for name in io.list_names(@state_folder) {
    folder: Path = "{@state_folder}/{name}"
    if name.ends_with(".script") and io.exists(mark_path(folder, inherited)) {
      io.make_folders(mark_path(folder, mark), durable: false)
    }
  }
}

// Call this once the script has succeeded. A collector that it restarted has inherited its lock and
// its mark, and would keep them forever.
pub fn Turn.forget_script(self) { io.remove_tree(@script_folder, durable: false) }

// Does what `forget_script` would have, had the script been seen to succeed. Only a person can tell
// a daemon from unfinished work, so it fails unless all that was left running is named. It also
// fails while a tracker is above any of that, since a tracker spares nothing.
pub fn release(locked: Store, collector: Str, daemons: [Int]) {
  if is_taken(locked, collector) { fail Busy.taken }
  traces = read_traces(script_path(locked, collector))
  pids = marks.find_processes(traces)
  if not is_unfinished(traces, pids) {
    // There's nothing to release, but it mustn't be said that a check can go ahead if it can't.
    _ = ties.expect_settled(locked, collector)
    return
  }

  if pids.is_empty() or not pids.all(pid => daemons.has(pid)) { fail Busy.left_running(pids) }
  if pids.any(pid => not trackers.around(pid).is_empty()) { fail Busy.tracked }
  io.remove_tree(script_path(locked, collector), durable: false)
}
