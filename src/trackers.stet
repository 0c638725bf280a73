// Finds the trackers that could still stop a process.
//
// A script's tracker adopts whatever the script's processes orphan, so it stays above them all
// until it exits. If the script is stopped, it kills them all first.
import io
import unix
import ./marks

// The start time tells it from a later process that has the same ID. `wrapper` is the parent that
// it had when it was found.
pub data Tracker { pid: Pid, start_time: Int, wrapper: Int }

pub type Pid = Int where it > 0

pub fn Tracker.is_running(self) -> Bool {
  look_up(@pid)?.start_time == @start_time and is_tracker(@pid)
}

// If so, it's stopping its script, or is just about to.
pub fn Tracker.has_lost_wrapper(self) -> Bool {
  look_up(@pid) is some(process) and process.parent != @wrapper and @is_running()
}

// Returns the trackers of scripts that are above this process, or are this process, of any site.
pub fn around(pid: Int) -> List<Tracker> {
  var found = List<Tracker>(), child = pid
  for process in ancestry(pid) {
    if tracks_script(process.pid, child) {
      found.push(Tracker {
        pid: process.pid,
        start_time: process.start_time,
        wrapper: process.parent,
      })
    }

    child = process.pid
  }

  found
}

pub fn around_self() -> List<Tracker> { around(Process.pid()) }

// Whether this process has a controlling terminal, which a check's tracker would pass on.
pub fn has_terminal() -> Bool { look_up(Process.pid()) is some(own) and own.terminal != 0 }

// Any Stet program can have trackers, but only a script's has its lock. Only root can see that,
// so otherwise a marked child has to do, though it may be an orphan of some other script.
fn tracks_script(pid: Int, child: Int) -> Bool {
  if not is_tracker(pid) { return false }
  if read_file(pid, "/proc/{pid}/fdinfo/3") is some(details) { return details.contains("FLOCK") }
  read_file(pid, "/proc/{pid}/limits") is some(outer)
    and read_file(child, "/proc/{child}/limits") is some(inner)
    and marks.adds_mark(outer, inner)
}

// A zombie has no command line.
fn is_tracker(pid: Int) -> Bool {
  read_file(pid, "/proc/{pid}/cmdline") is some(words) and words.starts_with("stet-exec\0")
}

data Entry { pid: Pid, parent: Int, terminal: Int, start_time: Int }

// This process, its parent and so on, for as far as they can be seen.
fn ancestry(pid: Int) -> List<Entry> {
  var line = List<Entry>(), next = pid
  while next > 0 {
    if look_up(next) is some(process) {
      line.push(process)
      next = process.parent
      continue
    }

    // Unless it's hidden, it has just ended, and its child has a new parent.
    if not (line.last() is some(child) and look_up(child.pid)?.parent != next) { break }
    next = (line.pop() else panic("it has a last")).pid
  }

  line
}

fn look_up(pid: Int) -> Entry? {
  stat = try read_file(pid, "/proc/{pid}/stat")

  // They follow the program's name, which is in parentheses and may have anything in it.
  fields = (try stat.cut_last(')').1).words().list()
  Entry {
    pid: try Pid.of(pid),
    parent: try fields.get(1)?.to_int(),
    terminal: try fields.get(4)?.to_int(),
    start_time: try fields.get(19)?.to_int(),
  }
}

// Returns none if the process has gone, or keeps this file from this user.
fn read_file(pid: Int, file: Path) -> List<u8>? {
  io.read(file) catch e {
    if not (e.reason is :missing | :denied) and io.exists("/proc/{pid}") { fail e }
    none
  }
}
