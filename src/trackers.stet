// Finds the trackers that could still stop a process.
//
// A script's tracker adopts whatever the script's processes orphan, so it stays above them all
// until it exits. If the script is stopped, it kills them all first.
import cli
import unix
import ./marks
import ./processes { Pid, ancestry, look_up, read_file }

// The start time tells it from a later process that has the same ID. `wrapper` is the parent that
// it had when it was found.
pub data Tracker { pid: Pid, start_time: Int, wrapper: Int }

// A tracker is written as three words, on a command line or in a file's name.
pub Tracker is cli.Cli {
  pid as "PID", start_time as "START-TIME", wrapper as "WRAPPER"
}

pub fn Tracker.words(self) -> List<Text> { ["{@pid}", "{@start_time}", "{@wrapper}"] }

pub fn Tracker.from_words(words: [Str]) -> Tracker? {
  [pid, start_time, wrapper] = words else return none
  Tracker {
    pid: try Pid.of(try pid.to_int()),
    start_time: try start_time.to_int(),
    wrapper: try wrapper.to_int(),
  }
}

pub fn Tracker.is_running(self) -> Bool {
  look_up(@pid)?.start_time == @start_time and is_tracker(@pid)
}

// If so, it's stopping its script, or is just about to.
pub fn Tracker.has_lost_wrapper(self) -> Bool {
  look_up(@pid) is some(process) and process.parent != @wrapper and @is_running()
}

// Returns the trackers of scripts that are above this process, or are this process, of any site.
pub fn around(pid: Int) -> List<Tracker> {
  var found = List<Tracker>(), child = pid
  for process in ancestry(pid) {
    if tracks_script(process.pid, child) {
      found.push(Tracker {
        pid: process.pid,
        start_time: process.start_time,
        wrapper: process.parent,
      })
    }

    child = process.pid
  }

  found
}

pub fn around_self() -> List<Tracker> { around(Process.pid()) }

// Any Stet program can have trackers, but only a script's has its lock. Only root can see that,
// so otherwise a marked child has to do, though it may be an orphan of some other script.
fn tracks_script(pid: Int, child: Int) -> Bool {
  if not is_tracker(pid) { return false }
  if read_file(pid, "/proc/{pid}/fdinfo/3") is some(details) { return details.contains("FLOCK") }
  read_file(pid, "/proc/{pid}/limits") is some(outer)
    and read_file(child, "/proc/{child}/limits") is some(inner)
    and marks.adds_mark(outer, inner)
}

// A zombie has no command line.
fn is_tracker(pid: Int) -> Bool {
  read_file(pid, "/proc/{pid}/cmdline") is some(words) and words.starts_with("stet-exec\0")
}
