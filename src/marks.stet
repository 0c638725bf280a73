// Finds a script's processes once nothing is watching them, because it failed or there was a kill.
//
// Each script is *marked* with a limit on file size of its own, a random one that's too large to
// matter. Unlike a descriptor, a session or a variable, that isn't lost by the usual ways of
// starting a helper. It's also public, so a team can see the mark on another team's processes.
import error
import exec
import io
import unix
import ./processes { field }

// This process's limit on file size. If a script started it, the `soft` one is that script's mark.
pub fn inherited() -> exec.ResourceLimit {
  :ok(soft, hard) =
    Process.resource_limit(:file_size) else fail error.other("can't read the limit on file size")
  exec.ResourceLimit { resource: :file_size, soft, hard }
}

// The mark is its `soft` limit. If there's a real limit already, this is within 0.1% below it.
pub fn new(limit: exec.ResourceLimit) -> exec.ResourceLimit {
  exec.ResourceLimit { ..limit, soft: max(limit.soft - 1 - Random.below(limit.soft / 1024), 0) }
}

// Given the /proc/PID/limits of a process and of its child, whether the child has been marked.
pub fn adds_mark(parent_limits: [u8], child_limits: [u8]) -> Bool {
  file_size_limit(parent_limits) is some(limit)
    and file_size_limit(child_limits) is some(mark)
    and limit / 2 < mark < limit
}

fn file_size_limit(limits: [u8]) -> Int? {
  soft = try field(limits, "Max file size")
  if soft == "unlimited" { unix.unlimited } else { soft.to_int() }
}

// The site is locked during a search, so it can't go on forever.
const max_rounds = 1000

// What a script's processes can be known by: any of these marks, or a lock on the folder that has
// this inode. Only root can see that another user's process has a lock.
pub data Traces { marks: List<Text>, locked_inode: Int? }

// Returns the running processes that have any of these traces.
pub fn find_processes(traces: Traces) -> List<Int> {
  var found = List<Int>(), seen = Set<Int>()
  if traces.marks.is_empty() and traces.locked_inode is none { return found }

  for _ in 0..max_rounds {
    var may_have_missed = false
    for name in io.list_names("/proc") {
      pid = name.to_int() else continue
      if seen.has(pid) { continue }
      seen.add(pid)
      match examine(pid, traces) {
        :left_running => found.push(pid)
        :unrelated => {}
        // It may have started another process since the list was made.
        :ended => may_have_missed = true
      }
    }

    // This very process should have been listed.
    if seen.is_empty() { fail error.other("/proc lists no processes") }
    if not may_have_missed { return found.sorted() }
  }

  fail error.other("processes are ending too quickly to tell whether a script is still running")
}

// Returns those of the processes that were found before that are still running. If there are none,
// it searches again.
pub fn find_again(found: [Int], traces: Traces) -> List<Int> {
  left = found.filter(pid => examine(pid, traces) is :left_running)
  if left.is_empty() { find_processes(traces) } else { left }
}

type Finding = left_running | unrelated | ended

fn examine(pid: Int, traces: Traces) -> Finding {
  {
    mark = field(io.read("/proc/{pid}/limits"), "Max file size") else return :ended
    is_related =
      traces.marks.has(mark) or (traces.locked_inode is some(inode) and has_lock(pid, inode))
    if not is_related { return :unrelated }

    // A zombie keeps its limits. So does a process whose first thread has left others running.
    status = io.read("/proc/{pid}/status")
    is_zombie = field(status, "State:") == "Z" and field(status, "Threads:") == "1"
    if is_zombie { :ended } else { :left_running }
  } catch e {
    match processes.why_unreadable(pid, e) {
      // It's another user's, whose locks are private. With hidepid, so are its limits.
      :private => :unrelated
      :gone => :ended
    }
  }
}

// A lock is shown with its descriptor, as in "lock: 1: FLOCK ADVISORY READ 2400 fe:00:INODE 0 EOF".
fn has_lock(pid: Int, inode: Int) -> Bool {
  io.list_names("/proc/{pid}/fdinfo").any(descriptor => {
    details = io.read("/proc/{pid}/fdinfo/{descriptor}") catch io.Error { reason: :missing, .. } {
      return false  // It has just been closed.
    }

    details.split('\n').any(line => line.starts_with("lock:") and line.contains(":{inode} "))
  })
}
