// Finds a script's processes once nothing is watching them, because it failed or there was a kill.
//
// Each script is *marked* with a limit on file size of its own, a random one that's too large to
// matter. Unlike a descriptor, a session or a variable, that isn't lost by the usual ways of
// starting a helper. It's also public, so a team can see the mark on another team's processes.
import error
import exec
import io
import unix

// The mark is its `soft` limit. If there's a real limit already, this is within 0.1% below it.
pub fn new() -> exec.ResourceLimit {
  :ok(soft, hard) =
    Process.resource_limit(:file_size) else fail error.other("can't read the limit on file size")
  exec.ResourceLimit {
    resource: :file_size,
    soft: max(soft - 1 - Random.below(soft / 1024), 0),
    hard,
  }
}

// The site is locked during a search, so it can't go on forever.
const max_rounds = 1000

// Returns the running processes that have one of these marks.
pub fn find_processes(marks: [Text]) -> List<Int> {
  var found = List<Int>(), seen = Set<Int>()
  if marks.is_empty() { return found }

  for _ in 0..max_rounds {
    var may_have_missed = false
    for name in io.list_names("/proc") {
      pid = name.to_int() else continue
      if seen.has(pid) { continue }
      seen.add(pid)
      match examine(pid, marks) {
        :marked => found.push(pid)
        :unrelated => {}
        // It may have started another process since the list was made.
        :ended => may_have_missed = true
      }
    }

    // This very process should have been listed.
    if seen.is_empty() { fail error.other("/proc lists no processes") }
    if not may_have_missed { return found.sorted() }
  }

  fail error.other("processes are ending too quickly to tell whether a script is still running")
}

type Finding = marked | unrelated | ended

fn examine(pid: Int, marks: [Text]) -> Finding {
  {
    mark = field(io.read("/proc/{pid}/limits"), "Max file size") else return :ended
    if not marks.has(mark) { return :unrelated }

    // A zombie keeps its limits. So does a process whose first thread has left others running.
    status = io.read("/proc/{pid}/status")
    is_zombie = field(status, "State:") == "Z" and field(status, "Threads:") == "1"
    if is_zombie { :ended } else { :marked }
  } catch e {
    // With hidepid=1 it's another user's, which hidepid=2 wouldn't even have listed.
    if e.reason is :denied { return :unrelated }
    if io.exists("/proc/{pid}") { fail e }
    :ended
  }
}

// Returns the first word after this label, in one of the files of /proc.
fn field(contents: [u8], label: Str) -> Text? {
  for line in contents.split('\n') {
    rest = line.strip_prefix(label) else continue
    return (try rest.words().first()).utf8_lossy()
  }

  none
}
