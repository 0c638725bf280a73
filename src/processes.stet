// Reads about processes in /proc, where any of them may end at any moment.
import io

pub type Pid = Int where it > 0

pub data Entry { pid: Pid, parent: Int, terminal: Int, start_time: Int }

// This process, its parent and so on, for as far as they can be seen.
pub fn ancestry(pid: Int) -> List<Entry> {
  var line = List<Entry>(), next = pid
  while next > 0 {
    if look_up(next) is some(process) {
      line.push(process)
      next = process.parent
      continue
    }

    // Unless it's hidden, it has just ended, and its child has a new parent.
    if not (line.last() is some(child) and look_up(child.pid)?.parent != next) { break }
    next = (line.pop() else panic("it has a last")).pid
  }

  line
}

pub fn look_up(pid: Int) -> Entry? {
  stat = try read_file(pid, "/proc/{pid}/stat")

  // They follow the program's name, which is in parentheses and may have anything in it.
  fields = (try stat.cut_last(')').1).words().list()
  Entry {
    pid: try Pid.of(pid),
    parent: try fields.get(1)?.to_int(),
    terminal: try fields.get(4)?.to_int(),
    start_time: try fields.get(19)?.to_int(),
  }
}

// Returns none if the process has gone, has no such file, or keeps it from this user.
pub fn read_file(pid: Int, file: Path) -> List<u8>? {
  io.read(file) catch e {
    if e.reason is not :missing { _ = why_unreadable(pid, e) }
    none
  }
}

pub type Unreadable = private | gone

// Explains an error in reading one of a process's files, or else fails with it.
pub fn why_unreadable(pid: Int, problem: io.Error) -> Unreadable {
  if problem.reason is :denied { return :private }
  if io.exists("/proc/{pid}") { fail problem }
  :gone
}

// Returns the first word after this label, in one of the files of /proc.
pub fn field(contents: [u8], label: Str) -> Text? {
  for line in contents.split('\n') {
    rest = line.strip_prefix(label) else continue
    return (try rest.words().first()).utf8_lossy()
  }

  none
}
