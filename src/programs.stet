// Runs the operator's programs.
part relay

import error
import exec
import io
import net
import queue
import sockets
import tasks
import unix
import ./marks
import ./processes
import ./report { tell }
import ./site { Collector }
import ./trackers { Tracker }
import ./turns { Turn }

// How long an interrupted script has to clean up, between SIGTERM and SIGKILL.
const grace = 10s

// How a program ended. A failure is worded to follow its name, as in "was killed by signal 9".
pub type Ending = succeeded | failed(how: Text)

// The command has exactly these words, or else was rejected and can't start.
spec fn is_command_for(words: [Text], command: Command) -> Bool {
  argv = exec.argv_of(command)
  argv.is_empty()
    or (argv.size == words.size and every at in 0..words.size { argv[at] == words[at].bytes })
}

spec fn names_collector(start: exec.Start, name: Str) -> Bool {
  start.settings is [variable]
    and variable.name == "SAFE_OFFLINE_COLLECTOR"
    and variable.value == name
}

// A run also fails if it had to kill something that the program left behind.
spec fn has_exited_with(code: Int) -> Bool {
  (any exec.run returned finished { finished.status == :exited(code) })
    or (any exec.run failed problem { problem.result.status == :exited(code) })
}

// Fails if the script couldn't be started, so that a typing mistake doesn't cost an outage.
pub fn expect_runnable(script: [Text]) {
  claim never uses programs except [exec.check_exists]

  exec.check_exists(command_of(script)) catch e { fail error.other("can't run {script[0]}: {e}") }
}

// Unless it can be started before `start_by`, the script fails without running.
pub fn run_script(script: [Text], turn: Turn, start_by: Moment) -> Ending {
  claim never uses programs except [exec.run, Exec.from_file]
  claim exec.run.calls.size <= 1
  claim before exec.run(command, start) {
    is_command_for(script, command) and names_collector(start, turn.collector)
  }

  claim if succeeds { (result is :succeeded) == has_exited_with(0) }

  // The script can be found by its mark from before it starts until it has been seen to succeed.
  // After any other ending, nothing says that it had waited for its own work.
  claim before exec.run(_, start) {
    start.limits is [limit]
      and limit.resource is :file_size
      and last Turn.record_mark(marked, mark, _) returned _
      and marked.collector == turn.collector
      and mark == limit.soft
  }

  claim before io.remove_tree { has_exited_with(0) }

  // Printing and files can block for any length of time, so neither comes between the look at the
  // clock and the start.
  claim before exec.run { last Clock.now returned now and now < start_by }
  claim before Turn.record_mark { Clock.now never called }
  claim never uses files except [Turn.record_mark, Turn.forget_script, exec.run]
  claim never uses Log except [exec.run]
  claim never uses Stdout except [exec.run]

  lock = match Exec.from_file(turn.script_lock.handle, 0) {
    :ok(descriptor) => descriptor
    :failed(cause) => return ending_of(:failed(cause))
  }

  inherited = marks.inherited()
  mark = marks.new(inherited)
  turn.record_mark(mark.soft, inherited.soft)
  options = exec.Start {
    input: :inherit,
    output: :inherit,
    error: :inherit,
    settings: [collector_variable(turn.collector)],
    // If the script is killed, so is all that it started. If it exits, a collector that it has
    // restarted keeps running.
    group: :tree_until_exit,
    // If this process is killed, the script is stopped too, and holds the lock until it has gone.
    // Otherwise a check could pass just before the script stops the collector.
    extra_fds: [lock.id()],
    parent_death_signal: :term,
    ends_group: :after(grace),
    // The process that does the stopping may be killed too.
    limits: [mark],
  }

  (ended, _) = sockets.until_signal([:term, :int, :hup], grace * 3, () => {
    if Clock.now() >= start_by { return none }
    stop = exec.StopOptions { grace }
    some((exec.run(command_of(script), options, stop: stop) catch e { e.result }).status)
  })

  status = ended else return :failed("wasn't started, as it was too late for the time granted")
  if status is :exited(0) { turn.forget_script() }
  ending_of(status)
}

// The check runs in the site's folder. Whatever it leaves running is killed. It borrows the turn,
// so that no script can start meanwhile.
pub fn run_check(folder: Path, turn: Turn, collector: Collector, context: CheckContext) -> Ending {
  claim never uses programs except [exec.run]
  claim exec.run.calls.size <= 1
  claim before exec.run(command, start, limit) {
    is_command_for(
      if context.has_terminal { detach + collector.check } else { collector.check },
      command,
    )
      and start.folder == folder
      and names_collector(start, turn.collector)
      and limit == Duration.from_seconds(collector.check_seconds)
  }

  claim (result is :succeeded) == has_exited_with(0)

  options = exec.Start {
    output: context.streams.output,
    error: context.streams.error,
    folder,
    settings: [collector_variable(turn.collector)],
    group: :tree(0s),
  }

  words = if context.has_terminal { detach + collector.check } else { collector.check }
  timeout = Duration.from_seconds(collector.check_seconds)
  finished = exec.run(command_of(words), options, timeout) catch e { e.result }
  ending_of(finished.status)
}

pub data CheckContext { has_terminal: Bool, streams: Streams }

// Whether this process has a controlling terminal, which a check would inherit.
pub fn has_terminal() -> Bool {
  processes.look_up(Process.pid()) is some(own) and own.terminal != 0
}

// A `:tree` can't have a session of its own, so it takes another process to keep a check from
// /dev/tty. That's this program's `detach` command, which calls `run_detached`.
const detach: List<Text> = ["/proc/self/exe", ".", "detach", "--"]

// Runs a program with no controlling terminal, and ends in the same way, or else with 127.
pub fn run_detached(words: [Text]) -> u8 {
  claim never uses programs except [exec.run]
  claim exec.run.calls.size <= 1
  claim before exec.run(command) { is_command_for(words, command) }
  claim (result == 0) == has_exited_with(0)

  options = exec.Start { output: :inherit, error: :inherit, group: :new_session }
  (status, _) = sockets.until_signal([:term], grace, () => {
    (exec.run(command_of(words), options) catch e { e.result }).status
  })

  if status is :exited(code) and u8.of(code) is some(same) { return same }
  if status is :killed(number) and unix.SignalKind.of_number(number) is some(signal) {
    Signals.exit_with_signal(signal)
  } else if status is not :canceled and ending_of(status) is :failed(how) {
    tell("{words[0]} {how}")
  }

  127
}

// Starts a copy of this program, which keeps the lock and outlives this process. Returns true once
// that has printed something, as it does in `outlives`, or false if it didn't start.
pub fn start_copy(arguments: [Text], held: io.File) -> Bool {
  claim never uses programs except [exec.start_detached, Exec.from_file, Exec.stream]

  :ok(lock) = Exec.from_file(held.handle, 0) else fail error.other("can't pass on a lock")
  inherited = marks.inherited()
  options = exec.Start {
    argv0: "safe-offline",
    output: :pipe,
    group: :new_session,
    extra_fds: [lock.id()],
    // Without a mark, it isn't taken for a script's unfinished work.
    limits: [exec.ResourceLimit { ..inherited, soft: inherited.hard }],
  }

  var ready = List<u8>()
  exec.start_detached(exec.any_program("/proc/self/exe", arguments), options) is :started(child)
    and Exec.stream(child, :output) is some(output)
    and Net.read(output, edit ready, 1) is :ok(_)
}

// Returns true once the tracker has exited, or false as soon as it sends SIGTERM. A script may have
// left that ignored, which a collector could undo, so this prints a line once it's listening.
pub fn outlives(tracker: Tracker) -> Bool {
  sockets.receive_signals([:term], signals => {
    io.write_stdout("\n")
    tasks.cancel_when(
      () => signals.next() is none,
      () => {
        _ = ProcessControl.wait_for_exit(tracker.pid, tracker.start_time)
      },
    )
  }) and not tracker.is_running()
}

fn collector_variable(name: Str) -> exec.EnvVar { exec.any_env("SAFE_OFFLINE_COLLECTOR", name) }

fn command_of(words: [Text]) -> Command { exec.any_program(words[0], words[1..]) }

fn ending_of(status: exec.ExitStatus) -> Ending {
  claim (result is :succeeded) == (status is :exited(0))

  match status {
    :exited(0) => :succeeded
    :exited(code) => :failed("exited with code {code}")
    :killed(signal) => :failed("was killed by signal {signal}")
    :timed_out => :failed("took too long")
    :canceled => :failed("was interrupted")
    :needs_terminal => :failed("needed a terminal")
    :too_large => :failed("wrote too much")
    :not_runnable => :failed("isn't a program")
    :failed(cause) => :failed("couldn't be run: {cause}")
  }
}
