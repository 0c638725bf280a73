// Runs the operator's programs.
import exec
import ./site { Collector }

// How a program ended. A failure is worded to follow its name, as in "was killed by signal 9".
pub type Ending = succeeded | failed(how: Text)

// The check runs in the site's folder. Whatever it leaves running is killed.
pub fn run_check(folder: Path, name: Str, collector: Collector) -> Ending {
  options = exec.Start {
    output: :inherit,
    error: :inherit,
    folder,
    settings: [collector_variable(name)],
    group: :tree(0s),
  }

  timeout = Duration.from_seconds(collector.check_seconds)
  finished = exec.run(command_of(collector.check), options, timeout) catch e { e.result }
  ending_of(finished.status)
}

fn collector_variable(name: Str) -> exec.EnvVar { exec.any_env("SAFE_OFFLINE_COLLECTOR", name) }

fn command_of(words: [Text]) -> Command { exec.any_program(words[0], words[1..]) }

fn ending_of(status: exec.ExitStatus) -> Ending {
  match status {
    :exited(0) => :succeeded
    :exited(code) => :failed("exited with code {code}")
    :killed(signal) => :failed("was killed by signal {signal}")
    :timed_out => :failed("took too long")
    :canceled => :failed("was interrupted")
    :needs_terminal => :failed("needed a terminal")
    :too_large => :failed("wrote too much")
    :not_runnable => :failed("isn't a program")
    :failed(cause) => :failed("couldn't be run: {cause}")
  }
}
