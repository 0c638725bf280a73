// safe-offline SITE COMMAND
//
// Reads the command line, and turns each command's outcome into a message and an exit code.
import cli
import io
import system
import ./coverage { Window }
import ./report
import ./site

// Takes a collector offline only while every substation keeps enough coverage.
data Options {
  site: cli.File,  // the folder that has coverage.json and power-cuts.json
  command: Command,
}

type Command =
  | ask(collector: Text, Request)  // say whether a collector could be taken offline now

data Request {
  duration: Length,  // how long the script and the health check may take, such as 45m
}

type Length = Duration where it > 0s, "has to be longer than 0s"

Options is cli.Cli { site as "SITE", command as "COMMAND" }
Request is cli.Cli { duration as "--for DURATION" }

table Exit | code: u8 {
  ok       | 0
  error    | 2
  refused  | 3
}

fn ask(folder: Path, collector: Str, duration: Length) -> Exit {
  map = site.read_map(folder)
  map.expect_collector(collector, "the command")
  cuts = site.read_power_cuts(folder, map)
  now = Clock.now()
  window = Window { from: now, until: now + duration }
  shortages = coverage.shortages_without(collector, map.substations, Set(), cuts, window)
  for shortage in shortages {
    substation = map.substations[shortage.substation]
    text = report.describe_shortage(shortage, substation, collector, Set(), cuts)
    tell("refused: it would leave {text}")
  }

  if not shortages.is_empty() { return :refused }
  tell("{collector} could be taken offline now, but nothing is reserved")
  :ok
}

// Messages go to standard error, since standard output belongs to the script.
fn tell(message: Str) { io.print_error("safe-offline: {message}") }

fn perform(options: Options) -> Exit {
  folder = options.site.path()
  match options.command {
    :ask(collector, request) => ask(folder, collector, request.duration)
  }
}

fn main() -> u8 {
  options = cli.read<Options>("safe-offline") catch e { return cli.report(e) }
  exit = perform(options) catch e {
    tell("{e}")
    return Exit.error.code
  }

  exit.code
}
