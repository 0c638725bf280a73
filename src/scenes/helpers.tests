// What the tests in this folder share. They run the real main on a simulated machine.
import exec { Script }
import json
import server/scenarios {
  CommandResult, HostProcess, read_file, run_command, start_command, write_file,
}
import ../coverage
import ../ledger
import ../main
import ../report
import ../site

with scenarios

// Soweto needs one of a and b. Benoni needs two of b, c and d.
pub const coverage_map = """
  \{
    "collectors": \{
      "a": \{"check": ["probe", "a"]},
      "b": \{"check": ["probe", "b"]},
      "c": \{"check": ["probe", "c"]},
      "d": \{"check": ["probe", "d"], "check_seconds": 5}
    },
    "substations": \{
      "Soweto": \{"required": 1, "collectors": ["a", "b"]},
      "Benoni": \{"required": 2, "collectors": ["b", "c", "d"]}
    }
  }
  """

pub fn with_site(scene: fn()) {
  files: [(Str, [u8])] = [
    ("site/coverage.json", coverage_map),
    ("site/power-cuts.json", "\{}"),
    ("/proc/1/limits", "Max file size  unlimited  unlimited  bytes\n"),
    ("/proc/1/fdinfo/0", "pos:\t0\n"),
  ]

  scenarios.run(main.main, autostart: false, files: files, () => {
    Exec.register("probe", Script {})
    Exec.register("patch", Script { steps: [:sleep(10m)] })
    Exec.register("fail", Script { code: 9 })
    expect tool("init") == CommandResult {}
    scene()
  })
}

pub fn tool(arguments: Str) -> CommandResult { run_command("site {arguments}") }

pub fn expect_error(arguments: Str, message: Str) {
  outcome = tool(arguments)
  expect outcome.exit_code == 2 and outcome.stderr.contains(message)
}

pub fn edit_map(old_text: Str, new_text: Str) {
  expect coverage_map.contains(old_text)
  write_file("site/coverage.json", coverage_map.replace(old_text, new_text))
}

// Replaces the map with one of these substations, each with how many of its collectors it requires.
// Every collector's check is `probe`.
pub fn write_map(substations: [(Str, Size, [Str])]) {
  var map = site.CoverageMap { collectors: Map(), substations: Map() }
  for (name, required, members) in substations {
    var collectors = Set<Text>()
    for member in members {
      collectors.add(member)
      map.collectors[member] = site.Collector { check: ["probe"] }
    }

    map.substations[name] = coverage.Substation { required, collectors }
  }

  write_file("site/coverage.json", json.encode(map))
}

// Schedules a one-hour cut for each of these collectors, and returns when it starts.
pub fn schedule_cut(collectors: [Str], starts_in: Duration) -> Text {
  from = (Clock.now() + starts_in).round_down(1s)
  cut = "[\{\"from\": \"{from}\", \"until\": \"{from + 1h}\"}]"
  write_file("site/power-cuts.json", "\{{collectors.map(name => "\"{name}\": {cut}").join(",")}}")
  report.format_time(from)
}

// Now Benoni can spare both c and d, except during b's cut. Returns when that starts.
pub fn schedule_later_clash() -> Text {
  edit_map(`"required": 2`, `"required": 1`)
  schedule_cut(["b"], 2h)
}

// Books a slot that starts this long from now.
pub fn book(collector: Str, starts_in: Duration, length: Str) -> CommandResult {
  from = (Clock.now() + starts_in).round_down(1s)
  tool("book {collector} --for {length} --reason kernel --from {from}")
}

// Books a for an hour from a minute ahead, and starts a run that has a minute to spare in that.
pub fn wait_for_slot() -> HostProcess {
  expect book("a", 1m, "1h").stdout.starts_with("1 ")
  start_command("site run a --for 59m --booking 1 -- patch")
}

pub fn is_down(collector: Str) -> Bool {
  status = tool("status")
  expect status.exit_code == 0
  status.stdout.lines().any(line => line.starts_with("{collector} is down"))
}

pub fn is_booked(number: Int) -> Bool {
  status = tool("status")
  expect status.exit_code == 0
  status.stdout.contains("Booking {number}:")
}

pub fn recorded() -> ledger.Ledger {
  contents = read_file("site/state/outages.json") else panic("init wrote it")
  json.decode_saved<ledger.Ledger>(contents)
}

pub const sleeping = "State:\tS (sleeping)\nThreads:\t1\n"

// Has /proc show a process 77 with the first script's mark and this status.
pub fn show_helper(status: Str) {
  mark = Exec.start_settings[0].limits[0].soft
  write_file("/proc/77/limits", "Max cpu time  9  9  seconds\nMax file size  {mark}  unlimited\n")
  write_file("/proc/77/status", status)
}
