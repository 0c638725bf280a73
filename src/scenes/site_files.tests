// The map, the schedule and the record of outages, and what happens if one is wrong or lost.
import exec { Script }
import server/scenarios { read_file, remove_file, start_command, wait, write_file }
import ./helpers { edit_map, expect_error, tool, with_site, write_map }

with scenarios

test "a cut's times may be in South African time" {
  with_site(() => {
    cut = `{"from": "2100-06-01T18:00:00+02:00", "until": "2100-06-01T20:30:00+02:00"}`
    write_file("site/power-cuts.json", "\{\"b\": [{cut}]}")
    expect tool("ask a --for 2000000h").stderr.contains("dark at 2100-06-01T16:00:00Z")
  })
}

test "a collector that's listed twice doesn't count twice" {
  with_site(() => {
    edit_map(`["b", "c", "d"]`, `["b", "c", "c"]`)
    expect_error("ask b --for 1h", "coverage.json")
  })
}

table MapMistake      | was: Str         | now: Str         | message: Str {
  unknown_collector   | `["a", "b"]`     | `["a", "z"]`     | "coverage.json names z"
  misspelled_field    | `"required": 1`  | `"requires": 1`  | "requires"
  negative            | `"required": 1`  | `"required": -1` | "required"
  repeated_substation | `"Benoni"`       | `"Soweto"`       | "coverage.json"
  no_check            | `["probe", "a"]` | `[]`             | "has to name a program"
  path_as_name        | `"a": {`         | `"../a": {`      | "may only have letters"
}

test "a mistake in the map grants nothing" {
  with_site(() => {
    mistake = each(MapMistake.all)
    edit_map(mistake.was, mistake.now)
    expect_error("ask c --for 1h", mistake.message)
  })
}

table ScheduleMistake | text: Str            | message: Str {
  empty               | ""                   | "power-cuts.json"
  truncated           | `{"a": [`            | "power-cuts.json"
  unknown_collector   | `{"z": []}`          | "power-cuts.json names z"
  repeated_collector  | `{"a": [], "a": []}` | "power-cuts.json"
  backward            | `{"a": [{"from": "2027-01-02T00:00:00Z", "until": "2027-01-01T00:00:00Z"}]}` | "has to end after"
  no_time_zone        | `{"a": [{"from": "2027-01-01T00:00:00", "until": "2027-01-02T00:00:00"}]}` | "from"
}

test "a mistake in the schedule grants nothing" {
  with_site(() => {
    mistake = each(ScheduleMistake.all)
    write_file("site/power-cuts.json", mistake.text)
    expect_error("ask c --for 1h", mistake.message)
  })
}

test "a script isn't run if the schedule misspells a collector" {
  with_site(() => {
    write_file("site/power-cuts.json", `{"bb": []}`)
    outcome = tool("run a --for 1h -- patch")
    expect outcome.exit_code == 2 and outcome.stdout == "" and outcome.stderr.contains("bb")
    expect Exec.calls.is_empty()
  })
}

test "a missing file grants nothing" {
  with_site(() => {
    file = each("coverage.json", "power-cuts.json", "state/outages.json")
    remove_file("site/{file}")
    expect_error("ask c --for 1h", file)
  })
}

test "a damaged ledger grants nothing, and is left as it is" {
  with_site(() => {
    overflowing = `{"outages": {}, "last_revision": 9223372036854775807}`
    damaged = each("", "\{}", `{"outages": {"a"`, overflowing)
    write_file("site/state/outages.json", damaged)
    expect_error("ask c --for 1h", "outages.json")
    expect_error("down c --reason fire", "outages.json")
    expect_error("init", "already exists")
    expect read_file("site/state/outages.json") == damaged
  })
}

test "renaming a collector that's down doesn't make it available" {
  with_site(() => {
    expect tool("down a --reason fire").exit_code == 0
    edit_map(`"a"`, `"renamed"`)
    expect_error("ask b --for 1h", "outages.json names a")
    expect_error("status", "outages.json names a")
  })
}

test "a site that has never had a booking keeps its record as it did before there were any" {
  with_site(() => {
    expect read_file("site/state/outages.json") == `{"outages":{},"last_revision":0}` + "\n"
  })
}

test "losing the record of outages doesn't bring back a collector that's being patched" {
  with_site(() => {
    patching = start_command("site run a --for 1h -- patch")
    wait(1m)
    remove_file("site/state/outages.json")
    expect tool("init").exit_code == 0
    expect tool("check a").exit_code == 3
    for name in ["b", "c", "d"] { expect tool("check {name}").exit_code == 0 }
    expect tool("run b --for 1h -- patch").exit_code == 3
    expect patching.wait_for_exit(1h) == 0
    expect tool("ask b --for 1h").exit_code == 0
  })
}

test "a site that has lost its record is started again, checked, patched and reported on" {
  with_site(() => {
    write_map([("Orlando", 1, ["a", "b"])])
    remove_file("site/state/outages.json")
    write_file("site/state/leftover", "x\n")
    Exec.register("probe", Script { steps: [:stdout("healthy\n")] })

    // A fake script doesn't inherit its input, so test/run.sh tries that.
    Exec.register("patch", Script { steps: [:stdout("patched\n")] })
    for (command, exit_code, output, message) in [
      ("init", 0, "", "lost"),
      ("ask a --for 1h", 3, "", "Orlando"),
      ("check b", 0, "healthy\n", "available"),
      ("run a --for 1h -- patch", 0, "patched\nhealthy\n", "available"),
      ("down b --reason lightning", 0, "", "down"),
      ("run a --for 1h -- patch", 3, "", "Orlando"),
    ] {
      outcome = tool(command)
      expect outcome.exit_code == exit_code and outcome.stdout == output
      expect outcome.stderr.contains(message)
    }
  })
}
