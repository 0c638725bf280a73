// Booked runs that ask to start before their slots.
import exec { Script }
import server/scenarios { CommandResult, HostProcess, read_file, start_command, wait, write_file }
import ./helpers {
  book, coverage_map, edit_map, expect_error, is_booked, is_down, schedule_cut,
  schedule_later_clash, tool, with_site, write_map,
}

with scenarios

// Books a for an hour from a minute ahead, and does this before a run asks to start early.
fn wait_to_start_early(hinder: fn()) -> HostProcess {
  expect book("a", 1m, "1h").stdout.starts_with("1 ")
  hinder()
  start_command("site run a --for 59m --booking 1 --early -- patch")
}

fn report_fault_in_b() { expect tool("down b --reason fire").exit_code == 0 }

test "two far-off bookings are refused, started early and used up" {
  with_site(() => {
    write_map([("Orlando", 1, ["jhb-1", "jhb-2"]), ("Kelvin", 2, ["jhb-1", "jhb-2", "jhb-3"])])
    expect tool("book jhb-1 --for 2h --reason kernel --from 2099-03-01T17:00:00+02:00")
      == CommandResult { stdout: "1 2099-03-01T15:00:00Z 2099-03-01T17:00:00Z\n" }
    expect_error("run jhb-1 --for 90m --early -- patch", "--early needs --booking")
    expect_error("run jhb-1 --for 2h --booking 1 --early -- patch", "shorter")
    expect Exec.calls.is_empty()
    expect tool("run jhb-1 --for 90m --booking 1 --early -- patch") == CommandResult {
      stderr: "safe-offline: granted: jhb-1 starts early, and counts as down until it passes its "
        + "check\nsafe-offline: jhb-1 passed its check, and counts as available\n",
    }

    expect tool("status") == CommandResult { stdout: "No collector is recorded as down.\n" }
    expect tool("book jhb-2 --for 20000d --reason rebuild --from 2060-01-01T00:00:00Z")
      == CommandResult { stdout: "2 2060-01-01T00:00:00Z 2114-10-05T00:00:00Z\n" }
    rebuild = tool("run jhb-2 --for 19000d --booking 2 --early -- fail")
    expect rebuild.exit_code == 1 and rebuild.stderr.contains("early")
    expect_error("cancel 2", "no current booking 2")
    expect Exec.calls == [["patch"], ["probe"], ["fail"]]
  })
}

test "an early start frees its slot for others" {
  with_site(() => {
    expect book("a", 1h, "1h").exit_code == 0 and book("b", 1h, "1h").exit_code == 3
    patching = start_command("site run a --for 30m --booking 1 --early -- patch")
    wait(1s)
    expect Exec.calls == [["patch"]] and is_down("a") and book("b", 1h, "1h").exit_code == 0
    expect patching.wait_for_exit(1h) == 0
    expect_error("run a --for 30m --booking 1 --early -- patch", "no current booking 1")
  })
}

// What keeps a from starting early, and the command that ends it.
table Hindrance  | begins: Str                          | ends: Str {
  fault          | "down b --reason fire"               | "check b"
  rival_booking  | "book b --for 50s --reason kernel"   | "cancel 2"
  second_booking | "book a --for 50s --reason firmware" | "cancel 2"
}

test "an early run changes nothing as it waits, and starts within five seconds of being able to" {
  with_site(() => {
    hindrance = each(Hindrance.all)
    var record: Text? = none
    waiting = wait_to_start_early(() => {
      expect tool(hindrance.begins).exit_code == 0
      record = read_file("site/state/outages.json")
    })

    wait(21s)
    expect Exec.calls.is_empty() and read_file("site/state/outages.json") == record
    expect tool("check a").exit_code == 0 and tool(hindrance.ends).exit_code == 0
    wait(5s)
    expect Exec.calls.has(["patch"]) and not is_booked(1)
    expect waiting.wait_for_exit(1h) == 0 and waiting.stderr().contains("early")
  })
}

test "early runs follow one another as each script ends" {
  with_site(() => {
    Exec.register("patch", Script { steps: [:sleep(30s)] })
    expect book("a", 1h, "1h").exit_code == 0 and book("b", 2h, "1h").exit_code == 0
    expect book("b", 3h, "1h").exit_code == 0
    first = start_command("site run a --for 30m --booking 1 --early -- patch")
    wait(1s)
    second = start_command("site run b --for 30m --booking 2 --early -- patch")
    wait(28s)
    expect Exec.calls == [["patch"]] and first.wait_for_exit(2s) == 0
    wait(5s)
    third = start_command("site run b --for 30m --booking 3 --early -- patch")
    wait(20s)
    expect Exec.calls.count(call => call == ["patch"]) == 2
    expect second.wait_for_exit(10s) == 0 and third.wait_for_exit(35s) == 0
  })
}

test "an early run doesn't start if that would leave a booking unsafe after its own time" {
  with_site(() => {
    _ = schedule_later_clash()
    expect book("c", 30m, "3h").exit_code == 0 and book("d", 5h, "1h").exit_code == 0
    long = start_command("site run d --for 31m --booking 2 --early -- patch")
    wait(10s)
    expect Exec.calls.is_empty() and long.exit_code() is none
    expect tool("run d --for 29m --booking 2 --early -- patch").exit_code == 0
    expect long.exit_code() == 2 and not tool("status").stdout.contains("Warning")
  })
}

test "a running script that's due before a booking doesn't keep another from starting early" {
  with_site(() => {
    // During a's cut, d's booking is only safe beside c because b will be back.
    edit_map(`2, "collectors": ["b"`, `1, "collectors": ["a", "b"`)
    _ = schedule_cut(["a"], 40m)
    expect book("d", 20m, "1h").exit_code == 0 and book("c", 5h, "1h").exit_code == 0
    patching = start_command("site run b --for 15m -- patch")
    wait(1s)
    expect tool("run c --for 30m --booking 2 --early -- fail").exit_code == 1
    expect patching.exit_code() is none
  })
}

test "once its slot has begun, an early run is an ordinary booked run" {
  with_site(() => {
    // Only a cut of b's from now until the slot, or else a's second booking, is in its way.
    waiting = wait_to_start_early(() => {
      if each(false, true) {
        _ = schedule_cut(["b"], -59m)
      } else {
        expect book("a", 1s, "59s").exit_code == 0
      }
    })

    wait(58s)
    expect Exec.calls.is_empty()
    wait(3s)
    expect Exec.calls == [["patch"]] and waiting.wait_for_exit(1h) == 0
    expect not waiting.stderr().contains("early")
  })
}

test "an early run that's never able to start gives up as a booked run does" {
  with_site(() => {
    waiting = wait_to_start_early(report_fault_in_b)
    wait(118s)
    expect waiting.exit_code() is none and waiting.wait_for_exit(3s) == 3
    expect waiting.stderr().contains("Soweto dark") and waiting.stderr().contains("doesn't fit")
    expect Exec.calls.is_empty() and is_booked(1)
  })
}

test "a booked collector that has left the map keeps others from starting early, but no longer" {
  with_site(() => {
    waiting = wait_to_start_early(() => {
      expect book("c", 10s, "1h").exit_code == 0
      edit_map(`"c"`, `"renamed"`)
    })

    wait(30s)
    expect Exec.calls.is_empty()
    is_cancelled = each(false, true)
    if is_cancelled { expect tool("cancel 2").exit_code == 0 }
    expect waiting.wait_for_exit(1h) == 0 and waiting.stderr().contains("early") == is_cancelled
  })
}

type Mishap = cancelled | script_gone | schedule_damaged | renamed | outage_renamed | killed

test "what ends a booked run's wait ends an early one's, and only a cancel ends its booking" {
  with_site(() => {
    waiting = wait_to_start_early(() => {
      report_fault_in_b()
      expect tool("down d --reason fire").exit_code == 0
    })

    wait(10s)
    mishap = each(Mishap.all)
    match mishap {
      :cancelled => expect tool("cancel 1").exit_code == 0
      :script_gone => Exec.register("patch", Script { runnable: false })
      :schedule_damaged => write_file("site/power-cuts.json", "")
      :renamed => edit_map(`"a"`, `"renamed"`)
      :outage_renamed => edit_map(`"d"`, `"renamed"`)
      :killed => waiting.signal(:kill)
    }

    expect waiting.wait_for_exit(5s) == if mishap is :killed { 137 } else { 2 }
    write_file("site/coverage.json", coverage_map)
    write_file("site/power-cuts.json", "\{}")
    expect Exec.calls.is_empty() and not is_down("a") and is_booked(1) == (mishap != :cancelled)
  })
}
