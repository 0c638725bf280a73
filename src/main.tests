// These tests run the real main on a simulated machine.
import exec { Script }
import io
import json
import sim
import tasks
import time
import unix
import server/scenarios {
  CommandResult, HostProcess, move_clock, power_loss, read_file, remove_file, start_command, wait,
  write_file,
}
import ./coverage
import ./scenes/helpers {
  book, coverage_map, edit_map, expect_error, is_booked, is_down, recorded, schedule_cut,
  schedule_later_clash, show_helper, sleeping, tool, wait_for_slot, with_site, write_map,
}

with scenarios

// Long enough for another command to finish, but not for a granted script to be too late to start.
const pause = 4500ms

// No command makes this many, which `race` checks.
const max_file_operations = 120

// `other` is none if the paused side had ended before that operation.
data Race<A, B> { paused: A, other: B?, operation: Int }

// Runs the test once for each file operation of `first`, which is paused there while `second` runs.
fn race<A, B>(
  first: concurrent fn() -> A,
  second: concurrent fn() -> B,
  longest_pause: Duration = pause,
) -> Race<A, B> {
  operation = each(1..=max_file_operations)
  (paused, other) = sim.pause_at_file_operation(operation, longest_pause, first, _ => second())
  if operation == max_file_operations { expect other is none }
  Race { paused, other, operation }
}

// Returns the results of two commands, or none if the second didn't get to run.
fn race_commands(first: Str, second: Str) -> (CommandResult, CommandResult)? {
  Race { paused, other, .. } = race(() => tool(first), () => tool(second))
  (paused, try other)
}

test "of two requests that are safe only separately, exactly one is granted" {
  set_time_limit(120s)
  with_site(() => {
    (first, second) = each(("a", "b"), ("b", "c"), ("c", "d"))
    (paused, other) =
      race_commands("run {first} --for 1h -- fail", "run {second} --for 1h -- fail") else return
    expect [paused.exit_code, other.exit_code].sorted() == [1, 3]
  })
}

test "of two requests that clash only during a later cut, exactly one is granted" {
  run_as_written()  // The test above damages the same inputs.
  with_site(() => {
    at = schedule_later_clash()
    (paused, other) = race_commands("run c --for 3h -- fail", "run d --for 3h -- fail") else return
    expect [paused.exit_code, other.exit_code].sorted() == [1, 3]
    expect (paused.stderr + other.stderr).contains("Benoni dark at {at}")
    expect Exec.calls == [["fail"]] and is_down("c") != is_down("d")
  })
}

test "simultaneous requests clash over a later cut only if they last into it" {
  with_site(() => {
    _ = schedule_later_clash()
    (length, expected) = each(("119m", [0, 0]), ("121m", [0, 3]))
    names = ["c", "d"]
    outcomes = simulate(only: [], () => {
      tasks.map_index(2, index => tool("run {names[index]} --for {length} -- patch").exit_code)
    })

    expect outcomes.sorted() == expected
  })
}

test "a request that waits for the lock is judged by the schedule and the time when it gets it" {
  with_site(() => {
    is_cut_added_meanwhile = each(false, true)
    if not is_cut_added_meanwhile { _ = schedule_cut(["b"], 65m) }
    held = io.lock("site/state/")
    waiting = start_command("site run a --for 1h -- patch")
    wait(10m)
    if is_cut_added_meanwhile { _ = schedule_cut(["b"], 55m) }
    _ = take held
    expect waiting.wait_for_exit(1h) == 3 and Exec.calls.is_empty()
  })
}

test "when all four ask at once, those that are granted leave enough coverage" {
  with_site(() => {
    names = ["a", "b", "c", "d"]
    outcomes = simulate(only: [], () => {
      tasks.map_index(4, index => tool("run {names[index]} --for 1h -- patch").exit_code)
    })

    // These are the only safe sets to which no other collector could be added.
    expect outcomes == [0, 3, 0, 3] or outcomes == [0, 3, 3, 0] or outcomes == [3, 0, 3, 3]
  })
}

test "a report isn't lost to another command that saves at the same time" {
  set_time_limit(120s)
  with_site(() => {
    expect tool("down a --reason fire").exit_code == 0
    command = each("down b --reason fire", "check a", "run d --for 1h -- fail")
    (_, reported) = race_commands(command, "down c --reason fire") else return
    expect reported.exit_code == 0 and is_down("c")
  })
}

test "whatever fails, a collector whose script started is down until a check passes" {
  with_site(() => {
    _ = simulate(() => tool("run a --for 1h -- patch"))
    power_loss()
    if Exec.calls.has(["patch"]) and not Exec.calls.has(["probe", "a"]) { expect is_down("a") }

    // Nothing is left locked or damaged.
    expect tool("check a").exit_code == 0
    expect tool("ask b --for 1h").exit_code == 0
  })
}

test "whatever fails, a collector that never passes its check is never restored" {
  with_site(() => {
    Exec.register("probe", Script { code: 1 })
    _ = simulate(() => tool("run a --for 1h -- patch"))
    power_loss()
    if Exec.calls.has(["patch"]) { expect is_down("a") }
  })
}

test "a booked run waits for its slot, holding up nobody, and then uses the booking up" {
  with_site(() => {
    waiting = wait_for_slot()
    wait(30s)
    for command in ["check a", "ask a --for 10s", "ask b --for 10s"] {
      expect tool(command).exit_code == 0
    }

    wait(28s)
    expect is_booked(1) and not Exec.calls.has(["patch"])
    wait(3s)
    expect Exec.calls.has(["patch"]) and is_down("a") and not is_booked(1)
    expect waiting.wait_for_exit(1h) == 0 and not is_down("a")
    expect_error("run a --for 15m --booking 1 -- patch", "no current booking 1")
  })
}

test "a booked run that's refused starts within five seconds of becoming able to" {
  with_site(() => {
    waiting = wait_for_slot()
    is_busy = each(false, true)
    if is_busy {
      Exec.register("probe", Script { steps: [:sleep(59s)] })
      wait(30s)
      _ = start_command("site check a")
      wait(58s)
    } else {
      expect tool("down b --reason fire").exit_code == 0
      wait(88s)
    }

    expect is_booked(1) and not Exec.calls.has(["patch"])
    if is_busy { wait(1s) } else { expect tool("check b").exit_code == 0 }
    wait(5s)
    expect Exec.calls.has(["patch"]) and waiting.wait_for_exit(1h) == 0
  })
}

test "a booked run is judged on fresh facts, and gives up once it no longer fits" {
  with_site(() => {
    waiting = wait_for_slot()
    wait(30s)
    at = schedule_cut(["b"], 30m)
    wait(88s)
    expect waiting.exit_code() is none
    expect waiting.wait_for_exit(3s) == 3 and Exec.calls.is_empty() and is_booked(1)
    expect waiting.stderr().contains("Soweto dark at {at}") and waiting.stderr().contains("fit")

    late = tool("run a --for 59m --booking 1 -- patch")
    expect late.exit_code == 3 and late.stderr.contains("doesn't fit in the rest of booking 1")
  })
}

test "a booked run that keeps being refused gives the latest reason, or else a file's error" {
  with_site(() => {
    waiting = wait_for_slot()
    expect tool("down b --reason fire").exit_code == 0
    wait(90s)
    _ = schedule_cut(["b"], 30m)
    expect tool("check b").exit_code == 0
    is_damaged = each(false, true)
    if is_damaged { write_file("site/power-cuts.json", "") }
    expect waiting.wait_for_exit(1m) == if is_damaged { 2 } else { 3 }
    expect waiting.stderr()
      .contains(if is_damaged { "power-cuts.json" } else { "b has a power cut" })
  })
}

test "a waiting run notices a change to the schedule that keeps its size" {
  with_site(() => {
    expect book("a", 1s, "1h").exit_code == 0
    _ = schedule_cut(["b"], 10m)
    waiting = start_command("site run a --for 30m --booking 1 -- patch")
    wait(each(1100ms, 3100ms, 20s))
    expect Exec.calls.is_empty()
    _ = schedule_cut(["b"], 2h)
    wait(5s)
    expect Exec.calls == [["patch"]] and waiting.wait_for_exit(1h) == 0
  })
}

test "a booked run isn't granted by a schedule that changed while it waited for the lock" {
  run_as_written()
  with_site(() => {
    expect tool("book a --for 1h --reason kernel").exit_code == 0
    _ = schedule_cut(["b"], 2h)
    Race { other: was_added, .. } = race(
      () => tool("run a --for 3590s --booking 1 -- fail"),
      () => {
        _held = io.lock("site/state/", wait: 0s) catch _ { return false }
        _ = schedule_cut(["b"], 10m)
        not recorded().outages.has("a")
      },
    )

    expect Exec.calls.is_empty() == (was_added == true)
  })
}

test "a run that waits for a script's processes names them, or else ends with a file's error" {
  with_site(() => {
    expect tool("run a --for 1h -- fail").exit_code == 1
    show_helper(sleeping)
    waiting = wait_for_slot()
    wait(90s)
    is_damaged = each(false, true)
    if is_damaged { write_file("site/power-cuts.json", "") }
    expect waiting.wait_for_exit(1m) == if is_damaged { 2 } else { 3 }
    expect waiting.stderr().contains(if is_damaged { "power-cuts.json" } else { "running (77)" })
  })
}

test "a booked run that's still refused as its slot ends exits with 3" {
  with_site(() => {
    expect book("a", 2s, "5s").exit_code == 0 and tool("down b --reason fire").exit_code == 0
    refusal = tool("run a --for 1us --booking 1 -- patch")
    expect refusal.exit_code == 3 and refusal.stderr.contains("Soweto dark")
  })
}

test "a booked run ignores all bookings" {
  with_site(() => {
    edit_map(`"required": 2`, `"required": 1`)
    for name in ["c", "d", "a"] { expect book(name, 10s, "1h").exit_code == 0 }

    // Now c's booking clashes with d's, and a's names no collector.
    edit_map(`"a"`, `"renamed"`)
    expect tool("run c --for 15m --booking 1 -- patch").exit_code == 0
  })
}

test "a booked run needs its own collector's current booking, room to spare and a script" {
  with_site(() => {
    Exec.only_scripts = true
    expect book("a", 1h, "1h").exit_code == 0
    began = Clock.now()
    expect_error("run a --for 15m --booking 2 -- patch", "no current booking 2")
    expect_error("run b --for 15m --booking 1 -- patch", "booking 1 is for a")
    expect_error("run a --for 1h --booking 1 -- patch", "shorter")
    expect_error("run a --for 15m --booking 1 -- ptach", "can't run ptach")
    expect_error("ask a --for 15m --booking 1", "--booking")
    expect Clock.now() < began + 1s and is_booked(1)
    move_clock(2h)
    expect_error("run a --for 15m --booking 1 -- patch", "no current booking 1")
  })
}

test "a waiting run ends if its booking is cancelled or its script goes" {
  with_site(() => {
    waiting = wait_for_slot()
    wait(10s)
    if each(false, true) {
      expect tool("cancel 1").exit_code == 0 and waiting.wait_for_exit(5s) == 2
    } else {
      Exec.register("patch", Script { runnable: false })
      expect waiting.wait_for_exit(1m) == 2 and is_booked(1)
    }

    expect Exec.calls.is_empty() and not is_down("a")
  })
}

test "a booking outlasts a waiting run that's killed" {
  with_site(() => {
    waiting = wait_for_slot()
    wait(10s)
    waiting.signal(each(unix.SignalKind.term, unix.SignalKind.kill))
    wait(1m)
    expect Exec.calls.is_empty() and is_booked(1) and not is_down("a")
    expect tool("run a --for 15m --booking 1 -- patch").exit_code == 0
  })
}

test "of two commands that want the same time, exactly one gets it" {
  run_as_written()  // The tests below try faults in the same commands.
  with_site(() => {
    booking = "book a --for 1h --reason kernel"
    (first, second) = each(
      (booking, "book b --for 1h --reason kernel"),
      (booking, "run b --for 1h -- fail"),
      ("run b --for 1h -- fail", booking),
    )

    (paused, other) = race_commands(first, second) else return
    codes = [paused.exit_code, other.exit_code].sorted()
    expect codes == if is_booked(1) { [0, 3] } else { [1, 3] }
    expect not is_booked(2) and is_booked(1) != is_down("b")
  })
}

test "a booking goes to exactly one of a run, early or not, and another run or a cancel" {
  run_as_written()
  set_time_limit(120s)
  with_site(() => {
    is_early = each(false, true)
    booked = if is_early { book("a", 1h, "1h") } else { tool("book a --for 1h --reason kernel") }
    expect booked.exit_code == 0
    run = "run a --for 15m --booking 1 {if is_early { "--early" } else { "" }} -- fail"
    (first, second) = each((run, run), (run, "cancel 1"), ("cancel 1", run))
    (paused, other) = race_commands(first, second) else return

    // The winner is a run whose script fails, or else the cancel.
    expect [paused.exit_code, other.exit_code].sorted() == [Exec.calls.size, 2]
    expect Exec.calls.size <= 1 and not is_booked(1)
  })
}

test "whatever fails, a booking that was printed is kept, and its number isn't used again" {
  with_site(() => {
    outcome = simulate(() => tool("book a --for 24h --reason kernel"))
    power_loss()
    if outcome.stdout != "" { expect is_booked(1) }
    expected = if is_booked(1) { "2 " } else { "1 " }
    expect book("a", 48h, "1h").stdout.starts_with(expected)
  })
}

test "whatever fails, a booking either stays or becomes an outage, and starts at most one script" {
  with_site(() => {
    expect tool("book a --for 24h --reason kernel").exit_code == 0
    _ = simulate(() => tool("run a --for 1h --booking 1 -- fail"))
    power_loss()
    is_unused = is_booked(1)
    expect is_unused != is_down("a")
    expect tool("run a --for 1h --booking 1 -- fail").exit_code == if is_unused { 1 } else { 2 }
    expect Exec.calls.size <= 1
  })
}

test "two far-off bookings are refused, started early and used up" {
  with_site(() => {
    write_map([("Orlando", 1, ["jhb-1", "jhb-2"]), ("Kelvin", 2, ["jhb-1", "jhb-2", "jhb-3"])])
    expect tool("book jhb-1 --for 2h --reason kernel --from 2099-03-01T17:00:00+02:00")
      == CommandResult { stdout: "1 2099-03-01T15:00:00Z 2099-03-01T17:00:00Z\n" }
    expect_error("run jhb-1 --for 90m --early -- patch", "--early needs --booking")
    expect_error("run jhb-1 --for 2h --booking 1 --early -- patch", "shorter")
    expect Exec.calls.is_empty()
    expect tool("run jhb-1 --for 90m --booking 1 --early -- patch") == CommandResult {
      stderr: "safe-offline: granted: jhb-1 starts early, and counts as down until it passes its "
        + "check\nsafe-offline: jhb-1 passed its check, and counts as available\n",
    }

    expect tool("status") == CommandResult { stdout: "No collector is recorded as down.\n" }
    expect tool("book jhb-2 --for 20000d --reason rebuild --from 2060-01-01T00:00:00Z")
      == CommandResult { stdout: "2 2060-01-01T00:00:00Z 2114-10-05T00:00:00Z\n" }
    rebuild = tool("run jhb-2 --for 19000d --booking 2 --early -- fail")
    expect rebuild.exit_code == 1 and rebuild.stderr.contains("early")
    expect_error("cancel 2", "no current booking 2")
    expect Exec.calls == [["patch"], ["probe"], ["fail"]]
  })
}

test "an early start frees its slot for others" {
  with_site(() => {
    expect book("a", 1h, "1h").exit_code == 0 and book("b", 1h, "1h").exit_code == 3
    patching = start_command("site run a --for 30m --booking 1 --early -- patch")
    wait(1s)
    expect Exec.calls == [["patch"]] and is_down("a") and book("b", 1h, "1h").exit_code == 0
    expect patching.wait_for_exit(1h) == 0
    expect_error("run a --for 30m --booking 1 --early -- patch", "no current booking 1")
  })
}

// Books a for an hour from a minute ahead, and does this before a run asks to start early.
fn wait_to_start_early(hinder: fn()) -> HostProcess {
  expect book("a", 1m, "1h").stdout.starts_with("1 ")
  hinder()
  start_command("site run a --for 59m --booking 1 --early -- patch")
}

fn report_fault_in_b() { expect tool("down b --reason fire").exit_code == 0 }

// What keeps a from starting early, and the command that ends it.
table Hindrance  | begins: Str                          | ends: Str {
  fault          | "down b --reason fire"               | "check b"
  rival_booking  | "book b --for 50s --reason kernel"   | "cancel 2"
  second_booking | "book a --for 50s --reason firmware" | "cancel 2"
}

test "an early run changes nothing as it waits, and starts within five seconds of being able to" {
  with_site(() => {
    hindrance = each(Hindrance.all)
    var record: Text? = none
    waiting = wait_to_start_early(() => {
      expect tool(hindrance.begins).exit_code == 0
      record = read_file("site/state/outages.json")
    })

    wait(21s)
    expect Exec.calls.is_empty() and read_file("site/state/outages.json") == record
    expect tool("check a").exit_code == 0 and tool(hindrance.ends).exit_code == 0
    wait(5s)
    expect Exec.calls.has(["patch"]) and not is_booked(1)
    expect waiting.wait_for_exit(1h) == 0 and waiting.stderr().contains("early")
  })
}

test "early runs follow one another as each script ends" {
  with_site(() => {
    Exec.register("patch", Script { steps: [:sleep(30s)] })
    expect book("a", 1h, "1h").exit_code == 0 and book("b", 2h, "1h").exit_code == 0
    expect book("b", 3h, "1h").exit_code == 0
    first = start_command("site run a --for 30m --booking 1 --early -- patch")
    wait(1s)
    second = start_command("site run b --for 30m --booking 2 --early -- patch")
    wait(28s)
    expect Exec.calls == [["patch"]] and first.wait_for_exit(2s) == 0
    wait(5s)
    third = start_command("site run b --for 30m --booking 3 --early -- patch")
    wait(20s)
    expect Exec.calls.count(call => call == ["patch"]) == 2
    expect second.wait_for_exit(10s) == 0 and third.wait_for_exit(35s) == 0
  })
}

test "an early run doesn't start if that would leave a booking unsafe after its own time" {
  with_site(() => {
    _ = schedule_later_clash()
    expect book("c", 30m, "3h").exit_code == 0 and book("d", 5h, "1h").exit_code == 0
    long = start_command("site run d --for 31m --booking 2 --early -- patch")
    wait(10s)
    expect Exec.calls.is_empty() and long.exit_code() is none
    expect tool("run d --for 29m --booking 2 --early -- patch").exit_code == 0
    expect long.exit_code() == 2 and not tool("status").stdout.contains("Warning")
  })
}

test "a running script that's due before a booking doesn't keep another from starting early" {
  with_site(() => {
    // During a's cut, d's booking is only safe beside c because b will be back.
    edit_map(`2, "collectors": ["b"`, `1, "collectors": ["a", "b"`)
    _ = schedule_cut(["a"], 40m)
    expect book("d", 20m, "1h").exit_code == 0 and book("c", 5h, "1h").exit_code == 0
    patching = start_command("site run b --for 15m -- patch")
    wait(1s)
    expect tool("run c --for 30m --booking 2 --early -- fail").exit_code == 1
    expect patching.exit_code() is none
  })
}

test "once its slot has begun, an early run is an ordinary booked run" {
  with_site(() => {
    // Only a cut of b's from now until the slot, or else a's second booking, is in its way.
    waiting = wait_to_start_early(() => {
      if each(false, true) {
        _ = schedule_cut(["b"], -59m)
      } else {
        expect book("a", 1s, "59s").exit_code == 0
      }
    })

    wait(58s)
    expect Exec.calls.is_empty()
    wait(3s)
    expect Exec.calls == [["patch"]] and waiting.wait_for_exit(1h) == 0
    expect not waiting.stderr().contains("early")
  })
}

test "wherever a run is held up, it's called early just if it's granted before its slot" {
  run_as_written()
  with_site(() => {
    expect book("a", 3s, "1h").exit_code == 0
    slot_start = recorded().bookings[1].slot.window.from
    Race { paused, other, operation } =
      race(() => tool("run a --for 30m --booking 1 --early -- fail"), () => wait(4s))
    was_early = recorded().outages["a"].since < slot_start
    expect paused.exit_code == 1 and paused.stderr.contains("early") == was_early
    if operation == 1 { expect not was_early }
    if other is none { expect was_early }
  })
}

test "wherever a run is held up, its script starts in the time that was granted, or never" {
  run_as_written()
  set_time_limit(120s)
  with_site(() => {
    request = each("", "--booking 1", "--booking 1 --early")
    if request != "" {
      expect book("a", if request.contains("early") { 1h } else { 1s }, "1h").exit_code == 0
      wait(1s)
    }

    (length, delay, is_too_long) = each(("30m", 4s, false), ("30m", 5s, true), ("3s", 3s, true))
    Race { paused: outcome, other: was_granted, .. } = race(
      () => tool("run a --for {length} {request} -- fail"),
      () => {
        is_granted = Exec.calls.is_empty() and recorded().outages.has("a")
        wait(delay)
        is_granted
      },
      longest_pause: 10s,
    )

    if was_granted == true and is_too_long { expect Exec.calls.is_empty() }
    if was_granted is none or not is_too_long { expect Exec.calls == [["fail"]] }
    expect outcome.stderr.contains("wasn't started") == Exec.calls.is_empty()
    expect outcome.exit_code == 1 and is_down("a") and not is_booked(1)
  })
}

test "an early run that's never able to start gives up as a booked run does" {
  with_site(() => {
    waiting = wait_to_start_early(report_fault_in_b)
    wait(118s)
    expect waiting.exit_code() is none and waiting.wait_for_exit(3s) == 3
    expect waiting.stderr().contains("Soweto dark") and waiting.stderr().contains("doesn't fit")
    expect Exec.calls.is_empty() and is_booked(1)
  })
}

test "a booked collector that has left the map keeps others from starting early, but no longer" {
  with_site(() => {
    waiting = wait_to_start_early(() => {
      expect book("c", 10s, "1h").exit_code == 0
      edit_map(`"c"`, `"renamed"`)
    })

    wait(30s)
    expect Exec.calls.is_empty()
    is_cancelled = each(false, true)
    if is_cancelled { expect tool("cancel 2").exit_code == 0 }
    expect waiting.wait_for_exit(1h) == 0 and waiting.stderr().contains("early") == is_cancelled
  })
}

type Mishap = cancelled | script_gone | schedule_damaged | renamed | outage_renamed | killed

test "what ends a booked run's wait ends an early one's, and only a cancel ends its booking" {
  with_site(() => {
    waiting = wait_to_start_early(() => {
      report_fault_in_b()
      expect tool("down d --reason fire").exit_code == 0
    })

    wait(10s)
    mishap = each(Mishap.all)
    match mishap {
      :cancelled => expect tool("cancel 1").exit_code == 0
      :script_gone => Exec.register("patch", Script { runnable: false })
      :schedule_damaged => write_file("site/power-cuts.json", "")
      :renamed => edit_map(`"a"`, `"renamed"`)
      :outage_renamed => edit_map(`"d"`, `"renamed"`)
      :killed => waiting.signal(:kill)
    }

    expect waiting.wait_for_exit(5s) == if mishap is :killed { 137 } else { 2 }
    write_file("site/coverage.json", coverage_map)
    write_file("site/power-cuts.json", "\{}")
    expect Exec.calls.is_empty() and not is_down("a") and is_booked(1) == (mishap != :cancelled)
  })
}

test "of an early run and a booking that want the same time, exactly one gets it" {
  run_as_written()
  with_site(() => {
    expect book("a", 1h, "1h").exit_code == 0
    Race { paused: early, other: rival, .. } = race(
      () => {
        early = start_command("site run a --for 15m --booking 1 --early -- fail")
        wait(1s)
        early
      },
      () => tool("book b --for 30m --reason kernel"),
    )

    wait(10s)
    is_rival_first = rival?.exit_code == 0
    expect is_booked(1) == is_rival_first and is_booked(2) == is_rival_first
    expect early.exit_code() == if is_rival_first { none } else { some(1) }
  })
}

test "whatever fails, an early run's booking either stays as it was or becomes an outage" {
  with_site(() => {
    expect book("a", 24h, "1h").exit_code == 0
    before = recorded()
    run = "run a --for 30m --booking 1 --early -- fail"
    _ = simulate(() => tool(run))
    power_loss()
    is_unused = is_booked(1)
    expect is_unused != is_down("a") and is_unused == (recorded() == before)
    expect tool(run).exit_code == if is_unused { 1 } else { 2 }
    expect Exec.calls.size <= 1
  })
}

type Name = a | b | c | d

// Times are in tens of seconds. A team that books may start its run `late` in its slot, or else ask
// to start `early`.
type Tens = Int where 0 <= it <= 3

data Team {
  name: Name,
  arrives: Tens,
  works: Tens,
  books: Bool,
  from: Tens,
  late: Tens,
  early: Bool,
}

// Returns the exit code of its booked run, which has too little time to spare for a second try.
fn Team.act(self) -> Int? {
  wait(10s * @arrives)
  seconds = 10 * @works + 5
  run = "run {@name} --for {seconds}s"
  if not @books {
    expect tool("{run} -- work{@works}").exit_code is 0 | 3
    return none
  }

  slot = "--for {seconds + 10 * @late + 1}s --from {Clock.now() + 10s * @from + 1s} --within 1h"
  booked = tool("book {@name} --reason kernel {slot}").stdout.words().map(word => copy word)
  [number, start, _] = booked else panic("there's always a slot within the hour")
  if @early {
    return tool("{run} --booking {number} --early -- work{@works}").exit_code
  }

  if @late > 0 {
    wait((time.parse(start) else panic("it's a time")) + 10s * @late - Clock.now())
  }

  tool("{run} --booking {number} -- work{@works}").exit_code
}

test "if scripts keep to their time, no booked run is refused, whatever other teams ask for" (
  teams: [Team; 5],
  cuts: [(Name, Tens); 2],
) {
  run_as_written()
  with_site(() => {
    edit_map(`"required": 2`, `"required": 1`)
    var schedule: coverage.PowerCuts = Map()
    for (name, tens) in cuts {
      from = Clock.now() + 20s * tens
      schedule.get_or_insert(name.name, []).push(coverage.Window { from, until: from + 20s })
    }

    write_file("site/power-cuts.json", json.encode(schedule))
    for tens in 0..=3 {
      Exec.register("work{tens}", Script { steps: [:sleep(10s * tens + 4s)] })
    }

    for code in tasks.map_index(teams.size, index => teams[index].act()) {
      expect code is none | some(0)
    }
  })
}

type Hours = Int where 1 <= it <= 3
type Outcome = works | dies | breaks_collector

type Step =
  | run(Name, Hours, Outcome)
  | ask(Name, Hours)
  | check(Name, is_healthy: Bool)
  | down(Name)
  | cut(Name, in_hour: Hours)
  | book(Name, in_hours: Hours, Hours)
  | cancel(number: Hours)
  | run_booked
  | run_early(Hours)
  | hour_passes
  | reboot
  | record_is_lost

type Steps = List<Step> where it.size <= 12

data Hold { name: Name, from: Int, until: Int }

// Commands run in an hour's first minute, and a cut is the second half of an hour, which `cuts`
// numbers. A request stops a minute short of its hours, so it doesn't reach the next booking.
data Model {
  down: List<Name> = [],
  cuts: List<(Name, Int)> = [],
  bookings: Map<Int, Hold> = Map(),
  last_number: Int = 0,
  hour: Int = 0,
}

// Whether the substations that it shares with another collector hold up beside these bookings.
fn Model.is_safe(self, slot: Hold, booked: [Hold], shared_with: Name) -> Bool {
  both = [slot.name, shared_with]
  for hour in max(slot.from, @hour)..slot.until {
    working = Name.all.filter(name => {
      name != slot.name
        and not @down.has(name)
        and not @cuts.has((name, hour))
        and not booked.any(
          other => other.name == name and @overlap(other, slot) and other.from <= hour
        )
    })

    if both.all(name => name is :a | :b) and not working.any(name => name is :a | :b) {
      return false
    }

    if not both.has(:a) and working.count(name => name != :a) < 2 { return false }
  }

  true
}

fn Model.overlap(self, first: Hold, second: Hold) -> Bool {
  max(@hour, max(first.from, second.from)) < min(first.until, second.until)
}

fn Model.accepts(self, slot: Hold) -> Bool {
  booked = @bookings.values()
  @is_safe(slot, booked, slot.name) and booked.all(other => {
    not @overlap(other, slot)
      or (other.name != slot.name and @is_safe(other, booked + [slot], slot.name))
  })
}

fn Model.allows(self, name: Name, hours: Int) -> Bool {
  @accepts(Hold { name, from: @hour, until: @hour + hours })
}

fn Model.set_down(edit self, name: Name, is_down: Bool) {
  @down.retain(other => other != name)
  if is_down { @down.push(name) }
}

fn Model.write_schedule(self, start: Moment) {
  var cuts: coverage.PowerCuts = Map()
  for (name, hour) in @cuts {
    until = start + 1h * (hour + 1)
    cuts.get_or_insert(name.name, []).push(coverage.Window { from: until - 30m, until })
  }

  write_file("site/power-cuts.json", json.encode(cuts))
}

test "any series of commands agrees with a plain model" (steps: Steps) {
  with_site(() => {
    Exec.register("quick", Script {})
    start = Clock.now().round_down(1s)  // Otherwise `book` would round its hours up.
    var model = Model {}, is_used = false
    for step in steps {
      match step {
        :run(name, hours, outcome) => {
          Exec.register("probe", Script { code: if outcome is :breaks_collector { 1 } else { 0 } })
          script = if outcome is :dies { "fail" } else { "quick" }
          earlier_calls = Exec.calls.size
          code = tool("run {name} --for {60 * hours - 1}m -- {script}").exit_code
          if model.allows(name, hours) {
            expect code == match outcome {
              :works => 0
              :dies => 1
              :breaks_collector => 4
            }

            model.set_down(name, outcome != :works)
          } else {
            expect code == 3 and Exec.calls.size == earlier_calls
          }
        }
        :ask(name, hours) => {
          expect tool("ask {name} --for {60 * hours - 1}m").exit_code
            == if model.allows(name, hours) { 0 } else { 3 }
        }
        :check(name, is_healthy) => {
          Exec.register("probe", Script { code: if is_healthy { 0 } else { 1 } })
          expect tool("check {name}").exit_code == if is_healthy { 0 } else { 4 }
          model.set_down(name, not is_healthy)
        }
        :down(name) => {
          expect tool("down {name} --reason fire").exit_code == 0
          model.set_down(name, true)
        }
        :cut(name, in_hour) => {
          model.cuts.push((name, model.hour + in_hour - 1))
          model.write_schedule(start)
        }
        :book(name, in_hours, hours) => {
          slot = Hold { name, from: model.hour + in_hours, until: model.hour + in_hours + hours }
          outcome =
            tool("book {name} --for {hours}h --reason kernel --from {start + 1h * slot.from}")
          if model.accepts(slot) {
            model.last_number += 1
            model.bookings[model.last_number] = slot
            expect outcome.stdout.starts_with("{model.last_number} ")
            is_used = true
          } else {
            expect outcome.exit_code == 3
          }
        }
        :cancel(number) => {
          expected = if model.bookings.swap_remove(number) is none { 2 } else { 0 }
          expect tool("cancel {number}").exit_code == expected
        }
        // Each booking that has begun is asked for nearly all that's left of it.
        :run_booked => for number, slot in copy model.bookings {
          if slot.from > model.hour { continue }
          seconds = (start + 1h * slot.until - Clock.now()).seconds() - 1
          code = tool("run {slot.name} --for {seconds}s --booking {number} -- fail").exit_code
          expect code == if model.is_safe(slot, [], slot.name) { 1 } else { 3 }
          if code == 1 {
            model.set_down(slot.name, true)
            _ = model.bookings.swap_remove(number)
          }
        }
        // Each booking that's still to come asks to start now, and is killed if it has to wait.
        :run_early(wanted) => for number, slot in copy model.bookings {
          if slot.from <= model.hour { continue }
          hours = min(wanted, slot.until - slot.from)
          request = "run {slot.name} --for {60 * hours - 1}m --booking {number} --early -- fail"
          early = start_command("site {request}")
          wait(500ms)
          var rest = copy model
          _ = rest.bookings.swap_remove(number)
          if rest.allows(slot.name, hours) {
            expect early.exit_code() == 1
            model = rest
            model.set_down(slot.name, true)
          } else {
            expect early.exit_code() is none
            early.signal(:kill)
          }
        }
        :hour_passes => {
          move_clock(1h)
          model.hour += 1
          hour = model.hour
          model.bookings.retain((_, slot) => hour < slot.until)
        }
        :reboot => power_loss()
        :record_is_lost => {
          remove_file("site/state/outages.json")
          expect tool("init").exit_code == 0
          for name in Name.all { model.set_down(name, is_used) }
          model.bookings.clear()
        }
      }

      if step is :run(_, _, _) | :ask(_, _) | :check(_, _) | :down(_) { is_used = true }
      status = tool("status").stdout
      for name in Name.all {
        expect status.contains("{name} is down since") == model.down.has(name)
      }

      for number in 1..=model.last_number {
        expect status.contains("Booking {number}:") == model.bookings.has(number)
        expect status.contains("Warning: booking {number} ")
          == (model.bookings.get(number) is some(slot)
            and not model.is_safe(slot, model.bookings.values(), slot.name))
      }
    }
  })
}
