// Commands that act at the same time, or are held up partway.
import io
import sim
import tasks
import server/scenarios { CommandResult, start_command, wait }
import ./helpers {
  book, is_booked, is_down, recorded, schedule_cut, schedule_later_clash, tool, with_site,
}

with scenarios

// Long enough for another command to finish, but not for a granted script to be too late to start.
const pause = 4500ms

// No command makes this many, which `race` checks.
const max_file_operations = 120

// `other` is none if the paused side had ended before that operation.
data Race<A, B> { paused: A, other: B?, operation: Int }

// Runs the test once for each file operation of `first`, which is paused there while `second` runs.
fn race<A, B>(
  first: concurrent fn() -> A,
  second: concurrent fn() -> B,
  longest_pause: Duration = pause,
) -> Race<A, B> {
  operation = each(1..=max_file_operations)
  (paused, other) = sim.pause_at_file_operation(operation, longest_pause, first, _ => second())
  if operation == max_file_operations { expect other is none }
  Race { paused, other, operation }
}

// Returns the results of two commands, or none if the second didn't get to run.
fn race_commands(first: Str, second: Str) -> (CommandResult, CommandResult)? {
  Race { paused, other, .. } = race(() => tool(first), () => tool(second))
  (paused, try other)
}

test "of two requests that are safe only separately, exactly one is granted" {
  set_time_limit(120s)
  with_site(() => {
    (first, second) = each(("a", "b"), ("b", "c"), ("c", "d"))
    (paused, other) =
      race_commands("run {first} --for 1h -- fail", "run {second} --for 1h -- fail") else return
    expect [paused.exit_code, other.exit_code].sorted() == [1, 3]
  })
}

test "of two requests that clash only during a later cut, exactly one is granted" {
  run_as_written()  // The test above damages the same inputs.
  with_site(() => {
    at = schedule_later_clash()
    (paused, other) = race_commands("run c --for 3h -- fail", "run d --for 3h -- fail") else return
    expect [paused.exit_code, other.exit_code].sorted() == [1, 3]
    expect (paused.stderr + other.stderr).contains("Benoni dark at {at}")
    expect Exec.calls == [["fail"]] and is_down("c") != is_down("d")
  })
}

test "simultaneous requests clash over a later cut only if they last into it" {
  with_site(() => {
    _ = schedule_later_clash()
    (length, expected) = each(("119m", [0, 0]), ("121m", [0, 3]))
    names = ["c", "d"]
    outcomes = simulate(only: [], () => {
      tasks.map_index(2, index => tool("run {names[index]} --for {length} -- patch").exit_code)
    })

    expect outcomes.sorted() == expected
  })
}

test "when all four ask at once, those that are granted leave enough coverage" {
  with_site(() => {
    names = ["a", "b", "c", "d"]
    outcomes = simulate(only: [], () => {
      tasks.map_index(4, index => tool("run {names[index]} --for 1h -- patch").exit_code)
    })

    // These are the only safe sets to which no other collector could be added.
    expect outcomes == [0, 3, 0, 3] or outcomes == [0, 3, 3, 0] or outcomes == [3, 0, 3, 3]
  })
}

test "a request that waits for the lock is judged by the schedule and the time when it gets it" {
  with_site(() => {
    is_cut_added_meanwhile = each(false, true)
    if not is_cut_added_meanwhile { _ = schedule_cut(["b"], 65m) }
    held = io.lock("site/state/")
    waiting = start_command("site run a --for 1h -- patch")
    wait(10m)
    if is_cut_added_meanwhile { _ = schedule_cut(["b"], 55m) }
    _ = take held
    expect waiting.wait_for_exit(1h) == 3 and Exec.calls.is_empty()
  })
}

test "a report isn't lost to another command that saves at the same time" {
  set_time_limit(120s)
  with_site(() => {
    expect tool("down a --reason fire").exit_code == 0
    command = each("down b --reason fire", "check a", "run d --for 1h -- fail")
    (_, reported) = race_commands(command, "down c --reason fire") else return
    expect reported.exit_code == 0 and is_down("c")
  })
}

test "of two commands that want the same time, exactly one gets it" {
  run_as_written()  // faults.tests tries faults in the same commands.
  with_site(() => {
    booking = "book a --for 1h --reason kernel"
    (first, second) = each(
      (booking, "book b --for 1h --reason kernel"),
      (booking, "run b --for 1h -- fail"),
      ("run b --for 1h -- fail", booking),
    )

    (paused, other) = race_commands(first, second) else return
    codes = [paused.exit_code, other.exit_code].sorted()
    expect codes == if is_booked(1) { [0, 3] } else { [1, 3] }
    expect not is_booked(2) and is_booked(1) != is_down("b")
  })
}

test "a booking goes to exactly one of a run, early or not, and another run or a cancel" {
  run_as_written()
  set_time_limit(120s)
  with_site(() => {
    is_early = each(false, true)
    booked = if is_early { book("a", 1h, "1h") } else { tool("book a --for 1h --reason kernel") }
    expect booked.exit_code == 0
    run = "run a --for 15m --booking 1 {if is_early { "--early" } else { "" }} -- fail"
    (first, second) = each((run, run), (run, "cancel 1"), ("cancel 1", run))
    (paused, other) = race_commands(first, second) else return

    // The winner is a run whose script fails, or else the cancel.
    expect [paused.exit_code, other.exit_code].sorted() == [Exec.calls.size, 2]
    expect Exec.calls.size <= 1 and not is_booked(1)
  })
}

test "of an early run and a booking that want the same time, exactly one gets it" {
  run_as_written()
  with_site(() => {
    expect book("a", 1h, "1h").exit_code == 0
    Race { paused: early, other: rival, .. } = race(
      () => {
        early = start_command("site run a --for 15m --booking 1 --early -- fail")
        wait(1s)
        early
      },
      () => tool("book b --for 30m --reason kernel"),
    )

    wait(10s)
    is_rival_first = rival?.exit_code == 0
    expect is_booked(1) == is_rival_first and is_booked(2) == is_rival_first
    expect early.exit_code() == if is_rival_first { none } else { some(1) }
  })
}

test "a booked run isn't granted by a schedule that changed while it waited for the lock" {
  run_as_written()
  with_site(() => {
    expect tool("book a --for 1h --reason kernel").exit_code == 0
    _ = schedule_cut(["b"], 2h)
    Race { other: was_added, .. } = race(
      () => tool("run a --for 3590s --booking 1 -- fail"),
      () => {
        _held = io.lock("site/state/", wait: 0s) catch _ { return false }
        _ = schedule_cut(["b"], 10m)
        not recorded().outages.has("a")
      },
    )

    expect Exec.calls.is_empty() == (was_added == true)
  })
}

test "wherever a run is held up, it's called early just if it's granted before its slot" {
  run_as_written()
  with_site(() => {
    expect book("a", 3s, "1h").exit_code == 0
    slot_start = recorded().bookings[1].slot.window.from
    Race { paused, other, operation } =
      race(() => tool("run a --for 30m --booking 1 --early -- fail"), () => wait(4s))
    was_early = recorded().outages["a"].since < slot_start
    expect paused.exit_code == 1 and paused.stderr.contains("early") == was_early
    if operation == 1 { expect not was_early }
    if other is none { expect was_early }
  })
}

test "wherever a run is held up, its script starts in the time that was granted, or never" {
  run_as_written()
  set_time_limit(120s)
  with_site(() => {
    request = each("", "--booking 1", "--booking 1 --early")
    if request != "" {
      expect book("a", if request.contains("early") { 1h } else { 1s }, "1h").exit_code == 0
      wait(1s)
    }

    (length, delay, is_too_long) = each(("30m", 4s, false), ("30m", 5s, true), ("3s", 3s, true))
    Race { paused: outcome, other: was_granted, .. } = race(
      () => tool("run a --for {length} {request} -- fail"),
      () => {
        is_granted = Exec.calls.is_empty() and recorded().outages.has("a")
        wait(delay)
        is_granted
      },
      longest_pause: 10s,
    )

    if was_granted == true and is_too_long { expect Exec.calls.is_empty() }
    if was_granted is none or not is_too_long { expect Exec.calls == [["fail"]] }
    expect outcome.stderr.contains("wasn't started") == Exec.calls.is_empty()
    expect outcome.exit_code == 1 and is_down("a") and not is_booked(1)
  })
}
