// These tests run the real main on a simulated machine.
import exec { Script }
import io
import json
import sim
import tasks
import time
import server/scenarios {
  CommandResult, move_clock, power_loss, remove_file, start_command, wait, write_file,
}
import ./coverage
import ./scenes/helpers {
  book, edit_map, is_booked, is_down, recorded, schedule_cut, schedule_later_clash, tool, with_site,
}

with scenarios

// Long enough for another command to finish, but not for a granted script to be too late to start.
const pause = 4500ms

// No command makes this many, which `race` checks.
const max_file_operations = 120

// `other` is none if the paused side had ended before that operation.
data Race<A, B> { paused: A, other: B?, operation: Int }

// Runs the test once for each file operation of `first`, which is paused there while `second` runs.
fn race<A, B>(
  first: concurrent fn() -> A,
  second: concurrent fn() -> B,
  longest_pause: Duration = pause,
) -> Race<A, B> {
  operation = each(1..=max_file_operations)
  (paused, other) = sim.pause_at_file_operation(operation, longest_pause, first, _ => second())
  if operation == max_file_operations { expect other is none }
  Race { paused, other, operation }
}

// Returns the results of two commands, or none if the second didn't get to run.
fn race_commands(first: Str, second: Str) -> (CommandResult, CommandResult)? {
  Race { paused, other, .. } = race(() => tool(first), () => tool(second))
  (paused, try other)
}

test "of two requests that are safe only separately, exactly one is granted" {
  set_time_limit(120s)
  with_site(() => {
    (first, second) = each(("a", "b"), ("b", "c"), ("c", "d"))
    (paused, other) =
      race_commands("run {first} --for 1h -- fail", "run {second} --for 1h -- fail") else return
    expect [paused.exit_code, other.exit_code].sorted() == [1, 3]
  })
}

test "of two requests that clash only during a later cut, exactly one is granted" {
  run_as_written()  // The test above damages the same inputs.
  with_site(() => {
    at = schedule_later_clash()
    (paused, other) = race_commands("run c --for 3h -- fail", "run d --for 3h -- fail") else return
    expect [paused.exit_code, other.exit_code].sorted() == [1, 3]
    expect (paused.stderr + other.stderr).contains("Benoni dark at {at}")
    expect Exec.calls == [["fail"]] and is_down("c") != is_down("d")
  })
}

test "simultaneous requests clash over a later cut only if they last into it" {
  with_site(() => {
    _ = schedule_later_clash()
    (length, expected) = each(("119m", [0, 0]), ("121m", [0, 3]))
    names = ["c", "d"]
    outcomes = simulate(only: [], () => {
      tasks.map_index(2, index => tool("run {names[index]} --for {length} -- patch").exit_code)
    })

    expect outcomes.sorted() == expected
  })
}

test "a request that waits for the lock is judged by the schedule and the time when it gets it" {
  with_site(() => {
    is_cut_added_meanwhile = each(false, true)
    if not is_cut_added_meanwhile { _ = schedule_cut(["b"], 65m) }
    held = io.lock("site/state/")
    waiting = start_command("site run a --for 1h -- patch")
    wait(10m)
    if is_cut_added_meanwhile { _ = schedule_cut(["b"], 55m) }
    _ = take held
    expect waiting.wait_for_exit(1h) == 3 and Exec.calls.is_empty()
  })
}

test "when all four ask at once, those that are granted leave enough coverage" {
  with_site(() => {
    names = ["a", "b", "c", "d"]
    outcomes = simulate(only: [], () => {
      tasks.map_index(4, index => tool("run {names[index]} --for 1h -- patch").exit_code)
    })

    // These are the only safe sets to which no other collector could be added.
    expect outcomes == [0, 3, 0, 3] or outcomes == [0, 3, 3, 0] or outcomes == [3, 0, 3, 3]
  })
}

test "a report isn't lost to another command that saves at the same time" {
  set_time_limit(120s)
  with_site(() => {
    expect tool("down a --reason fire").exit_code == 0
    command = each("down b --reason fire", "check a", "run d --for 1h -- fail")
    (_, reported) = race_commands(command, "down c --reason fire") else return
    expect reported.exit_code == 0 and is_down("c")
  })
}

test "whatever fails, a collector whose script started is down until a check passes" {
  with_site(() => {
    _ = simulate(() => tool("run a --for 1h -- patch"))
    power_loss()
    if Exec.calls.has(["patch"]) and not Exec.calls.has(["probe", "a"]) { expect is_down("a") }

    // Nothing is left locked or damaged.
    expect tool("check a").exit_code == 0
    expect tool("ask b --for 1h").exit_code == 0
  })
}

test "whatever fails, a collector that never passes its check is never restored" {
  with_site(() => {
    Exec.register("probe", Script { code: 1 })
    _ = simulate(() => tool("run a --for 1h -- patch"))
    power_loss()
    if Exec.calls.has(["patch"]) { expect is_down("a") }
  })
}

test "a booked run isn't granted by a schedule that changed while it waited for the lock" {
  run_as_written()
  with_site(() => {
    expect tool("book a --for 1h --reason kernel").exit_code == 0
    _ = schedule_cut(["b"], 2h)
    Race { other: was_added, .. } = race(
      () => tool("run a --for 3590s --booking 1 -- fail"),
      () => {
        _held = io.lock("site/state/", wait: 0s) catch _ { return false }
        _ = schedule_cut(["b"], 10m)
        not recorded().outages.has("a")
      },
    )

    expect Exec.calls.is_empty() == (was_added == true)
  })
}

test "of two commands that want the same time, exactly one gets it" {
  run_as_written()  // The tests below try faults in the same commands.
  with_site(() => {
    booking = "book a --for 1h --reason kernel"
    (first, second) = each(
      (booking, "book b --for 1h --reason kernel"),
      (booking, "run b --for 1h -- fail"),
      ("run b --for 1h -- fail", booking),
    )

    (paused, other) = race_commands(first, second) else return
    codes = [paused.exit_code, other.exit_code].sorted()
    expect codes == if is_booked(1) { [0, 3] } else { [1, 3] }
    expect not is_booked(2) and is_booked(1) != is_down("b")
  })
}

test "a booking goes to exactly one of a run, early or not, and another run or a cancel" {
  run_as_written()
  set_time_limit(120s)
  with_site(() => {
    is_early = each(false, true)
    booked = if is_early { book("a", 1h, "1h") } else { tool("book a --for 1h --reason kernel") }
    expect booked.exit_code == 0
    run = "run a --for 15m --booking 1 {if is_early { "--early" } else { "" }} -- fail"
    (first, second) = each((run, run), (run, "cancel 1"), ("cancel 1", run))
    (paused, other) = race_commands(first, second) else return

    // The winner is a run whose script fails, or else the cancel.
    expect [paused.exit_code, other.exit_code].sorted() == [Exec.calls.size, 2]
    expect Exec.calls.size <= 1 and not is_booked(1)
  })
}

test "whatever fails, a booking that was printed is kept, and its number isn't used again" {
  with_site(() => {
    outcome = simulate(() => tool("book a --for 24h --reason kernel"))
    power_loss()
    if outcome.stdout != "" { expect is_booked(1) }
    expected = if is_booked(1) { "2 " } else { "1 " }
    expect book("a", 48h, "1h").stdout.starts_with(expected)
  })
}

test "whatever fails, a booking either stays or becomes an outage, and starts at most one script" {
  with_site(() => {
    expect tool("book a --for 24h --reason kernel").exit_code == 0
    _ = simulate(() => tool("run a --for 1h --booking 1 -- fail"))
    power_loss()
    is_unused = is_booked(1)
    expect is_unused != is_down("a")
    expect tool("run a --for 1h --booking 1 -- fail").exit_code == if is_unused { 1 } else { 2 }
    expect Exec.calls.size <= 1
  })
}

test "wherever a run is held up, it's called early just if it's granted before its slot" {
  run_as_written()
  with_site(() => {
    expect book("a", 3s, "1h").exit_code == 0
    slot_start = recorded().bookings[1].slot.window.from
    Race { paused, other, operation } =
      race(() => tool("run a --for 30m --booking 1 --early -- fail"), () => wait(4s))
    was_early = recorded().outages["a"].since < slot_start
    expect paused.exit_code == 1 and paused.stderr.contains("early") == was_early
    if operation == 1 { expect not was_early }
    if other is none { expect was_early }
  })
}

test "wherever a run is held up, its script starts in the time that was granted, or never" {
  run_as_written()
  set_time_limit(120s)
  with_site(() => {
    request = each("", "--booking 1", "--booking 1 --early")
    if request != "" {
      expect book("a", if request.contains("early") { 1h } else { 1s }, "1h").exit_code == 0
      wait(1s)
    }

    (length, delay, is_too_long) = each(("30m", 4s, false), ("30m", 5s, true), ("3s", 3s, true))
    Race { paused: outcome, other: was_granted, .. } = race(
      () => tool("run a --for {length} {request} -- fail"),
      () => {
        is_granted = Exec.calls.is_empty() and recorded().outages.has("a")
        wait(delay)
        is_granted
      },
      longest_pause: 10s,
    )

    if was_granted == true and is_too_long { expect Exec.calls.is_empty() }
    if was_granted is none or not is_too_long { expect Exec.calls == [["fail"]] }
    expect outcome.stderr.contains("wasn't started") == Exec.calls.is_empty()
    expect outcome.exit_code == 1 and is_down("a") and not is_booked(1)
  })
}

test "of an early run and a booking that want the same time, exactly one gets it" {
  run_as_written()
  with_site(() => {
    expect book("a", 1h, "1h").exit_code == 0
    Race { paused: early, other: rival, .. } = race(
      () => {
        early = start_command("site run a --for 15m --booking 1 --early -- fail")
        wait(1s)
        early
      },
      () => tool("book b --for 30m --reason kernel"),
    )

    wait(10s)
    is_rival_first = rival?.exit_code == 0
    expect is_booked(1) == is_rival_first and is_booked(2) == is_rival_first
    expect early.exit_code() == if is_rival_first { none } else { some(1) }
  })
}

test "whatever fails, an early run's booking either stays as it was or becomes an outage" {
  with_site(() => {
    expect book("a", 24h, "1h").exit_code == 0
    before = recorded()
    run = "run a --for 30m --booking 1 --early -- fail"
    _ = simulate(() => tool(run))
    power_loss()
    is_unused = is_booked(1)
    expect is_unused != is_down("a") and is_unused == (recorded() == before)
    expect tool(run).exit_code == if is_unused { 1 } else { 2 }
    expect Exec.calls.size <= 1
  })
}

type Name = a | b | c | d

// Times are in tens of seconds. A team that books may start its run `late` in its slot, or else ask
// to start `early`.
type Tens = Int where 0 <= it <= 3

data Team {
  name: Name,
  arrives: Tens,
  works: Tens,
  books: Bool,
  from: Tens,
  late: Tens,
  early: Bool,
}

// Returns the exit code of its booked run, which has too little time to spare for a second try.
fn Team.act(self) -> Int? {
  wait(10s * @arrives)
  seconds = 10 * @works + 5
  run = "run {@name} --for {seconds}s"
  if not @books {
    expect tool("{run} -- work{@works}").exit_code is 0 | 3
    return none
  }

  slot = "--for {seconds + 10 * @late + 1}s --from {Clock.now() + 10s * @from + 1s} --within 1h"
  booked = tool("book {@name} --reason kernel {slot}").stdout.words().map(word => copy word)
  [number, start, _] = booked else panic("there's always a slot within the hour")
  if @early {
    return tool("{run} --booking {number} --early -- work{@works}").exit_code
  }

  if @late > 0 {
    wait((time.parse(start) else panic("it's a time")) + 10s * @late - Clock.now())
  }

  tool("{run} --booking {number} -- work{@works}").exit_code
}

test "if scripts keep to their time, no booked run is refused, whatever other teams ask for" (
  teams: [Team; 5],
  cuts: [(Name, Tens); 2],
) {
  run_as_written()
  with_site(() => {
    edit_map(`"required": 2`, `"required": 1`)
    var schedule: coverage.PowerCuts = Map()
    for (name, tens) in cuts {
      from = Clock.now() + 20s * tens
      schedule.get_or_insert(name.name, []).push(coverage.Window { from, until: from + 20s })
    }

    write_file("site/power-cuts.json", json.encode(schedule))
    for tens in 0..=3 {
      Exec.register("work{tens}", Script { steps: [:sleep(10s * tens + 4s)] })
    }

    for code in tasks.map_index(teams.size, index => teams[index].act()) {
      expect code is none | some(0)
    }
  })
}

type Hours = Int where 1 <= it <= 3
type Outcome = works | dies | breaks_collector

type Step =
  | run(Name, Hours, Outcome)
  | ask(Name, Hours)
  | check(Name, is_healthy: Bool)
  | down(Name)
  | cut(Name, in_hour: Hours)
  | book(Name, in_hours: Hours, Hours)
  | cancel(number: Hours)
  | run_booked
  | run_early(Hours)
  | hour_passes
  | reboot
  | record_is_lost

type Steps = List<Step> where it.size <= 12

data Hold { name: Name, from: Int, until: Int }

// Commands run in an hour's first minute, and a cut is the second half of an hour, which `cuts`
// numbers. A request stops a minute short of its hours, so it doesn't reach the next booking.
data Model {
  down: List<Name> = [],
  cuts: List<(Name, Int)> = [],
  bookings: Map<Int, Hold> = Map(),
  last_number: Int = 0,
  hour: Int = 0,
}

// Whether the substations that it shares with another collector hold up beside these bookings.
fn Model.is_safe(self, slot: Hold, booked: [Hold], shared_with: Name) -> Bool {
  both = [slot.name, shared_with]
  for hour in max(slot.from, @hour)..slot.until {
    working = Name.all.filter(name => {
      name != slot.name
        and not @down.has(name)
        and not @cuts.has((name, hour))
        and not booked.any(
          other => other.name == name and @overlap(other, slot) and other.from <= hour
        )
    })

    if both.all(name => name is :a | :b) and not working.any(name => name is :a | :b) {
      return false
    }

    if not both.has(:a) and working.count(name => name != :a) < 2 { return false }
  }

  true
}

fn Model.overlap(self, first: Hold, second: Hold) -> Bool {
  max(@hour, max(first.from, second.from)) < min(first.until, second.until)
}

fn Model.accepts(self, slot: Hold) -> Bool {
  booked = @bookings.values()
  @is_safe(slot, booked, slot.name) and booked.all(other => {
    not @overlap(other, slot)
      or (other.name != slot.name and @is_safe(other, booked + [slot], slot.name))
  })
}

fn Model.allows(self, name: Name, hours: Int) -> Bool {
  @accepts(Hold { name, from: @hour, until: @hour + hours })
}

fn Model.set_down(edit self, name: Name, is_down: Bool) {
  @down.retain(other => other != name)
  if is_down { @down.push(name) }
}

fn Model.write_schedule(self, start: Moment) {
  var cuts: coverage.PowerCuts = Map()
  for (name, hour) in @cuts {
    until = start + 1h * (hour + 1)
    cuts.get_or_insert(name.name, []).push(coverage.Window { from: until - 30m, until })
  }

  write_file("site/power-cuts.json", json.encode(cuts))
}

test "any series of commands agrees with a plain model" (steps: Steps) {
  with_site(() => {
    Exec.register("quick", Script {})
    start = Clock.now().round_down(1s)  // Otherwise `book` would round its hours up.
    var model = Model {}, is_used = false
    for step in steps {
      match step {
        :run(name, hours, outcome) => {
          Exec.register("probe", Script { code: if outcome is :breaks_collector { 1 } else { 0 } })
          script = if outcome is :dies { "fail" } else { "quick" }
          earlier_calls = Exec.calls.size
          code = tool("run {name} --for {60 * hours - 1}m -- {script}").exit_code
          if model.allows(name, hours) {
            expect code == match outcome {
              :works => 0
              :dies => 1
              :breaks_collector => 4
            }

            model.set_down(name, outcome != :works)
          } else {
            expect code == 3 and Exec.calls.size == earlier_calls
          }
        }
        :ask(name, hours) => {
          expect tool("ask {name} --for {60 * hours - 1}m").exit_code
            == if model.allows(name, hours) { 0 } else { 3 }
        }
        :check(name, is_healthy) => {
          Exec.register("probe", Script { code: if is_healthy { 0 } else { 1 } })
          expect tool("check {name}").exit_code == if is_healthy { 0 } else { 4 }
          model.set_down(name, not is_healthy)
        }
        :down(name) => {
          expect tool("down {name} --reason fire").exit_code == 0
          model.set_down(name, true)
        }
        :cut(name, in_hour) => {
          model.cuts.push((name, model.hour + in_hour - 1))
          model.write_schedule(start)
        }
        :book(name, in_hours, hours) => {
          slot = Hold { name, from: model.hour + in_hours, until: model.hour + in_hours + hours }
          outcome =
            tool("book {name} --for {hours}h --reason kernel --from {start + 1h * slot.from}")
          if model.accepts(slot) {
            model.last_number += 1
            model.bookings[model.last_number] = slot
            expect outcome.stdout.starts_with("{model.last_number} ")
            is_used = true
          } else {
            expect outcome.exit_code == 3
          }
        }
        :cancel(number) => {
          expected = if model.bookings.swap_remove(number) is none { 2 } else { 0 }
          expect tool("cancel {number}").exit_code == expected
        }
        // Each booking that has begun is asked for nearly all that's left of it.
        :run_booked => for number, slot in copy model.bookings {
          if slot.from > model.hour { continue }
          seconds = (start + 1h * slot.until - Clock.now()).seconds() - 1
          code = tool("run {slot.name} --for {seconds}s --booking {number} -- fail").exit_code
          expect code == if model.is_safe(slot, [], slot.name) { 1 } else { 3 }
          if code == 1 {
            model.set_down(slot.name, true)
            _ = model.bookings.swap_remove(number)
          }
        }
        // Each booking that's still to come asks to start now, and is killed if it has to wait.
        :run_early(wanted) => for number, slot in copy model.bookings {
          if slot.from <= model.hour { continue }
          hours = min(wanted, slot.until - slot.from)
          request = "run {slot.name} --for {60 * hours - 1}m --booking {number} --early -- fail"
          early = start_command("site {request}")
          wait(500ms)
          var rest = copy model
          _ = rest.bookings.swap_remove(number)
          if rest.allows(slot.name, hours) {
            expect early.exit_code() == 1
            model = rest
            model.set_down(slot.name, true)
          } else {
            expect early.exit_code() is none
            early.signal(:kill)
          }
        }
        :hour_passes => {
          move_clock(1h)
          model.hour += 1
          hour = model.hour
          model.bookings.retain((_, slot) => hour < slot.until)
        }
        :reboot => power_loss()
        :record_is_lost => {
          remove_file("site/state/outages.json")
          expect tool("init").exit_code == 0
          for name in Name.all { model.set_down(name, is_used) }
          model.bookings.clear()
        }
      }

      if step is :run(_, _, _) | :ask(_, _) | :check(_, _) | :down(_) { is_used = true }
      status = tool("status").stdout
      for name in Name.all {
        expect status.contains("{name} is down since") == model.down.has(name)
      }

      for number in 1..=model.last_number {
        expect status.contains("Booking {number}:") == model.bookings.has(number)
        expect status.contains("Warning: booking {number} ")
          == (model.bookings.get(number) is some(slot)
            and not model.is_safe(slot, model.bookings.values(), slot.name))
      }
    }
  })
}
