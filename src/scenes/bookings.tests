// Booking and cancelling slots, and what a booking keeps other teams from.
import exec { Script }
import json
import time
import server/scenarios {
  CommandResult, move_clock, power_loss, remove_file, start_command, wait, write_file,
}
import ../coverage
import ./helpers {
  book, edit_map, expect_error, is_booked, recorded, schedule_later_clash, tool, with_site,
  write_map,
}

with scenarios

test "the slots of an evening of load shedding are booked, refused, cancelled and listed" {
  with_site(() => {
    write_map([("Orlando", 1, ["jhb-1", "jhb-2", "jhb-3"]), ("Kelvin", 1, ["jhb-1", "jhb-4"])])
    write_file(
      "site/power-cuts.json",
      `{"jhb-4": [{"from": "2099-03-01T18:00:00+02:00", "until": "2099-03-01T20:30:00+02:00"}], `
        + `"jhb-3": [{"from": "2099-03-01T22:00:00+02:00", "until": "2099-03-01T23:00:00+02:00"}]}`,
    )

    kernel = "book jhb-1 --for 2h --reason kernel --from 2099-03-01T17:00:00+02:00"
    expect tool("{kernel} --within 12h")
      == CommandResult { stdout: "1 2099-03-01T18:30:00Z 2099-03-01T20:30:00Z\n" }

    firmware = "book jhb-2 --for 1h --reason firmware --from 2099-03-01T20:00:00+02:00"
    early = tool(firmware)
    expect early.exit_code == 3 and early.stdout == "" and early.stderr.contains("Orlando")
    expect tool("{firmware} --within 6h")
      == CommandResult { stdout: "2 2099-03-01T20:30:00Z 2099-03-01T21:30:00Z\n" }

    certificates = "book jhb-1 --for 1h --reason certificates --from 2099-03-01T21:00:00+02:00"
    expect tool("{certificates} --within 2h")
      == CommandResult { stdout: "3 2099-03-01T21:00:00Z 2099-03-01T22:00:00Z\n" }
    expect tool("cancel 2") == CommandResult {}

    long = tool("run jhb-4 --for 30000d -- patch")
    expect long.exit_code == 3 and long.stdout == "" and long.stderr.contains("Kelvin")
    whole = tool("run jhb-1 --for 2h --booking 1 -- patch")
    expect whole.exit_code == 2 and whole.stdout == ""
    expect tool("status") == CommandResult {
      stdout: "No collector is recorded as down.\n"
        + "Booking 1: jhb-1 from 2099-03-01T18:30:00Z until 2099-03-01T20:30:00Z: kernel\n"
        + "Booking 3: jhb-1 from 2099-03-01T21:00:00Z until 2099-03-01T22:00:00Z: certificates\n",
    }
  })
}

test "a booking needs a known collector, a reason, and a start with an offset that isn't past" {
  with_site(() => {
    expect_error("book z --for 1h --reason kernel", "names z")
    expect_error("book a --for 1h", "--reason")
    expect_error("book a --for 0s --reason kernel", "--for")
    expect_error("book a --for 1h --reason kernel --from 2099-03-01T17:00:00", "--from")
    expect book("a", -1s, "1h").exit_code == 2
    expect tool("book a --for 1h --reason kernel").stdout.starts_with("1 ")
  })
}

test "a refused booking names the bookings in its way, and books nothing" {
  with_site(() => {
    expect tool("book a --for 2h --reason kernel --from 2099-03-01T10:00:00Z").exit_code == 0
    dark = "Soweto dark at 2099-03-01T11:00:00Z, with 0 of 1 required collector "
      + "(a has booking 1, b would be offline)\n"
    expect tool("book b --for 2h --reason kernel --from 2099-03-01T11:00:00Z") == CommandResult {
      exit_code: 3,
      stderr: "safe-offline: refused: it would leave {dark}"
        + "safe-offline: refused: booking 1 wouldn't be safe beside it: {dark}",
    }

    expect tool("book a --for 2h --reason kernel --from 2099-03-01T11:00:00Z") == CommandResult {
      exit_code: 3,
      stderr: "safe-offline: refused: a has booking 1 "
        + "from 2099-03-01T10:00:00Z until 2099-03-01T12:00:00Z\n",
    }

    expect tool("book b --for 2h --reason kernel --from 2099-03-01T12:00:00Z").stdout
      .starts_with("2 ")
  })
}

test "a booking lasts until it's cancelled or past its end, and its number isn't used again" {
  with_site(() => {
    expect book("a", 1h, "1h").exit_code == 0
    power_loss()
    move_clock(119m)
    expect is_booked(1)
    if each(false, true) { move_clock(1m) } else { expect tool("cancel 1") == CommandResult {} }
    expect not is_booked(1)
    for number in [0, 1, 2] { expect_error("cancel {number}", "no current booking") }
    expect book("a", 1h, "1h").stdout.starts_with("2 ")
  })
}

test "a booking's number isn't used again after the record is lost" {
  with_site(() => {
    for hour in 1..=10 { expect book("a", 1h * hour, "1h").exit_code == 0 }
    power_loss()
    remove_file("site/state/outages.json")
    expect tool("init").stderr.contains("bookings were lost") and not is_booked(10)
    expect book("a", 1h, "1h").exit_code == 3 and tool("check b").exit_code == 0
    expect book("a", 1h, "1h").stdout.starts_with("11 ")
  })
}

test "a script's collector counts as back when it's due, unless it has died or is overdue" {
  with_site(() => {
    patching = start_command("site run a --for 5m -- patch")
    wait(1m)
    for name in ["a", "b"] { expect book(name, 3m, "1m").exit_code == 3 }
    expect book("a", 5m, "1m").exit_code == 0 and book("b", 6m, "1m").exit_code == 0
    if each(false, true) {
      patching.signal(:kill)
      wait(1m)
    } else {
      wait(5m)
    }

    expect book("b", 24h, "1h").stderr.contains("a is down")
  })
}

test "a fault that's reported during a script outlasts its time, which still can't be booked" {
  with_site(() => {
    patching = start_command("site run a --for 1h -- patch")
    wait(1m)
    for reason in ["smoke", "fire"] { expect tool("down a --reason {reason}").exit_code == 0 }
    expect book("a", 30m, "1m").stderr.contains("a has a script running")
    expect book("b", 2h, "1m").stderr.contains("a is down")

    // A dead script's time is free, even while a check has the collector's turn.
    patching.signal(:kill)
    wait(1m)
    Exec.register("probe", Script { steps: [:sleep(10s)] })
    _ = start_command("site check a")
    wait(5s)
    expect book("a", 30m, "1m").exit_code == 0 and tool("status").stdout.contains("reported: fire")
  })
}

test "a booked collector that leaves the map is an error until its booking has ended" {
  with_site(() => {
    expect book("a", 1h, "1h").exit_code == 0
    edit_map(`"a"`, `"renamed"`)
    for command in [
      "status",
      "book b --for 2h --reason kernel",
      "ask b --for 2h",
      "run b --for 2h -- patch",
    ] {
      expect_error(command, "booking 1 names a")
    }

    for command in ["down c --reason fire", "release c 77", "check c"] {
      expect tool(command).exit_code == 0
    }

    if each(false, true) { move_clock(2h) } else { expect tool("cancel 1") == CommandResult {} }
    expect tool("status").exit_code == 0
  })
}

test "an unbooked request is refused if it would reach into a booking that it clashes with" {
  with_site(() => {
    expect book("a", 2h, "1h").exit_code == 0
    for name in ["a", "b"] {
      for command in ["ask {name} --for 121m", "run {name} --for 121m -- patch"] {
        refusal = tool(command)
        expect refusal.exit_code == 3 and refusal.stderr.contains("booking 1")
      }
    }

    expect Exec.calls.is_empty() and tool("ask c --for 3h").exit_code == 0
    expect tool("run b --for 119m -- patch").exit_code == 0
  })
}

test "an unbooked request is refused if it would leave a booking unsafe after its own time" {
  with_site(() => {
    at = schedule_later_clash()
    expect book("c", 30m, "3h").exit_code == 0
    expect tool("ask d --for 29m").exit_code == 0
    expect tool("ask d --for 31m") == CommandResult {
      exit_code: 3,
      stderr: "safe-offline: refused: booking 1 wouldn't be safe beside it: Benoni dark at {at}, "
        + "with 0 of 1 required collector (b has a power cut, c has booking 1, d would be offline)\n",
    }
  })
}

test "a booking doesn't hold up a check, a report or a release" {
  with_site(() => {
    expect tool("book a --for 1h --reason kernel").exit_code == 0
    name = each("a", "b")
    for command in ["down {name} --reason fire", "release {name} 77", "check {name}"] {
      expect tool(command).exit_code == 0 and is_booked(1)
    }
  })
}

test "a slot may start at the very end of the time given, and no later" {
  with_site(() => {
    expect tool("book a --for 2h --reason kernel --from 2099-03-01T10:00:00Z").exit_code == 0
    command = "book b --for 1h --reason kernel --from 2099-03-01T10:00:00Z --within"
    refusal = tool("{command} 7199s")
    expect refusal.exit_code == 3 and refusal.stderr.contains("dark at 2099-03-01T10:00:00Z")
    expect tool("{command} 2h").stdout == "2 2099-03-01T12:00:00Z 2099-03-01T13:00:00Z\n"
  })
}

test "a search can reach the end of time" {
  with_site(() => {
    expect tool("book a --for 300000000h --reason forever").exit_code == 0 and is_booked(1)
    expect tool("book {each("a", "b")} --for 1h --reason kernel --within 300000000h").exit_code == 3
  })
}

test "a slot can be booked from the end that was printed" {
  with_site(() => {
    wait(250ms)
    first = tool("book a --for 1h --reason x").stdout
    end = first.words().last() else panic("it prints the slot")
    expect tool("book b --for 1h --reason x --from {end}").stdout.starts_with("2 {end} ")
  })
}

test "a slot starts and ends on a whole second, and cuts keep their fractions" {
  with_site(() => {
    cut = `{"from": "2099-03-01T16:00:00Z", "until": "2099-03-01T18:00:00.500Z"}`
    write_file("site/power-cuts.json", "\{\"b\": [{cut}]}")
    expect tool("book a --for 1h --reason kernel --from 2099-03-01T17:00:00Z --within 2h")
      == CommandResult { stdout: "1 2099-03-01T18:00:01Z 2099-03-01T19:00:01Z\n" }
    expect tool("book b --for 1h --reason firmware --from 2099-03-01T19:00:01Z")
      == CommandResult { stdout: "2 2099-03-01T19:00:01Z 2099-03-01T20:00:01Z\n" }
    expect tool("book a --for 1500ms --reason restart --from 2099-03-02T10:00:00.250Z")
      == CommandResult { stdout: "3 2099-03-02T10:00:01Z 2099-03-02T10:00:03Z\n" }
    refusal = tool("book b --for 1h --reason firmware --from 2099-03-02T10:00:02Z")
    expect refusal.exit_code == 3 and refusal.stdout == "" and refusal.stderr.contains("Soweto")
  })
}

test "a booking that's already saved keeps its fractions of a second" {
  with_site(() => {
    write_file(
      "site/state/outages.json",
      `{"outages": {}, "last_revision": 0, "bookings": [[1, {"slot": {"collector": "a", "window": `
        + `{"from": "2099-03-01T11:00:00.500Z", "until": "2099-03-01T12:00:00.500Z"}}, `
        + `"reason": "kernel"}]], "last_booking": 1}`,
    )
    before = recorded().bookings[1]
    command = "book b --for 1h --reason firmware --from 2099-03-01T12:00:00Z --within"
    refusal = tool("{command} 500ms")
    expect refusal.exit_code == 3 and refusal.stdout == "" and refusal.stderr.contains("Soweto")
    expect tool("{command} 1s")
      == CommandResult { stdout: "2 2099-03-01T12:00:01Z 2099-03-01T13:00:01Z\n" }
    expect recorded().bookings[1] == before
  })
}

type Millis = Int where 0 <= it <= 3000

test "book prints exactly the slot that it saves, which is the first whole second that's free" (
  waited: Millis,
  from: Millis?,
  length: Millis,
  within: Millis,
  cut_end: Millis,
) {
  run_as_written()
  with_site(() => {
    base = (Clock.now() + 1s).round_down(1s)
    cut = coverage.Window { from: base - 1h, until: base + 1ms * cut_end + 1us }
    write_file("site/power-cuts.json", json.encode(Map.of_pairs([("b", [cut])])))
    wait(base + 1ms * min(waited % 1000, 900) - Clock.now())
    first = if from is some(ms) { 1 + ms.ceil_div(1000) } else { 0 }
    option = if from is some(ms) { "--from {base + 1s + 1ms * ms}" } else { "" }
    now = Clock.now()
    outcome = tool("book a --for {length + 1}ms --within {within}ms --reason x {option}")
    if from is none and now <= cut.until <= Clock.now() { return }  // It ended during the command.

    starts = List.filled_by(within / 1000 + 1, later => base + 1s * (first + later))
    if starts.first_where(start => cut.until <= max(start, now)) is some(start) {
      slot = coverage.Window { from: start, until: start + 1s * (length / 1000 + 1) }
      [_, printed_from, printed_until] = outcome.stdout.words().list() else panic("it's booked")
      expect time.parse(printed_from) == slot.from and time.parse(printed_until) == slot.until
      expect recorded().bookings[1].slot.window == slot
    } else {
      expect outcome.exit_code == 3 and recorded().bookings.is_empty()
    }
  })
}

test "book prints exactly the slot that it saves, at the extremes of time" {
  with_site(() => {
    (request, slot) = each(
      ("1us --from 2099-03-01T00:00:00.000000001Z", "2099-03-01T00:00:01Z 2099-03-01T00:00:02Z"),
      ("1h --from 9999-12-31T23:59:59.5Z", "+010000-01-01T00:00:00Z +010000-01-01T01:00:00Z"),
      ("300000000h --from 2099-03-01T00:00:00Z", "2099-03-01T00:00:00Z +020237-04-25T10:45:03Z"),
    )

    expect tool("book a --reason x --for {request}").stdout == "1 {slot}\n"
    window = recorded().bookings[1].slot.window
    expect "{window.from} {window.until}" == slot.replace("Z", ".000Z")
  })
}
