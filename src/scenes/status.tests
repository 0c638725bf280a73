// What `status` lists and warns of.
import server/scenarios { CommandResult, write_file }
import ./helpers { book, schedule_cut, tool, with_site, write_map }

with scenarios

test "status lists outages, and warns of one that a later cut would make unsafe" {
  with_site(() => {
    expect tool("status") == CommandResult { stdout: "No collector is recorded as down.\n" }
    at = schedule_cut(["b"], 5h)
    expect tool("down a --reason 'hit by lightning'").exit_code == 0
    lines = tool("status").stdout.lines().map(line => copy line)
    expect lines.size == 2
    expect lines[0].starts_with("a is down since") and lines[0].ends_with("hit by lightning")
    expect lines[1]
      == "Warning: Soweto dark at {at}, with 0 of 1 required collector "
        + "(a is down, b has a power cut)"
    expect not tool("status --ahead 4h").stdout.contains("Warning")
  })
}

test "status lists bookings after the outages, by start and then number" {
  with_site(() => {
    expect tool("book a --for 1h --reason 'new disk' --from 2099-03-01T17:00:00+02:00")
      == CommandResult { stdout: "1 2099-03-01T15:00:00Z 2099-03-01T16:00:00Z\n" }
    for name in ["b", "a", "c"] {
      day = if name == "b" { "2099-04-01" } else { "2099-02-01" }
      expect tool("book {name} --for 2h --reason kernel --from {day}T00:00:00Z").exit_code == 0
    }

    expect tool("cancel 1") == CommandResult {}
    expect tool("status").stdout
      == "No collector is recorded as down.\n"
        + "Booking 3: a from 2099-02-01T00:00:00Z until 2099-02-01T02:00:00Z: kernel\n"
        + "Booking 4: c from 2099-02-01T00:00:00Z until 2099-02-01T02:00:00Z: kernel\n"
        + "Booking 2: b from 2099-04-01T00:00:00Z until 2099-04-01T02:00:00Z: kernel\n"
  })
}

test "status warns of a booking that's no longer safe, however far ahead, after other warnings" {
  with_site(() => {
    expect tool("book b --for 1h --reason kernel --from 2099-03-01T10:00:00Z").exit_code == 0
    expect book("d", 1h, "1h").exit_code == 0 and not tool("status").stdout.contains("Warning")
    for name in ["a", "d"] { expect tool("down {name} --reason fire").exit_code == 0 }
    _ = schedule_cut(["b"], 5h)
    status = tool("status")
    warnings = status.stdout.lines().filter(line => line.starts_with("Warning"))
    expect status.exit_code == 0 and warnings.size == 3
    expect warnings[2]
      == "Warning: booking 1 is no longer safe: "
        + "Soweto dark at 2099-03-01T10:00:00Z, with 0 of 1 required collector "
        + "(a is down, b has booking 1); "
        + "Benoni short at 2099-03-01T10:00:00Z, with 1 of 2 required collectors "
        + "(b has booking 1, d is down)"
  })
}

test "status reads a saved outage and booking, and warns of both" {
  with_site(() => {
    write_map([("Orlando", 1, ["a", "b"])])
    write_file(
      "site/power-cuts.json",
      `{"b": [{"from": "2099-02-01T18:00:00+02:00", "until": "2099-02-01T20:30:00+02:00"}]}`,
    )
    write_file(
      "site/state/outages.json",
      """
        \{
          "outages": \{
            "a": \{
              "revision": 1,
              "since": "2027-01-01T08:00:00Z",
              "cause": \{"script_failed": ["patch", "exited with code 9"]}
            }
          },
          "last_revision": 1,
          "bookings": [[1, \{
            "slot": \{
              "collector": "b",
              "window": \{"from": "2099-03-01T10:00:00Z", "until": "2099-03-01T11:00:00Z"}
            },
            "reason": "kernel"
          }]],
          "last_booking": 1
        }
        """,
    )
    expect tool("status --ahead 30000d") == CommandResult {
      stdout: "a is down since 2027-01-01T08:00:00Z: patch exited with code 9\n"
        + "Booking 1: b from 2099-03-01T10:00:00Z until 2099-03-01T11:00:00Z: kernel\n"
        + "Warning: Orlando dark at 2099-02-01T16:00:00Z, with 0 of 1 required collector "
        + "(a is down, b has a power cut)\n"
        + "Warning: booking 1 is no longer safe: Orlando dark at 2099-03-01T10:00:00Z, "
        + "with 0 of 1 required collector (a is down, b has booking 1)\n",
    }
  })
}
