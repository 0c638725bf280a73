// Kills, power failures and disk errors, at any point of a command.
import exec { Script }
import server/scenarios { power_loss }
import ./helpers { book, is_booked, is_down, recorded, tool, with_site }

with scenarios

test "whatever fails, a collector whose script started is down until a check passes" {
  with_site(() => {
    _ = simulate(() => tool("run a --for 1h -- patch"))
    power_loss()
    if Exec.calls.has(["patch"]) and not Exec.calls.has(["probe", "a"]) { expect is_down("a") }

    // Nothing is left locked or damaged.
    expect tool("check a").exit_code == 0
    expect tool("ask b --for 1h").exit_code == 0
  })
}

test "whatever fails, a collector that never passes its check is never restored" {
  with_site(() => {
    Exec.register("probe", Script { code: 1 })
    _ = simulate(() => tool("run a --for 1h -- patch"))
    power_loss()
    if Exec.calls.has(["patch"]) { expect is_down("a") }
  })
}

test "whatever fails, a booking that was printed is kept, and its number isn't used again" {
  with_site(() => {
    outcome = simulate(() => tool("book a --for 24h --reason kernel"))
    power_loss()
    if outcome.stdout != "" { expect is_booked(1) }
    expected = if is_booked(1) { "2 " } else { "1 " }
    expect book("a", 48h, "1h").stdout.starts_with(expected)
  })
}

test "whatever fails, a booking either stays or becomes an outage, and starts at most one script" {
  with_site(() => {
    expect tool("book a --for 24h --reason kernel").exit_code == 0
    _ = simulate(() => tool("run a --for 1h --booking 1 -- fail"))
    power_loss()
    is_unused = is_booked(1)
    expect is_unused != is_down("a")
    expect tool("run a --for 1h --booking 1 -- fail").exit_code == if is_unused { 1 } else { 2 }
    expect Exec.calls.size <= 1
  })
}

test "whatever fails, an early run's booking either stays as it was or becomes an outage" {
  with_site(() => {
    expect book("a", 24h, "1h").exit_code == 0
    before = recorded()
    run = "run a --for 30m --booking 1 --early -- fail"
    _ = simulate(() => tool(run))
    power_loss()
    is_unused = is_booked(1)
    expect is_unused != is_down("a") and is_unused == (recorded() == before)
    expect tool(run).exit_code == if is_unused { 1 } else { 2 }
    expect Exec.calls.size <= 1
  })
}
