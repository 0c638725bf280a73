// Unbooked requests, and the scripts that they run.
import exec { Script }
import unix
import server/scenarios { CommandResult, move_clock, start_command, wait }
import ./helpers { expect_error, is_down, schedule_cut, tool, with_site }

with scenarios

test "a request needs a known collector and a length of time" {
  with_site(() => {
    expect_error("ask z --for 1h", "names z")
    expect_error("ask a", "--for")
    expect_error("ask a --for 0s", "--for")
  })
}

test "a refusal names each substation that would be short, when and why" {
  with_site(() => {
    at = schedule_cut(["a", "c"], 2h)
    expect tool("ask b --for 1h").exit_code == 0
    expect tool("ask b --for 3h") == CommandResult {
      exit_code: 3,
      stderr: "safe-offline: refused: it would leave Soweto dark at {at}, with 0 of 1 required "
        + "collector (a has a power cut, b would be offline)\n"
        + "safe-offline: refused: it would leave Benoni short at {at}, with 1 of 2 required "
        + "collectors (b would be offline, c has a power cut)\n",
    }
  })
}

test "a shortage that the collector has no part in doesn't refuse it" {
  with_site(() => {
    _ = schedule_cut(["c", "d"], 0s)
    expect tool("ask a --for 1h").exit_code == 0
  })
}

test "a reported fault counts against later requests" {
  with_site(() => {
    expect tool("down a --reason lightning").exit_code == 0
    refusal = tool("ask b --for 1h")
    expect refusal.exit_code == 3 and refusal.stderr.contains("(a is down, b would be offline)")
    expect tool("ask c --for 1h").exit_code == 0
  })
}

test "a granted script runs with its arguments, and its check then restores the collector" {
  with_site(() => {
    patching = start_command("site run a --for 1h -- patch --for 'two words'")
    wait(5m)
    expect tool("status").stdout.contains("patch is running, and is due by")
    expect patching.wait_for_exit(1h) == 0
    expect Exec.calls == [["patch", "--for", "two words"], ["probe", "a"]]
    expect not is_down("a")
  })
}

test "a refused script isn't run, and leaves no outage" {
  with_site(() => {
    _ = schedule_cut(["b"], 30m)
    refusal = tool("run a --for 1h -- patch")
    expect refusal.exit_code == 3 and refusal.stderr.contains("Soweto dark")
    expect Exec.calls.is_empty() and not is_down("a")
  })
}

test "a running script holds up only its own collector and those that it would leave short" {
  with_site(() => {
    patching = start_command("site run a --for 1h -- patch")
    wait(1m)
    for command in [
      "run a --for 1h -- patch",
      "ask a --for 1h",
      "check a",
      "run b --for 1h -- patch",
    ] {
      expect tool(command).exit_code == 3
    }

    expect start_command("site run c --for 1h -- patch").wait_for_exit(11m) == 0
    expect patching.exit_code() == 0
    expect tool("run b --for 1h -- patch").exit_code == 0
  })
}

test "a collector that's down can be patched again, if the others are enough" {
  with_site(() => {
    expect tool("down a --reason fire").exit_code == 0
    expect tool("run a --for 1h -- patch").exit_code == 0
    for name in ["a", "b"] { expect tool("down {name} --reason fire").exit_code == 0 }
    expect tool("run a --for 1h -- patch").exit_code == 3
  })
}

test "a script that doesn't exist costs no outage" {
  with_site(() => {
    Exec.only_scripts = true
    expect_error("run a --for 1h -- ptach", "can't run ptach")
    expect not is_down("a")
  })
}

test "a script that fails leaves its collector down until a check passes" {
  with_site(() => {
    expect tool("run a --for 1h -- fail").exit_code == 1
    move_clock(24h * 365)
    expect tool("status").stdout.contains("fail exited with code 9")
    expect tool("ask b --for 1h").exit_code == 3
    expect tool("check a").exit_code == 0
    expect tool("ask b --for 1h").exit_code == 0
  })
}

test "a script that succeeds doesn't restore a collector that fails its check" {
  with_site(() => {
    Exec.register("probe", Script { code: 1 })
    expect tool("run a --for 1h -- patch").exit_code == 4
    expect tool("status").stdout.contains("its check exited with code 1")
    expect tool("ask b --for 1h").exit_code == 3
  })
}

test "a script that overruns keeps running, and its collector stays down" {
  with_site(() => {
    patching = start_command("site run a --for 1m -- patch")
    wait(5m)
    expect tool("status").stdout.contains("patch is overdue since")
    expect tool("ask b --for 1h").exit_code == 3
    expect patching.wait_for_exit(1h) == 0
  })
}

test "a wrapper that's interrupted or killed leaves its collector down until a check passes" {
  with_site(() => {
    (signal, message) = each(
      (unix.SignalKind.term, "patch was interrupted"),
      (unix.SignalKind.int, "patch was interrupted"),
      (unix.SignalKind.hup, "patch was interrupted"),
      (unix.SignalKind.kill, "patch died"),
    )

    patching = start_command("site run a --for 1h -- patch")
    wait(1m)
    patching.signal(signal)
    wait(2h)
    expect patching.exit_code() == if signal is :kill { 137 } else { 1 }
    expect tool("status").stdout.contains(message)
    expect tool("ask b --for 1h").exit_code == 3
    expect tool("check a").exit_code == 0
    expect tool("ask b --for 1h").exit_code == 0
  })
}
