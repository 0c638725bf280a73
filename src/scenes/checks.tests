// Health checks, and the faults that they clear.
import exec { Script }
import unix
import server/scenarios { run_command, start_command, wait }
import ./helpers { expect_error, is_down, tool, with_site }

with scenarios

test "a check that passes restores its own collector, and no other" {
  with_site(() => {
    for name in ["a", "c"] { expect tool("down {name} --reason fire").exit_code == 0 }
    expect tool("check a").exit_code == 0
    expect Exec.calls == [["probe", "a"]]
    expect not is_down("a") and is_down("c")
  })
}

test "a check that fails, hangs or can't start leaves the collector down" {
  with_site(() => {
    if each(false, true) { expect tool("down d --reason fire").exit_code == 0 }
    probe = each(Script { code: 1 }, Script { steps: [:sleep(6s)] }, Script { runnable: false })
    Exec.register("probe", probe)
    expect tool("check d").exit_code == 4
    expect is_down("d")
  })
}

test "a fault that's reported during a check outlasts that check" {
  with_site(() => {
    if each(false, true) { expect tool("down a --reason smoke").exit_code == 0 }
    Exec.register("probe", Script { steps: [:sleep(10s)] })
    checking = start_command("site check a")
    wait(5s)
    expect tool("down a --reason fire").exit_code == 0
    expect checking.wait_for_exit(1m) == 4
    expect is_down("a")
  })
}

test "a check passes in a terminal that can't be opened again" {
  with_site(() => {
    Exec.standard_stream.answer_next(:failed(:denied))
    expect run_command("site check a", has_terminal: true).exit_code == 0
    expect Exec.start_settings[0].output is :conn(_) and Exec.start_settings[0].error is :conn(_)
  })
}

test "a collector has one check at a time" {
  with_site(() => {
    Exec.register("probe", Script { steps: [:sleep(10s)] })
    first = start_command("site check a")
    wait(5s)
    expect tool("check a").exit_code == 3
    expect tool("check b").exit_code == 0
    expect first.wait_for_exit(1m) == 0
  })
}

test "a check doesn't change what status says of a script, until the check ends" {
  with_site(() => {
    patching = start_command("site run a --for {each("1m", "1h")} -- patch")
    wait(1m)
    (signal, message) =
      each((unix.SignalKind.term, "patch was interrupted"), (unix.SignalKind.kill, "patch died"))

    patching.signal(signal)
    wait(1m)
    before = tool("status")
    expect before.stdout.contains(message)

    Exec.register("probe", Script { steps: [:sleep(10s)] })
    checking = start_command("site check a")
    wait(5s)
    expect tool("status") == before
    checking.signal(:kill)
    wait(1m)
    expect tool("status") == before and tool("check a").exit_code == 0
  })
}

test "a misspelled collector can't be reported" {
  with_site(() => expect_error("down z --reason fire", "names z"))
}
