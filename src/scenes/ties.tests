// Collectors that were restored inside a script which has since been stopped.
import exec { Script }
import io
import server/scenarios { power_loss, start_command, wait }
import ./helpers { book, is_down, tool, with_site }

with scenarios

// Leaves what a script does when it's stopped, after b was restored inside it.
fn break_tie_of_b() { io.make_folders("site/state/ties/b+77+5+76") }

test "a collector with a broken tie is down for every command, until it passes its check" {
  with_site(() => {
    expect book("a", 1s, "1m").exit_code == 0
    break_tie_of_b()
    if each(false, true) { expect tool("down d --reason fire").exit_code == 0 }
    power_loss()
    status = tool("status")
    expect status.stdout.contains("inside a script that has been stopped")
    for command in [
      "run a --for 55s --booking 1 -- patch",
      "run a --for 1h -- patch",
      "ask a --for 1h",
      "book a --for 1h --reason kernel",
    ] {
      refusal = tool(command)
      expect refusal.exit_code == 3 and refusal.stderr.contains("b is down")
    }

    expect tool("check b").exit_code == 0
    power_loss()
    expect not is_down("b") and tool("run a --for 1s --booking 1 -- patch").exit_code == 0
  })
}

test "a check doesn't count if a tie breaks during it" {
  with_site(() => {
    if each(false, true) { expect tool("down b --reason fire").exit_code == 0 }
    Exec.register("probe", Script { steps: [:sleep(10s)] })
    checking = start_command("site check b")
    wait(5s)
    break_tie_of_b()
    expect checking.wait_for_exit(1m) == 4 and is_down("b")
  })
}

test "whatever fails, a collector with a broken tie isn't restored without passing its check" {
  with_site(() => {
    break_tie_of_b()
    Exec.register("probe", Script { code: 1 })
    _ = simulate(() => tool("check b"))
    power_loss()
    expect is_down("b")
  })
}
