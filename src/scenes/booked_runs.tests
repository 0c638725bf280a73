// Runs that wait for their slots.
import exec { Script }
import unix
import server/scenarios { move_clock, start_command, wait, write_file }
import ./helpers {
  book, edit_map, expect_error, is_booked, is_down, schedule_cut, show_helper, sleeping, tool,
  wait_for_slot, with_site,
}

with scenarios

test "a booked run waits for its slot, holding up nobody, and then uses the booking up" {
  with_site(() => {
    waiting = wait_for_slot()
    wait(30s)
    for command in ["check a", "ask a --for 10s", "ask b --for 10s"] {
      expect tool(command).exit_code == 0
    }

    wait(28s)
    expect is_booked(1) and not Exec.calls.has(["patch"])
    wait(3s)
    expect Exec.calls.has(["patch"]) and is_down("a") and not is_booked(1)
    expect waiting.wait_for_exit(1h) == 0 and not is_down("a")
    expect_error("run a --for 15m --booking 1 -- patch", "no current booking 1")
  })
}

test "a booked run that's refused starts within five seconds of becoming able to" {
  with_site(() => {
    waiting = wait_for_slot()
    is_busy = each(false, true)
    if is_busy {
      Exec.register("probe", Script { steps: [:sleep(59s)] })
      wait(30s)
      _ = start_command("site check a")
      wait(58s)
    } else {
      expect tool("down b --reason fire").exit_code == 0
      wait(88s)
    }

    expect is_booked(1) and not Exec.calls.has(["patch"])
    if is_busy { wait(1s) } else { expect tool("check b").exit_code == 0 }
    wait(5s)
    expect Exec.calls.has(["patch"]) and waiting.wait_for_exit(1h) == 0
  })
}

test "a booked run is judged on fresh facts, and gives up once it no longer fits" {
  with_site(() => {
    waiting = wait_for_slot()
    wait(30s)
    at = schedule_cut(["b"], 30m)
    wait(88s)
    expect waiting.exit_code() is none
    expect waiting.wait_for_exit(3s) == 3 and Exec.calls.is_empty() and is_booked(1)
    expect waiting.stderr().contains("Soweto dark at {at}") and waiting.stderr().contains("fit")

    late = tool("run a --for 59m --booking 1 -- patch")
    expect late.exit_code == 3 and late.stderr.contains("doesn't fit in the rest of booking 1")
  })
}

test "a booked run that keeps being refused gives the latest reason, or else a file's error" {
  with_site(() => {
    waiting = wait_for_slot()
    expect tool("down b --reason fire").exit_code == 0
    wait(90s)
    _ = schedule_cut(["b"], 30m)
    expect tool("check b").exit_code == 0
    is_damaged = each(false, true)
    if is_damaged { write_file("site/power-cuts.json", "") }
    expect waiting.wait_for_exit(1m) == if is_damaged { 2 } else { 3 }
    expect waiting.stderr()
      .contains(if is_damaged { "power-cuts.json" } else { "b has a power cut" })
  })
}

test "a waiting run notices a change to the schedule that keeps its size" {
  with_site(() => {
    expect book("a", 1s, "1h").exit_code == 0
    _ = schedule_cut(["b"], 10m)
    waiting = start_command("site run a --for 30m --booking 1 -- patch")
    wait(each(1100ms, 3100ms, 20s))
    expect Exec.calls.is_empty()
    _ = schedule_cut(["b"], 2h)
    wait(5s)
    expect Exec.calls == [["patch"]] and waiting.wait_for_exit(1h) == 0
  })
}

test "a run that waits for a script's processes names them, or else ends with a file's error" {
  with_site(() => {
    expect tool("run a --for 1h -- fail").exit_code == 1
    show_helper(sleeping)
    waiting = wait_for_slot()
    wait(90s)
    is_damaged = each(false, true)
    if is_damaged { write_file("site/power-cuts.json", "") }
    expect waiting.wait_for_exit(1m) == if is_damaged { 2 } else { 3 }
    expect waiting.stderr().contains(if is_damaged { "power-cuts.json" } else { "running (77)" })
  })
}

test "a booked run that's still refused as its slot ends exits with 3" {
  with_site(() => {
    expect book("a", 2s, "5s").exit_code == 0 and tool("down b --reason fire").exit_code == 0
    refusal = tool("run a --for 1us --booking 1 -- patch")
    expect refusal.exit_code == 3 and refusal.stderr.contains("Soweto dark")
  })
}

test "a booked run ignores all bookings" {
  with_site(() => {
    edit_map(`"required": 2`, `"required": 1`)
    for name in ["c", "d", "a"] { expect book(name, 10s, "1h").exit_code == 0 }

    // Now c's booking clashes with d's, and a's names no collector.
    edit_map(`"a"`, `"renamed"`)
    expect tool("run c --for 15m --booking 1 -- patch").exit_code == 0
  })
}

test "a booked run needs its own collector's current booking, room to spare and a script" {
  with_site(() => {
    Exec.only_scripts = true
    expect book("a", 1h, "1h").exit_code == 0
    began = Clock.now()
    expect_error("run a --for 15m --booking 2 -- patch", "no current booking 2")
    expect_error("run b --for 15m --booking 1 -- patch", "booking 1 is for a")
    expect_error("run a --for 1h --booking 1 -- patch", "shorter")
    expect_error("run a --for 15m --booking 1 -- ptach", "can't run ptach")
    expect_error("ask a --for 15m --booking 1", "--booking")
    expect Clock.now() < began + 1s and is_booked(1)
    move_clock(2h)
    expect_error("run a --for 15m --booking 1 -- patch", "no current booking 1")
  })
}

test "a waiting run ends if its booking is cancelled or its script goes" {
  with_site(() => {
    waiting = wait_for_slot()
    wait(10s)
    if each(false, true) {
      expect tool("cancel 1").exit_code == 0 and waiting.wait_for_exit(5s) == 2
    } else {
      Exec.register("patch", Script { runnable: false })
      expect waiting.wait_for_exit(1m) == 2 and is_booked(1)
    }

    expect Exec.calls.is_empty() and not is_down("a")
  })
}

test "a booking outlasts a waiting run that's killed" {
  with_site(() => {
    waiting = wait_for_slot()
    wait(10s)
    waiting.signal(each(unix.SignalKind.term, unix.SignalKind.kill))
    wait(1m)
    expect Exec.calls.is_empty() and is_booked(1) and not is_down("a")
    expect tool("run a --for 15m --booking 1 -- patch").exit_code == 0
  })
}
