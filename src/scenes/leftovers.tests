// What a script leaves running after a failure or a kill, and `release`.
import file_details
import io
import server/scenarios { read_file, start_command, wait, write_file }
import ./helpers { expect_error, is_down, show_helper, sleeping, tool, with_site }

with scenarios

// Kills a's wrapper, whose script leaves a helper with this status.
fn leave_helper(status: Str) {
  patching = start_command("site run a --for 1h -- patch")
  wait(1m)
  patching.signal(:kill)
  wait(1m)
  show_helper(status)
}

test "a killed script's helper keeps checks and scripts off its own collector until it ends" {
  with_site(() => {
    leave_helper(each(sleeping, "State:\tZ (zombie)\nThreads:\t2\n"))
    expect tool("down a --reason fire").exit_code == 0
    for command in ["check a", "run a --for 1h -- patch"] {
      refusal = tool(command)
      expect refusal.exit_code == 3 and refusal.stderr.contains("still running (77)")
    }

    expect Exec.calls == [["patch"]]
    expect tool("run c --for 1h -- patch").exit_code == 0

    write_file("/proc/77/status", "State:\tZ (zombie)\nThreads:\t1\n")
    expect tool("check a").exit_code == 0
  })
}

test "what a failed script left running holds off a check until it's released" {
  with_site(() => {
    expect tool("run a --for 1h -- fail").exit_code == 1
    show_helper(sleeping)
    expect tool("check a").exit_code == 3
    expect tool("release a 77").exit_code == 0 and tool("check a").exit_code == 0
  })
}

test "if the processes can't be listed, a killed script isn't taken to have ended" {
  with_site(() => {
    leave_helper(sleeping)
    io.remove_tree("/proc")
    if each(false, true) { io.make_folders("/proc") }  // It's there, but isn't mounted.
    expect_error("check a", "/proc")
    expect Exec.calls == [["patch"]] and is_down("a")
  })
}

test "whatever fails, no check is run beside a killed script's helper" {
  with_site(() => {
    leave_helper(sleeping)
    _ = simulate(except: [:power_loss], () => tool("check a"))  // That would end the helper too.
    expect Exec.calls == [["patch"]] and is_down("a")
  })
}

test "a release has to name all that was left running, and doesn't take the place of a check" {
  with_site(() => {
    leave_helper(sleeping)
    for file in ["limits", "status"] {
      write_file("/proc/78/{file}", read_file("/proc/77/{file}") else panic("it was just written"))
    }

    expect_error("release a", "process")
    for command in ["release a 77", "release a 78 79", "check a"] {
      expect tool(command).exit_code == 3
    }

    expect tool("release a 78 77").exit_code == 0
    expect is_down("a") and tool("ask b --for 1h").exit_code == 3
    expect tool("check a").exit_code == 0
  })
}

test "a script whose wrapper is alive can't be released" {
  with_site(() => {
    patching = start_command("site run a --for 1h -- patch")
    wait(1m)
    expect tool("release a 77").exit_code == 3 and tool("check a").exit_code == 3
    expect patching.wait_for_exit(1h) == 0
  })
}

// A process that's running after a's script has failed, and whether `release` is told of it.
data Survivor { has_mark: Bool, has_lock: Bool, is_named: Bool }
type Survivors = List<Survivor> where it.size <= 4

// Has /proc show it. If it doesn't have a's mark or lock, it has another one.
fn Survivor.show(self, pid: Int) {
  mark = Exec.start_settings[0].limits[0].soft - if @has_mark { 0 } else { 1 }
  inode = inode_of(if @has_lock { "site/state/a.script" } else { "site/state/a.turn" })
  write_file("/proc/{pid}/limits", "Max file size  {mark}  unlimited\n")
  write_file("/proc/{pid}/status", sleeping)
  write_file("/proc/{pid}/fdinfo/0", "pos:\t0\n")
  write_file("/proc/{pid}/fdinfo/7", "lock:\t1: FLOCK  ADVISORY  READ 9 fe:00:{inode} 0 EOF\n")
}

fn inode_of(path: Path) -> Int { file_details.metadata_of(io.open(path)).inode }

test "a release succeeds just if it names all that has the mark or the lock" (all: Survivors) {
  with_site(() => {
    expect tool("run a --for 1h -- fail").exit_code == 1
    var command = "release a 1"
    for index, survivor in all {
      survivor.show(100 + index)
      if survivor.is_named { command.add(" {100 + index}") }
    }

    _lock = if all.any(survivor => survivor.has_lock) {
      some(io.lock("site/state/a.script/", shared: true))
    } else {
      none
    }

    is_complete = all.all(one => one.is_named or not (one.has_mark or one.has_lock))
    expected = if is_complete { 0 } else { 3 }
    expect tool(command).exit_code == expected and tool("check a").exit_code == expected
  })
}

test "a release is refused below a script's tracker, even if its lock is hidden, but no other's" {
  with_site(() => {
    leave_helper(sleeping)
    for (pid, parent) in [(77, 76), (76, 1)] {
      write_file("/proc/{pid}/stat", "{pid} (a) b) S {parent} {"0 ".repeat(17)}5 0\n")
    }

    (name, limit, descriptor, exit_code) = each(
      ("stet-exec", "1000000", "lock:\t1: FLOCK  ADVISORY  READ\n", 3),
      ("stet-exec", "unlimited", "pos:\t0\n", 0),
      ("stet-exec", "unlimited", "hidden", 3),
      ("stet-exec", "1000000", "hidden", 0),
      ("systemd", "unlimited", "hidden", 0),
    )

    if descriptor != "hidden" { write_file("/proc/76/fdinfo/3", descriptor) }
    write_file("/proc/76/cmdline", "{name}\04\0")
    write_file("/proc/76/limits", "Max file size  {limit}  unlimited\n")
    expect tool("release a 77").exit_code == exit_code
  })
}
