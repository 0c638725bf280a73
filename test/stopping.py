#!/usr/bin/env python3
# Stops scripts that have started collectors, which are real processes here. None may be killed and
# still count as available.
import glob, os, re, signal, subprocess, time
from sites import *

# `./restart SITE/NAME` starts a collector, and `./restart SITE/NAME stubborn` one that ignores SIGTERM.
write_script("restart", """\
if [ "${2-}" ]; then handling=--ignore-signal=TERM; else handling=--default-signal=TERM; fi
setsid env $handling sh -c "echo \\$\\$ > $1.new; mv $1.new $1.pid; exec sleep 100" < /dev/null > /dev/null 2>&1 &
until grep -qsx $! $1.pid; do sleep 0.01; done""")
write_script("probe", """\
[ ! -e probe ] || exec sh probe
grep -qs '^State:[^Z]*$' /proc/$(cat $SAFE_OFFLINE_COLLECTOR.pid)/status""")

# `./linger NAME` keeps a script going until there's a file NAME.exit, which has its exit code.
write_script("linger", """\
echo $PPID > $1.new; mv $1.new $1.script
for _ in $(seq 1000); do [ ! -s $1.exit ] || exit $(cat $1.exit); sleep 0.1; done""")


def read_pid(path):
    eventually(lambda: os.path.exists(path))
    return int(open(path).read())


def is_running(pid):
    try:
        return not re.search(r"State:\s*Z", open(f"/proc/{pid}/status").read())
    except OSError:
        return False


def parent_of(pid):
    return int(re.search(r"PPid:\s*(\d+)", open(f"/proc/{pid}/status").read())[1])


def new_site(site):
    make_site(site, {name: ["../probe"] for name in "abcd"})


def new_sites(site, is_same_site):
    """Returns the site of the outer script."""
    new_site(site)
    if is_same_site:
        return site
    new_site(f"{site}-outer")
    return f"{site}-outer"


def write_exit(name, code):
    with open(f"{name}.exit", "w") as file:
        print(code, file=file)


def start(site, line):
    """Runs a shell line as a's script, and returns the wrapper, its tracker and the script."""
    command = [PROGRAM, site, "run", "a", "--for", "1h", "--", "sh", "-c", f"{line}; ./linger {site}/a; exit"]
    wrapper = subprocess.Popen(command, stderr=subprocess.DEVNULL)
    script = read_pid(f"{site}/a.script")

    # A wrapper that's interrupted before it has seen its script start kills it all at once.
    for _ in range(3):
        time.sleep(0.05)
        eventually(lambda: re.search(r"State:\s*S", open(f"/proc/{wrapper.pid}/status").read()))
    return wrapper, parent_of(script), script


def release_all(site, name):
    """Releases all that a refused check lists, and returns whether the collector then passes."""
    listed = re.search(r"still running \((.*)\)", expect(3, site, "check", name).stderr)[1]
    code = tool(site, "release", name, *listed.split()).returncode or tool(site, "check", name).returncode
    assert code in (0, 3)
    return code == 0


def stop(how, wrapper, script):
    if how == "script":
        os.kill(script, signal.SIGKILL)
    elif how == "Ctrl-C twice":
        wrapper.send_signal(signal.SIGINT)
        eventually(lambda: not is_running(script))  # Otherwise the two could be taken for one.
        time.sleep(0.5)
        wrapper.send_signal(signal.SIGINT)
    else:
        wrapper.send_signal(signal.Signals[how])


def released_as_wrapper_is_lost(site, how, preamble):
    new_site(site)
    wrapper, tracker, script = start(site, f"{preamble}; ./restart {site}/a stubborn")
    stop(how, wrapper, script)
    wrapper.wait()
    time.sleep(0.5)
    has_passed = release_all(site, "a")
    eventually(lambda: not is_running(tracker))
    assert not has_passed and is_down(site, "a")


def released_inside_another_script(site, is_same_site):
    outer_site = new_sites(site, is_same_site)
    wrapper, _, _ = start(outer_site, f"$PROGRAM {site} run b --for 1m -- sh -c './restart {site}/b; false'")
    assert not release_all(site, "b")

    # Once that script has exited, nothing can stop what it left.
    write_exit(f"{outer_site}/a", 1)
    assert wrapper.wait() == 1 and release_all(site, "b") and is_running(read_pid(f"{site}/b.pid"))


# The ways in which a script can come to have b's process among its own, with b available.
restart_b = "$PROGRAM {site} run b --for 10m -- ./restart {site}/b {manner}"
restorations = {
    "run": restart_b,
    "run twice": f"{restart_b}; kill -9 $(cat {{site}}/b.pid); {restart_b}",
    "run inside a third": f"$PROGRAM {{site}} run d --for 10m -- sh -c '{restart_b}; ./restart {{site}}/d'",
    "run, ignoring SIGTERM": f"(trap '' TERM; {restart_b})",
    "run, without the mark": f"ulimit -f unlimited; exec 3<&-; {restart_b}",
    "check": "$PROGRAM {site} down b --reason x; ./restart {site}/b {manner}; $PROGRAM {site} check b",
    "check from outside": f"{restart_b}; $PROGRAM {{site}} down b --reason x",
}


def restore_inside(site, is_same_site, way, manner=""):
    outer_site = new_sites(site, is_same_site)
    processes = start(outer_site, restorations[way].format(site=site, manner=manner))
    if way == "check from outside":
        expect(0, site, "check", "b")
    assert not is_down(site, "b")
    return outer_site, read_pid(f"{site}/b.pid"), *processes


def restored_and_stopped(site, is_same_site, way, how, manner):
    outer_site, daemon, wrapper, tracker, script = restore_inside(site, is_same_site, way, manner)
    stop(how, wrapper, script)
    if how == "SIGKILL":
        wrapper.wait()
        assert is_down(site, "b")
    if manner == "stubborn":
        # It would pass its check, but is about to be killed.
        eventually(lambda: is_down(site, "b"))
        expect(3, site, "check", "b")
        expect(3, site, *"run b --for 1m -- true".split())
    wrapper.wait()
    assert is_down(site, "b")
    eventually(lambda: not is_running(tracker))
    assert not is_running(daemon) and is_down(site, "b")
    if is_same_site:
        assert "Orlando dark" in expect(3, site, *"run c --for 1h -- true".split()).stderr

    # Neither a later script on a nor a check that's cut short brings b back. A pass does, for good.
    subprocess.run(["./restart", f"{outer_site}/a"], check=True)
    expect(0, outer_site, "check", "a")
    write_script(f"{site}/probe", "kill -9 $(ps -o ppid= -p $PPID)")
    expect(-signal.SIGKILL, site, "check", "b")
    os.remove(f"{site}/probe")
    assert is_down(site, "b")
    subprocess.run(["./restart", f"{site}/b"], check=True)
    expect(0, site, "check", "b")
    assert not is_down(site, "b")


def restored_and_left_running(site, is_same_site, way, exit_code):
    outer_site, daemon, wrapper, _, _ = restore_inside(site, is_same_site, way)
    subprocess.run(["./restart", f"{outer_site}/a"], check=True)
    write_exit(f"{outer_site}/a", exit_code)
    while wrapper.poll() is None:
        assert not is_down(site, "b")
    assert wrapper.returncode == exit_code and is_running(daemon)

    # The program leaves nothing running, and what becomes of a's next script is nothing to b.
    eventually(lambda: subprocess.run(["pgrep", "-f", f"^safe-offline {site} "], stdout=subprocess.DEVNULL).returncode)
    assert tool(outer_site, "check", "a").returncode == 0 or release_all(outer_site, "a")
    expect(1, outer_site, "run", "a", "--for", "1m", "--", "sh", "-c", "kill -9 $$")
    assert is_running(daemon) and not is_down(site, "b")


def witness_is_slow(site):
    _, daemon, wrapper, tracker, _ = restore_inside(site, True, "run")
    witness = int(subprocess.check_output(["pgrep", "-P", str(tracker), "-f", " witness "]))
    os.kill(witness, signal.SIGSTOP)  # as if the machine were too busy to run it
    wrapper.kill()
    wrapper.wait()
    assert is_down(site, "b")
    eventually(lambda: not is_running(tracker))
    assert not is_running(daemon) and is_down(site, "b")


def only_checked_inside(site):
    new_site(site)
    subprocess.run(["./restart", f"{site}/b"], check=True)
    wrapper, _, _ = start(site, f"$PROGRAM {site} check b")
    wrapper.terminate()
    assert wrapper.wait() == 1 and not is_down(site, "b")


def restored_again_after_a_stop(site):
    """d's script is stopped, and takes b with it. The script around both then restores b."""
    new_site(site)
    restart = restart_b.format(site=site, manner="")
    wrapper, _, _ = start(
        site,
        f"$PROGRAM {site} run d --for 10m -- sh -c '{restart}; kill -9 $$'; "
        f"$PROGRAM {site} status > {site}/status; ./restart {site}/d; $PROGRAM {site} check d; {restart}",
    )
    assert "b is down" in open(f"{site}/status").read() and not is_down(site, "b")
    wrapper.terminate()
    assert wrapper.wait() == 1 and is_down(site, "b") and is_down(site, "d")


# A script may give up its lock, its mark or both before it starts a collector.
preambles = ["true", "exec 3<&-", "ulimit -f unlimited", "exec 3<&-; ulimit -f 1000"]
cases = [
    *[(released_as_wrapper_is_lost, how, preamble) for how in ["SIGKILL", "Ctrl-C twice"] for preamble in preambles],
    *[(released_inside_another_script, is_same_site) for is_same_site in [True, False]],
    *[
        (restored_and_stopped, True, "run", how, manner)
        for how in ["SIGINT", "SIGTERM", "SIGHUP", "SIGKILL", "script"]
        for manner in ["", "stubborn"]
    ],
    *[(restored_and_stopped, True, way, how, "") for way in list(restorations)[1:] for how in ["SIGTERM", "SIGKILL"]],
    *[(restored_and_stopped, False, "run", "script", manner) for manner in ["", "stubborn"]],
    *[(restored_and_left_running, True, way, code) for way in ["run", "run inside a third"] for code in [0, 1]],
    (restored_and_left_running, False, "run", 0),
    (witness_is_slow,),
    (only_checked_inside,),
    (restored_again_after_a_stop,),
]
try:
    play_all(cases)
finally:
    for path in glob.glob("site*/*.pid") + glob.glob("site*/*.script"):
        if is_running(pid := read_pid(path)) and os.readlink(f"/proc/{pid}/cwd") == os.getcwd():
            os.kill(pid, signal.SIGKILL)
