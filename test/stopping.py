#!/usr/bin/env python3
# Stops scripts that have started collectors. None may be killed and still count as available.
import concurrent.futures, os, re, signal, subprocess, time
from sites import *

# `./restart SITE/NAME` starts a collector, and `./restart SITE/NAME stubborn` one that ignores SIGTERM.
write_script("restart", """\
if [ "${2-}" ]; then handling=--ignore-signal=TERM; else handling=--default-signal=TERM; fi
setsid env $handling sh -c "echo \\$\\$ > $1.new; mv $1.new $1.pid; exec sleep 100" < /dev/null > /dev/null 2>&1 &
until grep -qsx $! $1.pid; do sleep 0.01; done""")
write_script("probe", "grep -qs '^State:[^Z]*$' /proc/$(cat $SAFE_OFFLINE_COLLECTOR.pid)/status")

# `./linger NAME` keeps a script going until there's a file NAME.exit, which has its exit code.
write_script("linger", """\
echo $PPID > $1.new; mv $1.new $1.script
for _ in $(seq 1000); do [ ! -s $1.exit ] || exit $(cat $1.exit); sleep 0.1; done""")


def read_pid(path):
    eventually(lambda: os.path.exists(path))
    return int(open(path).read())


def is_running(pid):
    try:
        return not re.search(r"State:\s*Z", open(f"/proc/{pid}/status").read())
    except OSError:
        return False


def parent_of(pid):
    return int(re.search(r"PPid:\s*(\d+)", open(f"/proc/{pid}/status").read())[1])


def new_site(site):
    make_site(site, {name: ["../probe"] for name in "abc"})


def start(site, line):
    """Runs a shell line as a's script, and returns the wrapper, its tracker and the script."""
    command = [PROGRAM, site, "run", "a", "--for", "1h", "--", "sh", "-c", f"{line}; ./linger {site}/a; exit"]
    wrapper = subprocess.Popen(command, stderr=subprocess.DEVNULL)
    script = read_pid(f"{site}/a.script")
    return wrapper, parent_of(script), script


def release_all(site, name):
    """Releases all that a refused check lists, and returns whether the collector then passes."""
    listed = re.search(r"still running \((.*)\)", expect(3, site, "check", name).stderr)[1]
    code = tool(site, "release", name, *listed.split()).returncode or tool(site, "check", name).returncode
    assert code in (0, 3)
    return code == 0


def released_as_wrapper_is_killed(site):
    new_site(site)
    wrapper, tracker, _ = start(site, f"./restart {site}/a stubborn")
    wrapper.kill()
    wrapper.wait()
    time.sleep(0.5)
    has_passed = release_all(site, "a")
    eventually(lambda: not is_running(tracker))
    assert not has_passed and is_down(site, "a")


cases = [(released_as_wrapper_is_killed,)]


def play(number):
    scene, *arguments = cases[number]
    site = f"site{number}"
    try:
        scene(site, *arguments)
    except BaseException as problem:
        problem.add_note(f"{site}: {scene.__name__} {arguments}")
        raise
    finally:
        for name in os.listdir(site):
            if name.endswith((".pid", ".script")) and is_running(pid := read_pid(f"{site}/{name}")):
                os.kill(pid, signal.SIGKILL)


with concurrent.futures.ThreadPoolExecutor(len(cases)) as pool:
    list(pool.map(play, range(len(cases))))
