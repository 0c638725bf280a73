#!/usr/bin/env python3
# Stops a command that only looks just as it unlocks the site, and makes a request meanwhile.
# The simulated machine can't pause a command between two unlocks.
import fcntl, json, os, signal, subprocess, time

os.mkdir("site")
with open("site/coverage.json", "w") as file:
    json.dump({"collectors": {"a": {"check": ["true"]}}, "substations": {}}, file)
with open("site/power-cuts.json", "w") as file:
    file.write("{}")

tool = [os.environ["PROGRAM"], "site"]
subprocess.run([*tool, "init"], check=True)
site = os.open("site/state", os.O_RDONLY)


# On a shared core, an idle process gives way as soon as its unlock wakes this one.
def give_way():
    os.sched_setscheduler(0, os.SCHED_IDLE, os.sched_param(0))


def is_locked():
    try:
        fcntl.flock(site, fcntl.LOCK_EX | fcntl.LOCK_NB)
    except BlockingIOError:
        return True
    fcntl.flock(site, fcntl.LOCK_UN)
    return False


os.sched_setaffinity(0, [min(os.sched_getaffinity(0))])
for _ in range(5):
    looking = subprocess.Popen([*tool, "ask", "a", "--for", "1h"], preexec_fn=give_way)
    while looking.poll() is None and not is_locked():
        time.sleep(0.0001)

    fcntl.flock(site, fcntl.LOCK_EX)
    looking.send_signal(signal.SIGSTOP)
    fcntl.flock(site, fcntl.LOCK_UN)
    request = subprocess.run([*tool, "run", "a", "--for", "1h", "--", "true"], capture_output=True)
    looking.send_signal(signal.SIGCONT)
    assert looking.wait() == 0
    assert request.returncode == 0, request.stderr
