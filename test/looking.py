#!/usr/bin/env python3
# Stops a command that only looks just as it unlocks the site, and makes a request meanwhile.
# The simulated machine can't pause a command between two unlocks.
import fcntl, os, signal, subprocess, time
from sites import *

make_site("site", {"a": ["true"], "b": ["true"]})
state = os.open("site/state", os.O_RDONLY)


# On a shared core, an idle process gives way as soon as its unlock wakes this one.
def give_way():
    os.sched_setscheduler(0, os.SCHED_IDLE, os.sched_param(0))


os.sched_setaffinity(0, [min(os.sched_getaffinity(0))])
for _ in range(5):
    looking = subprocess.Popen([PROGRAM, "site", "ask", "a", "--for", "1h"], preexec_fn=give_way)
    while looking.poll() is None and not is_locked(state):
        time.sleep(0.0001)

    fcntl.flock(state, fcntl.LOCK_EX)
    looking.send_signal(signal.SIGSTOP)
    fcntl.flock(state, fcntl.LOCK_UN)
    request = tool("site", "run", "a", "--for", "1h", "--", "true")
    looking.send_signal(signal.SIGCONT)
    assert looking.wait() == 0
    assert request.returncode == 0, request.stderr
