#!/usr/bin/env python3
# Runs each command on a large site.
import datetime, os, subprocess, time
from large_site import *
from sites import *


def cpu_seconds():
    times = os.times()
    return times.children_user + times.children_system


def run(command, exit_code):
    began, cpu_before = time.monotonic(), cpu_seconds()
    result = expect(exit_code, "site", *command.split())
    print(f"{command}: {time.monotonic() - began:.2f} s")
    # The processor's time doesn't grow on a busy machine, as the clock's does.
    assert not command.startswith("book") or cpu_seconds() - cpu_before < 1, command
    return result


write_large_site(substations, cuts)
run("init", 0)
run("run c10 --for 1h -- true", 0)
run("ask c10 --for 2160h", 0)

# With c10 booked, c11 has no slot, since a third neighbor is always about to lose power.
run("book c10 --for 720h --reason rebuild", 0)
run("book c11 --for 5h --reason kernel --within 700h", 3)
assert run("book c11 --for 5h --reason kernel --within 720h", 0).stdout.startswith("2 ")
run("run c10 --for 1h --booking 1 -- true", 0)
run("cancel 2", 0)

# Forty runs that can't start early leave the site unlocked, until one of them can.
run("book c10 --for 720h --reason rebuild", 0)
run("book c11 --for 5h --reason kernel --from 2099-03-01T00:00:00Z", 0)
early = [PROGRAM, *"site run c11 --for 4h --booking 4 --early -- true".split()]
waiting = [subprocess.Popen(early, stderr=subprocess.DEVNULL) for _ in range(40)]
try:
    time.sleep(3)
    locked = times_locked()
    print(f"locked {locked} times of 400")
    assert locked < 160 and all(one.poll() is None for one in waiting)
    run("cancel 3", 0)
    assert sorted(one.wait(60) for one in waiting) == [0] + [2] * 39
finally:
    for one in waiting:
        one.kill()

run("down c10 --reason fire", 0)
# Three sets of four neighbors have both c10 and c11, and five substations use each set.
assert run("run c11 --for 24h -- true", 3).stderr.count("refused") == 15
run("down c11 --reason fire", 0)
assert run("status", 0).stdout.count("Warning") == 15
run("check c10", 0)
run("check c11", 0)

# The hardest search: one substation has every collector, and no two cuts begin at the same time.
# It can spare c0 only once the cuts are over.
cuts = {
    name: [
        {"from": begins.isoformat(), "until": (begins + datetime.timedelta(minutes=40)).isoformat()}
        for cut in range(270)
        for begins in [start + datetime.timedelta(minutes=160 * cut, seconds=9.6 * number)]
    ]
    for number, name in enumerate(names)
}
write_large_site({"all": {"required": 750, "collectors": names}}, cuts)
later = (start + datetime.timedelta(hours=3)).isoformat()
run(f"book c0 --for 2h --reason kernel --from {later} --within 700h", 3)
run(f"book c0 --for 2h --reason kernel --from {later} --within 720h", 0)
