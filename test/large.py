#!/usr/bin/env python3
# Runs each command on a large site: 1,000 collectors, 5,000 substations and 90 days of cuts.
import datetime, fcntl, json, os, signal, subprocess, time
from sites import eventually

names = [f"c{number}" for number in range(1000)]
substations = {
    f"s{number}": {"required": 2, "collectors": [names[(number + step) % 1000] for step in range(4)]}
    for number in range(5000)
}

# Neighbors take turns, so each substation has exactly one collector without power at any time.
start = datetime.datetime.now(datetime.timezone.utc) - datetime.timedelta(hours=1)
hours = [(start + datetime.timedelta(hours=hour)).isoformat() for hour in range(90 * 24 + 3)]
cuts = {
    name: [{"from": hours[hour], "until": hours[hour + 2]} for hour in range(number % 4 * 2, 90 * 24, 8)]
    for number, name in enumerate(names)
}


def write_site(substations, cuts):
    with open("site/coverage.json", "w") as file:
        json.dump({"collectors": {name: {"check": ["true"]} for name in names}, "substations": substations}, file)
    with open("site/power-cuts.json", "w") as file:
        json.dump(cuts, file)


def cpu_seconds():
    times = os.times()
    return times.children_user + times.children_system


def run(command, exit_code):
    began, cpu_before = time.monotonic(), cpu_seconds()
    result = subprocess.run([os.environ["PROGRAM"], "site", *command.split()], capture_output=True, text=True)
    assert result.returncode == exit_code, (command, result.returncode, result.stderr)
    print(f"{command}: {time.monotonic() - began:.2f} s")
    # The processor's time doesn't grow on a busy machine, as the clock's does.
    assert not command.startswith("book") or cpu_seconds() - cpu_before < 1, command
    return result


os.mkdir("site")
write_site(substations, cuts)
run("init", 0)
run("run c10 --for 1h -- true", 0)
run("ask c10 --for 2160h", 0)

# With c10 booked, c11 has no slot, since a third neighbor is always about to lose power.
run("book c10 --for 720h --reason rebuild", 0)
run("book c11 --for 5h --reason kernel --within 700h", 3)
assert run("book c11 --for 5h --reason kernel --within 720h", 0).stdout.startswith("2 ")
run("run c10 --for 1h --booking 1 -- true", 0)
run("cancel 2", 0)

# Forty runs that can't start early leave the site unlocked, until one of them can.
run("book c10 --for 720h --reason rebuild", 0)
run("book c11 --for 5h --reason kernel --from 2099-03-01T00:00:00Z", 0)
early = [os.environ["PROGRAM"], *"site run c11 --for 4h --booking 4 --early -- true".split()]
waiting = [subprocess.Popen(early, stderr=subprocess.DEVNULL) for _ in range(40)]
try:
    time.sleep(3)
    locked = 0
    for _ in range(400):
        time.sleep(0.01)
        site = os.open("site/state", os.O_RDONLY)
        try:
            fcntl.flock(site, fcntl.LOCK_EX | fcntl.LOCK_NB)
        except BlockingIOError:
            locked += 1
        os.close(site)
    print(f"locked {locked} times of 400")
    assert locked < 160 and all(one.poll() is None for one in waiting)
    run("cancel 3", 0)
    assert sorted(one.wait(60) for one in waiting) == [0] + [2] * 39
finally:
    for one in waiting:
        one.kill()

run("down c10 --reason fire", 0)
# Three sets of four neighbors have both c10 and c11, and five substations use each set.
assert run("run c11 --for 24h -- true", 3).stderr.count("refused") == 15
run("down c11 --reason fire", 0)
assert run("status", 0).stdout.count("Warning") == 15
run("check c10", 0)
run("check c11", 0)


def timed(command):
    began = time.monotonic()
    run(command, 0)
    return time.monotonic() - began


def start_run(name, options, script):
    words = [os.environ["PROGRAM"], "site", "run", name, *options.split(), "--", "sh", "-c", script]
    return subprocess.Popen(words, stderr=subprocess.DEVNULL)


def leave_process(name):
    assert start_run(name, "--for 1m", f"sleep 200 > /dev/null & echo $! > {name}.pid; exit 1").wait() == 1
    return lambda: os.kill(int(open(f"{name}.pid").read()), signal.SIGKILL)


# A hundred booked runs wait for collectors whose failed scripts have each left a process running.
hundred = names[:800:8]
frees = [leave_process(name) for name in hundred]
waiting = []
try:
    numbers = [run(f"book {name} --for 2h --reason x", 0).stdout.split()[0] for name in hundred]
    for name, number in zip(hundred, numbers):
        waiting.append(start_run(name, f"--for 1h --booking {number}", f"touch {name}.ran"))
    for _ in range(10):
        assert timed("down c950 --reason fire") < 2 and timed("check c950") < 2
        time.sleep(0.5)
    assert all(one.poll() is None for one in waiting)

    began = time.monotonic()
    while frees:
        frees.pop()()
    eventually(lambda: all(os.path.exists(f"{name}.ran") for name in hundred))
    print(f"all started within {time.monotonic() - began:.2f} s")
    assert time.monotonic() - began < 5 and [one.wait(60) for one in waiting] == [0] * 100
finally:
    for one in waiting:
        one.kill()
    for free in frees:
        free()

# The hardest search: one substation has every collector, and no two cuts begin at the same time.
# It can spare c0 only once the cuts are over.
cuts = {
    name: [
        {"from": begins.isoformat(), "until": (begins + datetime.timedelta(minutes=40)).isoformat()}
        for cut in range(270)
        for begins in [start + datetime.timedelta(minutes=160 * cut, seconds=9.6 * number)]
    ]
    for number, name in enumerate(names)
}
write_site({"all": {"required": 750, "collectors": names}}, cuts)
later = (start + datetime.timedelta(hours=3)).isoformat()
run(f"book c0 --for 2h --reason kernel --from {later} --within 700h", 3)
run(f"book c0 --for 2h --reason kernel --from {later} --within 720h", 0)
