#!/usr/bin/env python3
# On the large site, a hundred booked runs wait for each kind of reason in turn. They may neither
# keep the site locked nor keep the processors busy, and all have to start once they can.
#
# It only tries the first kind, unless it's given --all, as by slow/waiting.sh. That needs the machine
# to itself, so only then are the processors' time and the last start judged.
import datetime, os, shutil, signal, subprocess, sys, time
from large_site import *
from sites import *

hundred = range(0, 800, 8)
is_full = sys.argv[1:] == ["--all"]


def start_run(number, options, line):
    words = [PROGRAM, "site", "run", f"c{number}", *options.split(), "--", "sh", "-c", line]
    return subprocess.Popen(words, stderr=subprocess.DEVNULL)


def book(number, options=""):
    return expect(0, "site", "book", f"c{number}", *f"--for 2h --reason x {options}".split()).stdout.split()[0]


def kill_sleepers():
    for number in hundred:
        if os.path.exists(f"site/{number}.pid"):
            os.kill(int(open(f"site/{number}.pid").read()), signal.SIGKILL)
            os.remove(f"site/{number}.pid")


# Each of these books a collector and hinders it, and returns the options for its run.
def left_process(number, preamble="true"):
    assert start_run(number, "--for 1m", f"{preamble}; sleep 100 & echo $! > site/{number}.pid; exit 1").wait() == 1
    return f"--booking {book(number)}"


def left_only_mark_or_lock(number):
    return left_process(number, "exec 3<&-" if number % 16 else "ulimit -f 1000")


def overdue_script(number):
    booking = book(number, f"--from {(datetime.datetime.now(datetime.timezone.utc) + datetime.timedelta(seconds=3)).isoformat()}")
    started.append(start_run(number, "--for 2s", f"echo $$ > site/{number}.pid; exec sleep 100"))
    eventually(lambda: os.path.exists(f"site/{number}.pid"))
    return f"--booking {booking}"


def shortage(number):
    return f"--booking {book(number)}"


def shortage_before_slot(number):
    return f"--booking {book(number, '--from 2099-03-01T00:00:00Z')} --early"


def cpu_seconds(processes):
    fields = [open(f"/proc/{one.pid}/stat").read().rpartition(")")[2].split() for one in processes]
    return sum(int(one[11]) + int(one[12]) for one in fields) / os.sysconf("SC_CLK_TCK")


def timed(command):
    began = time.monotonic()
    expect(0, "site", *command.split())
    return time.monotonic() - began


def replace(name, source):
    shutil.copy(source, "site/new.json")
    os.rename("site/new.json", f"site/{name}")


write_large_site({**substations, **{f"only{n}": {"required": 1, "collectors": [f"c{n}"]} for n in hundred}}, {})
os.rename("site/coverage.json", "strict.json")
write_large_site(substations, cuts)
os.rename("site/coverage.json", "usual.json")
os.rename("site/power-cuts.json", "cuts.json")

kinds = [left_process, left_only_mark_or_lock, overdue_script, shortage, shortage_before_slot]
for hinder in kinds if is_full else kinds[:1]:
    shutil.rmtree("site")
    write_large_site(substations, {})
    expect(0, "site", "init")
    started = []
    try:
        options = [hinder(number) for number in hundred]
        replace("power-cuts.json", "cuts.json")
        if hinder in [shortage, shortage_before_slot]:
            replace("coverage.json", "strict.json")
        waiting = [start_run(n, f"--for 1h {option}", f"touch site/{n}.ran") for n, option in zip(hundred, options)]
        started += waiting
        slowest = 0
        for _ in range(16):  # By the end, they've all read the schedule.
            slowest = max(slowest, timed("down c950 --reason fire"), timed("check c950"))
            time.sleep(0.5)

        before, began = cpu_seconds(waiting), time.monotonic()
        locked = times_locked()
        cores = (cpu_seconds(waiting) - before) / (time.monotonic() - began)
        assert all(one.poll() is None for one in waiting)

        began = time.monotonic()
        kill_sleepers()
        replace("coverage.json", "usual.json")
        eventually(lambda: any(os.path.exists(f"site/{number}.ran") for number in hundred))
        first = time.monotonic() - began
        eventually(lambda: all(os.path.exists(f"site/{number}.ran") for number in hundred))
        last = time.monotonic() - began
        print(f"{hinder.__name__}: slowest {slowest:.2f} s, locked {locked} of 400, {cores:.2f} cores, last start {last:.2f} s")
        assert slowest < 2 and locked < 160 and first < 5
        assert not is_full or (cores < 1 and last < 5)
        assert [one.wait(60) for one in waiting] == [0] * 100
    finally:
        for one in started:
            one.kill()
        kill_sleepers()
