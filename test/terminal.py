#!/usr/bin/env python3
# Runs each check outside a terminal and in several, and expects the same result and the same output.
import os, pty, shutil, subprocess, sys, termios, threading, tty
from sites import *

# Makes the terminal that's its standard input the controlling one, and becomes the wrapper.
take_terminal = "import fcntl, os, sys, termios; fcntl.ioctl(0, termios.TIOCSCTTY, 0); os.execv(sys.argv[1], sys.argv[1:])"


class Stream:
    """A pipe or a terminal, and all that has been written to it."""

    def __init__(self, is_terminal, has_tostop=False):
        self.reader, self.writer = pty.openpty() if is_terminal else os.pipe()
        if is_terminal:
            tty.setraw(self.writer)
            modes = termios.tcgetattr(self.writer)
            modes[3] |= termios.TOSTOP if has_tostop else 0
            termios.tcsetattr(self.writer, termios.TCSANOW, modes)
        self.text = bytearray()
        self.thread = threading.Thread(target=self.read, daemon=True)
        self.thread.start()

    def read(self):
        try:
            while chunk := os.read(self.reader, 1 << 16):
                self.text += chunk
        except OSError:
            pass  # That's how a terminal ends.

    def finish(self):
        os.close(self.writer)
        self.thread.join(30)
        assert not self.thread.is_alive(), "something still has the stream open"
        os.close(self.reader)
        return bytes(self.text)


def start(site, words, output, error, controlling):
    prefix = [sys.executable, "-c", take_terminal] if controlling else []
    return subprocess.Popen(
        [*prefix, PROGRAM, site, *words.split()],
        stdin=controlling.writer if controlling else subprocess.DEVNULL,
        stdout=output.writer,
        stderr=error.writer,
        start_new_session=True,
    )


def new_site(site, check, seconds):
    make_site(site, {"a": check, "b": ["true"]}, check_seconds=seconds)
    write_script(f"{site}/probe", 'printf "%s|" "$SAFE_OFFLINE_COLLECTOR" "$@"')


def outcome(site, words, terminals, controlling, has_tostop):
    streams = {name: Stream(name in terminals, has_tostop) for name in ["input", "output", "error"]}
    exit_code = start(site, words, streams["output"], streams["error"], streams.get(controlling)).wait(60)
    _, output, error = (stream.finish() for stream in streams.values())
    if os.path.exists(f"{site}/left"):
        assert not os.path.exists(f"/proc/{int(open(f'{site}/left').read())}"), "a process was left running"
    return exit_code, is_down(site, "a"), output, error


def compare(site, check, exit_code, seconds=30):
    new_site(site, check, seconds)
    for words in ["check a", "run a --for 1h -- true"]:
        expected = outcome(site, words, [], None, False)
        assert expected[:2] == (exit_code, exit_code != 0), (check, expected)
        for setting in [
            (["output", "error"], "output", False),
            (["output", "error"], "error", True),
            (["output"], "output", True),
            (["error"], "error", True),
            (["input"], "input", True),
            (["output", "error"], None, False),
        ]:
            found = outcome(site, words, *setting)
            if check == ["./missing"]:  # It's worded differently.
                found, expected = found[:3], expected[:3]
            assert found == expected, (check, words, setting, str(found)[:500], str(expected)[:500])


def paused(site, exit_code):
    """Ctrl-S neither makes a check take too long, nor keeps its result from being recorded."""
    new_site(site, ["sh", "-c", f"seq 100000; seq 100000 >&2; exit {exit_code}"], 20)
    if exit_code == 0:
        expect(0, site, *"down a --reason x".split())
    terminal = Stream(True)
    termios.tcflow(terminal.writer, termios.TCOOFF)
    check = start(site, "check a", terminal, terminal, terminal)
    try:
        eventually(lambda: is_down(site, "a") == (exit_code != 0))
    finally:
        termios.tcflow(terminal.writer, termios.TCOON)
    assert check.wait(60) == (4 if exit_code else 0) and terminal.finish().count(b"\n") == 200001


def shown_as_it_comes(site):
    new_site(site, ["sh", "-c", "echo probing; until [ -e seen ]; do sleep 0.05; done"], 60)
    terminal = Stream(True)
    check = start(site, "check a", terminal, terminal, terminal)
    eventually(lambda: b"probing" in terminal.text)
    open(f"{site}/seen", "w").close()
    assert check.wait(60) == 0


def outside_a_terminal(site):
    checks = {"a": "sleep 30 & echo healthy", "b": "echo probing; echo unreachable >&2; exit 1"}
    make_site(site, {name: ["sh", "-c", line] for name, line in checks.items()})
    assert expect(0, site, *"run a --for 1m -- echo patching".split()).stdout == "patching\nhealthy\n"
    failed = expect(4, site, "check", "b")
    assert failed.stdout == "probing\n" and "unreachable" in failed.stderr


def endless(site):
    new_site(site, ["yes"], 1)
    terminal = Stream(True)
    assert start(site, "check a", terminal, terminal, terminal).wait(60) == 4
    assert terminal.finish().endswith(b"took too long\n")


lines = [
    ("echo ok", 0),
    ("echo probing; echo unreachable >&2; exit 1", 4),
    ("! [ -t 0 -o -t 1 -o -t 2 ]", 0),
    ("if [ -t 1 ]; then stty raw < /dev/tty; fi; echo ok", 0),
    ("read password < /dev/tty || echo unasked", 0),
    ("echo hello > /dev/tty", 4),
    ("cat", 0),
    ("seq 200000; seq 200000 >&2; printf '\\377\\033[1m'", 0),
    ("sleep 30 & echo healthy", 0),
    ("setsid sleep 30 & echo $! > left", 0),
    ("kill -9 $$", 4),
    ("kill -TERM 0", 4),
]
cases = [
    *[(compare, ["sh", "-c", line], exit_code) for line, exit_code in lines],
    *[(compare, ["less", "-F", "coverage.json"], 0)] * bool(shutil.which("less")),
    (compare, ["./probe", "--", "--help", "", "two words"], 0),
    (compare, ["./missing"], 4),
    (compare, ["sh", "-c", "exec sleep 30"], 4, 1),
    (paused, 0),
    (paused, 1),
    (shown_as_it_comes,),
    (endless,),
    (outside_a_terminal,),
]
play_all(cases)
