#!/usr/bin/env python3
# Holds a run up between its grant and its script, by keeping it from printing.
import os, pty, subprocess, termios, time
from sites import *


def full_pipe():
    reader, writer = os.pipe()
    os.set_blocking(writer, False)
    try:
        while True:
            os.write(writer, b"\n")
    except BlockingIOError:
        os.set_blocking(writer, True)
    return reader, writer, lambda: os.read(reader, 1 << 20)


def paused_terminal():
    reader, writer = pty.openpty()
    termios.tcflow(writer, termios.TCOOFF)  # as Ctrl-S does
    return reader, writer, lambda: termios.tcflow(writer, termios.TCOON)


def hold_up(site, blocked_stream, request, seconds, is_late):
    make_site(site, {"a": ["true"], "b": ["true"]})
    if "--booking" in request:
        expect(0, site, *"book a --for 1h --reason x".split())
    reader, writer, resume = blocked_stream()
    run = subprocess.Popen([PROGRAM, site, "run", "a", *request.split(), "--", "touch", f"{site}/ran"], stderr=writer)
    try:
        eventually(lambda: is_down(site, "a"))
        time.sleep(seconds)
        resume()
        assert run.wait(30) == int(is_late), site
    finally:
        run.kill()
    assert os.path.exists(f"{site}/ran") != is_late and is_down(site, "a") == is_late, site
    if is_late:
        said = b""
        while b"stays down" not in said or not said.endswith(b"\n"):
            said += os.read(reader, 1 << 20)
        assert b"wasn't started" in said, said
        expect(0, site, "check", "a")


cases = [
    (hold_up, stream, request, seconds, is_late)
    for stream in [full_pipe, paused_terminal]
    for request, seconds, is_late in [
        ("--for 1h", 0.2, False),
        ("--for 1h", 5.1, True),
        ("--for 1s", 1.1, True),
        ("--for 1m --booking 1", 5.1, True),
        ("--for 1s --booking 1", 1.1, True),
    ]
]
play_all(cases)
