#!/usr/bin/env python3
# Runs checks in a real terminal.
import fcntl, os, pty, subprocess, termios
from sites import *


def in_terminal(site):
    master, terminal = pty.openpty()
    modes = termios.tcgetattr(terminal)
    modes[3] |= termios.TOSTOP
    termios.tcsetattr(terminal, termios.TCSANOW, modes)
    check = subprocess.run(
        [PROGRAM, site, "check", "a"],
        stdin=terminal, stdout=terminal, stderr=terminal, timeout=30,
        start_new_session=True, preexec_fn=lambda: fcntl.ioctl(0, termios.TIOCSCTTY, 0),
    )
    return check.returncode, os.read(master, 4096)


# The second does what a pager does.
for number, line in enumerate(["echo ok", "if [ -t 1 ]; then stty raw < /dev/tty; fi; echo ok"]):
    make_site(f"site{number}", {"a": ["sh", "-c", line]})
    exit_code, shown = in_terminal(f"site{number}")
    assert exit_code == 0 and shown.startswith(b"ok"), shown
