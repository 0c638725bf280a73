# What the Python scripts share: making a site, running the built program on it, and playing cases.
import concurrent.futures, fcntl, json, os, subprocess, time, traceback

PROGRAM = os.environ["PROGRAM"]


def write_script(path, text):
    with open(path, "w") as file:
        file.write(f"#!/bin/sh\n{text}\n")
    os.chmod(path, 0o755)


def write_site(folder, collectors, substations, cuts):
    os.makedirs(folder, exist_ok=True)
    with open(f"{folder}/coverage.json", "w") as file:
        json.dump({"collectors": collectors, "substations": substations}, file)
    with open(f"{folder}/power-cuts.json", "w") as file:
        json.dump(cuts, file)


def make_site(folder, checks, **settings):
    """Starts a site where Orlando requires one of the first three collectors. Each has these settings."""
    collectors = {name: {"check": check, **settings} for name, check in checks.items()}
    write_site(folder, collectors, {"Orlando": {"required": 1, "collectors": list(checks)[:3]}}, {})
    expect(0, folder, "init")


def tool(*words):
    command = [PROGRAM, *map(str, words)]
    return subprocess.run(command, capture_output=True, text=True, timeout=60, start_new_session=True)


def expect(exit_code, *words):
    result = tool(*words)
    assert result.returncode == exit_code, (words, result.returncode, result.stderr)
    return result


def is_down(site, name):
    return f"{name} is down since" in expect(0, site, "status").stdout


def is_locked(state):
    """Takes a descriptor of a site's state folder."""
    try:
        fcntl.flock(state, fcntl.LOCK_EX | fcntl.LOCK_NB)
    except BlockingIOError:
        return True
    fcntl.flock(state, fcntl.LOCK_UN)
    return False


def eventually(condition):
    deadline = time.monotonic() + 30
    while not (found := condition()):
        assert time.monotonic() < deadline, "it never happened"
        time.sleep(0.01)
    return found


def play_all(cases):
    """Plays the cases side by side. Each is a function, and its arguments after a site's name."""
    with concurrent.futures.ThreadPoolExecutor(len(cases)) as pool:
        played = [pool.submit(scene, f"site{number}", *rest) for number, (scene, *rest) in enumerate(cases)]
    failed = [(case, one.exception()) for case, one in zip(cases, played) if one.exception()]
    for (scene, *rest), problem in failed:
        print("FAILED:", scene.__name__, rest)
        traceback.print_exception(problem)
    assert not failed, f"{len(failed)} of {len(cases)} failed"
