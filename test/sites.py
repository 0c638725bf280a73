# What the scripts share: a small site whose collectors are real processes.
import concurrent.futures, json, os, subprocess, time, traceback

PROGRAM = os.environ["PROGRAM"]


def write_script(path, text):
    with open(path, "w") as file:
        file.write(f"#!/bin/sh\n{text}\n")
    os.chmod(path, 0o755)


def make_site(folder, checks):
    """Orlando requires one of the first three collectors."""
    os.makedirs(folder)
    collectors = {name: {"check": check} for name, check in checks.items()}
    substations = {"Orlando": {"required": 1, "collectors": list(checks)[:3]}}
    with open(f"{folder}/coverage.json", "w") as file:
        json.dump({"collectors": collectors, "substations": substations}, file)
    with open(f"{folder}/power-cuts.json", "w") as file:
        file.write("{}")
    expect(0, folder, "init")


def tool(*words):
    command = [PROGRAM, *map(str, words)]
    return subprocess.run(command, capture_output=True, text=True, timeout=60, start_new_session=True)


def expect(exit_code, *words):
    result = tool(*words)
    assert result.returncode == exit_code, (words, result.returncode, result.stderr)
    return result


def is_down(site, name):
    return f"{name} is down since" in expect(0, site, "status").stdout


def eventually(condition):
    deadline = time.monotonic() + 30
    while not (found := condition()):
        assert time.monotonic() < deadline, "it never happened"
        time.sleep(0.01)
    return found


def play_all(cases):
    """Plays the cases side by side. Each is a function, and its arguments after a site's name."""
    with concurrent.futures.ThreadPoolExecutor(len(cases)) as pool:
        played = [pool.submit(scene, f"site{number}", *rest) for number, (scene, *rest) in enumerate(cases)]
    failed = [(case, one.exception()) for case, one in zip(cases, played) if one.exception()]
    for (scene, *rest), problem in failed:
        print("FAILED:", scene.__name__, rest)
        traceback.print_exception(problem)
    assert not failed, f"{len(failed)} of {len(cases)} failed"
