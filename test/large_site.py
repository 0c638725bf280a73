# A large site: 1,000 collectors, 5,000 substations and 90 days of cuts.
import datetime, os, time
from sites import is_locked, write_site

names = [f"c{number}" for number in range(1000)]
substations = {
    f"s{number}": {"required": 2, "collectors": [names[(number + step) % 1000] for step in range(4)]}
    for number in range(5000)
}

# Neighbors take turns, so each substation has exactly one collector without power at any time.
start = datetime.datetime.now(datetime.timezone.utc) - datetime.timedelta(hours=1)
hours = [(start + datetime.timedelta(hours=hour)).isoformat() for hour in range(90 * 24 + 3)]
cuts = {
    name: [{"from": hours[hour], "until": hours[hour + 2]} for hour in range(number % 4 * 2, 90 * 24, 8)]
    for number, name in enumerate(names)
}


def write_large_site(substations, cuts):
    write_site("site", {name: {"check": ["true"]} for name in names}, substations, cuts)


def times_locked():
    """Of 400 looks over four seconds."""
    state = os.open("site/state", os.O_RDONLY)
    locked = 0
    for _ in range(400):
        time.sleep(0.01)
        locked += is_locked(state)
    os.close(state)
    return locked
