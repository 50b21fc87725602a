#!/usr/bin/env python3
"""Books on the built program, $PROGRAM: many at once, in a large diary, and beside a minder."""
import json
import os
import subprocess
import sys
import time
from concurrent.futures import ThreadPoolExecutor
from pathlib import Path

sys.path.insert(0, str(Path(__file__).resolve().parent.parent / "demo"))
sys.dont_write_bytecode = True
import building

program, port = os.environ["PROGRAM"], int(os.environ["PORT"])
os.environ["TZ"] = "UTC0"
places = ["--config", "building.json", "--data", "data"]


def lines(*words):
    done = subprocess.run([program, *words], capture_output=True, text=True, timeout=60)
    assert done.returncode == 0, done
    return done.stdout.splitlines()


def book(n):
    times = ["--from", "2099-01-10T08:00", "--until", "2099-01-24T18:00"]
    return lines("away", f"Flat {n % 6 + 1}", *times, *places)[0]


def number(line):
    return int(line.split()[0])


Path("data").mkdir()
Path("data/ledger.json").write_text("{}")
Path("building.json").write_text(building.config_for(port))

with ThreadPoolExecutor(40) as pool:
    first = sorted(pool.map(book, range(40)), key=number)
    assert [number(line) for line in first] == list(range(1, 41)), first

    canceled = [pool.submit(lines, "cancel", str(n), "--data", "data") for n in range(1, 21)]
    second = sorted(pool.map(book, range(20)), key=number)
    assert [each.result() for each in canceled] == [[f"Canceled {n}"] for n in range(1, 21)]

assert lines("bookings", "--data", "data") == first[20:] + second

# That's a booking for every apartment on every day for 45 years, and none of them has ended.
diary = json.loads(Path("data/bookings.json").read_text())
diary["bookings"] += [{**diary["bookings"][20 + n % 40], "number": n} for n in range(61, 100_001)]
Path("data/bookings.json").write_text(json.dumps(diary))
assert len(lines("bookings", "--data", "data")) == 99_980
assert lines("cancel", "100000", "--data", "data") == ["Canceled 100000"]

house = building.serve(port)
with open("log", "w") as log:
    minder = subprocess.Popen([program, "run", *places], stderr=log)
try:
    # Flat 1 is cold, and Flat 3 is warm enough for its timetable.
    lines("away", "Flat 1", "--until", "2099-01-01T00:00", *places)
    [warmth] = lines("warm", "Flat 3", "25", "--until", "2099-01-01T00:00", *places)
    deadline = time.monotonic() + 60
    while "3" not in house.opened_at:
        assert time.monotonic() < deadline and minder.poll() is None
        time.sleep(0.1)

    minder.terminate()
    assert minder.wait(10) == 0
finally:
    minder.kill()

assert "1" not in house.opened_at, house.opened_at
assert number(warmth) == 100_002 and Path("log").read_text().count(warmth) == 1
