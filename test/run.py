#!/usr/bin/env python3
"""Tests the built program, $PROGRAM, with real sockets, files and signals.

A firing takes minutes of real time, so that's in slow/firing.py.
"""
import json
import os
import subprocess
import sys
import time
from pathlib import Path

sys.path.insert(0, str(Path(__file__).resolve().parent.parent / "demo"))
sys.dont_write_bytecode = True
import building

program, port = os.environ["PROGRAM"], int(os.environ["PORT"])
run = [program, "run", "--config", "building.json", "--data", "data"]


def statement(month):
    command = [program, "statement", month, "--data", "data"]
    return subprocess.run(command, capture_output=True, text=True, check=True).stdout


# The ledger starts with a century of months in which the boiler never stopped.
seconds = 28 * 24 * 3600
ticks = {f"Flat {n}": seconds * 10 + (n - 4) * 1000 + 500 for n in range(1, 7)}
months = {
    f"{year}-{month:02}": {"fired_seconds": seconds, "ticks": ticks}
    for year in range(1900, 2000)
    for month in range(1, 13)
}
Path("data").mkdir()
Path("data/ledger.json").write_text(json.dumps({"months": months}))

# Every hour of every apartment is on record, without dates, as earlier releases saved it.
habits = {f"Flat {n}": {"pace": 900, "pattern": {"seconds": [n * 60] * 168}} for n in range(1, 7)}
Path("data/learned.json").write_text(json.dumps({"apartments": habits}))
Path("building.json").write_text(building.config_for(port))

house = building.serve(port)
minder = subprocess.Popen(run)
try:
    # The cold apartment's valve is opened by the second round, and so is its cool neighbor's.
    deadline = time.monotonic() + 50
    while set(house.opened_at) != {"1", "2"}:
        assert time.monotonic() < deadline and minder.poll() is None, house.opened_at
        time.sleep(0.1)
    assert len(house.polled) == 6 and not house.firings

    second = subprocess.run(run, capture_output=True, text=True, timeout=10)
    assert second.returncode == 1 and "another minder" in second.stderr, second

    minder.terminate()
    assert minder.wait(10) == 0
finally:
    minder.kill()

assert len(json.loads(Path("data/ledger.json").read_text())["months"]) == 1201
learned = json.loads(Path("data/learned.json").read_text())["apartments"]
assert all(None not in each["pattern"].pop("made_at") for each in learned.values())
assert learned == habits
minutes = [int(line.split()[-1]) for line in statement("1999-12").splitlines()[1:]]
assert minutes == [6719, 6720, 6720, 6720, 6720, 6721, 40320], minutes

# A file that's given as the folder isn't taken for an idle month. A fake disk can't try it.
command = [program, "statement", "1999-12", "--data", "building.json"]
refused = subprocess.run(command, capture_output=True, text=True)
assert refused.returncode == 1 and "isn't a folder" in refused.stderr, refused
assert "building.json" in refused.stderr and not refused.stdout, refused
