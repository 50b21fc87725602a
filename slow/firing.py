#!/usr/bin/env python3
"""Kills the built program in a real firing, and checks the rest and the statement afterward.

It takes about six minutes: PROGRAM=path/to/program PORT=8751 slow/firing.py
"""
import os
import subprocess
import sys
import tempfile
import time
from pathlib import Path

sys.path.insert(0, str(Path(__file__).resolve().parent.parent / "demo"))
sys.dont_write_bytecode = True
import building

program, port = os.environ["PROGRAM"], int(os.environ["PORT"])
house = building.serve(port)

with tempfile.TemporaryDirectory() as folder:
    config, data = Path(folder, "building.json"), Path(folder, "data")
    config.write_text(building.config_for(port))

    for firings, stop in [(1, subprocess.Popen.kill), (2, subprocess.Popen.terminate)]:
        minder = subprocess.Popen([program, "run", "--config", config, "--data", data])
        try:
            deadline = time.monotonic() + 240
            while len(house.firings) < firings:
                assert time.monotonic() < deadline and minder.poll() is None
                time.sleep(0.1)
            time.sleep(40)
            stop(minder)
            minder.wait(60)
        finally:
            minder.kill()

    assert minder.returncode == 0 and house.burner_until < time.monotonic() < house.pump_until
    assert all(rest >= 60 and valves for rest, valves in house.firings), house.firings

    command = [program, "statement", time.strftime("%Y-%m"), "--data", data]
    statement = subprocess.run(command, capture_output=True, text=True, check=True).stdout
    print(statement)
    *charged, fired = [int(line.split()[-1]) for line in statement.splitlines()[1:]]
    assert sum(charged) == fired == int(house.fired) // 60 > 0 and charged[2:] == [0] * 4
