#!/usr/bin/env python3
"""Watches the built program through a real exercise, in a building that needs no heat.

It takes about seven minutes: PROGRAM=path/to/program PORT=8752 slow/exercise.py
"""
import json
import os
import subprocess
import sys
import tempfile
import time
from pathlib import Path

sys.path.insert(0, str(Path(__file__).resolve().parent.parent / "demo"))
sys.dont_write_bytecode = True
import building

program, port = os.environ["PROGRAM"], int(os.environ["PORT"])
house = building.serve(port)
house.celsius = dict.fromkeys(house.celsius, 22)

with tempfile.TemporaryDirectory() as folder:
    config, data, log = (Path(folder, name) for name in ["building.json", "data", "log"])
    due = time.localtime(time.time() + 65)
    exercise = {"day": time.strftime("%a", due).lower(), "at": time.strftime("%H:%M", due)}
    config.write_text(json.dumps({**json.loads(building.config_for(port)), "exercise": exercise}))

    command = [program, "run", "--config", config, "--data", data]
    minder = subprocess.Popen(command, stderr=log.open("w"))
    try:
        deadline, pumping_since = time.monotonic() + 540, None
        while "exercise done" not in log.read_text():
            assert time.monotonic() < deadline and minder.poll() is None, log.read_text()
            with house.lock:
                house.advance()
                if house.now < house.pump_until:
                    pumping_since = pumping_since or house.now
                    assert len(house.open_valves()) == 6
                elif pumping_since:
                    assert 299 <= house.pump_until - pumping_since <= 302
            time.sleep(0.1)
    finally:
        minder.kill()

    print(log.read_text())
    assert pumping_since and house.pump_until < time.monotonic()
    assert not house.opened_at and not house.firings
