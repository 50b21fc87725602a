#!/usr/bin/env python3
"""Stops the built program in a real firing, and restarts it with a shorter overrun.

It takes about five minutes: PROGRAM=path/to/program PORT=8753 slow/restart.py
"""
import json
import os
import subprocess
import sys
import tempfile
import time
from pathlib import Path

sys.path.insert(0, str(Path(__file__).resolve().parent.parent / "demo"))
sys.dont_write_bytecode = True
import building

program, port = os.environ["PROGRAM"], int(os.environ["PORT"])
house = building.serve(port)


def run_until(folder, overrun, is_over):
    config, data = Path(folder, "building.json"), Path(folder, "data")
    fields = {**json.loads(building.config_for(port)), "pump_overrun_minutes": overrun}
    config.write_text(json.dumps(fields))
    minder = subprocess.Popen([program, "run", "--config", config, "--data", data])
    try:
        deadline = time.monotonic() + 240
        while not is_over():
            assert time.monotonic() < deadline and minder.poll() is None
            time.sleep(0.1)
        minder.terminate()
        assert minder.wait(60) == 0
    finally:
        minder.kill()


with tempfile.TemporaryDirectory() as folder:
    run_until(folder, 10, lambda: house.firings)
    assert house.pump_until - time.monotonic() > 590

    house.celsius = dict.fromkeys(house.celsius, 22)
    run_until(folder, 1, lambda: not house.opened_at)
    assert house.burner_until + 60 <= house.pump_until < time.monotonic()
