"""A pretend building to try the minder on: python3 demo/building.py [PORT]

It answers for the devices in building.json, and stops by itself after an hour.
"""
import json
import sys
import threading
import time
from http.server import BaseHTTPRequestHandler, ThreadingHTTPServer
from pathlib import Path

CONFIG = Path(__file__).with_name("building.json")
PORT = 8750
VALVE_SECONDS = 20
DEGREES_PER_SECOND = 1 / 120


class Building:
    def __init__(self):
        self.lock = threading.Lock()
        self.celsius = {"1": 18.5, "2": 19.8, "3": 21, "4": 21, "5": 21, "6": 21}
        self.opened_at = {}
        self.now = time.monotonic()
        self.burner_until = self.pump_until = float("-inf")
        self.fired = 0.0
        self.polled = set()
        self.firings = []  # For each, the rest before it and the valves that were open.

    def open_valves(self):
        return sorted(flat for flat, at in self.opened_at.items() if self.now - at >= VALVE_SECONDS)

    def advance(self):
        now = time.monotonic()
        burned = max(min(now, self.burner_until) - self.now, 0)
        self.fired += burned
        for flat in self.open_valves():
            self.celsius[flat] += burned * DEGREES_PER_SECOND
        self.now = now

    def answer(self, path, order):
        self.advance()
        match path.strip("/").split("/"), order:
            case ["thermostat", flat], None:
                self.polled.add(flat)
                return {"celsius": self.celsius[flat]}
            case ["valve", flat], {"open": True}:
                self.opened_at.setdefault(flat, self.now)
                return {"position": "open" if flat in self.open_valves() else "moving"}
            case ["valve", flat], {"open": False}:
                self.opened_at.pop(flat, None)
                return {"position": "closed"}
            case ["boiler"], None:
                return {"firing": self.now < self.burner_until, "fired_seconds": int(self.fired)}
            case ["boiler"], {"burner_seconds": burner, "pump_seconds": pump}:
                was_firing = self.now < self.burner_until
                if burner and not was_firing:
                    self.firings.append((self.now - self.burner_until, self.open_valves()))
                if burner or was_firing:
                    self.burner_until = self.now + burner
                self.pump_until = self.now + pump
                return {}


def serve(port):
    """Starts a building in the background, for as long as this process lasts."""
    building = Building()

    class Handler(BaseHTTPRequestHandler):
        def do_GET(self):
            body = self.rfile.read(int(self.headers.get("content-length", 0)))
            with building.lock:
                answer = building.answer(self.path, json.loads(body) if body else None)
            reply = json.dumps(answer).encode()
            self.send_response(404 if answer is None else 200)
            self.send_header("content-length", len(reply))
            self.end_headers()
            self.wfile.write(reply)

        do_PUT = do_GET

        def log_message(self, *_):
            pass

    class Server(ThreadingHTTPServer):
        request_queue_size = 32  # The minder calls all thirteen devices at once.

    threading.Thread(target=Server(("127.0.0.1", port), Handler).serve_forever, daemon=True).start()
    return building


def config_for(port):
    return CONFIG.read_text().replace(f":{PORT}/", f":{port}/")


if __name__ == "__main__":
    serve(int(sys.argv[1]) if len(sys.argv) > 1 else PORT)
    time.sleep(3600)
