#!/usr/bin/env python3
# Runs the built program, $PROGRAM, with a pace, over real sockets. Unlike the simulated ones, these
# are kept open between calls.
import json
import os
import pathlib
import subprocess
import sys
import time

example = pathlib.Path(__file__).resolve().parent.parent / "example"
sys.dont_write_bytecode = True
sys.path.insert(0, str(example))
import systems

port = os.environ["PORT"]
acme = json.loads((example / "customers.json").read_text().replace("8750", port))[0]
trip = json.loads((example / "histories.json").read_text())[0]["events"]
arrivals = []
dropped_reads = set()  # the shipments whose record, once there is one, first closes the connection


class Handler(systems.Handler):
    def parse_request(self):
        arrivals.append(time.monotonic())
        return super().parse_request()

    def do_GET(self):
        shipment = self.address()[1]
        if shipment in dropped_reads and self.address() in self.server.records:
            dropped_reads.remove(shipment)
            self.close_connection = True
        else:
            super().do_GET()


server = systems.start(int(port), [acme])
server.RequestHandlerClass = Handler


def repair(shipments, rate, **settings):
    """Checks that every record agrees, and that no call came before its turn. Returns their number."""
    pathlib.Path("customers.json").write_text(json.dumps([{**acme, "calls_per_second": rate, **settings}]))
    pathlib.Path("histories.json").write_text(json.dumps(shipments))
    command = [os.environ["PROGRAM"], "--state", shipments[0]["id"], "customers.json", "histories.json"]
    arrivals.clear()
    began = time.monotonic()
    run = subprocess.run(command, capture_output=True, text=True, timeout=120)
    assert (run.returncode, run.stderr) == (0, ""), (run.returncode, run.stderr)

    # A busy machine can bring two arrivals closer together, but can't make one early.
    for turn, arrived in enumerate(sorted(arrivals)):
        assert arrived - began >= turn / rate, (turn, arrived - began)
    return len(arrivals)


# The HTTP client would send a read again by itself, if it was lost on a connection that it had kept.
dropped_reads.add("D")
assert repair([{"id": "D", "customer": "acme", "events": trip[:1]}], rate=2) == 4

# Many shipments wait for their turns at once.
day = [{"id": f"P{n}", "customer": "acme", "events": trip} for n in range(200)]
assert repair(day, rate=200, max_parallel=200) == 7 * len(day)
