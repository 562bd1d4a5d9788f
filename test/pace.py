#!/usr/bin/env python3
# Runs the built program, $PROGRAM, with a pace, over real sockets. Unlike the simulated ones, these
# are kept open between calls.
import time

from desk import run, server, systems, trip, write_input

arrivals = []
dropped_reads = set()  # the shipments whose record, once there is one, first closes the connection


class Handler(systems.Handler):
    def parse_request(self):
        arrivals.append(time.monotonic())
        return super().parse_request()

    def do_GET(self):
        shipment = self.address()[1]
        if shipment in dropped_reads and self.address() in self.server.records:
            dropped_reads.remove(shipment)
            self.close_connection = True
        else:
            super().do_GET()


server.RequestHandlerClass = Handler


def repair(shipments, rate, **settings):
    """Checks that every record agrees, and that no call came before its turn. Returns their number."""
    write_input(shipments, calls_per_second=rate, **settings)
    arrivals.clear()
    began = time.monotonic()
    run(0)

    # A busy machine can bring two arrivals closer together, but can't make one early.
    for turn, arrived in enumerate(sorted(arrivals)):
        assert arrived - began >= turn / rate, (turn, arrived - began)
    return len(arrivals)


# The HTTP client would send a read again by itself, if it was lost on a connection that it had kept.
dropped_reads.add("D")
assert repair([{"id": "D", "customer": "acme", "events": trip[:1]}], rate=2) == 4

# Many shipments wait for their turns at once.
day = [{"id": f"P{n}", "customer": "acme", "events": trip} for n in range(200)]
assert repair(day, rate=200, max_parallel=200) == 7 * len(day)
