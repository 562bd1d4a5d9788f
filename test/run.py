#!/usr/bin/env python3
# Runs the built program, $PROGRAM, over real sockets: on README.md's example, and at a large size.
import copy
import json
import pathlib
import time

from desk import catch_up, histories, server, trip

# A dry run, before there's a state folder.
at_first = copy.deepcopy(server.records)
assert catch_up(histories, 1, "--dry-run")[0] == "S1 (acme): behind: would send e1, e3, e4, e5, e6"
assert server.records == at_first and not list(pathlib.Path().glob(".catch-up/*"))

# The example.
report = catch_up(histories, 1)
assert report == [
    "S1 (acme): agrees; sent e1, e3, e4, e5, e6",
    "S2 (globex): agrees; sent e1, e3, e6",
    "S3 (acme): no acceptable path: "
    "the allowed changes don't lead from the record's status to the true one",
    "S4 (acme): no acceptable path: the record lacks essential event c1, and already has a later one",
    "4 shipments; agrees: 2; no acceptable path: 2",
], report

# Its round of settling by hand.
assert catch_up(histories, 1, "--missed", "missed.json")[3] == report[3]
assert json.loads(pathlib.Path("missed.json").read_text()) == [{"id": "S4", "customer": "acme", "events": [
    {"id": "c1", "kind": "charge", "details": {"cents": 500}},
    {"id": "c2", "kind": "charge", "details": {"cents": 250}},
]}]
report = catch_up(histories, 1, "--by-hand", "missed.json")
assert report[3] == "S4 (acme): agrees; sent c3, e4, e5; by hand: c1, c2", report

# An id that has to be escaped in an address.
catch_up([{"id": "é 1?a=b#c%41", "customer": "globex", "events": trip}], 0)
assert server.records["globex", "é 1?a=b#c%41"]["status"] == "delivered"

# A day's shipments, where the connection closes after one charge in 500 has been accepted.
day = [{"id": f"D{n}", "customer": ["acme", "globex"][n % 2], "events": trip} for n in range(10_000)]
server.lost_replies = {(f"D{n}", "e3") for n in range(0, len(day), 500)}
assert catch_up(day, 0, max_parallel=16, settle_seconds=1)[-1] == "10,000 shipments; agrees: 10,000"
expected = {"acme": ["e1", "e3", "e4", "e5", "e6"], "globex": ["e1", "e3", "e6"]}
for shipment in day:
    record = server.records[shipment["customer"], shipment["id"]]
    assert record == {"status": "delivered", "events": expected[shipment["customer"]]}, shipment["id"]

# One very long history.
scans = [{"id": f"s{n}", "kind": "scan", "status": "in_transit"} for n in range(200_000)]
report = catch_up([{"id": "L", "customer": "acme", "events": trip[:3] + scans + trip[4:]}], 0)
assert report[0] == "L (acme): agrees; sent e1, e3, s199999, e5, e6", report

# Charges that take two seconds to be listed, in 200 shipments and in one with a very long history.
server.listing_delays = {"e3": 2}
slow = [{"id": f"C{n}", "customer": "acme", "events": trip} for n in range(200)]
slow.append({"id": "CL", "customer": "acme", "events": trip[:3] + scans + trip[3:]})
report = catch_up(slow, 0, max_parallel=128, settle_seconds=3)
assert report[:-1] == [f"{s['id']} (acme): agrees; sent e1, e3, e4, e5, e6" for s in slow], report
for shipment in slow:
    assert sorted(server.records["acme", shipment["id"]]["events"]) == expected["acme"], shipment["id"]

# Charges that are listed a moment late, with the default settle time of 30 seconds.
server.listing_delays = {"e3": 0.05}
brisk = [{"id": f"B{n}", "customer": "acme", "events": trip} for n in range(1_000)]
began = time.monotonic()
assert catch_up(brisk, 0, max_parallel=64)[-1] == "1,000 shipments; agrees: 1,000"
assert time.monotonic() - began < 30

# Charges that are accepted and don't show, which a second run neither sends nor calls missed.
server.listing_delays = {"e3": 3600}
stuck = [{"id": f"U{n}", "customer": "acme", "events": trip[:3 + n % 4]} for n in range(200)]
stuck.append({"id": "UL", "customer": "acme", "events": trip[:3] + scans + trip[3:]})
catch_up(stuck, 3, max_parallel=64, settle_seconds=0)
waited = "catch-up: waiting 1s for the last run's deliveries to settle\n"
not_shown = "unfinished: the system accepted e3, but its record doesn't show it"
report = catch_up(stuck, 3, stderr=waited, settle_seconds=1)
assert report[:-1] == [f"{s['id']} (acme): {not_shown}" for s in stuck], report

# The whole round, for 2,000 shipments whose charge was overtaken and one that missed 100,000 charges.
server.listing_delays = {}
charges = [{"id": f"c{n}", "kind": "charge", "details": {"cents": n}} for n in range(100_000)]
blocked = [{"id": f"M{n}", "customer": "acme", "events": trip} for n in range(2_000)]
blocked.append({"id": "ML", "customer": "acme", "events": trip[:3] + charges + trip[3:]})
for shipment in blocked:
    server.records["acme", shipment["id"]] = {"status": "in_transit", "events": ["e1", "e2", "e4"]}


def desk_round(exit_code, missed, *options):
    """Returns the lines of the report, and the missed list."""
    report = catch_up(blocked, exit_code, "--state", "desk", "--missed", missed, *options, max_parallel=16)
    return report, json.loads(pathlib.Path(missed).read_text())


_, missed = desk_round(1, "first.json")
assert missed == [{**s, "events": [e for e in s["events"] if e["kind"] == "charge"]} for s in blocked]

report, missed = desk_round(0, "second.json", "--by-hand", "first.json")
assert report[0] == "M0 (acme): agrees; sent e5, e6; by hand: e3" and missed == [], report[0]
assert report[-2].endswith("; by hand: e3, " + ", ".join(charge["id"] for charge in charges))

# A later run goes by what was kept, though one record is lost and another has got its charge.
del server.records["acme", "M0"]
server.records["acme", "M1"]["events"].append("e3")
report, missed = desk_round(1, "third.json")
assert report[:2] + report[-1:] == [
    "M0 (acme): agrees; sent e1, e4, e5, e6; by hand: e3",
    "M1 (acme): agrees; by hand: e3; doubled: e3",
    "2,001 shipments; agrees: 2,001; doubled: 1",
] and missed == [], report[:2]

# Internal events: a very long run of scans, and 100,000 charges that have to be settled by hand.
marked = [{**e, "internal": e["id"] == "e4"} for e in trip]
hidden_scans = [{**scan, "internal": True} for scan in scans]
hidden_charges = [{**charge, "internal": True} for charge in charges]
private = [
    {"id": "IS", "customer": "acme", "events": marked[:3] + hidden_scans + marked[3:]},
    {"id": "IC", "customer": "acme", "events": marked[:3] + hidden_charges + marked[3:]},
]
report = catch_up(private, 1, "--state", "private", "--missed", "private.json")
assert report[0] == "IS (acme): agrees; sent e1, e2, e3, e5, e6", report
assert ("acme", "IC") not in server.records
missed = json.loads(pathlib.Path("private.json").read_text())
assert report[1].endswith("the record lacks essential event c0, which is internal"), report[1]
assert missed == [{**private[1], "events": hidden_charges}]

report = catch_up(private, 0, "--state", "private", "--by-hand", "private.json")
assert report[1].startswith("IC (acme): agrees; sent e1, e2, e3, e5, e6; by hand: c0, "), report[1][:80]
assert server.records["acme", "IC"]["events"] == ["e1", "e2", "e3", "e5", "e6"]
