# What the scripts share: the example's files, its stand-in systems, and a way to run the built
# program, $PROGRAM, against them over real sockets.
import json
import os
import pathlib
import subprocess
import sys

example = pathlib.Path(__file__).resolve().parent.parent / "example"
sys.path.insert(0, str(example))
import systems

port = os.environ["PORT"]
customers = json.loads((example / "customers.json").read_text().replace("8750", port))
histories = json.loads((example / "histories.json").read_text())
trip = histories[0]["events"]
server = systems.start(int(port), customers)


def write_input(shipments, **settings):
    """Writes the two files, and makes it seem that any earlier repair ended long ago."""
    for note in pathlib.Path().glob("*/last-sent.json"):
        note.write_text(json.dumps({**json.loads(note.read_text()), "ended": "2020-01-01T00:00:00Z"}))
    pathlib.Path("customers.json").write_text(json.dumps([{**c, **settings} for c in customers]))
    pathlib.Path("histories.json").write_text(json.dumps(shipments))


def run(exit_code, *options, stderr=""):
    """Checks the exit code and the messages, and returns the lines of the report."""
    command = [os.environ["PROGRAM"], *options, "customers.json", "histories.json"]
    done = subprocess.run(command, capture_output=True, text=True, timeout=120)
    assert (done.returncode, done.stderr) == (exit_code, stderr), (done.returncode, done.stderr)
    return done.stdout.splitlines()


def catch_up(shipments, exit_code, *options, stderr="", **settings):
    write_input(shipments, **settings)
    return run(exit_code, *options, stderr=stderr)
