#!/usr/bin/env python3
# Stops the built program, $PROGRAM, while it removes pages. This runs in an empty folder.
import os
import signal
import subprocess
import time
from pathlib import Path

STOPS = [signal.SIGINT, signal.SIGTERM, signal.SIGHUP]

# The lines for this many pages overfill a pipe, so a run can't finish before it's stopped.
PAGES = {f"rosette-90-{number:02}.svg": number for number in range(2, 5000)}


# A program that's started in the background ignores some of these.
def heed_stops():
    for stop in STOPS:
        signal.signal(stop, signal.SIG_DFL)


def missing():
    return sorted(PAGES.keys() - set(os.listdir("book")))


os.mkdir("book")
for attempt, stop in enumerate(STOPS * 10):
    for name in missing():
        Path("book", name).write_bytes(f"<title>Rosette {PAGES[name]}</title> then turn 90°".encode())

    command = [os.environ["PROGRAM"], "90", "1"]
    pipes = {"stdout": subprocess.DEVNULL, "stderr": subprocess.PIPE}
    with subprocess.Popen(command, **pipes, text=True, preexec_fn=heed_stops) as run:
        _progress, first = run.stderr.readline(), run.stderr.readline()
        time.sleep(attempt / 10_000)
        run.send_signal(stop)
        lines = (first + run.stderr.read()).splitlines()

    assert lines == [f"rosettes: removed {name}" for name in missing()], (lines[-2:], len(missing()))
    assert run.returncode == -stop, (run.returncode, stop)
