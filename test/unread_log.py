#!/usr/bin/env python3
"""Runs the built program, $PROGRAM, with a noisy renderer, and a log that isn't being read."""
import os
import re
import subprocess
import time
from contextlib import contextmanager
from pathlib import Path

from helpers import PICTURE, command, read_playlist, write_show

PATIENCE = 30  # seconds, which only a run that's stuck would need

rain = {"name": "rain", "from": "2020-01-06T18:00:00Z", "to": "2020-01-07T02:00:00Z",
        "step_minutes": 60, "min_frames": 3, "slot_ms": 8000}
write_show([rain])
Path("in").mkdir()
Path("in/20200106T0600Z.grib2").touch()
Path("frame.png").write_bytes(PICTURE)

# Renderer 1 works, though it grumbles. Renderer 2 first runs $NOISE.
Path("render").write_text("""#!/bin/sh
if [ "$5" = 2 ]; then $NOISE >&2; fi
echo grumble >&2
exec cp frame.png "$4"
""")
Path("render").chmod(0o755)


@contextmanager
def run(out, noise, airtime_in, **streams):
    arguments = command(out, "./render", "--renderers", "2", "--in", airtime_in)
    with subprocess.Popen(arguments, env={**os.environ, "NOISE": noise}, **streams) as worker:
        try:
            yield worker
        finally:
            worker.kill()


def is_final(out):
    return read_playlist(out)["is_final"]


def wait_until_smooth(out):
    playlist = Path(out, "playlist.json")
    give_up = time.monotonic() + PATIENCE
    while not (playlist.exists() and '"smoothness_percent": 100' in playlist.read_text()):
        assert time.monotonic() < give_up, f"{out}: the frames weren't drawn"
        time.sleep(0.1)


one_pipe = {"stdout": subprocess.PIPE, "stderr": subprocess.STDOUT}

# The deadline ends the run, though there's no room for the log or the summary.
with run("deadline", "head -c 200000 /dev/zero", "11s", **one_pipe) as worker:
    assert worker.wait(PATIENCE) == 0 and is_final("deadline")

# Endless noise doesn't stall the other renderer, or hide a signal.
with run("endless", "yes", "1h", **one_pipe) as worker:
    wait_until_smooth("endless")
    worker.terminate()
    assert worker.wait(PATIENCE) == -15 and is_final("endless")

# Little is kept for a reader that comes back, and it's told that the rest is missing.
with run("late", "head -c 20000000 /dev/zero", "1h", **one_pipe) as worker:
    wait_until_smooth("late")
    worker.terminate()
    log, _ = worker.communicate(timeout=PATIENCE)
    assert 1 << 20 <= re.search(rb"\[\d+ bytes were dropped", log).start() < 3 << 20

# A reader that has gone away doesn't end the work.
with run("closed", "true", "1h", stdout=subprocess.PIPE, stderr=subprocess.PIPE) as worker:
    worker.stderr.close()
    wait_until_smooth("closed")
    assert not is_final("closed")
    worker.terminate()
    assert worker.wait(PATIENCE) == -15 and is_final("closed")
    assert worker.stdout.read().startswith(b"rain: 9 frames")
