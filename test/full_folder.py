#!/usr/bin/env python3
"""Restarts the built program, $PROGRAM, on a dozen maps that are complete from 56 forecasts."""
import subprocess
import time
from datetime import datetime, timedelta
from pathlib import Path

from helpers import PICTURE, command, read_playlist, write_show

START = datetime(2020, 1, 5, 18)
NAMES = [f"{START + timedelta(minutes=15 * n):%Y%m%dT%H%MZ}.png" for n in range(289)]
FORECASTS = [f"{START - timedelta(hours=6 * age):%Y%m%dT%H%MZ}.txt" for age in range(56)]


def folder(number, age):
    return Path(f"out/frames/map{number}/{FORECASTS[age]}@0@2_0")


def end_maps_at(to):
    span = {"from": f"{START.isoformat()}Z", "to": to, "step_minutes": 15}
    write_show([{"name": f"map{n}", **span, "min_frames": 19, "slot_ms": 10000} for n in range(12)])


def start(airtime_in):
    return subprocess.Popen(command("out", "false", "--in", airtime_in),
                            stdout=subprocess.DEVNULL, stderr=open("log", "w"))


def on_air():
    """Returns whether the playlist is final, and each map's forecast and number of frames."""
    playlist = read_playlist("out")
    loops = [entry["animation"] for entry in playlist["maps"]]
    return playlist["is_final"], [(loop["forecast"], len(loop["frames"])) for loop in loops]


Path("in").mkdir()
end_maps_at("2020-01-08T18:00:00Z")
for number in range(12):
    for age in range(56):
        folder(number, age).mkdir(parents=True)
        for name in NAMES:
            (folder(number, age) / name).write_bytes(PICTURE)

# These pictures are in the system's cache, so this one is there to show whether they were read.
(folder(0, 30) / NAMES[1]).write_bytes(b"")

with start("6s") as worker:
    assert worker.wait(6) == 0
assert on_air() == (True, [(FORECASTS[0], 289)] * 12)
assert FORECASTS[30] not in Path("log").read_text()

Path("out/playlist.json").unlink()
with start("10m") as worker:
    time.sleep(0.5)
    worker.terminate()
    assert worker.wait(10) == -15
assert on_air() == (True, [(FORECASTS[0], 289)] * 12)

# While it runs, every map loses the first picture of its loop, and falls back on the forecast before.
with start("10m") as worker:
    try:
        while on_air()[0]:
            time.sleep(0.1)
        for number in range(12):
            (folder(number, 0) / NAMES[0]).unlink()
        time.sleep(3)
        assert on_air() == (False, [(FORECASTS[1], 289)] * 12)
    finally:
        worker.terminate()

# With the maps three days longer, no stored loop is usable, and each has one frame at most.
end_maps_at("2020-01-11T18:00:00Z")
with start("6s") as worker:
    assert worker.wait(6) == 1
assert on_air() == (True, [(FORECASTS[1], 1)] * 12)
assert FORECASTS[30] not in Path("log").read_text()
