#!/usr/bin/env python3
"""render.py MAP FORECAST TIME OUT.png NUMBER: draws a made-up storm that drifts east.

The forecast file holds one number, which shapes the storm.
"""
import math
import struct
import sys
import time
import zlib
from datetime import datetime

WIDTH, HEIGHT = 240, 135
SEA = (18, 38, 66)
COLORS = {"rain": (90, 200, 255), "wind": (170, 255, 170), "temperature": (255, 150, 60)}

name, forecast, shown, out, _number = sys.argv[1:]
with open(forecast) as file:
    seed = float(file.read())
hours = datetime.strptime(shown, "%Y-%m-%dT%H:%M:%S%z").timestamp() / 3600
color = COLORS.get(name, (255, 255, 255))


def pixel(x, y):
    dx = (x - hours * 8 + WIDTH / 2) % WIDTH - WIDTH / 2
    dy = y - HEIGHT / 2 - 20 * math.sin(hours / 5 + seed)
    radius = math.hypot(dx, dy)
    bands = 0.6 + 0.4 * math.sin(2 * math.atan2(dy, dx) + radius / 7 + hours + seed)
    strength = bands * math.exp(-((radius / 50) ** 2))
    return bytes(round(sea + (storm - sea) * strength) for sea, storm in zip(SEA, color))


def chunk(kind, data):
    return struct.pack(">I", len(data)) + kind + data + struct.pack(">I", zlib.crc32(kind + data))


time.sleep(0.4)  # Real renderers are slow.
rows = b"".join(b"\0" + b"".join(pixel(x, y) for x in range(WIDTH)) for y in range(HEIGHT))
with open(out, "wb") as file:
    file.write(b"\x89PNG\r\n\x1a\n")
    file.write(chunk(b"IHDR", struct.pack(">IIBBBBB", WIDTH, HEIGHT, 8, 2, 0, 0, 0)))
    file.write(chunk(b"IDAT", zlib.compress(rows)))
    file.write(chunk(b"IEND", b""))
