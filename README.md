# weather-loops

Renders a weather presenter's animated maps from coarse to fine until airtime, and delivers a
playlist with each map's age and smoothness. Whenever it stops, each loop has evenly spaced frames
from a single forecast.

## Try it

The demo's renderer needs Python 3. There isn't time for every frame, so this ends after 15 seconds
with loops that are partly smooth.

    stet build
    tmp/main demo/show.json --forecasts demo/forecasts --out tmp/tonight \
      --renderer demo/render.py --renderers 2 --in 20s

To see the maps start over, run this in another terminal meanwhile:

    echo 12 > demo/forecasts/20270105T1800Z.txt

For a real show, write `--airtime 2027-01-06T18:30:00Z` in place of `--in`. The work stops 5 seconds
before airtime (`--margin`), or at once on Ctrl-C, SIGTERM or SIGHUP.

## What you supply

**The show** lists the maps in the order they're shown, as [demo/show.json](demo/show.json) does. At
its smoothest, a map has a frame every `step_minutes` from `from` to `to`. Its loop is *usable* with
`min_frames` frames or more, and lasts `slot_ms` milliseconds.

**Forecasts** are files in the `--forecasts` folder, named for when they were issued, in UTC, as in
`20270106T1200Z.grib2`. They may arrive at any time. Download one under another name, such as
`20270106T1200Z.grib2.part`, and then rename it.

**The renderer** is a program that draws one frame, on this machine or another. It's run as
`PROGRAM MAP FORECAST TIME OUT.png NUMBER`, and has 2 minutes (`--frame-timeout`) to write the PNG and
exit with 0. Up to `--renderers` copies run at once, and NUMBER, from 1, says which this one is, so
that a script can choose a machine by it.

## What you get

`playlist.json`, in the `--out` folder, is replaced whenever a loop improves, and has
`"is_final": true` at the end. Each of its `maps` has a `name`, a `slot_ms` and a `status`: `usable`,
`rough` (too few frames) or `missing`. Unless it's missing, it has an `animation`:

| Field | Meaning |
|-|-|
| `forecast`, `issued` | The forecast's file, and when it was issued |
| `age_minutes` | The forecast's age at airtime |
| `step_minutes` | The time between frames, if there's more than one |
| `smoothness_percent` | The share of the map's frames that the loop has |
| `frames` | Each frame's `file` (relative to the playlist), `time` and `display_ms` |

A line for each map is printed too, as in `rain: 13 frames 2h apart (26% smooth), forecast 6h30m old`.
The exit code is 0 if every map is usable, 1 if one isn't, 2 if the run couldn't start and 3 if the
final playlist couldn't be saved. A new run on the same folder carries on from the frames there.

## What gets drawn next

1. Every map gets a usable loop, earliest first.
2. If there's a newer forecast, a map starts over, provided that the times of recent frames say that
   the new loop can be usable by the deadline. The old loop stays in the playlist until it is.
3. The gaps are halved, one pass at a time, taking the maps in order. A pass that can't end in time
   gives way to one that can.

## What's proved, and what's only tested

Proved, for every show and every order in which frames arrive:
- Each loop in the playlist names only frames that were recorded as drawn from its one forecast. A
  picture is stored only if its renderer exited with 0 and a check then found the forecast's file
  unchanged. That check, and the names that keep forecasts apart on disk, are only tested.
- A loop's frames are evenly spaced, by the step that the playlist states.
- Its display times add up exactly to its slot. Each is at least 1 ms, and they differ by at most 1 ms.
- Within a run, recording a frame never loses a usable loop, and replaces it only with a usable one
  that's newer, or from the same forecast and at least as smooth.
- The playlist's JSON reads back as that playlist.

Only tested, mostly by whole runs on a simulated machine: the order of work, the choice to start
over, that the best loop is chosen, the reported age and smoothness, meeting the deadline, renderers
that fail or hang, and keeping the loops through a restart, a power cut or a failing disk.

Checked at run time: the show file, and that each picture begins and ends as a PNG does.
