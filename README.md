# weather-loops

This program is for a weather presenter who needs several animated maps by airtime, and may not have
time to draw every frame. It has your renderers draw each map at wide time steps first, and then fills
the gaps. If a newer forecast arrives in time, it starts the maps over. Just before airtime it delivers
a playlist with each map's age and smoothness.

Whenever it stops, each loop has evenly spaced frames from a single forecast, and fills its slot
exactly. An older loop stays in the playlist until its replacement is usable.

## Try it

Run these commands from the top of the project. The demo's renderer needs Python 3.

    stet build
    rm -rf tmp/demo
    mkdir -p tmp/demo/forecasts
    cp demo/forecasts/* tmp/demo/forecasts
    (sleep 6; echo 12 > tmp/demo/forecasts/20270105T1800Z.txt) &
    tmp/main demo/show.json --forecasts tmp/demo/forecasts --out tmp/demo/out \
      --renderer demo/render.py --renderers 2 --in 20s

The log shows each map becoming usable. A newer forecast arrives after 6 seconds, and the maps start
over. There isn't time for every frame, so the run ends after 15 seconds with loops that are partly
smooth. It prints a line for each map, and leaves the playlist in `tmp/demo/out/playlist.json`.

## Running it for a broadcast

Give it your own show, forecast folder and renderer, and write `--airtime 2027-01-06T18:30:00Z` in place
of `--in`. The work stops 5 seconds before airtime (`--margin`), or at once on Ctrl-C, SIGTERM or SIGHUP.
Either way, it delivers what it has. A new run on the same `--out` folder carries on from the frames
there.

### What you supply

**The show** is a file that lists the maps in the order they're shown, as
[demo/show.json](demo/show.json) does. At its smoothest, a map has a frame every `step_minutes` from
`from` to `to`. Its loop lasts `slot_ms` milliseconds. The loop is *usable* once it has `min_frames`
frames or more, and any [key times](#key-times) that the map lists.

**Forecasts** are files in the `--forecasts` folder. Each is named for when it was issued, in UTC, as in
`20270106T1200Z.grib2`. They may arrive at any time, and a new one is used at once. So it's safest to
download under another name, such as `20270106T1200Z.grib2.part`, and then rename it.

**The renderer** is a program that draws one frame, on this machine or another. It's run as
`PROGRAM MAP FORECAST TIME OUT.png NUMBER`, and has 2 minutes (`--frame-timeout`) to write the PNG and
exit with 0. Up to `--renderers` copies run at once. NUMBER, from 1, says which copy this is, so that a
script can choose a machine by it. Only `--frame-timeout` stops a first try at a frame, so keep it well
below the length of the run.

### What you get

At the end it prints a line for each map, as in
`rain: 13 frames 2h apart (26% smooth), forecast 6h30m old`. The line ends with any key times that the
loop lacks, as in `, lacks 2027-01-06T03:00:00Z`.

`playlist.json`, in the `--out` folder, is replaced whenever a loop changes, and has `"is_final": true`
at the end. Each of its `maps` has a `name`, a `slot_ms` and a `status`. The status is `usable`, `rough`
(it has too few frames, or lacks a key time) or `missing`. Unless a map is missing, it has an
`animation` with these fields.

| Field | Meaning |
|-|-|
| `forecast`, `issued` | The forecast's file, and when it was issued |
| `age_minutes` | The forecast's age at airtime |
| `step_minutes` | The time between frames, if there's more than one |
| `smoothness_percent` | The share of the map's frames that the loop has |
| `frames` | Each frame's `file` (relative to the playlist), `time` and `display_ms` |

| Exit code | Meaning |
|-|-|
| 0 | Every map is usable. |
| 1 | Some map isn't usable. |
| 2 | The run couldn't start. |
| 3 | The final playlist couldn't be saved. |
| 101 | The summary was lost, as to a full disk. |

A run that a signal stopped ends by that signal, once it has delivered.

### What gets drawn first

1. Every map gets a usable loop, earliest first.
2. If there's a newer forecast, a map starts over, provided that the times of recent frames say that
   the new loop can be usable by the deadline. The old loop stays in the playlist until it is.
3. The gaps are filled, one pass at a time, taking the maps in order. A pass that can't end in time
   gives way to one that can.

Of a map's usable loops the newest airs, and then the longest. So a late forecast can turn a smooth loop
into a coarse one, which a higher `min_frames` prevents. If none is usable, the longest rough loop airs,
and then the newest.

### Clearing out old frames

Frames pile up in the `--out` folder unless you give `--keep`, as in `--keep 24h`. Then, once the final
playlist is saved, the run deletes the stored frames of each forecast that's more than that old at
airtime, going by its issue time. The summary ends with a line such as `cleared 9 old frames`.

The pictures that the final playlist lists stay, however old they are, so a late forecast never costs
you a loop. They go in a later run, once they've left the playlist.

### Limits to know before you go on the air

- A time that can never be drawn holds up its map's passes, and can leave the map rough or missing.
- Any file that's named for a time is a forecast, even a checksum such as `20270106T1200Z.md5`.
- Deleting a forecast doesn't take its loops off the air.
- `frames`, a map's folder and the playlist can't be links that lead out of `--out`.
- With `--keep`, leaving a map out of one run's show can clear its only loop.

## The fine print

### Key times

Key times are moments that a loop must show, and may pause on. A map can list any of its times, in any
order. To make a loop reach its end, list `to`.

    "key_times": [{"time": "2027-01-06T03:00:00Z", "hold_ms": 2000}, {"time": "2027-01-06T18:00:00Z"}]

Such a map's loop goes through its earliest key time, so it needn't start at `from`. The holds of the
key times that it shows come out of the slot, the rest is shared among all of its frames, and each hold
is added to its own frame. `hold_ms` is 0 if it's left out, and the holds have to leave 1 ms for each of
the map's frames.

**Close key times are costly.** A loop is evenly spaced, so its step has to divide every gap between
them. Two that are one step apart, or three with gaps of 6 and 7 steps, need every frame of the map
before it's usable, and again for each newer forecast. Meanwhile other maps aren't smoothed. A run
begins by logging the cost for each map with key times, as in `rain: a usable loop takes 5 of 13 frames`.

Each pass halves the step between frames. With key times, that stops at the widest step that shows them
all, and each later step is the one before divided by its largest prime factor. So key times that are
120 steps apart give …, 240, 120, 24, 8, 4, 2, 1.

**Editing key times never blanks a map.** A new run on the same folder *carries over* the loop that
the map last had in the playlist, whatever key times it was drawn for. So even a map without key times
may air a loop that doesn't start at `from`.

- That loop is judged by the show as it now is, holds included. It competes like any other loop, and
  loses a tie.
- It counts only if all of its frames can be read, are still times of the map, and run as far both ways
  as the map allows. So it's dropped if you move `from` or `to` past one of its frames, or far enough
  out to make room for another.
- If the playlist is absent or can't be read, nothing is carried over. Stored frames still count toward
  the map's passes, but those change with its key times, so it may be rough or missing for a while.

### Forecasts that change

If a forecast's file is seen to change, the work goes on without it until it has stayed the same for 2
seconds. A download that stalls for longer is taken for whole.

A file that's replaced or written to is another forecast, whatever its size and modification time. Of
two with the same issue time, the one that arrived or changed later is newer. This goes by the file's
change time (ctime), so a change of permissions or a new hard link may start maps over too.

The file system's change times are trusted, so two writes within one tick of its clock can look like
one. If that clock is set back, or the whole folder is swapped for one that was filled earlier, a
correction can look older than what it replaces.

### Renderers that can't run, or start slowly

A renderer that's absent, isn't executable or is inside `--out` is refused at the start, with exit code
2, and the last playlist stays as it was. A run whose deadline has already passed needs none. The check
doesn't run the program, so a script whose `#!` line is absent or wrong gets past it. That fails its
frames, as does a renderer that goes missing during a run.

Timing is a guess. The first frame that each renderer finishes in a run isn't used in judging what can
be ready in time, since a cold start may have slowed it. It still counts toward when a frame is overdue.
So until a later frame of a map has been timed, its work is assumed to fit, and may be begun in vain.
Any other slow frame does count. A renderer that takes two frames to warm up, or starts cold on each
map, can still make a map give way to a later one.

### Pictures that are lost

A new run reads only the stored frames that could affect what airs. Whatever it can't read among them
counts as not drawn, and is named in the log.

If a listed picture is deleted or damaged during a run, its path is logged and it counts as not drawn,
so it can be drawn again. Meanwhile the map has the best loop that its whole pictures make, even if
that's older, rough or missing. The pictures are checked before a loop is listed, every second or two
after that, and once more when the work has stopped. So a loss at the last moment counts in the final
playlist, the summary and the exit code.

### What `--keep` clears

- It covers every map in the folder, whether or not it's in the show, and pictures that are damaged or
  outside their map's times. Folders that this leaves empty go too.
- Anything else in the folder stays, and links are neither followed nor deleted.
- A picture that can't be deleted is named in the log and isn't counted. The exit code is the same.
- A run whose work a signal stopped, or that couldn't save its final playlist, clears nothing.

With or without `--keep`, every run removes `.unfinished-frames`, the folder in `--out` that the
renderers draw into.

### When the playlist can be late

It can be late if checking the pictures takes longer than `--margin`. A run checks those that air as it
starts, and again once the work stops. For a dozen maps of 289 frames that took under half a second in
all. A map with no usable loop adds the time to list each of its forecasts' folders, and damaged
pictures can make it check one forecast after another, at 2 to 8 seconds for 100,000 pictures. If it's
still checking 5 seconds after a signal, it ends without saving the final playlist.

It can also be late if the disk that holds `--out`, the log or the renderer hangs, or takes longer than
`--margin` to store one frame and two playlists. And if the system won't let it open standard error
again for writing without waiting, it falls back on ordinary writes, which do wait for their reader.

## What's proved, and what's only tested

In short, it's proved that a loop's frames come from one forecast, are evenly spaced and fill the slot
exactly. It's proved that within a run a usable loop stays until one that's as good replaces it, unless
it loses a picture, and that `--keep` deletes no path that the playlist lists. That the playlist is on
time is only tested, and nothing checks what a picture shows.

The proofs cover every show and every order in which frames arrive. They don't rule out a crash, or say
how long anything takes. Most of the tests are whole runs on a simulated machine, or of the schedule
alone, and the scripts in test/ use real renderers.

Some things are checked as the program runs. It checks the show file, and that the frames in the last
playlist are evenly spaced, from one forecast, and run as far as the map allows. It checks that each
picture begins and ends as a PNG does, when it's stored, when a restart finds it and while it's listed.

### One forecast for each loop

These rules are proved:
- A frame is asked for, stored and recorded under the one map, forecast and time that it was assigned.
  It's stored only if its renderer exited with 0 and the forecast's file then had the same change time,
  modification time and size, and it's recorded only once it's stored.
- A loop lists only frames that were recorded for its forecast.
- No two forecasts get the same folder name. Each folder's name reads back as its forecast, and each
  picture's name as its time.
- A restart counts a frame only after checking the picture in that frame's own place.

Only tests cover the wording of the renderer's command line, that the playlist's relative paths lead to
the stored pictures, and that a file that's still changing is left alone. The same goes for what *newer*
means in the rules below, which is issued later, or a correction of the same issue.

### The playlist

These rules are proved, whether or not a loop was carried over:
- A loop's frames are evenly spaced by the stated step, as far both ways as the map allows. Without key
  times, it starts at its map's first time, unless it was carried over.
- Its display times add up exactly to its slot. Each is its own key time's hold, if any, plus a share of
  at least 1 ms, and the shares differ by at most 1 ms.
- It's called usable if, and only if, it lists `min_frames` frames and every key time.
- Each entry has its map's name, and the status, issue time, age and smoothness of the loop that it
  lists. Only a loop with every frame is 100% smooth.
- The JSON that's saved reads back as that playlist.

Only tests cover which frames get the odd milliseconds, the printed summary, the logged cost of key
times and the exit code.

### Lost pictures

These rules are proved:
- Every picture that the final playlist lists passed a check, in its own place, after the work stopped.
- A frame is marked as lost only if its own picture has failed a check, and that changes the map's loop
  only if the loop needs that frame.

Only tests cover the check itself, that a loss during the work is logged and noticed within 3 seconds,
and that a loop is checked before an earlier playlist lists it. The 3 seconds are for a dozen maps of
289 frames, and a slow disk can stretch them. Nothing checks a picture after that last look.

### Passes

These rules are proved:
- A map's first pass is its earliest key time alone, or its first time if it has none. Each later pass
  is finer and has all the frames of those before, and the last has every frame. Without key times, each
  halves the step.
- Once a map's frame at `from` is recorded, the map has a loop, whatever its key times.

Only tests cover which steps a map with key times takes.

### Keeping a usable loop

These rules are proved:
- Within a run, a usable loop gives way only to a usable one that's newer, or from the same forecast and
  at least as smooth, unless it loses a picture.
- No usable loop whose passes are complete is newer than the map's, or as new and smoother.
- Assigning a frame or failing one changes no loop.
- Whatever is done to a map's key times, the loop in its entry of the playlist reads back with the same
  forecast and times. If a restart finds all of that loop's frames, then while they count the map isn't
  blank. If the loop is still usable too, the map has a usable one that's newer, or as new and at least
  as smooth.
- No error in reading the last playlist or a map's stored frames ends a restart.

Only tests cover which rough loop is chosen, and who wins a tie. The same goes for a restart reading the
last playlist's file, handing each map its loop, and finding and keeping the frames that can be read,
and for keeping the loops through a power cut or a failing disk.

### The order of work

A map's *first loop* is its first usable one. After a failure, a renderer *pauses* on that map and
forecast. It may also *put off* that map's new loop for a while, which means that it lets all other work
go first.

These rules are proved of the choice that's made when a free renderer asks for a frame:
- A renderer that could draw a map's first loop works on some map's first loop, even after one failure
  on that map. A map doesn't count if its first loop is all under way, or if this renderer is pausing on
  it, or has put it off after two or more failures in a row.
- The pause after a first failure in a row is over in a second.
- No frame is assigned that's already drawn, or is being drawn and isn't overdue. No frame is with more
  than two renderers at once.
- For a first loop, a renderer passes over a newer forecast among the newest five only if it has failed
  on that one, or more of the older loop is stored.
- A later map goes ahead of an earlier one only for one of these reasons:
  - The renderer has put the earlier map off.
  - The later map's pass is for a first loop, and the earlier one's isn't or has just failed.
  - The later map's pass is expected to end in time, and the earlier one's isn't.
  - The later map's pass is for a new loop, and the earlier one's only smooths a loop.
  - The later map is fewer passes beyond its first usable pass.
- A map with a usable loop never goes back to an older forecast. It starts over only if the new loop is
  expected to be usable in time, or if this renderer has nothing to add to the old one. It passes over
  none of the newest five forecasts that's expected to be in time, except after a failure.
- Once the estimate has a frame time for a map, work is expected to end in time if the free renderer
  could do it alone, and isn't if all the renderers together couldn't. If none of them is busy or
  pausing on that work, it's in time if together they could do it with a frame's time to spare, whatever
  has failed before.
- A renderer's first finished frame leaves the frame times that this estimate uses unchanged.

These are only tested:
- Every free renderer does ask, and the choice is given the forecasts that have arrived and the true
  time left.
- A forecast that always fails leaves time to smooth the old loop.
- A first loop sticks with its forecast.
- A coarser pass, or one that's in time, does go ahead of an earlier map's.

Only tests cover the estimate between those bounds, how frames are timed, when one is overdue, stopping
a second try, how long later pauses last and work is put off, and the order of frames within a pass.

### Clearing

These rules are proved:
- Clearing happens only with `--keep`, in the `--out` folder, and after the final playlist is saved.
- It deletes a file only if that has a stored frame's path, was just seen to be a plain file, and its
  forecast is more than `--keep` old at airtime. It deletes no path that the playlist lists, and removes
  nothing else but empty folders.
- The count is the number of those deletions that succeeded.

These are only tested:
- Every old frame is found, and no link is followed.
- A picture that the playlist reaches through a link stays.
- Nothing else in a run deletes a stored frame.

Only tests cover which empty folders go, what a signal does, the log and the printed line. Nothing
checks what another program does to a picture in the instant between the look and the deletion.

### Starting, and the deadline

These rules are proved:
- Once the work stops, the run tries to save the final playlist before it waits for any renderer to end,
  or for the log to be read. While it works, it prints only through one writer.
- In looking for stored frames, it doesn't list a forecast's folder while the map has a usable loop from
  a newer one.

These are only tested:
- That writer doesn't wait for a reader.
- The playlist is on time with renderers that fail, hang or flood the log, with a log that nobody reads,
  with a slow disk, with a forecast folder that stops answering, and with as many renderers as the limit
  on open files allows.
- A run checks a forecast's pictures only if they could give the map a better loop, or it may draw from
  that forecast. What airs is the same as if it had checked them all.
- A renderer that can't be run is refused.

## For programmers

[NOTES.md](NOTES.md) has the rules that must always hold, and the smaller ones that aren't here. Start
reading at `run` in src/main.stet, and then at the event loop in src/worker.stet. Each module begins by
saying what it's for.

A module's own tests are beside it. Tests of whole runs are in src/runs/, by subject, and the helpers
that they share begin in src/runs/studio.tests. The scripts in test/ share helpers.sh and helpers.py.
Before you commit, run `stet prove --thorough` and `stet test --thorough --scripts`.
