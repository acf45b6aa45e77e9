# Reviews

## 2027-01-07, at fe85d9e

I tried the built program, with real renderers:
- 480 random runs that shared folders, with edited key times, new and corrected forecasts, a failing
  renderer and `--keep`. Each playlist, picture, deletion and count was checked by a separate script.
- Odd durations, forecast names and `--out` paths, links inside and out of the folder, and folders that
  are swapped or removed during a run.
- A restart after `kill -9`, `nohup`, a full disk for the summary, and a log that nobody reads.
- 300 renderers, a map of 14,401 frames, and one to four weeks of stored frames.

I found three bugs, and none in what `--keep` deletes or counts.

### Bugs, worst first

**1. The final playlist lists a picture that's gone, and says that all is well.**
- Input: draw one map of 5 frames. Run again on that folder with `--in 3s --margin 0s`, and a second
  in, delete one of its pictures. Emptying a picture that this run drew, or removing all of `frames`,
  does the same. The owner has been deleting frames by hand, and a run lasts until its deadline.
- Right: every frame in the playlist is complete (NOTES.md, rule 5). The forecast, the renderer and the
  time were there to draw it again. Failing that, the loop is a coarser one, or the run says what's wrong.
- Did: printed `rain: 5 frames 1h apart (100% smooth)` and exited with 0, with no warning in the log. The
  final playlist called the map `usable` and listed the missing file. Only the next run notices.

**2. A restart on a full folder misses airtime, and a signal then delivers nothing.**
- Input: the ticket's week of frames, which is 12 maps in the show, with 289 frames from each of 28
  forecasts (97,104 tiny pictures). Have them out of the system's cache, as after a reboot. Run with
  `--in 6s`, or with `--in 10m` and a SIGTERM half a second in.
- Right: the playlist is there by airtime (rule 5), and a run that a signal stops delivers at once
  (README.md). Every map has a complete loop from the newest forecast, and the disk is healthy.
- Did: with `--in 6s`, it saved its first playlist after 7.3 s and 8.3 s in two tries, so after airtime.
  With SIGTERM, it died 5 s later with `stopped: the grace period after a signal ran out`. It printed no
  summary, and left the earlier run's playlist in place.
- With the pictures cached, it takes about 2 s for one week's, and 5 to 7 s for four weeks'.

**3. Nothing is drawn if the renderer is in the `--out` folder.**
- Input: in a copy of demo/, run with
  `show.json --forecasts forecasts --out . --renderer ./render.py --in 8s`. `--out ..` does the same.
- Right: the loops are drawn, as they are with `--out tonight`, since nothing in README.md rules this
  out. Or else the run is refused at the start, with exit code 2, while there's time to put it right.
- Did: kept failing until the deadline, then printed `MISSING` for every map and exited with 1. The log
  does say why, once: `Limits: denied running "./render.py", which the program can write to`.

### For the owner to decide

I saw each of these. They follow the rules as written, or fall in a gap, but they could cost a broadcast.

- **One frame that can never be drawn holds up its whole map.** With a renderer that fails only at
  `from`, a map of 49 frames ended `MISSING`, and the renderers mostly stood idle. When it failed only at
  one time in the first usable pass, the map ended with 2 frames.
- **One hang can blank the show with the default settings,** which are one renderer and 2 minutes for a
  frame. In a shorter run, one hang on the first frame left every map `MISSING`.
- **Part of a download can air.** A file that paused for 1.6 s gave a full loop from its first half, which
  replaced the older forecast's. The run saw the file grow, but ended with that loop `usable`, and exit 0.
- **A correction can be ignored without a warning.** After the forecast folder was swapped for one that
  had been filled earlier, the loop from the replaced file stayed on the air.
- **A bad forecast can't be withdrawn.** After its file is deleted, its loops still air in later runs,
  ahead of the good forecast before it.
- **A `chmod` of a forecast counts as a correction.** It turned a loop of 49 frames into one of 4. A
  checksum file such as `20270106T1200Z.md5` is taken for a newer forecast too.
- **`--keep` makes a passing loss of an old loop final.** One run with a map left out of the show, or
  with one picture of its first pass damaged, cleared that map's only loop. See NOTES.md's second question.
- **`--keep` can break a renamed map's link.** With `frames/showers` linked to `rain`, a run without
  that map emptied and removed `frames/rain`. After that, `showers` failed every frame and was `MISSING`.
- **A link that leads out of the `--out` folder is refused.** Moving `frames`, or one map's folder,
  elsewhere and linking to it makes those maps `MISSING`. If `playlist.json` is such a link, the run
  exits with 3 at its deadline. Both are logged, but README.md doesn't warn of them.
