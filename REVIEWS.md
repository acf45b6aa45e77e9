# Reviews

## 2027-01-07, at fe85d9e

I tried the built program, with real renderers:
- 480 random runs that shared folders, with edited key times, new and corrected forecasts, a failing
  renderer and `--keep`. Each playlist, picture, deletion and count was checked by a separate script.
- Odd durations, forecast names and `--out` paths, links inside and out of the folder, and folders that
  are swapped or removed during a run.
- A restart after `kill -9`, `nohup`, a full disk for the summary, and a log that nobody reads.
- 300 renderers, a map of 14,401 frames, and one to four weeks of stored frames.

I found three bugs, and none in what `--keep` deletes or counts.

### Bugs, worst first

**1. The final playlist lists a picture that's gone, and says that all is well.**
- Input: draw one map of 5 frames. Run again on that folder with `--in 3s --margin 0s`, and a second
  in, delete one of its pictures. Emptying a picture that this run drew, or removing all of `frames`,
  does the same. The owner has been deleting frames by hand, and a run lasts until its deadline.
- Right: every frame in the playlist is complete (NOTES.md, rule 5). The forecast, the renderer and the
  time were there to draw it again. Failing that, the loop is a coarser one, or the run says what's wrong.
- Did: printed `rain: 5 frames 1h apart (100% smooth)` and exited with 0, with no warning in the log. The
  final playlist called the map `usable` and listed the missing file. Only the next run notices.

**2. A restart on a full folder misses airtime, and a signal then delivers nothing.**
- Input: the ticket's week of frames, which is 12 maps in the show, with 289 frames from each of 28
  forecasts (97,104 tiny pictures). Have them out of the system's cache, as after a reboot. Run with
  `--in 6s`, or with `--in 10m` and a SIGTERM half a second in.
- Right: the playlist is there by airtime (rule 5), and a run that a signal stops delivers at once
  (README.md). Every map has a complete loop from the newest forecast, and the disk is healthy.
- Did: with `--in 6s`, it saved its first playlist after 7.3 s and 8.3 s in two tries, so after airtime.
  With SIGTERM, it died 5 s later with `stopped: the grace period after a signal ran out`. It printed no
  summary, and left the earlier run's playlist in place.
- With the pictures cached, it takes about 2 s for one week's, and 5 to 7 s for four weeks'.

**3. Nothing is drawn if the renderer is in the `--out` folder.**
- Input: in a copy of demo/, run with
  `show.json --forecasts forecasts --out . --renderer ./render.py --in 8s`. `--out ..` does the same.
- Right: the loops are drawn, as they are with `--out tonight`, since nothing in README.md rules this
  out. Or else the run is refused at the start, with exit code 2, while there's time to put it right.
- Did: kept failing until the deadline, then printed `MISSING` for every map and exited with 1. The log
  does say why, once: `Limits: denied running "./render.py", which the program can write to`.

### For the owner to decide

I saw each of these. They follow the rules as written, or fall in a gap, but they could cost a broadcast.

- **One frame that can never be drawn holds up its whole map.** With a renderer that fails only at
  `from`, a map of 49 frames ended `MISSING`, and the renderers mostly stood idle. When it failed only at
  one time in the first usable pass, the map ended with 2 frames.
- **One hang can blank the show with the default settings,** which are one renderer and 2 minutes for a
  frame. In a shorter run, one hang on the first frame left every map `MISSING`.
- **Part of a download can air.** A file that paused for 1.6 s gave a full loop from its first half, which
  replaced the older forecast's. The run saw the file grow, but ended with that loop `usable`, and exit 0.
- **A correction can be ignored without a warning.** After the forecast folder was swapped for one that
  had been filled earlier, the loop from the replaced file stayed on the air.
- **A bad forecast can't be withdrawn.** After its file is deleted, its loops still air in later runs,
  ahead of the good forecast before it.
- **A `chmod` of a forecast counts as a correction.** It turned a loop of 49 frames into one of 4. A
  checksum file such as `20270106T1200Z.md5` is taken for a newer forecast too.
- **`--keep` makes a passing loss of an old loop final.** One run with a map left out of the show, or
  with one picture of its first pass damaged, cleared that map's only loop. See NOTES.md's second question.
- **`--keep` can break a renamed map's link.** With `frames/showers` linked to `rain`, a run without
  that map emptied and removed `frames/rain`. After that, `showers` failed every frame and was `MISSING`.
- **A link that leads out of the `--out` folder is refused.** Moving `frames`, or one map's folder,
  elsewhere and linking to it makes those maps `MISSING`. If `playlist.json` is such a link, the run
  exits with 3 at its deadline. Both are logged, but README.md doesn't warn of them.

## 2027-01-07, at 4992ba5

The code hasn't changed since the review above, so its findings stand. I tried the built program where
that one didn't:
- The order of work, with a brief outage, a slow first frame, a stalled frame and renderers of unequal speed.
- What a renderer inherits, helpers that it detaches, renderers that ignore SIGTERM, and one that's found
  by PATH or through a link.
- Signals sent twice, a terminal that's closed or paused, SIGSTOP, and a log that's closed, full or in
  the same file as the summary.
- A show from a pipe, odd times and huge numbers in a show, `--out` inside `--forecasts`, and a link to
  the forecast folder that's changed during a run.
- 1,000 renderers on 12 maps of 289 frames, and a folder of 26,280 forecasts, which cost 0.16 s a frame.

I found one bug.

### Bug

**4. After a one-second outage, a newer forecast is never drawn, though there's ample time.**
- Input: one map of 289 frames with `min_frames` 19, a noon forecast, and a renderer that runs
  `[ -e down ] && exit 1; sleep 1` and then writes its picture. Run with
  `--renderers 8 --in 20s --margin 0s`. After 5.5 s, create `down` and rename an 18:00 forecast into the
  folder. Remove `down` a second later. Each renderer fails once on each forecast, and never again.
- Right: the 18:00 forecast airs. A map starts over if "the times of recent frames say that the new loop
  can be usable by the deadline" (README.md), and a first failure costs a pause of a second (NOTES.md).
  Frames took 1 s, so the new loop needed 3 s of the 13 s that were left.
- Did: never tried the new forecast again. All 8 renderers spent those 13 s smoothing the noon loop,
  without a failure. It delivered 73 frames from noon and exited with 0, in three tries out of three.
- Without the outage, it delivers 73 frames from 18:00. It does so too if that forecast arrives a second
  after the outage has ended, which leaves less time for it.

### For the owner to decide

I saw each of these. They follow the rules as written, but they could cost a broadcast.

- **A slow first frame can cost the opening map its place.** Four maps needed 7 frames each, at 0.4 s a
  frame, with time for three maps. When the run's first frame took 4 s more, as from a cold start, and
  the run was 4 s longer, the first map ended `TOO ROUGH` and the three later ones were usable.
- **Slow renderers add little beside a fast one,** which draws their frames again as overdue. In 40 s, one
  that takes 0.5 s stored 78 frames, and four that take 5 s stored 28. All five together stored 85. With
  one at 0.2 s, adding three at 2.5 s gained nothing.
- **One failure can air the older forecast.** With two forecasts and time for one loop, the only renderer
  failed once, at once, on the first frame. It then drew the whole loop from the forecast 6 hours older.
- **A renderer that has recovered can sit out the rest of the run.** With `--frame-timeout 3s --in 23s`,
  the only one hung three times. It then stood idle for the last 8 s, and the map ended `MISSING`.
- **A mistyped `--renderer` isn't refused at the start,** as a mistyped forecast folder is. The run logs
  each failure, and ends at its deadline with its maps `MISSING`.
