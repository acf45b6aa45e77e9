# Notes

## Open questions about the spec
- **Should a first loop go back to the newer forecast after one failure?** Rule 17 says so, but the
  reviews' case "One failure can air the older forecast" is to stay as it is. For now that case wins. A
  map with no usable loop turns to an older forecast after a failure, finishes that loop, and only then
  starts over. So with time for just one loop, the older one airs.

## Rules that must always hold
1. A loop never mixes frames from different forecasts, nor a forecast with its correction, whatever
   their sizes and modification times.
2. A loop's frames are evenly spaced in time, with or without key times.
3. A loop's display times, holds included, add up exactly to its slot.
4. I never lose a usable loop: it stays until a newer one is usable. Loops are judged by the show as it
   now is, and a damaged one isn't usable.
5. The playlist is there by airtime, whatever the renderers do, and every frame in it is complete. Every
   picture that the final one lists was seen to be whole after the work stopped.
6. No renderer polishes a map when it could be drawing another's first usable loop, and among equals
   the map that's shown earliest goes first. But a map that keeps failing can't crowd out the others.
7. One failure never makes a map's first loop wait for another map's polish, beyond the pause of a
   second and a frame that's already under way.
8. A forecast that's still growing, or a stored frame that can't be read, never stops the work on the
   rest.
9. A loop that's called usable has `min_frames` frames and shows every one of its map's key times.
10. Editing key times never blanks a map.
11. A loop that's still usable after such an edit gives way only to a usable one that's newer, or as new
    and at least as smooth.
12. Rules 1 to 3 hold for a loop that's carried over from the last playlist too.
13. Clearing deletes only stored frames and their emptied folders, and nothing outside the output folder.
14. No frame is cleared if its forecast is young enough to keep.
15. The printed count is the number of pictures that were deleted.
16. Old forecasts' frames never make the playlist late when every map has a newer usable loop.
17. Once the wait after it is over, a passing failure never stops a newer forecast that there's time to
    draw. For a map's first loop, see the open question.

## Other rules that a user would notice
- A fresh, usable loop beats a stale, smooth one, so a late forecast can turn a smooth loop into a
  coarse one. A higher `min_frames` prevents that.
- There's one deadline, for the whole playlist. A map's place in the show only decides who goes first.
- Until a map has a usable loop, it sticks with the forecast that's closest to giving it one, going by
  the frames that are stored.
- Meanwhile the playlist has its longest rough loop, which may be one that the map would have without
  key times. A tie goes to the newer forecast, and then to the passes through the earliest key time.
- A loop of one frame has no step, so it's carried over wherever it is among the map's times.
- A loop that's carried over competes for the rest of that run, whenever all of its pictures are whole.
- A later run doesn't remember a loop that has left the playlist. If one run leaves a map out of the
  show, or can't carry its loop over, undoing that edit brings the loop back only if it's one of the
  map's passes.
- Drawing from the forecast of a usable loop that's carried over counts as smoothing it, even in passes
  that are coarser than that loop.
- A last playlist that can't be read in two tries gets a line in the log. An absent one doesn't.
- A loop that becomes usable from a partial download, before its file is seen to change, stays on the
  air. It can't be smoothed until the download ends.
- A map whose first loop can't be ready in time gives way to a later one whose first loop can.
- A map that hasn't been timed in this run, other than by renderers' first frames, is assumed to fit in
  the time left. A frame that fails or is dropped isn't a renderer's first.
- Work that isn't expected to end in time is still tried when there's nothing better to do.
- A run lasts until its deadline even if every frame is drawn, since a forecast may yet arrive. If the
  deadline has passed, it delivers at once from the frames that it finds.
- A renderer that fails leaves that map and forecast alone for a second, and for longer after each
  failure in a row. Others may take the frame at once. No frame is ever given up on.
- The estimate of what can be ready in time leaves a renderer out while it's pausing on that map and
  forecast, or is overdue, and counts it again afterward.
- During a pause, that renderer may draw the map from an older forecast, among the newest five. In
  choosing the closest forecast, it counts each of its failures as one more frame to draw.
- It also lets all other work go ahead of a new loop for that map, for as long as the failure took,
  times the number of its failures in a row on that map. But after the first, if the map has no usable
  loop, only other maps' first loops go ahead.
- A frame that has taken three times as long as usual, plus a second, is offered to one more renderer.
  That second try fails once it has taken as long as the first had when it began.
  Until one of a map's frames has been timed, the offer comes halfway from its start to the deadline.
- When a forecast's file changes, frames that were being drawn from it are dropped once their renderers
  end, and don't count as failures. A file that's removed and comes back different has changed too.
- Frames in a folder whose name has no change time, as earlier releases stored them, may be from any
  version of their file. They air until they're replaced, are never added to, and count as older than
  any other forecast with the same issue time.
- Links, folders, names that have two extensions, end in .part or .tmp or aren't UTF-8, and forecasts
  dated in the future are ignored, with one line in the log. Hidden files are ignored silently.
- While the forecast folder doesn't answer, the work waits for it, until the deadline or a signal. So
  does the look for lost pictures.
- A picture that can't be read in two tries is lost, like one that's gone. A lost picture counts again
  if it's back and whole before the run ends.
- A picture that's lost from a loop that isn't on the air may not be noticed until that loop would air.
- Finished frames are deleted only by `--keep`, which doesn't wait for a player that's still reading an
  earlier playlist. They're reused by the map's name, so use a new `--out` folder after changing how a
  map looks.
- `--keep` doesn't spare an old loop that this run couldn't read, so that won't come back when the disk
  recovers.
- For `--keep`, a stored frame is a plain file at `frames/MAP/FORECAST/TIME.png`, with all three names
  as this program would write them. Its forecast's age isn't rounded to minutes.
- A picture that the final playlist reaches through a link stays too. If the disk won't say where one of
  the playlist's paths leads, that's logged and nothing is cleared.
- A count of 1,000 or more is printed with commas, as a map's frames are.
- Clearing removes a forecast's folder, a map's or `frames` itself only if it has just emptied it. One
  that was empty already stays. One that can't be read or removed is named in the log.
- A signal that comes after the deadline but before clearing begins also means that nothing is cleared.
  One that comes during clearing stops it, and the summary counts what had been deleted.
- A restart draws a stored picture again if it isn't a whole PNG, or can't be read in two tries. A loop
  that needs it is no longer usable meanwhile, and isn't carried over. It doesn't mend or move a folder
  that it can't use, so frames that belong there fail until someone does.
- Frames that a restart had no need to read are read later in the run, if the map has to fall back on
  them or may be drawn from their forecast.
- If a restart can't sync a loop that it finds, it logs that, and the loop still airs.
- A forecast that was issued after airtime, as on a rerun for a past show, has a negative age.
- A renderer is inside `--out` if its path goes through that folder, as by a link or PATH. If the look
  for it times out or meets a failing disk, the run goes ahead.
- Only one run at a time may use an `--out` folder, with at most 1,000 renderers.
- A run doesn't start unless the hard limit on open files is at least 64, plus 4 for each renderer.
- Processes that a renderer leaves behind are killed. Its errors go to the log, and its output is dropped.
- The work doesn't wait for a reader of the log or the summary. About 1 MB of each is kept for a slow
  one, who gets a second for each once the playlist is saved. The rest is dropped, and a line says how
  much if the reader catches up.
- A frame that hasn't been stored by the deadline is dropped, even if its renderer has ended.
