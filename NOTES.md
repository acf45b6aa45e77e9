# Notes

There are no open questions about the spec.

## Rules that must always hold
1. A loop's frames come from one forecast and are evenly spaced in time, and their display times, holds
   included, add up exactly to its slot. That goes for any key times, and for a loop that's carried over.
   A correction is another forecast, whatever its size and modification time.
2. A loop that's called usable has `min_frames` frames and shows every one of its map's key times. Loops
   are judged by the show as it now is, and a damaged one isn't usable.
3. A usable loop gives way only to a usable one that's newer, or as new and at least as smooth. That
   holds across an edit of key times too, and no such edit ever blanks a map.
4. The playlist is there by airtime, whatever the renderers do, and however many old forecasts' frames
   are stored behind the maps' newer usable loops. Every frame in it is complete, and every picture that
   the final one lists was seen to be whole after the work stopped.
5. No renderer polishes a map when it could be drawing another's first usable loop, and among equals the
   map that's shown earliest goes first. One failure holds that loop up only for the pause of a second
   and a frame that's already under way. But a map that keeps failing can't crowd out the others.
6. If a map has a usable loop, then once the wait after a passing failure is over, that failure never
   stops a newer forecast that there's time to draw.
7. A forecast that's still growing, or a stored frame that can't be read, never stops the work on the
   rest.
8. Clearing deletes only the stored frames of forecasts that are too old to keep, and the folders that
   this empties. It deletes nothing outside the output folder, and the printed count is the number of
   pictures that it deleted.

## Other rules that a user would notice

**Which loop airs**
- Of rough loops that are equally long and equally new, the one through the earliest key time airs. A
  rough loop may also be one that the map would have without key times.
- A loop that's carried over competes for the rest of that run, whenever all of its pictures are whole.
  If it has one frame, it has no step, so it's carried over wherever it is among the map's times.
- A later run doesn't remember a loop that has left the playlist. If one run leaves a map out of the
  show, or can't carry its loop over, undoing that edit brings the loop back only if it's one of the
  map's passes.
- A forecast that was issued after airtime, as on a rerun for a past show, has a negative age.

**The order of work**
- There's one deadline, for the whole playlist. A map's place in the show only decides who goes first.
- A run lasts until its deadline even if every frame is drawn, since a forecast may yet arrive. If the
  deadline has passed, it delivers at once from the frames that it finds.
- Until a map has a usable loop, it sticks with the forecast that's closest to giving it one, going by
  the frames that are stored. A renderer counts each of its own failures as one more frame to draw.
- Drawing from the forecast of a usable loop that's carried over counts as smoothing it, even in passes
  that are coarser than that loop.
- Work that isn't expected to end in time is still tried when there's nothing better to do.
- The estimate of what can be ready in time leaves a renderer out while it's pausing on that map and
  forecast, or is overdue. A frame that fails or is dropped doesn't count as a renderer's first.

**Renderers**
- A renderer that fails pauses on that map and forecast for a second, and for longer after each failure
  in a row. Others may take the frame at once. No frame is ever given up on.
- During a pause, that renderer may draw a map's first loop from an older forecast, among the newest
  five. The map then finishes that loop before it starts over. So after one failure, with time for just
  one loop, the older forecast may air.
- After a failure, a renderer also puts off a new loop for that map, for as long as the failure took,
  times the number of its failures in a row on that map. But after the first, if the map has no usable
  loop, only other maps' first loops go ahead.
- A frame that has taken three times as long as usual, plus a second, is overdue, and is offered to one
  more renderer. That second try fails once it has taken as long as the first had when it began. Until
  one of a map's frames has been timed, the offer comes halfway from its start to the deadline.
- A frame that hasn't been stored by the deadline is dropped, even if its renderer has ended.
- Processes that a renderer leaves behind are killed. Its errors go to the log, and its output is dropped.

**Forecasts**
- Links, folders, names that have two extensions, end in .part or .tmp or aren't UTF-8, and forecasts
  dated in the future are ignored, with one line in the log. Hidden files are ignored silently.
- When a forecast's file changes, frames that were being drawn from it are dropped once their renderers
  end, and don't count as failures. A file that's removed and comes back different has changed too.
- A loop that becomes usable from a partial download, before its file is seen to change, stays on the
  air. It can't be smoothed until the download ends.
- While the forecast folder doesn't answer, the work waits for it, until the deadline or a signal. So
  does the look for lost pictures.

**Stored frames**
- Frames are reused by the map's name, so use a new `--out` folder after changing how a map looks.
- A picture, a folder of frames or the last playlist counts as unreadable after two tries, and then gets
  a line in the log. An absent playlist doesn't.
- A lost picture counts again if it's back and whole before the run ends. One that's lost from a loop
  that isn't on the air may not be noticed until that loop would air.
- Frames that a restart had no need to read are read later in the run, if the map has to fall back on
  them or may be drawn from their forecast.
- A run doesn't mend or move a folder that it can't use, so frames that belong there fail until someone
  does.
- If a restart can't sync a loop that it finds, it logs that, and the loop still airs.
- Frames in a folder whose name has no change time, as earlier releases stored them, may be from any
  version of their file. They air until they're replaced, are never added to, and count as older than
  any other forecast with the same issue time.

**Clearing**
- A stored frame is a plain file at `frames/MAP/FORECAST/TIME.png`, with all three names as this program
  would write them. Its forecast's age isn't rounded to minutes.
- Clearing doesn't wait for a player that's still reading an earlier playlist. Nor does it spare an old
  loop that this run couldn't read, so that won't come back when the disk recovers.
- If the disk won't say where one of the playlist's paths leads, that's logged and nothing is cleared.
- A forecast's folder, a map's or `frames` itself stays if it was empty already. One that can't be read
  or removed is named in the log.
- A signal that comes after the deadline but before clearing begins also means that nothing is cleared.
  One that comes during clearing stops it, and the summary counts what had been deleted.
- A count of 1,000 or more is printed with commas, as a map's frames are.

**Starting, and the log**
- Only one run at a time may use an `--out` folder, with at most 1,000 renderers.
- A run doesn't start unless the hard limit on open files is at least 64, plus 4 for each renderer.
- A renderer is inside `--out` if its path goes through that folder, as by a link or PATH. If the look
  for it times out or meets a failing disk, the run goes ahead.
- The work doesn't wait for a reader of the log or the summary. About 1 MB of each is kept for a slow
  one, who gets a second for each once the playlist is saved. The rest is dropped, and a line says how
  much if the reader catches up.
