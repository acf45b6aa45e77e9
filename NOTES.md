# Notes

## Open questions about the spec
- **When is a loop usable?** The spec doesn't say, so the presenter does, with each map's
  `min_frames`.
- **Is a fresh, coarse loop better than a stale, smooth one?** We take it that it is, as long as it's
  usable. So a forecast that arrives late can turn a smooth loop into a coarse one. A higher
  `min_frames` prevents that.
- **Does each map have a deadline of its own?** No. There's one playlist, and all of it is due just
  before airtime. A map's place in the show only decides who goes first.
- **What is a renderer, and how does a forecast arrive?** A renderer is a program that's run once for
  each frame, and may pass the work to another machine. A forecast is a file that appears in a folder.

## Rules that must always hold
1. A loop never mixes frames from different forecasts.
2. A loop's frames are evenly spaced in time.
3. A loop's display times add up exactly to its slot.
4. I never lose a usable loop: it stays until a newer one is usable.
5. The playlist is there by airtime, whatever the renderers do, and every frame in it is complete.
6. No map is polished while another is waiting for its first usable loop, and among equals the map
   that's shown earliest goes first.
