#!/bin/sh
# A later run on the same folder airs the best that's stored there, and says what's wrong with it.
. "$(dirname "$0")/helpers.sh"

# While noon's last frame is drawn, its first picture is deleted. Nothing can be drawn after that.
(
  begin fallback
  show "$(map rain 05T22 3)"
  script rain '[ -e down ] && exit 1
    case "$1 $2" in *T1200Z*T21:*)
      : > down; rm out/frames/rain/20200105T1200Z*/20200105T1800Z.png;;
    esac'

  mkdir dawn
  touch dawn/20200105T0600Z.txt dawn/20200105T1500Z.txt.part dawn/29990105T0600Z.txt
  forecasts=dawn
  draw 0 4s
  grep -q 'ignoring 20200105T1500Z.txt.part' log
  forecasts=in
  draw 0 4s
  grep -q 20200105T1800Z.png log

  # Dawn's loop airs, and needs no renderer. Noon's other pictures aren't listed, so they can go.
  renderer=./no-such-renderer
  air 0
  summary_is "rain: 5 frames 1h apart (100% smooth), forecast 12h old"
  renderer=sh
  air 0 --keep 1h
  summary_is "rain: 5 frames 1h apart (100% smooth), forecast 12h old" "cleared 4 old frames"

  run 0 --airtime 2020-01-05T05:30:00Z
  summary_is "rain: 5 frames 1h apart (100% smooth), forecast -30m old"

  renderer=./rain
  draw 2 4s
  [ ! -s summary ]
  grep -q "isn't executable" log
)

(
  begin cut-off-playlist
  show "$(map rain 05T22 3)"
  mkdir out
  printf '{"airtime": ' > out/playlist.json
  air 1
  summary_is "rain: MISSING"
  grep -q "can't read the last playlist" log
)

(
  begin playlist-in-the-way
  show "$(map rain 05T22 3)"
  mkdir -p out/playlist.json
  echo > out/playlist.json/in-the-way
  air 3 --keep 1h
  [ ! -s summary ]
  grep -q "can't save the final playlist" log
)
