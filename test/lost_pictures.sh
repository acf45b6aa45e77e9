#!/bin/sh
# A picture that's deleted, emptied or out of reach is logged, and counts as not drawn.
. "$(dirname "$0")/helpers.sh"

# Starts a case in which rain's loop is complete before wind's frame is begun.
begin_two_maps() {
  begin "$1"
  show "$(map rain 05T22 5)" "$(map wind 05T18 1)"
  script rain '[ -e down ] && exit 1'
}

(
  begin_two_maps deleted
  script wind 'rm out/frames/rain/*/20200105T1900Z.png'
  draw 0 6s
  grep -q 20200105T1900Z log
  air 0
  summary_is "rain: 5 frames 1h apart (100% smooth), forecast 6h old" \
    "wind: 1 frame (100% smooth), forecast 6h old"
)

# This one is emptied just before the deadline, and can't be drawn again.
(
  begin_two_maps emptied
  script wind 'sleep 3.3
    : > down
    for picture in out/frames/rain/*/20200105T1900Z.png; do : > "$picture"; done'
  draw 1 4s
  grep -q 20200105T1900Z log
  python3 - <<'END'
import json
rain = json.load(open("out/playlist.json"))["maps"][0]
assert rain["status"] == "rough"
assert [frame["time"][11:16] for frame in rain["animation"]["frames"]] == ["18:00", "20:00", "22:00"]
END
)

# A file is where the map's folder should be.
(
  begin unreadable
  show "$(map rain 05T22 2)"
  mkdir -p out/frames
  echo 'not a folder' > out/frames/rain
  air 1
  summary_is "rain: MISSING"
  grep -q out/frames/rain log
)
