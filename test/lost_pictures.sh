#!/bin/sh
# Runs the built program, $PROGRAM, while its pictures are deleted or emptied.
# The renderer is sh, so each map's name is its script.
set -eu

# Takes a name, the last hour and min_frames.
map() {
  echo "{\"name\": \"$1\", \"from\": \"2020-01-05T18:00:00Z\", \"to\": \"2020-01-05T$2:00:00Z\",
    \"step_minutes\": 60, \"min_frames\": $3, \"slot_ms\": 10000}"
}

# Starts a case in a folder of its own. Rain's loop is complete before wind's frame is begun.
begin() {
  mkdir -p "$1/in"
  cd "$1"
  echo "{\"maps\": [$(map rain 22 5), $(map wind 18 1)]}" > show.json
  echo 1 > in/20200105T1200Z.txt
  echo '[ -e down ] && exit 1' | script rain
}

# Writes a map's script, which does what standard input says and then draws the frame.
script() {
  cat - > "$1"
  cat >> "$1" <<'END'
printf '\211PNG\r\n\032\n%s\0\0\0\0IEND\256B`\202' "$1 $2" > "$3"
END
}

run() { "$PROGRAM" show.json --forecasts in --out out --renderer sh "$@" > summary 2> log; }

(
  begin deleted
  echo 'rm out/frames/rain/*/20200105T1900Z.png' | script wind
  run --in 6s --margin 0s
  grep -q 20200105T1900Z log
  run --airtime 2020-01-05T18:00:00Z
  diff - summary <<'END'
rain: 5 frames 1h apart (100% smooth), forecast 6h old
wind: 1 frame (100% smooth), forecast 6h old
END
)

# This one is emptied just before the deadline, and can't be drawn again.
(
  begin emptied
  script wind <<'END'
sleep 3.3
: > down
for picture in out/frames/rain/*/20200105T1900Z.png; do : > "$picture"; done
END
  code=0
  run --in 4s --margin 0s || code=$?
  [ $code = 1 ]
  grep -q 20200105T1900Z log
  python3 - <<'END'
import json
rain = json.load(open("out/playlist.json"))["maps"][0]
assert rain["status"] == "rough"
assert [frame["time"][11:16] for frame in rain["animation"]["frames"]] == ["18:00", "20:00", "22:00"]
END
)
