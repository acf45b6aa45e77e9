#!/bin/sh
# Runs the built program, $PROGRAM, on shows with key times, and again after they've been edited.
# The renderer is sh, so each map's name is its script.
set -eu

# All times are in January 2020, and are given by their day and hour, as in 05T18.
key() { echo "{\"time\": \"2020-01-$1:00:00Z\"${2:+, \"hold_ms\": $2}}"; }

# Takes a name, the last time, min_frames, slot_ms and the key times.
map() {
  echo "{\"name\": \"$1\", \"from\": \"2020-01-05T18:00:00Z\", \"to\": \"2020-01-$2:00:00Z\",
    \"step_minutes\": 60, \"min_frames\": $3, \"slot_ms\": $4, \"key_times\": [$5]}"
}

show() { echo "{\"maps\": [$1]}" > show.json; }

# Starts a case in a folder of its own, with the noon forecast.
begin() {
  mkdir -p "$1/in"
  cd "$1"
  echo 1 > in/20200105T1200Z.txt
}

# Writes a map's script, which runs the given line and then draws the frame.
script() {
  echo "$2" > "$1"
  cat >> "$1" <<'END'
printf '\211PNG\r\n\032\n%s\0\0\0\0IEND\256B`\202' "$2" > "$3"
END
}

# Runs the program, which has to exit with the given code.
run() {
  expected=$1
  shift
  code=0
  "$PROGRAM" show.json --forecasts in --out out --renderer sh "$@" > summary 2> log || code=$?
  [ $code = "$expected" ]
}

draw() { run 0 --in 5s --margin 0s; }
air() { run "$1" --airtime 2020-01-05T18:00:00Z; }

# Prints the hour and display time of each frame of the map at this place in the playlist.
frames() {
  python3 - "$1" <<'END'
import json, sys
frames = json.load(open("out/playlist.json"))["maps"][int(sys.argv[1])]["animation"]["frames"]
print(*(f"{frame['time'][11:13]}={frame['display_ms']}" for frame in frames))
END
}

# Each map can draw only some of its times, so its loop stops at a known pass.
(
  begin edited
  script week 'case "$2" in *T18:*) ;; *) exit 1;; esac'
  script storm 'case "$2" in *T19:*|*T23:*|*T03:*|*T07:*|*T11:*|*T15:*) ;; *) exit 1;; esac'
  script temp 'case "$2" in *T?[02468]:*) ;; *) exit 1;; esac'
  show "$(map week 10T18 4 10000 "$(key 10T18 1000), $(key 05T18)"),
    $(map storm 06T18 3 10000 "$(key 06T03 2000)"),
    $(map temp 06T06 4 5000 "")"
  draw
  grep -qx 'week: a usable loop takes 6 of 121 frames' log

  air 0
  diff - summary <<'END'
week: 6 frames 24h apart (4% smooth), forecast 6h old
storm: 6 frames 4h apart (24% smooth), forecast 6h old
temp: 7 frames 2h apart (53% smooth), forecast 6h old
END
  [ "$(frames 0)" = "18=1500 18=1500 18=1500 18=1500 18=1500 18=2500" ]
  [ "$(frames 1)" = "19=1334 23=1334 03=3333 07=1333 11=1333 15=1333" ]

  show "$(map week 10T18 4 10000 "$(key 06T18), $(key 09T18)"),
    $(map storm 06T18 3 10000 "$(key 06T09 3000), $(key 06T03 500), $(key 06T05)"),
    $(map temp 06T06 4 5000 "$(key 05T21)")"
  air 1
  diff - summary <<'END'
week: 6 frames 24h apart (4% smooth), forecast 6h old
storm: TOO ROUGH, 6 frames 4h apart (24% smooth), forecast 6h old, lacks 2020-01-06T05:00:00Z, 2020-01-06T09:00:00Z
temp: TOO ROUGH, 7 frames 2h apart (53% smooth), forecast 6h old, lacks 2020-01-05T21:00:00Z
END
  [ "$(frames 1)" = "19=1584 23=1584 03=2083 07=1583 11=1583 15=1583" ]
)

# Loops are carried over from the playlist, though they're no longer among their maps' passes.
(
  begin carried
  script storm 'case "$2" in *T19:*|*T23:*|*T03:*|*T07:*|*T11:*|*T15:*|*T18:*|*T02:*|*T10:*) ;;
    *) exit 1;; esac'
  script week 'case "$1 $2" in *T1200Z*T18:*) ;; *) exit 1;; esac'
  show "$(map storm 06T18 3 10000 "$(key 06T03 2000)"),
    $(map week 10T18 4 10000 "$(key 05T18), $(key 10T18 1000)")"
  draw

  cat > kept <<'END'
storm: 6 frames 4h apart (24% smooth), forecast 6h old
week: 6 frames 24h apart (4% smooth), forecast 6h old
END
  show "$(map storm 06T18 3 10000 ""), $(map week 10T18 4 10000 "$(key 05T18), $(key 07T18 1000)")"
  air 0
  diff kept summary
  [ "$(frames 0)" = "19=1667 23=1667 03=1667 07=1667 11=1666 15=1666" ]
  [ "$(frames 1)" = "18=1500 18=1500 18=2500 18=1500 18=1500 18=1500" ]

  show "$(map storm 06T18 3 10000 "$(key 06T04 2000)"), $(map week 10T18 4 10000 "$(key 06T18)")"
  air 1
  diff - summary <<'END'
storm: TOO ROUGH, 6 frames 4h apart (24% smooth), forecast 6h old, lacks 2020-01-06T04:00:00Z
week: 6 frames 24h apart (4% smooth), forecast 6h old
END

  # Storm now gets a usable pass of 4 frames, which isn't as smooth.
  show "$(map storm 06T18 3 10000 ""), $(map week 10T18 4 10000 "")"
  draw
  air 0
  diff kept summary

  rm in/20200105T1200Z.txt
  echo 2 > in/20200105T1500Z.txt
  draw
  air 0
  diff - summary <<'END'
storm: 4 frames 8h apart (16% smooth), forecast 3h old
week: 6 frames 24h apart (4% smooth), forecast 6h old
END

  # Week's loop stops a day short of its new end.
  show "$(map storm 06T18 3 10000 ""), $(map week 11T18 4 10000 "")"
  air 1
  diff - summary <<'END'
storm: 4 frames 8h apart (16% smooth), forecast 3h old
week: TOO ROUGH, 1 frame (0% smooth), forecast 6h old
END
)

# The noon forecast has every time but 21:00, which is a key time.
(
  begin lacking
  echo 1 > in/20200105T0600Z.txt
  script rain 'case "$1 $2" in *T1200Z*T21:*) exit 1;; esac'
  show "$(map rain 06T06 2 5000 "$(key 05T18), $(key 05T21)")"
  draw
  air 0
  [ "$(cat summary)" = "rain: 13 frames 1h apart (100% smooth), forecast 12h old" ]
)

(
  begin refused
  show "$(map rain 06T06 2 5000 '{"time": "2020-01-05T21:30:00Z"}')"
  air 2
  [ ! -s summary ]
  grep -q key_times log

  show "$(map rain 06T06 2 5000 "$(key 05T18 2000), $(key 05T21 2988)")"
  air 2
  [ ! -s summary ]
  grep -q hold_ms log

  show "$(map rain 06T06 2 5000 "$(key 05T18 2000), $(key 05T21 2987)")"
  air 1
  [ "$(cat summary)" = "rain: MISSING" ]
  grep -qx 'rain: a usable loop takes 5 of 13 frames' log
)
