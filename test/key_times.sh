#!/bin/sh
# Runs the built program, $PROGRAM, on shows with key times, and again after they've been edited.
. "$(dirname "$0")/helpers.sh"

# Prints the hour and display time of each frame of the map at this place in the playlist.
frames() {
  python3 - "$1" <<'END'
import json, sys
frames = json.load(open("out/playlist.json"))["maps"][int(sys.argv[1])]["animation"]["frames"]
print(*(f"{frame['time'][11:13]}={frame['display_ms']}" for frame in frames))
END
}

# Each map can draw only some of its times, so its loop stops at a known pass.
(
  begin edited
  script week 'case "$2" in *T18:*) ;; *) exit 1;; esac'
  script storm 'case "$2" in *T19:*|*T23:*|*T03:*|*T07:*|*T11:*|*T15:*) ;; *) exit 1;; esac'
  script temp 'case "$2" in *T?[02468]:*) ;; *) exit 1;; esac'
  show "$(map week 10T18 4 "$(key 10T18 1000), $(key 05T18)")" \
    "$(map storm 06T18 3 "$(key 06T03 2000)")" \
    "$(slot_ms=5000 map temp 06T06 4 "")"
  draw 0 5s
  grep -qx 'week: a usable loop takes 6 of 121 frames' log

  air 0
  diff - summary <<'END'
week: 6 frames 24h apart (4% smooth), forecast 6h old
storm: 6 frames 4h apart (24% smooth), forecast 6h old
temp: 7 frames 2h apart (53% smooth), forecast 6h old
END
  [ "$(frames 0)" = "18=1500 18=1500 18=1500 18=1500 18=1500 18=2500" ]
  [ "$(frames 1)" = "19=1334 23=1334 03=3333 07=1333 11=1333 15=1333" ]

  show "$(map week 10T18 4 "$(key 06T18), $(key 09T18)")" \
    "$(map storm 06T18 3 "$(key 06T09 3000), $(key 06T03 500), $(key 06T05)")" \
    "$(slot_ms=5000 map temp 06T06 4 "$(key 05T21)")"
  air 1
  diff - summary <<'END'
week: 6 frames 24h apart (4% smooth), forecast 6h old
storm: TOO ROUGH, 6 frames 4h apart (24% smooth), forecast 6h old, lacks 2020-01-06T05:00:00Z, 2020-01-06T09:00:00Z
temp: TOO ROUGH, 7 frames 2h apart (53% smooth), forecast 6h old, lacks 2020-01-05T21:00:00Z
END
  [ "$(frames 1)" = "19=1584 23=1584 03=2083 07=1583 11=1583 15=1583" ]
)

# Loops are carried over from the playlist, though they're no longer among their maps' passes.
(
  begin carried
  script storm 'case "$2" in *T19:*|*T23:*|*T03:*|*T07:*|*T11:*|*T15:*|*T18:*|*T02:*|*T10:*) ;;
    *) exit 1;; esac'
  script week 'case "$1 $2" in *T1200Z*T18:*) ;; *) exit 1;; esac'
  show "$(map storm 06T18 3 "$(key 06T03 2000)")" \
    "$(map week 10T18 4 "$(key 05T18), $(key 10T18 1000)")"
  draw 0 5s

  cat > kept <<'END'
storm: 6 frames 4h apart (24% smooth), forecast 6h old
week: 6 frames 24h apart (4% smooth), forecast 6h old
END
  show "$(map storm 06T18 3 "")" "$(map week 10T18 4 "$(key 05T18), $(key 07T18 1000)")"
  air 0
  diff kept summary
  [ "$(frames 0)" = "19=1667 23=1667 03=1667 07=1667 11=1666 15=1666" ]
  [ "$(frames 1)" = "18=1500 18=1500 18=2500 18=1500 18=1500 18=1500" ]

  show "$(map storm 06T18 3 "$(key 06T04 2000)")" "$(map week 10T18 4 "$(key 06T18)")"
  air 1
  diff - summary <<'END'
storm: TOO ROUGH, 6 frames 4h apart (24% smooth), forecast 6h old, lacks 2020-01-06T04:00:00Z
week: 6 frames 24h apart (4% smooth), forecast 6h old
END

  # Storm now gets a usable pass of 4 frames, which isn't as smooth.
  show "$(map storm 06T18 3 "")" "$(map week 10T18 4 "")"
  draw 0 5s
  air 0
  diff kept summary

  rm in/20200105T1200Z.txt
  echo 2 > in/20200105T1500Z.txt
  draw 0 5s
  air 0
  diff - summary <<'END'
storm: 4 frames 8h apart (16% smooth), forecast 3h old
week: 6 frames 24h apart (4% smooth), forecast 6h old
END

  # Week's loop stops a day short of its new end.
  show "$(map storm 06T18 3 "")" "$(map week 11T18 4 "")"
  air 1
  diff - summary <<'END'
storm: 4 frames 8h apart (16% smooth), forecast 3h old
week: TOO ROUGH, 1 frame (0% smooth), forecast 6h old
END
)

# The noon forecast has every time but 21:00, which is a key time.
(
  begin lacking
  echo 1 > in/20200105T0600Z.txt
  script rain 'case "$1 $2" in *T1200Z*T21:*) exit 1;; esac'
  show "$(slot_ms=5000 map rain 06T06 2 "$(key 05T18), $(key 05T21)")"
  draw 0 5s
  air 0
  summary_is "rain: 13 frames 1h apart (100% smooth), forecast 12h old"
)

(
  begin refused
  show "$(slot_ms=5000 map rain 06T06 2 '{"time": "2020-01-05T21:30:00Z"}')"
  air 2
  [ ! -s summary ]
  grep -q key_times log

  show "$(slot_ms=5000 map rain 06T06 2 "$(key 05T18 2000), $(key 05T21 2988)")"
  air 2
  [ ! -s summary ]
  grep -q hold_ms log

  show "$(slot_ms=5000 map rain 06T06 2 "$(key 05T18 2000), $(key 05T21 2987)")"
  air 1
  summary_is "rain: MISSING"
  grep -qx 'rain: a usable loop takes 5 of 13 frames' log
)
