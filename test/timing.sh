#!/bin/sh
# Runs the built program, $PROGRAM, with renderers whose past is a poor guide to what they can do.
# The renderer is sh, so each map's name is its script.
set -eu

# Takes a name, the last day and hour, step_minutes and min_frames.
map() {
  echo "{\"name\": \"$1\", \"from\": \"2020-01-05T18:00:00Z\", \"to\": \"2020-01-$2:00:00Z\",
    \"step_minutes\": $3, \"min_frames\": $4, \"slot_ms\": 10000}"
}

show() { echo "{\"maps\": [$1]}" > show.json; }

# Writes a map's script, which does what standard input says and then draws the frame.
script() {
  cat - > "$1"
  cat >> "$1" <<'END'
printf '\211PNG\r\n\032\n%s\0\0\0\0IEND\256B`\202' "$1 $2" > "$3"
END
}

run() { "$PROGRAM" show.json --forecasts in --out out --renderer sh "$@" > summary 2> log; }

# Noon's forecast arrives once dawn's loop is usable. Each renderer fails its first try at it.
(
  mkdir -p outage/in
  cd outage
  echo 1 > in/20200105T0600Z.txt
  echo 2 > 20200105T1200Z.txt
  script rain <<'END'
case $1 in *T1200Z*) mkdir "tried$4" 2>/dev/null && exit 1;; esac
sleep 0.4
case "$1 $2" in *T0600Z*01-07T00:00*) mv 20200105T1200Z.txt in;; esac
END
  show "$(map rain 08T18 15 19)"
  run --in 7s --margin 0s --renderers 8
  show "$(map rain 08T18 240 19)"
  run --airtime 2020-01-05T18:00:00Z
  [ "$(cat summary)" = "rain: 19 frames 4h apart (100% smooth), forecast 6h old" ]
)

# The run's first frame is slow. There's time for one of the two loops.
(
  mkdir -p cold/in
  cd cold
  echo 1 > in/20200105T1200Z.txt
  echo 'mkdir warm 2>/dev/null && sleep 2.5; sleep 0.4' | script rain
  echo 'sleep 0.4' | script wind
  show "$(map rain 06T00 60 7), $(map wind 06T00 60 7)"
  code=0
  run --in 7s --margin 0s || code=$?
  [ $code = 1 ]
  show "$(map rain 06T00 60 7)"
  run --airtime 2020-01-05T18:00:00Z
  [ "$(cat summary)" = "rain: 7 frames 1h apart (100% smooth), forecast 6h old" ]
)
