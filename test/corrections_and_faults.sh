#!/bin/sh
# Runs the built program, $PROGRAM, on a real file system, with forecasts that change under it.
# The renderer is sh, so each map's name is its script.
set -eu

map() {
  echo "{\"name\": \"$1\", \"from\": \"2020-01-05T18:00:00Z\", \"to\": \"$2\",
    \"step_minutes\": 60, \"min_frames\": 2, \"slot_ms\": 5000}"
}

# Starts a case in a folder of its own, with one map and the noon forecast.
begin() {
  mkdir -p "$1/in"
  cd "$1"
  echo "{\"maps\": [$(map rain 2020-01-05T22:00:00Z)]}" > show.json
  echo 1 > in/20200105T1200Z.txt
}

# Writes a map's script, which does what standard input says and then draws the frame.
script() {
  echo 'read seen < "$1"' > "$1"
  cat - >> "$1"
  cat >> "$1" <<'END'
printf '\211PNG\r\n\032\n%s\0\0\0\0IEND\256B`\202' "$seen $2" > "$3"
END
}

run() { "$PROGRAM" show.json --forecasts in --out out --renderer sh "$@"; }
run_for() { run --margin 0s --in "$@" > summary; }
on_air() { run --airtime 2020-01-05T18:00:00Z; }

# At the first odd hour, a version arrives with the same size and time. It has only odd hours.
(
  begin same-time
  script rain <<'END'
case "$seen $2" in
  1*T19*|1*T21*) echo 2 > next; touch -r "$1" next; mv next "$1";;
  2*T18*|2*T20*|2*T22*) exit 1;;
esac
END
  run_for 5s
  [ "$(on_air)" = "rain: 3 frames 2h apart (60% smooth), forecast 6h old" ]
)

# This one has an earlier time, and every hour.
(
  begin earlier-time
  script rain <<'END'
case "$seen $2" in
  1*T19*|1*T21*) echo 2 > next; touch -t 201901010000 next; mv next "$1";;
esac
END
  run_for 7s
  [ "$(on_air)" = "rain: 5 frames 1h apart (100% smooth), forecast 6h old" ]
)

# Only the very first try at wind hangs, and rain has more to smooth than there's time for.
(
  begin one-hang
  echo "{\"maps\": [$(map rain 2020-01-11T02:00:00Z), $(map wind 2020-01-05T20:00:00Z)]}" > show.json
  echo 'sleep 0.1' | script rain
  echo 'if [ ! -e tried ]; then : > tried; sleep 60; fi' | script wind
  run_for 7500ms --frame-timeout 4s 2> log
  grep -q wind: log
)

# The noon forecast grows during every frame.
(
  begin download
  echo 0 > in/20200105T0600Z.txt
  echo 'sleep 0.1; echo more >> in/20200105T1200Z.txt' | script rain
  run_for 5s
  [ "$(on_air)" = "rain: 5 frames 1h apart (100% smooth), forecast 12h old" ]
)

(
  begin unreadable
  mkdir -p out/frames
  echo 'not a folder' > out/frames/rain
  code=0
  on_air > summary 2> log || code=$?
  [ $code = 1 ]
  [ "$(cat summary)" = "rain: MISSING" ]
  grep -q out/frames/rain log
)
