#!/bin/sh
# An outage, a cold start or one hang doesn't cost a loop that there's time to draw.
. "$(dirname "$0")/helpers.sh"

# Noon's forecast arrives once dawn's loop is usable. Each renderer fails its first try at it.
(
  begin outage
  mv in/20200105T1200Z.txt .
  echo 0 > in/20200105T0600Z.txt
  script rain 'case $1 in *T1200Z*) mkdir "tried$4" 2>/dev/null && exit 1;; esac
    sleep 0.4
    case "$1 $2" in *T0600Z*01-07T00:00*) mv 20200105T1200Z.txt in;; esac'
  show "$(step_minutes=15 map rain 08T18 19)"
  draw 0 7s --renderers 8
  show "$(step_minutes=240 map rain 08T18 19)"
  air 0
  summary_is "rain: 19 frames 4h apart (100% smooth), forecast 6h old"
)

# The run's first frame is slow. There's time for one of the two loops.
(
  begin cold
  script rain 'mkdir warm 2>/dev/null && sleep 2.5; sleep 0.4'
  script wind 'sleep 0.4'
  show "$(map rain 06T00 7)" "$(map wind 06T00 7)"
  draw 1 7s
  show "$(map rain 06T00 7)"
  air 0
  summary_is "rain: 7 frames 1h apart (100% smooth), forecast 6h old"
)

# Only the very first try at wind hangs, and rain has more to smooth than there's time for.
(
  begin one-hang
  show "$(slot_ms=5000 map rain 11T02 2)" "$(slot_ms=5000 map wind 05T20 2)"
  script rain 'sleep 0.1'
  script wind 'if [ ! -e tried ]; then : > tried; sleep 60; fi'
  draw 0 7500ms --frame-timeout 4s
  grep -q wind: log
)
