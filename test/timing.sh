#!/bin/sh
# Runs the built program, $PROGRAM, with renderers whose past is a poor guide to what they can do.
. "$(dirname "$0")/helpers.sh"

# Noon's forecast arrives once dawn's loop is usable. Each renderer fails its first try at it.
(
  begin outage
  mv in/20200105T1200Z.txt .
  echo 0 > in/20200105T0600Z.txt
  script rain 'case $1 in *T1200Z*) mkdir "tried$4" 2>/dev/null && exit 1;; esac
    sleep 0.4
    case "$1 $2" in *T0600Z*01-07T00:00*) mv 20200105T1200Z.txt in;; esac'
  show "$(step_minutes=15 map rain 08T18 19)"
  draw 0 7s --renderers 8
  show "$(step_minutes=240 map rain 08T18 19)"
  air 0
  summary_is "rain: 19 frames 4h apart (100% smooth), forecast 6h old"
)

# The run's first frame is slow. There's time for one of the two loops.
(
  begin cold
  script rain 'mkdir warm 2>/dev/null && sleep 2.5; sleep 0.4'
  script wind 'sleep 0.4'
  show "$(map rain 06T00 7)" "$(map wind 06T00 7)"
  draw 1 7s
  show "$(map rain 06T00 7)"
  air 0
  summary_is "rain: 7 frames 1h apart (100% smooth), forecast 6h old"
)
