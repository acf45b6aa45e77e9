#!/bin/sh
# A correction is never mixed with the forecast that it replaces, and a forecast that's still growing
# doesn't stop the work on another.
. "$(dirname "$0")/helpers.sh"

slot_ms=5000

# At the first odd hour, a version arrives with the same size and time. It has only odd hours.
(
  begin same-time
  show "$(map rain 05T22 2)"
  script rain 'case "$(cat "$1") $2" in
    1*T19*|1*T21*) echo 2 > next; touch -r "$1" next; mv next "$1";;
    2*T18*|2*T20*|2*T22*) exit 1;;
  esac'
  draw 0 5s
  air 0
  summary_is "rain: 3 frames 2h apart (60% smooth), forecast 6h old"
)

# This one has an earlier time, and every hour.
(
  begin earlier-time
  show "$(map rain 05T22 2)"
  script rain 'case "$(cat "$1") $2" in
    1*T19*|1*T21*) echo 2 > next; touch -t 201901010000 next; mv next "$1";;
  esac'
  draw 0 7s
  air 0
  summary_is "rain: 5 frames 1h apart (100% smooth), forecast 6h old"
)

# The noon forecast grows during every frame.
(
  begin download
  show "$(map rain 05T22 2)"
  echo 0 > in/20200105T0600Z.txt
  script rain 'sleep 0.1; echo more >> in/20200105T1200Z.txt'
  draw 0 5s
  air 0
  summary_is "rain: 5 frames 1h apart (100% smooth), forecast 12h old"
)
