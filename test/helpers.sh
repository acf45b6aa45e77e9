# What the shell scripts share. Each runs the built program, $PROGRAM, in an empty folder. Their
# times are in January 2020, and are given by their day and hour, as in 05T18.
set -eu

# A stand-in for a PNG, as a format for printf. Its %s is a caption between the two ends.
PICTURE='\211PNG\r\n\032\n%s\0\0\0\0IEND\256B`\202'
export PICTURE

# A script may change these, for `map` and for `run`.
step_minutes=60 slot_ms=10000
forecasts=in out=out renderer=sh

# begin NAME
# Starts a case in a folder of its own, with the noon forecast. Call it in a subshell.
begin() {
  mkdir -p "$1/in"
  cd "$1"
  echo 1 > in/20200105T1200Z.txt
}

# map NAME TO MIN_FRAMES [KEY_TIMES]
# Prints a map that begins at 05T18.
map() {
  echo "{\"name\": \"$1\", \"from\": \"2020-01-05T18:00:00Z\", \"to\": \"2020-01-$2:00:00Z\",
    \"step_minutes\": $step_minutes, \"min_frames\": $3, \"slot_ms\": $slot_ms
    ${4+, \"key_times\": [$4]}}"
}

# key TIME [HOLD_MS]
key() { echo "{\"time\": \"2020-01-$1:00:00Z\"${2:+, \"hold_ms\": $2}}"; }

# show MAP...
show() { (IFS=,; echo "{\"maps\": [$*]}") > show.json; }

# script MAP [CODE]
# The usual renderer is sh, so each map's name is its script. This writes one that runs CODE and then
# draws the frame. CODE has the forecast's path in $1, the time in $2 and the renderer's number in $4.
script() { printf '%s\n' "${2:-}" 'printf "$PICTURE" "$1 $2" > "$3"' > "$1"; }

# run EXIT_CODE OPTION...
# Runs show.json, which has to end with that code, and leaves its output in `summary` and `log`.
run() {
  expected=$1
  shift
  code=0
  "$PROGRAM" show.json --forecasts "$forecasts" --out "$out" --renderer "$renderer" "$@" \
    > summary 2> log || code=$?
  [ $code = "$expected" ] || { echo "it exited with $code, not $expected"; tail log; exit 1; }
}

# draw EXIT_CODE DURATION OPTION...
# Works for just that long.
draw() {
  expected=$1
  shift
  run "$expected" --margin 0s --in "$@"
}

# air EXIT_CODE OPTION...
# Delivers from the stored frames at once, for a show at 05T18.
air() { run "$@" --airtime 2020-01-05T18:00:00Z; }

# summary_is LINE...
summary_is() { printf '%s\n' "$@" | diff - summary; }
