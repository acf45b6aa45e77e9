#!/bin/sh
# A renderer that never ends doesn't stop the demo's loops from airing, being replaced or being
# delivered, and none of its processes outlives the run.
set -eu

demo=$(dirname "$0")/../demo
mkdir in
echo 11 > in/20200105T1200Z.txt

# Renderer 1 never finishes, ignores SIGTERM and has a child of its own. The others work.
export demo
cat > render <<'END'
#!/bin/sh
if [ "$5" != 1 ]; then exec "$demo/render.py" "$@"; fi
trap '' TERM
sleep 100 &
echo $! >> stuck-children
wait
END
chmod +x render

# The deadline is an hour away, so a slow machine only makes the test slower. A signal ends the run.
"$PROGRAM" "$demo/show.json" --forecasts in --out out --in 1h \
  --renderer ./render --renderers 3 > summary &
worker=$!
trap 'kill $worker 2> /dev/null || true' EXIT

# Checks the playlist, and succeeds if every map has a usable loop from this forecast.
is_on_air() {
  python3 - "$1" <<'END'
import json, sys
from datetime import datetime
for entry in json.load(open("out/playlist.json"))["maps"]:
    if entry["status"] != "usable" or entry["animation"]["forecast"] != sys.argv[1]:
        sys.exit(1)
    frames = entry["animation"]["frames"]
    times = [datetime.strptime(frame["time"], "%Y-%m-%dT%H:%M:%S.%f%z") for frame in frames]
    gaps = {(later - earlier).total_seconds() / 60 for earlier, later in zip(times, times[1:])}
    assert gaps == {entry["animation"]["step_minutes"]}
    assert sum(frame["display_ms"] for frame in frames) == entry["slot_ms"]
    assert all(open("out/" + frame["file"], "rb").read(4) == b"\x89PNG" for frame in frames)
END
}

wait_for() {
  for _ in $(seq 60); do
    sleep 1
    if is_on_air "$1"; then return; fi
  done
  echo "no usable loops from $1"
  exit 1
}

wait_for 20200105T1200Z.txt
echo 12 > in/20200105T1800Z.txt
wait_for 20200105T1800Z.txt

kill -TERM $worker
wait $worker || [ $? = 143 ]
grep -q '"is_final": true' out/playlist.json
grep -q '^temperature: .* smooth), forecast .* old$' summary
[ ! -e out/.unfinished-frames ]
for child in $(cat stuck-children); do
  if kill -0 "$child" 2> /dev/null; then echo "a renderer's child is still running"; exit 1; fi
done

# A real deadline ends a run too, and the loops of the run before are kept.
"$PROGRAM" "$demo/show.json" --forecasts in --out out --in 2s --margin 1s --renderer ./render
is_on_air 20200105T1800Z.txt
