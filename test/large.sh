#!/bin/sh
# Draws ten days at 15-minute steps for four maps, beside a month of hourly forecasts. Every time
# of the last map is a key time.
. "$(dirname "$0")/helpers.sh"

mkdir in
python3 - <<'END'
import json
from datetime import datetime, timedelta
span = {"from": "2020-01-29T00:00:00Z", "to": "2020-02-08T00:00:00Z", "step_minutes": 15}
maps = [{"name": f"map{n}", **span, "min_frames": 8, "slot_ms": 10000} for n in range(4)]
times = [datetime(2020, 1, 29) + timedelta(minutes=15 * n) for n in range(961)]
maps[3]["key_times"] = [{"time": f"{time.isoformat()}Z", "hold_ms": 9} for time in times]
json.dump({"maps": maps}, open("show.json", "w"))
for day in range(1, 29):
    for hour in range(24):
        open(f"in/202001{day:02}T{hour:02}00Z.grib2", "w").close()
END
printf "$PICTURE" "" > frame.png
printf '#!/bin/sh\nexec cp frame.png "$4"\n' > render
chmod +x render

"$PROGRAM" show.json --forecasts in --out out --renderer ./render --renderers 8 --in 1h \
  > summary 2> log &
worker=$!
trap 'kill $worker 2> /dev/null || true' EXIT

for _ in $(seq 200); do
  sleep 1
  if [ "$(grep -c '100% smooth' log)" = 4 ]; then break; fi
done

kill -TERM $worker
wait $worker || [ $? = 143 ]
[ "$(grep -c '961 frames 15m apart' summary)" = 4 ]
[ "$(grep -c '"file": "frames/map./20200128T2300Z' out/playlist.json)" = 3844 ]
grep -qx 'map3: a usable loop takes 961 of 961 frames' log

# With every other frame gone, the first map's only long loop is the one through a key time. It's
# carried over when that key time is removed.
rm out/frames/map0/*/*[03]0Z.png
renderer=./render
mv show.json plain.json
sed 's/"name": "map0",/& "key_times": [{"time": "2020-01-29T00:15:00Z"}],/' plain.json > show.json
run 0 --in 0s
mv plain.json show.json
run 0 --in 0s
grep -q '^map0: 480 frames 30m apart' summary
[ "$(grep -c '961 frames 15m apart' summary)" = 3 ]
