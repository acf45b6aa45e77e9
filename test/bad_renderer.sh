#!/bin/sh
# Runs the built program, $PROGRAM, with renderers that can't be run.
set -eu

mkdir in out folder
cat > show.json <<'END'
{"maps": [{"name": "rain", "from": "2020-01-05T18:00:00Z", "to": "2020-01-05T19:00:00Z",
  "step_minutes": 60, "min_frames": 2, "slot_ms": 1000}]}
END

# It draws one frame, and then it's gone.
cat > render <<'END'
#!/bin/sh
rm render
printf '\211PNG\r\n\032\n\0\0\0\0IEND\256B`\202' > "$4"
END
cp render plain
chmod +x render
cp render out/inner
ln -s out/inner link-in
ln -s ../render out/link-out
ln -s nowhere dangling
PATH=$PATH:$PWD/out

# Takes the exit code that's expected, the folder, the renderer and the time until the deadline.
run() {
  code=0
  "$PROGRAM" show.json --forecasts in --out "$2" --renderer "$3" --in "$4" --margin 0s \
    > summary 2> log || code=$?
  [ $code = "$1" ]
}

# Takes the folder, the renderer and the reason. There's no forecast yet.
check_refused() {
  run 1 "$1" "$2" 0s
  [ "$(cat summary)" = "rain: MISSING" ]
  [ ! -s log ]
  cp "$1/playlist.json" last

  run 2 "$1" "$2" 4s
  [ ! -s summary ]
  grep -q -e "--renderer.*$3\$" log
  cmp last "$1/playlist.json"
}

for absent in ./no-such-renderer no-such-renderer ./dangling; do
  check_refused out $absent 'no such file or folder'
done

check_refused out ./plain "it isn't executable"
check_refused out ./folder "it isn't executable"
check_refused . ./render "it's inside --out"
check_refused out ./link-in "it's inside --out"
check_refused out inner "it's inside --out"
check_refused out out/link-out "it's inside --out"

# One that goes missing during a run only fails its frames.
touch in/20200105T1200Z.txt
run 1 out ./render 3s
grep -q '^rain: TOO ROUGH, 1 frame' summary
grep -q "didn't draw" log
