#!/bin/sh
# Runs the built program, $PROGRAM, with renderers that can't be run.
. "$(dirname "$0")/helpers.sh"

mkdir in out folder
show "$(slot_ms=1000 map rain 05T19 2)"

# It draws one frame, and then it's gone.
cat > render <<'END'
#!/bin/sh
rm render
printf "$PICTURE" "" > "$4"
END
cp render plain
chmod +x render
cp render out/inner
ln -s out/inner link-in
ln -s ../render out/link-out
ln -s nowhere dangling
PATH=$PATH:$PWD/out

# Takes the folder, the renderer and the reason. There's no forecast yet.
check_refused() (
  out=$1 renderer=$2
  draw 1 0s
  summary_is "rain: MISSING"
  [ ! -s log ]
  cp "$out/playlist.json" last

  draw 2 4s
  [ ! -s summary ]
  grep -q -e "--renderer.*$3\$" log
  cmp last "$out/playlist.json"
)

for absent in ./no-such-renderer no-such-renderer ./dangling; do
  check_refused out $absent 'no such file or folder'
done

check_refused out ./plain "it isn't executable"
check_refused out ./folder "it isn't executable"
check_refused . ./render "it's inside --out"
check_refused out ./link-in "it's inside --out"
check_refused out inner "it's inside --out"
check_refused out out/link-out "it's inside --out"

# One that goes missing during a run only fails its frames.
touch in/20200105T1200Z.txt
renderer=./render
draw 1 3s
grep -q '^rain: TOO ROUGH, 1 frame' summary
grep -q "didn't draw" log
