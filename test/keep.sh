#!/bin/sh
# Runs the built program, $PROGRAM, with --keep, on a real file system.
# The renderer is sh, so each map's name is its script.
set -eu

# Takes a name, the last hour and min_frames.
map() {
  echo "{\"name\": \"$1\", \"from\": \"2020-01-05T18:00:00Z\", \"to\": \"2020-01-05T$2:00:00Z\",
    \"step_minutes\": 60, \"min_frames\": $3, \"slot_ms\": 10000}"
}

echo "{\"maps\": [$(map rain 22 3), $(map wind 20 2), $(map snow 18 1)]}" > winter.json
echo "{\"maps\": [$(map rain 22 3), $(map wind 20 2)]}" > show.json
echo "{\"maps\": [$(map rain 20 3), $(map wind 20 2)]}" > shorter.json
cat > rain <<'SCRIPT'
printf '\211PNG\r\n\032\n%s\0\0\0\0IEND\256B`\202' "$1 $2" > "$3"
SCRIPT
cp rain wind
cp rain snow

mkdir yesterday dawn noon
echo 1 > yesterday/20200104T1200Z.txt
echo 2 > dawn/20200105T0600Z.txt
echo 3 > noon/20200105T1200Z.txt

hail=out/frames/hail/20200101T0000Z.txt@1577836800000000000@2_1577836800000000000
mkdir -p $hail out/frames/rain
echo 'a damaged picture' > $hail/20200105T1800Z.png
echo mine > $hail/notes.txt
echo mine > out/frames/rain/notes.txt

draw() { "$PROGRAM" "$1" --forecasts "$2" --out out --renderer sh --in 4s --margin 0s > summary; }

# Takes a show and how long to keep frames.
air() {
  "$PROGRAM" "$1" --forecasts noon --out out --renderer sh --airtime 2020-01-05T18:00:00Z \
    --keep "$2" > summary 2> log
}

# Takes the number of frames that rain has, and the summary's last line.
check_summary() {
  printf '%s\n' "rain: $1 frames 1h apart (100% smooth), forecast 6h old" \
    "wind: 3 frames 1h apart (100% smooth), forecast 6h old" "$2" | diff - summary
  [ ! -s log ]
}

draw winter.json yesterday
draw show.json dawn
draw show.json noon

air show.json 30h
check_summary 5 'cleared 1 old frame'
air shorter.json 1799m
check_summary 3 'cleared 9 old frames'
air show.json 6h
check_summary 5 'cleared 8 old frames'
air show.json 6h
check_summary 5 'cleared 0 old frames'

[ "$(find out -type f | wc -l)" = 11 ]
[ "$(ls out/frames/*/20200105T1200Z*/*.png | wc -l)" = 8 ]
ls out/playlist.json $hail/notes.txt out/frames/rain/notes.txt > /dev/null
[ ! -e out/frames/snow ]
[ -z "$(find out -type d -empty)" ]

code=0
air show.json 0s || code=$?
[ $code = 2 ]
[ ! -s summary ]
grep -q 'more than' log

# Now the noon forecast is too old as well, but what's on the air stays.
air shorter.json 1h
check_summary 3 'cleared 2 old frames'
air shorter.json 1h
check_summary 3 'cleared 0 old frames'

# Links and pipes stay, whatever they're named, and so does what a link leads to.
mkdir -p elsewhere/"${hail##*/}"
echo mine > elsewhere/"${hail##*/}"/20200105T1800Z.png
ln -s "$PWD/elsewhere" out/frames/fog
ln -s "$PWD/elsewhere/${hail##*/}" out/frames/hail/20200102T0000Z.txt@0@2_0
ln -s "$PWD/elsewhere/${hail##*/}/20200105T1800Z.png" $hail/20200105T1800Z.png
mkfifo out/frames/mist out/frames/hail/20200103T0000Z.txt@0@2_0 $hail/20200105T1900Z.png
find out elsewhere | sort > before
air shorter.json 1h
check_summary 3 'cleared 0 old frames'
find out elsewhere | sort | diff before -

# A week of four forecasts a day, for a dozen maps of 289 frames. The last five forecasts stay.
python3 - <<'PYTHON'
from datetime import datetime, timedelta
from pathlib import Path
for age in range(28):
    issued = datetime(2020, 1, 5, 18) - timedelta(hours=6 * age)
    names = [f"{issued + timedelta(minutes=15 * n):%Y%m%dT%H%MZ}.png" for n in range(289)]
    for number in range(12):
        folder = Path(f"out/frames/map{number}/{issued:%Y%m%dT%H%MZ}.txt@0@2_0")
        folder.mkdir(parents=True)
        for name in names:
            (folder / name).touch()
PYTHON
air shorter.json 24h
check_summary 3 'cleared 79,764 old frames'
[ "$(find out/frames/map* -type f | wc -l)" = $((5 * 12 * 289)) ]
[ -z "$(find out -type d -empty)" ]
