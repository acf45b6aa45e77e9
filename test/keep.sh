#!/bin/sh
# Runs the built program, $PROGRAM, with --keep, on a real file system.
. "$(dirname "$0")/helpers.sh"

for name in rain wind snow; do script $name; done

mkdir yesterday dawn noon
echo 1 > yesterday/20200104T1200Z.txt
echo 2 > dawn/20200105T0600Z.txt
echo 3 > noon/20200105T1200Z.txt

hail=out/frames/hail/20200101T0000Z.txt@1577836800000000000@2_1577836800000000000
mkdir -p $hail out/frames/rain
echo 'a damaged picture' > $hail/20200105T1800Z.png
echo mine > $hail/notes.txt
echo mine > out/frames/rain/notes.txt

# Takes rain's last time.
rain_and_wind() { show "$(map rain "$1" 3)" "$(map wind 05T20 2)"; }

# Takes how long to keep frames, the number of frames that rain has, and the summary's last line.
check_clearing() {
  air 0 --keep "$1"
  summary_is "rain: $2 frames 1h apart (100% smooth), forecast 6h old" \
    "wind: 3 frames 1h apart (100% smooth), forecast 6h old" "$3"
  [ ! -s log ]
}

show "$(map rain 05T22 3)" "$(map wind 05T20 2)" "$(map snow 05T18 1)"
forecasts=yesterday
draw 0 4s
rain_and_wind 05T22
forecasts=dawn
draw 0 4s
forecasts=noon
draw 0 4s

check_clearing 30h 5 'cleared 1 old frame'
rain_and_wind 05T20
check_clearing 1799m 3 'cleared 9 old frames'
rain_and_wind 05T22
check_clearing 6h 5 'cleared 8 old frames'
check_clearing 6h 5 'cleared 0 old frames'

[ "$(find out -type f | wc -l)" = 11 ]
[ "$(ls out/frames/*/20200105T1200Z*/*.png | wc -l)" = 8 ]
ls out/playlist.json $hail/notes.txt out/frames/rain/notes.txt > /dev/null
[ ! -e out/frames/snow ]
[ -z "$(find out -type d -empty)" ]

air 2 --keep 0s
[ ! -s summary ]
grep -q 'more than' log

# Now the noon forecast is too old as well, but what's on the air stays.
rain_and_wind 05T20
check_clearing 1h 3 'cleared 2 old frames'
check_clearing 1h 3 'cleared 0 old frames'

# Links and pipes stay, whatever they're named, and so does what a link leads to.
mkdir -p elsewhere/"${hail##*/}"
echo mine > elsewhere/"${hail##*/}"/20200105T1800Z.png
ln -s "$PWD/elsewhere" out/frames/fog
ln -s "$PWD/elsewhere/${hail##*/}" out/frames/hail/20200102T0000Z.txt@0@2_0
ln -s "$PWD/elsewhere/${hail##*/}/20200105T1800Z.png" $hail/20200105T1800Z.png
mkfifo out/frames/mist out/frames/hail/20200103T0000Z.txt@0@2_0 $hail/20200105T1900Z.png
find out elsewhere | sort > before
check_clearing 1h 3 'cleared 0 old frames'
find out elsewhere | sort | diff before -

# A week of four forecasts a day, for a dozen maps of 289 frames. The last five forecasts stay.
python3 - <<'PYTHON'
from datetime import datetime, timedelta
from pathlib import Path
for age in range(28):
    issued = datetime(2020, 1, 5, 18) - timedelta(hours=6 * age)
    names = [f"{issued + timedelta(minutes=15 * n):%Y%m%dT%H%MZ}.png" for n in range(289)]
    for number in range(12):
        folder = Path(f"out/frames/map{number}/{issued:%Y%m%dT%H%MZ}.txt@0@2_0")
        folder.mkdir(parents=True)
        for name in names:
            (folder / name).touch()
PYTHON
check_clearing 24h 3 'cleared 79,764 old frames'
[ "$(find out/frames/map* -type f | wc -l)" = $((5 * 12 * 289)) ]
[ -z "$(find out -type d -empty)" ]
