#!/bin/sh
# Runs the built program, $PROGRAM, with renderers that hang and a low limit on open files.
. "$(dirname "$0")/helpers.sh"

mkdir in
touch in/20200106T0600Z.grib2
show "$(slot_ms=8000 map rain 15T18 3)"
printf '#!/bin/sh\nexec sleep 60\n' > render
chmod +x render

# Says whether a run with this limit and this many renderers was refused, or delivered a playlist.
outcome() {
  code=0
  (
    ulimit -n "$1"
    exec "$PROGRAM" show.json --forecasts in --out "out-$1-$2" --renderer ./render --renderers "$2" \
      --in 2s --margin 0s
  ) > summary 2> log || code=$?

  if [ $code = 2 ] && grep -q 'limit on open files' log; then
    echo refused
  elif [ $code = 1 ] && ! grep -q 'too many files' log; then
    grep -q '"is_final": true' "out-$1-$2/playlist.json" && echo delivered
  else
    tail -1 log >&2
  fi
}

[ "$(outcome 256 100)" = refused ]

# The most renderers that a limit accepts really fit, and no more than a few are refused needlessly.
for limit in 100 256 512; do
  renderers=$((limit / 4))
  while result=$(outcome $limit $renderers) && [ "$result" = refused ]; do
    renderers=$((renderers - 1))
  done

  [ "$result" = delivered ]
  [ $renderers -ge $((limit / 4 - 16)) ]
done
