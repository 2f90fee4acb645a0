#!/bin/sh
# Runs the built program several times at once, in the same folder.
set -e

# Starts a long film in film/, and holds it still once it has saved something.
start_and_pause() {
  rm -f film/frame-0001.ppm
  "$PROGRAM" --every 1 --width 320 --out film > /dev/null &
  first=$!
  trap 'kill -9 "$first" 2> /dev/null || true' EXIT
  while [ ! -e film/frame-0001.ppm ]; do
    kill -0 "$first"
    sleep 0.01
  done
  kill -STOP "$first"
  sleep 0.2
}

short_film() { "$PROGRAM" --seed 11 --every 560 --width 160 --out "$1"; }

short_film alone > minutes.txt
start_and_pause
ln -s film link
before=$(cksum film/*)
for name in film film/ ./film/. link alone/../film "$PWD/film"; do
  code=0
  short_film "$name" > out.txt 2> error.txt || code=$?
  [ "$code" -eq 1 ]
  [ ! -s out.txt ]
  grep -q 'in use' error.txt
  [ "$(cksum film/*)" = "$before" ]
done

# Anything but a film in that very folder may run alongside it.
"$PROGRAM" --tick 5 --width 160 --out film > /dev/null
rm film/tick-0005.ppm
"$PROGRAM" --seed 11 --no-frames --out film | cmp - minutes.txt
short_film other | cmp - minutes.txt
short_film film/inner | cmp - minutes.txt
rm -r film/inner

# A film that's killed leaves the folder free, with nothing to clear away.
kill -9 "$first"
wait "$first" || true
short_film link | cmp - minutes.txt
diff -r alone film

# A film whose folder is moved doesn't run on into a new one of the same name.
start_and_pause
mv film moved
short_film film | cmp - minutes.txt
kill -CONT "$first"
wait "$first"
trap - EXIT
diff -r alone film
[ "$(ls moved | wc -l)" -eq 1121 ]
