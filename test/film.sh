#!/bin/sh
# Runs the built program: two whole films, the first one again, and the largest frame.
set -e

"$PROGRAM" --width 320 > minutes.txt
grep -q '17:00  APPROVED' minutes.txt
[ "$(ls frames | wc -l)" -eq 113 ]
for frame in frames/*.ppm; do
  [ "$(wc -c < "$frame")" -eq $((15 + 320 * 180 * 3)) ]
done

# No two frames are alike, and a seed repeats exactly.
[ "$(cksum frames/*.ppm | cut -d ' ' -f 1 | sort -u | wc -l)" -eq 113 ]
"$PROGRAM" --width 320 --out again | cmp - minutes.txt
diff -r frames again

# These sums only change if the ordinary card is meant to.
"$PROGRAM" --seed 11 --width 320 --out refused > /dev/null
[ "$(cat frames/*.ppm | cksum)" = "897298768 19528095" ]
[ "$(cat refused/*.ppm | cksum)" = "3636484596 19528095" ]

"$PROGRAM" --seed 11 --width 7680 --tick 1120 --out large | grep -q '17:00  REFUSED'
[ "$(wc -c < large/tick-1120.ppm)" -eq $((17 + 7680 * 4320 * 3)) ]
