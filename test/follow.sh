#!/bin/sh
# Runs the built program with --follow: whole films, and the largest frame.
set -e

# The sums are those of the films from before there was a --follow. They only change if the ordinary
# card is meant to.
"$PROGRAM" --width 320 --out approved > minutes.txt
[ "$(cat approved/*.ppm | cksum)" = "897298768 19528095" ]
"$PROGRAM" --seed 11 --width 320 --out refused > /dev/null
[ "$(cat refused/*.ppm | cksum)" = "3636484596 19528095" ]

for who in goats 56; do
  "$PROGRAM" --follow "$who" --width 320 --out "$who" > "$who.txt"
  head -n "$(wc -l < minutes.txt)" "$who.txt" | cmp - minutes.txt
  [ "$(ls "$who")" = "$(ls approved)" ]
done

grep -q '^Decision: APPROVED$' goats.txt
grep -q '^Decision: REFUSED$' 56.txt

# No two frames of the three films are alike.
[ "$(cksum approved/*.ppm goats/*.ppm 56/*.ppm | cut -d ' ' -f 1 | sort -u | wc -l)" -eq 339 ]

"$PROGRAM" --follow 270 --width 7680 --tick 960 --out large | grep -q '^File on applicant 270$'
[ "$(wc -c < large/tick-0960.ppm)" -eq $((17 + 7680 * 4320 * 3)) ]
