#!/bin/sh
# Runs the built program with --follow: whole films, and the largest frame.
set -e

"$PROGRAM" --width 320 --out ordinary > minutes.txt
for who in goats 56; do
  "$PROGRAM" --follow "$who" --width 320 --out "$who" > "$who.txt"
  head -n "$(wc -l < minutes.txt)" "$who.txt" | cmp - minutes.txt
  [ "$(ls "$who")" = "$(ls ordinary)" ]
done

grep -q '^Decision: APPROVED$' goats.txt
grep -q '^Decision: REFUSED$' 56.txt

# These sums only change if the close-up is meant to.
[ "$(cat goats/*.ppm | cksum)" = "3833727259 19528095" ]
[ "$(cat 56/*.ppm | cksum)" = "4094384620 19528095" ]

# No two frames of the three films are alike.
[ "$(cksum ordinary/*.ppm goats/*.ppm 56/*.ppm | cut -d ' ' -f 1 | sort -u | wc -l)" -eq 339 ]

"$PROGRAM" --follow 270 --width 7680 --tick 960 --out large | grep -q '^File on applicant 270$'
[ "$(wc -c < large/tick-0960.ppm)" -eq $((17 + 7680 * 4320 * 3)) ]
