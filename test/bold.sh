#!/bin/sh
# Runs the built program with --bold: whole films, and the largest frame.
set -e

"$PROGRAM" --bold 73 --seed 11 --width 320 --out bold > minutes.txt
[ "$(sed -n 2p minutes.txt)" = "Minutes of day 11, with applicant 73 feeling bold" ]
[ "$(ls bold | wc -l)" -eq 113 ]
"$PROGRAM" --bold 073 --seed 11 --width 320 --out again | cmp - minutes.txt
diff -r bold again

# The card has no mark for boldness, so the day opens like any other.
"$PROGRAM" --seed 11 --every 2000 --width 320 --out ordinary > /dev/null
cmp bold/frame-0000.ppm ordinary/frame-0000.ppm
[ "$(cksum < bold/frame-0112.ppm)" != "$(cksum < ordinary/frame-0001.ppm)" ]

"$PROGRAM" --bold 73 --follow 73 --seed 11 --width 320 --out followed > file.txt
head -n "$(wc -l < minutes.txt)" file.txt | cmp - minutes.txt
[ "$(ls followed)" = "$(ls bold)" ]

"$PROGRAM" --bold 270 --follow 270 --width 7680 --tick 1120 --out large | grep -q '270 feeling bold$'
[ "$(wc -c < large/tick-1120.ppm)" -eq $((17 + 7680 * 4320 * 3)) ]
