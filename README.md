# Correct Procedure for Borrowers

Three goats enter a bank in one raincoat. Its 270 applicants copy whoever looks most confident, and
the goats look extremely confident. This program plays out their day, saves it as PPM frames in the
style of an airline safety card, and prints the bank's minutes.

    stet build                              # writes tmp/main
    tmp/main                                # 113 frames (490 MB) in frames/, ending in approval
    tmp/main --seed 11 --out refused        # a day that ends in refusal
    tmp/main --tick 110 --width 3840        # one large still, frames/tick-0110.ppm
    tmp/main --every 2 --width 960          # a smoother, smaller film
    tmp/main --seed 7 --no-frames           # just the minutes

A day has ticks 0 to 1120, and the manager decides at 960, which is five o'clock. The default film
plays well at about three frames a second. A new film replaces the `frame-NNNN.ppm` files in its
folder. The exit code is 2 for a bad option, and 1 if a frame can't be saved.

## Reading the card
- The yellow raincoat in the red ring is the goats.
- A thin red arrow runs from someone who was seen to someone who has just copied them. Recent
  converts stand in a red stain, so each habit crosses the floor as a ripple.
- The eight panels turn from blue to yellow when most of the hall has the goats' habit. The bar
  under each shows how close that is.
- The gauge at the bottom shows how far everyone is from average. Those in its green bar would be
  approved. The goats are, on about five days in eight.

## What's proved
- Every recorded habit is the goats' own, or was copied from someone who had it earlier and was in
  sight. Nobody has a habit that the goats don't.
- A habit is only recorded for the goats while they're doing it. It's only copied from the most
  confident borrower in sight, while that borrower is doing it.
- No line of sight passes through a column, and no applicant looks as confident as the goats.
- The manager approves exactly those who are closest to average, and always approves someone.
- A habit counts as required exactly when more have it than don't, and nobody can be closer to
  average than a borrower with just the required habits.

## What's only tested
- That the simulation gives those rules everyone's true position, deeds and habits. Whole days are
  audited tick by tick, with a separate check of each line of sight.
- That some seeds end in approval and some in refusal, and that a seed always gives the same film.
- Walking and queueing, that nobody is lost, and that only believers climb, graze or stack.
- The minutes and the drawing, including that a panel changes on the tick its habit gains a majority.

Arithmetic and indexes are checked as the program runs, as is that nobody is copied doing something
that they never learned.

## The source
The simulation is `day`, which steps `goats`, `crowd` and `manner` around the `hall`. Its rules are
in `sight`, `lore` and `census`. `card` draws a frame from `scenery`, `stage`, `panels` and `footer`.
