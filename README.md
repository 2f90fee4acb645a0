# Correct Procedure for Borrowers

Three goats enter a bank in one raincoat. Its 270 applicants copy whoever looks most confident, and
the goats look extremely confident. This program plays out their day, saves it as PPM frames in the
style of an airline safety card, and prints the bank's minutes.

    stet build                              # writes tmp/main
    tmp/main                                # 113 frames (490 MB) in frames/, ending in approval
    tmp/main --seed 11 --out refused        # a day that ends in refusal
    tmp/main --tick 110 --width 3840        # one large still, frames/tick-0110.ppm
    tmp/main --every 2 --width 960          # a smoother, smaller film
    tmp/main --seed 7 --no-frames           # just the minutes

A day has ticks 0 to 1120, and the manager decides at 960, which is five o'clock. The default film
plays well at about three frames a second. A new film first removes every `frame-NNNN.ppm` in its
folder, so a run that's cut short leaves just the start of the new one. The exit code is 2 for a bad
option, 1 if a frame can't be saved, and 101 if the minutes can't be written.

## Reading the card
- The yellow raincoat in the red ring is the goats. They lose the ring once they're approved.
- A thin red arrow runs from someone who was seen to someone who has just copied them. Recent
  converts stand in a red stain, so each habit crosses the floor as a ripple.
- The eight panels turn from blue to yellow when most of the hall has the goats' habit. The bar
  under each shows how close that is.
- The gauge at the bottom shows how far everyone is from average. Those in its green bar would be
  approved. The goats are, on about five days in eight.

## What's proved
These hold for every seed and every tick, unless the program has stopped with a panic.

**Habits**
- Every habit is first recorded for the goats, at the first tick that they're seen doing it, up to
  closing time. Nobody has a habit that the goats don't.
- An applicant only picks one up from the most confident borrower in sight, at a tick when that
  borrower is seen doing it. No applicant looks as confident as the goats.
- Everyone sees and is seen from where they really stand. They can see each other exactly when
  they're within 5.2 m and no column is in the way.
- Nobody gives up a habit, and the record of when and from whom they got it never changes. Nobody
  learns anything after closing time.
- No applicant is ever lost or doubled. Each is alone, or one of a three.

**The manager**
- The census, which the manager and the panels read, always agrees with that record of habits. A
  step is amended at the very tick that more have its habit than don't.
- The manager decides at closing time, approves exactly those who are closest to average, always
  approves someone, and never changes the decision.
- The goats are approved if all their habits are on the panels. They're refused if one isn't, and
  any applicant obeys the panels without it. There's always such an applicant if most of the hall
  obeys the panels.
- In general they're refused exactly when some applicant lacks habits of theirs that are, on average,
  held by less than half the hall. So "refused whenever a habit is eccentric" isn't proved, and seed
  10006758 breaks it: see the first question in NOTES.md.

**The card**
- The stamp never has the wrong verdict, a panel never picks the wrong caption or picture, and a
  figure is only posed doing what the one it's dressed as is seen to do. These proofs stop at what
  the drawing code is asked for. That it's drawn at all, and how it comes out, is only tested.

## What's only tested
- That what borrowers are seen to do is what their hands and feet are doing, and that only believers
  climb, graze or stack. Three whole days are audited tick by tick, with their own working of each
  line of sight and of the average.
- That habits do spread, that some seeds end in approval and some in refusal, and that a seed always
  gives the same film. In a one-off search of 110,000 seeds, none panicked.
- Walking and queueing, and that the goats reach their interview.
- The minutes. Every line is compared with a separate clerk's notes, at many ticks of three days.
- The frames. Tests read the pixels of the stamp, the panels, the notice, the gauge, the clock, the
  stains, the stare, each applicant and their bubble, the raincoat, the keys and the house, on one or
  two days. The arrows are read at generated seeds and ticks.
- That a new film is never mixed with an old one, even if the disk fails, and leaves other files alone.
- The options, and that the frames and the minutes are of the seed and the tick that were asked for.

Whether a picture looks like what it's meant to show has only been judged by eye.

Arithmetic and indexes are checked as the program runs, as is that nobody is copied doing something
that they never learned.

## The source
The simulation is `day`, which steps `goats`, `crowd` and `manner` around the `hall`. Its rules are
in `sight`, `lore` and `census`, and `verdict` has the proofs of when the goats succeed. `card` draws
a frame from `scenery`, `stage`, `panels` and `footer`. reading.tests has the helpers that read one.
