# Correct Procedure for Borrowers

Three goats enter a bank in one raincoat. Its 270 applicants copy whoever looks most confident, and
the goats look extremely confident. This program plays out their day, saves it as PPM frames in the
style of an airline safety card, and prints the bank's minutes.

    stet build                              # writes tmp/main
    tmp/main                                # 113 frames (490 MB) in frames/, ending in approval
    tmp/main --seed 11 --out refused        # a day that ends in refusal
    tmp/main --tick 110 --width 3840        # one large still, frames/tick-0110.ppm
    tmp/main --every 2 --width 960          # a smoother, smaller film
    tmp/main --seed 7 --no-frames           # just the minutes
    tmp/main --follow goats                 # the goats in close-up, and then their file
    tmp/main --follow 56 --tick 960         # applicant 56 is refused, though the goats aren't
    tmp/main --bold 46 --follow 46          # applicant 46 looks ten times as confident

A day has ticks 0 to 1120, and the manager decides at 960, which is five o'clock. The default film
plays well at about three frames a second. A new film first removes every `frame-NNNN.ppm` in its
folder, so a run that's cut short leaves just the start of the new one. The exit code is 2 for a bad
option, 1 if a frame can't be saved, and 101 if the minutes can't be written.

While a film is being saved, a second film in the same folder is refused: it exits with 1, says that the
folder is in use, and changes nothing. The folder is free as soon as the first ends, however it ends.
Stills, `--no-frames` and films in other folders can run alongside it.

## Reading the card
- The yellow raincoat in the red ring is the goats. They lose the ring once they're approved.
- A thin red arrow runs from someone who was seen to someone who has just copied them. Recent
  converts stand in a red stain, so each habit crosses the floor as a ripple.
- The eight panels turn from blue to yellow when most of the hall has the goats' habit. The bar
  under each shows how close that is.
- The gauge at the bottom shows how far everyone is from average. Those in its green bar would be
  approved. The goats are, on about five days in eight.

## Following one borrower
`--follow WHO` takes `goats`, or an applicant's number from 1 to 270, and works with every other
option. It changes nothing about the day.
- The hall is a close-up of the borrower, three times as large, with their name and the time in its
  corner. They wear an orange tag, and an applicant's is tied to a ring around their head.
- Only their own arrows of imitation are drawn, each with its step's number. Whoever they've just
  copied has a white tag, at the window's edge if out of view and there's room. If the gentleman's head
  is out of view and his raincoat isn't, his tag is tied to the raincoat, in the nearest free place.
- No arrow of imitation, number or number's string shows inside the followed applicant's ring.
- A panel has a green check once they have its habit. The gauge and the stamp are theirs, by name. The
  stamp moves if it would cover a tagged teacher's head or ring.

Their file is printed after the minutes:

    File on applicant 264
    10:04  Step 1: from applicant 256; copied by 0, reaching 0
    ...
    14:54  Step 8: from applicant 270; copied by 9, reaching 155
    Lacks: none
    Eccentric: none
    Closer to average: 0
    Decision: APPROVED

"Copied by" counts those who got the habit straight from them, and "reaching" adds all who got it
through those people. "Lacks" has the required steps that they don't have, and "Eccentric" those that
they have and that aren't required. The decision is `pending` until five o'clock.

## Letting one applicant feel bold
`--bold N` takes an applicant's number from 1 to 270, and works with every other option. All day, they
look ten times as confident as they otherwise would. That still isn't as confident as the goats, so
anyone who can see both copies the goats. They have no other advantage, and the card doesn't mark them.

The rest of the day follows from who copies whom, so even the goats' verdict can change, as with
`--bold 264`. The frames, the minutes and the file are all of that day, and the minutes say so:

    Minutes of day 11, with applicant 73 feeling bold

## What's proved
These hold for every seed and every tick, whoever is bold, unless the program has stopped with a panic.
Panics aren't ruled out, but none is known.

**Habits**
- Every habit is first recorded for the goats, at the first tick that they're seen doing it, up to
  closing time. Nobody has a habit that the goats don't.
- An applicant only picks one up from the most confident borrower in sight, at a tick when that
  borrower is seen doing it. No applicant looks as confident as the goats, not even a bold one.
- The same applicant is bold all day. Their confidence is worked out as exactly ten times the usual,
  and every other applicant's as just the usual. That the onlookers go by those very amounts is only
  tested.
- Everyone sees and is seen from where they really stand. They can see each other exactly when
  they're within 5.2 m and no column is in the way.
- Nobody gives up a habit, and the record of when and from whom they got it never changes. Nobody
  learns anything after closing time.
- No applicant is ever lost or doubled. Each is alone, or one of a three.

**The manager**
- The manager and the panels go by the habits that people have really taken up. A step is amended
  at the very tick that more have its habit than don't.
- The manager decides at closing time, approves exactly those who are closest to average, always
  approves someone, and never changes the decision.
- The goats are approved if all their habits are required.
- A habit that isn't required costs them the mortgage if even one applicant has every required habit
  but not that one. There's always such an applicant if most of the hall has every required habit.
- Otherwise it can go either way. On seed 10006758, the goats are approved with a
  habit that only 133 of 271 share. For the exact rule, list all the goats' habits that an applicant
  lacks. If on average those are held by less than half the hall, that applicant is closer to average
  than the goats. The goats are refused exactly when there's such an applicant.

**The card**
- The stamp never has the wrong verdict, and a panel never picks the wrong caption or picture.
- A borrower in the hall is only posed doing what the others see them do.

**A followed borrower**
- Their file has just the habits that they've taken up, each with its real tick and teacher, and the
  right steps as lacking or eccentric. It counts just those who are strictly closer to average.
- The file's decision is pending until closing time, and is then the manager's. It's approval exactly
  when the file counts nobody as closer.
- Their stamp never has the wrong verdict, and no panel is checked for a habit that they lack.
- Each arrow of imitation stands for a time in the last eight ticks that they copied someone, or were
  copied. Only someone whom they've copied in that time is named as their teacher on a tag.
- Each arrow to them has a tag for its teacher.
- The search for a tag's or a number's place never misses a free one: the label is clear of all that it
  was told to avoid, unless no place in the window is. That it's told of everything is only tested.

The proofs about the card and a followed borrower cover only the choice of what to show. It's only
tested that everything due is drawn, that arrows and tags lead to the right heads, and that the file's
printed words match its facts.

## What's only tested
- That what borrowers are seen to do is what their hands and feet are doing, and that only believers
  climb, graze or stack. Five whole days, two of them bold, are audited tick by tick, with their own
  working of each line of sight and of the average.
- That a bold applicant has no other advantage, and that chance plays the same part. For generated
  seeds and applicants, a bold day is compared with the ordinary one until someone copies differently.
- That habits do spread, that some seeds end in approval and some in refusal, and that a seed always
  gives the same film. In a one-off search of 110,000 seeds, the simulation never panicked.
- Walking and queueing, and that the goats reach their interview.
- The minutes. Every line is compared with a separate clerk's notes, at many ticks of three days.
- The frames. Tests read the pixels of the stamp, the panels, the notice, the gauge, the clock, the
  stains, the stare, each applicant and their bubble, the raincoat, the keys and the house, on one or
  two days. The arrows are read at generated seeds and ticks.
- The file's wording and order, and its "copied by" and "reaching". Files are compared with ones
  that are written a slower way, for generated seeds, ticks and borrowers.
- That a close-up is sharp, centred and keeps the borrower whole, and that the stamp is clear of them.
  Tests read the pixels of the caption, the stamp, the tags, the numbers, the checks and the gauge,
  and check that no label overlaps another. Labels are also placed among generated clutter, up to a
  window that's full, and each gets a place in it.
- That the gentleman's string can be followed to his raincoat, that the stamp moves just when it would
  cover a teacher's head or ring, and that arrows and numbers leave the borrower's face clear without
  losing an arrowhead. The pixels are read on generated days, bold or not.
- That following someone leaves the minutes as they were, and that two ordinary films have just the
  bytes that they had before there was a `--follow` or a `--bold`.
- That a new film is never mixed with an old one, even if the disk fails, and leaves other files alone.
  Nor do two at once mix, wherever the first has got to. A script runs real ones, by several names for
  their folder, and kills one.
- The options, and that the frames and the minutes are of the seed, the tick and the bold applicant
  that were asked for, whoever is followed.

Whether a picture looks like what it's meant to show has only been judged by eye.

Arithmetic and indexes are checked as the program runs, as is that nobody is copied doing something
that they never learned.

## The source
The simulation is `day`, which steps `goats`, `crowd` and `manner` around the `hall`. Its rules are
in `sight`, `lore` and `census`, and `verdict` has the proofs of when the goats succeed. `card` draws
a frame from `scenery`, `stage`, `panels` and `footer`. reading.tests has the helpers that read one.
For `--follow`, `closeup` draws the hall through a `camera`, with `tags` and `numbers` wherever
`layout` finds room, and `dossier` writes the file.
