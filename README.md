# Correct Procedure for Borrowers

Three goats enter a bank in one raincoat, and the bank takes them for one tall customer, whom it calls
"the gentleman". Its 270 applicants copy whoever looks most confident, and the goats look extremely
confident. So each of their eight mistakes can spread as a habit, and once most of the hall has a habit,
the bank requires it as one of the eight numbered *steps* of its procedure. At five o'clock the manager
approves whoever is closest to average. The goats and the applicants are all *borrowers*.

This program plays out such a day, saves it as PPM frames in the style of an airline safety card, and
prints the bank's minutes. Its time goes in *ticks* of half a minute. The bank opens at tick 0 (09:00),
the manager decides at tick 960 (17:00), and the closing ceremony ends at tick 1120 (18:20).

## A first run
The first command builds the program as tmp/main, and the second draws every 280th tick of a day.

    stet build
    tmp/main --every 280 --width 640

That saves five frames of 640 by 360 pixels, 3.5 MB in all, as frames/frame-0000.ppm to
frames/frame-0004.ppm. It then prints the minutes:

    CORRECT PROCEDURE FOR BORROWERS
    Minutes of day 3

    09:00  A tall gentleman enters in a raincoat.
    09:22  The middle goat passes the form up. The top goat nibbles it.
    09:59  Step 1 is amended, and has always read: Eat your form.
    10:47  The bottom goat reaches a potted plant.
    11:22  The top goat tries to say good morning.
    11:57  Step 5 is amended, and has always read: Bleat clearly.
    12:01  There is furniture between the bottom goat and a plant.
    12:40  Step 2 is amended, and has always read: Graze the plants.
    12:41  The top goat picks an applicant, and does not blink.
    12:56  An applicant stands slightly too close to the top goat.
    13:18  Step 7 is amended, and has always read: Mount the furniture.
    13:29  Step 3 is amended, and has always read: Maintain eye contact.
    14:02  The middle goat loses control of the sleeves.
    14:09  Step 6 is amended, and has always read: Greet with the forehead.
    14:41  The belt gives way. It is noted that the gentleman is in three parts.
    15:02  Step 4 is amended, and has always read: Flap both sleeves.
    15:30  The manager will see the gentleman now.
    15:46  Step 8 is amended, and has always read: Proceed in threes.
    17:00  APPROVED: the gentleman, and 265 applicants no less normal.
    17:25  Secure your own key before helping others.
    17:50  The gentleman takes possession of the property, and eats the mortgage.

    The procedure at 18:20, with the longest chain of imitation:
    1. Eat your form: required, 271 of 271
       goats > 91 > 65 > 41 > 49 > 20 > 50 > 45 > 15
    2. Graze the plants: required, 271 of 271
       goats > 221 > 86 > 91 > 97 > 102 > 77 > 139 > 110
    3. Maintain eye contact: required, 271 of 271
       goats > 248 > 89 > 95 > 101 > 108 > 81 > 111 > 82
    4. Flap both sleeves: required, 271 of 271
       goats > 261 > 255 > 228 > 196 > 42 > 65 > 96 > 98 > 108 > 194 > 133 > 103 > 132
    5. Bleat clearly: required, 271 of 271
       goats > 247 > 200 > 175 > 183 > 244 > 218 > 156
    6. Greet with the forehead: required, 270 of 271
       goats > 230 > 225 > 197 > 87 > 39 > 69 > 93 > 101 > 77 > 81 > 79
    7. Mount the furniture: required, 270 of 271
       goats > 225 > 203 > 171 > 144 > 167 > 106 > 73 > 41 > 42 > 9
    8. Proceed in threes: required, 268 of 271
       goats > 270 > 264 > 258 > 250 > 116 > 93 > 98 > 105 > 78 > 51 > 112 > 85 > 196

Each chain shows how a habit passed from the goats through the applicants, who are known by number.
A habit that most of the hall doesn't have is listed as "eccentric" instead of "required".

## Other runs
    tmp/main                                # the whole film: 113 frames, 1,600 wide (490 MB)
    tmp/main --seed 11 --no-frames          # just the minutes, of a day that ends in refusal
    tmp/main --tick 110 --width 3840        # one large still, frames/tick-0110.ppm
    tmp/main --width 320 --out small        # a small film, in a folder of its own
    tmp/main --follow goats --width 320     # the goats in close-up, and then their file
    tmp/main --bold 264 --no-frames         # applicant 264 feels bold, and the goats are refused

The seed chooses the day, and is 3 unless you give another. The goats are approved on about five days in
eight. The whole film has a frame for every tenth tick, and plays well at about three frames a second.
The exit code is 2 for a bad option, 1 if a frame can't be saved, and 101 if the minutes can't be written.

A new film first removes every `frame-NNNN.ppm` in its folder, so a run that's cut short leaves just the
start of the new one. While a film is being saved, a second film in the same folder is refused: it exits
with 1, says that the folder is in use, and changes nothing. The folder is free as soon as the first ends,
however it ends. Stills, `--no-frames` and films in other folders can run alongside it.

## Reading the card
- The yellow raincoat in the red ring is the goats. They lose the ring once they're approved.
- A thin red arrow of imitation runs from someone who was seen to someone who has just copied them.
  Recent converts stand in a red stain, so each habit crosses the floor as a ripple.
- Each step has a panel, which turns from blue to yellow for good when most of the hall has its habit.
  The bar under it shows how close that is.
- The gauge at the bottom shows how far everyone is from average. Those in its green bar would be
  approved. From five o'clock, a stamp gives the manager's verdict.

## Following one borrower
`--follow WHO` takes `goats`, or an applicant's number from 1 to 270, and works with every other option.
- The hall is a close-up of the borrower, three times as large, with their name and the time in a caption.
  They wear an orange tag, and an applicant's is tied to a ring around their head.
- Only their own arrows of imitation are drawn, each with its step's number. No such arrow, number or
  number's string shows inside their ring.
- A *teacher* is someone whom they've just copied, and has a white tag. That's at the window's edge if the
  teacher is out of view and there's room. If the gentleman's head is out of view and his raincoat isn't,
  his tag is tied to the raincoat, in the nearest free place.
- A panel has a green check once they have its habit. The gauge and the stamp are theirs, by name. The
  stamp moves if it would cover a teacher's head or ring.

Their file is printed after the minutes. `tmp/main --follow 56 --no-frames` ends with this one:

    File on applicant 56
    10:31  Step 1: from applicant 244; copied by 0, reaching 0
    12:10  Step 2: from applicant 264; copied by 4, reaching 5
    12:31  Step 5: from applicant 55; copied by 0, reaching 0
    12:50  Step 7: from applicant 269; copied by 4, reaching 4
    13:28  Step 3: from applicant 243; copied by 1, reaching 1
    14:14  Step 4: from the gentleman; copied by 1, reaching 1
    14:45  Step 8: from the gentleman; copied by 0, reaching 0
    Lacks: 6
    Eccentric: none
    Closer to average: 269
    Decision: REFUSED

"Copied by" counts those who got the habit straight from them, and "reaching" adds all who got it
through those people. "Lacks" has the required steps that they don't have, and "Eccentric" those that
they have and that aren't required. The decision is `pending` until five o'clock.

## Letting one applicant feel bold
`--bold N` takes an applicant's number from 1 to 270, and works with every other option. All day, they
look ten times as confident as they otherwise would, though anyone who can also see the goats still copies
the goats. The heading of the minutes names them, and the card doesn't mark them. The rest of the day
follows from who copies whom, so even the goats' verdict can change.

## What's proved
These hold for every seed and tick, whoever is bold, unless the program has stopped with a panic. Panics
aren't ruled out, but none is known. `stet prove --list-claims` prints the exact claims.
- Every habit starts with the goats being seen to do it. An applicant only picks one up by seeing the
  most confident borrower in sight do it, and no applicant looks as confident as the goats.
- Two borrowers can see each other exactly when they're within 5.2 m and no column is in the way.
- A bold applicant's confidence is worked out as ten times the usual, and nobody else's is changed.
- Nobody gives up a habit, or learns one after five o'clock. No applicant is lost or doubled.
- A step is amended at the very tick that most of the hall has its habit.
- The manager approves exactly those who are closest to average, and never changes the decision. The
  goats are approved if all their habits are required. They're refused if one isn't, and some applicant
  has every required habit but not that one.
- A file has the borrower's real habits, with the time and source of each, and the right steps as lacking
  or eccentric. Its decision is the manager's, and is approval exactly when it counts nobody as closer.
- The card never chooses the wrong verdict for the stamp, the wrong picture or caption for a panel, or a
  pose that the others in the hall don't see. No panel is checked for a habit that the borrower lacks.
- Each arrow of imitation stands for a habit that was copied in the last eight ticks. Each arrow to a
  followed borrower has a tag for its teacher, and nobody else is tagged as one.
- A tag or a number is clear of all that it was told to avoid, unless no place in the window is.

## What's only tested
The proofs about the card and the file cover only the choice of what to show. Tests check these:
- Everything due is drawn in the right place, and each label is told of all that it should avoid. The
  tests read the pixels, and compare four whole films with their checksums.
- The minutes and the file have the right words, order and counts. They're compared with slower
  workings, and with the printouts in test/printouts.
- Habits do spread, some days end in approval and some in refusal, and a seed always gives the same day.
- People walk, queue, climb, graze and stack as they're seen to, and the goats reach their interview.
- Onlookers go by a bold applicant's confidence, and it brings no other advantage.
- The options do what they say, following someone leaves the minutes as they were, and two films never
  mix, even if they run at once or the disk fails.

Arithmetic and indexes are checked as the program runs, as is that nobody is copied doing something that
they never learned. Whether a picture looks like what it's meant to show has only been judged by eye.

## The source
`stet prove --thorough` proves the claims, and `stet test --thorough --scripts` runs the tests. NOTES.md
has the rules that a change has to keep. The modules are in src/.
- `main` reads the options, `film` saves the frames, and `minutes` and `dossier` write what's printed.
- `day` is the simulation, which moves `goats`, `crowd` and `manner` around the `hall` by the `clock`.
  `habits` and `borrower` name its parts, and its rules are in `sight`, `lore` and `census`. `verdict`
  has the proofs of when the goats succeed.
- `card` draws a frame from `scenery`, `stage`, `panels` and `footer`. On the stage are `figures`, the
  `raincoat`, `props`, the `ceremony` and the red `annotations`. `bodies` says where each borrower is in
  the picture. All of it is drawn with `ink` and `lettering` on a `canvas`.
- `closeup` draws the hall through a `camera`, with a `caption`. `labels` shares out its window among
  `tags`, `stamps` and `numbers`, wherever `layout` finds room.

A module's tests are at its end, or beside it in a .tests file, and ring.tests covers the followed
applicant's ring. reading.tests has the helpers that read a frame, and following.tests those for a
close-up. The scripts in test/ run the built program.
