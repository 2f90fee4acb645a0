# Reviews

## 2027-01-07, of da07e53

### Bug: following an applicant can panic, and cut the film short
    tmp/main --seed 3077 --follow 88 --tick 332
    tmp/main --seed 2000531 --bold 208 --follow 224 --tick 570
    tmp/main --seed 2000531 --bold 208 --follow 224

**The right answer** is the frame or the whole film, then the minutes and the file, with exit code 0.
README.md says that `--follow` works with every other option, and that whoever the borrower has just
copied has a white tag, at the window's edge if out of view. In both cases the borrower has just
copied two teachers: an applicant, and the goats, whose head is above the window. The tick before
each is drawn with both tags.

**What it did.** Each exits with 101, and prints no minutes and no file:

    stopped: Panic at src/tags.stet:60 "the window is full of labels"

A still isn't saved. The film removes the folder's old film, and then stops after 56 of its 113 frames.
It's rare: a search of the teachers' tags found one such tick in seeds 0 to 3199, and one in about
3,700 bold days.

### For the owner to decide
- **Should two runs at once be kept out of the same folder?** Start `--seed 3` and `--seed 11`
  together, with the same `--out`. Both exit with 0, and leave one film with frames of both days (25
  and 88 of them, in one try). Leaving out `--out` is enough for that, since both then use frames/.
- **May a bold applicant's own arrows hide their face?** They do at `--seed 200442 --bold 175 --follow 175
  --tick 417`. The tag and the numbers can still be read.

### What was tried, with no other bug found
- The 16 given cases, the edges of each option, and odd ways of writing a number.
- Folders reached through links, with odd names, or with a link or a folder named like a frame. A
  shorter film over a longer one, a run that's killed, a full standard output, and width 7680.
- About 16,700 bold days, tick by tick, in a scratch program. The simulation never panicked, the goats
  reached the manager and then the house or the exit, and nobody climbed without having learned to.
- A bold, followed film against its still and the unfollowed minutes. Six frames were read by eye.
- Seed 10006758, where goats with an eccentric habit are approved. It's as NOTES.md says, and the owner
  has settled it.
