# Reviews

## 2027-01-07, of da07e53

### Bug: following an applicant can panic, and cut the film short
    tmp/main --seed 3077 --follow 88 --tick 332
    tmp/main --seed 2000531 --bold 208 --follow 224 --tick 570
    tmp/main --seed 2000531 --bold 208 --follow 224

**The right answer** is the frame or the whole film, then the minutes and the file, with exit code 0.
README.md says that `--follow` works with every other option, and that whoever the borrower has just
copied has a white tag, at the window's edge if out of view. In both cases the borrower has just
copied two teachers: an applicant, and the goats, whose head is above the window. The tick before
each is drawn with both tags.

**What it did.** Each exits with 101, and prints no minutes and no file:

    stopped: Panic at src/tags.stet:60 "the window is full of labels"

A still isn't saved. The film removes the folder's old film, and then stops after 56 of its 113 frames.
It's rare: a search of the teachers' tags found one such tick in seeds 0 to 3199, and one in about
3,700 bold days.

### For the owner to decide
- **Should two runs at once be kept out of the same folder?** Start `--seed 3` and `--seed 11`
  together, with the same `--out`. Both exit with 0, and leave one film with frames of both days (25
  and 88 of them, in one try). Leaving out `--out` is enough for that, since both then use frames/.
- **May a bold applicant's own arrows hide their face?** They do at `--seed 200442 --bold 175 --follow 175
  --tick 417`. The tag and the numbers can still be read.

### What was tried, with no other bug found
- The 16 given cases, the edges of each option, and odd ways of writing a number.
- Folders reached through links, with odd names, or with a link or a folder named like a frame. A
  shorter film over a longer one, a run that's killed, a full standard output, and width 7680.
- About 16,700 bold days, tick by tick, in a scratch program. The simulation never panicked, the goats
  reached the manager and then the house or the exit, and nobody climbed without having learned to.
- A bold, followed film against its still and the unfollowed minutes. Six frames were read by eye.
- Seed 10006758, where goats with an eccentric habit are approved. It's as NOTES.md says, and the owner
  has settled it.

## 2027-01-07, of 09df8e6, a second review

**No new bug was found.** The panic above is still there. `--seed 4035 --follow 263 --tick 649` is a third
case of it, again with an applicant and the goats as teachers.

### For the owner to decide
- **NOTES.md's open question changes about half of all bold days.** Raising the goats' confidence from
  1,000 to 10,000 keeps rule 3, but the ticket didn't ask for it. In a scratch copy with 1,000, the
  minutes differ on 481 of 1,000 bold days, and the goats' verdict on 82. `--seed 26 --bold 104`
  approves them today, and would refuse them. The ticket's eight cases print the same either way.
- **May the goats' tag seem to belong to an applicant?** At `--seed 3850 --follow 131 --tick 512`, "The
  gentleman" is right against the ring around applicant 101's head, a third of the window from the
  raincoat. Its string runs off the top of the window. A tag strayed about that far on 4 of 1,200 days.
- **May the stamp or the caption hide a teacher?** At `--seed 16 --follow 107 --tick 960`, teacher 165's
  head and ring are under the stamp, so their tag seems to be a bystander's. The caption covers half
  the top goat's face at `--seed 11 --follow 200 --tick 208`. NOTES.md only protects the borrower.

### What was tried
- 544 widths, including all from 16 to 499, with random 64-bit seeds, strides and borrowers, bold or
  not. All 3,786 frames were saved, and one from each film had the right size and its still's bytes.
- All 271 printed files of each of four days, against each other and the minutes, in a separate script:
  teachers, counts, longest chains, the times of amendments, and the manager's verdicts.
- 16,000 ordinary days, tick by tick, in a scratch program. Nobody stood in a column or the house, the
  goats were at the desk by five, the form came first, and their first climb was toward a plant.
- The place of every tag and number, for everyone with an arrow, on about 1,200 ordinary days and 950
  bold ones. About twenty frames were read by eye, among them the worst of those and both ceremonies.
- A limit on file size, a folder that's moved during a run, a film inside another's folder, hard links,
  a pipe named like a frame, names that aren't UTF-8, `--out -`, and one core against four.
