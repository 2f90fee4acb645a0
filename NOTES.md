# Notes

## Open questions
None.

## Rules that must always hold
1. Every habit starts with something that a goat really did.
2. Nobody picks up a habit without seeing someone do it. Nobody sees through a column.
3. Applicants copy whoever looks most confident, and nobody looks as confident as the goats, not
   even a bold applicant.
4. The manager approves whoever is closest to average, and nobody else. Goats who have made all
   their habits normal are never refused. Goats with an eccentric habit are refused if anyone obeys
   the panels without it, and some seeds do end in refusal.
5. Each panel shows what most of the hall believes at that moment.
6. Nobody gets lost in the crowd, and people only ever stack in threes.
7. The same seed and the same bold applicant, or none, always give the same day. The frames, the
   minutes and the file are all of that day.
8. The card and the minutes tell only what really happened.
9. Being watched changes nobody. The day and its minutes are the same whoever is followed, and
   `--follow` leaves no trace on a frame that's made without it.
10. The file, tags, check marks and stamp tell only what has really happened to that borrower by then.
11. Once the manager has decided, a borrower is approved exactly when their file says that nobody is
    closer to average.
12. A bold applicant looks ten times as confident as they otherwise would, and has no other advantage.
    Nobody shares it, even in a three. `--bold` leaves no trace on a frame or a line that's made
    without it.
13. Any borrower can be followed at any tick of any day, without a crash, and with every tag that's due.
14. Films never mix, even when they're started together.

## Other rules
- A glance carries 5.2 m in any direction. The ten columns block it. People, plants and furniture don't.
- "Normal" means closest to average. Very rarely, as on seed 10006758, that's true of goats who
  still have an eccentric habit, and they're approved beside a blue panel.
- All who tie for closest are approved.
- The goats count as one borrower, both in the manager's average and in the panels' majority.
- The notice shows only the latest line of the minutes, even if two share a tick.
- Nobody gives up a habit, so a panel that has changed stays changed.
- The blue panels show what people do for want of any idea. Those aren't habits, and don't spread.
- A borrower's behaviour is the set of habits that they've taken up, and not what they happen to be
  doing at five o'clock. The distance from average is Euclidean, with every habit weighed alike.
- The form is always the goats' first mistake. The seed decides when the others come, and on a few
  days one never does.
- Nobody learns anything after the manager has decided.
- A three stands on the furniture if the one at the bottom believes in it.
- An arrow follows its two people for eight ticks, wherever they go after the glance. It's left out
  while their heads are too close together in the picture for it to fit.
- The top goat stares at one applicant at a time. The dashed line shows only while they're in sight.
- A frame is 16:9, and from 16 to 7,680 pixels wide. A film always has the first tick and the last.
- A film whose folder is moved or renamed goes on being saved in it. If the folder is removed, the film fails.
- A film that's killed may leave a hidden, half-saved frame. The next film in that folder removes it.

## Following a borrower
- WHO is `goats` in lower case, or digits alone. `007` is applicant 7, and `0` and `+7` are refused.
- The close-up centres on the middle of the borrower's own body, on whatever they stand or ride. It
  shows nothing beyond the ordinary view. Whatever stands in front of them there still does.
- A close-up keeps the goats' heading, their stare, the floor lighting and everyone's stains.
- Nothing hides the borrower's tag. It's tied to a ring around an applicant's head, which shows even
  when they're behind something. The goats need no ring.
- A teacher is out of view when the middle of their head is. Their tag is then at the window's edge,
  or in the nearest free place if there's no room there, unless it's tied to the raincoat.
- The gentleman's raincoat is in view if a patch of it or its lining, about six pixels square on a card
  1,920 wide, is in the window. His hooves don't count. His tag leaves about 30 such pixels for its string,
  and goes a little farther if that lets the string be seen. If the whole raincoat is behind something,
  the string leads to where it is.
- The caption keeps its corner, even over a teacher.
- Labels overlap only if the whole window has no room for one, which no day is known to cause.
- Each arrow has its own number, even if two join the same people. An arrow that's too short to fit
  is still left out, but its number and its teacher's tag stay.
- Arrows of imitation and numbers' strings pass behind the followed applicant's ring. An arrow whose head
  would be lost there runs straight to or from the ring's edge instead, and is lengthened if it has to be.
  The goats' heading and stare, and a teacher's ring and string, may still show inside it.
- The stamp is whole, and never covers the borrower, their tag or the caption. It lands on the side
  away from the manager, unless it would cover a tagged teacher's head or ring there. It then takes the
  nearest place that's clear of them all, and of their bodies, their tags and the arrows if it can. If no
  place is clear, it stays. Each frame decides afresh, so in a film it can jump, and it's back by 17:04.
- A file lists habits by tick and then by step, so two in the same minute may be out of step order.
