# Notes

## Rules that must always hold
1. Every habit starts with something that a goat really did.
2. Nobody picks up a habit without seeing someone do it. Nobody sees through a column.
3. Applicants copy whoever looks most confident, and nobody looks as confident as the goats. A bold
   applicant looks ten times as confident as they otherwise would, and has no other advantage. Nobody
   shares it, even in a three.
4. The manager approves whoever is closest to average, and nobody else, so a borrower is approved exactly
   when their file says that nobody is closer. Goats who have made all their habits normal are never
   refused. Goats with an eccentric habit are refused if anyone obeys the panels without it, and some
   seeds do end in refusal.
5. Each panel shows what most of the hall believes at that moment.
6. Nobody gets lost in the crowd, and people only ever stack in threes.
7. The same seed and the same bold applicant, or none, always give the same day, whoever is followed.
   The frames, the minutes and the file are all of that day.
8. The card, the minutes and the file tell only what has really happened by then, and only of the borrower
   to whom it happened. That includes the tags, the check marks and the stamp.
9. Any borrower can be followed at any tick of any day, without a crash, and with every tag that's due.
10. Films never mix, even when they're started together.

## Other rules
- "Normal" means closest to average, and all who tie for that are approved. Very rarely, as on seed
  10006758, that's true of goats who still have an eccentric habit, and they're approved beside a blue
  panel.
- A borrower's behaviour is the set of habits that they've taken up, and not what they happen to be
  doing at five o'clock. The distance from average is Euclidean, with every habit weighed alike.
- The goats count as one borrower, both in the manager's average and in the panels' majority.
- The notice shows only the latest line of the minutes, even if two share a tick.
- The blue panels show what people do for want of any idea. Those aren't habits, and don't spread.
- The form is always the goats' first mistake. The seed decides when the others come, and on a few
  days one never does.
- A three stands on the furniture if the one at the bottom believes in it.
- An arrow follows its two people for eight ticks, wherever they go after the glance. It's left out
  while their heads are too close together in the picture for it to fit.
- The top goat stares at one applicant at a time. The dashed line shows only while they're in sight.
- A frame is 16:9, and from 16 to 7,680 pixels wide. A film always has the first tick and the last.
- A film whose folder is moved or renamed goes on being saved in it. If the folder is removed, the film fails.
- A film that's killed may leave a hidden, half-saved frame. The next film in that folder removes it.

### Following a borrower
- WHO is `goats` in lower case, or digits alone. `007` is applicant 7, and `0` and `+7` are refused.
- The close-up centres on the middle of the borrower's own body, on whatever they stand or ride. It
  shows nothing beyond the ordinary view. Whatever stands in front of them there still does.
- A close-up keeps the goats' heading, their stare, the floor lighting and everyone's stains.
- Nothing hides the borrower's tag, and an applicant's ring shows even when they're behind something.
- A teacher is out of view when the middle of their head is. If the window's edge has no room for their
  tag, it takes the nearest free place.
- The gentleman's raincoat is in view if a patch of it or its lining, about six pixels square on a card
  1,920 wide, is in the window. His hooves don't count. His tag leaves about 30 such pixels for its string,
  and goes a little farther if that lets the string be seen. If the whole raincoat is behind something,
  the string leads to where it is.
- The caption keeps its corner, even over a teacher.
- Labels overlap only if the whole window has no room for one, which no day is known to cause.
- Each arrow has its own number, even if two join the same people. An arrow that's too short to fit
  is still left out, but its number and its teacher's tag stay.
- An arrow whose head would be lost behind the followed applicant's ring runs straight to or from the
  ring's edge instead, and is lengthened if it has to be. The goats' heading and stare, and a teacher's
  ring and string, may still show inside it.
- The stamp is whole, and never covers the borrower, their tag or the caption. It lands on the side
  away from the manager, unless it would cover a tagged teacher's head or ring there. It then takes the
  nearest place that's clear of them all, and of their bodies, their tags and the arrows if it can. If no
  place is clear, it stays. Each frame decides afresh, so in a film it can jump, and it's back by 17:04.
- A file lists habits by tick and then by step, so two in the same minute may be out of step order.
