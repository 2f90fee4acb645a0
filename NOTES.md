# Notes

## Open questions
- **Can the goats be "normal" while one of their habits is still eccentric?** The program takes
  "normal" to mean closest to average, as the manager does. That nearly always means that all their
  habits are on the panels. But they're also approved if every applicant who lacks an eccentric
  habit lacks enough popular ones to be as far from average. Refusing them then would break the
  spec's rule for the manager, so they get their mortgage. It's very rare, but seed 10006758 does
  it: only 133 of 271 believe in threes, so APPROVED is stamped beside a blue panel.
- **What if several are equally close to average?** The spec doesn't say. The manager approves them
  all, so the goats may share their success with their imitators.
- **Do the goats count as "people"?** The bank thinks so. They count as one borrower, both in the
  manager's average and in the panels' majority.
- **Should the notice show every line of the minutes?** It shows the latest. On about one day in
  fifteen two lines share a tick, and one of them is in no frame. Lines could wait their turn
  instead, but then the notice would lag behind the hall.

## Rules that must always hold
1. Every habit starts with something that a goat really did.
2. Nobody picks up a habit without seeing someone do it. Nobody sees through a column.
3. Applicants copy whoever looks most confident, and nobody looks as confident as the goats.
4. The manager approves whoever is closest to average, and nobody else. Goats who have made all
   their habits normal are never refused. Goats with an eccentric habit are refused if anyone obeys
   the panels without it, and some seeds do end in refusal.
5. Each panel shows what most of the hall believes at that moment.
6. Nobody gets lost in the crowd, and people only ever stack in threes.
7. The same seed always gives the same day.
8. The card and the minutes tell only what really happened.

## Other rules
- A glance carries 5.2 m in any direction. The ten columns block it. People, plants and furniture don't.
- Nobody gives up a habit, so a panel that has changed stays changed.
- The blue panels show what people do for want of any idea. Those aren't habits, and don't spread.
- A borrower's behaviour is the set of habits that they've taken up, and not what they happen to be
  doing at five o'clock. The distance from average is Euclidean, with every habit weighed alike.
- The form is always the goats' first mistake. The seed decides when the others come, and on a few
  days one never does.
- Nobody learns anything after the manager has decided.
- A three stands on the furniture if the one at the bottom believes in it.
- An arrow follows its two people for eight ticks, wherever they go after the glance. It's left out
  while their heads are too close together in the picture for it to fit.
- The top goat stares at one applicant at a time. The dashed line shows only while they're in sight.
- A frame is 16:9, and from 16 to 7,680 pixels wide. A film always has the first tick and the last.
