# Notes

## Open questions
- **What if several are equally close to average?** The spec doesn't say. The manager approves them
  all, so the goats may share their success with their imitators.
- **Do the goats count as "people"?** The bank thinks so. They count as one borrower, both in the
  manager's average and in the panels' majority.

## Rules that must always hold
1. Every habit starts with something that a goat really did.
2. Nobody picks up a habit without seeing someone do it. Nobody sees through a column.
3. Applicants copy whoever looks most confident, and nobody looks as confident as the goats.
4. The manager approves whoever is closest to average, and nobody else. Goats who have made all
   their habits normal are never refused, and some seeds do end in refusal.
5. Each panel shows what most of the hall believes at that moment.
6. Nobody gets lost in the crowd, and people only ever stack in threes.
7. The same seed always gives the same day.
