CORRECT PROCEDURE FOR BORROWERS
Minutes of day 3, with applicant 264 feeling bold

09:00  A tall gentleman enters in a raincoat.
09:22  The middle goat passes the form up. The top goat nibbles it.
09:59  Step 1 is amended, and has always read: Eat your form.

The procedure at 10:15, with the longest chain of imitation:
1. Eat your form: required, 210 of 271
   goats > 89 > 61 > 84 > 3 > 4
2. Graze the plants: never thought of
3. Maintain eye contact: never thought of
4. Flap both sleeves: never thought of
5. Bleat clearly: never thought of
6. Greet with the forehead: never thought of
7. Mount the furniture: never thought of
8. Proceed in threes: never thought of

File on applicant 264
10:09  Step 1: from applicant 238; copied by 0, reaching 0
Lacks: none
Eccentric: none
Closer to average: 0
Decision: pending
