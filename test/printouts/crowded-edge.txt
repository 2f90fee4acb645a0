CORRECT PROCEDURE FOR BORROWERS
Minutes of day 3077

09:00  A tall gentleman enters in a raincoat.
09:19  The middle goat passes the form up. The top goat nibbles it.
09:55  Step 1 is amended, and has always read: Eat your form.
10:54  The bottom goat reaches a potted plant.
11:14  An applicant stands slightly too close to the top goat.
11:41  The top goat picks an applicant, and does not blink.

The procedure at 11:46, with the longest chain of imitation:
1. Eat your form: required, 271 of 271
   goats > 115 > 91 > 66 > 42 > 48 > 18 > 10 > 17
2. Graze the plants: eccentric, 69 of 271
   goats > 196 > 169 > 32
3. Maintain eye contact: eccentric, 11 of 271
   goats > 59
4. Flap both sleeves: never thought of
5. Bleat clearly: never thought of
6. Greet with the forehead: eccentric, 104 of 271
   goats > 227 > 232 > 266 > 56
7. Mount the furniture: never thought of
8. Proceed in threes: never thought of

File on applicant 88
09:34  Step 1: from applicant 86; copied by 0, reaching 0
11:42  Step 6: from applicant 59; copied by 0, reaching 0
11:44  Step 3: from the gentleman; copied by 0, reaching 0
Lacks: none
Eccentric: 3, 6
Closer to average: 262
Decision: pending
