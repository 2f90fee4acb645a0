CORRECT PROCEDURE FOR BORROWERS
Minutes of day 200442, with applicant 175 feeling bold

09:00  A tall gentleman enters in a raincoat.
09:19  The middle goat passes the form up. The top goat nibbles it.
09:53  Step 1 is amended, and has always read: Eat your form.
10:48  The bottom goat reaches a potted plant.
11:08  An applicant stands slightly too close to the top goat.
11:49  Step 6 is amended, and has always read: Greet with the forehead.
11:59  The middle goat loses control of the sleeves.

The procedure at 12:28, with the longest chain of imitation:
1. Eat your form: required, 271 of 271
   goats > 223 > 229 > 237 > 212 > 188 > 218 > 30 > 56
2. Graze the plants: eccentric, 125 of 271
   goats > 169 > 194 > 231 > 238 > 28
3. Maintain eye contact: never thought of
4. Flap both sleeves: eccentric, 82 of 271
   goats > 247 > 5 > 10
5. Bleat clearly: never thought of
6. Greet with the forehead: required, 264 of 271
   goats > 167 > 58 > 38 > 66 > 74 > 103 > 130 > 129
7. Mount the furniture: never thought of
8. Proceed in threes: never thought of

File on applicant 175
10:03  Step 1: from applicant 201; copied by 14, reaching 14
10:53  Step 2: from the gentleman; copied by 16, reaching 16
11:22  Step 6: from applicant 169; copied by 16, reaching 35
12:11  Step 4: from applicant 168; copied by 24, reaching 24
Lacks: none
Eccentric: 2, 4
Closer to average: 214
Decision: pending
