CORRECT PROCEDURE FOR BORROWERS
Minutes of day 3850

09:00  A tall gentleman enters in a raincoat.
09:23  The middle goat passes the form up. The top goat nibbles it.
09:53  Step 1 is amended, and has always read: Eat your form.
10:36  The bottom goat reaches a potted plant.
11:26  An applicant stands slightly too close to the top goat.
11:59  The middle goat loses control of the sleeves.
12:03  Step 6 is amended, and has always read: Greet with the forehead.
12:50  Step 4 is amended, and has always read: Flap both sleeves.
12:56  There is furniture between the bottom goat and a plant.
13:08  The top goat tries to say good morning.

The procedure at 13:16, with the longest chain of imitation:
1. Eat your form: required, 271 of 271
   goats > 196 > 172 > 180 > 188 > 217 > 56 > 30
2. Graze the plants: eccentric, 118 of 271
   goats > 93 > 66 > 36 > 7 > 140
3. Maintain eye contact: never thought of
4. Flap both sleeves: required, 259 of 271
   goats > 117 > 90 > 86 > 197 > 204 > 211 > 216 > 3
5. Bleat clearly: eccentric, 20 of 271
   goats > 77
6. Greet with the forehead: required, 270 of 271
   goats > 224 > 232 > 239 > 214 > 244 > 3 > 30
7. Mount the furniture: eccentric, 31 of 271
   goats > 107 > 76 > 41
8. Proceed in threes: never thought of

File on applicant 131
10:09  Step 1: from applicant 125; copied by 0, reaching 0
10:52  Step 2: from the gentleman; copied by 0, reaching 0
12:24  Step 4: from the gentleman; copied by 0, reaching 0
13:09  Step 7: from applicant 191; copied by 0, reaching 0
13:12  Step 6: from applicant 101; copied by 0, reaching 0
13:13  Step 5: from the gentleman; copied by 0, reaching 0
Lacks: none
Eccentric: 2, 5, 7
Closer to average: 258
Decision: pending
