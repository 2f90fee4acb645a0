CORRECT PROCEDURE FOR BORROWERS
Minutes of day 3, with applicant 270 feeling bold

09:00  A tall gentleman enters in a raincoat.
09:22  The middle goat passes the form up. The top goat nibbles it.
09:59  Step 1 is amended, and has always read: Eat your form.
10:47  The bottom goat reaches a potted plant.

The procedure at 11:10, with the longest chain of imitation:
1. Eat your form: required, 257 of 271
   goats > 223 > 231 > 239 > 208 > 184 > 244 > 30
2. Graze the plants: eccentric, 33 of 271
   goats > 198 > 168
3. Maintain eye contact: never thought of
4. Flap both sleeves: never thought of
5. Bleat clearly: never thought of
6. Greet with the forehead: never thought of
7. Mount the furniture: never thought of
8. Proceed in threes: never thought of

File on the gentleman
09:22  Step 1: own idea; copied by 19, reaching 256
10:47  Step 2: own idea; copied by 21, reaching 32
Lacks: none
Eccentric: 2
Closer to average: 224
Decision: pending
