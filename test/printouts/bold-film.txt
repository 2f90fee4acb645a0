CORRECT PROCEDURE FOR BORROWERS
Minutes of day 11, with applicant 79 feeling bold

09:00  A tall gentleman enters in a raincoat.
09:19  The middle goat passes the form up. The top goat nibbles it.
09:57  Step 1 is amended, and has always read: Eat your form.
10:31  The bottom goat reaches a potted plant.
11:21  The middle goat loses control of the sleeves.
12:12  Step 2 is amended, and has always read: Graze the plants.
12:12  Step 4 is amended, and has always read: Flap both sleeves.
12:27  The top goat picks an applicant, and does not blink.
12:57  There is furniture between the bottom goat and a plant.
13:09  An applicant stands slightly too close to the top goat.
13:16  Step 3 is amended, and has always read: Maintain eye contact.
14:09  The belt gives way. It is noted that the gentleman is in three parts.
14:31  Step 6 is amended, and has always read: Greet with the forehead.
15:18  Step 8 is amended, and has always read: Proceed in threes.
15:30  The manager will see the gentleman now.
16:02  Step 7 is amended, and has always read: Mount the furniture.
16:32  The top goat tries to say good morning.
17:00  REFUSED: the gentleman. The manager approves 120 applicants instead.
17:25  Secure your own key before helping others.
17:50  Floor lighting guides the gentleman to the exit. The procedure remains in force.

The procedure at 18:20, with the longest chain of imitation:
1. Eat your form: required, 271 of 271
   goats > 58 > 65 > 72 > 44 > 17 > 21 > 24
2. Graze the plants: required, 261 of 271
   goats > 170 > 140 > 5 > 37 > 44 > 48 > 78 > 79
3. Maintain eye contact: required, 271 of 271
   goats > 226 > 222 > 60 > 40 > 48 > 24 > 85 > 86
4. Flap both sleeves: required, 270 of 271
   goats > 221 > 33 > 41 > 48 > 24 > 84 > 85
5. Bleat clearly: eccentric, 48 of 271
   goats > 11 > 12 > 20
6. Greet with the forehead: required, 271 of 271
   goats > 205 > 200 > 196 > 60 > 39 > 41 > 48 > 50 > 79 > 72
7. Mount the furniture: required, 170 of 271
   goats > 205 > 198 > 199 > 171 > 87 > 83 > 24 > 16 > 14 > 18
8. Proceed in threes: required, 219 of 271
   goats > 204 > 230 > 261 > 257 > 250 > 90 > 98 > 101 > 131 > 134 > 133
