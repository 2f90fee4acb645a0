CORRECT PROCEDURE FOR BORROWERS
Minutes of day 11

09:00  A tall gentleman enters in a raincoat.
09:19  The middle goat passes the form up. The top goat nibbles it.
09:57  Step 1 is amended, and has always read: Eat your form.
10:31  The bottom goat reaches a potted plant.
11:21  The middle goat loses control of the sleeves.
12:11  Step 4 is amended, and has always read: Flap both sleeves.
12:14  Step 2 is amended, and has always read: Graze the plants.
12:27  The top goat picks an applicant, and does not blink.
12:57  There is furniture between the bottom goat and a plant.
13:09  An applicant stands slightly too close to the top goat.
13:24  Step 3 is amended, and has always read: Maintain eye contact.
14:13  The belt gives way. It is noted that the gentleman is in three parts.
14:39  Step 6 is amended, and has always read: Greet with the forehead.
15:05  Step 8 is amended, and has always read: Proceed in threes.
15:19  Step 7 is amended, and has always read: Mount the furniture.
15:30  The manager will see the gentleman now.
16:31  The top goat tries to say good morning.
17:00  REFUSED: the gentleman. The manager approves 150 applicants instead.
17:25  Secure your own key before helping others.
17:50  Floor lighting guides the gentleman to the exit. The procedure remains in force.

The procedure at 18:20, with the longest chain of imitation:
1. Eat your form: required, 271 of 271
   goats > 58 > 65 > 72 > 44 > 17 > 21 > 24
2. Graze the plants: required, 271 of 271
   goats > 199 > 221 > 88 > 89 > 96 > 102 > 76 > 81 > 54
3. Maintain eye contact: required, 270 of 271
   goats > 255 > 229 > 222 > 89 > 63 > 38 > 12 > 16 > 24 > 85 > 27
4. Flap both sleeves: required, 271 of 271
   goats > 228 > 234 > 206 > 180 > 188 > 162 > 220
5. Bleat clearly: eccentric, 47 of 271
   goats > 149 > 155 > 35
6. Greet with the forehead: required, 271 of 271
   goats > 212 > 183 > 159 > 152 > 147 > 171 > 34 > 37 > 65 > 93 > 121 > 124 > 98
7. Mount the furniture: required, 198 of 271
   goats > 209 > 187 > 220 > 58 > 56 > 267 > 261 > 255 > 250
8. Proceed in threes: required, 264 of 271
   goats > 204 > 198 > 227 > 250 > 90 > 120 > 126 > 134 > 104
