CORRECT PROCEDURE FOR BORROWERS
Minutes of day 11, with applicant 73 feeling bold

09:00  A tall gentleman enters in a raincoat.
09:19  The middle goat passes the form up. The top goat nibbles it.
09:57  Step 1 is amended, and has always read: Eat your form.
10:31  The bottom goat reaches a potted plant.
11:21  The middle goat loses control of the sleeves.
12:12  Step 4 is amended, and has always read: Flap both sleeves.
12:20  Step 2 is amended, and has always read: Graze the plants.
12:27  The top goat picks an applicant, and does not blink.
12:57  There is furniture between the bottom goat and a plant.
13:09  An applicant stands slightly too close to the top goat.
13:24  Step 3 is amended, and has always read: Maintain eye contact.
14:05  Step 6 is amended, and has always read: Greet with the forehead.
14:09  The belt gives way. It is noted that the gentleman is in three parts.
15:04  Step 8 is amended, and has always read: Proceed in threes.
15:30  The manager will see the gentleman now.
15:34  Step 7 is amended, and has always read: Mount the furniture.
16:32  The top goat tries to say good morning.
17:00  REFUSED: the gentleman. The manager approves 142 applicants instead.
17:25  Secure your own key before helping others.
17:50  Floor lighting guides the gentleman to the exit. The procedure remains in force.

The procedure at 18:20, with the longest chain of imitation:
1. Eat your form: required, 271 of 271
   goats > 58 > 65 > 72 > 44 > 17 > 21 > 24
2. Graze the plants: required, 250 of 271
   goats > 199 > 221 > 88 > 96 > 106 > 136 > 138 > 81
3. Maintain eye contact: required, 270 of 271
   goats > 255 > 225 > 222 > 61 > 40 > 13 > 21 > 83 > 85 > 111
4. Flap both sleeves: required, 271 of 271
   goats > 62 > 39 > 47 > 22 > 83 > 25 > 51
5. Bleat clearly: eccentric, 46 of 271
   goats > 12 > 40 > 37
6. Greet with the forehead: required, 271 of 271
   goats > 233 > 230 > 223 > 41 > 63 > 93 > 96 > 132 > 191 > 166
7. Mount the furniture: required, 171 of 271
   goats > 210 > 189 > 58 > 57 > 266 > 261 > 256 > 254
8. Proceed in threes: required, 246 of 271
   goats > 206 > 200 > 229 > 196 > 60 > 37 > 11 > 17 > 24 > 53 > 52

File on applicant 73
09:53  Step 1: from applicant 97; copied by 3, reaching 3
12:21  Step 4: from applicant 65; copied by 13, reaching 13
13:49  Step 2: from applicant 42; copied by 0, reaching 0
14:06  Step 3: from applicant 46; copied by 25, reaching 25
15:18  Step 6: from applicant 52; copied by 22, reaching 22
Lacks: 7, 8
Eccentric: none
Closer to average: 246
Decision: REFUSED
