CORRECT PROCEDURE FOR BORROWERS
Minutes of day 16

09:00  A tall gentleman enters in a raincoat.
09:18  The middle goat passes the form up. The top goat nibbles it.
09:53  Step 1 is amended, and has always read: Eat your form.
10:45  The bottom goat reaches a potted plant.
11:05  The top goat tries to say good morning.
11:40  Step 5 is amended, and has always read: Bleat clearly.
12:28  Step 2 is amended, and has always read: Graze the plants.
12:47  The top goat picks an applicant, and does not blink.
12:53  There is furniture between the bottom goat and a plant.
13:17  An applicant stands slightly too close to the top goat.
13:54  Step 3 is amended, and has always read: Maintain eye contact.
14:11  Step 6 is amended, and has always read: Greet with the forehead.
14:41  The belt gives way. It is noted that the gentleman is in three parts.
15:00  Step 7 is amended, and has always read: Mount the furniture.
15:30  The manager will see the gentleman now.
15:53  Step 8 is amended, and has always read: Proceed in threes.
15:58  The middle goat loses control of the sleeves.
16:46  Step 4 is amended, and has always read: Flap both sleeves.
17:00  APPROVED: the gentleman, and 126 applicants no less normal.

The procedure at 17:00, with the longest chain of imitation:
1. Eat your form: required, 271 of 271
   goats > 93 > 66 > 42 > 17 > 25 > 83 > 27
2. Graze the plants: required, 271 of 271
   goats > 173 > 167 > 6 > 42 > 53 > 78 > 106 > 99 > 101
3. Maintain eye contact: required, 268 of 271
   goats > 231 > 226 > 223 > 114 > 88 > 119 > 123 > 131 > 190 > 166 > 194
4. Flap both sleeves: required, 199 of 271
   goats > 181 > 211 > 239 > 215 > 2
5. Bleat clearly: required, 271 of 271
   goats > 168 > 85 > 7 > 13 > 18 > 25 > 23
6. Greet with the forehead: required, 271 of 271
   goats > 210 > 203 > 196 > 61 > 41 > 48 > 109 > 84 > 85
7. Mount the furniture: required, 184 of 271
   goats > 216 > 185 > 218 > 58 > 266 > 265 > 263 > 257 > 254 > 261
8. Proceed in threes: required, 145 of 271
   goats > 186 > 211 > 204 > 230 > 258 > 252 > 116

File on applicant 107
09:53  Step 1: from applicant 104; copied by 0, reaching 0
12:30  Step 5: from applicant 108; copied by 0, reaching 0
14:15  Step 3: from applicant 79; copied by 0, reaching 0
14:51  Step 6: from applicant 101; copied by 0, reaching 0
15:05  Step 2: from applicant 78; copied by 2, reaching 2
16:58  Step 7: from applicant 165; copied by 0, reaching 0
Lacks: 4, 8
Eccentric: none
Closer to average: 206
Decision: REFUSED
