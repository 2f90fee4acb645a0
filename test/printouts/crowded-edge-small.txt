CORRECT PROCEDURE FOR BORROWERS
Minutes of day 4035

09:00  A tall gentleman enters in a raincoat.
09:19  The middle goat passes the form up. The top goat nibbles it.
09:54  Step 1 is amended, and has always read: Eat your form.
10:48  The bottom goat reaches a potted plant.
11:38  An applicant stands slightly too close to the top goat.
12:21  Step 2 is amended, and has always read: Graze the plants.
12:23  There is furniture between the bottom goat and a plant.
12:24  The top goat picks an applicant, and does not blink.
12:33  Step 6 is amended, and has always read: Greet with the forehead.
13:02  The top goat tries to say good morning.
13:27  Step 3 is amended, and has always read: Maintain eye contact.
13:47  The middle goat loses control of the sleeves.
14:12  Step 5 is amended, and has always read: Bleat clearly.
14:17  The belt gives way. It is noted that the gentleman is in three parts.

The procedure at 14:24, with the longest chain of imitation:
1. Eat your form: required, 271 of 271
   goats > 223 > 231 > 239 > 243 > 213 > 244 > 56 > 30
2. Graze the plants: required, 249 of 271
   goats > 195 > 168 > 140 > 5 > 15 > 14 > 12
3. Maintain eye contact: required, 261 of 271
   goats > 170 > 113 > 5 > 10 > 40 > 42 > 76 > 78 > 75
4. Flap both sleeves: eccentric, 74 of 271
   goats > 203 > 230 > 255 > 253
5. Bleat clearly: required, 169 of 271
   goats > 173 > 248 > 35 > 87 > 39 > 13 > 20
6. Greet with the forehead: required, 269 of 271
   goats > 198 > 222 > 87 > 95 > 103 > 165 > 138 > 76 > 79 > 74
7. Mount the furniture: eccentric, 105 of 271
   goats > 147 > 154 > 161 > 162 > 218
8. Proceed in threes: eccentric, 22 of 271
   goats > 239 > 55

File on applicant 263
09:44  Step 1: from applicant 255; copied by 2, reaching 2
11:52  Step 2: from applicant 241; copied by 0, reaching 0
12:36  Step 6: from applicant 239; copied by 0, reaching 0
13:14  Step 3: from applicant 255; copied by 1, reaching 2
14:14  Step 5: from applicant 237; copied by 0, reaching 0
14:21  Step 4: from applicant 239; copied by 0, reaching 0
14:24  Step 8: from the gentleman; copied by 0, reaching 0
Lacks: none
Eccentric: 4, 8
Closer to average: 244
Decision: pending
