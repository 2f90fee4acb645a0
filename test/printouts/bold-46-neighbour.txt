CORRECT PROCEDURE FOR BORROWERS
Minutes of day 3, with applicant 46 feeling bold

09:00  A tall gentleman enters in a raincoat.
09:22  The middle goat passes the form up. The top goat nibbles it.
09:59  Step 1 is amended, and has always read: Eat your form.
10:47  The bottom goat reaches a potted plant.
11:22  The top goat tries to say good morning.
12:01  There is furniture between the bottom goat and a plant.
12:04  Step 5 is amended, and has always read: Bleat clearly.
12:12  Step 2 is amended, and has always read: Graze the plants.
12:41  The top goat picks an applicant, and does not blink.
12:56  An applicant stands slightly too close to the top goat.
13:16  Step 7 is amended, and has always read: Mount the furniture.
13:42  Step 6 is amended, and has always read: Greet with the forehead.
14:02  The middle goat loses control of the sleeves.
14:34  Step 3 is amended, and has always read: Maintain eye contact.
14:41  The belt gives way. It is noted that the gentleman is in three parts.
15:00  Step 4 is amended, and has always read: Flap both sleeves.
15:30  The manager will see the gentleman now.

The procedure at 15:30, with the longest chain of imitation:
1. Eat your form: required, 271 of 271
   goats > 221 > 228 > 233 > 208 > 182 > 188 > 218 > 245
2. Graze the plants: required, 236 of 271
   goats > 221 > 88 > 95 > 100 > 76 > 137 > 109
3. Maintain eye contact: required, 152 of 271
   goats > 252 > 222 > 88 > 95 > 105 > 80 > 136 > 112 > 82 > 23
4. Flap both sleeves: required, 183 of 271
   goats > 261 > 231 > 200 > 169 > 35 > 10 > 9
5. Bleat clearly: required, 271 of 271
   goats > 60 > 34 > 9 > 139 > 23 > 24 > 22
6. Greet with the forehead: required, 264 of 271
   goats > 228 > 195 > 61 > 68 > 93 > 98 > 107 > 81 > 111 > 82
7. Mount the furniture: required, 187 of 271
   goats > 254 > 260 > 264 > 238 > 29 > 3 > 2
8. Proceed in threes: eccentric, 95 of 271
   goats > 28 > 1 > 212 > 185 > 159 > 34

File on applicant 45
10:11  Step 1: from applicant 46; copied by 0, reaching 0
13:17  Step 5: from applicant 46; copied by 0, reaching 0
14:42  Step 6: from applicant 46; copied by 0, reaching 0
Lacks: 2, 3, 4, 7
Eccentric: none
Closer to average: 240
Decision: pending
