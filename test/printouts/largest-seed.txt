CORRECT PROCEDURE FOR BORROWERS
Minutes of day 18446744073709551615

09:00  A tall gentleman enters in a raincoat.
09:18  The middle goat passes the form up. The top goat nibbles it.
09:52  Step 1 is amended, and has always read: Eat your form.
10:47  The bottom goat reaches a potted plant.
11:07  The middle goat loses control of the sleeves.
11:42  Step 4 is amended, and has always read: Flap both sleeves.
11:58  Step 2 is amended, and has always read: Graze the plants.
12:14  There is furniture between the bottom goat and a plant.
12:28  An applicant stands slightly too close to the top goat.
13:04  The top goat tries to say good morning.
13:13  Step 6 is amended, and has always read: Greet with the forehead.
13:54  Step 7 is amended, and has always read: Mount the furniture.
14:01  Step 5 is amended, and has always read: Bleat clearly.
14:22  The belt gives way. It is noted that the gentleman is in three parts.
15:30  The manager will see the gentleman now.
15:41  Step 8 is amended, and has always read: Proceed in threes.
16:08  The top goat picks an applicant, and does not blink.
16:57  Step 3 is amended, and has always read: Maintain eye contact.

The procedure at 16:59, with the longest chain of imitation:
1. Eat your form: required, 271 of 271
   goats > 86 > 60 > 36 > 10 > 16 > 14 > 21
2. Graze the plants: required, 271 of 271
   goats > 140 > 4 > 38 > 64 > 91 > 99 > 133 > 135
3. Maintain eye contact: required, 150 of 271
   goats > 10 > 16 > 47 > 52 > 26
4. Flap both sleeves: required, 271 of 271
   goats > 32 > 62 > 92 > 100 > 131 > 132 > 134
5. Bleat clearly: required, 271 of 271
   goats > 249 > 114 > 92 > 99 > 74 > 52 > 23 > 21
6. Greet with the forehead: required, 271 of 271
   goats > 222 > 87 > 93 > 65 > 71 > 52 > 54 > 82
7. Mount the furniture: required, 271 of 271
   goats > 200 > 172 > 150 > 142 > 113 > 54 > 23 > 15 > 10 > 8
8. Proceed in threes: required, 144 of 271
   goats > 235 > 202 > 171 > 145 > 6

File on applicant 1
10:08  Step 1: from applicant 29; copied by 0, reaching 0
11:56  Step 2: from applicant 210; copied by 3, reaching 3
11:58  Step 4: from applicant 210; copied by 0, reaching 0
13:04  Step 6: from applicant 240; copied by 0, reaching 0
13:07  Step 7: from applicant 240; copied by 2, reaching 3
14:23  Step 5: from applicant 243; copied by 0, reaching 0
15:20  Step 8: from applicant 31; copied by 0, reaching 0
Lacks: 3
Eccentric: none
Closer to average: 150
Decision: pending
