CORRECT PROCEDURE FOR BORROWERS
Minutes of day 68

09:00  A tall gentleman enters in a raincoat.
09:20  The middle goat passes the form up. The top goat nibbles it.
09:55  Step 1 is amended, and has always read: Eat your form.
10:30  The bottom goat reaches a potted plant.
11:20  The top goat tries to say good morning.
12:02  Step 5 is amended, and has always read: Bleat clearly.
12:05  The top goat picks an applicant, and does not blink.
12:56  There is furniture between the bottom goat and a plant.
12:56  Step 3 is amended, and has always read: Maintain eye contact.
13:04  The middle goat loses control of the sleeves.
13:20  Step 2 is amended, and has always read: Graze the plants.
13:59  Step 4 is amended, and has always read: Flap both sleeves.
14:38  The belt gives way. It is noted that the gentleman is in three parts.
15:12  Step 7 is amended, and has always read: Mount the furniture.
15:30  The manager will see the gentleman now.
15:32  Step 8 is amended, and has always read: Proceed in threes.
17:00  APPROVED: the gentleman, and 140 applicants no less normal.
17:25  Secure your own key before helping others.
17:50  The gentleman takes possession of the property, and eats the mortgage.

The procedure at 18:20, with the longest chain of imitation:
1. Eat your form: required, 271 of 271
   goats > 220 > 195 > 170 > 177 > 152 > 160 > 187 > 56
2. Graze the plants: required, 271 of 271
   goats > 264 > 238 > 229 > 222 > 87 > 95 > 102 > 133 > 190 > 191
3. Maintain eye contact: required, 271 of 271
   goats > 229 > 224 > 248 > 87 > 91 > 67 > 75 > 137 > 136 > 78 > 77
4. Flap both sleeves: required, 271 of 271
   goats > 197 > 223 > 88 > 67 > 41 > 14 > 22 > 27 > 84
5. Bleat clearly: required, 271 of 271
   goats > 247 > 87 > 62 > 37 > 12 > 19 > 85 > 82
6. Greet with the forehead: never thought of
7. Mount the furniture: required, 228 of 271
   goats > 201 > 208 > 182 > 184 > 246 > 58 > 266 > 259 > 253 > 116
8. Proceed in threes: required, 147 of 271
   goats > 197 > 227 > 253 > 258 > 251

File on applicant 7
09:48  Step 1: from applicant 111; copied by 0, reaching 0
12:08  Step 5: from applicant 38; copied by 0, reaching 0
12:52  Step 3: from applicant 59; copied by 4, reaching 20
13:48  Step 2: from applicant 35; copied by 0, reaching 0
14:18  Step 4: from applicant 38; copied by 2, reaching 2
15:41  Step 8: from applicant 143; copied by 0, reaching 0
Lacks: 7
Eccentric: none
Closer to average: 228
Decision: REFUSED
