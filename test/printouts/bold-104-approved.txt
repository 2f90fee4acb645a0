CORRECT PROCEDURE FOR BORROWERS
Minutes of day 26, with applicant 104 feeling bold

09:00  A tall gentleman enters in a raincoat.
09:22  The middle goat passes the form up. The top goat nibbles it.
09:59  Step 1 is amended, and has always read: Eat your form.
10:31  The bottom goat reaches a potted plant.
11:26  The top goat picks an applicant, and does not blink.
11:36  Step 2 is amended, and has always read: Graze the plants.
12:02  Step 3 is amended, and has always read: Maintain eye contact.
12:20  There is furniture between the bottom goat and a plant.
12:32  The middle goat loses control of the sleeves.
13:19  An applicant stands slightly too close to the top goat.
13:28  Step 4 is amended, and has always read: Flap both sleeves.
13:28  The top goat tries to say good morning.
14:26  Step 5 is amended, and has always read: Bleat clearly.
14:32  The belt gives way. It is noted that the gentleman is in three parts.
15:30  The manager will see the gentleman now.
15:43  Step 6 is amended, and has always read: Greet with the forehead.
15:45  Step 7 is amended, and has always read: Mount the furniture.
16:39  Step 8 is amended, and has always read: Proceed in threes.
17:00  APPROVED: the gentleman, and 113 applicants no less normal.
17:25  Secure your own key before helping others.
17:50  The gentleman takes possession of the property, and eats the mortgage.

The procedure at 18:20, with the longest chain of imitation:
1. Eat your form: required, 271 of 271
   goats > 84 > 32 > 39 > 47 > 49 > 110 > 50 > 26
2. Graze the plants: required, 271 of 271
   goats > 200 > 230 > 236 > 210 > 216 > 31
3. Maintain eye contact: required, 270 of 271
   goats > 39 > 68 > 73 > 81 > 165 > 192 > 133
4. Flap both sleeves: required, 267 of 271
   goats > 44 > 50 > 110 > 137 > 104 > 102 > 77 > 76
5. Bleat clearly: required, 271 of 271
   goats > 62 > 87 > 170 > 177 > 180 > 185 > 161 > 218 > 162
6. Greet with the forehead: required, 246 of 271
   goats > 69 > 62 > 35 > 196 > 172 > 178 > 209 > 236 > 241 > 2 > 4 > 3
7. Mount the furniture: required, 242 of 271
   goats > 39 > 14 > 18 > 26 > 83 > 166 > 104 > 96 > 91 > 90 > 116
8. Proceed in threes: required, 142 of 271
   goats > 44 > 67 > 91 > 90 > 95 > 123 > 118 > 117
