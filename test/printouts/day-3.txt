CORRECT PROCEDURE FOR BORROWERS
Minutes of day 3

09:00  A tall gentleman enters in a raincoat.
09:22  The middle goat passes the form up. The top goat nibbles it.
09:59  Step 1 is amended, and has always read: Eat your form.
10:47  The bottom goat reaches a potted plant.
11:22  The top goat tries to say good morning.
11:57  Step 5 is amended, and has always read: Bleat clearly.
12:01  There is furniture between the bottom goat and a plant.
12:40  Step 2 is amended, and has always read: Graze the plants.
12:41  The top goat picks an applicant, and does not blink.
12:56  An applicant stands slightly too close to the top goat.
13:18  Step 7 is amended, and has always read: Mount the furniture.
13:29  Step 3 is amended, and has always read: Maintain eye contact.
14:02  The middle goat loses control of the sleeves.
14:09  Step 6 is amended, and has always read: Greet with the forehead.
14:41  The belt gives way. It is noted that the gentleman is in three parts.
15:02  Step 4 is amended, and has always read: Flap both sleeves.
15:30  The manager will see the gentleman now.
15:46  Step 8 is amended, and has always read: Proceed in threes.
17:00  APPROVED: the gentleman, and 265 applicants no less normal.
17:25  Secure your own key before helping others.
17:50  The gentleman takes possession of the property, and eats the mortgage.

The procedure at 18:20, with the longest chain of imitation:
1. Eat your form: required, 271 of 271
   goats > 91 > 65 > 41 > 49 > 20 > 50 > 45 > 15
2. Graze the plants: required, 271 of 271
   goats > 221 > 86 > 91 > 97 > 102 > 77 > 139 > 110
3. Maintain eye contact: required, 271 of 271
   goats > 248 > 89 > 95 > 101 > 108 > 81 > 111 > 82
4. Flap both sleeves: required, 271 of 271
   goats > 261 > 255 > 228 > 196 > 42 > 65 > 96 > 98 > 108 > 194 > 133 > 103 > 132
5. Bleat clearly: required, 271 of 271
   goats > 247 > 200 > 175 > 183 > 244 > 218 > 156
6. Greet with the forehead: required, 270 of 271
   goats > 230 > 225 > 197 > 87 > 39 > 69 > 93 > 101 > 77 > 81 > 79
7. Mount the furniture: required, 270 of 271
   goats > 225 > 203 > 171 > 144 > 167 > 106 > 73 > 41 > 42 > 9
8. Proceed in threes: required, 268 of 271
   goats > 270 > 264 > 258 > 250 > 116 > 93 > 98 > 105 > 78 > 51 > 112 > 85 > 196
