CORRECT PROCEDURE FOR BORROWERS
Minutes of day 2000531, with applicant 208 feeling bold

09:00  A tall gentleman enters in a raincoat.
09:19  The middle goat passes the form up. The top goat nibbles it.
09:55  Step 1 is amended, and has always read: Eat your form.
11:04  The bottom goat reaches a potted plant.
11:24  An applicant stands slightly too close to the top goat.
12:00  The top goat tries to say good morning.
12:13  Step 6 is amended, and has always read: Greet with the forehead.
12:35  Step 2 is amended, and has always read: Graze the plants.
12:36  There is furniture between the bottom goat and a plant.
12:48  Step 5 is amended, and has always read: Bleat clearly.
13:17  The middle goat loses control of the sleeves.
13:32  The top goat picks an applicant, and does not blink.
14:13  Step 4 is amended, and has always read: Flap both sleeves.
14:29  The belt gives way. It is noted that the gentleman is in three parts.
14:32  Step 3 is amended, and has always read: Maintain eye contact.
15:13  Step 7 is amended, and has always read: Mount the furniture.
15:30  The manager will see the gentleman now.
16:38  Step 8 is amended, and has always read: Proceed in threes.
17:00  APPROVED: the gentleman, and 144 applicants no less normal.
17:25  Secure your own key before helping others.
17:50  The gentleman takes possession of the property, and eats the mortgage.

The procedure at 18:20, with the longest chain of imitation:
1. Eat your form: required, 271 of 271
   goats > 86 > 60 > 35 > 39 > 46 > 52 > 25
2. Graze the plants: required, 259 of 271
   goats > 169 > 199 > 230 > 265 > 269 > 28
3. Maintain eye contact: required, 270 of 271
   goats > 174 > 168 > 6 > 12 > 44 > 52 > 110 > 83 > 82 > 27
4. Flap both sleeves: required, 271 of 271
   goats > 197 > 225 > 252 > 227 > 263 > 268 > 243 > 236
5. Bleat clearly: required, 271 of 271
   goats > 168 > 199 > 228 > 231 > 239 > 30 > 243 > 1
6. Greet with the forehead: required, 239 of 271
   goats > 33 > 167 > 196 > 223 > 231 > 239 > 30 > 1
7. Mount the furniture: required, 241 of 271
   goats > 147 > 154 > 162 > 220 > 58 > 57 > 56
8. Proceed in threes: required, 205 of 271
   goats > 261 > 252 > 251 > 90 > 123 > 130 > 133 > 97 > 104

File on applicant 224
09:41  Step 1: from applicant 222; copied by 0, reaching 0
12:05  Step 6: from applicant 196; copied by 1, reaching 1
12:43  Step 5: from applicant 199; copied by 0, reaching 0
13:04  Step 2: from applicant 198; copied by 3, reaching 3
13:42  Step 4: from applicant 197; copied by 0, reaching 0
13:44  Step 3: from the gentleman; copied by 2, reaching 5
15:05  Step 8: from applicant 229; copied by 0, reaching 0
16:15  Step 7: from applicant 228; copied by 0, reaching 0
Lacks: none
Eccentric: none
Closer to average: 0
Decision: APPROVED
