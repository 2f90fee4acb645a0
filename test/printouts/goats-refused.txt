CORRECT PROCEDURE FOR BORROWERS
Minutes of day 16217

09:00  A tall gentleman enters in a raincoat.
09:19  The middle goat passes the form up. The top goat nibbles it.
09:54  Step 1 is amended, and has always read: Eat your form.
10:36  The bottom goat reaches a potted plant.
11:26  The top goat tries to say good morning.
11:59  Step 5 is amended, and has always read: Bleat clearly.
12:27  Step 2 is amended, and has always read: Graze the plants.
12:39  The middle goat loses control of the sleeves.
12:42  There is furniture between the bottom goat and a plant.
12:54  An applicant stands slightly too close to the top goat.
13:39  Step 4 is amended, and has always read: Flap both sleeves.
14:02  Step 6 is amended, and has always read: Greet with the forehead.
14:58  The belt gives way. It is noted that the gentleman is in three parts.
15:30  The manager will see the gentleman now.
16:00  The top goat picks an applicant, and does not blink.
16:01  Step 7 is amended, and has always read: Mount the furniture.
16:56  Step 3 is amended, and has always read: Maintain eye contact.
17:00  REFUSED: the gentleman. The manager approves 1 applicant instead.
17:25  Secure your own key before helping others.

The procedure at 17:25, with the longest chain of imitation:
1. Eat your form: required, 271 of 271
   goats > 88 > 95 > 102 > 105 > 132 > 133 > 127
2. Graze the plants: required, 271 of 271
   goats > 178 > 148 > 140 > 7 > 40 > 44 > 52 > 23 > 82
3. Maintain eye contact: required, 150 of 271
   goats > 205 > 211 > 237 > 30 > 4
4. Flap both sleeves: required, 270 of 271
   goats > 182 > 175 > 203 > 196 > 60 > 65 > 42 > 50 > 112 > 167 > 140
5. Bleat clearly: required, 271 of 271
   goats > 35 > 63 > 90 > 121 > 129 > 134 > 192
6. Greet with the forehead: required, 271 of 271
   goats > 182 > 175 > 248 > 7 > 14 > 41 > 46 > 75 > 78 > 81 > 111
7. Mount the furniture: required, 168 of 271
   goats > 185 > 180 > 154 > 146 > 141 > 114 > 85 > 25
8. Proceed in threes: eccentric, 135 of 271
   goats > 241 > 211 > 184 > 159 > 186 > 218 > 222

File on the gentleman
09:19  Step 1: own idea; copied by 25, reaching 270
10:36  Step 2: own idea; copied by 30, reaching 270
11:26  Step 5: own idea; copied by 31, reaching 270
12:39  Step 4: own idea; copied by 21, reaching 269
12:42  Step 7: own idea; copied by 42, reaching 167
12:54  Step 6: own idea; copied by 23, reaching 270
14:58  Step 8: own idea; copied by 23, reaching 134
16:00  Step 3: own idea; copied by 30, reaching 149
Lacks: none
Eccentric: 8
Closer to average: 1
Decision: REFUSED
