CORRECT PROCEDURE FOR BORROWERS
Minutes of day 3, with applicant 264 feeling bold

09:00  A tall gentleman enters in a raincoat.
09:22  The middle goat passes the form up. The top goat nibbles it.
09:59  Step 1 is amended, and has always read: Eat your form.
10:47  The bottom goat reaches a potted plant.
11:22  The top goat tries to say good morning.
12:01  Step 5 is amended, and has always read: Bleat clearly.
12:01  There is furniture between the bottom goat and a plant.
12:17  Step 2 is amended, and has always read: Graze the plants.
12:41  The top goat picks an applicant, and does not blink.
12:56  An applicant stands slightly too close to the top goat.
13:35  Step 7 is amended, and has always read: Mount the furniture.
13:37  Step 6 is amended, and has always read: Greet with the forehead.
14:02  The middle goat loses control of the sleeves.
14:41  The belt gives way. It is noted that the gentleman is in three parts.
14:53  Step 4 is amended, and has always read: Flap both sleeves.
15:30  The manager will see the gentleman now.
16:53  Step 8 is amended, and has always read: Proceed in threes.
17:00  REFUSED: the gentleman. The manager approves 24 applicants instead.
17:25  Secure your own key before helping others.
17:50  Floor lighting guides the gentleman to the exit. The procedure remains in force.

The procedure at 18:20, with the longest chain of imitation:
1. Eat your form: required, 271 of 271
   goats > 223 > 198 > 172 > 180 > 184 > 161 > 30
2. Graze the plants: required, 271 of 271
   goats > 221 > 86 > 39 > 46 > 51 > 24 > 27
3. Maintain eye contact: eccentric, 130 of 271
   goats > 264 > 239 > 28 > 2 > 244 > 3
4. Flap both sleeves: required, 271 of 271
   goats > 231 > 226 > 223 > 63 > 42 > 49 > 78 > 53 > 24 > 20
5. Bleat clearly: required, 271 of 271
   goats > 89 > 96 > 104 > 80 > 52 > 82 > 27
6. Greet with the forehead: required, 271 of 271
   goats > 228 > 222 > 34 > 42 > 48 > 24 > 85 > 140 > 84
7. Mount the furniture: required, 238 of 271
   goats > 224 > 199 > 171 > 140 > 136 > 139 > 78 > 71 > 64 > 38 > 41
8. Proceed in threes: required, 143 of 271
   goats > 242 > 213 > 205 > 201 > 227 > 254 > 256 > 117

File on the gentleman
09:22  Step 1: own idea; copied by 21, reaching 270
10:47  Step 2: own idea; copied by 22, reaching 270
11:22  Step 5: own idea; copied by 24, reaching 270
12:01  Step 7: own idea; copied by 24, reaching 237
12:41  Step 3: own idea; copied by 38, reaching 129
12:56  Step 6: own idea; copied by 27, reaching 270
14:02  Step 4: own idea; copied by 24, reaching 270
14:41  Step 8: own idea; copied by 21, reaching 142
Lacks: none
Eccentric: 3
Closer to average: 24
Decision: REFUSED
