CORRECT PROCEDURE FOR BORROWERS
Minutes of day 3, with applicant 7 feeling bold

09:00  A tall gentleman enters in a raincoat.

The procedure at 09:00, with the longest chain of imitation:
1. Eat your form: never thought of
2. Graze the plants: never thought of
3. Maintain eye contact: never thought of
4. Flap both sleeves: never thought of
5. Bleat clearly: never thought of
6. Greet with the forehead: never thought of
7. Mount the furniture: never thought of
8. Proceed in threes: never thought of
