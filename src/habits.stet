// The things that the goats do by mistake, and that the bank may come to require.

pub table Habit | instruction: Str          | old_instruction: Str {
  eat_form      | "Eat your form"           | "Hold your form"
  graze         | "Graze the plants"        | "Admire the plants"
  stare         | "Maintain eye contact"    | "Study your shoes"
  flap          | "Flap both sleeves"       | "Arms by your sides"
  bleat         | "Bleat clearly"           | "Wait in silence"
  butt          | "Greet with the forehead" | "Keep your distance"
  climb         | "Mount the furniture"     | "Remain on the floor"
  stack         | "Proceed in threes"       | "One at a time"
}

pub const count = 8

// A habit's number in the bank's procedure, from 1 to 8.
pub fn Habit.step(self) -> Int { Int(self) + 1 }

// A set of habits.
pub data Habits { flags: [Bool; count] = [false; count] }

pub fn Habits.of(test: fn(Habit) -> Bool) -> Habits {
  var habits = Habits {}
  for habit in Habit.all { habits.flags[Int(habit)] = test(habit) }
  habits
}

pub fn Habits.has(self, habit: Habit) -> Bool { @flags[Int(habit)] }
pub fn Habits.list(self) -> List<Habit> { Habit.all.filter(habit => @has(habit)) }
pub fn Habits.size(self) -> Int { @flags.count(flag => flag) }

expect Habit.all.size == count
expect Habits.of(habit => habit is :graze | :stack).list() == [:graze, :stack]
