// What the hall does on average, and whom the manager approves because of it.
import ./habits { Habit, Habits }

// Each borrower's habits, by number.
pub data Census { borrowers: List<Habits> }

pub fn Census.believers(self, habit: Habit) -> Size { @borrowers.count(each => each.has(habit)) }

// Whether most of the hall has the habit, which makes it official.
pub fn Census.is_required(self, habit: Habit) -> Bool {
  claim result == (@believers(habit) > @borrowers.count(each => not each.has(habit)))

  2 * @believers(habit) > @borrowers.size
}

// The square of the number of borrowers who differ from this conduct in one habit.
spec fn Census.exact_gap(self, conduct: Habits, habit: Habit) -> Int {
  others = if conduct.has(habit) { @borrowers.size - @believers(habit) } else { @believers(habit) }
  others * others
}

// One habit's part of `oddness`.
fn Census.squared_gap(self, conduct: Habits, habit: Habit) -> Int {
  claim result == @exact_gap(conduct, habit)

  gap = if conduct.has(habit) { @borrowers.size - @believers(habit) } else { @believers(habit) }
  gap * gap
}

// The squared distance from the average, where each habit counts 1 if you have it and 0 if you
// don't. It's scaled by the square of the hall's size, so that it's a whole number and ties are
// exact.
pub fn Census.oddness(self, conduct: Habits) -> Int {
  claim result == Habit.all.sum(habit => @exact_gap(conduct, habit))

  var total = 0
  for habit in Habit.all { total += @squared_gap(conduct, habit) }

  total
}

// Says for each borrower whether the manager approves them.
pub fn Census.approvals(self) -> List<Bool> {
  claim result.size == @borrowers.size

  // A borrower is approved exactly when nobody is closer to average.
  claim every who, conduct in @borrowers {
    result[who] == every other in @borrowers { @oddness(conduct) <= @oddness(other) }
  }

  claim @borrowers.is_empty() or result.has(true)

  scores = @borrowers.map(conduct => @oddness(conduct))
  least = scores.min() else return []
  scores.map(score => score == least)
}

// Whoever does just what the panels say is at least as close to average as anyone could be.
pub proof fn following_the_panels_is_enough(census: Census, conduct: Habits, other: Habits) {
  require every habit: Habit { conduct.has(habit) == census.is_required(habit) }

  claim census.oddness(conduct) <= census.oddness(other)

  prove every habit: Habit {
    census.exact_gap(conduct, habit) <= census.exact_gap(other, habit)
  }
}
