// What the hall does on average, and whom the manager approves because of it.
import ./habits { Habit, Habits }

// Each borrower's habits, by number.
pub data Census { borrowers: List<Habits> }

pub fn Census.believers(self, habit: Habit) -> Size { @borrowers.count(each => each.has(habit)) }

// Whether most of the hall has the habit, which makes it official.
pub fn Census.is_required(self, habit: Habit) -> Bool {
  claim result == (@believers(habit) > @borrowers.count(each => not each.has(habit)))

  2 * @believers(habit) > @borrowers.size
}

// The square of the number of borrowers who differ from this conduct in one habit.
spec fn Census.exact_gap(self, conduct: Habits, habit: Habit) -> Int {
  others = if conduct.has(habit) { @borrowers.size - @believers(habit) } else { @believers(habit) }
  others * others
}

pub spec fn Census.exact_oddness(self, conduct: Habits) -> Int {
  Habit.all.sum(habit => @exact_gap(conduct, habit))
}

// Whether a list marks just those borrowers than whom nobody is closer to average.
pub spec fn Census.are_closest(self, marked: [Bool]) -> Bool {
  marked.size == @borrowers.size and every who, conduct in @borrowers {
    marked[who] == every other in @borrowers { @exact_oddness(conduct) <= @exact_oddness(other) }
  }
}

// One habit's part of `oddness`.
fn Census.squared_gap(self, conduct: Habits, habit: Habit) -> Int {
  claim result == @exact_gap(conduct, habit)

  gap = if conduct.has(habit) { @borrowers.size - @believers(habit) } else { @believers(habit) }
  gap * gap
}

// The squared distance from the average, where each habit counts 1 if you have it and 0 if you
// don't. It's scaled by the square of the hall's size, so that it's a whole number and ties are
// exact.
pub fn Census.oddness(self, conduct: Habits) -> Int {
  claim result == @exact_oddness(conduct)

  var total = 0
  for habit in Habit.all { total += @squared_gap(conduct, habit) }

  total
}

// How many borrowers are strictly closer to average than this conduct is.
pub fn Census.closer_than(self, conduct: Habits) -> Size {
  claim result == @borrowers.count(other => @exact_oddness(other) < @exact_oddness(conduct))

  own = @oddness(conduct)
  @borrowers.count(other => @oddness(other) < own)
}

// Says for each borrower whether the manager approves them.
pub fn Census.approvals(self) -> List<Bool> {
  claim @are_closest(result)
  claim @borrowers.is_empty() or result.has(true)

  scores = @borrowers.map(conduct => @oddness(conduct))
  least = scores.min() else return []
  scores.map(score => score == least)
}

// Whoever does just what the panels say is at least as close to average as anyone could be.
pub proof fn following_the_panels_is_enough(census: Census, conduct: Habits, other: Habits) {
  require every habit: Habit { conduct.has(habit) == census.is_required(habit) }

  claim census.exact_oddness(conduct) <= census.exact_oddness(other)

  prove every habit: Habit {
    census.exact_gap(conduct, habit) <= census.exact_gap(other, habit)
  }
}

// By how many a habit's believers outnumber everyone else. It's negative if they're a minority.
pub spec fn Census.majority(self, habit: Habit) -> Int { 2 * @believers(habit) - @borrowers.size }

// The total of the majorities for the habits that one borrower has and another lacks.
pub spec fn Census.lead(self, conduct: Habits, other: Habits) -> Int {
  Habit.all.sum(habit => @lead_in(conduct, other, habit))
}

spec fn Census.lead_in(self, conduct: Habits, other: Habits, habit: Habit) -> Int {
  if conduct.has(habit) and not other.has(habit) { @majority(habit) } else { 0 }
}

// If a borrower has all of another's habits, which of them is closer to average depends only on
// whether the extra ones are popular, taken together.
pub proof fn extra_habits_are_weighed_together(census: Census, conduct: Habits, other: Habits) {
  require every habit: Habit {
    if other.has(habit) { conduct.has(habit) }
  }

  require not census.borrowers.is_empty()

  claim (census.exact_oddness(conduct) <= census.exact_oddness(other))
    == (census.lead(conduct, other) >= 0)

  gaps_differ_by_lead(census, conduct, other, Habit.all)
}

proof fn gaps_differ_by_lead(census: Census, conduct: Habits, other: Habits, weighed: [Habit]) {
  require every habit: Habit {
    if other.has(habit) { conduct.has(habit) }
  }

  claim weighed.sum(habit => census.exact_gap(other, habit))
      - weighed.sum(habit => census.exact_gap(conduct, habit))
    == census.borrowers.size * weighed.sum(habit => census.lead_in(conduct, other, habit))

  if weighed.last() is some(last) {
    gaps_differ_by_lead(census, conduct, other, weighed[..weighed.size - 1])
  }
}
