fn census_of(borrowers: [List<Habit>]) -> Census {
  Census { borrowers: borrowers.map(held => Habits.of(habit => held.has(habit))) }
}

test "a lone eccentric is refused, until the others join in" {
  expect census_of([[:bleat], [], []]).approvals() == [false, true, true]
  expect census_of([[:bleat], [:bleat], []]).approvals() == [true, true, false]
}

test "one habit that didn't catch on can be enough to be refused" {
  expect census_of([[:bleat, :climb], [:bleat], [:bleat]]).approvals() == [false, true, true]
}

// Nobody here obeys the panels without bleating, so verdict.stet doesn't promise a refusal.
test "an eccentric habit is forgiven, if everyone who lacks it also lacks a more popular one" {
  census = census_of([
    [:bleat, :climb, :graze, :stack],
    [:bleat, :climb, :graze, :stack],
    [:climb, :graze],
    [:climb, :stack],
    [:graze, :stack],
  ])

  expect not census.is_required(:bleat)
  expect census.approvals() == [true, true, false, false, false]
}

test "exactly half isn't a majority, and both halves are equally close" {
  census = census_of([[:graze], []])
  expect not census.is_required(:graze) and census.approvals() == [true, true]
}

expect census_of([]).approvals().is_empty()

test "the manager agrees with someone who works out the average" (borrowers: List<Habits>) {
  score = borrowers.map(conduct => conduct.flags[..].map(flag => if flag { 1.0 } else { 0.0 }))
  average = List.filled_by(habits.count, i => score.sum(row => row[i]) / F64(score.size))
  distances =
    score.map(row => List.filled_by(habits.count, i => (row[i] - average[i]).powi(2)).sum())
  expected = distances.map(mine => distances.all(theirs => mine <= theirs + 1e-9))
  expect Census { borrowers }.approvals() == expected
}
