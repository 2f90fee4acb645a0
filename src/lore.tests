fn look(x: Int, confidence: Int, doing: Habit? = none) -> Look {
  Look { at: Point { x, y: 400 }, confidence, doing: Habits.of(habit => doing == habit) }
}

test "a habit passes along a line, one glance at a time" {
  var lore = Lore.new()
  before = [look(0, 99, :bleat), look(400, 5), look(800, 1)]
  lore.notice_goats(before, :bleat, 0)
  lore.glance(before, 1, :bleat, 0)
  expect not lore.knows(1, :bleat)

  for learner in [1, 2] { lore.glance(before, learner, :bleat, 1) }
  expect lore.knows(1, :bleat) and not lore.knows(2, :bleat)

  lore.glance([look(0, 99), look(400, 5, :bleat), look(800, 1)], 2, :bleat, 2)
  expect lore.lineage(2, :bleat) == [goats, 1, 2]
}

test "the goats get no credit for what they haven't done" {
  var lore = Lore.new()
  lore.notice_goats([look(0, 99, :bleat)], :climb, 0)
  expect lore.origins.is_empty()
}

test "only the most confident borrower in sight is copied" {
  var lore = Lore.new()
  looks = [look(0, 10, :bleat), look(200, 0), look(400, 20), look(2000, 99)]
  lore.notice_goats(looks, :bleat, 0)
  lore.glance(looks, 1, :bleat, 1)
  expect role_model(looks, 1) == 2 and not lore.knows(1, :bleat)
  expect role_model(looks, 3) is none
}

test "nothing is learned from behind a column" {
  column = hall.columns[0]
  looks = [
    Look { ..look(0, 99, :bleat), at: Point { ..column, x: column.x - 100 } },
    Look { ..look(0, 0), at: Point { ..column, x: column.x + 100 } },
  ]

  var lore = Lore.new()
  lore.notice_goats(looks, :bleat, 0)
  lore.glance(looks, 1, :bleat, 1)
  expect not lore.knows(1, :bleat)
}

test "doing or seeing a habit again changes nothing, and nor does picking up another" {
  var lore = Lore.new()
  bleating = [look(0, 99, :bleat), look(400, 5)]
  lore.notice_goats(bleating, :bleat, 3)
  lore.glance(bleating, 1, :bleat, 4)

  for habit in [Habit.bleat, :flap] {
    later = [look(100, 99, habit), look(300, 5)]
    lore.notice_goats(later, habit, 8)
    lore.glance(later, 1, habit, 9)
  }

  sighting = Sighting { teacher: goats, teacher_at: bleating[0].at, learner_at: bleating[1].at }
  expect lore.origin(goats, :bleat) == Origin { tick: 3, sighting: none }
  expect lore.origin(1, :bleat) == Origin { tick: 4, sighting }
  expect lore.habits_of(1).list() == [:flap, :bleat]
}

expect role_model([look(0, 1), look(100, 7), look(200, 7)], 0) == 1
