fn paper_of(day: Day, habit: Habit) -> canvas.Color {
  var pen = Canvas.new(480, 270, 0.25)
  draw(edit pen, day)
  pen.color_at((corner(habit).0 + 230, corner(habit).1 + 20))
}

test "each panel changes on the very tick that its habit gains a majority" {
  var day = Day.new(3), changes = 0
  while day.tick < 900 {
    before = copy day
    day.advance()
    for habit in Habit.all {
      if before.census.believers(habit) > 135 or day.census.believers(habit) <= 135 { continue }
      expect paper_of(before, habit) == ink.sky and paper_of(day, habit) == amended_paper
      changes += 1
    }
  }

  expect changes == habits.count
}
