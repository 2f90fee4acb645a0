test "in an empty bank, the goats eat the form first and reach the desk by closing" (seed: u32) {
  var goats = Goats.new(random.new(seed)), deeds = List<Habit>()
  for tick in 1..clock.closing {
    from = goats.at
    if goats.advance(tick, []) is some(plant) { expect goats.at.distance(hall.plants[plant]) < 100 }

    expect from.distance(goats.at) <= pace + 1
    expect hall.columns.all(column => column.distance(goats.at) > hall.column_radius)
    for habit in goats.doing().list() {
      expect goats.is_tempted(habit, tick)
      _ = deeds.push_unique(habit)
    }
  }

  expect deeds[0] == :eat_form and deeds.has(:graze) and deeds.has(:stack)
  expect not deeds.has(:stare) and not deeds.has(:butt)
  expect goats.at == hall.interview_spot
}
