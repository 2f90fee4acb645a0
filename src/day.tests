import ./hall { Point }

// Walks along the line in small steps, without the sight module's geometry.
fn is_clear_line(from: Point, to: Point) -> Bool {
  (dx, dy) = (F64(to.x - from.x), F64(to.y - from.y))
  for column in hall.columns.filter(column => column.distance(from) < 600) {
    for step in 0..=100 {
      (x, y) = (F64(from.x) + dx * F64(step) / 100.0, F64(from.y) + dy * F64(step) / 100.0)
      if (x - F64(column.x)).hypot(y - F64(column.y)) < 69.999 { return false }
    }
  }

  dx.hypot(dy) <= 520.0
}

fn Day.places(self) -> Map<Int, Point> {
  var places = Map.of_pairs([(lore.goats, @goats.at)])
  for party in @crowd.parties() {
    for who in party.members.list() { places[who] = party.at }
  }

  places
}

// Checks a tick against the one before, as someone watching from the gallery might.
fn audit(before: [Habits], day: Day) {
  places = day.places()
  expect places.size == 271
  for who, held in day.census.borrowers {
    look = day.looks[who]
    expect look.at == places[who] and held == day.lore.habits_of(who)
    for habit in Habit.all {
      if who == lore.goats {
        expect held.has(habit) == (before[who].has(habit) or look.doing.has(habit))
        continue
      }

      if look.doing.has(habit) { expect before[who].has(habit) }
      if held.has(habit) == before[who].has(habit) { continue }

      teacher = day.lore.origin(who, habit)?.sighting?.teacher else panic("a habit from nowhere")
      expect day.looks[teacher].doing.has(habit) and is_clear_line(places[who], places[teacher])
    }
  }

  for habit in Habit.all {
    expect day.amended.has(habit) == (day.census.borrowers.count(held => held.has(habit)) >= 136)
  }
}

test "all day, every habit is first done by a goat and then seen by each of its learners" {
  set_time_limit(120s)
  var day = Day.new(each(1, 2, u64.max_value()))
  while day.tick < clock.last {
    before = copy day.census.borrowers
    day.advance()
    audit(before, day)
    if day.tick > clock.closing { expect day.census.borrowers == before }
  }
}

test "some days end in approval and some in refusal, according to the panels" {
  set_time_limit(120s)
  var approved = 0
  for seed in 1..=12 {
    day = Day.until(u64(seed), clock.closing)
    is_normal = day.lore.habits_of(lore.goats).list().all(habit => day.amended.has(habit))
    expect day.verdict() == is_normal
    if is_normal { approved += 1 }
  }

  expect 0 < approved < 12
}

test "a seed always gives the same day, and another seed doesn't" {
  expect Day.until(5, 200).looks == Day.until(5, 200).looks
  expect Day.until(5, 200).looks != Day.until(6, 200).looks
}

// On these days they once stopped to butt so many applicants that they missed their interview.
expect Day.until(each(284, 415, 2279), clock.closing).goats.at == hall.interview_spot
