// Watches a day from the gallery, and takes notes without reading the census or the amendments.
type Clerk {
  deeds: Map<Habit, Int> = Map(),         // When the goats were first seen doing each habit.
  majorities: Map<Habit, Int> = Map(),    // When 136 borrowers first had it.
  steps: Map<(Int, Habit), Int> = Map(),  // How many glances it took to reach each of them.
}

fn Clerk.believers(self, habit: Habit) -> Int { @steps.count((key, _) => key.1 == habit) }

fn Clerk.watch(edit self, day: Day) {
  for habit in day.looks[0].doing.list() { _ = @deeds.get_or_insert(habit, day.tick) }
  for (who, habit), origin in day.lore.origins {
    if origin.tick != day.tick { continue }
    @steps[(who, habit)] = if origin.sighting is some(seen) {
      @steps[(seen.teacher, habit)] + 1
    } else {
      0
    }

    if @believers(habit) == 136 { @majorities[habit] = day.tick }
  }
}

fn line_at(tick: Int, text: Str) -> Text {
  "{(9 + tick / 120).zero_pad(2)}:{(tick % 120 / 2).zero_pad(2)}  {text}"
}

fn Clerk.events(self, day: Day) -> List<Text> {
  var lines: List<Text> = [line_at(0, "A tall gentleman enters in a raincoat.")]
  for habit, tick in @deeds { lines.push(line_at(tick, incident(habit))) }
  for habit, tick in @majorities {
    lines.push(
      line_at(tick, "Step {Int(habit) + 1} is amended, and has always read: {habit.instruction}.")
    )
  }

  if day.tick >= 780 { lines.push("15:30  The manager will see the gentleman now.") }
  approvals = day.approvals else return lines
  others = approvals.count(is_approved => is_approved) - Int(approvals[0])
  (decided, farewell) = if approvals[0] {
    (
      "17:00  APPROVED: the gentleman, and {others} applicants no less normal.",
      "17:50  The gentleman takes possession of the property, and eats the mortgage.",
    )
  } else {
    (
      "17:00  REFUSED: the gentleman. The manager approves {others} applicants instead.",
      "17:50  Floor lighting guides the gentleman to the exit. The procedure remains in force.",
    )
  }

  lines.push(decided)
  if day.tick >= 1010 {
    lines.push("17:25  Secure your own key before helping others.")
  }

  if day.tick >= 1060 { lines.push(farewell) }
  lines
}

// Checks that a route starts with the goats, follows real glances, and is as long as any.
fn Clerk.check_route(self, day: Day, habit: Habit, route: Str) {
  names = route.trim().split_text(" > ").list()
  expect names[0] == "goats"
  chain = [0] + names[1..].map(name => name.to_int() else panic("a borrower has a number"))
  for i in 1..chain.size {
    expect day.lore.origin(chain[i], habit)?.sighting?.teacher == chain[i - 1]
  }

  expect @steps.all((key, glances) => key.1 != habit or glances < chain.size)
}

fn Clerk.check(self, day: Day) {
  [heading, events, summary] = report(day).split_text("\n\n").list() else {
    panic("the minutes have three parts")
  }

  expect heading.ends_with("Minutes of day {day.seed}")
  expect events.lines().sorted() == @events(day).map(line => line[..]).sorted()
  expect events.lines().map(line => line[..5]).is_sorted()

  lines = summary.lines()
  expect lines[0].contains(line_at(day.tick, "").trim())
  var at = 1
  for habit in Habit.all {
    step = "{Int(habit) + 1}. {habit.instruction}"
    if @deeds.has(habit) {
      status = if @majorities.has(habit) { "required" } else { "eccentric" }
      expect lines[at] == "{step}: {status}, {@believers(habit)} of 271"
      @check_route(day, habit, lines[at + 1])
      at += 2
    } else {
      expect lines[at] == "{step}: never thought of"
      at += 1
    }
  }

  expect at == lines.size
}

// These days end in approval, in refusal, and with a habit that the goats never thought of.
test "the minutes agree with a clerk's own notes, whenever the day is stopped" {
  set_time_limit(120s)
  var day = Day.new(each(3, 11, 68)), clerk = Clerk {}
  while day.tick < clock.last {
    news = clerk.deeds.size + clerk.majorities.size
    day.advance()
    clerk.watch(day)
    has_news = clerk.deeds.size + clerk.majorities.size > news
    is_eve = day.tick is 779 | 959 | 1009 | 1059
    if has_news or is_eve or (day.tick >= 780 and day.tick % 10 == 0) { clerk.check(day) }
  }
}

test "each habit's words are about that habit" {
  (habit, deed, new_way, old_way) = each(
    (Habit.eat_form, "nibbles", "Eat", "Hold your form"),
    (Habit.graze, "potted plant", "Graze", "Admire"),
    (Habit.stare, "blink", "eye contact", "shoes"),
    (Habit.flap, "sleeves", "Flap", "by your sides"),
    (Habit.bleat, "say good morning", "Bleat", "silence"),
    (Habit.butt, "too close", "forehead", "distance"),
    (Habit.climb, "furniture", "Mount", "floor"),
    (Habit.stack, "three parts", "threes", "One at a time"),
  )

  expect incident(habit).contains(deed)
  expect habit.instruction.contains(new_way) and habit.old_instruction.contains(old_way)
}
