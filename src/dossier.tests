fn file_on(who: Borrower, seed: u64, tick: clock.Tick) -> Text {
  report(Day.until(seed, tick), who).trim_end()
}

test "the goats' habits are their own ideas" {
  expect file_on(lore.goats, 11, 1120) == """
    File on the gentleman
    09:19  Step 1: own idea; copied by 18, reaching 270
    10:31  Step 2: own idea; copied by 18, reaching 270
    11:21  Step 4: own idea; copied by 17, reaching 270
    12:27  Step 3: own idea; copied by 22, reaching 269
    12:57  Step 7: own idea; copied by 21, reaching 197
    13:09  Step 6: own idea; copied by 23, reaching 270
    14:13  Step 8: own idea; copied by 38, reaching 263
    16:31  Step 5: own idea; copied by 16, reaching 46
    Lacks: none
    Eccentric: 5
    Closer to average: 216
    Decision: REFUSED
    """
}

test "a file can both lack a step and have an eccentric one" {
  expect file_on(35, 11, 1120) == """
    File on applicant 35
    09:40  Step 1: from applicant 59; copied by 0, reaching 0
    12:12  Step 4: from applicant 34; copied by 0, reaching 0
    12:31  Step 2: from applicant 5; copied by 0, reaching 0
    13:47  Step 3: from applicant 41; copied by 0, reaching 0
    14:39  Step 6: from applicant 7; copied by 0, reaching 0
    14:59  Step 8: from applicant 198; copied by 0, reaching 0
    16:56  Step 5: from applicant 155; copied by 0, reaching 0
    Lacks: 7
    Eccentric: 5
    Closer to average: 264
    Decision: REFUSED
    """
}

test "habits from the same minute go by their ticks" {
  expect file_on(264, 3, 1120) == """
    File on applicant 264
    10:04  Step 1: from applicant 256; copied by 0, reaching 0
    11:48  Step 5: from applicant 230; copied by 0, reaching 0
    11:48  Step 2: from applicant 230; copied by 6, reaching 14
    12:33  Step 7: from applicant 261; copied by 3, reaching 3
    12:52  Step 3: from the gentleman; copied by 0, reaching 0
    12:59  Step 6: from the gentleman; copied by 1, reaching 9
    14:08  Step 4: from the gentleman; copied by 1, reaching 1
    14:54  Step 8: from applicant 270; copied by 9, reaching 155
    Lacks: none
    Eccentric: none
    Closer to average: 0
    Decision: APPROVED
    """
}

test "an applicant can be refused on a day when the goats aren't" {
  expect file_on(56, 3, 960) == """
    File on applicant 56
    10:31  Step 1: from applicant 244; copied by 0, reaching 0
    12:10  Step 2: from applicant 264; copied by 4, reaching 5
    12:31  Step 5: from applicant 55; copied by 0, reaching 0
    12:50  Step 7: from applicant 269; copied by 4, reaching 4
    13:28  Step 3: from applicant 243; copied by 1, reaching 1
    14:14  Step 4: from the gentleman; copied by 1, reaching 1
    14:45  Step 8: from the gentleman; copied by 0, reaching 0
    Lacks: 6
    Eccentric: none
    Closer to average: 269
    Decision: REFUSED
    """
}

test "habits from the same tick go by their steps" {
  expect file_on(241, 11, 476) == """
    File on applicant 241
    10:05  Step 1: from applicant 234; copied by 0, reaching 0
    11:56  Step 4: from applicant 232; copied by 0, reaching 0
    12:07  Step 2: from applicant 236; copied by 0, reaching 0
    12:58  Step 3: from the gentleman; copied by 0, reaching 0
    12:58  Step 7: from the gentleman; copied by 0, reaching 0
    Lacks: none
    Eccentric: 3, 7
    Closer to average: 269
    Decision: pending
    """
}

test "a file is empty when the doors open" {
  expect file_on(270, 3, 0) == """
    File on applicant 270
    Lacks: none
    Eccentric: none
    Closer to average: 0
    Decision: pending
    """
}

test "goats with an eccentric habit are approved if nobody is closer" {
  expect file_on(lore.goats, 10006758, 1120) == """
    File on the gentleman
    09:22  Step 1: own idea; copied by 25, reaching 270
    10:31  Step 2: own idea; copied by 40, reaching 270
    11:31  Step 6: own idea; copied by 28, reaching 270
    12:31  Step 4: own idea; copied by 19, reaching 267
    13:01  Step 5: own idea; copied by 50, reaching 270
    13:52  Step 7: own idea; copied by 22, reaching 143
    14:52  Step 8: own idea; copied by 28, reaching 132
    16:01  Step 3: own idea; copied by 29, reaching 183
    Lacks: none
    Eccentric: 8
    Closer to average: 0
    Decision: APPROVED
    """
}

// Returns those who got a habit straight from this borrower.
fn pupils(day: Day, who: Int, habit: Habit) -> List<Int> {
  List
    .filled_by(271, other => other)
    .filter(other => day.lore.origin(other, habit)?.sighting?.teacher == who)
}

fn descendants(day: Day, who: Int, habit: Habit) -> Int {
  pupils(day, who, habit).sum(pupil => 1 + descendants(day, pupil, habit))
}

// Writes a file the slow way, from the record of habits alone.
fn plain_file(day: Day, who: Int) -> Text {
  var lines: List<Text> = [
    if who == 0 { "File on the gentleman" } else { "File on applicant {who}" },
  ]
  for tick in 0..=day.tick {
    for step, habit in Habit.all {
      origin = day.lore.origin(who, habit) else continue
      if origin.tick != tick { continue }
      source: Text = match origin.sighting?.teacher {
        none => "own idea"
        some(0) => "from the gentleman"
        some(number) => "from applicant {number}"
      }

      counts = "copied by {pupils(day, who, habit).size}, reaching {descendants(day, who, habit)}"
      lines.push("{clock.time_text(tick)}  Step {step + 1}: {source}; {counts}")
    }
  }

  var lacks = List<Text>(), eccentric = List<Text>(), distances = List.filled(271, 0.0)
  for step, habit in Habit.all {
    average = F64(day.lore.origins.count((key, _) => key.1 == habit)) / 271
    if average > 0.5 and not day.lore.knows(who, habit) { lacks.push("{step + 1}") }
    if average < 0.5 and day.lore.knows(who, habit) { eccentric.push("{step + 1}") }
    for other, edit distance in distances {
      distance += (F64(Int(day.lore.knows(other, habit))) - average).powi(2)
    }
  }

  for (heading, steps) in [("Lacks", lacks), ("Eccentric", eccentric)] {
    lines.push(if steps.is_empty() { "{heading}: none" } else { "{heading}: {steps.join(", ")}" })
  }

  closer = distances.count(distance => distance < distances[who] - 1e-9)
  decision = if day.tick < 960 { "pending" } else if closer == 0 { "APPROVED" } else { "REFUSED" }
  lines.join("\n") + "\nCloser to average: {closer}\nDecision: {decision}\n"
}

test "any borrower's file agrees with one written the slow way" (
  seed: u64,
  tick: clock.Tick,
  who: Borrower,
) {
  set_time_limit(120s)
  day = Day.until(seed, tick)
  expect report(day, who) == plain_file(day, who)
}

test "every file is right just before the decision, and at it" {
  set_time_limit(120s)
  day = Day.until(11, each(959, 960))
  for who in 0..=crowd.size { expect report(day, who) == plain_file(day, who) }
}

test "a bold applicant's file agrees with one written the slow way" (
  seed: u64,
  tick: clock.Tick,
  bold: crowd.Number,
) {
  set_time_limit(120s)
  day = Day.until(seed, tick, bold)
  expect report(day, bold) == plain_file(day, bold)
}
