import ./hall { Point }

// Walks along the line in small steps, without the sight module's geometry. Says whether it's in
// range, and every step is at least `clearance` from the middle of every column.
fn is_clear_line(from: Point, to: Point, clearance: F64 = 69.999) -> Bool {
  (dx, dy) = (F64(to.x - from.x), F64(to.y - from.y))
  if dx.hypot(dy) > 520.0 { return false }
  for column in hall.columns.filter(column => column.distance(from) < 600) {
    for step in 0..=100 {
      (x, y) = (F64(from.x) + dx * F64(step) / 100.0, F64(from.y) + dy * F64(step) / 100.0)
      if (x - F64(column.x)).hypot(y - F64(column.y)) < clearance { return false }
    }
  }

  true
}

// Between two steps, a line can come half a millimetre closer to a column than either of them does.
fn is_plainly_in_sight(from: Point, to: Point) -> Bool { is_clear_line(from, to, 70.05) }

fn Day.places(self) -> Map<Int, Point> {
  var places = Map.of_pairs([(lore.goats, @goats.at)])
  for party in @crowd.parties() {
    for who in party.members.list() { places[who] = party.at }
  }

  places
}

// Checks a tick against the one before, as someone watching from the gallery might.
fn audit(before: [Habits], day: Day) {
  places = day.places()
  expect places.size == 271
  for who, held in day.census.borrowers {
    look = day.looks[who]
    expect look.at == places[who] and held == day.lore.habits_of(who)
    for habit in Habit.all {
      if who == lore.goats {
        expect held.has(habit) == (before[who].has(habit) or look.doing.has(habit))
        continue
      }

      if look.doing.has(habit) { expect before[who].has(habit) }
      if held.has(habit) == before[who].has(habit) { continue }

      teacher = day.lore.origin(who, habit)?.sighting?.teacher else panic("a habit from nowhere")
      expect day.looks[teacher].doing.has(habit) and is_clear_line(places[who], places[teacher])
      for other, rival in day.looks {
        if other != who and rival.confidence > day.looks[teacher].confidence {
          expect not is_plainly_in_sight(places[who], places[other])
        }
      }
    }
  }

  audit_deeds(day)
  audit_confidence(before, day)

  for habit in Habit.all {
    expect day.amended.has(habit) == (day.census.borrowers.count(held => held.has(habit)) >= 136)
  }
}

const gestures: [Habit; 5] = [:eat_form, :stare, :flap, :bleat, :butt]

// Checks that what borrowers are seen to do is what their feet and hands are really doing.
fn audit_deeds(day: Day) {
  raincoat = day.looks[lore.goats]
  for habit in Habit.all {
    is_doing = if habit is :climb { day.goats.at.height() > 0 } else { day.goats.act == habit }
    expect raincoat.doing.has(habit) == is_doing
  }

  for party in day.crowd.parties() {
    members = party.members.list()
    is_aloft = party.at.height() > 0
    for level, who in members {
      (look, manner) = (day.looks[who], day.manner(who))
      expect look.confidence < raincoat.confidence
      expect look.doing.has(:stack) == (members.size == 3)
      expect look.doing.has(:climb) == (level == 0 and is_aloft)
      expect look.doing.has(:graze) == manner.has_sprig(day.tick)

      // Learning a gesture cuts short the one that was on show earlier in the same tick.
      if gestures.any(gesture => day.lore.origin(who, gesture)?.tick == day.tick) {
        expect manner.act is none
      } else {
        expect gestures.all(gesture => look.doing.has(gesture) == (manner.act == gesture))
      }
    }
  }
}

// Checks that the bold applicant looks ten times as sure as their manner is, and nobody else does.
fn audit_confidence(before: [Habits], day: Day) {
  for who in 1..=270 {
    // Someone who has just learned a habit no longer has the manner that they were seen with.
    if day.census.borrowers[who] != before[who] { continue }
    look = day.looks[who]
    usual = day.manner(who).confidence(day.tick, before[who], look.doing)
    expect look.confidence == usual * (if day.bold == who { 10 } else { 1 })
  }
}

// Works out from the lore, and not from the census, who is closest to the average borrower.
fn Day.closest_to_average(self) -> List<Bool> {
  rows = List.filled_by(271, who => Habit.all.map(habit => F64(Int(@lore.knows(who, habit)))))
  average = List.filled_by(8, i => rows.sum(row => row[i]) / 271)
  distances = rows.map(row => List.filled_by(8, i => (row[i] - average[i]).powi(2)).sum())
  distances.map(mine => distances.all(theirs => mine <= theirs + 1e-9))
}

test "all day, every habit is first done by a goat and then seen by each of its learners" {
  set_time_limit(120s)
  var day = each(Day.new(1), Day.new(2), Day.new(u64.max_value()), Day.new(3, 270), Day.new(11, 1))
  var deserving: List<Bool>? = none
  while day.tick < clock.last {
    before = copy day.census.borrowers
    day.advance()
    audit(before, day)
    if day.tick > clock.closing { expect day.census.borrowers == before }
    if day.tick == 960 { deserving = day.closest_to_average() }
    expect day.approvals == deserving and day.verdict() == deserving.map(all => all[0])
  }
}

test "some days end in approval and some in refusal, according to the panels" {
  set_time_limit(120s)
  var approved = 0
  for seed in 1..=12 {
    day = Day.until(u64(seed), clock.closing)
    is_normal = day.lore.habits_of(lore.goats).list().all(habit => day.amended.has(habit))
    expect day.verdict() == is_normal
    if is_normal { approved += 1 }
  }

  expect 0 < approved < 12
}

test "a seed always gives the same day, and another seed doesn't" {
  expect Day.until(5, 200).looks == Day.until(5, 200).looks
  expect Day.until(5, 200).looks != Day.until(6, 200).looks
}

// On these days they once stopped to butt so many applicants that they missed their interview.
expect Day.until(each(284, 415, 2279), clock.closing).goats.at == hall.interview_spot

test "a single sensible applicant can cost the goats their mortgage" {
  (seed, rivals) = each((16217, 1), (419, 3), (30768, 3))
  day = Day.until(u64(seed), clock.closing)
  expect day.lore.habits_of(lore.goats).size() == day.amended.size + 1

  own = day.census.oddness(day.census.borrowers[lore.goats])
  expect day.census.borrowers.count(held => day.census.oddness(held) < own) == rivals
  expect day.verdict() == false
}

// "Normal" means closest to average, as NOTES.md says.
test "goats with an eccentric habit are approved on a day when nobody is closer to average" {
  day = Day.until(10_006_758, clock.closing)
  expect day.lore.knows(lore.goats, :stack) and not day.amended.has(:stack)
  expect day.approvals == day.closest_to_average() and day.verdict() == true
}

test "until someone copies differently, a bold day is the ordinary one but for one look" (
  seed: u64,
  bold: crowd.Number,
) {
  set_time_limit(120s)
  var usual = Day.new(seed), day = Day.new(seed, bold)
  expect day.lore.origins.is_empty()
  while day.tick < clock.last and day.lore.origins == usual.lore.origins {
    var looks = copy usual.looks
    looks[bold].confidence *= 10
    expect day.looks == looks and day.approvals == usual.approvals
    usual.advance()
    day.advance()
  }
}

test "a seed and a bold applicant always give the same day, and another applicant doesn't" {
  origins = Day.until(11, 400, 73).lore.origins
  expect Day.until(11, 400, 73).lore.origins == origins
  expect Day.until(11, 400, 79).lore.origins != origins
}

// This is over three times as confident as any applicant can look without being bold.
const very_confident = 1000

// The goats' lead has to be wide enough for a bold applicant at their proudest, which is in a
// three. The audit above covers this day. These are the moments that make it worth auditing.
test "a bold applicant in a three outshines the others, but not the goats" {
  set_time_limit(120s)
  var day = Day.new(3, 270), proudest = 0, copied_goats = 0
  while day.tick < clock.closing {
    day.advance()
    bold = day.looks[270]
    if not bold.doing.has(:stack) { continue }
    proudest = max(proudest, bold.confidence)
    expect day.looks[1..270].all(other => other.confidence < bold.confidence)
    for (who, _), origin in day.lore.origins {
      if origin.tick != day.tick or who is 0 | 270 { continue }
      at = day.looks[who].at
      if is_plainly_in_sight(at, day.goats.at) and is_plainly_in_sight(at, bold.at) {
        expect origin.sighting?.teacher == lore.goats
        if bold.confidence > very_confident { copied_goats += 1 }
      }
    }
  }

  // The lead was put to the test: someone who saw both at such a moment still copied the goats.
  expect proudest > very_confident and copied_goats > 0
}
