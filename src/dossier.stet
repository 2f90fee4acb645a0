// The bank's file on one borrower.
import ./borrower { Borrower }
import ./clock
import ./crowd
import ./day { Day }
import ./habits { Habit, Habits }
import ./lore { Lore }

// A habit that the borrower has taken up. There's no teacher if it was their own idea.
data Lesson { habit: Habit, tick: Int, teacher: Int? }

data Dossier {
  lessons: List<Lesson>,
  lacks: Habits,
  eccentric: Habits,
  closer: Int,  // How many borrowers are strictly closer to average.
  is_approved: Bool?,
}

fn Dossier.new(day: Day, who: Borrower) -> Dossier {
  claim every lesson in result.lessons {
    day.lore.origin(who, lesson.habit) is some(origin)
      and lesson.tick == origin.tick
      and lesson.teacher == origin.sighting?.teacher
  }

  claim every habit: Habit {
    result.lessons.any(lesson => lesson.habit == habit) == day.lore.knows(who, habit)
  }

  claim every habit: Habit {
    result.lacks.has(habit) == (day.amended.has(habit) and not day.lore.knows(who, habit))
      and result.eccentric.has(habit) == (day.lore.knows(who, habit) and not day.amended.has(habit))
  }

  spec own = day.census.exact_oddness(day.census.borrowers[who])
  claim result.closer == day.census.borrowers.count(other => day.census.exact_oddness(other) < own)

  // The decision is pending until closing time. Then it's the manager's, and agrees with the count.
  claim (result.is_approved is none) == (day.tick < clock.closing)
  claim if day.approvals is some(approved) {
    result.is_approved == approved[who] and approved[who] == (result.closer == 0)
  }

  lessons = Habit.all.filter_map(habit => {
    origin = try day.lore.origin(who, habit)
    Lesson { habit, tick: origin.tick, teacher: origin.sighting?.teacher }
  })

  held = day.census.borrowers[who]
  Dossier {
    lessons: lessons.sorted_by(lesson => lesson.tick),  // A tie stays in the order of the steps.
    lacks: Habits.of(habit => day.census.is_required(habit) and not held.has(habit)),
    eccentric: Habits.of(habit => held.has(habit) and not day.census.is_required(habit)),
    closer: day.census.closer_than(held),
    is_approved: day.verdict_on(who),
  }
}

// Returns how many got a habit straight from this borrower, and how many at any remove.
fn influence(known: Lore, who: Borrower, habit: Habit) -> (Int, Int) {
  var copied = 0, reached = 0
  for other in 0..=crowd.size {
    chain = known.lineage(other, habit)
    place = chain.find(who) else continue
    removes = chain.size - 1 - place
    if removes == 1 { copied += 1 }
    if removes >= 1 { reached += 1 }
  }

  (copied, reached)
}

fn step_list(steps: Habits) -> Text {
  if steps.size() == 0 { return "none" }
  steps.list().map(habit => "{habit.step()}").join(", ")
}

pub fn report(day: Day, who: Borrower) -> Text {
  file = Dossier(day, who)
  var text = "File on {borrower.name(who)}\n"
  for lesson in file.lessons {
    source = lesson.teacher.map(teacher => "from {borrower.name(teacher)}") else "own idea"
    (copied, reached) = influence(day.lore, who, lesson.habit)
    text.add("{clock.time_text(lesson.tick)}  Step {lesson.habit.step()}: {source}; ")
    text.add("copied by {copied}, reaching {reached}\n")
  }

  decision = match file.is_approved {
    none => "pending"
    some(true) => "APPROVED"
    some(false) => "REFUSED"
  }

  text.add("Lacks: {step_list(file.lacks)}\nEccentric: {step_list(file.eccentric)}\n")
  text.add("Closer to average: {file.closer}\nDecision: {decision}\n")
  text
}
