// When the goats get their mortgage. Nothing here runs: it's proved of every day that could be
// played.
import ./census
import ./clock
import ./day { Day }
import ./habits { Habit, Habits }
import ./lore

// Whether every habit of the goats is on the panels.
spec fn has_all_caught_on(day: Day) -> Bool {
  every habit: Habit {
    if day.lore.knows(lore.goats, habit) { day.amended.has(habit) }
  }
}

// Whether a borrower does all that the panels require, whatever else they do.
spec fn obeys_panels(day: Day, held: Habits) -> Bool {
  every habit: Habit {
    if day.amended.has(habit) { held.has(habit) }
  }
}

// The exact rule. The goats are refused when, and only when, there's an applicant whose missing
// habits are unpopular, taken together.
pub proof fn goats_are_judged_by_what_others_lack(day: Day) {
  require day.tick >= clock.closing

  spec own = day.census.borrowers[lore.goats]
  claim day.verdict() == every other in day.census.borrowers { day.census.lead(own, other) >= 0 }

  prove every other in day.census.borrowers {
    (day.census.exact_oddness(own) <= day.census.exact_oddness(other))
      == (day.census.lead(own, other) >= 0)
  } by {
    census.extra_habits_are_weighed_together(day.census, own, other)
  }
}

pub proof fn normal_goats_are_approved(day: Day) {
  require day.tick >= clock.closing and has_all_caught_on(day)

  claim day.verdict() == true

  goats_are_judged_by_what_others_lack(day)
}

// A habit that hasn't caught on costs them the mortgage, if even one applicant obeys the panels
// without having picked it up.
pub proof fn one_sensible_applicant_is_enough(day: Day, habit: Habit, rival: Habits) {
  require day.tick >= clock.closing
  require day.lore.knows(lore.goats, habit) and not day.amended.has(habit)
  require day.census.borrowers.has(rival) and obeys_panels(day, rival) and not rival.has(habit)

  claim day.verdict() == false

  goats_are_judged_by_what_others_lack(day)
  prove day.census.lead(day.census.borrowers[lore.goats], rival) < 0
}

// There's always such an applicant if most of the hall obeys the panels.
pub proof fn an_obedient_hall_goes_by_the_panels(day: Day) {
  require day.tick >= clock.closing
  require 2 * day.census.borrowers.count(held => obeys_panels(day, held))
    > day.census.borrowers.size

  claim day.verdict() == has_all_caught_on(day)

  if Habit.all.first_where(each => day.lore.knows(lore.goats, each) and not day.amended.has(each))
      is some(habit) {
    counts_overlap(
      day.census.borrowers,
      held => obeys_panels(day, held),
      held => not held.has(habit),
    )
    if day.census.borrowers.first_where(held => obeys_panels(day, held) and not held.has(habit))
        is some(rival) {
      one_sensible_applicant_is_enough(day, habit, rival)
    }
  } else {
    normal_goats_are_approved(day)
  }
}
