// The day in words, as the bank's secretary would take it down.
import ./borrower
import ./clock
import ./crowd
import ./day { Day }
import ./habits { Habit }
import ./lore

pub table incident(habit: Habit) -> Str {
  :eat_form => "The middle goat passes the form up. The top goat nibbles it."
  :graze    => "The bottom goat reaches a potted plant."
  :stare    => "The top goat picks an applicant, and does not blink."
  :flap     => "The middle goat loses control of the sleeves."
  :bleat    => "The top goat tries to say good morning."
  :butt     => "An applicant stands slightly too close to the top goat."
  :climb    => "There is furniture between the bottom goat and a plant."
  :stack    => "The belt gives way. It is noted that the gentleman is in three parts."
}

pub data Entry { tick: Int, text: Text, is_amendment: Bool = false }

// Returns what has happened so far, in order.
pub fn entries(day: Day) -> List<Entry> {
  var all: List<Entry> = [Entry { tick: 0, text: "A tall gentleman enters in a raincoat." }]
  for habit in Habit.all {
    if day.lore.origin(lore.goats, habit) is some(deed) {
      all.push(Entry { tick: deed.tick, text: incident(habit) })
    }

    if day.amended.get(habit) is some(tick) {
      text = "Step {habit.step()} is amended, and has always read: {habit.instruction}."
      all.push(Entry { tick, text, is_amendment: true })
    }
  }

  if day.tick >= clock.summons {
    all.push(Entry { tick: clock.summons, text: "The manager will see the gentleman now." })
  }

  if day.approvals is some(approvals) {
    all.push(Entry { tick: clock.closing, text: decision(approvals) })
    all.append(closing_remarks(approvals[lore.goats]).filter(entry => entry.tick <= day.tick))
  }

  all.sorted_by(entry => entry.tick)
}

fn decision(approvals: [Bool]) -> Text {
  people = approvals[1..].count(approved => approved).with_noun("applicant", "applicants")
  if approvals[lore.goats] {
    "APPROVED: the gentleman, and {people} no less normal."
  } else {
    "REFUSED: the gentleman. The manager approves {people} instead."
  }
}

fn closing_remarks(is_approved: Bool) -> List<Entry> {
  farewell = if is_approved {
    "The gentleman takes possession of the property, and eats the mortgage."
  } else {
    "Floor lighting guides the gentleman to the exit. The procedure remains in force."
  }

  [
    Entry { tick: clock.closing + 50, text: "Secure your own key before helping others." },
    Entry { tick: clock.closing + 100, text: farewell },
  ]
}

// Says how far a habit has got, and gives the longest chain of glances that carried it.
fn habit_summary(day: Day, habit: Habit) -> Text {
  heading = "{habit.step()}. {habit.instruction}"
  if not day.lore.knows(lore.goats, habit) { return "{heading}: never thought of\n" }

  chains = List.filled_by(crowd.size + 1, who => day.lore.lineage(who, habit))
  longest = chains.max_by(chain => chain.size) else panic("the hall is empty")
  route = longest.map(who => if who == lore.goats { "goats" } else { "{who}" }).join(" > ")
  status = if day.census.is_required(habit) { "required" } else { "eccentric" }
  "{heading}: {status}, {day.census.believers(habit)} of {crowd.size + 1}\n   {route}\n"
}

pub fn report(day: Day) -> Text {
  mood = day.bold.map(who => ", with {borrower.name(who)} feeling bold") else ""
  var text = "CORRECT PROCEDURE FOR BORROWERS\nMinutes of day {day.seed}{mood}\n\n"
  for entry in entries(day) { text.add("{clock.time_text(entry.tick)}  {entry.text}\n") }

  text.add("\nThe procedure at {clock.time_text(day.tick)}, with the longest chain of imitation:\n")
  for habit in Habit.all { text.add(habit_summary(day, habit)) }
  text
}

test "the minutes tell only of what has happened" {
  expect entries(Day.new(1)).size == 1
  morning = report(Day.until(1, 100))
  expect morning.contains(incident(:eat_form)) and not morning.contains(incident(:stack))
  expect morning.contains("8. Proceed in threes: never thought of")
}

expect decision([true, true, false]) == "APPROVED: the gentleman, and 1 applicant no less normal."
expect decision([false, true, true]).starts_with("REFUSED")
