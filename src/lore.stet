// Who has which habit, and where they got it. Only this module can give anyone a habit.
import ./habits { Habit, Habits }
import ./hall { Point }
import ./sight

// Borrowers are numbered. The raincoat counts as one of them, and the applicants come after it.
pub const goats = 0

// All that an onlooker can tell about a borrower.
pub data Look { at: Point, confidence: Int, doing: Habits }

pub data Sighting { teacher: Int, teacher_at: Point, learner_at: Point }

// When a borrower first had a habit. There's no sighting if it was their own idea.
pub data Origin { tick: Int, sighting: Sighting? }

pub type Lore { pub readonly origins: Map<(Int, Habit), Origin> = Map() }
  // Every habit is a goat's own, or was copied from someone in sight who already had it.
  claim every key, origin in @origins { is_explained(@origins, key.0, key.1, origin) }

  // Nobody has a habit that the goats don't.
  claim every key, _ in @origins { @origins.has((goats, key.1)) }

  // The goats copy nobody, and had each habit before anyone else did.
  claim every key, origin in @origins {
    if key.0 == goats {
      origin.sighting is none
    } else {
      @origins.get((goats, key.1)) is some(deed) and deed.tick < origin.tick
    }
  }

  // Nobody gives up a habit, and the record of when and where they got it is never rewritten.
  claim every method { keeps(old self, self) }

pub spec fn keeps(earlier: Lore, later: Lore) -> Bool {
  every key, origin in earlier.origins { later.origins.get(key) == origin }
}

spec fn is_explained(
  origins: Map<(Int, Habit), Origin>,
  who: Int,
  habit: Habit,
  origin: Origin,
) -> Bool {
  seen = origin.sighting else return who == goats
  earlier = origins.get((seen.teacher, habit)) else return false
  earlier.tick < origin.tick and sight.can_see(seen.learner_at, seen.teacher_at)
}

pub fn Lore.new() -> Lore { Lore {} }

pub fn Lore.origin(self, who: Int, habit: Habit) -> Origin? { @origins.get((who, habit)) }
pub fn Lore.knows(self, who: Int, habit: Habit) -> Bool { @origins.has((who, habit)) }
pub fn Lore.habits_of(self, who: Int) -> Habits { Habits.of(habit => @knows(who, habit)) }

// Returns everyone that a habit passed through on its way to `who`, starting with the goats.
pub fn Lore.lineage(self, who: Int, habit: Habit) -> List<Int> {
  var chain: List<Int> = [who], last = who
  while @origin(last, habit)?.sighting is some(seen) {
    last = seen.teacher
    chain.push(last)
  }

  chain.reversed()
}

// Returns the most confident borrower that `viewer` can see. A tie goes to the lowest number.
pub fn role_model(looks: [Look], viewer: Int) -> Int? {
  require 0 <= viewer < looks.size

  claim if result is some(model) { 0 <= model < looks.size and is_visible(looks, viewer, model) }
  claim every other in 0..looks.size {
    if is_visible(looks, viewer, other) {
      result is some(model)
        and looks[other].confidence <= looks[model].confidence
        and (looks[other].confidence < looks[model].confidence or model <= other)
    }
  }

  var best: Int? = none
  for other, look in looks {
    if best is some(model) and look.confidence <= looks[model].confidence { continue }
    if is_visible(looks, viewer, other) { best = other }
  }

  best
}

// Whether the viewer can see this borrower, and can't see anyone more confident.
pub spec fn is_role_model(looks: [Look], viewer: Int, model: Int) -> Bool {
  0 <= viewer < looks.size
    and 0 <= model < looks.size
    and model != viewer
    and sight.can_see(looks[viewer].at, looks[model].at)
    and every other, look in looks {
      if other != viewer and sight.can_see(looks[viewer].at, look.at) {
        look.confidence <= looks[model].confidence
      }
    }
}

fn is_visible(looks: [Look], viewer: Int, other: Int) -> Bool {
  other != viewer and sight.can_see(looks[viewer].at, looks[other].at)
}

// Records a habit as the goats' own, if they're doing it for the first time.
pub fn Lore.notice_goats(edit self, looks: [Look], habit: Habit, tick: Int) {
  claim every key, origin in @origins {
    (old @origins).get(key) == origin
      or (key == (goats, habit) and origin.tick == tick and looks[goats].doing.has(habit))
  }

  claim @knows(goats, habit) == ((old self).knows(goats, habit) or looks[goats].doing.has(habit))

  if looks[goats].doing.has(habit) and not @knows(goats, habit) {
    @origins[(goats, habit)] = Origin { tick, sighting: none }
  }
}

// The learner glances at their role model, and picks up the habit if it's on show.
pub fn Lore.glance(edit self, looks: [Look], learner: Int, habit: Habit, tick: Int) {
  require 0 <= learner < looks.size

  claim every key, origin in @origins {
    (old @origins).get(key) == origin
      or (key == (learner, habit)
        and origin.tick == tick
        and origin.sighting is some(seen)
        and role_model(looks, learner) == seen.teacher
        and is_role_model(looks, learner, seen.teacher)
        and looks[seen.teacher].doing.has(habit)
        and seen.teacher_at == looks[seen.teacher].at
        and seen.learner_at == looks[learner].at)
  }

  // A glance always works, unless the role model has only just learned the habit themselves.
  claim if role_model(looks, learner) is some(model) and looks[model].doing.has(habit) {
    if (old self).origin(model, habit) is some(theirs) and theirs.tick < tick {
      @knows(learner, habit)
    }
  }

  if @knows(learner, habit) { return }
  teacher = role_model(looks, learner) else return
  if not looks[teacher].doing.has(habit) { return }
  earlier =
    @origin(teacher, habit) else panic("a borrower is doing something that they never learned")

  // A habit takes at least a tick to pass from one borrower to the next.
  if earlier.tick >= tick { return }
  sighting = Sighting { teacher, teacher_at: looks[teacher].at, learner_at: looks[learner].at }
  @origins[(learner, habit)] = Origin { tick, sighting }
}
