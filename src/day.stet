// One day at the bank, a tick at a time.
import random
import ./borrower { Borrower }
import ./census { Census }
import ./clock { Tick }
import ./crowd { Crowd }
import ./goats { Goats }
import ./habits { Habit, Habits }
import ./hall
import ./lore { Look, Lore }
import ./manner { Manner }

pub type Day {
  pub readonly seed: u64,
  pub readonly bold: crowd.Number?,  // The applicant who feels bold all day, if any.
  pub readonly tick: Tick = 0,
  pub readonly goats: Goats,
  pub readonly crowd: Crowd,
  pub readonly lore: Lore = Lore.new(),
  pub readonly looks: List<Look> = [],  // By borrower. This is both what's copied and what's drawn.
  pub readonly census: Census,
  pub readonly amended: Map<Habit, Int> = Map(),  // When each official habit became so.
  pub readonly plant_bites: List<Int>,
  pub readonly approvals: List<Bool>? = none,  // By borrower, once the manager has decided.
  manners: List<Manner>,
  appeal: [F64; habits.count],  // The chance per tick that an onlooker is open to each habit.
  rng: random.Rng,
}
  // The census is a copy of the lore that's quick to count, and the two never disagree.
  claim @census.borrowers.size == crowd.size + 1
  claim every key, _ in @lore.origins { 0 <= key.0 <= crowd.size }
  claim every who, held in @census.borrowers {
    every habit: Habit { held.has(habit) == @lore.knows(who, habit) }
  }

  // A step has been amended exactly when most of the hall has its habit.
  claim every habit: Habit { @amended.has(habit) == @census.is_required(habit) }

  // The manager decides at closing time and not before, from the census as it stands.
  claim (@approvals is not none) == (@tick >= clock.closing)
  claim if @approvals is some(approved) { @census.are_closest(approved) }

// Habits that stay on show for a long time need less of a chance to catch on.
table base_appeal(habit: Habit) -> F64 {
  :eat_form                          => 0.07
  :graze                             => 0.09
  :stare or :flap or :bleat or :butt => 0.08
  :climb                             => 0.05
  :stack                             => 0.06
}

pub fn Day.new(seed: u64, bold: crowd.Number? = none) -> Day {
  // Nobody has a habit yet, so `advance` accounts for every one.
  claim result.tick == 0 and result.lore.origins.is_empty()
  claim result.seed == seed and result.bold == bold
  claim are_true_to_life(result.looks, result.goats, result.crowd)

  var rng = random.stream(seed, 0), appeal = [0.0; habits.count]
  for habit in Habit.all {
    appeal[Int(habit)] = base_appeal(habit) * (0.7 + 0.6 * rng.float())
  }

  manners = List.filled_by(crowd.size, _ => Manner.new(rng.between(0, 30)))
  var day = Day {
    seed,
    bold,
    goats: Goats.new(random.stream(seed, 1)),
    crowd: Crowd.new(random.stream(seed, 2)),
    census: Census { borrowers: List.filled(crowd.size + 1, Habits {}) },
    plant_bites: List.filled(hall.plants.size, 0),
    manners,
    appeal,
    rng,
  }

  day.looks = day.appearances(0)
  day
}

// Plays a day from its opening until `tick`.
pub fn Day.until(seed: u64, tick: Tick, bold: crowd.Number? = none) -> Day {
  claim result.tick == tick and result.seed == seed and result.bold == bold

  var day = Day.new(seed, bold)
  while day.tick < tick { day.advance() }
  day
}

pub fn Day.manner(self, who: crowd.Number) -> read Manner { @manners[who - 1] }

// Whether a borrower got their mortgage, or none before the manager has decided.
pub fn Day.verdict_on(self, who: Borrower) -> Bool? { @approvals.map(approved => approved[who]) }

// The verdict on the goats.
pub fn Day.verdict(self) -> Bool? { @verdict_on(lore.goats) }

pub fn Day.advance(edit self) {
  require @tick < clock.last

  claim @tick == old @tick + 1 and @seed == old @seed and @bold == old @bold
  claim are_true_to_life(@looks, @goats, @crowd)
  claim lore.keeps(old @lore, @lore)
  claim are_witnessed(old @lore, @lore, @looks, @tick)

  // Until the manager decides, none of the goats' deeds is missed. After that, nothing changes.
  claim if @tick <= clock.closing {
    every habit: Habit {
      if @looks[lore.goats].doing.has(habit) { @lore.knows(lore.goats, habit) }
    }
  } else {
    identical(@lore, old @lore) and @approvals == old @approvals
  }

  // An amendment bears the time at which it was made, and keeps it.
  claim are_dated(old @amended, @amended, @tick)

  // The clock moves last, since Day's claims have to hold whenever a helper is called.
  tick = @tick + 1
  @move(tick)
  for i, edit each in @manners { each.advance(tick, @census.borrowers[i + 1], edit @rng) }

  @looks = @appearances(tick)
  if tick <= clock.closing { @spread_habits(tick) }
  if tick == clock.closing { @approvals = @census.approvals() }
  @tick = tick
}

// Whether everyone is seen where they really are, the goats are seen doing what they're really
// doing, and no applicant looks as confident as they do.
spec fn are_true_to_life(looks: [Look], raincoat: Goats, applicants: Crowd) -> Bool {
  looks.size == crowd.size + 1
    and looks[lore.goats].at == raincoat.at
    and looks[lore.goats].doing == raincoat.doing()
    and looks[lore.goats].confidence == goats.confidence
    and every party in applicants.all_parties() { is_shown(party, looks) }
}

spec fn is_shown(party: crowd.Party, looks: [Look]) -> Bool {
  every who: crowd.Number {
    if party.members.count_of(who) > 0 {
      who < looks.size and looks[who].at == party.at and looks[who].confidence < goats.confidence
    }
  }
}

// Whether every new habit was picked up at this tick, by the goats as they did it, or by an
// applicant as the most confident borrower in their sight did it.
spec fn are_witnessed(earlier: Lore, later: Lore, looks: [Look], tick: Int) -> Bool {
  every key, origin in later.origins {
    earlier.origins.get(key) == origin
      or (origin.tick == tick and is_witnessed(looks, key.0, key.1, origin.sighting))
  }
}

spec fn is_witnessed(looks: [Look], who: Int, habit: Habit, sighting: lore.Sighting?) -> Bool {
  if not (0 <= who < looks.size) { return false }
  seen = sighting else return who == lore.goats and looks[who].doing.has(habit)
  lore.is_role_model(looks, who, seen.teacher)
    and looks[seen.teacher].doing.has(habit)
    and seen.teacher_at == looks[seen.teacher].at
    and seen.learner_at == looks[who].at
}

// Whether an applicant looks ten times as confident as their manner is if they're the bold one, and
// just as confident if they aren't.
spec fn Day.is_as_bold_as_due(self, who: crowd.Number, look: Look, tick: Int) -> Bool {
  usual = @manner(who).confidence(tick, @census.borrowers[who], look.doing)
  look.confidence == usual * (if @bold == who { 10 } else { 1 })
}

spec fn are_dated(earlier: Map<Habit, Int>, later: Map<Habit, Int>, tick: Int) -> Bool {
  every habit: Habit {
    later.get(habit) == earlier.get(habit) or (not earlier.has(habit) and later.get(habit) == tick)
  }
}

fn Day.move(edit self, tick: Int) {
  for (who, plant) in @crowd.advance(tick, @lore, @goats.at) {
    @manners[who - 1].take_sprig(tick)
    @plant_bites[plant] += 1
  }

  if @verdict() is some(is_approved) { return @goats.take_leave(tick, is_approved) }

  if @goats.advance(tick, @crowd.parties()) is some(plant) { @plant_bites[plant] += 2 }
}

fn Day.appearances(self, tick: Int) -> List<Look> {
  claim are_true_to_life(result, @goats, @crowd)
  claim every who: crowd.Number { @is_as_bold_as_due(who, result[who], tick) }

  raincoat = Look { at: @goats.at, confidence: goats.confidence, doing: @goats.doing() }
  var looks = List.filled(crowd.size + 1, raincoat)
  parties = @crowd.parties()
  for done, party in parties {
    invariant looks.size == crowd.size + 1 and looks[lore.goats] == raincoat

    // Nobody is in two parties, so a later party never overwrites an earlier one's looks.
    invariant every past in parties[..done] { is_shown(past, looks) }
    invariant every who: crowd.Number {
      crowd.headcount(parties[..done], who) == 0 or @is_as_bold_as_due(who, looks[who], tick)
    }

    prove every who: crowd.Number {
      crowd.headcount(parties[..done], who) + party.members.count_of(who) <= 1
    }

    prove every past in parties[..done] {
      every who: crowd.Number {
        past.members.count_of(who) == 0 or party.members.count_of(who) == 0
      }
    }

    members = party.members.list()
    for level, who in members {
      invariant looks.size == crowd.size + 1 and looks[lore.goats] == raincoat
      invariant every past in parties[..done] { is_shown(past, looks) }
      invariant every below in members[..level] {
        looks[below].at == party.at and looks[below].confidence < goats.confidence
      }

      invariant every other: crowd.Number {
        if crowd.headcount(parties[..done], other) != 0 or members[..level].has(other) {
          @is_as_bold_as_due(other, looks[other], tick)
        }
      }

      looks[who] = @appearance(who, party, tick)
    }
  }

  looks
}

fn Day.appearance(self, who: crowd.Number, party: crowd.Party, tick: Int) -> Look {
  claim result.at == party.at and result.confidence < goats.confidence
  claim @is_as_bold_as_due(who, result, tick)

  own = @manner(who)
  doing = Habits.of(habit => match habit {
    :graze => own.has_sprig(tick)
    :climb => who == party.members.walker() and party.at.height() > 0
    :stack => party.members is :three(..)
    :eat_form | :stare | :flap | :bleat | :butt => own.act == habit
  })

  usual = own.confidence(tick, @census.borrowers[who], doing)
  confidence = if @bold == who { manner.boldness * usual } else { usual }
  Look { at: party.at, confidence, doing }
}

fn Day.spread_habits(edit self, tick: Int) {
  proved require @approvals is none and @looks.size == crowd.size + 1

  claim lore.keeps(old @lore, @lore)
  claim are_witnessed(old @lore, @lore, @looks, tick)
  claim are_dated(old @amended, @amended, tick)
  claim every habit: Habit {
    if @looks[lore.goats].doing.has(habit) { @lore.knows(lore.goats, habit) }
  }

  for done, habit in Habit.all {
    invariant are_dated(old @amended, @amended, tick)
    invariant every past in Habit.all[..done] {
      if @looks[lore.goats].doing.has(past) { @lore.knows(lore.goats, past) }
    }

    @learn(lore.goats, habit, tick)
    if not @lore.knows(lore.goats, habit) { continue }

    for who in 1..crowd.size + 1 {
      invariant are_dated(old @amended, @amended, tick)
      invariant every past in Habit.all[..done + 1] {
        if @looks[lore.goats].doing.has(past) { @lore.knows(lore.goats, past) }
      }

      if not @census.borrowers[who].has(habit) and @rng.chance(@appeal[Int(habit)]) {
        @learn(who, habit, tick)
      }
    }
  }
}

// Gives a borrower a chance to pick up a habit: the goats by doing it, and an applicant by a
// glance. This is the only place where the lore, the census and the amendments change.
fn Day.learn(edit self, who: Int, habit: Habit, tick: Int) {
  require 0 <= who <= crowd.size
  proved require @approvals is none and @looks.size == crowd.size + 1

  claim lore.keeps(old @lore, @lore)
  claim are_witnessed(old @lore, @lore, @looks, tick)
  claim are_dated(old @amended, @amended, tick)
  claim if who == lore.goats and @looks[who].doing.has(habit) { @lore.knows(who, habit) }

  if @census.borrowers[who].has(habit) { return }
  if who == lore.goats {
    @lore.notice_goats(@looks, habit, tick)
  } else {
    @lore.glance(@looks, who, habit, tick)
  }

  if not @lore.knows(who, habit) { return }
  @census.borrowers[who].flags[Int(habit)] = true
  if @census.is_required(habit) { _ = @amended.get_or_insert(habit, tick) }
  if who != lore.goats { @manners[who - 1].learn(habit, tick) }
}
