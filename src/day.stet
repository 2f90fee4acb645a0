// One day at the bank, a tick at a time.
import random
import ./census { Census }
import ./clock { Tick }
import ./crowd { Crowd }
import ./goats { Goats }
import ./habits { Habit, Habits }
import ./hall
import ./lore { Look, Lore }
import ./manner { Manner }

pub type Day {
  pub readonly seed: u64,
  pub readonly tick: Tick = 0,
  pub readonly goats: Goats,
  pub readonly crowd: Crowd,
  pub readonly lore: Lore = Lore.new(),
  pub readonly looks: List<Look> = [],  // By borrower. This is both what's copied and what's drawn.
  pub readonly census: Census,
  pub readonly amended: Map<Habit, Int> = Map(),  // When each official habit became so.
  pub readonly plant_bites: List<Int>,
  pub readonly approvals: List<Bool>? = none,  // By borrower, once the manager has decided.
  manners: List<Manner>,
  appeal: [F64; habits.count],  // The chance per tick that an onlooker is open to each habit.
  rng: random.Rng,
}
  // The census is a copy of the lore that's quick to count, and the two never disagree.
  claim @census.borrowers.size == crowd.size + 1
  claim every key, _ in @lore.origins { 0 <= key.0 <= crowd.size }
  claim every who, held in @census.borrowers {
    every habit: Habit { held.has(habit) == @lore.knows(who, habit) }
  }

  // A step has been amended exactly when most of the hall has its habit.
  claim every habit: Habit { @amended.has(habit) == @census.is_required(habit) }

// Habits that stay on show for a long time need less of a chance to catch on.
table base_appeal(habit: Habit) -> F64 {
  :eat_form                          => 0.07
  :graze                             => 0.09
  :stare or :flap or :bleat or :butt => 0.08
  :climb                             => 0.05
  :stack                             => 0.06
}

pub fn Day.new(seed: u64) -> Day {
  var rng = random.stream(seed, 0), appeal = [0.0; habits.count]
  for habit in Habit.all {
    appeal[Int(habit)] = base_appeal(habit) * (0.7 + 0.6 * rng.float())
  }

  manners = List.filled_by(crowd.size, _ => Manner.new(rng.between(0, 30)))
  var day = Day {
    seed,
    goats: Goats.new(random.stream(seed, 1)),
    crowd: Crowd.new(random.stream(seed, 2)),
    census: Census { borrowers: List.filled(crowd.size + 1, Habits {}) },
    plant_bites: List.filled(hall.plants.size, 0),
    manners,
    appeal,
    rng,
  }

  day.looks = day.appearances()
  day
}

// Plays a day from its opening until `tick`.
pub fn Day.until(seed: u64, tick: Tick) -> Day {
  var day = Day.new(seed)
  while day.tick < tick { day.advance() }
  day
}

pub fn Day.manner(self, who: crowd.Number) -> read Manner { @manners[who - 1] }

// Whether the goats got their mortgage, or none before the manager has decided.
pub fn Day.verdict(self) -> Bool? { @approvals.map(approved => approved[lore.goats]) }

pub fn Day.advance(edit self) {
  require @tick < clock.last

  @tick += 1
  @move()
  for i, edit each in @manners { each.advance(@tick, @census.borrowers[i + 1], edit @rng) }

  @looks = @appearances()
  if @tick <= clock.closing { @spread_habits() }
  if @tick == clock.closing { @approvals = @census.approvals() }
}

fn Day.move(edit self) {
  for (who, plant) in @crowd.advance(@tick, @lore, @goats.at) {
    @manners[who - 1].take_sprig(@tick)
    @plant_bites[plant] += 1
  }

  if @verdict() is some(is_approved) { return @goats.take_leave(@tick, is_approved) }

  applicants = @crowd.parties().map(party => party.at)
  if @goats.advance(@tick, applicants) is some(plant) { @plant_bites[plant] += 2 }
}

fn Day.appearances(self) -> List<Look> {
  raincoat = Look { at: @goats.at, confidence: goats.confidence, doing: @goats.doing() }
  var looks = List.filled(crowd.size + 1, raincoat)
  for party in @crowd.parties() {
    for who in party.members.list() { looks[who] = @appearance(who, party) }
  }

  looks
}

fn Day.appearance(self, who: crowd.Number, party: crowd.Party) -> Look {
  own = @manner(who)
  doing = Habits.of(habit => match habit {
    :graze => own.has_sprig(@tick)
    :climb => who == party.members.walker() and party.at.height() > 0
    :stack => party.members is :three(..)
    :eat_form | :stare | :flap | :bleat | :butt => own.act == habit
  })

  Look { at: party.at, confidence: own.confidence(@tick, @census.borrowers[who], doing), doing }
}

fn Day.spread_habits(edit self) {
  for habit in Habit.all {
    @learn(lore.goats, habit)
    if not @lore.knows(lore.goats, habit) { continue }

    for who in 1..=crowd.size {
      if not @census.borrowers[who].has(habit) and @rng.chance(@appeal[Int(habit)]) {
        @learn(who, habit)
      }
    }
  }
}

// Gives a borrower a chance to pick up a habit: the goats by doing it, and an applicant by a
// glance. This is the only place where the lore, the census and the amendments change.
fn Day.learn(edit self, who: Int, habit: Habit) {
  require 0 <= who <= crowd.size

  if @census.borrowers[who].has(habit) { return }
  if who == lore.goats {
    @lore.notice_goats(@looks, habit, @tick)
  } else {
    @lore.glance(@looks, who, habit, @tick)
  }

  if not @lore.knows(who, habit) { return }
  @census.borrowers[who].flags[Int(habit)] = true
  if @census.is_required(habit) { _ = @amended.get_or_insert(habit, @tick) }
  if who != lore.goats { @manners[who - 1].learn(habit, @tick) }
}
