// How one applicant carries themselves: what their hands and face are doing, and how sure they
// look.
import random
import ./goats
import ./habits { Habit, Habits }

pub type Nerve = Int where 0 <= it <= 30

// A bold applicant looks this many times as confident as they otherwise would.
pub const boldness = 10

// A convert shows off a new habit for this many ticks, and looks less smug as they pass.
const zeal_ticks = 60
const sprig_ticks = 110

// It takes this many ticks to work up the courage to try a new gesture.
const hesitation = 20

pub type Manner {
  nerve: Nerve,
  pub readonly act: Habit? = none,
  pub readonly bites: Int = 0,  // How many bites they've taken out of their forms.
  act_ends: Int = 0,
  sprig_ends: Int = 0,
  latest: (Habit, Int)? = none,  // The last habit that they learned, and when.
}

pub fn Manner.new(nerve: Nerve) -> Manner { Manner { nerve } }

pub fn Manner.learn(edit self, habit: Habit, tick: Int) {
  @latest = (habit, tick)
  if is_gesture(habit) {
    @act = none
    @act_ends = tick + hesitation
  }
}

// A mouthful of plant hangs there for a while, for all to see.
pub fn Manner.take_sprig(edit self, tick: Int) { @sprig_ends = tick + sprig_ticks }
pub fn Manner.has_sprig(self, tick: Int) -> Bool { tick < @sprig_ends }

fn Manner.zeal(self, tick: Int) -> Int {
  (_, learned) = @latest else return 0
  age = tick - learned - hesitation
  if 0 <= age < zeal_ticks { zeal_ticks - age } else { 0 }
}

// Whether a habit can be done on the spot, with no plant, furniture or partners.
fn is_gesture(habit: Habit) -> Bool { habit is :eat_form | :stare | :flap | :bleat | :butt }

// Ends the current gesture when it's over, and may begin another.
pub fn Manner.advance(edit self, tick: Int, held: Habits, edit rng: random.Rng) {
  if tick < @act_ends { return }
  @act = if @latest is some((habit, _)) and is_gesture(habit) and @zeal(tick) > 0 {
    habit
  } else if rng.chance(0.7) {
    rng.choice(held.list().filter(habit => is_gesture(habit)))
  } else {
    none
  }

  @act_ends = tick + rng.between(14, 26)
  if @act is :eat_form { @bites += 1 }
}

// People look surer the more procedure they know, the more of it they're doing and the higher up
// they are, and most of all just after learning some.
pub fn Manner.confidence(self, tick: Int, held: Habits, doing: Habits) -> Int {
  // Feeling bold never makes anyone look less sure, nor as sure as the goats.
  claim result <= boldness * result < goats.confidence

  gesture = if @act is none { 0 } else { 15 }
  sprig = if doing.has(:graze) { 50 } else { 0 }
  stature = (if doing.has(:climb) { 60 } else { 0 }) + (if doing.has(:stack) { 50 } else { 0 })
  @nerve + 4 * held.size() + gesture + sprig + stature + @zeal(tick)
}

test "a convert shows off, and only ever does what they've learned" {
  var manner = Manner.new(0), rng = random.new(1)
  held = Habits.of(habit => habit is :bleat | :climb)
  manner.learn(:bleat, 0)
  for tick in hesitation..500 {
    manner.advance(tick, held, edit rng)
    expect manner.act is :bleat or (manner.act is none and tick >= hesitation + zeal_ticks)
  }

  expect manner.confidence(hesitation, held, held) > manner.confidence(500, held, held)
}
