// Three goats in a raincoat. The bottom one steers toward plants, the middle one works the sleeves
// and the top one maintains eye contact. They take no notice of the procedure.
import random
import ./clock
import ./crowd { Party }
import ./habits { Habit, Habits }
import ./hall { Point }
import ./sight

// This is more than any applicant can muster, even a bold one.
pub const confidence = 10_000

const pace = 19
const butting_reach = 190

// A new vice is all that the goats want to do for this many ticks.
const novelty = 60

pub type Goats {
  pub readonly at: Point,
  pub readonly faces_left: Bool = false,
  pub readonly route: List<Point> = [],
  pub readonly plant: Int? = none,  // The plant that they're heading for, or eating.
  pub readonly act: Habit? = none,
  pub readonly victim: crowd.Number? = none,  // The applicant that they're staring at or butting.
  pub readonly bites: Int = 0,                // How many bites have been taken out of the form.
  act_ends: Int = 0,
  composure: [Int; habits.count],  // Until which tick they can resist each habit.
  first_tried: Map<Habit, Int> = Map(),
  visited: List<Int> = [],
  rng: random.Rng,
}

// The form always goes first, and the belt holds out until the afternoon. The rest is up to the
// seed.
fn draw_composure(edit rng: random.Rng) -> [Int; habits.count] {
  var composure = [0; habits.count]
  composure[Int(Habit.eat_form)] = rng.between(36, 48)
  composure[Int(Habit.graze)] = rng.between(150, 190)
  composure[Int(Habit.stack)] = rng.between(600, 690)

  var others: List<Habit> = [:stare, :flap, :bleat, :butt]
  rng.shuffle(edit others)
  others.insert(rng.between(1, 2), :climb)
  for turn, habit in others { composure[Int(habit)] = 240 + 70 * turn + rng.below(40) }

  // On some days one goat holds out so long that the bank has little time to catch up.
  if rng.chance(0.4) { composure[Int(others[4])] = rng.between(800, 925) }

  composure
}

pub fn Goats.new(take rng: random.Rng) -> Goats {
  composure = draw_composure(edit rng)
  Goats { at: hall.door, route: [Point { ..hall.door, y: hall.lane_y(3) }], composure, rng }
}

pub fn Goats.doing(self) -> Habits {
  Habits.of(habit => if habit is :climb { @at.height() > 0 } else { @act == habit })
}

fn Goats.is_tempted(self, habit: Habit, tick: Int) -> Bool { tick >= @composure[Int(habit)] }

// Moves the goats on by one tick. Returns the plant that they took a bite of, if any.
pub fn Goats.advance(edit self, tick: Int, applicants: [Party]) -> Int? {
  if tick >= @act_ends { @end_act() }
  if tick == clock.summons { @answer_summons(tick) }
  if @act is :graze {
    return if tick % 8 == 0 { @plant } else { none }
  }

  if @route.is_empty() and tick < clock.summons { @arrive(tick) }
  if @act is none and tick >= @act_ends + 4 { @give_in(tick, applicants) }

  // Until they're sent for, they stop to butt, and to savor the view from the furniture.
  is_dawdling = @act is :butt or (@at.height() > 0 and tick % 6 != 0)
  if tick >= clock.summons or not is_dawdling { @walk() }

  none
}

// Moves the goats on by one tick of the closing ceremony. Whatever paper they've been handed, they
// eat it on the way.
pub fn Goats.take_leave(edit self, tick: Int, is_approved: Bool) {
  @end_act()
  if tick < clock.closing + 22 { return }

  goal = if is_approved { hall.house_spot } else { hall.exit_spot }
  @route = if @at == goal { [] } else { [goal] }
  @act = :eat_form
  if tick % 12 == 0 { @bites += 1 }
  @walk()
}

fn Goats.end_act(edit self) {
  if @act is :graze { @plant = none }
  @act = none
  @victim = none
}

fn Goats.walk(edit self) {
  goal = @route.first() else return
  if goal.x != @at.x { @faces_left = goal.x < @at.x }
  @at = @at.step(goal, pace)
  if @at == goal { _ = @route.remove(0) }
}

// Eats the plant that they've reached, or else sets off for another.
fn Goats.arrive(edit self, tick: Int) {
  if @plant is some(plant) and @is_tempted(:graze, tick) {
    @end_act()
    @faces_left = hall.plants[plant].x < @at.x
    @act = :graze
    @act_ends = tick + 36
    return
  }

  var cravings = List<Int>()
  for number, plant in hall.plants {
    staleness = 5000 * @visited.count(each => each == number)
    is_over_furniture =
      hall.grazing_spot(number).y != @at.y and (plant.x < hall.aisle_x) == (@at.x < hall.aisle_x)
    adventure = if is_over_furniture and @is_tempted(:climb, tick) { 2500 } else { 0 }
    cravings.push(@rng.below(1800) + adventure - @at.distance(plant) - staleness)
  }

  chosen = cravings.find_min_by(craving => -craving) else panic("the hall has no plants")
  @plant = chosen
  @visited.push(chosen)
  @steer(hall.grazing_spot(chosen), tick)
}

// They keep to the lanes and the aisle, until they discover that furniture can be walked over.
fn Goats.steer(edit self, goal: Point, tick: Int) {
  @route = if @is_tempted(:climb, tick) or goal.y == @at.y {
    [goal]
  } else {
    [Point { ..@at, x: hall.aisle_x }, Point { ..goal, x: hall.aisle_x }, goal]
  }
}

fn Goats.answer_summons(edit self, tick: Int) {
  @end_act()
  @plant = none
  @steer(hall.interview_spot, tick)
}

// Starts one of the acts that the goats can no longer resist.
fn Goats.give_in(edit self, tick: Int, applicants: [Party]) {
  in_sight = applicants.filter(other => sight.can_see(@at, other.at))
  nearest = in_sight.min_by(other => @at.squared_distance(other.at))
  urges = Habit.all.filter(
    habit => @is_tempted(habit, tick) and match habit {
      :eat_form | :flap | :bleat | :stack => true
      :stare => nearest is not none
      :butt => nearest is some(other) and @at.distance(other.at) <= butting_reach
      :graze | :climb => false  // These depend on where the bottom goat takes them.
    }
  )

  untried = urges.filter(habit => not @first_tried.has(habit))
  novelties = urges.filter(habit => @first_tried.get(habit) is some(then) and tick < then + novelty)
  favorites = if not untried.is_empty() {
    untried
  } else if not novelties.is_empty() {
    novelties
  } else {
    urges
  }

  act = @rng.choice(favorites) else return
  _ = @first_tried.get_or_insert(act, tick)
  @act = act
  @act_ends = tick + if act is :butt { 14 } else { 26 }
  if act is :eat_form { @bites += 1 }
  if act is :stare | :butt and nearest is some(other) {
    @victim = other.members.walker()
    @faces_left = other.at.x < @at.x
  }
}
