// The applicants: how they queue, and how they act on the habits that they've picked up.
import random
import ./clock
import ./habits { Habit, Habits }
import ./hall { Point, Side }
import ./lore { Lore }

pub const queue_length = 27
pub const size = queue_length * 2 * hall.row_count

// Applicants are numbered from 1, since the goats are borrower 0.
pub type Number = Int where 1 <= it <= size

pub Number is Shown {
  fn text(self) -> Text { "{Int(self)}" }
}

// The command line names an applicant by digits alone, with no sign.
pub Number is FromText {
  misfit = "must be an applicant's number from 1 to 270"

  fn read(text: Str) -> Number? { Number.of(try text.parse_digits(10)) }
}

const pace = 15
const head_offset = 255  // How far the head of each queue is from the middle of the aisle.
const queue_span = 1720
const spacing = 66
const ticks_between_calls = 170
const last_call = clock.closing - 110  // This leaves the aisle clear for the ceremony.
const longest_leap = 420

pub type Members = alone(Number) | three(bottom: Number, middle: Number, top: Number)

pub fn Members.list(self) -> List<Number> {
  match self {
    :alone(who) => [who]
    :three(bottom, middle, top) => [bottom, middle, top]
  }
}

// The one whose feet are on the ground.
pub fn Members.walker(self) -> Number {
  match self {
    :alone(who) | :three(who, _, _) => who
  }
}

pub type Errand = queueing | changing_queue | grazing(plant: Int)

// One applicant, or three on each other's shoulders.
pub data Party {
  members: Members,
  at: Point,
  faces_left: Bool,
  errand: Errand = :queueing,
  route: List<Point> = [],
  is_walking: Bool = false,
}

pub data Queue { side: Side, row: Int, parties: List<Party> }

pub type Crowd { pub readonly queues: List<Queue>, rng: random.Rng }
  // Nobody is lost or doubled: each applicant is in just one place.
  claim every who: Number { @queues.sum(queue => headcount(queue.parties, who)) == 1 }

pub spec fn Members.count_of(self, who: Int) -> Int {
  match self {
    :alone(one) => Int(one == who)
    :three(bottom, middle, top) => Int(bottom == who) + Int(middle == who) + Int(top == who)
  }
}

// How many times an applicant is among these parties.
pub spec fn headcount(parties: [Party], who: Int) -> Int {
  parties.sum(party => party.members.count_of(who))
}

// Lines up the applicants with the next `queue_length` numbers, starting at `first`.
fn Queue.new(side: Side, row: Int, first: Int) -> Queue {
  claim every who: Number {
    headcount(result.parties, who) == Int(first <= who < first + queue_length)
  }

  var parties = List<Party>()
  for place in 0..queue_length {
    invariant every who: Number { headcount(parties, who) == Int(first <= who < first + place) }

    parties.push(Party {
      members: :alone(first + place),
      at: side.point(head_offset + place * queue_span / queue_length, hall.queue_y(row)),
      faces_left: side is :right,
    })
  }

  Queue { side, row, parties }
}

pub fn Crowd.new(take rng: random.Rng) -> Crowd {
  var queues = List<Queue>()
  for number in 0..2 * hall.row_count {
    invariant every who: Number {
      queues.sum(queue => headcount(queue.parties, who)) == Int(who <= number * queue_length)
    }

    (side, row) = (Side.all[number / hall.row_count], number % hall.row_count)
    queues.push(Queue.new(side, row, 1 + number * queue_length))
  }

  // The queues have been going nowhere for some time when the goats arrive.
  var crowd = Crowd { queues, rng }
  for tick in -400..0 { _ = crowd.advance(tick, Lore.new(), hall.door) }
  crowd
}

// Moves everyone on by one tick. Returns who took a bite of which plant.
pub fn Crowd.advance(edit self, tick: Int, known: Lore, goats_at: Point) -> List<(Number, Int)> {
  var bites = List<(Number, Int)>()
  for number in 0..@queues.size {
    if tick < last_call and (tick + 47 * number) % ticks_between_calls == 0 { @call_next(number) }
    edit queue = @queues[number]
    if @rng.chance(0.15) { queue.form_three(known) }
    queue.send_to_graze(known, edit @rng)
    queue.shuffle_along(known, goats_at, edit bites)
  }

  bites
}

// Sends the head of a queue to a teller, who directs them to the end of another queue.
fn Crowd.call_next(edit self, number: Int) {
  Queue { side, row, parties } = @queues[number]
  if parties.first()?.errand != :queueing { return }
  var party = @queues[number].parties.remove(0)
  next = (number + 7) % @queues.size
  (next_side, next_row) = (@queues[next].side, @queues[next].row)
  aisle = 90 + @rng.below(80)
  window = 700 + 400 * @rng.below(4)
  corridor = 2040 + @rng.below(80)
  party.errand = :changing_queue
  party.route = [
    side.point(aisle, hall.queue_y(row)),
    side.point(aisle, 500),
    next_side.point(400, 420),
    next_side.point(window, 270),
    next_side.point(corridor, 400),
    next_side.point(corridor, hall.queue_y(next_row)),
  ]

  @queues[next].parties.push(party)
}

// Puts two applicants on the shoulders of a third, if three near each other all think it's
// required.
fn Queue.form_three(edit self, known: Lore) {
  claim every each: Number { headcount(@parties, each) == headcount(old @parties, each) }

  var willing = List<(Int, Number)>()
  for place, party in @parties {
    invariant every spot in willing {
      0 <= spot.0 < place and @parties[spot.0].members == :alone(spot.1)
    }

    invariant every i in 1..willing.size { willing[i - 1].0 < willing[i].0 }

    if party.members is :alone(who) and party.errand is :queueing and known.knows(who, :stack) {
      willing.push((place, who))
    }
  }

  for i in 2..willing.size {
    (front, bottom, back) = (willing[i - 2], willing[i - 1], willing[i])
    base = @parties[bottom.0].at
    if [front, back].all(rider => @parties[rider.0].at.distance(base) <= longest_leap) {
      @parties[bottom.0].members = :three(bottom.1, front.1, back.1)
      _ = @parties.remove(back.0)
      _ = @parties.remove(front.0)
      return
    }
  }
}

// Now and then, someone who believes in grazing leaves their place for a plant nearby. They take
// turns, and a three is too stately to go at all.
fn Queue.send_to_graze(edit self, known: Lore, edit rng: random.Rng) {
  claim every each: Number { headcount(@parties, each) == headcount(old @parties, each) }

  if @parties.is_empty() or not rng.chance(0.22) { return }
  lane = hall.lane_y(@row)
  errands = @parties.map(other => other.errand)
  edit party = @parties[rng.below(@parties.size)]
  :alone(who) = party.members else return
  if party.errand is not :queueing or not known.knows(who, :graze) { return }
  for plant in 0..hall.plants.size {
    spot = hall.grazing_spot(plant)
    if spot.y == lane and spot.distance(party.at) < 420 and not errands.has(:grazing(plant)) {
      party.errand = :grazing(plant)
      party.route = [spot]
    }
  }
}

fn Queue.shuffle_along(edit self, known: Lore, goats_at: Point, edit bites: List<(Number, Int)>) {
  claim every each: Number { headcount(@parties, each) == headcount(old @parties, each) }

  (side, row) = (@side, @row)
  people = @parties.sum(party => party.members.list().size)
  var ahead = 0
  for edit party in @parties {
    // An overfull queue squeezes up, so that it always fits in its row.
    offset = head_offset + min(ahead * spacing, ahead * queue_span / people)

    // In every other row a three stands at the back of its space, so as not to hide the one behind.
    stagger = if party.members is :three(..) and row % 2 == 1 { 3 * spacing / 2 } else { 0 }
    ahead += party.members.list().size
    goal = party.route.first()
      else party.place(side.point(offset + stagger, hall.queue_y(row)), row, known, goats_at)
    party.walk(goal, side)
    if party.route.first() != party.at { continue }

    _ = party.route.remove(0)
    if party.errand is :grazing(plant) { bites.push((party.members.walker(), plant)) }
    if party.route.is_empty() { party.errand = :queueing }
  }
}

// Returns where to stand for a place in the queue: on the furniture behind it if that's thought
// proper, and otherwise on the floor, at a respectful distance from the raincoat.
fn Party.place(self, in_line: Point, row: Int, known: Lore, goats_at: Point) -> Point {
  perch = Point { ..in_line, y: hall.furniture_y(row) }
  if known.knows(@members.walker(), :climb) and perch.height() > 0 { return perch }
  if in_line.distance(goats_at) >= 110 { return in_line }
  Point { ..in_line, x: in_line.x + if in_line.x < goats_at.x { -70 } else { 70 } }
}

fn Party.walk(edit self, goal: Point, side: Side) {
  // A step up in the queue is taken facing forward, and a real walk facing the way that it goes.
  @faces_left = if (goal.x - @at.x).abs() > spacing {
    goal.x < @at.x
  } else if @errand is :queueing {
    side is :right
  } else {
    @faces_left
  }

  @is_walking = @at != goal
  if @is_walking {
    @at = @at.step(goal, if @members is :alone(_) { pace } else { pace * 2 / 3 })
  }
}

// Returns an applicant's party, and how many others in it they're on top of.
pub fn Crowd.find(self, who: Number) -> (read Party, Int) {
  for queue in @queues {
    for party in queue.parties {
      if party.members.list().find(who) is some(level) { return (party, level) }
    }
  }

  panic("every applicant is in a queue")
}

pub spec fn Crowd.all_parties(self) -> [Party] { @queues.flat_map(queue => queue.parties) }

pub fn Crowd.parties(self) -> List<Party> {
  claim result == @all_parties()
  claim every who: Number { headcount(result, who) == 1 } by { headcounts_add_up(@queues, who) }

  @queues.flat_map(queue => queue.parties)
}

proof fn headcounts_add_up(queues: [Queue], who: Int) {
  claim headcount(queues.flat_map(queue => queue.parties), who)
    == queues.sum(queue => headcount(queue.parties, who))

  if not queues.is_empty() { headcounts_add_up(queues[..queues.size - 1], who) }
}
