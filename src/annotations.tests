import ./clock
import ./reading { area_of, frame_of, stands }
import ./sight

// How much red there is over an applicant's head. An arrow's head covers more than twice as much as
// its tail does.
fn red_over(frame: Canvas, day: Day, who: Int) -> Int {
  (x, y) = stands(day)[who].point(0, 180)
  area_of(frame, ink.red, (x - 13, y - 13), (26, 26))
}

// Returns who has copied whom this very tick, where the arrow is long and has no other near it.
fn lone_arrows(day: Day) -> List<(Int, Int)> {
  recent = day.lore.origins.filter((_, origin) => day.tick - origin.tick < 8)
  recent.filter_map(((who, _), origin) => {
    teacher = try origin.sighting?.teacher
    (from, to) = (day.looks[teacher].at, day.looks[who].at)
    neighbors = recent.count(
      (_, other) => other.sighting is some(seen) and seen.learner_at.distance(to) < 1200
    )
    if origin.tick != day.tick or neighbors > 1 or (from.x - to.x).abs() < 250 { return none }
    (teacher, who)
  })
}

test "an arrow runs from the one who was seen to the one who copied them" {
  set_time_limit(120s)
  var day = Day.new(3), checked = 0
  while day.tick < 959 {
    day.advance()
    for (teacher, learner) in lone_arrows(day) {
      // The goats have red marks of their own.
      if day.looks[learner].at.distance(day.goats.at) < 1200 { continue }
      frame = frame_of(day)
      (head, tail) = (red_over(frame, day, learner), red_over(frame, day, teacher))
      expect head >= 35 and 0 < 2 * tail < head
      checked += 1
    }
  }

  expect checked >= 5
}

test "an arrow from the goats ends at their imitator too" {
  var day = Day.new(3), checked = 0
  while day.tick < 100 {
    day.advance()
    for (who, _), origin in day.lore.origins {
      if origin.tick != day.tick or origin.sighting?.teacher != lore.goats { continue }
      if day.looks[who].at.distance(day.goats.at) < 250 { continue }
      expect red_over(frame_of(day), day, who) >= 35
      checked += 1
    }
  }

  expect checked >= 5
}

fn floor_marks(day: Day) -> Canvas {
  var pen = Canvas.new(1920, 1080, 1)
  draw_on_floor(edit pen, day)
  pen
}

test "each recent convert stands in a stain, and nobody far from one does" {
  day = Day.until(3, 110)
  pen = floor_marks(day)
  converts = List.filled_by(270, i => i + 1).filter(who => {
    day.lore.origin(who, Habit.eat_form) is some(origin) and day.tick - origin.tick < 45
  })

  var clean = 0
  for who, look in day.looks {
    if look.at.distance(day.goats.at) < 250 { continue }
    is_stained = pen.color_at(above(look.at, 0)) != ink.white
    if converts.has(who) { expect is_stained }
    if converts.all(convert => day.looks[convert].at.distance(look.at) > 150) {
      expect not is_stained
      clean += 1
    }
  }

  expect converts.size > 20 and clean > 20
}

test "the red ring is around the goats" {
  day = Day.until(3, each(20, 500))
  pen = floor_marks(day)
  foot = standing_at(day.goats.at)
  for side in [-1.0, 1.0] {
    expect pen.color_at((foot.at.0 + side * 125 * foot.scale, foot.at.1)) == ink.red
  }
}

fn is_marked(pen: Canvas, at: canvas.Xy) -> Bool {
  area_of(pen, ink.white, (at.0 - 2, at.1 - 2), (5, 5)) < 25
}

// Returns the applicants who should be at one end of an arrow, and aren't.
fn missed_by_arrows(day: Day) -> List<Int> {
  var pen = Canvas.new(1920, 1080, 1), missed = List<Int>()
  draw_arrows(edit pen, day)
  heads = stands(day).map(stand => stand.point(0, 178))
  for (who, _), origin in day.lore.origins {
    teacher = origin.sighting?.teacher else continue
    if day.tick - origin.tick >= 8 { continue }

    // There's no room for an arrow between two who overlap in the picture.
    (from, room) = if teacher == lore.goats {
      (above(day.goats.at, F64(day.goats.at.height() + 178)), 20.0)
    } else {
      (heads[teacher], 13.0)
    }

    if (heads[who].0 - from.0).hypot(heads[who].1 - from.1) < room { continue }
    if not is_marked(pen, heads[who]) { missed.push(who) }
    if teacher != lore.goats and not is_marked(pen, from) { missed.push(teacher) }
  }

  missed
}

type Stare = not_drawn | at_someone_in_sight | astray

fn read_stare(day: Day) -> Stare {
  var pen = Canvas.new(1920, 1080, 1)
  blank = pen.ppm()
  draw_stare(edit pen, day)
  if pen.ppm() == blank { return :not_drawn }

  from = above(day.goats.at, F64(day.goats.at.height() + 300))
  all = stands(day)
  is_met = List.filled_by(270, i => i + 1).any(who => {
    last_dash = canvas.between(from, all[who].point(0, 150), 6.2 / 7)
    sight.can_see(day.goats.at, day.looks[who].at) and pen.color_at(last_dash) != ink.white
  })

  if is_met { :at_someone_in_sight } else { :astray }
}

test "arrows reach those who are on the furniture or on someone's shoulders" {
  expect missed_by_arrows(Day.until(3, 760)) == []
}

test "the top goat doesn't stare at the place that someone has left" {
  expect read_stare(Day.until(3, 467)) != :astray
}

test "at any moment, each arrow joins the heads of the two that it's about" (
  seed: u64,
  tick: clock.Tick,
) {
  set_time_limit(120s)
  expect missed_by_arrows(Day.until(seed, tick)) == []
}

// On day 3 an applicant is left out of range, and on day 5 behind a column.
test "every stare is drawn, and only ever to someone whom the goats can see" {
  set_time_limit(120s)
  var day = Day.new(each(3, 5)), stares = 0
  while day.tick < clock.last {
    was_staring = day.goats.act is :stare
    day.advance()
    if day.goats.act is not :stare {
      if was_staring { expect read_stare(day) == :not_drawn }
    } else if was_staring {
      expect read_stare(day) != :astray
    } else {
      expect read_stare(day) == :at_someone_in_sight
      stares += 1
    }
  }

  expect stares >= 2
}

test "following someone leaves just the arrows that are to or from them" {
  set_time_limit(120s)
  day = Day.until(3, each(480, 740))
  all = arrows(day, none)
  for who in 0..=270 {
    own = all.filter(arrow => arrow.teacher == who or arrow.learner == who)
    var drawn = Canvas.new(192, 108, 0.1), expected = Canvas.new(192, 108, 0.1)
    draw_in_air(edit drawn, day, who)
    (shown, ring) = (arrows(day, who), ring_of(day, who))
    expect shown.size == own.size
    for i, arrow in shown {
      // Only an arrow that ends by the ring may take another way.
      Arrow { from, control, to, .. } = own[i]
      is_by_ring = ring is some(circle) and canvas.distance(to, circle.center) < circle.radius + 13
      expect own[i] == if is_by_ring { Arrow { ..arrow, from, control, to } } else { arrow }
    }

    expected.sparing(ring, (edit air) => {
      for arrow in shown {
        ink.arrow(edit air, arrow.from, arrow.control, arrow.to, 4.2)
      }
    })

    draw_heading(edit expected, day)
    draw_stare(edit expected, day)
    expect drawn.ppm() == expected.ppm() and own.size < all.size
  }
}
