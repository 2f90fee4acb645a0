import math
import ./bodies { Body }
import ./reading { area_of, frame_of, says }

// Draws a party with a pixel to the centimetre, and its feet at (150, 480).
fn party_picture(day: Day, party: Party) -> Canvas {
  foot = footing(party.at)
  zoom = 1 / foot.scale
  var pen = Canvas.new(300, 500, 1)
  pen.place(
    Placement { at: (150 - zoom * foot.at.0, 480 - zoom * foot.at.1), scale: zoom },
    (edit view) => draw_party(edit view, day, party),
  )
  pen
}

// Whether a speech bubble's tail is on the head of whoever is at this level of a party's picture.
fn says_maa(picture: Canvas, level: Int) -> Bool {
  says(picture, "Maa", (150, 288.5 - 84 * F64(level)), 17, ink.navy)
}

test "everyone is on the stage, each at their own level, and only bleaters say Maa" {
  set_time_limit(120s)
  day = Day.until(3, 800)
  var drawn = List<Int>(), threes = 0, bleating_levels = Set<Int>()
  for (_, thing) in things(day) {
    if thing is :goats { drawn.push(lore.goats) }
    :party(party) = thing else continue
    picture = party_picture(day, party)
    members = party.members.list()
    for level, who in members {
      // A face is larger than a pair of hands.
      face = area_of(picture, figures.outfit(who).skin, (70, 310 - 84 * F64(level)), (160, 65))
      expect face > 160
      drawn.push(who)

      is_bleating = day.looks[who].doing.has(:bleat)
      expect says_maa(picture, level) == is_bleating
      if is_bleating { bleating_levels.add(level) }
    }

    threes += Int(members.size == 3)
  }

  expect drawn.sorted() == List.filled_by(271, who => who)
  expect threes > 0 and bleating_levels.size == 3
}

test "the raincoat is drawn where the goats are, in its ring" {
  day = Day.until(3, each(20, 200))
  frame = frame_of(day)
  (x, y) = standing_at(day.goats.at).at
  expect area_of(frame, ink.yellow, (x - 20, y - 75), (40, 65)) > 500
  expect area_of(frame, ink.red, (x - 45, y), (90, 25)) > 100
}

test "the last frame has a house only for approved goats, and keys in any case" {
  (seed, is_approved) = each((3, true), (11, false))
  var day = Day.until(u64(seed), clock.closing)

  // This strip of the back wall is above everyone's head, so only the keys' tubes can cross it.
  bare = area_of(frame_of(day), ink.white, (1100, 90), (500, 1))
  while day.tick < clock.last { day.advance() }
  frame = frame_of(day)
  expect bare == 500 and area_of(frame, ink.white, (1100, 90), (500, 1)) < 450

  roof = scenery.above(hall.house_spot, 260)
  expect (area_of(frame, ink.red, (roof.0 - 30, roof.1 - 5), (60, 10)) == 600) == is_approved
}

test "the clock on the wall tells the time" {
  // The hands' directions at nine, at half past twelve, at five and at six.
  (tick, hour, minute) = each((0, 9.0, 0.0), (420, 0.5, 6.0), (960, 5.0, 0.0), (1080, 6.0, 0.0))
  frame = frame_of(Day.until(3, tick))
  (x, y) = scenery.above(Point { x: hall.aisle_x, y: 0 }, 775)
  for numeral in [0.0, 0.5, 3.0, 5.0, 6.0, 9.0] {
    angle = numeral * math.tau / 12
    is_hand = frame.color_at((x + 11 * angle.sin(), y - 11 * angle.cos())) != ink.white
    expect is_hand == (numeral == hour or numeral == minute)
  }
}

test "someone who never learned to bleat doesn't say Maa for those beneath them" {
  var day = Day.until(11, 900), carried = 0
  while day.tick < clock.last {
    day.advance()
    for party in day.crowd.parties() {
      :three(bottom, middle, top) = party.members else continue
      is_heard = [bottom, middle].any(who => day.looks[who].doing.has(:bleat))
      if not is_heard or day.lore.knows(top, :bleat) { continue }
      expect not says_maa(party_picture(day, party), 2)
      carried += 1
    }
  }

  expect carried > 0
}

test "each face is found where it's drawn, however its owner leans or rides" {
  set_time_limit(120s)
  day = Day.until(3, 800)
  var leaning = 0
  for party in day.crowd.parties() {
    (picture, foot) = (party_picture(day, party), footing(party.at))
    for level, who in party.members.list() {
      Body { face, faces_left, .. } = Body(day, who)
      (x, y) = ((face.0 - foot.at.0) / foot.scale, (face.1 - foot.at.1) / foot.scale)
      expect 125 < -y - 84 * F64(level) < 150 and faces_left == party.faces_left
      expect area_of(picture, figures.outfit(who).skin, (130 + x, 460 + y), (40, 40)) > 160
      leaning += Int(x.abs() > 30)
    }
  }

  expect leaning > 0
}

// The goats walk in, butt someone from a sofa, and jump onto their roof.
test "the top goat's face is found where it's drawn" {
  day = Day.until(3, each(5, 480, 1056))
  (x, y) = Body(day, lore.goats).face
  var pen = Canvas.new(60, 60, 1)
  pen.place(
    Placement { at: (30 - 3 * x, 30 - 3 * y), scale: 3 },
    (edit view) => draw_goats(edit view, day),
  )
  expect area_of(pen, canvas.rgb(0xfff0a8), (0, 15), (30, 30)) > 30
  expect area_of(pen, canvas.rgb(0xfff0a8), (30, 15), (30, 30)) > 30
}
