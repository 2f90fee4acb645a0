import ./clock
import ./reading { area_of, frame_of, points_in, says }

fn paper_of(day: Day, habit: Habit) -> canvas.Color {
  var pen = Canvas.new(480, 270, 0.25)
  draw(edit pen, day)
  pen.color_at((corner(habit).0 + 230, corner(habit).1 + 20))
}

test "each panel changes on the very tick that its habit gains a majority" {
  var day = Day.new(3), changes = 0
  while day.tick < 900 {
    before = copy day
    day.advance()
    for habit in Habit.all {
      if before.census.believers(habit) > 135 or day.census.believers(habit) <= 135 { continue }
      expect paper_of(before, habit) == ink.sky and paper_of(day, habit) == amended_paper
      changes += 1
    }
  }

  expect changes == habits.count
}

// The part of a panel's picture that neither its number nor its stamp can cover.
const picture_corner: Xy = (50, 12)
const picture_size = (185, 112)

fn picture_at(pen: Canvas, panel: Xy) -> List<canvas.Color> {
  points_in((panel.0 + picture_corner.0, panel.1 + picture_corner.1), picture_size)
    .map(point => pen.color_at(point))
}

// Draws a picture by itself. It's in the panel's own place, so that its edges round the same way.
fn illustration(habit: Habit, is_new: Bool, tick: Int) -> List<canvas.Color> {
  var pen = Canvas.new(1920, 1080, 1)
  pen.place(Placement { at: corner(habit) }, (edit panel) => {
    panel.rectangle((0, 0), (width, height), if is_new { amended_paper } else { ink.sky })
    panel.place(floor_of(habit), (edit floor) => {
      if is_new { new_way(edit floor, habit, F64(tick)) } else { old_way(edit floor, habit) }
    })
  })

  picture_at(pen, corner(habit))
}

// Reads a panel off a frame, and compares it with a count of the lore.
fn check_panel(frame: Canvas, day: Day, habit: Habit) {
  believers = day.lore.origins.count((key, _) => key.1 == habit)
  is_required = believers >= 136
  (left, top) = corner(habit)
  expect says(frame, "{Int(habit) + 1}", (left + 29, top + 38), 18, ink.white)
  for (caption, is_true) in [
    (habit.instruction, is_required),
    (habit.old_instruction, not is_required),
  ] {
    expect says(frame, caption, (left + 124, top + 201), caption_size(caption), ink.navy) == is_true
  }

  expect picture_at(frame, corner(habit)) == illustration(habit, is_required, day.tick)

  // The meter is 212 pixels long, and the mark at its middle covers two of them.
  filled = area_of(frame, ink.red, (left + 18, top + 218), (212, 1))
  expect 0 <= 212 * believers / 271 - filled <= 2

  is_news = day.amended.get(habit) is some(tick) and day.tick - tick < 50
  at = (left + 190 - 7 * (-0.16).sin(), top + 150 + 7 * (-0.16).cos())
  expect says(frame, "Amended", at, 14, ink.white, turn: -0.16) == is_news
}

// Day 3 changes every panel, and day 11 ends with one unchanged.
test "a panel's caption, picture, meter and stamp all tell what most of the hall believes" {
  set_time_limit(120s)
  var day = Day.new(each(3, 11))
  while day.tick < clock.last {
    before = copy day
    day.advance()
    if day.amended.size == before.amended.size and day.tick < clock.last { continue }
    for moment in [before, day] {
      frame = frame_of(moment)
      for habit in Habit.all { check_panel(frame, moment, habit) }
    }
  }
}

test "no two of the sixteen pictures are alike" {
  pictures = Habit.all.flat_map(habit => [false, true][..].map(is_new => {
    var pen = Canvas.new(62, 60, 0.25)
    pen.place(floor_of(habit), (edit floor) => {
      if is_new { new_way(edit floor, habit, 0) } else { old_way(edit floor, habit) }
    })

    pen.ppm()
  }))

  expect Set.of(pictures).size == 16
}

test "the new way to bleat says so, and the old way doesn't" {
  var old_picture = Canvas.new(300, 300, 1), new_picture = Canvas.new(300, 300, 1)
  old_picture.place(Placement { at: (150, 250) }, (edit floor) => old_way(edit floor, :bleat))
  new_picture.place(Placement { at: (150, 250) }, (edit floor) => new_way(edit floor, :bleat, 0))
  at = (150.0 + 58, 250 - 112 - 19.5 * 1.6)
  expect says(new_picture, "Maa", at, 17 * 1.6, ink.navy)
  expect not says(old_picture, "Maa", at, 17 * 1.6, ink.navy)
}

fn is_checked(frame: Canvas, habit: Habit) -> Bool {
  (x, y) = (corner(habit).0 + 231, corner(habit).1 + 17)
  area_of(frame, ink.green, (x - 18, y - 18), (36, 36)) > 600
    and frame.color_at((x - 3, y + 7)) == ink.white
}

// Applicant 35 takes up habits both before and after they're required, and never takes up step 7.
test "a panel is checked from the very tick that the borrower has its habit, blue or yellow" {
  set_time_limit(120s)
  who = each(0, 35)
  var day = Day.new(11), papers = Set<Bool>()
  while day.tick < clock.last {
    before = copy day
    day.advance()
    learned = Habit.all.filter(habit => day.lore.origin(who, habit)?.tick == day.tick)
    if learned.is_empty() and day.tick < clock.last { continue }
    for habit in learned { papers.add(day.census.is_required(habit)) }
    for moment in [before, day] {
      frame = reading.frame_following(moment, who)
      for habit in Habit.all {
        expect is_checked(frame, habit) == moment.census.borrowers[who].has(habit)
        expect frame.color_at((corner(habit).0 + 12, corner(habit).1 + 60))
          == if moment.amended.has(habit) { amended_paper } else { ink.sky }
      }
    }
  }

  expect papers.size == if who == 0 { 1 } else { 2 }
}

test "no panel is checked when nobody is followed" {
  frame = frame_of(Day.until(3, clock.closing))
  expect not Habit.all.any(habit => is_checked(frame, habit))
}
