import math { tau }
import ./canvas { Canvas, Circle }
import ./clock
import ./crowd
import ./following { arrows_due, bare_hall, head_for, is_readable, labels_for, name_of, ring_on }
import ./reading { Stamp, frame_following, points_in, stands }

test "the stamp has the borrower's own verdict and name, from closing time to the end" {
  set_time_limit(120s)
  (seed, who, is_approved) =
    each((3, 0, true), (3, 264, true), (3, 56, false), (11, 0, false), (11, 58, true))
  var day = Day.until(u64(seed), clock.closing - 1)
  for (tick, scale) in [(959, 1.3), (960, 1.3), (965, 1.0), (1120, 1.0)] {
    while day.tick < tick { day.advance() }
    frame = frame_following(day, who)
    sides = [522.0, 1398.0][..].map(x => Stamp { center: (x, 250), scale })
    for (word, color, is_true) in [
      ("Approved", ink.green, is_approved),
      ("Refused", ink.red, not is_approved),
    ] {
      is_due = tick >= 960 and is_true
      expect sides.any(mark => mark.says(frame, word, 4, 42, color)) == is_due
      expect sides.any(mark => mark.says(frame, name_of(who), 38, 20, color)) == is_due
    }
  }
}

// Returns two corners of the box around what's drawn, to the nearest four pixels.
fn inked_box(draw: fn(edit Canvas)) -> (Xy, Xy) {
  var pen = Canvas.new(480, 270, 0.25), low: Xy = (1920, 1080), high: Xy = (0, 0)
  draw(edit pen)
  for (column, row) in points_in((0, 0), (480, 270)) {
    (x, y) = (4 * column, 4 * row)
    if pen.color_at((x, y)) == ink.white { continue }
    low = (min(low.0, x - 2), min(low.1, y - 2))
    high = (max(high.0, x + 2), max(high.1, y + 2))
  }

  expect low.0 < high.0
  (low, high)
}

fn are_apart(one: (Xy, Xy), other: (Xy, Xy)) -> Bool {
  ((left, top), (right, bottom)) = one
  (low, high) = other
  right <= low.0 or high.0 <= left or bottom <= low.1 or high.1 <= top
}

test "in its usual place, the stamp is whole, and clear of the caption, the manager and whoever is followed" {
  set_time_limit(120s)
  var day = Day.until(each(3, 11), clock.closing)
  manager = inked_box((edit pen) => ceremony.manager(edit pen, day))
  label = inked_box((edit pen) => caption.draw(edit pen, day, 0))

  // The stamp is at its largest as it first appears.
  boxes = [522.0, 1398.0][..].map(x => {
    inked_box((edit pen) => ceremony.named_stamp(edit pen, day, 0, (x, 250)))
  })

  for stamp in boxes {
    (low, high) = stamp
    kept = area_at((if low.0 < 960 { 522 } else { 1398 }, 250))
    expect kept.holds(Area.around(canvas.between(low, high, 0.5), (high.0 - low.0, high.1 - low.1)))
    expect low.0 > 276 and low.1 > 84 and high.0 < 1643 and are_apart(stamp, label)
  }

  while day.tick < clock.last {
    for who, stand in stands(day) {
      view = Camera.on(day, who)
      stamp = boxes[Int(usual_center(view).0 == 1398)]
      for (low, high) in [stand.extent(who), manager] {
        expect are_apart(stamp, (view.show(low), view.show(high)))
      }
    }

    day.advance()
  }
}

// Whether a stamp that's drawn here inks any pixel within `margin` of a head.
fn is_inked(day: Day, stamp: Xy, head: Circle, margin: F64) -> Bool {
  Circle { center, radius } = head
  var pen = Canvas.new(140, 140, 1)
  pen.rectangle((0, 0), (140, 140), ink.sky)
  ceremony.named_stamp(edit pen, day, 0, (stamp.0 - center.0 + 70, stamp.1 - center.1 + 70))
  points_in((0, 0), (140, 140))
    .any(((x, y)) => (x - 70).hypot(y - 70) < radius + margin and pen.color_at((x, y)) != ink.sky)
}

// Checks the stamp of everyone who has a teacher. Returns how many have moved.
fn check_stamps(day: Day) -> Int {
  all = stands(day)
  List.filled_by(270, i => i + 1).count(who => {
    if arrows_due(day, who).all(((_, learner, _)) => learner != who) { return false }
    (labels, view) = (labels_for(day, who), Camera.on(day, who))
    stamp = labels.stamp
    usual: Xy = (if view.center.0 <= 960 { 522 } else { 1398 }, 250)

    // A ring's ink reaches five pixels beyond its radius. The next pixel could go either way.
    expect labels.teachers.all(
      tag => not is_inked(day, stamp, view.body_of(day, tag.who).head(), 4)
    )
    if stamp == usual { return false }
    expect labels.teachers.any(tag => head_for(tag) is some(head) and is_inked(day, usual, head, 6))

    (area, (low, high)) = (area_at(stamp), all[who].extent(who))
    expect layout.window.holds(area) and area.is_clear_of(caption.area)
    expect are_apart(
      ((F64(area.left), F64(area.top)), (F64(area.right), F64(area.bottom))),
      (view.show(low), view.show(high)),
    )
    expect ([labels.own] + labels.teachers).all(tag => area.is_clear_of(tag.area))
    expect area.is_clear_of(labels.own.string_area())
      and labels.numbers.all(number => area.is_clear_of(number.area))
    true
  })
}

test "a teacher's head and ring show, though they're where the stamp usually lands" {
  set_time_limit(120s)
  day = Day.until(16, 960)
  (frame, hall) = (frame_following(day, 107), bare_hall(day, Camera.on(day, 107), 107))
  [tag] = labels_for(day, 107).teachers else panic("there's one teacher")
  expect tag.who == 165 and is_readable(frame, tag)
  Circle { center: (x, y), radius } = ring_on(tag)
  for step in 0..16 {
    (across, down) = ((tau * F64(step) / 16).cos(), (tau * F64(step) / 16).sin())
    expect frame.color_at((x + radius * across, y + radius * down)) == ink.white
    on_head = (x + 8 * across, y + 8 * down)
    expect frame.color_at(on_head) == hall.color_at(on_head)
  }

  mark = Stamp { center: labels_for(day, 107).stamp, scale: 1.3 }
  expect mark.says(frame, "Refused", 4, 42, ink.red) and check_stamps(day) > 0
}

test "the stamp covers no teacher's head or ring, and moves only if it would have" (
  seed: u64,
  bold: crowd.Number?,
) {
  set_time_limit(120s)
  var day = Day.until(seed, clock.closing, bold)
  while day.tick < clock.closing + 8 {
    _ = check_stamps(day)
    day.advance()
  }
}
