import ./clock
import ./crowd
import ./following { arrows_due, bare_hall, head_for, is_readable, labels_for, ring_on }
import ./labels { check_labels, fixtures }
import ./numbers { check_numbers }
import ./reading { frame_following, points_in, stands }
import ./stamps

fn check_own_tag(day: Day, who: Int) {
  (frame, tag) = (frame_following(day, who), labels_for(day, who).own)
  expect is_readable(frame, tag)
  expect frame.color_at((F64(tag.area.left) + 8, tag.area.center().1)) == ink.orange
  if who == 0 { return }
  Circle { center, radius } = ring_on(tag)
  for eighth in 0..8 {
    angle = tau * F64(eighth) / 8
    on_ring = (center.0 + radius * angle.cos(), center.1 + radius * angle.sin())
    expect frame.color_at(on_ring) == ink.orange
  }
}

test "anyone's tag can be read at any moment, and their ring is unbroken" (
  seed: u64,
  tick: clock.Tick,
  who: Borrower,
) {
  set_time_limit(120s)
  check_own_tag(Day.until(seed, tick), who)
}

test "the goats' tag can be read at the door, under the stamp and behind the house" {
  set_time_limit(120s)
  check_own_tag(Day.until(3, each(0, 960, 1040)), 0)
}

test "each tag is level with its owner's head and beside it, and rings nobody else in a three" {
  set_time_limit(120s)
  day = Day.until(each(3, 11), each(0, 700, 960, 1120))
  all = stands(day)
  for who, stand in all {
    view = Camera.on(day, who)
    tag = Tag(
      view.body_of(day, who),
      fixtures(day, stamps.usual_center(view)) + [view.body_of(day, who).area()],
    )
    (x, y) = tag.area.center()
    head = head_for(tag) else panic("it hangs by their head")
    gap = (x - head.center.0).abs() - tag.area.size().0 / 2
    expect y.is_near(head.center.1, 1) and head.radius < gap < 500 * stand.scale
    if who == 0 { continue }
    for party in day.crowd.parties() {
      if not party.members.list().has(who) { continue }
      for member in party.members.list() {
        level = view.show(all[member].point(0, 148)).1
        expect ((level - head.center.1).abs() < head.radius) == (member == who)
      }
    }
  }
}

test "a teacher is tagged just while their arrow lasts, and at the edge if they're out of view" {
  set_time_limit(120s)
  var day = Day.new(each(3, 11)), out_of_view = 0, read = 0
  while day.tick < 970 {
    day.advance()

    // These are the first and the last tick of an arrow, and the one after it.
    for (who, _), origin in day.lore.origins {
      if day.tick - origin.tick is not 0 | 7 | 8 or who % 3 != 0 { continue }
      beyond = check_labels(day, who)
      out_of_view += beyond
      if (beyond > 0 and out_of_view <= 3) or (day.tick == origin.tick and who == 264) {
        frame = frame_following(day, who)
        for tag in labels_for(day, who).teachers {
          expect is_readable(frame, tag)
          read += 1
        }
      }
    }
  }

  expect out_of_view > 0 and read > 8
}

test "each teacher's tag can be read when the window's edge is crowded" {
  set_time_limit(120s)
  (seed, bold, who, tick): (u64, crowd.Number?, Borrower, clock.Tick) =
    each((3077, none, 88, 332), (4035, none, 263, 649), (2_000_531, 208, 224, 570))
  day = Day.until(seed, tick, bold)
  (frame, teachers) = (frame_following(day, who), labels_for(day, who).teachers)
  expect teachers.size == 2 and teachers.all(tag => is_readable(frame, tag))
  check_numbers(day, who)
  expect check_labels(day, who) > 0
}

fn distance_to(area: Area, point: Xy) -> F64 {
  (x, y) = point
  (x - x.clamp(F64(area.left), F64(area.right))).hypot(y - y.clamp(F64(area.top), F64(area.bottom)))
}

// Returns the pixels of the raincoat and its lining, when they hang from above the window.
fn raincoat_pixels(day: Day, view: Camera) -> List<Xy> {
  var pen = Canvas.new(1920, 1080, 1)
  pen.place(view.placement(), (edit hall) => stage.draw_goats(edit hall, day))
  points_in((276, 84), (1368, 280)).filter(point => pen.color_at(point).rgb is 0xffc81e | 0xd9990a)
}

// Checks that the gentleman's string can be followed from his tag to a part of his raincoat that
// shows. Returns how far the tag is from the raincoat, or none if hardly any of that shows.
fn follow_string(day: Day, who: Borrower) -> F64? {
  view = Camera.on(day, who)
  (hall, raincoat) = (bare_hall(day, view, who), raincoat_pixels(day, view))
  in_sight = raincoat.filter(point => hall.color_at(point).rgb is 0xffc81e | 0xd9990a)
  if in_sight.count(point => point.0 > 700 or point.1 > 150) < 600 { return none }

  tag = labels_for(day, who).teachers.first_where(each => each.who == 0)
    else panic("he's a teacher")
  var stencil = Canvas.new(1920, 1080, 1)
  tag.draw_string(edit stencil, ink.green)
  string = points_in((276, 0), (1368, 500))
    .filter(point => stencil.color_at(point) == ink.green and distance_to(tag.area, point) > 0)

  frame = frame_following(day, who)
  expect is_readable(frame, tag) and string.size > 100
  expect string.all(point => point.1 > 84 and reading.is_close(frame.color_at(point), ink.white))
  end = string.max_by(point => distance_to(tag.area, point)) else panic("it has a string")
  expect in_sight.count(point => (point.0 - end.0).hypot(point.1 - end.1) < 7) >= 20
  raincoat.map(point => distance_to(tag.area, point)).min()
}

test "the gentleman's tag is beside his raincoat when his head is out of view" {
  set_time_limit(120s)
  expect follow_string(Day.until(3850, 512), 131) is some(gap) and gap < 45
}

// Returns everyone who has just copied the gentleman, and whose close-up leaves out his head.
fn copiers_below_him(day: Day) -> List<Int> {
  head = Body(day, 0).face
  arrows_due(day, 0)
    .map(((_, learner, _)) => learner)
    .filter(who => Camera.on(day, who).show(head).1 < 84)
}

test "whenever just his raincoat is in view, his tag is near it and tied to it" (
  seed: u64,
  bold: crowd.Number?,
  from: clock.Tick,
) {
  set_time_limit(120s)
  var day = Day.until(seed, from * 2 / 3, bold)
  while day.tick < 967 and copiers_below_him(day).is_empty() { day.advance() }
  for who in copiers_below_him(day).first_items(1) {
    if follow_string(day, who) is some(gap) { expect gap < 100 }
  }
}

// He's beside the caption, behind a row of applicants, and behind them with his coat open.
test "his string finds a part of the raincoat that nothing hides" {
  set_time_limit(120s)
  (seed, bold, who, tick) = each((99, 154, 229, 718), (23, 42, 119, 539), (5, 186, 56, 718))
  expect follow_string(Day.until(u64(seed), tick, bold), who) is some(gap) and gap < 45
}
