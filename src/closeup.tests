import math { tau }
import ./annotations
import ./bodies { Body }
import ./canvas { Circle, Placement, Xy }
import ./card
import ./clock
import ./crowd
import ./labels { fixtures }
import ./layout { Area }
import ./numbers { Number }
import ./reading { Stamp, frame_following, points_in, says, stands }
import ./stamps
import ./tags { Tag }

fn name_of(who: Int) -> Text {
  if who == 0 { "The gentleman" } else { "Applicant {who}" }
}

// A card that's a third of the size has the hall at the same scale as a whole ordinary one.
test "a close-up has the very pixels of an ordinary view that's three times as large" {
  set_time_limit(120s)
  (who, tick) = each((0, 0), (264, 20), (56, 959), (0, 1120))
  day = Day.until(3, tick)
  frame = card.frame(card.blank(640), day, who)
  (x, y) = Camera.on(day, who).show((0, 0))
  var ordinary = Canvas.new(640, 360, 1)
  ordinary.place(Placement { at: (x / 3, y / 3) }, (edit hall) => {
    scenery.draw(edit hall)
    stage.draw(edit hall, day, who)
  })

  for (column, row) in points_in((440, 190), (107, 122)) {
    expect reading.is_close(frame.color_at((3 * column, 3 * row)), ordinary.color_at((column, row)))
  }
}

test "the caption has the borrower's name, and the time now" {
  set_time_limit(120s)
  (who, tick, time) =
    each((0, 0, "09:00"), (208, 477, "12:58"), (7, 960, "17:00"), (0, 1120, "18:20"))
  frame = frame_following(Day.until(3, tick), who)
  expect says(frame, name_of(who), (304, 128), 22, ink.white, :left)
  expect says(frame, time, (672, 128), 22, ink.sky, :right)
}

test "the stamp has the borrower's own verdict and name, from closing time to the end" {
  set_time_limit(120s)
  (seed, who, is_approved) =
    each((3, 0, true), (3, 264, true), (3, 56, false), (11, 0, false), (11, 58, true))
  var day = Day.until(u64(seed), clock.closing - 1)
  for (tick, scale) in [(959, 1.3), (960, 1.3), (965, 1.0), (1120, 1.0)] {
    while day.tick < tick { day.advance() }
    frame = frame_following(day, who)
    sides = [522.0, 1398.0][..].map(x => Stamp { center: (x, 250), scale })
    for (word, color, is_true) in [
      ("Approved", ink.green, is_approved),
      ("Refused", ink.red, not is_approved),
    ] {
      is_due = tick >= 960 and is_true
      expect sides.any(mark => mark.says(frame, word, 4, 42, color)) == is_due
      expect sides.any(mark => mark.says(frame, name_of(who), 38, 20, color)) == is_due
    }
  }
}

// Returns two corners of the box around what's drawn, to the nearest four pixels.
fn inked_box(draw: fn(edit Canvas)) -> (Xy, Xy) {
  var pen = Canvas.new(480, 270, 0.25), low: Xy = (1920, 1080), high: Xy = (0, 0)
  draw(edit pen)
  for (column, row) in points_in((0, 0), (480, 270)) {
    (x, y) = (4 * column, 4 * row)
    if pen.color_at((x, y)) == ink.white { continue }
    low = (min(low.0, x - 2), min(low.1, y - 2))
    high = (max(high.0, x + 2), max(high.1, y + 2))
  }

  expect low.0 < high.0
  (low, high)
}

fn are_apart(one: (Xy, Xy), other: (Xy, Xy)) -> Bool {
  ((left, top), (right, bottom)) = one
  (low, high) = other
  right <= low.0 or high.0 <= left or bottom <= low.1 or high.1 <= top
}

test "in its usual place, the stamp is whole, and clear of the caption, the manager and whoever is followed" {
  set_time_limit(120s)
  var day = Day.until(each(3, 11), clock.closing)
  manager = inked_box((edit pen) => ceremony.manager(edit pen, day))
  label = inked_box((edit pen) => caption.draw(edit pen, day, 0))

  // The stamp is at its largest as it first appears.
  boxes = [522.0, 1398.0][..].map(x => {
    inked_box((edit pen) => ceremony.named_stamp(edit pen, day, 0, (x, 250)))
  })

  for stamp in boxes {
    (low, high) = stamp
    kept = stamps.area_at((if low.0 < 960 { 522 } else { 1398 }, 250))
    expect kept.holds(Area.around(canvas.between(low, high, 0.5), (high.0 - low.0, high.1 - low.1)))
    expect low.0 > 276 and low.1 > 84 and high.0 < 1643 and are_apart(stamp, label)
  }

  while day.tick < clock.last {
    for who, stand in stands(day) {
      view = Camera.on(day, who)
      stamp = boxes[Int(stamps.usual_center(view).0 == 1398)]
      for (low, high) in [stand.extent(who), manager] {
        expect are_apart(stamp, (view.show(low), view.show(high)))
      }
    }

    day.advance()
  }
}

fn is_readable(frame: Canvas, tag: Tag) -> Bool {
  (x, y) = tag.area.center()
  says(frame, if tag.who == 0 { "The gentleman" } else { "{tag.who}" }, (x, y + 11), 22, ink.navy)
}

fn labels_for(day: Day, who: Int) -> Labels { Labels(day, Camera.on(day, who), who) }

// Returns the head that a tag's string leads to, or none if it's tied to the raincoat.
fn head_for(tag: Tag) -> Circle? {
  match tag.tie {
    :ring(head) | :head(head) => head
    :knot(_) => none
  }
}

fn ring_on(tag: Tag) -> Circle {
  :ring(ring) = tag.tie else panic("an applicant's tag has a ring")
  ring
}

fn check_own_tag(day: Day, who: Int) {
  (frame, tag) = (frame_following(day, who), labels_for(day, who).own)
  expect is_readable(frame, tag)
  expect frame.color_at((F64(tag.area.left) + 8, tag.area.center().1)) == ink.orange
  if who == 0 { return }
  Circle { center, radius } = ring_on(tag)
  for eighth in 0..8 {
    angle = tau * F64(eighth) / 8
    on_ring = (center.0 + radius * angle.cos(), center.1 + radius * angle.sin())
    expect frame.color_at(on_ring) == ink.orange
  }
}

test "anyone's tag can be read at any moment, and their ring is unbroken" (
  seed: u64,
  tick: clock.Tick,
  who: Borrower,
) {
  set_time_limit(120s)
  check_own_tag(Day.until(seed, tick), who)
}

test "the goats' tag can be read at the door, under the stamp and behind the house" {
  set_time_limit(120s)
  check_own_tag(Day.until(3, each(0, 960, 1040)), 0)
}

test "each tag is level with its owner's head and beside it, and rings nobody else in a three" {
  set_time_limit(120s)
  day = Day.until(each(3, 11), each(0, 700, 960, 1120))
  all = stands(day)
  for who, stand in all {
    view = Camera.on(day, who)
    tag = Tag(
      view.body_of(day, who),
      fixtures(day, stamps.usual_center(view)) + [view.body_of(day, who).area()],
    )
    (x, y) = tag.area.center()
    head = head_for(tag) else panic("it hangs by their head")
    gap = (x - head.center.0).abs() - tag.area.size().0 / 2
    expect y.is_near(head.center.1, 1) and head.radius < gap < 500 * stand.scale
    if who == 0 { continue }
    for party in day.crowd.parties() {
      if not party.members.list().has(who) { continue }
      for member in party.members.list() {
        level = view.show(all[member].point(0, 148)).1
        expect ((level - head.center.1).abs() < head.radius) == (member == who)
      }
    }
  }
}

// Returns the teacher, the learner and the step of each arrow that a close-up should have.
fn arrows_due(day: Day, who: Int) -> List<(Int, Int, Int)> {
  day.lore.origins.filter_map(((learner, habit), origin) => {
    teacher = try origin.sighting?.teacher
    if day.tick - origin.tick >= 8 or (who != teacher and who != learner) { return none }
    (teacher, learner, Int(habit) + 1)
  })
}

fn check_numbers(day: Day, who: Int) {
  (frame, labels, due) = (frame_following(day, who), labels_for(day, who), arrows_due(day, who))
  (view, all) = (Camera.on(day, who), stands(day))
  expect is_readable(frame, labels.own) and labels.numbers.size == due.size
  for i, (teacher, learner, step) in due {
    Number { area, anchor, .. } = labels.numbers[i]
    (x, y) = area.center()
    expect says(frame, "{step}", (x, y + 9), 18, ink.white)
    expect frame.color_at((x - 12, y)) == ink.red

    // It's tied to a place between the two, and isn't far from there.
    (from, to) = (view.show(all[teacher].feet).0, view.show(all[learner].feet).0)
    arrow = annotations.arrows(day, who)[i]
    if annotations.arrows(day, none).has(arrow) {
      expect min(from, to) - 1 < anchor.0 < max(from, to) + 1
    } else {
      // It's been turned aside by the ring, and is straight.
      expect canvas.distance(anchor, view.show(canvas.between(arrow.from, arrow.to, 0.5))) < 1
    }

    expect (x - anchor.0).hypot(y - anchor.1) < 200
  }
}

// The goats teach a crowd, 241 learns two steps from them at once, and 264 passes on the threes.
test "each arrow's number can be read, however many there are" {
  set_time_limit(120s)
  (seed, tick, who) = each((3, 480, 0), (11, 476, 241), (11, 476, 0), (3, 337, 264), (3, 740, 264))
  day = Day.until(u64(seed), tick)
  expect arrows_due(day, who).size >= 2
  check_numbers(day, who)
}

test "the numbers can be read for either party to the latest glance" (seed: u64, tick: clock.Tick) {
  set_time_limit(120s)
  day = Day.until(seed, max(tick, 100))
  (learner, habit) = day.lore.origins.keys().last() else panic("the form is eaten by now")
  check_numbers(day, learner)
  if day.lore.origin(learner, habit)?.sighting is some(seen) { check_numbers(day, seen.teacher) }
}

// Returns the strip that a tag would fill as it slid along the edge that a head is beyond.
fn edge_for(tag: Area, head: Xy) -> Area {
  (window, width, height) = (layout.window, tag.right - tag.left, tag.bottom - tag.top)
  if head.1 < 84 { return Area { ..window, bottom: 96 + height } }
  if head.1 > 939.9 { return Area { ..window, top: 928 - height } }
  if head.0 < 276 {
    Area { ..window, right: 288 + width }
  } else {
    Area { ..window, left: 1632 - width }
  }
}

// Checks a close-up's labels without drawing it. Returns how many teachers are out of view.
fn check_labels(day: Day, who: Int) -> Int {
  (labels, view) = (labels_for(day, who), Camera.on(day, who))
  due = arrows_due(day, who).filter(((_, learner, _)) => learner == who).map(arrow => arrow.0)
  expect labels.teachers.map(tag => tag.who).sorted() == Set.of(due).keys().sorted()

  areas =
    [labels.own.area] + labels.teachers.map(tag => tag.area) + labels.numbers.map(each => each.area)
  for i, area in areas {
    expect 276 < area.left and area.right < 1643 and 84 < area.top and area.bottom < 939
    expect (fixtures(day, labels.stamp) + areas[..i]).all(other => area.is_clear_of(other))
  }

  var out_of_view = 0
  for i, tag in labels.teachers {
    (x, y) = view.show(Body(day, tag.who).face)
    is_in_view = 276 <= x <= 1643.9 and 84 <= y <= 939.9
    if not is_in_view { out_of_view += 1 }
    if tag.tie is :knot(knot) {
      expect tag.who == 0 and not is_in_view and 276 < knot.0 < 1643 and 84 < knot.1 < 939
      continue
    }

    expect head_for(tag)?.center == (x, y)
    if is_in_view { continue }
    edge = edge_for(tag.area, (x, y))
    taken = fixtures(day, labels.stamp)
      + areas[..i + 1]
      + labels.teachers
        .filter(each => each.tie is :knot(_))
        .flat_map(each => [each.area, each.string_area().grown(5, 0)])
      + [labels.own.string_area()]
      + ([who] + due).map(owner => view.body_of(day, owner).area())
      + annotations.arrows(day, who).map(arrow => numbers.arrowhead(view, arrow))
    expect edge.holds(tag.area) or layout.nearest_free(tag.area, edge, taken) is none
  }

  out_of_view
}

test "a teacher is tagged just while their arrow lasts, and at the edge if they're out of view" {
  set_time_limit(120s)
  var day = Day.new(each(3, 11)), out_of_view = 0, read = 0
  while day.tick < 970 {
    day.advance()

    // These are the first and the last tick of an arrow, and the one after it.
    for (who, _), origin in day.lore.origins {
      if day.tick - origin.tick is not 0 | 7 | 8 or who % 3 != 0 { continue }
      beyond = check_labels(day, who)
      out_of_view += beyond
      if (beyond > 0 and out_of_view <= 3) or (day.tick == origin.tick and who == 264) {
        frame = frame_following(day, who)
        for tag in labels_for(day, who).teachers {
          expect is_readable(frame, tag)
          read += 1
        }
      }
    }
  }

  expect out_of_view > 0 and read > 8
}

test "at any moment, every label has a place of its own, whoever is followed" (
  seed: u64,
  tick: clock.Tick,
) {
  set_time_limit(120s)
  day = Day.until(seed, tick)
  for who in 0..=270 { _ = check_labels(day, who) }
}

// In a search of 4,000 bold days, no bold applicant had more arrows at once than this one.
test "each number can be read while a whole crowd copies a bold applicant" {
  set_time_limit(120s)
  day = Day.until(200_442, 417, 175)
  expect arrows_due(day, 175).size == 28
  check_numbers(day, 175)
  for who in 0..=270 { _ = check_labels(day, who) }
}

test "each teacher's tag can be read when the window's edge is crowded" {
  set_time_limit(120s)
  (seed, bold, who, tick): (u64, crowd.Number?, Borrower, clock.Tick) =
    each((3077, none, 88, 332), (4035, none, 263, 649), (2_000_531, 208, 224, 570))
  day = Day.until(seed, tick, bold)
  (frame, teachers) = (frame_following(day, who), labels_for(day, who).teachers)
  expect teachers.size == 2 and teachers.all(tag => is_readable(frame, tag))
  check_numbers(day, who)
  expect check_labels(day, who) > 0
}

// A part of the window that's taken. They come in whole rows and columns as well as in scraps.
type Eighth = Int where 0 <= it <= 8
data Clutter { across: (Eighth, Eighth), down: (Eighth, Eighth) }

fn Clutter.area(self) -> Area {
  Area {
    left: 288 + 168 * min(@across.0, @across.1),
    top: 96 + 104 * min(@down.0, @down.1),
    right: 288 + 168 * max(@across.0, @across.1),
    bottom: 96 + 104 * max(@down.0, @down.1),
  }
}

fn check_place(area: Area, taken: [Area]) {
  expect layout.window.holds(area)
  has_room = layout.nearest_free(area, layout.window, taken) is not none
  expect taken.all(other => area.is_clear_of(other)) == has_room
}

test "however full the window is, every label gets a place, and a free one if there is any" (
  clutter: [Clutter; 6],
  followed: Borrower,
) {
  set_time_limit(120s)
  day = Day.until(3, 60)
  (view, taken) = (Camera.on(day, followed), clutter[..].map(each => each.area()))
  for who in 0..=270 by 9 { check_place(Tag(view.body_of(day, who), taken).area, taken) }
  arrows = annotations.arrows(day, none)
  expect not arrows.is_empty()
  for arrow in arrows {
    for others in [taken, [layout.window]] { check_place(Number(view, arrow, others).area, others) }
  }

  check_place(Tag(view.body_of(day, followed), [layout.window]).area, [layout.window])
}

// Returns just the hall of a close-up, with the arrows of `who` and no labels.
fn bare_hall(day: Day, view: Camera, who: Borrower) -> Canvas {
  var pen = Canvas.new(1920, 1080, 1)
  pen.place(view.placement(), (edit hall) => {
    scenery.draw(edit hall)
    stage.draw(edit hall, day, who)
  })

  pen
}

fn distance_to(area: Area, point: Xy) -> F64 {
  (x, y) = point
  (x - x.clamp(F64(area.left), F64(area.right))).hypot(y - y.clamp(F64(area.top), F64(area.bottom)))
}

// Returns the pixels of the raincoat and its lining, when they hang from above the window.
fn raincoat_pixels(day: Day, view: Camera) -> List<Xy> {
  var pen = Canvas.new(1920, 1080, 1)
  pen.place(view.placement(), (edit hall) => stage.draw_goats(edit hall, day))
  points_in((276, 84), (1368, 280)).filter(point => pen.color_at(point).rgb is 0xffc81e | 0xd9990a)
}

// Checks that the gentleman's string can be followed from his tag to a part of his raincoat that
// shows. Returns how far the tag is from the raincoat, or none if hardly any of that shows.
fn follow_string(day: Day, who: Borrower) -> F64? {
  view = Camera.on(day, who)
  (hall, raincoat) = (bare_hall(day, view, who), raincoat_pixels(day, view))
  in_sight = raincoat.filter(point => hall.color_at(point).rgb is 0xffc81e | 0xd9990a)
  if in_sight.count(point => point.0 > 700 or point.1 > 150) < 600 { return none }

  tag = labels_for(day, who).teachers.first_where(each => each.who == 0)
    else panic("he's a teacher")
  var stencil = Canvas.new(1920, 1080, 1)
  tag.draw_string(edit stencil, ink.green)
  string = points_in((276, 0), (1368, 500))
    .filter(point => stencil.color_at(point) == ink.green and distance_to(tag.area, point) > 0)

  frame = frame_following(day, who)
  expect is_readable(frame, tag) and string.size > 100
  expect string.all(point => point.1 > 84 and reading.is_close(frame.color_at(point), ink.white))
  end = string.max_by(point => distance_to(tag.area, point)) else panic("it has a string")
  expect in_sight.count(point => (point.0 - end.0).hypot(point.1 - end.1) < 7) >= 20
  raincoat.map(point => distance_to(tag.area, point)).min()
}

test "the gentleman's tag is beside his raincoat when his head is out of view" {
  set_time_limit(120s)
  expect follow_string(Day.until(3850, 512), 131) is some(gap) and gap < 45
}

// Returns everyone who has just copied the gentleman, and whose close-up leaves out his head.
fn copiers_below_him(day: Day) -> List<Int> {
  head = Body(day, 0).face
  arrows_due(day, 0)
    .map(((_, learner, _)) => learner)
    .filter(who => Camera.on(day, who).show(head).1 < 84)
}

test "whenever just his raincoat is in view, his tag is near it and tied to it" (
  seed: u64,
  bold: crowd.Number?,
  from: clock.Tick,
) {
  set_time_limit(120s)
  var day = Day.until(seed, from * 2 / 3, bold)
  while day.tick < 967 and copiers_below_him(day).is_empty() { day.advance() }
  for who in copiers_below_him(day).first_items(1) {
    if follow_string(day, who) is some(gap) { expect gap < 100 }
  }
}

// He's beside the caption, behind a row of applicants, and behind them with his coat open.
test "his string finds a part of the raincoat that nothing hides" {
  set_time_limit(120s)
  (seed, bold, who, tick) = each((99, 154, 229, 718), (23, 42, 119, 539), (5, 186, 56, 718))
  expect follow_string(Day.until(u64(seed), tick, bold), who) is some(gap) and gap < 45
}

test "a teacher's head and ring show, though they're where the stamp usually lands" {
  set_time_limit(120s)
  day = Day.until(16, 960)
  (frame, hall) = (frame_following(day, 107), bare_hall(day, Camera.on(day, 107), 107))
  [tag] = labels_for(day, 107).teachers else panic("there's one teacher")
  expect tag.who == 165 and is_readable(frame, tag)
  Circle { center: (x, y), radius } = ring_on(tag)
  for step in 0..16 {
    (across, down) = ((tau * F64(step) / 16).cos(), (tau * F64(step) / 16).sin())
    expect frame.color_at((x + radius * across, y + radius * down)) == ink.white
    on_head = (x + 8 * across, y + 8 * down)
    expect frame.color_at(on_head) == hall.color_at(on_head)
  }

  mark = Stamp { center: labels_for(day, 107).stamp, scale: 1.3 }
  expect mark.says(frame, "Refused", 4, 42, ink.red) and check_stamps(day) > 0
}

// Whether a stamp that's drawn here inks any pixel within `margin` of a head.
fn is_inked(day: Day, stamp: Xy, head: Circle, margin: F64) -> Bool {
  Circle { center, radius } = head
  var pen = Canvas.new(140, 140, 1)
  pen.rectangle((0, 0), (140, 140), ink.sky)
  ceremony.named_stamp(edit pen, day, 0, (stamp.0 - center.0 + 70, stamp.1 - center.1 + 70))
  points_in((0, 0), (140, 140))
    .any(((x, y)) => (x - 70).hypot(y - 70) < radius + margin and pen.color_at((x, y)) != ink.sky)
}

// Checks the stamp of everyone who has a teacher. Returns how many have moved.
fn check_stamps(day: Day) -> Int {
  all = stands(day)
  List.filled_by(270, i => i + 1).count(who => {
    if arrows_due(day, who).all(((_, learner, _)) => learner != who) { return false }
    (labels, view) = (labels_for(day, who), Camera.on(day, who))
    stamp = labels.stamp
    usual: Xy = (if view.center.0 <= 960 { 522 } else { 1398 }, 250)

    // A ring's ink reaches five pixels beyond its radius. The next pixel could go either way.
    expect labels.teachers.all(
      tag => not is_inked(day, stamp, view.body_of(day, tag.who).head(), 4)
    )
    if stamp == usual { return false }
    expect labels.teachers.any(tag => head_for(tag) is some(head) and is_inked(day, usual, head, 6))

    (area, (low, high)) = (stamps.area_at(stamp), all[who].extent(who))
    expect layout.window.holds(area) and area.is_clear_of(caption.area)
    expect are_apart(
      ((F64(area.left), F64(area.top)), (F64(area.right), F64(area.bottom))),
      (view.show(low), view.show(high)),
    )
    expect ([labels.own] + labels.teachers).all(tag => area.is_clear_of(tag.area))
    expect area.is_clear_of(labels.own.string_area())
      and labels.numbers.all(number => area.is_clear_of(number.area))
    true
  })
}

test "the stamp covers no teacher's head or ring, and moves only if it would have" (
  seed: u64,
  bold: crowd.Number?,
) {
  set_time_limit(120s)
  var day = Day.until(seed, clock.closing, bold)
  while day.tick < clock.closing + 8 {
    _ = check_stamps(day)
    day.advance()
  }
}

// Checks that the inside of an applicant's ring is just as it would be with no arrows or numbers.
fn check_face(day: Day, who: Borrower) {
  (view, labels) = (Camera.on(day, who), labels_for(day, who))
  Circle { center: (x, y), radius } = ring_on(labels.own)
  idle = List.filled_by(271, i => i).first_where(other => arrows_due(day, other).is_empty())
    else panic("someone has no arrow")

  var shown = Canvas.new(80, 80, 1), expected = Canvas.new(80, 80, 1)
  around_head = Placement { at: (40 - x, 40 - y) }
  shown.place(around_head, (edit pen) => draw(edit pen, day, who))
  expected.place(around_head, (edit pen) => {
    pen.place(view.placement(), (edit hall) => {
      scenery.draw(edit hall)
      stage.draw(edit hall, day, idle)
    })

    for tag in labels.teachers { tag.draw_string(edit pen, ink.white) }
  })

  for point in points_in((0, 0), (80, 80)) {
    if (point.0 - 40).hypot(point.1 - 40) < radius - 6 {
      expect shown.color_at(point) == expected.color_at(point)
    }
  }
}

test "a bold applicant's face shows while a whole crowd copies them" {
  set_time_limit(120s)
  check_face(Day.until(200_442, 417, 175), 175)
}

// How many pixels of an arrow's head are drawn more than `reach` from `center`. A whole one has
// about 600.
fn arrowhead_beyond(view: Camera, arrow: annotations.Arrow, center: Xy, reach: F64) -> Int {
  (x, y) = view.show(arrow.to)
  var pen = Canvas.new(80, 80, 1)
  pen.place(Placement { at: (40 - x, 40 - y) }, (edit card) => {
    card.place(
      view.placement(),
      (edit hall) => ink.arrow(edit hall, arrow.from, arrow.control, arrow.to, 4.2),
    )
  })

  points_in((0, 0), (80, 80)).count(((across, down)) => {
    pen.color_at((across, down)) == ink.red
      and (across - 40).hypot(down - 40) < 38
      and (across - 40 + x - center.0).hypot(down - 40 + y - center.1) > reach
  })
}

// Checks that each of an applicant's arrows in the ordinary view has a head outside their ring,
// near whoever copied.
fn check_arrowheads(day: Day, who: Borrower) {
  (view, arrows) = (Camera.on(day, who), annotations.arrows(day, who))
  Circle { center: head, radius } = ring_on(Tag(view.body_of(day, who), []))
  usual =
    annotations.arrows(day, none).filter(arrow => arrow.teacher == who or arrow.learner == who)
  expect arrows.size == usual.size
  for i, arrow in arrows {
    if arrowhead_beyond(view, usual[i], head, 0) == 0 { continue }
    expect arrowhead_beyond(view, arrow, head, radius + 5) >= 150
    (tip, face) = (view.show(arrow.to), view.show(Body(day, arrow.learner).face))
    expect (tip.0 - face.0).hypot(tip.1 - face.1) < 3 * radius
  }
}

test "no arrow or number shows inside an applicant's ring, and no arrow is lost in it" (
  seed: u64,
  bold: crowd.Number?,
  tick: clock.Tick,
) {
  set_time_limit(120s)
  day = Day.until(seed, 60 + tick * 4 / 5, bold)
  parties = annotations.arrows(day, none).flat_map(arrow => [arrow.teacher, arrow.learner])
  busiest = Set.of(parties)
    .keys()
    .filter(who => who != 0)
    .sorted_by(who => -parties.count(each => each == who))
  for who in busiest { check_arrowheads(day, who) }
  for who in busiest.first_items(4) { check_face(day, who) }
}
