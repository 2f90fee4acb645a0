import ./clock
import ./following { arrows_due, head_for, labels_for }

// Returns the strip that a tag would fill as it slid along the edge that a head is beyond.
fn edge_for(tag: Area, head: Xy) -> Area {
  (window, width, height) = (layout.window, tag.right - tag.left, tag.bottom - tag.top)
  if head.1 < 84 { return Area { ..window, bottom: 96 + height } }
  if head.1 > 939.9 { return Area { ..window, top: 928 - height } }
  if head.0 < 276 {
    Area { ..window, right: 288 + width }
  } else {
    Area { ..window, left: 1632 - width }
  }
}

// Returns all that the teacher's tag at this position has to keep clear of. A tag may leave the
// edge only if these fill it. They're listed afresh, so that `Labels.new` can't excuse a tag by
// counting something as taken that isn't.
fn in_the_way(day: Day, view: Camera, labels: Labels, position: Int) -> List<Area> {
  tied = labels.teachers.filter(tag => tag.tie is :knot(_))
  fixtures(day, labels.stamp)
    + [labels.own.area, labels.own.string_area()]
    + labels.teachers[..position].map(tag => tag.area)
    + tied.flat_map(tag => [tag.area, tag.string_area().grown(5, 0)])
    + ([labels.own] + labels.teachers).map(tag => view.body_of(day, tag.who).area())
    + annotations.arrows(day, labels.own.who).map(arrow => numbers.arrowhead(view, arrow))
}

// Checks a close-up's labels without drawing it. Returns how many teachers are out of view.
pub fn check_labels(day: Day, who: Int) -> Int {
  (labels, view) = (labels_for(day, who), Camera.on(day, who))
  due = arrows_due(day, who).filter(((_, learner, _)) => learner == who).map(arrow => arrow.0)
  expect labels.teachers.map(tag => tag.who).sorted() == Set.of(due).keys().sorted()

  areas =
    [labels.own.area] + labels.teachers.map(tag => tag.area) + labels.numbers.map(each => each.area)
  for i, area in areas {
    expect 276 < area.left and area.right < 1643 and 84 < area.top and area.bottom < 939
    expect (fixtures(day, labels.stamp) + areas[..i]).all(other => area.is_clear_of(other))
  }

  var out_of_view = 0
  for i, tag in labels.teachers {
    (x, y) = view.show(Body(day, tag.who).face)
    is_in_view = 276 <= x <= 1643.9 and 84 <= y <= 939.9
    if not is_in_view { out_of_view += 1 }
    if tag.tie is :knot(knot) {
      expect tag.who == 0 and not is_in_view and 276 < knot.0 < 1643 and 84 < knot.1 < 939
      continue
    }

    expect head_for(tag)?.center == (x, y)
    if is_in_view { continue }
    edge = edge_for(tag.area, (x, y))
    taken = in_the_way(day, view, labels, i)
    expect edge.holds(tag.area) or layout.nearest_free(tag.area, edge, taken) is none
  }

  out_of_view
}

test "at any moment, every label has a place of its own, whoever is followed" (
  seed: u64,
  tick: clock.Tick,
) {
  set_time_limit(120s)
  day = Day.until(seed, tick)
  for who in 0..=270 { _ = check_labels(day, who) }
}

// A part of the window that's taken. They come in whole rows and columns as well as in scraps.
type Eighth = Int where 0 <= it <= 8
data Clutter { across: (Eighth, Eighth), down: (Eighth, Eighth) }

fn Clutter.area(self) -> Area {
  Area {
    left: 288 + 168 * min(@across.0, @across.1),
    top: 96 + 104 * min(@down.0, @down.1),
    right: 288 + 168 * max(@across.0, @across.1),
    bottom: 96 + 104 * max(@down.0, @down.1),
  }
}

fn check_place(area: Area, taken: [Area]) {
  expect layout.window.holds(area)
  has_room = layout.nearest_free(area, layout.window, taken) is not none
  expect taken.all(other => area.is_clear_of(other)) == has_room
}

test "however full the window is, every label gets a place, and a free one if there is any" (
  clutter: [Clutter; 6],
  followed: Borrower,
) {
  set_time_limit(120s)
  day = Day.until(3, 60)
  (view, taken) = (Camera.on(day, followed), clutter[..].map(each => each.area()))
  for who in 0..=270 by 9 { check_place(Tag(view.body_of(day, who), taken).area, taken) }
  arrows = annotations.arrows(day, none)
  expect not arrows.is_empty()
  for arrow in arrows {
    for others in [taken, [layout.window]] { check_place(Number(view, arrow, others).area, others) }
  }

  check_place(Tag(view.body_of(day, followed), [layout.window]).area, [layout.window])
}
