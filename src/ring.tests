// The followed applicant's ring, which arrows and numbers keep out of.
import ./annotations
import ./bodies { Body }
import ./borrower { Borrower }
import ./camera { Camera }
import ./canvas { Canvas, Circle, Placement, Xy }
import ./clock
import ./closeup
import ./crowd
import ./day { Day }
import ./following { arrows_due, labels_for, ring_on }
import ./ink
import ./reading { points_in }
import ./scenery
import ./stage
import ./tags { Tag }

// Checks that the inside of an applicant's ring is just as it would be with no arrows or numbers.
fn check_face(day: Day, who: Borrower) {
  (view, labels) = (Camera.on(day, who), labels_for(day, who))
  Circle { center: (x, y), radius } = ring_on(labels.own)
  idle = List.filled_by(271, i => i).first_where(other => arrows_due(day, other).is_empty())
    else panic("someone has no arrow")

  var shown = Canvas.new(80, 80, 1), expected = Canvas.new(80, 80, 1)
  around_head = Placement { at: (40 - x, 40 - y) }
  shown.place(around_head, (edit pen) => closeup.draw(edit pen, day, who))
  expected.place(around_head, (edit pen) => {
    pen.place(view.placement(), (edit hall) => {
      scenery.draw(edit hall)
      stage.draw(edit hall, day, idle)
    })

    for tag in labels.teachers { tag.draw_string(edit pen, ink.white) }
  })

  for point in points_in((0, 0), (80, 80)) {
    if (point.0 - 40).hypot(point.1 - 40) < radius - 6 {
      expect shown.color_at(point) == expected.color_at(point)
    }
  }
}

test "a bold applicant's face shows while a whole crowd copies them" {
  set_time_limit(120s)
  check_face(Day.until(200_442, 417, 175), 175)
}

// How many pixels of an arrow's head are drawn more than `reach` from `center`. A whole one has
// about 600.
fn arrowhead_beyond(view: Camera, arrow: annotations.Arrow, center: Xy, reach: F64) -> Int {
  (x, y) = view.show(arrow.to)
  var pen = Canvas.new(80, 80, 1)
  pen.place(Placement { at: (40 - x, 40 - y) }, (edit card) => {
    card.place(
      view.placement(),
      (edit hall) => ink.arrow(edit hall, arrow.from, arrow.control, arrow.to, 4.2),
    )
  })

  points_in((0, 0), (80, 80)).count(((across, down)) => {
    pen.color_at((across, down)) == ink.red
      and (across - 40).hypot(down - 40) < 38
      and (across - 40 + x - center.0).hypot(down - 40 + y - center.1) > reach
  })
}

// Checks that each of an applicant's arrows in the ordinary view has a head outside their ring,
// near whoever copied.
fn check_arrowheads(day: Day, who: Borrower) {
  (view, arrows) = (Camera.on(day, who), annotations.arrows(day, who))
  Circle { center: head, radius } = ring_on(Tag(view.body_of(day, who), []))
  usual =
    annotations.arrows(day, none).filter(arrow => arrow.teacher == who or arrow.learner == who)
  expect arrows.size == usual.size
  for i, arrow in arrows {
    if arrowhead_beyond(view, usual[i], head, 0) == 0 { continue }
    expect arrowhead_beyond(view, arrow, head, radius + 5) >= 150
    (tip, face) = (view.show(arrow.to), view.show(Body(day, arrow.learner).face))
    expect (tip.0 - face.0).hypot(tip.1 - face.1) < 3 * radius
  }
}

test "no arrow or number shows inside an applicant's ring, and no arrow is lost in it" (
  seed: u64,
  bold: crowd.Number?,
  tick: clock.Tick,
) {
  set_time_limit(120s)
  day = Day.until(seed, 60 + tick * 4 / 5, bold)
  parties = annotations.arrows(day, none).flat_map(arrow => [arrow.teacher, arrow.learner])
  busiest = Set.of(parties)
    .keys()
    .filter(who => who != 0)
    .sorted_by(who => -parties.count(each => each == who))
  for who in busiest { check_arrowheads(day, who) }
  for who in busiest.first_items(4) { check_face(day, who) }
}
