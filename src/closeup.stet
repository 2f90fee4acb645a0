// The hall's window while a borrower is followed.
import ./annotations
import ./bodies { Body }
import ./borrower { Borrower }
import ./camera { Camera }
import ./canvas { Canvas, Xy }
import ./ceremony
import ./clock
import ./day { Day }
import ./habits { Habit }
import ./ink
import ./layout { Area }
import ./lettering
import ./lore
import ./numbers { Number }
import ./scenery
import ./stage
import ./tags { Tag }

// The caption keeps to the top of the window, and the stamp usually does. The hall has so much wall
// above it that the borrower is never higher than the middle.
const caption_area = Area { left: 288, top: 94, right: 688, bottom: 140 }
const largest_stamp: Xy = (480, 210)

pub fn draw(edit pen: Canvas, day: Day, who: Borrower) {
  view = Camera.on(day, who)
  pen.place(view.placement(), (edit hall) => {
    scenery.draw(edit hall)
    stage.draw(edit hall, day, who)
  })

  // The strings go under everything that has to be read.
  labels = Labels(day, view, who)
  pen.sparing(view.body_of(day, who).ring(), (edit around) => {
    for number in labels.numbers { number.draw_string(edit around) }
  })

  for tag in labels.teachers { tag.draw_string(edit pen, ink.white) }
  labels.own.draw_string(edit pen, ink.orange)
  ceremony.named_stamp(edit pen, day, who, labels.stamp)
  caption(edit pen, day, who)
  for number in labels.numbers { number.draw(edit pen) }
  for tag in labels.teachers { tag.draw(edit pen, ink.white) }
  labels.own.draw(edit pen, ink.orange)
}

data Labels { own: Tag, stamp: Xy, teachers: List<Tag>, numbers: List<Number> }

// Gives each label in turn the best place that's left.
fn Labels.new(day: Day, view: Camera, who: Borrower) -> Labels {
  claim result.own.who == who
  claim every tag in result.teachers { has_just_taught(day, tag.who, who) }
  claim every arrow in annotations.arrows(day, who) {
    if arrow.learner == who {
      any tag in result.teachers { tag.who == arrow.teacher }
    }
  }

  arrows = annotations.arrows(day, who)
  teachers = teachers_of(who, arrows)
  var taken = arrows.map(arrow => numbers.arrowhead(view, arrow))
  for owner in [who] + teachers { taken.push(view.body_of(day, owner).area()) }

  own = Tag(view.body_of(day, who), fixtures(day, usual_stamp(view)) + taken)
  taken.extend([own.area, own.string_area()])
  var labels = Labels {
    own,
    stamp: stamp_center(day, view, own, arrows),
    teachers: [],
    numbers: [],
  }

  taken = fixtures(day, labels.stamp) + taken

  // A tag on the raincoat is placed first and drawn last, so that no other covers its string.
  tied = if teachers.has(lore.goats) { Tag.on_raincoat(day, view, who, taken) } else { none }
  if tied is some(tag) { taken.extend([tag.area, tag.steep_string_area()]) }
  for done, teacher in teachers {
    // Without this, the proof that every teacher is tagged takes a long search.
    invariant every past in teachers[..done] {
      past == tied?.who or any tag in labels.teachers { tag.who == past }
    }

    if teacher == tied?.who { continue }
    tag = Tag(view.body_of(day, teacher), taken)
    taken.push(tag.area)
    labels.teachers.push(tag)
  }

  if tied is some(tag) { labels.teachers.push(tag) }

  for arrow in arrows {
    number = Number(view, arrow, taken)
    taken.push(number.area)
    labels.numbers.push(number)
  }

  labels
}

// A teacher is listed once, however many steps they've just taught.
fn teachers_of(who: Borrower, arrows: [annotations.Arrow]) -> List<Int> {
  claim every teacher in result {
    any arrow in arrows { arrow.learner == who and arrow.teacher == teacher }
  }

  claim every arrow in arrows {
    if arrow.learner == who { result.has(arrow.teacher) }
  }

  var teachers = List<Int>()
  for arrow in arrows {
    if arrow.learner == who { teachers.push_unique(arrow.teacher) }
  }

  teachers
}

spec fn has_just_taught(day: Day, teacher: Int, learner: Int) -> Bool {
  any habit: Habit {
    day.lore.origin(learner, habit) is some(origin)
      and origin.sighting?.teacher == teacher
      and day.tick - origin.tick < 8
  }
}

// Returns the areas of the caption, and of the stamp if it has landed.
fn fixtures(day: Day, stamp: Xy) -> List<Area> {
  if day.approvals is none { return [caption_area] }
  [caption_area, Area.around(stamp, largest_stamp)]
}

// That's on the side away from the manager and the clock.
fn usual_stamp(view: Camera) -> Xy {
  (if view.center.0 <= 960 { 522 } else { 1398 }, 250)
}

// The stamp leaves its usual place only if it would cover a teacher's head or ring there.
fn stamp_center(day: Day, view: Camera, own: Tag, arrows: [annotations.Arrow]) -> Xy {
  usual = usual_stamp(view)
  if day.approvals is none { return usual }

  teachers = teachers_of(own.who, arrows).map(teacher => view.body_of(day, teacher))
  if teachers.all(
    teacher => ceremony.gap_to_named_stamp(day, usual, teacher.face) >= head_room(teacher)
  ) {
    return usual
  }

  // It spares their bodies, their tags and the arrows too, if it can.
  needed = [caption_area, own.area, own.string_area(), view.body_of(day, own.who).extent()]
    + teachers.map(teacher => head_area(teacher))
  wished = teachers.flat_map(teacher => [teacher.area(), tags.place_beside(teacher, [])])
    + arrows.filter_map(arrow => Area.spanning([
      view.show(arrow.from),
      view.show(arrow.control),
      view.show(arrow.to),
    ]))
  wanted = Area.around(usual, largest_stamp)
  spot = layout.nearest_free(wanted, layout.window, needed + wished)
    else layout.nearest_free(wanted, layout.window, needed)
  spot?.center() else usual
}

// How far the outside of a ring would be from the middle of this head.
fn head_room(teacher: Body) -> F64 { teacher.head().radius + ink.string_width / 2 }

// The margin makes up for an area's rounding to whole pixels.
fn head_area(teacher: Body) -> Area {
  Area.around(teacher.face, (2 * head_room(teacher), 2 * head_room(teacher))).grown(2, 2)
}

fn caption(edit pen: Canvas, day: Day, who: Borrower) {
  (left, top) = (F64(caption_area.left), F64(caption_area.top))
  pen.rectangle((left, top), caption_area.size(), ink.navy, 8)
  lettering.write(edit pen, borrower.name(who), (left + 16, top + 34), 22, ink.white)
  time = clock.time_text(day.tick)
  lettering.write(edit pen, time, (F64(caption_area.right) - 16, top + 34), 22, ink.sky, :right)
}
