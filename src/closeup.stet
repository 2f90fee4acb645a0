// The hall's window while a borrower is followed.
import ./annotations
import ./borrower { Borrower }
import ./camera { Camera }
import ./canvas { Canvas, Xy }
import ./ceremony
import ./clock
import ./day { Day }
import ./habits { Habit }
import ./ink
import ./layout { Area }
import ./lettering
import ./lore
import ./numbers { Number }
import ./scenery
import ./stage
import ./tags { Tag }

// The caption and the stamp keep to the top of the window. The hall has so much wall above it that
// the borrower is never higher than the middle.
const caption_area = Area { left: 288, top: 94, right: 688, bottom: 140 }
const largest_stamp: Xy = (480, 210)

pub fn draw(edit pen: Canvas, day: Day, who: Borrower) {
  view = Camera.on(day, who)
  pen.place(view.placement(), (edit hall) => {
    scenery.draw(edit hall)
    stage.draw(edit hall, day, who)
  })

  // The strings go under everything that has to be read.
  labels = Labels(day, view, who)
  for number in labels.numbers { number.draw_string(edit pen) }
  for tag in labels.teachers { tag.draw_string(edit pen, ink.white) }
  labels.own.draw_string(edit pen, ink.orange)
  ceremony.named_stamp(edit pen, day, who, stamp_center(view))
  caption(edit pen, day, who)
  for number in labels.numbers { number.draw(edit pen) }
  for tag in labels.teachers { tag.draw(edit pen, ink.white) }
  labels.own.draw(edit pen, ink.orange)
}

data Labels { own: Tag, teachers: List<Tag>, numbers: List<Number> }

// Gives each label in turn the best place that's left.
fn Labels.new(day: Day, view: Camera, who: Borrower) -> Labels {
  claim result.own.who == who
  claim every tag in result.teachers { has_just_taught(day, tag.who, who) }

  arrows = annotations.glances(day, who)
  teachers = teachers_of(who, arrows)
  var taken = fixtures(day, view) + arrows.map(arrow => numbers.arrowhead(view, arrow))
  for owner in [who] + teachers { taken.push(tags.figure_area(day, view, owner)) }

  var labels = Labels { own: Tag(day, view, who, taken), teachers: [], numbers: [] }
  taken.extend([labels.own.area, labels.own.string_area()])

  // A tag on the raincoat is placed first and drawn last, so that no other covers its string.
  tied = if teachers.has(lore.goats) { Tag.on_raincoat(day, view, who, taken) } else { none }
  if tied is some(tag) { taken.extend([tag.area, tag.string_area().grown(5, 0)]) }
  for teacher in teachers {
    if teacher == tied?.who { continue }
    tag = Tag(day, view, teacher, taken)
    taken.push(tag.area)
    labels.teachers.push(tag)
  }

  if tied is some(tag) { labels.teachers.push(tag) }

  for arrow in arrows {
    number = Number(view, arrow, taken)
    taken.push(number.area)
    labels.numbers.push(number)
  }

  labels
}

// A teacher is listed once, however many steps they've just taught.
fn teachers_of(who: Borrower, arrows: [annotations.Glance]) -> List<Int> {
  claim every teacher in result {
    any arrow in arrows { arrow.learner == who and arrow.teacher == teacher }
  }

  var teachers = List<Int>()
  for arrow in arrows {
    if arrow.learner == who { teachers.push_unique(arrow.teacher) }
  }

  teachers
}

spec fn has_just_taught(day: Day, teacher: Int, learner: Int) -> Bool {
  any habit: Habit {
    day.lore.origin(learner, habit) is some(origin)
      and origin.sighting?.teacher == teacher
      and day.tick - origin.tick < 8
  }
}

// Returns the areas that are spoken for before any label is placed.
fn fixtures(day: Day, view: Camera) -> List<Area> {
  if day.approvals is none { return [caption_area] }
  [caption_area, Area.around(stamp_center(view), largest_stamp)]
}

// The stamp lands on the side that's away from the manager and the clock.
fn stamp_center(view: Camera) -> Xy {
  (if view.center.0 <= 960 { 522 } else { 1398 }, 250)
}

fn caption(edit pen: Canvas, day: Day, who: Borrower) {
  (left, top) = (F64(caption_area.left), F64(caption_area.top))
  pen.rectangle((left, top), caption_area.size(), ink.navy, 8)
  lettering.write(edit pen, borrower.name(who), (left + 16, top + 34), 22, ink.white)
  time = clock.time_text(day.tick)
  lettering.write(edit pen, time, (F64(caption_area.right) - 16, top + 34), 22, ink.sky, :right)
}
