// Helpers that the tests of a close-up share.
import ./borrower { Borrower }
import ./camera { Camera }
import ./canvas { Canvas, Circle }
import ./day { Day }
import ./ink
import ./labels { Labels }
import ./reading { says }
import ./scenery
import ./stage
import ./tags { Tag }

pub fn name_of(who: Int) -> Text {
  if who == 0 { "The gentleman" } else { "Applicant {who}" }
}

pub fn labels_for(day: Day, who: Int) -> Labels { Labels(day, Camera.on(day, who), who) }

// Returns the teacher, the learner and the step of each arrow that a close-up should have.
pub fn arrows_due(day: Day, who: Int) -> List<(Int, Int, Int)> {
  day.lore.origins.filter_map(((learner, habit), origin) => {
    teacher = try origin.sighting?.teacher
    if day.tick - origin.tick >= 8 or (who != teacher and who != learner) { return none }
    (teacher, learner, Int(habit) + 1)
  })
}

pub fn is_readable(frame: Canvas, tag: Tag) -> Bool {
  (x, y) = tag.area.center()
  says(frame, if tag.who == 0 { "The gentleman" } else { "{tag.who}" }, (x, y + 11), 22, ink.navy)
}

// Returns the head that a tag's string leads to, or none if it's tied to the raincoat.
pub fn head_for(tag: Tag) -> Circle? {
  match tag.tie {
    :ring(head) | :head(head) => head
    :knot(_) => none
  }
}

pub fn ring_on(tag: Tag) -> Circle {
  :ring(ring) = tag.tie else panic("an applicant's tag has a ring")
  ring
}

// Returns just the hall of a close-up, with the arrows of `who` and no labels.
pub fn bare_hall(day: Day, view: Camera, who: Borrower) -> Canvas {
  var pen = Canvas.new(1920, 1080, 1)
  pen.place(view.placement(), (edit hall) => {
    scenery.draw(edit hall)
    stage.draw(edit hall, day, who)
  })

  pen
}
