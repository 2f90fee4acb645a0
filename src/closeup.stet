// The hall's window while a borrower is followed.
import ./borrower { Borrower }
import ./camera { Camera }
import ./canvas { Canvas, Xy }
import ./ceremony
import ./clock
import ./day { Day }
import ./ink
import ./lettering
import ./scenery
import ./stage

// The caption and the stamp keep to the top of the window. The hall has so much wall above it that
// the borrower is never higher than the middle.
const caption_corner: Xy = (288, 94)
const caption_size: Xy = (400, 46)

pub fn draw(edit pen: Canvas, day: Day, who: Borrower) {
  view = Camera.on(day, who)
  pen.place(view.placement(), (edit hall) => {
    scenery.draw(edit hall)
    stage.draw(edit hall, day)
  })

  ceremony.named_stamp(edit pen, day, who, stamp_center(view))
  caption(edit pen, day, who)
}

// The stamp lands on the side that's away from the manager and the clock.
fn stamp_center(view: Camera) -> Xy {
  (if view.center.0 <= 960 { 522 } else { 1398 }, 250)
}

fn caption(edit pen: Canvas, day: Day, who: Borrower) {
  (left, top) = caption_corner
  pen.rectangle(caption_corner, caption_size, ink.navy, 8)
  lettering.write(edit pen, borrower.name(who), (left + 16, top + 34), 22, ink.white)
  time = clock.time_text(day.tick)
  lettering.write(edit pen, time, (left + caption_size.0 - 16, top + 34), 22, ink.sky, :right)
}
