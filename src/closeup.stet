// The hall's window while a borrower is followed.
import ./borrower { Borrower }
import ./camera { Camera }
import ./canvas { Canvas }
import ./caption
import ./ceremony
import ./day { Day }
import ./ink
import ./labels { Labels }
import ./scenery
import ./stage

pub fn draw(edit pen: Canvas, day: Day, who: Borrower) {
  view = Camera.on(day, who)
  pen.place(view.placement(), (edit hall) => {
    scenery.draw(edit hall)
    stage.draw(edit hall, day, who)
  })

  // The strings go under everything that has to be read.
  labels = Labels(day, view, who)
  pen.sparing(view.body_of(day, who).ring(), (edit around) => {
    for number in labels.numbers { number.draw_string(edit around) }
  })

  for tag in labels.teachers { tag.draw_string(edit pen, ink.white) }
  labels.own.draw_string(edit pen, ink.orange)
  ceremony.named_stamp(edit pen, day, who, labels.stamp)
  caption.draw(edit pen, day, who)
  for number in labels.numbers { number.draw(edit pen) }
  for tag in labels.teachers { tag.draw(edit pen, ink.white) }
  labels.own.draw(edit pen, ink.orange)
}
