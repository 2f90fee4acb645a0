// One whole frame: the safety card, with the hall in the middle of it.
import ./annotations
import ./borrower { Borrower }
import ./canvas { Canvas }
import ./ceremony
import ./closeup
import ./day { Day }
import ./footer
import ./ink
import ./lettering
import ./lore
import ./panels
import ./scenery
import ./stage

// The card is laid out at this size, whatever the size of the picture.
const layout_width = 1920
const layout_height = 1080

// Draws the parts that are the same in every frame.
pub fn blank(width: Size) -> Canvas {
  var pen = Canvas.new(
    width,
    (width * layout_height).ceil_div(layout_width),
    F64(width) / F64(layout_width),
  )
  pen.rectangle((0, 0), (F64(layout_width), 2 * F64(layout_height)), ink.cream)
  pen.rectangle((0, 0), (F64(layout_width), 70), ink.navy)
  lettering.write(edit pen, "Correct Procedure for Borrowers", (960, 51), 32, ink.white, :center)
  lettering.write(edit pen, "Please study this card", (20, 42), 13, ink.sky)
  lettering.write(edit pen, "Do not eat this card", (1900, 42), 13, ink.sky, :right)

  mount(edit pen)
  pen.clipped(scenery.top_left, scenery.bottom_right, (edit view) => scenery.draw(edit view))
  pen
}

// Draws the dark ground that shows as a rim around the hall's window.
fn mount(edit pen: Canvas) {
  (left, top) = scenery.top_left
  (right, bottom) = scenery.bottom_right
  pen.rectangle((left - 3, top - 3), (right - left + 6, bottom - top + 6), ink.navy, 4)
}

pub fn frame(take pen: Canvas, day: Day, followed: Borrower? = none) -> Canvas {
  // The arrows, the check marks and the stamp are all about the one who is followed.
  claim before annotations.arrows(_, shown) { shown == followed }
  claim before panels.draw(_, _, shown) { shown == followed }
  claim before ceremony.named_stamp(_, _, shown, _) { followed == shown }
  claim before ceremony.stamp(_, _) { followed is none }

  pen.clipped(scenery.top_left, scenery.bottom_right, (edit view) => {
    if followed is some(who) {
      // The blank card's ordinary view mustn't show through at the edges.
      mount(edit view)
      closeup.draw(edit view, day, who)
    } else {
      stage.draw(edit view, day)
      ceremony.stamp(edit view, day)
    }
  })

  panels.draw(edit pen, day, followed)
  footer.draw(edit pen, day, followed else lore.goats)
  pen
}
