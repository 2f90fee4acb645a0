// The borrower's name and the time, in the corner of a close-up.
import ./borrower { Borrower }
import ./canvas { Canvas }
import ./clock
import ./day { Day }
import ./ink
import ./layout { Area }
import ./lettering

// The hall has so much wall above it that the borrower is never higher than the middle of the
// window, so the caption can keep to the top.
pub const area = Area { left: 288, top: 94, right: 688, bottom: 140 }

pub fn draw(edit pen: Canvas, day: Day, who: Borrower) {
  (left, top) = (F64(area.left), F64(area.top))
  pen.rectangle((left, top), area.size(), ink.navy, 8)
  lettering.write(edit pen, borrower.name(who), (left + 16, top + 34), 22, ink.white)
  time = clock.time_text(day.tick)
  lettering.write(edit pen, time, (F64(area.right) - 16, top + 34), 22, ink.sky, :right)
}
