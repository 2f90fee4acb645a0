// The step's number on each arrow of a close-up.
import ./annotations { Arrow }
import ./camera { Camera }
import ./canvas { Canvas, Xy }
import ./habits { Habit }
import ./ink
import ./layout { Area }
import ./lettering

// `anchor` is the middle of the arrow. A number that has had to move off it is tied back to it.
pub data Number { habit: Habit, area: Area, anchor: Xy }

// Returns the area that has to be left clear for an arrow's head to be seen.
pub fn arrowhead(view: Camera, arrow: Arrow) -> Area {
  Area.around(view.show(canvas.between(arrow.to, arrow.control, 0.1)), (44, 44))
}

pub fn Number.new(view: Camera, arrow: Arrow, taken: [Area]) -> Number {
  claim result.habit == arrow.habit and layout.is_clear_if_it_can_be(result.area, taken)

  anchor = view.show(canvas.curve(arrow.from, arrow.control, arrow.to, 2)[1])
  area = layout.place(Area.around(anchor, (38, 38)), layout.window, taken)
  Number { habit: arrow.habit, area, anchor }
}

pub fn Number.draw_string(self, edit pen: Canvas) {
  pen.line([@area.center(), @anchor], 6, ink.white)
  pen.line([@area.center(), @anchor], 2.5, ink.red)
}

pub fn Number.draw(self, edit pen: Canvas) {
  (x, y) = @area.center()
  pen.oval((x, y), (19, 19), ink.white)
  pen.oval((x, y), (16, 16), ink.red)
  lettering.write(edit pen, "{@habit.step()}", (x, y + 9), 18, ink.white, :center)
}
