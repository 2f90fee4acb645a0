// The tags that say who is who in a close-up. Each is on a string that leads to its owner's head.
import arrays
import math { tau }
import ./borrower { Borrower }
import ./camera { Camera }
import ./canvas { Canvas, Color, Xy }
import ./day { Day }
import ./ink
import ./layout { Area }
import ./lettering
import ./lore
import ./scenery
import ./stage

const letter_size = 22.0

// `head` and `radius` are those of a circle on the card, around its owner's head.
pub data Tag { who: Borrower, area: Area, head: Xy, radius: F64 }

fn text_for(who: Borrower) -> Text {
  if who == lore.goats { borrower.name(who) } else { "{who}" }
}

// Returns the area that has to be left clear for a borrower's head and body to be seen.
pub fn figure_area(day: Day, view: Camera, who: Borrower) -> Area {
  face = stage.face_of(day, who)
  (width, above, below) = if who == lore.goats { (130.0, 55.0, 240.0) } else { (84.0, 42.0, 148.0) }
  ((x, y), scale) = (view.show(face.at), camera.zoom * face.scale)
  Area.around((x, y + (below - above) * scale / 2), (width * scale, (above + below) * scale))
}

// Returns the strip along the window's edge that a head is beyond, or none if it's in view.
fn edge_toward(head: Xy, size: Xy) -> Area? {
  (window, width, height) = (layout.window, canvas.whole(size.0), canvas.whole(size.1))
  if head.1 < scenery.top_left.1 { return Area { ..window, bottom: window.top + height } }
  if head.1 > scenery.bottom_right.1 { return Area { ..window, top: window.bottom - height } }
  if head.0 < scenery.top_left.0 { return Area { ..window, right: window.left + width } }
  if head.0 > scenery.bottom_right.0 { return Area { ..window, left: window.right - width } }
  none
}

// Hangs a tag level with its owner's head, behind their back if there's room. If they're out of
// view, it's at the edge of the window, unless that's full.
pub fn Tag.new(day: Day, view: Camera, who: Borrower, taken: [Area]) -> Tag {
  claim result.who == who and layout.is_clear_if_it_can_be(result.area, taken)

  face = stage.face_of(day, who)
  (head, scale) = (view.show(face.at), camera.zoom * face.scale)
  size = (lettering.width_of(text_for(who), letter_size) + 34, 48.0)

  // The tag is beyond the reach of a flapping sleeve.
  (radius, reach) = if who == lore.goats { (56.0, 125.0) } else { (33.0, 70.0) }
  back = if face.is_mirrored { 1.0 } else { -1.0 }
  room = edge_toward(head, size) else layout.window
  [behind, ahead] = arrays.map([back, -back], side => {
    wanted = Area.around((head.0 + side * (reach * scale + size.0 / 2), head.1), size)
    spot = layout.place(wanted, room, taken)
    (spot, spot.squared_distance(wanted))
  })

  area = if behind.1 <= ahead.1 { behind.0 } else { ahead.0 }
  Tag { who, area, head, radius: radius * scale }
}

pub fn Tag.string_area(self) -> Area {
  from = @area.center()
  size = ((from.0 - @head.0).abs(), (from.1 - @head.1).abs() + 10)
  Area.around(canvas.between(from, @head, 0.5), size)
}

// Draws the string, and the ring that it's tied to. Nobody needs a ring to pick out the goats.
pub fn Tag.draw_string(self, edit pen: Canvas, color: Color) {
  from = @area.center()
  angle = (from.1 - @head.1).atan2(from.0 - @head.0)
  ring = pen.arc(@head, (@radius, @radius), angle, angle + tau)
  path: List<Xy> = if @who == lore.goats { [from, ring[0]] } else { [from] + ring }
  pen.line(path, 10, ink.navy)
  pen.line(path, 6, color)
}

pub fn Tag.draw(self, edit pen: Canvas, color: Color) {
  (left, top) = (F64(@area.left), F64(@area.top))
  (width, height) = @area.size()
  pen.rectangle((left + 1, top + 1), (width - 2, height - 2), ink.navy, 12)
  pen.rectangle((left + 4, top + 4), (width - 8, height - 8), color, 9)
  (x, y) = @area.center()
  lettering.write(
    edit pen,
    text_for(@who),
    (x, y + letter_size / 2),
    letter_size,
    ink.navy,
    :center,
  )
}
