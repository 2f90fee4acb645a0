// The tags that say who is who in a close-up. Each is on a string that leads to its owner.
import math { tau }
import ./bodies { Body }
import ./borrower { Borrower }
import ./camera { Camera }
import ./canvas { Canvas, Circle, Color, Xy }
import ./day { Day }
import ./ink { string_width }
import ./layout { Area }
import ./lettering
import ./lore
import ./raincoat
import ./scenery
import ./stage

const letter_size = 22.0

pub data Tag { who: Borrower, area: Area, tie: Tie }

// How a tag's string ends.
pub type Tie =
  | ring(Circle)  // It makes a ring around an applicant's head.
  | head(Circle)  // It stops at the top goat's head.
  | knot(Xy)      // It's tied to the raincoat.

fn text_for(who: Borrower) -> Text {
  if who == lore.goats { borrower.name(who) } else { "{who}" }
}

fn size_for(who: Borrower) -> Xy { (lettering.width_of(text_for(who), letter_size) + 34, 48) }

// Returns the strip along the window's edge that a head is beyond, or none if it's in view.
fn edge_toward(head: Xy, size: Xy) -> Area? {
  (window, width, height) = (layout.window, canvas.whole(size.0), canvas.whole(size.1))
  if head.1 < scenery.top_left.1 { return Area { ..window, bottom: window.top + height } }
  if head.1 > scenery.bottom_right.1 { return Area { ..window, top: window.bottom - height } }
  if head.0 < scenery.top_left.0 { return Area { ..window, right: window.left + width } }
  if head.0 > scenery.bottom_right.0 { return Area { ..window, left: window.right - width } }
  none
}

// Returns a place for a tag that's level with its owner's head and out of their reach, behind their
// back if there's room. If they're out of view, it's at the edge of the window, unless that's full.
pub fn place_beside(owner: Body, taken: [Area]) -> Area {
  claim layout.is_clear_if_it_can_be(result, taken)

  (head, size) = (owner.face, size_for(owner.who))
  back = if owner.faces_left { 1.0 } else { -1.0 }
  room = edge_toward(head, size) else layout.window
  choices = [back, -back][..].map(side => {
    wanted = Area.around((head.0 + side * (owner.reach() + size.0 / 2), head.1), size)
    spot = layout.place(wanted, room, taken)
    (spot, spot.squared_distance(wanted))
  })

  (area, _) = if choices[0].1 <= choices[1].1 { choices[0] } else { choices[1] }
  area
}

// Hangs a tag by its owner's head.
pub fn Tag.new(owner: Body, taken: [Area]) -> Tag {
  claim result.who == owner.who and layout.is_clear_if_it_can_be(result.area, taken)

  tie: Tie = if owner.ring() is some(ring) { :ring(ring) } else { :head(owner.head()) }
  Tag { who: owner.who, area: place_beside(owner, taken), tie }
}

// What can be wrong with a tag on the raincoat. Each counts for more than all those after it.
data Faults {
  is_knot_hidden: Bool,
  is_string_crossed: Bool,
  string_length: F64,
  squared_offset: Int,  // How far the middle of the tag is from the knot.
}

Faults is Ordered

// Ties the gentleman's tag to his raincoat. Returns none unless that's in view and his head isn't.
pub fn Tag.on_raincoat(day: Day, view: Camera, followed: Borrower, taken: [Area]) -> Tag? {
  claim if result is some(tag) {
    tag.who == lore.goats and layout.is_clear_if_it_can_be(tag.area, taken)
  }

  (goats, size) = (view.body_of(day, lore.goats), size_for(lore.goats))
  if edge_toward(goats.face, size) is none { return none }
  knots = cloth_in(view, (edit hall) => stage.draw_goats(edit hall, day))

  // The margin leaves a length of string to be seen.
  kept_clear = taken + [(try Area.spanning(knots)).grown(30, 30)]
  in_sight = cloth_in(view, (edit hall) => stage.draw(edit hall, day, followed))
  figure = goats.area()
  obstacles = taken.filter(other => other != figure)

  choices = knots.flat_map(knot => {
    is_knot_hidden = not in_sight.has(knot) or obstacles.any(other => other.gap_to(knot) == 0)
    wanted = Area.around(knot, size)
    layout.free_places(wanted, layout.window, kept_clear).map(area => {
      tag = Tag { who: lore.goats, area, tie: :knot(knot) }
      faults = Faults {
        is_knot_hidden,
        is_string_crossed: obstacles.any(other => not tag.string_area().is_clear_of(other)),
        string_length: area.gap_to(knot),
        squared_offset: area.squared_distance(wanted),
      }

      (tag, faults)
    })
  })

  (tag, _) = try choices.min_by(((_, faults)) => faults)
  tag
}

// Returns the places in the window where a drawing of the hall has the raincoat's colors. It looks
// at a coarse picture of its own, so that the answer is the same for a frame of any width.
fn cloth_in(view: Camera, draw: fn(edit Canvas)) -> List<Xy> {
  (cell, right, bottom) =
    (6, canvas.whole(scenery.bottom_right.0), canvas.whole(scenery.bottom_right.1))
  var pen = Canvas.new(right / cell + 1, bottom / cell + 1, 1 / F64(cell)), places = List<Xy>()
  pen.place(view.placement(), draw)
  for y in canvas.whole(scenery.top_left.1) + cell / 2..bottom by cell {
    for x in canvas.whole(scenery.top_left.0) + cell / 2..right by cell {
      if raincoat.is_cloth(pen.color_at((F64(x), F64(y)))) { places.push((F64(x), F64(y))) }
    }
  }

  places
}

// Returns the area of a string that runs more or less level, as one to a head does.
pub fn Tag.string_area(self) -> Area {
  from = @area.center()
  to = match @tie {
    :ring(head) | :head(head) => head.center
    :knot(knot) => knot
  }

  size = ((from.0 - to.0).abs(), (from.1 - to.1).abs() + string_width)
  Area.around(canvas.between(from, to, 0.5), size)
}

// A string to the raincoat may run straight up, so this allows for its width at the sides too.
pub fn Tag.steep_string_area(self) -> Area {
  @string_area().grown(canvas.whole(string_width / 2), 0)
}

// Draws the string, and the ring that it's tied in if there is one.
pub fn Tag.draw_string(self, edit pen: Canvas, color: Color) {
  from = @area.center()
  path: List<Xy> = match @tie {
    :ring(Circle { center, radius }) => {
      angle = (from.1 - center.1).atan2(from.0 - center.0)
      [from] + pen.arc(center, (radius, radius), angle, angle + tau)
    }
    :head(Circle { center, radius }) => [from, canvas.toward(center, from, radius)]
    :knot(knot) => [from, knot]
  }

  pen.line(path, string_width, ink.navy)
  pen.line(path, 6, color)
}

pub fn Tag.draw(self, edit pen: Canvas, color: Color) {
  (left, top) = (F64(@area.left), F64(@area.top))
  (width, height) = @area.size()
  pen.rectangle((left + 1, top + 1), (width - 2, height - 2), ink.navy, 12)
  pen.rectangle((left + 4, top + 4), (width - 8, height - 8), color, 9)
  (x, y) = @area.center()
  lettering.write(
    edit pen,
    text_for(@who),
    (x, y + letter_size / 2),
    letter_size,
    ink.navy,
    :center,
  )
}
