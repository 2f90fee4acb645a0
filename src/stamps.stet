// Where the manager's stamp lands in a close-up. `ceremony` draws it.
import ./annotations { Arrow }
import ./bodies { Body }
import ./camera { Camera }
import ./canvas { Xy }
import ./caption
import ./ceremony
import ./day { Day }
import ./ink
import ./layout { Area }
import ./tags { Tag }

// Returns the area that holds a stamp at its largest, which is as it first appears.
pub fn area_at(center: Xy) -> Area { Area.around(center, (480, 210)) }

// That's above the borrower, on the side away from the manager and the clock.
pub fn usual_center(view: Camera) -> Xy {
  (if view.center.0 <= 960 { 522 } else { 1398 }, 250)
}

// The stamp leaves its usual place only if it would cover a teacher's head or ring there. `own` is
// the tag of the borrower who is followed.
pub fn center(day: Day, view: Camera, own: Tag, teachers: [Body], arrows: [Arrow]) -> Xy {
  usual = usual_center(view)
  if day.approvals is none or teachers.all(teacher => spares(day, usual, teacher)) { return usual }

  needed = [caption.area, own.area, own.string_area(), view.body_of(day, own.who).extent()]
    + teachers.map(teacher => head_area(teacher))

  // If it can, it also spares their bodies, the best places for their tags, and the arrows.
  wished = teachers.flat_map(teacher => [teacher.area(), tags.place_beside(teacher, [])])
    + arrows.filter_map(arrow => Area.spanning([
      view.show(arrow.from),
      view.show(arrow.control),
      view.show(arrow.to),
    ]))
  spot = layout.nearest_free(area_at(usual), layout.window, needed + wished)
    else layout.nearest_free(area_at(usual), layout.window, needed)
  spot?.center() else usual
}

// Whether a stamp here, at the size that it is now, is clear of a teacher's head and ring.
fn spares(day: Day, stamp: Xy, teacher: Body) -> Bool {
  ceremony.gap_to_named_stamp(day, stamp, teacher.face) >= head_room(teacher)
}

// How far the outside of a ring would be from the middle of this head.
fn head_room(teacher: Body) -> F64 { teacher.head().radius + ink.string_width / 2 }

// The margin makes up for an area's rounding to whole pixels.
fn head_area(teacher: Body) -> Area {
  Area.around(teacher.face, (2 * head_room(teacher), 2 * head_room(teacher))).grown(2, 2)
}
