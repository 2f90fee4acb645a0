// Which part of the ordinary view fills the hall's window in a close-up.
import ./bodies { Body }
import ./borrower { Borrower }
import ./canvas { Placement, Xy }
import ./day { Day }
import ./scenery { bottom_right, top_left }

pub const zoom = 3.0

// `center` is the place in the ordinary view that comes out in the middle of the window.
pub data Camera { center: Xy }

pub fn Camera.on(day: Day, who: Borrower) -> Camera {
  (x, y) = bodies.middle_of(day, who)
  across = (bottom_right.0 - top_left.0) / zoom / 2
  down = (bottom_right.1 - top_left.1) / zoom / 2
  Camera {
    center: (
      x.clamp(top_left.0 + across, bottom_right.0 - across),
      y.clamp(top_left.1 + down, bottom_right.1 - down),
    ),
  }
}

// Returns where a place in the ordinary view is on the card. That may be outside the window.
pub fn Camera.show(self, place: Xy) -> Xy {
  (x, y) = canvas.between(top_left, bottom_right, 0.5)
  (x + zoom * (place.0 - @center.0), y + zoom * (place.1 - @center.1))
}

// Finds a borrower in the close-up. They may be outside the window.
pub fn Camera.body_of(self, day: Day, who: Borrower) -> Body {
  claim result.who == who

  body = Body(day, who)
  Body {
    ..body,
    face: @show(body.face),
    extent_center: @show(body.extent_center),
    scale: zoom * body.scale,
  }
}

pub fn Camera.placement(self) -> Placement { Placement { at: @show((0, 0)), scale: zoom } }
