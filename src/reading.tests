// Helpers that read a finished picture, as a viewer would.
import math { tau }
import ./borrower { Borrower }
import ./canvas { Canvas, Color, Placement, Xy, rgb }
import ./card
import ./ceremony
import ./day { Day }
import ./ink
import ./lettering { Align }
import ./scenery

// Returns a frame with a pixel to each unit of the card's layout. It lacks the unchanging scenery.
pub fn frame_of(day: Day) -> Canvas { card.frame(Canvas.new(1920, 1080, 1), day) }

pub fn frame_following(day: Day, who: Borrower) -> Canvas {
  card.frame(Canvas.new(1920, 1080, 1), day, who)
}

// Where a borrower's own feet are in the ordinary view, and how many pixels go to their centimetre.
pub data Stand { feet: Xy, scale: F64 }

pub fn Stand.point(self, right: F64, up: F64) -> Xy {
  (@feet.0 + right * @scale, @feet.1 - up * @scale)
}

// Returns every borrower's, by number.
pub fn stands(day: Day) -> List<Stand> {
  at = day.goats.at
  goats = Stand {
    feet: scenery.above(at, F64(at.height()) + ceremony.goats_height(day)),
    scale: scenery.standing_at(at).scale,
  }

  var all = List.filled(271, goats)
  for party in day.crowd.parties() {
    for level, who in party.members.list() {
      all[who] = Stand {
        feet: scenery.above(party.at, F64(party.at.height() + 84 * level)),
        scale: scenery.standing_at(party.at).scale,
      }
    }
  }

  all
}

// Returns two corners of a box that holds a borrower in any pose, with their bubble.
pub fn Stand.extent(self, who: Int) -> (Xy, Xy) {
  (reach, height) = if who == 0 { (210.0, 460.0) } else { (105.0, 220.0) }
  (@point(-reach, height), @point(reach, -5))
}

// Returns the middle of each pixel in a box.
pub fn points_in(corner: Xy, size: (Int, Int)) -> List<Xy> {
  List.filled_by(size.0 * size.1, i => {
    (corner.0.floor() + F64(i % size.0) + 0.5, corner.1.floor() + F64(i / size.0) + 0.5)
  })
}

// How many pixels in a box are just this color.
pub fn area_of(picture: Canvas, color: Color, corner: Xy, size: (Int, Int)) -> Int {
  points_in(corner, size).count(point => picture.color_at(point) == color)
}

// Whether this text is written here: its strokes are in this color, and the space between them
// isn't. `at` is on the baseline.
pub fn says(
  picture: Canvas,
  text: Str,
  at: Xy,
  size: F64,
  color: Color,
  align: Align = :center,
  turn: F64 = 0,
) -> Bool {
  width = lettering.width_of(text, size)
  origin = (at.0.floor() - 800, at.1.floor() - 130)
  var stencil = Canvas.new(1600, 180, 1)
  stencil.place(Placement { at: (at.0 - origin.0, at.1 - origin.1), turn }, (edit pen) => {
    lettering.write(edit pen, text, (0, 0), size, rgb(0), align)
  })

  var strokes = 0
  box = (width.to_int_clamped(0, 800) + 4, size.to_int_clamped(0, 90) + 4)
  for (along, down) in points_in((-align.shift * width - 2, -size - 2), box) {
    x = at.0 + along * turn.cos() - down * turn.sin()
    y = at.1 + along * turn.sin() + down * turn.cos()
    (wanted, found) = (stencil.color_at((x - origin.0, y - origin.1)), picture.color_at((x, y)))
    if wanted == rgb(0) {
      if not is_close(found, color) { return false }
      strokes += 1
    }

    if wanted == ink.white and is_close(found, color) { return false }
  }

  strokes > 0
}

// A tilted stamp, which is larger than life as it comes down.
pub data Stamp { center: Xy, scale: F64 }

// Whether the stamp has these words, on the baseline that's `drop` below its middle.
pub fn Stamp.says(self, picture: Canvas, words: Str, drop: F64, size: F64, color: Color) -> Bool {
  turn = -tau / 50
  at = (@center.0 - drop * @scale * turn.sin(), @center.1 + drop * @scale * turn.cos())
  says(picture, words, at, size * @scale, color, turn: turn)
}

// Where a stroke covers all but a sliver of a pixel, rounding can leave it a shade off.
pub fn is_close(one: Color, other: Color) -> Bool {
  [0, 8, 16].all(shift => (Int(one.rgb >> shift & 255) - Int(other.rgb >> shift & 255)).abs() <= 1)
}

test "a word is only read where it's written, in its own color" {
  var pen = Canvas.new(200, 60, 1)
  expect not says(pen, "Graze", (100, 40), 16, ink.navy)
  lettering.write(edit pen, "Graze", (100, 40), 16, ink.navy, :center)
  expect says(pen, "Graze", (100, 40), 16, ink.navy)
  expect not says(pen, "Grace", (100, 40), 16, ink.navy)
  expect not says(pen, "Graze", (100, 40), 16, ink.red)
  pen.rectangle((0, 0), (200, 60), ink.navy)
  expect not says(pen, "Graze", (100, 40), 16, ink.navy)
}
