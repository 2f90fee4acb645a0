// The card's house style: a few flat colors, a dark outline around each thing, and red arrows.
import math { tau }
import ./canvas { Canvas, Color, Xy, rgb }

pub const navy = rgb(0x1b2a41)
pub const red = rgb(0xe0251b)
pub const green = rgb(0x1f9254)
pub const white = rgb(0xffffff)
pub const cream = rgb(0xf8f5ec)
pub const sky = rgb(0xdcebf2)
pub const slate = rgb(0x7b8ba0)
pub const yellow = rgb(0xffc81e)
pub const orange = rgb(0xff9a2e)
pub const gold = rgb(0xd9ad4a)
pub const leaf = rgb(0x4aa85a)
pub const wood = rgb(0xa9764f)

// How far an outline reaches beyond its shape. Things are drawn in centimetres.
pub const edge = 2.6

// How wide a tag's string is on the card, and so the ring that it makes around a head.
pub const string_width = 10.0

pub fn ball(edit pen: Canvas, center: Xy, radii: Xy, color: Color) {
  pen.oval(center, (radii.0 + edge, radii.1 + edge), navy)
  pen.oval(center, radii, color)
}

pub fn slab(edit pen: Canvas, corner: Xy, size: Xy, color: Color, radius: F64 = 0) {
  pen.rectangle(
    (corner.0 - edge, corner.1 - edge),
    (size.0 + 2 * edge, size.1 + 2 * edge),
    navy,
    radius + edge,
  )
  pen.rectangle(corner, size, color, radius)
}

pub fn limb(edit pen: Canvas, points: [Xy], width: F64, color: Color) {
  pen.line(points, width + 2 * edge, navy)
  pen.line(points, width, color)
}

pub fn shape(edit pen: Canvas, outline: [Xy], color: Color) {
  pen.line(outline + [outline[0]], 2 * edge, navy)
  pen.fill(outline, color)
}

pub fn star(center: Xy, radius: F64, points: Int) -> List<Xy> {
  List.filled_by(2 * points, i => {
    (angle, reach) =
      (tau * F64(i) / F64(2 * points), if i % 2 == 0 { radius } else { radius * 0.45 })
    (center.0 + reach * angle.sin(), center.1 - reach * angle.cos())
  })
}

// Returns an arrow's path, and the point of it where its head begins. It's none if that doesn't
// fit.
fn arrow_path(from: Xy, control: Xy, to: Xy, width: F64) -> (List<Xy>, Int)? {
  path = canvas.curve(from, control, to, 24)
  neck = try path.find_last_where(point => canvas.distance(point, to) >= 2.6 * width)
  (path, neck)
}

// Returns the middle of an arrow's head, or none if it's too short to have one.
pub fn middle_of_head(from: Xy, control: Xy, to: Xy, width: F64) -> Xy? {
  (path, neck) = try arrow_path(from, control, to, width)
  canvas.between(path[neck], to, 1.0 / 3)
}

// Draws an arrow that's pulled toward `control`. One too short to have a head is left out.
pub fn arrow(edit pen: Canvas, from: Xy, control: Xy, to: Xy, width: F64, color: Color = red) {
  (path, neck) = arrow_path(from, control, to, width) else return
  base = path[neck]
  length = (to.0 - base.0).hypot(to.1 - base.1)

  var left = List<Xy>(), right = List<Xy>()
  for i in 0..=neck {
    (at, ahead) = (path[i], if i == neck { to } else { path[i + 1] })
    angle = (ahead.1 - at.1).atan2(ahead.0 - at.0)
    half = width * (0.3 + 0.2 * F64(i + 1) / F64(neck + 1))
    left.push((at.0 + half * angle.sin(), at.1 - half * angle.cos()))
    right.push((at.0 - half * angle.sin(), at.1 + half * angle.cos()))
  }

  barb = ((to.1 - base.1) * 1.45 * width / length, (base.0 - to.0) * 1.45 * width / length)
  point: List<Xy> = [(base.0 + barb.0, base.1 + barb.1), to, (base.0 - barb.0, base.1 - barb.1)]
  pen.fill(left + point + right.reversed(), color)
}

pub fn straight_arrow(edit pen: Canvas, from: Xy, to: Xy, width: F64, color: Color = red) {
  arrow(edit pen, from, canvas.between(from, to, 0.5), to, width, color)
}

test "an arrow's head is at its far end" {
  var pen = Canvas.new(100, 40, 1)
  straight_arrow(edit pen, (0, 20), (100, 20), 10)
  expect pen.color_at((10, 20)) == red and pen.color_at((76, 28)) == red
  expect pen.color_at((24, 28)) == white
}

test "an arrow of no length draws nothing" {
  var pen = Canvas.new(9, 9, 1)
  straight_arrow(edit pen, (4, 4), (4, 4), 3)
  expect pen.ppm() == Canvas.new(9, 9, 1).ppm()
}
