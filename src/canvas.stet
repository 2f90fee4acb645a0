// A picture in memory. Everything that's drawn on it comes down to an antialiased polygon.
import math { pi, tau }

pub type Xy = (F64, F64)

pub fn distance(from: Xy, to: Xy) -> F64 { (to.0 - from.0).hypot(to.1 - from.1) }

pub data Circle { center: Xy, radius: F64 }

pub data Color { rgb: u32, opacity: F64 = 1.0 }

pub fn rgb(hex: u32) -> Color { Color { rgb: hex } }
pub fn Color.faded(self, opacity: F64) -> Color { Color { ..self, opacity: @opacity * opacity } }

fn Color.channels(self) -> [F64; 3] {
  [F64(@rgb >> 16 & 255), F64(@rgb >> 8 & 255), F64(@rgb & 255)]
}

// Where a drawing goes in the one around it. It's turned clockwise, then mirrored, scaled and
// moved.
pub data Placement { at: Xy = (0, 0), scale: F64 = 1, is_mirrored: Bool = false, turn: F64 = 0 }

// Returns where a point of the drawing is in the one around it.
pub fn Placement.locate(self, point: Xy) -> Xy {
  (x, y) = point
  (cos, sin) = (@scale * @turn.cos(), @scale * @turn.sin())
  flip = if @is_mirrored { -1.0 } else { 1.0 }
  (@at.0 + flip * (x * cos - y * sin), @at.1 + x * sin + y * cos)
}

// Maps the coordinates of a drawing to pixels.
data View { origin: Xy, across: Xy, down: Xy }

fn View.direction(self, offset: Xy) -> Xy {
  (x, y) = offset
  (x * @across.0 + y * @down.0, x * @across.1 + y * @down.1)
}

fn View.pixel(self, point: Xy) -> Xy {
  (x, y) = @direction(point)
  (@origin.0 + x, @origin.1 + y)
}

// The pixels that may be painted.
data Clip { left: Int, top: Int, right: Int, bottom: Int }

pub type Canvas {
  pub readonly width: Int,
  pub readonly height: Int,
  pixels: List<u8>,
  view: View,
  clip: Clip,
}

pub fn Canvas.new(width: Size, height: Size, scale: F64) -> Canvas {
  Canvas {
    width,
    height,
    pixels: List.filled(width * height * 3, u8(255)),
    view: View { origin: (0, 0), across: (scale, 0), down: (0, scale) },
    clip: Clip { left: 0, top: 0, right: width, bottom: height },
  }
}

pub fn Canvas.ppm(self) -> List<u8> { concat(["P6\n{@width} {@height}\n255\n", @pixels]) }

pub fn Canvas.color_at(self, point: Xy) -> Color {
  (x, y) = @view.pixel(point)
  at = 3 * (whole(y) * @width + whole(x))
  rgb(u32(@pixels[at]) << 16 | u32(@pixels[at + 1]) << 8 | u32(@pixels[at + 2]))
}

pub fn whole(x: F64) -> Int { x.floor().to_int() else panic("a coordinate isn't a number") }

pub fn Canvas.place(edit self, placement: Placement, draw: fn(edit Canvas)) {
  outer = @view
  (cos, sin) = (placement.scale * placement.turn.cos(), placement.scale * placement.turn.sin())
  flip = if placement.is_mirrored { -1.0 } else { 1.0 }
  @view = View {
    origin: outer.pixel(placement.at),
    across: outer.direction((flip * cos, sin)),
    down: outer.direction((-flip * sin, cos)),
  }

  draw(edit self)
  @view = outer
}

// Keeps a drawing inside an upright rectangle.
pub fn Canvas.clipped(edit self, top_left: Xy, bottom_right: Xy, draw: fn(edit Canvas)) {
  outer = @clip
  @clip = bounds([@view.pixel(top_left), @view.pixel(bottom_right)]).within(outer)
  draw(edit self)
  @clip = outer
}

// Keeps a drawing out of a circle, if there is one. Every pixel that it touches stays as it was.
pub fn Canvas.sparing(edit self, spared: Circle?, draw: fn(edit Canvas)) {
  circle = spared else return draw(edit self)
  ((x, y), radius) =
    (@view.pixel(circle.center), circle.radius * @view.across.0.hypot(@view.across.1))
  box = bounds([(x - radius, y - radius), (x + radius, y + radius)]).within(@clip)
  var kept = List<(Int, u8)>()
  for row in box.top..box.bottom {
    for column in box.left..box.right {
      nearest = (x.clamp(F64(column), F64(column + 1)), y.clamp(F64(row), F64(row + 1)))
      if distance((x, y), nearest) >= radius { continue }
      first = 3 * (row * @width + column)
      for at in first..first + 3 { kept.push((at, @pixels[at])) }
    }
  }

  draw(edit self)
  for (at, channel) in kept { @pixels[at] = channel }
}

fn bounds(points: [Xy]) -> Clip {
  var box = Clip {
    left: Int.max_value(),
    top: Int.max_value(),
    right: Int.min_value(),
    bottom: Int.min_value(),
  }

  for (x, y) in points {
    (column, row) = (whole(x), whole(y))
    box = Clip {
      left: min(box.left, column),
      top: min(box.top, row),
      right: max(box.right, column + 1),
      bottom: max(box.bottom, row + 1),
    }
  }

  box
}

fn Clip.within(self, other: Clip) -> Clip {
  Clip {
    left: max(@left, other.left),
    top: max(@top, other.top),
    right: min(@right, other.right),
    bottom: min(@bottom, other.bottom),
  }
}

// How many rows are filled at a time. In a close-up, a polygon can be far larger than the picture.
const band_height = 64

// Fills a polygon that doesn't cross itself.
pub fn Canvas.fill(edit self, outline: [Xy], color: Color) {
  require outline.size >= 3

  points = outline.map(point => @view.pixel(point))
  box = bounds(points)
  shown = box.within(@clip)
  if shown.left >= shown.right or shown.top >= shown.bottom { return }

  for top in shown.top..shown.bottom by band_height {
    band = Clip { ..shown, top, bottom: min(top + band_height, shown.bottom) }
    @fill_band(points, box, band, color)
  }
}

// Paints the `shown` part of a polygon, whose points are pixels within `box`. Each edge notes how
// it changes the covered area of the pixels that it passes through, and a running sum along each
// row then gives the coverage.
// As a call of its own, this makes a film a tenth slower.
inline fn Canvas.fill_band(edit self, points: [Xy], box: Clip, shown: Clip, color: Color) {
  stride = box.right - box.left + 2
  var changes = List.filled(stride * (shown.bottom - shown.top), 0.0)
  for i, from in points {
    to = points[(i + 1) % points.size]
    (high, low, sign) = if from.1 < to.1 { (from, to, 1.0) } else { (to, from, -1.0) }
    if high.1 == low.1 { continue }

    slope = (low.0 - high.0) / (low.1 - high.1)
    for row in max(whole(high.1), shown.top)..min(whole(low.1) + 1, shown.bottom) {
      (y0, y1) = (max(high.1, F64(row)), min(low.1, F64(row + 1)))
      x0 = high.0 + (y0 - high.1) * slope - F64(box.left)
      x1 = high.0 + (y1 - high.1) * slope - F64(box.left)
      start = (row - shown.top) * stride
      add_edge(edit changes[start..start + stride], min(x0, x1), max(x0, x1), sign * (y1 - y0))
    }
  }

  channels = color.channels()
  for row in shown.top..shown.bottom {
    var coverage = 0.0
    for column in box.left..shown.right {
      coverage += changes[(row - shown.top) * stride + column - box.left]
      weight = min(coverage.abs(), 1.0) * color.opacity
      if column < shown.left or weight < 0.002 { continue }

      at = 3 * (row * @width + column)
      for i, channel in channels {
        mixed = F64(@pixels[at + i]) * (1 - weight) + channel * weight
        @pixels[at + i] = u8((mixed + 0.5).to_int_clamped(0, 255))
      }
    }
  }
}

// Adds the part of an edge that's in one row, where it runs from `left` to `right` and has this
// height.
fn add_edge(edit changes: [F64], left: F64, right: F64, height: F64) {
  // Rounding can put an edge a hair to the left of its polygon's bounds.
  (first, last) = (max(whole(left), 0), max(whole(right), 0))
  for cell in first..=last {
    (from, to) = (max(left, F64(cell)), min(right, F64(cell + 1)))
    share = if first == last { height } else { height * (to - from) / (right - left) }
    middle = (from + to) / 2 - F64(cell)
    changes[cell] += share * (1 - middle)
    changes[cell + 1] += share * middle
  }
}

// Returns points on an ellipse, clockwise from one angle to another, as many as its size calls for.
pub fn Canvas.arc(self, center: Xy, radii: Xy, from: F64, to: F64) -> List<Xy> {
  size = max(radii.0, radii.1) * @view.across.0.hypot(@view.across.1)
  steps = 2 + whole((to - from).abs() * size.sqrt())
  List.filled_by(steps + 1, i => {
    angle = from + (to - from) * F64(i) / F64(steps)
    (center.0 + radii.0 * angle.cos(), center.1 + radii.1 * angle.sin())
  })
}

pub fn Canvas.oval(edit self, center: Xy, radii: Xy, color: Color) {
  @fill(@arc(center, radii, 0, tau), color)
}

pub fn Canvas.rectangle(edit self, corner: Xy, size: Xy, color: Color, radius: F64 = 0) {
  (left, top) = (corner.0 + radius, corner.1 + radius)
  (right, bottom) = (corner.0 + size.0 - radius, corner.1 + size.1 - radius)
  var outline = List<Xy>()
  for quarter, center in [(right, bottom), (left, bottom), (left, top), (right, top)] {
    outline.append(@arc(center, (radius, radius), F64(quarter) * pi / 2, F64(quarter + 1) * pi / 2))
  }

  @fill(outline, color)
}

// Draws a line through the points, with round ends and joints.
pub fn Canvas.line(edit self, points: [Xy], width: F64, color: Color) {
  radii = (width / 2, width / 2)
  for i in 1..points.size {
    (from, to) = (points[i - 1], points[i])
    side = (to.1 - from.1).atan2(to.0 - from.0) - pi / 2
    @fill(@arc(to, radii, side, side + pi) + @arc(from, radii, side + pi, side + tau), color)
  }
}

pub fn between(from: Xy, to: Xy, part: F64) -> Xy {
  (from.0 + (to.0 - from.0) * part, from.1 + (to.1 - from.1) * part)
}

// Returns the point that's `length` from `from`, in the direction of `to`.
pub fn toward(from: Xy, to: Xy, length: F64) -> Xy {
  angle = (to.1 - from.1).atan2(to.0 - from.0)
  (from.0 + length * angle.cos(), from.1 + length * angle.sin())
}

// Returns points on the curve that leaves `from` and reaches `to`, and is pulled toward `control`.
pub fn curve(from: Xy, control: Xy, to: Xy, steps: Int) -> List<Xy> {
  List.filled_by(steps + 1, i => {
    part = F64(i) / F64(steps)
    between(between(from, control, part), between(control, to, part), part)
  })
}
