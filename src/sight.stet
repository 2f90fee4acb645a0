// Who can see whom. Only distance and the columns get in the way.
import ./hall { Point }

// A nervous glance carries this far, in centimetres.
pub const range = 520

// Whether the straight line from `from` to `to` passes through the column at `center`.
fn is_blocked(from: Point, to: Point, center: Point) -> Bool {
  (line_x, line_y) = (to.x - from.x, to.y - from.y)
  (offset_x, offset_y) = (center.x - from.x, center.y - from.y)
  along = offset_x * line_x + offset_y * line_y
  across = offset_x * line_y - offset_y * line_x
  squared_length = from.squared_distance(to)
  squared_radius = hall.column_radius * hall.column_radius
  if along <= 0 { return from.squared_distance(center) < squared_radius }
  if along >= squared_length { return to.squared_distance(center) < squared_radius }
  across * across < squared_radius * squared_length
}

pub fn can_see(from: Point, to: Point) -> Bool {
  from.squared_distance(to) <= range * range
    and not hall.columns.any(column => is_blocked(from, to, column))
}

// Whether the point that's `part` out of `parts` of the way along a line is inside a column.
spec fn is_inside(from: Point, to: Point, part: Int, parts: Int, center: Point) -> Bool {
  x = (from.x - center.x) * parts + (to.x - from.x) * part
  y = (from.y - center.y) * parts + (to.y - from.y) * part
  x * x + y * y < hall.column_radius * hall.column_radius * parts * parts
}

// No point on a line of sight is inside a column.
pub proof fn nobody_sees_through_marble(from: Point, to: Point, part: Int, parts: Int) {
  require 0 <= part <= parts

  claim if can_see(from, to) {
    every column in hall.columns { not is_inside(from, to, part, parts, column) }
  }

  prove every column in hall.columns {
    is_blocked(from, to, column) or not is_inside(from, to, part, parts, column)
  } by {
    misses_column(from, to, part, parts, column)
  }
}

proof fn misses_column(from: Point, to: Point, part: Int, parts: Int, center: Point) {
  require 0 <= part <= parts

  claim is_blocked(from, to, center) or not is_inside(from, to, part, parts, center)

  spec line_x = to.x - from.x
  spec line_y = to.y - from.y
  spec offset_x = center.x - from.x
  spec offset_y = center.y - from.y
  spec start = offset_x * offset_x + offset_y * offset_y
  spec along = offset_x * line_x + offset_y * line_y
  spec length = line_x * line_x + line_y * line_y
  stays_above(start, along, length, hall.column_radius * hall.column_radius, part, parts)
}

// The squared distance from a column is a parabola in the distance along a line. So it's least at
// one of the line's ends, or else at the parabola's vertex.
proof fn stays_above(start: Int, along: Int, length: Int, limit: Int, part: Int, parts: Int) {
  require 0 <= part <= parts and length >= 0

  spec value = start * parts * parts - 2 * along * parts * part + length * part * part
  claim if along <= 0 and start >= limit { value >= limit * parts * parts }
  claim if along >= length and start - 2 * along + length >= limit {
    value >= limit * parts * parts
  }

  claim if length > 0 and start * length - along * along >= limit * length {
    value >= limit * parts * parts
  }

  prove if start * length - along * along >= limit * length {
    (start * length - along * along) * parts * parts >= limit * length * parts * parts
  }

  prove if start * length - along * along >= limit * length {
    value * length >= (limit * parts * parts) * length
  }
}
