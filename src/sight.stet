// Who can see whom. Only distance and the columns get in the way.
import ./hall { Point }

// A nervous glance carries this far, in centimetres.
pub const range = 520

// Whether the straight line from `from` to `to` passes through the column at `center`.
fn is_blocked(from: Point, to: Point, center: Point) -> Bool {
  (line_x, line_y) = (to.x - from.x, to.y - from.y)
  (offset_x, offset_y) = (center.x - from.x, center.y - from.y)
  along = offset_x * line_x + offset_y * line_y
  across = offset_x * line_y - offset_y * line_x
  squared_length = from.squared_distance(to)
  squared_radius = hall.column_radius * hall.column_radius
  if along <= 0 { return from.squared_distance(center) < squared_radius }
  if along >= squared_length { return to.squared_distance(center) < squared_radius }
  across * across < squared_radius * squared_length
}

pub fn can_see(from: Point, to: Point) -> Bool {
  from.squared_distance(to) <= range * range
    and not hall.columns.any(column => is_blocked(from, to, column))
}

// Whether the point that's `part` out of `parts` of the way along a line is inside a column.
spec fn is_inside(from: Point, to: Point, part: Int, parts: Int, center: Point) -> Bool {
  x = (from.x - center.x) * parts + (to.x - from.x) * part
  y = (from.y - center.y) * parts + (to.y - from.y) * part
  x * x + y * y < hall.column_radius * hall.column_radius * parts * parts
}

// No point on a line of sight is inside a column.
pub proof fn nobody_sees_through_marble(from: Point, to: Point, part: Int, parts: Int) {
  require 0 <= part <= parts

  claim if can_see(from, to) {
    every column in hall.columns { not is_inside(from, to, part, parts, column) }
  }

  prove every column in hall.columns {
    is_blocked(from, to, column) or not is_inside(from, to, part, parts, column)
  } by {
    misses_column(from, to, part, parts, column)
  }
}

// A glance carries 5.2 m, and within that, only a column can stop it.
pub proof fn nothing_else_gets_in_the_way(from: Point, to: Point) {
  spec is_near = (to.x - from.x) * (to.x - from.x) + (to.y - from.y) * (to.y - from.y) <= 520 * 520
  claim if can_see(from, to) { is_near }
  claim if is_near and not can_see(from, to) {
    any column in hall.columns { crosses(from, to, column) }
  }

  prove every column in hall.columns {
    if is_blocked(from, to, column) { crosses(from, to, column) }
  } by {
    hits_column(from, to, column)
  }
}

spec fn crosses(from: Point, to: Point, center: Point) -> Bool {
  any parts: Int {
    any part: Int {
      0 <= part <= parts and is_inside(from, to, part, parts, center)
    }
  }
}

proof fn hits_column(from: Point, to: Point, center: Point) {
  require is_blocked(from, to, center)

  claim crosses(from, to, center)

  // The point nearest the column is one of the line's ends, or else straight across from it.
  spec along = (center.x - from.x) * (to.x - from.x) + (center.y - from.y) * (to.y - from.y)
  spec length = from.squared_distance(to)
  if along <= 0 {
    prove is_inside(from, to, 0, 1, center)
  } else if along >= length {
    prove is_inside(from, to, 1, 1, center)
  } else {
    vertex_is_inside(
      to.x - from.x,
      to.y - from.y,
      center.x - from.x,
      center.y - from.y,
      hall.column_radius * hall.column_radius,
    )
    prove is_inside(from, to, along, length, center)
  }
}

proof fn vertex_is_inside(line_x: Int, line_y: Int, offset_x: Int, offset_y: Int, limit: Int) {
  spec length = line_x * line_x + line_y * line_y
  spec along = offset_x * line_x + offset_y * line_y
  spec across = offset_x * line_y - offset_y * line_x
  spec x = line_x * along - offset_x * length
  spec y = line_y * along - offset_y * length
  claim if length > 0 and across * across < limit * length {
    x * x + y * y < limit * length * length
  }

  // The nearest point lies at a right angle to the line, so its distance depends only on `across`.
  prove x == -line_y * across and y == line_x * across
}

proof fn misses_column(from: Point, to: Point, part: Int, parts: Int, center: Point) {
  require 0 <= part <= parts

  claim is_blocked(from, to, center) or not is_inside(from, to, part, parts, center)

  spec line_x = to.x - from.x
  spec line_y = to.y - from.y
  spec offset_x = center.x - from.x
  spec offset_y = center.y - from.y
  spec start = offset_x * offset_x + offset_y * offset_y
  spec along = offset_x * line_x + offset_y * line_y
  spec length = line_x * line_x + line_y * line_y
  stays_above(start, along, length, hall.column_radius * hall.column_radius, part, parts)
}

// The squared distance from a column is a parabola in the distance along a line. So it's least at
// one of the line's ends, or else at the parabola's vertex.
proof fn stays_above(start: Int, along: Int, length: Int, limit: Int, part: Int, parts: Int) {
  require 0 <= part <= parts and length >= 0

  spec value = start * parts * parts - 2 * along * parts * part + length * part * part
  claim if along <= 0 and start >= limit { value >= limit * parts * parts }
  claim if along >= length and start - 2 * along + length >= limit {
    value >= limit * parts * parts
  }

  claim if length > 0 and start * length - along * along >= limit * length {
    value >= limit * parts * parts
  }

  prove if start * length - along * along >= limit * length {
    value * length >= (limit * parts * parts) * length
  }
}
