// Finds room on the card for labels, so that none hides another.
import ./canvas { Xy }

pub data Area { left: Int, top: Int, right: Int, bottom: Int }

// The part of the hall's window that a label may be in.
pub const window = Area { left: 288, top: 96, right: 1632, bottom: 928 }

pub fn Area.around(center: Xy, size: Xy) -> Area {
  (left, top) = (canvas.whole(center.0 - size.0 / 2), canvas.whole(center.1 - size.1 / 2))
  Area { left, top, right: left + canvas.whole(size.0), bottom: top + canvas.whole(size.1) }
}

pub fn Area.center(self) -> Xy { (F64(@left + @right) / 2, F64(@top + @bottom) / 2) }
pub fn Area.size(self) -> Xy { (F64(@right - @left), F64(@bottom - @top)) }

fn Area.moved(self, across: Int, down: Int) -> Area {
  Area { left: @left + across, top: @top + down, right: @right + across, bottom: @bottom + down }
}

// Returns the smallest area that has all of these points, or none if there aren't any.
pub fn Area.spanning(points: [Xy]) -> Area? {
  (xs, ys) =
    (points.map(point => canvas.whole(point.0)), points.map(point => canvas.whole(point.1)))
  Area { left: try xs.min(), top: try ys.min(), right: try xs.max() + 1, bottom: try ys.max() + 1 }
}

pub fn Area.grown(self, across: Int, down: Int) -> Area {
  Area { left: @left - across, top: @top - down, right: @right + across, bottom: @bottom + down }
}

// Returns how far a point is from the nearest part of the area.
pub fn Area.gap_to(self, point: Xy) -> F64 {
  (x, y) = point
  max(max(F64(@left) - x, x - F64(@right)), 0).hypot(max(max(F64(@top) - y, y - F64(@bottom)), 0))
}

pub fn Area.holds(self, other: Area) -> Bool {
  @left <= other.left and other.right <= @right and @top <= other.top and other.bottom <= @bottom
}

pub fn Area.is_clear_of(self, other: Area) -> Bool {
  @right <= other.left or other.right <= @left or @bottom <= other.top or other.bottom <= @top
}

pub fn Area.squared_distance(self, other: Area) -> Int {
  (@left - other.left).pow(2) + (@top - other.top).pow(2)
}

spec fn Area.is_same_size(self, other: Area) -> Bool {
  @right - @left == other.right - other.left and @bottom - @top == other.bottom - other.top
}

spec fn is_free(area: Area, taken: [Area]) -> Bool {
  every other in taken { area.is_clear_of(other) }
}

// Whether an area of this size could be anywhere in `room`, and clear of all that's taken.
spec fn has_place_for(area: Area, room: Area, taken: [Area]) -> Bool {
  any spot: Area {
    spot.is_same_size(area) and room.holds(spot) and is_free(spot, taken)
  }
}

pub spec fn is_clear_if_it_can_be(label: Area, taken: [Area]) -> Bool {
  is_free(label, taken) or not has_place_for(label, window, taken)
}

// Returns the place for a label, which always gets one. It leaves the part of the window that it
// prefers if that's full, and it overlaps something only if the whole window is.
pub fn place(wanted: Area, preferred: Area, taken: [Area]) -> Area {
  claim is_clear_if_it_can_be(result, taken)

  nearest_free(wanted, preferred, taken)
    else nearest_free(wanted, window, taken)
    else wanted.moved(
      max(window.left - wanted.left, 0) + min(window.right - wanted.right, 0),
      max(window.top - wanted.top, 0) + min(window.bottom - wanted.bottom, 0),
    )
}

// Moves an area as little as it takes to be inside `room`, and clear of all that's taken.
pub fn nearest_free(wanted: Area, room: Area, taken: [Area]) -> Area? {
  claim if result is some(spot) {
    room.holds(spot) and spot.is_same_size(wanted) and is_free(spot, taken)
  } else {
    not has_place_for(wanted, room, taken)
  }

  free_places(wanted, room, taken).min_by(spot => spot.squared_distance(wanted))
}

// Returns the free places that are worth comparing. In each direction, the best is either where
// it's wanted or up against something.
pub fn free_places(wanted: Area, room: Area, taken: [Area]) -> List<Area> {
  claim every spot in result {
    room.holds(spot) and spot.is_same_size(wanted) and is_free(spot, taken)
  }

  claim if result.is_empty() { not has_place_for(wanted, room, taken) }

  var acrosses: List<Int> = [0, room.left - wanted.left, room.right - wanted.right]
  var downs: List<Int> = [0, room.top - wanted.top, room.bottom - wanted.bottom]
  for other in taken {
    acrosses.extend([other.left - wanted.right, other.right - wanted.left])
    downs.extend([other.top - wanted.bottom, other.bottom - wanted.top])
  }

  prove every spot: Area {
    if spot.is_same_size(wanted) and room.holds(spot) and is_free(spot, taken) {
      any across in acrosses {
        any down in downs { fits_at(wanted, across, down, room, taken) }
      }
    }
  } by {
    slides_to_a_stop(spot, acrosses, downs, wanted, room, taken)
  }

  acrosses
    .flat_map(across => downs.map(down => wanted.moved(across, down)))
    .filter(spot => room.holds(spot) and taken.all(other => spot.is_clear_of(other)))
}

// Whether these include each move that brings `wanted` up against something to its left or above.
spec fn are_stops(acrosses: [Int], downs: [Int], wanted: Area, room: Area, taken: [Area]) -> Bool {
  acrosses.has(room.left - wanted.left)
    and downs.has(room.top - wanted.top)
    and every other in taken {
      acrosses.has(other.right - wanted.left) and downs.has(other.bottom - wanted.top)
    }
}

spec fn fits_at(wanted: Area, across: Int, down: Int, room: Area, taken: [Area]) -> Bool {
  (left, right) = (wanted.left + across, wanted.right + across)
  (top, bottom) = (wanted.top + down, wanted.bottom + down)
  room.left <= left
    and right <= room.right
    and room.top <= top
    and bottom <= room.bottom
    and every other in taken {
      right <= other.left or other.right <= left or bottom <= other.top or other.bottom <= top
    }
}

spec fn last_stop(stops: [Int], limit: Int) -> Int {
  claim every stop in stops {
    if stop <= limit { stop <= result <= limit and stops.has(result) }
  }

  stops.filter(stop => stop <= limit).max() else limit
}

// A free place stays free as it slides left and then up, until it meets something.
proof fn slides_to_a_stop(
  spot: Area,
  acrosses: [Int],
  downs: [Int],
  wanted: Area,
  room: Area,
  taken: [Area],
) {
  require are_stops(acrosses, downs, wanted, room, taken)
  require spot.is_same_size(wanted) and room.holds(spot) and is_free(spot, taken)
  claim any across in acrosses {
    any down in downs { fits_at(wanted, across, down, room, taken) }
  }

  (across, down) =
    (last_stop(acrosses, spot.left - wanted.left), last_stop(downs, spot.top - wanted.top))
  prove acrosses.has(across) and downs.has(down) and fits_at(wanted, across, down, room, taken)
}
