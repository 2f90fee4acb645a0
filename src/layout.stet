// Finds room on the card for labels, so that none hides another.
import ./canvas { Xy }

pub data Area { left: Int, top: Int, right: Int, bottom: Int }

// The part of the hall's window that a label may be in.
pub const window = Area { left: 288, top: 96, right: 1632, bottom: 928 }

pub fn Area.around(center: Xy, size: Xy) -> Area {
  (left, top) = (canvas.whole(center.0 - size.0 / 2), canvas.whole(center.1 - size.1 / 2))
  Area { left, top, right: left + canvas.whole(size.0), bottom: top + canvas.whole(size.1) }
}

pub fn Area.center(self) -> Xy { (F64(@left + @right) / 2, F64(@top + @bottom) / 2) }
pub fn Area.size(self) -> Xy { (F64(@right - @left), F64(@bottom - @top)) }

fn Area.moved(self, across: Int, down: Int) -> Area {
  Area { left: @left + across, top: @top + down, right: @right + across, bottom: @bottom + down }
}

pub fn Area.holds(self, other: Area) -> Bool {
  @left <= other.left and other.right <= @right and @top <= other.top and other.bottom <= @bottom
}

pub fn Area.is_clear_of(self, other: Area) -> Bool {
  @right <= other.left or other.right <= @left or @bottom <= other.top or other.bottom <= @top
}

pub fn Area.squared_distance(self, other: Area) -> Int {
  (@left - other.left).pow(2) + (@top - other.top).pow(2)
}

// Moves an area as little as it takes to be inside `room`, and clear of all that's taken.
pub fn nearest_free(wanted: Area, room: Area, taken: [Area]) -> Area? {
  claim if result is some(spot) {
    room.holds(spot) and every other in taken { spot.is_clear_of(other) }
  }

  // In each direction, the best place is either where it's wanted or up against something.
  var acrosses: List<Int> = [0, room.left - wanted.left, room.right - wanted.right]
  var downs: List<Int> = [0, room.top - wanted.top, room.bottom - wanted.bottom]
  for other in taken {
    acrosses.extend([other.left - wanted.right, other.right - wanted.left])
    downs.extend([other.top - wanted.bottom, other.bottom - wanted.top])
  }

  acrosses
    .flat_map(across => downs.map(down => wanted.moved(across, down)))
    .filter(spot => room.holds(spot) and taken.all(other => spot.is_clear_of(other)))
    .min_by(spot => spot.squared_distance(wanted))
}
