type Small = Int where 0 <= it <= 11
data Sketch { left: Small, top: Small, width: Small, height: Small }

fn Sketch.area(self) -> Area {
  Area { left: @left, top: @top, right: @left + 1 + @width / 2, bottom: @top + 1 + @height / 2 }
}

fn cells(area: Area) -> List<(Int, Int)> {
  width = area.right - area.left
  List.filled_by(
    width * (area.bottom - area.top),
    i => (area.left + i % width, area.top + i / width),
  )
}

test "a label gets the nearest free place, as a search cell by cell finds" (
  label: Sketch,
  others: List<Sketch>,
) {
  (wanted, taken) = (label.area(), others.map(other => other.area()))
  room = Area { left: 2, top: 1, right: 12, bottom: 10 }
  free = Set.of(cells(room)).difference(Set.of(taken.flat_map(other => cells(other))))
  fits = cells(room)
    .map(((x, y)) => wanted.moved(x - wanted.left, y - wanted.top))
    .filter(spot => cells(spot).all(cell => free.has(cell)))

  found = nearest_free(wanted, room, taken)
  expect found?.squared_distance(wanted) == fits.map(spot => spot.squared_distance(wanted)).min()
  if found is some(spot) { expect fits.has(spot) }
}
