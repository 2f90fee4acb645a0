import ./clock
import ./reading { stands }

fn is_in_window(at: Xy) -> Bool { 276 <= at.0 <= 1644 and 84 <= at.1 <= 940 }

// Checks one direction. `low` and `high` are where the ordinary view's edges have gone.
fn check_centering(middle: F64, low: F64, high: F64, from: F64, to: F64) {
  center = (from + to) / 2
  expect (high - low).is_near(3 * (to - from), 0.01)
  expect low < from + 0.01 and high > to - 0.01
  if middle < center - 0.01 { expect low.is_near(from, 0.01) }
  if middle > center + 0.01 { expect high.is_near(to, 0.01) }
}

fn check_cameras(day: Day) {
  for who, stand in stands(day) {
    view = Camera.on(day, who)
    middle = view.show(stand.point(0, if who == 0 { 180 } else { 85 }))
    (low, high) = (view.show((276, 84)), view.show((1643.9, 939.9)))
    check_centering(middle.0, low.0, high.0, 276, 1643.9)
    check_centering(middle.1, low.1, high.1, 84, 939.9)

    (head, feet) = stand.extent(who)
    for corner in [head, feet] {
      if is_in_window(corner) { expect is_in_window(view.show(corner)) }
    }
  }
}

test "a close-up keeps anyone whole, and as near the middle as the ordinary view allows" (
  seed: u64,
  tick: clock.Tick,
) {
  set_time_limit(120s)
  check_cameras(Day.until(seed, tick))
}

test "it does so from the door to the roof, or to the exit" {
  set_time_limit(120s)
  var day = Day.new(each(3, 11))
  while day.tick < clock.last {
    if day.tick % 40 == 0 or day.tick > 1040 { check_cameras(day) }
    day.advance()
  }
}
