type Offset = Int where -300 <= it <= 300

fn near_column(dx: Int, dy: Int) -> Point {
  column = hall.columns[4]
  Point { x: column.x + dx, y: column.y + dy }
}

test "a column hides what's behind it, and nothing else" {
  expect not can_see(near_column(-200, 0), near_column(200, 0))
  expect not can_see(near_column(-200, 69), near_column(200, 69))
  expect can_see(near_column(-200, 70), near_column(200, 70))
  expect can_see(near_column(-300, 0), near_column(-100, 0))
}

test "a glance has a limited range" {
  expect can_see(Point { x: 0, y: 0 }, Point { x: range, y: 0 })
  expect not can_see(Point { x: 0, y: 0 }, Point { x: range, y: 1 })
}

test "whoever you can see can see you" (a: (Offset, Offset), b: (Offset, Offset)) {
  (one, other) = (near_column(a.0, a.1), near_column(b.0, b.1))
  expect can_see(one, other) == can_see(other, one)
}
