test "plants, lanes and queues are clear of the furniture and the columns" {
  row = each(0..row_count)
  for x in 0..=width by 10 {
    for y in [queue_y(row), lane_y(row)] {
      point = Point { x, y }
      expect point.height() == 0
      expect columns.all(column => column.distance(point) > column_radius + 15)
    }
  }

  expect plants.all(plant => plant.height() == 0)
}

expect furniture.all(item => item.center.height() == item.piece.height)

test "a walker gets around a column that's dead ahead" {
  column = columns[each(0..columns.size)]
  (dx, dy) = each((200, 0), (-200, 0), (0, 200), (150, -150))
  goal = Point { x: column.x + dx, y: column.y + dy }
  var at = Point { x: column.x - dx, y: column.y - dy }
  for _ in 0..60 {
    at = at.step(goal, 14)
    expect at.distance(column) > column_radius
  }

  expect at == goal
}
