import ./canvas { Placement }
import ./card
import ./following { name_of }
import ./reading { frame_following, points_in, says }

// A card that's a third of the size has the hall at the same scale as a whole ordinary one.
test "a close-up has the very pixels of an ordinary view that's three times as large" {
  set_time_limit(120s)
  (who, tick) = each((0, 0), (264, 20), (56, 959), (0, 1120))
  day = Day.until(3, tick)
  frame = card.frame(card.blank(640), day, who)
  (x, y) = Camera.on(day, who).show((0, 0))
  var ordinary = Canvas.new(640, 360, 1)
  ordinary.place(Placement { at: (x / 3, y / 3) }, (edit hall) => {
    scenery.draw(edit hall)
    stage.draw(edit hall, day, who)
  })

  for (column, row) in points_in((440, 190), (107, 122)) {
    expect reading.is_close(frame.color_at((3 * column, 3 * row)), ordinary.color_at((column, row)))
  }
}

test "the caption has the borrower's name, and the time now" {
  set_time_limit(120s)
  (who, tick, time) =
    each((0, 0, "09:00"), (208, 477, "12:58"), (7, 960, "17:00"), (0, 1120, "18:20"))
  frame = frame_following(Day.until(3, tick), who)
  expect says(frame, name_of(who), (304, 128), 22, ink.white, :left)
  expect says(frame, time, (672, 128), 22, ink.sky, :right)
}
