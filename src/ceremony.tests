import ./reading { Stamp, frame_of }

fn drawn(draw: fn(edit Canvas)) -> List<u8> {
  var pen = Canvas.new(192, 108, 0.1)
  draw(edit pen)
  pen.ppm()
}

test "keys go to the approved, and the house only to approved goats" {
  (seed, is_approved) = each((3, true), (11, false))
  day = Day.until(u64(seed), clock.last)
  blank = drawn((edit _) => {})
  expect day.verdict() == is_approved
  expect (drawn((edit pen) => house(edit pen, day)) != blank) == is_approved
  expect has_plant_been_taken(day) != is_approved
  expect day.goats.at == if is_approved { hall.house_spot } else { hall.exit_spot }

  approvals = day.approvals else panic("the manager hasn't decided")
  for party in day.crowd.parties() {
    picture = drawn((edit pen) => {
      pen.place(Placement { at: (900, 900) }, (edit foot) => keys(edit foot, day, party))
    })

    expect (picture != blank) == party.members.list().any(who => approvals[who])
  }
}

test "nothing is given away before closing time" {
  day = Day.until(3, clock.closing - 1)
  expect drawn((edit _) => {}) == drawn((edit pen) => {
    stamp(edit pen, day)
    house(edit pen, day)
    draw_on_floor(edit pen, day)
  })
}

test "the stamp gives the manager's verdict, from closing time to the end" {
  (seed, is_approved) = each((3, true), (11, false))
  var day = Day.until(u64(seed), clock.closing - 1)
  for (tick, scale) in [(959, 1.3), (960, 1.3), (965, 1.0), (1120, 1.0)] {
    while day.tick < tick { day.advance() }
    (picture, mark) = (frame_of(day), Stamp { center: (585, 205), scale })
    is_decided = tick >= 960
    expect mark.says(picture, "Approved", 27, 54, ink.green) == (is_decided and is_approved)
    expect mark.says(picture, "Refused", 27, 54, ink.red) == (is_decided and not is_approved)
  }
}

test "floor lighting only shows refused goats the way out" {
  (seed, is_approved) = each((3, true), (11, false))
  day = Day.until(u64(seed), clock.closing + 5)
  var pen = Canvas.new(1920, 1080, 1)
  pen.rectangle((940, 0), (40, 1080), ink.navy)
  draw_on_floor(edit pen, day)
  expect (reading.area_of(pen, ink.white, (945, 0), (30, 1080)) == 0) == is_approved
}

test "the stamp never covers the clock or the manager, or leaves the picture of the hall" {
  set_time_limit(120s)
  var day = Day.until(each(3, 11), clock.closing - 1)
  (left, top) = scenery.top_left
  while day.tick < clock.last {
    day.advance()
    var fixtures = Canvas.new(480, 270, 0.25), mark = Canvas.new(480, 270, 0.25)
    scenery.clock(edit fixtures, 0)
    manager(edit fixtures, day)
    stamp(edit mark, day)
    for (column, row) in reading.points_in((0, 0), (480, 100)) {
      at = (4 * column, 4 * row)
      if mark.color_at(at) != ink.white {
        expect fixtures.color_at(at) == ink.white and at.0 > left and at.1 > top
      }
    }
  }
}
